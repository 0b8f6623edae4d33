import ./rules/battery { Battery }
import ./rules/episodes { Episodes, StepSeconds, log_of_episodes }
import ./rules/history { History }

test "every uncertain reading is read out as that, even an empty one or a spike" (
  step: StepSeconds,
  episodes: Episodes,
) {
  report = Report.of(History.of(log_of_episodes(step, episodes), Battery {}))
  for index, is_uncertain in report.history.uncertain {
    expect charge_at(report, index).ends_with("%?") == is_uncertain
    expect (remark(report, index) == "Uncertain until the next full point") == is_uncertain
  }
}
