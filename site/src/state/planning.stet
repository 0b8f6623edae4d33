// The plan that the owner is trying out, and what it would have done for the readings that are
// open.
import ../rules/logbook { Level }
import ../rules/plan { Plan }
import ../rules/replay { Replay }
import ../rules/verdicts { find_verdicts, least_added, least_cut }
import ./cabin

pub var plan = Plan {}

live replay = Replay.of(cabin.report)
pub live verdicts = find_verdicts(@replay, @plan)
pub live needed_capacity = least_added(@replay, @plan)
pub live needed_cut = least_cut(@replay, @plan)

// The replay's line on the chart, which is empty until something is added or cut.
pub live levels: List<Level?> = if @plan.adds_or_cuts() {
  @replay.levels(cabin.report, @plan)
} else {
  []
}

pub fn try_out(new_plan: Plan) { @plan = new_plan }
