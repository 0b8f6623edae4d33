// She's away for three weeks while the battery floats, and then uses half of it.
import test_tabs { BrowserTab }
import ../testing/actions { apply, tab_with }
import ../testing/logs { Stretches, csv_of, dark, full }
import ../testing/screen { downloaded, figure }

with test_tabs

const away_and_home: Stretches = [(3024, 13.6, 0.3), (30, 12.3, -10.0), (1008, 12.2, 0.0)]

fn tab_labeled_100(stretches: [(Int, F64, F64)]) -> BrowserTab {
  tab = tab_with(csv_of(stretches))
  apply(tab, "Label capacity (Ah)", "100")
  tab
}

// The whole percentage and the doubt at each reading of the week that she's home.
fn week_at_home(tab: BrowserTab) -> List<(F64, Bool)> {
  rows = downloaded(tab).lines().map(line => line.split(',').list().map(cell => Text(cell)))
  week = rows.filter(row => row[1] == "12.200")
  expect week.size == 1008
  week.map(row => ((row[4].to_float() else panic("no charge")).round(), row[5] == "true"))
}

test "weeks on float between two full points don't hide a half-empty battery" {
  set_time_limit(2m)
  tab = tab_labeled_100(full + [(1, 12.8, -1.0)] + away_and_home + [(32, 13.5, 10.0)] + full)
  for (percent, is_uncertain) in week_at_home(tab) {
    expect 48.0 <= percent <= 51.0 and not is_uncertain
  }
}

test "weeks on float after a blackout don't hide a half-empty battery" {
  set_time_limit(2m)
  blackout = full + [(60, 12.4, -10.0), (1, 11.5, -10.0)] + dark
  tab = tab_labeled_100(blackout + [(64, 13.5, 10.0)] + away_and_home)
  expect figure(tab, "Usable capacity")[0] == "101 Ah"
  for (percent, _) in week_at_home(tab) { expect 49.0 <= percent <= 51.0 }
}
