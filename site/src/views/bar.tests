import test_tabs
import ../rules/helpers { charged, flat }
import ../testing/actions { tab_with }
import ../testing/logs { csv_of, new_years_day }
import ../testing/screen { downloaded }

with test_tabs

test "the download has each reading's true charge" {
  tab = tab_with(csv_of([charged, (1, 12.2, -6.0), flat], from: new_years_day, gauge: "50"))
  expect downloaded(tab).lines()[3..7] == [
    "2026-01-01 00:20:00,14.400,0.000,50.00,100.00,true,",
    "2026-01-01 00:30:00,14.400,0.000,50.00,100.00,false,full",
    "2026-01-01 00:40:00,12.200,-6.000,50.00,50.00,false,",
    "2026-01-01 00:50:00,11.500,0.000,50.00,0.00,false,empty",
  ]
}
