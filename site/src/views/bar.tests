import test_tabs
import ../rules/helpers { charged, flat }
import ../testing/actions { tab_with }
import ../testing/logs { csv_of, new_years_day }
import ../testing/screen { downloaded }

with test_tabs

test "the download has each reading's true charge" {
  tab = tab_with(csv_of([charged, (1, 12.2, -6.0), flat], from: new_years_day, gauge: "50"))
  expect downloaded(tab).lines()[3..7] == [
    "2026-01-01 00:20:00,14.400,0.000,50.00,100.00,true,",
    "2026-01-01 00:30:00,14.400,0.000,50.00,100.00,false,full",
    "2026-01-01 00:40:00,12.200,-6.000,50.00,50.00,false,",
    "2026-01-01 00:50:00,11.500,0.000,50.00,0.00,false,empty",
  ]
}

test "the download has the log's offset from UTC" {
  expect downloaded(tab_with("2026-01-05 09:00-03:30,12.77,0")).lines() == [
    "time,volts,amps,gauge,true_percent,uncertain,point,utc_offset_seconds",
    "2026-01-05 09:00:00,12.770,0.000,,100.00,true,,-12600",
  ]
}
