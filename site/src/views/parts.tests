// A log that's added in parts has to give what pasting it whole does.
import random
import test_tabs { BrowserTab, css, open_tab, wait }
import ../rules/episodes { drawn_log }
import ../rules/helpers { charged, draining, flat }
import ../rules/logbook { Reading }
import ../text/write { write_log }
import ../words
import ../testing/actions { apply_all, paste, reload, tab_with }
import ../testing/logs { csv_of, ending, full, new_years_day }
import ../testing/screen { blackout_times, downloaded, extent, figure, gaps_and_capacity, settings }

with test_tabs

// Each reading with what was made of it, and the findings and settings that the page shows.
fn outcome(tab: BrowserTab) -> List<Text> {
  tab.texts(css("h1, .figures dd, .runs td, aside li, .method p"))
    + downloaded(tab).lines().map(line => Text(line))
}

// Each way starts from the same settings, in a browser of its own.
fn tab_in(browser: Str, text: Str) -> BrowserTab {
  tab = open_tab("/", browser: browser)
  paste(tab, text, "Open")
  tab
}

test "drawn logs give the same in three parts, in any order, and overlapping or not" {
  set_time_limit(5m)
  (whole, parts) = (tab_in("whole", csv_of([charged])), tab_in("parts", csv_of([charged])))
  var rng = random.new(3)
  for _ in 0..20 {
    lines = write_log(drawn_log(edit rng)).lines()[1..]
    paste(whole, lines.join("\n"), "Replace mine")

    // The first part is often a reading or two, which say little about the logger's pace.
    first_cut = 1 + rng.below(if rng.chance(0.5) { 2 } else { lines.size - 2 })
    second_cut = first_cut + rng.below(lines.size - first_cut)
    var pieces = [
      lines[..first_cut],
      lines[first_cut - rng.below(2)..=second_cut],
      lines[second_cut..],
    ]
    if rng.chance(0.5) { rng.shuffle(edit pieces) }
    for i, piece in pieces {
      paste(parts, piece.join("\n"), if i == 0 { "Replace mine" } else { "Add to mine" })
    }

    expect outcome(parts) == outcome(whole)
  }
}

test "an hourly log that began with one reading isn't all gaps" {
  tab = tab_with("2026-01-01 09:00,14.4,0")
  rest = [(2, 14.4, 0.0), (1, 12.2, -50.0), (1, 11.5, 0.0)]
  paste(tab, csv_of(rest, from: "2026-01-01 10:00", step: 60), "Add to mine")
  expect figure(tab, "Usable capacity")[0] == "50 Ah"
  expect figure(tab, "Uncertain for") == ["2 h", "0 gaps in the readings"]
}

test "a 48 V log that began in a blackout isn't left with a 36 V system's voltages" {
  tab = tab_with("2025-12-31 23:50,42,0")
  paste(
    tab,
    csv_of([(4, 57.6, 0.0), (30, 49.0, -6.0), (2, 46.0, 0.0)], from: new_years_day),
    "Add to mine",
  )
  expect tab.has_text(css(".method"), "56.80\u{a0}V or more")
    and figure(tab, "Usable capacity")[0] == "30 Ah"
}

test "what she has set herself outlasts an added part" {
  tab = tab_with(csv_of([charged]))
  apply_all(tab, [
    ("Gap after (min)", "45"),
    ("Full at or above (V)", "13.9"),
    ("Label capacity (Ah)", "100"),
  ])
  paste(tab, csv_of([charged, draining(50), flat]), "Add to mine")
  expect tab.has_text(css(".method"), "than 45\u{a0}minutes")
    and tab.has_text(css(".method"), "13.90\u{a0}V or more")
  expect figure(tab, "Usable capacity") == ["50 Ah", "at the last run, of 100 on the label"]
}

test "a part from after the clocks change goes on the first part's clock, even after a reload" {
  // Either way, it's ten minutes from each reading to the next.
  (early, late) = each(
    (
      "2026-03-29T01:40+01:00,12.4,-6\n2026-03-29T01:50+01:00,12.3,-6",
      "2026-03-29T03:00+02:00,12.2,-6",
    ),
    (
      "2026-10-25T02:40+02:00,12.4,-6\n2026-10-25T02:50+02:00,12.3,-6",
      "2026-10-25T02:00+01:00,12.2,-6",
    ),
  )
  parts = tab_in("parts", early)
  reload(parts)
  paste(parts, late, "Add to mine")
  expect figure(parts, "Uncertain for") == ["20 min", "0 gaps in the readings"]
  expect outcome(parts) == outcome(tab_in("whole", "{early}\n{late}"))
}

test "a log that replaces hers is on its own clock, and so is what's added to it" {
  tab = tab_with("2026-01-05T18:00+01:00,12.4,-6")
  paste(tab, "2026-07-05T18:00+02:00,12.4,-6", "Replace mine")
  paste(tab, "2026-07-05T16:10Z,12.4,-6", "Add to mine")
  expect downloaded(tab).lines()[1..].map(line => line[..16])
    == ["2026-07-05 18:00", "2026-07-05 18:10"]
}

test "what was saved before its clock was kept still opens, and takes the next part's clock" {
  tab = tab_with("2026-01-05T18:00+01:00,12.4,-6")
  wait(1s)
  tab.store(:local, "cabin", `{"battery":{"label_amp_hours":123},"edition":1}`)
  tab.reload()
  paste(tab, "2026-01-05T18:10+01:00,12.4,-6", "Add to mine")
  paste(tab, "2026-01-05T17:20Z,12.4,-6", "Add to mine")
  expect downloaded(tab).lines()[1..].map(line => line[11..16]) == ["18:00", "18:10", "18:20"]
  expect settings(tab, ["Label capacity (Ah)"]) == ["123"]
}

test "a log that's restored from its download keeps its clock, in any browser" {
  set_time_limit(2m)
  early = csv_of(full + [(24, 12.4, -10.0)], from: "2026-10-24 22:00+02:00")
  late = csv_of([(24, 12.4, -10.0), (1, 11.5, -10.0)][..] + ending, from: "2026-10-25 02:00+01:00")
  original = tab_with(early)
  backup = downloaded(original)
  expect backup.lines()[1].starts_with("2026-10-24 22:00:00,14.400,2.000,")
  paste(original, backup, "Replace mine")
  for tab in [original, tab_in("new", backup)] {
    paste(tab, late, "Add to mine")
    expect extent(tab).ends_with("from 74 readings")
    expect gaps_and_capacity(tab) == ["0 gaps", "81 Ah"]
    expect tab.texts(css(".meter dd")).has("1.02 kWh")
    expect blackout_times(tab) == ["Sun 25 Oct 2026, 07:00"]
  }
}

// How a logger writes its times, and how many seconds that puts them ahead of UTC.
table Clock    | pattern: Str  | ahead: Int {
  unsaid       | "%F %T"       | 0
  unix         | "%s"          | 0
  summer       | "%FT%T+02:00" | 7200
  winter       | "%FT%T+01:00" | 3600
  newfoundland | "%FT%T-03:30" | -12_600
}

fn on_any_clock(readings: [Reading], edit rng: random.Rng) -> Text {
  clock = Clock.all[rng.below(Clock.all.size)]
  readings
    .map(
      it => "{words.written(clock.pattern, it.at + clock.ahead)},{F64(it.millivolts) / 1000.0},{F64(it.milliamps) / 1000.0}"
    )
    .join("\n")
}

test "drawn logs take added parts just the same once they're restored, whatever their clocks" {
  set_time_limit(5m)
  (original, restored) =
    (tab_in("original", csv_of([charged])), tab_in("restored", csv_of([charged])))
  var rng = random.new(4)
  for _ in 0..16 {
    readings = drawn_log(edit rng).readings
    cut = 1 + rng.below(readings.size - 2)
    paste(original, on_any_clock(readings[..cut], edit rng), "Replace mine")
    paste(restored, downloaded(original), "Replace mine")
    for part in [readings[cut..=cut], readings[cut + 1..]] {
      text = on_any_clock(part, edit rng)
      for tab in [original, restored] { paste(tab, text, "Add to mine") }
    }

    expect outcome(restored) == outcome(original)
  }
}

test "the sample's download isn't given her log's clock" {
  set_time_limit(2m)
  tab = tab_with("2026-01-05T18:00+01:00,12.4,-6")
  columns = "time,volts,amps,gauge,true_percent,uncertain,point"
  expect downloaded(tab).lines()[0] == "{columns},utc_offset_seconds"
  tab.click("Sample year")
  expect downloaded(tab).lines()[0] == columns
}

test "an older download opens as it did, and takes the next part's clock" {
  tab = tab_with("""
    time,volts,amps,gauge,true_percent,uncertain,point
    2026-01-05 18:00:00,12.400,-6.000,,68.37,true,
    """)
  paste(tab, "2026-01-05T18:10+01:00,12.4,-6", "Add to mine")
  expect downloaded(tab).lines()[1..].map(line => line[11..16]) == ["18:00", "18:10"]
}

test "only the lines of a part that give an offset are moved onto her clock" {
  tab = tab_with("2026-01-05T18:00+01:00,12.4,-6")
  paste(tab, "2026-01-05T17:10Z,12.4,-6\n2026-01-05 18:20,12.4,-6", "Add to mine")
  expect downloaded(tab).lines()[1..].map(line => line[11..16]) == ["18:00", "18:10", "18:20"]
}

test "a part that's all before 1970 on her clock isn't added, and stays in the dialog" {
  tab = tab_with("2026-01-05T18:00-03:30,12.4,-6")
  paste(tab, "0000000000,12.4,-6", "Add to mine")
  expect tab.is_visible("Add to mine") and extent(tab) == "5 Jan 2026, from 1 reading"
}
