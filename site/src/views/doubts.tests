// Wherever the page gives a charge, it has to say if that's uncertain. No claim can say what a view
// draws, so these read it back for drawn logs, and compare it with the History that's proved.
import random
import test_tabs { BrowserTab, css }
import ../rules/battery { Battery }
import ../rules/episodes { drawn_log }
import ../rules/helpers { charged, draining, new_year }
import ../rules/history { History }
import ../rules/logbook { hour }
import ../rules/report { Report }
import ../text/write { write_log }
import ../words
import ../testing/actions { paste, tab_with }
import ../testing/logs { csv_of, new_years_day }
import ../testing/screen { downloaded, duration_read, figure, readout }

with test_tabs

test "the download, the summary and the readout mark just what's uncertain" {
  set_time_limit(5m)
  tab = tab_with(csv_of([charged]))
  var rng = random.new(1), read_out = List<Bool>()
  for _ in 0..30 {
    history = History.of(drawn_log(edit rng), Battery {})
    paste(tab, write_log(history.log), "Replace mine")
    expect downloaded(tab).lines()[1..].map(line => line.split(',').list()[5] == "true")
      == history.uncertain
    expect figure(tab, "Uncertain for")[0] == duration_read(seconds_in_doubt(history))
    read_out.append(read_out_along(tab, history))
  }

  expect read_out.count(it => it) > 50 and read_out.count(it => not it) > 50
}

fn seconds_in_doubt(history: History) -> Int {
  readings = history.log.readings
  var seconds = 0
  for i in 1..readings.size {
    if history.uncertain[i - 1] or history.uncertain[i] {
      seconds += readings[i].at - readings[i - 1].at
    }
  }

  seconds
}

// Moves along the chart by the keys, and returns whether each reading that it met was uncertain.
fn read_out_along(tab: BrowserTab, history: History) -> List<Bool> {
  var met = List<Bool>()
  for _ in 0..3 { tab.click("Zoom in") }
  for key in ["left"; 5][..] + ["right"; 10] {
    tab.press_in(css(".plot"), key)
    shown = readout(tab)
    if shown[1] == "No readings" { continue }
    index = history.log.readings.find_where(it => words.moment(it.at) == shown[0])
      else panic("no such reading")
    is_uncertain = history.uncertain[index]
    expect shown[1]
      == "{words.percent(history.estimates[index].level)}{if is_uncertain { "?" } else { "" }}"
    expect shown.has("Uncertain until the next full point") == is_uncertain
    met.push(is_uncertain)
  }

  met
}

test "the chart shades and dots just what's uncertain" {
  set_time_limit(5m)
  tab = tab_with(csv_of([charged]))
  var rng = random.new(2), tried = 0
  while tried < 20 {
    history = History.of(drawn_log(edit rng), Battery {})
    readings = history.log.readings

    // Such a log is shown from end to end, and each of its readings has a point of its own.
    length = history.log.end() - new_year
    if not (2 * hour <= length < 12 * hour) { continue }
    tried += 1
    paste(tab, write_log(history.log), "Replace mine")
    (solid, dotted, shaded) = (points(tab, "charge"), points(tab, "charge-guess"), doubt_bands(tab))
    for index, reading in readings {
      across = F64(reading.at - new_year) / F64(length) * 100.0
      is_uncertain = history.uncertain[index]
      ends_doubt = not is_uncertain and history.uncertain[index - 1]
      expect solid.has(across.to_fixed(2)) == not is_uncertain
      expect dotted.has(across.to_fixed(2)) == (is_uncertain or ends_doubt)
      if index == 0 { continue }
      halfway = across - F64(reading.at - readings[index - 1].at) / F64(length) * 50.0
      expect shaded.any(((from, to)) => from < halfway < to) == (is_uncertain or ends_doubt)
    }
  }
}

// How far across each of a line's points is.
fn points(tab: BrowserTab, name: Str) -> List<Text> {
  outline = tab.attribute(css("path.{name}"), "d") else ""
  outline.replace("M", " ").words().list().map(point => Text(point.cut(',').0))
}

// How far across each band of doubt begins and ends.
fn doubt_bands(tab: BrowserTab) -> List<(F64, F64)> {
  var bands = List<(F64, F64)>()
  for position in 1..=tab.count(css(".band.doubt")) {
    style = tab.attribute(css(".band.doubt:nth-child({position})"), "style") else ""
    [left, width] = style.replace("%;", " ").words().list().filter_map(it => it.to_float())
      else panic("{style} isn't a band's")
    bands.push((left, left + width))
  }

  bands
}

test "the list and the story give a plain count just for blackouts that begin with a certain charge" {
  set_time_limit(5m)
  tab = tab_with(csv_of([charged]))
  var rng = random.new(6), met = List<Bool>()
  for _ in 0..30 {
    report = Report.of(History.of(drawn_log(edit rng), Battery {}))
    paste(tab, write_log(report.history.log), "Replace mine")
    for position, blackout in report.blackouts {
      is_uncertain = report.history.uncertain[blackout.empty]
      count = words.percent(report.gauge[blackout.empty] else panic("it's counted throughout"))
      expected: List<Text> = if is_uncertain { [] } else { [count] }
      row = "aside li:nth-child({position + 1})"
      expect tab.texts(css("{row} .shown b")) == expected
      tab.click(css("{row} button"))
      expect tab.texts(css(".cells > span"))
        == expected.map(it => "Plain count {it}") + ["Really empty"]
      tab.click("All blackouts")
      met.push(is_uncertain)
    }
  }

  expect met.count(it => it) >= 5 and met.count(it => not it) >= 5
}

test "the meter marks each end of a change in the charge by itself" {
  // The log ends at 02:00. It's full from 00:30, and then gives 8.5 of the label's 400 Ah.
  tab = tab_with(csv_of([charged, draining(9)], from: new_years_day))
  expect tab.texts(css(".meter dd")).last() == "Charge 100%? → 98%"

  // With no full point, it's a guess from 12.2 V, which is 51.3%, less 12 Ah.
  paste(tab, csv_of([draining(13)], from: new_years_day), "Replace mine")
  expect tab.texts(css(".meter dd")).last() == "Charge 51%? → 48%?"
}
