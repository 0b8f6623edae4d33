// The night of 25 October 2026, when the clock goes back.
import test_tabs { BrowserTab, css, open_tab, wait }
import ../testing/actions { apply, paste, preview, reload, tab_with }
import ../testing/logs { Stretches, csv_of, ending, full, plain_day }
import ../testing/screen { downloaded, figure, gaps_and_capacity }

with test_tabs

// It goes back from 03:00 to 02:00.
fn night(summer: Str = "", winter: Str = "") -> Text {
  before = csv_of(full + [(12, 12.5, -6.0)], from: "2026-10-25 00:00{summer}")
  after =
    csv_of([(36, 12.3, -6.0), (1, 11.5, -6.0), (1, 11.9, -0.1)], from: "2026-10-25 02:00{winter}")
  "{before}\n{after}"
}

test "the hour that repeats is a gap, and the preview says why" {
  (text, left_out) = each(
    (night(), "12 lines"),
    (night().lines().filter(line => line[14..16] == "00").join("\n"), "2 lines"),
  )
  tab = open_tab("/")
  preview(tab, text)
  expect tab.texts(css(".preview .warning")) == [
    "The clock went back on Sun 25 Oct 2026, so both passes of the hour from 02:00 are left out: {left_out}.",
  ]
  tab.click("Open")
  expect gaps_and_capacity(tab) == ["1 gap", "Unknown"]
  lines = downloaded(tab).lines()[1..]
  expect not lines.any(line => line[11..13] == "02")
  expect lines.filter(line => line[11..13] >= "03").all(line => line.contains(",true,"))
}

test "with offsets, the hour that repeats is kept" {
  expect gaps_and_capacity(tab_with(night(summer: "+02:00", winter: "+01:00")))
    == ["0 gaps", "48 Ah"]
}

test "an hour that's pasted twice, or a day that's newest first, has no gap" {
  lines = csv_of(plain_day).lines()
  pasted = each(lines[..30] + lines[24..], lines.reversed())
  expect gaps_and_capacity(tab_with(pasted.join("\n"))) == ["0 gaps", "81 Ah"]
}

const gap_field = "Gap after (min)"

// It gives 81 Ah, on a clock that goes back from 02:00 to 01:00. Lines 30 to 41 are in that hour.
fn long_evening() -> Text {
  second_pass: Stretches = [(6, 12.3, -10.0), (12, 12.4, -10.0), (1, 11.5, -10.0)]
  before = csv_of(full + [(30, 12.4, -10.0)], from: "2026-10-24 20:00")
  "{before}\n{csv_of(second_pass + ending, from: "2026-10-25 01:00")}"
}

fn expect_broken(tab: BrowserTab) {
  expect gaps_and_capacity(tab) == ["1 gap", "Unknown"]
  expect figure(tab, "Uncertain for")[0] == "6 h 50 min"
  expect tab.texts(css(".meter dd")).has("754 Wh")
  expect tab.has_text(css(".method"), "when the clock went back is always a gap.")
}

test "the hour that's left out is a gap whatever her limit, and stays one" {
  set_time_limit(2m)
  limit = each("90", "180")
  tab = tab_with(long_evening())
  apply(tab, gap_field, limit)
  expect_broken(tab)
  tab.reload()
  expect_broken(tab)
  paste(tab, downloaded(tab), "Replace mine")
  apply(tab, gap_field, limit)
  expect_broken(tab)
  paste(tab, "2026-10-25 07:20,12.4,-10", "Add to mine")
  reload(tab)
  expect gaps_and_capacity(tab) == ["1 gap", "Unknown"]
}

test "an hour that the page never saw is an ordinary hole, even in place of one that it left out" {
  lines = long_evening().lines()
  tab = tab_with(lines.join("\n"))
  paste(tab, (lines[..30] + lines[42..]).join("\n"), "Replace mine")
  apply(tab, gap_field, "90")
  expect gaps_and_capacity(tab) == ["0 gaps", "71 Ah"]
  expect not tab.has_text(css(".method"), "when the clock went back is always a gap.")
}

test "the hour is a gap if it ended a paste, or if she had saved its first pass already" {
  set_time_limit(2m)
  lines = long_evening().lines()
  (first, second, gaps) = each(
    (lines[..42], lines[42..], "1 gap"),
    (lines[..40], lines[40..], "2 gaps"),
    (lines[..36], lines[..], "2 gaps"),
  )
  tab = tab_with(first.join("\n"))
  paste(tab, downloaded(tab), "Replace mine")
  paste(tab, second.join("\n"), "Add to mine")
  apply(tab, gap_field, "90")
  expect gaps_and_capacity(tab) == [gaps, "Unknown"]
}

test "the download has the hour that was left out, on the line before it" {
  lines = downloaded(tab_with(long_evening())).lines()
  expect lines[0].ends_with(",point,left_out_hours")
  [marked] = lines[1..].filter(line => not line.ends_with(",")) else panic("it isn't on one line")
  expect marked.starts_with("2026-10-25 00:50:00,") and marked.ends_with(",2026-10-25T01:00:00")
}
