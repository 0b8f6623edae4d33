// The night of 25 October 2026, when the clock goes back from 03:00 to 02:00.
import test_tabs { css, open_tab }
import ./pasting { downloaded, gaps_and_capacity, lines_from, plain_day, tab_with }

with test_tabs

fn night() -> List<Text> {
  lines = lines_from("00:00", 6, 14.4, 2.0)
    + lines_from("01:00", 12, 12.5, -6.0)
    + lines_from("02:00", 36, 12.3, -6.0)
    + lines_from("08:00", 1, 11.5, -6.0)
    + lines_from("08:10", 1, 11.9, -0.1)
  lines.map(line => line.replace("2026-01-05", "2026-10-25"))
}

test "the hour that repeats is a gap, and the preview says why" {
  (text, left_out) = each(
    (night().join("\n"), "12 lines"),
    (night().filter(line => line[14..16] == "00").join("\n"), "2 lines"),
  )
  tab = open_tab("/")
  tab.click("Paste readings")
  tab.paste("Lines of readings", text)
  expect tab.texts(css(".preview .warning")) == [
    "The clock went back on Sun 25 Oct 2026, so both passes of the hour from 02:00 are left out: {left_out}.",
  ]
  tab.click("Open")
  expect gaps_and_capacity(tab) == ["1 gap", "Unknown"]
  lines = downloaded(tab).lines()[1..]
  expect not lines.any(line => line[11..13] == "02")
  expect lines.filter(line => line[11..13] >= "03").all(line => line.contains(",true,"))
}

test "with offsets, the hour that repeats is kept" {
  lines = night()
  text = List.filled_by(
    lines.size,
    i => "{lines[i][..19]}+0{if i < 18 { 2 } else { 1 }}:00{lines[i][19..]}",
  )
  expect gaps_and_capacity(tab_with(text.join("\n"))) == ["0 gaps", "48 Ah"]
}

test "an hour that's pasted twice, or a day that's newest first, has no gap" {
  lines = plain_day()
  pasted = each(lines[..30] + lines[24..], lines.reversed())
  expect gaps_and_capacity(tab_with(pasted.join("\n"))) == ["0 gaps", "81 Ah"]
}
