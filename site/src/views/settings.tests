import test_tabs { css, wait }
import ../rules/helpers { charged, draining, flat }
import ../testing/actions { apply, apply_all, reload, tab_with }
import ../testing/logs { csv_of }
import ../testing/screen { settings }

with test_tabs

// It passes 11.9 V after 60 Ah, and 11.5 V after 80.
fn one_run() -> Text { csv_of([charged, draining(60), (20, 11.9, -6.0), flat]) }

test "a new empty voltage changes the estimate, and outlasts the sample and a reload" {
  tab = tab_with(one_run())
  expect tab.is_visible("80\u{a0}Ah")
  apply_all(tab, [("Empty at or below (V)", "11.9"), ("Label capacity (Ah)", "100")])
  tab.click("Sample year")
  expect tab.is_visible("at the last run, of 400 on the label")
  apply(tab, "Label capacity (Ah)", "7")
  reload(tab)
  expect tab.texts(css(".figures dd"))[..2] == ["61 Ah", "at the last run, of 100 on the label"]
}

test "settings that are blank, upside down or would let a spike through aren't applied" {
  (field, text) = each(
    ("Held for (min)", "9"),
    ("Tapered to (A)", ""),
    ("Empty at or below (V)", "14.2"),
    ("Gap after (min)", "181"),
  )
  tab = tab_with(one_run())
  tab.click("Battery")
  before = tab.value(field)
  tab.type(field, text)
  tab.click("Apply")
  expect tab.is_visible("Apply")
  expect tab.is_visible("The empty voltage has to be below the full one.") == (text == "14.2")
  tab.click("Cancel")
  expect settings(tab, [field]) == [before]
}

const usual_fields = [
  "Full at or above (V)",
  "Empty at or below (V)",
  "Tapered to (A)",
  "Charge kept (%)",
]

test "the usual values suit the system's voltage and size" {
  tab = tab_with(csv_of([(3, 26.0, 0.0)]))
  tab.click("Battery")
  tab.type("Label capacity (Ah)", "200")
  tab.click("Lithium (LiFePO₄)")
  expect usual_fields.map(field => tab.value(field)) == ["28.00", "24.00", "8.00", "99"]
}

test "each field reaches the rules, and is there when the form is opened again" {
  entries = [
    ("Label capacity (Ah)", "210"), ("Charge kept (%)", "88"), ("Gap after (min)", "25"),
    ("Full at or above (V)", "13.95"), ("Tapered to (A)", "3.50"), ("Held for (min)", "45"),
    ("Empty at or below (V)", "11.85"), ("Draw when cut off (A)", "0.25"),
  ]
  tab = tab_with(one_run())
  apply_all(tab, entries)
  for phrase in [
    "13.95\u{a0}V or more",
    "3.50\u{a0}A or less, for 45\u{a0}minutes",
    "11.85\u{a0}V or less",
    "than 25\u{a0}minutes",
  ] {
    expect tab.has_text(css(".method"), phrase)
  }

  expect settings(tab, entries.map(it => it.0)) == entries.map(it => Text(it.1))
}

test "the usual values for one chemistry can follow the other's, in a 48 V system" {
  tab = tab_with("2026-01-05 09:00,51.2,0")
  tab.click("Battery")
  tab.type("Label capacity (Ah)", "200")
  tab.click("Lithium (LiFePO₄)")
  expect usual_fields.map(field => tab.value(field)) == ["56.00", "48.00", "8.00", "99"]
  tab.click("Lead-acid")
  expect usual_fields.map(field => tab.value(field)) == ["56.80", "46.40", "3.00", "94"]
}
