// A digit goes only to the cell or the space that the page shows is taking it.
import test_tabs { BrowserTab, css, open_tab }
import ./playing { Gesture, fill_in, first_answer, is_grid_empty, open_window, row }

with test_tabs

// Each can move the focus, a pick or both.
const moves: List<(Gesture, Text)> = [
  (:click, "Axles v Cogs"), (:right_click, "Cogs v Diodes"), (:focus, "Diodes v Bolts"),
  (:click, "Bolts' Won"), (:right_click, "Axles' Lost"), (:click, "Cogs' Won"),
  (:click, css("#printout-title")), (:click, css("#pad-title")), (:click, css("#editor-title")),
  (:key, "tab"), (:key, "shift+tab"), (:key, "down"),
]

// Types a 1 with nothing written yet, sees where it went, and takes it out again.
fn expect_digit_goes_where_shown(tab: BrowserTab) {
  picked = `.cell[aria-pressed="true"]`
  expect tab.count(css(".cell:focus")) == tab.count(css("{picked}:focus"))
  says_type = tab.texts(css(".left")).any(it => it.starts_with("Type"))
  is_in_table = tab.count(css(".printout :focus")) == 1
  tab.press("1")
  if tab.count(css(".picked input")) == 1 {
    expect tab.value(css(".picked input")) == if says_type { "1" } else { "" }
  }

  if says_type or is_in_table {
    expect is_grid_empty(tab)
  } else {
    expect tab.texts(css(picked)) == ["1–?"]
  }

  tab.press("ctrl+z")
}

test "after any two moves, a digit goes to the cell or the space that shows it's taking it" {
  set_time_limit(2m)
  tab = open_tab("/")
  tab.click("Bolts' Won")
  first = each(moves)
  for second in moves {
    for (gesture, target) in [first, second] { gesture.make(tab, target) }

    expect_digit_goes_where_shown(tab)
  }
}

// Full time replaces a space's field, which isn't told that it has lost the focus.
test "a space that had the focus at full time isn't said to have it afterwards" {
  set_time_limit(2m)
  (mine, other) = (open_tab("/"), open_tab("/"))
  mine.type("Bolts' Won", each("", "1"))
  fill_in(other, first_answer)
  if each(true, false) { mine.click("Bolts' Won") }
  other.click("Undo")
  expect mine.texts(css(".left")) == ["Pick a whole number from 0 to 3."]
  expect mine.value("Bolts' Won") == "" and row(mine, 1) == ". . . 2 2 . 4"
  expect mine.count(css(".refusal")) == 0
}

// The words change as a press begins, so a line fewer would make that press miss.
test "the pad is as tall whether or not it says that you can type" {
  set_time_limit(2m)
  tab = open_window(320, 1400)
  for width in [300, 320, 340, 768, 1120] {
    tab.resize(width, 1400)
    tab.click("Bolts' Diff")
    expect tab.texts(css(".left")) == ["Type or pick a whole number from −15 to 15."]
    height = tab.bounding_box(css(".pad")).height
    tab.click(css("#printout-title"))
    expect tab.texts(css(".left")) == ["Pick a whole number from −15 to 15."]
    expect tab.bounding_box(css(".pad")).height == height
  }
}
