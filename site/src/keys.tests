import test_tabs { css, open_tab }
import ./playing { cell, fill_in, first_answer }

test "the arrows skip the diagonal and stop at the edge" with test_tabs {
  tab = open_tab("/")
  var visited = List<Text>()
  for key in ["left", "down", "right", "right", "down", "down", "left", "down"] {
    tab.press(key)
    visited.extend(tab.texts(css("#editor-title")))
  }

  expect visited == [
    "Axles v Bolts", "Cogs v Bolts", "Cogs v Diodes", "Cogs v Diodes",
    "Cogs v Diodes", "Cogs v Diodes", "Cogs v Bolts", "Diodes v Bolts",
  ]
  expect tab.is_focused("Diodes v Bolts")
}

test "two digits type a score, over whatever was there" with test_tabs {
  tab = open_tab("/")
  for key in ["l", "2", "1"] { tab.press(key) }
  expect cell(tab, 0, 1) == "won 2–1"
  for key in ["2", "2", "9"] { tab.press(key) }
  expect cell(tab, 0, 1) == "drew 2–2"
  tab.press("backspace")
  expect cell(tab, 0, 1) == "?–?"
  tab.press("ctrl+z")
  expect cell(tab, 0, 1) == "drew 2–2"
}

test "a score that's half typed doesn't spill into the next thing" with test_tabs {
  tab = open_tab("/")
  for key in ["3", "right", "1"] { tab.press(key) }
  expect cell(tab, 0, 1) == "3–?" and cell(tab, 0, 2) == "1–?"
  tab.click("Clear")
  tab.press("4")
  expect cell(tab, 0, 2) == "4–?"
}

test "letters note outcomes, rule them out, and take hints" with test_tabs {
  tab = open_tab("/")
  for key in ["x", "w", "x", "right", "l", "h", "h", "h"] { tab.press(key) }
  expect cell(tab, 0, 1) == "no win ?–?" and cell(tab, 0, 2) == "lost ?–?"
  expect cell(tab, 2, 1) == "won ?–?"
}

test "keys do nothing behind the help, or to a solved grid" with test_tabs {
  tab = open_tab("/")
  tab.click("How to play")
  tab.press("d")
  tab.press("escape")
  expect cell(tab, 0, 1) == "?–?"
  fill_in(tab, first_answer)
  for key in ["5", "backspace", "h"] { tab.press(key) }
  expect cell(tab, 2, 3) == "won 4–0" and tab.is_visible("Full time")
}

test "Tab doesn't stop on a match that the keys won't write in" with test_tabs {
  tab = open_tab("/")
  tab.click("Axles v Bolts")
  tab.press("tab")
  expect not tab.is_focused("Axles v Cogs")
  expect tab.is_focused("Axles won")
}
