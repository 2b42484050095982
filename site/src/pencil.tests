// Typing a figure, and when it's refused.
import test_tabs { css, open_tab }
import ./playing {
  click_all, hold, is_grid_empty, note, press_all, refusals, row, standings, write,
}

with test_tabs

test "a figure is written by keyboard alone, and anything out of range is refused" {
  tab = open_tab("/")
  tab.focus("Next puzzle")
  press_all(tab, "tab tab down 1 enter")
  expect row(tab, 1) == "1 . . 2 2 . 4" and tab.count(css(".verdict")) == 0
  for keys in ["4", "- 1", "w", "1 . 0", "9 9 9 9 9 9 9 9 9 9 9 9 9 9 9 9 9 9 9 9"] {
    press_all(tab, "{keys} enter")
    expect refusals(tab)
      == ["That won't go in. The Bolts' Won has to be a whole number from 0 to 3."]
    expect row(tab, 1) == "1 . . 2 2 . 4" and is_grid_empty(tab)
  }

  expect standings(tab) == ["Axles", "Bolts", "Cogs", "Diodes"].map(team => "{team} 0 0 0 0 0 0")
  press_all(tab, "3 enter")
  expect row(tab, 1) == "3 . . 2 2 . 4" and refusals(tab).is_empty()
  tab.press(each("backspace", "delete"))
  expect row(tab, 1) == ". . . 2 2 . 4"
}

test "a typed figure may have a leading zero or a plus sign, but no exponent" {
  tab = open_tab("/")
  write(tab, "Bolts' Won", "01")
  write(tab, "Cogs' Diff", "+8")
  expect row(tab, 1) == "1 . . 2 2 . 4" and row(tab, 2) == "3 . . 9 1 +8 ."
  write(tab, "Cogs' Diff", "1e1")
  expect refusals(tab)
    == ["That won't go in. The Cogs' Diff has to be a whole number from −15 to 15."]
  expect row(tab, 2) == "3 . . 9 1 +8 ."
}

test "a figure gets a tick or a cross from the grid" {
  tab = open_tab("/")
  write(tab, "Bolts' Won", "1")
  for name in ["Bolts v Axles", "Bolts v Cogs"] { note(tab, name, ["Bolts won"]) }

  expect tab.texts(css(".mine:has(.verdict.broken)")) == ["1"]
  note(tab, "Bolts v Cogs", ["Cogs won"])
  expect tab.count(css(".mine .verdict")) == 0
  note(tab, "Bolts v Diodes", ["Draw"])
  expect tab.texts(css(".mine:has(.verdict.met)")) == ["1"]
}

test "a figure is finished by leaving its space, and dropped by Escape or Undo" {
  tab = open_tab("/")
  tab.click("Axles' Won")
  press_all(tab, "0 right 1 backspace 2 right 3 escape right right right − 5 right 1 0 down")
  expect row(tab, 0) == "0 2 . 2 7 −5 ." and tab.is_focused("Bolts' Pts")
  expect refusals(tab) == ["That won't go in. The Axles' Pts has to be a whole number from 0 to 9."]
  press_all(tab, "left 4 ctrl+z 1")
  tab.click("Cogs v Axles")
  expect row(tab, 0) == "0 2 . 2 7 −5 ." and row(tab, 1) == ". . . 2 2 +1 4"
  expect refusals(tab).is_empty() and is_grid_empty(tab)
}

test "the arrows stop at the table's edges, and Tab stops at one space" {
  tab = open_tab("/?league=garage&number=1")
  tab.click("Bolts' Lost")
  for key in ["down", "right"] { hold(tab, key, 9) }

  expect tab.is_focused("Cogs' Pts") and tab.name_of(css(`.control[tabindex="0"]`)) == "Cogs' Pts"
  for key in ["up", "left"] { hold(tab, key, 9) }

  expect tab.is_focused("Axles' Won") and tab.texts(css("#editor-title")) == ["Axles v Bolts"]
}

test "a key that's held in the table acts once, except for Undo and Redo" {
  tab = open_tab("/")
  write(tab, "Diodes' For", "4")
  hold(tab, "1", 5)
  tab.press("enter")
  tab.press("2")
  hold(tab, "backspace", 5)
  expect row(tab, 3) == "1 1 . 1 5 . ."
  hold(tab, "ctrl+z", 1)
  expect row(tab, 3) == "1 1 . . 5 . ."
  hold(tab, "ctrl+shift+z", 1)
  expect row(tab, 3) == "1 1 . 1 5 . ."
}

test "a screen reader is told whose each figure is" {
  tab = open_tab("/")
  write(tab, "Bolts' Won", "1")
  expect ["Bolts' Won", "Bolts' Lost", "Bolts' Pts"].map(
    it => tab.attribute(it, "aria-description")
  ) == ["Your figure: 1", "Empty", "Surviving figure: 4"]
}

test "a refusal goes at the next change to the grid, and doesn't come back with Undo" {
  tab = open_tab("/")
  write(tab, "Bolts' Won", "4")
  tab.click("Axles v Bolts")
  expect refusals(tab).size == 1
  tab.click("Bolts won")
  expect refusals(tab).is_empty() and row(tab, 1) == ". . . 2 2 . 4"
  tab.click("Undo")
  expect refusals(tab).is_empty() and is_grid_empty(tab)
}

test "a refusal outlasts a press that leaves the grid alone, and no press that changes it" {
  set_time_limit(2m)
  tab = open_tab("/")
  note(tab, "Cogs v Diodes", ["Cogs won", "Cogs scored 4", "Undo"])
  write(tab, "Bolts' Won", "4")
  click_all(tab, ["Give me a hint", "Explain", "Cogs v Diodes", "Rule out"])
  expect refusals(tab).size == 1
  tab.click(each("Diodes scored 3", "Clear", "Undo", "Redo", "Write it in", "Start again"))
  expect refusals(tab).is_empty()
}
