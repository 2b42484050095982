// Where the focus and the pick go. A key reaches only the cell or the space that the page shows is
// taking it.
import test_tabs { BrowserTab, css, open_tab }
import ./playing {
  Gesture, cell, click_all, expect_mistake_in, fill_in, first_answer, is_grid_empty, note,
  open_window, press_all, row, take_back, write,
}
import ./rules/schedule { fixtures }
import ./words/names { match_name }

with test_tabs

// Each can move the focus, a pick or both.
const moves: List<(Gesture, Text)> = [
  (:click, "Axles v Cogs"), (:right_click, "Cogs v Diodes"), (:focus, "Diodes v Bolts"),
  (:click, "Bolts' Won"), (:right_click, "Axles' Lost"), (:click, "Cogs' Won"),
  (:click, css("#printout-title")), (:click, css("#pad-title")), (:click, css("#editor-title")),
  (:key, "tab"), (:key, "shift+tab"), (:key, "down"),
]

// Types a 1 with nothing written yet, sees where it went, and takes it out again.
fn expect_digit_goes_where_shown(tab: BrowserTab) {
  picked = `.cell[aria-pressed="true"]`
  expect tab.count(css(".cell:focus")) == tab.count(css("{picked}:focus"))
  says_type = tab.texts(css(".left")).any(it => it.starts_with("Type"))
  is_in_table = tab.count(css(".printout :focus")) == 1
  tab.press("1")
  if tab.count(css(".picked input")) == 1 {
    expect tab.value(css(".picked input")) == if says_type { "1" } else { "" }
  }

  if says_type or is_in_table {
    expect is_grid_empty(tab)
  } else {
    expect tab.texts(css(picked)) == ["1–?"]
  }

  tab.press("ctrl+z")
}

test "after any two moves, a digit goes to the cell or the space that shows it's taking it" {
  set_time_limit(2m)
  tab = open_tab("/")
  tab.click("Bolts' Won")
  first = each(moves)
  for second in moves {
    for (gesture, target) in [first, second] { gesture.make(tab, target) }

    expect_digit_goes_where_shown(tab)
  }
}

test "Tab doesn't stop on a match that the keys won't write in" {
  tab = open_tab("/")
  tab.click("Axles v Bolts")
  tab.press("tab")
  expect not tab.is_focused("Axles v Cogs")
  expect tab.is_focused("Axles won")
}

// These move the focus, the pick or both.
const moving_keys: List<Text> = ["tab", "shift+tab", "right", "down", "h"]

test "a cell that has the focus is the one that the keys write in" {
  set_time_limit(2m)
  tab = open_tab("/?league=garage&number=1")
  tab.click("Bolts v Axles")
  for key in [each(moving_keys), each(moving_keys)] {
    tab.press(key)
    for pairing in fixtures(3).flat_map(it => [it, it.flipped()]) {
      if tab.is_focused(match_name(pairing)) {
        expect tab.texts(css("#editor-title")) == [match_name(pairing)]
      }
    }
  }
}

test "a cell that gets the focus without a click takes the score that's typed next" {
  set_time_limit(2m)
  tab = open_tab("/")
  tab.click("Axles v Bolts")
  press_all(tab, "0 2")
  if each(true, false) {
    tab.right_click("Cogs v Diodes")
    tab.press("escape")
  } else {
    foot = tab.bounding_box("Cogs v Diodes").height
    tab.point_at("Cogs v Diodes", 20.0, foot - 3.0)
    tab.pointer_down()
    tab.point_at("Cogs v Diodes", 20.0, foot + 5.0)
    tab.pointer_up()
  }

  press_all(tab, "4 0")
  expect tab.attribute("Cogs v Diodes", "aria-pressed") == "true"
  expect cell(tab, 2, 3) == "won 4–0" and cell(tab, 0, 1) == "lost 0–2"
}

test "no key that's pressed in the table touches the grid, or a surviving figure" {
  tab = open_tab("/")
  press_all(tab, "2 1 3")
  tab.focus(each("Cogs' For", "Cogs' Pts"))
  press_all(tab, "backspace delete w d l x h 0 5 enter backspace")
  expect cell(tab, 0, 1) == "won 3–1" and row(tab, 2) == "3 . . 9 1 . ."
  expect tab.is_visible("Give me a hint")

  // Nor is a score still half typed.
  tab.focus("Axles v Bolts")
  press_all(tab, "0 2")
  expect cell(tab, 0, 1) == "lost 0–2"
}

test "keys stay with the figure after a click on the pad, until the pencil is put down" {
  tab = open_tab("/")
  click_all(tab, ["Bolts' Won", "Write 2", each("Write 3", "Rub out")])
  press_all(tab, "1 enter")
  tab.click(css("#pad-title"))
  tab.press("w")
  expect row(tab, 1) == "1 . . 2 2 . 4" and is_grid_empty(tab)
  tab.click("Put the pencil down")
  tab.press("w")
  expect tab.count(css(".pad")) == 0 and cell(tab, 0, 1) == "won ?–?"
}

test "the pad stops saying that you can type once its space has lost the focus" {
  tab = open_tab("/")
  tab.click("Bolts' Won")
  expect tab.texts(css(".left")) == ["Type or pick a whole number from 0 to 3."]
  tab.click(css("#printout-title"))
  expect tab.texts(css(".left")) == ["Pick a whole number from 0 to 3."]
  tab.click("Write 1")
  expect row(tab, 1) == "1 . . 2 2 . 4" and is_grid_empty(tab)
}

// Full time replaces a space's field, which isn't told that it has lost the focus.
test "a space that had the focus at full time isn't said to have it afterwards" {
  set_time_limit(2m)
  (mine, other) = (open_tab("/"), open_tab("/"))
  mine.type("Bolts' Won", each("", "1"))
  fill_in(other, first_answer)
  if each(true, false) { mine.click("Bolts' Won") }
  other.click("Undo")
  expect mine.texts(css(".left")) == ["Pick a whole number from 0 to 3."]
  expect mine.value("Bolts' Won") == "" and row(mine, 1) == ". . . 2 2 . 4"
  expect mine.count(css(".refusal")) == 0
}

// The words change as a press begins, so a line fewer would make that press miss.
test "the pad is as tall whether or not it says that you can type" {
  set_time_limit(2m)
  tab = open_window(320, 1400)
  for width in [300, 320, 340, 768, 1120] {
    tab.resize(width, 1400)
    tab.click("Bolts' Diff")
    expect tab.texts(css(".left")) == ["Type or pick a whole number from −15 to 15."]
    height = tab.bounding_box(css(".pad")).height
    tab.click(css("#printout-title"))
    expect tab.texts(css(".left")) == ["Pick a whole number from −15 to 15."]
    expect tab.bounding_box(css(".pad")).height == height
  }
}

test "a mistake that the hint key takes back leaves the pick and the focus in my cell" {
  tab = open_tab("/")
  tab.click("Cogs v Axles")
  press_all(tab, "w 2 h")
  expect_mistake_in(tab, "Axles v Cogs")
  expect tab.texts(css("#editor-title")) == ["Cogs v Axles"] and tab.is_focused("Cogs v Axles")
  press_all(tab, "h 3")
  expect cell(tab, 2, 0) == "won 3–≤2"
}

test "a mistake that's taken back leaves the buttons under the grid on my side of the match" {
  tab = open_tab("/")
  note(tab, "Cogs v Axles", ["Cogs won", "Cogs scored 2"])
  take_back(tab)
  expect tab.texts(css("#editor-title")) == ["Cogs v Axles"]
  expect tab.texts(css(".outcomes .mark")) == ["Cogs won", "Draw", "Axles won"]
}

fn pick_after_hint(tab: BrowserTab, picked: Str, is_by_key: Bool) -> Text {
  tab.click(picked)
  if is_by_key { tab.press("h") } else { tab.click(css(".referee .primary")) }
  now = tab.name_of(css(`.cell[aria-pressed="true"]`))
  expect not is_by_key or tab.is_focused(now)
  now
}

test "from every cell, a mistake moves the pick only if that's in another match" {
  set_time_limit(2m)
  (wrong, is_by_key) = (each(fixtures(3)), each(true, false))
  tab = open_tab("/")
  tab.click(match_name(wrong))
  tab.press("5")
  for picked in fixtures(3).flat_map(it => [it, it.flipped()]) {
    expected = match_name(if picked.slot() == wrong.slot() { picked } else { wrong })
    expect pick_after_hint(tab, match_name(picked), is_by_key) == expected
    expect_mistake_in(tab, match_name(wrong))
    expect pick_after_hint(tab, match_name(picked), is_by_key) == expected
    expect is_grid_empty(tab)
    tab.press("ctrl+z")
  }
}

test "each stage of a step picks the step's own cell, even from that match's other one" {
  (picked, is_by_key) = (each("Cogs v Axles", "Axles v Cogs", "Bolts v Diodes"), each(true, false))
  tab = open_tab("/")
  for _ in 0..3 {
    expect pick_after_hint(tab, picked, is_by_key) == "Cogs v Axles"
  }

  expect cell(tab, 2, 0) == "won ?–?"
}

test "a wrong figure that the hint key rubs out leaves the pick and the focus in the grid" {
  tab = open_tab("/")
  write(tab, "Axles' Won", "1")
  tab.click("Diodes v Bolts")
  tab.press("h")
  expect tab.texts(css(".advice p")) == ["Peep! Your figure for the Axles' Won isn't right."]
  tab.press("h")
  expect row(tab, 0) == ". . . 2 7 . ."
  expect tab.attribute("Diodes v Bolts", "aria-pressed") == "true"
    and tab.is_focused("Diodes v Bolts")
  tab.press("d")
  expect cell(tab, 3, 1) == "drew ?–?"
}
