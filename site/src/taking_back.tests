// The referee takes back a slip. County League 1's scores are in playing.tests.
import test_tabs { BrowserTab, css, open_tab }
import ./playing {
  cell, click_all, expect_mistake_in, fill_in, first_answer, follow_hints, hold, is_grid_empty,
  note, press_all, row, standings, take_back, write,
}

with test_tabs

// The Cogs won 3–1, so the last of these is a slip.
const slip_on_goals: List<Text> = ["Cogs won", "Axles scored 1", "Cogs scored 2"]

// The count only shows at full time, and Start again keeps it.
fn expect_hints_counted(tab: BrowserTab, count: Str) {
  tab.click("Start again")
  fill_in(tab, first_answer)
  expect tab.has_text(css(".full-time"), "with {count},")
}

test "the referee takes back a slip, and leaves what was right in the match" {
  tab = open_tab("/")
  note(tab, "Cogs v Axles", slip_on_goals)
  expect cell(tab, 2, 0) == "won 2–1"
  tab.click("Give me a hint")
  expect_mistake_in(tab, "Axles v Cogs")
  tab.click("Take it back")
  expect cell(tab, 2, 0) == "won 2+–1" and cell(tab, 0, 2) == "lost 1–2+"
  expect standings(tab)[0] == "Cogs 1 0 0 0 1 3"
  expect_hints_counted(tab, "one hint")
}

test "the hint key takes a slip back, as one change for Undo and Redo" {
  tab = open_tab("/")
  tab.focus("Axles v Bolts")
  press_all(tab, "down left w right up right 1 left down left 2")
  expect cell(tab, 2, 0) == "won 2–1"
  tab.press("h")
  expect_mistake_in(tab, "Axles v Cogs")
  hold(tab, "h", 3)
  expect cell(tab, 2, 0) == "won 2+–1" and cell(tab, 0, 2) == "lost 1–2+"
  expect standings(tab)[0] == "Cogs 1 0 0 0 1 3"
  tab.press("ctrl+z")
  expect cell(tab, 2, 0) == "won 2–1"
  tab.press("ctrl+shift+z")
  expect cell(tab, 2, 0) == "won 2+–1"
  tab.press("h")
  expect tab.is_visible("Explain")
  expect_hints_counted(tab, "two hints")
}

test "taking a slip back ends its cross, and keeps later notes and figures" {
  tab = open_tab("/")
  note(tab, "Bolts v Axles", ["Bolts won", "Bolts scored 3"])
  expect tab.texts(css(".printout tr:nth-child(2) td:nth-child(5) .entry.broken")) == ["2"]
  note(tab, "Cogs v Diodes", ["Cogs won"])
  write(tab, "Bolts' Won", "1")
  take_back(tab)
  expect cell(tab, 1, 0) == "won ?–?" and tab.count(css(".broken")) == 0
  expect cell(tab, 2, 3) == "won ?–?" and row(tab, 1) == "1 . . 2 2 . 4"
}

test "a slip in ruling out is taken back" {
  tab = open_tab("/")
  note(tab, "Bolts v Diodes", ["Draw", "Rule out", "Bolts scored 5"])
  expect cell(tab, 1, 3) == "drew ≤4–≤4"
  tab.click("Bolts scored 0")
  expect cell(tab, 1, 3) == "drew 1..4–1..4"
  take_back(tab)
  expect cell(tab, 1, 3) == "drew ≤4–≤4"
}

test "a slip in an empty grid leaves it empty" {
  tab = open_tab("/")
  note(tab, "Axles v Bolts", ["Axles won"])
  take_back(tab)
  expect is_grid_empty(tab) and tab.is_disabled("Start again")
}

test "slips in two matches are taken back one at a time" {
  tab = open_tab("/")
  note(tab, "Cogs v Diodes", ["Cogs won", "Diodes scored 1"])
  note(tab, "Axles v Bolts", ["Axles scored 0", "Draw", "Give me a hint"])
  expect_mistake_in(tab, "Axles v Bolts")
  tab.click("Take it back")
  expect cell(tab, 0, 1) == "no win 0–?" and cell(tab, 2, 3) == "won 2+–1"
  tab.click("Give me a hint")
  expect_mistake_in(tab, "Cogs v Diodes")
  tab.click("Take it back")
  expect cell(tab, 0, 1) == "no win 0–?" and cell(tab, 2, 3) == "won ?–?"
  expect_hints_counted(tab, "two hints")
}

test "a typed score goes back to before its first wrong digit, from either cell" {
  (name, keys, left) = each(
    ("Cogs v Axles", "w 3 2", "won 3–≤2"),
    ("Cogs v Axles", "w 2 1", "won ?–?"),
    ("Axles v Cogs", "l 1 4", "won 2+–1"),
    ("Axles v Cogs", "1 3 0 5", "won 3–1"),
  )
  tab = open_tab("/")
  tab.click(name)
  press_all(tab, "{keys} h h")
  expect cell(tab, 2, 0) == left
}

test "goals that a wrong outcome rubbed out come back" {
  tab = open_tab("/")
  note(tab, "Cogs v Axles", ["Cogs scored 3", "Axles scored 1", "Draw"])
  take_back(tab)
  expect cell(tab, 2, 0) == "won 3–1"
}

test "a wrong note that Undo or Redo brings back still goes back to before its slip" {
  set_time_limit(2m)
  detour: List<Text> = each(
    ["Clear", "Undo"],
    ["Start again", "Undo"],
    ["Cogs scored 3", "Undo"],
    ["Undo", "Undo", "Redo", "Redo"],
    ["Give me a hint", "Take it back", "Undo"],
  )
  tab = open_tab("/")
  note(tab, "Cogs v Axles", slip_on_goals + detour)
  expect cell(tab, 2, 0) == "won 2–1"
  take_back(tab)
  expect cell(tab, 2, 0) == "won 2+–1"
}

test "a note that was cleared doesn't come back with a later slip" {
  tab = open_tab("/")
  note(tab, "Cogs v Axles", slip_on_goals + [each("Clear", "Start again"), "Draw"])
  take_back(tab)
  expect is_grid_empty(tab)
}

test "a note that the referee wrote in comes back" {
  tab = open_tab("/")
  follow_hints(tab, 1)
  click_all(tab, ["Draw", "Give me a hint", "Bolts v Diodes", "Take it back"])
  expect cell(tab, 2, 0) == "won ?–?" and cell(tab, 1, 3) == "?–?"
}

test "taking back the last slip can finish the puzzle" {
  tab = open_tab("/")
  fill_in(tab, first_answer[..1])
  tab.click("Bolts scored 3")
  fill_in(tab, first_answer[1..])
  take_back(tab)
  expect tab.has_text(css(".full-time"), "with one hint,")
}

test "the help explains taking a slip back" {
  tab = open_tab("/")
  tab.click("How to play")
  expect tab.has_text(
    css(".help"),
    "Take it back or the hint key returns that match to the note that it had before your slip.",
  )
}
