// What happens when a puzzle is open in two tabs, including one that has missed the other's saves.
import json { Json }
import test_tabs { BrowserTab, css, open_tab }
import ./playing { cell, county_key, fill_in, first_answer, note, refusals, row, take_back, write }
import ./rules/schedule { fixtures }
import ./rules/sheet { Sheet }

with test_tabs

test "two tabs share a grid, and neither can undo the other's work" {
  (mine, other) = (open_tab("/"), open_tab("/"))
  note(mine, "Axles v Bolts", ["Bolts won"])
  mine.click("Give me a hint")
  note(other, "Cogs v Diodes", ["Cogs won"])
  expect cell(mine, 2, 3) == "won ?–?" and cell(other, 1, 0) == "won ?–?"
  expect mine.is_disabled("Undo") and mine.is_visible("Give me a hint")
}

test "two tabs share their figures, which Start again and Undo treat as they do matches" {
  (mine, other) = (open_tab("/"), open_tab("/"))
  write(mine, "Bolts' Won", "1")
  write(other, "Bolts' Drew", "1")
  expect mine.is_disabled("Undo") and other.is_enabled("Undo")
  for tab in [mine, other] {
    expect row(tab, 1) == "1 1 . 2 2 . 4"
    tab.reload()
    expect row(tab, 1) == "1 1 . 2 2 . 4"
  }

  mine.click("Start again")
  expect row(other, 1) == ". . . 2 2 . 4" and mine.is_disabled("Start again")
  mine.click("Undo")
  expect row(mine, 1) == "1 1 . 2 2 . 4" and row(other, 1) == "1 1 . 2 2 . 4"
}

test "a refusal goes when another tab changes the grid, but not when it writes a figure" {
  (mine, other) = (open_tab("/"), open_tab("/"))
  write(mine, "Bolts' Won", "4")
  write(other, "Bolts' Drew", "1")
  expect refusals(mine).size == 1
  note(other, "Axles v Bolts", ["Bolts won"])
  expect refusals(mine).is_empty()
}

test "a figure that's half typed doesn't hide the true one when another tab finishes" {
  (mine, other) = (open_tab("/"), open_tab("/"))
  mine.type("Axles' Won", "1")
  fill_in(other, first_answer)
  expect row(mine, 0) == "0 0 3 2 7 −5 0"
  mine.click("Bolts' Won")
  expect mine.count(css(".refusal")) == 0
}

// Gives `tab` what a tab in another browser has saved, as if the two shared their storage and `tab`
// had been frozen meanwhile.
fn miss_writes(tab: BrowserTab, other: BrowserTab) {
  tab.store(:local, county_key, other.stored(:local, county_key), is_heard: false)
}

test "a tab that was frozen doesn't wipe out what was noted meanwhile" {
  (frozen, other) = (open_tab("/"), open_tab("/", browser: "other"))
  note(other, "Cogs v Diodes", ["Cogs won"])
  miss_writes(frozen, other)
  note(frozen, "Axles v Bolts", ["Draw"])
  expect cell(frozen, 2, 3) == "won ?–?" and cell(frozen, 0, 1) == "drew ?–?"
  expect frozen.is_disabled("Undo")
}

data Saved { sheet: Sheet, hints_taken: Int }

Saved is Json

fn saved_sheet(tab: BrowserTab) -> Sheet {
  text = tab.stored(:local, county_key) else return Sheet.blank()
  (json.try_decode<Saved>(text) else panic("unreadable: {text}")).sheet
}

// Every way to change the grid. The first four write in the match that they name.
type Change = win(Text) | goal(Text) | cross(Text) | clear(Text) | hint | undo | redo | start_again

fn play(tab: BrowserTab, changes: [Change]) {
  for change in changes {
    if change is :win(name) | :goal(name) | :cross(name) | :clear(name) { tab.click(name) }
    match change {
      :win(_) => tab.press("w")
      :goal(_) => tab.press("1")
      :cross(_) => tab.right_click("Draw")
      :clear(_) => tab.press("backspace")
      :hint => tab.press("h")
      :undo => tab.press("ctrl+z")
      :redo => tab.press("ctrl+shift+z")
      :start_again => tab.click("Start again")
    }
  }
}

const first = "Cogs v Axles"
const second = "Cogs v Bolts"

// After these, Undo would change the first match, and Redo or the hint would change the second.
const opening: List<Change> = [:win(first), :goal(second), :undo, :hint, :hint]

const every_change: List<Change> = [
  :win(first),
  :goal(first),
  :cross(first),
  :clear(first),
  :hint,
  :undo,
  :redo,
  :start_again,
]

// `alone` makes the same presses as `frozen`, with no other tab about.
test "a press keeps every note that its tab hasn't seen, and works as usual on the rest" {
  set_time_limit(2m)
  (last, missed) =
    (each(every_change), each(Change.goal(first), Change.cross(second), Change.start_again))
  (frozen, alone) = (open_tab("/"), open_tab("/", browser: "alone"))
  for tab in [frozen, alone] { play(tab, opening) }

  seen = saved_sheet(frozen)
  other = open_tab("/", browser: "other")
  other.store(:local, county_key, frozen.stored(:local, county_key))
  play(other, [missed])
  miss_writes(frozen, other)
  for tab in [frozen, alone] { play(tab, [last]) }

  (theirs, usual, kept) = (saved_sheet(other), saved_sheet(alone), saved_sheet(frozen))
  expect theirs != seen and usual != seen
  for pairing in fixtures(4) {
    is_unseen = theirs.at(pairing) != seen.at(pairing)
    expect kept.at(pairing) == if is_unseen { theirs.at(pairing) } else { usual.at(pairing) }
  }
}

test "a hint in another tab doesn't take away Undo" {
  (mine, other) = (open_tab("/"), open_tab("/"))
  note(mine, "Cogs v Diodes", ["Cogs won"])
  mine.click("Start again")
  other.click("Give me a hint")
  mine.click("Undo")
  expect cell(mine, 2, 3) == "won ?–?"
}

// The screen has the grid, the hint, and whether there's anything to undo or redo.
test "a tab carries on as usual after any save that leaves the grid as it was" {
  set_time_limit(2m)
  (last, is_heard) = (each(every_change), each(true, false))
  (mine, alone) = (open_tab("/"), open_tab("/", browser: "alone"))
  for tab in [mine, alone] { play(tab, opening) }

  resaved = json.encode(Saved { sheet: saved_sheet(mine), hints_taken: 9 })
  mine.store(:local, county_key, resaved, is_heard: is_heard)
  expect mine.screen() == alone.screen()
  for tab in [mine, alone] { play(tab, [last]) }

  expect mine.screen() == alone.screen()
}

test "a frozen tab's first note can be undone, if all that it missed was a hint" {
  (frozen, other) = (open_tab("/"), open_tab("/", browser: "other"))
  other.click("Give me a hint")
  miss_writes(frozen, other)
  note(frozen, "Axles v Bolts", ["Draw", "Undo"])
  expect cell(frozen, 0, 1) == "?–?"
}

// Each is done in a tab that had written the Bolts' Won and Drew, and missed a change to the Won.
type Late = write(Text) | rub_out(Text) | press(Text)

const late_changes: List<(Late, Text)> = [
  (:write("Bolts' Won"), "2 1 ."),
  (:write("Bolts' Lost"), "2 1 0"),
  (:rub_out("Bolts' Won"), "2 1 ."),
  (:rub_out("Bolts' Drew"), "2 . ."),
  (:press("Draw"), "2 1 ."),
  (:press("Undo"), "2 . ."),
  (:press("Start again"), "2 . ."),
]

test "a tab that was frozen keeps each figure that it hasn't seen" {
  set_time_limit(2m)
  (change, expected) = each(late_changes)
  (frozen, other) = (open_tab("/"), open_tab("/", browser: "other"))
  for space in ["Bolts' Won", "Bolts' Drew"] { write(frozen, space, "1") }

  other.store(:local, county_key, frozen.stored(:local, county_key))
  write(other, "Bolts' Won", "2")
  miss_writes(frozen, other)
  match change {
    :write(space) => write(frozen, space, "0")
    :rub_out(space) => frozen.press_in(space, "delete")
    :press(button) => frozen.click(button)
  }

  expect row(frozen, 1) == "{expected} 2 2 . 4" and frozen.is_disabled("Undo")
}

// The Cogs won 3–1.
fn slip(tab: BrowserTab) {
  note(tab, first, ["Cogs won", "Axles scored 1", "Cogs scored 2"])
}

test "a slip can be taken back after a reload, or from another tab" {
  (mine, other) = (open_tab("/"), open_tab("/"))
  slip(mine)
  note(other, "Cogs v Diodes", ["Cogs won"])
  mine.reload()
  take_back(if each(true, false) { mine } else { other })
  for tab in [mine, other] {
    expect cell(tab, 2, 0) == "won 2+–1" and cell(tab, 2, 3) == "won ?–?"
  }
}

test "a frozen tab's press doesn't change where a slip that it missed goes back to" {
  set_time_limit(2m)
  (frozen, other) = (open_tab("/"), open_tab("/", browser: "other"))
  play(frozen, opening)
  other.store(:local, county_key, frozen.stored(:local, county_key))
  note(other, first, ["Axles scored 1", "Cogs scored 2"])
  miss_writes(frozen, other)
  play(frozen, [each(every_change)])
  frozen.reload()
  take_back(frozen)
  expect cell(frozen, 2, 0) == "won 2+–1"
}

test "a frozen tab doesn't take back a note that has been put right meanwhile" {
  (frozen, other) = (open_tab("/"), open_tab("/", browser: "other"))
  slip(frozen)
  frozen.click("Give me a hint")
  other.store(:local, county_key, frozen.stored(:local, county_key))
  note(other, first, ["Cogs scored 3"])
  miss_writes(frozen, other)
  frozen.click("Take it back")
  expect cell(frozen, 2, 0) == "won 3–1"
}

test "a slip that an earlier release saved is cleared, and that save doesn't take away Undo" {
  tab = open_tab("/")
  slip(tab)
  tab.store(:local, county_key, json.encode(Saved { sheet: saved_sheet(tab), hints_taken: 1 }))
  expect tab.is_enabled("Undo")
  take_back(tab)
  expect cell(tab, 2, 0) == "?–?"
}
