// Finishing a figure can add a line to the page or take one away, which moves everything below it.
// The press that finishes it still has to land.
import test_tabs { css }
import ./playing { Gesture, cell, open_window, press_all, row }

with test_tabs

test "a right click that finishes a figure crosses off what it was aimed at" {
  set_time_limit(2m)
  tab = open_window(each(480, 700), 1400)
  tab.click("Bolts' Won")
  tab.press("2")
  tab.right_click("Axles scored 3")
  expect row(tab, 1) == "2 . . 2 2 . 4"
  expect tab.count(css(".clash"), showing: "The Bolts' row clashes") == 1
  expect cell(tab, 0, 1) == "0/1/2/4/5–?"
}

test "a tap that finishes a figure picks the match that it was aimed at" {
  set_time_limit(2m)
  tab = open_window(744, 1133, has_touch: true)
  tab.tap("Bolts' Won")
  tab.press("2")
  for target in ["Cogs v Diodes", "Draw"] { tab.tap(target) }

  expect row(tab, 1) == "2 . . 2 2 . 4"
  expect cell(tab, 2, 3) == "drew ?–?" and cell(tab, 0, 1) == "?–?"
}

test "a tap on the pad writes its number after one that's refused" {
  set_time_limit(2m)
  tab = open_window(1300, 900, has_touch: true)
  tab.tap("Bolts' Won")
  tab.press("9")
  tab.tap("Write 1")
  expect row(tab, 1) == "1 . . 2 2 . 4" and tab.count(css(".refusal")) == 0
}

const presses: List<Gesture> = [:click, :right_click, :tap]

// What's typed for the Bolts' Won, and what's pressed next. A 2 adds a clash, a 9 adds a refusal,
// and the 1 takes away the referee's step. The first three have nothing to act on but that figure.
const aims: List<(Text, Text)> = [
  ("2", "Undo"),
  ("2", "Start again"),
  ("2", "Rub out"),
  ("9", "Write 1"),
  ("9", "Cogs' Diff"),
  ("9", "Put the pencil down"),
  ("2", "Axles scored 0"),
  ("9", "Bolts won"),
  ("2", "Cogs v Diodes"),
  ("9", css(".referee .primary")),
  ("1", css(".referee .primary")),
]

test "any press that finishes a figure does what it would after Enter, in each layout" {
  set_time_limit(3m)
  (press, width) = (each(presses), each(360, 800, 1300))
  unfinished = open_window(width, 1400, has_touch: press == :tap)
  entered = open_window(width, 1400, has_touch: press == :tap, browser: "other")
  for (typed, target) in aims {
    for (tab, keys) in [(unfinished, typed), (entered, "{typed} enter")] {
      tab.press_in("Bolts' Won", "backspace")
      press_all(tab, keys)
      press.make(tab, target)
    }

    expect unfinished.screen() == entered.screen()
  }
}

test "the figure comes before the note, so Undo takes back the note first" {
  set_time_limit(2m)
  press = each(presses)
  tab = open_window(480, 1400, has_touch: press == :tap)
  tab.type("Bolts' Won", "2")
  press.make(tab, "Draw")
  expect cell(tab, 0, 1) == if press == :right_click { "no draw ?–?" } else { "drew ?–?" }
  tab.click("Undo")
  expect cell(tab, 0, 1) == "?–?" and row(tab, 1) == "2 . . 2 2 . 4"
}
