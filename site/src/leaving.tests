// A press that leaves a space finishes its figure. That can add a line to the page or take one
// away, which moves everything below it, but the press still has to land.
import test_tabs { BrowserTab, css, open_tab }
import ./playing {
  Gesture, cell, fill_in, first_answer, note, open_window, press_all, refusals, row,
}

with test_tabs

test "a click that finishes a figure still lands" {
  set_time_limit(2m)
  (typed, kept, says) = each(("9000000000000000", ".", ".refusal"), ("2", "2", ".clash"))
  tab = open_window(360, 1400)
  tab.type("Bolts' Won", typed)
  tab.click("Cogs v Diodes")
  expect tab.texts(css("#editor-title")) == ["Cogs v Diodes"]
  expect row(tab, 1) == "{kept} . . 2 2 . 4" and tab.count(css(says)) == 1
  tab.type("Axles' Diff", typed)
  tab.click("Put the pencil down")
  expect tab.count(css(".pad")) == 0
  expect row(tab, 0) == if kept == "2" { ". . . 2 7 +2 ." } else { ". . . 2 7 . ." }
}

test "a right click that finishes a figure crosses off what it was aimed at" {
  set_time_limit(2m)
  tab = open_window(each(480, 700), 1400)
  tab.click("Bolts' Won")
  tab.press("2")
  tab.right_click("Axles scored 3")
  expect row(tab, 1) == "2 . . 2 2 . 4"
  expect tab.count(css(".clash"), showing: "The Bolts' row clashes") == 1
  expect cell(tab, 0, 1) == "0/1/2/4/5–?"
}

test "a tap that finishes a figure picks the match that it was aimed at" {
  set_time_limit(2m)
  tab = open_window(744, 1133, has_touch: true)
  tab.tap("Bolts' Won")
  tab.press("2")
  for target in ["Cogs v Diodes", "Draw"] { tab.tap(target) }

  expect row(tab, 1) == "2 . . 2 2 . 4"
  expect cell(tab, 2, 3) == "drew ?–?" and cell(tab, 0, 1) == "?–?"
}

test "a tap on the pad writes its number after one that's refused" {
  set_time_limit(2m)
  tab = open_window(1300, 900, has_touch: true)
  tab.tap("Bolts' Won")
  tab.press("9")
  tab.tap("Write 1")
  expect row(tab, 1) == "1 . . 2 2 . 4" and tab.count(css(".refusal")) == 0
}

const presses: List<Gesture> = [:click, :right_click, :tap]

// What's typed for the Bolts' Won, and what's pressed next. A 2 adds a clash, a 9 adds a refusal,
// and the 1 takes away the referee's step. The first three have nothing to act on but that figure.
const aims: List<(Text, Text)> = [
  ("2", "Undo"),
  ("2", "Start again"),
  ("2", "Rub out"),
  ("9", "Write 1"),
  ("9", "Cogs' Diff"),
  ("9", "Put the pencil down"),
  ("2", "Axles scored 0"),
  ("9", "Bolts won"),
  ("2", "Cogs v Diodes"),
  ("9", css(".referee .primary")),
  ("1", css(".referee .primary")),
]

test "any press that finishes a figure does what it would after Enter, in each layout" {
  set_time_limit(3m)
  (press, width) = (each(presses), each(360, 800, 1300))
  unfinished = open_window(width, 1400, has_touch: press == :tap)
  entered = open_window(width, 1400, has_touch: press == :tap, browser: "other")
  for (typed, target) in aims {
    for (tab, keys) in [(unfinished, typed), (entered, "{typed} enter")] {
      tab.press_in("Bolts' Won", "backspace")
      press_all(tab, keys)
      press.make(tab, target)
    }

    expect unfinished.screen() == entered.screen()
  }
}

test "Undo takes back a press's note before the figure that the press finished" {
  set_time_limit(2m)
  press = each(presses)
  tab = open_window(480, 1400, has_touch: press == :tap)
  tab.type("Bolts' Won", "2")
  press.make(tab, "Draw")
  expect cell(tab, 0, 1) == if press == :right_click { "no draw ?–?" } else { "drew ?–?" }
  tab.click("Undo")
  expect cell(tab, 0, 1) == "?–?" and row(tab, 1) == "2 . . 2 2 . 4"
}

test "a figure is finished before the click that finishes it acts" {
  tab = open_tab("/")
  tab.type("Axles' Won", "1")
  tab.click("Give me a hint")
  expect tab.is_visible("Rub out that figure")
}

test "a click on the referee's button that finishes a figure and ends a step counts a new hint" {
  tab = open_tab("/")
  tab.click("Give me a hint")
  first_stage = tab.texts(css(".advice p"))
  tab.click("Bolts' Won")
  tab.press("1")
  tab.click(css(".referee .primary"))
  expect row(tab, 1) == "1 . . 2 2 . 4" and tab.texts(css(".advice p")) == first_stage
  expect tab.texts(css(".referee .primary")) == ["Explain"]
  fill_in(tab, first_answer)
  expect tab.has_text(css(".full-time"), "You recovered every score with two hints,")
}

test "a click on a link finishes a figure in its own puzzle, and a reload loses one" {
  tab = open_tab("/")
  tab.click("Bolts' Won")
  tab.press("1")
  tab.click("Next puzzle")
  expect tab.address() == "/?league=county&number=2" and tab.count(css(".mine b")) == 0
  tab.click("Previous puzzle")
  expect row(tab, 1) == "1 . . 2 2 . 4"
  tab.click("Bolts' Drew")
  tab.press("1")
  tab.reload()
  expect row(tab, 1) == "1 . . 2 2 . 4" and tab.value("Bolts' Drew") == ""
}

test "a click that finishes a figure and changes the grid leaves no refusal" {
  tab = open_tab("/")
  tab.type("Bolts' Won", "4")
  tab.click("Bolts won")
  expect refusals(tab).is_empty() and row(tab, 1) == ". . . 2 2 . 4"
  expect cell(tab, 0, 1) == "lost ?–?"
}

test "a figure is written when its space is left by a drag that ends below the page" {
  set_time_limit(2m)
  tab = open_window(1300, 1000)
  tab.click("Bolts' Won")
  tab.press("2")
  tab.hover(css(".small-print"))
  tab.pointer_down()
  tab.point_at(css("html"), 200.0, 990.0)
  tab.pointer_up()
  expect tab.count(css(".clash"), showing: "The Bolts' row clashes") == 1
  note(tab, "Cogs v Axles", ["Cogs won", "Give me a hint"])
  expect tab.texts(css(".advice p")) == ["Peep! Your figure for the Bolts' Won isn't right."]
  tab.reload()
  expect row(tab, 1) == "2 . . 2 2 . 4" and cell(tab, 2, 0) == "won ?–?"
}

// In a 1300 by 1000 window, these are on the grid, in the margin and on the background below.
const drag_ends: List<(F64, F64)> = [(650.0, 300.0), (2.0, 400.0), (200.0, 990.0)]

fn expect_written(tab: BrowserTab) {
  expect row(tab, 1) == "2 . . 2 2 . 4" and tab.value("Bolts' Won") == ""
  tab.press("ctrl+z")
  expect row(tab, 1) == ". . . 2 2 . 4"
}

test "a press that leaves a space writes its figure, wherever it begins and ends" {
  set_time_limit(2m)
  tab = open_window(1300, 1000)
  start: Text? =
    each(css(".small-print"), css("#pad-title"), "Cogs v Diodes", "Redo", "Garage Cup", none)
  for (x, y) in drag_ends {
    tab.type("Bolts' Won", "2")
    if start is some(target) { tab.hover(target) } else { tab.point_at(css("html"), 900.0, 990.0) }
    tab.pointer_down()
    tab.point_at(css("html"), x, y)
    tab.pointer_up()
    expect_written(tab)
  }
}

test "a press that the page never sees let go writes its figure once you look at another tab" {
  set_time_limit(2m)
  tab = open_tab("/")
  tab.type("Bolts' Won", "2")
  tab.hover(css(".small-print"))
  tab.pointer_down()
  tab.hide()
  tab.show()
  expect_written(tab)
}
