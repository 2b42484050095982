// Finishing a figure can add a line to the page or take one away, which moves everything below it.
// The press that finishes it still has to land.
import test_tabs { BrowserTab, css }
import ./playing { cell, open_window, row }

with test_tabs

test "a right click that finishes a figure crosses off what it was aimed at" {
  set_time_limit(2m)
  tab = open_window(each(480, 700), 1400)
  tab.click("Bolts' Won")
  tab.press("2")
  tab.right_click("Axles scored 3")
  expect row(tab, 1) == "2 . . 2 2 . 4"
  expect tab.count(css(".clash"), showing: "The Bolts' row clashes") == 1
  expect cell(tab, 0, 1) == "0/1/2/4/5–?"
}

test "a tap that finishes a figure picks the match that it was aimed at" {
  set_time_limit(2m)
  tab = open_window(744, 1133, has_touch: true)
  tab.tap("Bolts' Won")
  tab.press("2")
  for target in ["Cogs v Diodes", "Draw"] { tab.tap(target) }

  expect row(tab, 1) == "2 . . 2 2 . 4"
  expect cell(tab, 2, 3) == "drew ?–?" and cell(tab, 0, 1) == "?–?"
}

test "a tap on the pad writes its number after one that's refused" {
  set_time_limit(2m)
  tab = open_window(1300, 900, has_touch: true)
  tab.tap("Bolts' Won")
  tab.press("9")
  tab.tap("Write 1")
  expect row(tab, 1) == "1 . . 2 2 . 4" and tab.count(css(".refusal")) == 0
}
