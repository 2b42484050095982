import test_tabs { BrowserTab, css, open_blank_tab, open_tab }
import ../playing { click_all, is_grid_empty, note, press_all, row, write }

with test_tabs

fn left_of(tab: BrowserTab, space: Str) -> Text {
  tab.click(space)
  tab.texts(css(".left")).join("").replace("Your standings have ", "")
}

test "a figure is written, changed and rubbed out by mouse alone" {
  tab = open_tab("/")
  tab.click("Bolts' Won")
  expect tab.texts(css(".numbers button")) == ["0", "1", "2", "3"] and tab.is_disabled("Rub out")
  click_all(tab, ["Write 2", "Write 1", "Bolts' Diff", "Write −15"])
  expect row(tab, 1) == "1 . . 2 2 −15 4" and tab.count(css(".numbers button")) == 31
  tab.click("Rub out")
  expect row(tab, 1) == "1 . . 2 2 . 4" and is_grid_empty(tab)
}

test "a figure is written, changed and rubbed out by touch alone" {
  set_time_limit(2m)
  tab = open_blank_tab()
  tab.add_touch_screen()
  tab.visit("/?league=world&number=5")
  tab.resize(360, 800)
  for target in ["Fuses' Diff", "Write −25", "Fuses' For", "Write 25", "Write 12"] {
    tab.tap(target)
  }

  expect row(tab, 5) == "3 . . 12 1 −25 ."
  tab.tap("Rub out")
  expect row(tab, 5) == "3 . . . 1 −25 ." and is_grid_empty(tab)
}

test "picking a surviving figure says what's left of it, but it can't be changed" {
  tab = open_tab("/")
  for (name, keys) in [("Cogs v Bolts", "2 0"), ("Cogs v Diodes", "4 0")] {
    tab.click(name)
    press_all(tab, keys)
  }

  expect left_of(tab, "Cogs' For") == "6 so far and 3 to find."
  expect tab.is_visible("This figure can't be changed.")
  expect tab.count(css(".pad button")) == 1 and tab.is_visible("Put the pencil down")
}

test "picking a figure of mine says how much is over" {
  tab = open_tab("/")
  write(tab, "Bolts' Won", "1")
  for name in ["Bolts v Axles", "Bolts v Cogs"] { note(tab, name, ["Bolts won"]) }

  expect left_of(tab, "Bolts' Won") == "2 so far and 1 over."
}

test "each column but Diff is compared with its own in the standings" {
  set_time_limit(2m)
  tab = open_tab("/?league=world&number=5")
  note(tab, "Bolts v Axles", ["Draw", "Bolts scored 4"])
  note(tab, "Bolts v Cogs", ["Draw", "Bolts v Diodes", "Bolts won"])
  note(tab, "Bolts v Engines", ["Engines scored 3"])
  expect left_of(tab, "Bolts' Won") == "Type or pick a whole number from 0 to 5."
  for column in ["Won", "Drew", "Lost", "Diff", "Pts"] { write(tab, "Bolts' {column}", "2") }

  expect ["Won", "Drew", "Lost", "For", "Agst", "Diff", "Pts"].map(
    it => left_of(tab, "Bolts' {it}")
  )
    == [
      "1 so far and 1 to find.", "2 so far and 0 to find.", "0 so far and 2 to find.",
      "4 so far and 2 to find.", "7 so far and 1 over.", "", "5 so far and 3 over.",
    ]
}
