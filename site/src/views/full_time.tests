import test_tabs { css, open_tab }
import ../playing { fill_in, first_answer, press_all, row, write }

with test_tabs

test "the last right score names the champion and cleans the table" {
  tab = open_tab("/")
  tab.click("Give me a hint")
  fill_in(tab, first_answer[..5])
  expect not tab.is_visible("Full time")
  fill_in(tab, first_answer[5..])
  expect tab.is_visible("Full time") and tab.is_focused(css(".full-time"))
  expect tab.texts(css(".full-time p")) == [
    "The Cogs lift the cup.",
    "You recovered every score with one hint, and the scorekeeper is back on its feet.",
  ]
  expect tab.texts(css(".printout td")).chunks(8).map(row => row.join(" ")) == [
    "Axles 0 0 3 2 7 −5 0",
    "Bolts 1 1 1 2 2 0 4",
    "Cogs 3 0 0 9 1 +8 9",
    "Diodes 1 1 1 2 5 −3 4",
  ]
  tab.click("Play the next one")
  expect tab.address() == "/?league=county&number=2" and not tab.is_visible("Full time")
  tab.click("Previous puzzle")
  expect tab.is_visible("Full time")
}

test "the working explains every score" {
  tab = open_tab("/")
  fill_in(tab, first_answer)
  tab.click("See the referee's working")
  expect tab.is_visible("From an empty grid, in 18 steps")
  expect tab.texts(css(".working b")).filter(it => it.starts_with("So it finished")) == [
    "So it finished Diodes 0–0 Bolts.",
    "So it finished Diodes 2–1 Axles.",
    "So it finished Cogs 3–1 Axles.",
    "So it finished Axles 0–2 Bolts.",
    "So it finished Bolts 0–2 Cogs.",
    "So it finished Cogs 4–0 Diodes.",
  ]
  tab.click("Close")
  expect tab.count(css(".working")) == 0
}

test "teams that can't be split share the cup" {
  tab = open_tab("/?league=garage&number=60")
  fill_in(tab, [("Axles", 1, 1, "Bolts"), ("Axles", 0, 0, "Cogs"), ("Bolts", 0, 0, "Cogs")])
  expect tab.texts(css(".winner")) == ["The Axles and the Bolts share the cup."]
  expect tab.count(css(".trophy")) == 2
}

test "the last puzzle of a league offers no next one" {
  tab = open_tab("/?league=garage&number=999999")
  expect tab.is_visible("Previous puzzle") and not tab.is_visible("Next puzzle")
  fill_in(tab, [("Axles", 0, 0, "Bolts"), ("Axles", 2, 2, "Cogs"), ("Bolts", 0, 1, "Cogs")])
  expect tab.texts(css(".winner")) == ["The Cogs lift the cup."]
  expect tab.texts(css(".full-time :is(a, button)")) == ["See the referee's working", "Undo"]
}

test "every space shows its true figure and can't be changed, until Undo brings mine back" {
  tab = open_tab("/")
  write(tab, "Axles' Won", "1")
  write(tab, "Bolts' Won", "2")
  write(tab, "Cogs' Drew", "4")
  for (team, scored, conceded, rival) in first_answer {
    tab.click("{team} v {rival}")
    press_all(tab, "{scored} {conceded}")
  }

  // The wrong figures aren't called mistakes now, or said to clash.
  tab.press("h")
  tab.click("Axles' Won")
  press_all(tab, "2 enter backspace")
  expect row(tab, 0) == "0 0 3 2 7 −5 0" and tab.has_text(css(".full-time"), "with no hints,")
  expect tab.count(css(".clash, .refusal, .faulted, .numbers, .printout input")) == 0
  if each(true, false) { tab.click("Undo") } else { tab.press("ctrl+z") }
  expect row(tab, 0) == "1 . . 2 7 . ." and tab.count(css(".clash")) == 1
  expect tab.texts(css(".mine:has(.verdict.broken)")) == ["1", "2"]
}
