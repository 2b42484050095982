// What follows from the grid, and how Undo, Redo and Start again change it.
import test_tabs { css, open_tab }
import ./playing { cell, fill_in, first_answer, note, row, standings, write }

with test_tabs

test "the standings recalculate as results come in" {
  tab = open_tab("/")
  expect standings(tab) == ["Axles", "Bolts", "Cogs", "Diodes"].map(team => "{team} 0 0 0 0 0 0")
  note(tab, "Axles v Diodes", ["Diodes won"])
  note(tab, "Bolts v Cogs", ["Draw", "Cogs scored 2"])
  expect standings(tab)
    == ["Diodes 1 0 0 0 0 3", "Bolts 0 1 0 2 2 1", "Cogs 0 1 0 2 2 1", "Axles 0 0 1 0 0 0"]
  expect tab.texts(css(".balance b")) == ["4", "4"]
}

test "the answer meets every clue, and gives the final standings" {
  tab = open_tab("/")
  fill_in(tab, first_answer)
  expect standings(tab)
    == ["Cogs 3 0 0 9 1 9", "Bolts 1 1 1 2 2 4", "Diodes 1 1 1 2 5 4", "Axles 0 0 3 2 7 0"]
  expect tab.texts(css(".balance b")) == ["15", "15"]
  expect tab.count(css(".verdict.met")) == 13 and tab.count(css(".verdict.broken")) == 0
}

test "a clue is ticked once it's certain, and crossed as soon as it can't hold" {
  tab = open_tab("/")
  note(tab, "Cogs v Axles", ["Cogs won"])
  note(tab, "Cogs v Bolts", ["Cogs won"])
  expect tab.count(css(".verdict")) == 0
  note(tab, "Cogs v Diodes", ["Cogs won"])
  expect tab.texts(css(".entry.met")) == ["3"]
  note(tab, "Axles v Diodes", ["Axles scored 3"])
  expect tab.texts(css(".entry.broken")) == ["2"]
  note(tab, "Axles v Bolts", ["Axles scored 1"])
  expect tab.texts(css(".commentary .broken q"))
    == ["The Bolts kept exactly two clean sheets. Lying across the goal does work."]
}

test "four points are crossed after two draws, since no match is worth the other two" {
  tab = open_tab("/")
  note(tab, "Bolts v Axles", ["Draw"])
  expect tab.count(css(".entry.broken")) == 0
  note(tab, "Bolts v Diodes", ["Draw"])
  expect tab.texts(css(".entry.broken")) == ["4"]
}

test "the grid and the standings are labeled in the order that they're filled" {
  tab = open_tab("/?league=garage&number=1")
  expect tab.texts(css(".results thead th")) == ["Axles", "Bolts", "Cogs"]
  expect tab.texts(css(".results tbody th")) == ["Axles", "Bolts", "Cogs"]
  expect tab.texts(css(".standings th")) == ["Team", "Won", "Drew", "Lost", "For", "Agst", "Pts"]
  tab.click("Cogs v Bolts")
  expect tab.name_of(css(`.cell[aria-pressed="true"]`)) == "Cogs v Bolts"
  expect tab.name_of(css(".twin")) == "Bolts v Cogs"
}

test "one match can be cleared, and that can be undone and redone" {
  tab = open_tab("/")
  expect tab.is_disabled("Undo") and tab.is_disabled("Clear")
  note(tab, "Axles v Bolts", ["Draw"])
  note(tab, "Bolts v Cogs", ["Cogs scored 2", "Clear"])
  expect cell(tab, 1, 2) == "?–?" and cell(tab, 0, 1) == "drew ?–?"
  tab.click("Undo")
  expect cell(tab, 1, 2) == "?–2"
  tab.click("Redo")
  expect cell(tab, 1, 2) == "?–?" and tab.is_disabled("Redo")
}

test "Undo and Redo take figures and matches in turn" {
  tab = open_tab("/")
  write(tab, "Bolts' Won", "2")
  note(tab, "Axles v Bolts", ["Draw"])

  // Neither the same figure again nor one that's refused is a step.
  for figure in ["1", "1", "7"] { write(tab, "Bolts' Won", figure) }

  var seen = List<Text>()
  for button in ["Undo", "Undo", "Undo", "Redo", "Redo", "Redo"] {
    tab.click(button)
    seen.push("{row(tab, 1)[..1]} {cell(tab, 0, 1)}")
  }

  expect seen == ["2 drew ?–?", "2 ?–?", ". ?–?", "2 ?–?", "2 drew ?–?", "1 drew ?–?"]
}

test "starting again empties the grid, and can be undone" {
  tab = open_tab("/")
  expect tab.is_disabled("Start again")
  fill_in(tab, first_answer)
  tab.click("Start again")
  expect cell(tab, 2, 3) == "?–?" and tab.count(css(".recovered")) == 0
  tab.click("Undo")
  expect cell(tab, 2, 3) == "won 4–0" and tab.count(css(".recovered")) == 17
}
