import test_tabs { css, open_tab }
import ./playing { cell, fill_in, first_answer, note, row, standings, write }

with test_tabs

test "a winner can be noted before the score, and both cells of the match agree" {
  tab = open_tab("/")
  expect cell(tab, 2, 0) == "?–?"
  note(tab, "Cogs v Axles", ["Cogs won"])
  expect cell(tab, 2, 0) == "won ?–?" and cell(tab, 0, 2) == "lost ?–?"
  note(tab, "Axles v Cogs", ["Cogs scored 3", "Axles scored 1"])
  expect cell(tab, 2, 0) == "won 3–1" and cell(tab, 0, 2) == "lost 1–3"
  expect cell(tab, 0, 1) == "?–?"
}

test "a choice is taken back by pressing it again, or by a choice that contradicts it" {
  tab = open_tab("/")
  note(tab, "Axles v Bolts", ["Draw", "Axles scored 2"])
  expect cell(tab, 0, 1) == "drew 2–2"
  tab.click("Draw")
  expect cell(tab, 0, 1) == "2–?"
  tab.click("Bolts scored 0")
  expect cell(tab, 0, 1) == "won 2–0"
  tab.click("Bolts won")
  expect cell(tab, 0, 1) == "lost ?–?"
}

test "marks can be ruled out and back in, but never the last one" {
  tab = open_tab("/")
  note(tab, "Axles v Bolts", ["Rule out", "Axles won"])
  expect cell(tab, 0, 1) == "no win ?–?" and cell(tab, 1, 0) == "no loss ?–?"
  tab.click("Bolts won")
  tab.click("Draw")
  expect cell(tab, 0, 1) == "drew ?–?"
  tab.click("Bolts scored 0")
  expect cell(tab, 0, 1) == "drew 1+–1+"
  tab.click("Axles won")
  expect cell(tab, 0, 1) == "no loss 1+–1+"
}

test "one match can be cleared, and that can be undone and redone" {
  tab = open_tab("/")
  expect tab.is_disabled("Undo") and tab.is_disabled("Clear")
  note(tab, "Axles v Bolts", ["Draw"])
  note(tab, "Bolts v Cogs", ["Cogs scored 2", "Clear"])
  expect cell(tab, 1, 2) == "?–?" and cell(tab, 0, 1) == "drew ?–?"
  tab.click("Undo")
  expect cell(tab, 1, 2) == "?–2"
  tab.click("Redo")
  expect cell(tab, 1, 2) == "?–?" and tab.is_disabled("Redo")
}

test "the standings recalculate as results come in" {
  tab = open_tab("/")
  expect standings(tab) == ["Axles", "Bolts", "Cogs", "Diodes"].map(team => "{team} 0 0 0 0 0 0")
  note(tab, "Axles v Diodes", ["Diodes won"])
  note(tab, "Bolts v Cogs", ["Draw", "Cogs scored 2"])
  expect standings(tab)
    == ["Diodes 1 0 0 0 0 3", "Bolts 0 1 0 2 2 1", "Cogs 0 1 0 2 2 1", "Axles 0 0 1 0 0 0"]
  expect tab.texts(css(".balance b")) == ["4", "4"]
}

test "the answer meets every clue, and gives the final standings" {
  tab = open_tab("/")
  fill_in(tab, first_answer)
  expect standings(tab)
    == ["Cogs 3 0 0 9 1 9", "Bolts 1 1 1 2 2 4", "Diodes 1 1 1 2 5 4", "Axles 0 0 3 2 7 0"]
  expect tab.texts(css(".balance b")) == ["15", "15"]
  expect tab.count(css(".verdict.met")) == 13 and tab.count(css(".verdict.broken")) == 0
}

test "a clue is ticked once it's certain, and crossed as soon as it can't hold" {
  tab = open_tab("/")
  note(tab, "Cogs v Axles", ["Cogs won"])
  note(tab, "Cogs v Bolts", ["Cogs won"])
  expect tab.count(css(".verdict")) == 0
  note(tab, "Cogs v Diodes", ["Cogs won"])
  expect tab.texts(css(".entry.met")) == ["3"]
  note(tab, "Axles v Diodes", ["Axles scored 3"])
  expect tab.texts(css(".entry.broken")) == ["2"]
  note(tab, "Axles v Bolts", ["Axles scored 1"])
  expect tab.texts(css(".commentary .broken q"))
    == ["The Bolts kept exactly two clean sheets. Lying across the goal does work."]
}

test "four points are crossed after two draws, since no match is worth the other two" {
  tab = open_tab("/")
  note(tab, "Bolts v Axles", ["Draw"])
  expect tab.count(css(".entry.broken")) == 0
  note(tab, "Bolts v Diodes", ["Draw"])
  expect tab.texts(css(".entry.broken")) == ["4"]
}

test "the grid and the standings are labeled in the order that they're filled" {
  tab = open_tab("/?league=garage&number=1")
  expect tab.texts(css(".results thead th")) == ["Axles", "Bolts", "Cogs"]
  expect tab.texts(css(".results tbody th")) == ["Axles", "Bolts", "Cogs"]
  expect tab.texts(css(".standings th")) == ["Team", "Won", "Drew", "Lost", "For", "Agst", "Pts"]
  tab.click("Cogs v Bolts")
  expect tab.name_of(css(`.cell[aria-pressed="true"]`)) == "Cogs v Bolts"
  expect tab.name_of(css(".twin")) == "Bolts v Cogs"
}

test "the buttons show what's chosen, what's crossed off and what follows" {
  tab = open_tab("/")
  tab.right_click("Draw")
  expect cell(tab, 0, 1) == "no draw ?–?" and tab.texts(css(".crossed")) == ["Draw"]
  tab.click("Bolts scored 0")
  expect tab.name_of(css(`.mark[aria-pressed="true"]`)) == "Bolts scored 0"
  expect tab.texts(css(".outcomes .implied")) == ["Axles won"]
  expect tab.texts(css(".outcomes .unlikely")) == ["Draw", "Bolts won"]
}

test "Undo and Redo take figures and matches in turn" {
  tab = open_tab("/")
  write(tab, "Bolts' Won", "2")
  note(tab, "Axles v Bolts", ["Draw"])

  // Neither the same figure again nor one that's refused is a step.
  for figure in ["1", "1", "7"] { write(tab, "Bolts' Won", figure) }

  var seen = List<Text>()
  for button in ["Undo", "Undo", "Undo", "Redo", "Redo", "Redo"] {
    tab.click(button)
    seen.push("{row(tab, 1)[..1]} {cell(tab, 0, 1)}")
  }

  expect seen == ["2 drew ?–?", "2 ?–?", ". ?–?", "2 ?–?", "2 drew ?–?", "1 drew ?–?"]
}
