// The page as a whole. Its subjects each have a file of tests, which README.md lists.
import test_tabs { css, open_tab }
import ./playing { cell, note, row, standings }

with test_tabs

test "the README's first note shows what the README says" {
  tab = open_tab("/?league=county&number=1")
  expect [0, 1, 2, 3].map(team => row(tab, team))
    == [". . . 2 7 . .", ". . . 2 2 . 4", "3 . . 9 1 . .", "1 1 . . 5 . ."]
  note(tab, "Cogs v Axles", ["Cogs won"])
  expect cell(tab, 2, 0) == "won ?–?" and cell(tab, 0, 2) == "lost ?–?"
  expect standings(tab)[0] == "Cogs 1 0 0 0 0 3"
  for name in ["Cogs v Bolts", "Cogs v Diodes"] { note(tab, name, ["Cogs won"]) }

  expect tab.texts(css(".entry.met")) == ["3"]
}

test "the largest league fits a small phone, a tablet and a laptop" {
  set_time_limit(2m)
  tab = open_tab("/?league=world&number=999999")
  for width in [340, 780, 1130] {
    tab.resize(width, 800)
    expect not tab.overflows_horizontally(css("html"))
  }
}

test "random clicking never breaks the page" {
  set_time_limit(2m)
  tab = open_tab("/?league=garage&number=1")
  tab.run_random_steps(60)
}
