import test_tabs { css, open_tab }

with test_tabs

test "the page shows what survives of the table, and the commentary" {
  tab = open_tab("/")
  expect tab.texts(css(".printout th"))
    == ["Team", "Won", "Drew", "Lost", "For", "Agst", "Diff", "Pts"]
  expect tab.texts(css(".printout td")).chunks(8).map(row => row.join("|"))
    == ["Axles||||2|7||", "Bolts||||2|2||4", "Cogs|3|||9|1||", "Diodes|1|1|||5||"]
  expect tab.count(css(".stain")) == 9
  expect tab.texts(css("q")) == [
    "There was just one scoreless match. I may have powered down.",
    "The Bolts kept exactly two clean sheets. Lying across the goal does work.",
  ]
}

test "the commentator tells each joke once" {
  tab = open_tab("/?league=world&number=5")
  expect tab.texts(css("q")) == [
    "The Cogs let in a goal in every match.",
    "The Diodes failed to score in exactly four matches. Has anyone shown them the goal?",
    "The Cogs failed to score in exactly three matches.",
    "The Axles kept just one clean sheet. Lying across the goal does work.",
    "The Bolts failed to score in exactly three matches.",
    "Just one match finished 3–2, one way or the other.",
  ]
}

test "the largest league fits a small phone, a tablet and a laptop" {
  set_time_limit(2m)
  tab = open_tab("/?league=world&number=999999")
  for width in [340, 780, 1130] {
    tab.resize(width, 800)
    expect not tab.overflows_horizontally(css("html"))
  }
}

test "a phone repeats the two teams' rows beside the buttons" {
  set_time_limit(2m)
  tab = open_tab("/")
  tab.resize(390, 800)
  tab.click("Diodes v Axles")
  expect tab.texts(css(".reminder")) == [
    "They won one match, drew one match and let in five goals.",
    "They scored two goals and let in seven goals.",
  ]
}

test "random clicking never breaks the page" {
  set_time_limit(2m)
  tab = open_tab("/?league=garage&number=1")
  tab.run_random_steps(60)
}
