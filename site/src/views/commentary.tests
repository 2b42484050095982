import test_tabs { css, open_tab }

with test_tabs

test "the commentator tells each joke once" {
  tab = open_tab("/?league=world&number=5")
  expect tab.texts(css("q")) == [
    "The Cogs let in a goal in every match.",
    "The Diodes failed to score in exactly four matches. Has anyone shown them the goal?",
    "The Cogs failed to score in exactly three matches.",
    "The Axles kept just one clean sheet. Lying across the goal does work.",
    "The Bolts failed to score in exactly three matches.",
    "Just one match finished 3–2, one way or the other.",
  ]
}
