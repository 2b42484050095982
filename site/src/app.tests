import test_tabs { css, open_tab }

with test_tabs

test "the page shows what survives of the table, and the commentary" {
  tab = open_tab("/")
  expect tab.texts(css(".printout th")) == ["Team", "Won", "Drew", "For", "Agst", "Pts"]
  expect tab.texts(css(".printout td")).chunks(6).map(row => row.join("|"))
    == ["Axles|||2|7|", "Bolts|||2|2|4", "Cogs|3||9|1|", "Diodes|1|1||5|"]
  expect tab.count(css(".stain")) == 9
  expect tab.texts(css("q")) == [
    "There was just one scoreless match. I may have powered down.",
    "The Bolts kept exactly two clean sheets. Lying across the goal does work.",
  ]
}
