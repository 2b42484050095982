import test_tabs { BrowserTab, css, open_tab }
import ../playing { row, write }
import ../rules/fact { Fact }
import ../rules/league { League }
import ../rules/setter { set_puzzle }
import ../words/reader { read_heading, read_number, read_remark, read_team }

with test_tabs

// Each figure that shows, going by the name beside it and the heading above it.
fn read_table(tab: BrowserTab) -> List<Fact> {
  titles = tab.texts(css(".printout th"))
  var facts = List<Fact>()
  for row in tab.texts(css(".printout td")).chunks(titles.size) {
    for column in 1..row.size {
      if row[column].is_empty() { continue }
      (stat, total) = (read_heading(titles[column]), read_number(row[column]))
      facts.push(Fact { scope: :team(read_team(row[0])), stat, total })
    }
  }

  facts
}

test "the page shows all the clues that the setter relied on, and no others" {
  set_time_limit(2m)
  (league, number) = (each(League.all), each(1, 2, 999_999))
  evidence = set_puzzle(league, number).evidence
  tab = open_tab("/?league={league.name}&number={number}")
  expect read_table(tab) == evidence.entries
  expect tab.texts(css("q")).map(read_remark) == evidence.commentary
}

test "the small print and the help give the rules that the deductions rely on" {
  tab = open_tab("/")
  expect tab.texts(css(".small-print"))
    == ["Win 3, draw 1. Every pair met once. No team scored more than 5 in a match."]
  expect tab.texts(css(".goals .mark")).join("") == "012345012345"
  tab.click("How to play")
  expect tab.texts(css(".help > ul > li")) == [
    "Every pair of teams met once. A win is worth three points, and a draw one.",
    "“For” is the goals that a team scored, and “Agst” those that it let in. The two columns add up to the same total.",
    "Batteries being what they are, no team scored more than 5 in a match.",
    "There's one answer, and you can reach it without guessing.",
  ]
}

fn clashes_after(tab: BrowserTab, space: Str, figure: Str) -> List<Text> {
  write(tab, space, figure)
  tab.texts(css(".clash"))
}

test "the page says which rows clash, and keeps their figures" {
  tab = open_tab("/")
  record = "row clashes: its Won, Drew, Lost and Pts can't come from three matches."
  for figure in ["2", "0"] {
    expect clashes_after(tab, "Bolts' Won", figure) == ["The Bolts' {record}"]
    expect row(tab, 1) == "{figure} . . 2 2 . 4"
  }

  expect clashes_after(tab, "Bolts' Won", "1").is_empty()
  expect clashes_after(tab, "Axles' Diff", "5")
    == ["The Axles' row clashes: its Diff can't be For less Agst."]
  expect clashes_after(tab, "Axles' Diff", "-5").is_empty()
  expect clashes_after(tab, "Axles' Pts", "10").is_empty() and row(tab, 0) == ". . . 2 7 −5 ."
  expect clashes_after(tab, "Axles' Pts", "8") == ["The Axles' {record}"]
  expect tab.texts(css(".mine:has(.verdict.broken)")) == ["8"]
}

test "the columns of goals clash once they're both full, if their totals differ" {
  tab = open_tab("/")
  expect clashes_after(tab, "Diodes' For", "3")
    == ["The columns of goals clash: For and Agst add up to 16 against 15."]
  expect clashes_after(tab, "Diodes' For", "2").is_empty()
  tab.visit("/?league=world&number=5")
  for space in ["Fuses' For", "Diodes' Agst"] { expect clashes_after(tab, space, "1").is_empty() }

  expect clashes_after(tab, "Engines' Agst", "1")
    == ["The columns of goals clash: For and Agst add up to 24 against 27."]
}
