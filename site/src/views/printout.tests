import test_tabs { BrowserTab, css, open_tab }
import ../rules/fact { Fact }
import ../rules/league { League }
import ../rules/setter { set_puzzle }
import ../words/reader { read_heading, read_number, read_remark, read_team }

with test_tabs

// Each figure that shows, going by the name beside it and the heading above it.
fn read_table(tab: BrowserTab) -> List<Fact> {
  titles = tab.texts(css(".printout th"))
  var facts = List<Fact>()
  for row in tab.texts(css(".printout td")).chunks(titles.size) {
    for column in 1..row.size {
      if row[column].is_empty() { continue }
      (stat, total) = (read_heading(titles[column]), read_number(row[column]))
      facts.push(Fact { scope: :team(read_team(row[0])), stat, total })
    }
  }

  facts
}

test "the page shows all the clues that the setter relied on, and no others" {
  set_time_limit(2m)
  (league, number) = (each(League.all), each(1, 2, 999_999))
  evidence = set_puzzle(league, number).evidence
  tab = open_tab("/?league={league.name}&number={number}")
  expect read_table(tab) == evidence.entries
  expect tab.texts(css("q")).map(read_remark) == evidence.commentary
}

test "the small print and the help give the rules that the deductions rely on" {
  tab = open_tab("/")
  expect tab.texts(css(".small-print"))
    == ["Win 3, draw 1. Every pair met once. No team scored more than 5 in a match."]
  expect tab.texts(css(".goals .mark")).join("") == "012345012345"
  tab.click("How to play")
  expect tab.texts(css(".help > ul > li")) == [
    "Every pair of teams met once. A win is worth three points, and a draw one.",
    "“For” is the goals that a team scored, and “Agst” those that it let in. The two columns add up to the same total.",
    "Batteries being what they are, no team scored more than 5 in a match.",
    "There's one answer, and you can reach it without guessing.",
  ]
}
