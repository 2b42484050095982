import test_tabs { BrowserTab, css, open_tab }
import ../playing { fill_in, first_answer, row, standings, write }
import ../rules/fact { Fact }
import ../rules/figures { spaces }
import ../rules/league { League }
import ../rules/setter { set_puzzle }
import ../words/names { team_name }
import ../words/reader { read_heading, read_number, read_remark, read_team }

with test_tabs

test "the page shows what survives of the table, and the commentary" {
  tab = open_tab("/")
  expect tab.texts(css(".printout th"))
    == ["Team", "Won", "Drew", "Lost", "For", "Agst", "Diff", "Pts"]
  expect tab.texts(css(".printout td")).chunks(8).map(row => row.join("|"))
    == ["Axles||||2|7||", "Bolts||||2|2||4", "Cogs|3|||9|1||", "Diodes|1|1|||5||"]
  expect tab.count(css(".stain")) == 9
  expect tab.texts(css("q")) == [
    "There was just one scoreless match. I may have powered down.",
    "The Bolts kept exactly two clean sheets. Lying across the goal does work.",
  ]
}

// Each figure that shows, going by the name beside it and the heading above it.
fn read_table(tab: BrowserTab) -> List<Fact> {
  titles = tab.texts(css(".printout th"))
  var facts = List<Fact>()
  for row in tab.texts(css(".printout td")).chunks(titles.size) {
    for column in 1..row.size {
      if row[column].is_empty() { continue }
      (stat, total) = (read_heading(titles[column]), read_number(row[column]))
      facts.push(Fact { scope: :team(read_team(row[0])), stat, total })
    }
  }

  facts
}

test "the page shows all the clues that the setter relied on, and no others" {
  set_time_limit(2m)
  (league, number) = (each(League.all), each(1, 2, 999_999))
  evidence = set_puzzle(league, number).evidence
  tab = open_tab("/?league={league.name}&number={number}")
  expect read_table(tab) == evidence.entries
  expect tab.texts(css("q")).map(read_remark) == evidence.commentary
}

test "the small print and the help give the rules that the deductions rely on" {
  tab = open_tab("/")
  expect tab.texts(css(".small-print"))
    == ["Win 3, draw 1. Every pair met once. No team scored more than 5 in a match."]
  expect tab.texts(css(".goals .mark")).join("") == "012345012345"
  tab.click("How to play")
  expect tab.texts(css(".help > ul > li")) == [
    "Every pair of teams met once. A win is worth three points, and a draw one.",
    "“For” is the goals that a team scored, and “Agst” those that it let in. The two columns add up to the same total.",
    "Batteries being what they are, no team scored more than 5 in a match.",
    "There's one answer, and you can reach it without guessing.",
  ]
}

fn clashes_after(tab: BrowserTab, space: Str, figure: Str) -> List<Text> {
  write(tab, space, figure)
  tab.texts(css(".clash"))
}

test "the page says which rows clash, and keeps their figures" {
  tab = open_tab("/")
  record = "row clashes: its Won, Drew, Lost and Pts can't come from three matches."
  for figure in ["2", "0"] {
    expect clashes_after(tab, "Bolts' Won", figure) == ["The Bolts' {record}"]
    expect row(tab, 1) == "{figure} . . 2 2 . 4"
  }

  expect clashes_after(tab, "Bolts' Won", "1").is_empty()
  expect clashes_after(tab, "Axles' Diff", "5")
    == ["The Axles' row clashes: its Diff can't be For less Agst."]
  expect clashes_after(tab, "Axles' Diff", "-5").is_empty()
  expect clashes_after(tab, "Axles' Pts", "10").is_empty() and row(tab, 0) == ". . . 2 7 −5 ."
  expect clashes_after(tab, "Axles' Pts", "8") == ["The Axles' {record}"]
  expect tab.texts(css(".mine:has(.verdict.broken)")) == ["8"]
}

test "the columns of goals clash once they're both full, if their totals differ" {
  tab = open_tab("/")
  expect clashes_after(tab, "Diodes' For", "3")
    == ["The columns of goals clash: For and Agst add up to 16 against 15."]
  expect clashes_after(tab, "Diodes' For", "2").is_empty()
  tab.visit("/?league=world&number=5")
  for space in ["Fuses' For", "Diodes' Agst"] { expect clashes_after(tab, space, "1").is_empty() }

  expect clashes_after(tab, "Engines' Agst", "1")
    == ["The columns of goals clash: For and Agst add up to 24 against 27."]
}

test "my figures change neither the standings, a clue's mark, nor when it's full time" {
  set_time_limit(2m)
  (written, plain) = (open_tab("/"), open_tab("/", browser: "other"))
  evidence = set_puzzle(:county, 1).evidence
  for space in spaces(4).filter(it => it.surviving(evidence) is none) {
    write(written, space_name(space), "3")
  }

  for result in first_answer {
    for tab in [written, plain] { fill_in(tab, [result]) }

    expect standings(written) == standings(plain)
    for part in [".surviving.met", ".surviving.broken", "li.met", "li.broken", ".full-time"] {
      expect written.texts(css(part)) == plain.texts(css(part))
    }
  }

  expect written.is_visible("Full time") and written.count(css(".surviving.met")) == 11
}

test "the widest figures of six teams can be read and picked, on a phone, a tablet and a laptop" {
  set_time_limit(2m)
  tab = open_tab("/?league=world&number=5")
  tab.resize(360, 800)
  tab.click("Draw")
  for name in teams(6).map(team => "{team_name(team)}") {
    write(tab, "{name}' Lost", "5")
    write(tab, "{name}' Diff", "−25")
  }

  write(tab, "Fuses' For", "25")
  write(tab, "Fuses' Diff", "-26")
  expect tab.texts(css(".refusal"))
    == ["That won't go in. The Fuses' Diff has to be a whole number from −25 to 25."]
  expect row(tab, 5) == "3 . 5 25 1 −25 ." and tab.count(css(".mine .verdict")) == 4
  for space in spaces(6) {
    tab.click(space_name(space))
    expect tab.texts(css("#pad-title")) == [space_name(space)]
  }

  tab.click("Fuses' Diff")
  for width in [360, 780, 1130] {
    tab.resize(width, 800)
    expect not tab.overflows_horizontally(
      css("html, .printout, .printout .data-table, .printout th, .numbers button")
    )
    expect tab.bounding_boxes(css(".control, .numbers button"))
      .all(it => min(it.width, it.height) >= 28.0)
    parts = tab.bounding_boxes(css(".printout .team-name, .entry b, .entry .verdict"))
    for at, part in parts { expect not parts[..at].any(it => it.overlaps(part)) }

    wholes = tab.bounding_boxes(css(".entry:has(b)"))
    for at, figure in tab.bounding_boxes(css(".entry b")) {
      expect figure.width <= wholes[at].width and figure.height >= 16.0
    }
  }
}

test "the help explains figures" {
  tab = open_tab("/")
  tab.click("How to play")
  for words in [
    "type one and press Enter",
    "never clues",
    "clash",
    "still to find",
    "wrong figures",
  ] {
    expect tab.has_text(css(".help"), words)
  }
}
