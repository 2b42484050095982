import test_tabs { BrowserTab, css, open_tab }
import ../playing {
  cell, click_all, fill_in, first_answer, follow_hints, note, row, standings, write,
}
import ../rules/columns { Column }
import ../rules/evidence { Evidence }
import ../rules/fact { Fact }
import ../rules/league { League }
import ../rules/marking { loosened }
import ../rules/next_hint { hint_for }
import ../rules/setter { set_puzzle }
import ../rules/work { Work }
import ../words/auditor { audited, audited_nudge, named_clues }
import ../words/reader { read_note, read_remark }

with test_tabs

fn advice(tab: BrowserTab) -> List<Text> { tab.texts(css(".advice p")) }

test "a hint points at a clue, then explains, and then writes itself in" {
  tab = open_tab("/")
  tab.click("Give me a hint")
  expect advice(tab) == [
    "The table's “Won” column says that the Cogs won three matches. What does that tell you about Cogs v Axles?",
  ]
  expect tab.texts(css(".cited")) == ["3"] and tab.count(css("#match-2-0.hinted")) == 1
  tab.click("Explain")
  expect advice(tab) == [
    "The table says that the Cogs won three matches.",
    "That's all of them, including Cogs v Axles.",
    "So the Cogs won.",
  ]
  expect cell(tab, 2, 0) == "?–?"

  // Looking at another match doesn't send the note there.
  tab.click("Bolts v Diodes")
  tab.click("Write it in")
  expect cell(tab, 2, 0) == "won ?–?" and cell(tab, 1, 3) == "?–?"
  expect tab.count(css(".cited")) == 0 and tab.is_visible("Give me a hint")
}

test "a hint stays until it has been written down, or the grid moves on" {
  tab = open_tab("/")
  tab.click("Give me a hint")
  tab.right_click("Draw")
  expect tab.is_visible("Explain")
  tab.click("Cogs won")
  tab.click("Give me a hint")
  tab.click("Undo")
  expect tab.is_visible("Give me a hint")
}

test "a hint that's written in keeps what the player has noted since, unless the two clash" {
  tab = open_tab("/")
  click_all(tab, ["Give me a hint", "Cogs scored 3", "Explain", "Write it in"])
  expect cell(tab, 2, 0) == "won 3–≤2"
  click_all(tab, ["Give me a hint", "Draw", "Explain", "Write it in"])
  expect cell(tab, 2, 1) == "won ?–?"
}

test "a mistake is pointed out, even one that breaks no clue yet" {
  tab = open_tab("/")
  note(tab, "Cogs v Axles", ["Cogs won"])
  note(tab, "Diodes v Axles", ["Draw"])
  expect tab.count(css(".verdict.broken")) == 0
  tab.click("Give me a hint")
  expect advice(tab) == ["Peep! Something that you've noted for Axles v Diodes isn't right."]
  tab.click("Take it back")
  expect cell(tab, 0, 3) == "?–?" and cell(tab, 2, 0) == "won ?–?"
}

test "the referee says so when a full grid is wrong" {
  tab = open_tab("/")
  fill_in(tab, first_answer[..5] + [("Cogs", 5, 0, "Diodes")])
  expect advice(tab) == ["Every score is in, but they don't fit. Look for the red crosses."]
  expect tab.texts(css(".entry.broken")) == ["9", "5"]
}

test "hints alone solve the puzzle" {
  tab = open_tab("/")
  follow_hints(tab, 18)
  expect standings(tab)
    == ["Cogs 3 0 0 9 1 9", "Bolts 1 1 1 2 2 4", "Diodes 1 1 1 2 5 4", "Axles 0 0 3 2 7 0"]
}

test "a hint marks the clues that it rests on" {
  tab = open_tab("/")
  var marked = List<List<Text>>()
  for _ in 0..12 {
    tab.click("Give me a hint")
    marked.push(tab.texts(css(".cited")))
    click_all(tab, ["Explain", "Write it in"])
  }

  expect marked[3] == ["The Bolts kept exactly two clean sheets. Lying across the goal does work."]
  expect marked[7] == ["4"]

  // The twelfth step balances the two columns of goals.
  expect marked[11] == ["2", "7", "2", "2", "9", "1", "5"]
}

test "a hint's first stage names its clue, or says what to work out" {
  tab = open_tab("/")
  var said = List<Text>()
  for _ in 0..12 {
    tab.click("Give me a hint")
    said.append(advice(tab))
    click_all(tab, ["Explain", "Write it in"])
  }

  expect said[0]
    == "The table's “Won” column says that the Cogs won three matches. What does that tell you about Cogs v Axles?"
  expect said[3]
    == "The commentary says that the Bolts kept exactly two clean sheets. What does that tell you about Bolts v Axles?"
  expect said[11]
    == "Work out the Diodes' goals for, from the balance of the “For” and “Agst” columns. What does that tell you about Diodes v Axles?"
}

test "a record that's worked out marks only that team's entries" {
  tab = open_tab("/?league=county&number=4")
  tab.click("Give me a hint")
  expect tab.texts(css(".cited")) == ["5"]
  tab.click("Explain")
  expect advice(tab).last() == "So the Cogs didn't win."
}

test "a winner that a hint wrote in can be taken back with one press" {
  tab = open_tab("/")
  follow_hints(tab, 1)
  tab.click("Cogs won")
  expect cell(tab, 2, 0) == "?–?"
}

// The clues that are marked, going by their places on the page.
fn marked_clues(tab: BrowserTab, evidence: Evidence) -> List<Fact> {
  entries = evidence.entries.filter(entry => {
    :team(team) = entry.scope else panic("not an entry")
    column = Column.all.find_where(it => it.stat == entry.stat) else panic("not an entry")
    tab.count(css(".printout tbody tr:nth-child({team + 1}) td:nth-child({column + 2}) .cited")) > 0
  })

  entries + tab.texts(css(".cited q")).map(read_remark)
}

test "what the referee says on the page is true, and is what gets written in" {
  set_time_limit(2m)
  league = each(League.all)
  puzzle = set_puzzle(league, 2)
  tab = open_tab("/?league={league.name}&number=2")
  var sheet = Sheet.blank()
  for _ in 0..12 {
    some(:step(step)) = hint_for(puzzle, Work { sheet }) else break
    tab.click("Give me a hint")
    (first_stage, marked) = (advice(tab).join(" "), marked_clues(tab, puzzle.evidence))
    tab.click("Explain")
    said = advice(tab)
    words = Explanation { reasons: said[..said.size - 1], conclusion: said[said.size - 1] }
    expect audited_nudge(puzzle.evidence, sheet, first_stage, words) == step.pairing
    expect marked == named_clues(puzzle.evidence, first_stage)
    expect audited(puzzle.evidence, sheet, step.pairing, words) == step.note.scores()
    expect tab.name_of(css(".hinted")) == match_name(step.pairing)
    tab.click("Write it in")
    sheet.set(step.pairing, loosened(step.note))
    for pairing in [step.pairing, step.pairing.flipped()] {
      shown = tab.attribute(match_name(pairing), "aria-description") else ""
      expect read_note(pairing, shown) == sheet.at(pairing).scores()
    }
  }
}

test "a note that has been put right is no longer called a mistake" {
  tab = open_tab("/")
  note(tab, "Axles v Diodes", ["Draw", "Give me a hint"])
  expect tab.is_visible("Take it back")
  tab.click("Diodes won")
  expect tab.is_visible("Give me a hint")
}

test "a hint goes when the note that it builds on is rubbed out" {
  tab = open_tab("/")
  note(tab, "Cogs v Axles", ["Cogs scored 3", "Rule out", "Axles scored 0", "Axles scored 2"])
  click_all(tab, ["Give me a hint", "Explain"])
  expect advice(tab).has("The grid shows that the Cogs scored 3 and the Axles scored 1, 3, 4 or 5.")
  tab.click("Clear")
  expect tab.is_visible("Give me a hint")
}

test "the grid's mistakes come first, then wrong figures in reading order, and then steps" {
  tab = open_tab("/")
  for (space, figure) in [("Diodes' Pts", "3"), ("Cogs' Pts", "9"), ("Axles' Won", "1")] {
    write(tab, space, figure)
  }

  note(tab, "Axles v Bolts", ["Axles won", "Give me a hint"])
  expect advice(tab) == ["Peep! Something that you've noted for Axles v Bolts isn't right."]
  click_all(tab, ["Take it back", "Give me a hint"])
  expect advice(tab) == ["Peep! Your figure for the Axles' Won isn't right."]
  expect tab.name_of(css(".faulted input")) == "Axles' Won" and tab.count(css(".hinted")) == 0
  tab.click("Rub out that figure")
  expect tab.texts(css(".mine b")) == ["9", "3"]
  tab.click("Give me a hint")
  expect advice(tab) == ["Peep! Your figure for the Diodes' Pts isn't right."]
  click_all(tab, ["Rub out that figure", "Give me a hint"])
  expect advice(tab) == [
    "The table's “Won” column says that the Cogs won three matches. What does that tell you about Cogs v Axles?",
  ]
  expect tab.texts(css(".mine b")) == ["9"]
  fill_in(tab, first_answer)
  expect tab.has_text(css(".full-time"), "with four hints,")
}

test "a figure is called wrong until it's changed, whether to the right one or not" {
  tab = open_tab("/")
  write(tab, "Axles' Won", "1")
  tab.click("Give me a hint")
  write(tab, "Axles' Lost", "2")
  note(tab, "Cogs v Axles", ["Cogs won"])
  expect tab.is_visible("Rub out that figure")
  write(tab, "Axles' Won", each("0", "2"))
  expect tab.is_visible("Give me a hint") and tab.count(css(".faulted")) == 0
}

test "a step goes when a figure is written, right or wrong, but not when one is rubbed out" {
  tab = open_tab("/")
  write(tab, "Cogs' Pts", "9")
  tab.click("Give me a hint")
  tab.press_in("Cogs' Pts", "delete")
  expect tab.is_visible("Explain")
  write(tab, "Axles' Won", each("0", "1"))
  expect tab.is_visible("Give me a hint")
}

test "a step stays when a figure that was rubbed out is written again, but not when it's changed" {
  tab = open_tab("/")
  write(tab, "Cogs' Pts", "9")
  click_all(tab, ["Give me a hint", "Cogs' Pts", "Rub out"])
  write(tab, "Cogs' Pts", "9")
  expect tab.texts(css(".referee .primary")) == ["Explain"]
  write(tab, "Cogs' Pts", "8")
  expect tab.texts(css(".referee .primary")) == ["Give me a hint"]
}

test "a step never marks a figure of mine as a clue" {
  tab = open_tab("/")
  write(tab, "Diodes' For", "2")
  for _ in 0..11 * 3 + 1 { tab.press_in("Axles v Bolts", "h") }

  expect tab.texts(css(".cited")) == ["2", "7", "2", "2", "9", "1", "5"]
}

test "a total that was worked out is pencilled in, and one Undo takes it back with its note" {
  tab = open_tab("/")
  follow_hints(tab, 11)
  before = cell(tab, 3, 0)
  expect tab.count(css(".mine b")) == 0
  follow_hints(tab, 1)
  expect cell(tab, 3, 0) == "won 2–1" and row(tab, 3) == "1 1 . 2 5 . ."
  tab.click("Undo")
  expect cell(tab, 3, 0) == before and tab.count(css(".mine b")) == 0
  tab.click("Redo")
  follow_hints(tab, 6)
  expect tab.has_text(css(".full-time"), "with 18 hints,")
}

test "a step stays while I work out its total, and then replaces my figure" {
  tab = open_tab("/")
  follow_hints(tab, 11)
  tab.click("Give me a hint")
  mine = each("2", "4")
  write(tab, "Diodes' For", mine)
  click_all(tab, ["Explain", "Write it in"])
  expect row(tab, 3) == "1 1 . 2 5 . ."
  tab.click("Undo")
  expect row(tab, 3) == "1 1 . {mine} 5 . ."
}
