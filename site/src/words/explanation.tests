import ../rules/deduction { deductions }
import ../rules/league { League }
import ../rules/note { Note }
import ../rules/premise { premises }
import ../rules/samples { entry, half_done, pair, score }
import ../rules/score as scores { Score }
import ../rules/setter { set_puzzle }
import ../rules/walkthrough { walkthrough }
import ./auditor { audited, audited_nudge, named_clues }

fn in_full(explanation: Explanation) -> Text {
  "{explanation.reasons.join(" ")} {explanation.conclusion}"
}

// Explains all that can be deduced about Axles v Bolts, in a league of four where the Axles' other
// two matches are down to the given scores.
fn about_first_match(entries: List<Fact>, second: [Score], third: [Score]) -> List<Text> {
  evidence = Evidence { team_count: 4, entries, commentary: [] }
  var sheet = Sheet.blank()
  sheet.set(pair(0, 2), Note.around(second))
  sheet.set(pair(0, 3), Note.around(third))
  steps = premises(evidence, sheet).flat_map(premise => deductions(sheet, 4, premise))
  steps
    .filter(step => step.pairing == pair(0, 1))
    .map(step => in_full(explain(evidence, sheet, step)))
}

test "an explanation gives the goals that the other matches leave" {
  expect about_first_match([entry(0, :scored, 5)], [score(1, 0)], [score(2, 2)]) == [
    "The table says that the Axles scored five goals. The other matches account for 3 (1 against the Cogs and 2 against the Diodes), which leaves 2 for Axles v Bolts. So the Axles scored 2.",
  ]
}

test "an explanation gives both the most and the least that are left" {
  expect about_first_match([entry(0, :conceded, 4)], [score(0, 1), score(0, 3)], [score(1, 0)]) == [
    "The table says that the Axles let in four goals. The other matches account for at least 1 (against the Cogs), which leaves at most 3 for Axles v Bolts. The other matches account for at most 3 (against the Cogs), which leaves at least 1 for Axles v Bolts. So the Bolts scored from 1 to 3.",
  ]
}

test "an explanation says when a count is used up, and when it needs this match" {
  expect about_first_match([entry(0, :drawn, 1)], [score(1, 0)], [score(2, 2)]) == [
    "The table says that the Axles drew one match. That's used up by Axles v Diodes, so Axles v Bolts can't count too. So it wasn't a draw.",
  ]
  expect about_first_match([entry(0, :won, 2)], [score(1, 0)], [score(2, 2)]) == [
    "The table says that the Axles won two matches. Of the other matches, only Axles v Cogs can count, so Axles v Bolts has to count too. So the Axles won.",
  ]
}

test "an explanation works out a team's record from its points" {
  expect about_first_match([entry(0, :points, 7)], [score(1, 0)], [score(2, 0)]).last()
    == "The table gives the Axles seven points from three matches. That only adds up if the Axles lost no matches. That holds in Axles v Bolts too. So the Bolts didn't win."
}

test "an explanation says when goals are used up, and when no other match has taken any" {
  expect about_first_match([entry(0, :scored, 1)], [score(1, 0)], [score(0, 2), score(1, 2)]) == [
    "The table says that the Axles scored one goal. The other matches account for at least 1 (against the Cogs), which leaves none for Axles v Bolts. So the Axles scored 0.",
  ]
  expect about_first_match([entry(0, :scored, 2)], [score(0, 0)], [score(0, 2), score(3, 2)]) == [
    "The table says that the Axles scored two goals. That means at most 2 for Axles v Bolts. So the Axles scored at most 2.",
  ]
}

test "an explanation works out a goal difference, and gives it with signs" {
  entries: List<Fact> = [entry(0, :scored, 4), entry(0, :conceded, 8)]
  expect about_first_match(entries, [score(1, 0)], [score(2, 4)]).last()
    == "Goals for, less goals against, shows that the Axles had a goal difference of −4. The other matches account for −1 (+1 against the Cogs and −2 against the Diodes), which leaves −3 for Axles v Bolts. So the Bolts won, the Axles scored at most 2 and the Bolts scored at least 3."
}

test "an explanation works out a team's goals from the balance of the two columns" {
  entries: List<Fact> = [
    entry(1, :scored, 2), entry(2, :scored, 3), entry(3, :scored, 4),
    entry(0, :conceded, 2), entry(1, :conceded, 5), entry(2, :conceded, 4), entry(3, :conceded, 3),
  ]
  expect about_first_match(entries, [score(1, 0)], [score(2, 2)]).last()
    == "Every goal scored is a goal conceded. By the table and your grid, goals against add up to 14, and the other teams' goals for to 9, which means that the Axles scored five goals. The other matches account for 3 (1 against the Cogs and 2 against the Diodes), which leaves 2 for Axles v Bolts. So the Axles scored 2."
}

test "the grid is quoted only where the conclusion needs it" {
  puzzle = set_puzzle(:county, 1)
  said = walkthrough(puzzle).map(((sheet, step)) => in_full(explain(puzzle.evidence, sheet, step)))
  expect said[8]
    == "The table says that the Bolts let in two goals. The other matches account for 0, which leaves 2 for Bolts v Cogs. So the Cogs scored 2."
  expect said[11].ends_with(
    "The grid shows that the Diodes won and the Axles scored 1 or 2. So it finished Diodes 2–1 Axles."
  )
  for at, text in said {
    expect text.contains("The grid shows") == (at + 1 is 7 | 12 | 15 | 16 | 17 | 18)
  }
}

test "every sentence of a walkthrough is true, and each conclusion follows and gives the note" {
  set_time_limit(2m)
  puzzle = set_puzzle(each(League.all), each(1..=5))
  evidence = puzzle.evidence
  for (sheet, step) in walkthrough(puzzle) {
    words = explain(evidence, sheet, step)
    expect audited(evidence, sheet, step.pairing, words) == step.note.scores()
    expect audited_nudge(evidence, sheet, nudge(step), words) == step.pairing
  }
}

// This takes every deduction that's open, since the one that a hint picks is seldom a rare kind.
test "every sentence that a player's own grid could be given is true, and each conclusion follows" {
  set_time_limit(2m)
  var said = ""
  for league in League.all {
    for number in 1..=12 {
      puzzle = set_puzzle(league, number)
      evidence = puzzle.evidence
      for seed in 0..8 {
        sheet = half_done(puzzle, number * 8 + seed)
        for step in premises(evidence, sheet)
            .flat_map(it => deductions(sheet, league.team_count, it)) {
          words = explain(evidence, sheet, step)
          expect audited(evidence, sheet, step.pairing, words) == step.note.scores()
          expect audited_nudge(evidence, sheet, nudge(step), words) == step.pairing
          marked = (evidence.entries + evidence.commentary).filter(it => step.premise.cites(it))
          expect marked == named_clues(evidence, nudge(step))
          said.add(nudge(step) + in_full(words))
        }
      }
    }
  }

  for phrase in rare_phrases { expect said.contains(phrase) }
}

// The test above has to meet each of these, or it says nothing about them.
const rare_phrases: List<Text> = [
  "The commentary says", "wins from", "one win and", "one draw and", "points from",
  "less goals against", "goals for add up", "goals against add up", "That holds in", "all of them",
  "used up by", "No other match", "Of the other matches", "That means at most", "That means none",
  "accounts for", "leaves none", "leaves at most", "leaves at least", "(against the", " (1 in ",
  "“Won” column", "“Drew” column", "“For” column", "“Agst” column says", "“Pts” column",
  "won, from", "drew, from", "lost, from", "difference, from", "for, from", "against, from",
  "The grid shows",
]
