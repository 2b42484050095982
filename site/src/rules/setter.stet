// Makes up a tournament, comments on it, and damages its table.
import random { Rng }
import ./columns { printed_stats }
import ./deduction { deduce_all, deductions }
import ./evidence { Evidence }
import ./fact { Fact, Scope, measure }
import ./league { League }
import ./premise { Premise }
import ./puzzle { Puzzle }
import ./results { Results }
import ./schedule { Pairing, TeamCount, fixtures, teams }
import ./score { Goals, Score }
import ./sheet { Sheet }
import ./stat { Stat }

// Robots are poor finishers, so a side's goals are drawn from this bag.
const goal_bag: List<Goals> = [0, 0, 0, 0, 0, 0, 1, 1, 1, 1, 1, 1, 2, 2, 2, 2, 3, 3, 4]

const min_comments = 2

// The same league and number always give the same puzzle.
pub fn set_puzzle(league: League, number: Int) -> Puzzle {
  claim suits(result.evidence, league)

  var rng = random.stream(number, Int(league))
  var puzzle = undamaged_puzzle(league, edit rng)
  var entries = copy puzzle.evidence.entries
  rng.shuffle(edit entries)
  for entry in entries {
    invariant suits(puzzle.evidence, league)

    // Something survives in every column, which gives the player more than one way in.
    if puzzle.evidence.entries.any(it => it.stat == entry.stat and it != entry) {
      puzzle.erase_if_fair(entry)
    }
  }

  puzzle
}

spec fn suits(evidence: Evidence, league: League) -> Bool {
  evidence.team_count == league.team_count
    and evidence.has_every_column()
    and evidence.commentary.size <= league.max_comments
}

// Even a whole table seldom gives every score away. So this replays a match that the deductions
// didn't reach, until a few lines of commentary are enough to fill the gaps.
fn undamaged_puzzle(league: League, edit rng: Rng) -> Puzzle {
  claim suits(result.evidence, league)

  count = league.team_count
  var results = Results()
  for pairing in fixtures(count) { results.set(pairing, play_match(edit rng)) }

  loop {
    (evidence, sheet) = report_on(results, league, edit rng)
    unreached = fixtures(count).filter(pairing => sheet.at(pairing).score() is none)
    if rng.choice(unreached) is some(pairing) {
      results.set(pairing, play_match(edit rng))
      continue
    }

    return Puzzle.of(evidence, results) else panic("a true and complete report was refused")
  }
}

fn play_match(edit rng: Rng) -> Score {
  scored = goal_bag[rng.below(goal_bag.size)]
  Score { scored, conceded: goal_bag[rng.below(goal_bag.size)] }
}

// Returns the whole table with its commentary, and the sheet that deductions reach from them.
fn report_on(results: Results, league: League, edit rng: Rng) -> (Evidence, Sheet) {
  claim suits(result.0, league) and result.0.is_printable()

  count = league.team_count
  var evidence = whole_table(results, count)
  var sheet = deduce_all(evidence, Sheet.blank())
  var remarks = possible_remarks(results, count, edit rng)
  while evidence.commentary.size < league.max_comments {
    invariant every remark in remarks { remark.can_be_said(count) }

    at = remarks.find_where(remark => is_news(remark, sheet, count)) else break
    evidence.commentary.push(remarks.remove(at))
    sheet = deduce_all(evidence, sheet)
  }

  // Lines that aren't needed yet will let more of the table be erased.
  for remark in remarks {
    if evidence.commentary.size >= min_comments { break }
    if remark.total > 0 { evidence.commentary.push(remark) }
  }

  (evidence, sheet)
}

fn whole_table(results: Results, count: TeamCount) -> Evidence {
  claim result.team_count == count and result.commentary.is_empty()
  claim result.is_printable() and result.has_every_column()

  var entries = List<Fact>()
  for team in teams(count) {
    for stat in printed_stats { entries.push(measure(results, count, :team(team), stat)) }
  }

  Evidence { team_count: count, entries, commentary: [] }
}

fn is_news(remark: Fact, sheet: Sheet, count: TeamCount) -> Bool {
  not deductions(sheet, count, Premise { fact: remark, source: :commentary }).is_empty()
}

// True things that the commentator could say, with those that give least away first.
fn possible_remarks(results: Results, count: TeamCount, edit rng: Rng) -> List<Fact> {
  claim every remark in result { remark.can_be_said(count) }

  var broad = league_topics(results, count).map(stat => measure(results, count, :league, stat))
  for team in teams(count) {
    broad.push(measure(results, count, :team(team), :clean_sheets))
    broad.push(measure(results, count, :team(team), :blanks))
  }

  var narrow = fixtures(count).map(pairing => measure(results, count, :meeting(pairing), :goals))
  rng.shuffle(edit broad)
  rng.shuffle(edit narrow)

  // The commentator can never resist mentioning a scoreless match.
  broad.sort_by(remark => not (remark.stat == :scoreless and remark.total > 0))
  broad + narrow
}

fn league_topics(results: Results, count: TeamCount) -> List<Stat> {
  claim every topic in result { topic.is_same_for_both_teams() }

  var topics: List<Stat> = [
    :scoreless, :both_scored, :drawn, :goals, :won_by(1), :won_by(2), :won_by(3),
  ]
  for pairing in fixtures(count) {
    score = results.at(pairing)
    topic = Stat.ended(if score.outcome() == :loss { score.flipped() } else { score })
    if score.scored + score.conceded > 0 and not topics.has(topic) { topics.push(topic) }
  }

  topics
}
