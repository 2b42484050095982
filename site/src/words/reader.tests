// Reads the page's English back, as a player would. It shares no code with what writes it, so that
// a test can ask whether a sentence is true. It panics at wording that it doesn't know.
import ../rules/fact { Fact, Scope }
import ../rules/samples { pair, score }
import ../rules/schedule { Pairing, Team }
import ../rules/score as scores { Goals, Outcome, Score, all_goals, all_scores }
import ../rules/stat { Stat }

// What fills each _ of the pattern, if the text has that form.
pub fn gaps(text: Str, pattern: Str) -> List<Text>? {
  fixed = pattern.split('_').list()
  if fixed.size == 1 {
    return if text == pattern { List<Text>() } else { none }
  }

  var rest: Text = try (try text.strip_prefix(fixed[0])).strip_suffix(fixed[fixed.size - 1])
  var found = List<Text>()
  for between in fixed[1..fixed.size - 1] {
    (gap, after) = rest.cut_text(between)
    found.push(gap)
    rest = "{try after}"
  }

  found.push(rest)
  found
}

// The parts of "a, b and c".
pub fn read_list(text: Str) -> List<Text> {
  text.replace(" and ", ", ").split_text(", ").map(it => "{it}")
}

pub fn read_number(text: Str) -> Int {
  word = text.replace("exactly ", "").replace("just ", "").replace("−", "-")
  if word == "no" or word == "none" { return 0 }
  if "one two three four five six seven eight nine ten".words().list().find(word) is some(at) {
    return at + 1
  }

  word.to_int() else panic("not a number: {text}")
}

pub fn read_team(name: Str) -> Team {
  names = "Axles Bolts Cogs Diodes Engines Fuses".words().list()
  Team(names.find(name) else panic("not a team: {name}"))
}

pub fn read_match(text: Str) -> Pairing {
  some([team, rival]) = gaps(text, "_ v _") else panic("not a match: {text}")
  pair(read_team(team), read_team(rival))
}

pub table read_heading(heading: Str) -> Stat {
  "Won"  => :won
  "Drew" => :drawn
  "Lost" => :lost
  "For"  => :scored
  "Agst" => :conceded
  "Diff" => :goal_difference
  "Pts"  => :points
  else   => panic("not a heading")
}

fn read_score(text: Str) -> Score {
  some([scored, conceded]) = gaps(text, "_–_") else panic("not a score: {text}")
  score(Goals(read_number(scored)), Goals(read_number(conceded)))
}

// Plurals are left to the tests that give whole sentences.
pub fn singular(text: Str) -> Text {
  var plain = text.replace("matches", "match").replace(" were ", " was ")
  for noun in ["goal", "point", "win", "draw", "sheet"] { plain = plain.replace("{noun}s", noun) }

  plain
}

const team_phrases: List<(Text, Stat)> = [
  ("the _ won _ match", :won),
  ("the _ drew _ match", :drawn),
  ("the _ lost _ match", :lost),
  ("the _ scored _ goal", :scored),
  ("the _ let in _ goal", :conceded),
  ("the _ took _ point", :points),
  ("the _ had a goal difference of _", :goal_difference),
  ("the _ kept _ clean sheet", :clean_sheets),
  ("the _ failed to score in _ match", :blanks),
]

const league_phrases: List<(Text, Stat)> = [
  ("the whole tournament had _ goal", :goals),
  ("there was _ scoreless match", :scoreless),
  ("_ match finished 0–0", :scoreless),
  ("_ match saw both teams score", :both_scored),
  ("_ match ended in a draw", :drawn),
]

// The fact that a clause such as "the Bolts won two matches" states.
pub fn read_fact(clause: Str) -> Fact {
  text = singular(clause)
  if gaps(text, "the _ let in a goal in every match") is some([team]) {
    return fact_of(:team(read_team(team)), :clean_sheets, "no")
  }

  if gaps(text, "the _ scored in every match") is some([team]) {
    return fact_of(:team(read_team(team)), :blanks, "no")
  }

  for (phrase, stat) in team_phrases {
    if gaps(text, phrase) is some([team, total]) {
      return fact_of(:team(read_team(team)), stat, total)
    }
  }

  if gaps(text, "_ had _ goal in it") is some([name, total]) {
    return fact_of(:meeting(read_match(name)), :goals, total)
  }

  read_league_fact(text)
}

fn read_league_fact(text: Str) -> Fact {
  for (phrase, stat) in league_phrases {
    if gaps(text, phrase) is some([total]) { return fact_of(:league, stat, total) }
  }

  if gaps(text, "_ match was won by exactly _ goal") is some([total, margin]) {
    return fact_of(:league, :won_by(Goals(read_number(margin))), total)
  }

  if gaps(text, "_ match finished _, one way or the other") is some([total, final]) {
    return fact_of(:league, :ended(read_score(final)), total)
  }

  // Only a draw can do without saying which way round it was.
  some([total, final]) = gaps(text, "_ match finished _") else panic("not a fact: {text}")
  if read_score(final).scored != read_score(final).conceded { panic("which way round? {text}") }
  fact_of(:league, :ended(read_score(final)), total)
}

fn fact_of(scope: Scope, stat: Stat, total: Str) -> Fact {
  Fact { scope, stat, total: read_number(total) }
}

// The fact in a line of commentary. Any patter after it has to be some that says nothing more.
pub fn read_remark(line: Str) -> Fact {
  (sentence, patter) = line.cut('.')
  harmless = [
    "", " I may have powered down.", " Lying across the goal does work.",
    " Has anyone shown them the goal?", " Some of it on purpose!", " What a day for robotics.",
  ]
  if not harmless.any(it => patter == it) { panic("patter that may mislead: {line}") }
  read_fact(
    if sentence.contains(" v ") {
      "{sentence}"
    } else {
      sentence[..1].lower_ascii() + sentence[1..]
    }
  )
}

// The scores that fit a description such as "the Bolts won and the Cogs scored 1, 2 or 4".
pub fn read_note(pairing: Pairing, text: Str) -> List<Score> {
  var fitting = copy all_scores
  if text.is_empty() { return fitting }
  for clause in text.replace(", the ", " and the ").split_text(" and ") {
    allowed = read_result(pairing, clause)
    fitting.retain(it => allowed.has(it))
  }

  fitting
}

fn read_result(pairing: Pairing, clause: Str) -> List<Score> {
  if clause == "it was a draw" { return all_scores.filter(it => it.scored == it.conceded) }
  if clause == "it wasn't a draw" { return all_scores.filter(it => it.scored != it.conceded) }
  if gaps(clause, "it finished _ _ _") is some([team, final, rival]) {
    if read_match("{team} v {rival}") != pairing { panic("another match: {clause}") }
    return [read_score(final)]
  }

  some([name, deed]) = gaps(clause, "the _ _") else panic("not a result: {clause}")
  theirs = read_deed(deed)
  if read_team(name) == pairing.team { return theirs }
  if read_team(name) != pairing.rival { panic("another team: {clause}") }
  theirs.map(it => score(it.conceded, it.scored))
}

// The scores that fit what a team did, with its own goals first.
fn read_deed(deed: Str) -> List<Score> {
  if deed == "won" { return all_scores.filter(it => it.scored > it.conceded) }
  if deed == "didn't win" { return all_scores.filter(it => it.scored <= it.conceded) }
  some([amount]) = gaps(deed, "scored _") else panic("not a deed: {deed}")
  goals = read_goals(amount)
  all_scores.filter(it => goals.has(it.scored))
}

// Reads the word at the top of a cell of the grid.
pub table read_outcomes(word: Str) -> List<Outcome> {
  "won"     => [:win]
  "drew"    => [:draw]
  "lost"    => [:loss]
  "no loss" => [:win, :draw]
  "no draw" => [:win, :loss]
  "no win"  => [:draw, :loss]
  ""        => [:win, :draw, :loss]
  else      => panic("not an outcome: {word}")
}

// Reads a number of goals from a sentence, or from a cell of the grid.
pub fn read_goals(text: Str) -> List<Goals> {
  if text == "?" { return all_goals }
  if (gaps(text, "at most _") else gaps(text, "≤_")) is some([most]) {
    return all_goals.filter(it => it <= read_number(most))
  }

  if (gaps(text, "at least _") else gaps(text, "_+")) is some([least]) {
    return all_goals.filter(it => it >= read_number(least))
  }

  if (gaps(text, "from _ to _") else gaps(text, "_.._")) is some([least, most]) {
    return all_goals.filter(it => read_number(least) <= it <= read_number(most))
  }

  read_list(text.replace(" or ", ", ").replace("/", ", ")).map(it => Goals(read_number(it)))
}
