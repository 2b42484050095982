// Checks an explanation as a wary player would. It's given the words, the evidence and the grid,
// but not the deduction, and expects each sentence to be true and the conclusion to follow.
import ../rules/evidence { Evidence }
import ../rules/fact { Fact, Scope }
import ../rules/schedule { Pairing, Team, teams }
import ../rules/score { Score, all_scores }
import ../rules/sheet { Sheet }
import ../rules/stat { Stat }
import ./explanation { Explanation }
import ./reader {
  gaps, read_fact, read_heading, read_list, read_match, read_note, read_number, read_team, singular,
}

// What the sentences so far have established about one match.
type Audit {
  evidence: Evidence,
  sheet: Sheet,
  pairing: Pairing,
  fact: Fact,
  least: Int = -99,
  most: Int = 99,
}

// Returns the scores that are left for the match, once the player has taken in the conclusion.
pub fn audited(
  evidence: Evidence,
  sheet: Sheet,
  pairing: Pairing,
  words: Explanation,
) -> List<Score> {
  expect words.reasons.all(reason => reason.ends_with(".")) and words.conclusion != "So ."
  fact = audit_premise(evidence, sheet, words.reasons[0])
  var audit = Audit { evidence, sheet, pairing, fact }
  expect fact.scope.matches(evidence.team_count).has(pairing)

  // The total is a limit by itself, since any match can account for only so much.
  any_match = all_scores.map(score => Int(fact.stat.of(score))).sorted()
  audit.limit("at most ", fact.total - audit.others().size * any_match[0])
  audit.limit("at least ", fact.total - audit.others().size * any_match[any_match.size - 1])

  known = sheet.at(pairing).scores()
  var is_quoted = false
  sentences = words.reasons[1..].join(" ").replace(". ", ".\n")
  for sentence in sentences.lines() {
    if gaps(sentence, "The grid shows that _.") is some([description]) {
      expect read_note(pairing, description) == known
      is_quoted = true
    } else {
      audit.check_share(sentence)
    }
  }

  some([conclusion]) = gaps(words.conclusion, "So _.") else panic("no conclusion")
  concluded = read_note(pairing, conclusion)
  within_limits = all_scores.filter(score => audit.least <= fact.stat.of(score) <= audit.most)
  fitting = within_limits.filter(score => known.has(score))
  expect not fitting.is_empty() and fitting.all(score => concluded.has(score))

  // The grid is quoted just when the conclusion wouldn't follow without it.
  expect is_quoted == within_limits.any(score => not concluded.has(score))
  known.filter(score => concluded.has(score))
}

// Checks that a hint's first stage names the clue that its explanation starts from, and returns the
// match that it asks about. These forms have no room for anything more, or for a total that has to
// be worked out.
pub fn audited_nudge(evidence: Evidence, sheet: Sheet, nudge: Str, words: Explanation) -> Pairing {
  form = "_. What does that tell you about _?"
  some([clue, name]) = gaps(nudge, form) else panic("not a nudge: {nudge}")
  premise = words.reasons[0]
  fact = audit_premise(evidence, sheet, premise)
  if gaps(clue, "The table's “_” column says that _") is some([heading, clause]) {
    expect premise.starts_with("The table says")
    expect read_fact(clause) == fact and read_heading(heading) == fact.stat
  } else if gaps(clue, "The commentary says that _") is some([clause]) {
    expect premise.starts_with("The commentary says") and read_fact(clause) == fact
  } else {
    (team, stat, start) = read_task(clue)
    expect premise.starts_with(start) and team == team_of(fact) and stat == fact.stat
  }

  read_match(name)
}

// The clues that a hint's first stage sends the player to.
pub fn named_clues(evidence: Evidence, nudge: Str) -> List<Fact> {
  (clue, _) = nudge.cut('.')
  if gaps(clue, "_ says that _") is some([_, clause]) { return [read_fact(clause)] }
  (team, stat, _) = read_task(clue)
  goals = evidence.entries.filter(it => it.stat is :scored | :conceded)
  match stat {
    :scored | :conceded => goals
    :goal_difference => goals.filter(it => team_of(it) == team)
    else => evidence.entries.filter(it => team_of(it) == team and not goals.has(it))
  }
}

// What a player can be asked to work out, and how the explanation of that begins.
const tasks: List<(Text, Stat, Text)> = [
  ("how many matches the _ won, from their row of the table", :won, "The table gives"),
  ("how many matches the _ drew, from their row of the table", :drawn, "The table gives"),
  ("how many matches the _ lost, from their row of the table", :lost, "The table gives"),
  ("the _' goal difference, from their row of the table", :goal_difference, "Goals for, less"),
  ("the _' goals for, from the balance of the “For” and “Agst” columns", :scored, "Every goal"),
  (
    "the _' goals against, from the balance of the “For” and “Agst” columns",
    :conceded,
    "Every goal",
  ),
]

fn read_task(text: Str) -> (Team, Stat, Text) {
  for (form, stat, start) in tasks {
    if gaps(text, "Work out {form}") is some([team]) { return (read_team(team), stat, start) }
  }

  panic("names no clue: {text}")
}

// Returns the fact that the explanation starts from.
fn audit_premise(evidence: Evidence, sheet: Sheet, text: Str) -> Fact {
  if gaps(text, "The table says that _.") is some([clause]) {
    expect evidence.entries.has(read_fact(clause))
    return read_fact(clause)
  }

  if gaps(text, "The commentary says that _.") is some([clause]) {
    expect evidence.commentary.has(read_fact(clause))
    return read_fact(clause)
  }

  if gaps(text, "Goals for, less goals against, shows that _.") is some([clause]) {
    fact = read_fact(clause)
    goals = [Stat.scored, Stat.conceded].filter_map(stat => evidence.entry(team_of(fact), stat))
    expect fact.stat == :goal_difference and fact.total == goals[0] - goals[1]
    return fact
  }

  if text.starts_with("The table gives") {
    audit_record(evidence, text)
  } else {
    audit_balance(evidence, sheet, text)
  }
}

fn audit_record(evidence: Evidence, text: Str) -> Fact {
  form = "The table gives the _ _ from _ match. That only adds up if _."
  some([name, quoted, played, clause]) = gaps(singular(text), form) else panic("unknown: {text}")
  (team, fact, matches) = (read_team(name), read_fact(clause), read_number(played))
  expect matches == evidence.team_count - 1 and team_of(fact) == team
  figures = read_list(quoted).map(read_figure)
  for (stat, figure) in figures { expect evidence.entry(team, stat) == figure }

  for won in 0..=matches {
    for drawn in 0..=matches - won {
      record: List<(Stat, Int)> = [
        (:won, won),
        (:drawn, drawn),
        (:lost, matches - won - drawn),
        (:points, 3 * won + drawn),
      ]
      if figures.all(it => record.has(it)) { expect record.has((fact.stat, fact.total)) }
    }
  }

  fact
}

fn read_figure(text: Str) -> (Stat, Int) {
  match gaps(text, "_ _") {
    some([count, "win"]) => (:won, read_number(count))
    some([count, "draw"]) => (:drawn, read_number(count))
    some([count, "point"]) => (:points, read_number(count))
    else => panic("not a figure: {text}")
  }
}

fn audit_balance(evidence: Evidence, sheet: Sheet, text: Str) -> Fact {
  form = "Every goal scored is a goal conceded. By the table and your grid, goals _ add up to _, "
    + "and the other teams' goals _ to _, which means that _."
  some([whole, all, partial, rest, clause]) = gaps(text, form) else panic("unknown: {text}")
  fact = read_fact(clause)
  everyone = teams(evidence.team_count)
  others = everyone.filter(team => team != team_of(fact))
  expect fact.stat == read_column(partial) and whole != partial
  expect read_number(all) == column_total(evidence, sheet, everyone, read_column(whole))
  expect read_number(rest) == column_total(evidence, sheet, others, read_column(partial))
  expect fact.total == read_number(all) - read_number(rest)
  fact
}

table read_column(word: Str) -> Stat {
  "for"     => :scored
  "against" => :conceded
  else      => panic("not a column")
}

fn column_total(evidence: Evidence, sheet: Sheet, some_teams: [Team], stat: Stat) -> Int {
  some_teams.sum(team => {
    if evidence.entry(team, stat) is some(figure) { return figure }
    matches = Scope.team(team).matches(evidence.team_count)
    expect matches.all(it => amounts(sheet, it, stat).min() == amounts(sheet, it, stat).max())
    matches.sum(it => amounts(sheet, it, stat)[0])
  })
}

fn team_of(fact: Fact) -> Team {
  :team(team) = fact.scope else panic("not about a team")
  team
}

fn amounts(sheet: Sheet, pairing: Pairing, stat: Stat) -> List<Int> {
  sheet.at(pairing).scores().map(score => Int(stat.of(score)))
}

fn Audit.others(self) -> List<Pairing> {
  @fact.scope.matches(@evidence.team_count).filter(it => it != @pairing)
}

// The least or the most that a match can account for. With no `bound`, it has to be exact.
fn Audit.amount(self, bound: Str, other: Pairing) -> Int {
  possible = amounts(@sheet, other, @fact.stat).sorted()
  (least, most) = (possible[0], possible[possible.size - 1])
  if bound == "" { expect least == most }
  if bound == "at most " { most } else { least }
}

fn Audit.limit(edit self, bound: Str, amount: Int) {
  if bound != "at most " { @least = max(@least, amount) }
  if bound != "at least " { @most = min(@most, amount) }
}

// Checks a sentence on how the total is shared out, and notes what it leaves for this match.
fn Audit.check_share(edit self, text: Str) {
  others = @others()
  counting = others.filter(it => @amount("at least ", it) != 0)
  able = others.filter(it => @amount("at most ", it) != 0)
  is_count = all_scores.all(score => 0 <= @fact.stat.of(score) <= 1)
  if gaps(text, "That holds in _ too.") is some([this]) {
    expect read_match(this) == @pairing and is_count and @fact.total == 0
    @limit("", 0)
  } else if gaps(text, "That's all of them, including _.") is some([this]) {
    expect read_match(this) == @pairing and is_count and @fact.total == others.size + 1
    @limit("", 1)
  } else if gaps(text, "That's used up by _, so _ can't count too.") is some([named, this]) {
    expect read_match(this) == @pairing and is_count and @fact.total == counting.size
    expect read_list(named).map(read_match) == counting
    @limit("", 0)
  } else if gaps(text, "No other match can count, so it has to be _.") is some([this]) {
    expect read_match(this) == @pairing and is_count and @fact.total == 1 and able.is_empty()
    @limit("", 1)
  } else if gaps(text, "Of the other matches, only _ can count, so _ has to count too.")
      is some([named, this]) {
    expect read_match(this) == @pairing and is_count and @fact.total == able.size + 1
    expect read_list(named).map(read_match) == able
    @limit("", 1)
  } else if gaps(text, "That means _ for _.") is some([share, this]) {
    expect read_match(this) == @pairing and counting.is_empty()
    expect read_bounded(share) == ("at most ", @fact.total)
    @limit("at most ", @fact.total)
  } else {
    @check_subtraction(text)
  }
}

fn Audit.check_subtraction(edit self, text: Str) {
  form = "_ account for _, which leaves _ for _."
  some([subject, taken, share, this]) =
    gaps(text.replace("accounts", "account"), form) else panic("unknown: {text}")
  expect read_match(this) == @pairing
  expect subject == "The other matches" or @others() == [read_match(subject)]
  (figure, breakdown) = taken.cut_text(" (")
  (bound, total) = read_bounded(figure)
  parts = @others().map(it => (it, @amount(bound, it))).filter(it => it.1 != 0)
  expect total == parts.sum(it => it.1)
  if breakdown?.strip_suffix(")") is some(items) {
    expect read_list(items).map(item => @read_part(item, total)) == parts
  }

  (share_bound, left) = read_bounded(share)
  expect [bound, share_bound] is ["", ""] | ["at least ", "at most "] | ["at most ", "at least "]
  expect left == @fact.total - total
  @limit(share_bound, left)
}

// Reads "2 against the Cogs" or "2 in Axles v Cogs". A match that has the whole total has no
// number.
fn Audit.read_part(self, text: Str, total: Int) -> (Pairing, Int) {
  numbered = if text.starts_with("against ") or text.starts_with("in ") {
    "{total} {text}"
  } else {
    "{text}"
  }

  if gaps(numbered, "_ against the _") is some([amount, rival]) {
    return (Pairing { team: team_of(@fact), rival: read_team(rival) }, read_number(amount))
  }

  some([amount, name]) = gaps(numbered, "_ in _") else panic("not a part: {text}")
  (read_match(name), read_number(amount))
}

fn read_bounded(text: Str) -> (Text, Int) {
  if text == "none" { return ("at most ", 0) }
  for bound in ["at least ", "at most "] {
    if text.strip_prefix(bound) is some(number) { return (bound, read_number(number)) }
  }

  ("", read_number(text))
}
