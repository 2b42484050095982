// Explains a deduction: where its total comes from, what the other matches take, and what's left.
import ../rules/columns { Column, column_of }
import ../rules/deduction { Deduction }
import ../rules/evidence { Evidence }
import ../rules/fact { Fact }
import ../rules/note { Span }
import ../rules/premise { Premise }
import ../rules/schedule { Pairing, Team }
import ../rules/score { all_scores }
import ../rules/sheet { Bounds, Sheet }
import ./facts { clause }
import ./names { counted, figure_text, listed, match_name, the }
import ./notes { describe, describe_change, told_change }

pub data Explanation { reasons: List<Text>, conclusion: Text }

// Names the clue, without saying what follows from it. It can't rely on the marks, which may be out
// of sight.
pub fn nudge(step: Deduction) -> Text {
  fact = step.premise.fact
  clue = match step.premise.source {
    :entry => {
      column = column_of(fact.stat) else panic("the damaged table has no such column")
      "The table's “{column.heading}” column says that {clause(fact)}"
    }
    :commentary => "The commentary says that {clause(fact)}"
    :record | :difference => "Work out {unknown(fact)}, from their row of the table"
    :balance(_) => "Work out {unknown(fact)}, from the balance of the "
      + "“{Column.scored.heading}” and “{Column.conceded.heading}” columns"
  }

  "{clue}. What does that tell you about {match_name(step.pairing)}?"
}

// What a fact that has to be worked out is about, without its total.
fn unknown(fact: Fact) -> Text {
  :team(team) = fact.scope else panic("only a team's totals are worked out")
  match fact.stat {
    :won => "how many matches {the(team)} won"
    :drawn => "how many matches {the(team)} drew"
    :lost => "how many matches {the(team)} lost"
    :goal_difference => "{the(team)}' goal difference"
    :scored => "{the(team)}' goals for"
    :conceded => "{the(team)}' goals against"
    else => panic("that stat is never worked out")
  }
}

// `sheet` is as it was before the deduction.
pub fn explain(evidence: Evidence, sheet: Sheet, step: Deduction) -> Explanation {
  before = sheet.at(step.pairing)
  var reasons: List<Text> = [premise_text(evidence, step.premise)]
  if not step.others.is_empty() { reasons.push(share_text(sheet, step)) }
  if needs_note(sheet, step) {
    reasons.push("The grid shows that {describe(step.pairing, before)}.")
  }

  Explanation { reasons, conclusion: "So {describe_change(step.pairing, before, step.note)}." }
}

// Whether the other sentences leave the match a score that the conclusion rules out.
fn needs_note(sheet: Sheet, step: Deduction) -> Bool {
  share = told_share(sheet, step)
  concluded = told_change(sheet.at(step.pairing), step.note)
  all_scores.any(score => {
    share.low <= step.premise.fact.stat.of(score) <= share.high and not concluded.allows(score)
  })
}

// What the words leave for this match. They skip a limit that its note already keeps to, and the
// reader then has only what the total would leave on an empty grid.
fn told_share(sheet: Sheet, step: Deduction) -> Bounds {
  (fact, share) = (step.premise.fact, step.share)
  if share.low == share.high { return share }
  span = sheet.at(step.pairing).span(fact.stat)
  others = Sheet.blank().bounds(step.others, fact.stat)
  Bounds {
    low: if share.low > span.low { share.low } else { fact.total - others.high },
    high: if share.high < span.high { share.high } else { fact.total - others.low },
  }
}

fn premise_text(evidence: Evidence, premise: Premise) -> Text {
  fact = premise.fact
  match (premise.source, fact.scope) {
    (:commentary, _) => "The commentary says that {clause(fact)}."
    (:record, :team(team)) => "{record_text(evidence, team)} That only adds up if {clause(fact)}."
    (:difference, _) => "Goals for, less goals against, shows that {clause(fact)}."
    (:balance(all_goals), _) => balance_text(fact, all_goals)
    else => "The table says that {clause(fact)}."
  }
}

fn record_text(evidence: Evidence, team: Team) -> Text {
  var parts = List<Text>()
  if evidence.entry(team, :won) is some(won) { parts.push(counted(won, "win", "wins")) }
  if evidence.entry(team, :drawn) is some(drawn) { parts.push(counted(drawn, "draw", "draws")) }
  if evidence.entry(team, :points) is some(points) {
    parts.push(counted(points, "point", "points"))
  }

  played = counted(evidence.team_count - 1, "match", "matches")
  "The table gives {the(team)} {listed(parts)} from {played}."
}

fn balance_text(fact: Fact, all_goals: Int) -> Text {
  (whole, partial) = if fact.stat == :scored { ("against", "for") } else { ("for", "against") }
  "Every goal scored is a goal conceded. By the table and your grid, goals {whole} add up to {all_goals}, "
    + "and the other teams' goals {partial} to {all_goals - fact.total}, which means that {clause(fact)}."
}

fn share_text(sheet: Sheet, step: Deduction) -> Text {
  match step.premise.fact.stat {
    :scored | :conceded | :points | :goal_difference | :goals => amount_text(sheet, step)
    else => count_text(sheet, step)
  }
}

// For a stat that each match either counts toward or doesn't.
fn count_text(sheet: Sheet, step: Deduction) -> Text {
  fact = step.premise.fact
  this = match_name(step.pairing)
  if fact.total == 0 { return "That holds in {this} too." }
  if fact.total == step.others.size + 1 { return "That's all of them, including {this}." }
  if step.share.high == 0 {
    counting = step.others.filter(other => sheet.at(other).span(fact.stat).low == 1)
    return "That's used up by {listed(counting.map(match_name))}, so {this} can't count too."
  }

  able = step.others.filter(other => sheet.at(other).span(fact.stat).high == 1)
  if able.is_empty() { return "No other match can count, so it has to be {this}." }
  "Of the other matches, only {listed(able.map(match_name))} can count, so {this} has to count too."
}

// For a stat such as goals, of which a match can have several.
fn amount_text(sheet: Sheet, step: Deduction) -> Text {
  stat = step.premise.fact.stat
  if step.share.low == step.share.high {
    return leaving(
      others_text(sheet, step, "", it => it.low),
      figure_text(stat, step.share.low),
      step,
    )
  }

  span = sheet.at(step.pairing).span(stat)
  var sentences = List<Text>()
  if step.share.high < span.high { sentences.push(ceiling_text(sheet, step)) }
  if step.share.low > span.low { sentences.push(floor_text(sheet, step)) }
  sentences.join(" ")
}

fn ceiling_text(sheet: Sheet, step: Deduction) -> Text {
  stat = step.premise.fact.stat
  is_nothing = step.share.high == 0 and stat != :goal_difference
  most = if is_nothing { "none" } else { "at most {figure_text(stat, step.share.high)}" }
  if step.others.all(other => sheet.at(other).span(stat).low == 0) and stat != :goal_difference {
    return "That means {most} for {match_name(step.pairing)}."
  }

  leaving(others_text(sheet, step, "at least ", it => it.low), most, step)
}

fn floor_text(sheet: Sheet, step: Deduction) -> Text {
  least = "at least {figure_text(step.premise.fact.stat, step.share.low)}"
  leaving(others_text(sheet, step, "at most ", it => it.high), least, step)
}

fn leaving(others: Str, share: Str, step: Deduction) -> Text {
  "{others}, which leaves {share} for {match_name(step.pairing)}."
}

// As in "The other matches account for at least 3 (1 against the Axles and 2 against the Cogs)".
fn others_text(sheet: Sheet, step: Deduction, limit: Str, end: fn(Span) -> Int) -> Text {
  fact = step.premise.fact
  amounts = step.others.map(other => (other, end(sheet.at(other).span(fact.stat))))
  total = "{limit}{figure_text(fact.stat, amounts.sum(it => it.1))}"
  if step.others.size == 1 { return "{match_name(step.others[0])} accounts for {total}" }
  "The other matches account for {total}{breakdown(fact, amounts.filter(it => it.1 != 0))}"
}

fn breakdown(fact: Fact, amounts: [(Pairing, Int)]) -> Text {
  // A whole league's matches are too many to list.
  if amounts.is_empty() or amounts.size > 5 { return "" }
  if amounts is [(only, _)] { return " ({place(fact, only)})" }
  parts = amounts.map(((other, amount)) => "{figure_text(fact.stat, amount)} {place(fact, other)}")
  " ({listed(parts)})"
}

fn place(fact: Fact, pairing: Pairing) -> Text {
  if fact.scope is :team(_) { "against {the(pairing.rival)}" } else { "in {match_name(pairing)}" }
}
