// Explains a deduction: where its total comes from, what the other matches take, and what's left.
import ../rules/deduction { Deduction }
import ../rules/evidence { Evidence }
import ../rules/fact { Fact }
import ../rules/note { Span }
import ../rules/premise { Premise }
import ../rules/schedule { Pairing, Team }
import ../rules/sheet { Sheet }
import ../rules/stat { Stat }
import ./facts { clause }
import ./names { counted, listed, match_name, signed, the }
import ./notes { describe, describe_change }

pub data Explanation { reasons: List<Text>, conclusion: Text }

// Says where to look, without saying what's to be found there.
pub fn nudge(step: Deduction) -> Text {
  question = match step.premise.source {
    :entry => "What does the marked figure in the table"
    :commentary => "What does the marked line of commentary"
    :record => "Work out the marked team's wins, draws and defeats. What do they"
    :difference => "Work out the marked team's goal difference. What does it"
    :balance(_) =>
      "Goals for and against have to balance, so work out a missing figure. What does it"
  }

  "{question} tell you about {match_name(step.pairing)}?"
}

// `sheet` is as it was before the deduction.
pub fn explain(evidence: Evidence, sheet: Sheet, step: Deduction) -> Explanation {
  before = sheet.at(step.pairing)
  var reasons: List<Text> = [premise_text(evidence, step.premise)]
  if not step.others.is_empty() { reasons.push(share_text(sheet, step)) }
  known = describe(step.pairing, before)
  if not known.is_empty() { reasons.push("The grid shows that {known}.") }

  Explanation { reasons, conclusion: "So {describe_change(step.pairing, before, step.note)}." }
}

fn premise_text(evidence: Evidence, premise: Premise) -> Text {
  fact = premise.fact
  match (premise.source, fact.scope) {
    (:commentary, _) => "The commentary says that {clause(fact)}."
    (:record, :team(team)) => "{record_text(evidence, team)} That only adds up if {clause(fact)}."
    (:difference, _) => "Goals for, less goals against, shows that {clause(fact)}."
    (:balance(all_goals), _) => balance_text(fact, all_goals)
    else => "The table says that {clause(fact)}."
  }
}

fn record_text(evidence: Evidence, team: Team) -> Text {
  var parts = List<Text>()
  if evidence.entry(team, :won) is some(won) { parts.push(counted(won, "win", "wins")) }
  if evidence.entry(team, :drawn) is some(drawn) { parts.push(counted(drawn, "draw", "draws")) }
  if evidence.entry(team, :points) is some(points) {
    parts.push(counted(points, "point", "points"))
  }

  played = counted(evidence.team_count - 1, "match", "matches")
  "The table gives {the(team)} {listed(parts)} from {played}."
}

fn balance_text(fact: Fact, all_goals: Int) -> Text {
  (whole, partial) = if fact.stat == :scored { ("against", "for") } else { ("for", "against") }
  "Every goal scored is a goal conceded. By the table and your grid, goals {whole} add up to {all_goals}, "
    + "and the other teams' goals {partial} to {all_goals - fact.total}, which means that {clause(fact)}."
}

fn share_text(sheet: Sheet, step: Deduction) -> Text {
  match step.premise.fact.stat {
    :scored | :conceded | :points | :goal_difference | :goals => amount_text(sheet, step)
    else => count_text(sheet, step)
  }
}

// For a stat that each match either counts toward or doesn't.
fn count_text(sheet: Sheet, step: Deduction) -> Text {
  fact = step.premise.fact
  this = match_name(step.pairing)
  if fact.total == 0 { return "That covers {this}." }
  if fact.total == step.others.size + 1 { return "That's all of them, including {this}." }
  if step.share.high == 0 {
    counting = step.others.filter(other => sheet.at(other).span(fact.stat).low == 1)
    return "That's used up by {listed(counting.map(match_name))}, so {this} can't count too."
  }

  able = step.others.filter(other => sheet.at(other).span(fact.stat).high == 1)
  if able.is_empty() { return "No other match can count, so it has to be {this}." }
  "Of the other matches, only {listed(able.map(match_name))} can count, so {this} has to count too."
}

// For a stat such as goals, of which a match can have several.
fn amount_text(sheet: Sheet, step: Deduction) -> Text {
  fact = step.premise.fact
  span = sheet.at(step.pairing).span(fact.stat)
  this = match_name(step.pairing)
  if step.share.low == step.share.high {
    return "{others_text(sheet, step, "", it => it.low)}, which leaves {figure(fact.stat, step.share.low)} for {this}."
  }

  var sentences = List<Text>()
  if step.share.high < span.high {
    most = figure(fact.stat, step.share.high)
    is_untouched = step.others.all(other => sheet.at(other).span(fact.stat).low == 0)
    sentences.push(
      if is_untouched {
        "That leaves at most {most} for {this}."
      } else {
        "{others_text(sheet, step, "at least ", it => it.low)}, which leaves at most {most} for {this}."
      }
    )
  }

  if step.share.low > span.low {
    least = figure(fact.stat, step.share.low)
    sentences.push(
      "{others_text(sheet, step, "at most ", it => it.high)}, which leaves at least {least} for {this}."
    )
  }

  sentences.join(" ")
}

// As in "The other matches account for at least 3 (1 against the Axles and 2 against the Cogs)".
fn others_text(sheet: Sheet, step: Deduction, limit: Str, end: fn(Span) -> Int) -> Text {
  fact = step.premise.fact
  amounts = step.others.map(other => (other, end(sheet.at(other).span(fact.stat))))
  total = "{limit}{figure(fact.stat, amounts.sum(it => it.1))}"
  if step.others.size == 1 { return "{match_name(step.others[0])} accounts for {total}" }
  parts = amounts
    .filter(it => it.1 != 0)
    .map(((other, amount)) => "{figure(fact.stat, amount)} {place(fact, other)}")

  // A whole league's matches are too many to list.
  working = if 0 < parts.size <= 5 { " ({listed(parts)})" } else { "" }
  "The other matches account for {total}{working}"
}

fn place(fact: Fact, pairing: Pairing) -> Text {
  if fact.scope is :team(_) { "against {the(pairing.rival)}" } else { "in {match_name(pairing)}" }
}

fn figure(stat: Stat, amount: Int) -> Text {
  if stat == :goal_difference { signed(amount) } else { "{amount}" }
}
