// Puts a fact into words, for the commentary and for explanations.
import ../rules/evidence { Evidence }
import ../rules/fact { Fact }
import ../rules/schedule { Team }
import ../rules/stat { Stat }
import ./names { counted, listed, match_name, sentence, signed, the }

// As in "the Bolts won two matches".
pub fn clause(fact: Fact) -> Text {
  match fact.scope {
    :team(team) => "{the(team)} {deed(fact.stat, fact.total)}"
    :meeting(pairing) => "{match_name(pairing)} {deed(fact.stat, fact.total)}"
    :league => league_clause(fact.stat, fact.total)
  }
}

// What the commentator says about a fact, after the earlier ones. No joke is told twice.
pub fn remark(fact: Fact, earlier: [Fact]) -> Text {
  is_stale = earlier.any(it => patter(it) == patter(fact))
  sentence(clause(fact)) + if is_stale { "" } else { patter(fact) }
}

// It never adds to the fact, since players take the commentator at its word.
fn patter(fact: Fact) -> Str {
  match fact.stat {
    :scoreless if fact.total > 0 => " I may have powered down."
    :clean_sheets if fact.total > 0 => " Lying across the goal does work."
    :blanks if fact.total > 0 => " Has anyone shown them the goal?"
    :both_scored if fact.total > 0 => " Some of it on purpose!"
    :goals if fact.scope == :league => " What a day for robotics."
    else => ""
  }
}

// All that survives of one team's row of the table.
pub fn table_row(evidence: Evidence, team: Team) -> Text {
  deeds = evidence.entries.filter(it => it.scope == :team(team)).map(it => deed(it.stat, it.total))
  if deeds.is_empty() { "Nothing survives of their row." } else { "They {listed(deeds)}." }
}

fn deed(stat: Stat, total: Int) -> Text {
  matches = counted(total, "match", "matches")
  goals = counted(total, "goal", "goals")
  match stat {
    :won => "won {matches}"
    :drawn => "drew {matches}"
    :lost => "lost {matches}"
    :scored => "scored {goals}"
    :conceded => "let in {goals}"
    :points => "took {counted(total, "point", "points")}"
    :goal_difference => "had a goal difference of {signed(total)}"
    :goals => "had {goals} in it"
    :clean_sheets if total == 0 => "let in a goal in every match"
    :clean_sheets => "kept {exactly(total, "clean sheet", "clean sheets")}"
    :blanks if total == 0 => "scored in every match"
    :blanks => "failed to score in {exactly(total, "match", "matches")}"
    :scoreless | :both_scored | :won_by(_) | :ended(_) => "played {matches} that {trait_of(stat)}"
  }
}

fn league_clause(stat: Stat, total: Int) -> Text {
  matches = if total == 0 { "no match" } else { exactly(total, "match", "matches") }
  were = if total <= 1 { "was" } else { "were" }
  match stat {
    :goals => "the whole tournament had {counted(total, "goal", "goals")}"
    :scoreless if total > 0 =>
      "there {were} {exactly(total, "scoreless match", "scoreless matches")}"
    :won_by(margin) => "{matches} {were} won by exactly {counted(margin, "goal", "goals")}"
    else => "{matches} {trait_of(stat)}"
  }
}

// What a match did if it counts toward the stat.
fn trait_of(stat: Stat) -> Text {
  match stat {
    :scoreless => "finished 0–0"
    :both_scored => "saw both teams score"
    :drawn => "ended in a draw"
    :won_by(margin) => "ended with a margin of {margin}"
    :ended(score) if score.margin() == 0 => "finished {score.text()}"
    :ended(score) => "finished {score.text()}, one way or the other"
    else => panic("only a team can have that stat")
  }
}

fn exactly(count: Int, one: Str, many: Str) -> Text {
  "{if count == 1 { "just" } else { "exactly" }} {counted(count, one, many)}"
}
