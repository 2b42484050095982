// Puts what a note says into words.
import ../rules/marking { Row, loosened, open_marks, reopen }
import ../rules/note { Note }
import ../rules/schedule { Pairing, Team }
import ../rules/score { Goals, all_goals, max_goals }
import ./names { listed, scoreline, the }

// As in "the Bolts won and the Cogs scored at most 1". It's empty for a blank note.
pub fn describe(pairing: Pairing, note: Note) -> Text {
  describe_change(pairing, Note.blank(), note)
}

// Says only what `after` adds to `before`.
pub fn describe_change(pairing: Pairing, before: Note, after: Note) -> Text {
  if after.score() is some(score) { return "it finished {scoreline(pairing, score)}" }
  listed(told_rows(before, after).map(row => row_clause(pairing, after.tightened(), row)))
}

// All that `describe_change` says, and no more.
pub fn told_change(before: Note, after: Note) -> Note {
  if after.score() is not none { return after }
  rows = told_rows(before, after)
  var told = after.tightened()
  for row in Row.all {
    if not rows.has(row) { told = reopen(told, row) }
  }

  told
}

fn told_rows(before: Note, after: Note) -> List<Row> {
  (was, now) = (before.tightened(), after.tightened())
  changed = Row.all.filter(row => open_marks(was, row) != open_marks(now, row))
  telling = changed.filter(row => open_marks(loosened(after), row) != row.marks())
  if telling.is_empty() { changed } else { telling }
}

// Exactly the goals that the first team may have scored, for a cell of the grid. It's just "?" if
// no more is known than the outcome implies.
pub fn goals_label(note: Note) -> Text {
  goals = open_goals(note)
  (low, high) = (goals[0], goals[goals.size - 1])
  if low == high { return "{low}" }
  if goals == open_goals(reopen(reopen(note, :scored), :conceded).tightened()) { return "?" }
  if not is_range(goals) { return goals.map(it => "{it}").join("/") }
  if high == max_goals { "{low}+" } else if low == 0 { "≤{high}" } else { "{low}..{high}" }
}

fn row_clause(pairing: Pairing, note: Note, row: Row) -> Text {
  match row {
    :outcome => outcome_clause(pairing, note)
    :scored => goals_clause(pairing.team, open_goals(note))
    :conceded => goals_clause(pairing.rival, open_goals(note.flipped()))
  }
}

fn outcome_clause(pairing: Pairing, note: Note) -> Text {
  match (note.has(:outcome(:win)), note.has(:outcome(:draw)), note.has(:outcome(:loss))) {
    (true, false, false) => "{the(pairing.team)} won"
    (false, true, false) => "it was a draw"
    (false, false, true) => "{the(pairing.rival)} won"
    (false, _, _) => "{the(pairing.team)} didn't win"
    (_, _, false) => "{the(pairing.rival)} didn't win"
    else => "it wasn't a draw"
  }
}

fn goals_clause(team: Team, goals: [Goals]) -> Text {
  (low, high) = (goals[0], goals[goals.size - 1])
  amount = if is_range(goals) and low == 0 {
    "at most {high}"
  } else if is_range(goals) and high == max_goals {
    "at least {low}"
  } else if is_range(goals) {
    "from {low} to {high}"
  } else {
    listed(goals.map(it => "{it}"), joiner: "or")
  }

  "{the(team)} scored {amount}"
}

// Whether they're best given by their ends, as three or more with no gap are.
fn is_range(goals: [Goals]) -> Bool {
  goals.size > 2 and goals[goals.size - 1] - goals[0] + 1 == goals.size
}

fn open_goals(note: Note) -> List<Goals> { all_goals.filter(goals => note.has(:scored(goals))) }
