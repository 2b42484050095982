// What the page says about the figures in the damaged table.
import ../rules/clash { Clash }
import ../rules/columns { Column }
import ../rules/figures { Space }
import ../rules/schedule { TeamCount }
import ./names { counted, figure_text, team_name }

// As in "Bolts' Won".
pub fn space_name(space: Space) -> Text { "{team_name(space.team)}' {space.column.heading}" }

pub fn range_text(column: Column, count: TeamCount) -> Text {
  range = column.range(count)
  "a whole number from {figure_text(column.stat, range.low)} to {range.high}"
}

pub fn refusal(space: Space, count: TeamCount) -> Text {
  "That won't go in. The {space_name(space)} has to be {range_text(space.column, count)}."
}

pub fn whats_left(figure: Int, found: Int) -> Text {
  rest = if found > figure { "{found - figure} over" } else { "{figure - found} to find" }
  "Your standings have {found} so far and {rest}."
}

pub fn clash_text(clash: Clash, count: TeamCount) -> Text {
  match clash {
    :record(team) => "The {team_name(team)}' row clashes: its Won, Drew, Lost and Pts can't come from {counted(count - 1, "match", "matches")}."
    :difference(team) => "The {team_name(team)}' row clashes: its Diff can't be For less Agst."
    :columns(scored, conceded) =>
      "The columns of goals clash: For and Agst add up to {scored} against {conceded}."
  }
}
