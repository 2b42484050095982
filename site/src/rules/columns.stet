// The columns of the table.
import ./schedule { TeamCount }
import ./score { Outcome, max_goals }
import ./sheet { Bounds }
import ./stat { Stat }

// They're in order, each with the least and the most that one match can add to it. The scorekeeper
// printed five, and the other two are there for the player.
pub table Column | heading: Str | stat: Stat       | is_printed: Bool | least: Int | most: Int {
  won            | "Won"        | :won             | true             | 0          | 1
  drawn          | "Drew"       | :drawn           | true             | 0          | 1
  lost           | "Lost"       | :lost            | false            | 0          | 1
  scored         | "For"        | :scored          | true             | 0          | max_goals
  conceded       | "Agst"       | :conceded        | true             | 0          | max_goals
  difference     | "Diff"       | :goal_difference | false            | -max_goals | max_goals
  points         | "Pts"        | :points          | true             | 0          | Outcome.win.points
}

// What the scorekeeper's own columns add up.
pub const printed_stats: List<Stat> = Column.all.filter(it => it.is_printed).map(it => it.stat)

pub fn column_of(stat: Stat) -> Column? { Column.all.first_where(it => it.stat == stat) }

pub fn Column.range(self, count: TeamCount) -> Bounds {
  Bounds { low: @least * (count - 1), high: @most * (count - 1) }
}

pub fn Column.allows(self, count: TeamCount, number: Int) -> Bool {
  @range(count).low <= number <= @range(count).high
}
