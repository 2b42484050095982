// What things are called, and some grammar.
import ../rules/schedule { Pairing, Team, max_teams }
import ../rules/score { Score }
import ../rules/stat { Stat }

const team_names: [Str; max_teams] = ["Axles", "Bolts", "Cogs", "Diodes", "Engines", "Fuses"]

const number_words: List<Text> = [
  "no", "one", "two", "three", "four", "five", "six", "seven", "eight", "nine", "ten",
]

pub fn team_name(team: Team) -> Str { team_names[team] }

pub fn the(team: Team) -> Text { "the {team_name(team)}" }

pub fn match_name(pairing: Pairing) -> Text {
  "{team_name(pairing.team)} v {team_name(pairing.rival)}"
}

pub fn scoreline(pairing: Pairing, score: Score) -> Text {
  "{team_name(pairing.team)} {score.text()} {team_name(pairing.rival)}"
}

// As in "no matches", "one match" and "12 matches".
pub fn counted(count: Int, one: Str, many: Str) -> Text {
  "{number_words.get(count) else "{count}"} {if count == 1 { one } else { many }}"
}

pub fn signed(number: Int) -> Text {
  if number > 0 { "+{number}" } else if number < 0 { "−{-number}" } else { "0" }
}

// A goal difference has its sign, and any other figure is plain.
pub fn figure_text(stat: Stat, figure: Int) -> Text {
  if stat == :goal_difference { signed(figure) } else { "{figure}" }
}

// As in "a, b and c".
pub fn listed(items: [Text], joiner: Str = "and") -> Text {
  last = items.last() else return ""
  if items.size == 1 { last } else { "{items[..items.size - 1].join(", ")} {joiner} {last}" }
}

pub fn sentence(clause: Str) -> Text { "{clause[..1].upper_ascii()}{clause[1..]}." }

expect counted(0, "goal", "goals") == "no goals" and counted(1, "goal", "goals") == "one goal"
expect counted(11, "goal", "goals") == "11 goals"
expect listed(["a"]) == "a" and listed(["a", "b", "c"], joiner: "or") == "a, b or c"
expect [-2, 0, 3].map(signed) == ["−2", "0", "+3"]
