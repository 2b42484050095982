// The figures that a player pencils into the damaged table. They're kept apart from the evidence
// and the grid, so nothing that's worked out from those can depend on them.
import json { Json }
import ./columns { Column }
import ./evidence { Evidence }
import ./fact { Fact, total_of }
import ./puzzle { Puzzle }
import ./results { Results }
import ./schedule { Team, TeamCount, max_teams, teams }

// A place for one figure in the table.
pub data Space { team: Team, column: Column }

// They're in reading order.
pub fn spaces(count: TeamCount) -> List<Space> {
  claim every space: Space { result.has(space) == (space.team < count) }
  claim every later in 0..result.size {
    every earlier in 0..later { result[earlier].is_before(result[later]) }
  }

  teams(count).flat_map(team => Column.all.map(column => Space { team, column }))
}

pub spec fn Space.is_before(self, other: Space) -> Bool {
  @team < other.team or (@team == other.team and Int(@column) < Int(other.column))
}

fn Space.position(self) -> Int { @team * Column.all.size + Int(@column) }

// What this figure in the space says.
pub fn Space.fact(self, total: Int) -> Fact {
  Fact { scope: :team(@team), stat: @column.stat, total }
}

pub fn Space.surviving(self, evidence: Evidence) -> Int? { evidence.entry(@team, @column.stat) }

pub fn Space.true_figure(self, results: Results, count: TeamCount) -> Int {
  total_of(results, count, :team(@team), @column.stat)
}

// No column of any league goes further.
type Figure = Int where -25 <= it <= 25

// There's a place for each space, in reading order. A small league leaves some unused.
pub type Figures { written: [Figure?; max_teams * Column.all.size] }

pub Figures is Json

pub fn Figures.blank() -> Figures {
  claim every space: Space { result.at(space) is none }

  Figures { written: [none; max_teams * Column.all.size] }
}

pub fn Figures.at(self, space: Space) -> Int? { Int(try @written[space.position()]) }

// The figure that the table has here: the one that survives, or else the player's.
pub fn Figures.shown(self, evidence: Evidence, space: Space) -> Int? {
  space.surviving(evidence) else @at(space)
}

// Returns false if the number is refused.
pub fn Figures.write(edit self, evidence: Evidence, space: Space, number: Int) -> Bool {
  claim result
    == (space.surviving(evidence) is none and space.column.allows(evidence.team_count, number))
  claim every other: Space {
    @at(other) == if result and other == space { some(number) } else { (old self).at(other) }
  }

  if space.surviving(evidence) is not none { return false }
  if not space.column.allows(evidence.team_count, number) { return false }
  @written[space.position()] = Figure(number)
  true
}

pub fn Figures.rub_out(edit self, space: Space) {
  claim @at(space) is none
  claim every other: Space { other == space or @at(other) == (old self).at(other) }

  @written[space.position()] = none
}

// As `Sheet.apply` does for matches, this leaves alone a figure that has changed since `seen`.
pub fn Figures.apply(edit self, seen: Figures, changed: Figures) {
  claim every space: Space {
    @at(space)
      == if (old self).at(space) == seen.at(space) {
        changed.at(space)
      } else {
        (old self).at(space)
      }
  }

  for at in 0..@written.size {
    if @written[at] == seen.written[at] { @written[at] = changed.written[at] }
  }
}

// The player has written a figure in a space of theirs, and these results don't give it.
pub spec fn Figures.is_wrong(self, evidence: Evidence, results: Results, space: Space) -> Bool {
  space.team < evidence.team_count
    and space.surviving(evidence) is none
    and @at(space) is some(figure)
    and figure != total_of(results, evidence.team_count, :team(space.team), space.column.stat)
}

pub spec fn Figures.are_true(self, evidence: Evidence, results: Results) -> Bool {
  every space: Space { not @is_wrong(evidence, results, space) }
}

// The first of the player's figures, in reading order, that isn't the true one.
pub fn Figures.first_wrong(self, puzzle: Puzzle) -> Space? {
  claim if result is some(space) {
    @is_wrong(puzzle.evidence, puzzle.answer, space) and every other: Space {
      not (other.is_before(space) and @is_wrong(puzzle.evidence, puzzle.answer, other))
    }
  } else {
    @are_true(puzzle.evidence, puzzle.answer)
  }

  count = puzzle.evidence.team_count
  spaces(count).first_where(space => {
    @shown(puzzle.evidence, space) is some(figure)
      and figure != space.true_figure(puzzle.answer, count)
  })
}

// However the matches went, a column's range has room for the true figure.
pub proof fn true_figures_are_in_range(results: Results, count: TeamCount, space: Space) {
  require space.team < count

  claim space.column.allows(count, space.true_figure(results, count))
}
