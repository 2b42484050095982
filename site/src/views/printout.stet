// What survives of the scorekeeper's table, and the figures that the player has pencilled in.
import fields
import extra/data_table
import ../game { game }
import ../ids { space_id }
import ../pencil { pencil }
import ../referee { referee }
import ../rules/columns { Column }
import ../rules/figures { Space }
import ../rules/schedule { Team, teams }
import ../rules/score { Outcome, max_goals }
import ../rules/ticks { Verdict }
import ../words/figures as words { clash_text, refusal, space_name }
import ../words/names { figure_text }
import ./crest { TeamLabel }
import ./pad { Pad }
import ./verdict { VerdictMark }

data Line { team: Team }

Line is fields.Fields

const table_columns = [data_table.column("team", "Team", sortable: false)]
  + Column.all.map(it => data_table.column(it.name, it.heading, sortable: false, has_data: false))

// Whose figure a space holds, and what a screen reader calls that.
table Kind  | title: Str {
  surviving | "Surviving figure"
  mine      | "Your figure"
  recovered | "True figure"
}

// The rows are in alphabetical order, since an order by points would be one more clue.
pub view Printout(game: game, pencil: pencil, referee: referee, ...section) {
  live lines = teams(game.team_count).map(team => Line { team })
  live table = data_table.table(@lines, line => "{line.team}", table_columns)

  <section class="printout" aria-labelledby="printout-title" ...>
    <h2 id="printout-title">"Final table"</h2>
    <data_table.Table table={@table} label="The damaged table" cards={false}>
      view cell(line, field) {
        if Column.from_name(field) is some(column) {
          <Entry
            game={game}
            pencil={pencil}
            referee={referee}
            space={Space { team: line.team, column }}
          />
        } else {
          <TeamLabel team={line.team}/>
        }
      }
    </data_table.Table>
    <div role="status">
      if pencil.refused is some(space) and game.can_write(space) {
        <p class="refusal">{refusal(space, game.team_count)}</p>
      }
    </div>
    if pencil.picked is some(space) { <Pad game={game} pencil={pencil} space={space}/> }
    // These come after the pad, so that one that appears doesn't move the buttons.
    <div role="status">
      for i, clash in game.clashes key i {
        <p class="clash">{clash_text(clash, game.team_count)}</p>
      }
    </div>
    <p class="small-print">
      "Win {Outcome.win.points}, draw {Outcome.draw.points}. Every pair met once. No team scored more than {max_goals} in a match."
    </p>
  </section>
}

view Entry(game: game, pencil: pencil, referee: referee, space: Space) {
  live is_surviving = space.surviving(game.evidence) is not none
  live is_typing = game.can_write(space) and pencil.picked == space and pencil.is_typing
  live figure = game.figure(space)
  live kind: Kind = if @is_surviving {
    :surviving
  } else if game.is_solved {
    :recovered
  } else {
    :mine
  }

  live verdict: Verdict = if @figure is some(total) and @kind != :recovered {
    game.verdict(space.fact(total))
  } else {
    :open
  }

  <span
    class="entry {@kind.name} {@verdict.name}"
    class.cited={@is_surviving and @figure is some(total) and referee.is_cited(space.fact(total))}
    class.faulted={referee.is_called_wrong(space)}
    class.picked={pencil.picked == space}
  >
    if @kind == :mine and space.column.is_printed { <OilStain space={space}/> }
    if @figure is some(total) and not @is_typing {
      <b>{figure_text(space.column.stat, total)}</b><VerdictMark verdict={@verdict}/>
    }
    <Control
      game={game}
      pencil={pencil}
      space={space}
      description={
        if @figure is some(total) {
          "{@kind.title}: {figure_text(space.column.stat, total)}"
        } else {
          "Empty"
        }
      }
    />
  </span>
}

// This lies over a space, to take its clicks and keys. Its field holds only what's being typed, so
// that typing starts a figure afresh. Tab stops at one space, and the arrows reach the rest.
view Control(game: game, pencil: pencil, space: Space, description: Str) {
  live is_tab_stop = space == (pencil.picked else Space { team: 0, column: :won })

  if game.can_write(space) {
    <input
      id={space_id(space)}
      class="control"
      inputmode="none"
      autocomplete="off"
      aria-label={space_name(space)}
      aria-description={description}
      tabindex={if @is_tab_stop { 0 } else { -1 }}
      value={if pencil.picked == space { pencil.draft } else { "" }}
      on.focus={pencil.hear_focus(space)}
      on.input={pencil.set_draft(value)}
      on.blur={pencil.hear_blur()}
    />
  } else {
    <button
      id={space_id(space)}
      class="plain control"
      aria-label={space_name(space)}
      aria-description={description}
      tabindex={if @is_tab_stop { 0 } else { -1 }}
      on.focus={pencil.pick(space)}
      on.click={pencil.pick_and_focus(space)}
    ></button>
  }
}

const stains: List<Text> = [
  "M-13-3c-2-7 6-9 10-7 4-4 13-3 13 3 6 1 7 9 1 11 0 7-8 8-12 5-5 4-13 1-11-5-4-1-4-5-1-7z",
  "M-12 5c-6-4-2-11 3-10 0-7 9-8 12-4 6-3 13 2 9 8 4 6-3 11-8 8-2 6-10 6-11 1-2 0-4-1-5-3z",
  "M-14-1c0-6 6-6 8-6 2-6 11-5 12 0 7-2 11 6 5 9 1 6-5 8-9 6-3 3-9 3-10-2-4 0-6-3-6-7z",
]

view OilStain(space: Space) {
  // A stain's shape goes by its place in the scorekeeper's own table, so that neighbors differ.
  place = Column.all[..Int(space.column)].count(it => it.is_printed)
  variety = space.team * 7 + place * 3

  <svg class="stain" viewBox="-20 -16 40 32" role="img" aria-label="erased">
    <g transform="rotate({variety * 47 % 50 - 25}) scale({1 - variety % 2 * 2} 1)">
      <path d={stains[variety % stains.size]}/>
      <circle cx="16" cy={variety % 5 * 4 - 10} r="1.8"/>
      <circle cx="-15" cy={11 - variety % 4 * 7} r="1.1"/>
    </g>
    <path class="sheen" d="M-7-2q2-4 6-3"/>
  </svg>
}
