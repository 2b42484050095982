// What goes with the space that's picked in the damaged table.
import icons { Icon }
import ../game { game }
import ../pencil { pencil }
import ../rules/figures { Space }
import ../words/figures as words { range_text, space_name, whats_left }
import ../words/names { figure_text }

pub view Pad(game: game, pencil: pencil, space: Space) {
  live figure = game.figure(space)

  <div class="pad light" role="group" aria-labelledby="pad-title" tabindex="-1">
    <header>
      <h3 id="pad-title">{space_name(space)}</h3>
      if game.can_write(space) {
        <button class="ghost small" disabled={not pencil.can_rub_out} on.click={pencil.rub_out()}>
          <Icon name={icons.eraser}/>"Rub out"
        </button>
      }
      <button
        class="ghost small icon"
        aria-label="Put the pencil down"
        on.click={pencil.put_down()}
      >
        <Icon name={icons.x}/>
      </button>
    </header>
    if game.can_write(space) {
      <Numbers game={game} pencil={pencil} space={space}/>
    }
    <p class="left" role="status">
      if @figure is none {
        <Prompt range={range_text(space.column, game.team_count)} can_type={pencil.has_focus}/>
      } else if @figure is some(total) and game.so_far(space) is some(found) {
        {whats_left(total, found)}
      }
    </p>
    if not game.can_write(space) { <p class="fixed">"This figure can't be changed."</p> }
  </div>
}

view Prompt(range: Str, can_type: Bool) {
  longer = "Type or pick {range}."

  <span class="prompt" data-longer={longer}>
    <span>
      if can_type { "{longer}" } else { "Pick {range}." }
    </span>
  </span>
}

// These are for a mouse or a finger. Tab skips them, since a keyboard can type any of them.
view Numbers(game: game, pencil: pencil, space: Space) {
  live range = space.column.range(game.team_count)

  <div class="numbers">
    for number in @range.low..=@range.high {
      <button
        tabindex="-1"
        aria-label="Write {figure_text(space.column.stat, number)}"
        aria-pressed={game.figure(space) == number}
        on.click={pencil.write_number(number)}
      >
        {figure_text(space.column.stat, number)}
      </button>
    }
  </div>
}
