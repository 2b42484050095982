// Which space of the damaged table is picked, and what's being typed in it.
import browser
import ./game { game }
import ./rules/figures { Column, Space }
import ./rules/schedule { Team }

type Pointer = up | down | down_outside

pub helper pen(game: game) {
  pub var picked: Space? = none

  // It's only written once it's finished, so that a 10 that's refused doesn't leave a 1.
  pub var draft = ""

  // Where the latest figure was refused.
  pub var refused: Space? = none

  var pointer = Pointer.up

  // A player who has gone back to the grid is done with the refusal.
  task drop_refusal {
    restart on game.sheet

    @refused = none
  }

  // These are on the window, since a press can begin or end outside the page's own elements.
  task follow_presses {
    window.on_pointerdown(event => if event.button == 0 { @pointer = :down }, capture: true)
    window.on_pointerup(_ => end_press(), capture: true)
    window.on_pointercancel(_ => end_press(), capture: true)
    window.on_blur(_ => end_press())
  }

  // Leaving a space finishes its figure, so a refusal has to outlast that one move.
  pub fn pick(space: Space) {
    if space == @picked { return }
    finish()
    if @refused != @picked { @refused = none }
    @picked = space
  }

  pub fn go_to(space: Space) {
    pick(space)
    Window.focus("space-{space.team}-{space.column.name}")
  }

  // It stops at the edge of the table.
  pub fn step(down: Int, across: Int) {
    from = @picked else return
    team = Team.of(from.team + down)
    column = Column.all.get(Int(from.column) + across)
    finish()
    if team is some(row) and row < game.team_count and column is some(next) {
      go_to(Space { team: row, column: next })
    }
  }

  pub fn set_draft(text: Str) {
    @draft = text
    @refused = none
    @pointer = :up
  }

  // A press elsewhere only finishes the figure as it's let go. Any sooner, and a refusal or a clash
  // would move the page under the pointer, so that the click missed.
  pub fn leave() {
    if @pointer == :up { finish() } else { @pointer = :down_outside }
  }

  fn end_press() {
    if @pointer == :down_outside { finish() }
    @pointer = :up
  }

  pub fn finish() {
    space = @picked else return
    if @draft.is_empty() { return }
    number = @draft.trim().replace("−", "-").to_int()
    @draft = ""
    if not (number is some(figure) and game.write_figure(space, figure)) { @refused = space }
  }

  // These two are also done by buttons, from which the focus goes back to the space.
  pub fn write(number: Int) {
    space = @picked else return
    set_draft("{number}")
    finish()
    go_to(space)
  }

  pub fn rub_out() {
    space = @picked else return
    set_draft("")
    game.rub_out(space)
    go_to(space)
  }

  pub fn put_down() {
    finish()
    (@picked, @refused) = (none, none)
  }
}
