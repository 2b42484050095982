// Which space of the damaged table is picked, and what's being typed in it.
import browser
import ./game { game }
import ./rules/columns { Column }
import ./rules/figures { Space }
import ./rules/schedule { Team }

const right_button = 2

pub helper pencil(game: game) {
  pub var picked: Space? = none

  // It's only written once it's finished, so that a 10 that's refused doesn't leave a 1.
  pub var draft = ""
  pub live is_typing = not @draft.is_empty()

  // Where the latest figure was refused.
  pub var refused: Space? = none

  // Whether typing reaches the picked space.
  pub var has_focus = false

  // Whether a press has begun, and the browser has yet to settle what it lands on.
  var is_pressing = false

  // A player who has gone back to the grid is done with the refusal.
  task drop_refusal {
    restart on game.sheet

    @refused = none
  }

  // Full time removes every field, and one that has the focus isn't told that it has lost it.
  task leave_at_full_time {
    run while game.is_solved

    leave()
  }

  // These are on the window, since a press can begin or end outside the page's own elements, and
  // they capture, so that the figure is finished before the press acts.
  task follow_presses {
    window.on_pointerdown(_ => begin_press(), capture: true)
    window.on_pointerup(event => let_go(event.button), capture: true)
    window.on_pointercancel(_ => end_press(), capture: true)
    window.on_contextmenu(_ => end_press(), capture: true)

    // A tap only moves the focus once the finger is up, when it's replayed as a mouse's press.
    window.on_mousedown(_ => begin_press(), capture: true)
    window.on_mouseup(event => let_go(event.button), capture: true)

    // A release can go unheard, but the player has moved on by either of these.
    window.on_blur(_ => end_press())
    window.on_keydown(_ => if @has_focus { end_press() }, capture: true)
  }

  // Leaving a space finishes its figure, so a refusal has to outlast that one move.
  pub fn pick(space: Space) {
    if space == @picked { return }
    finish()
    if @refused != @picked { @refused = none }
    @picked = space
  }

  pub fn go_to(space: Space) {
    pick(space)
    Window.focus("space-{space.team}-{space.column.name}")
  }

  // It stops at the edge of the table.
  pub fn step(down: Int, across: Int) {
    from = @picked else return
    team = Team.of(from.team + down)
    column = Column.all.get(Int(from.column) + across)
    finish()
    if team is some(row) and row < game.team_count and column is some(next) {
      go_to(Space { team: row, column: next })
    }
  }

  pub fn set_draft(text: Str) {
    @draft = text
    @refused = none
  }

  pub fn enter(space: Space) {
    pick(space)
    @has_focus = true
  }

  // A press elsewhere only finishes the figure once it has landed. Any sooner, and a refusal or a
  // clash would move the page under the pointer, so that the press missed.
  pub fn leave() {
    @has_focus = false
    if not @is_pressing { finish() }
  }

  fn begin_press() {
    let_go.stop()
    @is_pressing = true
  }

  // On Windows, a right click only lands just after its button is up.
  action let_go(button: Int) {
    restart if running

    if button == right_button { await sleep(0ms) }
    end_press()
  }

  fn end_press() {
    @is_pressing = false
    if not @has_focus { finish() }
  }

  pub fn finish() {
    space = @picked else return
    if not @is_typing { return }
    number = @draft.trim().replace("−", "-").to_int()
    @draft = ""
    if not (number is some(figure) and game.write_figure(space, figure)) { @refused = space }
  }

  // These two are also done by buttons, from which the focus goes back to the space.
  pub fn write(number: Int) {
    space = @picked else return
    set_draft("{number}")
    finish()
    go_to(space)
  }

  pub fn rub_out() {
    space = @picked else return
    set_draft("")
    game.rub_out(space)
    go_to(space)
  }

  pub fn put_down() {
    finish()
    (@picked, @refused) = (none, none)
  }
}
