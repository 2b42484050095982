// Which space of the damaged table is picked, and what's being typed in it.
import ./game { game }
import ./ids { space_id }
import ./leaving { field_watcher }
import ./rules/columns { Column }
import ./rules/figures { Space }
import ./rules/schedule { Team }
import ./rules/work { Work }

pub helper pencil(game: game) {
  pub var picked: Space? = none

  // It's only written once it's finished, so that a 10 that's refused doesn't leave a 1.
  pub var draft = ""
  pub live is_typing = not @draft.is_empty()

  // Where the latest figure was refused.
  pub var refused: Space? = none

  live field = field_watcher(on.leave: finish())

  // Whether typing reaches the picked space.
  pub live has_focus = @field.has_focus

  // A press finishes the figure that's being typed before it acts. So these three buttons will have
  // that figure to act on, and mustn't be greyed, which would lose the press.
  pub live can_undo = @is_typing or game.can_undo
  pub live can_start_again = @is_typing or game.work != Work {}
  pub live can_rub_out = @is_typing or (@picked is some(space) and game.figure(space) is not none)

  // A player who has gone back to the grid is done with the refusal.
  task drop_refusal {
    restart on game.sheet

    @refused = none
  }

  // Full time removes every field, and one that has the focus isn't told that it has lost it.
  task leave_at_full_time {
    run while game.is_solved

    hear_blur()
  }

  // This shows the space's pad, and leaves the focus where it is. Leaving a space finishes its
  // figure, so a refusal has to outlast that one move.
  pub fn pick(space: Space) {
    if space == @picked { return }
    finish()
    if @refused != @picked { @refused = none }
    @picked = space
  }

  pub fn pick_and_focus(space: Space) {
    pick(space)
    Window.focus(space_id(space))
  }

  // The browser has given the focus to a space's field, so typing now reaches it.
  pub fn hear_focus(space: Space) {
    pick(space)
    @field.hear_focus()
  }

  pub fn hear_blur() { @field.hear_blur() }

  // It stops at the edge of the table.
  pub fn step(down: Int, across: Int) {
    from = @picked else return
    team = Team.of(from.team + down)
    column = Column.all.get(Int(from.column) + across)
    finish()
    if team is some(row) and row < game.team_count and column is some(next) {
      pick_and_focus(Space { team: row, column: next })
    }
  }

  pub fn set_draft(text: Str) {
    @draft = text
    @refused = none
  }

  pub fn finish() {
    space = @picked else return
    if not @is_typing { return }
    number = @draft.trim().replace("−", "-").to_int()
    @draft = ""
    if not (number is some(figure) and write_figure(space, figure)) { @refused = space }
  }

  // Returns false if the number is refused.
  fn write_figure(space: Space, number: Int) -> Bool {
    var next = copy game.work
    if game.is_solved or not next.figures.write(game.evidence, space, number) { return false }
    game.change_to(next)
    true
  }

  // These two are also done by buttons, from which the focus goes back to the space.
  pub fn write_number(number: Int) {
    space = @picked else return
    set_draft("{number}")
    finish()
    pick_and_focus(space)
  }

  pub fn rub_out() {
    space = @picked else return
    set_draft("")
    if game.can_write(space) { game.change_to(game.work.without_figure(space)) }
    pick_and_focus(space)
  }

  pub fn put_down() {
    finish()
    (@picked, @refused) = (none, none)
  }
}
