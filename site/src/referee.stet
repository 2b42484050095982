// The hint that's on show, and its stages.
import ./editor { editor }
import ./game { game }
import ./rules/fact { Fact }
import ./rules/figures { Space }
import ./rules/hint { Hint }
import ./rules/next_hint { hint_for }
import ./rules/schedule { Pairing }
import ./rules/work { Work }
import ./rules/writing_in { written_in }

// A hint, and the work that it was given for.
pub data Advice { hint: Hint, work: Work, is_explained: Bool = false }

pub helper referee(game: game, editor: editor) {
  pub var advice: Advice? = none

  pub fn is_cited(clue: Fact) -> Bool {
    @advice?.hint is some(:step(step)) and step.premise.cites(clue)
  }

  pub fn is_hinted(pairing: Pairing) -> Bool { @advice?.hint.pairing() == pairing }

  pub fn is_called_wrong(space: Space) -> Bool { @advice?.hint == :wrong_figure(space) }

  // Moves on to the next stage of the hint, or asks for a new one.
  pub fn take_hint() {
    given = @advice else return ask_for_hint()
    point_at(given.hint)
    match given.hint {
      :mistake(pairing) => game.change_to(game.work.taken_back(pairing, game.puzzle.answer))
      :wrong_figure(space) => game.change_to(game.work.without_figure(space))
      :step(step) if given.is_explained =>
        game.change_to(written_in(game.work, game.evidence, step))
      :step(_) => @advice = Advice { ..given, is_explained: true }
    }
  }

  // This is the only way that a hint goes, and it's called after every save of the work. A hint
  // that has gone stays gone, even if Undo brings back the work that it was given for.
  pub fn drop_stale_hint() {
    given = @advice else return
    if game.is_solved or not given.hint.still_applies(given.work, game.work) { @advice = none }
  }

  fn ask_for_hint() {
    hint = hint_for(game.puzzle, game.work) else return
    @advice = Advice { hint, work: game.work }
    point_at(hint)
    game.count_hint()
  }

  // A mistake is in both of its match's cells, so the player keeps the side they were writing from.
  fn point_at(hint: Hint) {
    if hint == :mistake(editor.selected.flipped()) { return }
    if hint.pairing() is some(pairing) { editor.select(pairing) }
  }
}
