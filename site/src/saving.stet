// Keeps a puzzle's work in the browser, where every tab with that puzzle shares it.
import format { Flat }
import json { Json }
import storage
import ./rules/work { Work }
import ./shelf { PuzzleId }

// The work's fields are saved beside `hints_taken`, where earlier releases have them.
data Progress { work: Flat<Work> = Flat(Work {}), hints_taken: Size = 0 }

Progress is Json

// `on.change` runs after every save of the work, by any tab. Before that, `on.outside_write` runs
// if another tab has changed the grid or a figure.
pub helper saved_work(id: PuzzleId, on.outside_write, on.change) {
  live slot = storage.slot(
    "robot-league.{id.league.name}.{id.number}",
    Progress {},
    on.outside_change: catch_up(),
  )

  pub live work = @slot.value.work.value
  pub live hints_taken = @slot.value.hints_taken

  // The work as of the latest save that this tab knows of, to tell what the next one changed.
  var last_seen = @work

  // A tab that was frozen hasn't heard what others saved meanwhile, so it can't just save `next`.
  pub fn merge_and_save(next: Work) {
    seen = copy @work
    @slot.change(it => it.work.value.apply(seen, next))
    report_change()
  }

  pub fn count_hint() { @slot.change(it => it.hints_taken += 1) }

  fn catch_up() {
    if @work.sheet != @last_seen.sheet or @work.figures != @last_seen.figures { on.outside_write() }
    report_change()
  }

  fn report_change() {
    @last_seen = @work
    on.change()
  }
}
