// What each match went wrong from. A slip is a change that turns a right note into a wrong one.
import json { Json }
import ./note { Note }
import ./results { Results }
import ./schedule { Pairing, fixtures, max_teams }
import ./sheet { Sheet }

// Each match that's wrong has the note from before its slip, and the rest are blank. That tells
// which are wrong, so the page mustn't show it.
pub type Slips { before: Sheet }

pub Slips is Json

pub fn Slips.blank() -> Slips { Slips { before: Sheet.blank() } }

pub fn Slips.at(self, pairing: Pairing) -> Note { @before.at(pairing) }

// Keeps up with a change of the grid from `was` to `now`.
pub fn Slips.follow(edit self, was: Sheet, now: Sheet, answer: Results) {
  claim every pairing: Pairing {
    @at(pairing)
      == if now.at(pairing).allows(answer.at(pairing)) {
        Note.blank()
      } else if was.at(pairing).allows(answer.at(pairing)) {
        was.at(pairing)
      } else {
        (old self).at(pairing)
      }
  }

  for pairing in fixtures(max_teams) {
    if now.at(pairing).allows(answer.at(pairing)) {
      @before.set(pairing, Note.blank())
    } else if was.at(pairing).allows(answer.at(pairing)) {
      @before.set(pairing, was.at(pairing))
    }
  }
}

// A slip goes with its match. So when `Sheet.apply` has turned `was` into `now`, this takes from
// `changed` the slips of just those matches that it wrote in.
pub fn Slips.apply(edit self, was: Sheet, now: Sheet, changed: Slips) {
  claim every pairing: Pairing {
    @at(pairing)
      == if now.at(pairing) == was.at(pairing) { (old self).at(pairing) } else { changed.at(pairing) }
  }

  for pairing in fixtures(max_teams) {
    if now.at(pairing) != was.at(pairing) { @before.set(pairing, changed.at(pairing)) }
  }
}
