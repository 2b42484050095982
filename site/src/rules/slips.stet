// What each match went wrong from. A slip is a change that turns a right note into a wrong one.
import json { Json }
import ./note { Note }
import ./results { Results }
import ./schedule { Pairing, each_cell_has_a_fixture, fixtures, max_teams }
import ./sheet { Sheet }

// Each match that's wrong has the note from before its slip, and the rest are blank. That tells
// which are wrong, so the page mustn't show it.
pub type Slips { before: Sheet }

pub Slips is Json

pub fn Slips.blank() -> Slips { Slips { before: Sheet.blank() } }

pub fn Slips.at(self, pairing: Pairing) -> Note { @before.at(pairing) }

// Keeps up with a change of the grid from `was` to `now`.
pub fn Slips.follow(edit self, was: Sheet, now: Sheet, answer: Results) {
  claim every pairing: Pairing {
    @at(pairing)
      == if now.at(pairing).allows(answer.at(pairing)) {
        Note.blank()
      } else if was.at(pairing).allows(answer.at(pairing)) {
        was.at(pairing)
      } else {
        (old self).at(pairing)
      }
  }

  matches = fixtures(max_teams)
  proof each_cell_has_a_fixture(max_teams)
  for at, pairing in matches {
    invariant every it: Pairing {
      @at(it)
        == if not is_among(it, matches[..at]) {
          (old self).at(it)
        } else if now.at(it).allows(answer.at(it)) {
          Note.blank()
        } else if was.at(it).allows(answer.at(it)) {
          was.at(it)
        } else {
          (old self).at(it)
        }
    }

    if now.at(pairing).allows(answer.at(pairing)) {
      @before.set(pairing, Note.blank())
    } else if was.at(pairing).allows(answer.at(pairing)) {
      @before.set(pairing, was.at(pairing))
    }
  }
}

// A slip goes with its match. So when `Sheet.apply` has turned `was` into `now`, this takes from
// `changed` the slips of just those matches that it wrote in.
pub fn Slips.apply(edit self, was: Sheet, now: Sheet, changed: Slips) {
  claim every pairing: Pairing {
    @at(pairing)
      == if now.at(pairing) == was.at(pairing) {
        (old self).at(pairing)
      } else {
        changed.at(pairing)
      }
  }

  matches = fixtures(max_teams)
  proof each_cell_has_a_fixture(max_teams)
  for at, pairing in matches {
    invariant every it: Pairing {
      @at(it)
        == if is_among(it, matches[..at]) and now.at(it) != was.at(it) {
          changed.at(it)
        } else {
          (old self).at(it)
        }
    }

    if now.at(pairing) != was.at(pairing) { @before.set(pairing, changed.at(pairing)) }
  }
}

spec fn is_among(pairing: Pairing, matches: [Pairing]) -> Bool {
  matches.has(pairing) or matches.has(pairing.flipped())
}
