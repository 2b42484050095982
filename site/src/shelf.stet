// Which puzzle is open in each league, so that a player comes back to where they left off.
import json { Json }
import storage
import url
import ./rules/league { League }

pub const last_number = 999_999

pub type PuzzleNumber = Int where 1 <= it <= last_number

pub data PuzzleId { league: League, number: PuzzleNumber }

// There's at most one for each league, and the latest comes first.
data Bookmarks { puzzles: List<PuzzleId> = [] }

PuzzleId is Json
Bookmarks is Json

live bookmarks = storage.slot("robot-league.bookmarks", Bookmarks {})

pub fn latest_league() -> League { @bookmarks.value.puzzles.first()?.league else :county }

pub fn latest_in(league: League) -> PuzzleId {
  @bookmarks.value.puzzles.first_where(id => id.league == league)
    else PuzzleId { league, number: 1 }
}

pub fn bookmark(id: PuzzleId) {
  @bookmarks.change(it => it.puzzles = [id] + it.puzzles.filter(other => other.league != id.league))
}

pub fn PuzzleId.address(self) -> Href { "/?league={@league.name}&number={@number}" }

// What an address asks for. It may leave out either part.
pub data Request { league: League? = none, number: PuzzleNumber? = none }

// Returns none if the address gives a league or a number that there isn't. If it gives two that
// there are, the first counts.
pub fn request_in(address: Str) -> Request? {
  (before_fragment, _) = address.cut('#')
  (_, query) = before_fragment.cut('?')
  var request = Request {}
  for param in reverse url.parse_query(query else "") {
    match param.name {
      "league" => request.league = try League.from_name(param.value)
      "number" => request.number = try PuzzleNumber.of(try param.value.to_int())
      else => {}
    }
  }

  request
}

// The puzzle that many further on in the same league, if there is one.
pub fn PuzzleId.plus(self, steps: Int) -> PuzzleId? {
  PuzzleId { league: @league, number: try PuzzleNumber.of(@number + steps) }
}
