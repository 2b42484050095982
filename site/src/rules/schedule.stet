// Who plays whom.

part proofs/schedule

pub const max_teams = 6
pub const max_matches = 15

pub type TeamCount = Int where 3 <= it <= max_teams
pub type Team = Int where 0 <= it < max_teams
pub type Slot = Int where 0 <= it < max_matches

// One of the two views of a match: the cell in `team`'s row and `rival`'s column of the grid.
pub data Pairing { team: Team, rival: Team } where team != rival

const all_teams: [Team; max_teams] = [0, 1, 2, 3, 4, 5]

pub fn teams(count: TeamCount) -> [Team] {
  claim result.size == count and every i, team in result { team == i }

  all_teams[..count]
}

pub fn Pairing.flipped(self) -> Pairing { Pairing { team: @rival, rival: @team } }

// Whether a league of this size has both teams.
pub spec fn Pairing.is_in(self, count: TeamCount) -> Bool { @team < count and @rival < count }

// A match is stored once, as the earlier of its two teams sees it.
pub fn Pairing.is_stored_view(self) -> Bool { @team < @rival }

// Where the match is stored. Its two views share a slot, and no other match has that one.
pub fn Pairing.slot(self) -> Slot {
  later = max(@team, @rival)
  later * (later - 1) / 2 + min(@team, @rival)
}

pub proof fn one_slot_for_each_match(a: Pairing, b: Pairing) {
  claim (a.slot() == b.slot()) == (a == b or a == b.flipped())
}

// No match is listed twice, from either side.
pub spec fn are_distinct(matches: [Pairing]) -> Bool {
  every later in 0..matches.size {
    every earlier in 0..later { matches[earlier].slot() != matches[later].slot() }
  }
}

// Returns none if the two are the same team.
pub fn meeting(team: Team, rival: Team) -> Pairing? {
  if team == rival { none } else { Pairing { team, rival } }
}

// A team's matches, as it sees them.
pub fn matches_of(team: Team, count: TeamCount) -> List<Pairing> {
  claim result == teams(count).filter_map(rival => meeting(team, rival))
  claim if team < count { result.size == count - 1 }
  claim are_distinct(result)
  claim every pairing: Pairing {
    result.count(it => it == pairing)
      == if pairing.team == team and pairing.rival < count { 1 } else { 0 }
  }

  teams(count).filter_map(rival => meeting(team, rival))
}

// All the matches of a league, in which every pair of teams meets once.
pub fn fixtures(count: TeamCount) -> List<Pairing> {
  claim every pairing: Pairing {
    result.count(it => it == pairing) == if pairing.team < pairing.rival < count { 1 } else { 0 }
  }

  claim are_distinct(result)

  var pairings = List<Pairing>()
  for team in teams(count) {
    for rival in team + 1..count { pairings.push(Pairing { team, rival }) }
  }

  pairings
}

expect fixtures(3).map(it => (it.team, it.rival)) == [(0, 1), (0, 2), (1, 2)]
expect fixtures(6).size == max_matches
expect matches_of(1, 4).map(it => it.rival) == [0, 2, 3]
