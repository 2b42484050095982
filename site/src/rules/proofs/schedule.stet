// A lemma on the cells of the grid.
part of schedule

pub proof fn each_cell_has_a_fixture(count: TeamCount) {
  claim every pairing: Pairing {
    pairing.is_in(count) == (fixtures(count).has(pairing) or fixtures(count).has(pairing.flipped()))
  }
}
