// The ids by which the focus is sent to a cell of the grid or a space of the damaged table.
import ./rules/figures { Space }
import ./rules/schedule { Pairing }

pub fn cell_id(pairing: Pairing) -> HtmlName { "match-{pairing.team}-{pairing.rival}" }

pub fn space_id(space: Space) -> HtmlName { "space-{space.team}-{space.column.name}" }
