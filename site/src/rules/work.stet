// All that a player has written, which is what one Undo goes back to.
import ./figures { Figures }
import ./sheet { Sheet }

pub data Work { sheet: Sheet = Sheet.blank(), figures: Figures = Figures.blank() }
