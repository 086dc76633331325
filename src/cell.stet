// The part of a column that holds one line of text.
import ./area { Area }
import ./target { Coordinate, Length }

// Nothing is drawn outside the cell's rectangle, which may lie partly or wholly off the target.
pub data Cell {
  left: Coordinate,
  top: Coordinate,
  width: Length,
  height: Length,
  baseline: Coordinate,    // How many of the cell's rows are above the baseline.
  indent: Coordinate = 0,  // How many stripes from the left edge the line starts.
  fade: Length = 24,       // How far from an edge a line starts to fade, if it overflows that edge.
}

pub fn extent(cell: Cell) -> Area {
  Area {
    left: cell.left,
    top: cell.top,
    right: cell.left + cell.width,
    bottom: cell.top + cell.height,
  }
}
