// The plain version of the search, which tries every position, one cell at a time.
import ./mask { Mask }
import ./samples { cells_of }

// Lists every place for the shape's top left corner that puts all of its cells on free ones.
pub fn every_fit(free: Mask, shape: Mask) -> List<(Int, Int)> {
  cells = cells_of(shape)
  (first_x, first_y) = cells.first() else return []
  cells_of(free, -first_x, -first_y)
    .filter(((left, top)) => cells.all(((x, y)) => free.has(left + x, top + y)))
}
