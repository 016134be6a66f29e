// The plain version of the search, which tries every position, one cell at a time.
import ./mask { Mask }
import ./samples { cells_of }

// Lists every place for the shape's top left corner that puts all of its cells on free ones.
pub fn every_fit(free: Mask, shape: Mask) -> List<(Int, Int)> {
  cells = cells_of(shape)
  (first_x, first_y) = cells.first() else return []
  cells_of(free, -first_x, -first_y)
    .filter(((left, top)) => cells.all(((x, y)) => free.has(left + x, top + y)))
}

// Returns the corner of the fit whose middle is nearest to (x, y), then highest, then leftmost.
pub fn nearest_of_every_fit(free: Mask, shape: Mask, x: Int, y: Int) -> (Int, Int)? {
  (middle_x, middle_y) = try middle_of(cells_of(shape))
  every_fit(free, shape).min_by(((left, top)) => {
    ((left + middle_x - x).pow(2) + (top + middle_y - y).pow(2), top, left)
  })
}

pub fn middle_of(cells: [(Int, Int)]) -> (Int, Int)? {
  (xs, ys) = (cells.map(cell => cell.0), cells.map(cell => cell.1))
  (left, right, top, bottom) = (try xs.min(), try xs.max(), try ys.min(), try ys.max())
  (left + (right - left + 1) / 2, top + (bottom - top + 1) / 2)
}
