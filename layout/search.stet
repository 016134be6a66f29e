// Finds the first stop on the spiral at which a shape lands on free cells.
//
// Trying one stop at a time would take millions of tries for each late item. So the stops are
// grouped in tiles of 64 by 16, with a bit for each, and the tiles are visited from the center
// outward. Asking where one cell of the shape would land rules out stops all over a tile at once,
// and in a crowded tile a few such probes rule out all of them.

import ./mask { Block, Bounds, Cell, Mask, block_rows, word_bits }
import ./spiral { Heading, Spiral, Stop }

// Enough to leave few stops that don't fit. Each stop that's left is tested in full.
const probe_count = 64

type Tile { x: Int, y: Int, least_radius: Int }

// One silhouette's spiral, and its tiles with the innermost first.
internal type Route { spiral: Spiral, bounds: Bounds, tiles: List<Tile> }

// Returns none if the silhouette has no cells.
internal fn Route.of(silhouette: Mask) -> Route? {
  bounds = try silhouette.bounds()
  spiral = Spiral.new(silhouette, bounds)
  var tiles = List<Tile>()
  for y in bounds.y..bounds.y + bounds.height by block_rows {
    for x in bounds.x..bounds.x + bounds.width by word_bits {
      area = Bounds { x, y, width: word_bits, height: block_rows }
      tiles.push(Tile { x, y, least_radius: spiral.least_radius(area) })
    }
  }

  tiles.sort_by_int(tile => tile.least_radius)
  Route { spiral, bounds, tiles }
}

// Returns where the shape's top left corner goes, or none if it fits nowhere or has no cells. It's
// the middle of the shape's occupied cells that follows the spiral, so blank margins don't matter.
internal simd fn Route.first_fit(self, free: Mask, shape: Mask, heading: Heading) -> Cell? {
  claim if result is some(corner) { free.contains(shape, corner.x, corner.y) }

  ink = try shape.bounds()
  if ink.width > @bounds.width or ink.height > @bounds.height { return none }
  middle = Cell { x: ink.x + ink.width / 2, y: ink.y + ink.height / 2 }
  probes = shape.scattered_cells(probe_count)

  var best: Stop? = none
  for tile in @tiles {
    if best is some(stop) and stop.progress < tile.least_radius { break }

    // Bit x of row y stands for the shape with its corner at (left + x, top + y).
    (left, top) = (tile.x - middle.x, tile.y - middle.y)
    var open: Block = [u64.max_value(); block_rows]
    if not probes.all(cell => free.intersect_block(edit open, left + cell.x, top + cell.y)) {
      continue
    }

    for row in 0..block_rows {
      // A tile on the cloud's rim is mostly open, but little of it is near enough to beat the best.
      if open[row] != 0 and best is some(stop) {
        (first, last) = @spiral.span_within(tile.y + row, stop.progress)
        open[row] &= bits_below(last + 1 - tile.x) & ~bits_below(first - tile.x)
      }

      while open[row] != 0 {
        column = open[row].trailing_zeros()
        open[row] &= open[row] - 1
        stop = @spiral.stop_at(tile.x + column, tile.y + row, heading)
        if best is some(earlier) and earlier < stop { continue }

        match free.stray_cell(shape, left + column, top + row) {
          // What blocks this stop is likely to block its neighbors too.
          some(cell) => _ = free.intersect_block(edit open, left + cell.x, top + cell.y)
          none => best = stop
        }
      }
    }
  }

  stop = try best
  Cell { x: stop.x - middle.x, y: stop.y - middle.y }
}

inline fn bits_below(end: Int) -> u64 {
  if end <= 0 { 0 } else if end >= word_bits { u64.max_value() } else { (u64(1) << end) - 1 }
}
