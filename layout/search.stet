// Finds where a shape lands on free cells: the first stop on the spiral, or the nearest to a home.
//
// Trying one stop at a time would take millions of tries for each late item. So the stops are
// grouped in tiles of 64 by 16, with a bit for each, and the tiles are visited from the center
// or the home outward. Asking where one cell of the shape would land rules out stops all over a
// tile at once, and in a crowded tile a few such probes rule out all of them.

part lemmas/search

import ./mask { Block, Bounds, Cell, Mask, block_rows, word_bits }
import ./spiral { Heading, Spiral, Stop }

// Enough to leave few stops that don't fit. Each stop that's left is tested in full.
const probe_count = 64

type Tile { x: Int, y: Int, least_radius: Int }

// One silhouette's spiral, and its tiles with the innermost first.
internal type Route { spiral: Spiral, internal readonly bounds: Bounds, tiles: List<Tile> }
  claim every x: Int {
    every y: Int {
      if @bounds.has(x, y) { is_tiled(x, y, @tiles) }
    }
  }

// Returns none if the silhouette has no cells.
internal fn Route.of(silhouette: Mask) -> Route? {
  claim (result is none) == silhouette.is_blank()
  claim if result is some(route) { silhouette.is_within(route.bounds) }

  bounds = try silhouette.bounds()
  spiral = Spiral.new(silhouette, bounds)
  var tiles = List<Tile>()
  for y in bounds.y..bounds.y + bounds.height by block_rows {
    for x in bounds.x..bounds.x + bounds.width by word_bits {
      invariant every column: Int {
        every row: Int {
          if bounds.has(column, row) and (row < y or (row < y + block_rows and column < x)) {
            is_tiled(column, row, tiles)
          }
        }
      }

      area = Bounds { x, y, width: word_bits, height: block_rows }
      tiles.push(Tile { x, y, least_radius: spiral.least_radius(area) })
    }
  }

  tiles.sort_by_int(tile => tile.least_radius)
  Route { spiral, bounds, tiles }
}

// Returns where the shape's top left corner goes, or none if it fits nowhere or has no cells. It's
// the middle of the shape's occupied cells that follows the spiral, so blank margins don't matter.
internal simd fn Route.first_fit(self, free: Mask, shape: Mask, heading: Heading) -> Cell? {
  proved require free.is_within(@bounds)
  claim if result is some(corner) { free.contains(shape, corner.x, corner.y) }
  claim (result is not none) == free.has_room_for(shape)

  ink = try shape.bounds()

  // Wherever the shape fits, the rectangle around its cells is inside the silhouette's.
  prove every left: Int {
    every top: Int {
      if free.contains(shape, left, top) {
        @bounds.has(left + ink.x, top + ink.y)
          and @bounds.has(left + ink.x + ink.width - 1, top + ink.y + ink.height - 1)
      }
    }
  }

  if ink.width > @bounds.width or ink.height > @bounds.height { return none }
  middle = ink.middle()
  probes = shape.scattered_cells(probe_count)

  var best: Stop? = none
  for done, tile in @tiles {
    invariant if best is none {
      every earlier in @tiles[..done] {
        has_no_fit(free, shape, earlier.x - middle.x, earlier.y - middle.y)
      }
    }

    if best is some(stop) and stop.progress < tile.least_radius { break }

    // Bit x of row y stands for the shape with its corner at (left + x, top + y).
    (left, top) = (tile.x - middle.x, tile.y - middle.y)
    var open: Block = [u64.max_value(); block_rows]
    if not probe(edit open, free, proof_only(shape), probes, left, top) {
      prove has_no_fit(free, shape, left, top)
      continue
    }

    for row in 0..block_rows {
      // A tile on the cloud's rim is mostly open, but little of it is near enough to beat the best.
      if open[row] != 0 and best is some(stop) {
        (first, last) = @spiral.span_within(tile.y + row, stop.progress)
        open[row] &= bits_below(last + 1 - tile.x) & ~bits_below(first - tile.x)
      }

      while open[row] != 0 {
        invariant if best is none { keeps_fits(open, free, shape, left, top) }
        invariant if best is none {
          every earlier in 0..row { open[earlier] == 0 }
        }

        decreases open[row]

        column = take_lowest_bit(edit open[row])
        stop = @spiral.stop_at(tile.x + column, tile.y + row, heading)
        if best is some(earlier) and earlier < stop { continue }

        if try_stop(edit open, free, shape, left, top, column, row) { best = stop }
      }
    }

    prove if best is none { has_no_fit(free, shape, left, top) }
  }

  // The middle of any fit is in the silhouette's bounds, and so in one of the tiles.
  prove every left: Int {
    every top: Int {
      if free.contains(shape, left, top) { is_tiled(left + middle.x, top + middle.y, @tiles) }
    }
  }

  stop = try best
  Cell { x: stop.x - middle.x, y: stop.y - middle.y }
}

// Returns where the shape's top left corner goes for its middle to be on `cell`, or none if it
// doesn't fit there or has no cells.
internal fn exact_fit(free: Mask, shape: Mask, cell: Cell) -> Cell? {
  spec left = cell.x - shape.middle_x()
  spec top = cell.y - shape.middle_y()
  claim (result is not none) == (not shape.is_blank() and free.contains(shape, left, top))
  claim if result is some(corner) { corner.x == left and corner.y == top }

  middle = (try shape.bounds()).middle()
  corner = Cell { x: cell.x - middle.x, y: cell.y - middle.y }
  if free.stray_cell(shape, corner.x, corner.y) is none { corner } else { none }
}

// A place for a shape. Of two spots, the lesser is nearer, or else higher, or else further left.
data Spot { squared_distance: i128, y: Int, x: Int }

Spot is Ordered

fn Spot.new(x: Int, y: Int, goal: Cell) -> Spot {
  claim result.x == x and result.y == y
  claim result.squared_distance == squared_distance(x - goal.x, y - goal.y)

  Spot { squared_distance: squared_length(x - goal.x, y - goal.y), y, x }
}

inline fn squared_length(across: Int, down: Int) -> i128 {
  claim result == squared_distance(across, down)

  i128(across) * across + i128(down) * down
}

// Returns where the shape's top left corner goes for its middle to be as near to `home` as it can,
// or none if it fits nowhere or has no cells.
internal simd fn Route.nearest_fit(self, free: Mask, shape: Mask, home: Cell) -> Cell? {
  proved require free.is_within(@bounds)
  spec goal_x = home.x - shape.middle_x()
  spec goal_y = home.y - shape.middle_y()
  claim if result is some(corner) { free.contains(shape, corner.x, corner.y) }
  claim (result is not none) == free.has_room_for(shape)
  claim if free.contains(shape, goal_x, goal_y) and result is some(corner) {
    corner.x == goal_x and corner.y == goal_y
  }

  claim if result is some(corner) {
    every x: Int {
      every y: Int {
        if free.contains(shape, x, y) { not is_nearer(x, y, corner.x, corner.y, goal_x, goal_y) }
      }
    }
  }

  // In an update, many items still fit where they were.
  if exact_fit(free, shape, home) is some(corner) {
    prove every x: Int {
      every y: Int { not is_nearer(x, y, goal_x, goal_y, goal_x, goal_y) }
    } by {
      goal_is_nearest(x, y, goal_x, goal_y)
    }

    return corner
  }

  ink = try shape.bounds()
  goal = Cell { x: home.x - ink.middle().x, y: home.y - ink.middle().y }

  // These tiles have each corner that keeps the shape's cells inside the silhouette's bounds.
  lefts = spans_near(goal.x, @bounds.x - ink.x, @bounds.width - ink.width + 1, word_bits)
  tops = spans_near(goal.y, @bounds.y - ink.y, @bounds.height - ink.height + 1, block_rows)
  probes = shape.scattered_cells(probe_count)

  var best: Spot? = none
  for tops_done, top in tops {
    invariant is_true_fit(best, free, shape, goal)
    invariant every earlier in tops[..tops_done] {
      every left in lefts {
        beats_tile(best, free, shape, left.start, earlier.start, goal)
      }
    }

    for lefts_done, left in lefts {
      invariant every earlier in tops[..tops_done] {
        every other in lefts {
          beats_tile(best, free, shape, other.start, earlier.start, goal)
        }
      }

      invariant every earlier in lefts[..lefts_done] {
        beats_tile(best, free, shape, earlier.start, top.start, goal)
      }

      least = squared_length(left.gap, top.gap)
      if best is some(spot) and spot.squared_distance < least {
        prove every other in lefts[lefts_done..] {
          beats_tile(best, free, shape, other.start, top.start, goal)
        } by {
          too_far(spot, free, shape, other, top, left.gap, goal)
        }

        break
      }

      search_tile(edit best, free, shape, probes, left.start, top.start, goal)
    }
  }

  // Wherever the shape fits, the rectangle around its cells is inside the silhouette's.
  prove every x: Int {
    every y: Int {
      if free.contains(shape, x, y) {
        @bounds.has(x + ink.x, y + ink.y)
          and @bounds.has(x + ink.x + ink.width - 1, y + ink.y + ink.height - 1)
      }
    }
  }

  // So each fit is in a tile that was searched, or that was too far away to matter.
  prove every x: Int {
    every y: Int {
      if free.contains(shape, x, y) { beats(best, x, y, goal) }
    }
  }

  spot = try best
  Cell { x: spot.x, y: spot.y }
}

// A tile's columns or its rows, and how far the nearest of them is from the goal.
data Span { start: Int, gap: Int }

// Covers the `count` numbers from `first` with spans of `length`, and returns the nearest first.
fn spans_near(goal: Int, first: Int, count: Int, length: Int) -> List<Span> {
  require length > 0
  claim every at: Int {
    if first <= at < first + count { is_spanned(at, result, length) }
  }

  claim every span in result { span.has_gap_to(goal, length) }
  claim every j in 0..result.size {
    every i in 0..j { result[i].gap <= result[j].gap }
  }

  var spans = List<Span>()
  for start in first..first + count by length {
    spans.push(Span { start, gap: (goal - goal.clamp(start, start + length - 1)).abs() })
  }

  spans.sort_by_int(span => span.gap)
  spans
}

// Improves on `best` with the fits in the tile of corners that starts at (left, top).
inline fn search_tile(
  edit best: Spot?,
  free: Mask,
  shape: Mask,
  probes: [Cell],
  left: Int,
  top: Int,
  goal: Cell,
) {
  proved require every cell in probes { shape.is_set(cell.x, cell.y) }
  proved require is_true_fit(best, free, shape, goal)
  claim is_true_fit(best, free, shape, goal) and is_no_worse(best, old best)
  claim beats_tile(best, free, shape, left, top, goal)

  var open: Block = [u64.max_value(); block_rows]
  if not probe(edit open, free, proof_only(shape), probes, left, top) { return }
  for row in 0..block_rows {
    invariant is_true_fit(best, free, shape, goal) and is_no_worse(best, old best)
    invariant keeps_better_fits(open, best, free, shape, left, top, goal)

    while open[row] != 0 {
      invariant keeps_better_fits(open, best, free, shape, left, top, goal)
      invariant every earlier in 0..row { open[earlier] == 0 }
      decreases open[row]

      column = take_lowest_bit(edit open[row])
      spot = Spot.new(left + column, top + row, goal)
      if best is some(nearer) and nearer < spot { continue }
      if try_stop(edit open, free, shape, left, top, column, row) { best = spot }
    }
  }
}

// Tests one stop of a tile in full. If the shape doesn't fit there, this closes other stops too.
inline fn try_stop(
  edit open: Block,
  free: Mask,
  shape: Mask,
  left: Int,
  top: Int,
  column: Int,
  row: Int,
) -> Bool {
  claim result == free.contains(shape, left + column, top + row)
  claim every at in 0..block_rows { open[at] <= (old open)[at] }
  claim every x: Int {
    every y: Int {
      if left <= x < left + word_bits
          and top <= y < top + block_rows
          and free.contains(shape, x, y)
          and has_bit((old open)[y - top], x - left) {
        has_bit(open[y - top], x - left)
      }
    }
  }

  cell = free.stray_cell(shape, left + column, top + row) else return true

  // What blocks this stop is likely to block its neighbors too. At a wall, this same cell of the
  // shape hits it. At a pinhole, the shape's other cells hit the same hole.
  _ = free.intersect_block(edit open, left + cell.x, top + cell.y)
  shape.avoid_cell(edit open, column + cell.x, row + cell.y)
  false
}

// Closes the stops at which a probe lands on no free cell. Returns whether any is still open.
inline fn probe(
  edit open: Block,
  free: Mask,
  shape: ProofOnly<Mask>,
  probes: [Cell],
  left: Int,
  top: Int,
) -> Bool {
  proved require every cell in probes { shape.is_set(cell.x, cell.y) }
  proved require keeps_fits(open, free, shape, left, top)
  claim keeps_fits(open, free, shape, left, top)
  claim result or every row in 0..block_rows { open[row] == 0 }

  for cell in probes {
    if not free.intersect_block(edit open, left + cell.x, top + cell.y) { return false }
  }

  true
}

// Clears the lowest bit that's set, and returns which it was.
inline fn take_lowest_bit(edit word: u64) -> Int {
  require word != 0
  claim 0 <= result < word_bits and word < old word
  claim every bit in 0..64 {
    has_bit(word, bit) == (has_bit(old word, bit) and bit != result)
  }

  lowest = word.trailing_zeros()
  word &= word - 1
  lowest
}

inline fn bits_below(end: Int) -> u64 {
  if end <= 0 { 0 } else if end >= word_bits { u64.max_value() } else { (u64(1) << end) - 1 }
}

// The claims are written in terms of these definitions, which are never compiled.

spec fn is_tiled(x: Int, y: Int, tiles: [Tile]) -> Bool {
  any tile in tiles {
    tile.x <= x < tile.x + word_bits and tile.y <= y < tile.y + block_rows
  }
}

// Whether each stop of a tile at which the shape fits is still open.
spec fn keeps_fits(open: Block, free: Mask, shape: Mask, left: Int, top: Int) -> Bool {
  every x: Int {
    every y: Int {
      if left <= x < left + word_bits
          and top <= y < top + block_rows
          and free.contains(shape, x, y) {
        has_bit(open[y - top], x - left)
      }
    }
  }
}

spec fn has_no_fit(free: Mask, shape: Mask, left: Int, top: Int) -> Bool {
  every x: Int {
    every y: Int {
      if left <= x < left + word_bits and top <= y < top + block_rows {
        not free.contains(shape, x, y)
      }
    }
  }
}

// Whether (x, y) is nearer to the goal than the other cell is, or as near and higher, or as near
// and as high and further left.
pub spec fn is_nearer(
  x: Int,
  y: Int,
  other_x: Int,
  other_y: Int,
  goal_x: Int,
  goal_y: Int,
) -> Bool {
  own = squared_distance(x - goal_x, y - goal_y)
  other = squared_distance(other_x - goal_x, other_y - goal_y)
  own < other or (own == other and (y < other_y or (y == other_y and x < other_x)))
}

pub spec fn squared_distance(across: Int, down: Int) -> Int {
  opaque

  across * across + down * down
}
