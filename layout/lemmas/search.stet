// What the proof that a fit is the nearest needs.

part of search

spec fn is_spanned(at: Int, spans: [Span], length: Int) -> Bool {
  any span in spans { span.start <= at < span.start + length }
}

spec fn Span.has_gap_to(self, goal: Int, length: Int) -> Bool {
  @gap == max(max(@start - goal, goal - (@start + length - 1)), 0)
}

// If there's a best spot so far, the shape fits there, and its distance is right.
spec fn is_true_fit(best: Spot?, free: Mask, shape: Mask, goal: Cell) -> Bool {
  if best is some(spot) {
    free.contains(shape, spot.x, spot.y)
      and spot.squared_distance == squared_distance(spot.x - goal.x, spot.y - goal.y)
  } else {
    true
  }
}

spec fn is_no_worse(best: Spot?, earlier: Spot?) -> Bool {
  before = earlier else return true
  best is some(spot) and spot <= before
}

// Whether there's a best spot, and (x, y) is no improvement on it.
spec fn beats(best: Spot?, x: Int, y: Int, goal: Cell) -> Bool {
  best is some(spot) and not is_nearer(x, y, spot.x, spot.y, goal.x, goal.y)
}

spec fn beats_tile(best: Spot?, free: Mask, shape: Mask, left: Int, top: Int, goal: Cell) -> Bool {
  every x: Int {
    every y: Int {
      if left <= x < left + word_bits
          and top <= y < top + block_rows
          and free.contains(shape, x, y) {
        beats(best, x, y, goal)
      }
    }
  }
}

// Whether each fit in a tile that would improve on the best is still open.
spec fn keeps_better_fits(
  open: Block,
  best: Spot?,
  free: Mask,
  shape: Mask,
  left: Int,
  top: Int,
  goal: Cell,
) -> Bool {
  every x: Int {
    every y: Int {
      if left <= x < left + word_bits
          and top <= y < top + block_rows
          and free.contains(shape, x, y) {
        has_bit(open[y - top], x - left) or beats(best, x, y, goal)
      }
    }
  }
}

proof fn goal_is_nearest(x: Int, y: Int, goal_x: Int, goal_y: Int) {
  claim not is_nearer(x, y, goal_x, goal_y, goal_x, goal_y)
}

proof fn distance_grows(across: Int, down: Int, least_across: Int, least_down: Int) {
  require 0 <= least_across <= max(across, -across), 0 <= least_down <= max(down, -down)
  claim squared_distance(least_across, least_down) <= squared_distance(across, down)
}

// A tile that's further from the goal than the best spot can't improve on it.
proof fn too_far(
  spot: Spot,
  free: Mask,
  shape: Mask,
  left: Span,
  top: Span,
  least_gap: Int,
  goal: Cell,
) {
  require left.has_gap_to(goal.x, word_bits), top.has_gap_to(goal.y, block_rows)
  require 0 <= least_gap <= left.gap
  require squared_distance(spot.x - goal.x, spot.y - goal.y) < squared_distance(least_gap, top.gap)
  claim beats_tile(spot, free, shape, left.start, top.start, goal)

  prove every x in left.start..left.start + word_bits {
    every y in top.start..top.start + block_rows { beats(spot, x, y, goal) }
  } by {
    distance_grows(x - goal.x, y - goal.y, least_gap, top.gap)
  }
}
