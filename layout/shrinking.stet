// Makes attempts at smaller and smaller scales, and skips those that would repeat the last.

part of job

// Returns the cloud that the first attempt gave, or else that a later one does.
fn Job.conclude<T, E>(
  self,
  take first: Outcome,
  shape_of: fn(T, ItemSize, Int) -> Mask fails E,
) -> Cloud fails E {
  proved require @is_outcome(first, @request.scales[0])
  claim if succeeds {
    is_answer_for(result, @kept, @request) and result.is_in_order(@request.weights)
  }

  claim if succeeds and @kept.is_empty() { result.scale == @request.scales[0] }
  claim if succeeds and @is_fair_outcome(old first, @request.scales[0], shape_of) {
    is_fair(result, @kept, @request, shape_of)
  }

  cloud = match take first {
    :done(done) => done
    :must_shrink(setback) => @shrink(setback, shape_of)
  }

  spec by_turn = cloud
  sorted = in_weight_order(cloud, @request.weights)
  proof same_listing(by_turn, sorted, @kept, @request.items.size)
  proof same_sizes(by_turn, sorted, self)
  proof same_gaps(by_turn, sorted, @request.silhouette, @request.options.padding)
  proof same_turns(by_turn, sorted.placed, sorted.left_out, @kept, @request, shape_of)
  sorted
}

// Tries the scales after the first, until an attempt succeeds.
fn Job.shrink<T, E>(
  self,
  take setback: Setback,
  shape_of: fn(T, ItemSize, Int) -> Mask fails E,
) -> Cloud fails E {
  spec began_fairly = @are_hopeless((old setback).hopeless, @request.scales[0], shape_of)

  proved require setback.least_scale >= @request.options.min_size
  claim if succeeds {
    is_answer_for(result, @kept, @request) and has_no_repeats(result)
  }

  claim if succeeds and began_fairly { is_fair(result, @kept, @request, shape_of) }

  for at in 1..@request.scales.size {
    invariant if began_fairly {
      @are_hopeless(setback.hopeless, @request.scales[at - 1], shape_of)
    }

    scale = @request.scales[at]
    proof still_hopeless(self, setback.hopeless, @request.scales[at - 1], scale, shape_of)
    by_weight = @by_weight_at(scale)
    if @would_repeat(setback, scale, by_weight) { continue }

    match @finish(@begin(scale, by_weight, shape_of), 0, setback.hopeless, shape_of) {
      :done(cloud) => return cloud
      :must_shrink(latest) => setback = latest
    }
  }

  panic("the smallest scale never has to shrink")
}

// How an attempt came to shrink. `sizes` has the size at each turn that it took, and the last of
// those found no room. `least_scale` is the least at which that item fits by itself. `hopeless` is
// kept for the next attempt.
type Setback { sizes: List<ItemSize>, least_scale: ItemSize, hopeless: Set<Size> }

fn Job.setback(
  self,
  attempt: Attempt,
  last_turn: Size,
  least_scale: ItemSize,
  take hopeless: Set<Size>,
) -> Setback {
  claim result.least_scale == least_scale and identical(result.hopeless, old hopeless)

  sizes = @turns[..last_turn + 1].map(rank => attempt.sizes.current(rank))
  Setback { sizes, least_scale, hopeless }
}

// Whether an attempt at a smaller scale would take the same turns, and have to shrink again.
//
// After the same earlier turns, an item's cap and those that hold it down are the same. So its size
// only changes once its weight gives it less. At `least_scale` and below, the item that found no
// room isn't worth shrinking for, so the attempt would go on without it.
fn Job.would_repeat(self, setback: Setback, scale: ItemSize, by_weight: [ItemSize]) -> Bool {
  claim if result { scale > setback.least_scale }

  if scale <= setback.least_scale { return false }
  for turn, size in setback.sizes {
    if by_weight[@turns[turn]] < size { return false }
  }

  true
}

// Puts both lists in order of weight, from the order of their turns.
fn in_weight_order(take by_turn: Cloud, weights: [F64]) -> Cloud {
  proved require has_no_repeats(by_turn) and every weight in weights { weight.is_finite() }
  proved require every placed in by_turn.placed { placed.item < weights.size }
  proved require every left in by_turn.left_out { left.item < weights.size }
  claim reorders(result, old by_turn) and result.is_in_order(weights) and has_no_repeats(result)

  var cloud = by_turn
  cloud.placed.sort_with((a, b) => is_listed_before(a.item, b.item, weights))
  cloud.left_out.sort_with((a, b) => is_listed_before(a.item, b.item, weights))
  cloud
}
