// Makes attempts at smaller and smaller scales, and skips those that would repeat the last.

part of job

// Shrinks the scale until an attempt succeeds. Returns none if the first item can't be drawn.
fn Job.run<T, E>(self, shape_of: fn(T, ItemSize, Int) -> Mask fails E) -> Cloud? fails E {
  claim if succeeds {
    (result is none) == (not @kept.is_empty() and not @request.can_be_drawn(@kept[0], shape_of))
  }

  claim if succeeds and result is some(cloud) {
    @is_answer(cloud) and cloud.is_in_order(@request.weights)
  }

  claim if succeeds and result is some(cloud) { is_fair(cloud, @kept, @request, shape_of) }
  claim if succeeds and @kept.is_empty() {
    result is some(cloud) and cloud.scale == @request.scales[0]
  }

  // An attempt only shows whether the first item can be drawn if no pin has its turn earlier.
  if not @kept.is_empty() and @turns[0] != 0 and not @is_drawable(0, shape_of) { return none }

  var hopeless = Set<Size>(), setback: Setback? = none
  for at, scale in @request.scales {
    invariant at < @request.scales.size and @are_hopeless(hopeless, @request.scales[at], shape_of)
    invariant if at > 0 or (not @kept.is_empty() and @turns[0] != 0) {
      @request.can_be_drawn(@kept[0], shape_of)
    }

    invariant if setback is some(last) { at > 0 and last.least_scale >= @request.options.min_size }

    by_weight = @by_weight_at(scale)
    if setback is some(last) and @would_repeat(last, scale, by_weight) { continue }

    match @attempt(scale, by_weight, edit hopeless, shape_of) {
      :done(cloud) => {
        spec by_turn = cloud
        sorted = in_weight_order(cloud, @request.weights)
        proof same_listing(by_turn, sorted, @kept, @request.items.size)
        proof same_sizes(by_turn, sorted, self)
        proof same_gaps(by_turn, sorted, @request.silhouette, @request.options.padding)
        proof same_turns(by_turn, sorted.placed, sorted.left_out, @kept, @request, shape_of)
        return sorted
      }
      :first_cannot_be_drawn => return none
      :must_shrink(latest) => setback = latest
    }
  }

  panic("the smallest scale never has to shrink")
}

// How an attempt came to shrink. `sizes` has the size at each turn that it took, and the last of
// those found no room. `least_scale` is the least at which that item fits by itself.
type Setback { sizes: List<ItemSize>, least_scale: ItemSize }

// Whether an attempt at a smaller scale would take the same turns, and have to shrink again.
//
// After the same earlier turns, an item's cap and those that hold it down are the same. So its size
// only changes once its weight gives it less. At `least_scale` and below, the item that found no
// room isn't worth shrinking for, so the attempt would go on without it.
fn Job.would_repeat(self, setback: Setback, scale: ItemSize, by_weight: [ItemSize]) -> Bool {
  claim if result { scale > setback.least_scale }

  if scale <= setback.least_scale { return false }
  for turn, size in setback.sizes {
    if by_weight[@turns[turn]] < size { return false }
  }

  true
}

// Puts both lists in order of weight, from the order of their turns.
fn in_weight_order(take by_turn: Cloud, weights: [F64]) -> Cloud {
  proved require has_no_repeats(by_turn) and every weight in weights { weight.is_finite() }
  proved require every placed in by_turn.placed { placed.item < weights.size }
  proved require every left in by_turn.left_out { left.item < weights.size }
  claim reorders(result, old by_turn) and result.is_in_order(weights) and has_no_repeats(result)

  var cloud = by_turn
  cloud.placed.sort_with((a, b) => is_listed_before(a.item, b.item, weights))
  cloud.left_out.sort_with((a, b) => is_listed_before(a.item, b.item, weights))
  cloud
}
