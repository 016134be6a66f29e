// What the proofs about left-out items need.

part of cloud

// Only claims call this. If a drawing function may panic, the prover can only tell that a call of
// it returned by asking that of a named function.
fn draw<T, E>(
  value: T,
  size: ItemSize,
  rotation: Int,
  shape_of: fn(T, ItemSize, Int) -> Mask fails E,
) -> Mask fails E {
  shape_of(value, size, rotation)
}

// The order in which an item tries the angles makes no difference to whether one of them fits.
proof fn same_angles<T, E>(
  value: T,
  size: ItemSize,
  tried: [Int],
  allowed: [Int],
  silhouette: Mask,
  placed: [Placement],
  padding: Int,
  shape_of: fn(T, ItemSize, Int) -> Mask fails E,
) {
  require every rotation in tried { allowed.has(rotation) }
  require every rotation in allowed { tried.has(rotation) }
  claim fits_nowhere(value, size, tried, silhouette, placed, padding, shape_of)
    == fits_nowhere(value, size, allowed, silhouette, placed, padding, shape_of)
  claim is_always_blank(value, size, tried, shape_of)
    == is_always_blank(value, size, allowed, shape_of)
  claim fits_alone(value, size, tried, silhouette, shape_of)
    == fits_alone(value, size, allowed, silhouette, shape_of)
}

// A job's first item can't be drawn if it fits neither on the empty board at the first scale, nor
// alone at a smaller one.
proof fn first_or_smaller<T, E>(job: Job<T>, shape_of: fn(T, ItemSize, Int) -> Mask fails E) {
  require not job.order.is_empty()

  spec (value, weight) = (job.items[job.order[0]].value, job.weights[job.order[0]])
  spec (scale, options, room) = (job.scales[0], job.options, job.silhouette)
  spec size = size_at(0, job.order, job.weights, scale, options)
  spec misses_first =
    fits_nowhere(value, size, options.rotations, room, [], options.padding, shape_of)
  claim size == full_size(scale, options)
  claim if misses_first and job.never_fits(0, weight, scale, shape_of) {
    not job.can_draw(0, shape_of)
  }

  prove every mask: Mask {
    has_room(mask, room, [], options.padding) == has_room(mask, room, [], 0)
  }

  prove every other in job.scales {
    size_by_formula(weight, weight, options.growth, other, options.min_size, other)
      == full_size(other, options)
  }

  prove if misses_first {
    not fits_alone(value, full_size(scale, options), options.rotations, room, shape_of)
  }

  prove if job.never_fits(0, weight, scale, shape_of) {
    every other in job.scales {
      other == scale
        or not fits_alone(value, full_size(other, options), options.rotations, room, shape_of)
    }
  }
}

// Listing the set-aside items in front of the rest's cloud accounts for every item, in order.
proof fn listed_in_front(
  rest: Cloud,
  set_aside: [LeftOut],
  whole: Cloud,
  order: [Size],
  weights: [F64],
) {
  require is_ranking(order, weights) and set_aside.size <= order.size
  require every at, left in set_aside { left.item == order[at] }
  require rest.lists_just(order[set_aside.size..], weights.size) and rest.is_in_order(weights)
  require every left in rest.left_out { order[set_aside.size..].has(left.item) }
  require whole.placed == rest.placed and whole.left_out == set_aside + rest.left_out
  claim whole.lists_each_once(weights.size)
  claim whole.is_in_order(weights)
}
