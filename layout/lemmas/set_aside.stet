// What the proofs about setting items aside need.

part of job

// A job's first item can't be drawn if it fits neither on the empty board at the first scale, nor
// alone at a smaller one.
proof fn first_or_smaller<T, E>(job: Job<T>, shape_of: fn(T, ItemSize, Int) -> Mask fails E) {
  require not job.kept.is_empty()

  spec weight = job.request.weights[job.kept[0]]
  spec (scale, options, room) = (job.request.scales[0], job.request.options, job.request.silhouette)
  spec size = job.capped_size(0, scale)
  spec misses_first = job.request.fits_nowhere(job.kept[0], size, [], options.padding, shape_of)
  claim size
    == with_cap(full_size(scale, options), cap_at(job.kept[0], job.request.caps), options.min_size)
  claim if misses_first and job.request.never_fits(job.kept[0], weight, scale, shape_of) {
    not job.request.can_be_drawn(job.kept[0], shape_of)
  }

  spec pin = pin_of(home_at(job.kept[0], job.request.homes), room)
  prove every mask: Mask {
    has_room(mask, pin, room, [], options.padding) == has_room(mask, pin, room, [], 0)
  }

  prove every other in job.request.scales {
    size_by_formula(weight, weight, options.growth, other, options.min_size, other)
      == full_size(other, options)
  }
}

// Listing the set-aside items in front of the rest's cloud accounts for every item, in order.
proof fn listed_in_front<T>(rest: Cloud, set_aside: [LeftOut], whole: Cloud, request: Request<T>) {
  spec (order, weights) = (request.order, request.weights)

  require set_aside.size <= order.size, every at, left in set_aside { left.item == order[at] }
  require lists_just(rest, order[set_aside.size..], weights.size) and rest.is_in_order(weights)
  require every left in rest.left_out { order[set_aside.size..].has(left.item) }
  require whole.placed == rest.placed and whole.left_out == set_aside + rest.left_out

  claim whole.lists_each_once(weights.size)
  claim whole.is_in_order(weights)
}
