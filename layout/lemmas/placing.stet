// What the proofs about left-out items need.

part of job

proof fn suits(choices: Choices, home: Home?, silhouette: Mask, allowed: [Int]) {
  require choices.suit(home, silhouette, allowed), not allowed.is_empty()
  claim every rotation in choices.rotations {
    may_face(home, rotation, allowed) and allowed.has(rotation)
  }

  claim every rotation in allowed {
    if may_face(home, rotation, allowed) { choices.rotations.has(rotation) }
  }

  claim choices.target.pin() == pin_of(home, silhouette)
  claim if home is some(place) {
    choices.rotations.first() == place.counted_rotation(allowed)
      and (place.is_pinned or choices.target == :near(place.cell(silhouette)))
  }
}

proof fn room_when_alone(
  mask: Mask,
  pin: Cell?,
  silhouette: Mask,
  placed: [Placement],
  padding: Int,
) {
  claim if placed.is_empty() {
    has_room(mask, pin, silhouette, placed, padding) == has_room(mask, pin, silhouette, [], 0)
  }

  prove if placed.is_empty() {
    every left: Int {
      every top: Int {
        fits_at(mask, left, top, silhouette, placed, padding)
          == fits_at(mask, left, top, silhouette, [], 0)
      }
    }
  }
}

// A mask that has room on one cell has room somewhere.
proof fn room_somewhere(silhouette: Mask, placed: [Placement], padding: Int) {
  claim every mask: Mask {
    every cell: Cell {
      if has_room(mask, cell, silhouette, placed, padding) {
        has_room(mask, none, silhouette, placed, padding)
      }
    }
  }
}

// A job's first item can't be drawn if it fits neither on the empty board at the first scale, nor
// alone at a smaller one.
proof fn first_or_smaller<T, E>(job: Job<T>, shape_of: fn(T, ItemSize, Int) -> Mask fails E) {
  require not job.kept.is_empty()

  spec weight = job.request.weights[job.kept[0]]
  spec (scale, options, room) = (job.request.scales[0], job.request.options, job.request.silhouette)
  spec size = job.capped_size(0, scale)
  spec misses_first = job.request.fits_nowhere(job.kept[0], size, [], options.padding, shape_of)
  claim size
    == with_cap(full_size(scale, options), cap_at(job.kept[0], job.request.caps), options.min_size)
  claim if misses_first and job.request.never_fits(job.kept[0], weight, scale, shape_of) {
    not job.request.can_be_drawn(job.kept[0], shape_of)
  }

  spec pin = pin_of(home_at(job.kept[0], job.request.homes), room)
  prove every mask: Mask {
    has_room(mask, pin, room, [], options.padding) == has_room(mask, pin, room, [], 0)
  }

  prove every other in job.request.scales {
    size_by_formula(weight, weight, options.growth, other, options.min_size, other)
      == full_size(other, options)
  }
}

// An item that's placed after the others changes nothing about where their homes sent them.
proof fn one_more_turn<T, E>(
  before: [Placement],
  after: [Placement],
  request: Request<T>,
  shape_of: fn(T, ItemSize, Int) -> Mask fails E,
) {
  require not after.is_empty()

  spec last = after[after.size - 1]

  require after == before + [last]
  require every placed in before { request.has_turn_before(placed.item, last.item) }

  claim if request.are_homes_followed(before, shape_of)
      and request.is_nearest_its_home(last, before, shape_of) {
    request.are_homes_followed(after, shape_of)
  }

  prove identical(request.placed_before(last.item, after), before)
  prove every placed in before {
    identical(request.placed_before(placed.item, after), request.placed_before(placed.item, before))
  }
}

// Listing the set-aside items in front of the rest's cloud accounts for every item, in order.
proof fn listed_in_front<T>(rest: Cloud, set_aside: [LeftOut], whole: Cloud, request: Request<T>) {
  spec (order, weights) = (request.order, request.weights)

  require set_aside.size <= order.size, every at, left in set_aside { left.item == order[at] }
  require lists_just(rest, order[set_aside.size..], weights.size) and rest.is_in_order(weights)
  require every left in rest.left_out { order[set_aside.size..].has(left.item) }
  require whole.placed == rest.placed and whole.left_out == set_aside + rest.left_out

  claim whole.lists_each_once(weights.size)
  claim whole.is_in_order(weights)
}
