// What holds of a cloud in the order of its turns still holds once it's in order of weight.

part of job

proof fn same_listing(before: Cloud, after: Cloud, kept: [Size], count: Size) {
  require reorders(after, before)
  claim every placed in after.placed { before.placed.has(placed) }
  claim every left in after.left_out { before.left_out.has(left) }
  claim if lists_just(before, kept, count) { lists_just(after, kept, count) }
}

proof fn same_sizes<T>(before: Cloud, after: Cloud, job: Job<T>) {
  require reorders(after, before)
  claim every rank in 0..job.kept.size {
    every size: Int {
      job.request.may_have_size(size, rank, job.kept, before.placed, before.scale)
        == job.request.may_have_size(size, rank, job.kept, after.placed, after.scale)
    }
  }
}

proof fn same_gaps(before: Cloud, after: Cloud, silhouette: Mask, padding: Size) {
  require are_inside(before.placed, silhouette)
  require reorders(after, before), has_no_repeats(after), are_spaced(before.placed, padding)
  claim are_spaced(after.placed, padding) and are_apart(after.placed)

  prove every j in 0..before.placed.size {
    every i in 0..j {
      is_clear_of(before.placed[j], before.placed[i], padding)
        and is_clear_of(before.placed[i], before.placed[j], padding)
    }
  } by {
    clear_both_ways(before.placed[j], before.placed[i], silhouette, padding)
  }

  prove every j in 0..after.placed.size {
    every i in 0..j { is_clear_of(after.placed[j], after.placed[i], padding) }
  }
}

spec fn is_clear_of(a: Placement, b: Placement, padding: Int) -> Bool {
  every x: Int {
    every y: Int { not (a.covers(x, y) and b.is_near(x, y, padding)) }
  }
}

proof fn clear_both_ways(a: Placement, b: Placement, silhouette: Mask, padding: Size) {
  require is_clear_of(a, b, padding), silhouette.contains(a.mask, a.x, a.y)
  claim is_clear_of(b, a, padding)
}

// Each item had the same room at its turn, if the cloud's lists are put in this other order.
proof fn same_turns<T, E>(
  before: Cloud,
  placements: List<Placement>,
  left_out: List<LeftOut>,
  kept: [Size],
  request: Request<T>,
  shape_of: fn(T, ItemSize, Int) -> Mask fails E,
) {
  spec after = Cloud { placed: placements, left_out, scale: before.scale }

  require reorders(after, before), every item in kept { item < request.items.size }

  claim if request.leaves_out_fairly(before, kept, shape_of) {
    request.leaves_out_fairly(after, kept, shape_of)
  }

  claim if request.are_homes_followed(before.placed, shape_of) {
    request.are_homes_followed(after.placed, shape_of)
  }

  prove every left in after.left_out {
    every item in kept {
      every size: ItemSize {
        (a, b) =
          (request.placed_before(item, before.placed), request.placed_before(item, after.placed))
        if request.had_no_room(item, left.reason, size, a, shape_of) {
          request.had_no_room(item, left.reason, size, b, shape_of)
        }
      }
    }
  } by {
    same_lack_of_room(
      item,
      left.reason,
      size,
      request.placed_before(item, before.placed),
      request.placed_before(item, after.placed),
      request,
      shape_of,
    )
  }

  prove every at in 0..after.placed.size {
    placed = after.placed[at]
    if request.are_homes_followed(before.placed, shape_of) {
      request.is_nearest_its_home(
        placed,
        request.placed_before(placed.item, after.placed),
        shape_of,
      )
    }
  } by {
    same_place(before.placed, after.placed, after.placed[at], request, shape_of)
  }
}

proof fn same_place<T, E>(
  a: [Placement],
  b: [Placement],
  placed: Placement,
  request: Request<T>,
  shape_of: fn(T, ItemSize, Int) -> Mask fails E,
) {
  spec (in_a, in_b) = (request.placed_before(placed.item, a), request.placed_before(placed.item, b))

  require is_permutation(b, a), a.has(placed), request.are_homes_followed(a, shape_of)

  claim request.is_nearest_its_home(placed, in_b, shape_of)

  same_following(placed, in_a, in_b, request, shape_of)
}

proof fn same_room(
  mask: Mask,
  pin: Cell?,
  a: [Placement],
  b: [Placement],
  silhouette: Mask,
  padding: Int,
) {
  require is_permutation(b, a)
  claim every left: Int {
    every top: Int {
      fits_at(mask, left, top, silhouette, a, padding)
        == fits_at(mask, left, top, silhouette, b, padding)
    }
  }

  claim has_room(mask, pin, silhouette, a, padding) == has_room(mask, pin, silhouette, b, padding)

  // Whether a cell is free depends on which items are placed, and not on their order.
  prove every x: Int {
    every y: Int {
      is_free(x, y, silhouette, a, padding) == is_free(x, y, silhouette, b, padding)
    }
  }
}

proof fn same_lack_of_room<T, E>(
  item: Size,
  reason: Reason,
  size: ItemSize,
  a: [Placement],
  b: [Placement],
  request: Request<T>,
  shape_of: fn(T, ItemSize, Int) -> Mask fails E,
) {
  require is_permutation(b, a), item < request.items.size
  require request.had_no_room(item, reason, size, a, shape_of)
  claim request.had_no_room(item, reason, size, b, shape_of)

  spec (value, home) = (request.items[item].value, home_at(item, request.homes))
  spec (silhouette, options) = (request.silhouette, request.options)
  spec pin = pin_of(home, silhouette)
  prove every rotation in options.rotations {
    if not silhouette.is_blank()
        and may_face(home, rotation, options.rotations)
        and mask_of(value, size, rotation, shape_of) is some(mask) {
      not has_room(mask, pin, silhouette, b, options.padding)
    }
  } by {
    if mask_of(value, size, rotation, shape_of) is some(drawn) {
      same_room(drawn, pin, a, b, silhouette, options.padding)
    }
  }
}

proof fn same_following<T, E>(
  placed: Placement,
  a: [Placement],
  b: [Placement],
  request: Request<T>,
  shape_of: fn(T, ItemSize, Int) -> Mask fails E,
) {
  require is_permutation(b, a), request.is_nearest_its_home(placed, a, shape_of)
  claim request.is_nearest_its_home(placed, b, shape_of)

  spec (silhouette, options) = (request.silhouette, request.options)
  same_room(placed.mask, none, a, b, silhouette, options.padding)
  if placed.item < request.items.size and home_at(placed.item, request.homes) is some(home) {
    spec (value, rotation) =
      (request.items[placed.item].value, home.counted_rotation(options.rotations))
    if not home.is_pinned and mask_of(value, placed.size, rotation, shape_of) is some(mask) {
      same_room(mask, none, a, b, silhouette, options.padding)
      same_room(mask, home.cell(silhouette), a, b, silhouette, options.padding)
    }
  }
}
