// What holds of a cloud in the order of its turns still holds once it's in order of weight.

part of job

proof fn same_listing(before: Cloud, after: Cloud, order: [Size], weights: [F64]) {
  require reorders(after, before)
  claim every placed in after.placed { before.placed.has(placed) }
  claim every left in after.left_out { before.left_out.has(left) }
  claim if lists_just(before, order, weights.size) { lists_just(after, order, weights.size) }
}

proof fn same_sizes<T>(before: Cloud, after: Cloud, job: Job<T>) {
  require reorders(after, before)
  claim every rank in 0..job.order.size {
    every size: Int {
      job.may_have_size(size, rank, before.placed, before.scale)
        == job.may_have_size(size, rank, after.placed, after.scale)
    }
  }
}

proof fn same_gaps(before: Cloud, after: Cloud, silhouette: Mask, padding: Size) {
  require are_inside(before.placed, silhouette)
  require reorders(after, before), has_no_repeats(after), are_spaced(before.placed, padding)
  claim are_spaced(after.placed, padding) and are_apart(after.placed)

  prove every j in 0..before.placed.size {
    every i in 0..j {
      is_clear_of(before.placed[j], before.placed[i], padding)
        and is_clear_of(before.placed[i], before.placed[j], padding)
    }
  } by {
    clear_both_ways(before.placed[j], before.placed[i], silhouette, padding)
  }

  prove every j in 0..after.placed.size {
    every i in 0..j { is_clear_of(after.placed[j], after.placed[i], padding) }
  }
}

spec fn is_clear_of(a: Placement, b: Placement, padding: Int) -> Bool {
  every x: Int {
    every y: Int { not (a.covers(x, y) and b.is_near(x, y, padding)) }
  }
}

proof fn clear_both_ways(a: Placement, b: Placement, silhouette: Mask, padding: Size) {
  require is_clear_of(a, b, padding), silhouette.contains(a.mask, a.x, a.y)
  claim is_clear_of(b, a, padding)
}

// Each item had the same room at its turn, if the cloud's lists are put in this other order.
proof fn same_turns<T, E>(
  before: Cloud,
  placements: List<Placement>,
  left_out: List<LeftOut>,
  job: Job<T>,
  shape_of: fn(T, ItemSize, Int) -> Mask fails E,
) {
  spec after = Cloud { placed: placements, left_out, scale: before.scale }

  require reorders(after, before)

  spec (items, weights, homes, room, options) =
    (job.items, job.weights, job.homes, job.silhouette, job.options)
  claim if before.had_no_room_for(
    job.order, items, weights, homes, job.caps, room, options, shape_of,
  ) {
    after.had_no_room_for(job.order, items, weights, homes, job.caps, room, options, shape_of)
  }

  claim if are_homes_followed(before.placed, items, weights, homes, room, options, shape_of) {
    are_homes_followed(after.placed, items, weights, homes, room, options, shape_of)
  }

  prove every left in after.left_out {
    every item in job.order {
      every size: ItemSize {
        (value, home) = (items[item].value, home_at(item, homes))
        if had_no_room(
          left.reason,
          value,
          home,
          size,
          placed_before(item, before.placed, weights, homes),
          room,
          options,
          shape_of,
        ) {
          had_no_room(
            left.reason,
            value,
            home,
            size,
            placed_before(item, after.placed, weights, homes),
            room,
            options,
            shape_of,
          )
        }
      }
    }
  } by {
    same_lack_of_room(
      left.reason,
      items[item].value,
      home_at(item, homes),
      size,
      placed_before(item, before.placed, weights, homes),
      placed_before(item, after.placed, weights, homes),
      room,
      options,
      shape_of,
    )
  }

  prove every at in 0..after.placed.size {
    placed = after.placed[at]
    if are_homes_followed(before.placed, items, weights, homes, room, options, shape_of) {
      placed.item < items.size
        and is_nearest_its_home(
          placed,
          items[placed.item].value,
          home_at(placed.item, homes),
          placed_before(placed.item, after.placed, weights, homes),
          room,
          options,
          shape_of,
        )
    }
  } by {
    same_place(before.placed, after.placed, after.placed[at], job, shape_of)
  }
}

proof fn same_place<T, E>(
  a: [Placement],
  b: [Placement],
  placed: Placement,
  job: Job<T>,
  shape_of: fn(T, ItemSize, Int) -> Mask fails E,
) {
  spec (items, weights, homes, room, options) =
    (job.items, job.weights, job.homes, job.silhouette, job.options)

  require is_permutation(b, a), a.has(placed)
  require are_homes_followed(a, items, weights, homes, room, options, shape_of)

  claim placed.item < items.size
    and is_nearest_its_home(
      placed,
      items[placed.item].value,
      home_at(placed.item, homes),
      placed_before(placed.item, b, weights, homes),
      room,
      options,
      shape_of,
    )

  same_following(
    placed,
    items[placed.item].value,
    home_at(placed.item, homes),
    placed_before(placed.item, a, weights, homes),
    placed_before(placed.item, b, weights, homes),
    room,
    options,
    shape_of,
  )
}

proof fn same_room(
  mask: Mask,
  pin: Cell?,
  a: [Placement],
  b: [Placement],
  silhouette: Mask,
  padding: Int,
) {
  require is_permutation(b, a)
  claim every left: Int {
    every top: Int {
      fits_at(mask, left, top, silhouette, a, padding)
        == fits_at(mask, left, top, silhouette, b, padding)
    }
  }

  claim has_room(mask, pin, silhouette, a, padding) == has_room(mask, pin, silhouette, b, padding)

  // Whether a cell is free depends on which items are placed, and not on their order.
  prove every x: Int {
    every y: Int {
      is_free(x, y, silhouette, a, padding) == is_free(x, y, silhouette, b, padding)
    }
  }
}

proof fn same_lack_of_room<T, E>(
  reason: Reason,
  value: T,
  home: Home?,
  size: ItemSize,
  a: [Placement],
  b: [Placement],
  silhouette: Mask,
  options: Options,
  shape_of: fn(T, ItemSize, Int) -> Mask fails E,
) {
  require is_permutation(b, a),
    had_no_room(reason, value, home, size, a, silhouette, options, shape_of)
  claim had_no_room(reason, value, home, size, b, silhouette, options, shape_of)

  spec pin = pin_of(home, silhouette)
  prove every rotation in options.rotations {
    if not silhouette.is_blank()
        and may_face(home, rotation, options.rotations)
        and mask_of(value, size, rotation, shape_of) is some(mask) {
      not has_room(mask, pin, silhouette, b, options.padding)
    }
  } by {
    if mask_of(value, size, rotation, shape_of) is some(drawn) {
      same_room(drawn, pin, a, b, silhouette, options.padding)
    }
  }
}

proof fn same_following<T, E>(
  placed: Placement,
  value: T,
  home: Home?,
  a: [Placement],
  b: [Placement],
  silhouette: Mask,
  options: Options,
  shape_of: fn(T, ItemSize, Int) -> Mask fails E,
) {
  require is_permutation(b, a),
    is_nearest_its_home(placed, value, home, a, silhouette, options, shape_of)
  claim is_nearest_its_home(placed, value, home, b, silhouette, options, shape_of)

  same_room(placed.mask, none, a, b, silhouette, options.padding)
  if home is some(place)
      and not place.is_pinned
      and mask_of(value, placed.size, place.counted_rotation(options.rotations), shape_of)
        is some(mask) {
    same_room(mask, none, a, b, silhouette, options.padding)
    same_room(mask, place.cell(silhouette), a, b, silhouette, options.padding)
  }
}
