// What holds of a cloud in the order of its turns still holds once it's in order of weight.

part of cloud

proof fn same_listing(before: Cloud, after: Cloud, order: [Size], weights: [F64]) {
  require after.reorders(before)
  claim every placed in after.placed { before.placed.has(placed) }
  claim every left in after.left_out { before.left_out.has(left) }
  claim if before.lists_just(order, weights.size) { after.lists_just(order, weights.size) }
}

proof fn same_gaps(before: Cloud, after: Cloud, silhouette: Mask, padding: Size) {
  require are_inside(before.placed, silhouette)
  require after.reorders(before), after.has_no_repeats(), are_spaced(before.placed, padding)
  claim are_spaced(after.placed, padding) and are_apart(after.placed)

  prove every j in 0..before.placed.size {
    every i in 0..j {
      is_clear_of(before.placed[j], before.placed[i], padding)
        and is_clear_of(before.placed[i], before.placed[j], padding)
    }
  } by {
    clear_both_ways(before.placed[j], before.placed[i], silhouette, padding)
  }

  prove every j in 0..after.placed.size {
    every i in 0..j { is_clear_of(after.placed[j], after.placed[i], padding) }
  }
}

spec fn is_clear_of(a: Placement, b: Placement, padding: Int) -> Bool {
  every x: Int {
    every y: Int { not (a.covers(x, y) and b.is_near(x, y, padding)) }
  }
}

proof fn clear_both_ways(a: Placement, b: Placement, silhouette: Mask, padding: Size) {
  require is_clear_of(a, b, padding), silhouette.contains(a.mask, a.x, a.y)
  claim is_clear_of(b, a, padding)
}

// Each item had the same room at its turn.
proof fn same_turns<T, E>(
  before: Cloud,
  after: Cloud,
  job: Job<T>,
  shape_of: fn(T, ItemSize, Int) -> Mask fails E,
) {
  require after.reorders(before)

  spec (items, weights, homes, room, options) =
    (job.items, job.weights, job.homes, job.silhouette, job.options)
  claim if before.had_no_room_for(job.order, items, weights, homes, room, options, shape_of) {
    after.had_no_room_for(job.order, items, weights, homes, room, options, shape_of)
  }

  claim if follow_homes(before.placed, items, weights, homes, room, options, shape_of) {
    follow_homes(after.placed, items, weights, homes, room, options, shape_of)
  }

  prove every left in after.left_out {
    every rank, item in job.order {
      size = size_at(rank, job.order, weights, before.scale, options)
      had_no_room(
        left.reason,
        items[item].value,
        home_at(item, homes),
        size,
        placed_before(item, before.placed, weights, homes),
        room,
        options,
        shape_of,
      )
        == had_no_room(
          left.reason,
          items[item].value,
          home_at(item, homes),
          size,
          placed_before(item, after.placed, weights, homes),
          room,
          options,
          shape_of,
        )
    }
  } by {
    same_room(
      placed_before(item, before.placed, weights, homes),
      placed_before(item, after.placed, weights, homes),
      room,
      options.padding,
    )
  }

  prove every placed in after.placed {
    if placed.item < items.size {
      follows_home(
        placed,
        items[placed.item].value,
        home_at(placed.item, homes),
        placed_before(placed.item, before.placed, weights, homes),
        room,
        options,
        shape_of,
      )
        == follows_home(
          placed,
          items[placed.item].value,
          home_at(placed.item, homes),
          placed_before(placed.item, after.placed, weights, homes),
          room,
          options,
          shape_of,
        )
    }
  } by {
    same_room(
      placed_before(placed.item, before.placed, weights, homes),
      placed_before(placed.item, after.placed, weights, homes),
      room,
      options.padding,
    )
  }
}

proof fn same_room(a: [Placement], b: [Placement], silhouette: Mask, padding: Int) {
  require is_permutation(b, a)
  claim every mask: Mask {
    every left: Int {
      every top: Int {
        fits_at(mask, left, top, silhouette, a, padding)
          == fits_at(mask, left, top, silhouette, b, padding)
      }
    }
  }

  claim every mask: Mask {
    every pin: Cell? {
      has_room(mask, pin, silhouette, a, padding) == has_room(mask, pin, silhouette, b, padding)
    }
  }

  prove every x: Int {
    every y: Int {
      is_free(x, y, silhouette, a, padding) == is_free(x, y, silhouette, b, padding)
    }
  }
}
