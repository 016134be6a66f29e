// Sets aside the items before the first one that can be drawn, and lays out the rest.

part of job

// `weights` has the weight of each item, which is finite and not negative.
pub fn lay_out<T, E>(
  items: [Item<T>],
  weights: [F64],
  homes: [Home?],
  caps: [Int?],
  silhouette: Mask,
  edit rng: random.Rng,
  options: Options,
  shape_of: fn(T, ItemSize, Int) -> Mask fails E,
) -> Cloud fails E {
  require items.size == weights.size, every weight in weights { weight.is_finite() }
  claim if succeeds {
    result.lists_each_once(weights.size) and result.sizes_follow(weights)
  }

  claim if succeeds {
    are_apart(result.placed) and are_inside(result.placed, silhouette)
  }

  claim if succeeds { are_spaced(result.placed, options.padding) }
  claim if succeeds {
    every placed in result.placed { is_as_drawn(placed, items, options.rotations, shape_of) }
  }

  claim if succeeds { result.keeps_caps(caps, options.min_size) }
  claim if succeeds { result.is_in_order(weights) }
  claim if succeeds {
    any count in 0..=weights.size {
      result.leaves_out_first(heaviest_first(weights)[..count])
        and result.has_sizes(heaviest_first(weights)[count..], weights, homes, caps, options)
    }
  }

  // The items that are set aside are just those before the first that can be drawn.
  claim if succeeds {
    order = heaviest_first(weights)
    count = set_aside_count(items, weights, homes, caps, silhouette, options, shape_of)
    result.leaves_out_first(order[..count])
      and result.has_sizes(order[count..], weights, homes, caps, options)
      and (every left in result.left_out[..count] {
        value = items[left.item].value
        is_set_aside_as(
          left.reason,
          value,
          home_at(left.item, homes),
          cap_at(left.item, caps),
          result.scale,
          silhouette,
          options,
          shape_of,
        )
      })
      and (count < order.size or result.scale == first_scale(silhouette, options))
  }

  claim if succeeds {
    kept = heaviest_first(weights)[
      set_aside_count(items, weights, homes, caps, silhouette, options, shape_of)..
    ]
    result.had_no_room_for(kept, items, weights, homes, caps, silhouette, options, shape_of)
  }

  claim if succeeds {
    kept = heaviest_first(weights)[
      set_aside_count(items, weights, homes, caps, silhouette, options, shape_of)..
    ]
    all_scales = scales_of(silhouette, options)
    result.shrank_enough(
      kept, items, weights, homes, caps, all_scales, silhouette, options, shape_of,
    )
  }

  claim if succeeds {
    are_pins_kept(result.placed, homes, silhouette, options.rotations)
  }

  claim if succeeds {
    are_homes_followed(result.placed, items, weights, homes, silhouette, options, shape_of)
  }

  claim if succeeds {
    options.min_size <= result.scale <= first_scale(silhouette, options)
  }

  order = heaviest_first(weights)
  scales = scales_of(silhouette, options)
  route = Route.of(silhouette) else {
    prove every mask: Mask {
      every pin: Cell? { not has_room(mask, pin, silhouette, [], 0) }
    }

    prove every item in order {
      not can_be_drawn(
        items[item].value,
        home_at(item, homes),
        cap_at(item, caps),
        scales,
        silhouette,
        options,
        shape_of,
      )
    }

    left_out = order.map(item => LeftOut { item, reason: :no_room })
    return Cloud { placed: [], left_out, scale: scales[0] }
  }

  // The heaviest item can nearly always be drawn, and the first attempt shows that at no cost. So
  // nothing is set aside until a job has given up, and then its random numbers are taken back.
  unspent = copy rng
  var first = 0
  loop {
    invariant 0 <= first <= order.size
    invariant every item in order[..first] {
      not can_be_drawn(
        items[item].value,
        home_at(item, homes),
        cap_at(item, caps),
        scales,
        silhouette,
        options,
        shape_of,
      )
    }

    decreases order.size - first

    kept = order[first..]
    choices = kept.map(item => {
      Choices.new(home_of(item, homes), silhouette, options.rotations, edit rng)
    })

    turns = turns_of(kept, proof_only(weights), homes)
    job = Job {
      items,
      weights,
      homes,
      caps,
      silhouette,
      options,
      route,
      scales,
      order: kept,
      choices,
      turns,
    }

    if job.run(shape_of) is some(cloud) {
      set_aside = leave_out(order[..first], items, homes, caps, cloud.scale, options, shape_of)
      spec (rest, front) = (cloud, set_aside)
      whole = Cloud { ..cloud, left_out: set_aside + cloud.left_out }
      proof listed_in_front(rest, front, whole, order, weights)
      prove first == set_aside_count(items, weights, homes, caps, silhouette, options, shape_of)
      prove whole.shrank_enough(
        order[first..],
        items,
        weights,
        homes,
        caps,
        scales,
        silhouette,
        options,
        shape_of,
      )
      prove every left in front { not kept.has(left.item) }
      prove whole.leaves_out_first(order[..first])
        and whole.has_sizes(order[first..], weights, homes, caps, options)
      proof sizes_keep_caps(whole, order[first..], weights, homes, caps, options)
      return whole
    }

    first += job.next_drawable(shape_of)
    rng = unspent
  }
}

// Returns the rank of the first item after the heaviest that can be drawn, or else the number of
// items.
fn Job.next_drawable<T, E>(self, shape_of: fn(T, ItemSize, Int) -> Mask fails E) -> Size fails E {
  proved require not @order.is_empty()
  claim if succeeds { 1 <= result <= @order.size }
  claim if succeeds {
    every rank in 1..result { not @can_draw(rank, shape_of) }
  }

  for rank in 1..@order.size {
    if @is_drawable(rank, shape_of) { return rank }
  }

  @order.size
}

// The item is judged as if it were the heaviest, so that its size is the scale or its cap.
fn Job.is_drawable<T, E>(self, rank: Size, shape_of: fn(T, ItemSize, Int) -> Mask fails E) -> Bool
    fails E {
  proved require rank < @order.size
  claim if succeeds { result == @can_draw(rank, shape_of) }

  @least_scale_for(rank, @weights[@order[rank]], @scales[0], shape_of) is not none
}

// Lists items that are set aside, each with the reason that its shape gives at `scale`, or at its
// cap.
fn leave_out<T, E>(
  order: [Size],
  items: [Item<T>],
  homes: [Home?],
  caps: [Int?],
  scale: ItemSize,
  options: Options,
  shape_of: fn(T, ItemSize, Int) -> Mask fails E,
) -> List<LeftOut> fails E {
  proved require every item in order { item < items.size }
  claim if succeeds {
    result.size == order.size and every at, left in result { left.item == order[at] }
  }

  claim if succeeds {
    every left in result {
      left.item < items.size
        and (left.reason is :blank) == is_always_blank(
          items[left.item].value,
          home_at(left.item, homes),
          with_cap(scale, cap_at(left.item, caps), options.min_size),
          options.rotations,
          shape_of,
        )
    }
  }

  var left_out = List<LeftOut>()
  for item in order {
    (size, allowed) = (capped(scale, item, caps, options.min_size), options.rotations[..])
    rotations = home_of(item, homes).map(home => home.rotations_to_try(allowed)) else copy allowed
    prove is_always_blank(items[item].value, none, size, rotations, shape_of)
      == is_always_blank(items[item].value, home_at(item, homes), size, allowed, shape_of)

    // Only `is_blank` and `place_item` call the drawing function, and neither does so above a cap.
    prove is_within_cap(size, cap_at(item, caps), options.min_size)
    reason = if is_blank(items[item].value, size, rotations, shape_of) {
      Reason.blank
    } else {
      :no_room
    }

    left_out.push(LeftOut { item, reason })
  }

  left_out
}

fn is_blank<T, E>(
  value: T,
  size: ItemSize,
  rotations: [Int],
  shape_of: fn(T, ItemSize, Int) -> Mask fails E,
) -> Bool fails E {
  claim if succeeds {
    result == is_always_blank(value, none, size, rotations, shape_of)
  }

  for rotation in rotations {
    if shape_of(value, size, rotation).count() != 0 { return false }
  }

  true
}
