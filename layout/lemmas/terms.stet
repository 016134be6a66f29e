// Words that only the proofs need. Those of the promises are in promises.stet.

part of job

// This and `is_fair` gather the promises that an attempt's cloud keeps all the way up to `arrange`,
// so that the functions between needn't list them. These hold for any drawing function.
spec fn is_sound<T>(cloud: Cloud, request: Request<T>) -> Bool {
  are_apart(cloud.placed)
    and are_inside(cloud.placed, request.silhouette)
    and are_spaced(cloud.placed, request.options.padding)
    and cloud.sizes_follow(request.weights)
    and request.are_pins_kept(cloud.placed)
    and request.options.min_size <= cloud.scale <= request.scales[0]
}

// These ask what the drawing function returns, so they only apply to one that has no effects.
pub spec fn is_fair<T, E>(
  cloud: Cloud,
  kept: [Size],
  request: Request<T>,
  shape_of: fn(T, ItemSize, Int) -> Mask fails E,
) -> Bool {
  require every item in kept { item < request.items.size }

  (every placed in cloud.placed { request.is_as_drawn(placed, shape_of) })
    and request.are_homes_followed(cloud.placed, shape_of)
    and request.leaves_out_fairly(cloud, kept, shape_of)
    and request.shrank_enough(cloud, kept, shape_of)
}

// The cloud is sound, and has just the items in `kept`, each at the size that it should have.
spec fn is_answer_for<T>(cloud: Cloud, kept: [Size], request: Request<T>) -> Bool {
  require every item in kept { item < request.items.size }

  is_sound(cloud, request)
    and request.has_sizes(cloud, kept)
    and lists_just(cloud, kept, request.items.size)
    and every left in cloud.left_out { kept.has(left.item) }
}

// The cloud is sound, keeps to the caps, and lists all the items in order.
pub spec fn is_complete<T>(cloud: Cloud, request: Request<T>) -> Bool {
  is_sound(cloud, request)
    and cloud.keeps_caps(request.caps, request.options.min_size)
    and cloud.lists_each_once(request.items.size)
    and cloud.is_in_order(request.weights)
}

// The cloud lists the items in `kept`, and no others of the `count` that there are.
spec fn lists_just(cloud: Cloud, kept: [Size], count: Int) -> Bool {
  cloud.placed.size + cloud.left_out.size == kept.size and every item in 0..count {
    times_listed(item, cloud.placed, cloud.left_out) == kept.count(listed => listed == item)
  }
}

// These are the rotations and the target that an item with this home should have.
spec fn Choices.suit(self, home: Home?, silhouette: Mask, allowed: [Int]) -> Bool {
  opaque

  (every rotation: Int {
    @rotations.has(rotation) == (allowed.has(rotation) and may_face(home, rotation, allowed))
  })
    and match home {
      some(place) => @rotations.first() == place.counted_rotation(allowed)
        and @target
          == if place.is_pinned {
            Target.on(place.cell(silhouette))
          } else {
            :near(place.cell(silhouette))
          }
      none => @target is :spiral(_)
    }
}

// `turns` has each rank once, in the order of their items' turns.
spec fn are_turns<T>(turns: [Size], kept: [Size], request: Request<T>) -> Bool {
  turns.size == kept.size
    and (every rank in turns { rank < kept.size })
    and (every j in 0..turns.size {
      every i in 0..j { request.has_turn_before(kept[turns[i]], kept[turns[j]]) }
    })
    and every item in 0..request.items.size {
      turns.count(rank => kept.get(rank) == item) == kept.count(listed => listed == item)
    }
}

// Whether the value has no cells at this size, at any of these rotations.
spec fn has_no_cells<T, E>(
  value: T,
  size: ItemSize,
  rotations: [Int],
  shape_of: fn(T, ItemSize, Int) -> Mask fails E,
) -> Bool {
  every rotation in rotations {
    mask_of(value, size, rotation, shape_of) is some(mask) and mask.is_blank()
  }
}

// This is the other cloud, with its lists in any order.
spec fn reorders(cloud: Cloud, other: Cloud) -> Bool {
  cloud.scale == other.scale
    and is_permutation(cloud.placed, other.placed)
    and is_permutation(cloud.left_out, other.left_out)
}

// Neither list has an item twice.
spec fn has_no_repeats(cloud: Cloud) -> Bool {
  (every j in 0..cloud.placed.size {
    every i in 0..j { cloud.placed[i].item != cloud.placed[j].item }
  })
    and every j in 0..cloud.left_out.size {
      every i in 0..j { cloud.left_out[i].item != cloud.left_out[j].item }
    }
}
