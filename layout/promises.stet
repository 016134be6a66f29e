// The claims about a cloud are written in terms of these definitions, which are never compiled.

part of cloud

// Each of `count` items is either placed once or left out once, and nothing else is listed.
pub spec fn Cloud.lists_each_once(self, count: Int) -> Bool {
  @placed.size + @left_out.size == count
    and every item in 0..count { times_listed(item, @placed, @left_out) == 1 }
}

// These items come first in `left_out`.
pub spec fn Cloud.leaves_out_first(self, items: [Size]) -> Bool {
  items.size <= @left_out.size and every at, item in items { @left_out[at].item == item }
}

pub spec fn times_listed(item: Int, placed: [Placement], left_out: [LeftOut]) -> Int {
  placed.count(placement => placement.item == item) + left_out.count(left => left.item == item)
}

// A heavier item is never drawn smaller than a lighter one.
pub spec fn Cloud.sizes_follow(self, weights: [F64]) -> Bool {
  (every placement in @placed { placement.item < weights.size }) and every a in @placed {
    every b in @placed {
      if weights[a.item] > weights[b.item] { a.size >= b.size }
    }
  }
}

// No item is larger than its cap.
pub spec fn Cloud.keeps_caps(self, caps: [Int?], min_size: Int) -> Bool {
  every placed in @placed {
    is_within_cap(placed.size, cap_at(placed.item, caps), min_size)
  }
}

// The mask has cells, and is what `shape_of` gives for this item, its size and an allowed rotation.
pub spec fn is_as_drawn<T, E>(
  placed: Placement,
  items: [Item<T>],
  rotations: [Int],
  shape_of: fn(T, ItemSize, Int) -> Mask fails E,
) -> Bool {
  placed.item < items.size
    and rotations.has(placed.rotation)
    and not placed.mask.is_blank()
    and shape_of(items[placed.item].value, placed.size, placed.rotation) returns mask
    and mask == placed.mask
}

// Both lists have the heaviest item first, and items of equal weight in the order they were given.
pub spec fn Cloud.is_in_order(self, weights: [F64]) -> Bool {
  (every j in 0..@placed.size {
    every i in 0..j { goes_before(@placed[i].item, @placed[j].item, weights) }
  })
    and every j in 0..@left_out.size {
      every i in 0..j { goes_before(@left_out[i].item, @left_out[j].item, weights) }
    }
}

// The size of the item at `rank`. It follows the formula, but is never more than the one before.
pub spec fn size_by_weight(
  rank: Int,
  order: [Size],
  weights: [F64],
  scale: ItemSize,
  options: Options,
) -> ItemSize {
  require 0 <= rank < order.size, every item in order { item < weights.size }
  decreases rank

  limit = if rank == 0 { scale } else { size_by_weight(rank - 1, order, weights, scale, options) }
  size_by_formula(
    weights[order[rank]],
    weights[order[0]],
    options.growth,
    scale,
    options.min_size,
    limit,
  )
}

// The size that its weight gives the item at `rank`, or its cap if that's less.
pub spec fn capped_size(
  rank: Int,
  order: [Size],
  weights: [F64],
  caps: [Int?],
  scale: ItemSize,
  options: Options,
) -> ItemSize {
  require 0 <= rank < order.size, every item in order { item < weights.size }

  with_cap(
    size_by_weight(rank, order, weights, scale, options),
    cap_at(order[rank], caps),
    options.min_size,
  )
}

pub spec fn is_heavier(a: Int, b: Int, weights: [F64]) -> Bool {
  0 <= a < weights.size and 0 <= b < weights.size and weights[a] > weights[b]
}

// Whether the item at `rank` may have this size. That's its capped size, or the size of a heavier
// item that's placed, whichever is least. Only a pinned item may be smaller still, and then it has
// the capped size of a heavier item that isn't pinned.
pub spec fn may_have_size(
  size: Int,
  rank: Int,
  order: [Size],
  weights: [F64],
  homes: [Home?],
  caps: [Int?],
  placed: [Placement],
  scale: ItemSize,
  options: Options,
) -> Bool {
  opaque

  require 0 <= rank < order.size, every item in order { item < weights.size }

  (item, own) = (order[rank], capped_size(rank, order, weights, caps, scale, options))
  size <= own
    and (every other in placed {
      if is_heavier(other.item, item, weights) { size <= other.size }
    })
    and (size == own
      or (any other in placed { is_heavier(other.item, item, weights) and size == other.size })
      or (is_pin(home_at(item, homes)) and any later in 0..order.size {
        is_heavier(order[later], item, weights)
          and not is_pin(home_at(order[later], homes))
          and size == capped_size(later, order, weights, caps, scale, options)
      }))
}

// Each placed item has the size that it should at this cloud's scale.
pub spec fn Cloud.has_sizes(
  self,
  order: [Size],
  weights: [F64],
  homes: [Home?],
  caps: [Int?],
  options: Options,
) -> Bool {
  require every item in order { item < weights.size }

  every placed in @placed {
    any rank in 0..order.size {
      placed.item == order[rank]
        and may_have_size(placed.size, rank, order, weights, homes, caps, @placed, @scale, options)
    }
  }
}

// The item fits nowhere among those that were placed before its turn, and it's listed as blank just
// if it has no cells at any rotation. In a silhouette with no cells, nothing is drawn.
pub spec fn had_no_room<T, E>(
  reason: Reason,
  value: T,
  home: Home?,
  size: ItemSize,
  earlier: [Placement],
  silhouette: Mask,
  options: Options,
  shape_of: fn(T, ItemSize, Int) -> Mask fails E,
) -> Bool {
  opaque

  if silhouette.is_blank() { return reason is :no_room }
  fits_nowhere(value, home, size, options.rotations, silhouette, earlier, options.padding, shape_of)
    and (reason is :blank) == is_always_blank(value, home, size, options.rotations, shape_of)
}

// Whether the item at `rank` is important at this scale.
pub spec fn matters(
  rank: Int,
  order: [Size],
  weights: [F64],
  homes: [Home?],
  caps: [Int?],
  placed: [Placement],
  scale: ItemSize,
  options: Options,
) -> Bool {
  require 0 <= rank < order.size, every item in order { item < weights.size }

  match options.important {
    :above_min_size =>
      not may_have_size(options.min_size, rank, order, weights, homes, caps, placed, scale, options)
    :heaviest(count) => rank < count
    :all => true
  }
}

// Whether the item wouldn't fit at any of the `scales` below `scale`, with the silhouette to
// itself.
pub spec fn never_fits<T, E>(
  value: T,
  home: Home?,
  cap: Int?,
  weight: F64,
  heaviest: F64,
  scales: [ItemSize],
  scale: Int,
  silhouette: Mask,
  options: Options,
  shape_of: fn(T, ItemSize, Int) -> Mask fails E,
) -> Bool {
  opaque

  silhouette.is_blank() or every smaller in scales {
    by_weight =
      size_by_formula(weight, heaviest, options.growth, smaller, options.min_size, smaller)
    size = with_cap(by_weight, cap, options.min_size)
    smaller >= scale
      or fits_nowhere(value, home, size, options.rotations, silhouette, [], 0, shape_of)
  }
}

// Whether the item fits by itself at one of the `scales`, at the size that it would have there if
// it were the heaviest.
pub spec fn can_be_drawn<T, E>(
  value: T,
  home: Home?,
  cap: Int?,
  scales: [ItemSize],
  silhouette: Mask,
  options: Options,
  shape_of: fn(T, ItemSize, Int) -> Mask fails E,
) -> Bool {
  any scale in scales {
    size = with_cap(full_size(scale, options), cap, options.min_size)
    fits_alone(value, home, size, options.rotations, silhouette, shape_of)
  }
}

// The size that the formula gives the heaviest item, which is the scale as nearly as an F64 holds
// it.
pub spec fn full_size(scale: ItemSize, options: Options) -> ItemSize {
  opaque

  size_by_formula(1.0, 1.0, options.growth, scale, options.min_size, scale)
}

// Whether the item has cells at one of the rotations, and fits there with the silhouette to itself.
pub spec fn fits_alone<T, E>(
  value: T,
  home: Home?,
  size: ItemSize,
  rotations: [Int],
  silhouette: Mask,
  shape_of: fn(T, ItemSize, Int) -> Mask fails E,
) -> Bool {
  any rotation in rotations {
    may_face(home, rotation, rotations)
      and mask_of(value, size, rotation, shape_of) is some(mask)
      and has_room(mask, pin_of(home, silhouette), silhouette, [], 0)
  }
}

// How many items come before the first one that can be drawn.
pub spec fn set_aside_count<T, E>(
  items: [Item<T>],
  weights: [F64],
  homes: [Home?],
  caps: [Int?],
  silhouette: Mask,
  options: Options,
  shape_of: fn(T, ItemSize, Int) -> Mask fails E,
) -> Int {
  require items.size == weights.size, every weight in weights { weight.is_finite() }

  scales = scales_of(silhouette, options)
  heaviest_first(weights).find_where(item => {
    can_be_drawn(
      items[item].value,
      home_at(item, homes),
      cap_at(item, caps),
      scales,
      silhouette,
      options,
      shape_of,
    )
  }) else weights.size
}

// A set-aside item is listed as blank just if it has no cells at any rotation at the cloud's scale,
// or its cap if that's less, and the silhouette has some.
pub spec fn is_set_aside_as<T, E>(
  reason: Reason,
  value: T,
  home: Home?,
  cap: Int?,
  scale: ItemSize,
  silhouette: Mask,
  options: Options,
  shape_of: fn(T, ItemSize, Int) -> Mask fails E,
) -> Bool {
  opaque

  size = with_cap(scale, cap, options.min_size)
  (reason is :blank)
    == (not silhouette.is_blank()
      and is_always_blank(value, home, size, options.rotations, shape_of))
}

// An item in `order` is only left out if it's blank, or had no room at any rotation when its turn
// came.
pub spec fn Cloud.had_no_room_for<T, E>(
  self,
  order: [Size],
  items: [Item<T>],
  weights: [F64],
  homes: [Home?],
  caps: [Int?],
  silhouette: Mask,
  options: Options,
  shape_of: fn(T, ItemSize, Int) -> Mask fails E,
) -> Bool {
  require items.size == weights.size, every item in order { item < weights.size }

  every left in @left_out {
    every rank, item in order {
      if item == left.item {
        any size: ItemSize {
          may_have_size(size, rank, order, weights, homes, caps, @placed, @scale, options)
            and had_no_room(
              left.reason,
              items[item].value,
              home_at(item, homes),
              size,
              placed_before(item, @placed, weights, homes),
              silhouette,
              options,
              shape_of,
            )
        }
      }
    }
  }
}

// A pinned item is at its home. Any other item with a home keeps its home's rotation if that has
// room anywhere among the `earlier` items, is at its home if it has room there, and is as near to
// it as its mask can be.
pub spec fn is_nearest_its_home<T, E>(
  placed: Placement,
  value: T,
  home: Home?,
  earlier: [Placement],
  silhouette: Mask,
  options: Options,
  shape_of: fn(T, ItemSize, Int) -> Mask fails E,
) -> Bool {
  opaque

  place = home else return true
  (cell, rotation) = (place.cell(silhouette), place.counted_rotation(options.rotations))
  is_home = placed.rotation == rotation and placed.is_on(cell.x, cell.y)
  if place.is_pinned { return is_home }

  mask_of(value, placed.size, rotation, shape_of) is some(mask)
    and (placed.rotation == rotation
      or not has_room(mask, none, silhouette, earlier, options.padding))
    and (is_home or not has_room(mask, cell, silhouette, earlier, options.padding))
    and placed.is_nearest(cell, silhouette, earlier, options.padding)
}

// Each placed item went where its home sent it, when its turn came.
pub spec fn are_homes_followed<T, E>(
  placed: [Placement],
  items: [Item<T>],
  weights: [F64],
  homes: [Home?],
  silhouette: Mask,
  options: Options,
  shape_of: fn(T, ItemSize, Int) -> Mask fails E,
) -> Bool {
  every placement in placed {
    placement.item < items.size
      and is_nearest_its_home(
        placement,
        items[placement.item].value,
        home_at(placement.item, homes),
        placed_before(placement.item, placed, weights, homes),
        silhouette,
        options,
        shape_of,
      )
  }
}

// Each pinned item that's placed has its home's cell for its middle, and its home's rotation.
pub spec fn are_pins_kept(
  placed: [Placement],
  homes: [Home?],
  silhouette: Mask,
  rotations: [Int],
) -> Bool {
  every placement in placed {
    is_on_its_pin(placement, home_at(placement.item, homes), silhouette, rotations)
  }
}

pub spec fn is_on_its_pin(
  placed: Placement,
  home: Home?,
  silhouette: Mask,
  rotations: [Int],
) -> Bool {
  opaque

  pin = home else return true
  cell = pin.cell(silhouette)
  not pin.is_pinned
    or (placed.is_on(cell.x, cell.y) and placed.rotation == pin.counted_rotation(rotations))
}

// An important item in `order` isn't left out while a smaller scale has room for it.
pub spec fn Cloud.shrank_enough<T, E>(
  self,
  order: [Size],
  items: [Item<T>],
  weights: [F64],
  homes: [Home?],
  caps: [Int?],
  scales: [ItemSize],
  silhouette: Mask,
  options: Options,
  shape_of: fn(T, ItemSize, Int) -> Mask fails E,
) -> Bool {
  require items.size == weights.size, every item in order { item < weights.size }

  @scale <= options.min_size or every left in @left_out {
    every rank, item in order {
      if item == left.item
          and left.reason is :no_room
          and matters(rank, order, weights, homes, caps, @placed, @scale, options) {
        (weight, heaviest) = (weights[item], weights[order[0]])
        never_fits(
          items[item].value,
          home_at(item, homes),
          cap_at(item, caps),
          weight,
          heaviest,
          scales,
          @scale,
          silhouette,
          options,
          shape_of,
        )
      }
    }
  }
}

// Pinned items have their turns before the others, and otherwise the turns go by weight.
pub spec fn has_turn_before(a: Int, b: Int, weights: [F64], homes: [Home?]) -> Bool {
  (is_a_pinned, is_b_pinned) = (is_pin(home_at(a, homes)), is_pin(home_at(b, homes)))
  if is_a_pinned == is_b_pinned { goes_before(a, b, weights) } else { is_a_pinned }
}

pub spec fn placed_before(
  item: Int,
  placed: [Placement],
  weights: [F64],
  homes: [Home?],
) -> [Placement] {
  placed.filter(placement => has_turn_before(placement.item, item, weights, homes))
}

// Whether there's no room for the item at this size, at any of the rotations.
pub spec fn fits_nowhere<T, E>(
  value: T,
  home: Home?,
  size: ItemSize,
  rotations: [Int],
  silhouette: Mask,
  placed: [Placement],
  padding: Int,
  shape_of: fn(T, ItemSize, Int) -> Mask fails E,
) -> Bool {
  every rotation in rotations {
    if may_face(home, rotation, rotations) {
      mask_of(value, size, rotation, shape_of) is some(mask)
        and not has_room(mask, pin_of(home, silhouette), silhouette, placed, padding)
    }
  }
}

pub spec fn is_always_blank<T, E>(
  value: T,
  home: Home?,
  size: ItemSize,
  rotations: [Int],
  shape_of: fn(T, ItemSize, Int) -> Mask fails E,
) -> Bool {
  every rotation in rotations {
    if may_face(home, rotation, rotations) {
      mask_of(value, size, rotation, shape_of) is some(mask) and mask.is_blank()
    }
  }
}

// What the drawing function returns, if it does. This calls it directly as well, since that's how
// the prover knows which claims to leave out for a drawing function that has effects.
pub spec fn mask_of<T, E>(
  value: T,
  size: ItemSize,
  rotation: Int,
  shape_of: fn(T, ItemSize, Int) -> Mask fails E,
) -> Mask? {
  if draw(value, size, rotation, shape_of) returns _ and shape_of(value, size, rotation) returns _ {
    draw(value, size, rotation, shape_of)
  } else {
    none
  }
}

// Only claims call this. If a drawing function may panic, the prover can only tell that a call of
// it returned by asking that of a named function. The result is optional so that the prover can
// also tell that two such calls agree.
fn draw<T, E>(
  value: T,
  size: ItemSize,
  rotation: Int,
  shape_of: fn(T, ItemSize, Int) -> Mask fails E,
) -> Mask? {
  shape_of(value, size, rotation) catch _ { return none }
}
