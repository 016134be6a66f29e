// The words that the promises of `arrange` are written in. None of this is compiled.
//
// An *item* is an index in the request's items. `kept` lists those that aren't set aside, with the
// heaviest first, and a *rank* is an index in that.

part of cloud

// Listing

// Each of `count` items is either placed once or left out once, and nothing else is listed.
pub spec fn Cloud.lists_each_once(self, count: Int) -> Bool {
  @placed.size + @left_out.size == count
    and every item in 0..count { times_listed(item, @placed, @left_out) == 1 }
}

pub spec fn times_listed(item: Int, placed: [Placement], left_out: [LeftOut]) -> Int {
  placed.count(placement => placement.item == item) + left_out.count(left => left.item == item)
}

// Both lists have the heaviest item first, and items of equal weight in the order they were given.
pub spec fn Cloud.is_in_order(self, weights: [F64]) -> Bool {
  (every j in 0..@placed.size {
    every i in 0..j { goes_before(@placed[i].item, @placed[j].item, weights) }
  })
    and every j in 0..@left_out.size {
      every i in 0..j { goes_before(@left_out[i].item, @left_out[j].item, weights) }
    }
}

// Shapes

// The mask has cells, and is what `shape_of` gives for this item, its size and an allowed rotation.
pub spec fn Request.is_as_drawn<T, E>(
  self,
  placed: Placement,
  shape_of: fn(T, ItemSize, Int) -> Mask fails E,
) -> Bool {
  placed.item < @items.size
    and @options.rotations.has(placed.rotation)
    and not placed.mask.is_blank()
    and shape_of(@items[placed.item].value, placed.size, placed.rotation) returns mask
    and mask == placed.mask
}

// Whether the item has no cells at this size, at any rotation that it may have.
pub spec fn Request.is_always_blank<T, E>(
  self,
  item: Int,
  size: ItemSize,
  shape_of: fn(T, ItemSize, Int) -> Mask fails E,
) -> Bool {
  require 0 <= item < @items.size

  every rotation in @options.rotations {
    if may_face(home_at(item, @homes), rotation, @options.rotations) {
      mask_of(@items[item].value, size, rotation, shape_of) is some(mask) and mask.is_blank()
    }
  }
}

// Whether the item has cells at a rotation that it may have, and fits with the silhouette to
// itself.
pub spec fn Request.fits_alone<T, E>(
  self,
  item: Int,
  size: ItemSize,
  shape_of: fn(T, ItemSize, Int) -> Mask fails E,
) -> Bool {
  require 0 <= item < @items.size

  home = home_at(item, @homes)
  any rotation in @options.rotations {
    may_face(home, rotation, @options.rotations)
      and mask_of(@items[item].value, size, rotation, shape_of) is some(mask)
      and has_room(mask, pin_of(home, @silhouette), @silhouette, [], 0)
  }
}

// Whether there's no room for the item among these others, at any rotation that it may have.
pub spec fn Request.fits_nowhere<T, E>(
  self,
  item: Int,
  size: ItemSize,
  placed: [Placement],
  padding: Int,
  shape_of: fn(T, ItemSize, Int) -> Mask fails E,
) -> Bool {
  require 0 <= item < @items.size

  home = home_at(item, @homes)
  every rotation in @options.rotations {
    if may_face(home, rotation, @options.rotations) {
      mask_of(@items[item].value, size, rotation, shape_of) is some(mask)
        and not has_room(mask, pin_of(home, @silhouette), @silhouette, placed, padding)
    }
  }
}

// What the drawing function returns, if it does. This calls it directly as well, since that's how
// the prover knows which claims to leave out for a drawing function that has effects.
pub spec fn mask_of<T, E>(
  value: T,
  size: ItemSize,
  rotation: Int,
  shape_of: fn(T, ItemSize, Int) -> Mask fails E,
) -> Mask? {
  if draw(value, size, rotation, shape_of) returns _ and shape_of(value, size, rotation) returns _ {
    draw(value, size, rotation, shape_of)
  } else {
    none
  }
}

// Only claims call this. If a drawing function may panic, the prover can only tell that a call of
// it returned by asking that of a named function. The result is optional so that the prover can
// also tell that two such calls agree.
fn draw<T, E>(
  value: T,
  size: ItemSize,
  rotation: Int,
  shape_of: fn(T, ItemSize, Int) -> Mask fails E,
) -> Mask? {
  shape_of(value, size, rotation) catch _ { return none }
}

// Sizes

// A heavier item is never drawn smaller than a lighter one.
pub spec fn Cloud.sizes_follow(self, weights: [F64]) -> Bool {
  (every placement in @placed { placement.item < weights.size }) and every a in @placed {
    every b in @placed {
      if weights[a.item] > weights[b.item] { a.size >= b.size }
    }
  }
}

// No item is larger than its cap.
pub spec fn Cloud.keeps_caps(self, caps: [Int?], min_size: Int) -> Bool {
  every placed in @placed {
    is_within_cap(placed.size, cap_at(placed.item, caps), min_size)
  }
}

// The `count` heaviest items come first in `left_out`, and sizes are measured from the next.
pub spec fn Request.has_sizes_after<T>(self, cloud: Cloud, count: Int) -> Bool {
  require 0 <= count <= @order.size

  cloud.leaves_out_first(@order[..count]) and @has_sizes(cloud, @order[count..])
}

// These items come first in `left_out`.
pub spec fn Cloud.leaves_out_first(self, items: [Size]) -> Bool {
  items.size <= @left_out.size and every at, item in items { @left_out[at].item == item }
}

// Each placed item is one of `kept`, and has the size that it should at the cloud's scale.
pub spec fn Request.has_sizes<T>(self, cloud: Cloud, kept: [Size]) -> Bool {
  require every item in kept { item < @items.size }

  every placed in cloud.placed {
    any rank in 0..kept.size {
      placed.item == kept[rank]
        and @may_have_size(placed.size, rank, kept, cloud.placed, cloud.scale)
    }
  }
}

// Whether the item at `rank` may have this size. That's its capped size, or the size of a heavier
// item that's placed, whichever is least. Only a pinned item may be smaller still, and then it has
// the capped size of a heavier item that isn't pinned.
pub spec fn Request.may_have_size<T>(
  self,
  size: Int,
  rank: Int,
  kept: [Size],
  placed: [Placement],
  scale: ItemSize,
) -> Bool {
  opaque

  require 0 <= rank < kept.size, every item in kept { item < @items.size }

  (item, capped) = (kept[rank], @capped_size(rank, kept, scale))
  size <= capped
    and (every other in placed {
      if @is_heavier(other.item, item) { size <= other.size }
    })
    and (size == capped
      or (any other in placed { @is_heavier(other.item, item) and size == other.size })
      or (@is_pinned(item) and any later in 0..kept.size {
        @is_heavier(kept[later], item)
          and not @is_pinned(kept[later])
          and size == @capped_size(later, kept, scale)
      }))
}

// The size that its weight gives the item at `rank`, or its cap if that's less.
pub spec fn Request.capped_size<T>(self, rank: Int, kept: [Size], scale: ItemSize) -> ItemSize {
  require 0 <= rank < kept.size, every item in kept { item < @items.size }

  with_cap(@size_by_weight(rank, kept, scale), cap_at(kept[rank], @caps), @options.min_size)
}

// This follows the formula, but is never more than it is for the rank before.
pub spec fn Request.size_by_weight<T>(self, rank: Int, kept: [Size], scale: ItemSize) -> ItemSize {
  require 0 <= rank < kept.size, every item in kept { item < @items.size }
  decreases rank

  limit = if rank == 0 { scale } else { @size_by_weight(rank - 1, kept, scale) }
  (weight, heaviest) = (@weights[kept[rank]], @weights[kept[0]])
  size_by_formula(weight, heaviest, @options.growth, scale, @options.min_size, limit)
}

pub spec fn Request.is_heavier<T>(self, a: Int, b: Int) -> Bool {
  0 <= a < @weights.size and 0 <= b < @weights.size and @weights[a] > @weights[b]
}

// Setting aside

// How many items come before the first one that can be drawn.
pub spec fn Request.set_aside_count<T, E>(
  self,
  shape_of: fn(T, ItemSize, Int) -> Mask fails E,
) -> Int {
  @order.find_where(item => @can_be_drawn(item, shape_of)) else @order.size
}

// Whether the item fits by itself at one of the scales, at the size that it would have there if it
// were the heaviest.
pub spec fn Request.can_be_drawn<T, E>(
  self,
  item: Int,
  shape_of: fn(T, ItemSize, Int) -> Mask fails E,
) -> Bool {
  require 0 <= item < @items.size

  any scale in @scales {
    size = with_cap(full_size(scale, @options), cap_at(item, @caps), @options.min_size)
    @fits_alone(item, size, shape_of)
  }
}

// The size that the formula gives the heaviest item, which is the scale as nearly as an F64 holds
// it.
pub spec fn full_size(scale: ItemSize, options: Options) -> ItemSize {
  opaque

  size_by_formula(1.0, 1.0, options.growth, scale, options.min_size, scale)
}

// A set-aside item is listed as blank just if it has no cells at any rotation at the cloud's scale,
// or its cap if that's less, and the silhouette has some.
pub spec fn Request.is_set_aside_as<T, E>(
  self,
  left: LeftOut,
  scale: ItemSize,
  shape_of: fn(T, ItemSize, Int) -> Mask fails E,
) -> Bool {
  opaque

  size = with_cap(scale, cap_at(left.item, @caps), @options.min_size)
  left.item < @items.size
    and (left.reason is :blank)
      == (not @silhouette.is_blank() and @is_always_blank(left.item, size, shape_of))
}

// Turns

// Pinned items have their turns before the others, and otherwise the turns go by weight.
pub spec fn Request.has_turn_before<T>(self, a: Int, b: Int) -> Bool {
  if @is_pinned(a) == @is_pinned(b) { goes_before(a, b, @weights) } else { @is_pinned(a) }
}

pub spec fn Request.is_pinned<T>(self, item: Int) -> Bool { is_pin(home_at(item, @homes)) }

pub spec fn Request.placed_before<T>(self, item: Int, placed: [Placement]) -> [Placement] {
  placed.filter(placement => @has_turn_before(placement.item, item))
}

// An item in `kept` is only left out if it's blank, or had no room at any rotation when its turn
// came.
pub spec fn Request.leaves_out_fairly<T, E>(
  self,
  cloud: Cloud,
  kept: [Size],
  shape_of: fn(T, ItemSize, Int) -> Mask fails E,
) -> Bool {
  require every item in kept { item < @items.size }

  every left in cloud.left_out {
    every rank, item in kept {
      if item == left.item {
        earlier = @placed_before(item, cloud.placed)
        any size: ItemSize {
          @may_have_size(size, rank, kept, cloud.placed, cloud.scale)
            and @had_no_room(item, left.reason, size, earlier, shape_of)
        }
      }
    }
  }
}

// The item fits nowhere among the `earlier` ones, and its reason is `blank` just if it has no cells
// at any rotation. In a silhouette with no cells, nothing is drawn.
pub spec fn Request.had_no_room<T, E>(
  self,
  item: Int,
  reason: Reason,
  size: ItemSize,
  earlier: [Placement],
  shape_of: fn(T, ItemSize, Int) -> Mask fails E,
) -> Bool {
  opaque

  require 0 <= item < @items.size

  if @silhouette.is_blank() { return reason is :no_room }
  @fits_nowhere(item, size, earlier, @options.padding, shape_of)
    and (reason is :blank) == @is_always_blank(item, size, shape_of)
}

// Homes and pins

pub spec fn Request.are_pins_kept<T>(self, placed: [Placement]) -> Bool {
  every placement in placed { @is_on_its_pin(placement) }
}

// If the item is pinned, it has its home's cell for its middle, and its home's rotation.
pub spec fn Request.is_on_its_pin<T>(self, placed: Placement) -> Bool {
  opaque

  pin = home_at(placed.item, @homes) else return true
  (cell, rotation) = (pin.cell(@silhouette), pin.counted_rotation(@options.rotations))
  not pin.is_pinned or (placed.is_on(cell.x, cell.y) and placed.rotation == rotation)
}

// Each placed item went where its home sent it, when its turn came.
pub spec fn Request.are_homes_followed<T, E>(
  self,
  placed: [Placement],
  shape_of: fn(T, ItemSize, Int) -> Mask fails E,
) -> Bool {
  every placement in placed {
    @is_nearest_its_home(placement, @placed_before(placement.item, placed), shape_of)
  }
}

// A pinned item is at its home. Any other item with a home keeps its home's rotation if that has
// room anywhere among the `earlier` items, is at its home if it has room there, and is as near to
// it as its mask can be.
pub spec fn Request.is_nearest_its_home<T, E>(
  self,
  placed: Placement,
  earlier: [Placement],
  shape_of: fn(T, ItemSize, Int) -> Mask fails E,
) -> Bool {
  opaque

  if placed.item >= @items.size { return false }
  home = home_at(placed.item, @homes) else return true
  (cell, rotation) = (home.cell(@silhouette), home.counted_rotation(@options.rotations))
  is_home = placed.rotation == rotation and placed.is_on(cell.x, cell.y)
  if home.is_pinned { return is_home }

  padding = @options.padding
  mask_of(@items[placed.item].value, placed.size, rotation, shape_of) is some(mask)
    and (placed.rotation == rotation or not has_room(mask, none, @silhouette, earlier, padding))
    and (is_home or not has_room(mask, cell, @silhouette, earlier, padding))
    and placed.is_nearest(cell, @silhouette, earlier, padding)
}

// Shrinking

// An important item in `kept` isn't left out while a smaller scale has room for it.
pub spec fn Request.shrank_enough<T, E>(
  self,
  cloud: Cloud,
  kept: [Size],
  shape_of: fn(T, ItemSize, Int) -> Mask fails E,
) -> Bool {
  require every item in kept { item < @items.size }

  cloud.scale <= @options.min_size or every left in cloud.left_out {
    every rank, item in kept {
      if item == left.item
          and left.reason is :no_room
          and @matters(rank, kept, cloud.placed, cloud.scale) {
        @never_fits(item, @weights[kept[0]], cloud.scale, shape_of)
      }
    }
  }
}

// Whether the item at `rank` is important at this scale.
pub spec fn Request.matters<T>(
  self,
  rank: Int,
  kept: [Size],
  placed: [Placement],
  scale: ItemSize,
) -> Bool {
  require 0 <= rank < kept.size, every item in kept { item < @items.size }

  match @options.important {
    :above_min_size => not @may_have_size(@options.min_size, rank, kept, placed, scale)
    :heaviest(count) => rank < count
    :all => true
  }
}

// Whether the item wouldn't fit by itself at any of the scales that are less than `below`, or at
// any at all if that's none. Sizes are measured from the weight `heaviest`.
pub spec fn Request.never_fits<T, E>(
  self,
  item: Int,
  heaviest: F64,
  below: ItemSize?,
  shape_of: fn(T, ItemSize, Int) -> Mask fails E,
) -> Bool {
  opaque

  require 0 <= item < @items.size

  (growth, min_size) = (@options.growth, @options.min_size)
  @silhouette.is_blank() or every scale in @scales {
    share = size_by_formula(@weights[item], heaviest, growth, scale, min_size, scale)
    size = with_cap(share, cap_at(item, @caps), min_size)
    (below is some(bound) and scale >= bound) or @fits_nowhere(item, size, [], 0, shape_of)
  }
}
