// Words that only the proofs need. Those of the promises are in promises.stet.

part of job

// The cloud lists the items in `order`, and no others of the `count` that there are.
spec fn lists_just(cloud: Cloud, order: [Size], count: Int) -> Bool {
  cloud.placed.size + cloud.left_out.size == order.size and every item in 0..count {
    times_listed(item, cloud.placed, cloud.left_out) == order.count(listed => listed == item)
  }
}

// These are the rotations and the target that an item with this home should have.
spec fn Choices.suit(self, home: Home?, silhouette: Mask, allowed: [Int]) -> Bool {
  opaque

  (every rotation: Int {
    @rotations.has(rotation) == (allowed.has(rotation) and may_face(home, rotation, allowed))
  })
    and match home {
      some(place) => @rotations.first() == place.counted_rotation(allowed)
        and @target
          == if place.is_pinned {
            Target.on(place.cell(silhouette))
          } else {
            :near(place.cell(silhouette))
          }
      none => @target is :spiral(_)
    }
}

// `turns` has each index of `order` once, in the order of their items' turns.
spec fn are_turns(turns: [Size], order: [Size], weights: [F64], homes: [Home?]) -> Bool {
  turns.size == order.size
    and (every rank in turns { rank < order.size })
    and (every j in 0..turns.size {
      every i in 0..j {
        has_turn_before(order[turns[i]], order[turns[j]], weights, homes)
      }
    })
    and every item in 0..weights.size {
      turns.count(rank => order.get(rank) == item) == order.count(listed => listed == item)
    }
}

// This is the other cloud, with its lists in any order.
spec fn reorders(cloud: Cloud, other: Cloud) -> Bool {
  cloud.scale == other.scale
    and is_permutation(cloud.placed, other.placed)
    and is_permutation(cloud.left_out, other.left_out)
}

// Neither list has an item twice.
spec fn has_no_repeats(cloud: Cloud) -> Bool {
  (every j in 0..cloud.placed.size {
    every i in 0..j { cloud.placed[i].item != cloud.placed[j].item }
  })
    and every j in 0..cloud.left_out.size {
      every i in 0..j { cloud.left_out[i].item != cloud.left_out[j].item }
    }
}

spec fn Job.home(self, rank: Int) -> Home? {
  require 0 <= rank < @order.size

  home_at(@order[rank], @homes)
}

spec fn Job.cap(self, rank: Int) -> Int? {
  require 0 <= rank < @order.size

  cap_at(@order[rank], @caps)
}

spec fn Job.may_have_size(
  self,
  size: Int,
  rank: Int,
  placed: [Placement],
  scale: ItemSize,
) -> Bool {
  require 0 <= rank < @order.size

  may_have_size(size, rank, @order, @weights, @homes, @caps, placed, scale, @options)
}

spec fn Job.fits_nowhere<T, E>(
  self,
  rank: Int,
  size: ItemSize,
  placed: [Placement],
  padding: Int,
  shape_of: fn(T, ItemSize, Int) -> Mask fails E,
) -> Bool {
  require 0 <= rank < @order.size

  value = @items[@order[rank]].value
  fits_nowhere(value, @home(rank), size, @options.rotations, @silhouette, placed, padding, shape_of)
}

spec fn Job.fits_alone<T, E>(
  self,
  rank: Int,
  size: ItemSize,
  shape_of: fn(T, ItemSize, Int) -> Mask fails E,
) -> Bool {
  require 0 <= rank < @order.size

  value = @items[@order[rank]].value
  fits_alone(value, @home(rank), size, @options.rotations, @silhouette, shape_of)
}

spec fn Job.never_fits<T, E>(
  self,
  rank: Int,
  heaviest: F64,
  scale: Int,
  shape_of: fn(T, ItemSize, Int) -> Mask fails E,
) -> Bool {
  require 0 <= rank < @order.size

  (value, weight) = (@items[@order[rank]].value, @weights[@order[rank]])
  never_fits(
    value,
    @home(rank),
    @cap(rank),
    weight,
    heaviest,
    @scales,
    scale,
    @silhouette,
    @options,
    shape_of,
  )
}

spec fn Job.can_draw<T, E>(
  self,
  rank: Int,
  shape_of: fn(T, ItemSize, Int) -> Mask fails E,
) -> Bool {
  require 0 <= rank < @order.size

  can_be_drawn(
    @items[@order[rank]].value,
    @home(rank),
    @cap(rank),
    @scales,
    @silhouette,
    @options,
    shape_of,
  )
}

spec fn Job.are_hopeless<T, E>(
  self,
  ranks: Set<Size>,
  scale: ItemSize,
  shape_of: fn(T, ItemSize, Int) -> Mask fails E,
) -> Bool {
  every rank in 0..@order.size {
    if ranks.has(rank) { @never_fits(rank, @weights[@order[0]], scale, shape_of) }
  }
}
