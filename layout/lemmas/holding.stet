// What the proofs about items that are held down need.

part of job

spec fn Job.capped_size(self, rank: Int, scale: ItemSize) -> ItemSize {
  require 0 <= rank < @order.size

  capped_size(rank, @order, @weights, @caps, scale, @options)
}

spec fn Job.outweighs(self, rank: Int, other: Int) -> Bool {
  require 0 <= rank < @order.size, 0 <= other < @order.size

  is_heavier(@order[rank], @order[other], @weights)
}

// The item is pinned, and this is the capped size of a heavier one that isn't.
spec fn Job.is_held_ahead(self, size: Int, rank: Int, scale: ItemSize) -> Bool {
  require 0 <= rank < @order.size

  is_pin(@home(rank)) and any later in 0..@order.size {
    @outweighs(later, rank) and not is_pin(@home(later)) and size == @capped_size(later, scale)
  }
}

// A pin's planned size is no more than that of any heavier item that may be placed after it.
spec fn Job.clears(self, pin: Int, planned: [ItemSize], misfits: Map<Size, Reason>) -> Bool {
  require 0 <= pin < @order.size, planned.size == @order.size

  every later in 0..@order.size {
    if @outweighs(later, pin) and not is_pin(@home(later)) and not misfits.has(later) {
      planned[pin] <= planned[later]
    }
  }
}

spec fn Job.is_plan(
  self,
  planned: [ItemSize],
  misfits: Map<Size, Reason>,
  scale: ItemSize,
) -> Bool {
  opaque

  planned.size == @order.size and every rank in 0..@order.size {
    @options.min_size <= planned[rank] <= @capped_size(rank, scale)
      and (planned[rank] == @capped_size(rank, scale) or @is_held_ahead(planned[rank], rank, scale))
      and (not is_pin(@home(rank)) or @clears(rank, planned, misfits))
  }
}

spec fn Job.are_misfits<T, E>(
  self,
  misfits: Map<Size, Reason>,
  sizes: [ItemSize],
  shape_of: fn(T, ItemSize, Int) -> Mask fails E,
) -> Bool {
  sizes.size == @order.size and every rank in 0..@order.size {
    if misfits.get(rank) is some(reason) {
      value = @items[@order[rank]].value
      @fits_nowhere(rank, sizes[rank], [], 0, shape_of)
        and (reason is :blank)
          == is_always_blank(value, @home(rank), sizes[rank], @options.rotations, shape_of)
    }
  }
}

spec fn never_rise(sizes: [ItemSize]) -> Bool {
  every j in 0..sizes.size {
    every i in 0..j { sizes[i] >= sizes[j] }
  }
}

spec fn Job.are_by_weight(self, sizes: [ItemSize], scale: ItemSize) -> Bool {
  opaque

  sizes.size == @order.size and never_rise(sizes) and every rank in 0..@order.size {
    @options.min_size <= sizes[rank] <= scale
      and sizes[rank] == size_by_weight(rank, @order, @weights, scale, @options)
  }
}

// Each ceiling is the size that the item's weight gives it, or that of a heavier item that's
// placed, whichever is least.
spec fn Job.are_ceilings(self, ceilings: [ItemSize], placed: [Placement], scale: ItemSize) -> Bool {
  opaque

  ceilings.size == @order.size and never_rise(ceilings) and every rank in 0..@order.size {
    (item, ceiling) = (@order[rank], ceilings[rank])
    by_weight = size_by_weight(rank, @order, @weights, scale, @options)
    @options.min_size <= ceiling <= by_weight
      and (every other in placed {
        if is_heavier(other.item, item, @weights) { ceiling <= other.size }
      })
      and (ceiling == by_weight or any other in placed {
        is_heavier(other.item, item, @weights) and ceiling == other.size
      })
  }
}

// What placing the item at `rank` with this size does to the ceilings.
spec fn Job.lowers(self, before: [ItemSize], after: [ItemSize], rank: Int, size: Int) -> Bool {
  opaque

  require 0 <= rank < @order.size

  before.size == @order.size and after.size == @order.size and every other in 0..@order.size {
    after[other] == if @outweighs(rank, other) { min(before[other], size) } else { before[other] }
  }
}

proof fn right_size<T>(
  job: Job<T>,
  sizes: Sizes,
  rank: Size,
  placed: [Placement],
  scale: ItemSize,
) {
  require rank < job.order.size, job.is_plan(sizes.planned, sizes.misfits, scale)
  require job.are_ceilings(sizes.ceilings, placed, scale)
  claim job.may_have_size(sizes.current(rank), rank, placed, scale)
  claim is_within_cap(sizes.current(rank), job.cap(rank), job.options.min_size)
  claim every other in placed {
    if is_heavier(other.item, job.order[rank], job.weights) { sizes.current(rank) <= other.size }
  }

  claim if rank == 0 and placed.is_empty() { sizes.current(rank) == job.capped_size(0, scale) }
  claim never_rise(sizes.ceilings) and sizes.current(rank) >= job.options.min_size
}

// An item that has no room by itself has none among others.
proof fn still_no_room<T, E>(
  job: Job<T>,
  sizes: Sizes,
  rank: Size,
  placed: [Placement],
  shape_of: fn(T, ItemSize, Int) -> Mask fails E,
) {
  require rank < job.order.size,
    sizes.planned.size == job.order.size,
    sizes.ceilings.size == job.order.size

  spec (value, size, padding) =
    (job.items[job.order[rank]].value, sizes.current(rank), job.options.padding)
  claim if job.are_misfits(sizes.misfits, sizes.planned, shape_of)
      and sizes.misfit(rank) is some(reason) {
    job.fits_nowhere(rank, size, placed, padding, shape_of)
      and had_no_room(
        reason,
        value,
        job.home(rank),
        size,
        placed,
        job.silhouette,
        job.options,
        shape_of,
      )
  }

  spec pin = pin_of(job.home(rank), job.silhouette)
  prove every mask: Mask {
    if has_room(mask, pin, job.silhouette, placed, padding) {
      has_room(mask, pin, job.silhouette, [], 0)
    }
  } by {
    room_alone_too(mask, pin, job.silhouette, placed, padding)
  }
}

proof fn room_alone_too(
  mask: Mask,
  pin: Cell?,
  silhouette: Mask,
  placed: [Placement],
  padding: Int,
) {
  require has_room(mask, pin, silhouette, placed, padding)
  claim has_room(mask, pin, silhouette, [], 0)

  prove every left: Int {
    every top: Int {
      if fits_at(mask, left, top, silhouette, placed, padding) {
        fits_at(mask, left, top, silhouette, [], 0)
      }
    }
  }
}

// Placing an item keeps the ceilings right, and changes the size of none that has had its turn.
proof fn one_more_size<T>(
  job: Job<T>,
  earlier: Sizes,
  later: Sizes,
  turn: Size,
  before: [Placement],
  after: [Placement],
  scale: ItemSize,
) {
  require turn < job.turns.size, not after.is_empty()

  spec (rank, last) = (job.turns[turn], after[after.size - 1])

  require job.is_plan(earlier.planned, earlier.misfits, scale), later.planned == earlier.planned
  require job.are_ceilings(earlier.ceilings, before, scale), earlier.misfit(rank) is none
  require after == before + [last], last.item == job.order[rank], last.size == earlier.current(rank)
  require job.lowers(earlier.ceilings, later.ceilings, rank, last.size)

  claim later.ceilings.size == job.order.size and job.are_ceilings(later.ceilings, after, scale)
  claim every done in job.turns[..turn + 1] { later.current(done) == earlier.current(done) }
}

proof fn sizes_keep_caps(
  cloud: Cloud,
  order: [Size],
  weights: [F64],
  homes: [Home?],
  caps: [Int?],
  options: Options,
) {
  require every item in order { item < weights.size }
  require cloud.has_sizes(order, weights, homes, caps, options)
  claim cloud.keeps_caps(caps, options.min_size)
}
