// What the proofs about items that are held down need.

part of job

spec fn Job.capped_size(self, rank: Int, scale: ItemSize) -> ItemSize {
  require 0 <= rank < @kept.size

  @request.capped_size(rank, @kept, scale)
}

spec fn Job.is_pinned(self, rank: Int) -> Bool {
  require 0 <= rank < @kept.size

  @request.is_pinned(@kept[rank])
}

spec fn Job.outweighs(self, rank: Int, other: Int) -> Bool {
  require 0 <= rank < @kept.size, 0 <= other < @kept.size

  @request.is_heavier(@kept[rank], @kept[other])
}

// The item is pinned, and this is the capped size of a heavier one that isn't.
spec fn Job.is_held_ahead(self, size: Int, rank: Int, scale: ItemSize) -> Bool {
  require 0 <= rank < @kept.size

  @is_pinned(rank) and any later in 0..@kept.size {
    @outweighs(later, rank) and not @is_pinned(later) and size == @capped_size(later, scale)
  }
}

// A pin's planned size is no more than that of any heavier item that may be placed after it.
spec fn Job.clears(self, pin: Int, planned: [ItemSize], misfits: Map<Size, Reason>) -> Bool {
  require 0 <= pin < @kept.size, planned.size == @kept.size

  every later in 0..@kept.size {
    if @outweighs(later, pin) and not @is_pinned(later) and not misfits.has(later) {
      planned[pin] <= planned[later]
    }
  }
}

spec fn Job.is_plan(
  self,
  planned: [ItemSize],
  misfits: Map<Size, Reason>,
  scale: ItemSize,
) -> Bool {
  opaque

  planned.size == @kept.size and every rank in 0..@kept.size {
    @request.options.min_size <= planned[rank] <= @capped_size(rank, scale)
      and (planned[rank] == @capped_size(rank, scale) or @is_held_ahead(planned[rank], rank, scale))
      and (not @is_pinned(rank) or @clears(rank, planned, misfits))
  }
}

spec fn Job.are_misfits<T, E>(
  self,
  misfits: Map<Size, Reason>,
  sizes: [ItemSize],
  shape_of: fn(T, ItemSize, Int) -> Mask fails E,
) -> Bool {
  sizes.size == @kept.size and every rank in 0..@kept.size {
    if misfits.get(rank) is some(reason) {
      @request.fits_nowhere(@kept[rank], sizes[rank], [], 0, shape_of)
        and (reason is :blank) == @request.is_always_blank(@kept[rank], sizes[rank], shape_of)
    }
  }
}

spec fn never_rise(sizes: [ItemSize]) -> Bool {
  every j in 0..sizes.size {
    every i in 0..j { sizes[i] >= sizes[j] }
  }
}

spec fn Job.are_by_weight(self, sizes: [ItemSize], scale: ItemSize) -> Bool {
  opaque

  sizes.size == @kept.size and never_rise(sizes) and every rank in 0..@kept.size {
    @request.options.min_size <= sizes[rank] <= scale
      and sizes[rank] == @request.size_by_weight(rank, @kept, scale)
  }
}

// Each ceiling is the size that the item's weight gives it, or that of a heavier item that's
// placed, whichever is least.
spec fn Job.are_ceilings(self, ceilings: [ItemSize], placed: [Placement], scale: ItemSize) -> Bool {
  opaque

  ceilings.size == @kept.size and never_rise(ceilings) and every rank in 0..@kept.size {
    (item, ceiling) = (@kept[rank], ceilings[rank])
    by_weight = @request.size_by_weight(rank, @kept, scale)
    @request.options.min_size <= ceiling <= by_weight
      and (every other in placed {
        if @request.is_heavier(other.item, item) { ceiling <= other.size }
      })
      and (ceiling == by_weight or any other in placed {
        @request.is_heavier(other.item, item) and ceiling == other.size
      })
  }
}

// What placing the item at `rank` with this size does to the ceilings.
spec fn Job.lowers(self, before: [ItemSize], after: [ItemSize], rank: Int, size: Int) -> Bool {
  opaque

  require 0 <= rank < @kept.size

  before.size == @kept.size and after.size == @kept.size and every other in 0..@kept.size {
    after[other] == if @outweighs(rank, other) { min(before[other], size) } else { before[other] }
  }
}

proof fn right_size<T>(
  job: Job<T>,
  sizes: Sizes,
  rank: Size,
  placed: [Placement],
  scale: ItemSize,
) {
  require rank < job.kept.size, job.is_plan(sizes.planned, sizes.misfits, scale)
  require job.are_ceilings(sizes.ceilings, placed, scale)
  claim job.request.may_have_size(sizes.current(rank), rank, job.kept, placed, scale)
  claim is_within_cap(
    sizes.current(rank),
    cap_at(job.kept[rank], job.request.caps),
    job.request.options.min_size,
  )
  claim every other in placed {
    if job.request.is_heavier(other.item, job.kept[rank]) { sizes.current(rank) <= other.size }
  }

  claim if rank == 0 and placed.is_empty() { sizes.current(rank) == job.capped_size(0, scale) }
  claim never_rise(sizes.ceilings) and sizes.current(rank) >= job.request.options.min_size
}

// An item that has no room by itself has none among others.
proof fn still_no_room<T, E>(
  job: Job<T>,
  sizes: Sizes,
  rank: Size,
  placed: [Placement],
  shape_of: fn(T, ItemSize, Int) -> Mask fails E,
) {
  require rank < job.kept.size,
    sizes.planned.size == job.kept.size,
    sizes.ceilings.size == job.kept.size

  spec (size, padding) = (sizes.current(rank), job.request.options.padding)
  claim if job.are_misfits(sizes.misfits, sizes.planned, shape_of)
      and sizes.misfit(rank) is some(reason) {
    job.request.fits_nowhere(job.kept[rank], size, placed, padding, shape_of)
      and job.request.had_no_room(job.kept[rank], reason, size, placed, shape_of)
  }

  spec pin = pin_of(home_at(job.kept[rank], job.request.homes), job.request.silhouette)
  prove every mask: Mask {
    if has_room(mask, pin, job.request.silhouette, placed, padding) {
      has_room(mask, pin, job.request.silhouette, [], 0)
    }
  } by {
    room_alone_too(mask, pin, job.request.silhouette, placed, padding)
  }
}

proof fn room_alone_too(
  mask: Mask,
  pin: Cell?,
  silhouette: Mask,
  placed: [Placement],
  padding: Int,
) {
  require has_room(mask, pin, silhouette, placed, padding)
  claim has_room(mask, pin, silhouette, [], 0)

  prove every left: Int {
    every top: Int {
      if fits_at(mask, left, top, silhouette, placed, padding) {
        fits_at(mask, left, top, silhouette, [], 0)
      }
    }
  }
}

// Placing an item keeps the ceilings right, and changes the size of none that has had its turn.
proof fn one_more_size<T>(
  job: Job<T>,
  earlier: Sizes,
  later: Sizes,
  turn: Size,
  before: [Placement],
  after: [Placement],
  scale: ItemSize,
) {
  require turn < job.turns.size, not after.is_empty()

  spec (rank, last) = (job.turns[turn], after[after.size - 1])

  require job.is_plan(earlier.planned, earlier.misfits, scale), later.planned == earlier.planned
  require job.are_ceilings(earlier.ceilings, before, scale), earlier.misfit(rank) is none
  require after == before + [last], last.item == job.kept[rank], last.size == earlier.current(rank)
  require job.lowers(earlier.ceilings, later.ceilings, rank, last.size)

  claim later.ceilings.size == job.kept.size and job.are_ceilings(later.ceilings, after, scale)
  claim every done in job.turns[..turn + 1] { later.current(done) == earlier.current(done) }
}

proof fn sizes_keep_caps<T>(cloud: Cloud, kept: [Size], request: Request<T>) {
  require every item in kept { item < request.items.size }
  require request.has_sizes(cloud, kept)
  claim cloud.keeps_caps(request.caps, request.options.min_size)
}
