// A cap can make an item smaller than its weight says. A heavier item is never drawn smaller than a
// lighter one, so the lighter ones are then held down to its size.

part of job

// The sizes in one attempt, by rank.
type Sizes {
  // Each item's capped size, or less for a pin that's held down in advance. These don't change.
  planned: List<ItemSize>,
  // These start as the sizes by weight, and fall as heavier items are placed. They never rise with
  // the rank.
  ceilings: List<ItemSize>,
  // The items that were found not to fit by themselves at their planned sizes, and why.
  misfits: Map<Size, Reason>,
}

// Returns the size that an item has, given what's been placed so far.
fn Sizes.current(self, rank: Size) -> ItemSize { min(@planned[rank], @ceilings[rank]) }

// Returns why an item can't be placed, if that's already known. It mustn't be drawn again, since if
// it fitted this time it could be smaller than a lighter pin.
fn Sizes.misfit(self, rank: Size) -> Reason? {
  if @current(rank) == @planned[rank] { @misfits.get(rank) } else { none }
}

// Returns each item's size by weight, before any cap, in order of rank.
fn Job.by_weight_at(self, scale: ItemSize) -> List<ItemSize> {
  claim @are_by_weight(result, scale)

  scale_weights(
    @kept.map(item => @request.weights[item]),
    @request.options.growth,
    scale,
    @request.options.min_size,
  )
}

// Returns the sizes before anything is placed, which may take some drawing. A pinned item has its
// turn before the heavier ones that aren't pinned, so each of those that fits by itself holds it
// down in advance. Waiting to see whether it's placed would depend on the seed, and an update could
// then change the cloud.
fn Job.plan_by_trial<T, E>(
  self,
  scale: ItemSize,
  take by_weight: List<ItemSize>,
  shape_of: fn(T, ItemSize, Int) -> Mask fails E,
) -> Sizes fails E {
  proved require scale >= @request.options.min_size and @are_by_weight(by_weight, scale)
  claim if succeeds {
    result.planned.size == @kept.size and result.ceilings.size == @kept.size
  }

  claim if succeeds { @is_plan(result.planned, result.misfits, scale) }
  claim if succeeds { @are_ceilings(result.ceilings, [], scale) }
  claim if succeeds { @are_misfits(result.misfits, result.planned, shape_of) }

  var planned = List.filled_by(by_weight.size, rank => @capped(rank, by_weight[rank]))
  var misfits = Map<Size, Reason>(), held_to = scale, heavier: Size = 0
  spec capped_sizes = planned
  prove every rank in 0..capped_sizes.size { capped_sizes[rank] == @capped_size(rank, scale) }
  for pin in 0..@kept.size {
    invariant planned.size == @kept.size and heavier <= pin and held_to >= @request.options.min_size
    invariant every rank in 0..@kept.size {
      @request.options.min_size <= planned[rank] <= capped_sizes[rank]
        and (planned[rank] == capped_sizes[rank] or @is_held_ahead(planned[rank], rank, scale))
    }

    invariant every done in 0..pin { not @is_pinned(done) or @clears(done, planned, misfits) }

    invariant every rank in 0..heavier {
      @is_pinned(rank) or misfits.has(rank) or held_to <= capped_sizes[rank]
    }

    invariant every next in pin..@kept.size {
      if @is_pinned(next) {
        held_to >= by_weight[next] or @is_held_ahead(held_to, next, scale)
      }
    }

    if not has_pin(@kept[pin], @request.homes) { continue }

    held_to = min(held_to, by_weight[pin])
    while @request.weights[@kept[heavier]] > @request.weights[@kept[pin]] {
      invariant heavier <= pin and @request.options.min_size <= held_to <= by_weight[pin]

      // A misfit was tried at its capped size, since only a pin is planned at less.
      invariant @are_misfits(misfits, capped_sizes, shape_of)
      invariant every rank, _ in misfits { rank < @kept.size and not @is_pinned(rank) }
      invariant every done in 0..pin { not @is_pinned(done) or @clears(done, planned, misfits) }
      invariant every rank in 0..heavier {
        @is_pinned(rank) or misfits.has(rank) or held_to <= capped_sizes[rank]
      }

      invariant held_to == by_weight[pin] or @is_held_ahead(held_to, pin, scale)
      decreases pin - heavier

      if planned[heavier] < held_to and not has_pin(@kept[heavier], @request.homes) {
        var alone = Board.new(@request.silhouette, 0)
        match @place_item(edit alone, heavier, planned[heavier], shape_of) {
          some(reason) => misfits[heavier] = reason
          none => held_to = planned[heavier]
        }
      }

      heavier += 1
    }

    planned[pin] = min(planned[pin], held_to)
  }

  Sizes { planned, ceilings: by_weight, misfits }
}

// Keeps the items that are lighter than the one at `rank`, which has been placed, to its size.
fn Job.hold_down_lighter(self, edit sizes: Sizes, rank: Size) {
  proved require rank < @kept.size and sizes.planned.size == @kept.size
  proved require sizes.ceilings.size == @kept.size and never_rise(sizes.ceilings)
  claim sizes.planned == old sizes.planned and identical(sizes.misfits, old sizes.misfits)
  claim @lowers(old sizes.ceilings, sizes.ceilings, rank, (old sizes).current(rank))

  size = sizes.current(rank)
  if size == sizes.ceilings[rank] { return }

  weight = @request.weights[@kept[rank]]
  first = @kept.partition_point(item => @request.weights[item] >= weight)
  prove every other in 0..@kept.size { (other >= first) == @outweighs(rank, other) }
  for lighter in first..@kept.size {
    invariant every other in 0..@kept.size {
      sizes.ceilings[other]
        == if first <= other < lighter {
          min((old sizes.ceilings)[other], size)
        } else {
          (old sizes.ceilings)[other]
        }
    }

    if sizes.ceilings[lighter] <= size { return }
    sizes.ceilings[lighter] = size
  }
}
