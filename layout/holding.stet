// A cap can make an item smaller than its weight says. A heavier item is never drawn smaller than a
// lighter one, so the lighter ones are then held down to its size.

part of job

// The sizes in one attempt, by rank.
type Sizes {
  // What each item has unless a placed item holds it down.
  planned: List<ItemSize>,
  // What its weight and the heavier items that are placed allow it. These never rise with the rank.
  limits: List<ItemSize>,
  // The items that were found not to fit by themselves at their planned sizes, and why.
  misfits: Map<Size, Reason>,
}

fn Sizes.of(self, rank: Size) -> ItemSize { min(@planned[rank], @limits[rank]) }

// Returns why an item can't be placed, if that's already known. It mustn't be drawn again, since if
// it fitted this time it could be smaller than a lighter pin.
fn Sizes.misfit(self, rank: Size) -> Reason? {
  if @of(rank) == @planned[rank] { @misfits.get(rank) } else { none }
}

// Returns the size that its weight gives each item, by rank.
fn Job.sizes_by_weight(self, scale: ItemSize) -> List<ItemSize> {
  claim @are_by_weight(result, scale)

  sizes_of(@order.map(item => @weights[item]), @options.growth, scale, @options.min_size)
}

// Returns the sizes before anything is placed. A pinned item has its turn before the heavier ones
// that aren't pinned, so each of those that might be placed holds it down in advance. Waiting to
// see whether it is would depend on the seed, and an update could then change the cloud.
fn Job.sizes_at<T, E>(
  self,
  scale: ItemSize,
  take limits: List<ItemSize>,
  shape_of: fn(T, ItemSize, Int) -> Mask fails E,
) -> Sizes fails E {
  proved require scale >= @options.min_size and @are_by_weight(limits, scale)
  claim if succeeds {
    result.planned.size == @order.size and result.limits.size == @order.size
  }

  claim if succeeds { @is_plan(result.planned, result.misfits, scale) }
  claim if succeeds { @are_limits(result.limits, [], scale) }
  claim if succeeds { @are_misfits(result.misfits, result.planned, shape_of) }

  var planned = List.filled_by(limits.size, rank => @capped(rank, limits[rank]))
  var misfits = Map<Size, Reason>(), limit = scale, heavier: Size = 0
  spec own = planned
  prove every rank in 0..own.size { own[rank] == @own_size(rank, scale) }
  for pin in 0..@order.size {
    invariant planned.size == @order.size and heavier <= pin and limit >= @options.min_size
    invariant every rank in 0..@order.size {
      @options.min_size <= planned[rank] <= own[rank]
        and (planned[rank] == own[rank] or @is_held_ahead(planned[rank], rank, scale))
    }

    invariant every done in 0..pin { not is_pin(@home(done)) or @clears(done, planned, misfits) }

    invariant every rank in 0..heavier {
      is_pin(@home(rank)) or misfits.has(rank) or limit <= own[rank]
    }

    invariant every next in pin..@order.size {
      if is_pin(@home(next)) { limit >= limits[next] or @is_held_ahead(limit, next, scale) }
    }

    if not has_pin(@order[pin], @homes) { continue }

    limit = min(limit, limits[pin])
    while @weights[@order[heavier]] > @weights[@order[pin]] {
      invariant heavier <= pin and @options.min_size <= limit <= limits[pin]

      // A misfit was tried at its own size, since only a pin is planned at less.
      invariant @are_misfits(misfits, own, shape_of)
      invariant every rank, _ in misfits { rank < @order.size and not is_pin(@home(rank)) }
      invariant every done in 0..pin { not is_pin(@home(done)) or @clears(done, planned, misfits) }
      invariant every rank in 0..heavier {
        is_pin(@home(rank)) or misfits.has(rank) or limit <= own[rank]
      }

      invariant limit == limits[pin] or @is_held_ahead(limit, pin, scale)
      decreases pin - heavier

      if planned[heavier] < limit and not has_pin(@order[heavier], @homes) {
        var alone = Board.new(@silhouette, 0)
        match @place_item(edit alone, heavier, planned[heavier], shape_of) {
          some(reason) => misfits[heavier] = reason
          none => limit = planned[heavier]
        }
      }

      heavier += 1
    }

    planned[pin] = min(planned[pin], limit)
  }

  Sizes { planned, limits, misfits }
}

// Keeps the items that are lighter than the one at `rank`, which has been placed, to its size.
fn Job.hold_down(self, edit sizes: Sizes, rank: Size) {
  proved require rank < @order.size and sizes.planned.size == @order.size
  proved require sizes.limits.size == @order.size and never_rise(sizes.limits)
  claim sizes.planned == old sizes.planned and identical(sizes.misfits, old sizes.misfits)
  claim @lowers(old sizes.limits, sizes.limits, rank, (old sizes).of(rank))

  size = sizes.of(rank)
  if size == sizes.limits[rank] { return }

  weight = @weights[@order[rank]]
  first = @order.partition_point(item => @weights[item] >= weight)
  prove every other in 0..@order.size { (other >= first) == @outweighs(rank, other) }
  for lighter in first..@order.size {
    invariant every other in 0..@order.size {
      sizes.limits[other]
        == if first <= other < lighter {
          min((old sizes.limits)[other], size)
        } else {
          (old sizes.limits)[other]
        }
    }

    if sizes.limits[lighter] <= size { return }
    sizes.limits[lighter] = size
  }
}
