// A cap can make an item smaller than its weight says. A heavier item is never drawn smaller than a
// lighter one, so the lighter ones are then held down to its size.

part of cloud

// The sizes in one attempt, by rank.
type Sizes {
  // What each item has unless a placed item holds it down.
  planned: List<ItemSize>,
  // What its weight and the heavier items that are placed allow it. These never rise with the rank.
  limits: List<ItemSize>,
  // The items that were found not to fit by themselves at their planned sizes, and why.
  misfits: Map<Size, Reason>,
}

fn Sizes.of(self, rank: Size) -> ItemSize { min(@planned[rank], @limits[rank]) }

// Returns why an item can't be placed, if that's already known. It mustn't be drawn again, since if
// it fitted this time it could be smaller than a lighter pin.
fn Sizes.misfit(self, rank: Size) -> Reason? {
  if @of(rank) == @planned[rank] { @misfits.get(rank) } else { none }
}

// Returns the sizes before anything is placed. A pinned item has its turn before the heavier ones
// that aren't pinned, so each of those that might be placed holds it down in advance. Waiting to
// see whether it is would depend on the seed, and an update could then change the cloud.
fn Job.sizes_at<T, E>(
  self,
  scale: ItemSize,
  shape_of: fn(T, ItemSize, Int) -> Mask fails E,
) -> Sizes fails E {
  limits = sizes_of(@order.map(item => @weights[item]), @options.growth, scale, @options.min_size)
  var planned = List.filled_by(limits.size, rank => @capped(rank, limits[rank]))
  var misfits = Map<Size, Reason>(), limit = scale, heavier: Size = 0
  for pin in @turns {
    if not has_pin(@order[pin], @homes) { break }

    limit = min(limit, limits[pin])
    while @weights[@order[heavier]] > @weights[@order[pin]] {
      if planned[heavier] < limit and not has_pin(@order[heavier], @homes) {
        var alone = Board.new(@silhouette, 0)
        match @place_item(edit alone, heavier, planned[heavier], shape_of) {
          some(reason) => misfits[heavier] = reason
          none => limit = planned[heavier]
        }
      }

      heavier += 1
    }

    planned[pin] = min(planned[pin], limit)
  }

  Sizes { planned, limits, misfits }
}

// Keeps the items that are lighter than the one at `rank`, which has been placed, to its size.
fn Job.hold_down(self, edit sizes: Sizes, rank: Size) {
  size = sizes.of(rank)
  if size == sizes.limits[rank] { return }

  weight = @weights[@order[rank]]
  for lighter in @order.partition_point(item => @weights[item] >= weight)..@order.size {
    if sizes.limits[lighter] <= size { return }
    sizes.limits[lighter] = size
  }
}
