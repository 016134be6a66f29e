// A cap can make an item smaller than its weight says. A heavier item is never drawn smaller than a
// lighter one, so the lighter ones are then held down to its size.

part of cloud

// Lowers the limit of each item that's lighter than the one at `rank` to `size`, if it's more.
// `limits` has an entry for each rank, and they never rise.
fn Job.hold_down(self, edit limits: List<ItemSize>, rank: Size, size: ItemSize) {
  weight = @weights[@order[rank]]
  for lighter in @order.partition_point(item => @weights[item] >= weight)..limits.size {
    if limits[lighter] <= size { return }
    limits[lighter] = size
  }
}

// The size that each rank has unless a placed item holds it down. `misfits` has the ranks that were
// found not to fit by themselves at that size, and why.
type Plan { sizes: List<ItemSize>, misfits: Map<Size, Reason> }

// Applies the caps to the sizes that the weights give. A pinned item has its turn before the
// heavier ones that aren't pinned, so each of those that might be placed holds it down in advance.
// Waiting to see whether it is would depend on the seed, and an update could then change the cloud.
fn Job.plan<T, E>(
  self,
  by_weight: [ItemSize],
  shape_of: fn(T, ItemSize, Int) -> Mask fails E,
) -> Plan fails E {
  var sizes = List.filled_by(by_weight.size, rank => @capped(rank, by_weight[rank]))
  var misfits = Map<Size, Reason>(), limit: ItemSize = Int.max_value(), heavier: Size = 0
  for pin in @turns {
    if not has_pin(@order[pin], @homes) { break }

    limit = min(limit, by_weight[pin])
    while @weights[@order[heavier]] > @weights[@order[pin]] {
      if sizes[heavier] < limit and not has_pin(@order[heavier], @homes) {
        var alone = Board.new(@silhouette, 0)
        match @place_item(edit alone, heavier, sizes[heavier], shape_of) {
          some(reason) => misfits[heavier] = reason
          none => limit = sizes[heavier]
        }
      }

      heavier += 1
    }

    sizes[pin] = min(sizes[pin], limit)
  }

  Plan { sizes, misfits }
}
