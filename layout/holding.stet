// A cap can make an item smaller than its weight says. A heavier item is never drawn smaller than a
// lighter one, so the lighter ones are then held down to its size.

part of cloud

// Lowers the limit of each item that's lighter than the one at `rank` to `size`, if it's more.
// `limits` has an entry for each rank, and they never rise.
fn Job.hold_down(self, edit limits: List<ItemSize>, rank: Size, size: ItemSize) {
  weight = @weights[@order[rank]]
  for lighter in @order.partition_point(item => @weights[item] >= weight)..limits.size {
    if limits[lighter] <= size { return }
    limits[lighter] = size
  }
}
