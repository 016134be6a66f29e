// Checks the sizes of items that have caps. Every cloud that the helpers make is also checked to
// have no item drawn above its cap.
import random
import wordcloud { Cloud, Home, Important, Item, LeftOut, Mask, Options, Reason, arrange }
import ./helpers/clouds { at, cloud_of, entry, pin, places_in, reasons_in, sizes_in, usual }
import ./helpers/generated { Case, Small }
import ./helpers/shapes { Shape }

test "the heaviest item still sets the sizes if it's capped" (seed: u16) {
  cloud = cloud_of([entry(:square, 10, cap: 14), entry(:square, 5), entry(:square, 2)], seed)
  expect cloud.scale == 20 and sizes_in(cloud) == [(0, 14), (1, 10), (2, 4)]
  expect cloud.placed[0].mask == Mask.rectangle(14, 14)
}

test "a lighter item has its cap for its size" (seed: u16) {
  cloud = cloud_of([entry(:square, 10), entry(:square, 8, cap: 9), entry(:square, 3)], seed)
  expect sizes_in(cloud) == [(0, 20), (1, 9), (2, 6)]
}

test "a cap that the item doesn't exceed changes nothing" (seed: u16) {
  cap: Int = each(16, 1000, Int.max_value())
  cloud = cloud_of([entry(:square, 10), entry(:square, 8, cap: cap), entry(:square, 3)], seed)
  expect sizes_in(cloud) == [(0, 20), (1, 16), (2, 6)]
  expect cloud == cloud_of([entry(:square, 10), entry(:square, 8), entry(:square, 3)], seed)
}

test "a cap below the minimum size counts as that" (seed: u16) {
  cap: Int = each(1, 0, Int.min_value())
  expect sizes_in(cloud_of([entry(:square, 10), entry(:square, 5, cap: cap)], seed))
    == [(0, 20), (1, 4)]
}

test "the scale doesn't shrink for an item that fits at its cap" (seed: u16) {
  (options, room) = (Options { ..usual(), shrink_percent: 10 }, Mask.rectangle(45, 100))
  shrunk = cloud_of([entry(:bar, 10), entry(:square, 5)], seed, options, room)
  expect shrunk.scale == 14 and sizes_in(shrunk) == [(0, 14), (1, 7)]

  cloud = cloud_of([entry(:bar, 10, cap: 15), entry(:square, 5)], seed, options, room)
  expect cloud.scale == 20 and sizes_in(cloud) == [(0, 15), (1, 10)]
}

test "an item that's capped at the minimum size isn't important" (seed: u16) {
  (room, first) = (Mask.rectangle(22, 20), entry(:square, 10, at(0, 0)))
  cloud = cloud_of([first, entry(:square, 8, at(0, 0), cap: 4)], seed, usual(), room)
  expect cloud.scale == 20 and cloud.left_out == [LeftOut { item: 1, reason: :no_room }]

  shrunk = cloud_of([first, entry(:square, 8, at(0, 0), cap: 5)], seed, usual(), room)
  expect shrunk.scale == 17 and sizes_in(shrunk) == [(0, 17), (1, 5)]
  expect shrunk.placed[1].home() == at(19, 2)
}

test "a pinned item needs room for just its capped size" (seed: u16) {
  cloud = cloud_of(
    [entry(:square, 10, pin(7, 50), cap: 14), entry(:square, 5, at(70, 70))],
    seed,
    Options { ..usual(), shrink_percent: 10 },
  )

  expect cloud.scale == 20 and sizes_in(cloud) == [(0, 14), (1, 10)]
  expect cloud.placed[0].home() == at(7, 50) and cloud.placed[1].home() == at(70, 70)
}

test "an item that has no cells up to its cap is set aside" (seed: u16) {
  expect sizes_in(cloud_of([entry(:icon, 10, cap: 12), entry(:square, 2)], seed))
    == [(0, 12), (1, 4)]

  cloud = cloud_of([entry(:icon, 10, cap: 8), entry(:square, 2)], seed)
  expect sizes_in(cloud) == [(1, 20)] and cloud.left_out == [LeftOut { item: 0, reason: :blank }]
}

test "caps go by the items' indexes, whatever their weights and whichever are set aside" {
  cloud =
    cloud_of([entry(:square, 5, cap: 6), entry(:icon, 99, cap: 9), entry(:square, 10, cap: 15)], 1)
  expect sizes_in(cloud) == [(2, 15), (0, 6)]
}

test "lighter items are held down to the size of a capped one" (seed: u16) {
  cloud = cloud_of(
    [entry(:square, 10, cap: 9), entry(:square, 8), entry(:square, 7, cap: 12), entry(:square, 3)],
    seed,
  )

  expect cloud.scale == 20 and sizes_in(cloud) == [(0, 9), (1, 9), (2, 9), (3, 6)]
}

test "an item of equal weight isn't held down, whichever comes first" (seed: u16) {
  cloud = cloud_of(
    [entry(:square, 10), entry(:square, 10, cap: 9), entry(:square, 10), entry(:square, 8)],
    seed,
  )

  expect sizes_in(cloud) == [(0, 20), (1, 9), (2, 20), (3, 9)]
}

test "a capped item that's left out holds nothing down" (seed: u16) {
  blank = cloud_of([entry(:square, 10), entry(:icon, 9, cap: 8), entry(:square, 8)], seed)
  expect sizes_in(blank) == [(0, 20), (2, 16)]

  // The bar fits by itself, but not beside the first square.
  crowded = cloud_of(
    [entry(:square, 10, at(0, 0)), entry(:bar, 9, cap: 4), entry(:square, 5)],
    seed,
    silhouette: Mask.rectangle(30, 20),
  )

  expect sizes_in(crowded) == [(0, 20), (2, 10)]
}

test "an item that's held down to the minimum size isn't important" (seed: u16) {
  cloud =
    cloud_of([entry(:square, 10, cap: 4), entry(:square, 9)], seed, usual(), Mask.rectangle(6, 6))
  expect cloud.scale == 20 and cloud.left_out == [LeftOut { item: 1, reason: :no_room }]
}

test "an item is left out as blank if it's held down to a size with no cells" (seed: u16) {
  capped = entry(:square, 10, at(20, 20), cap: 9)
  cloud = cloud_of([capped, entry(:icon, 8, at(50, 50)), entry(:square, 6, at(80, 80))], seed)
  expect cloud.scale == 20 and places_in(cloud) == [(0, 9, at(20, 20)), (2, 9, at(80, 80))]
  expect reasons_in(cloud) == [(1, :blank)]
}

test "a capped pin holds down the items that are lighter, and no others" (seed: u16) {
  entries = [entry(:square, 10), entry(:square, 8, pin(10, 10), cap: 6), entry(:square, 5)]
  cloud = cloud_of(entries, seed)
  expect sizes_in(cloud) == [(0, 20), (1, 6), (2, 6)]
}

test "a pin is held down by a heavier item whose turn is later" (seed: u16) {
  cloud = cloud_of(
    [entry(:square, 10, cap: 9), entry(:square, 10, pin(80, 80)), entry(:square, 8, pin(20, 20))],
    seed,
  )

  expect sizes_in(cloud) == [(0, 9), (1, 20), (2, 9)] and cloud.placed[2].home() == at(20, 20)
}

test "a pin isn't held down by a heavier item that doesn't fit by itself at its cap" (seed: u16) {
  (shape, reason) = each((Shape.icon, Reason.blank), (Shape.bar, Reason.no_room))
  cloud = cloud_of(
    [entry(:square, 10), entry(shape, 9, cap: 8), entry(:square, 8, pin(10, 10))],
    seed,
    Options { ..usual(), important: :heaviest(1) },
    Mask.rectangle(20, 100),
  )

  expect sizes_in(cloud) == [(0, 20), (2, 16)] and cloud.left_out == [LeftOut { item: 1, reason }]
}

test "an item that's left out ahead of a pin stays out, even if its shape then changes" {
  var rng = random.new(1), has_loaded = false
  cloud = arrange(
    [10, 9, 8].map(weight => Item { value: weight, weight: F64(weight) }),
    Mask.rectangle(100, 100),
    edit rng,
    (value, size, _) => {
      is_blank = value == 9 and not replace(edit has_loaded, true)
      if is_blank { Mask.empty(size, size) } else { Mask.rectangle(size, size) }
    },
    usual(),
    [none, none, some(pin(10, 10))],
    [none, some(8), none],
  )

  expect sizes_in(cloud) == [(0, 20), (2, 16)]
}

test "a pin stays held down if the heavier item is then crowded out" (seed: u16) {
  cloud = cloud_of(
    [entry(:square, 10, cap: 9), entry(:square, 8, pin(10, 10))],
    seed,
    Options { ..usual(), important: :heaviest(0) },
    Mask.rectangle(20, 20),
  )

  expect sizes_in(cloud) == [(1, 9)] and cloud.left_out == [LeftOut { item: 0, reason: :no_room }]
}

// Two of these don't fit side by side at their caps, whatever the scale is from 20 down to 10.
fn tight_pair(shape: Shape, seed: Int, options: Options = usual()) -> Cloud {
  cloud_of(
    List.filled(2, entry(shape, 1, at(0, 0), cap: 10)),
    seed,
    options,
    Mask.rectangle(19, 10),
  )
}

test "the scale shrinks past the caps of items that don't fit at them" (seed: u16) {
  cloud = tight_pair(:square, seed)
  expect cloud.scale == 9 and sizes_in(cloud) == [(0, 9), (1, 9)]
  expect cloud.placed[0].home() == at(4, 4) and cloud.placed[1].home() == at(13, 4)
}

test "shrinking stops at the last scale at which a crowded capped item fits by itself" (seed: u16) {
  cloud = tight_pair(:icon, seed)
  expect cloud.scale == 10 and sizes_in(cloud) == [(0, 10)]
  expect cloud.left_out == [LeftOut { item: 1, reason: :no_room }]
}

test "the scale only shrinks for items that are capped at the minimum if all are important" (
  seed: u16,
) {
  (important, scale) = each((Important.above_min_size, 20), (Important.all, 10))
  cloud = tight_pair(:square, seed, Options { ..usual(), min_size: 10, important })
  expect cloud.scale == scale and sizes_in(cloud) == [(0, 10)]
  expect cloud.left_out == [LeftOut { item: 1, reason: :no_room }]
}

// Expects the cloud with caps to keep the rules about sizes, and to be the plain layout's. Returns
// how many of its items are held down.
fn Case.check_caps(self, homes: [Home?]) -> Int {
  (caps, options, weights) = (@caps(), @options(), @weights())
  largest = caps.map(cap => max(cap else Int.max_value(), options.min_size))

  // This also checks each size that the drawing function is asked for.
  cloud = @cloud(homes, caps)
  for a in cloud.placed {
    expect a.size <= largest[a.item]
    expect cloud.placed.all(b => weights[a.item] <= weights[b.item] or a.size >= b.size)
  }

  expect cloud == @plain_cloud(homes, caps)
  kept = @kept(homes, caps)
  cloud.placed.count(
    placed => placed.size
      < min(@expected_size(kept, placed.item, cloud.scale), largest[placed.item])
  )
}

test "no item is drawn above its cap, or smaller than a lighter one" (case: Case) {
  _ = case.check_caps([])
  _ = case.check_caps(case.homes())
}

test "in crowded clouds, no item is drawn above its cap, or smaller than a lighter one" {
  set_time_limit(120s)

  has_homes = each(false, true)
  var held = 0
  for seed in 0..600 {
    case = Case.crowded(u16(seed))
    held += case.check_caps(if has_homes { case.homes() } else { [] })
  }

  expect held > 30
}

test "caps that are all at least the first scale change nothing" (case: Case, more: Small) {
  homes = each([], case.homes())
  caps = case.weighted.map(_ => some(case.first_scale() + more))
  expect case.cloud(homes, caps) == case.cloud(homes)
}
