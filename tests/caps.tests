// Checks the sizes of items that have caps.
import random
import wordcloud { Cloud, Home, Important, Item, LeftOut, Mask, Options, Reason, arrange }

// An icon has no cells below size 10.
type Shape = square | bar | icon

data TooLarge { size: Int }

// Every cloud here fails if an item is drawn above its cap.
fn draw(shape: Shape, size: Int, largest: Int) -> Mask {
  if size > largest { fail TooLarge { size } }
  match shape {
    :icon if size < 10 => Mask.empty(size, size)
    :square | :icon => Mask.rectangle(size, size)
    :bar => Mask.rectangle(3 * size, size)
  }
}

fn usual() -> Options { Options { min_size: 4, max_size: 20, growth: :linear } }

// Each entry has a shape, a weight and a cap.
fn cloud_of(
  entries: [(Shape, F64, Int?)],
  seed: Int,
  options: Options = usual(),
  silhouette: Mask = Mask.rectangle(100, 100),
  homes: [Home?] = [],
) -> Cloud {
  var rng = random.new(seed)
  items = entries.map(((shape, weight, cap)) => {
    Item { value: (shape, max(cap else Int.max_value(), options.min_size)), weight }
  })

  arrange(
    items,
    silhouette,
    edit rng,
    ((shape, largest), size, _) => draw(shape, size, largest),
    options,
    homes,
    entries.map(entry => entry.2),
  )
}

fn at(x: Int, y: Int) -> Home? { Home { x, y } }

fn pin(x: Int, y: Int) -> Home? { Home { x, y, is_pinned: true } }

// Lists each placed item's index and size.
fn sizes_in(cloud: Cloud) -> List<(Int, Int)> {
  cloud.placed.map(placed => (Int(placed.item), Int(placed.size)))
}

test "the heaviest item still sets the sizes if it's capped" (seed: u16) {
  cloud = cloud_of([(:square, 10.0, 14), (:square, 5.0, none), (:square, 2.0, none)], seed)
  expect cloud.scale == 20 and sizes_in(cloud) == [(0, 14), (1, 10), (2, 4)]
  expect cloud.placed[0].mask == Mask.rectangle(14, 14)
}

test "a lighter item has its cap for its size" (seed: u16) {
  cloud = cloud_of([(:square, 10.0, none), (:square, 8.0, 9), (:square, 3.0, none)], seed)
  expect sizes_in(cloud) == [(0, 20), (1, 9), (2, 6)]
}

test "a cap that the item doesn't exceed changes nothing" (seed: u16) {
  cap: Int = each(16, 1000, Int.max_value())
  cloud = cloud_of([(:square, 10.0, none), (:square, 8.0, cap), (:square, 3.0, none)], seed)
  expect sizes_in(cloud) == [(0, 20), (1, 16), (2, 6)]
  expect cloud
    == cloud_of([(:square, 10.0, none), (:square, 8.0, none), (:square, 3.0, none)], seed)
}

test "a cap below the minimum size counts as that" (seed: u16) {
  cap: Int = each(1, 0, Int.min_value())
  expect sizes_in(cloud_of([(:square, 10.0, none), (:square, 5.0, cap)], seed)) == [(0, 20), (1, 4)]
}

test "the scale doesn't shrink for an item that fits at its cap" (seed: u16) {
  (options, room) = (Options { ..usual(), shrink_percent: 10 }, Mask.rectangle(45, 100))
  shrunk = cloud_of([(:bar, 10.0, none), (:square, 5.0, none)], seed, options, room)
  expect shrunk.scale == 14 and sizes_in(shrunk) == [(0, 14), (1, 7)]

  cloud = cloud_of([(:bar, 10.0, 15), (:square, 5.0, none)], seed, options, room)
  expect cloud.scale == 20 and sizes_in(cloud) == [(0, 15), (1, 10)]
}

test "an item that's capped at the minimum size isn't important" (seed: u16) {
  (room, homes) = (Mask.rectangle(22, 20), [at(0, 0), at(0, 0)])
  cloud = cloud_of([(:square, 10.0, none), (:square, 8.0, 4)], seed, usual(), room, homes)
  expect cloud.scale == 20 and cloud.left_out == [LeftOut { item: 1, reason: :no_room }]

  shrunk = cloud_of([(:square, 10.0, none), (:square, 8.0, 5)], seed, usual(), room, homes)
  expect shrunk.scale == 17 and sizes_in(shrunk) == [(0, 17), (1, 5)]
  expect shrunk.placed[1].home() == at(19, 2)
}

test "a pinned item needs room for just its capped size" (seed: u16) {
  cloud = cloud_of(
    [(:square, 10.0, 14), (:square, 5.0, none)],
    seed,
    Options { ..usual(), shrink_percent: 10 },
    homes: [pin(7, 50), at(70, 70)],
  )

  expect cloud.scale == 20 and sizes_in(cloud) == [(0, 14), (1, 10)]
  expect cloud.placed[0].home() == at(7, 50) and cloud.placed[1].home() == at(70, 70)
}

test "an item that has no cells up to its cap is set aside" (seed: u16) {
  expect sizes_in(cloud_of([(:icon, 10.0, 12), (:square, 2.0, none)], seed)) == [(0, 12), (1, 4)]

  cloud = cloud_of([(:icon, 10.0, 8), (:square, 2.0, none)], seed)
  expect sizes_in(cloud) == [(1, 20)] and cloud.left_out == [LeftOut { item: 0, reason: :blank }]
}

test "caps go by the items' indexes, whatever their weights and whichever are set aside" {
  cloud = cloud_of([(:square, 5.0, 6), (:icon, 99.0, 9), (:square, 10.0, 15)], 1)
  expect sizes_in(cloud) == [(2, 15), (0, 6)]
}

test "lighter items are held down to the size of a capped one" (seed: u16) {
  cloud = cloud_of(
    [(:square, 10.0, 9), (:square, 8.0, none), (:square, 7.0, 12), (:square, 3.0, none)],
    seed,
  )

  expect cloud.scale == 20 and sizes_in(cloud) == [(0, 9), (1, 9), (2, 9), (3, 6)]
}

test "an item of equal weight isn't held down, whichever comes first" (seed: u16) {
  cloud = cloud_of(
    [(:square, 10.0, none), (:square, 10.0, 9), (:square, 10.0, none), (:square, 8.0, none)],
    seed,
  )

  expect sizes_in(cloud) == [(0, 20), (1, 9), (2, 20), (3, 9)]
}

test "a capped item that's left out holds nothing down" (seed: u16) {
  blank = cloud_of([(:square, 10.0, none), (:icon, 9.0, 8), (:square, 8.0, none)], seed)
  expect sizes_in(blank) == [(0, 20), (2, 16)]

  // The bar fits by itself, but not beside the first square.
  crowded = cloud_of(
    [(:square, 10.0, none), (:bar, 9.0, 4), (:square, 5.0, none)],
    seed,
    silhouette: Mask.rectangle(30, 20),
    homes: [at(0, 0), none, none],
  )

  expect sizes_in(crowded) == [(0, 20), (2, 10)]
}

test "an item that's held down to the minimum size isn't important" (seed: u16) {
  cloud = cloud_of([(:square, 10.0, 4), (:square, 9.0, none)], seed, usual(), Mask.rectangle(6, 6))
  expect cloud.scale == 20 and cloud.left_out == [LeftOut { item: 1, reason: :no_room }]
}

test "a capped pin holds down the items that are lighter, and no others" (seed: u16) {
  cloud = cloud_of([(:square, 10.0, none), (:square, 8.0, 6), (:square, 5.0, none)], seed, homes: [
    none,
    pin(10, 10),
    none,
  ])

  expect sizes_in(cloud) == [(0, 20), (1, 6), (2, 6)]
}

test "a pin is held down by a heavier item whose turn is later" (seed: u16) {
  cloud = cloud_of([(:square, 10.0, 9), (:square, 10.0, none), (:square, 8.0, none)], seed, homes: [
    none,
    pin(80, 80),
    pin(20, 20),
  ])

  expect sizes_in(cloud) == [(0, 9), (1, 20), (2, 9)] and cloud.placed[2].home() == at(20, 20)
}

test "but not by one that doesn't fit by itself at its cap" (seed: u16) {
  (shape, reason) = each((Shape.icon, Reason.blank), (Shape.bar, Reason.no_room))
  cloud = cloud_of(
    [(:square, 10.0, none), (shape, 9.0, 8), (:square, 8.0, none)],
    seed,
    Options { ..usual(), important: :heaviest(1) },
    Mask.rectangle(20, 100),
    [none, none, pin(10, 10)],
  )

  expect sizes_in(cloud) == [(0, 20), (2, 16)] and cloud.left_out == [LeftOut { item: 1, reason }]
}

test "an item that's left out ahead of a pin stays out, even if its shape then changes" {
  var rng = random.new(1), has_loaded = false
  cloud = arrange(
    [10, 9, 8].map(weight => Item { value: weight, weight: F64(weight) }),
    Mask.rectangle(100, 100),
    edit rng,
    (value, size, _) => {
      is_blank = value == 9 and not replace(edit has_loaded, true)
      if is_blank { Mask.empty(size, size) } else { Mask.rectangle(size, size) }
    },
    usual(),
    [none, none, pin(10, 10)],
    [none, some(8), none],
  )

  expect sizes_in(cloud) == [(0, 20), (2, 16)]
}

test "a pin stays held down if the heavier item is then crowded out" (seed: u16) {
  cloud = cloud_of(
    [(:square, 10.0, 9), (:square, 8.0, none)],
    seed,
    Options { ..usual(), important: :heaviest(0) },
    Mask.rectangle(20, 20),
    [none, pin(10, 10)],
  )

  expect sizes_in(cloud) == [(1, 9)] and cloud.left_out == [LeftOut { item: 0, reason: :no_room }]
}

// Two of these don't fit side by side at their caps, whatever the scale is from 20 down to 10.
fn tight_pair(shape: Shape, seed: Int, options: Options = usual()) -> Cloud {
  entries: List<(Shape, F64, Int?)> = [(shape, 1.0, 10), (shape, 1.0, 10)]
  cloud_of(entries, seed, options, Mask.rectangle(19, 10), [at(0, 0), at(0, 0)])
}

test "the scale shrinks past the caps of items that don't fit at them" (seed: u16) {
  cloud = tight_pair(:square, seed)
  expect cloud.scale == 9 and sizes_in(cloud) == [(0, 9), (1, 9)]
  expect cloud.placed[0].home() == at(4, 4) and cloud.placed[1].home() == at(13, 4)
}

test "it stops at the last scale at which the crowded item fits by itself" (seed: u16) {
  cloud = tight_pair(:icon, seed)
  expect cloud.scale == 10 and sizes_in(cloud) == [(0, 10)]
  expect cloud.left_out == [LeftOut { item: 1, reason: :no_room }]
}

test "it only shrinks for items that are capped at the minimum if all are important" (seed: u16) {
  (important, scale) = each((Important.above_min_size, 20), (Important.all, 10))
  cloud = tight_pair(:square, seed, Options { ..usual(), min_size: 10, important })
  expect cloud.scale == scale and sizes_in(cloud) == [(0, 10)]
  expect cloud.left_out == [LeftOut { item: 1, reason: :no_room }]
}
