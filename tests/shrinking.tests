// Checks when the scale shrinks, and how far.
import random
import wordcloud { Important, LeftOut, Mask, Options, arrange }
import /layout/model { next_scale }
import ./helpers/clouds {
  at, cloud_and_drawings, cloud_of, entry, items_of, places_in, reasons_in, sizes_in, usual,
}
import ./helpers/fickle { FickleCase, Look, first_scale }
import ./helpers/shapes { Shape, draw }

test "the whole scale shrinks until the important items fit" {
  options = Options { min_size: 1, max_size: 40, growth: :linear, shrink_percent: 50 }
  cloud = cloud_of([entry(:square, 1), entry(:square, 2)], 1, options, Mask.rectangle(24, 12))
  expect cloud.scale == 10 and cloud.placed.map(placed => placed.size) == [10, 5]
}

test "each attempt takes `shrink_percent` off the scale, rounded up" {
  (options, scales): (Options, List<Int>) = each(
    (Options {}, [100, 95, 90, 85, 80, 76, 72]),
    (Options { shrink_percent: 15 }, [100, 85, 72]),
    (Options { shrink_percent: 60 }, [100, 40]),
  )

  from_100 = Options { ..options, max_size: 100 }
  (cloud, drawings) = cloud_and_drawings([entry(:square, 1)], 1, from_100, Mask.rectangle(75, 75))
  tried = drawings.map(drawing => drawing.size).filter(size => size > options.min_size)
  expect tried == scales and cloud.scale == scales.last()
}

test "the scale shrinks for just the items that are important" {
  (important, scale, placed) = each(
    (Important.heaviest(0), 16, 0),
    (Important.heaviest(1), 8, 1),
    (Important.heaviest(2), 2, 3),
    (Important.all, 2, 3),
  )

  // A square of 4 in the middle leaves no room for another.
  options = Options { min_size: 1, max_size: 16, important, shrink_percent: 50 }
  cloud = cloud_of(List.filled(3, entry(:square, 1)), 1, options, Mask.rectangle(8, 8))
  expect cloud.scale == scale and cloud.placed.size == placed
}

test "by default, the scale doesn't shrink for an item that's at the minimum size" {
  (entries, room) = ([entry(:square, 100), entry(:square, 1)], Mask.rectangle(10, 10))
  cloud = cloud_of(entries, 1, Options { min_size: 2 }, room)
  expect cloud.scale == 10 and cloud.left_out == [LeftOut { item: 1, reason: :no_room }]

  // A square of 7 around the center, (5, 5), leaves two columns free at its left.
  roomier = cloud_of(entries, 1, Options { min_size: 2, important: :all }, room)
  expect roomier.scale == 7 and roomier.left_out.is_empty()
}

test "shrinking stops at the minimum size" {
  options = Options { min_size: 3, important: :all, shrink_percent: each(1, 99) }
  cloud = cloud_of(List.filled(12, entry(:square, 1)), 1, options, Mask.rectangle(7, 7))
  expect cloud.scale == 3 and cloud.placed.size == 1 and cloud.left_out.size == 11
}

test "the scale doesn't shrink for an important item that's blank, or could never fit" {
  entries = [entry(:square, 9), entry(:bar, 9), entry(:space, 9)]
  cloud = cloud_of(entries, 1, Options { min_size: 4, important: :all }, Mask.rectangle(10, 10))
  expect cloud.scale == 10 and sizes_in(cloud) == [(0, 10)]
  expect reasons_in(cloud) == [(1, :no_room), (2, :blank)]
}

test "the scale doesn't shrink for an item that fits the silhouette's bounds, but never its shape" {
  ring = Mask.of(12, 12, (x, y) => min(x, y) < 2 or max(x, y) >= 10)
  cloud = cloud_of([entry(:frame, 9), entry(:square, 9)], 1, Options { min_size: 3 }, ring)
  expect cloud.scale == 12 and cloud.placed.map(placed => placed.item) == [0]
  expect cloud.left_out == [LeftOut { item: 1, reason: :no_room }]
}

test "the scale doesn't shrink for an item that's too long at every size at which it has cells" {
  var rng = random.new(1)
  cloud = arrange(
    items_of([entry(:square, 1), entry(:bar, 1)]),
    Mask.rectangle(100, 100),
    edit rng,
    (shape, size, rotation) => {
      if shape is :bar { Mask.rectangle(40 * size, size / 5) } else { draw(shape, size, rotation) }
    },
    Options { min_size: 4, max_size: 30 },
  )

  expect cloud.scale == 30 and cloud.left_out == [LeftOut { item: 1, reason: :no_room }]
}

test "an item that never fits is only tried by itself once, however often the scale shrinks" (
  seed: u16,
) {
  entries = [Shape.square, :bar, :square].map(shape => entry(shape, 1, at(0, 0)))
  (cloud, drawings) = cloud_and_drawings(entries, seed, usual(), Mask.rectangle(10, 10))
  expect cloud.scale == 5 and places_in(cloud) == [(0, 5, at(2, 2)), (2, 5, at(7, 2))]
  expect reasons_in(cloud) == [(1, :no_room)]

  // A size is drawn for that try, and again if an attempt gets down to it.
  of_bar = drawings.filter(drawing => drawing.item == 1)
  expect of_bar.size == 12 and of_bar.all(drawing => of_bar.count(other => other == drawing) <= 2)
}

test "shrinking for a lighter item can leave the heaviest blank" (seed: u16) {
  (entries, room) =
    ([entry(:icon, 10, at(0, 0)), entry(:square, 9, at(0, 0))], Mask.rectangle(16, 16))
  options = Options { ..usual(), important: :all }
  cloud = cloud_of(entries, seed, options, room)
  expect cloud.scale == 9 and places_in(cloud) == [(1, 8, at(4, 4))]
  expect reasons_in(cloud) == [(0, :blank)]

  larger = cloud_of(entries, seed, Options { ..options, min_size: 10 }, room)
  expect larger.scale == 10 and places_in(larger) == [(0, 10, at(5, 5))]
  expect reasons_in(larger) == [(1, :no_room)]
}

test "a frame shrinks into a ring, though a frame of the minimum size wouldn't fit there" {
  ring = Mask.of(100, 100, (x, y) => min(x, y) < 6 or max(x, y) >= 94)
  cloud = cloud_of([entry(:frame, 1)], 1, Options { max_size: 110 }, ring)
  expect cloud.scale == 98 and cloud.left_out.is_empty()
}

test "an item that only fits when it's rotated still shrinks the scale" (seed: u16) {
  options = Options { min_size: 2, max_size: 9, rotations: [0, 0, 0, 90] }
  expect cloud_of([entry(:bar, 1)], seed, options, Mask.rectangle(4, 30)).scale == 4
}

test "an icon that vanishes at the minimum size still gets room" {
  var rng = random.new(1)
  cloud = arrange(
    items_of([entry(:square, 1)]),
    Mask.rectangle(5, 5),
    edit rng,
    (shape, size, rotation) => draw(shape, size - 1, rotation),
    Options { min_size: 1, max_size: 9 },
  )

  expect cloud.scale == 6 and cloud.placed.size == 1
}

test "the largest scale shrinks without overflow" {
  var rng = random.new(1)
  cloud = arrange(
    items_of([entry(:square, 1)]),
    Mask.rectangle(9, 9),
    edit rng,
    (shape, size, rotation) => draw(shape, min(size, 10), rotation),
    Options { max_size: Int.max_value() },
  )

  expect cloud.scale == 9
}

// Whether the item would fit by itself at any of the scales that shrinking leads to from `scale`.
fn FickleCase.fits_below(self, item: Size, scale: Int) -> Bool {
  if scale == @options.min_size { return false }
  next = next_scale(scale, @options)
  looks = @items[item].value.looks[@expected_size(item, next)]
  @options.rotations.any(rotation => looks[rotation].fits_alone()) or @fits_below(item, next)
}

test "no important item is given up on while a smaller scale has room for it" (seed: u16) {
  case = FickleCase.of(seed)
  cloud = case.cloud()
  for left in cloud.left_out {
    size = case.expected_size(left.item, cloud.scale)
    if left.reason is :no_room
        and (case.options.important is :all or size > case.options.min_size) {
      expect not case.fits_below(left.item, cloud.scale)
    }
  }
}

test "an item that no smaller scale has room for costs the others nothing" (seed: u16) {
  case = FickleCase.of(seed)
  var without = copy case
  for index, edit item in without.items {
    fits_at_first = case.items[index].value.looks[case.expected_size(index, first_scale)].any(
      look => look.fits_alone()
    )
    if not fits_at_first and not case.fits_below(index, first_scale) {
      item.value.looks = List.filled(first_scale + 1, [Look.blank, :blank])
    }
  }

  (cloud, expected) = (case.cloud(), without.cloud())
  expect cloud.scale == expected.scale and cloud.placed == expected.placed
}
