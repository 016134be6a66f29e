import random
import wordcloud { BadWeight, Cloud, Important, Item, LeftOut, Mask, Options, Reason, arrange }
import ./helpers/clouds {
  Entry, at, cloud_and_drawings, cloud_of, entry, items_of, places_in, reasons_in, sizes_in, usual,
}
import ./helpers/shapes { Shape, draw }

// Draws each item's cells as its index.
fn picture_of(cloud: Cloud, silhouette: Mask) -> Text {
  rows = List.filled_by(silhouette.height, y => {
    List
      .filled_by(silhouette.width, x => {
        cloud.placed.first_where(placed => placed.occupies(x, y)).map(placed => "{placed.item}")
          else "."
      })
      .join("")
  })

  rows.join("\n")
}

fn fixed_size(size: Int) -> Options { Options { min_size: size, max_size: size } }

test "small items nest inside large ones, heaviest first" {
  room = Mask.rectangle(7, 7)
  cloud = cloud_of(
    [entry(:square, 1), entry(:frame, 7), entry(:frame, 3)],
    1,
    Options { min_size: 1, growth: :linear },
    room,
  )

  expect cloud.placed.map(placed => (placed.item, placed.size)) == [(1, 7), (2, 3), (0, 1)]
  expect picture_of(cloud, room) == """
    1111111
    1.....1
    1.222.1
    1.202.1
    1.222.1
    1.....1
    1111111
    """
}

test "logarithmic growth spreads out counts, but not weights below 1" (seed: u16) {
  (weights, sizes) =
    each(([9000.0, 900.0, 90.0, 10.0], [20, 15, 10, 5]), ([0.9, 0.09, 0.009, 0.001], [20, 4, 4, 4]))

  homes = [at(20, 20), at(50, 50), at(80, 80), at(20, 80)]
  entries = List.filled_by(4, item => {
    Entry { shape: :square, weight: weights[item], home: homes[item], cap: none }
  })

  cloud = cloud_of(entries, seed, Options { ..usual(), growth: :logarithmic })
  expect cloud.scale == 20
  expect places_in(cloud) == List.filled_by(4, item => (Int(item), sizes[item], homes[item]))
}

test "an item that has no room is left out, and a lighter one still gets a gap" {
  cloud = cloud_of(
    [entry(:square, 9), entry(:square, 9), entry(:hook, 1)],
    1,
    fixed_size(3),
    Mask.rectangle(4, 4),
  )
  expect cloud.placed.map(placed => placed.item) == [0, 2]
  expect cloud.left_out == [LeftOut { item: 1, reason: :no_room }]
}

test "an item is rotated if that's the only way that it fits" (seed: u16) {
  options = Options { ..fixed_size(2), rotations: [0, 0, 180, 90] }
  cloud = cloud_of([entry(:bar, 1)], seed, options, Mask.rectangle(2, 6))
  expect cloud.placed.map(placed => (placed.x, placed.y, placed.rotation)) == [(0, 0, 90)]
}

test "an item that's blank at one rotation tries the others" (seed: u16) {
  options = Options { ..fixed_size(2), rotations: [0, 0, 0, 180, 90] }
  cloud = cloud_of([entry(:hairline, 1)], seed, options, Mask.rectangle(4, 4))
  expect cloud.placed.map(placed => placed.rotation) == [90]

  // It isn't called blank if it has cells at any rotation, whichever one it tries last.
  cramped = cloud_of([entry(:hairline, 1)], seed, options, Mask.rectangle(3, 3))
  expect cramped.left_out == [LeftOut { item: 0, reason: :no_room }]
}

test "a click at the ends of Int hits nothing" {
  // A hook's blank margin puts its corner left of the silhouette.
  shape = each(Shape.square, Shape.hook)
  placed = cloud_of([entry(shape, 1)], 1, fixed_size(1), Mask.rectangle(3, 3)).placed[0]
  expect placed.occupies(1, 1) and placed.x == if shape is :square { 1 } else { -2 }

  far = each(Int.min_value(), Int.max_value())
  expect not placed.occupies(far, 1) and not placed.occupies(1, far)
}

test "a repeated rotation is chosen more often" {
  options = Options { ..fixed_size(1), rotations: [0, 0, 0, 90] }
  cloud = cloud_of(List.filled(400, entry(:square, 1)), 1, options, Mask.rectangle(20, 20))
  expect cloud.placed.size == 400
  expect 70 < cloud.placed.count(placed => placed.rotation == 90) < 130
}

test "padding parts the items, but isn't needed at the silhouette's edge" {
  room = Mask.rectangle(7, 1)
  cloud =
    cloud_of(List.filled(4, entry(:square, 1)), 1, Options { ..fixed_size(1), padding: 2 }, room)
  expect picture_of(cloud, room) is "1..0..2" | "2..0..1"
}

test "padding that's wider than the silhouette leaves room for one item" {
  options = Options { ..fixed_size(1), padding: 1 << 50 }
  expect cloud_of(
    [entry(:square, 1), entry(:square, 1)],
    1,
    options,
    Mask.rectangle(9, 5),
  ).placed.size == 1
}

test "a blank item is listed as blank" {
  cloud = cloud_of([entry(:space, 2), entry(:square, 1)], 1, fixed_size(2), Mask.rectangle(9, 9))
  expect cloud.left_out == [LeftOut { item: 0, reason: :blank }] and cloud.placed.size == 1
}

test "an empty silhouette leaves everything out" {
  side = each(0, 9)
  cloud = cloud_of([entry(:square, 1), entry(:bar, 2)], 1, Options {}, Mask.empty(side, side))
  expect cloud.placed.is_empty() and cloud.left_out.map(left => left.item) == [1, 0]
  expect cloud.left_out.all(left => left.reason is :no_room)
}

test "no items make an empty cloud" {
  expect cloud_of([], 1, Options {}, Mask.rectangle(30, 20))
    == Cloud { placed: [], left_out: [], scale: 20 }
}

test "the random numbers decide the cloud" {
  entries = List.filled_by(12, i => entry(:hook, i))
  (room, options) = (Mask.ellipse(40, 30), Options { min_size: 2, max_size: 8, rotations: [0, 90] })
  expect cloud_of(entries, 1, options, room) == cloud_of(entries, 1, options, room)
  expect cloud_of(entries, 1, options, room) != cloud_of(entries, 2, options, room)
}

// With one rotation, it's only an item's heading that the random numbers can change.
test "the random numbers decide which side of the first item the second one takes" {
  var corners = Set<(Int, Int)>()
  for seed in 0..100 {
    cloud =
      cloud_of([entry(:square, 1), entry(:square, 1)], seed, fixed_size(1), Mask.rectangle(3, 3))
    corners.add((cloud.placed[1].x, cloud.placed[1].y))
  }

  expect corners.has_all(Set.of([(1, 0), (2, 1), (1, 2), (0, 1)]))
}

test "each item sets off on a heading of its own" {
  // On one shared heading, each of these would take the next stop of the same spiral, and the
  // walk would never turn back.
  cloud = cloud_of(List.filled(200, entry(:square, 1)), 1, fixed_size(1), Mask.rectangle(41, 41))
  var clockwise = 0, counterclockwise = 0
  for i in 1..cloud.placed.size {
    (from, to) = (cloud.placed[i - 1], cloud.placed[i])
    turn = (from.x - 20) * (to.y - 20) - (from.y - 20) * (to.x - 20)
    if turn > 0 { clockwise += 1 }
    if turn < 0 { counterclockwise += 1 }
  }

  expect clockwise > 70 and counterclockwise > 70
}

test "a weight that can't be ranked or sized is refused" {
  var rng = random.new(1)
  weight = each(-1.0, -5e-324, F64.nan(), F64.infinity())
  items = [Item { value: Shape.square, weight: 0.0 }, Item { value: Shape.square, weight }]
  expect arrange(items, Mask.rectangle(9, 9), edit rng, draw) fails BadWeight { item: 1 }
  expect "{BadWeight { item: 1 }}" == "the weight of item 1 isn't a finite number of 0 or more"
}

data NoGlyph {}

test "the drawing function's failure is passed on" {
  var rng = random.new(1)
  items = items_of([entry(:square, 1)])
  expect arrange(
    items,
    Mask.rectangle(9, 9),
    edit rng,
    (_, _, _) => fail NoGlyph {},
  ) fails NoGlyph {}
}

test "the whole scale shrinks until the important items fit" {
  options = Options { min_size: 1, max_size: 40, growth: :linear, shrink_percent: 50 }
  cloud = cloud_of([entry(:square, 1), entry(:square, 2)], 1, options, Mask.rectangle(24, 12))
  expect cloud.scale == 10 and cloud.placed.map(placed => placed.size) == [10, 5]
}

test "each attempt takes `shrink_percent` off the scale, rounded up" {
  (options, scales): (Options, List<Int>) = each(
    (Options {}, [100, 95, 90, 85, 80, 76, 72]),
    (Options { shrink_percent: 15 }, [100, 85, 72]),
    (Options { shrink_percent: 60 }, [100, 40]),
  )

  from_100 = Options { ..options, max_size: 100 }
  (cloud, drawings) = cloud_and_drawings([entry(:square, 1)], 1, from_100, Mask.rectangle(75, 75))
  tried = drawings.map(drawing => drawing.size).filter(size => size > options.min_size)
  expect tried == scales and cloud.scale == scales.last()
}

test "the scale shrinks for just the items that are important" {
  (important, scale, placed) = each(
    (Important.heaviest(0), 16, 0),
    (Important.heaviest(1), 8, 1),
    (Important.heaviest(2), 2, 3),
    (Important.all, 2, 3),
  )

  // A square of 4 in the middle leaves no room for another.
  options = Options { min_size: 1, max_size: 16, important, shrink_percent: 50 }
  cloud = cloud_of(List.filled(3, entry(:square, 1)), 1, options, Mask.rectangle(8, 8))
  expect cloud.scale == scale and cloud.placed.size == placed
}

test "by default, the scale doesn't shrink for an item that's at the minimum size" {
  (entries, room) = ([entry(:square, 100), entry(:square, 1)], Mask.rectangle(10, 10))
  cloud = cloud_of(entries, 1, Options { min_size: 2 }, room)
  expect cloud.scale == 10 and cloud.left_out == [LeftOut { item: 1, reason: :no_room }]

  // A square of 7 around the center, (5, 5), leaves two columns free at its left.
  roomier = cloud_of(entries, 1, Options { min_size: 2, important: :all }, room)
  expect roomier.scale == 7 and roomier.left_out.is_empty()
}

test "shrinking stops at the minimum size" {
  options = Options { min_size: 3, important: :all, shrink_percent: each(1, 99) }
  cloud = cloud_of(List.filled(12, entry(:square, 1)), 1, options, Mask.rectangle(7, 7))
  expect cloud.scale == 3 and cloud.placed.size == 1 and cloud.left_out.size == 11
}

test "set-aside items don't shrink the scale, even if all items are important" {
  options = Options { min_size: 4, important: :all }
  cloud = cloud_of(
    [entry(:bar, 9), entry(:space, 9), entry(:square, 9)],
    1,
    options,
    Mask.rectangle(10, 10),
  )
  expect cloud.scale == 10 and cloud.placed.map(placed => placed.item) == [2]
  expect cloud.left_out.map(left => left.reason) == [Reason.no_room, :blank]
}

test "the scale doesn't shrink for an important item that's blank, or could never fit" {
  entries = [entry(:square, 9), entry(:bar, 9), entry(:space, 9)]
  cloud = cloud_of(entries, 1, Options { min_size: 4, important: :all }, Mask.rectangle(10, 10))
  expect cloud.scale == 10 and sizes_in(cloud) == [(0, 10)]
  expect reasons_in(cloud) == [(1, :no_room), (2, :blank)]
}

test "the scale doesn't shrink for an item that fits the silhouette's bounds, but never its shape" {
  ring = Mask.of(12, 12, (x, y) => min(x, y) < 2 or max(x, y) >= 10)
  cloud = cloud_of([entry(:frame, 9), entry(:square, 9)], 1, Options { min_size: 3 }, ring)
  expect cloud.scale == 12 and cloud.placed.map(placed => placed.item) == [0]
  expect cloud.left_out == [LeftOut { item: 1, reason: :no_room }]
}

test "the scale doesn't shrink for an item that's too long at every size at which it has cells" {
  var rng = random.new(1)
  cloud = arrange(
    items_of([entry(:square, 1), entry(:bar, 1)]),
    Mask.rectangle(100, 100),
    edit rng,
    (shape, size, rotation) => {
      if shape is :bar { Mask.rectangle(40 * size, size / 5) } else { draw(shape, size, rotation) }
    },
    Options { min_size: 4, max_size: 30 },
  )

  expect cloud.scale == 30 and cloud.left_out == [LeftOut { item: 1, reason: :no_room }]
}

test "a set-aside item is drawn at most twice at any size, however often the scale shrinks" {
  (entries, options) = ([entry(:bar, 1), entry(:square, 1)], Options { min_size: 4, max_size: 40 })
  (cloud, drawings) = cloud_and_drawings(entries, 1, options, Mask.rectangle(10, 10))

  // A size is drawn to see if the item can be, and again if an attempt gets down to it.
  of_bar = drawings.filter(drawing => drawing.item == 0)
  expect cloud.scale == 10 and of_bar.all(drawing => of_bar.count(other => other == drawing) <= 2)
}

test "an item that never fits is only tried by itself once, however often the scale shrinks" (
  seed: u16,
) {
  entries = [Shape.square, :bar, :square].map(shape => entry(shape, 1, at(0, 0)))
  (cloud, drawings) = cloud_and_drawings(entries, seed, usual(), Mask.rectangle(10, 10))
  expect cloud.scale == 5 and places_in(cloud) == [(0, 5, at(2, 2)), (2, 5, at(7, 2))]
  expect reasons_in(cloud) == [(1, :no_room)]

  // A size is drawn for that try, and again if an attempt gets down to it.
  of_bar = drawings.filter(drawing => drawing.item == 1)
  expect of_bar.size == 12 and of_bar.all(drawing => of_bar.count(other => other == drawing) <= 2)
}

test "shrinking for a lighter item can leave the heaviest blank" (seed: u16) {
  (entries, room) =
    ([entry(:icon, 10, at(0, 0)), entry(:square, 9, at(0, 0))], Mask.rectangle(16, 16))
  options = Options { ..usual(), important: :all }
  cloud = cloud_of(entries, seed, options, room)
  expect cloud.scale == 9 and places_in(cloud) == [(1, 8, at(4, 4))]
  expect reasons_in(cloud) == [(0, :blank)]

  larger = cloud_of(entries, seed, Options { ..options, min_size: 10 }, room)
  expect larger.scale == 10 and places_in(larger) == [(0, 10, at(5, 5))]
  expect reasons_in(larger) == [(1, :no_room)]
}

test "a frame shrinks into a ring, though a frame of the minimum size wouldn't fit there" {
  ring = Mask.of(100, 100, (x, y) => min(x, y) < 6 or max(x, y) >= 94)
  cloud = cloud_of([entry(:frame, 1)], 1, Options { max_size: 110 }, ring)
  expect cloud.scale == 98 and cloud.left_out.is_empty()
}

test "an item that only fits when it's rotated still shrinks the scale" (seed: u16) {
  options = Options { min_size: 2, max_size: 9, rotations: [0, 0, 0, 90] }
  expect cloud_of([entry(:bar, 1)], seed, options, Mask.rectangle(4, 30)).scale == 4
}

test "an icon that vanishes at the minimum size still gets room" {
  var rng = random.new(1)
  cloud = arrange(
    items_of([entry(:square, 1)]),
    Mask.rectangle(5, 5),
    edit rng,
    (shape, size, rotation) => draw(shape, size - 1, rotation),
    Options { min_size: 1, max_size: 9 },
  )

  expect cloud.scale == 6 and cloud.placed.size == 1
}

test "the largest scale shrinks without overflow" {
  var rng = random.new(1)
  cloud = arrange(
    items_of([entry(:square, 1)]),
    Mask.rectangle(9, 9),
    edit rng,
    (shape, size, rotation) => draw(shape, min(size, 10), rotation),
    Options { max_size: Int.max_value() },
  )

  expect cloud.scale == 9
}
