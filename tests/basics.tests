// Checks sizes, rotations, padding, the use of random numbers and failures.
import random
import wordcloud { BadWeight, Cloud, Item, LeftOut, Mask, Options, Placement, arrange }
import ./helpers/clouds { Entry, at, cloud_of, entry, items_of, places_in, usual }
import ./helpers/shapes { Shape, draw }

// Draws each item's cells as its index.
fn picture_of(cloud: Cloud, silhouette: Mask) -> Text {
  rows = List.filled_by(silhouette.height, y => {
    List
      .filled_by(silhouette.width, x => {
        cloud.placed.first_where(placed => placed.occupies(x, y)).map(placed => "{placed.item}")
          else "."
      })
      .join("")
  })

  rows.join("\n")
}

fn fixed_size(size: Int) -> Options { Options { min_size: size, max_size: size } }

test "small items nest inside large ones, heaviest first" {
  room = Mask.rectangle(7, 7)
  cloud = cloud_of(
    [entry(:square, 1), entry(:frame, 7), entry(:frame, 3)],
    1,
    Options { min_size: 1, growth: :linear },
    room,
  )

  expect cloud.placed.map(placed => (placed.item, placed.size)) == [(1, 7), (2, 3), (0, 1)]
  expect picture_of(cloud, room) == """
    1111111
    1.....1
    1.222.1
    1.202.1
    1.222.1
    1.....1
    1111111
    """
}

test "logarithmic growth spreads out counts, but not weights below 1" (seed: u16) {
  (weights, sizes) =
    each(([9000.0, 900.0, 90.0, 10.0], [20, 15, 10, 5]), ([0.9, 0.09, 0.009, 0.001], [20, 4, 4, 4]))

  homes = [at(20, 20), at(50, 50), at(80, 80), at(20, 80)]
  entries = List.filled_by(4, item => {
    Entry { shape: :square, weight: weights[item], home: homes[item], cap: none }
  })

  cloud = cloud_of(entries, seed, Options { ..usual(), growth: :logarithmic })
  expect cloud.scale == 20
  expect places_in(cloud) == List.filled_by(4, item => (Int(item), sizes[item], homes[item]))
}

test "an item that has no room is left out, and a lighter one still gets a gap" {
  cloud = cloud_of(
    [entry(:square, 9), entry(:square, 9), entry(:hook, 1)],
    1,
    fixed_size(3),
    Mask.rectangle(4, 4),
  )
  expect cloud.placed.map(placed => placed.item) == [0, 2]
  expect cloud.left_out == [LeftOut { item: 1, reason: :no_room }]
}

test "an item is rotated if that's the only way that it fits" (seed: u16) {
  options = Options { ..fixed_size(2), rotations: [0, 0, 180, 90] }
  cloud = cloud_of([entry(:bar, 1)], seed, options, Mask.rectangle(2, 6))
  expect cloud.placed.map(placed => (placed.x, placed.y, placed.rotation)) == [(0, 0, 90)]
}

test "an item that's blank at one rotation tries the others" (seed: u16) {
  options = Options { ..fixed_size(2), rotations: [0, 0, 0, 180, 90] }
  cloud = cloud_of([entry(:hairline, 1)], seed, options, Mask.rectangle(4, 4))
  expect cloud.placed.map(placed => placed.rotation) == [90]

  // It isn't called blank if it has cells at any rotation, whichever one it tries last.
  cramped = cloud_of([entry(:hairline, 1)], seed, options, Mask.rectangle(3, 3))
  expect cramped.left_out == [LeftOut { item: 0, reason: :no_room }]
}

test "a click at the ends of Int hits nothing" {
  // A hook's blank margin puts its corner left of the silhouette.
  shape = each(Shape.square, Shape.hook)
  placed = cloud_of([entry(shape, 1)], 1, fixed_size(1), Mask.rectangle(3, 3)).placed[0]
  expect placed.occupies(1, 1) and placed.x == if shape is :square { 1 } else { -2 }

  far = each(Int.min_value(), Int.max_value())
  expect not placed.occupies(far, 1) and not placed.occupies(1, far)
}

test "a repeated rotation is chosen more often" {
  options = Options { ..fixed_size(1), rotations: [0, 0, 0, 90] }
  cloud = cloud_of(List.filled(400, entry(:square, 1)), 1, options, Mask.rectangle(20, 20))
  expect cloud.placed.size == 400
  expect 70 < cloud.placed.count(placed => placed.rotation == 90) < 130
}

test "padding parts the items, but isn't needed at the silhouette's edge" {
  room = Mask.rectangle(7, 1)
  cloud =
    cloud_of(List.filled(4, entry(:square, 1)), 1, Options { ..fixed_size(1), padding: 2 }, room)
  expect picture_of(cloud, room) is "1..0..2" | "2..0..1"
}

test "padding that's wider than the silhouette leaves room for one item" {
  options = Options { ..fixed_size(1), padding: 1 << 50 }
  expect cloud_of(
    [entry(:square, 1), entry(:square, 1)],
    1,
    options,
    Mask.rectangle(9, 5),
  ).placed.size == 1
}

test "a blank item is listed as blank" {
  cloud = cloud_of([entry(:space, 2), entry(:square, 1)], 1, fixed_size(2), Mask.rectangle(9, 9))
  expect cloud.left_out == [LeftOut { item: 0, reason: :blank }] and cloud.placed.size == 1
}

test "an empty silhouette leaves everything out" {
  side = each(0, 9)
  cloud = cloud_of([entry(:square, 1), entry(:bar, 2)], 1, Options {}, Mask.empty(side, side))
  expect cloud.placed.is_empty() and cloud.left_out.map(left => left.item) == [1, 0]
  expect cloud.left_out.all(left => left.reason is :no_room)
}

test "no items make an empty cloud" {
  expect cloud_of([], 1, Options {}, Mask.rectangle(30, 20))
    == Cloud { placed: [], left_out: [], scale: 20 }
}

test "the random numbers decide the cloud" {
  entries = List.filled_by(12, i => entry(:hook, i))
  (room, options) = (Mask.ellipse(40, 30), Options { min_size: 2, max_size: 8, rotations: [0, 90] })
  expect cloud_of(entries, 1, options, room) == cloud_of(entries, 1, options, room)
  expect cloud_of(entries, 1, options, room) != cloud_of(entries, 2, options, room)
}

// With one rotation, it's only an item's heading that the random numbers can change.
test "the random numbers decide which side of the first item the second one takes" {
  var corners = Set<(Int, Int)>()
  for seed in 0..100 {
    cloud =
      cloud_of([entry(:square, 1), entry(:square, 1)], seed, fixed_size(1), Mask.rectangle(3, 3))
    corners.add((cloud.placed[1].x, cloud.placed[1].y))
  }

  expect corners.has_all(Set.of([(1, 0), (2, 1), (1, 2), (0, 1)]))
}

test "each item sets off on a heading of its own" {
  // On one shared heading, each of these would take the next stop of the same spiral, and the
  // walk would never turn back.
  cloud = cloud_of(List.filled(200, entry(:square, 1)), 1, fixed_size(1), Mask.rectangle(41, 41))
  var clockwise = 0, counterclockwise = 0
  for i in 1..cloud.placed.size {
    (from, to) = (cloud.placed[i - 1], cloud.placed[i])
    turn = (from.x - 20) * (to.y - 20) - (from.y - 20) * (to.x - 20)
    if turn > 0 { clockwise += 1 }
    if turn < 0 { counterclockwise += 1 }
  }

  expect clockwise > 70 and counterclockwise > 70
}

test "a weight that can't be ranked or sized is refused" {
  var rng = random.new(1)
  weight = each(-1.0, -5e-324, F64.nan(), F64.infinity())
  items = [Item { value: Shape.square, weight: 0.0 }, Item { value: Shape.square, weight }]
  expect arrange(items, Mask.rectangle(9, 9), edit rng, draw) fails BadWeight { item: 1 }
  expect "{BadWeight { item: 1 }}" == "the weight of item 1 isn't a finite number of 0 or more"
}

data NoGlyph {}

test "the drawing function's failure is passed on" {
  var rng = random.new(1)
  items = items_of([entry(:square, 1)])
  expect arrange(
    items,
    Mask.rectangle(9, 9),
    edit rng,
    (_, _, _) => fail NoGlyph {},
  ) fails NoGlyph {}
}

// A pattern has to list every field, so this would stop building if homes were kept in one of
// these.
test "a program from before homes can still take the records apart" {
  Item { value, weight } = Item { value: Shape.square, weight: 1.0 }
  Cloud { placed, left_out: _, scale: _ } =
    cloud_of([Entry { shape: value, weight, home: none, cap: none }], 1)
  Placement { item: _, x, y, size: _, rotation: _, mask: _ } = placed[0]
  expect (x, y) == (40, 40)
}
