// Checks where items go when they have homes or pins.
import random
import wordcloud { Home, Item, LeftOut, Mask, Options, arrange }
import /layout/model { is_pin, plain_home }
import /layout/plain { middle_of }
import /layout/samples { cells_of }
import ./helpers/clouds { at, cloud_of, entry, pin, places_in, reasons_in, usual }
import ./helpers/generated { Case, Small }
import ./helpers/shapes { Shape, draw }

test "an item's middle goes on its home, whatever blank margin its mask has" (seed: u16) {
  cloud = cloud_of([entry(each(Shape.square, :square_with_margin), 10, at(30, 40))], seed)
  expect places_in(cloud) == [(0, 20, at(30, 40))]
  expect Mask.of(100, 100, (x, y) => cloud.placed[0].occupies(x, y))
    == Mask.of(100, 100, (x, y) => 20 <= x <= 39 and 30 <= y <= 49)
}

test "a home outside the silhouette counts as the nearest cell in it" (seed: u16) {
  (least, most) = (Int.min_value(), Int.max_value())
  expect places_in(cloud_of([entry(:square, 10, at(-5, most))], seed)) == [(0, 20, at(10, 90))]
  expect places_in(cloud_of([entry(:square, 10, at(most, least))], seed)) == [(0, 20, at(90, 10))]
}

test "a far home doesn't pull an item to the silhouette's furthest tip" {
  var room = Mask.empty(20, 20)
  room.set(0, 19)
  room.set(3, 0)
  cloud = cloud_of([entry(:square, 1, at(-1000, 0))], 1, Options { min_size: 1, max_size: 1 }, room)
  expect places_in(cloud) == [(0, 1, at(3, 0))]
}

test "an item whose home is taken gets the nearest place, and the highest of those" (seed: u16) {
  first = entry(:square, 10, at(50, 50))
  cloud = cloud_of([first, entry(:square, 5, at(50, 50))], seed)
  expect places_in(cloud) == [(0, 20, at(50, 50)), (1, 10, at(50, 35))]

  padded = cloud_of([first, entry(:square, 5, at(50, 50))], seed, Options { ..usual(), padding: 2 })
  expect places_in(padded) == [(0, 20, at(50, 50)), (1, 10, at(50, 33))]

  off_center = cloud_of([first, entry(:square, 5, at(51, 50))], seed)
  expect places_in(off_center) == [(0, 20, at(50, 50)), (1, 10, at(65, 50))]
}

test "an item keeps its home's rotation if that fits anywhere" (seed: u16) {
  options = Options { ..usual(), rotations: [0, 90] }
  expect places_in(cloud_of([entry(:bar, 10, at(15, 40))], seed, options)) == [(0, 20, at(30, 40))]

  narrow = cloud_of([entry(:bar, 10, at(15, 40))], seed, options, Mask.rectangle(30, 100))
  expect narrow.scale == 20 and places_in(narrow) == [(0, 20, at(15, 40, 90))]
}

test "the first rotation stands in for one that isn't allowed" (seed: u16) {
  cloud =
    cloud_of([entry(:bar, 10, at(15, 40, 45))], seed, Options { ..usual(), rotations: [90, 0] })
  expect places_in(cloud) == [(0, 20, at(15, 40, 90))]
}

test "a home at 270 is upright if -90 is among the rotations" (seed: u16) {
  options = Options { ..usual(), rotations: [0, -90] }
  expect places_in(cloud_of([entry(:bar, 1, pin(10, 50, 270))], seed, options))
    == [(0, 20, at(10, 50, -90))]
  expect places_in(cloud_of([entry(:bar, 1, at(15, 40, 270))], seed, options))
    == [(0, 20, at(15, 40, -90))]
}

test "a home at 270 gives way to a rotation that fits, unless it's pinned" (seed: u16) {
  (options, room) = (Options { ..usual(), rotations: [0, -90] }, Mask.rectangle(100, 30))
  cloud = cloud_of([entry(:bar, 1, at(15, 10, 270))], seed, options, room)
  expect cloud.scale == 20 and places_in(cloud) == [(0, 20, at(30, 10))]

  pinned = cloud_of([entry(:bar, 1, pin(15, 10, 270))], seed, options, room)
  expect pinned.scale == 7 and places_in(pinned) == [(0, 7, at(15, 10, -90))]
}

test "a home's rotation counts as itself, or else the first that faces the same way" (seed: u16) {
  (given, counted) = each((270, 270), (-90, -90), (-450, 630), (90, 0))
  options = Options { ..usual(), rotations: [0, 630, -90, 270] }
  expect places_in(cloud_of([entry(:bar, 1, pin(50, 50, given))], seed, options))
    == [(0, 20, at(50, 50, counted))]
}

test "the largest and least rotations count as ones that face the same way" (seed: u16) {
  (given, counted) = each((Int.max_value(), -353), (Int.min_value(), 352))
  var rng = random.new(seed)
  cloud = arrange(
    [Item { value: Shape.square, weight: 1.0 }],
    Mask.rectangle(100, 100),
    edit rng,
    (shape, size, _) => draw(shape, size, 0),
    Options { ..usual(), rotations: [0, counted] },
    [some(pin(50, 50, given))],
  )

  expect places_in(cloud) == [(0, 20, at(50, 50, counted))]
}

test "an item takes the same random numbers with or without a home" (seed: u16) {
  options = Options { ..usual(), rotations: [0, 90, 180] }
  items = List.filled_by(4, rank => Item { value: Shape.bar, weight: F64(9 - rank) })
  var without_rng = random.new(seed), with_rng = random.new(seed)
  without = arrange(items, Mask.rectangle(100, 100), edit without_rng, draw, options)

  homes: List<Home?> = [without.placed[0].home(), none, without.placed[2].home(), none]
  expect arrange(items, Mask.rectangle(100, 100), edit with_rng, draw, options, homes) == without
  expect with_rng.next() == without_rng.next()
}

test "a pinned item has its turn first, and is still listed by its weight" (seed: u16) {
  cloud = cloud_of([entry(:square, 10, at(50, 50)), entry(:square, 5, pin(50, 50))], seed)
  expect places_in(cloud) == [(0, 20, at(50, 35)), (1, 10, at(50, 50))]
}

test "the scale shrinks for pins that collide, if they're important" (seed: u16) {
  entries = [entry(:square, 10, pin(40, 50)), entry(:square, 10, pin(52, 50))]
  cloud = cloud_of(entries, seed)
  expect cloud.scale == 12 and places_in(cloud) == [(0, 12, at(40, 50)), (1, 12, at(52, 50))]

  unshrunk = cloud_of(entries, seed, Options { ..usual(), important: :heaviest(1) })
  expect unshrunk.scale == 20 and places_in(unshrunk) == [(0, 20, at(40, 50))]
  expect unshrunk.left_out == [LeftOut { item: 1, reason: :no_room }]
}

test "the scale shrinks until there's padding between two pins" (seed: u16) {
  pins = [entry(:square, 1, pin(40, 50)), entry(:square, 1, pin(52, 50))]
  cloud = cloud_of(pins, seed, Options { ..usual(), padding: 2 })
  expect cloud.scale == 10 and places_in(cloud) == [(0, 10, at(40, 50)), (1, 10, at(52, 50))]
}

test "the scale stays shrunk for a pin that's left out in the end" (seed: u16) {
  pins = [entry(:square, 10, pin(50, 50)), entry(:square, 8, pin(50, 50))]
  cloud = cloud_of(pins + [entry(:square, 6, at(80, 80))], seed)
  expect cloud.scale == 5 and places_in(cloud) == [(0, 5, at(50, 50)), (2, 4, at(80, 80))]
  expect reasons_in(cloud) == [(1, :no_room)]
}

test "a lighter pin near the edge shrinks the whole cloud, if it's important" (seed: u16) {
  entries = [
    entry(:square, 10, at(50, 50)),
    entry(:square, 8, pin(2, 50)),
    entry(:square, 6, at(80, 80)),
  ]
  cloud = cloud_of(entries, seed)
  expect cloud.scale == 6
  expect places_in(cloud) == [(0, 6, at(50, 50)), (1, 5, at(2, 50)), (2, 4, at(80, 80))]

  unshrunk = cloud_of(entries, seed, Options { ..usual(), important: :heaviest(1) })
  expect unshrunk.scale == 20 and reasons_in(unshrunk) == [(1, :no_room)]
  expect places_in(unshrunk) == [(0, 20, at(50, 50)), (2, 12, at(80, 80))]
}

test "a pin near the edge shrinks the scale, or is set aside if it never fits" (seed: u16) {
  options = Options { ..usual(), shrink_percent: 10 }
  cloud = cloud_of([entry(:square, 10, pin(7, 50)), entry(:square, 5, at(70, 70))], seed, options)
  expect cloud.scale == 14 and places_in(cloud) == [(0, 14, at(7, 50)), (1, 7, at(70, 70))]

  without = cloud_of([entry(:square, 10, pin(1, 50)), entry(:square, 5, at(70, 70))], seed, options)
  expect without.scale == 20 and places_in(without) == [(1, 20, at(70, 70))]
  expect without.left_out == [LeftOut { item: 0, reason: :no_room }]
}

test "an item that a pin crowds out still sets the sizes" (seed: u16) {
  entries = [entry(:square, 10, at(15, 15)), entry(:square, 2, pin(15, 15))]
  room = Mask.rectangle(30, 30)
  cloud = cloud_of(entries, seed, usual(), room)
  expect cloud.scale == 13 and places_in(cloud) == [(0, 13, at(23, 15)), (1, 4, at(15, 15))]

  unshrunk = cloud_of(entries, seed, Options { ..usual(), important: :heaviest(0) }, room)
  expect unshrunk.scale == 20 and places_in(unshrunk) == [(1, 4, at(15, 15))]
  expect unshrunk.left_out == [LeftOut { item: 0, reason: :no_room }]
}

test "an item that can't be drawn is set aside, even if the pins before it need shrinking" {
  options = Options { ..usual(), rotations: [0] }
  pins = [entry(:square, 10, pin(40, 50)), entry(:square, 10, pin(52, 50))]
  cloud = cloud_of(pins + [entry(:hairline, 11)], 1, options)
  expect cloud.scale == 12 and cloud.placed == cloud_of(pins, 1, options).placed
  expect cloud.left_out == [LeftOut { item: 2, reason: :blank }]
}

test "a pinned item is blank if it has no cells at its own rotation, set aside or not" {
  entries = [entry(:hairline, each(20, 5), pin(20, 20)), entry(:square, 10, at(70, 70))]

  cloud = cloud_of(entries, 1, Options { ..usual(), rotations: [90, 0] })
  expect places_in(cloud) == [(1, 20, at(70, 70))]
  expect cloud.left_out == [LeftOut { item: 0, reason: :blank }]
}

test "a pin's cell and rotation are corrected like any home's" {
  options = Options { min_size: 1, max_size: 1, rotations: [90, 0] }
  expect places_in(cloud_of([entry(:bar, 1, pin(500, 7, 45))], 1, options))
    == [(0, 1, at(99, 7, 90))]
}

test "in a silhouette with no cells, items with homes are left out" {
  room = each(Mask.empty(0, 0), Mask.empty(9, 9))
  cloud = cloud_of([entry(:square, 2, at(3, 3)), entry(:square, 1, pin(3, 3))], 1, usual(), room)
  expect cloud.left_out
    == [LeftOut { item: 0, reason: :no_room }, LeftOut { item: 1, reason: :no_room }]
}

// Each rotation is some right angles and some full circles, so that many face the same way.
test "a home gives the same cloud as one at the rotation that it counts as" (
  seed: u16,
  first: (Small, i8),
  others: List<(Small, i8)>,
  full_circles: i32,
) {
  case = Case.crowded(seed)
  rotations = ([first] + others).map(((quarters, circles)) => 90 * quarters + 360 * Int(circles))
  options = Options { ..case.options(), rotations }
  given = case.homes().map(home => home.map(place => {
    Home { ..place, rotation: place.rotation + 360 * Int(full_circles) }
  }))

  counted = List.filled_by(given.size, item => plain_home(item, given, case.silhouette(), options))
  var rng = random.new(seed), other_rng = random.new(seed)
  expect arrange(case.items(), case.silhouette(), edit rng, draw, options, given)
    == arrange(case.items(), case.silhouette(), edit other_rng, draw, options, counted)
}

// Expects each item that had room at its home to be there, and returns how many did.
fn Case.check_homes(self) -> Int {
  (silhouette, homes) = (@silhouette(), @homes())
  (cloud, kept) = (@cloud(homes), @kept(homes))
  var taken = Set<(Int, Int)>(), at_home = 0
  for item in kept.sorted_by(item => not is_pin(homes[item])) {
    placement = cloud.placed.first_where(placed => placed.item == item)
    cells = placement.map(placed => cells_of(placed.mask, placed.x, placed.y)) else []
    if plain_home(item, homes, silhouette, @options()) is some(home) {
      mask = draw(@weighted[item].0, @expected_size(kept, item, cloud.scale), home.rotation)
      (middle_x, middle_y) = middle_of(cells_of(mask)) else (0, 0)
      wanted = cells_of(mask, home.x - middle_x, home.y - middle_y)
      is_free = wanted.all(((x, y)) => silhouette.has(x, y) and not taken.has((x, y)))
      if is_free and not wanted.is_empty() {
        expect cells == wanted and placement?.rotation == home.rotation
        at_home += 1
      } else if home.is_pinned {
        expect placement is none
      }
    }

    taken.extend(@padded(cells))
  }

  at_home
}

test "an item with room at its home is there, and a pinned one is nowhere else" (case: Case) {
  _ = case.check_homes()
}

test "in crowded clouds, an item with room at its home is there, and a pinned one is nowhere else" {
  set_time_limit(120s)

  var at_home = 0
  for seed in 0..300 { at_home += Case.crowded(u16(seed)).check_homes() }
  expect at_home > 50
}
