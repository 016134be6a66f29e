// Checks where items go when they have homes.
import random
import wordcloud { Cloud, Home, Item, Mask, Options, arrange }

type Shape = square | square_with_margin | bar

fn draw(shape: Shape, size: Int, rotation: Int) -> Mask {
  upright = match shape {
    :square => Mask.rectangle(size, size)
    :square_with_margin => Mask.of(20 + size, size, (x, _) => x >= 20)
    :bar => Mask.rectangle(3 * size, size)
  }

  upright.turned(rotation)
}

fn usual() -> Options { Options { min_size: 4, max_size: 20, growth: :linear } }

fn cloud_of(
  entries: [(Shape, F64, Home?)],
  seed: Int,
  options: Options = usual(),
  silhouette: Mask = Mask.rectangle(100, 100),
) -> Cloud {
  var rng = random.new(seed)
  items = entries.map(((value, weight, _)) => Item { value, weight })
  arrange(items, silhouette, edit rng, draw, options, entries.map(entry => entry.2))
}

fn at(x: Int, y: Int, rotation: Int = 0) -> Home { Home { x, y, rotation } }

// Lists each placed item's index, size, middle and rotation.
fn places_in(cloud: Cloud) -> List<(Int, Int, Home)> {
  cloud.placed.map(placed => (Int(placed.item), Int(placed.size), placed.home()))
}

test "an item's middle goes on its home, whatever blank margin its mask has" (seed: u16) {
  cloud = cloud_of([(each(Shape.square, :square_with_margin), 10.0, at(30, 40))], seed)
  expect places_in(cloud) == [(0, 20, at(30, 40))]
  expect Mask.of(100, 100, (x, y) => cloud.placed[0].occupies(x, y))
    == Mask.of(100, 100, (x, y) => 20 <= x <= 39 and 30 <= y <= 49)
}

test "a home outside the silhouette counts as the nearest cell in it" (seed: u16) {
  (least, most) = (Int.min_value(), Int.max_value())
  expect places_in(cloud_of([(:square, 10.0, at(-5, most))], seed)) == [(0, 20, at(10, 90))]
  expect places_in(cloud_of([(:square, 10.0, at(most, least))], seed)) == [(0, 20, at(90, 10))]
}

test "so a far home doesn't pull an item to the silhouette's furthest tip" {
  var room = Mask.empty(20, 20)
  room.set(0, 19)
  room.set(3, 0)
  cloud = cloud_of([(:square, 1.0, at(-1000, 0))], 1, Options { min_size: 1, max_size: 1 }, room)
  expect places_in(cloud) == [(0, 1, at(3, 0))]
}

test "an item whose home is taken gets the nearest place, and the highest of those" (seed: u16) {
  first = (Shape.square, 10.0, some(at(50, 50)))
  cloud = cloud_of([first, (:square, 5.0, at(50, 50))], seed)
  expect places_in(cloud) == [(0, 20, at(50, 50)), (1, 10, at(50, 35))]

  padded = cloud_of([first, (:square, 5.0, at(50, 50))], seed, Options { ..usual(), padding: 2 })
  expect places_in(padded) == [(0, 20, at(50, 50)), (1, 10, at(50, 33))]

  off_center = cloud_of([first, (:square, 5.0, at(51, 50))], seed)
  expect places_in(off_center) == [(0, 20, at(50, 50)), (1, 10, at(65, 50))]
}

test "an item keeps its home's rotation if that fits anywhere" (seed: u16) {
  options = Options { ..usual(), rotations: [0, 90] }
  expect places_in(cloud_of([(:bar, 10.0, at(15, 40))], seed, options)) == [(0, 20, at(30, 40))]

  narrow = cloud_of([(:bar, 10.0, at(15, 40))], seed, options, Mask.rectangle(30, 100))
  expect narrow.scale == 20 and places_in(narrow) == [(0, 20, at(15, 40, 90))]
}

test "the first rotation stands in for one that isn't allowed" (seed: u16) {
  cloud = cloud_of([(:bar, 10.0, at(15, 40, 45))], seed, Options { ..usual(), rotations: [90, 0] })
  expect places_in(cloud) == [(0, 20, at(15, 40, 90))]
}

test "an item takes the same random numbers with or without a home" (seed: u16) {
  options = Options { ..usual(), rotations: [0, 90, 180] }
  items = List.filled_by(4, rank => Item { value: Shape.bar, weight: F64(9 - rank) })
  var without_rng = random.new(seed), with_rng = random.new(seed)
  without = arrange(items, Mask.rectangle(100, 100), edit without_rng, draw, options)

  homes: List<Home?> = [without.placed[0].home(), none, without.placed[2].home(), none]
  expect arrange(items, Mask.rectangle(100, 100), edit with_rng, draw, options, homes) == without
  expect with_rng.next() == without_rng.next()
}

test "an update keeps the cloud as it was, while items come and go" (seed: u16) {
  var entries = List<(Shape, F64, Home?)>()
  for weight in reverse 1..=30 { entries.push((:square, F64(weight), none)) }
  first = cloud_of(entries, seed)
  expect first.scale == 20 and first.placed.size == 30

  for placed in first.placed { entries[placed.item].2 = placed.home() }
  expect cloud_of(entries, Int(seed) + 1) == first

  // The square of 12 makes way for a new one, which takes its index.
  entries[18] = (:square, 0.5, none)
  updated = cloud_of(entries, Int(seed) + 2)
  expect updated.placed[..29] == first.placed.filter(placed => placed.item != 18)
  expect updated.placed[29].item == 18 and updated.placed[29].size == 4
}
