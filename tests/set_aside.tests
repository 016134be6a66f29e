// Checks that the items before the first one that can be drawn have no effect on the others.
import random
import wordcloud { BadWeight, Cloud, Item, LeftOut, Mask, Options, Placement, Reason, arrange }

type Shape = square | bar | space

fn draw(shape: Shape, size: Int, rotation: Int) -> Mask {
  upright = match shape {
    :square => Mask.rectangle(size, size)
    :bar => Mask.rectangle(50 * size, size)
    :space => Mask.empty(size, size)
  }

  upright.turned(rotation)
}

fn usual() -> Options { Options { min_size: 4, max_size: 20, growth: :linear } }

fn cloud_of(
  weighted: [(Shape, F64)],
  seed: Int,
  options: Options = usual(),
  side: Size = 100,
) -> Cloud {
  var rng = random.new(seed)
  items = weighted.map(((value, weight)) => Item { value, weight })
  arrange(items, Mask.rectangle(side, side), edit rng, draw, options)
}

fn sizes_in(cloud: Cloud) -> List<(Int, Int)> {
  cloud.placed.map(placed => (Int(placed.item), Int(placed.size)))
}

fn reasons_in(cloud: Cloud) -> List<(Int, Reason)> {
  cloud.left_out.map(left => (Int(left.item), left.reason))
}

test "a heaviest item that's blank doesn't set the sizes" (seed: u16) {
  cloud = cloud_of([(:space, 1000.0), (:square, 10.0), (:square, 5.0), (:square, 1.0)], seed)
  expect cloud.scale == 20 and sizes_in(cloud) == [(1, 20), (2, 10), (3, 4)]
  expect reasons_in(cloud) == [(0, :blank)]
}

test "nor does one that's too long ever to fit" (seed: u16) {
  squares: List<(Shape, F64)> = [(:square, 10.0), (:square, 5.0), (:square, 1.0)]
  cloud = cloud_of([(Shape.bar, 1000.0)] + squares, seed)
  expect cloud.scale == 20 and sizes_in(cloud) == [(1, 20), (2, 10), (3, 4)]
  expect cloud.placed == cloud_of([(Shape.space, 1000.0)] + squares, seed).placed
  expect reasons_in(cloud) == [(0, :no_room)]
}

test "set-aside items are listed first, by their indexes in the whole list" (seed: u16) {
  options = Options { ..usual(), rotations: [0, 90] }
  cloud = cloud_of(
    [(:square, 5.0), (:bar, 500.0), (:space, 8.0), (:square, 10.0), (:space, 1000.0)],
    seed,
    options,
  )

  expect sizes_in(cloud) == [(3, 20), (0, 10)]
  expect reasons_in(cloud) == [(4, :blank), (1, :no_room), (2, :blank)]

  without = cloud_of([(:square, 5.0), (:space, 8.0), (:square, 10.0)], seed, options)
  expect cloud.placed == [Placement { ..without.placed[0], item: 3 }, without.placed[1]]
}

test "the heaviest few are counted from the first item that can be drawn" (seed: u16) {
  options = Options { ..usual(), max_size: 40, shrink_percent: 10, important: :heaviest(1) }
  cloud = cloud_of([(:space, 1000.0), (:square, 10.0)], seed, options, 30)
  expect cloud.scale == 28 and sizes_in(cloud) == [(1, 28)]
}

test "an item that fits at a smaller scale sets the sizes, even if it isn't important" (seed: u16) {
  options = Options { ..usual(), max_size: 40, shrink_percent: 10, important: :heaviest(0) }
  cloud = cloud_of([(:square, 10.0), (:square, 5.0)], seed, options, 30)
  expect cloud.scale == 40 and sizes_in(cloud) == [(1, 20)]
  expect reasons_in(cloud) == [(0, :no_room)]
}

test "weights of 0 get the full scale if all the others are set aside" (seed: u16) {
  cloud = cloud_of([(:space, 5.0), (:square, 0.0), (:square, 0.0)], seed)
  expect sizes_in(cloud) == [(1, 20), (2, 20)]
}

test "if no item can be drawn, all are left out at the first scale" (seed: u16) {
  cloud = cloud_of([(:space, 3.0), (:bar, 2.0)], seed)
  expect cloud.placed.is_empty() and cloud.scale == 20
  expect reasons_in(cloud) == [(0, :blank), (1, :no_room)]
}

test "a bad weight is refused on an item that would be set aside" (seed: u16) {
  expect cloud_of([(:square, 10.0), (:space, F64.infinity())], seed) fails BadWeight { item: 1 }
}

test "a set-aside item's reason goes by its shape at the cloud's scale" {
  (has_cells_from, reason) = each((29, Reason.blank), (28, Reason.no_room))
  var rng = random.new(1)
  cloud = arrange(
    [Item { value: Shape.bar, weight: 9.0 }, Item { value: Shape.square, weight: 1.0 }],
    Mask.rectangle(30, 30),
    edit rng,
    (shape, size, rotation) => {
      draw(if shape is :bar and size < has_cells_from { :space } else { shape }, size, rotation)
    },
    Options { ..usual(), max_size: 40, shrink_percent: 10 },
  )

  expect cloud.scale == 28 and reasons_in(cloud) == [(0, reason)]
}

test "a cloud with nothing to draw takes no random numbers" {
  side = each(0, 100)
  var rng = random.new(1), unused = random.new(1)
  items = [Item { value: Shape.space, weight: 3.0 }, Item { value: Shape.bar, weight: 2.0 }]
  _ = arrange(items, Mask.rectangle(side, side), edit rng, draw, usual())
  expect rng.next() == unused.next()
}

test "finding that the heaviest item can be drawn takes no drawings of its own" {
  // When the square doesn't fit, it's drawn at the minimum size to see whether shrinking will help.
  (side, sizes): (Size, List<Int>) = each((40, [40]), (32, [40, 4, 36, 4, 32]))
  var rng = random.new(1), drawn = List<Int>()
  _ = arrange(
    [Item { value: Shape.square, weight: 1.0 }],
    Mask.rectangle(side, side),
    edit rng,
    (shape, size, rotation) => {
      drawn.push(size)
      draw(shape, size, rotation)
    },
    Options { ..usual(), max_size: 40, shrink_percent: 10 },
  )

  expect drawn == sizes
}
