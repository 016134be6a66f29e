// Checks that the items before the first one that can be drawn have no effect on the others.
import random
import wordcloud { BadWeight, Item, Mask, Options, Placement, Reason, arrange }
import ./helpers/clouds {
  Entry, at, cloud_and_drawings, cloud_of, entry, items_of, reasons_in, sizes_in, usual,
}
import ./helpers/fickle { Fickle, FickleCase, Look, draw_fickle, fickle_room, first_scale }
import ./helpers/shapes { draw }

test "a heaviest item that's blank doesn't set the sizes" (seed: u16) {
  cloud =
    cloud_of([entry(:space, 1000), entry(:square, 10), entry(:square, 5), entry(:square, 1)], seed)
  expect cloud.scale == 20 and sizes_in(cloud) == [(1, 20), (2, 10), (3, 4)]
  expect reasons_in(cloud) == [(0, :blank)]
}

test "a heaviest item that's too long ever to fit doesn't set the sizes" (seed: u16) {
  squares = [entry(:square, 10), entry(:square, 5), entry(:square, 1)]
  cloud = cloud_of([entry(:sentence, 1000)] + squares, seed)
  expect cloud.scale == 20 and sizes_in(cloud) == [(1, 20), (2, 10), (3, 4)]
  expect cloud.placed == cloud_of([entry(:space, 1000)] + squares, seed).placed
  expect reasons_in(cloud) == [(0, :no_room)]
}

test "set-aside items are listed first, by their indexes in the whole list" (seed: u16) {
  options = Options { ..usual(), rotations: [0, 90] }
  cloud = cloud_of(
    [
      entry(:square, 5),
      entry(:sentence, 500),
      entry(:space, 8),
      entry(:square, 10),
      entry(:space, 1000),
    ],
    seed,
    options,
  )

  expect sizes_in(cloud) == [(3, 20), (0, 10)]
  expect reasons_in(cloud) == [(4, :blank), (1, :no_room), (2, :blank)]

  without = cloud_of([entry(:square, 5), entry(:space, 8), entry(:square, 10)], seed, options)
  expect cloud.placed == [Placement { ..without.placed[0], item: 3 }, without.placed[1]]
}

test "the heaviest few are counted from the first item that can be drawn" (seed: u16) {
  options = Options { ..usual(), max_size: 40, shrink_percent: 10, important: :heaviest(1) }
  cloud = cloud_of([entry(:space, 1000), entry(:square, 10)], seed, options, Mask.rectangle(30, 30))
  expect cloud.scale == 28 and sizes_in(cloud) == [(1, 28)]
}

test "an item that fits at a smaller scale sets the sizes, even if it isn't important" (seed: u16) {
  options = Options { ..usual(), max_size: 40, shrink_percent: 10, important: :heaviest(0) }
  cloud = cloud_of([entry(:square, 10), entry(:square, 5)], seed, options, Mask.rectangle(30, 30))
  expect cloud.scale == 40 and sizes_in(cloud) == [(1, 20)]
  expect reasons_in(cloud) == [(0, :no_room)]
}

test "weights of 0 get the full scale if all the others are set aside" (seed: u16) {
  cloud = cloud_of([entry(:space, 5), entry(:square, 0), entry(:square, 0)], seed)
  expect sizes_in(cloud) == [(1, 20), (2, 20)]
}

test "if no item can be drawn, all are left out at the first scale" (seed: u16) {
  cloud = cloud_of([entry(:space, 3), entry(:sentence, 2)], seed)
  expect cloud.placed.is_empty() and cloud.scale == 20
  expect reasons_in(cloud) == [(0, :blank), (1, :no_room)]
}

test "a bad weight is refused on an item that would be set aside" (seed: u16) {
  bad = Entry { ..entry(:space, 0), weight: F64.infinity() }
  expect cloud_of([entry(:square, 10), bad], seed) fails BadWeight { item: 1 }
}

test "a set-aside item's reason goes by its shape at the cloud's scale" {
  (has_cells_from, reason) = each((29, Reason.blank), (28, Reason.no_room))
  var rng = random.new(1)
  cloud = arrange(
    items_of([entry(:sentence, 9), entry(:square, 1)]),
    Mask.rectangle(30, 30),
    edit rng,
    (shape, size, rotation) => {
      draw(
        if shape is :sentence and size < has_cells_from { :space } else { shape },
        size,
        rotation,
      )
    },
    Options { ..usual(), max_size: 40, shrink_percent: 10 },
  )

  expect cloud.scale == 28 and reasons_in(cloud) == [(0, reason)]
}

test "a cloud with nothing to draw takes no random numbers" {
  side = each(0, 100)
  var rng = random.new(1), unused = random.new(1)
  items = items_of([entry(:space, 3), entry(:sentence, 2)])
  _ = arrange(items, Mask.rectangle(side, side), edit rng, draw, usual())
  expect rng.next() == unused.next()
}

test "finding that the heaviest item can be drawn takes no drawings of its own" {
  // When the square doesn't fit, it's drawn at the minimum size to see whether shrinking will help.
  (side, sizes): (Size, List<Int>) = each((40, [40]), (32, [40, 4, 36, 4, 32]))
  options = Options { ..usual(), max_size: 40, shrink_percent: 10 }
  (_, drawings) = cloud_and_drawings([entry(:square, 1)], 1, options, Mask.rectangle(side, side))
  expect drawings.map(drawing => drawing.size) == sizes
}

test "set-aside items don't shrink the scale, even if all items are important" {
  options = Options { min_size: 4, important: :all }
  cloud = cloud_of(
    [entry(:bar, 9), entry(:space, 9), entry(:square, 9)],
    1,
    options,
    Mask.rectangle(10, 10),
  )
  expect cloud.scale == 10 and cloud.placed.map(placed => placed.item) == [2]
  expect cloud.left_out.map(left => left.reason) == [Reason.no_room, :blank]
}

test "a set-aside item is drawn at most twice at any size, however often the scale shrinks" {
  (entries, options) = ([entry(:bar, 1), entry(:square, 1)], Options { min_size: 4, max_size: 40 })
  (cloud, drawings) = cloud_and_drawings(entries, 1, options, Mask.rectangle(10, 10))

  // A size is drawn to see if the item can be, and again if an attempt gets down to it.
  of_bar = drawings.filter(drawing => drawing.item == 0)
  expect cloud.scale == 10 and of_bar.all(drawing => of_bar.count(other => other == drawing) <= 2)
}

test "heavier items that can't be drawn change nothing for the others" (seed: u16) {
  case = FickleCase.of(seed).with_any_importance()

  // `indexes` says where each of the case's own items is in the longer list.
  var rng = random.stream(seed, 1), items = copy case.items
  var indexes = List.filled_by(items.size, index => Size(index))
  for _ in 0..rng.between(1, 3) {
    at = rng.between(0, items.size)
    items.insert(at, Item { value: case.misfit(edit rng), weight: F64(rng.between(10, 99)) })
    for edit index in indexes {
      if index >= at { index += 1 }
    }
  }

  var with_rng = copy rng, without_rng = copy rng
  cloud = arrange(items, fickle_room(), edit with_rng, draw_fickle, case.options)
  var expected = arrange(case.items, fickle_room(), edit without_rng, draw_fickle, case.options)
  for edit placed in expected.placed { placed.item = indexes[placed.item] }
  for edit left in expected.left_out { left.item = indexes[left.item] }

  expect cloud.scale == expected.scale and cloud.placed == expected.placed
  expect cloud.left_out[items.size - case.items.size..] == expected.left_out
  expect with_rng.next() == without_rng.next()
}

test "an item that fits at just one scale and rotation isn't set aside" (
  seed: u16,
  is_first: Bool,
) {
  case = FickleCase.of(seed).with_any_importance()
  var rng = random.stream(seed, 1), rare = case.misfit(edit rng)
  (scales, rotations) = (case.scales(), case.options.rotations)
  rare.looks[scales[rng.below(scales.size)]][rotations[rng.below(rotations.size)]] = :small

  dot = Fickle { looks: List.filled(first_scale + 1, [Look.small, :small]) }
  var items: List<Item<Fickle>> = [
    Item { value: dot, weight: 0.0 },
    Item { value: rare, weight: 1.0 },
  ]
  if not is_first {
    items.push(Item { value: case.misfit(edit rng), weight: 2.0 })
  }

  // The dot would have the full scale if it came first.
  cloud = FickleCase { ..case, items }.cloud()
  expect cloud.placed.any(placed => placed.item == 0 and placed.size == case.options.min_size)
}
