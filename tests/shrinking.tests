// Checks when the scale shrinks and which items are set aside, for items whose shape at one size
// says nothing about their shape at another. A hollow icon can miss an obstacle that a smaller one
// hits, and a thin one can vanish.
import random
import wordcloud { Cloud, Growth, Home, Important, Item, Mask, Options, arrange }
import /layout/model { next_scale, plain_cloud, plain_order, plain_size }
import ./helpers/drawings { arrange_logged, repeated_run }

const room_side = 6
const max_size = 16

// How an item looks at one size and rotation. Two large ones don't fit together.
type Look = blank | small | large | too_long

fn Look.mask(self) -> Mask {
  match self {
    :blank => Mask.empty(1, 1)
    :small => Mask.rectangle(1, 1)
    :large => Mask.rectangle(4, 4)
    :too_long => Mask.rectangle(room_side + 1, 1)
  }
}

fn Look.fits_alone(self) -> Bool { self is :small | :large }

// An item has a look for each size, at each of the rotations 0 and 1.
data Fickle { looks: List<List<Look>> }

fn Fickle.random(edit rng: random.Rng) -> Fickle {
  palettes: List<List<Look>> = [
    [:blank, :too_long],
    [:blank, :small, :large, :too_long],
    [:large, :too_long, :too_long, :too_long, :too_long, :too_long],
  ]

  palette = palettes[rng.below(palettes.size)]
  Fickle {
    looks: List.filled_by(max_size + 1, _ => {
      List.filled_by(2, _ => palette[rng.below(palette.size)])
    }),
  }
}

fn draw(fickle: Fickle, size: Int, rotation: Int) -> Mask { fickle.looks[size][rotation].mask() }

data Case { items: List<Item<Fickle>>, options: Options }

fn Case.of(seed: u16) -> Case {
  var rng = random.new(seed)
  Case {
    items: List.filled_by(rng.between(1, 4), _ => {
      Item { value: Fickle.random(edit rng), weight: F64(rng.between(1, 9)) }
    }),
    options: Options {
      min_size: rng.between(1, 4),
      max_size,
      growth: Growth.all[rng.below(Growth.all.size)],
      rotations: if rng.below(2) == 0 { [0] } else { [0, 1] },
      important: if rng.below(2) == 0 { :all } else { :above_min_size },
      shrink_percent: rng.between(5, 40),
    },
  }
}

fn Case.weights(self) -> List<F64> { @items.map(item => item.weight) }

fn room() -> Mask { Mask.rectangle(room_side, room_side) }

fn Case.cloud(self) -> Cloud {
  var rng = random.new(1)
  arrange(@items, room(), edit rng, draw, @options)
}

fn Case.size_of(self, item: Size, scale: Int) -> Int {
  (_, kept) = plain_order(@weights(), room(), @options, (other, size, rotation) => {
    draw(@items[other].value, size, rotation)
  })

  plain_size(@weights(), kept, item, scale, @options)
}

// The sizes that the scale can have.
fn Case.scales(self) -> List<Int> {
  var scales: List<Int> = [max_size]
  while scales[0] > @options.min_size { scales.insert(0, next_scale(scales[0], @options)) }
  scales
}

// The same case, with any choice of important items.
fn Case.with_any_importance(self) -> Case {
  important = each(Important.above_min_size, :heaviest(0), :heaviest(1), :heaviest(2), :all)
  Case { ..self, options: Options { ..@options, important } }
}

// Returns an item that can't be drawn, though it may fit at sizes that the scale never has.
fn Case.misfit(self, edit rng: random.Rng) -> Fickle {
  var fickle = Fickle.random(edit rng)
  for scale in @scales() {
    for edit look in fickle.looks[scale] {
      if look.fits_alone() {
        look = if rng.below(2) == 0 { :blank } else { :too_long }
      }
    }
  }

  fickle
}

// Whether the item would fit by itself at any of the scales that shrinking leads to from `scale`.
fn Case.fits_below(self, item: Size, scale: Int) -> Bool {
  if scale == @options.min_size { return false }
  next = next_scale(scale, @options)
  looks = @items[item].value.looks[@size_of(item, next)]
  @options.rotations.any(rotation => looks[rotation].fits_alone()) or @fits_below(item, next)
}

test "no important item is given up on while a smaller scale has room for it" (seed: u16) {
  case = Case.of(seed)
  cloud = case.cloud()
  for left in cloud.left_out {
    size = case.size_of(left.item, cloud.scale)
    if left.reason is :no_room
        and (case.options.important is :all or size > case.options.min_size) {
      expect not case.fits_below(left.item, cloud.scale)
    }
  }
}

test "an item that no smaller scale has room for costs the others nothing" (seed: u16) {
  case = Case.of(seed)
  var without = copy case
  for index, edit item in without.items {
    fits_at_first =
      case.items[index].value.looks[case.size_of(index, max_size)].any(look => look.fits_alone())
    if not fits_at_first and not case.fits_below(index, max_size) {
      item.value.looks = List.filled(max_size + 1, [Look.blank, :blank])
    }
  }

  (cloud, expected) = (case.cloud(), without.cloud())
  expect cloud.scale == expected.scale and cloud.placed == expected.placed
}

test "heavier items that can't be drawn change nothing for the others" (seed: u16) {
  case = Case.of(seed).with_any_importance()

  // `indexes` says where each of the case's own items is in the longer list.
  var rng = random.stream(seed, 1), items = copy case.items
  var indexes = List.filled_by(items.size, index => Size(index))
  for _ in 0..rng.between(1, 3) {
    at = rng.between(0, items.size)
    items.insert(at, Item { value: case.misfit(edit rng), weight: F64(rng.between(10, 99)) })
    for edit index in indexes {
      if index >= at { index += 1 }
    }
  }

  var with_rng = copy rng, without_rng = copy rng
  cloud = arrange(items, room(), edit with_rng, draw, case.options)
  var expected = arrange(case.items, room(), edit without_rng, draw, case.options)
  for edit placed in expected.placed { placed.item = indexes[placed.item] }
  for edit left in expected.left_out { left.item = indexes[left.item] }

  expect cloud.scale == expected.scale and cloud.placed == expected.placed
  expect cloud.left_out[items.size - case.items.size..] == expected.left_out
  expect with_rng.next() == without_rng.next()
}

test "an item that fits at just one scale and rotation isn't set aside" (
  seed: u16,
  is_first: Bool,
) {
  case = Case.of(seed).with_any_importance()
  var rng = random.stream(seed, 1), rare = case.misfit(edit rng)
  (scales, rotations) = (case.scales(), case.options.rotations)
  rare.looks[scales[rng.below(scales.size)]][rotations[rng.below(rotations.size)]] = :small

  dot = Fickle { looks: List.filled(max_size + 1, [Look.small, :small]) }
  var items: List<Item<Fickle>> = [
    Item { value: dot, weight: 0.0 },
    Item { value: rare, weight: 1.0 },
  ]
  if not is_first {
    items.push(Item { value: case.misfit(edit rng), weight: 2.0 })
  }

  // The dot would have the full scale if it came first.
  cloud = Case { ..case, items }.cloud()
  expect cloud.placed.any(placed => placed.item == 0 and placed.size == case.options.min_size)
}

test "a cloud of fickle shapes is the plain layout's" (seed: u16) {
  case = Case.of(seed).with_any_importance()
  var rng = random.new(1)
  expect case.cloud()
    == plain_cloud(case.weights(), room(), edit rng, case.options, (item, size, rotation) => {
      draw(case.items[item].value, size, rotation)
    })
}

test "a cloud of fickle shapes with homes and pins is the plain layout's, with or without caps" (
  seed: u16,
) {
  case = Case.of(seed).with_any_importance()
  var rng = random.stream(seed, 1), homes = List<Home?>(), caps = List<Int?>()
  for _ in case.items {
    (x, y) = (rng.below(room_side), rng.below(room_side))
    home = Home { x, y, rotation: rng.below(2), is_pinned: rng.below(2) == 0 }
    homes.push(if rng.below(4) > 0 { home } else { none })
  }

  if each(false, true) {
    for _ in case.items {
      caps.push(if rng.below(3) > 0 { rng.below(max_size) } else { none })
    }
  }

  var plain_rng = copy rng
  expected = plain_cloud(
    case.weights(),
    room(),
    edit plain_rng,
    case.options,
    homes: homes,
    caps: caps,
    shape_of: (item, size, rotation) => { draw(case.items[item].value, size, rotation) },
  )

  expect arrange(case.items, room(), edit rng, draw, case.options, homes, caps) == expected
  expect rng.next() == plain_rng.next()
}

test "fickle shapes with low caps get the plain layout's cloud, with no run of drawings over and over" {
  set_time_limit(120s)

  for seed in 0..1_000 {
    var case = Case.of(u16(seed)), rng = random.stream(seed, 1)
    case.options.shrink_percent = 5
    caps = case.items.map(_ => if rng.below(5) > 0 { some(rng.between(1, 8)) } else { none })
    homes = case.items.map(_ => {
      pin = Home { x: rng.between(2, 4), y: rng.between(2, 4), is_pinned: true }
      if rng.below(3) == 0 { some(pin) } else { none }
    })

    weights = case.weights()
    var plain_rng = copy rng
    (cloud, drawings) =
      arrange_logged(case.items, room(), edit rng, draw, case.options, homes, caps)
    expected = plain_cloud(
      weights,
      room(),
      edit plain_rng,
      case.options,
      (item, size, rotation) => { draw(case.items[item].value, size, rotation) },
      homes,
      caps,
    )

    expect (seed, cloud) == (seed, expected)
    expect (seed, repeated_run(drawings)) == (seed, none)
  }
}
