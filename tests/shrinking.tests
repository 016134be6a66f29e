// Checks when the scale shrinks and which items are set aside, for items whose shape at one size
// says nothing about their shape at another. A hollow icon can miss an obstacle that a smaller one
// hits, and a thin one can vanish.
import random
import wordcloud { Home, Item, arrange }
import /layout/model { next_scale, plain_cloud }
import ./helpers/drawings { arrange_logged, repeated_run }
import ./helpers/fickle {
  Fickle, FickleCase, Look, draw_fickle, fickle_room, first_scale, room_side,
}

// Whether the item would fit by itself at any of the scales that shrinking leads to from `scale`.
fn FickleCase.fits_below(self, item: Size, scale: Int) -> Bool {
  if scale == @options.min_size { return false }
  next = next_scale(scale, @options)
  looks = @items[item].value.looks[@size_of(item, next)]
  @options.rotations.any(rotation => looks[rotation].fits_alone()) or @fits_below(item, next)
}

test "no important item is given up on while a smaller scale has room for it" (seed: u16) {
  case = FickleCase.of(seed)
  cloud = case.cloud()
  for left in cloud.left_out {
    size = case.size_of(left.item, cloud.scale)
    if left.reason is :no_room
        and (case.options.important is :all or size > case.options.min_size) {
      expect not case.fits_below(left.item, cloud.scale)
    }
  }
}

test "an item that no smaller scale has room for costs the others nothing" (seed: u16) {
  case = FickleCase.of(seed)
  var without = copy case
  for index, edit item in without.items {
    fits_at_first =
      case.items[index].value.looks[case.size_of(index, first_scale)].any(look => look.fits_alone())
    if not fits_at_first and not case.fits_below(index, first_scale) {
      item.value.looks = List.filled(first_scale + 1, [Look.blank, :blank])
    }
  }

  (cloud, expected) = (case.cloud(), without.cloud())
  expect cloud.scale == expected.scale and cloud.placed == expected.placed
}

test "heavier items that can't be drawn change nothing for the others" (seed: u16) {
  case = FickleCase.of(seed).with_any_importance()

  // `indexes` says where each of the case's own items is in the longer list.
  var rng = random.stream(seed, 1), items = copy case.items
  var indexes = List.filled_by(items.size, index => Size(index))
  for _ in 0..rng.between(1, 3) {
    at = rng.between(0, items.size)
    items.insert(at, Item { value: case.misfit(edit rng), weight: F64(rng.between(10, 99)) })
    for edit index in indexes {
      if index >= at { index += 1 }
    }
  }

  var with_rng = copy rng, without_rng = copy rng
  cloud = arrange(items, fickle_room(), edit with_rng, draw_fickle, case.options)
  var expected = arrange(case.items, fickle_room(), edit without_rng, draw_fickle, case.options)
  for edit placed in expected.placed { placed.item = indexes[placed.item] }
  for edit left in expected.left_out { left.item = indexes[left.item] }

  expect cloud.scale == expected.scale and cloud.placed == expected.placed
  expect cloud.left_out[items.size - case.items.size..] == expected.left_out
  expect with_rng.next() == without_rng.next()
}

test "an item that fits at just one scale and rotation isn't set aside" (
  seed: u16,
  is_first: Bool,
) {
  case = FickleCase.of(seed).with_any_importance()
  var rng = random.stream(seed, 1), rare = case.misfit(edit rng)
  (scales, rotations) = (case.scales(), case.options.rotations)
  rare.looks[scales[rng.below(scales.size)]][rotations[rng.below(rotations.size)]] = :small

  dot = Fickle { looks: List.filled(first_scale + 1, [Look.small, :small]) }
  var items: List<Item<Fickle>> = [
    Item { value: dot, weight: 0.0 },
    Item { value: rare, weight: 1.0 },
  ]
  if not is_first {
    items.push(Item { value: case.misfit(edit rng), weight: 2.0 })
  }

  // The dot would have the full scale if it came first.
  cloud = FickleCase { ..case, items }.cloud()
  expect cloud.placed.any(placed => placed.item == 0 and placed.size == case.options.min_size)
}

test "a cloud of fickle shapes is the plain layout's" (seed: u16) {
  case = FickleCase.of(seed).with_any_importance()
  var rng = random.new(1)
  expect case.cloud()
    == plain_cloud(
      case.weights(),
      fickle_room(),
      edit rng,
      case.options,
      (item, size, rotation) => { draw_fickle(case.items[item].value, size, rotation) },
    )
}

test "a cloud of fickle shapes with homes and pins is the plain layout's, with or without caps" (
  seed: u16,
) {
  case = FickleCase.of(seed).with_any_importance()
  var rng = random.stream(seed, 1), homes = List<Home?>(), caps = List<Int?>()
  for _ in case.items {
    (x, y) = (rng.below(room_side), rng.below(room_side))
    home = Home { x, y, rotation: rng.below(2), is_pinned: rng.below(2) == 0 }
    homes.push(if rng.below(4) > 0 { home } else { none })
  }

  if each(false, true) {
    for _ in case.items {
      caps.push(if rng.below(3) > 0 { rng.below(first_scale) } else { none })
    }
  }

  var plain_rng = copy rng
  expected = plain_cloud(
    case.weights(),
    fickle_room(),
    edit plain_rng,
    case.options,
    homes: homes,
    caps: caps,
    shape_of: (item, size, rotation) => { draw_fickle(case.items[item].value, size, rotation) },
  )

  expect arrange(case.items, fickle_room(), edit rng, draw_fickle, case.options, homes, caps)
    == expected
  expect rng.next() == plain_rng.next()
}

test "fickle shapes with low caps get the plain layout's cloud, and repeat no run of drawings" {
  set_time_limit(120s)

  for seed in 0..1_000 {
    var case = FickleCase.of(u16(seed)), rng = random.stream(seed, 1)
    case.options.shrink_percent = 5
    caps = case.items.map(_ => if rng.below(5) > 0 { some(rng.between(1, 8)) } else { none })
    homes = case.items.map(_ => {
      pin = Home { x: rng.between(2, 4), y: rng.between(2, 4), is_pinned: true }
      if rng.below(3) == 0 { some(pin) } else { none }
    })

    weights = case.weights()
    var plain_rng = copy rng
    (cloud, drawings) =
      arrange_logged(case.items, fickle_room(), edit rng, draw_fickle, case.options, homes, caps)
    expected = plain_cloud(
      weights,
      fickle_room(),
      edit plain_rng,
      case.options,
      (item, size, rotation) => { draw_fickle(case.items[item].value, size, rotation) },
      homes,
      caps,
    )

    expect (seed, cloud) == (seed, expected)
    expect (seed, repeated_run(drawings)) == (seed, none)
  }
}
