// Compares whole clouds with those of the plain layout in layout/model.tests.
import random
import wordcloud { Home, arrange }
import /layout/model { plain_cloud }
import ./helpers/fickle { FickleCase, draw_fickle, fickle_room, first_scale, room_side }
import ./helpers/generated { Case }

test "a cloud is the plain layout's" (case: Case) { expect case.cloud() == case.plain_cloud() }

test "crowded clouds are the plain layout's, and end in each way that a cloud can" {
  set_time_limit(120s)

  var unshrunk = 0, partly_shrunk = 0, fully_shrunk = 0, with_no_room = 0, with_blanks = 0
  for seed in 0..300 {
    case = Case.crowded(u16(seed))
    (cloud, options) = (case.cloud(), case.options())
    expect (seed, cloud) == (seed, case.plain_cloud())

    if cloud.scale == (options.max_size else min(case.width, case.height)) {
      unshrunk += 1
    } else if cloud.scale > options.min_size {
      partly_shrunk += 1
    } else {
      fully_shrunk += 1
    }

    if cloud.left_out.any(left => left.reason is :no_room) { with_no_room += 1 }
    if cloud.left_out.any(left => left.reason is :blank) { with_blanks += 1 }
  }

  expect [unshrunk, partly_shrunk, fully_shrunk, with_no_room, with_blanks].all(count => count > 30)
}

test "a cloud with homes is the plain layout's" (case: Case) {
  expect case.cloud(case.homes()) == case.plain_cloud(case.homes())
}

test "crowded clouds with homes are the plain layout's" {
  set_time_limit(120s)

  for seed in 0..300 {
    case = Case.crowded(u16(seed))
    expect (seed, case.cloud(case.homes())) == (seed, case.plain_cloud(case.homes()))
  }
}

test "a cloud of fickle shapes is the plain layout's" (seed: u16) {
  case = FickleCase.of(seed).with_any_importance()
  var rng = random.new(1)
  expect case.cloud()
    == plain_cloud(
      case.weights(),
      fickle_room(),
      edit rng,
      case.options,
      (item, size, rotation) => { draw_fickle(case.items[item].value, size, rotation) },
    )
}

test "a cloud of fickle shapes with homes and pins is the plain layout's, with or without caps" (
  seed: u16,
) {
  case = FickleCase.of(seed).with_any_importance()
  var rng = random.stream(seed, 1), homes = List<Home?>(), caps = List<Int?>()
  for _ in case.items {
    (x, y) = (rng.below(room_side), rng.below(room_side))
    home = Home { x, y, rotation: rng.below(2), is_pinned: rng.below(2) == 0 }
    homes.push(if rng.below(4) > 0 { home } else { none })
  }

  if each(false, true) {
    for _ in case.items {
      caps.push(if rng.below(3) > 0 { rng.below(first_scale) } else { none })
    }
  }

  var plain_rng = copy rng
  expected = plain_cloud(
    case.weights(),
    fickle_room(),
    edit plain_rng,
    case.options,
    homes: homes,
    caps: caps,
    shape_of: (item, size, rotation) => { draw_fickle(case.items[item].value, size, rotation) },
  )

  expect arrange(case.items, fickle_room(), edit rng, draw_fickle, case.options, homes, caps)
    == expected
  expect rng.next() == plain_rng.next()
}
