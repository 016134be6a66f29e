// Checks that odd input doesn't cost far more than ordinary input of its size. A test counts CPU
// time in steps, so the machine's speed doesn't matter.
import random
import tasks { Limits }
import wordcloud { Cloud, Home, Mask, Options, arrange }
import ./helpers/clouds { entry, items_of }
import ./helpers/shapes { Shape, draw, varied_shapes }

fn cloud_within(
  limits: Limits,
  shapes: [Shape],
  silhouette: Mask,
  options: Options,
  homes: [Home?] = [],
  caps: [Int?] = [],
) -> Cloud {
  tasks.isolated(limits, f: () => {
    var rng = random.new(1)
    arrange(
      items_of(shapes.map(shape => entry(shape, 1))),
      silhouette,
      edit rng,
      draw,
      options,
      homes,
      caps,
    )
  })
}

test "one pinhole in the silhouette doesn't hold up a solid icon" {
  room = Mask.of(1200, 1200, (x, y) => x != 600 or y != 600)
  cloud = cloud_within(Limits { cpu: :total(2s) }, [:square], room, Options { max_size: 700 })
  expect cloud.scale == 599 and cloud.placed.size == 1
}

// A silhouette that's traced from a picture has specks and scratches, too small for the probes to
// find.
test "flaws in the silhouette don't hold up any icon" (seed: u16) {
  var rng = random.new(seed), room = Mask.rectangle(600, 600)
  for _ in 0..rng.between(1, 6) {
    (width, height) = rng.choice([(1, 1), (2, 2), (1, 40), (40, 1)]) else panic("there are four")
    room.erase(Mask.rectangle(width, height), rng.between(150, 450), rng.between(150, 450))
  }

  options = Options { max_size: 360, rotations: [0, 90], shrink_percent: 20 }
  for shape in varied_shapes {
    cloud = cloud_within(Limits { cpu: :total(600ms) }, [shape], room, options)
    expect cloud.left_out.all(left => left.reason is :blank)
  }
}

test "wide padding on a long strip doesn't fill the memory" {
  options = Options { min_size: 1, max_size: 1, padding: 40_000 }
  cloud = cloud_within(
    Limits { memory: 16 << 20 },
    List.filled(4, Shape.square),
    Mask.rectangle(100_000, 1),
    options,
  )

  expect cloud.placed.size == 3 and cloud.left_out.size == 1
}

// None of these silhouettes takes more than 200 KB.
test "the memory that padding takes follows the silhouette's area, whatever its proportions" (
  padding_bits: u8,
  short_side: u8,
  is_wide: Bool,
) {
  (long, short) = (20_000, 1 + short_side % 12)
  room = if is_wide { Mask.rectangle(long, short) } else { Mask.rectangle(short, long) }
  options = Options { min_size: 1, max_size: 1, padding: 1 << (padding_bits % 56) }
  cloud = cloud_within(Limits { memory: 16 << 20 }, [:square, :square], room, options)
  expect cloud.placed.size == if options.padding < long / 2 { 2 } else { 1 }
}

test "thousands of items that are set aside don't each start a layout" {
  shapes = List.filled(5_000, Shape.space) + [Shape.square]
  options = Options { min_size: 4, max_size: 6 }
  cloud = cloud_within(Limits { cpu: :total(200ms) }, shapes, Mask.rectangle(9, 9), options)
  expect cloud.placed.size == 1 and cloud.left_out.size == 5_000
}

test "a pinhole doesn't hold up a solid icon with a home, wherever that is" {
  room = Mask.of(1200, 1200, (x, y) => x != 600 or y != 600)
  home = each(Home { x: 0, y: 0 }, Home { x: 600, y: 600 }, Home { x: 1199, y: 700 })
  options = Options { max_size: 700 }
  cloud = cloud_within(Limits { cpu: :total(2s) }, [:square], room, options, [some(home)])
  expect cloud.scale == 599 and cloud.placed.size == 1
}

test "thousands of capped items of one weight don't each look at all the others" {
  (count, options) = (10_000, Options { min_size: 1, max_size: 9 })
  homes = List.filled_by(count, item => some(Home { x: item % 100, y: item / 100 }))
  cloud = cloud_within(
    Limits { cpu: :total(200ms) },
    List.filled(count, Shape.square),
    Mask.rectangle(100, 100),
    options,
    homes,
    List.filled(count, some(1)),
  )

  expect cloud.scale == 9 and cloud.placed.size == count
}
