// Checks that odd input doesn't cost far more time, memory or drawings than ordinary input of its
// size. A test counts CPU time in steps, so the machine's speed doesn't matter.
import random
import tasks { Limits }
import wordcloud { Cloud, Home, Item, Mask, Options, arrange }
import /layout/model { plain_cloud }
import ./helpers/clouds { entry, items_of }
import ./helpers/drawings { arrange_logged, repeated_run }
import ./helpers/fickle { FickleCase, draw_fickle, fickle_room }
import ./helpers/generated { Case }
import ./helpers/shapes { Shape, draw, varied_shapes }

fn cloud_within(
  limits: Limits,
  shapes: [Shape],
  silhouette: Mask,
  options: Options,
  homes: [Home?] = [],
  caps: [Int?] = [],
) -> Cloud {
  tasks.isolated(limits, f: () => {
    var rng = random.new(1)
    arrange(
      items_of(shapes.map(shape => entry(shape, 1))),
      silhouette,
      edit rng,
      draw,
      options,
      homes,
      caps,
    )
  })
}

test "one pinhole in the silhouette doesn't hold up a solid icon" {
  room = Mask.of(1200, 1200, (x, y) => x != 600 or y != 600)
  cloud = cloud_within(Limits { cpu: :total(2s) }, [:square], room, Options { max_size: 700 })
  expect cloud.scale == 599 and cloud.placed.size == 1
}

// A silhouette that's traced from a picture has specks and scratches, too small for the probes to
// find.
test "flaws in the silhouette don't hold up any icon" (seed: u16) {
  var rng = random.new(seed), room = Mask.rectangle(600, 600)
  for _ in 0..rng.between(1, 6) {
    (width, height) = rng.choice([(1, 1), (2, 2), (1, 40), (40, 1)]) else panic("there are four")
    room.erase(Mask.rectangle(width, height), rng.between(150, 450), rng.between(150, 450))
  }

  options = Options { max_size: 360, rotations: [0, 90], shrink_percent: 20 }
  for shape in varied_shapes {
    cloud = cloud_within(Limits { cpu: :total(600ms) }, [shape], room, options)
    expect cloud.left_out.all(left => left.reason is :blank)
  }
}

test "wide padding on a long strip doesn't fill the memory" {
  options = Options { min_size: 1, max_size: 1, padding: 40_000 }
  cloud = cloud_within(
    Limits { memory: 16 << 20 },
    List.filled(4, Shape.square),
    Mask.rectangle(100_000, 1),
    options,
  )

  expect cloud.placed.size == 3 and cloud.left_out.size == 1
}

// None of these silhouettes takes more than 200 KB.
test "the memory that padding takes follows the silhouette's area, whatever its proportions" (
  padding_bits: u8,
  short_side: u8,
  is_wide: Bool,
) {
  (long, short) = (20_000, 1 + short_side % 12)
  room = if is_wide { Mask.rectangle(long, short) } else { Mask.rectangle(short, long) }
  options = Options { min_size: 1, max_size: 1, padding: 1 << (padding_bits % 56) }
  cloud = cloud_within(Limits { memory: 16 << 20 }, [:square, :square], room, options)
  expect cloud.placed.size == if options.padding < long / 2 { 2 } else { 1 }
}

test "thousands of items that are set aside don't each start a layout" {
  shapes = List.filled(5_000, Shape.space) + [Shape.square]
  options = Options { min_size: 4, max_size: 6 }
  cloud = cloud_within(Limits { cpu: :total(200ms) }, shapes, Mask.rectangle(9, 9), options)
  expect cloud.placed.size == 1 and cloud.left_out.size == 5_000
}

test "a pinhole doesn't hold up a solid icon with a home, wherever that is" {
  room = Mask.of(1200, 1200, (x, y) => x != 600 or y != 600)
  home = each(Home { x: 0, y: 0 }, Home { x: 600, y: 600 }, Home { x: 1199, y: 700 })
  options = Options { max_size: 700 }
  cloud = cloud_within(Limits { cpu: :total(2s) }, [:square], room, options, [some(home)])
  expect cloud.scale == 599 and cloud.placed.size == 1
}

test "thousands of capped items of one weight don't each look at all the others" {
  (count, options) = (10_000, Options { min_size: 1, max_size: 9 })
  homes = List.filled_by(count, item => some(Home { x: item % 100, y: item / 100 }))
  cloud = cloud_within(
    Limits { cpu: :total(200ms) },
    List.filled(count, Shape.square),
    Mask.rectangle(100, 100),
    options,
    homes,
    List.filled(count, some(1)),
  )

  expect cloud.scale == 9 and cloud.placed.size == count
}

// A high first scale should cost few drawings, if caps keep the sizes the same as it shrinks.
const disc_count = 300

// Returns a cloud of discs, and how many drawings it took. The weights count up from 1 to
// `heaviest`, and then start again.
fn discs(heaviest: Int, caps: [Int?], options: Options) -> (Cloud, Int) {
  items = List.filled_by(disc_count, item => Item { value: item, weight: F64(1 + item % heaviest) })
  var rng = random.new(1)
  (cloud, drawings) = arrange_logged(
    items,
    Mask.rectangle(640, 360),
    edit rng,
    (_, size, _) => Mask.ellipse(size, size),
    options,
    caps: caps,
  )

  (cloud, drawings.size)
}

fn all_capped() -> List<Int?> { List.filled(disc_count, some(32)) }

test "equal capped discs take about as many drawings as they do from their cap" {
  (shrink_percent, most) = each((5, 1_500), (1, 2_600))
  (cloud, drawings) = discs(1, all_capped(), Options { shrink_percent })
  expect cloud.scale == 26 and cloud.placed.count(placed => placed.size == 26) == disc_count
  expect cloud == discs(1, all_capped(), Options { shrink_percent, max_size: 32 }).0
  expect drawings <= most
}

test "capped discs of several weights take few drawings from a high first scale" {
  (cloud, drawings) = discs(5, all_capped(), Options {})
  sizes = cloud.placed.map(placed => placed.size)
  expect cloud.scale == 36 and sizes.size == disc_count and sizes.max() == 32 and sizes.min() == 16
  expect cloud == discs(5, all_capped(), Options { max_size: 74 }).0
  expect drawings <= 4_300
}

test "capped discs take few drawings if they run out of room before one that has no cap" {
  var caps = all_capped()
  caps[disc_count - 1] = none
  (cloud, drawings) = discs(1, caps, Options {})
  expect cloud == discs(1, all_capped(), Options { max_size: 32 }).0
  expect drawings <= 1_500
}

// Expects the cloud to be the plain layout's, which tries every scale, but to be found without
// doing the same work over and over.
fn Case.check_work(self, homes: [Home?], caps: [Int?]) {
  (cloud, drawings) = @cloud_and_drawings(homes, caps)
  expect (@seed, cloud) == (@seed, @plain_cloud(homes, caps))
  expect (@seed, repeated_run(drawings)) == (@seed, none)
}

test "no run of drawings is made over and over" (case: Case) {
  case.check_work(each([], case.homes()), each([], case.low_caps()))
}

test "no run of drawings is made over and over in crowded clouds that start far above their caps" {
  set_time_limit(120s)

  has_homes = each(false, true)
  for seed in 0..300 {
    case = Case { ..Case.crowded(u16(seed)), headroom: 20 }
    case.check_work(if has_homes { case.homes() } else { [] }, case.low_caps())
  }
}

test "fickle shapes with low caps get the plain layout's cloud, and repeat no run of drawings" {
  set_time_limit(120s)

  for seed in 0..1_000 {
    var case = FickleCase.of(u16(seed)), rng = random.stream(seed, 1)
    case.options.shrink_percent = 5
    caps = case.items.map(_ => if rng.below(5) > 0 { some(rng.between(1, 8)) } else { none })
    homes = case.items.map(_ => {
      pin = Home { x: rng.between(2, 4), y: rng.between(2, 4), is_pinned: true }
      if rng.below(3) == 0 { some(pin) } else { none }
    })

    weights = case.weights()
    var plain_rng = copy rng
    (cloud, drawings) =
      arrange_logged(case.items, fickle_room(), edit rng, draw_fickle, case.options, homes, caps)
    expected = plain_cloud(
      weights,
      fickle_room(),
      edit plain_rng,
      case.options,
      (item, size, rotation) => { draw_fickle(case.items[item].value, size, rotation) },
      homes,
      caps,
    )

    expect (seed, cloud) == (seed, expected)
    expect (seed, repeated_run(drawings)) == (seed, none)
  }
}
