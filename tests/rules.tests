// Checks the rules in NOTES.md on generated clouds, one cell at a time.
import random
import wordcloud { Home, Mask, Options, arrange }
import /layout/model { is_pin, plain_home }
import /layout/plain { every_fit, middle_of }
import /layout/samples { cells_of }
import ./helpers/drawings { repeated_run }
import ./helpers/generated { Case, Small }
import ./helpers/shapes { draw }

fn Case.has_room(self, free: Mask, item: Int, size: Int) -> Bool {
  @options().rotations
    .any(rotation => not every_fit(free, draw(@weighted[item].0, size, rotation)).is_empty())
}

test "items stay inside the silhouette, and clear of each other" (case: Case) {
  (silhouette, cloud) = (case.silhouette(), case.cloud())
  var taken = Set<(Int, Int)>()
  for placed in cloud.placed {
    expect placed.mask == draw(case.weighted[placed.item].0, placed.size, placed.rotation)
    expect case.options().rotations.has(placed.rotation)

    cells = cells_of(placed.mask, placed.x, placed.y)
    expect cells.all(((x, y)) => silhouette.has(x, y) and not taken.has((x, y)))
    taken.extend(case.padded(cells))
  }
}

test "each item is listed once, and its size follows its weight" (case: Case) {
  (cloud, kept) = (case.cloud(), case.kept())
  listed = cloud.placed.map(placed => placed.item) + cloud.left_out.map(left => left.item)
  expect listed.sorted() == List.filled_by(case.weighted.size, item => Size(item))

  for rank, placed in cloud.placed {
    expect placed.size == case.size_of(kept, placed.item, cloud.scale)
    for later in cloud.placed[rank + 1..] {
      expect case.weighted[later.item].1 <= case.weighted[placed.item].1
      expect later.size <= placed.size
    }
  }
}

test "an item is only left out if it had no room, and shrinking couldn't help" (case: Case) {
  (silhouette, cloud, min_size) = (case.silhouette(), case.cloud(), case.options().min_size)
  kept = case.kept()
  var taken = Set<(Int, Int)>()
  for rank, item in kept {
    if cloud.placed.first_where(placed => placed.item == item) is some(placed) {
      taken.extend(case.padded(cells_of(placed.mask, placed.x, placed.y)))
      continue
    }

    size = case.size_of(kept, item, cloud.scale)
    free =
      Mask.of(case.width, case.height, (x, y) => silhouette.has(x, y) and not taken.has((x, y)))
    expect not case.has_room(free, item, size)

    is_important = match case.important {
      :above_min_size => size > min_size
      :heaviest(count) => rank < count
      :all => true
    }

    if is_important {
      expect cloud.scale == min_size or not case.has_room(silhouette, item, min_size)
    }
  }
}

test "a cloud is the plain layout's" (case: Case) { expect case.cloud() == case.plain_cloud() }

test "crowded clouds are the plain layout's, and end in each way that a cloud can" {
  set_time_limit(120s)

  var unshrunk = 0, partly_shrunk = 0, fully_shrunk = 0, with_no_room = 0, with_blanks = 0
  for seed in 0..300 {
    case = Case.crowded(u16(seed))
    (cloud, options) = (case.cloud(), case.options())
    expect (seed, cloud) == (seed, case.plain_cloud())

    if cloud.scale == (options.max_size else min(case.width, case.height)) {
      unshrunk += 1
    } else if cloud.scale > options.min_size {
      partly_shrunk += 1
    } else {
      fully_shrunk += 1
    }

    if cloud.left_out.any(left => left.reason is :no_room) { with_no_room += 1 }
    if cloud.left_out.any(left => left.reason is :blank) { with_blanks += 1 }
  }

  expect [unshrunk, partly_shrunk, fully_shrunk, with_no_room, with_blanks].all(count => count > 30)
}

test "a cloud with homes is the plain layout's" (case: Case) {
  expect case.cloud(case.homes()) == case.plain_cloud(case.homes())
}

test "crowded clouds with homes are the plain layout's" {
  set_time_limit(120s)

  for seed in 0..300 {
    case = Case.crowded(u16(seed))
    expect (seed, case.cloud(case.homes())) == (seed, case.plain_cloud(case.homes()))
  }
}

// Each rotation is some right angles and some full circles, so that many face the same way.
test "a home gives the same cloud as one at the rotation that it counts as" (
  seed: u16,
  first: (Small, i8),
  others: List<(Small, i8)>,
  full_circles: i32,
) {
  case = Case.crowded(seed)
  rotations = ([first] + others).map(((quarters, circles)) => 90 * quarters + 360 * Int(circles))
  options = Options { ..case.options(), rotations }
  given = case.homes().map(home => home.map(place => {
    Home { ..place, rotation: place.rotation + 360 * Int(full_circles) }
  }))

  counted = List.filled_by(given.size, item => plain_home(item, given, case.silhouette(), options))
  var rng = random.new(seed), other_rng = random.new(seed)
  expect arrange(case.items(), case.silhouette(), edit rng, draw, options, given)
    == arrange(case.items(), case.silhouette(), edit other_rng, draw, options, counted)
}

// Expects each item that had room at its home to be there, and returns how many did.
fn Case.check_homes(self) -> Int {
  (silhouette, homes) = (@silhouette(), @homes())
  (cloud, kept) = (@cloud(homes), @kept(homes))
  var taken = Set<(Int, Int)>(), at_home = 0
  for item in kept.sorted_by(item => not is_pin(homes[item])) {
    placement = cloud.placed.first_where(placed => placed.item == item)
    cells = placement.map(placed => cells_of(placed.mask, placed.x, placed.y)) else []
    if plain_home(item, homes, silhouette, @options()) is some(home) {
      mask = draw(@weighted[item].0, @size_of(kept, item, cloud.scale), home.rotation)
      (middle_x, middle_y) = middle_of(cells_of(mask)) else (0, 0)
      wanted = cells_of(mask, home.x - middle_x, home.y - middle_y)
      is_free = wanted.all(((x, y)) => silhouette.has(x, y) and not taken.has((x, y)))
      if is_free and not wanted.is_empty() {
        expect cells == wanted and placement?.rotation == home.rotation
        at_home += 1
      } else if home.is_pinned {
        expect placement is none
      }
    }

    taken.extend(@padded(cells))
  }

  at_home
}

test "an item with room at its home is there, and a pinned one is nowhere else" (case: Case) {
  _ = case.check_homes()
}

test "in crowded clouds, an item with room at its home is there, and a pinned one is nowhere else" {
  set_time_limit(120s)

  var at_home = 0
  for seed in 0..300 { at_home += Case.crowded(u16(seed)).check_homes() }
  expect at_home > 50
}

// Expects an update with nothing changed to give the same cloud, and returns whether that's
// promised.
fn Case.check_update(self, homes: [Home?], seed: Int, caps: [Int?] = []) -> Bool {
  cloud = @cloud(homes, caps)
  if cloud.placed.first()?.item != @kept(homes, caps).first() { return false }

  var settled = copy homes
  settled.grow_to(@weighted.size, none)
  for placed in cloud.placed {
    settled[placed.item] = Home { ..placed.home(), is_pinned: is_pin(settled[placed.item]) }
  }

  var rng = random.new(seed)
  options = Options { ..@options(), max_size: cloud.scale }
  expect arrange(@items(), @silhouette(), edit rng, draw, options, settled, caps) == cloud
  true
}

test "an update with nothing changed gives the same cloud" (case: Case, seed: u16) {
  _ = case.check_update([], seed)
  _ = case.check_update(case.homes(), seed)
  _ = case.check_update(case.homes(), seed, case.caps())
}

test "an update of a crowded cloud with nothing changed gives the same cloud" {
  set_time_limit(120s)

  var promised = 0
  for seed in 0..300 {
    case = Case.crowded(u16(seed))
    if case.check_update([], seed + 1) { promised += 1 }
    if case.check_update(case.homes(), seed + 1) { promised += 1 }
  }

  expect promised > 400
}

// Expects the cloud with caps to keep the rules about sizes, and to be the plain layout's. Returns
// how many of its items are held down.
fn Case.check_caps(self, homes: [Home?]) -> Int {
  (caps, options, weights) = (@caps(), @options(), @weights())
  largest = caps.map(cap => max(cap else Int.max_value(), options.min_size))

  // This also checks each size that the drawing function is asked for.
  cloud = @cloud(homes, caps)
  for a in cloud.placed {
    expect a.size <= largest[a.item]
    expect cloud.placed.all(b => weights[a.item] <= weights[b.item] or a.size >= b.size)
  }

  expect cloud == @plain_cloud(homes, caps)
  kept = @kept(homes, caps)
  cloud.placed.count(
    placed => placed.size < min(@size_of(kept, placed.item, cloud.scale), largest[placed.item])
  )
}

test "no item is drawn above its cap, or smaller than a lighter one" (case: Case) {
  _ = case.check_caps([])
  _ = case.check_caps(case.homes())
}

test "in crowded clouds, no item is drawn above its cap, or smaller than a lighter one" {
  set_time_limit(120s)

  has_homes = each(false, true)
  var held = 0
  for seed in 0..600 {
    case = Case.crowded(u16(seed))
    held += case.check_caps(if has_homes { case.homes() } else { [] })
  }

  expect held > 30
}

test "caps that are all at least the first scale change nothing" (case: Case, more: Small) {
  homes = each([], case.homes())
  caps = case.weighted.map(_ => some(case.first_scale() + more))
  expect case.cloud(homes, caps) == case.cloud(homes)
}

test "an update of a crowded cloud with caps gives the same cloud" {
  set_time_limit(120s)

  var promised = 0
  for seed in 0..300 {
    case = Case.crowded(u16(seed))
    if case.check_update([], seed + 1, case.caps()) { promised += 1 }
    if case.check_update(case.homes(), seed + 1, case.caps()) { promised += 1 }
  }

  expect promised > 400
}

// Expects the cloud to be the plain layout's, which tries every scale, but to be found without
// doing the same work over and over.
fn Case.check_work(self, homes: [Home?], caps: [Int?]) {
  (cloud, drawings) = @cloud_and_drawings(homes, caps)
  expect (@seed, cloud) == (@seed, @plain_cloud(homes, caps))
  expect (@seed, repeated_run(drawings)) == (@seed, none)
}

test "no run of drawings is made over and over" (case: Case) {
  case.check_work(each([], case.homes()), each([], case.low_caps()))
}

test "no run of drawings is made over and over in crowded clouds that start far above their caps" {
  set_time_limit(120s)

  has_homes = each(false, true)
  for seed in 0..300 {
    case = Case { ..Case.crowded(u16(seed)), headroom: 20 }
    case.check_work(if has_homes { case.homes() } else { [] }, case.low_caps())
  }
}
