import ./samples { cells_of }

fn spiral_of(silhouette: Mask) -> Spiral {
  Spiral.new(silhouette, silhouette.bounds() else panic("the silhouette has cells"))
}

fn walk(silhouette: Mask, heading: Heading) -> List<(Int, Int)> {
  spiral = spiral_of(silhouette)
  cells_of(silhouette).sorted_by(((x, y)) => spiral.stop_at(x, y, heading))
}

test "the spiral starts at the center, and goes round from the starting angle" {
  plus = Mask.of_picture(".#.\n###\n.#.")
  expect walk(plus, Heading { start_angle: one_lap * 7 / 8, is_clockwise: true })
    == [(1, 1), (1, 2), (0, 1), (1, 0), (2, 1)]
  expect walk(plus, Heading { start_angle: one_lap / 8, is_clockwise: false })
    == [(1, 1), (1, 0), (0, 1), (1, 2), (2, 1)]
}

test "the center comes first on every heading" (seed: u16) {
  var rng = random.new(seed)
  expect walk(Mask.rectangle(9, 9), Heading.random(edit rng))[0] == (4, 4)
}

test "random headings start in every quarter, and go both ways" {
  var rng = random.new(1), counts = Map<(Int, Bool), Int>()
  for _ in 0..800 {
    heading = Heading.random(edit rng)
    counts.increment((heading.start_angle * 4 / one_lap, heading.is_clockwise))
  }

  expect counts.size == 8 and counts.all((_, count) => 70 < count < 130)
}

test "the center is the center of mass" {
  expect spiral_of(Mask.of_picture(".......\n.##....\n.##...#\n.##....")).center
    == Cell { x: 2, y: 2 }
}

test "a wide silhouette's ends are as far out as its top" {
  spiral = spiral_of(Mask.rectangle(63, 21))
  expect spiral.radius_at(31 + 30, 10) == spiral.radius_at(31, 10 - 10)
}

test "a lap moves four cells along the shorter side" {
  expect spiral_of(Mask.rectangle(63, 21)).radius_at(31, 10 + 4) == one_lap
}

test "the walk never falls back by more than a lap" (seed: u16) {
  var rng = random.new(seed), farthest = 0.0
  for (x, y) in walk(Mask.rectangle(31, 31), Heading.random(edit rng)) {
    distance = F64((x - 15).pow(2) + (y - 15).pow(2)).sqrt()
    expect distance >= farthest - cells_per_lap
    farthest = max(farthest, distance)
  }
}

test "no stop in an area comes before its least radius" (x: u8, y: u8, seed: u16) {
  var rng = random.new(seed)
  (spiral, heading) = (spiral_of(Mask.rectangle(50, 20)), Heading.random(edit rng))
  area = Bounds { x: x % 50, y: y % 20, width: 9, height: 5 }
  stops = cells_of(Mask.rectangle(9, 5), area.x, area.y)
    .map(cell => spiral.stop_at(cell.0, cell.1, heading))

  expect stops.map(stop => stop.radius).min() == spiral.least_radius(area)
  expect stops.all(stop => stop.progress >= spiral.least_radius(area))
}

test "a span has every cell within the radius, and little else" (x: u8, y: u8) {
  spiral = spiral_of(Mask.rectangle(90, 37))
  radius = spiral.radius_at(x % 90, y % 37)
  for row in 0..37 {
    (first, last) = spiral.span_within(row, radius)
    for column in 0..90 {
      if spiral.radius_at(column, row) <= radius { expect first <= column <= last }
      if first <= column <= last { expect spiral.radius_at(column, row) <= radius + 2 }
    }
  }
}
