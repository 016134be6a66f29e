import random
import ./plain { every_fit, nearest_of_every_fit }
import ./samples { Speckles, cells_of }

fn route_of(silhouette: Mask) -> Route { Route.of(silhouette) else panic("it has cells") }

// Expects the search to give the earliest of all the fits, and returns whether there was one.
fn check_search(silhouette: Mask, free: Mask, shape: Mask, heading: Heading) -> Bool {
  route = route_of(silhouette)
  ink = shape.bounds() else Bounds { x: 0, y: 0, width: 0, height: 0 }
  expected = every_fit(free, shape).min_by(((x, y)) => {
    route.spiral.stop_at(x + ink.x + ink.width / 2, y + ink.y + ink.height / 2, heading)
  })

  expect route.first_fit(free, shape, heading).map(cell => (cell.x, cell.y)) == expected
  expected is not none
}

test "the search agrees with trying every position" (room: Speckles, item: Speckles, seed: u16) {
  var rng = random.new(seed)
  free = room.mask()
  shape = Speckles { ..item, width: item.width / 12, height: item.height / 8 }.mask()
  if free.count() > 0 {
    _ = check_search(free, free, shape, Heading.random(edit rng))
  }
}

// With few obstacles, the probes miss them, and the full test has to find them.
test "the search agrees with trying every position for wide shapes among pinholes" {
  var rng = random.new(1), fitted = 0
  silhouette = Mask.rectangle(200, 50)
  for round in 0..30 {
    free = Mask.of(200, 50, (_, _) => rng.below(1000) >= round)
    shape = Mask.of(rng.between(40, 130), rng.between(2, 8), (x, _) => x > 3 and rng.below(3) > 0)
    if check_search(silhouette, free, shape, Heading.random(edit rng)) { fitted += 1 }
  }

  expect 10 < fitted < 30
}

test "the only free cell is found, wherever it is" {
  route = route_of(Mask.rectangle(130, 34))
  heading = Heading { start_angle: 0, is_clockwise: true }
  for (x, y) in cells_of(Mask.rectangle(130, 34)) {
    var free = Mask.empty(130, 34)
    free.set(x, y)
    expect route.first_fit(free, Mask.rectangle(1, 1), heading) == Cell { x, y }
  }
}

test "a shape's blank margin may hang outside the silhouette" {
  room = Mask.rectangle(2, 1)
  heading = Heading { start_angle: 0, is_clockwise: true }
  expect route_of(room).first_fit(room, Mask.of_picture("......\n...##."), heading)
    == Cell { x: -3, y: -1 }
}

expect Route.of(Mask.empty(9, 9)) is none

// Expects the search to give the nearest of all the fits, and returns whether there was one.
fn check_nearest(silhouette: Mask, free: Mask, shape: Mask, edit rng: random.Rng) -> Bool {
  home = Cell { x: rng.below(free.width), y: rng.below(free.height) }
  expected = nearest_of_every_fit(free, shape, home.x, home.y)
  expect route_of(silhouette).nearest_fit(free, shape, home).map(cell => (cell.x, cell.y))
    == expected
  expected is not none
}

test "the nearest fit agrees with trying every position" (
  room: Speckles,
  item: Speckles,
  seed: u16,
) {
  var rng = random.new(seed)
  free = room.mask()
  shape = Speckles { ..item, width: item.width / 12, height: item.height / 8 }.mask()
  if free.count() > 0 { _ = check_nearest(free, free, shape, edit rng) }
}

test "the nearest fit agrees for wide shapes among pinholes" {
  var rng = random.new(1), fitted = 0
  silhouette = Mask.rectangle(200, 50)
  for round in 0..30 {
    free = Mask.of(200, 50, (_, _) => rng.below(1000) >= round)
    shape = Mask.of(rng.between(40, 130), rng.between(2, 8), (x, _) => x > 3 and rng.below(3) > 0)
    if check_nearest(silhouette, free, shape, edit rng) { fitted += 1 }
  }

  expect 10 < fitted < 30
}

test "the only free cell is the nearest, however far it is" {
  route = route_of(Mask.rectangle(130, 34))
  home = each(Cell { x: 0, y: 0 }, Cell { x: 64, y: 16 }, Cell { x: 129, y: 33 })
  for (x, y) in cells_of(Mask.rectangle(130, 34)) {
    var free = Mask.empty(130, 34)
    free.set(x, y)
    expect route.nearest_fit(free, Mask.rectangle(1, 1), home) == Cell { x, y }
  }
}

test "of equally near cells the highest is taken, and then the leftmost, in whichever tiles" {
  route = route_of(Mask.rectangle(140, 60))
  for (x, y) in cells_of(Mask.rectangle(20, 20), 55, 20) {
    ring = cells_of(Mask.of(11, 11, (i, j) => (i - 5).pow(2) + (j - 5).pow(2) == 25), x - 5, y - 5)
    var free = Mask.empty(140, 60)
    for (column, row) in ring.reversed() {
      free.set(column, row)
      expect route.nearest_fit(free, Mask.rectangle(1, 1), Cell { x, y })
        == Cell { x: column, y: row }
    }
  }
}

test "distances are exact even if their squares don't fit in an Int" {
  (room, far) = (Mask.rectangle(3, 3), Cell { x: 1 << 55, y: 1 })
  expect route_of(room).nearest_fit(room, Mask.rectangle(1, 1), far) == Cell { x: 2, y: 1 }
}
