import ./samples { Height, Speckles, Width, cells_of }

test "a mask has just the cells that it was given" (width: Width, height: Height) {
  mask = Mask.of(width, height, (x, y) => (x + 2 * y) % 3 == 0)
  for y in -2..height + 2 {
    for x in -70..width + 70 {
      expect mask.has(x, y) == (0 <= x < width and 0 <= y < height and (x + 2 * y) % 3 == 0)
    }
  }
}

test "no cell is occupied at the ends of Int" {
  far = each(Int.min_value(), Int.max_value())
  expect not Mask.rectangle(3, 3).has(far, 0) and not Mask.rectangle(3, 3).has(0, far)
}

expect Mask.of_picture("é #\n.x").picture() == "#.#\n.#."
expect Mask.of_picture("") == Mask.empty(0, 0)
expect Mask.ellipse(7, 4).picture() == ".#####.\n#######\n#######\n.#####."

test "count and bounds agree with a list of the cells" (speckles: Speckles) {
  mask = speckles.mask()
  cells = cells_of(mask)
  expect mask.count() == cells.size
  expect (mask.bounds() is none) == cells.is_empty()

  if mask.bounds() is some(bounds) {
    xs = cells.map(cell => cell.0)
    ys = cells.map(cell => cell.1)
    expect xs.min() == bounds.x and xs.max() == bounds.x + bounds.width - 1
    expect ys.min() == bounds.y and ys.max() == bounds.y + bounds.height - 1
  }
}

test "a mask turns clockwise" {
  hook = Mask.of_picture("###\n#..")
  expect hook.turned(0) == hook and hook.turned(360) == hook
  expect hook.turned(90).picture() == "##\n.#\n.#"
  expect hook.turned(180).picture() == "..#\n###"
  expect hook.turned(270).picture() == "#.\n#.\n##"
  expect hook.turned(-90) == hook.turned(270)
}

type Left = Int where -150 <= it <= 150
type Top = Int where -45 <= it <= 45

test "stray_cell finds a cell that's outside" (a: Speckles, b: Speckles, left: Left, top: Top) {
  (room, shape) = (a.mask(), b.mask())
  strays = cells_of(shape).filter(((x, y)) => not room.has(left + x, top + y))
  match room.stray_cell(shape, left, top) {
    some(cell) => expect strays.has((cell.x, cell.y))
    none => expect strays.is_empty()
  }
}

test "one missing cell stops a shape, at every shift within a word" {
  var room = Mask.rectangle(200, 1)
  room.erase(Mask.rectangle(1, 1), 130, 0)
  bar = Mask.rectangle(65, 1)
  for left in -2..200 {
    expect (room.stray_cell(bar, left, 0) is none) == (left is 0..=65 | 131..=135)
  }
}

test "erase frees just the cells under a shape" (a: Speckles, b: Speckles, left: Left, top: Top) {
  (before, shape) = (a.mask(), b.mask())
  var after = copy before
  after.erase(shape, left, top)
  expect after
    == Mask.of(a.width, a.height, (x, y) => before.has(x, y) and not shape.has(x - left, y - top))
}

test "erasing at the ends of Int frees nothing" {
  far = each(Int.min_value(), Int.min_value() + 1, Int.max_value() - 1, Int.max_value())
  (left, top) = each((far, 0), (0, far), (far, far))
  var mask = Mask.rectangle(3, 3)
  mask.erase(Mask.rectangle(2, 2), left, top)
  expect mask == Mask.rectangle(3, 3)
}

test "a grown mask has a square around each cell" (speckles: Speckles) {
  mask = Speckles { ..speckles, height: speckles.height / 4, percent: speckles.percent / 10 }.mask()
  margin = each(0, 1, 2, 5)
  var expected = Mask.empty(mask.width + 2 * margin, mask.height + 2 * margin)
  for (left, top) in cells_of(mask) {
    for y in top..=top + 2 * margin {
      for x in left..=left + 2 * margin { expected.set(x, y) }
    }
  }

  expect mask.grown(margin) == expected
}

expect Mask.rectangle(1, 1).grown(70) == Mask.rectangle(141, 141)

test "scattered cells are occupied ones" (speckles: Speckles) {
  mask = speckles.mask()
  cells = mask.scattered_cells(64)
  expect cells.size == if mask.count() == 0 { 0 } else { 64 }
  expect cells.all(cell => mask.has(cell.x, cell.y))
}
