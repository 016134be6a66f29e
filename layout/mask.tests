import ./samples { Height, Speckles, Width, cells_of }

test "a mask has just the cells that it was given" (width: Width, height: Height) {
  mask = Mask.of(width, height, (x, y) => (x + 2 * y) % 3 == 0)
  for y in -2..height + 2 {
    for x in -70..width + 70 {
      expect mask.has(x, y) == (0 <= x < width and 0 <= y < height and (x + 2 * y) % 3 == 0)
    }
  }
}

test "no cell is occupied at the ends of Int" {
  far = each(Int.min_value(), Int.max_value())
  expect not Mask.rectangle(3, 3).has(far, 0) and not Mask.rectangle(3, 3).has(0, far)
}

expect Mask.of_picture("é #\n.x").picture() == "#.#\n.#."
expect Mask.of_picture("") == Mask.empty(0, 0)
expect Mask.ellipse(7, 4).picture() == ".#####.\n#######\n#######\n.#####."

test "count and bounds agree with a list of the cells" (speckles: Speckles) {
  mask = speckles.mask()
  cells = cells_of(mask)
  expect mask.count() == cells.size
  expect (mask.bounds() is none) == cells.is_empty()

  if mask.bounds() is some(bounds) {
    xs = cells.map(cell => cell.0)
    ys = cells.map(cell => cell.1)
    expect xs.min() == bounds.x and xs.max() == bounds.x + bounds.width - 1
    expect ys.min() == bounds.y and ys.max() == bounds.y + bounds.height - 1
  }
}

test "a mask turns clockwise" {
  hook = Mask.of_picture("###\n#..")
  expect hook.turned(0) == hook and hook.turned(360) == hook
  expect hook.turned(90).picture() == "##\n.#\n.#"
  expect hook.turned(180).picture() == "..#\n###"
  expect hook.turned(270).picture() == "#.\n#.\n##"
  expect hook.turned(-90) == hook.turned(270)
}
