// A shape as a grid of cells, with one bit for each. x grows to the right, and y grows downward.

part lemmas/mask

internal const word_bits = 64
internal const block_rows = 16

// A patch of cells that's one word wide.
internal type Block = [u64; block_rows]

// A word holds 64 cells of one row, with the leftmost in its lowest bit. The words are stored in
// strips that run from top to bottom, so that a search can read several rows in one vector.
pub type Mask { pub readonly width: Size, pub readonly height: Size, strips: List<List<u64>> }
  claim @strips.size == @width.ceil_div(word_bits)
  claim every strip in @strips { strip.size == @height }
  // The bits past `width` are always 0, so a caller who reads up to it sees every cell.
  claim every x: Int {
    every y: Int {
      if @is_set(x, y) { x < @width }
    }
  }

Mask is Equal

internal data Cell { x: Int, y: Int }

// A rectangle of cells, whose top left cell is (x, y).
pub data Bounds { x: Int, y: Int, width: Size, height: Size }

internal fn Bounds.middle(self) -> Cell { Cell { x: @x + @width / 2, y: @y + @height / 2 } }

// Returns a mask with no cells occupied.
pub fn Mask.empty(width: Size, height: Size) -> Mask {
  claim result.width == width and result.height == height and result.is_blank()

  strips = List.filled(width.ceil_div(word_bits), List.filled(height, u64(0)))
  Mask { width, height, strips }
}

// Returns the mask of the cells for which `is_occupied(x, y)` is true.
pub fn Mask.of(width: Size, height: Size, is_occupied: fn(Int, Int) -> Bool) -> Mask {
  claim result.width == width and result.height == height
  claim every x in 0..width {
    every y in 0..height { result.is_set(x, y) == is_occupied(x, y) }
  }

  var mask = Mask.empty(width, height)
  for y in 0..height {
    for x in 0..width {
      invariant every column in 0..width {
        every row in 0..height {
          mask.is_set(column, row)
            == ((row < y or (row == y and column < x)) and is_occupied(column, row))
        }
      }

      if is_occupied(x, y) { mask.set(x, y) }
    }
  }

  mask
}

pub fn Mask.rectangle(width: Size, height: Size) -> Mask { Mask.of(width, height, (_, _) => true) }

pub fn Mask.ellipse(width: Size, height: Size) -> Mask {
  Mask.of(width, height, (x, y) => {
    across = F64(2 * x + 1 - width) / F64(width)
    down = F64(2 * y + 1 - height) / F64(height)
    across * across + down * down <= 1.0
  })
}

// Reads a picture with a line for each row and a character for each cell. A space or a dot is a
// free cell, and any other character is an occupied one.
pub fn Mask.of_picture(picture: Str) -> Mask {
  rows = picture.lines().map(line => line.char_list())
  width = rows.map(row => row.size).max() else 0
  Mask.of(width, rows.size, (x, y) => rows[y].get(x) is some(cell) and cell is not ' ' | '.')
}

// Returns a line for each row, with # for an occupied cell and a dot for a free one.
pub fn Mask.picture(self) -> Text {
  var picture = ""
  for y in 0..@height {
    if y > 0 { picture.push('\n') }
    for x in 0..@width {
      picture.push(if @has(x, y) { '#' } else { '.' })
    }
  }

  picture
}

// Occupies a cell.
pub fn Mask.set(edit self, x: Int, y: Int) {
  require 0 <= x < @width, 0 <= y < @height
  claim every column: Int {
    every row: Int {
      @is_set(column, row) == ((old self).is_set(column, row) or (column == x and row == y))
    }
  }

  @strips[x / word_bits][y] |= u64(1) << (x % word_bits)
}

// Whether a cell is occupied. No cell outside the mask's width and height is.
pub fn Mask.has(self, x: Int, y: Int) -> Bool {
  claim result == @is_set(x, y)
  claim never panics

  (@word(x.floor_div(word_bits), y) >> x.floor_mod(word_bits)) & 1 == 1
}

// Returns one row of a strip, or 0 if it's outside the mask.
inline fn Mask.word(self, strip: Int, y: Int) -> u64 {
  if 0 <= strip < @strips.size and 0 <= y < @height { @strips[strip][y] } else { 0 }
}

// Returns the number of occupied cells.
pub fn Mask.count(self) -> Int {
  claim (result == 0) == @is_blank()

  proof blank_has_no_bits(self)
  prove every strip in @strips {
    (strip.sum(word => word.count_ones()) == 0) == every word in strip { word == 0 }
  } by {
    no_ones(strip)
  }

  prove if @strips.sum(strip => strip.sum(word => word.count_ones())) == 0 {
    every strip in @strips { strip.sum(word => word.count_ones()) == 0 }
  }

  @strips.sum(strip => strip.sum(word => word.count_ones()))
}

// Returns the smallest rectangle around the occupied cells, or none if there aren't any.
pub fn Mask.bounds(self) -> Bounds? {
  claim (result is none) == @is_blank()
  claim if result is some(bounds) { @is_within(bounds) and @touches_sides(bounds) }
  claim never panics

  var left = @width, right = 0, top = @height, bottom = 0
  for index, strip in @strips {
    for y, word in strip {
      invariant every column: Int {
        every row: Int {
          if @is_set(column, row) and is_before(column, row, index, y) {
            left <= column < right and top <= row < bottom
          }
        }
      }

      invariant if bottom == 0 {
        left == @width and right == 0 and top == @height
      } else {
        @uses_column(left) and @uses_column(right - 1) and @uses_row(top) and @uses_row(bottom - 1)
      }

      if word == 0 { continue }
      proof end_cells(self, index, y)
      left = min(left, index * word_bits + word.trailing_zeros())
      right = max(right, index * word_bits + word.bit_width())
      top = min(top, y)
      bottom = max(bottom, y + 1)
    }
  }

  if bottom == 0 { return none }
  Bounds { x: left, y: top, width: right - left, height: bottom - top }
}

// Returns the mask turned clockwise by a multiple of 90 degrees. For any other rotation, a drawing
// function has to turn the shape before it becomes cells.
pub fn Mask.turned(self, degrees: Int) -> Mask {
  require degrees % 90 == 0

  match degrees.floor_mod(360) {
    90 => Mask.of(@height, @width, (x, y) => @has(y, @height - 1 - x))
    180 => Mask.of(@width, @height, (x, y) => @has(@width - 1 - x, @height - 1 - y))
    270 => Mask.of(@height, @width, (x, y) => @has(@width - 1 - y, x))
    else => self
  }
}

// Returns the 64 cells from (x, y) rightward, wherever they fall among the stored words.
fn Mask.word_at(self, x: Int, y: Int) -> u64 {
  claim every bit in 0..word_bits { has_bit(result, bit) == @is_set(x + bit, y) }

  strip = x.floor_div(word_bits)
  spliced(@word(strip, y), @word(strip + 1, y), x.floor_mod(word_bits))
}

// Returns 64 bits of two neighboring words, starting `shift` bits into the left one.
inline fn spliced(left: u64, right: u64, shift: Int) -> u64 {
  require 0 <= shift < word_bits
  claim every bit in 0..64 {
    has_bit(result, bit)
      == if bit + shift < 64 {
        has_bit(left, bit + shift)
      } else {
        has_bit(right, bit + shift - 64)
      }
  }

  // The right word moves in two steps, since no single shift can be by 64.
  (left >> shift) | ((right <<% 1) <<% (word_bits - 1 - shift))
}

// Lays `shape` over this mask with its top left corner at (left, top). Returns a cell of the shape
// that lands on none of this mask's, counted from that corner, or none if the whole shape is
// inside.
internal fn Mask.stray_cell(self, shape: Mask, left: Int, top: Int) -> Cell? {
  claim if result is none { @contains(shape, left, top) }
  claim if result is some(cell) {
    shape.is_set(cell.x, cell.y) and not @is_set(left + cell.x, top + cell.y)
  }

  for index, strip in shape.strips {
    for y, word in strip {
      strays = word & ~@word_at(left + index * word_bits, top + y)
      if strays != 0 {
        return Cell { x: index * word_bits + strays.trailing_zeros(), y }
      }
    }
  }

  none
}

// Frees the cells under `shape`, with its top left corner at (left, top).
pub fn Mask.erase(edit self, shape: Mask, left: Int, top: Int) {
  claim every x: Int {
    every y: Int {
      @is_set(x, y) == ((old self).is_set(x, y) and not shape.is_set(x - left, y - top))
    }
  }

  claim never panics

  // Below the mask there's nothing to free, and the shape's last row might not fit in an Int.
  if top >= @height { return }

  first_strip = max(left.floor_div(word_bits), 0)
  end_strip = min(left.floor_div(word_bits) + shape.strips.size + 1, @strips.size)
  for index in first_strip..end_strip {
    for y in max(top, 0)..min(top + shape.height, @height) {
      invariant @is_erased_before(index, y, old self, shape, left, top)

      @strips[index][y] &= ~shape.word_at(index * word_bits - left, y - top)
    }
  }
}

// Returns the mask with every cell grown into a square that reaches `margin` cells further on each
// side. The result's top left corner is `margin` cells above and to the left of this mask's.
pub fn Mask.grown(self, margin: Size) -> Mask {
  claim result.width == @width + 2 * margin and result.height == @height + 2 * margin
  claim every x: Int {
    every y: Int {
      result.is_set(x, y) == @is_near(x - margin, y - margin, margin)
    }
  }

  @grown_by(margin, margin)
}

// The same, with one margin for the left and right, and another for the top and bottom.
internal fn Mask.grown_by(self, across: Size, down: Size) -> Mask {
  claim result.width == @width + 2 * across and result.height == @height + 2 * down
  claim result.has_boxes_of(self, 2 * across + 1, 2 * down + 1)

  var grown = copy self, wide = 1, tall = 1
  while wide <= 2 * across or tall <= 2 * down {
    invariant grown.width == @width + wide - 1 and grown.height == @height + tall - 1

    // So far, each cell has grown into a box of this size.
    invariant grown.has_boxes_of(self, wide, tall)
    decreases 2 * across + 2 * down + 2 - wide - tall

    // Each pass can double the boxes' sides, so a wide margin takes few of them.
    (right, below) = (min(wide, 2 * across + 1 - wide), min(tall, 2 * down + 1 - tall))
    spec before = grown
    wider = grown.smeared(right, 0)
    grown = wider.smeared(0, below)
    proof boxes_grow(self, before, wider, grown, wide, tall, right, below)
    (wide, tall) = (wide + right, tall + below)
  }

  grown
}

// Returns the cells of this mask together with those of a copy that's moved right and down.
fn Mask.smeared(self, right: Size, down: Size) -> Mask {
  claim result.width == @width + right and result.height == @height + down
  claim result.is_smear_of(self, right, down)

  var smeared = Mask.empty(@width + right, @height + down)
  for index in 0..smeared.strips.size {
    for y in 0..smeared.height {
      invariant every x: Int {
        every row: Int {
          smeared.is_set(x, row)
            == (is_before(x, row, index, y) and (@is_set(x, row) or @is_set(x - right, row - down)))
        }
      }

      smeared.strips[index][y] = @word(index, y) | @word_at(index * word_bits - right, y - down)
    }
  }

  smeared
}

// Returns `count` occupied cells from all over the mask, with repeats if it's small. The list is
// empty if the mask has none.
internal fn Mask.scattered_cells(self, count: Size) -> List<Cell> {
  claim every cell in result { @is_set(cell.x, cell.y) }

  var word_starts = List<Cell>()
  for index, strip in @strips {
    for y, word in strip {
      invariant every start in word_starts {
        start.x % word_bits == 0 and @word(start.x / word_bits, start.y) != 0
      }

      if word != 0 { word_starts.push(Cell { x: index * word_bits, y }) }
    }
  }

  if word_starts.is_empty() { return [] }

  // 633/1024 and 39/64 are near the golden ratio, so each pick lands far from the earlier ones.
  List.filled_by(count, i => {
    start = word_starts[i * 633 % 1024 * word_starts.size / 1024]
    skipped = i * 39 % word_bits
    Cell { x: start.x + next_bit(@word(start.x / word_bits, start.y), skipped), y: start.y }
  })
}

// Returns the first bit that's set from `from` on, going round to bit 0 after the last.
inline fn next_bit(word: u64, from: Int) -> Int {
  require 0 <= from < word_bits
  claim if word != 0 { has_bit(word, result) }

  rotated = word.rotate_right(from)
  prove (rotated == 0) == (word == 0) by bits
  (from + rotated.trailing_zeros()) % word_bits
}

// Clears each bit of `block` whose cell this mask lacks, where the block's top left cell is (x, y).
// Returns whether any bit is still set.
internal inline fn Mask.intersect_block(self, edit block: Block, x: Int, y: Int) -> Bool {
  claim every row in 0..block_rows {
    every bit in 0..word_bits {
      has_bit(block[row], bit) == (has_bit((old block)[row], bit) and @is_set(x + bit, y + row))
    }
  }

  claim every row in 0..block_rows { block[row] <= (old block)[row] }
  claim result == any row in 0..block_rows { block[row] != 0 }

  strip = x.floor_div(word_bits)
  if 0 <= strip < @strips.size - 1 and 0 <= y <= @height - block_rows {
    left = @strips[strip][y..y + block_rows]
    right = @strips[strip + 1][y..y + block_rows]
    shift = x.floor_mod(word_bits)
    for row in 0..block_rows { block[row] &= spliced(left[row], right[row], shift) }
  } else {
    for row in 0..block_rows { block[row] &= @word_at(x, y + row) }
  }

  var remaining: u64 = 0
  for row in 0..block_rows { remaining |= block[row] }
  remaining != 0
}

// Clears each bit of `block` that puts a cell of this mask on (x, y), counted from the block's top
// left cell. A bit stands for the mask with its top left corner on that bit.
internal inline fn Mask.avoid_cell(self, edit block: Block, x: Int, y: Int) {
  claim every row in 0..block_rows {
    every bit in 0..word_bits {
      has_bit(block[row], bit) == (has_bit((old block)[row], bit) and not @is_set(x - bit, y - row))
    }
  }

  claim every row in 0..block_rows { block[row] <= (old block)[row] }

  for row in 0..block_rows {
    block[row] &= ~mirrored(@word_at(x - (word_bits - 1), y - row))
  }
}

inline fn mirrored(word: u64) -> u64 {
  claim every bit in 0..64 { has_bit(result, bit) == has_bit(word, 63 - bit) }

  word.reverse_bits()
}

// The claims are written in terms of these definitions, which are never compiled.

// What `has` returns, for numbers of any size.
pub spec fn Mask.is_set(self, x: Int, y: Int) -> Bool {
  0 <= x < word_bits * @strips.size
    and 0 <= y < @height
    and has_bit(@strips[x / word_bits][y], x % word_bits)
}

// Whether no cell is occupied.
pub spec fn Mask.is_blank(self) -> Bool {
  every x: Int {
    every y: Int { not @is_set(x, y) }
  }
}

// Whether every occupied cell is in this rectangle.
pub spec fn Mask.is_within(self, bounds: Bounds) -> Bool {
  every x: Int {
    every y: Int {
      if @is_set(x, y) { bounds.has(x, y) }
    }
  }
}

pub spec fn Bounds.has(self, x: Int, y: Int) -> Bool {
  @x <= x < @x + @width and @y <= y < @y + @height
}

// The column and row of the middle of the occupied cells. A blank mask has none, and gives 0.
pub spec fn Mask.middle_x(self) -> Int {
  if @bounds() is some(ink) { ink.x + ink.width / 2 } else { 0 }
}

pub spec fn Mask.middle_y(self) -> Int {
  if @bounds() is some(ink) { ink.y + ink.height / 2 } else { 0 }
}

// Whether each of the rectangle's outermost columns and rows has an occupied cell.
pub spec fn Mask.touches_sides(self, bounds: Bounds) -> Bool {
  @uses_column(bounds.x)
    and @uses_column(bounds.x + bounds.width - 1)
    and @uses_row(bounds.y)
    and @uses_row(bounds.y + bounds.height - 1)
}

pub spec fn Mask.uses_column(self, x: Int) -> Bool {
  any y: Int { @is_set(x, y) }
}

pub spec fn Mask.uses_row(self, y: Int) -> Bool {
  any x: Int { @is_set(x, y) }
}

// Whether every cell of `shape` lands on one of this mask's, with its corner at (left, top).
pub spec fn Mask.contains(self, shape: Mask, left: Int, top: Int) -> Bool {
  every x: Int {
    every y: Int {
      if shape.is_set(x, y) { @is_set(left + x, top + y) }
    }
  }
}

// Whether `shape` has cells, and there's somewhere that they all land on this mask's.
pub spec fn Mask.has_room_for(self, shape: Mask) -> Bool {
  not shape.is_blank() and any left: Int {
    any top: Int { @contains(shape, left, top) }
  }
}

// Whether (x, y) is within `margin` cells of an occupied one, across, down or diagonally.
pub spec fn Mask.is_near(self, x: Int, y: Int, margin: Int) -> Bool {
  @has_any_in(x - margin, y - margin, x + margin, y + margin)
}

// Whether the rectangle from (left, top) to (right, bottom), inclusive, has an occupied cell.
pub spec fn Mask.has_any_in(self, left: Int, top: Int, right: Int, bottom: Int) -> Bool {
  any x: Int {
    any y: Int { @is_set(x, y) and left <= x <= right and top <= y <= bottom }
  }
}

// Whether this is `seed` with each cell grown right and down into a box.
internal spec fn Mask.has_boxes_of(self, seed: Mask, wide: Int, tall: Int) -> Bool {
  every x: Int {
    every y: Int {
      @is_set(x, y) == seed.has_any_in(x - wide + 1, y - tall + 1, x, y)
    }
  }
}

spec fn Mask.is_smear_of(self, before: Mask, right: Int, down: Int) -> Bool {
  every x: Int {
    every y: Int {
      @is_set(x, y) == (before.is_set(x, y) or before.is_set(x - right, y - down))
    }
  }
}

// Whether a cell's word is stored before the one in row `row` of strip `strip`.
spec fn is_before(x: Int, y: Int, strip: Int, row: Int) -> Bool {
  x / word_bits < strip or (x / word_bits == strip and y < row)
}

// Whether this is `before` with the shape erased from each word up to row `row` of strip `strip`.
spec fn Mask.is_erased_before(
  self,
  strip: Int,
  row: Int,
  before: Mask,
  shape: Mask,
  left: Int,
  top: Int,
) -> Bool {
  every x: Int {
    every y: Int {
      is_done = is_before(x, y, strip, row)
      @is_set(x, y) == (before.is_set(x, y) and not (is_done and shape.is_set(x - left, y - top)))
    }
  }
}
