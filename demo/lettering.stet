// A small pen-drawn font, so that the demo needs no font file. A real program would more likely
// get its cells from a font rasterizer or a canvas.

import wordcloud { Mask }

pub data Point { x: F64, y: F64 }
pub data Stroke { from: Point, to: Point }

// A word at one size and angle, measured in cells from its mask's top left corner.
pub data Lettering { strokes: List<Stroke>, pen_width: F64, width: Size, height: Size }

pub data NoGlyph { letter: Char }

NoGlyph is Shown {
  fn text(self) -> Text { "the demo's font has no {@letter}" }
}

// Each pair of digits is a point on a grid that's 10 high, and the pen lifts at a comma.
table outline_of(letter: Char) -> Str? {
  'a'  => "12 32 43 47, 44 14 05 06 17 37 46"
  'b'  => "00 07, 03 12 32 43 46 37 17 06"
  'c'  => "43 32 12 03 06 17 37 46"
  'd'  => "40 47, 43 32 12 03 06 17 37 46"
  'e'  => "04 44 43 32 12 03 06 17 37 46"
  'f'  => "30 20 11 17, 02 32"
  'g'  => "42 48 39 19, 43 32 12 03 05 16 36 45"
  'h'  => "00 07, 03 12 32 43 47"
  'i'  => "02 07, 00 00"
  'j'  => "22 28 19 09, 20 20"
  'k'  => "00 07, 32 05, 14 47"
  'l'  => "00 06 17"
  'm'  => "02 07, 03 12 22 33 37, 33 42 52 63 67"
  'n'  => "02 07, 03 12 32 43 47"
  'o'  => "12 32 43 46 37 17 06 03 12"
  'p'  => "02 09, 03 12 32 43 46 37 17 06"
  'q'  => "42 49, 43 32 12 03 06 17 37 46"
  'r'  => "02 07, 04 22 32"
  's'  => "43 32 12 03 14 35 46 37 17 06"
  't'  => "10 16 27 37, 02 32"
  'u'  => "02 06 17 37 46, 42 47"
  'v'  => "02 27 42"
  'w'  => "02 17 34 57 62"
  'x'  => "02 47, 42 07"
  'y'  => "02 27, 42 19 09"
  'z'  => "02 42 07 47"
  '♥'  => "48 04 02 11 31 42 51 71 82 84 48"
  '★'  => "40 53 83 65 78 46 18 25 03 33 40"
  else => none
}

// Writes a word that's `size` cells high, turned clockwise by any angle.
pub fn Lettering.of(word: Str, size: Int, degrees: Int) -> Lettering fails NoGlyph {
  unit = F64(size) / 10.0
  pen_width = max(1.15 * unit, 1.0)
  (sine, cosine) = (F64(degrees).to_radians().sin(), F64(degrees).to_radians().cos())
  var strokes = upright_strokes(word).map(stroke => stroke.moved(point => Point {
    x: (point.x * cosine - point.y * sine) * unit,
    y: (point.x * sine + point.y * cosine) * unit,
  }))

  (least, most) = corners_of(strokes, pen_width)
  for edit stroke in strokes {
    stroke = stroke.moved(point => Point { x: point.x - least.x, y: point.y - least.y })
  }

  Lettering {
    strokes,
    pen_width,
    width: cell_at(most.x - least.x) + 1,
    height: cell_at(most.y - least.y) + 1,
  }
}

// Returns every cell that the pen touches.
pub fn Lettering.mask(self) -> Mask {
  var mask = Mask.empty(@width, @height)

  // No point in a cell is further than 0.71 from its center.
  reach = @pen_width / 2.0 + 0.71
  for stroke in @strokes {
    (least, most) = corners_of([stroke], @pen_width)
    for y in cell_at(least.y)..min(cell_at(most.y) + 1, @height) {
      for x in cell_at(least.x)..min(cell_at(most.x) + 1, @width) {
        center = Point { x: F64(x) + 0.5, y: F64(y) + 0.5 }
        if stroke.squared_distance_to(center) <= reach * reach { mask.set(x, y) }
      }
    }
  }

  mask
}

fn upright_strokes(word: Str) -> List<Stroke> fails NoGlyph {
  var strokes = List<Stroke>(), left = 0.0
  for letter in word.chars {
    outline = outline_of(letter) else fail NoGlyph { letter }
    var right = left
    for line in outline.split(',') {
      points =
        line.words().map(pair => Point { x: left + F64(pair[0] - '0'), y: F64(pair[1] - '0') })
      for i in 1..points.size { strokes.push(Stroke { from: points[i - 1], to: points[i] }) }
      for point in points { right = max(right, point.x) }
    }

    left = right + 2.0
  }

  strokes
}

fn Stroke.moved(self, move: fn(Point) -> Point) -> Stroke {
  Stroke { from: move(@from), to: move(@to) }
}

fn Stroke.squared_distance_to(self, point: Point) -> F64 {
  (run, rise) = (@to.x - @from.x, @to.y - @from.y)
  (across, down) = (point.x - @from.x, point.y - @from.y)
  is_dot = run == 0.0 and rise == 0.0
  along = if is_dot {
    0.0
  } else {
    ((across * run + down * rise) / (run * run + rise * rise)).clamp(0.0, 1.0)
  }

  (across - along * run).powi(2) + (down - along * rise).powi(2)
}

// Returns the top left and bottom right corners of the ink.
fn corners_of(strokes: [Stroke], pen_width: F64) -> (Point, Point) {
  points = strokes.flat_map(stroke => [stroke.from, stroke.to])
  (xs, ys, radius) = (points.map(point => point.x), points.map(point => point.y), pen_width / 2.0)
  least = Point { x: (xs.min() else 0.0) - radius, y: (ys.min() else 0.0) - radius }
  (least, Point { x: (xs.max() else 0.0) + radius, y: (ys.max() else 0.0) + radius })
}

fn cell_at(position: F64) -> Size {
  Size(position.to_int() else panic("a word is of a finite size"))
}
