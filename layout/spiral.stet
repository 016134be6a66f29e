// The order in which an item tries the silhouette's cells. The spiral starts at the silhouette's
// center of mass, and is stretched to its proportions. Every cell has a place on it, so no gap is
// stepped over.

import random
import ./mask { Bounds, Cell, Mask }

// Angles and radii are both counted in small fractions of a lap, so that they compare exactly.
const one_lap = 1 << 16

// How far the spiral moves outward in one lap, along the silhouette's shorter side.
const cells_per_lap = 4.0

internal type Spiral { center: Cell, x_scale: F64, y_scale: F64 }

// Each item starts at an angle of its own, and goes one way round or the other.
internal data Heading { start_angle: Int, is_clockwise: Bool }

// A cell's place on the spiral. Of two stops, the lesser is reached first.
internal data Stop { progress: Int, radius: Int, y: Int, x: Int }

pub Stop is Ordered

internal fn Heading.random(edit rng: random.Rng) -> Heading {
  Heading { start_angle: rng.below(one_lap), is_clockwise: rng.below(2) == 0 }
}

// `bounds` are the silhouette's, so it has at least one cell.
internal fn Spiral.new(silhouette: Mask, bounds: Bounds) -> Spiral {
  var x_total = 0, y_total = 0, count = 0
  for y in bounds.y..bounds.y + bounds.height {
    for x in bounds.x..bounds.x + bounds.width {
      if silhouette.has(x, y) {
        (x_total, y_total, count) = (x_total + x, y_total + y, count + 1)
      }
    }
  }

  scale = F64(min(bounds.width, bounds.height)) * F64(one_lap) / cells_per_lap
  Spiral {
    center: Cell { x: (x_total + count / 2) / count, y: (y_total + count / 2) / count },
    x_scale: scale / F64(bounds.width),
    y_scale: scale / F64(bounds.height),
  }
}

// The spiral reaches a cell when it first points at the cell and is at least as far out. So a
// stop's progress is never less than its radius, and less than one lap more.
internal fn Spiral.stop_at(self, x: Int, y: Int, heading: Heading) -> Stop {
  // The center has no angle, and comes first on every heading.
  if x == @center.x and y == @center.y { return Stop { progress: 0, radius: 0, y, x } }

  radius = @radius_at(x, y)
  clockwise = @angle_at(x, y) - heading.start_angle
  angle = if heading.is_clockwise { clockwise } else { -clockwise }
  Stop { progress: radius + (angle - radius).floor_mod(one_lap), radius, y, x }
}

// Returns the radius of the cell in `area` that's nearest to the center.
internal fn Spiral.least_radius(self, area: Bounds) -> Int {
  @radius_at(
    @center.x.clamp(area.x, area.x + area.width - 1),
    @center.y.clamp(area.y, area.y + area.height - 1),
  )
}

// Returns the first and last x of a stretch of row `y` that has all its cells of at most `radius`.
internal fn Spiral.span_within(self, y: Int, radius: Int) -> (Int, Int) {
  (_, down) = @offset_of(@center.x, y)

  // Radii are rounded down, and a second unit allows for the rounding here.
  squared = F64(radius + 2).powi(2) - down * down
  if squared < 0.0 { return (@center.x + 1, @center.x) }
  reach = (squared.sqrt() / @x_scale).to_int() else panic("a radius is finite")
  (@center.x - reach, @center.x + reach)
}

fn Spiral.offset_of(self, x: Int, y: Int) -> (F64, F64) {
  (F64(x - @center.x) * @x_scale, F64(y - @center.y) * @y_scale)
}

fn Spiral.radius_at(self, x: Int, y: Int) -> Int {
  (across, down) = @offset_of(x, y)
  (across * across + down * down).sqrt().to_int() else panic("a cell is a finite distance away")
}

// Measures the angle along a diamond, which orders cells as a circle does without trigonometry.
fn Spiral.angle_at(self, x: Int, y: Int) -> Int {
  (across, down) = @offset_of(x, y)
  cosine = across / (across.abs() + down.abs())
  quarters = if down >= 0.0 { 1.0 - cosine } else { 3.0 + cosine }
  (quarters * F64(one_lap / 4)).to_int() else panic("an angle is at most one lap")
}
