// Shapes for generated tests.
import random
import ./mask { Mask }

// These reach past two words across, and past two of the search's tiles down.
pub type Width = Int where 0 <= it <= 140
pub type Height = Int where 0 <= it <= 40
pub type Percent = Int where 0 <= it <= 100

// A mask whose cells are each occupied with some chance.
pub data Speckles { width: Width, height: Height, percent: Percent, seed: u16 }

pub fn Speckles.mask(self) -> Mask {
  var rng = random.new(@seed)
  Mask.of(@width, @height, (_, _) => rng.below(100) < @percent)
}

// Lists the occupied cells, one at a time, with the mask's top left corner moved to (left, top).
pub fn cells_of(mask: Mask, left: Int = 0, top: Int = 0) -> List<(Int, Int)> {
  var cells = List<(Int, Int)>()
  for y in 0..mask.height {
    for x in 0..mask.width {
      if mask.has(x, y) { cells.push((left + x, top + y)) }
    }
  }

  cells
}
