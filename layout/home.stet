// Where a caller wants an item to go.

import ./mask { Cell, Mask }

// (x, y) is the cell for the item's middle, which is the middle of the smallest rectangle around
// its occupied cells. The item goes as near to there as it can, at `rotation` if that fits
// anywhere.
//
// A pinned item has its turn before the others, and goes just there or nowhere.
pub data Home { x: Int, y: Int, rotation: Int = 0, is_pinned: Bool = false }

// Returns an item's home, where `homes` has an entry for each item, or is empty if none has one.
pub fn home_of(item: Size, homes: [Home?]) -> Home? { try homes.get(item) }

internal fn has_pin(item: Size, homes: [Home?]) -> Bool {
  home_of(item, homes) is some(home) and home.is_pinned
}

// Returns the cell within the silhouette's width and height that's nearest to this home.
internal fn Home.cell_in(self, silhouette: Mask) -> Cell {
  Cell { x: max(min(@x, silhouette.width - 1), 0), y: max(min(@y, silhouette.height - 1), 0) }
}

// Returns the angles that an item with this home tries, in order.
internal fn Home.rotations_among(self, allowed: [Int]) -> List<Int> {
  require not allowed.is_empty()

  var rotations: List<Int> = [if allowed.has(@rotation) { @rotation } else { allowed[0] }]
  if @is_pinned { return rotations }
  for rotation in allowed { rotations.push_unique(rotation) }
  rotations
}
