// Where a caller wants an item to go.

import ./mask { Cell, Mask }

// (x, y) is the cell for the item's middle, which is the middle of the smallest rectangle around
// its occupied cells. The item goes as near to there as it can, at `rotation` if that fits
// anywhere. That's in degrees, so 270 counts as -90 if only -90 is among the options' rotations.
//
// A pinned item has its turn before the others, and goes just there or nowhere.
pub data Home { x: Int, y: Int, rotation: Int = 0, is_pinned: Bool = false }

// Returns an item's home, where `homes` has an entry for each item, or is empty if none has one.
pub fn home_of(item: Size, homes: [Home?]) -> Home? {
  claim result == home_at(item, homes)

  try homes.get(item)
}

internal fn has_pin(item: Size, homes: [Home?]) -> Bool {
  claim result == is_pin(home_at(item, homes))

  home_of(item, homes) is some(home) and home.is_pinned
}

// Returns the cell within the silhouette's width and height that's nearest to this home.
internal fn Home.cell_in(self, silhouette: Mask) -> Cell {
  claim result == @cell(silhouette)

  Cell { x: max(min(@x, silhouette.width - 1), 0), y: max(min(@y, silhouette.height - 1), 0) }
}

// Returns the rotations that an item with this home tries, in order.
internal fn Home.rotations_to_try(self, allowed: [Int]) -> List<Int> {
  require not allowed.is_empty()
  claim result.first() == @counted_rotation(allowed)
  claim every rotation: Int {
    result.has(rotation) == (allowed.has(rotation) and may_face(self, rotation, allowed))
  }

  // An item first tries to face the way that its home does, if any of the rotations does.
  claim every rotation in allowed {
    if faces_same_way(rotation, @rotation) { faces_same_way(result[0], @rotation) }
  }

  var rotations: List<Int> = [@first_rotation(allowed)]
  if @is_pinned { return rotations }
  for rotation in allowed { rotations.push_unique(rotation) }
  rotations
}

// Returns this home's own rotation if that's allowed, or else the first that faces the same way,
// or else the first of all.
fn Home.first_rotation(self, allowed: [Int]) -> Int {
  require not allowed.is_empty()
  claim result == @counted_rotation(allowed) and allowed.has(result)

  if allowed.has(@rotation) { return @rotation }

  // The difference between two rotations may be too large for an Int.
  degrees = @rotation.floor_mod(360)
  allowed.first_where(rotation => rotation.floor_mod(360) == degrees) else allowed[0]
}

// The claims are written in terms of these definitions, which are never compiled.

pub spec fn home_at(item: Int, homes: [Home?]) -> Home? {
  if 0 <= item < homes.size { homes[item] } else { none }
}

pub spec fn is_pin(home: Home?) -> Bool { home is some(place) and place.is_pinned }

// The cell that a home counts as.
pub spec fn Home.cell(self, silhouette: Mask) -> Cell {
  Cell { x: nearest_below(@x, silhouette.width), y: nearest_below(@y, silhouette.height) }
}

spec fn nearest_below(at: Int, end: Int) -> Int {
  if at < 0 or end <= 0 { 0 } else if at >= end { end - 1 } else { at }
}

// The rotation that a home counts as.
pub spec fn Home.counted_rotation(self, allowed: [Int]) -> Int {
  if allowed.is_empty() or allowed.has(@rotation) { return @rotation }
  allowed[allowed.find_where(rotation => faces_same_way(rotation, @rotation)) else 0]
}

// This older name stays because an importer's claims may use it.
pub spec fn Home.angle(self, allowed: [Int]) -> Int { @counted_rotation(allowed) }

spec fn faces_same_way(a: Int, b: Int) -> Bool { (a - b) % 360 == 0 }

// The only cell that an item's middle may be on, if it's pinned.
pub spec fn pin_of(home: Home?, silhouette: Mask) -> Cell? {
  if home is some(place) and place.is_pinned { place.cell(silhouette) } else { none }
}

// Whether one of the allowed rotations counts for an item. For a pinned item, only its own does.
pub spec fn may_face(home: Home?, rotation: Int, allowed: [Int]) -> Bool {
  place = home else return true
  not place.is_pinned or rotation == place.counted_rotation(allowed)
}
