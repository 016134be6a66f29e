// What the proofs about placing one item need.

part of job

proof fn suits(choices: Choices, home: Home?, silhouette: Mask, allowed: [Int]) {
  require choices.suit(home, silhouette, allowed), not allowed.is_empty()
  claim every rotation in choices.rotations {
    may_face(home, rotation, allowed) and allowed.has(rotation)
  }

  claim every rotation in allowed {
    if may_face(home, rotation, allowed) { choices.rotations.has(rotation) }
  }

  claim choices.target.pin() == pin_of(home, silhouette)
  claim if home is some(place) {
    choices.rotations.first() == place.counted_rotation(allowed)
      and (place.is_pinned or choices.target == :near(place.cell(silhouette)))
  }
}

proof fn room_when_alone(
  mask: Mask,
  pin: Cell?,
  silhouette: Mask,
  placed: [Placement],
  padding: Int,
) {
  claim if placed.is_empty() {
    has_room(mask, pin, silhouette, placed, padding) == has_room(mask, pin, silhouette, [], 0)
  }

  prove if placed.is_empty() {
    every left: Int {
      every top: Int {
        fits_at(mask, left, top, silhouette, placed, padding)
          == fits_at(mask, left, top, silhouette, [], 0)
      }
    }
  }
}

// A mask that has room on one cell has room somewhere.
proof fn room_somewhere(silhouette: Mask, placed: [Placement], padding: Int) {
  claim every mask: Mask {
    every cell: Cell {
      if has_room(mask, cell, silhouette, placed, padding) {
        has_room(mask, none, silhouette, placed, padding)
      }
    }
  }
}
