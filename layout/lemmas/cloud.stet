// What the proofs about left-out items need.

part of cloud

// Only claims call this. If a drawing function may panic, the prover can only tell that a call of
// it returned by asking that of a named function.
fn draw<T, E>(
  value: T,
  size: ItemSize,
  rotation: Int,
  shape_of: fn(T, ItemSize, Int) -> Mask fails E,
) -> Mask fails E {
  shape_of(value, size, rotation)
}

// The order in which an item tries the angles makes no difference to whether one of them fits.
proof fn same_angles<T, E>(
  value: T,
  size: ItemSize,
  tried: [Int],
  allowed: [Int],
  silhouette: Mask,
  placed: [Placement],
  padding: Int,
  shape_of: fn(T, ItemSize, Int) -> Mask fails E,
) {
  require every rotation in tried { allowed.has(rotation) }
  require every rotation in allowed { tried.has(rotation) }
  claim fits_nowhere(value, size, tried, silhouette, placed, padding, shape_of)
    == fits_nowhere(value, size, allowed, silhouette, placed, padding, shape_of)
  claim is_always_blank(value, size, tried, shape_of)
    == is_always_blank(value, size, allowed, shape_of)
}
