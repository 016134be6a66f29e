// What a caller gives the layout, and the cloud that comes back.

part promises

import ./board { Placement, has_room }
import ./home { Home, home_at, is_pin, may_face, pin_of }
import ./mask { Mask }
import ./scales { scales_of }
import ./sizing {
  Growth, ItemSize, cap_at, goes_before, heaviest_first, is_within_cap, size_by_formula, with_cap,
}

// `value` is whatever your drawing function needs, such as a word or the name of an icon.
pub data Item<T> { value: T, weight: F64 }

// The items that the scale shrinks to make room for. With `above_min_size`, only items that are
// already as small as they can be go without room. `heaviest` counts from the first item that can
// be drawn, and `heaviest(0)` never shrinks.
pub type Important = above_min_size | heaviest(Size) | all

pub type ShrinkPercent = Int where 1 <= it <= 99

pub data Options {
  // No item is drawn smaller than this.
  min_size: ItemSize = 8,
  // The scale before any shrinking. By default it's the silhouette's shorter side, or `min_size` if
  // that's more.
  max_size: ItemSize? = none,
  growth: Growth = :square_root,
  // These are in degrees, and are passed to the drawing function. Each item tries its home's or a
  // random one first, and then the others. Repeat a rotation to make it likelier.
  rotations: List<Int> = [0],
  // How many cells to keep clear between two items, across, down or diagonally.
  padding: Size = 0,
  important: Important = :above_min_size,
  // How much each new attempt takes off the scale. Smaller steps fill the silhouette more fully,
  // and take longer.
  shrink_percent: ShrinkPercent = 5,
} where not rotations.is_empty() and (max_size else min_size) >= min_size

// An item is `blank` if the drawing function gave it no cells, as it might for a space.
pub type Reason = no_room | blank
pub data LeftOut { item: Size, reason: Reason }

// Both lists have the heaviest item first. `scale` is the size that was given to the heaviest item
// that can be drawn, before any cap, or the first scale if none can.
pub data Cloud { placed: List<Placement>, left_out: List<LeftOut>, scale: ItemSize }
