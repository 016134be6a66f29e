// What a caller gives the layout, and the cloud that comes back.

part promises

import ./board { Placement, has_room }
import ./home { Home, home_at, is_pin, may_face, pin_of }
import ./mask { Mask }
import ./scales { first_scale, scales_of }
import ./sizing {
  Growth, ItemSize, cap_at, goes_before, heaviest_first, is_ranking, is_within_cap, size_by_formula,
  with_cap,
}

// `value` is whatever your drawing function needs, such as a word or the name of an icon.
pub data Item<T> { value: T, weight: F64 }

// The items that the scale shrinks to make room for. With `above_min_size`, only items that are
// already as small as they can be go without room. `heaviest` counts from the first item that can
// be drawn, and `heaviest(0)` never shrinks.
pub type Important = above_min_size | heaviest(Size) | all

pub type ShrinkPercent = Int where 1 <= it <= 99

pub data Options {
  // No item is drawn smaller than this.
  min_size: ItemSize = 8,
  // The scale before any shrinking. By default it's the silhouette's shorter side, or `min_size` if
  // that's more.
  max_size: ItemSize? = none,
  growth: Growth = :square_root,
  // These are in degrees, and are passed to the drawing function. Each item tries its home's or a
  // random one first, and then the others. Repeat a rotation to make it likelier.
  rotations: List<Int> = [0],
  // How many cells to keep clear between two items, across, down or diagonally.
  padding: Size = 0,
  important: Important = :above_min_size,
  // How much each new attempt takes off the scale. Smaller steps fill the silhouette more fully,
  // and take longer.
  shrink_percent: ShrinkPercent = 5,
} where not rotations.is_empty() and (max_size else min_size) >= min_size

// All that the caller gave, apart from the random numbers and the drawing function, and three lists
// that follow from it. `order` has the items' indexes with the heaviest first.
pub type Request<T> {
  pub readonly items: [Item<T>],
  pub readonly homes: [Home?],
  pub readonly caps: [Int?],
  pub readonly silhouette: read Mask,
  pub readonly options: read Options,
  pub readonly weights: List<F64>,
  pub readonly order: List<Size>,
  pub readonly scales: List<ItemSize>,
}
  claim @weights.size == @items.size and every weight in @weights { weight.is_finite() }
  claim is_ranking(@order, @weights)
  claim @scales.first() == first_scale(@silhouette, @options)
  claim @scales.last() == @options.min_size
  claim every scale in @scales { @options.min_size <= scale <= @scales[0] }
  claim every at in 1..@scales.size { @scales[at] < @scales[at - 1] }

pub fn Request.new<T>(
  items: [Item<T>],
  homes: [Home?],
  caps: [Int?],
  silhouette: Mask,
  options: Options,
) -> Request<T> {
  proved require every item in items { item.weight.is_finite() }
  claim identical(result.items, items) and result.homes == homes and result.caps == caps
  claim result.silhouette == silhouette and result.options == options
  claim identical(result.weights, items.map(item => item.weight))
  claim result.scales == scales_of(silhouette, options)

  weights = items.map(item => item.weight)
  (order, scales) = (heaviest_first(weights), scales_of(silhouette, options))
  Request { items, homes, caps, silhouette, options, weights, order, scales }
}

// An item is `blank` if the drawing function gave it no cells, as it might for a space.
pub type Reason = no_room | blank
pub data LeftOut { item: Size, reason: Reason }

// Both lists have the heaviest item first. `scale` is the size that was given to the heaviest item
// that can be drawn, before any cap, or the first scale if none can.
pub data Cloud { placed: List<Placement>, left_out: List<LeftOut>, scale: ItemSize }
