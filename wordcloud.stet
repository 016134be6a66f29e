// Lays out weighted words or icons inside a silhouette, using bit masks of their real shapes, so
// that small ones nest into the gaps of large ones.

pub module

import random
import ./layout/board
import ./layout/cloud
import ./layout/home
import ./layout/job
import ./layout/mask
import ./layout/scales
import ./layout/sizing

pub type Bounds = mask.Bounds
pub type Cloud = cloud.Cloud
pub type Growth = sizing.Growth
pub type Home = home.Home
pub type Important = cloud.Important
pub type Item<T> = cloud.Item<T>
pub type ItemSize = sizing.ItemSize
pub type LeftOut = cloud.LeftOut
pub type Mask = mask.Mask
pub type Options = cloud.Options
pub type Placement = board.Placement
pub type Reason = cloud.Reason
pub type ShrinkPercent = cloud.ShrinkPercent

// The item at this index has a weight that's negative, infinite or NaN.
pub data BadWeight { item: Size }

BadWeight is Shown {
  fn text(self) -> Text {
    "the weight of item {@item} isn't a finite number of 0 or more"
  }
}

// Arranges the items on the occupied cells of `silhouette`. The result refers to each item by its
// index in `items`. Sizes are measured from the heaviest item that can be drawn, and the items
// before it are left out with no effect on the rest.
//
// `shape_of` returns the cells that a value occupies at a size, when it's turned by one of
// `options.rotations`. It may be called many times for one item. If it fails, so does this call.
//
// `homes` says where the items should go. It has an entry for each item, or is empty if none has a
// home.
//
// `caps` has the largest size that each item may have, or is empty if none has a cap. A cap below
// `options.min_size` counts as that.
pub fn arrange<T, E>(
  items: [Item<T>],
  silhouette: Mask,
  edit rng: random.Rng,
  shape_of: fn(T, ItemSize, Int) -> Mask fails E,
  options: Options = Options {},
  homes: [Home?] = [],
  caps: [Int?] = [],
) -> Cloud fails BadWeight | E uses nothing {
  require homes.is_empty() or homes.size == items.size
  require caps.is_empty() or caps.size == items.size

  spec item_weights = items.map(item => item.weight)

  // No cell is occupied by two items, and none is outside the silhouette.
  claim if succeeds { board.are_apart(result.placed) }
  claim if succeeds { board.are_inside(result.placed, silhouette) }

  // At least `padding` cells are clear between any two items.
  claim if succeeds { board.are_spaced(result.placed, options.padding) }

  // A placed item's mask is the one that's drawn for it, at its size and one of the rotations.
  claim if succeeds {
    every placed in result.placed {
      placed.item < items.size
        and options.rotations.has(placed.rotation)
        and shape_of(items[placed.item].value, placed.size, placed.rotation) returns mask
        and mask == placed.mask
    }
  }

  // A heavier item is never drawn smaller than a lighter one.
  claim if succeeds { result.sizes_follow(item_weights) }

  // No item is larger than its cap.
  claim if succeeds { result.keeps_caps(caps, options.min_size) }

  // The items are taken heaviest first. Those that are set aside are left out, and each of the rest
  // has the size that its weight and its cap give it among them, unless it's held down.
  claim if succeeds { result.is_in_order(item_weights) }
  claim if succeeds {
    order = sizing.heaviest_first(item_weights)
    any count in 0..=items.size {
      result.leaves_out_first(order[..count])
        and result.has_sizes(order[count..], item_weights, homes, caps, options)
    }
  }

  // The items that are set aside are just those before the first one that can be drawn.
  claim if succeeds {
    order = sizing.heaviest_first(item_weights)
    count = cloud.set_aside_count(items, item_weights, homes, caps, silhouette, options, shape_of)
    result.leaves_out_first(order[..count])
      and result.has_sizes(order[count..], item_weights, homes, caps, options)
      and (every left in result.left_out[..count] {
        value = items[left.item].value
        cloud.is_set_aside_as(
          left.reason,
          value,
          home.home_at(left.item, homes),
          sizing.cap_at(left.item, caps),
          result.scale,
          silhouette,
          options,
          shape_of,
        )
      })
      and (count < items.size or result.scale == scales.first_scale(silhouette, options))
  }

  // Any other item is only left out if it's blank, or had no room at any rotation when its turn
  // came.
  claim if succeeds {
    count = cloud.set_aside_count(items, item_weights, homes, caps, silhouette, options, shape_of)
    kept = sizing.heaviest_first(item_weights)[count..]
    result.had_no_room_for(kept, items, item_weights, homes, caps, silhouette, options, shape_of)
  }

  // A pinned item is never placed anywhere but at its home.
  claim if succeeds {
    cloud.are_pins_kept(result.placed, homes, silhouette, options.rotations)
  }

  // An item that has room at its home when its turn comes is there, and otherwise is as near to it
  // as it can be.
  claim if succeeds {
    cloud.are_homes_followed(
      result.placed, items, item_weights, homes, silhouette, options, shape_of,
    )
  }

  // An important item isn't left out while a smaller scale has room for it.
  claim if succeeds {
    count = cloud.set_aside_count(items, item_weights, homes, caps, silhouette, options, shape_of)
    kept = sizing.heaviest_first(item_weights)[count..]
    all_scales = scales.scales_of(silhouette, options)
    result.shrank_enough(
      kept, items, item_weights, homes, caps, all_scales, silhouette, options, shape_of,
    )
  }

  // The scale never grows, and never falls below the minimum size.
  claim if succeeds {
    options.min_size <= result.scale <= scales.first_scale(silhouette, options)
  }

  // Every item is either placed once or listed as left out.
  claim if succeeds { result.lists_each_once(items.size) }

  // Bad weights are refused, and nothing else is, if `shape_of` doesn't fail with a BadWeight.
  claim (fails BadWeight) == not item_weights.all(weight => 0.0 <= weight < F64.infinity())

  if items.find_where(item => not (item.weight.is_finite() and item.weight >= 0.0)) is some(item) {
    fail BadWeight { item }
  }

  weights = items.map(item => item.weight)

  // So what `lay_out` claims of its weights holds of the ones that the claims above name.
  prove identical(weights, item_weights)
  job.lay_out(items, weights, homes, caps, silhouette, edit rng, options, shape_of)
}
