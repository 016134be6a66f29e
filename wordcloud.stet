// Lays out weighted words or icons inside a silhouette, using bit masks of their real shapes, so
// that small ones nest into the gaps of large ones.

pub module

import random
import ./layout/board
import ./layout/cloud
import ./layout/home
import ./layout/job
import ./layout/mask
import ./layout/scales
import ./layout/sizing

pub type Bounds = mask.Bounds
pub type Cloud = cloud.Cloud
pub type Growth = sizing.Growth
pub type Home = home.Home
pub type Important = cloud.Important
pub type Item<T> = cloud.Item<T>
pub type ItemSize = sizing.ItemSize
pub type LeftOut = cloud.LeftOut
pub type Mask = mask.Mask
pub type Options = cloud.Options
pub type Placement = board.Placement
pub type Reason = cloud.Reason
pub type ShrinkPercent = cloud.ShrinkPercent

// The item at this index has a weight that's negative, infinite or NaN.
pub data BadWeight { item: Size }

BadWeight is Shown {
  fn text(self) -> Text {
    "the weight of item {@item} isn't a finite number of 0 or more"
  }
}

// Arranges the items on the occupied cells of `silhouette`. The result refers to each item by its
// index in `items`. Sizes are measured from the heaviest item that can be drawn, and the items
// before it are left out with no effect on the rest.
//
// `shape_of` returns the cells that a value occupies at a size, when it's turned by one of
// `options.rotations`. It may be called many times for one item. If it fails, so does this call.
//
// `homes` says where the items should go. It has an entry for each item, or is empty if none has a
// home.
//
// `caps` has the largest size that each item may have, or is empty if none has a cap. A cap below
// `options.min_size` counts as that.
pub fn arrange<T, E>(
  items: [Item<T>],
  silhouette: Mask,
  edit rng: random.Rng,
  shape_of: fn(T, ItemSize, Int) -> Mask fails E,
  options: Options = Options {},
  homes: [Home?] = [],
  caps: [Int?] = [],
) -> Cloud fails BadWeight | E uses nothing {
  require homes.is_empty() or homes.size == items.size
  require caps.is_empty() or caps.size == items.size

  spec request = cloud.Request.new(items, homes, caps, silhouette, options)
  spec set_aside = request.set_aside_count(shape_of)
  spec kept = request.order[set_aside..]

  // layout/promises.stet defines the words of these claims. The first ones hold for any drawing
  // function.

  // Bad weights are refused, and nothing else is, if `shape_of` doesn't fail with a BadWeight.
  claim (fails BadWeight) == not items.all(item => 0.0 <= item.weight < F64.infinity())

  // No cell is occupied by two items.
  claim if succeeds { board.are_apart(result.placed) }

  // No item has a cell outside the silhouette.
  claim if succeeds { board.are_inside(result.placed, silhouette) }

  // At least `padding` cells are clear between any two items.
  claim if succeeds { board.are_spaced(result.placed, options.padding) }

  // Every item is either placed once or listed as left out.
  claim if succeeds { result.lists_each_once(items.size) }

  // Both lists have the heaviest item first.
  claim if succeeds { result.is_in_order(request.weights) }

  // A heavier item is never drawn smaller than a lighter one.
  claim if succeeds { result.sizes_follow(request.weights) }

  // No item is larger than its cap.
  claim if succeeds { result.keeps_caps(caps, options.min_size) }

  // A pinned item is never placed anywhere but at its home.
  claim if succeeds { request.are_pins_kept(result.placed) }

  // The scale never grows, and never falls below the minimum size.
  claim if succeeds {
    options.min_size <= result.scale <= scales.first_scale(silhouette, options)
  }

  // Sizes are measured from one item, and all the items before it are left out. A claim below says
  // which item that is, but this weaker one is all that can be said if `shape_of` has effects.
  claim if succeeds {
    any count in 0..=items.size { request.has_sizes_after(result, count) }
  }

  // The rest ask what `shape_of` returns, so they only apply to one that has no effects.

  // A placed item's mask is the one that's drawn for it, at its size and one of the rotations.
  claim if succeeds {
    every placed in result.placed { request.is_as_drawn(placed, shape_of) }
  }

  // Just the items before the first one that can be drawn are set aside, and that one sets the
  // sizes.
  claim if succeeds { request.has_sizes_after(result, set_aside) }

  // A set-aside item is listed with the reason that its shape gives at the cloud's scale.
  claim if succeeds {
    every left in result.left_out[..set_aside] {
      request.is_set_aside_as(left, result.scale, shape_of)
    }
  }

  // If no item can be drawn, the scale doesn't shrink.
  claim if succeeds and set_aside == items.size {
    result.scale == scales.first_scale(silhouette, options)
  }

  // Any other item is only left out if it's blank, or had no room when its turn came.
  claim if succeeds { request.leaves_out_fairly(result, kept, shape_of) }

  // An item that has room at its home when its turn comes is there, and otherwise is as near to it
  // as it can be.
  claim if succeeds { request.are_homes_followed(result.placed, shape_of) }

  // An important item isn't left out while a smaller scale has room for it.
  claim if succeeds { request.shrank_enough(result, kept, shape_of) }

  if items.find_where(item => not (item.weight.is_finite() and item.weight >= 0.0)) is some(item) {
    fail BadWeight { item }
  }

  job.lay_out(cloud.Request.new(items, homes, caps, silhouette, options), edit rng, shape_of)
}
