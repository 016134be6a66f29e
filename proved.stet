// This file is only here for its proofs. The claims of a function that takes a closure are proved
// for the closures that it's given, so this gives `arrange` two that may return any mask, or fail.
import random
import ./layout/cloud
import ./layout/sizing { heaviest_first }
import ./wordcloud { Cloud, Item, ItemSize, Mask, Options }

pub port Painter {
  shape_of(word: Str, size: ItemSize, rotation: Int) -> Mask?
}

pub data CannotPaint {}

pub fn arrange_any_shapes(
  items: [Item<Text>],
  silhouette: Mask,
  edit rng: random.Rng,
  options: Options,
) -> Cloud {
  claim terminates

  wordcloud.arrange(
    items,
    silhouette,
    edit rng,
    (word, size, rotation) => Painter.shape_of(word, size, rotation) else fail CannotPaint {},
    options,
  )
}

// A claim can only call a drawing function that gives the same answer each time. This one may
// still give any mask, or fail.
pub port SteadyPainter {
  shape_of(word: Str, size: ItemSize, rotation: Int) pure -> Mask?
}

fn paint(word: Text, size: ItemSize, rotation: Int) -> Mask {
  SteadyPainter.shape_of(word, size, rotation) else fail CannotPaint {}
}

pub fn arrange_steady_shapes(
  items: [Item<Text>],
  silhouette: Mask,
  edit rng: random.Rng,
  options: Options,
) -> Cloud {
  spec weights = items.map(item => item.weight)
  spec scales = cloud.scales_of(silhouette, options)
  spec count = heaviest_first(weights).find_where(item => {
    cloud.can_be_drawn(items[item].value, weights[item], scales, silhouette, options, paint)
  }) else items.size

  spec set_aside = heaviest_first(weights)[..count]
  spec kept = heaviest_first(weights)[count..]

  // The items before the first that can be drawn are left out, and the sizes are measured from it.
  claim if succeeds {
    result.leaves_out_first(set_aside) and result.has_sizes(kept, weights, options)
  }

  claim if succeeds {
    every left in result.left_out[..count] {
      value = items[left.item].value
      cloud.is_set_aside_as(left.reason, value, result.scale, silhouette, options, paint)
    }
  }

  claim if succeeds and kept.is_empty() { result.scale == cloud.first_scale(silhouette, options) }

  // Any other item is only left out if it's blank, or had no room at any angle when its turn came.
  claim if succeeds {
    every left in result.left_out {
      every rank, item in kept {
        if item == left.item {
          size = cloud.size_at(rank, kept, weights, result.scale, options)
          earlier = cloud.placed_before(item, result.placed, weights)
          cloud.had_no_room(
            left.reason,
            items[item].value,
            size,
            earlier,
            silhouette,
            options,
            paint,
          )
        }
      }
    }
  }

  // An important item isn't left out while a smaller scale has room for it.
  claim if succeeds and result.scale > options.min_size {
    every left in result.left_out {
      every rank, item in kept {
        if item == left.item
            and left.reason is :no_room
            and cloud.matters(rank, kept, weights, result.scale, options) {
          cloud.never_fits(
            items[item].value,
            weights[item],
            weights[kept[0]],
            scales,
            result.scale,
            silhouette,
            options,
            paint,
          )
        }
      }
    }
  }

  wordcloud.arrange(items, silhouette, edit rng, paint, options)
}
