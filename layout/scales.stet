// The scales that a cloud may have.

import ./cloud { Options }
import ./mask { Mask }
import ./sizing { ItemSize }

// Returns the scales to try, from the first down to the minimum size.
pub fn scales_of(silhouette: Mask, options: Options) -> List<ItemSize> {
  claim result.first() == first_scale(silhouette, options) and result.last() == options.min_size
  claim every scale in result {
    options.min_size <= scale <= first_scale(silhouette, options)
  }

  claim every at in 1..result.size {
    result[at] < result[at - 1]
      and result[at] == max(result[at - 1] * (100 - options.shrink_percent) / 100, options.min_size)
  }

  var scale = options.max_size else max(min(silhouette.width, silhouette.height), options.min_size)
  var scales: List<ItemSize> = [scale]
  while scale > options.min_size {
    decreases scale

    scale = shrunk(scale, options)
    scales.push(scale)
  }

  scales
}

fn shrunk(scale: ItemSize, options: Options) -> ItemSize {
  claim if scale > options.min_size { options.min_size <= result < scale }
  claim result == max(scale * (100 - options.shrink_percent) / 100, options.min_size)

  step = scale.mul_div(options.shrink_percent, 100, :ceiling) else panic("a part of the scale fits")
  max(scale - step, options.min_size)
}

// The scale before any shrinking.
pub spec fn first_scale(silhouette: Mask, options: Options) -> Int {
  options.max_size else max(min(silhouette.width, silhouette.height), options.min_size)
}
