// Turns weights into the sizes that items are drawn at.

// A size is in whatever unit the caller's drawing function uses, such as a font's height in cells.
pub type ItemSize = Int where it >= 1

// How an item's size follows its weight. With `square_root`, its area is in proportion to its
// weight. `logarithmic` suits counts that differ by thousands of times.
pub type Growth = linear | square_root | logarithmic

// Returns the indexes of the weights, with the heaviest first. Ties stay in their order.
pub fn heaviest_first(weights: [F64]) -> List<Size> {
  require every weight in weights { weight.is_finite() }
  claim is_ranking(result, weights)

  var order = List.filled_by(weights.size, index => Size(index))
  order.sort_with((a, b) => weights[a] > weights[b])
  order
}

// Whether `heaviest_first` puts index `a` before index `b`.
pub fn is_listed_before(a: Size, b: Size, weights: [F64]) -> Bool {
  claim result == goes_before(a, b, weights)

  weights[a] > weights[b] or (weights[a] == weights[b] and a < b)
}

// Returns a size for each weight, where the weights are finite, not negative, and heaviest first.
// The first gets `scale`, and the others a share of it, but never less than `min_size`.
pub fn scale_weights(
  weights: [F64],
  growth: Growth,
  scale: ItemSize,
  min_size: ItemSize,
) -> List<ItemSize> {
  require min_size <= scale
  claim result.size == weights.size
  claim every j in 0..result.size {
    every i in 0..j { result[i] >= result[j] }
  }

  claim every rank in 0..result.size {
    result[rank] == size_by_formula(
      weights[rank],
      weights[0],
      growth,
      scale,
      min_size,
      if rank == 0 { scale } else { result[rank - 1] },
    )
  }

  var sizes = List<ItemSize>(), size = scale
  for rank, weight in weights {
    invariant sizes.size == rank and size == if rank == 0 { scale } else { sizes[rank - 1] }

    // The previous size is the upper limit, so no rounding in a log can put two sizes out of order.
    size = share_of_scale(weight, weights[0], growth, scale, min_size, size)
    sizes.push(size)
  }

  sizes
}

// Returns one weight's share of the scale, kept between `min_size` and `limit`.
pub fn share_of_scale(
  weight: F64,
  heaviest: F64,
  growth: Growth,
  scale: ItemSize,
  min_size: ItemSize,
  limit: ItemSize,
) -> ItemSize {
  require min_size <= limit
  claim result == size_by_formula(weight, heaviest, growth, scale, min_size, limit)

  (fraction_of_heaviest(weight, heaviest, growth) * F64(scale)).round()
    .to_int_clamped(min_size, limit)
}

// Returns `size`, or the item's cap if that's less. `caps` has an entry for each item, or is empty
// if none has a cap.
pub fn capped(size: ItemSize, item: Size, caps: [Int?], min_size: ItemSize) -> ItemSize {
  claim result == with_cap(size, cap_at(item, caps), min_size)

  cap = (caps.get(item) else none) else return size
  min(size, max(cap, min_size))
}

fn fraction_of_heaviest(weight: F64, heaviest: F64, growth: Growth) -> F64 {
  // This also covers weights that are all 0.
  if weight == heaviest { return 1.0 }

  match growth {
    :linear => weight / heaviest
    :square_root => (weight / heaviest).sqrt()
    :logarithmic => weight.log1p() / heaviest.log1p()
  }
}

// The claims are written in terms of these definitions, which are never compiled.

// Whether item `a` is listed before item `b`: it's heavier, or as heavy and was given earlier.
pub spec fn goes_before(a: Int, b: Int, weights: [F64]) -> Bool {
  0 <= a < weights.size
    and 0 <= b < weights.size
    and (weights[a] > weights[b] or (weights[a] == weights[b] and a < b))
}

// Whether `order` has each index of `weights` once, in that order. Only one list
// does.
pub spec fn is_ranking(order: [Size], weights: [F64]) -> Bool {
  order.size == weights.size
    and (every item in 0..weights.size { order.count(listed => listed == item) == 1 })
    and is_ranked(order, weights)
}

// Whether `order` has some of the indexes of `weights`, in that order.
pub spec fn is_ranked(order: [Size], weights: [F64]) -> Bool {
  (every item in order { item < weights.size }) and every j in 0..order.size {
    every i in 0..j { goes_before(order[i], order[j], weights) }
  }
}

// README.md's formula for a size, kept between `min_size` and `limit`.
pub spec fn size_by_formula(
  weight: F64,
  heaviest: F64,
  growth: Growth,
  scale: ItemSize,
  min_size: ItemSize,
  limit: ItemSize,
) -> ItemSize {
  share = match growth {
    _ if weight == heaviest => 1.0
    :linear => weight / heaviest
    :square_root => (weight / heaviest).sqrt()
    :logarithmic => weight.log1p() / heaviest.log1p()
  }

  max(min((share * F64(scale)).round().to_int_clamped(), limit), min_size)
}

pub spec fn cap_at(item: Int, caps: [Int?]) -> Int? {
  if 0 <= item < caps.size { caps[item] } else { none }
}

// A size, or the cap if that's less. A cap below `min_size` counts as that.
pub spec fn with_cap(size: ItemSize, cap: Int?, min_size: ItemSize) -> ItemSize {
  largest = cap else return size
  if size <= largest or size <= min_size {
    size
  } else if largest < min_size {
    min_size
  } else {
    largest
  }
}

pub spec fn is_within_cap(size: Int, cap: Int?, min_size: Int) -> Bool {
  largest = cap else return true
  size <= largest or size <= min_size
}
