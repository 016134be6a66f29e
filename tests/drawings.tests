// Checks that a high first scale costs few calls of the drawing function, if caps keep the sizes
// the same as it shrinks.
import random
import wordcloud { Cloud, Item, Mask, Options }
import ./helpers/drawings { arrange_logged }

const disc_count = 300

// Returns a cloud of discs, and how many drawings it took. The weights count up from 1 to
// `heaviest`, and then start again.
fn discs(heaviest: Int, caps: [Int?], options: Options) -> (Cloud, Int) {
  items = List.filled_by(disc_count, item => Item { value: item, weight: F64(1 + item % heaviest) })
  var rng = random.new(1)
  (cloud, drawings) = arrange_logged(
    items,
    Mask.rectangle(640, 360),
    edit rng,
    (_, size, _) => Mask.ellipse(size, size),
    options,
    caps: caps,
  )

  (cloud, drawings.size)
}

fn all_capped() -> List<Int?> { List.filled(disc_count, some(32)) }

test "equal capped discs take about as many drawings as they do from their cap" {
  (shrink_percent, most) = each((5, 1_500), (1, 2_600))
  (cloud, drawings) = discs(1, all_capped(), Options { shrink_percent })
  expect cloud.scale == 26 and cloud.placed.count(placed => placed.size == 26) == disc_count
  expect cloud == discs(1, all_capped(), Options { shrink_percent, max_size: 32 }).0
  expect drawings <= most
}

test "capped discs of several weights take few drawings from a high first scale" {
  (cloud, drawings) = discs(5, all_capped(), Options {})
  sizes = cloud.placed.map(placed => placed.size)
  expect cloud.scale == 36 and sizes.size == disc_count and sizes.max() == 32 and sizes.min() == 16
  expect cloud == discs(5, all_capped(), Options { max_size: 74 }).0
  expect drawings <= 4_300
}

test "capped discs take few drawings if they run out of room before one that has no cap" {
  var caps = all_capped()
  caps[disc_count - 1] = none
  (cloud, drawings) = discs(1, caps, Options {})
  expect cloud == discs(1, all_capped(), Options { max_size: 32 }).0
  expect drawings <= 1_500
}
