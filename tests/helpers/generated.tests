// Generated clouds of the shapes in shapes.tests, and what the plain layout makes of them.
import random
import wordcloud { Cloud, Growth, Home, Important, Item, Mask, Options, ShrinkPercent }
import /layout/model { plain_cloud, plain_order, plain_size }
import /layout/samples { cells_of }
import ./drawings { Drawing, arrange_logged }
import ./shapes { Shape, VariedShape, draw, varied_shapes }

pub type Outline = rectangle | ellipse | ring | islands | sieve
pub type Rotations = upright | two_ways | four_ways
pub type Small = Int where 0 <= it <= 3
pub type Headroom = Int where 0 <= it <= 20

pub data Case {
  weighted: List<(VariedShape, u8)>,
  outline: Outline,
  width: Int,
  height: Int,
  min_size: Small,
  // How far `max_size` is above `min_size`, if it's set.
  headroom: Headroom?,
  shrink_percent: ShrinkPercent,
  growth: Growth,
  rotations: Rotations,
  padding: Small,
  important: Important,
  seed: u16,
} where weighted.size <= 14 and 0 <= width <= 80 and 0 <= height <= 20

pub fn Case.silhouette(self) -> Mask {
  oval = Mask.ellipse(@width, @height)
  Mask.of(@width, @height, (x, y) => match @outline {
    :rectangle => true
    :ellipse => oval.has(x, y)
    :ring => min(x, @width - 1 - x) < 5 or min(y, @height - 1 - y) < 5
    :islands => x % 13 < 9 and y % 9 < 7
    :sieve => (x * x + 7 * y) % 41 != 0
  })
}

pub fn Case.options(self) -> Options {
  Options {
    min_size: @min_size + 1,
    max_size: @headroom.map(headroom => @min_size + 1 + headroom),
    growth: @growth,
    rotations: match @rotations {
      :upright => [0]
      :two_ways => [0, 0, 90]
      :four_ways => [0, 90, 180, -90]
    },
    padding: @padding,
    important: @important,
    shrink_percent: @shrink_percent,
  }
}

pub fn Case.items(self) -> List<Item<Shape>> {
  @weighted.map(((value, weight)) => Item<Shape> { value, weight: F64(weight) })
}

pub fn Case.cloud(self, homes: [Home?] = [], caps: [Int?] = []) -> Cloud {
  @cloud_and_drawings(homes, caps).0
}

pub fn Case.cloud_and_drawings(self, homes: [Home?], caps: [Int?]) -> (Cloud, List<Drawing>) {
  var rng = random.new(@seed)
  arrange_logged(@items(), @silhouette(), edit rng, draw, @options(), homes, caps)
}

pub fn Case.weights(self) -> List<F64> { @weighted.map(pair => F64(pair.1)) }

pub fn Case.plain_cloud(self, homes: [Home?] = [], caps: [Int?] = []) -> Cloud {
  var rng = random.new(@seed)
  plain_cloud(
    @weights(),
    @silhouette(),
    edit rng,
    @options(),
    homes: homes,
    caps: caps,
    shape_of: (item, size, rotation) => { draw(@weighted[item].0, size, rotation) },
  )
}

// Gives most of the items homes, of which some are pinned, outside the silhouette or at an odd
// rotation.
pub fn Case.homes(self) -> List<Home?> {
  var rng = random.stream(@seed, 1), homes = List<Home?>()
  for _ in @weighted {
    home = Home {
      x: rng.between(-2, @width + 1),
      y: rng.between(-2, @height + 1),
      rotation: one_of([0, 0, 90, -90, 45, 270, -270, 540], edit rng),
      is_pinned: rng.below(3) == 0,
    }

    homes.push(if rng.below(4) > 0 { home } else { none })
  }

  homes
}

// Gives half of the items caps, of which some are below the minimum size or above the first scale.
pub fn Case.caps(self) -> List<Int?> {
  var rng = random.stream(@seed, 2)
  @weighted.map(_ => if rng.below(2) == 0 {
    some(rng.between(-1, @first_scale() + 1))
  } else {
    none
  })
}

// Gives nearly all of the items low caps, so that many scales give the same sizes.
pub fn Case.low_caps(self) -> List<Int?> {
  var rng = random.stream(@seed, 3)
  @weighted.map(_ => if rng.below(5) > 0 { some(rng.between(1, 8)) } else { none })
}

pub fn Case.first_scale(self) -> Int {
  @options().max_size else max(min(@width, @height), @options().min_size)
}

// The items that aren't set aside, with the heaviest first.
pub fn Case.kept(self, homes: [Home?] = [], caps: [Int?] = []) -> List<Size> {
  plain_order(
    @weights(),
    @silhouette(),
    @options(),
    homes: homes,
    caps: caps,
    shape_of: (item, size, rotation) => { draw(@weighted[item].0, size, rotation) },
  ).1
}

pub fn Case.expected_size(self, kept: [Size], item: Size, scale: Int) -> Int {
  plain_size(@weights(), kept, item, scale, @options())
}

// The cells that are within the padding of any of these.
pub fn Case.padded(self, cells: [(Int, Int)]) -> List<(Int, Int)> {
  square = Mask.rectangle(2 * @padding + 1, 2 * @padding + 1)
  cells.flat_map(((x, y)) => cells_of(square, x - @padding, y - @padding))
}

// Generated cases tend to be tiny or roomy. These are crowded, so that the scale has to shrink.
pub fn Case.crowded(seed: u16) -> Case {
  var rng = random.new(seed)
  Case {
    weighted: List.filled_by(rng.between(2, 8), _ => {
      (one_of(varied_shapes, edit rng), u8(rng.below(6).pow(2)))
    }),
    outline: one_of(Outline.all, edit rng),
    width: rng.between(4, 20),
    height: rng.between(4, 16),
    min_size: rng.below(4),
    headroom: if rng.below(2) == 0 { none } else { rng.below(12) },
    shrink_percent: one_of([5, 15, 30, 60], edit rng),
    growth: one_of(Growth.all, edit rng),
    rotations: one_of(Rotations.all, edit rng),
    padding: rng.below(4),
    important: one_of([Important.above_min_size, :heaviest(rng.below(5)), :all], edit rng),
    seed,
  }
}

fn one_of<T: Copy>(choices: [T], edit rng: random.Rng) -> T { choices[rng.below(choices.size)] }
