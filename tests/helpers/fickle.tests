// Generated clouds of fickle items, whose shape at one size says nothing about their shape at
// another. A hollow icon can miss an obstacle that a smaller one hits, and a thin one can vanish.
import random
import wordcloud { Cloud, Growth, Important, Item, Mask, Options, arrange }
import /layout/model { next_scale, plain_order, plain_size }

pub const room_side = 6
pub const first_scale = 16

// How an item looks at one size and rotation. Two large ones don't fit together.
pub type Look = blank | small | large | too_long

fn Look.mask(self) -> Mask {
  match self {
    :blank => Mask.empty(1, 1)
    :small => Mask.rectangle(1, 1)
    :large => Mask.rectangle(4, 4)
    :too_long => Mask.rectangle(room_side + 1, 1)
  }
}

pub fn Look.fits_alone(self) -> Bool { self is :small | :large }

// An item has a look for each size, at each of the rotations 0 and 1.
pub data Fickle { looks: List<List<Look>> }

fn Fickle.random(edit rng: random.Rng) -> Fickle {
  palettes: List<List<Look>> = [
    [:blank, :too_long],
    [:blank, :small, :large, :too_long],
    [:large, :too_long, :too_long, :too_long, :too_long, :too_long],
  ]

  palette = palettes[rng.below(palettes.size)]
  Fickle {
    looks: List.filled_by(first_scale + 1, _ => {
      List.filled_by(2, _ => palette[rng.below(palette.size)])
    }),
  }
}

pub fn draw_fickle(fickle: Fickle, size: Int, rotation: Int) -> Mask {
  fickle.looks[size][rotation].mask()
}

pub data FickleCase { items: List<Item<Fickle>>, options: Options }

pub fn FickleCase.of(seed: u16) -> FickleCase {
  var rng = random.new(seed)
  FickleCase {
    items: List.filled_by(rng.between(1, 4), _ => {
      Item { value: Fickle.random(edit rng), weight: F64(rng.between(1, 9)) }
    }),
    options: Options {
      min_size: rng.between(1, 4),
      max_size: first_scale,
      growth: Growth.all[rng.below(Growth.all.size)],
      rotations: if rng.below(2) == 0 { [0] } else { [0, 1] },
      important: if rng.below(2) == 0 { :all } else { :above_min_size },
      shrink_percent: rng.between(5, 40),
    },
  }
}

pub fn FickleCase.weights(self) -> List<F64> { @items.map(item => item.weight) }

pub fn fickle_room() -> Mask { Mask.rectangle(room_side, room_side) }

pub fn FickleCase.cloud(self) -> Cloud {
  var rng = random.new(1)
  arrange(@items, fickle_room(), edit rng, draw_fickle, @options)
}

pub fn FickleCase.expected_size(self, item: Size, scale: Int) -> Int {
  (_, kept) = plain_order(@weights(), fickle_room(), @options, (other, size, rotation) => {
    draw_fickle(@items[other].value, size, rotation)
  })

  plain_size(@weights(), kept, item, scale, @options)
}

// The sizes that the scale can have.
pub fn FickleCase.scales(self) -> List<Int> {
  var scales: List<Int> = [first_scale]
  while scales[0] > @options.min_size { scales.insert(0, next_scale(scales[0], @options)) }
  scales
}

// The same case, with any choice of important items.
pub fn FickleCase.with_any_importance(self) -> FickleCase {
  important = each(Important.above_min_size, :heaviest(0), :heaviest(1), :heaviest(2), :all)
  FickleCase { ..self, options: Options { ..@options, important } }
}

// Returns an item that can't be drawn, though it may fit at sizes that the scale never has.
pub fn FickleCase.misfit(self, edit rng: random.Rng) -> Fickle {
  var fickle = Fickle.random(edit rng)
  for scale in @scales() {
    for edit look in fickle.looks[scale] {
      if look.fits_alone() {
        look = if rng.below(2) == 0 { :blank } else { :too_long }
      }
    }
  }

  fickle
}
