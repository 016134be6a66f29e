// Checks when the scale shrinks, for items whose shape at one size says nothing about their shape
// at another. A hollow icon can miss an obstacle that a smaller one hits, and a thin one can
// vanish.
import random
import wordcloud { Cloud, Growth, Item, Mask, Options, arrange }
import /layout/model { next_scale, plain_cloud, plain_size }

const room_side = 6
const max_size = 16

// How an item looks at one size and angle. Two large ones don't fit together.
type Look = blank | small | large | too_long

fn Look.mask(self) -> Mask {
  match self {
    :blank => Mask.empty(1, 1)
    :small => Mask.rectangle(1, 1)
    :large => Mask.rectangle(4, 4)
    :too_long => Mask.rectangle(room_side + 1, 1)
  }
}

fn Look.fits_alone(self) -> Bool { self is :small | :large }

// An item has a look for each size, at each of the angles 0 and 1.
data Fickle { looks: List<List<Look>> }

fn Fickle.random(edit rng: random.Rng) -> Fickle {
  palettes: List<List<Look>> = [
    [:blank, :too_long],
    [:blank, :small, :large, :too_long],
    [:large, :too_long, :too_long, :too_long, :too_long, :too_long],
  ]

  palette = palettes[rng.below(palettes.size)]
  Fickle {
    looks: List.filled_by(max_size + 1, _ => {
      List.filled_by(2, _ => palette[rng.below(palette.size)])
    }),
  }
}

fn draw(fickle: Fickle, size: Int, angle: Int) -> Mask { fickle.looks[size][angle].mask() }

data Case { items: List<Item<Fickle>>, options: Options }

fn Case.of(seed: u16) -> Case {
  var rng = random.new(seed)
  Case {
    items: List.filled_by(rng.between(1, 4), _ => {
      Item { value: Fickle.random(edit rng), weight: F64(rng.between(1, 9)) }
    }),
    options: Options {
      min_size: rng.between(1, 4),
      max_size,
      growth: Growth.all[rng.below(Growth.all.size)],
      rotations: if rng.below(2) == 0 { [0] } else { [0, 1] },
      important: if rng.below(2) == 0 { :all } else { :above_min_size },
      shrink_percent: rng.between(5, 40),
    },
  }
}

fn Case.weights(self) -> List<F64> { @items.map(item => item.weight) }

fn Case.cloud(self) -> Cloud {
  var rng = random.new(1)
  arrange(@items, Mask.rectangle(room_side, room_side), edit rng, draw, @options)
}

// Whether the item would fit by itself at any of the scales that shrinking leads to from `scale`.
fn Case.fits_below(self, item: Int, scale: Int) -> Bool {
  if scale == @options.min_size { return false }
  next = next_scale(scale, @options)
  looks = @items[item].value.looks[plain_size(@weights(), item, next, @options)]
  @options.rotations.any(angle => looks[angle].fits_alone()) or @fits_below(item, next)
}

test "no important item is given up on while a smaller scale has room for it" (seed: u16) {
  case = Case.of(seed)
  cloud = case.cloud()
  for left in cloud.left_out {
    size = plain_size(case.weights(), left.item, cloud.scale, case.options)
    if left.reason is :no_room
        and (case.options.important is :all or size > case.options.min_size) {
      expect not case.fits_below(left.item, cloud.scale)
    }
  }
}

test "an item that no smaller scale has room for costs the others nothing" (seed: u16) {
  case = Case.of(seed)
  var without = copy case
  for index, edit item in without.items {
    fits_at_first = case.items[index].value.looks[
      plain_size(case.weights(), index, max_size, case.options)
    ].any(look => look.fits_alone())

    if not fits_at_first and not case.fits_below(index, max_size) {
      item.value.looks = List.filled(max_size + 1, [Look.blank, :blank])
    }
  }

  (cloud, expected) = (case.cloud(), without.cloud())
  expect cloud.scale == expected.scale and cloud.placed == expected.placed
}

test "the cloud is the one that a plain layout gives" (seed: u16) {
  case = Case.of(seed)
  var rng = random.new(1)
  room = Mask.rectangle(room_side, room_side)
  expect case.cloud()
    == plain_cloud(case.weights(), room, edit rng, case.options, (item, size, angle) => {
      draw(case.items[item].value, size, angle)
    })
}
