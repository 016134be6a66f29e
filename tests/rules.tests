// Checks the rules in NOTES.md on generated clouds, one cell at a time.
import random
import wordcloud { Cloud, Growth, Important, Item, Mask, Options, arrange }
import /layout/plain { every_fit }
import /layout/samples { cells_of }
import ./shapes { Icon, draw, items_of }

type Outline = rectangle | ellipse | ring | islands | sieve
type Turning = upright | two_ways | four_ways
type Small = Int where 0 <= it <= 3

data Case {
  weighted: List<(Icon, u8)>,
  outline: Outline,
  width: Int,
  height: Int,
  min_size: Small,
  growth: Growth,
  turning: Turning,
  padding: Small,
  important: Important,
  seed: u16,
} where weighted.size <= 14 and 0 <= width <= 80 and 0 <= height <= 20

fn Case.silhouette(self) -> Mask {
  oval = Mask.ellipse(@width, @height)
  Mask.of(@width, @height, (x, y) => match @outline {
    :rectangle => true
    :ellipse => oval.has(x, y)
    :ring => min(x, @width - 1 - x) < 5 or min(y, @height - 1 - y) < 5
    :islands => x % 13 < 9 and y % 9 < 7
    :sieve => (x * x + 7 * y) % 41 != 0
  })
}

fn Case.options(self) -> Options {
  Options {
    min_size: @min_size + 1,
    growth: @growth,
    rotations: match @turning {
      :upright => [0]
      :two_ways => [0, 0, 90]
      :four_ways => [0, 90, 180, -90]
    },
    padding: @padding,
    important: @important,
    shrink_percent: 25,
  }
}

fn Case.items(self) -> List<Item<Icon>> {
  items_of(@weighted.map(((icon, weight)) => (icon, Int(weight))))
}

fn Case.cloud(self) -> Cloud {
  var rng = random.new(@seed)
  arrange(@items(), @silhouette(), edit rng, draw, @options())
}

// The size that README.md gives an item.
fn Case.size_of(self, item: Int, scale: Int) -> Int {
  weight = F64(@weighted[item].1)
  heaviest = F64(@weighted.map(pair => pair.1).max() else 0)
  share = match @growth {
    _ if heaviest == 0.0 => 1.0
    :linear => weight / heaviest
    :square_root => (weight / heaviest).sqrt()
    :logarithmic => weight.log1p() / heaviest.log1p()
  }

  max((share * F64(scale)).round().to_int() else panic("sizes are small"), @min_size + 1)
}

fn Case.has_room(self, free: Mask, item: Int, size: Int) -> Bool {
  @options().rotations
    .any(angle => not every_fit(free, draw(@weighted[item].0, size, angle)).is_empty())
}

// The cells that are within the padding of any of these.
fn Case.padded(self, cells: [(Int, Int)]) -> List<(Int, Int)> {
  square = Mask.rectangle(2 * @padding + 1, 2 * @padding + 1)
  cells.flat_map(((x, y)) => cells_of(square, x - @padding, y - @padding))
}

test "items stay inside the silhouette, and clear of each other" (case: Case) {
  (silhouette, cloud) = (case.silhouette(), case.cloud())
  var taken = Set<(Int, Int)>()
  for placed in cloud.placed {
    expect placed.mask == draw(case.weighted[placed.item].0, placed.size, placed.rotation)
    expect case.options().rotations.has(placed.rotation)

    cells = cells_of(placed.mask, placed.x, placed.y)
    expect cells.all(((x, y)) => silhouette.has(x, y) and not taken.has((x, y)))
    taken.extend(case.padded(cells))
  }
}

test "each item is listed once, and its size follows its weight" (case: Case) {
  cloud = case.cloud()
  listed = cloud.placed.map(placed => placed.item) + cloud.left_out.map(left => left.item)
  expect listed.sorted() == List.filled_by(case.weighted.size, item => Size(item))

  for rank, placed in cloud.placed {
    expect placed.size == case.size_of(placed.item, cloud.scale)
    for later in cloud.placed[rank + 1..] {
      expect case.weighted[later.item].1 <= case.weighted[placed.item].1
      expect later.size <= placed.size
    }
  }
}

test "an item is only left out if it had no room, and shrinking couldn't help" (case: Case) {
  (silhouette, cloud, min_size) = (case.silhouette(), case.cloud(), case.options().min_size)
  order =
    List.filled_by(case.weighted.size, item => item).sorted_by(item => -Int(case.weighted[item].1))
  var taken = Set<(Int, Int)>()
  for rank, item in order {
    if cloud.placed.first_where(placed => placed.item == item) is some(placed) {
      taken.extend(case.padded(cells_of(placed.mask, placed.x, placed.y)))
      continue
    }

    size = case.size_of(item, cloud.scale)
    free =
      Mask.of(case.width, case.height, (x, y) => silhouette.has(x, y) and not taken.has((x, y)))
    expect not case.has_room(free, item, size)

    is_important = match case.important {
      :above_min_size => size > min_size
      :heaviest(count) => rank < count
      :all => true
    }

    if is_important {
      expect cloud.scale == min_size or not case.has_room(silhouette, item, min_size)
    }
  }
}
