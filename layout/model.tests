// The plain version of the whole layout, written from README.md and NOTES.md. It works one cell at
// a time, and all that it shares with the real one is the spiral, which spiral.tests covers.
import random
import ./board { Placement }
import ./cloud { Cloud, LeftOut, Options, Reason }
import ./home { Home }
import ./mask { Mask }
import ./plain { every_fit, middle_of, nearest_of_every_fit }
import ./samples { cells_of }
import ./spiral { Heading, Spiral }

// Returns `size`, or the item's cap if that's less, where a cap is never below the minimum size.
pub fn plain_capped(size: Int, item: Size, caps: [Int?], options: Options) -> Int {
  if caps.is_empty() { return size }
  match caps[item] {
    some(cap) if cap < options.min_size => options.min_size
    some(cap) if cap < size => cap
    else => size
  }
}

type Turn { item: Size, rotations: List<Int>, heading: Heading, home: Home? }

// Returns the home that counts for an item, which is inside the silhouette and at an allowed
// rotation.
pub fn plain_home(item: Size, homes: [Home?], silhouette: Mask, options: Options) -> Home? {
  if homes.is_empty() { return none }
  var home = try homes[item]
  if home.x >= silhouette.width { home.x = silhouette.width - 1 }
  if home.y >= silhouette.height { home.y = silhouette.height - 1 }
  if home.x < 0 { home.x = 0 }
  if home.y < 0 { home.y = 0 }
  if not options.rotations.has(home.rotation) {
    alike = options.rotations.filter(rotation => (i128(rotation) - home.rotation) % 360 == 0)
    home.rotation = alike.first() else options.rotations[0]
  }

  home
}

pub fn plain_cloud(
  weights: [F64],
  silhouette: Mask,
  edit rng: random.Rng,
  options: Options,
  shape_of: fn(Int, Int, Int) -> Mask,
  homes: [Home?] = [],
  caps: [Int?] = [],
) -> Cloud {
  (set_aside, kept) = plain_order(weights, silhouette, options, shape_of, homes, caps)
  turns = kept.map(item => {
    home = plain_home(item, homes, silhouette, options)
    by_chance = options.rotations[rng.below(options.rotations.size)]
    first = home?.rotation else by_chance
    others = options.rotations.filter(rotation => rotation != first and not is_pin(home))
    Turn { item, rotations: [first] + others, heading: Heading.random(edit rng), home }
  })

  pins_first = turns.filter(turn => is_pin(turn.home)) + turns.filter(turn => not is_pin(turn.home))
  order = set_aside + kept

  var scale = largest_scale(silhouette, options)
  loop {
    left_out = set_aside.map(item => {
      rotations = rotations_for(plain_home(item, homes, silhouette, options), options)
      size = plain_capped(scale, item, caps, options)
      is_blank = not cells_of(silhouette).is_empty()
        and rotations.all(rotation => cells_of(shape_of(item, size, rotation)).is_empty())
      LeftOut { item, reason: if is_blank { :blank } else { :no_room } }
    })

    var cloud = Cloud { placed: [], left_out, scale }, free = copy silhouette, is_good = true
    for turn in pins_first {
      rank = rank_in(kept, turn.item)
      var size = plain_size(weights, kept, turn.item, scale, options, caps)
      for placed in cloud.placed {
        if weights[placed.item] > weights[turn.item] { size = min(size, placed.size) }
      }

      for later in turns {
        if is_pin(turn.home)
            and not is_pin(later.home)
            and weights[later.item] > weights[turn.item] {
          own = plain_size(weights, kept, later.item, scale, options, caps)
          if own < size and take_turn(later, own, silhouette, silhouette, shape_of) is :placed(_) {
            size = own
          }
        }
      }

      match take_turn(turn, size, silhouette, free, shape_of) {
        :placed(placement) => {
          free = without(free, placement, options.padding)
          cloud.placed.push(placement)
        }
        :left_out(reason) => {
          cloud.left_out.push(LeftOut { item: turn.item, reason })
          if reason is :no_room and is_important(rank, size, options) {
            var smaller = scale
            while is_good and smaller > options.min_size {
              smaller = next_scale(smaller, options)
              smaller_size = plain_size(weights, kept, turn.item, smaller, options, caps)
              alone = take_turn(turn, smaller_size, silhouette, silhouette, shape_of)
              if alone is :placed(_) { is_good = false }
            }
          }
        }
      }
    }

    cloud.placed.sort_by(placed => rank_in(order, placed.item))
    cloud.left_out.sort_by(left => rank_in(order, left.item))
    if is_good { return cloud }
    scale = next_scale(scale, options)
  }
}

fn rank_in(order: [Size], item: Size) -> Int { order.find(item) else panic("it's listed") }

pub fn is_pin(home: Home?) -> Bool { home?.is_pinned else false }

fn rotations_for(home: Home?, options: Options) -> List<Int> {
  if home is some(pin) and pin.is_pinned { [pin.rotation] } else { options.rotations }
}

// Lists the fits that count for an item with this home.
fn fits_for(home: Home?, free: Mask, shape: Mask) -> List<(Int, Int)> {
  (middle_x, middle_y) = middle_of(cells_of(shape)) else return []
  every_fit(free, shape).filter(((left, top)) => match home {
    some(pin) if pin.is_pinned => left + middle_x == pin.x and top + middle_y == pin.y
    else => true
  })
}

// Returns the items that are set aside, and then the others. Both have the heaviest first.
pub fn plain_order(
  weights: [F64],
  silhouette: Mask,
  options: Options,
  shape_of: fn(Int, Int, Int) -> Mask,
  homes: [Home?] = [],
  caps: [Int?] = [],
) -> (List<Size>, List<Size>) {
  var scales: List<Int> = [largest_scale(silhouette, options)]
  while scales[0] > options.min_size { scales.insert(0, next_scale(scales[0], options)) }

  order = List.filled_by(weights.size, item => Size(item)).sorted_by(item => -weights[item])
  first = order.find_where(item => scales.any(scale => {
    home = plain_home(item, homes, silhouette, options)
    size = plain_capped(scale, item, caps, options)
    rotations_for(home, options)
      .any(rotation => not fits_for(home, silhouette, shape_of(item, size, rotation)).is_empty())
  })) else order.size

  (order[..first], order[first..])
}

fn largest_scale(silhouette: Mask, options: Options) -> Int {
  options.max_size else max(min(silhouette.width, silhouette.height), options.min_size)
}

pub fn next_scale(scale: Int, options: Options) -> Int {
  max(scale * (100 - options.shrink_percent) / 100, options.min_size)
}

// The size that README.md gives an item that nothing holds down. `kept` has those that aren't set
// aside, and any other is judged at the scale itself, or its cap.
pub fn plain_size(
  weights: [F64],
  kept: [Size],
  item: Size,
  scale: Int,
  options: Options,
  caps: [Int?] = [],
) -> Int {
  if not kept.has(item) { return plain_capped(scale, item, caps, options) }
  (weight, heaviest) = (weights[item], weights[kept[0]])
  share = match options.growth {
    _ if heaviest == 0.0 => 1.0
    :linear => weight / heaviest
    :square_root => (weight / heaviest).sqrt()
    :logarithmic => weight.log1p() / heaviest.log1p()
  }

  size = (share * F64(scale)).round().to_int() else panic("sizes are small")
  plain_capped(max(size, options.min_size), item, caps, options)
}

fn is_important(rank: Int, size: Int, options: Options) -> Bool {
  match options.important {
    :above_min_size => size > options.min_size
    :heaviest(count) => rank < count
    :all => true
  }
}

type Outcome = placed(Placement) | left_out(Reason)

fn take_turn(
  turn: Turn,
  size: Int,
  silhouette: Mask,
  free: Mask,
  shape_of: fn(Int, Int, Int) -> Mask,
) -> Outcome {
  spiral = Spiral.new(silhouette, silhouette.bounds() else panic("the silhouette has cells"))
  var reason = Reason.blank
  for rotation in turn.rotations {
    mask = shape_of(turn.item, size, rotation)
    ink = mask.bounds() else continue
    reason = :no_room
    first = match turn.home {
      some(home) if home.is_pinned => fits_for(home, free, mask).first()
      some(home) => nearest_of_every_fit(free, mask, home.x, home.y)
      none => every_fit(free, mask).min_by(((x, y)) => {
        spiral.stop_at(x + ink.x + ink.width / 2, y + ink.y + ink.height / 2, turn.heading)
      })
    }

    if first is some((x, y)) {
      return :placed(Placement { item: turn.item, x, y, size, rotation, mask })
    }
  }

  :left_out(reason)
}

// The free cells that are further than `padding` from all of a placement's.
fn without(free: Mask, placement: Placement, padding: Int) -> Mask {
  var taken = Mask.empty(free.width, free.height)
  for (x, y) in cells_of(placement.mask, placement.x, placement.y) {
    for row in max(y - padding, 0)..min(y + padding + 1, free.height) {
      for column in max(x - padding, 0)..min(x + padding + 1, free.width) { taken.set(column, row) }
    }
  }

  Mask.of(free.width, free.height, (x, y) => free.has(x, y) and not taken.has(x, y))
}
