// Places the items in order of weight.

import random
import ./board { Board, Placement }
import ./mask { Mask }
import ./search { Route }
import ./sizing { Growth, ItemSize, heaviest_first, sizes_of }
import ./spiral { Heading }

pub data Options {
  // No item is drawn smaller than this.
  min_size: ItemSize = 8,
  // The heaviest item's size. By default it's the silhouette's shorter side, or `min_size` if
  // that's more.
  max_size: ItemSize? = none,
  growth: Growth = :square_root,
  // The angles that are passed to the drawing function. Each item tries a random one first, and
  // then the others. Repeat an angle to make it likelier.
  rotations: List<Int> = [0],
  // How many cells to keep clear between two items, across, down or diagonally.
  padding: Size = 0,
} where not rotations.is_empty() and (max_size else min_size) >= min_size

// An item is `blank` if the drawing function gave it no cells, as it might for a space.
pub type Reason = no_room | blank
pub data LeftOut { item: Size, reason: Reason }

// Both lists have the heaviest item first. `scale` is the size that the heaviest item was given.
pub data Cloud { placed: List<Placement>, left_out: List<LeftOut>, scale: ItemSize }

// An item's random choices.
type Choices { rotations: List<Int>, heading: Heading }

fn Choices.random(rotations: [Int], edit rng: random.Rng) -> Choices {
  var order: List<Int> = [rotations[rng.below(rotations.size)]]
  for rotation in rotations { order.push_unique(rotation) }
  Choices { rotations: order, heading: Heading.random(edit rng) }
}

// The weights are finite and not negative. `shape_of` gets an item's index, a size and a rotation.
pub fn lay_out<E>(
  weights: [F64],
  silhouette: Mask,
  edit rng: random.Rng,
  options: Options,
  shape_of: fn(Size, ItemSize, Int) -> Mask fails E,
) -> Cloud fails E {
  order = heaviest_first(weights)
  choices = order.map(_ => Choices.random(options.rotations, edit rng))
  scale = options.max_size else max(min(silhouette.width, silhouette.height), options.min_size)
  route = Route.of(silhouette) else return Cloud {
    placed: [],
    left_out: order.map(item => LeftOut { item, reason: :no_room }),
    scale,
  }

  sizes = sizes_of(order.map(item => weights[item]), options.growth, scale, options.min_size)
  var board = Board.new(silhouette, options.padding), left_out = List<LeftOut>()
  for rank, item in order {
    if place_item(edit board, route, item, sizes[rank], choices[rank], shape_of) is some(reason) {
      left_out.push(LeftOut { item, reason })
    }
  }

  Cloud { placed: board.placed, left_out, scale }
}

// Places an item in the first of its rotations that fits, or returns why it can't.
fn place_item<E>(
  edit board: Board,
  route: Route,
  item: Size,
  size: ItemSize,
  choices: Choices,
  shape_of: fn(Size, ItemSize, Int) -> Mask fails E,
) -> Reason? fails E {
  var reason = Reason.blank
  for rotation in choices.rotations {
    mask = shape_of(item, size, rotation)
    if mask.count() == 0 { continue }
    if board.place(item, size, rotation, mask, route, choices.heading) { return none }
    reason = :no_room
  }

  reason
}
