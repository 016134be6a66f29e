// A job lays out the items that aren't set aside. It places them in order of weight, with the
// pinned ones first, and starts again at a smaller scale if an important one fails.

part set_aside, shrinking, attempt, holding, placing
part lemmas/terms, lemmas/set_aside, lemmas/sorting, lemmas/attempt, lemmas/holding, lemmas/placing

import random
import ./board {
  Board, Placement, Target, are_apart, are_inside, are_spaced, fits_at, has_room, is_free,
}
import ./cloud { Cloud, LeftOut, Options, Reason, Request, full_size, mask_of, times_listed }
import ./home { Home, has_pin, home_at, home_of, may_face, pin_of }
import ./mask { Cell, Mask }
import ./search { Route }
import ./sizing {
  ItemSize, cap_at, capped, is_listed_before, is_ranked, is_within_cap, scale_weights,
  share_of_scale, size_by_formula, with_cap,
}
import ./spiral { Heading }

// What stays the same from one attempt to the next. `kept` and `choices` are for the items that
// haven't been set aside, with the heaviest first. An item's rank is its index in those, and
// `turns` has the ranks in the order that they're placed.
type Job<T> {
  request: read Request<T>,
  route: read Route,
  kept: [Size],
  choices: List<Choices>,
  turns: List<Size>,
}
  claim is_ranked(@kept, @request.weights) and are_turns(@turns, @kept, @request)
  claim @request.silhouette.is_within(@route.bounds) and not @request.silhouette.is_blank()
  claim @choices.size == @kept.size
  claim every rank, choice in @choices {
    choice.suit(
      home_at(@kept[rank], @request.homes),
      @request.silhouette,
      @request.options.rotations,
    )
  }

// Takes the random numbers for each of the items in `kept`.
fn Job.new<T>(request: Request<T>, route: Route, kept: [Size], edit rng: random.Rng) -> Job<T> {
  proved require is_ranked(kept, request.weights)
  proved require request.silhouette.is_within(route.bounds) and not request.silhouette.is_blank()
  claim identical(result.request, request) and result.kept == kept

  (silhouette, rotations) = (request.silhouette, request.options.rotations[..])
  choices =
    kept.map(item => Choices.new(home_of(item, request.homes), silhouette, rotations, edit rng))
  Job { request, route, kept, choices, turns: turns_of(kept, request) }
}

// Returns the ranks of these items with the pinned ones first, and otherwise in order.
fn turns_of<T>(kept: [Size], request: Request<T>) -> List<Size> {
  proved require is_ranked(kept, request.weights)
  claim are_turns(result, kept, request)

  var turns = List.filled_by(kept.size, rank => Size(rank))
  turns.sort_with((a, b) => has_pin(kept[a], request.homes) and not has_pin(kept[b], request.homes))
  turns
}

// The rotations that an item tries, in order, and where it tries them.
type Choices { rotations: List<Int>, target: Target }

fn Choices.new(home: Home?, silhouette: Mask, rotations: [Int], edit rng: random.Rng) -> Choices {
  claim result.suit(home, silhouette, rotations)

  // An item with a home takes its random numbers too, so that the others get the same ones.
  by_chance = Choices.random(rotations, edit rng)
  place = home else return by_chance
  cell = place.cell_in(silhouette)
  Choices {
    rotations: place.rotations_to_try(rotations),
    target: if place.is_pinned { :on(cell) } else { :near(cell) },
  }
}

fn Choices.random(rotations: [Int], edit rng: random.Rng) -> Choices {
  claim every rotation: Int { result.rotations.has(rotation) == rotations.has(rotation) }
  claim result.target is :spiral(_)

  var order: List<Int> = [rotations[rng.below(rotations.size)]]
  for rotation in rotations { order.push_unique(rotation) }
  Choices { rotations: order, target: :spiral(Heading.random(edit rng)) }
}

fn Job.capped(self, rank: Size, size: ItemSize) -> ItemSize {
  capped(size, @kept[rank], @request.caps, @request.options.min_size)
}
