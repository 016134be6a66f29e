// A job lays out the items that aren't set aside. It places them in order of weight, with the
// pinned ones first, and starts again at a smaller scale if an important one fails.

part set_aside, shrinking, attempt, holding, placing
part lemmas/terms, lemmas/holding, lemmas/placing, lemmas/sorting

import random
import ./board {
  Board, Placement, Target, are_apart, are_inside, are_spaced, fits_at, has_room, is_free,
}
import ./cloud {
  Cloud, Item, LeftOut, Options, Reason, can_be_drawn, capped_size, fits_alone, fits_nowhere,
  are_homes_followed, is_nearest_its_home, full_size, had_no_room, has_turn_before, is_always_blank,
  is_as_drawn, is_heavier, is_set_aside_as, may_have_size, are_pins_kept, is_on_its_pin, mask_of,
  matters, never_fits, placed_before, set_aside_count, size_by_weight, times_listed,
}
import ./home { Home, has_pin, home_at, home_of, is_pin, may_face, pin_of }
import ./mask { Cell, Mask }
import ./scales { first_scale, scales_of }
import ./search { Route }
import ./sizing {
  ItemSize, cap_at, capped, heaviest_first, is_listed_before, is_ranked, is_ranking, is_within_cap,
  size_by_formula, share_of_scale, scale_weights, with_cap,
}
import ./spiral { Heading }

// What stays the same from one attempt to the next. `order` and `choices` are for the items that
// haven't been set aside, with the heaviest first. An item's rank is its index in those, and
// `turns` has the ranks in the order that they're placed.
type Job<T> {
  items: [Item<T>],
  weights: [F64],
  homes: [Home?],
  caps: [Int?],
  silhouette: read Mask,
  options: read Options,
  route: read Route,
  scales: [ItemSize],
  order: [Size],
  choices: List<Choices>,
  turns: List<Size>,
}
  claim @scales.last() == @options.min_size
  claim every scale in @scales { @options.min_size <= scale <= @scales[0] }
  claim every at in 1..@scales.size { @scales[at] < @scales[at - 1] }
  claim every weight in @weights { weight.is_finite() }
  claim @items.size == @weights.size and is_ranked(@order, @weights)
  claim @silhouette.is_within(@route.bounds)
  claim not @silhouette.is_blank() and @choices.size == @order.size
  claim every rank, choice in @choices {
    choice.suit(home_at(@order[rank], @homes), @silhouette, @options.rotations)
  }

  claim are_turns(@turns, @order, @weights, @homes)

// Returns the ranks of these items with the pinned ones first, and otherwise in order.
fn turns_of(order: [Size], weights: ProofOnly<[F64]>, homes: [Home?]) -> List<Size> {
  proved require is_ranked(order, weights)
  claim are_turns(result, order, weights, homes)

  var turns = List.filled_by(order.size, rank => Size(rank))
  turns.sort_with((a, b) => has_pin(order[a], homes) and not has_pin(order[b], homes))
  turns
}

// The rotations that an item tries, in order, and where it tries them.
type Choices { rotations: List<Int>, target: Target }

fn Choices.new(home: Home?, silhouette: Mask, rotations: [Int], edit rng: random.Rng) -> Choices {
  claim result.suit(home, silhouette, rotations)

  // An item with a home takes its random numbers too, so that the others get the same ones.
  by_chance = Choices.random(rotations, edit rng)
  place = home else return by_chance
  cell = place.cell_in(silhouette)
  Choices {
    rotations: place.rotations_to_try(rotations),
    target: if place.is_pinned { :on(cell) } else { :near(cell) },
  }
}

fn Choices.random(rotations: [Int], edit rng: random.Rng) -> Choices {
  claim every rotation: Int { result.rotations.has(rotation) == rotations.has(rotation) }
  claim result.target is :spiral(_)

  var order: List<Int> = [rotations[rng.below(rotations.size)]]
  for rotation in rotations { order.push_unique(rotation) }
  Choices { rotations: order, target: :spiral(Heading.random(edit rng)) }
}

fn Job.capped(self, rank: Size, size: ItemSize) -> ItemSize {
  capped(size, @order[rank], @caps, @options.min_size)
}
