// Places the items in order of weight, with the pinned ones first, and starts again at a smaller
// scale if an important one fails. The items before the first one that can be drawn are set aside,
// and take no part in that.

part holding, terms, lemmas/cloud, lemmas/holding, lemmas/sorting

import random
import ./board {
  Board, Placement, Target, are_apart, are_inside, are_spaced, fits_at, has_room, is_free,
}
import ./home { Home, has_pin, home_at, home_of, is_pin, may_turn, pin_of }
import ./mask { Cell, Mask }
import ./search { Route }
import ./sizing {
  Growth, ItemSize, cap_at, capped, goes_before, heaviest_first, is_listed_before, is_ranked,
  is_ranking, is_within_cap, size_by_formula, size_of, sizes_of, with_cap,
}
import ./spiral { Heading }

// `value` is whatever your drawing function needs, such as a word or the name of an icon.
pub data Item<T> { value: T, weight: F64 }

// The items that the scale shrinks to make room for. With `above_min_size`, only items that are
// already as small as they can be go without room. `heaviest` counts from the first item that can
// be drawn, and `heaviest(0)` never shrinks.
pub type Important = above_min_size | heaviest(Size) | all

pub type ShrinkPercent = Int where 1 <= it <= 99

pub data Options {
  // No item is drawn smaller than this.
  min_size: ItemSize = 8,
  // The scale before any shrinking. By default it's the silhouette's shorter side, or `min_size` if
  // that's more.
  max_size: ItemSize? = none,
  growth: Growth = :square_root,
  // The angles, in degrees, that are passed to the drawing function. Each item tries its home's or
  // a random one first, and then the others. Repeat an angle to make it likelier.
  rotations: List<Int> = [0],
  // How many cells to keep clear between two items, across, down or diagonally.
  padding: Size = 0,
  important: Important = :above_min_size,
  // How much each new attempt takes off the scale. Smaller steps fill the silhouette more fully,
  // and take longer.
  shrink_percent: ShrinkPercent = 5,
} where not rotations.is_empty() and (max_size else min_size) >= min_size

// An item is `blank` if the drawing function gave it no cells, as it might for a space.
pub type Reason = no_room | blank
pub data LeftOut { item: Size, reason: Reason }

// Both lists have the heaviest item first. `scale` is the size that was given to the heaviest item
// that can be drawn, before any cap, or the first scale if none can.
pub data Cloud { placed: List<Placement>, left_out: List<LeftOut>, scale: ItemSize }

// The angles that an item tries, in order, and where it tries them.
type Choices { rotations: List<Int>, target: Target }

fn Choices.new(home: Home?, silhouette: Mask, rotations: [Int], edit rng: random.Rng) -> Choices {
  claim result.suit(home, silhouette, rotations)

  // An item with a home takes its random numbers too, so that the others get the same ones.
  by_chance = Choices.random(rotations, edit rng)
  place = home else return by_chance
  cell = place.cell_in(silhouette)
  Choices {
    rotations: place.rotations_among(rotations),
    target: if place.is_pinned { :on(cell) } else { :near(cell) },
  }
}

fn Choices.random(rotations: [Int], edit rng: random.Rng) -> Choices {
  claim every rotation: Int { result.rotations.has(rotation) == rotations.has(rotation) }
  claim result.target is :spiral(_)

  var order: List<Int> = [rotations[rng.below(rotations.size)]]
  for rotation in rotations { order.push_unique(rotation) }
  Choices { rotations: order, target: :spiral(Heading.random(edit rng)) }
}

// What stays the same from one attempt to the next. `order` and `choices` are for the items that
// haven't been set aside, with the heaviest first. An item's rank is its index in those, and
// `turns` has the ranks in the order that they're placed.
type Job<T> {
  items: [Item<T>],
  weights: [F64],
  homes: [Home?],
  caps: [Int?],
  silhouette: read Mask,
  options: read Options,
  route: read Route,
  scales: [ItemSize],
  order: [Size],
  choices: List<Choices>,
  turns: List<Size>,
}
  claim @scales.last() == @options.min_size
  claim every scale in @scales { @options.min_size <= scale <= @scales[0] }
  claim every at in 1..@scales.size { @scales[at] < @scales[at - 1] }
  claim every weight in @weights { weight.is_finite() }
  claim @items.size == @weights.size and is_ranked(@order, @weights)
  claim @silhouette.is_within(@route.bounds)
  claim not @silhouette.is_blank() and @choices.size == @order.size
  claim every rank, choice in @choices {
    choice.suit(home_at(@order[rank], @homes), @silhouette, @options.rotations)
  }

  claim are_turns(@turns, @order, @weights, @homes)

// `weights` has the weight of each item, which is finite and not negative.
pub fn lay_out<T, E>(
  items: [Item<T>],
  weights: [F64],
  homes: [Home?],
  caps: [Int?],
  silhouette: Mask,
  edit rng: random.Rng,
  options: Options,
  shape_of: fn(T, ItemSize, Int) -> Mask fails E,
) -> Cloud fails E {
  require items.size == weights.size, every weight in weights { weight.is_finite() }
  claim if succeeds {
    result.lists_each_once(weights.size) and result.sizes_follow(weights)
  }

  claim if succeeds {
    are_apart(result.placed) and are_inside(result.placed, silhouette)
  }

  claim if succeeds { are_spaced(result.placed, options.padding) }
  claim if succeeds {
    every placed in result.placed { is_as_drawn(placed, items, options.rotations, shape_of) }
  }

  claim if succeeds { result.keeps_caps(caps, options.min_size) }
  claim if succeeds { result.is_in_order(weights) }
  claim if succeeds {
    any count in 0..=weights.size {
      result.leaves_out_first(heaviest_first(weights)[..count])
        and result.has_sizes(heaviest_first(weights)[count..], weights, homes, caps, options)
    }
  }

  // The items that are set aside are just those before the first that can be drawn.
  claim if succeeds {
    order = heaviest_first(weights)
    count = set_aside_count(items, weights, homes, caps, silhouette, options, shape_of)
    result.leaves_out_first(order[..count])
      and result.has_sizes(order[count..], weights, homes, caps, options)
      and (every left in result.left_out[..count] {
        value = items[left.item].value
        is_set_aside_as(
          left.reason,
          value,
          home_at(left.item, homes),
          cap_at(left.item, caps),
          result.scale,
          silhouette,
          options,
          shape_of,
        )
      })
      and (count < order.size or result.scale == first_scale(silhouette, options))
  }

  claim if succeeds {
    kept = heaviest_first(weights)[
      set_aside_count(items, weights, homes, caps, silhouette, options, shape_of)..
    ]
    result.had_no_room_for(kept, items, weights, homes, caps, silhouette, options, shape_of)
  }

  claim if succeeds {
    kept = heaviest_first(weights)[
      set_aside_count(items, weights, homes, caps, silhouette, options, shape_of)..
    ]
    all_scales = scales_of(silhouette, options)
    result.shrank_enough(
      kept, items, weights, homes, caps, all_scales, silhouette, options, shape_of,
    )
  }

  claim if succeeds {
    keep_pins(result.placed, homes, silhouette, options.rotations)
  }

  claim if succeeds {
    follow_homes(result.placed, items, weights, homes, silhouette, options, shape_of)
  }

  claim if succeeds {
    options.min_size <= result.scale <= first_scale(silhouette, options)
  }

  order = heaviest_first(weights)
  scales = scales_of(silhouette, options)
  route = Route.of(silhouette) else {
    prove every mask: Mask {
      every pin: Cell? { not has_room(mask, pin, silhouette, [], 0) }
    }

    prove every item in order {
      not can_be_drawn(
        items[item].value,
        home_at(item, homes),
        cap_at(item, caps),
        scales,
        silhouette,
        options,
        shape_of,
      )
    }

    left_out = order.map(item => LeftOut { item, reason: :no_room })
    return Cloud { placed: [], left_out, scale: scales[0] }
  }

  // The heaviest item can nearly always be drawn, and the first attempt shows that at no cost. So
  // nothing is set aside until a job has given up, and then its random numbers are taken back.
  unspent = copy rng
  var first = 0
  loop {
    invariant 0 <= first <= order.size
    invariant every item in order[..first] {
      not can_be_drawn(
        items[item].value,
        home_at(item, homes),
        cap_at(item, caps),
        scales,
        silhouette,
        options,
        shape_of,
      )
    }

    decreases order.size - first

    kept = order[first..]
    choices = kept.map(item => {
      Choices.new(home_of(item, homes), silhouette, options.rotations, edit rng)
    })

    turns = turns_of(kept, proof_only(weights), homes)
    job = Job {
      items,
      weights,
      homes,
      caps,
      silhouette,
      options,
      route,
      scales,
      order: kept,
      choices,
      turns,
    }

    if job.run(shape_of) is some(cloud) {
      set_aside = leave_out(order[..first], items, homes, caps, cloud.scale, options, shape_of)
      spec (rest, front) = (cloud, set_aside)
      whole = Cloud { ..cloud, left_out: set_aside + cloud.left_out }
      proof listed_in_front(rest, front, whole, order, weights)
      prove first == set_aside_count(items, weights, homes, caps, silhouette, options, shape_of)
      prove whole.shrank_enough(
        order[first..],
        items,
        weights,
        homes,
        caps,
        scales,
        silhouette,
        options,
        shape_of,
      )
      prove every left in front { not kept.has(left.item) }
      prove whole.leaves_out_first(order[..first])
        and whole.has_sizes(order[first..], weights, homes, caps, options)
      proof sizes_keep_caps(whole, order[first..], weights, homes, caps, options)
      return whole
    }

    first += job.next_drawable(shape_of)
    rng = unspent
  }
}

// Returns the ranks of these items with the pinned ones first, and otherwise in order.
fn turns_of(order: [Size], weights: ProofOnly<[F64]>, homes: [Home?]) -> List<Size> {
  proved require is_ranked(order, weights)
  claim are_turns(result, order, weights, homes)

  var turns = List.filled_by(order.size, rank => Size(rank))
  turns.sort_with((a, b) => has_pin(order[a], homes) and not has_pin(order[b], homes))
  turns
}

// Lists items that are set aside, each with the reason that its shape gives at `scale`, or at its
// cap.
fn leave_out<T, E>(
  order: [Size],
  items: [Item<T>],
  homes: [Home?],
  caps: [Int?],
  scale: ItemSize,
  options: Options,
  shape_of: fn(T, ItemSize, Int) -> Mask fails E,
) -> List<LeftOut> fails E {
  proved require every item in order { item < items.size }
  claim if succeeds {
    result.size == order.size and every at, left in result { left.item == order[at] }
  }

  claim if succeeds {
    every left in result {
      left.item < items.size
        and (left.reason is :blank) == is_always_blank(
          items[left.item].value,
          home_at(left.item, homes),
          with_cap(scale, cap_at(left.item, caps), options.min_size),
          options.rotations,
          shape_of,
        )
    }
  }

  var left_out = List<LeftOut>()
  for item in order {
    (size, rotations) = (capped(scale, item, caps, options.min_size), options.rotations[..])
    angles = home_of(item, homes).map(home => home.rotations_among(rotations)) else copy rotations
    prove is_always_blank(items[item].value, none, size, angles, shape_of)
      == is_always_blank(items[item].value, home_at(item, homes), size, rotations, shape_of)

    // Only `is_blank` and `place_item` call the drawing function, and neither does so above a cap.
    prove is_within_cap(size, cap_at(item, caps), options.min_size)
    reason = if is_blank(items[item].value, size, angles, shape_of) {
      Reason.blank
    } else {
      :no_room
    }

    left_out.push(LeftOut { item, reason })
  }

  left_out
}

fn is_blank<T, E>(
  value: T,
  size: ItemSize,
  rotations: [Int],
  shape_of: fn(T, ItemSize, Int) -> Mask fails E,
) -> Bool fails E {
  claim if succeeds {
    result == is_always_blank(value, none, size, rotations, shape_of)
  }

  for rotation in rotations {
    if shape_of(value, size, rotation).count() != 0 { return false }
  }

  true
}

// Returns the scales to try, from the first down to the minimum size.
pub fn scales_of(silhouette: Mask, options: Options) -> List<ItemSize> {
  claim result.first() == first_scale(silhouette, options) and result.last() == options.min_size
  claim every scale in result {
    options.min_size <= scale <= first_scale(silhouette, options)
  }

  claim every at in 1..result.size {
    result[at] < result[at - 1]
      and result[at] == max(result[at - 1] * (100 - options.shrink_percent) / 100, options.min_size)
  }

  var scale = options.max_size else max(min(silhouette.width, silhouette.height), options.min_size)
  var scales: List<ItemSize> = [scale]
  while scale > options.min_size {
    decreases scale

    scale = shrunk(scale, options)
    scales.push(scale)
  }

  scales
}

fn shrunk(scale: ItemSize, options: Options) -> ItemSize {
  claim if scale > options.min_size { options.min_size <= result < scale }
  claim result == max(scale * (100 - options.shrink_percent) / 100, options.min_size)

  step = scale.mul_div(options.shrink_percent, 100, :ceiling) else panic("a part of the scale fits")
  max(scale - step, options.min_size)
}

// Shrinks the scale until an attempt succeeds. Returns none if the first item can't be drawn.
fn Job.run<T, E>(self, shape_of: fn(T, ItemSize, Int) -> Mask fails E) -> Cloud? fails E {
  claim if succeeds {
    (result is none) == (not @order.is_empty() and not @can_draw(0, shape_of))
  }

  claim if succeeds and result is some(cloud) {
    cloud.lists_just(@order, @weights.size) and cloud.sizes_follow(@weights)
  }

  claim if succeeds and result is some(cloud) {
    are_apart(cloud.placed)
      and are_inside(cloud.placed, @silhouette)
      and are_spaced(cloud.placed, @options.padding)
  }

  claim if succeeds and result is some(cloud) {
    every placed in cloud.placed { is_as_drawn(placed, @items, @options.rotations, shape_of) }
  }

  claim if succeeds and result is some(cloud) {
    cloud.is_in_order(@weights) and cloud.has_sizes(@order, @weights, @homes, @caps, @options)
  }

  claim if succeeds and result is some(cloud) {
    every left in cloud.left_out { @order.has(left.item) }
  }

  claim if succeeds and result is some(cloud) {
    cloud.had_no_room_for(@order, @items, @weights, @homes, @caps, @silhouette, @options, shape_of)
  }

  claim if succeeds and result is some(cloud) {
    cloud.shrank_enough(
      @order, @items, @weights, @homes, @caps, @scales, @silhouette, @options, shape_of,
    )
  }

  claim if succeeds and result is some(cloud) {
    keep_pins(cloud.placed, @homes, @silhouette, @options.rotations)
  }

  claim if succeeds and result is some(cloud) {
    follow_homes(cloud.placed, @items, @weights, @homes, @silhouette, @options, shape_of)
  }

  claim if succeeds and result is some(cloud) { @options.min_size <= cloud.scale <= @scales[0] }
  claim if succeeds and @order.is_empty() { result is some(cloud) and cloud.scale == @scales[0] }

  // An attempt only shows whether the first item can be drawn if no pin has its turn earlier.
  if not @order.is_empty() and @turns[0] != 0 and not @is_drawable(0, shape_of) { return none }

  var hopeless = Set<Size>(), setback: Setback? = none
  for at, scale in @scales {
    invariant at < @scales.size and @are_hopeless(hopeless, @scales[at], shape_of)
    invariant if at > 0 or (not @order.is_empty() and @turns[0] != 0) { @can_draw(0, shape_of) }
    invariant if setback is some(last) { at > 0 and last.least_scale >= @options.min_size }

    by_weight = @sizes_by_weight(scale)
    if setback is some(last) and @would_repeat(last, scale, by_weight) { continue }

    match @attempt(scale, by_weight, edit hopeless, shape_of) {
      :done(cloud) => {
        spec by_turn = cloud
        sorted = cloud.sorted(@weights)
        proof same_listing(by_turn, sorted, @order, @weights)
        proof same_sizes(by_turn, sorted, self)
        proof same_gaps(by_turn, sorted, @silhouette, @options.padding)
        proof same_turns(by_turn, sorted.placed, sorted.left_out, self, shape_of)
        return sorted
      }
      :first_cannot_be_drawn => return none
      :must_shrink(latest) => setback = latest
    }
  }

  panic("the smallest scale never has to shrink")
}

// How an attempt came to shrink. `sizes` has the size at each turn that it took, and the last of
// those found no room. `least_scale` is the least at which that item fits by itself.
type Setback { sizes: List<ItemSize>, least_scale: ItemSize }

// Whether an attempt at a smaller scale would take the same turns, and have to shrink again.
//
// After the same earlier turns, an item's cap and those that hold it down are the same. So its size
// only changes once its weight gives it less. At `least_scale` and below, the item that found no
// room isn't worth shrinking for, so the attempt would go on without it.
fn Job.would_repeat(self, setback: Setback, scale: ItemSize, by_weight: [ItemSize]) -> Bool {
  claim if result { scale > setback.least_scale }

  if scale <= setback.least_scale { return false }
  for turn, size in setback.sizes {
    if by_weight[@turns[turn]] < size { return false }
  }

  true
}

// Puts both lists in order of weight, from the order of their turns.
fn Cloud.sorted(take self, weights: [F64]) -> Cloud {
  proved require @has_no_repeats() and every weight in weights { weight.is_finite() }
  proved require every placed in @placed { placed.item < weights.size }
  proved require every left in @left_out { left.item < weights.size }
  claim result.reorders(old self) and result.is_in_order(weights) and result.has_no_repeats()

  var cloud = self
  cloud.placed.sort_with((a, b) => is_listed_before(a.item, b.item, weights))
  cloud.left_out.sort_with((a, b) => is_listed_before(a.item, b.item, weights))
  cloud
}

// Returns the rank of the first item after the heaviest that can be drawn, or else the number of
// items.
fn Job.next_drawable<T, E>(self, shape_of: fn(T, ItemSize, Int) -> Mask fails E) -> Size fails E {
  proved require not @order.is_empty()
  claim if succeeds { 1 <= result <= @order.size }
  claim if succeeds {
    every rank in 1..result { not @can_draw(rank, shape_of) }
  }

  for rank in 1..@order.size {
    if @is_drawable(rank, shape_of) { return rank }
  }

  @order.size
}

// The item is judged as if it were the heaviest, so that its size is the scale or its cap.
fn Job.is_drawable<T, E>(self, rank: Size, shape_of: fn(T, ItemSize, Int) -> Mask fails E) -> Bool
    fails E {
  proved require rank < @order.size
  claim if succeeds { result == @can_draw(rank, shape_of) }

  @least_scale_for(rank, @weights[@order[rank]], @scales[0], shape_of) is not none
}

type Attempt = done(Cloud) | must_shrink(Setback) | first_cannot_be_drawn

// Lays out all the items at one scale, and stops as soon as it's clear that this can't be the
// cloud. Its lists are in the order of the turns. `hopeless` has the ranks of the items that are
// known not to be worth shrinking for, since finding that out means drawing one at every smaller
// scale.
fn Job.attempt<T, E>(
  self,
  scale: ItemSize,
  take by_weight: List<ItemSize>,
  edit hopeless: Set<Size>,
  shape_of: fn(T, ItemSize, Int) -> Mask fails E,
) -> Attempt fails E {
  proved require scale >= @options.min_size and @are_by_weight(by_weight, scale)
  claim if succeeds and result is :done(cloud) {
    cloud.lists_just(@order, @weights.size) and cloud.sizes_follow(@weights)
  }

  // The smallest scale never has to shrink, so the shrinking comes to an end.
  claim if succeeds and result is :must_shrink(setback) {
    scale > setback.least_scale >= @options.min_size
  }

  claim if succeeds and @order.is_empty() { result is :done(_) }

  // The first attempt finds out whether the first item can be drawn, if that has the first turn.
  claim if succeeds and result is :first_cannot_be_drawn {
    scale == @scales[0] and @turns.first() == 0
  }

  claim if succeeds and scale == @scales[0] and @turns.first() == 0 {
    (result is :first_cannot_be_drawn) == not @can_draw(0, shape_of)
  }

  claim if succeeds and result is :done(cloud) {
    every left in cloud.left_out { @order.has(left.item) }
  }

  claim if succeeds and result is :done(cloud) {
    are_apart(cloud.placed) and are_inside(cloud.placed, @silhouette)
  }

  claim if succeeds and result is :done(cloud) { are_spaced(cloud.placed, @options.padding) }
  claim if succeeds and result is :done(cloud) {
    every placed in cloud.placed { is_as_drawn(placed, @items, @options.rotations, shape_of) }
  }

  claim if succeeds and result is :done(cloud) {
    cloud.scale == scale
      and cloud.has_no_repeats()
      and cloud.has_sizes(@order, @weights, @homes, @caps, @options)
  }

  claim if succeeds and result is :done(cloud) {
    keep_pins(cloud.placed, @homes, @silhouette, @options.rotations)
  }

  claim if succeeds and result is :done(cloud) {
    follow_homes(cloud.placed, @items, @weights, @homes, @silhouette, @options, shape_of)
  }

  claim if succeeds and result is :done(cloud) {
    cloud.had_no_room_for(@order, @items, @weights, @homes, @caps, @silhouette, @options, shape_of)
  }

  claim if succeeds and @are_hopeless(old hopeless, scale, shape_of) {
    @are_hopeless(hopeless, scale, shape_of)
  }

  claim if succeeds and result is :done(cloud) and scale > @options.min_size {
    every left in cloud.left_out {
      every rank, item in @order {
        if item == left.item
            and left.reason is :no_room
            and matters(rank, @order, @weights, @homes, @caps, cloud.placed, scale, @options) {
          hopeless.has(rank)
        }
      }
    }
  }

  var sizes = @sizes_at(scale, by_weight, shape_of)
  spec start = sizes
  var board = Board.new(@silhouette, @options.padding), left_out = List<LeftOut>()
  for turn, rank in @turns {
    invariant board.placed.size + left_out.size == turn
    invariant sizes.planned == start.planned and identical(sizes.misfits, start.misfits)
    invariant sizes.limits.size == @order.size and @are_limits(sizes.limits, board.placed, scale)
    invariant every other in 0..@weights.size {
      times_listed(other, board.placed, left_out)
        == @turns[..turn].count(done => @order.get(done) == other)
    }

    invariant every placed in board.placed {
      any earlier in @turns[..turn] {
        placed.item == @order[earlier] and placed.size == sizes.of(earlier)
      }
    }

    invariant every placed in board.placed {
      is_as_drawn(placed, @items, @options.rotations, shape_of)
    }

    invariant every left in left_out {
      any earlier in @turns[..turn] { left.item == @order[earlier] }
    }

    invariant every j in 0..board.placed.size {
      every i in 0..j { board.placed[i].item != board.placed[j].item }
    }

    invariant every j in 0..left_out.size {
      every i in 0..j { left_out[i].item != left_out[j].item }
    }

    invariant every left in left_out {
      every earlier, other in @order {
        if other == left.item {
          had_no_room(
            left.reason,
            @items[other].value,
            home_at(other, @homes),
            sizes.of(earlier),
            placed_before(other, board.placed, @weights, @homes),
            @silhouette,
            @options,
            shape_of,
          )
        }
      }
    }

    invariant every left in left_out {
      every earlier, other in @order {
        if other == left.item
            and left.reason is :no_room
            and scale > @options.min_size
            and is_important(earlier, sizes.of(earlier), @options) {
          hopeless.has(earlier)
        }
      }
    }

    invariant keep_pins(board.placed, @homes, @silhouette, @options.rotations)
    invariant follow_homes(board.placed, @items, @weights, @homes, @silhouette, @options, shape_of)

    invariant if @are_hopeless(old hopeless, scale, shape_of) {
      @are_hopeless(hopeless, scale, shape_of)
    }

    invariant if turn > 0 and @turns[0] == 0 and scale == @scales[0] { @can_draw(0, shape_of) }

    (item, size) = (@order[rank], sizes.of(rank))

    // All that's on the board had an earlier turn, so the board is what this item has to fit among.
    prove every placed in board.placed { has_turn_before(placed.item, item, @weights, @homes) }
    prove every left in left_out { has_turn_before(left.item, item, @weights, @homes) }
    prove placed_before(item, board.placed, @weights, @homes) == board.placed
    prove every other in 0..@order.size {
      if @order[other] == item { other == rank }
    }

    spec before = board.placed
    proof first_or_smaller(self, shape_of)
    proof right_size(self, sizes, rank, board.placed, scale)
    proof still_no_room(self, sizes, rank, board.placed, shape_of)
    reason = sizes.misfit(rank) else @place_item(edit board, rank, size, shape_of) else {
      // This item came after the others, so it wasn't in their way.
      prove every left in left_out {
        placed_before(left.item, board.placed, @weights, @homes)
          == placed_before(left.item, before, @weights, @homes)
      }

      proof one_more_turn(before, board.placed, self, shape_of)

      spec earlier_sizes = sizes
      @hold_down(edit sizes, rank)
      proof one_more_size(self, earlier_sizes, sizes, turn, before, board.placed, scale)
      continue
    }

    wants_room =
      reason is :no_room and is_important(rank, size, @options) and scale > @options.min_size

    // Important or not, the first item has to fit at some scale, since it sets the others' sizes.
    is_first_try = turn == 0 and rank == 0 and scale == @scales[0]
    if is_first_try or (wants_room and not hopeless.has(rank)) {
      match @least_scale_for(rank, @weights[@order[0]], scale - 1, shape_of) {
        none if is_first_try => return :first_cannot_be_drawn
        none => hopeless.add(rank)
        some(least_scale) => if wants_room {
          tried = @turns[..turn + 1].map(done => sizes.of(done))
          return :must_shrink(Setback { sizes: tried, least_scale })
        }
      }
    }

    left_out.push(LeftOut { item, reason })
  }

  prove every rank in 0..@order.size { @is_size(sizes.of(rank), rank, board.placed, scale) } by {
    right_size(self, sizes, rank, board.placed, scale)
  }

  prove every rank in 0..@order.size {
    if matters(rank, @order, @weights, @homes, @caps, board.placed, scale, @options) {
      is_important(rank, sizes.of(rank), @options)
    }
  } by {
    right_size(self, sizes, rank, board.placed, scale)
  }

  :done(Cloud { placed: board.placed, left_out, scale })
}

fn Job.capped(self, rank: Size, size: ItemSize) -> ItemSize {
  capped(size, @order[rank], @caps, @options.min_size)
}

fn is_important(rank: Size, size: ItemSize, options: Options) -> Bool {
  match options.important {
    :above_min_size => size > options.min_size
    :heaviest(count) => rank < count
    :all => true
  }
}

// Returns the least scale up to `largest` that has room for an item with the silhouette to itself,
// when sizes are measured from the weight `heaviest`. If there's none, shrinking for the item would
// only flatten the rest of the cloud, as one long sentence among survey answers would.
//
// No one size can answer that, since a hollow shape may clear an obstacle that a smaller one hits,
// and a thin one may vanish. The smallest comes first, as it's quick to draw and nearly always
// fits.
fn Job.least_scale_for<T, E>(
  self,
  rank: Size,
  heaviest: F64,
  largest: Int,
  shape_of: fn(T, ItemSize, Int) -> Mask fails E,
) -> ItemSize? fails E {
  proved require rank < @order.size
  claim if succeeds {
    (result is none) == @never_fits(rank, heaviest, largest + 1, shape_of)
  }

  claim if succeeds and result is some(scale) { @options.min_size <= scale <= largest }
  claim if succeeds and result is not none and identical(heaviest, @weights[@order[rank]]) {
    @can_draw(rank, shape_of)
  }

  weight = @weights[@order[rank]]
  var alone = Board.new(@silhouette, 0), last_size: ItemSize? = none
  for at, smaller in reverse @scales {
    invariant alone.placed.is_empty() and alone.silhouette == @silhouette and alone.padding == 0
    invariant if last_size is some(size) { @fits_nowhere(rank, size, [], 0, shape_of) }

    invariant every done in @scales[at..] {
      share = size_by_formula(weight, heaviest, @options.growth, done, @options.min_size, done)
      size = with_cap(share, @cap(rank), @options.min_size)
      done > largest or @fits_nowhere(rank, size, [], 0, shape_of)
    }

    by_weight = size_of(weight, heaviest, @options.growth, smaller, @options.min_size, smaller)
    size = @capped(rank, by_weight)
    if smaller > largest or size == last_size { continue }

    reason = @place_item(edit alone, rank, size, shape_of)
    prove if reason is none { @fits_alone(rank, size, shape_of) }
    if reason is none { return smaller }
    last_size = size
  }

  none
}

// Places an item in the first of its rotations that fits, or returns why it can't.
fn Job.place_item<T, E>(
  self,
  edit board: Board,
  rank: Size,
  size: ItemSize,
  shape_of: fn(T, ItemSize, Int) -> Mask fails E,
) -> Reason? fails E {
  proved require rank < @order.size and board.silhouette == @silhouette
  proved require is_within_cap(size, @cap(rank), @options.min_size)
  spec value = @items[@order[rank]].value
  claim board.silhouette == old board.silhouette and board.padding == old board.padding
  claim if succeeds and result is not none { identical(board, old board) }
  claim if succeeds and result is none {
    board.placed.last() is some(last)
      and board.placed == old board.placed + [last]
      and last.item == @order[rank]
      and last.size == size
      and keeps_pin(last, @home(rank), @silhouette, @options.rotations)
  }

  claim if succeeds and result is none {
    board.placed.last() is some(last) and is_as_drawn(last, @items, @options.rotations, shape_of)
  }

  claim if succeeds and result is none and board.padding == @options.padding {
    board.placed.last() is some(last)
      and follows_home(last, value, @home(rank), old board.placed, @silhouette, @options, shape_of)
  }

  claim if succeeds and result is none and (old board.placed).is_empty() {
    @fits_alone(rank, size, shape_of)
  }

  claim if succeeds and result is not none {
    @fits_nowhere(rank, size, board.placed, board.padding, shape_of)
  }

  claim if succeeds and result is some(reason) {
    (reason is :blank) == is_always_blank(value, @home(rank), size, @options.rotations, shape_of)
  }

  claim if succeeds and result is some(reason) and board.padding == @options.padding {
    had_no_room(reason, value, @home(rank), size, board.placed, @silhouette, @options, shape_of)
  }

  (item, choices) = (@order[rank], @choices[rank])
  spec pin = pin_of(@home(rank), @silhouette)
  proof suits(choices, @home(rank), @silhouette, @options.rotations)
  var reason = Reason.blank
  for tried, rotation in choices.rotations {
    invariant identical(board, old board)
    invariant every earlier in choices.rotations[..tried] {
      mask_of(value, size, earlier, shape_of) is some(mask)
        and not has_room(mask, pin, @silhouette, board.placed, board.padding)
    }

    invariant (reason is :blank)
      == is_always_blank(value, none, size, choices.rotations[..tried], shape_of)

    mask = shape_of(@items[item].value, size, rotation)
    if mask.count() == 0 { continue }
    proof room_when_alone(mask, pin, @silhouette, board.placed, board.padding)
    prove if @home(rank) is some(place)
        and not place.is_pinned
        and rotation != place.angle(@options.rotations) {
      mask_of(value, size, place.angle(@options.rotations), shape_of) is some(first)
        and not has_room(first, place.cell(@silhouette), @silhouette, board.placed, board.padding)
    } by {
      room_somewhere(@silhouette, board.placed, board.padding)
    }

    if board.place(item, size, rotation, mask, @route, choices.target) { return none }
    reason = :no_room
  }

  prove @fits_nowhere(rank, size, board.placed, board.padding, shape_of)
  prove (reason is :blank)
    == is_always_blank(value, @home(rank), size, @options.rotations, shape_of)
  reason
}
