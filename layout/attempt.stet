// Gives each item its turn at one scale.

part of job

// An attempt that's under way. Its lists are in the order of the turns.
type Attempt { scale: ItemSize, sizes: Sizes, board: Board, left_out: List<LeftOut> }

type Outcome = done(Cloud) | must_shrink(Setback)

// Returns an attempt in which no item has had its turn yet.
fn Job.begin<T, E>(
  self,
  scale: ItemSize,
  take by_weight: List<ItemSize>,
  shape_of: fn(T, ItemSize, Int) -> Mask fails E,
) -> Attempt fails E {
  proved require @request.options.min_size <= scale <= @request.scales[0]
  proved require @are_by_weight(by_weight, scale)
  claim if succeeds { result.scale == scale and @is_on_track(result, 0) }
  claim if succeeds { @has_been_fair(result, shape_of) }

  sizes = @plan_by_trial(scale, by_weight, shape_of)
  board = Board.new(@request.silhouette, @request.options.padding)
  Attempt { scale, sizes, board, left_out: [] }
}

// Takes the turns from `first_turn` on, and stops at the first item that's worth shrinking for.
// `hopeless` has the ranks of the items that are known not to be, since finding that out means
// drawing one at every smaller scale.
fn Job.finish<T, E>(
  self,
  take attempt: Attempt,
  first_turn: Size,
  take hopeless: Set<Size>,
  shape_of: fn(T, ItemSize, Int) -> Mask fails E,
) -> Outcome fails E {
  spec scale = (old attempt).scale
  spec began_fairly =
    @has_been_fair(old attempt, shape_of) and @are_hopeless(old hopeless, scale, shape_of)

  proved require @is_on_track(attempt, first_turn) and @is_settled(attempt, hopeless)
  claim if succeeds { @is_outcome(result, scale) }
  claim if succeeds and began_fairly { @is_fair_outcome(result, scale, shape_of) }

  for turn in first_turn..@turns.size {
    invariant attempt.scale == scale
      and @is_on_track(attempt, turn)
      and @is_settled(attempt, hopeless)
    invariant if began_fairly {
      @has_been_fair(attempt, shape_of) and @are_hopeless(hopeless, scale, shape_of)
    }

    rank = @turns[turn]
    spec before = attempt
    miss = @take_turn(edit attempt, turn, shape_of)
    proof still_on_track(self, before, attempt, turn, miss)
    proof comes_after(self, before, turn)
    reason = miss else continue
    if not @wants_room(attempt, rank, reason) or hopeless.has(rank) { continue }

    match @least_scale_for(rank, @request.weights[@kept[0]], attempt.scale, shape_of) {
      some(least_scale) => return :must_shrink(@setback(attempt, turn, least_scale, hopeless))
      none => hopeless.add(rank)
    }
  }

  proof all_turns_taken(self, attempt, hopeless, shape_of)
  :done(Cloud { placed: attempt.board.placed, left_out: attempt.left_out, scale: attempt.scale })
}

// Places the item whose turn this is, or else leaves it out and returns why.
fn Job.take_turn<T, E>(
  self,
  edit attempt: Attempt,
  turn: Size,
  shape_of: fn(T, ItemSize, Int) -> Mask fails E,
) -> Reason? fails E {
  proved require turn < @turns.size and @is_on_track(attempt, turn)
  claim if succeeds {
    @is_on_track(attempt, turn + 1) and @is_turn(old attempt, attempt, turn, result)
  }

  claim if succeeds and @has_been_fair(old attempt, shape_of) {
    @has_been_fair(attempt, shape_of)
      and @is_fair_turn(old attempt, attempt, turn, result, shape_of)
  }

  rank = @turns[turn]
  size = attempt.sizes.current(rank)
  spec before = attempt
  proof next_turn(self, before, turn, shape_of)
  miss = attempt.sizes.misfit(rank) else @place_item(edit attempt.board, rank, size, shape_of)
  match miss {
    some(reason) => attempt.left_out.push(LeftOut { item: @kept[rank], reason })
    none => @hold_down_lighter(edit attempt.sizes, rank)
  }

  proof still_on_track(self, before, attempt, turn, miss)
  proof still_fair(self, before, attempt, turn, miss, shape_of)
  miss
}

// Whether the scale should shrink for an item that's been left out, if a smaller one has room for
// it.
fn Job.wants_room(self, attempt: Attempt, rank: Size, reason: Reason) -> Bool {
  reason is :no_room
    and is_important(rank, attempt.sizes.current(rank), @request.options)
    and attempt.scale > @request.options.min_size
}

fn is_important(rank: Size, size: ItemSize, options: Options) -> Bool {
  match options.important {
    :above_min_size => size > options.min_size
    :heaviest(count) => rank < count
    :all => true
  }
}
