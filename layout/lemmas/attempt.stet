// What holds while an attempt is under way, and why each turn keeps it so.

part of job

// The items before this turn have each been placed or left out, at the sizes that they should have.
spec fn Job.is_on_track(self, attempt: Attempt, turn: Int) -> Bool {
  (scale, sizes, board) = (attempt.scale, attempt.sizes, attempt.board)
  0 <= turn <= @turns.size
    and @request.options.min_size <= scale <= @request.scales[0]
    and board.silhouette == @request.silhouette
    and board.padding == @request.options.padding
    and sizes.planned.size == @kept.size
    and sizes.ceilings.size == @kept.size
    and @is_plan(sizes.planned, sizes.misfits, scale)
    and @are_ceilings(sizes.ceilings, board.placed, scale)
    and @request.are_pins_kept(board.placed)
    and @lists_turns(board.placed, attempt.left_out, turn)
    and every placed in board.placed {
      any earlier in @turns[..turn] {
        placed.item == @kept[earlier] and placed.size == sizes.current(earlier)
      }
    }
}

// Between them, the lists have each item before this turn once, and no others.
spec fn Job.lists_turns(self, placed: [Placement], left_out: [LeftOut], turn: Int) -> Bool {
  require 0 <= turn <= @turns.size

  placed.size + left_out.size == turn
    and (every item in 0..@request.items.size {
      times_listed(item, placed, left_out) == @turns[..turn].count(done => @kept.get(done) == item)
    })
    and (every left in left_out {
      any earlier in @turns[..turn] { left.item == @kept[earlier] }
    })
    and (every j in 0..placed.size {
      every i in 0..j { placed[i].item != placed[j].item }
    })
    and every j in 0..left_out.size {
      every i in 0..j { left_out[i].item != left_out[j].item }
    }
}

// So far, each item is as it was drawn and where its home sent it, or else had no room.
spec fn Job.has_been_fair<T, E>(
  self,
  attempt: Attempt,
  shape_of: fn(T, ItemSize, Int) -> Mask fails E,
) -> Bool {
  (sizes, placed) = (attempt.sizes, attempt.board.placed)
  @are_misfits(sizes.misfits, sizes.planned, shape_of)
    and sizes.ceilings.size == @kept.size
    and (every placement in placed { @request.is_as_drawn(placement, shape_of) })
    and @request.are_homes_followed(placed, shape_of)
    and every left in attempt.left_out {
      every rank, item in @kept {
        if item == left.item {
          earlier = @request.placed_before(item, placed)
          @request.had_no_room(item, left.reason, sizes.current(rank), earlier, shape_of)
        }
      }
    }
}

// Each item that's been left out and wants room is among the hopeless ones.
spec fn Job.is_settled(self, attempt: Attempt, hopeless: Set<Size>) -> Bool {
  require attempt.sizes.planned.size == @kept.size, attempt.sizes.ceilings.size == @kept.size

  every left in attempt.left_out {
    every rank, item in @kept {
      if item == left.item and @wants_room(attempt, rank, left.reason) { hopeless.has(rank) }
    }
  }
}

// None of the items at these ranks fits by itself at a smaller scale.
spec fn Job.are_hopeless<T, E>(
  self,
  ranks: Set<Size>,
  scale: ItemSize,
  shape_of: fn(T, ItemSize, Int) -> Mask fails E,
) -> Bool {
  every rank in 0..@kept.size {
    if ranks.has(rank) {
      @request.never_fits(@kept[rank], @request.weights[@kept[0]], scale, shape_of)
    }
  }
}

// What a turn changes. `miss` is why its item was left out, if it was.
spec fn Job.is_turn(self, before: Attempt, after: Attempt, turn: Int, miss: Reason?) -> Bool {
  require 0 <= turn < @turns.size, @is_on_track(before, turn)

  rank = @turns[turn]
  after.scale == before.scale and match miss {
    some(reason) => identical(after.sizes, before.sizes)
      and identical(after.board, before.board)
      and after.left_out == before.left_out + [LeftOut { item: @kept[rank], reason }]
    none => after.board.placed.last() is some(last)
      and after.board.placed == before.board.placed + [last]
      and after.board.silhouette == before.board.silhouette
      and after.board.padding == before.board.padding
      and after.left_out == before.left_out
      and last.item == @kept[rank]
      and last.size == before.sizes.current(rank)
      and @request.is_on_its_pin(last)
      and before.sizes.misfit(rank) is none
      and after.sizes.planned == before.sizes.planned
      and identical(after.sizes.misfits, before.sizes.misfits)
      and @lowers(before.sizes.ceilings, after.sizes.ceilings, rank, last.size)
  }
}

// The turn's item had no room, or else is as it was drawn and where its home sent it.
spec fn Job.is_fair_turn<T, E>(
  self,
  before: Attempt,
  after: Attempt,
  turn: Int,
  miss: Reason?,
  shape_of: fn(T, ItemSize, Int) -> Mask fails E,
) -> Bool {
  require 0 <= turn < @turns.size, @is_on_track(before, turn)

  (item, size) = (@kept[@turns[turn]], before.sizes.current(@turns[turn]))
  match miss {
    some(reason) => @request.had_no_room(item, reason, size, before.board.placed, shape_of)
    none => after.board.placed.last() is some(last)
      and @request.is_as_drawn(last, shape_of)
      and @request.is_nearest_its_home(last, before.board.placed, shape_of)
      and (turn > 0 or @request.fits_alone(item, size, shape_of))
  }
}

// An attempt gives an answer, unless a smaller scale has room for the item that stopped it. So the
// smallest scale never has to shrink, and the shrinking comes to an end.
spec fn Job.is_outcome(self, outcome: Outcome, scale: ItemSize) -> Bool {
  match outcome {
    :done(cloud) =>
      is_answer_for(cloud, @kept, @request) and has_no_repeats(cloud) and cloud.scale == scale
    :must_shrink(setback) =>
      not @kept.is_empty() and scale > setback.least_scale >= @request.options.min_size
  }
}

spec fn Job.is_fair_outcome<T, E>(
  self,
  outcome: Outcome,
  scale: ItemSize,
  shape_of: fn(T, ItemSize, Int) -> Mask fails E,
) -> Bool {
  match outcome {
    :done(cloud) => is_fair(cloud, @kept, @request, shape_of)
    :must_shrink(setback) => @are_hopeless(setback.hopeless, scale, shape_of)
  }
}

// An item that's hopeless at one scale is still so at a smaller one.
proof fn still_hopeless<T, E>(
  job: Job<T>,
  ranks: Set<Size>,
  scale: ItemSize,
  smaller: ItemSize,
  shape_of: fn(T, ItemSize, Int) -> Mask fails E,
) {
  require smaller <= scale
  claim if job.are_hopeless(ranks, scale, shape_of) { job.are_hopeless(ranks, smaller, shape_of) }
}

// The next item's size keeps to its cap, and if it's a misfit, it has no room.
proof fn next_turn<T, E>(
  job: Job<T>,
  attempt: Attempt,
  turn: Size,
  shape_of: fn(T, ItemSize, Int) -> Mask fails E,
) {
  require turn < job.turns.size, job.is_on_track(attempt, turn)

  spec (request, rank, sizes) = (job.request, job.turns[turn], attempt.sizes)
  spec (item, size, placed) = (job.kept[rank], sizes.current(rank), attempt.board.placed)
  claim is_within_cap(size, cap_at(item, request.caps), request.options.min_size)
  claim never_rise(sizes.ceilings)
  claim if job.has_been_fair(attempt, shape_of) and sizes.misfit(rank) is some(reason) {
    request.had_no_room(item, reason, size, placed, shape_of)
  }

  still_no_room(job, sizes, rank, placed, shape_of)
}

// All that's listed had an earlier turn, so the board is what the next item has to fit among.
proof fn comes_after<T>(job: Job<T>, attempt: Attempt, turn: Size) {
  require turn < job.turns.size, job.is_on_track(attempt, turn)

  spec (request, rank, placed) = (job.request, job.turns[turn], attempt.board.placed)
  spec item = job.kept[rank]
  claim every earlier in placed { request.has_turn_before(earlier.item, item) }
  claim every left in attempt.left_out { request.has_turn_before(left.item, item) }
  claim request.placed_before(item, placed) == placed
  claim every other in 0..job.kept.size {
    if job.kept[other] == item { other == rank }
  }
}

proof fn still_on_track<T>(
  job: Job<T>,
  before: Attempt,
  after: Attempt,
  turn: Size,
  miss: Reason?,
) {
  require turn < job.turns.size,
    job.is_on_track(before, turn),
    job.is_turn(before, after, turn, miss)
  claim job.is_on_track(after, turn + 1)
  claim every done in job.turns[..turn + 1] {
    after.sizes.current(done) == before.sizes.current(done)
  }

  comes_after(job, before, turn)
  if miss is none {
    one_more_size(
      job, before.sizes, after.sizes, turn, before.board.placed, after.board.placed, before.scale,
    )
  }
}

proof fn still_fair<T, E>(
  job: Job<T>,
  before: Attempt,
  after: Attempt,
  turn: Size,
  miss: Reason?,
  shape_of: fn(T, ItemSize, Int) -> Mask fails E,
) {
  require turn < job.turns.size,
    job.is_on_track(before, turn),
    job.is_turn(before, after, turn, miss)
  claim if job.has_been_fair(before, shape_of)
      and job.is_fair_turn(before, after, turn, miss, shape_of) {
    job.has_been_fair(after, shape_of)
  }

  comes_after(job, before, turn)
  still_on_track(job, before, after, turn, miss)
  if miss is none {
    // This item came after the others, so it wasn't in their way.
    prove every left in before.left_out {
      job.request.placed_before(left.item, after.board.placed)
        == job.request.placed_before(left.item, before.board.placed)
    }

    one_more_turn(before.board.placed, after.board.placed, job.request, shape_of)
  }
}

// An item that's placed after the others changes nothing about where their homes sent them.
proof fn one_more_turn<T, E>(
  before: [Placement],
  after: [Placement],
  request: Request<T>,
  shape_of: fn(T, ItemSize, Int) -> Mask fails E,
) {
  require not after.is_empty()

  spec last = after[after.size - 1]

  require after == before + [last]
  require every placed in before { request.has_turn_before(placed.item, last.item) }

  claim if request.are_homes_followed(before, shape_of)
      and request.is_nearest_its_home(last, before, shape_of) {
    request.are_homes_followed(after, shape_of)
  }

  prove identical(request.placed_before(last.item, after), before)
}

// Once every item has had its turn, the attempt is a cloud that keeps the promises.
proof fn all_turns_taken<T, E>(
  job: Job<T>,
  attempt: Attempt,
  hopeless: Set<Size>,
  shape_of: fn(T, ItemSize, Int) -> Mask fails E,
) {
  spec (request, sizes, scale, placed) =
    (job.request, attempt.sizes, attempt.scale, attempt.board.placed)
  spec cloud = Cloud { placed, left_out: attempt.left_out, scale }

  require job.is_on_track(attempt, job.turns.size), job.is_settled(attempt, hopeless)

  claim is_answer_for(cloud, job.kept, job.request) and has_no_repeats(cloud)
  claim if job.has_been_fair(attempt, shape_of) and job.are_hopeless(hopeless, scale, shape_of) {
    is_fair(cloud, job.kept, request, shape_of)
  }

  prove every rank in 0..job.kept.size {
    request.may_have_size(sizes.current(rank), rank, job.kept, placed, scale)
  }
}
