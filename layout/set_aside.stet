// Sets aside the items before the first one that can be drawn, and lays out the rest.

part of job

// Returns the request's cloud. `arrange` spells out what's promised of it, one rule at a time.
pub fn lay_out<T, E>(
  request: Request<T>,
  edit rng: random.Rng,
  shape_of: fn(T, ItemSize, Int) -> Mask fails E,
) -> Cloud fails E {
  spec set_aside = request.set_aside_count(shape_of)

  claim if succeeds { is_complete(result, request) }
  claim if succeeds {
    is_fair(result, request.order[set_aside..], request, shape_of)
  }

  claim if succeeds {
    any count in 0..=request.items.size { request.has_sizes_after(result, count) }
  }

  // The items that are set aside are just those before the first that can be drawn.
  claim if succeeds {
    request.has_sizes_after(result, set_aside)
      and (every left in result.left_out[..set_aside] {
        request.is_set_aside_as(left, result.scale, shape_of)
      })
      and (set_aside < request.items.size or result.scale == request.scales[0])
  }

  (order, silhouette) = (request.order, request.silhouette)
  route = Route.of(silhouette) else {
    prove every mask: Mask {
      every pin: Cell? { not has_room(mask, pin, silhouette, [], 0) }
    }

    prove every item in order { not request.can_be_drawn(item, shape_of) }

    left_out = order.map(item => LeftOut { item, reason: :no_room })
    return Cloud { placed: [], left_out, scale: request.scales[0] }
  }

  // Nothing is set aside until a job has found that its heaviest item can't be drawn, and then its
  // random numbers are taken back.
  unspent = copy rng
  var first = 0
  loop {
    invariant 0 <= first <= order.size
    invariant every item in order[..first] { not request.can_be_drawn(item, shape_of) }
    decreases order.size - first

    job = Job.new(request, route, order[first..], edit rng)
    if job.first_attempt(shape_of) is some(outcome) {
      prove first == request.set_aside_count(shape_of)
      return with_set_aside(job.conclude(outcome, shape_of), first, request, shape_of)
    }

    first += job.next_drawable(shape_of)
    rng = unspent
  }
}

// Makes the attempt at the first scale, or returns none if the heaviest item can't be drawn. It
// nearly always can, and if it has the first turn, that turn shows so with no extra drawing.
fn Job.first_attempt<T, E>(self, shape_of: fn(T, ItemSize, Int) -> Mask fails E) -> Outcome?
    fails E {
  claim if succeeds {
    (result is none) == (not @kept.is_empty() and not @request.can_be_drawn(@kept[0], shape_of))
  }

  claim if succeeds and @kept.is_empty() { result is not none }
  claim if succeeds and result is some(outcome) { @is_outcome(outcome, @request.scales[0]) }
  claim if succeeds and result is some(outcome) {
    @is_fair_outcome(outcome, @request.scales[0], shape_of)
  }

  scale = @request.scales[0]
  if @turns.first() != 0 {
    // A pin may be in its way, so it's tried by itself.
    if not @kept.is_empty() and not @is_drawable(0, shape_of) { return none }
    return @finish(@begin(scale, @by_weight_at(scale), shape_of), 0, Set(), shape_of)
  }

  var attempt = @begin(scale, @by_weight_at(scale), shape_of)
  proof right_size(self, attempt.sizes, 0, attempt.board.placed, scale)
  proof first_or_smaller(self, shape_of)
  if @take_turn(edit attempt, 0, shape_of) is some(reason) {
    // Important or not, it has to fit at some scale, since it sets the others' sizes.
    least_scale = try @least_scale_for(0, @request.weights[@kept[0]], scale, shape_of)
    if @wants_room(attempt, 0, reason) {
      return Outcome.must_shrink(@setback(attempt, 0, least_scale, Set()))
    }
  }

  @finish(attempt, 1, Set(), shape_of)
}

// Returns the rank of the first item after the heaviest that can be drawn, or else the number of
// items.
fn Job.next_drawable<T, E>(self, shape_of: fn(T, ItemSize, Int) -> Mask fails E) -> Size fails E {
  proved require not @kept.is_empty()
  claim if succeeds { 1 <= result <= @kept.size }
  claim if succeeds {
    every rank in 1..result { not @request.can_be_drawn(@kept[rank], shape_of) }
  }

  for rank in 1..@kept.size {
    if @is_drawable(rank, shape_of) { return rank }
  }

  @kept.size
}

// The item is judged as if it were the heaviest, so that its size is the scale or its cap.
fn Job.is_drawable<T, E>(self, rank: Size, shape_of: fn(T, ItemSize, Int) -> Mask fails E) -> Bool
    fails E {
  proved require rank < @kept.size
  claim if succeeds { result == @request.can_be_drawn(@kept[rank], shape_of) }

  @least_scale_for(rank, @request.weights[@kept[rank]], none, shape_of) is not none
}

// Returns the cloud of the other items, with the `count` heaviest listed as set aside.
fn with_set_aside<T, E>(
  take rest: Cloud,
  count: Size,
  request: Request<T>,
  shape_of: fn(T, ItemSize, Int) -> Mask fails E,
) -> Cloud fails E {
  spec kept = request.order[count..]

  proved require count <= request.order.size and not request.silhouette.is_blank()
  proved require is_answer_for(rest, kept, request) and rest.is_in_order(request.weights)
  claim if succeeds {
    is_complete(result, request) and request.has_sizes_after(result, count)
  }

  claim if succeeds { result.scale == (old rest).scale }
  claim if succeeds {
    every left in result.left_out[..count] { request.is_set_aside_as(left, result.scale, shape_of) }
  }

  claim if succeeds and is_fair(old rest, kept, request, shape_of) {
    is_fair(result, kept, request, shape_of)
  }

  set_aside = leave_out(request.order[..count], request, rest.scale, shape_of)
  spec (before, front) = (rest, set_aside)
  whole = Cloud { ..rest, left_out: set_aside + rest.left_out }
  proof listed_in_front(before, front, whole, request)
  prove every left in front { not kept.has(left.item) }
  proof sizes_keep_caps(whole, kept, request)
  whole
}

// Lists items that are set aside, each with the reason that its shape gives at `scale`, or at its
// cap.
fn leave_out<T, E>(
  set_aside: [Size],
  request: Request<T>,
  scale: ItemSize,
  shape_of: fn(T, ItemSize, Int) -> Mask fails E,
) -> List<LeftOut> fails E {
  proved require every item in set_aside { item < request.items.size }
  proved require not request.silhouette.is_blank()
  claim if succeeds {
    result.size == set_aside.size and every at, left in result { left.item == set_aside[at] }
  }

  claim if succeeds {
    every left in result { request.is_set_aside_as(left, scale, shape_of) }
  }

  (allowed, min_size) = (request.options.rotations[..], request.options.min_size)
  var left_out = List<LeftOut>()
  for item in set_aside {
    (value, size) = (request.items[item].value, capped(scale, item, request.caps, min_size))
    rotations =
      home_of(item, request.homes).map(home => home.rotations_to_try(allowed)) else copy allowed
    prove has_no_cells(value, size, rotations, shape_of)
      == request.is_always_blank(item, size, shape_of)

    // Only `is_blank` and `place_item` call the drawing function, and neither does so above a cap.
    prove is_within_cap(size, cap_at(item, request.caps), min_size)
    reason = if is_blank(value, size, rotations, shape_of) { Reason.blank } else { :no_room }
    left_out.push(LeftOut { item, reason })
  }

  left_out
}

fn is_blank<T, E>(
  value: T,
  size: ItemSize,
  rotations: [Int],
  shape_of: fn(T, ItemSize, Int) -> Mask fails E,
) -> Bool fails E {
  claim if succeeds { result == has_no_cells(value, size, rotations, shape_of) }

  for rotation in rotations {
    if shape_of(value, size, rotation).count() != 0 { return false }
  }

  true
}
