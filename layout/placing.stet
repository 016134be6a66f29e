// Finds room for one item, among others or by itself.

part of job

// Places an item in the first of its rotations that fits, or returns why it can't.
fn Job.place_item<T, E>(
  self,
  edit board: Board,
  rank: Size,
  size: ItemSize,
  shape_of: fn(T, ItemSize, Int) -> Mask fails E,
) -> Reason? fails E {
  proved require rank < @kept.size and board.silhouette == @request.silhouette
  proved require is_within_cap(size, cap_at(@kept[rank], @request.caps), @request.options.min_size)
  spec value = @request.items[@kept[rank]].value
  claim board.silhouette == old board.silhouette and board.padding == old board.padding
  claim if succeeds and result is not none { identical(board, old board) }
  claim if succeeds and result is none {
    board.placed.last() is some(last)
      and board.placed == old board.placed + [last]
      and last.item == @kept[rank]
      and last.size == size
      and @request.is_on_its_pin(last)
  }

  claim if succeeds and result is none {
    board.placed.last() is some(last) and @request.is_as_drawn(last, shape_of)
  }

  claim if succeeds and result is none and board.padding == @request.options.padding {
    board.placed.last() is some(last)
      and @request.is_nearest_its_home(last, old board.placed, shape_of)
  }

  claim if succeeds and result is none and (old board.placed).is_empty() {
    @request.fits_alone(@kept[rank], size, shape_of)
  }

  claim if succeeds and result is not none {
    @request.fits_nowhere(@kept[rank], size, board.placed, board.padding, shape_of)
  }

  claim if succeeds and result is some(reason) {
    (reason is :blank) == @request.is_always_blank(@kept[rank], size, shape_of)
  }

  claim if succeeds and result is some(reason) and board.padding == @request.options.padding {
    @request.had_no_room(@kept[rank], reason, size, board.placed, shape_of)
  }

  (item, choices) = (@kept[rank], @choices[rank])
  spec (home, silhouette, allowed) =
    (home_at(item, @request.homes), @request.silhouette, @request.options.rotations)
  spec pin = pin_of(home, silhouette)
  proof suits(choices, home, silhouette, allowed)
  var reason = Reason.blank
  for tried, rotation in choices.rotations {
    invariant identical(board, old board)
    invariant every earlier in choices.rotations[..tried] {
      mask_of(value, size, earlier, shape_of) is some(mask)
        and not has_room(mask, pin, silhouette, board.placed, board.padding)
    }

    invariant (reason is :blank) == has_no_cells(value, size, choices.rotations[..tried], shape_of)

    mask = shape_of(@request.items[item].value, size, rotation)
    if mask.count() == 0 { continue }
    proof room_when_alone(mask, pin, silhouette, board.placed, board.padding)
    prove if home is some(place)
        and not place.is_pinned
        and rotation != place.counted_rotation(allowed) {
      mask_of(value, size, place.counted_rotation(allowed), shape_of) is some(first)
        and not has_room(first, place.cell(silhouette), silhouette, board.placed, board.padding)
    } by {
      room_somewhere(silhouette, board.placed, board.padding)
    }

    if board.place(item, size, rotation, mask, @route, choices.target) { return none }
    reason = :no_room
  }

  prove @request.fits_nowhere(item, size, board.placed, board.padding, shape_of)
  prove (reason is :blank) == @request.is_always_blank(item, size, shape_of)
  reason
}

// Returns the least scale that has room for an item with the silhouette to itself, when sizes are
// measured from the weight `heaviest`. It tries those that are less than `below`, or all if that's
// none. If none has room, shrinking for the item would only flatten the rest of the cloud, as one
// long sentence among survey answers would.
//
// No one size can answer that, since a hollow shape may clear an obstacle that a smaller one hits,
// and a thin one may vanish. The smallest comes first, as it's quick to draw and nearly always
// fits.
fn Job.least_scale_for<T, E>(
  self,
  rank: Size,
  heaviest: F64,
  below: ItemSize?,
  shape_of: fn(T, ItemSize, Int) -> Mask fails E,
) -> ItemSize? fails E {
  proved require rank < @kept.size
  spec item = @kept[rank]
  claim if succeeds {
    (result is none) == @request.never_fits(item, heaviest, below, shape_of)
  }

  claim if succeeds and result is some(scale) {
    scale >= @request.options.min_size and if below is some(bound) { scale < bound }
  }

  claim if succeeds and result is not none and identical(heaviest, @request.weights[item]) {
    @request.can_be_drawn(item, shape_of)
  }

  weight = @request.weights[@kept[rank]]
  (growth, min_size) = (@request.options.growth, @request.options.min_size)
  var alone = Board.new(@request.silhouette, 0), last_size: ItemSize? = none
  for at, scale in reverse @request.scales {
    invariant alone.placed.is_empty() and alone.silhouette == @request.silhouette
    invariant alone.padding == 0
    invariant if last_size is some(size) { @request.fits_nowhere(item, size, [], 0, shape_of) }
    invariant every done in @request.scales[at..] {
      share = size_by_formula(weight, heaviest, growth, done, min_size, done)
      size = with_cap(share, cap_at(item, @request.caps), min_size)
      (below is some(bound) and done >= bound) or @request.fits_nowhere(item, size, [], 0, shape_of)
    }

    size = @capped(rank, share_of_scale(weight, heaviest, growth, scale, min_size, scale))
    if (below is some(bound) and scale >= bound) or size == last_size { continue }

    reason = @place_item(edit alone, rank, size, shape_of)
    prove if reason is none { @request.fits_alone(item, size, shape_of) }
    if reason is none { return scale }
    last_size = size
  }

  none
}
