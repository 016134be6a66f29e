// Finds room for one item, among others or by itself.

part of job

// Places an item in the first of its rotations that fits, or returns why it can't.
fn Job.place_item<T, E>(
  self,
  edit board: Board,
  rank: Size,
  size: ItemSize,
  shape_of: fn(T, ItemSize, Int) -> Mask fails E,
) -> Reason? fails E {
  proved require rank < @order.size and board.silhouette == @silhouette
  proved require is_within_cap(size, @cap(rank), @options.min_size)
  spec value = @items[@order[rank]].value
  claim board.silhouette == old board.silhouette and board.padding == old board.padding
  claim if succeeds and result is not none { identical(board, old board) }
  claim if succeeds and result is none {
    board.placed.last() is some(last)
      and board.placed == old board.placed + [last]
      and last.item == @order[rank]
      and last.size == size
      and is_on_its_pin(last, @home(rank), @silhouette, @options.rotations)
  }

  claim if succeeds and result is none {
    board.placed.last() is some(last) and is_as_drawn(last, @items, @options.rotations, shape_of)
  }

  claim if succeeds and result is none and board.padding == @options.padding {
    board.placed.last() is some(last)
      and is_nearest_its_home(
        last,
        value,
        @home(rank),
        old board.placed,
        @silhouette,
        @options,
        shape_of,
      )
  }

  claim if succeeds and result is none and (old board.placed).is_empty() {
    @fits_alone(rank, size, shape_of)
  }

  claim if succeeds and result is not none {
    @fits_nowhere(rank, size, board.placed, board.padding, shape_of)
  }

  claim if succeeds and result is some(reason) {
    (reason is :blank) == is_always_blank(value, @home(rank), size, @options.rotations, shape_of)
  }

  claim if succeeds and result is some(reason) and board.padding == @options.padding {
    had_no_room(reason, value, @home(rank), size, board.placed, @silhouette, @options, shape_of)
  }

  (item, choices) = (@order[rank], @choices[rank])
  spec pin = pin_of(@home(rank), @silhouette)
  proof suits(choices, @home(rank), @silhouette, @options.rotations)
  var reason = Reason.blank
  for tried, rotation in choices.rotations {
    invariant identical(board, old board)
    invariant every earlier in choices.rotations[..tried] {
      mask_of(value, size, earlier, shape_of) is some(mask)
        and not has_room(mask, pin, @silhouette, board.placed, board.padding)
    }

    invariant (reason is :blank)
      == is_always_blank(value, none, size, choices.rotations[..tried], shape_of)

    mask = shape_of(@items[item].value, size, rotation)
    if mask.count() == 0 { continue }
    proof room_when_alone(mask, pin, @silhouette, board.placed, board.padding)
    prove if @home(rank) is some(place)
        and not place.is_pinned
        and rotation != place.counted_rotation(@options.rotations) {
      mask_of(value, size, place.counted_rotation(@options.rotations), shape_of) is some(first)
        and not has_room(first, place.cell(@silhouette), @silhouette, board.placed, board.padding)
    } by {
      room_somewhere(@silhouette, board.placed, board.padding)
    }

    if board.place(item, size, rotation, mask, @route, choices.target) { return none }
    reason = :no_room
  }

  prove @fits_nowhere(rank, size, board.placed, board.padding, shape_of)
  prove (reason is :blank)
    == is_always_blank(value, @home(rank), size, @options.rotations, shape_of)
  reason
}

// Returns the least scale up to `largest` that has room for an item with the silhouette to itself,
// when sizes are measured from the weight `heaviest`. If there's none, shrinking for the item would
// only flatten the rest of the cloud, as one long sentence among survey answers would.
//
// No one size can answer that, since a hollow shape may clear an obstacle that a smaller one hits,
// and a thin one may vanish. The smallest comes first, as it's quick to draw and nearly always
// fits.
fn Job.least_scale_for<T, E>(
  self,
  rank: Size,
  heaviest: F64,
  largest: Int,
  shape_of: fn(T, ItemSize, Int) -> Mask fails E,
) -> ItemSize? fails E {
  proved require rank < @order.size
  claim if succeeds {
    (result is none) == @never_fits(rank, heaviest, largest + 1, shape_of)
  }

  claim if succeeds and result is some(scale) { @options.min_size <= scale <= largest }
  claim if succeeds and result is not none and identical(heaviest, @weights[@order[rank]]) {
    @can_draw(rank, shape_of)
  }

  weight = @weights[@order[rank]]
  var alone = Board.new(@silhouette, 0), last_size: ItemSize? = none
  for at, smaller in reverse @scales {
    invariant alone.placed.is_empty() and alone.silhouette == @silhouette and alone.padding == 0
    invariant if last_size is some(size) { @fits_nowhere(rank, size, [], 0, shape_of) }

    invariant every done in @scales[at..] {
      share = size_by_formula(weight, heaviest, @options.growth, done, @options.min_size, done)
      size = with_cap(share, @cap(rank), @options.min_size)
      done > largest or @fits_nowhere(rank, size, [], 0, shape_of)
    }

    by_weight =
      share_of_scale(weight, heaviest, @options.growth, smaller, @options.min_size, smaller)
    size = @capped(rank, by_weight)
    if smaller > largest or size == last_size { continue }

    reason = @place_item(edit alone, rank, size, shape_of)
    prove if reason is none { @fits_alone(rank, size, shape_of) }
    if reason is none { return smaller }
    last_size = size
  }

  none
}
