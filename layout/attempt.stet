// Gives each item its turn at one scale.

part of job

type Attempt = done(Cloud) | must_shrink(Setback) | first_cannot_be_drawn

// Lays out all the items at one scale, and stops as soon as it's clear that this can't be the
// cloud. Its lists are in the order of the turns. `hopeless` has the ranks of the items that are
// known not to be worth shrinking for, since finding that out means drawing one at every smaller
// scale.
fn Job.attempt<T, E>(
  self,
  scale: ItemSize,
  take by_weight: List<ItemSize>,
  edit hopeless: Set<Size>,
  shape_of: fn(T, ItemSize, Int) -> Mask fails E,
) -> Attempt fails E {
  proved require scale >= @options.min_size and @are_by_weight(by_weight, scale)
  claim if succeeds and result is :done(cloud) {
    lists_just(cloud, @order, @weights.size) and cloud.sizes_follow(@weights)
  }

  // The smallest scale never has to shrink, so the shrinking comes to an end.
  claim if succeeds and result is :must_shrink(setback) {
    scale > setback.least_scale >= @options.min_size
  }

  claim if succeeds and @order.is_empty() { result is :done(_) }

  // The first attempt finds out whether the first item can be drawn, if that has the first turn.
  claim if succeeds and result is :first_cannot_be_drawn {
    scale == @scales[0] and @turns.first() == 0
  }

  claim if succeeds and scale == @scales[0] and @turns.first() == 0 {
    (result is :first_cannot_be_drawn) == not @can_draw(0, shape_of)
  }

  claim if succeeds and result is :done(cloud) {
    every left in cloud.left_out { @order.has(left.item) }
  }

  claim if succeeds and result is :done(cloud) {
    are_apart(cloud.placed) and are_inside(cloud.placed, @silhouette)
  }

  claim if succeeds and result is :done(cloud) { are_spaced(cloud.placed, @options.padding) }
  claim if succeeds and result is :done(cloud) {
    every placed in cloud.placed { is_as_drawn(placed, @items, @options.rotations, shape_of) }
  }

  claim if succeeds and result is :done(cloud) {
    cloud.scale == scale
      and has_no_repeats(cloud)
      and cloud.has_sizes(@order, @weights, @homes, @caps, @options)
  }

  claim if succeeds and result is :done(cloud) {
    are_pins_kept(cloud.placed, @homes, @silhouette, @options.rotations)
  }

  claim if succeeds and result is :done(cloud) {
    are_homes_followed(cloud.placed, @items, @weights, @homes, @silhouette, @options, shape_of)
  }

  claim if succeeds and result is :done(cloud) {
    cloud.had_no_room_for(@order, @items, @weights, @homes, @caps, @silhouette, @options, shape_of)
  }

  claim if succeeds and @are_hopeless(old hopeless, scale, shape_of) {
    @are_hopeless(hopeless, scale, shape_of)
  }

  claim if succeeds and result is :done(cloud) and scale > @options.min_size {
    every left in cloud.left_out {
      every rank, item in @order {
        if item == left.item
            and left.reason is :no_room
            and matters(rank, @order, @weights, @homes, @caps, cloud.placed, scale, @options) {
          hopeless.has(rank)
        }
      }
    }
  }

  var sizes = @plan_by_trial(scale, by_weight, shape_of)
  spec start = sizes
  var board = Board.new(@silhouette, @options.padding), left_out = List<LeftOut>()
  for turn, rank in @turns {
    invariant board.placed.size + left_out.size == turn
    invariant sizes.planned == start.planned and identical(sizes.misfits, start.misfits)
    invariant sizes.ceilings.size == @order.size
      and @are_ceilings(sizes.ceilings, board.placed, scale)
    invariant every other in 0..@weights.size {
      times_listed(other, board.placed, left_out)
        == @turns[..turn].count(done => @order.get(done) == other)
    }

    invariant every placed in board.placed {
      any earlier in @turns[..turn] {
        placed.item == @order[earlier] and placed.size == sizes.current(earlier)
      }
    }

    invariant every placed in board.placed {
      is_as_drawn(placed, @items, @options.rotations, shape_of)
    }

    invariant every left in left_out {
      any earlier in @turns[..turn] { left.item == @order[earlier] }
    }

    invariant every j in 0..board.placed.size {
      every i in 0..j { board.placed[i].item != board.placed[j].item }
    }

    invariant every j in 0..left_out.size {
      every i in 0..j { left_out[i].item != left_out[j].item }
    }

    invariant every left in left_out {
      every earlier, other in @order {
        if other == left.item {
          had_no_room(
            left.reason,
            @items[other].value,
            home_at(other, @homes),
            sizes.current(earlier),
            placed_before(other, board.placed, @weights, @homes),
            @silhouette,
            @options,
            shape_of,
          )
        }
      }
    }

    invariant every left in left_out {
      every earlier, other in @order {
        if other == left.item
            and left.reason is :no_room
            and scale > @options.min_size
            and is_important(earlier, sizes.current(earlier), @options) {
          hopeless.has(earlier)
        }
      }
    }

    invariant are_pins_kept(board.placed, @homes, @silhouette, @options.rotations)
    invariant are_homes_followed(
      board.placed, @items, @weights, @homes, @silhouette, @options, shape_of,
    )

    invariant if @are_hopeless(old hopeless, scale, shape_of) {
      @are_hopeless(hopeless, scale, shape_of)
    }

    invariant if turn > 0 and @turns[0] == 0 and scale == @scales[0] { @can_draw(0, shape_of) }

    (item, size) = (@order[rank], sizes.current(rank))

    // All that's on the board had an earlier turn, so the board is what this item has to fit among.
    prove every placed in board.placed { has_turn_before(placed.item, item, @weights, @homes) }
    prove every left in left_out { has_turn_before(left.item, item, @weights, @homes) }
    prove placed_before(item, board.placed, @weights, @homes) == board.placed
    prove every other in 0..@order.size {
      if @order[other] == item { other == rank }
    }

    spec before = board.placed
    proof first_or_smaller(self, shape_of)
    proof right_size(self, sizes, rank, board.placed, scale)
    proof still_no_room(self, sizes, rank, board.placed, shape_of)
    reason = sizes.misfit(rank) else @place_item(edit board, rank, size, shape_of) else {
      // This item came after the others, so it wasn't in their way.
      prove every left in left_out {
        placed_before(left.item, board.placed, @weights, @homes)
          == placed_before(left.item, before, @weights, @homes)
      }

      proof one_more_turn(before, board.placed, self, shape_of)

      spec earlier_sizes = sizes
      @hold_down_lighter(edit sizes, rank)
      proof one_more_size(self, earlier_sizes, sizes, turn, before, board.placed, scale)
      continue
    }

    wants_room =
      reason is :no_room and is_important(rank, size, @options) and scale > @options.min_size

    // Important or not, the first item has to fit at some scale, since it sets the others' sizes.
    is_first_try = turn == 0 and rank == 0 and scale == @scales[0]
    if is_first_try or (wants_room and not hopeless.has(rank)) {
      match @least_scale_for(rank, @weights[@order[0]], scale - 1, shape_of) {
        none if is_first_try => return :first_cannot_be_drawn
        none => hopeless.add(rank)
        some(least_scale) => if wants_room {
          tried = @turns[..turn + 1].map(done => sizes.current(done))
          return :must_shrink(Setback { sizes: tried, least_scale })
        }
      }
    }

    left_out.push(LeftOut { item, reason })
  }

  prove every rank in 0..@order.size {
    @may_have_size(sizes.current(rank), rank, board.placed, scale)
  } by {
    right_size(self, sizes, rank, board.placed, scale)
  }

  prove every rank in 0..@order.size {
    if matters(rank, @order, @weights, @homes, @caps, board.placed, scale, @options) {
      is_important(rank, sizes.current(rank), @options)
    }
  } by {
    right_size(self, sizes, rank, board.placed, scale)
  }

  :done(Cloud { placed: board.placed, left_out, scale })
}

fn is_important(rank: Size, size: ItemSize, options: Options) -> Bool {
  match options.important {
    :above_min_size => size > options.min_size
    :heaviest(count) => rank < count
    :all => true
  }
}
