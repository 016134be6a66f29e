// Gives each item its turn at one scale.

part of job

type Attempt = done(Cloud) | must_shrink(Setback) | first_cannot_be_drawn

// Lays out all the items at one scale, and stops as soon as it's clear that this can't be the
// cloud. Its lists are in the order of the turns. `hopeless` has the ranks of the items that are
// known not to be worth shrinking for, since finding that out means drawing one at every smaller
// scale.
fn Job.attempt<T, E>(
  self,
  scale: ItemSize,
  take by_weight: List<ItemSize>,
  edit hopeless: Set<Size>,
  shape_of: fn(T, ItemSize, Int) -> Mask fails E,
) -> Attempt fails E {
  proved require @request.options.min_size <= scale <= @request.scales[0]
    and @are_by_weight(by_weight, scale)
  claim if succeeds and result is :done(cloud) {
    @is_answer(cloud) and has_no_repeats(cloud) and cloud.scale == scale
  }

  claim if succeeds and @are_hopeless(old hopeless, scale, shape_of) {
    @are_hopeless(hopeless, scale, shape_of)
      and if result is :done(cloud) { is_fair(cloud, @kept, @request, shape_of) }
  }

  // The smallest scale never has to shrink, so the shrinking comes to an end.
  claim if succeeds and result is :must_shrink(setback) {
    scale > setback.least_scale >= @request.options.min_size
  }

  claim if succeeds and @kept.is_empty() { result is :done(_) }

  // The first attempt finds out whether the first item can be drawn, if that has the first turn.
  claim if succeeds and result is :first_cannot_be_drawn {
    scale == @request.scales[0] and @turns.first() == 0
  }

  claim if succeeds and scale == @request.scales[0] and @turns.first() == 0 {
    (result is :first_cannot_be_drawn) == not @request.can_be_drawn(@kept[0], shape_of)
  }

  var sizes = @plan_by_trial(scale, by_weight, shape_of)
  spec start = sizes
  var board = Board.new(@request.silhouette, @request.options.padding), left_out = List<LeftOut>()
  for turn, rank in @turns {
    invariant board.placed.size + left_out.size == turn
    invariant sizes.planned == start.planned and identical(sizes.misfits, start.misfits)
    invariant sizes.ceilings.size == @kept.size
      and @are_ceilings(sizes.ceilings, board.placed, scale)
    invariant every other in 0..@request.weights.size {
      times_listed(other, board.placed, left_out)
        == @turns[..turn].count(done => @kept.get(done) == other)
    }

    invariant every placed in board.placed {
      any earlier in @turns[..turn] {
        placed.item == @kept[earlier] and placed.size == sizes.current(earlier)
      }
    }

    invariant every placed in board.placed { @request.is_as_drawn(placed, shape_of) }

    invariant every left in left_out {
      any earlier in @turns[..turn] { left.item == @kept[earlier] }
    }

    invariant every j in 0..board.placed.size {
      every i in 0..j { board.placed[i].item != board.placed[j].item }
    }

    invariant every j in 0..left_out.size {
      every i in 0..j { left_out[i].item != left_out[j].item }
    }

    invariant every left in left_out {
      every earlier, other in @kept {
        if other == left.item {
          @request.had_no_room(
            other,
            left.reason,
            sizes.current(earlier),
            @request.placed_before(other, board.placed),
            shape_of,
          )
        }
      }
    }

    invariant every left in left_out {
      every earlier, other in @kept {
        if other == left.item
            and left.reason is :no_room
            and scale > @request.options.min_size
            and is_important(earlier, sizes.current(earlier), @request.options) {
          hopeless.has(earlier)
        }
      }
    }

    invariant @request.are_pins_kept(board.placed)
    invariant @request.are_homes_followed(board.placed, shape_of)

    invariant if @are_hopeless(old hopeless, scale, shape_of) {
      @are_hopeless(hopeless, scale, shape_of)
    }

    invariant if turn > 0 and @turns[0] == 0 and scale == @request.scales[0] {
      @request.can_be_drawn(@kept[0], shape_of)
    }

    (item, size) = (@kept[rank], sizes.current(rank))

    // All that's on the board had an earlier turn, so the board is what this item has to fit among.
    prove every placed in board.placed { @request.has_turn_before(placed.item, item) }
    prove every left in left_out { @request.has_turn_before(left.item, item) }
    prove @request.placed_before(item, board.placed) == board.placed
    prove every other in 0..@kept.size {
      if @kept[other] == item { other == rank }
    }

    spec before = board.placed
    proof first_or_smaller(self, shape_of)
    proof right_size(self, sizes, rank, board.placed, scale)
    proof still_no_room(self, sizes, rank, board.placed, shape_of)
    reason = sizes.misfit(rank) else @place_item(edit board, rank, size, shape_of) else {
      // This item came after the others, so it wasn't in their way.
      prove every left in left_out {
        @request.placed_before(left.item, board.placed) == @request.placed_before(left.item, before)
      }

      proof one_more_turn(before, board.placed, @request, shape_of)

      spec earlier_sizes = sizes
      @hold_down_lighter(edit sizes, rank)
      proof one_more_size(self, earlier_sizes, sizes, turn, before, board.placed, scale)
      continue
    }

    wants_room = reason is :no_room
      and is_important(rank, size, @request.options)
      and scale > @request.options.min_size

    // Important or not, the first item has to fit at some scale, since it sets the others' sizes.
    is_first_try = turn == 0 and rank == 0 and scale == @request.scales[0]
    if is_first_try or (wants_room and not hopeless.has(rank)) {
      match @least_scale_for(rank, @request.weights[@kept[0]], scale, shape_of) {
        none if is_first_try => return :first_cannot_be_drawn
        none => hopeless.add(rank)
        some(least_scale) => if wants_room {
          tried = @turns[..turn + 1].map(done => sizes.current(done))
          return :must_shrink(Setback { sizes: tried, least_scale })
        }
      }
    }

    left_out.push(LeftOut { item, reason })
  }

  prove every rank in 0..@kept.size {
    @request.may_have_size(sizes.current(rank), rank, @kept, board.placed, scale)
  } by {
    right_size(self, sizes, rank, board.placed, scale)
  }

  prove every rank in 0..@kept.size {
    if @request.matters(rank, @kept, board.placed, scale) {
      is_important(rank, sizes.current(rank), @request.options)
    }
  } by {
    right_size(self, sizes, rank, board.placed, scale)
  }

  :done(Cloud { placed: board.placed, left_out, scale })
}

fn is_important(rank: Size, size: ItemSize, options: Options) -> Bool {
  match options.important {
    :above_min_size => size > options.min_size
    :heaviest(count) => rank < count
    :all => true
  }
}
