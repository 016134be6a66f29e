// The items that have been placed so far, and the cells that are still free.

import ./home { Home }
import ./mask { Cell, Mask }
import ./search { Route, exact_fit, is_nearer }
import ./sizing { ItemSize }
import ./spiral { Heading }

// Where an item went. `mask` is what the drawing function returned for this size and rotation, and
// (x, y) is the cell of the silhouette that its top left corner is on. That may be outside the
// silhouette, or even negative, if the mask has a blank margin.
pub data Placement { item: Size, x: Int, y: Int, size: ItemSize, rotation: Int, mask: Mask }

// Whether the item occupies this cell of the silhouette.
pub fn Placement.occupies(self, x: Int, y: Int) -> Bool {
  claim result == @covers(x, y)
  claim never panics

  // No mask reaches a cell whose distance from its corner is too large for an Int.
  column = x.checked_sub(@x) else return false
  row = y.checked_sub(@y) else return false
  @mask.has(column, row)
}

// Returns the home that keeps the item where it is, which has its middle and its rotation. It
// isn't pinned.
pub fn Placement.home(self) -> Home {
  claim @is_on(result.x, result.y) and result.rotation == @rotation and not result.is_pinned

  ink = @mask.bounds() else panic("a placed item has cells")
  Home { x: @x + ink.middle().x, y: @y + ink.middle().y, rotation: @rotation }
}

// Where an item's middle goes: at its first fit on the spiral, at its nearest fit to a cell, or on
// a cell and nowhere else.
internal type Target = spiral(Heading) | near(Cell) | on(Cell)

internal type Board {
  internal readonly silhouette: ProofOnly<Mask>,
  internal readonly placed: List<Placement>,
  free: Mask,
  internal readonly padding: Size,
}
  claim are_apart(@placed) and are_inside(@placed, @silhouette)
  claim are_spaced(@placed, @padding)
  claim @free.width == @silhouette.width and @free.height == @silhouette.height
  // The free cells are just those of the silhouette that are clear of each item and its padding.
  claim every x: Int {
    every y: Int {
      @free.is_set(x, y) == is_free(x, y, @silhouette, @placed, @padding)
    }
  }

internal fn Board.new(silhouette: Mask, padding: Size) -> Board {
  claim result.placed.is_empty() and result.silhouette == silhouette and result.padding == padding

  Board { silhouette: proof_only(silhouette), placed: [], free: silhouette, padding }
}

// Places an item at the fit that its target asks for. Returns false if there's no room for it.
internal fn Board.place(
  edit self,
  item: Size,
  size: ItemSize,
  rotation: Int,
  take mask: Mask,
  route: Route,
  target: Target,
) -> Bool {
  proved require @silhouette.is_within(route.bounds)
  claim result == has_room(mask, target.pin(), @silhouette, old @placed, @padding)
  claim if result {
    @placed.last() is some(last) and last.meets(target, @silhouette, old @placed, @padding)
  }

  claim if result {
    @placed.last() is some(last)
      and @placed == old @placed + [last]
      and (last.item, last.size, last.rotation) == (item, size, rotation)
      and last.mask == mask
      and not mask.is_blank()
  } else {
    identical(self, old self)
  }

  prove every left: Int {
    every top: Int {
      @free.contains(mask, left, top) == fits_at(mask, left, top, @silhouette, @placed, @padding)
    }
  }

  fit = match target {
    :spiral(heading) => route.first_fit(@free, mask, heading)
    :near(cell) => route.nearest_fit(@free, mask, cell)
    :on(cell) => exact_fit(@free, mask, cell)
  }

  corner = fit else return false
  placement = Placement { item, x: corner.x, y: corner.y, size, rotation, mask }
  clear_around(edit @free, placement, @padding)
  @placed.push(placement)
  true
}

// Takes an item's cells and its padding out of the free cells.
fn clear_around(edit free: Mask, placement: Placement, padding: Size) {
  proved require free.contains(placement.mask, placement.x, placement.y)
  claim free.width == old free.width and free.height == old free.height
  claim every x: Int {
    every y: Int {
      free.is_set(x, y) == ((old free).is_set(x, y) and not placement.is_near(x, y, padding))
    }
  }

  // Any more padding than this would keep the same cells clear, with a larger mask.
  (across, down) = (min(padding, free.width), min(padding, free.height))
  if padding == 0 {
    free.erase(placement.mask, placement.x, placement.y)
  } else {
    free.erase(placement.mask.grown_by(across, down), placement.x - across, placement.y - down)
  }
}

// The claims are written in terms of these definitions, which are never compiled.

// What `occupies` returns, for numbers of any size.
pub spec fn Placement.covers(self, x: Int, y: Int) -> Bool { @mask.is_set(x - @x, y - @y) }

// Whether a cell is one of the item's or within `padding` of one, across, down or diagonally.
pub spec fn Placement.is_near(self, x: Int, y: Int, padding: Int) -> Bool {
  @mask.is_near(x - @x, y - @y, padding)
}

// No cell of one item is within `padding` of another item.
pub spec fn are_spaced(placed: [Placement], padding: Int) -> Bool {
  every j in 0..placed.size {
    every i in 0..j {
      every x: Int {
        every y: Int {
          not (placed[j].covers(x, y) and placed[i].is_near(x, y, padding))
        }
      }
    }
  }
}

// No cell is occupied by two items.
pub spec fn are_apart(placed: [Placement]) -> Bool {
  every j in 0..placed.size {
    every i in 0..j {
      every x: Int {
        every y: Int { not (placed[i].covers(x, y) and placed[j].covers(x, y)) }
      }
    }
  }
}

// No item has a cell outside the silhouette.
pub spec fn are_inside(placed: [Placement], silhouette: Mask) -> Bool {
  every placement in placed {
    silhouette.contains(placement.mask, placement.x, placement.y)
  }
}

// Whether a cell is in the silhouette, and clear of these items and their padding.
pub spec fn is_free(x: Int, y: Int, silhouette: Mask, placed: [Placement], padding: Int) -> Bool {
  silhouette.is_set(x, y) and not placed.any(placement => placement.is_near(x, y, padding))
}

// Whether each of the mask's cells is free, with its top left corner at (left, top).
pub spec fn fits_at(
  mask: Mask,
  left: Int,
  top: Int,
  silhouette: Mask,
  placed: [Placement],
  padding: Int,
) -> Bool {
  every x: Int {
    every y: Int {
      if mask.is_set(x, y) { is_free(left + x, top + y, silhouette, placed, padding) }
    }
  }
}

// Whether the mask has cells, and fits among these items with its middle on `pin`, or anywhere at
// all if that's none.
pub spec fn has_room(
  mask: Mask,
  pin: Cell?,
  silhouette: Mask,
  placed: [Placement],
  padding: Int,
) -> Bool {
  opaque

  not mask.is_blank() and match pin {
    some(cell) =>
      fits_at(mask, cell.x - mask.middle_x(), cell.y - mask.middle_y(), silhouette, placed, padding)
    none => any left: Int {
      any top: Int { fits_at(mask, left, top, silhouette, placed, padding) }
    }
  }
}

// Whether the item's middle is on this cell.
pub spec fn Placement.is_on(self, x: Int, y: Int) -> Bool {
  @x + @mask.middle_x() == x and @y + @mask.middle_y() == y
}

// No position at which the item fits among the `earlier` ones has its middle nearer to `cell`, or
// as near and higher, or as near and as high and further left.
pub spec fn Placement.is_nearest(
  self,
  cell: Cell,
  silhouette: Mask,
  earlier: [Placement],
  padding: Int,
) -> Bool {
  (goal_x, goal_y) = (cell.x - @mask.middle_x(), cell.y - @mask.middle_y())
  every left: Int {
    every top: Int {
      if fits_at(@mask, left, top, silhouette, earlier, padding) {
        not is_nearer(left, top, @x, @y, goal_x, goal_y)
      }
    }
  }
}

internal spec fn Target.pin(self) -> Cell? {
  if self is :on(cell) { cell } else { none }
}

internal spec fn Placement.meets(
  self,
  target: Target,
  silhouette: Mask,
  earlier: [Placement],
  padding: Int,
) -> Bool {
  match target {
    :spiral(_) => true
    :near(cell) => @is_nearest(cell, silhouette, earlier, padding)
      and (@is_on(cell.x, cell.y) or not has_room(@mask, cell, silhouette, earlier, padding))
    :on(cell) => @is_on(cell.x, cell.y)
  }
}
