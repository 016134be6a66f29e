// The items that have been placed so far, and the cells that are still free.

import ./mask { Mask }
import ./search { Route }
import ./sizing { ItemSize }
import ./spiral { Heading }

// Where an item went. `mask` is what the drawing function returned for this size and rotation, and
// (x, y) is the cell of the silhouette that its top left corner is on. That may be outside the
// silhouette, or even negative, if the mask has a blank margin.
pub data Placement { item: Size, x: Int, y: Int, size: ItemSize, rotation: Int, mask: Mask }

// Whether the item occupies this cell of the silhouette.
pub fn Placement.occupies(self, x: Int, y: Int) -> Bool {
  claim result == @covers(x, y)
  claim never panics

  // No mask reaches a cell whose distance from its corner is too large for an Int.
  column = x.checked_sub(@x) else return false
  row = y.checked_sub(@y) else return false
  @mask.has(column, row)
}

internal type Board {
  internal readonly silhouette: ProofOnly<Mask>,
  internal readonly placed: List<Placement>,
  free: Mask,
  padding: Size,
}
  claim are_apart(@placed) and are_inside(@placed, @silhouette)
  // A free cell is in the silhouette, and has no item on it.
  claim @silhouette.contains(@free, 0, 0)
  claim every placement in @placed {
    every x: Int {
      every y: Int { not (placement.covers(x, y) and @free.is_set(x, y)) }
    }
  }

internal fn Board.new(silhouette: Mask, padding: Size) -> Board {
  claim result.placed.is_empty() and result.silhouette == silhouette

  // Any more padding than this would keep the same cells clear, with a larger mask.
  widest = max(silhouette.width, silhouette.height)
  Board {
    silhouette: proof_only(silhouette),
    placed: [],
    free: silhouette,
    padding: min(padding, widest),
  }
}

// Places an item at its first fit along the route. Returns false if there's no room for it.
internal fn Board.place(
  edit self,
  item: Size,
  size: ItemSize,
  rotation: Int,
  take mask: Mask,
  route: Route,
  heading: Heading,
) -> Bool {
  corner = route.first_fit(@free, mask, heading) else return false
  @free.erase(mask, corner.x, corner.y)
  if @padding > 0 {
    @free.erase(mask.grown(@padding), corner.x - @padding, corner.y - @padding)
  }

  @placed.push(Placement { item, x: corner.x, y: corner.y, size, rotation, mask })
  true
}

// The claims are written in terms of these definitions, which are never compiled.

// What `occupies` returns, for numbers of any size.
pub spec fn Placement.covers(self, x: Int, y: Int) -> Bool { @mask.is_set(x - @x, y - @y) }

// No cell is occupied by two items.
pub spec fn are_apart(placed: [Placement]) -> Bool {
  every j in 0..placed.size {
    every i in 0..j {
      every x: Int {
        every y: Int { not (placed[i].covers(x, y) and placed[j].covers(x, y)) }
      }
    }
  }
}

// No item has a cell outside the silhouette.
pub spec fn are_inside(placed: [Placement], silhouette: Mask) -> Bool {
  every placement in placed {
    silhouette.contains(placement.mask, placement.x, placement.y)
  }
}
