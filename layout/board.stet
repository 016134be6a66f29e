// The items that have been placed so far, and the cells that are still free.

import ./mask { Mask }
import ./search { Route }
import ./sizing { ItemSize }
import ./spiral { Heading }

// Where an item went. `mask` is what the drawing function returned for this size and rotation, and
// (x, y) is the cell of the silhouette that its top left corner is on. That may be outside the
// silhouette, or even negative, if the mask has a blank margin.
pub data Placement { item: Size, x: Int, y: Int, size: ItemSize, rotation: Int, mask: Mask }

// Whether the item occupies this cell of the silhouette.
pub fn Placement.occupies(self, x: Int, y: Int) -> Bool { @mask.has(x - @x, y - @y) }

internal type Board { free: Mask, padding: Size, internal readonly placed: List<Placement> }

internal fn Board.new(silhouette: Mask, padding: Size) -> Board {
  // Any more padding than this would keep the same cells clear, with a larger mask.
  widest = max(silhouette.width, silhouette.height)
  Board { free: silhouette, padding: min(padding, widest), placed: [] }
}

// Places an item at its first fit along the route. Returns false if there's no room for it.
internal fn Board.place(
  edit self,
  item: Size,
  size: ItemSize,
  rotation: Int,
  take mask: Mask,
  route: Route,
  heading: Heading,
) -> Bool {
  corner = route.first_fit(@free, mask, heading) else return false
  @free.erase(mask, corner.x, corner.y)
  if @padding > 0 {
    @free.erase(mask.grown(@padding), corner.x - @padding, corner.y - @padding)
  }

  @placed.push(Placement { item, x: corner.x, y: corner.y, size, rotation, mask })
  true
}
