# Notes

## Open questions about the spec
None.

## Rules that must always hold
README.md defines the terms. For a pinned item, only its home's position and rotation count as room.

1. No cell is occupied by two items, and no item has a cell outside the silhouette.
2. A heavier item is never drawn smaller than a lighter one, and a cap is no exception. This compares the sizes that are passed to the drawing function, so a long light word can cover more cells than a short heavy one. It only compares placed items, so a lighter one may fill a gap when a heavier one is left out.
3. Every item is either placed once or listed as left out.
4. An item isn't left out if there's room for it when its turn comes, even in a gap inside another item.
5. An important item isn't left out for lack of room while the scale can still shrink, unless it wouldn't fit even by itself at any of the smaller scales. The scale never shrinks for such an item.
6. No item is set aside if it can be drawn. Adding one that can't, and that's heavier than all the rest, changes nothing about where or how large any other item is drawn.
7. An item that has room at its home when its turn comes is placed there, and a pinned item is never placed anywhere else. A home gives the same cloud as one at the rotation that it counts as, which is always one of `rotations`.
8. No item is larger than its cap, and the drawing function is never asked for it at a larger size. Caps that are all at least the first scale change nothing about the cloud.
9. The same items, homes, caps, shapes and random numbers give the same cloud. Skipping a scale never changes that cloud or its `scale`, if the drawing function always gives the same mask for the same value, size and rotation.
10. An update with nothing changed gives the same cloud, whatever the seed, if the item that set the sizes was placed. That means the same items, caps and pins, each placed item's home taken from its placement, and the scale as `max_size`.

## Other rules
- The first item that can be drawn sets the sizes even if it's then left out, as it is when it's blank at the cloud's scale, too large there and not important, or crowded out by pins.
- If all the items that aren't set aside weigh 0, each gets the full scale, or its cap. Otherwise a weight of 0 gets the minimum size.
- The spiral starts at the silhouette's center of mass, and is stretched to the silhouette's proportions. The middle of a shape's occupied cells follows it.
- A mask's blank margin may hang outside the silhouette, so a placement's x or y can be negative.
- Padding applies diagonally too, and not at the silhouette's edge.
- In a silhouette with no cells, nothing is drawn, and every item is left out as `no_room`.
- A placed item is never moved to make room for a later one.
