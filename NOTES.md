# Notes

## Open questions about the spec
- **Which items are "important"?** The spec doesn't say. By default they're the items that would be drawn larger than the minimum size, at the scale that's being tried. So an item stops being important once shrinking has brought it down to the minimum. The caller can choose the heaviest few, or all of them, instead.
- **May a lighter item be drawn when a heavier one is left out?** Here it may, since that's how small items fill the gaps. An item that's left out has no size, so rule 3 doesn't compare it.
- **Should an item that can't be drawn set the sizes of the others?** Here every size is a share of the heaviest weight, even if that item is blank or never fits. So if a survey's commonest answer is the empty one, the real answers come out small. The alternative is to measure from the heaviest item that can be placed.
- **Should the scale stay shrunk when shrinking didn't help?** An important item that fits alone, but never beside the heavier ones, takes the scale down and is still left out. The alternative is to go back to a larger scale without it, which takes more attempts.
- **What does "smaller" measure?** Here it's the size that's passed to the caller's drawing function, and not the number of cells. A long light word can cover more cells than a short heavy one.

## Rules that must always hold
1. No cell is occupied by two items.
2. No item has a cell outside the silhouette.
3. A heavier item is never drawn smaller than a lighter one.
4. Every item is either placed once or listed as left out.
5. An item isn't left out if there's room for it when its turn comes, even in a gap inside another item.
6. An important item isn't left out for lack of room while the scale can still shrink, unless it wouldn't fit even alone at any of the smaller scales. The scale never shrinks for such an item.
7. The same items, shapes and random numbers give the same cloud.

## Other rules
- Items of equal weight get the same size, and are placed in the order that they were given.
- A weight of 0 gets the minimum size. If all the weights are 0, each gets the full scale.
- The spiral starts at the silhouette's center of mass, and is stretched to the silhouette's proportions. The middle of a shape's occupied cells follows it.
- A mask's blank margin may hang outside the silhouette, so a placement's x or y can be negative.
- Padding applies between items, diagonally too, and not at the silhouette's edge.
- The scale never grows past `max_size`, so a few small items cluster in the middle.
- A blank item never shrinks the scale. In a silhouette with no cells, nothing is drawn, and every item is left out as `no_room`.
- A placed item is never moved to make room for a later one.
