# Notes

## Open questions about the spec
- **Which items are "important"?** The spec doesn't say. By default they're the items that would be drawn larger than the minimum size. The caller can choose the heaviest few, or all of them, instead.
- **May a lighter item be drawn when a heavier one is left out?** Here it may, since that's how small items fill the gaps. An item that's left out has no size, so rule 3 doesn't compare it.
- **What does "smaller" measure?** Here it's the size that's passed to the caller's drawing function, and not the number of cells. A long light word can cover more cells than a short heavy one.

## Rules that must always hold
1. No cell is occupied by two items.
2. No item has a cell outside the silhouette.
3. A heavier item is never drawn smaller than a lighter one.
4. Every item is either placed once or listed as left out.
5. An item isn't left out if there's room for it, even in a gap inside another item.
6. An important item isn't left out for lack of room while the scale can still shrink.
7. The same items, shapes and random numbers give the same cloud.
