# Notes

## Open questions about the spec
None.

## Rules that must always hold
1. No cell is occupied by two items.
2. No item has a cell outside the silhouette.
3. A heavier item is never drawn smaller than a lighter one. A cap is no exception: the lighter items are *held down* to the capped one's size.
4. Every item is either placed once or listed as left out.
5. An item isn't left out if there's room for it when its turn comes, even in a gap inside another item. For a pinned item, here and in rules 6, 8 and 9, only its home's position and rotation count.
6. An important item isn't left out for lack of room while the scale can still shrink, unless it wouldn't fit even alone at any of the smaller scales. The scale never shrinks for such an item.
7. The same items, homes, caps, shapes and random numbers give the same cloud.
8. Adding an item that's heavier than all the rest, and can't be drawn, changes nothing about where or how large any other item is drawn.
9. No item is set aside if it can be drawn. README.md defines both terms.
10. An item that has room at its home when its turn comes is placed there, and a pinned item is never placed anywhere else.
11. An update with nothing changed gives the same cloud, whatever the seed, if the item that set the sizes was placed. That means the same items, caps and pins, each placed item's home taken from its placement, and the scale as `max_size`.
12. No item is larger than its cap, and the drawing function is never asked for it at a larger size. A cap below `min_size` counts as `min_size`.
13. Caps that are all at least the first scale change nothing about the cloud.
14. A home at any rotation gives the same cloud as one at the rotation that it counts as, which is always one of `rotations`. README.md says which.
15. Skipping a scale never changes the cloud, its `scale` included, if the drawing function always gives the same mask for the same value, size and rotation.

## Other rules
- By default, the important items are those that would be drawn above the minimum size, at the scale that's being tried. So an item stops being important once shrinking has brought it down to the minimum, and isn't important if it's capped or held down there.
- A lighter item may be placed when a heavier one is left out, since that's how small items fill the gaps. An item that's left out has no size, so rule 3 doesn't compare it.
- "Smaller" means the size that's passed to the drawing function, and not the number of cells. A long light word can cover more cells than a short heavy one.
- The scale stays shrunk even if the item that it shrank for is left out in the end.
- The first item that can be drawn sets the sizes even if it's then left out, as it is when it's blank at the cloud's scale, too large there and not important, or crowded out by pins.
- Set-aside items take no random numbers, so a call in which no item can be drawn takes none.
- Items of equal weight get the same size, unless a cap makes one smaller or only one is pinned and held down. They take their turns in the order that they were given, except that pinned ones go first.
- A weight of 0 gets the minimum size. If all the items that aren't set aside weigh 0, each gets the full scale, or its cap.
- The spiral starts at the silhouette's center of mass, and is stretched to the silhouette's proportions. The middle of a shape's occupied cells follows it.
- A mask's blank margin may hang outside the silhouette, so a placement's x or y can be negative.
- Padding applies between items, diagonally too, and not at the silhouette's edge.
- The scale never grows past `max_size`, so a few small items cluster in the middle.
- A blank item never shrinks the scale. In a silhouette with no cells, nothing is drawn, and every item is left out as `no_room`.
- A placed item is never moved to make room for a later one.
- A pin is corrected like any other home. If it's outside the silhouette's width and height, or its rotation isn't among `rotations`, the item is pinned to the cell and rotation that those count as.
- A home that's taken from a placement isn't pinned, even if the item was.
- A capped item holds down only the items that are strictly lighter, and only if it's placed.
- A pinned item has its turn before the heavier ones that aren't pinned. So each of those holds it down if it fits by itself at its capped size, even if it's then crowded out.
- An item that's by itself isn't held down, so rules 6 and 9 judge it at its own capped size.
