# Reviews

## 2027-01-07, at 11d46e4: no bug found

### What I tried
All of it was from a separate project that imports the package, apart from slow/largest.stet.
- README.md's three examples, and slow/largest.stet.
- 4,000 small clouds with homes, pins, caps, ties, padding and shapes that vanish or don't grow
  steadily, against a separate layout that tries every position. All were the same.
- 60,000 such clouds, some of whose items had no home, for rules 8, 11, 12 and 13 of NOTES.md. All
  held, with a drawing function that has effects too.
- Weights from 5e-324 to the largest float, -0 and NaN. The extremes of Int for caps, homes and
  sizes, and the largest padding. No items, an empty silhouette, and pictures with CR LF or accents.
- Times for 2,000 to 100,000 words, with ties, caps, pins, 13 angles, wide padding, very long words,
  and silhouettes that are noisy, hollow or long and thin.

### For the owner to decide
Each of these follows README.md or NOTES.md, but could hurt a user. Unless it says otherwise, the
items are the ticket's squares and bars in a 100 × 100 rectangle, with `min_size` 4, `max_size` 20
and linear growth. The words are in the demo's font, as bench/measure.stet makes them.

1. **One cap flattens the lighter items, and can drop one.** This is the open question in NOTES.md.
   Squares of 10, 8 and 6, with the first capped at 9, all get size 9, where the ticket says 9, 16
   and 12. If the second is the icon of the ticket's case 7, which has no cells below size 10, it's
   left out as `blank`, though it has no cap and there's room for it at 16.
2. **A capped item that isn't in the cloud can flatten it too, through a pin.** In a 60 × 18
   rectangle with `min_size` 12 and `padding` 1, take a bar of 10 capped at 12, a square of 9 pinned
   at (30, 9) and a square of 8. The bar is left out, and both squares get size 12. Without the bar
   they get 18 and 16.
3. **The scale stays shrunk for an item that's left out anyway.** Squares of 10, 8 and 6, with the
   first two both pinned at (50, 50), end at scale 5 with sizes 5 and 4, and the second is still left
   out.
4. **The heaviest item sets the sizes even if it's left out, or only just fits.** In a 40 × 40
   rectangle with `important: :heaviest(0)`, a bar of 100 is left out, and squares of 8 and 6 both
   get size 4. Among 2,000 words in 3840 × 2160, a heaviest answer of 420 letters takes the scale
   from 624 to 15, and the time from 2 s to 43 s. In 1920 × 1080 it's set aside, but drawing it at
   every scale takes the time from 1 s to 12 s.
5. **Caps and ties make a large cloud several times slower.** 20,000 words in 3840 × 2160 took 14 s.
   They took 48 s with only the heaviest capped at 16, 73 s with every third capped, and 42 s with
   `important: :all`. With equal weights they took 45 s, which README.md doesn't warn of, and 4 s
   with the final scale as `max_size`.
6. **A pin can be corrected without a word.** With `rotations: [0, -90]`, a bar that's pinned at
   rotation 270 is placed at rotation 0.
