# Reviews

## 2027-01-07, at 11d46e4: no bug found

### What I tried
All of it was from a separate project that imports the package, apart from slow/largest.stet.
- README.md's three examples, and slow/largest.stet.
- 4,000 small clouds with homes, pins, caps, ties, padding and shapes that vanish or don't grow
  steadily, against a separate layout that tries every position. All were the same.
- 60,000 such clouds, some of whose items had no home, for rules 8, 11, 12 and 13 of NOTES.md. All
  held, with a drawing function that has effects too.
- Weights from 5e-324 to the largest float, -0 and NaN. The extremes of Int for caps, homes and
  sizes, and the largest padding. No items, an empty silhouette, and pictures with CR LF or accents.
- Times for 2,000 to 100,000 words, with ties, caps, pins, 13 angles, wide padding, very long words,
  and silhouettes that are noisy, hollow or long and thin.

### For the owner to decide
Each of these follows README.md or NOTES.md, but could hurt a user. Unless it says otherwise, the
items are the ticket's squares and bars in a 100 × 100 rectangle, with `min_size` 4, `max_size` 20
and linear growth. The words are in the demo's font, as bench/measure.stet makes them.

1. **One cap flattens the lighter items, and can drop one.** This is the open question in NOTES.md.
   Squares of 10, 8 and 6, with the first capped at 9, all get size 9, where the ticket says 9, 16
   and 12. If the second is the icon of the ticket's case 7, which has no cells below size 10, it's
   left out as `blank`, though it has no cap and there's room for it at 16.
2. **A capped item that isn't in the cloud can flatten it too, through a pin.** In a 60 × 18
   rectangle with `min_size` 12 and `padding` 1, take a bar of 10 capped at 12, a square of 9 pinned
   at (30, 9) and a square of 8. The bar is left out, and both squares get size 12. Without the bar
   they get 18 and 16.
3. **The scale stays shrunk for an item that's left out anyway.** Squares of 10, 8 and 6, with the
   first two both pinned at (50, 50), end at scale 5 with sizes 5 and 4, and the second is still left
   out.
4. **The heaviest item sets the sizes even if it's left out, or only just fits.** In a 40 × 40
   rectangle with `important: :heaviest(0)`, a bar of 100 is left out, and squares of 8 and 6 both
   get size 4. Among 2,000 words in 3840 × 2160, a heaviest answer of 420 letters takes the scale
   from 624 to 15, and the time from 2 s to 43 s. In 1920 × 1080 it's set aside, but drawing it at
   every scale takes the time from 1 s to 12 s.
5. **Caps and ties make a large cloud several times slower.** 20,000 words in 3840 × 2160 took 14 s.
   They took 48 s with only the heaviest capped at 16, 73 s with every third capped, and 42 s with
   `important: :all`. With equal weights they took 45 s, which README.md doesn't warn of, and 4 s
   with the final scale as `max_size`.
6. **A pin can be corrected without a word.** With `rotations: [0, -90]`, a bar that's pinned at
   rotation 270 is placed at rotation 0.

## 2027-01-07, at 0b2ec3c: one bug, of speed

### The bug: capped icons take minutes where seconds would do
**Input.** 10,000 items of weight 1, each drawn as `Mask.ellipse(size, size)` and capped at 32, as
icons made from bitmaps of one size would be. The silhouette is `Mask.rectangle(3840, 2160)`, the
seed is 1, and the options have their defaults.

**The right answer** is the cloud that it gives, but in seconds. The three calls in each column below
return clouds that are equal.

| Call | Defaults | `shrink_percent` 1 |
|-|-|-|
| With the caps | **87 s** | **388 s** |
| With no caps | 13 s | 33 s |
| With the caps, and the last scale that's at least 32 as `max_size` | 5 s | 6 s |

**What it did.** Every icon has size 32 at each of the 78 scales from 2160 to 33, so all of those
attempts are the same. One of them takes 8,158 drawings, and the call made just 78 times that many at
size 32. With `shrink_percent` 1 it made 335 times that many. The weights needn't be equal: with
random ones from 1 to 5, it took 86 s with the caps and 11 s without.

README.md warns that caps can be slow and suggests a lower `max_size`, and case 5 above leaves that
to the owner. I count this input as a bug because nearly all of its time goes on repeating a failed
attempt with nothing changed.

### What else I tried
All of it was from separate projects that import the package, apart from the demo. It found no bug.
- 6,000 clouds up to 270 × 140, with homes, pins, caps and shapes wider than 64 cells. Each stayed
  the same with its silhouette moved, blank margins on its shapes, or its items shuffled.
- 300 jigsaws of 24 random pieces, whose silhouettes had just the pieces' cells. Each piece went to
  its known place and rotation.
- Eight large clouds without caps, against the package before caps (77d798f). The clouds and the
  numbers of drawings were the same. So were the times, except with very many pins: 200,000 took
  0.23 s in place of 0.15 s.
- 150 clouds built as native code, JavaScript and Wasm, which agreed, and an importer's release.
- A drawing function that fails at each of its calls in turn, one that arranges a cloud of its own,
  and eight tasks at once whose drawing functions wait.
- How often each rotation and side is chosen over 12,000 seeds, linear sizes and ellipses against
  exact arithmetic, and the demo's SVG, whose strokes neither overlap nor leave the heart.
- Times for a 7016 × 9933 poster, for hollow, dotted and diagonal shapes, for each growth, and for
  homes in a corner or along an edge.

### For the owner to decide
The items and options are as in the first review, unless it says otherwise.

1. **Shrinking for a lighter item can drop the heaviest, even with `important: :all`.** In a 16 × 16
   rectangle, take the icon of the ticket's case 7 with weight 10, and a square of 9. The scale ends
   at 9, the icon is left out as `blank`, and the square is alone at size 8. By itself the icon gets
   16. An update with nothing changed then makes the square 9, which rule 11 allows.
2. **One pin near the edge flattens a cloud that has plenty of room.** Squares of 10, 8 and 6, with
   the second pinned at (2, 50), get sizes 6, 5 and 4. Pinned at (1, 50), it's left out, and the
   others get 20 and 12.
3. **README.md's example of an update keeps the smallest scale that it has ever needed.** A poll of
   60 words in an 800 × 600 ellipse, updated after every 10 votes, was still at scale 92 after 2,000
   votes, where a fresh cloud had 152. Three other polls ended 24% to 39% below a fresh cloud.
4. **Logarithmic growth is nearly linear for weights below 1.** Counts of 9000, 900, 90 and 10 get
   sizes 20, 15, 10 and 5. As shares of their total, they get 20, 4, 4 and 4.
5. **An exact half is sometimes rounded down.** At scale 45, a weight of 7 beside one of 10 gets
   size 31, though 99 in 100 such halves go up. So dividing all the weights by 1,000 changed 7 of
   about 4,000 clouds.
