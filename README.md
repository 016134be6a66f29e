# wordcloud

A Stet package that lays out weighted words or icons inside a silhouette. It places the heaviest
first, and walks each one outward along a spiral until a bit mask of its real shape lands on free
cells, so small items nest into the gaps of large ones. If an important item finds no room, the
whole scale shrinks and it starts again. You get back positions, sizes and the items left out. Give
items homes to say where they go, or to update a cloud so that a viewer can follow it. Give an item
a cap to limit its size.

It has no fonts and draws nothing. You supply the shapes.

## Use it

Add this folder to your project with `stet add DIR local/wordcloud`.

```stet
import random
import local/wordcloud { Item, Mask, Options }

// Returns the cells that an icon occupies. For words, ask your font rasterizer.
fn shape_of(icon: Text, size: Int, rotation: Int) -> Mask {
  var shape = Mask.ellipse(2 * size, size)
  if icon == "ring" { shape.erase(Mask.ellipse(size, size / 2), size / 2, size / 4) }
  shape.turned(rotation)
}

fn main() {
  items: List<Item<Text>> = [
    Item { value: "ring", weight: 90.0 },
    Item { value: "pebble", weight: 20.0 },
    Item { value: "seed", weight: 4.0 },
  ]

  var rng = random.new(7)
  options = Options { min_size: 4, max_size: 60, rotations: [0, 0, 90], padding: 1 }
  cloud = wordcloud.arrange(items, Mask.ellipse(200, 100), edit rng, shape_of, options)
  for placed in cloud.placed {
    Console.print("{items[placed.item].value}: size {placed.size} at {placed.x}, {placed.y}")
  }

  for left in cloud.left_out { Console.print("{items[left.item].value}: {left.reason}") }
}
```

Each `Placement` has the item's index, its `size`, `rotation` and `mask`, and the `x` and `y` of that
mask's top left corner. `placed.occupies(x, y)` says whether a click hit it. An item is left out as
`no_room`, or as `blank` if its mask has no cells. `arrange` fails with `BadWeight` for a weight
that's negative, infinite or NaN, and passes on any failure of your drawing function.

An item *can be drawn* if, at some rotation, it has cells and fits in the silhouette by itself when
its size is one of the scales that `shrink_percent` leads through, from `max_size` to `min_size`,
or its cap if that's less. Taking the heaviest first, the items before the first one that can be
drawn are *set aside*. So an empty answer or an overlong sentence doesn't set the sizes, however
common it is: the others get the cloud that they'd get from the same seed without it. Set-aside items
come first in `left_out`, as `blank` if they have no cells at any rotation at the cloud's scale (or
their cap, if that's less), and otherwise as `no_room`.

The cloud's `scale` is the size that was given to the first item that can be drawn, after any
shrinking and before any cap. If no item can be drawn, it's the first scale, `max_size`. The scale
stays shrunk even if the item that it shrank for is left out in the end, as one that fits alone but
never beside the heavier ones is. To avoid that, set `important` so that it doesn't include that
item.

| Option | Default | Meaning |
|-|-|-|
| `max_size` | The silhouette's shorter side | The scale before any shrinking. Set it lower to skip attempts that can't succeed. It can't be below `min_size` |
| `min_size` | 8 | No item is drawn smaller |
| `growth` | `:square_root` | An item's size is the scale times `f(weight) / f(heaviest weight)`, rounded, where the heaviest is the first item that can be drawn. `f` can also be `:linear`, or `:logarithmic`, which is ln(1 + weight) |
| `rotations` | `[0]` | One or more angles, in degrees. Each item tries its home's or a random one, and then the others. Repeat an angle to make it likelier |
| `padding` | 0 | Cells to keep clear between items |
| `important` | `:above_min_size` | Which items the scale shrinks for: those drawn larger than `min_size`, the `:heaviest(n)` counting from the first that can be drawn, or `:all` |
| `shrink_percent` | 5 | How much each new attempt takes off the scale |

Make a silhouette or a shape with `Mask.of(width, height, (x, y) => …)`, `Mask.rectangle`,
`Mask.ellipse`, `Mask.of_picture("#.#\n###")`, or `Mask.empty` and `set`. `erase` cuts a hole in one,
`grown` and `turned` return a new one, and `has`, `count`, `bounds` and `picture` read it.

## Homes and pins

A `Home` is a cell and a rotation. Write one, as in `Home { x: 100, y: 50, rotation: 90 }`, or get one
from `placed.home()`, which gives a placement's middle and its rotation. A shape's *middle* comes from
the smallest rectangle around its occupied cells: the left column plus half the width, and the top
row plus half the height, both rounded down. `arrange` takes `homes` after `options`, as a list with a
home or `none` for each item.

- At its turn, an item with a home takes the position that fits whose middle is nearest to home, in a
  straight line. Of equally near ones it takes the highest, and then the leftmost.
- It keeps its home's rotation if that fits anywhere, and otherwise takes the first of `rotations`
  that does.
- Angles are in degrees. A home's rotation counts as itself if that number is among `rotations`, or
  else as the first of them that differs from it by a multiple of 360, or else as the first of all.
  So with `[0, -90]`, 270 counts as -90 and 90 as 0. Your drawing function and the placement get the
  rotation that it counts as.
- A home outside the silhouette's width and height counts as the nearest cell within them.
- A home reserves nothing, so an item with an earlier turn may take the place.
- Items without homes walk the spiral. An item takes the same random numbers with or without a home.

Set a home's `is_pinned` to have the item just there or nowhere.

- Pinned items take their turns before all the others, heaviest first.
- A pinned item has one position and rotation. If it has no room there, it's left out or the scale
  shrinks, by the usual rules. Wherever this page asks whether an item has cells or room, or fits by
  itself, only that position and rotation count.
- For any other item, fitting by itself means with nothing else placed, not even pins.
- Sizes, `:heaviest(n)`, which items are set aside, who gets which random numbers and the order of
  both lists all still go by weight.

### Updating a cloud

Give each item the home from its last placement. Indexes change as items come and go, so keep the
homes by something that doesn't, such as the word.

The scale starts and shrinks as it always does. So pass the earlier scale as `max_size` for the
steadiest update, or leave that alone to let the cloud grow. An update with nothing changed gives the
same cloud, whatever the seed, if it has the same pins and caps, the earlier scale is `max_size`, and
the item that set the sizes was placed.

```stet
import random
import local/wordcloud { Home, Item, Mask, Options }

fn shape_of(word: Text, size: Int, rotation: Int) -> Mask {
  Mask.rectangle(word.size * size / 2, size).turned(rotation)
}

fn main() {
  // In the second round, "milk" has gone and "cocoa" is new.
  rounds: List<List<(Text, F64)>> = [
    [("tea", 30.0), ("milk", 12.0), ("coffee", 25.0), ("juice", 6.0)],
    [("tea", 31.0), ("coffee", 26.0), ("juice", 7.0), ("cocoa", 3.0)],
  ]

  pins = Map<Text, Home>.of_pairs([("tea", Home { x: 100, y: 50, is_pinned: true })])
  var earlier = Map<Text, Home>(), rng = random.new(7)
  var options = Options { min_size: 4, rotations: [0, 90], padding: 1 }
  for votes in rounds {
    items = votes.map(((value, weight)) => Item { value, weight })

    // A placement's home isn't pinned, so the pins are looked up first. A new word has no home.
    homes = items.map(item => pins.get(item.value) else earlier.get(item.value))
    cloud = wordcloud.arrange(items, Mask.ellipse(200, 100), edit rng, shape_of, options, homes)

    earlier = Map.of(cloud.placed, placed => (items[placed.item].value, placed.home()))
    options.max_size = cloud.scale  // Leave this out to let the cloud grow.
    for word, home in earlier { Console.print("{word} is at {home.x}, {home.y}") }
  }
}
```

## Caps

A *cap* is the largest size that an item may have, as for an icon that turns blocky when it's drawn
too large. `arrange` takes `caps` after `homes`, as a list with a cap or `none` for each item.

```stet
import random
import local/wordcloud { Item, Mask, Options }

fn shape_of(icon: Text, size: Int, rotation: Int) -> Mask {
  Mask.ellipse(icon.size * size / 3, size).turned(rotation)
}

fn main() {
  items: List<Item<Text>> = [
    Item { value: "logo", weight: 10.0 },
    Item { value: "star", weight: 5.0 },
    Item { value: "dot", weight: 2.0 },
  ]

  // The logo's bitmap is 32 cells high. The sizes are 32, 20 and 8, and the scale is still 40.
  largest = Map<Text, Int>.of_pairs([("logo", 32)])
  caps = items.map(item => largest.get(item.value))

  var rng = random.new(7)
  options = Options { min_size: 4, max_size: 40, growth: :linear }
  cloud = wordcloud.arrange(items, Mask.ellipse(200, 100), edit rng, shape_of, options, caps: caps)
  for placed in cloud.placed { Console.print("{items[placed.item].value}: size {placed.size}") }
}
```

- A capped item has the size that its weight gives it, or its cap if that's less. Your drawing
  function is never asked for it at a larger size. A cap below `min_size` counts as `min_size`.
- The first item that can be drawn sets the sizes even if it's capped, so `scale` may be more than its
  size.
- Wherever this page asks whether an item has cells, has room or fits by itself at some scale, it's at
  its capped size there.

**A heavier item is still never drawn smaller than a lighter one.** So lighter items that would be
larger than a capped one are *held down* to its size. With the logo capped at 16, the sizes above
would be 16, 16 and 8.

- Items of equal weight don't hold each other down.
- An item that's left out holds nothing down, except for pins, whose turns come first. A heavier item
  that isn't pinned holds a pinned one down if it fits by itself at its capped size, even if it's
  then crowded out.
- By `:above_min_size`, an item that's capped or held down at `min_size` isn't important.
- An item that's by itself isn't held down.

## Limits

- Shrinking can bring a thin shape to a size at which it has no cells. It's then left out as `blank`,
  even if it's the heaviest and important, which a higher `min_size` avoids.
- One pin near the edge, or two that clash, can shrink the whole cloud. To avoid that, set `important`
  so that it doesn't include them, and a pin with no room is then left out.
- Logarithmic growth is meant for counts, and is nearly linear for weights below 1.
- A size that's exactly a half may round either way.
- Many items of equal weight are slow from a high `max_size`: 20,000 words in 3840 × 2160 took 46 s,
  against 6 s from their final scale.
- Many capped items are still slow from a high `max_size` if an item whose size follows the scale has
  its turn before they run out of room, or is the one that finds none. "Speed" has examples.

## Demo

This writes an SVG of survey answers in the shape of a heart, using a small font of its own.

    stet build demo/main.stet -o tmp/demo && tmp/demo > tmp/cloud.svg

## What's proved

Here a home or a cap is the one that counts, as described above. So a home is within the
silhouette's width and height and has the one of `rotations` that its own counts as, and a cap is at
least `min_size`.

Whenever `arrange` returns a cloud, whatever masks the drawing function gave it:
- No cell is in the masks of two placed items, and at least `padding` cells are clear between them.
- No placed item's mask has a cell outside the silhouette.
- A pinned item that's placed has its home's middle and rotation.
- Of two placed items, the heavier never has the smaller `size`.
- No placed item is larger than its cap. Both places that call the drawing function keep to it too.
- Every item is either placed once or listed once as left out, and nothing else is listed.
- Both lists have the heaviest first, and items of equal weight in the order that they were given.
- The cloud's `scale` is from `min_size` to `max_size`.
- Sizes are measured from one item, and all the items before it are left out. An item's *size by
  weight* is what the `growth` formula then gives at the cloud's `scale`, but at least `min_size`,
  and no more than the size by weight of the item before it.
- A placed item's `size` is the least of its size by weight, its cap and the sizes of the heavier
  placed items. Only a pinned item may be smaller still, and then it has the capped size of a heavier
  item that isn't pinned.

That list doesn't say that any item gets placed. The next one does, but it's only proved for a
drawing function with no effects, and not for one that reads a file or keeps a cache of glyphs. In
it, an item that's left out is judged at a size that the last rule above allows it.
- A placement's mask is the one that's drawn for its item, at its size and at its rotation, which is
  one of `rotations`.
- Sizes are measured from the first item that can be drawn, and just the items before it are set
  aside. If none can be drawn, all are left out and the scale is `max_size`.
- Any other item is only left out if, at every rotation, it has no cells or has no room at its turn.
- A placed item is at its home if it had room there at its turn.
- Otherwise it keeps its home's rotation if that had room anywhere, and at the rotation that it has,
  it takes the nearest position that had room. Ties go to the highest, and then the leftmost.
- An item is listed as `blank` just when it has no cells at any rotation, and the silhouette has
  some. A set-aside item is judged at the cloud's scale, or its cap if that's less.
- An important item is only left out as `no_room` if the scale is at `min_size`, or if it wouldn't
  fit even by itself at any of the smaller scales that `shrink_percent` leads to.

These rules leave two things only tested:
- Which heavier items hold a pin down. The proofs would let any that isn't pinned do so, even a blank
  one. If that one is capped at `min_size`, they'd also let the pin be left out as unimportant by
  `:above_min_size`.
- That the formula gives the heaviest item the scale itself. Past 2^53, it gives the scale as nearly
  as a float holds it.

`arrange` fails with `BadWeight` just when a weight is negative, infinite or NaN, unless the drawing
function fails with one too, as it might if it arranges a cloud of its own. It never runs forever
unless the drawing function does. The compiler checks that it uses no clock, file or other random
numbers of its own.

`placed.home()` is the placement's middle and rotation, and isn't pinned.

`Mask.of`, `set`, `erase` and `grown` give exactly the cells that they should, `bounds` is the smallest
rectangle around them, and no mask has a cell past its width or height. `has`, `bounds`, `erase` and
`occupies` never panic, whatever numbers they're given.

The proofs of `arrange` are checked for items whose values are Text (proved.stet). The layout never
reads a value. Importing the package proves nothing again. If a claim of your own relies on these,
they're proved for your drawing function, which took a minute for the one under "Use it".

## What's only tested

The proofs would allow a scale that shrank further than it had to, and an item with no home at any
position that fits. So whole clouds are compared with a plain layout that tries every position, one
cell at a time (layout/model.tests). That tests these:
- The scale is the first at which the important items fit, so a blank item or one that fits at no
  smaller scale doesn't shrink it, and no scale is skipped that would have given the cloud.
- Each item takes the first of its rotations that fits, and if it has no home, the first place on the
  spiral.
- Each item takes the random numbers for a rotation and a heading of its own, with or without a home,
  and a seed repeats its cloud.
- Items of equal weight get the same size, apart from what caps do.
- A pinned item is held down by just the heavier items that are placed, or that aren't pinned and fit
  by themselves.

That set-aside items change nothing about the others' cloud, and take no random numbers, is only
tested too. tests/shrinking.tests compares generated clouds with and without them.

That an update with nothing changed gives the same cloud is only tested, on generated clouds with and
without pins and caps (tests/rules.tests). So is that caps of at least the first scale change nothing,
and that a home gives the same cloud as one at the rotation that it counts as.

The plain layout uses the real spiral, whose shape has tests of its own. So do `turned`, `count`,
`picture`, and the shapes that `rectangle`, `ellipse` and `of_picture` make.

Nothing is proved about time or memory. tests/costs.tests limits them for silhouettes with specks
and scratches, for wide padding and for thousands of set-aside or capped items. tests/drawings.tests
limits the drawings for capped icons, and generated clouds are tested to make no run of drawings
four times in a row.

## What's checked at run time

These panic: options outside their ranges, a list of `homes` or `caps` that's neither empty nor as
long as the items, a `set` outside its mask, a `turned` that isn't by right angles, and `home` on a
placement that you built yourself with no cells, or with a middle too far away for an Int. A mask
that's too large for memory stops the program too, whether it comes from its width and height or
from `grown`. No other panic is known, but `arrange` isn't proved to have none.

## Speed

test/large.stet and slow/largest.stet time these. The figures are for an optimized build on one core,
and include drawing the words.

| Words | Silhouette | Time |
|-|-|-|
| 200 | 800 × 600 | 0.1 s |
| 2,000 | 1920 × 1080 | 0.4 s, even if it's riddled with pinholes |
| 20,000 | 1920 × 1080 | 3 s |
| 20,000 | 3840 × 2160 | 11 s |

After a few votes, updating 2,000 words in 1920 × 1080 took from half to four fifths as long as
arranging them afresh, and less still with the earlier scale as `max_size`. Homes that are all on one
cell can take nearly twice as long as the spiral.

A scale is skipped if it would repeat the attempt that just failed, with the same size for each item
up to the one that found no room. So 10,000 equal icons capped at 32 take 4 s in 3840 × 2160,
whether `max_size` is 33 or 2160. This takes your drawing function to give the same mask for the
same value, size and rotation. With every third word capped, 20,000 words there took 16 s. A capped
item that could hold a pin down may be drawn once more in each attempt.

A capped cloud is still slow if it has many capped items, and any item up to the one that finds no
room changes size with the scale, even one that's left out. Each scale then places them all again.
The 10,000 icons took 80 s with the first one uncapped. With the last uncapped, 8,000 took 50 s,
since they all fit and it's that one that finds no room. Cap that item too, or lower `max_size`.

Each shrink starts the layout again. So `important: :all` with far more items than can fit is slow,
and ends with everything at `min_size`. An important item that never fits is also drawn at each of
the smaller scales, to find that out, and an item that's set aside is drawn at every scale.

Finding that the heaviest item can be drawn takes no extra drawing, unless at the first scale it's
blank, or has no room and isn't important, or a pinned item has its turn earlier. Then it's drawn from
`min_size` upward until it fits.
