# wordcloud

This Stet package lays out a cloud of words or icons, such as a summary of survey answers or tag
counts. You give it weighted items, a silhouette to fill, random numbers and a function that draws
an item. It returns a position and a size for each item, and lists the items that it left out.

It places the heaviest item first, and walks each one outward along a spiral until its real shape
lands on free cells, so small items nest into the gaps of large ones. If an important item finds no
room, the whole cloud shrinks and the layout starts again. The package has no fonts and paints
nothing, so the shapes come from you.

These rules are proved for every cloud:
- No cell is occupied by two items, and no item has a cell outside the silhouette.
- A heavier item is never drawn smaller than a lighter one.
- Every item is either placed once or listed as left out.

That the cloud shrinks no further than it has to, that items follow the spiral and that a seed
repeats its cloud are only tested. [What's proved](#whats-proved) and
[What's only tested](#whats-only-tested) have the full lists.

## Make a cloud

Add this folder to your project with `stet add DIR local/wordcloud`, and call `arrange`.

```stet
import random
import local/wordcloud { Item, Mask, Options }

// Returns the cells that an icon occupies. For words, ask your font rasterizer.
fn shape_of(icon: Text, size: Int, rotation: Int) -> Mask {
  var shape = Mask.ellipse(2 * size, size)
  if icon == "ring" { shape.erase(Mask.ellipse(size, size / 2), size / 2, size / 4) }
  shape.turned(rotation)
}

fn main() {
  items: List<Item<Text>> = [
    Item { value: "ring", weight: 90.0 },
    Item { value: "pebble", weight: 20.0 },
    Item { value: "seed", weight: 4.0 },
  ]

  var rng = random.new(7)
  options = Options { min_size: 4, max_size: 60, rotations: [0, 0, 90], padding: 1 }
  cloud = wordcloud.arrange(items, Mask.ellipse(200, 100), edit rng, shape_of, options)
  for placed in cloud.placed {
    Console.print("{items[placed.item].value}: size {placed.size} at {placed.x}, {placed.y}")
  }

  for left in cloud.left_out { Console.print("{items[left.item].value}: {left.reason}") }
}
```

It prints this:

```text
ring: size 60 at 40, 20
pebble: size 28 at 11, 19
seed: size 13 at 87, 44
```

The cloud has three parts.
- `placed` has a `Placement` for each item that found room. That gives the item's index, its `size`,
  `rotation` and `mask`, and the `x` and `y` of that mask's top left corner. `placed.occupies(x, y)`
  says whether a click hit it.
- `left_out` has the other items. The reason for each is `no_room`, or `blank` if its mask has no
  cells.
- `scale` is the size that the heaviest item was given, after any shrinking and before any cap. The
  other sizes are shares of it. If the heaviest could never be drawn, as with an empty answer or an
  overlong sentence, it's [set aside](#setting-aside) and the next one sets the sizes.

`arrange` fails with `BadWeight` if a weight is negative, infinite or NaN, and it passes on any
failure of your drawing function. It may call that function many times for one item, and expects the
same mask for the same value, size and rotation.

For a fuller program, see demo/. It writes an SVG of survey answers in the shape of a heart, using a
small font of its own.

    stet build demo/main.stet -o tmp/demo && tmp/demo > tmp/cloud.svg

### Options

| Option | Default | Meaning |
|-|-|-|
| `max_size` | The silhouette's shorter side | This is the scale before any shrinking, and the scale never grows past it. It can't be below `min_size`. |
| `min_size` | 8 | No item is drawn smaller than this. |
| `growth` | `:square_root` | This says how a size follows its weight. It can also be `:linear` or `:logarithmic`. |
| `rotations` | `[0]` | An item may have any of these rotations, in degrees. It tries its home's or a random one, and then the others. Repeat one to make it likelier. |
| `padding` | 0 | This many cells are kept clear between items. |
| `important` | `:above_min_size` | The scale shrinks to make room for these items. They can be those larger than `min_size`, the `:heaviest(n)` or `:all`. |
| `shrink_percent` | 5 | Each new attempt takes this much off the scale. |

### Masks

A silhouette and a shape are both a `Mask`, which is a grid of cells. Make one with
`Mask.of(width, height, (x, y) => …)`, `Mask.rectangle`, `Mask.ellipse`,
`Mask.of_picture("#.#\n###")`, or `Mask.empty` and `set`. `erase` cuts a hole in a mask, `grown` and
`turned` return a new one, and `has`, `count`, `bounds` and `picture` read it.

## Say where items go

A *home* is a cell for an item's middle, and a rotation. The item goes there if it has room, and
otherwise as near as it can. A *pinned* item goes just there or nowhere. Write a home as
`Home { x: 100, y: 50, rotation: 90 }`, and add `is_pinned: true` to pin it. `arrange` takes `homes`
after `options`, as a list with a home or `none` for each item.

Homes also let you update a cloud so that a viewer can follow it. Give each item the home of its
last placement, which `placed.home()` returns. Indexes change as items come and go, so keep the
homes by something that doesn't, such as the word. Pass the earlier scale as `max_size` for the
steadiest update, or leave that alone to let the cloud grow.

```stet
import random
import local/wordcloud { Home, Item, Mask, Options }

fn shape_of(word: Text, size: Int, rotation: Int) -> Mask {
  Mask.rectangle(word.size * size / 2, size).turned(rotation)
}

fn main() {
  // In the second round, "milk" has gone and "cocoa" is new.
  rounds: List<List<(Text, F64)>> = [
    [("tea", 30.0), ("milk", 12.0), ("coffee", 25.0), ("juice", 6.0)],
    [("tea", 31.0), ("coffee", 26.0), ("juice", 7.0), ("cocoa", 3.0)],
  ]

  pins = Map<Text, Home>.of_pairs([("tea", Home { x: 100, y: 50, is_pinned: true })])
  var earlier = Map<Text, Home>(), rng = random.new(7)
  var options = Options { min_size: 4, rotations: [0, 90], padding: 1 }
  for votes in rounds {
    items = votes.map(((value, weight)) => Item { value, weight })

    // A placement's home isn't pinned, so the pins are looked up first. A new word has no home.
    homes = items.map(item => pins.get(item.value) else earlier.get(item.value))
    cloud = wordcloud.arrange(items, Mask.ellipse(200, 100), edit rng, shape_of, options, homes)

    earlier = Map.of(cloud.placed, placed => (items[placed.item].value, placed.home()))
    options.max_size = cloud.scale  // Leave this out to let the cloud grow.
    Console.print(earlier.map((word, home) => "{word} ({home.x}, {home.y})").join(", "))
  }
}
```

It prints each word's middle in both rounds:

```text
tea (100, 50), coffee (138, 51), milk (56, 62), juice (103, 27)
tea (100, 50), coffee (138, 51), juice (103, 26), cocoa (71, 54)
```

## Limit an item's size

A *cap* is the largest size that an item may have, as for an icon that turns blocky when it's drawn
too large. `arrange` takes `caps` after `homes`, as a list with a cap or `none` for each item.

```stet
import random
import local/wordcloud { Item, Mask, Options }

fn shape_of(icon: Text, size: Int, rotation: Int) -> Mask {
  Mask.ellipse(icon.size * size / 3, size).turned(rotation)
}

fn main() {
  items: List<Item<Text>> = [
    Item { value: "logo", weight: 10.0 },
    Item { value: "star", weight: 5.0 },
    Item { value: "dot", weight: 2.0 },
  ]

  // The logo's bitmap is 32 cells high.
  largest = Map<Text, Int>.of_pairs([("logo", 32)])
  caps = items.map(item => largest.get(item.value))

  var rng = random.new(7)
  options = Options { min_size: 4, max_size: 40, growth: :linear }
  cloud = wordcloud.arrange(items, Mask.ellipse(200, 100), edit rng, shape_of, options, caps: caps)
  Console.print("scale {cloud.scale}")
  for placed in cloud.placed { Console.print("{items[placed.item].value}: size {placed.size}") }
}
```

It prints this:

```text
scale 40
logo: size 32
star: size 20
dot: size 8
```

A heavier item is still never drawn smaller than a lighter one. So lighter items that would be
larger than a capped one are *held down* to its size. With the logo capped at 16, the sizes would be
16, 16 and 8.

## Limits

- The scale stays shrunk even if the item that it shrank for is left out in the end. That happens to
  an item that fits by itself, but never beside the heavier ones. To avoid it, set `important` so
  that it doesn't include that item.
- One pin near the edge, or two that clash, can shrink the whole cloud. To avoid that, set
  `important` so that it doesn't include them, and a pin with no room is then left out.
- Shrinking can bring a thin shape to a size at which it has no cells. It's then left out as
  `blank`, even if it's the heaviest and important. A higher `min_size` avoids that.
- A few small items cluster in the middle, since the scale never grows to fill the silhouette.
- Logarithmic growth is meant for counts, and is nearly linear for weights below 1.

These mistakes in a call cause a panic:
- An option is outside its range.
- A list of `homes` or `caps` is neither empty nor as long as the items.
- `set` is given a cell outside its mask, or `turned` is given a rotation that isn't by right
  angles.
- `home` is called on a placement that you built yourself with no cells, or with a middle too far
  away for an Int.

A mask that's too large for memory stops the program too, whether it comes from its width and height
or from `grown`. No other panic is known, but `arrange` isn't proved to have none.

## Speed

These times are for an optimized build on one core, and include drawing the words. test/large.stet
and slow/largest.stet measure them.

| Words | Silhouette | Time |
|-|-|-|
| 200 | 800 × 600 | 0.1 s |
| 2,000 | 1920 × 1080 | 0.4 s, even if it's riddled with pinholes |
| 20,000 | 1920 × 1080 | 3 s |
| 20,000 | 3840 × 2160 | 11 s, or 16 s with every third word capped |

After a few votes, updating 2,000 words in 1920 × 1080 took from half to four fifths as long as
arranging them afresh, and less still with the earlier scale as `max_size`.

Each shrink starts the layout again, so a lower `max_size` saves the attempts that can't succeed.
These clouds are slow:
- Many items of equal weight are slow from a high `max_size`. In 3840 × 2160, 20,000 such words took
  46 s, against 6 s from their final scale.
- `important: :all` is slow if far more items are given than can fit, and it ends with everything at
  `min_size`.
- Many capped items are slow if any item up to the one that finds no room changes size with the
  scale, even one that's left out. If none does, the scale is [skipped](#shrinking). So 10,000 equal
  icons capped at 32 take 4 s in 3840 × 2160, whether `max_size` is 33 or 2160, but they took 80 s
  with the first one uncapped. With the last uncapped, 8,000 took 50 s, since they all fit and it's
  that one that finds no room. Cap that item too, or lower `max_size`.
- Homes that are all on one cell can take nearly twice as long as the spiral.

Some items are drawn outside their turns, which matters if your drawing function is slow:
- An important item that never fits is drawn at each of the smaller scales, to find that out.
- An item that's set aside is drawn at every scale.
- A capped item that could hold a pin down may be drawn once more in each attempt.
- The heaviest item is drawn from `min_size` upward until it fits, if at the first scale it's blank,
  or has no room and isn't important, or a pinned item has its turn earlier. Otherwise, finding that
  it can be drawn takes no extra drawing.

## The exact rules

### Turns

Each attempt gives every item one *turn*, in which it's placed or left out. Pinned items take their
turns before all the others. Otherwise the heaviest goes first, and items of equal weight go in the
order that they were given.

Pins change only the turns. Sizes, `:heaviest(n)`, which items are set aside, which item gets which
random numbers and the order of both lists all go by weight.

An item *fits by itself* if it has cells, and has room with nothing else placed, not even pins.
Wherever this page asks whether an item has cells, has room or fits by itself, a pinned item counts
only at its own position and rotation, and a capped item is at its capped size.

### Setting aside

An item *can be drawn* if, at some rotation, it fits by itself when its size is one of the scales
that `shrink_percent` leads through, from `max_size` to `min_size`, or its cap if that's less.
Taking the heaviest first, the items before the first one that can be drawn are *set aside*.

Set-aside items take no random numbers, and the others get the cloud that they'd get from the same
seed without them. They come first in `left_out`. One is `blank` if it has no cells at any rotation
at the cloud's scale, or at its cap if that's less, and otherwise it's `no_room`. If no item can be
drawn, the cloud's `scale` is `max_size`.

### Sizes

An item's *size by weight* is the scale times `f(weight) / f(heaviest weight)`, rounded, and at
least `min_size`. The heaviest is the first item that can be drawn, and `f` is the `growth`, where
`:logarithmic` is ln(1 + weight). A size that's exactly a half may round either way.

An item's *capped size* is its size by weight, or its cap if that's less. A cap below `min_size`
counts as `min_size`, and your drawing function is never asked for an item above its cap. The first
item that can be drawn sets the sizes even if it's capped, so `scale` may be more than its size.

An item has its capped size unless a heavier one holds it down.
- Items of equal weight don't hold each other down.
- An item that's left out holds nothing down, except for pins, whose turns come first. A heavier
  item that isn't pinned holds a pinned one down if it fits by itself at its capped size, even if
  it's then crowded out.
- An item that's by itself isn't held down.

### Shrinking

The scale shrinks when an important item has no room, unless that item wouldn't fit by itself at any
smaller scale. It never shrinks for a blank item, or below `min_size`.
- `:heaviest(n)` counts from the first item that can be drawn.
- `:above_min_size` goes by an item's size at the scale that's being tried. So an item isn't
  important once it's at `min_size`, whether it shrank to that, is capped there or is held down
  there.

A scale is skipped if it would repeat the attempt that just failed, with the same size for each item
up to the one that found no room.

### Homes

A shape's *middle* comes from the smallest rectangle around its occupied cells. It's the left column
plus half the width, and the top row plus half the height, both rounded down.
- At its turn, an item with a home takes the position that fits whose middle is nearest to home, in
  a straight line. Of equally near ones it takes the highest, and then the leftmost.
- It keeps its home's rotation if that fits anywhere, and otherwise takes the first of `rotations`
  that does.
- A pinned item has one position and rotation. If it has no room there, it's left out or the scale
  shrinks, by the usual rules.
- A home reserves nothing, so an item with an earlier turn may take the place.
- Items without homes walk the spiral. An item takes the same random numbers with or without a home.

Every home, pinned or not, is corrected to fit the silhouette and the options.
- A home outside the silhouette's width and height counts as the nearest cell within them.
- A home's rotation counts as itself if that number is among `rotations`, or else as the first of
  them that differs from it by a multiple of 360, or else as the first of all. So with `[0, -90]`,
  270 counts as -90 and 90 as 0. Your drawing function and the placement get the rotation that it
  counts as.

In an update, the scale starts and shrinks as it always does. An update with nothing changed gives
the same cloud, whatever the seed, if it has the same pins and caps, the earlier scale is
`max_size`, and the item that set the sizes was placed.

## What's proved

Whenever `arrange` returns a cloud, these hold, whatever your drawing function does:
- No cell is in the masks of two placed items, and at least `padding` cells are clear between them.
- No placed item's mask has a cell outside the silhouette.
- Every item is either placed once or listed once as left out, and nothing else is listed.
- Both lists have the heaviest first, and items of equal weight in the order that they were given.
- Of two placed items, the heavier never has the smaller `size`.
- No placed item is larger than its cap, and the drawing function is never asked for an item above
  its cap.
- A pinned item that's placed has its home's middle and rotation.
- The cloud's `scale` is from `min_size` to `max_size`.
- Sizes are measured from one item, and all the items before it are left out.
- A placed item's `size` is the least of its size by weight, its cap and the sizes of the heavier
  placed items. Only a pinned item may be smaller still, and then it has the capped size of a
  heavier item that isn't pinned.

That list doesn't say that any item gets placed. The next one does, but it's only proved for a
drawing function with no effects, and not for one that reads a file or keeps a cache of glyphs.
- A placement's mask is the one that's drawn for its item, at its size and at its rotation, which is
  one of `rotations`.
- Sizes are measured from the first item that can be drawn, and just the items before it are set
  aside. If none can be drawn, all are left out and the scale is `max_size`.
- Any other item is only left out if, at every rotation, it has no cells or has no room at its turn.
- An item is listed as `blank` just when it has no cells at any rotation, and the silhouette has
  some.
- A placed item is at its home if it had room there at its turn.
- Otherwise it keeps its home's rotation if that had room anywhere, and at the rotation that it has,
  it takes the nearest position that had room. Ties go to the highest, and then the leftmost.
- An important item is only left out as `no_room` if the scale is at `min_size`, or if it wouldn't
  fit even by itself at any of the smaller scales.

These are proved too:
- `arrange` fails with `BadWeight` just when a weight is negative, infinite or NaN.
- `arrange` never runs forever unless the drawing function does, and it uses no clock, file or other
  random numbers of its own.
- `placed.home()` is the placement's middle and rotation, and isn't pinned.
- `Mask.of`, `set`, `erase` and `grown` give exactly the cells that they should, `bounds` is the
  smallest rectangle around them, and no mask has a cell past its width or height.
- `has`, `bounds`, `erase` and `occupies` never panic, whatever numbers they're given.

### The fine print

- In these promises, a home or a cap is the one that it counts as.
- The claims also keep each size by weight to no more than the one before it, so that no rounding
  can put two out of order.
- An item that's left out is judged at a size that the rule for a placed item's `size` would allow
  it. A set-aside item is judged at the cloud's scale, or its cap if that's less.
- The promise about what the drawing function is asked for is proved at each of the two places that
  call it.
- A drawing function may fail with a `BadWeight` of its own, as it might if it arranges another
  cloud. `arrange` passes that on.
- The proofs of `arrange` are checked for items whose values are Text, in proved.stet. The layout
  never reads a value.
- Importing the package proves nothing again. If a claim of your own relies on these, they're proved
  for your drawing function, which took less than a minute for the one in the first example.

## What's only tested

The proofs would allow a scale that shrank further than it had to, and an item with no home at any
position that fits. So tests/plain_layout.tests compares whole clouds with those of a plain layout,
which tries every position, one cell at a time. That tests these rules:
- The scale is the first at which the important items fit, so a blank item or one that fits at no
  smaller scale doesn't shrink it, and no scale is skipped that would have given the cloud.
- Each item takes the first of its rotations that fits, and if it has no home, the first place on
  the spiral.
- Each item takes the random numbers for a rotation and a heading of its own, with or without a
  home, and a seed repeats its cloud.
- The heaviest item's size by weight is the scale itself. Past 2^53, it's the scale as nearly as a
  float holds it.
- Items of equal weight get the same size, apart from what caps do.
- A pinned item is held down by just the heavier items that are placed, or that aren't pinned and
  fit by themselves. The proofs would let any heavier item that isn't pinned do so, even a blank
  one. If that one is capped at `min_size`, they'd also let the pin be left out as unimportant by
  `:above_min_size`.

These rules are tested on generated clouds:
- Set-aside items change nothing about the others' cloud, and take no random numbers.
- An update with nothing changed gives the same cloud, with or without pins and caps.
- Caps that are all at least the first scale change nothing.
- A home gives the same cloud as one at the rotation that it counts as.

The plain layout uses the real spiral, whose shape has tests of its own. So do `turned`, `count`,
`picture`, and the shapes that `rectangle`, `ellipse` and `of_picture` make.

Nothing is proved about time or memory. tests/costs.tests limits them for silhouettes with specks
and scratches, for wide padding and for thousands of set-aside or capped items. It also limits the
drawings for capped icons, and checks that generated clouds make no run of drawings four times in a
row.
