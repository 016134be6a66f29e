// Lays out a large cloud, prints how long it took, and checks the rules on every cell.

import random
import wordcloud { Cloud, Home, Item, Mask, Options }
import /demo/lettering { Lettering }

pub data Broken { rule: Text }

// Made-up words whose weights fall off as real tag counts do.
fn tags(count: Size, edit rng: random.Rng) -> List<Item<Text>> {
  List.filled_by(count, rank => {
    var word = ""
    for _ in 0..rng.between(3, 10) { word.push_char(Char('a' + u8(rng.below(26)))) }
    Item { value: word, weight: 1e6 / F64(rank + 1) }
  })
}

fn check_rules(cloud: Cloud, items: [Item<Text>], silhouette: Mask) {
  listed = cloud.placed.map(placed => placed.item) + cloud.left_out.map(left => left.item)
  if listed.sorted() != List.filled_by(items.size, item => Size(item)) {
    fail Broken { rule: "every item is listed once" }
  }

  by_weight = cloud.placed.sorted_by(placed => items[placed.item].weight)
  if not by_weight.map(placed => placed.size).is_sorted() {
    fail Broken { rule: "a heavier item is never smaller" }
  }

  var taken = Mask.empty(silhouette.width, silhouette.height)
  for placed in cloud.placed {
    for y in placed.y..placed.y + placed.mask.height {
      for x in placed.x..placed.x + placed.mask.width {
        if not placed.occupies(x, y) { continue }
        if not silhouette.has(x, y) { fail Broken { rule: "no cell is outside the silhouette" } }
        if taken.has(x, y) { fail Broken { rule: "no cell has two items" } }
        taken.set(x, y)
      }
    }
  }
}

pub fn run(name: Str, count: Size, silhouette: Mask, options: Options) {
  var rng = random.new(1)
  _ = measure(name, tags(count, edit rng), silhouette, edit rng, options)
}

// Gives a third of a cloud's words a few more votes, and times an update against a fresh layout.
pub fn run_update(name: Str, count: Size, silhouette: Mask, options: Options) {
  var rng = random.new(1), items = tags(count, edit rng)
  earlier = measure(name, items, silhouette, edit rng, options)

  var homes = List<Home?>.filled(count, none)
  for placed in earlier.placed { homes[placed.item] = placed.home() }
  for edit item in items {
    if rng.below(3) == 0 { item.weight *= 1.05 }
  }

  steady = Options { ..options, max_size: earlier.scale }
  _ = measure("  afresh", items, silhouette, edit rng, options)
  _ = measure("  updated", items, silhouette, edit rng, options, homes)
  _ = measure("  afresh from its scale", items, silhouette, edit rng, steady)
  _ = measure("  updated from its scale", items, silhouette, edit rng, steady, homes)
}

// Caps every third word, so that many others are held down, and pins the lightest.
pub fn run_capped(name: Str, count: Size, silhouette: Mask, options: Options) {
  var rng = random.new(1), homes = List<Home?>.filled(count, none)
  homes[count - 1] = Home { x: silhouette.width / 2, y: silhouette.height / 2, is_pinned: true }
  caps = List.filled_by(count, rank => {
    if rank % 3 == 0 { some(options.min_size + 1 + 10_000 / (rank + 100)) } else { none }
  })

  cloud = measure(name, tags(count, edit rng), silhouette, edit rng, options, homes, caps)
  if cloud.placed.any(placed => caps[placed.item] is some(cap) and placed.size > cap) {
    fail Broken { rule: "no item is larger than its cap" }
  }
}

// Round icons that are all capped at 32, as they would be if they came from bitmaps of one size.
// Their weights count up from 1 to `heaviest`, and then start again.
pub fn run_icons(name: Str, count: Size, heaviest: Int, silhouette: Mask, options: Options) {
  items = List.filled_by(count, at => Item<Text> { value: "disc", weight: F64(1 + at % heaviest) })
  var rng = random.new(1)
  start = Clock.monotonic()
  cloud = wordcloud.arrange(
    items,
    silhouette,
    edit rng,
    (_, size, _) => Mask.ellipse(size, size),
    options,
    caps: List.filled(count, some(32)),
  )

  report(name, cloud, items.size, Clock.monotonic() - start)
  check_rules(cloud, items, silhouette)
}

fn report(name: Str, cloud: Cloud, count: Size, took: Duration) {
  Console.print("{name}: {cloud.placed.size} of {count} at scale {cloud.scale} in {took.ms()} ms")
}

fn measure(
  name: Str,
  items: [Item<Text>],
  silhouette: Mask,
  edit rng: random.Rng,
  options: Options,
  homes: [Home?] = [],
  caps: [Int?] = [],
) -> Cloud {
  start = Clock.monotonic()
  cloud = wordcloud.arrange(
    items,
    silhouette,
    edit rng,
    (word, size, rotation) => Lettering.of(word, size, rotation).mask(),
    options,
    homes,
    caps,
  )

  report(name, cloud, items.size, Clock.monotonic() - start)
  check_rules(cloud, items, silhouette)

  for left in cloud.left_out {
    size = F64(cloud.scale) * (items[left.item].weight / items[0].weight).sqrt()
    if size.round() > F64(options.min_size) { fail Broken { rule: "important items are placed" } }
  }

  cloud
}
