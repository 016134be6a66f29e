// Makes the clouds of examples, and reads them.
import random
import wordcloud { Cloud, Home, Item, Mask, Options, Reason }
import ./drawings { Drawing, arrange_logged }
import ./shapes { Shape, draw }

// All that a caller says about one item.
pub data Entry { shape: Shape, weight: F64, home: Home?, cap: Int? }

pub fn entry(shape: Shape, weight: Int, home: Home? = none, cap: Int? = none) -> Entry {
  Entry { shape, weight: F64(weight), home, cap }
}

pub fn at(x: Int, y: Int, rotation: Int = 0) -> Home { Home { x, y, rotation } }

pub fn pin(x: Int, y: Int, rotation: Int = 0) -> Home { Home { x, y, rotation, is_pinned: true } }

pub fn usual() -> Options { Options { min_size: 4, max_size: 20, growth: :linear } }

pub fn items_of(entries: [Entry]) -> List<Item<Shape>> {
  entries.map(given => Item { value: given.shape, weight: given.weight })
}

pub fn cloud_of(
  entries: [Entry],
  seed: Int = 1,
  options: Options = usual(),
  silhouette: Mask = Mask.rectangle(100, 100),
) -> Cloud {
  cloud_and_drawings(entries, seed, options, silhouette).0
}

// Like a caller, this passes no list of homes or of caps if no item has one.
pub fn cloud_and_drawings(
  entries: [Entry],
  seed: Int = 1,
  options: Options = usual(),
  silhouette: Mask = Mask.rectangle(100, 100),
) -> (Cloud, List<Drawing>) {
  var rng = random.new(seed)
  arrange_logged(
    items_of(entries),
    silhouette,
    edit rng,
    draw,
    options,
    if entries.all(given => given.home is none) { [] } else { entries.map(given => given.home) },
    if entries.all(given => given.cap is none) { [] } else { entries.map(given => given.cap) },
  )
}

// Lists each placed item's index and size.
pub fn sizes_in(cloud: Cloud) -> List<(Int, Int)> {
  cloud.placed.map(placed => (Int(placed.item), Int(placed.size)))
}

// Lists each placed item's index, size, middle and rotation.
pub fn places_in(cloud: Cloud) -> List<(Int, Int, Home)> {
  cloud.placed.map(placed => (Int(placed.item), Int(placed.size), placed.home()))
}

// Lists each left-out item's index and reason.
pub fn reasons_in(cloud: Cloud) -> List<(Int, Reason)> {
  cloud.left_out.map(left => (Int(left.item), left.reason))
}
