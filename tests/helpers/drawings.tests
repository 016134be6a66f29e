// Logs the calls that a drawing function gets, and finds work that's done over and over.
import random
import wordcloud { Cloud, Home, Item, Mask, Options, arrange }

pub data Drawing { item: Int, size: Int, rotation: Int }

// Calls `arrange`, and also returns the drawings that it asked for, in order. It expects none of
// them to be below the minimum size or above the item's cap.
pub fn arrange_logged<T>(
  items: [Item<T>],
  silhouette: Mask,
  edit rng: random.Rng,
  shape_of: fn(T, Int, Int) -> Mask,
  options: Options,
  homes: [Home?] = [],
  caps: [Int?] = [],
) -> (Cloud, List<Drawing>) {
  indexed = List.filled_by(items.size, item => Item { value: item, weight: items[item].weight })
  var drawings = List<Drawing>()
  cloud = arrange(indexed, silhouette, edit rng, (item, size, rotation) => {
    drawings.push(Drawing { item, size, rotation })
    shape_of(items[item].value, size, rotation)
  }, options, homes, caps)

  for drawing in drawings {
    cap = (caps.get(drawing.item) else none) else Int.max_value()
    expect options.min_size <= drawing.size <= max(cap, options.min_size)
  }

  (cloud, drawings)
}

// Returns a run of drawings that's made four times in a row, if there is one. Three can each have a
// purpose, as when an item is tried, then tried by itself, and then looked at to see if it's blank.
pub fn repeated_run(drawings: [Drawing]) -> List<Drawing>? {
  for length in 1..=drawings.size / 4 {
    var repeated = 0
    for at in length..drawings.size {
      repeated = if drawings[at] == drawings[at - length] { repeated + 1 } else { 0 }
      if repeated == 3 * length { return copy drawings[at - length + 1..at + 1] }
    }
  }

  none
}

test "a run is found if it's made four times in a row" {
  drawings = [9, 1, 2, 1, 2, 1, 2, 1, 2].map(item => Drawing { item, size: 1, rotation: 0 })
  expect repeated_run(drawings) == copy drawings[1..3]
  expect repeated_run(drawings[..8]) is none
}
