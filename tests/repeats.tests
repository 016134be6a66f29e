// Finds work that's done over and over, from the calls that a drawing function got.

pub data Drawing { item: Int, size: Int, rotation: Int }

// Returns a run of drawings that's made four times in a row, if there is one. Three can each have a
// purpose, as when an item is tried, then tried by itself, and then looked at to see if it's blank.
pub fn repeated_run(drawings: [Drawing]) -> List<Drawing>? {
  for length in 1..=drawings.size / 4 {
    var repeated = 0
    for at in length..drawings.size {
      repeated = if drawings[at] == drawings[at - length] { repeated + 1 } else { 0 }
      if repeated == 3 * length { return copy drawings[at - length + 1..at + 1] }
    }
  }

  none
}

test "a run is found if it's made four times in a row" {
  drawings = [9, 1, 2, 1, 2, 1, 2, 1, 2].map(item => Drawing { item, size: 1, rotation: 0 })
  expect repeated_run(drawings) == copy drawings[1..3]
  expect repeated_run(drawings[..8]) is none
}
