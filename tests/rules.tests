// Checks the rules that every cloud keeps, on generated ones, one cell at a time.
import wordcloud { Mask }
import /layout/plain { every_fit }
import /layout/samples { cells_of }
import ./helpers/generated { Case }
import ./helpers/shapes { draw }

fn Case.has_room(self, free: Mask, item: Int, size: Int) -> Bool {
  @options().rotations
    .any(rotation => not every_fit(free, draw(@weighted[item].0, size, rotation)).is_empty())
}

test "items stay inside the silhouette, and clear of each other" (case: Case) {
  (silhouette, cloud) = (case.silhouette(), case.cloud())
  var taken = Set<(Int, Int)>()
  for placed in cloud.placed {
    expect placed.mask == draw(case.weighted[placed.item].0, placed.size, placed.rotation)
    expect case.options().rotations.has(placed.rotation)

    cells = cells_of(placed.mask, placed.x, placed.y)
    expect cells.all(((x, y)) => silhouette.has(x, y) and not taken.has((x, y)))
    taken.extend(case.padded(cells))
  }
}

test "each item is listed once, and its size follows its weight" (case: Case) {
  (cloud, kept) = (case.cloud(), case.kept())
  listed = cloud.placed.map(placed => placed.item) + cloud.left_out.map(left => left.item)
  expect listed.sorted() == List.filled_by(case.weighted.size, item => Size(item))

  for rank, placed in cloud.placed {
    expect placed.size == case.expected_size(kept, placed.item, cloud.scale)
    for later in cloud.placed[rank + 1..] {
      expect case.weighted[later.item].1 <= case.weighted[placed.item].1
      expect later.size <= placed.size
    }
  }
}

test "an item is only left out if it had no room, and shrinking couldn't help" (case: Case) {
  (silhouette, cloud, min_size) = (case.silhouette(), case.cloud(), case.options().min_size)
  kept = case.kept()
  var taken = Set<(Int, Int)>()
  for rank, item in kept {
    if cloud.placed.first_where(placed => placed.item == item) is some(placed) {
      taken.extend(case.padded(cells_of(placed.mask, placed.x, placed.y)))
      continue
    }

    size = case.expected_size(kept, item, cloud.scale)
    free =
      Mask.of(case.width, case.height, (x, y) => silhouette.has(x, y) and not taken.has((x, y)))
    expect not case.has_room(free, item, size)

    is_important = match case.important {
      :above_min_size => size > min_size
      :heaviest(count) => rank < count
      :all => true
    }

    if is_important {
      expect cloud.scale == min_size or not case.has_room(silhouette, item, min_size)
    }
  }
}
