// Simple icons for the tests to arrange.
import wordcloud { Item, Mask }

pub type Icon = square | frame | bar | hook | speckles | hairline | speck | nothing

pub fn draw(icon: Icon, size: Int, rotation: Int) -> Mask {
  upright = match icon {
    :square => Mask.rectangle(size, size)
    :frame => Mask.of(size, size, (x, y) => min(x, y) == 0 or max(x, y) == size - 1)
    :bar => Mask.rectangle(3 * size, size)
    // A hook has a blank margin at its left.
    :hook => Mask.of(size + 3, size, (x, y) => x == 3 or (x > 3 and y == 0))
    :speckles => Mask.of(2 * size, size, (x, y) => (x + 2 * y) % 5 == 0)
    // A rasterizer can lose a thin line at one angle, or a small mark at small sizes.
    :hairline => Mask.of(2 * size, 1, (_, _) => rotation % 180 != 0)
    :speck => Mask.rectangle(size / 3, size / 3)
    :nothing => Mask.empty(size, size)
  }

  upright.turned(rotation)
}

pub fn items_of(weighted: [(Icon, Int)]) -> List<Item<Icon>> {
  weighted.map(((value, weight)) => Item { value, weight: F64(weight) })
}
