// Simple shapes for the tests to arrange.
import wordcloud { Mask }

pub type Shape =
  | square
  | frame
  | bar
  | hook
  | speckles
  | hairline
  | speck
  | space
  | icon
  | sentence
  | square_with_margin

// Generated clouds are made of these. The other shapes are each for a few examples.
pub const varied_shapes: List<Shape> = [
  :square,
  :frame,
  :bar,
  :hook,
  :speckles,
  :hairline,
  :speck,
  :space,
]

pub type VariedShape = Shape where varied_shapes.has(it)

pub fn draw(shape: Shape, size: Int, rotation: Int) -> Mask {
  upright = match shape {
    :square => Mask.rectangle(size, size)
    :frame => Mask.of(size, size, (x, y) => min(x, y) == 0 or max(x, y) == size - 1)
    :bar => Mask.rectangle(3 * size, size)
    // A hook has a blank margin at its left.
    :hook => Mask.of(size + 3, size, (x, y) => x == 3 or (x > 3 and y == 0))
    :speckles => Mask.of(2 * size, size, (x, y) => (x + 2 * y) % 5 == 0)
    // A rasterizer can lose a thin line at one rotation, or a small mark at small sizes.
    :hairline => Mask.of(2 * size, 1, (_, _) => rotation % 180 != 0)
    :speck => Mask.rectangle(size / 3, size / 3)
    :space => Mask.empty(size, size)
    :icon => Mask.of(size, size, (_, _) => size >= 10)
    // At the usual options, a sentence is too long ever to fit.
    :sentence => Mask.rectangle(50 * size, size)
    :square_with_margin => Mask.of(20 + size, size, (x, _) => x >= 20)
  }

  upright.turned(rotation)
}
