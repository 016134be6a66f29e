// This file is only here for its proofs. The claims of a function that takes a closure are proved
// for the closures that it's given, so this gives `arrange` two that may return any mask, or fail.
import random
import ./wordcloud { Cloud, Home, Item, ItemSize, Mask, Options }

pub port Painter {
  shape_of(word: Str, size: ItemSize, rotation: Int) -> Mask?
}

pub data CannotPaint {}

pub fn arrange_any_shapes(
  items: [Item<Text>],
  silhouette: Mask,
  edit rng: random.Rng,
  options: Options,
  homes: [Home?],
  caps: [Int?],
) -> Cloud {
  claim terminates

  wordcloud.arrange(
    items,
    silhouette,
    edit rng,
    (word, size, rotation) => Painter.shape_of(word, size, rotation) else fail CannotPaint {},
    options,
    homes,
    caps,
  )
}

// A claim can only call a drawing function that gives the same answer each time. This one may
// still give any mask, or fail.
pub port SteadyPainter {
  shape_of(word: Str, size: ItemSize, rotation: Int) pure -> Mask?
}

fn paint(word: Text, size: ItemSize, rotation: Int) -> Mask {
  SteadyPainter.shape_of(word, size, rotation) else fail CannotPaint {}
}

pub fn arrange_steady_shapes(
  items: [Item<Text>],
  silhouette: Mask,
  edit rng: random.Rng,
  options: Options,
  homes: [Home?],
  caps: [Int?],
) -> Cloud {
  claim terminates

  wordcloud.arrange(items, silhouette, edit rng, paint, options, homes, caps)
}

// An importer whose own claim relies on ours has them proved for their drawing function. That's
// hardest for one like README.md's, whose code the prover can see, and which may panic.
fn draw_icon(icon: Text, size: Int, rotation: Int) -> Mask {
  var shape = Mask.ellipse(2 * size, size)
  if icon == "ring" {
    shape.erase(Mask.ellipse(size, size / 2), size / 2, size / 4)
  }

  shape.turned(rotation)
}

pub fn arrange_icons(items: [Item<Text>], edit rng: random.Rng) -> Cloud {
  claim if succeeds { result.placed.size + result.left_out.size == items.size }

  wordcloud.arrange(items, Mask.ellipse(200, 100), edit rng, draw_icon)
}
