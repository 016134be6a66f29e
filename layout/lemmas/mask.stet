// Lemmas that tie a mask's words to its cells.

part of mask

proof fn end_bits(word: u64) {
  require word != 0
  claim has_bit(word, word.trailing_zeros()) and has_bit(word, word.bit_width() - 1)
  claim every bit in 0..64 {
    if has_bit(word, bit) { word.trailing_zeros() <= bit < word.bit_width() }
  }
}

// A word's lowest and highest bits are its leftmost and rightmost cells.
proof fn end_cells(mask: Mask, index: Int, y: Int) {
  require 0 <= index < mask.strips.size, 0 <= y < mask.height, mask.strips[index][y] != 0

  spec first = index * word_bits + mask.strips[index][y].trailing_zeros()
  spec last = index * word_bits + mask.strips[index][y].bit_width() - 1

  claim mask.is_set(first, y) and mask.is_set(last, y)
  claim every x: Int {
    if x / word_bits == index and mask.is_set(x, y) { first <= x <= last }
  }

  end_bits(mask.strips[index][y])
}

proof fn blank_has_no_bits(mask: Mask) {
  claim mask.is_blank() == every strip in mask.strips {
    every word in strip { word == 0 }
  }

  prove every index in 0..mask.strips.size {
    every y in 0..mask.height {
      if mask.strips[index][y] != 0 { not mask.is_blank() }
    }
  } by {
    end_cells(mask, index, y)
  }
}

proof fn no_ones(strip: [u64]) {
  claim strip.sum(word => word.count_ones()) >= 0
  claim (strip.sum(word => word.count_ones()) == 0) == every word in strip { word == 0 }

  prove every word in strip { (word.count_ones() == 0) == (word == 0) }

  if strip.size > 0 { no_ones(strip[..strip.size - 1]) }
}

// Four boxes that overlap or touch make a larger one.
proof fn boxes_grow(
  seed: Mask,
  before: Mask,
  wider: Mask,
  after: Mask,
  wide: Int,
  tall: Int,
  right: Int,
  below: Int,
) {
  require 0 <= right <= wide, 0 <= below <= tall, before.has_boxes_of(seed, wide, tall)
  require wider.is_smear_of(before, right, 0), after.is_smear_of(wider, 0, below)
  claim after.has_boxes_of(seed, wide + right, tall + below)

  prove wider.has_boxes_of(seed, wide + right, tall)
}
