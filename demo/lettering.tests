test "every letter has ink at every angle" {
  for letter in "abcdefghijklmnopqrstuvwxyz♥★".chars {
    for degrees in [0, 30, -90] {
      expect Lettering.of("{letter}", 12, degrees).mask().count() > 8
    }
  }
}

test "an o is hollow" {
  mask = Lettering.of("o", 40, 0).mask()
  expect mask.has(1, mask.height / 2) and not mask.has(mask.width / 2, mask.height / 2)
}

expect Lettering.of("", 12, 0).mask().count() == 0
expect Lettering.of("a?", 12, 0) fails NoGlyph { letter: '?' }
