// Checks clouds whose homes come from an earlier cloud.
import random
import wordcloud { Home, Options, arrange }
import /layout/model { is_pin }
import ./helpers/clouds { Entry, cloud_of, entry }
import ./helpers/generated { Case }
import ./helpers/shapes { draw }

test "an update keeps the cloud as it was, while items come and go" (seed: u16) {
  var entries = List<Entry>()
  for weight in reverse 1..=30 { entries.push(entry(:square, weight)) }
  first = cloud_of(entries, seed)
  expect first.scale == 20 and first.placed.size == 30

  for placed in first.placed { entries[placed.item].home = placed.home() }
  expect cloud_of(entries, Int(seed) + 1) == first

  // The square of 12 makes way for a new one, which takes its index.
  entries[18] = Entry { ..entry(:square, 0), weight: 0.5 }
  updated = cloud_of(entries, Int(seed) + 2)
  expect updated.placed[..29] == first.placed.filter(placed => placed.item != 18)
  expect updated.placed[29].item == 18 and updated.placed[29].size == 4
}

// Expects an update with nothing changed to give the same cloud, and returns whether that's
// promised.
fn Case.check_update(self, homes: [Home?], seed: Int, caps: [Int?] = []) -> Bool {
  cloud = @cloud(homes, caps)
  if cloud.placed.first()?.item != @kept(homes, caps).first() { return false }

  var settled = copy homes
  settled.grow_to(@weighted.size, none)
  for placed in cloud.placed {
    settled[placed.item] = Home { ..placed.home(), is_pinned: is_pin(settled[placed.item]) }
  }

  var rng = random.new(seed)
  options = Options { ..@options(), max_size: cloud.scale }
  expect arrange(@items(), @silhouette(), edit rng, draw, options, settled, caps) == cloud
  true
}

test "an update with nothing changed gives the same cloud" (case: Case, seed: u16) {
  _ = case.check_update([], seed)
  _ = case.check_update(case.homes(), seed)
  _ = case.check_update(case.homes(), seed, case.caps())
}

test "an update of a crowded cloud with nothing changed gives the same cloud" {
  set_time_limit(120s)

  var promised = 0
  for seed in 0..300 {
    case = Case.crowded(u16(seed))
    if case.check_update([], seed + 1) { promised += 1 }
    if case.check_update(case.homes(), seed + 1) { promised += 1 }
  }

  expect promised > 400
}

test "an update of a crowded cloud with caps gives the same cloud" {
  set_time_limit(120s)

  var promised = 0
  for seed in 0..300 {
    case = Case.crowded(u16(seed))
    if case.check_update([], seed + 1, case.caps()) { promised += 1 }
    if case.check_update(case.homes(), seed + 1, case.caps()) { promised += 1 }
  }

  expect promised > 400
}
