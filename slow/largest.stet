// The hardest clouds. Build this with optimizing, since it takes minutes without.

import wordcloud { Mask, Options }
import /bench/measure { run, run_capped, run_icons, run_update }

fn main() {
  options = Options { rotations: [0, 0, -90], padding: 1 }
  run("sieve", 2_000, Mask.of(1920, 1080, (x, y) => x % 97 != 0 or y % 89 != 0), options)
  run("overfull", 20_000, Mask.ellipse(1920, 1080), options)
  run("all important", 5_000, Mask.ellipse(800, 600), Options { ..options, important: :all })
  run_update("poster", 20_000, Mask.rectangle(3840, 2160), options)
  run_capped("capped poster", 20_000, Mask.rectangle(3840, 2160), options)
  run_icons("icons", 10_000, 1, Mask.rectangle(3840, 2160), Options {})
  run_icons("  in steps of 1%", 10_000, 1, Mask.rectangle(3840, 2160), Options {
    shrink_percent: 1,
  })

  run_icons("  of five weights", 10_000, 5, Mask.rectangle(3840, 2160), Options {})
}
