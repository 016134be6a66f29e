// Clouds of the sizes that people usually make.

import wordcloud { Mask, Options }
import /bench/measure { run, run_capped, run_icons, run_update }

fn main() {
  options = Options { rotations: [0, 0, -90], padding: 1 }
  run("survey", 200, Mask.rectangle(800, 600), options)
  run_update("screen", 2_000, Mask.ellipse(1920, 1080), options)
  run_capped("capped", 2_000, Mask.ellipse(1920, 1080), options)
  run_icons("icons", 2_000, 1, Mask.ellipse(1920, 1080), Options {})
}
