// The fixed shapes of the landscape. Across the valley, x is 0 in the middle and y grows downward.

import random

pub const valley_width = 3200
pub const valley_height = 300

pub data Star { left_percent: F64, top_percent: F64, radius: F64 }

pub fn stars() -> List<Star> {
  var rng = random.new(3)
  List.filled_by(130, _ => Star {
    left_percent: 100.0 * rng.float(),
    top_percent: 80.0 * rng.float(),
    radius: 0.4 + rng.float() * rng.float(),
  })
}

// The SVG path of a range of mountains whose skyline wanders around `level`.
pub fn ridge(seed: Int, level: F64, ruggedness: F64) -> Text {
  var rng = random.new(seed), path = "M{-valley_width / 2} {valley_height}"
  for x in -valley_width / 2..=valley_width / 2 by 20 {
    along = F64(x + 470 * seed)
    peaks = (along / 190.0).sin().abs() + 0.5 * (along / 83.0).sin().abs() + 0.14 * rng.float()
    path.add("L{x} {(level + ruggedness * (peaks - 1.0)).round()}")
  }

  path + "V{valley_height}Z"
}

// The SVG path of a row of pines that stand on `level`.
pub fn forest(level: Int) -> Text {
  var rng = random.new(5), path = ""
  for near_x in -valley_width / 2..=valley_width / 2 by 11 {
    (x, tier) = (near_x + rng.below(9), rng.between(4, 10))
    for row in 1..=4 {
      half_width = tier * (row + 2) / 5
      path.add("M{x} {level - (6 - row) * tier}l{half_width} {2 * tier}h{-2 * half_width}Z")
    }
  }

  path + "M{-valley_width / 2} {level}h{valley_width}V{valley_height}h{-valley_width}Z"
}
