// Fills thin flaws from the clean pixels around them.
//
// From each flawed pixel, we look both ways along eight axes for the nearest clean pixels. Each
// axis gives an estimate by interpolating between its two ends, and the fill is their weighted
// mean.
import ./raw { Pixel }

pub type Mark = clean | thin | wide

// A row as it was scanned. Fills are never written back here, so one can't feed another.
pub data Row { pixels: List<Pixel>, marks: List<Mark> } where pixels.size == marks.size

// This is the only way that a fill reads the picture.
fn clean_pixel(band: [Row], x: Int, y: Int) -> Pixel? {
  row = try band.get(y)
  if row.marks.get(x) == :clean { row.pixels[x] } else { none }
}

// Two steps along an axis.
data Axis { dx: Int, dy: Int }

const axes = [
  Axis { dx: 2, dy: 0 },
  Axis { dx: 2, dy: 1 },
  Axis { dx: 2, dy: 2 },
  Axis { dx: 1, dy: 2 },
  Axis { dx: 0, dy: 2 },
  Axis { dx: -1, dy: 2 },
  Axis { dx: -2, dy: 2 },
  Axis { dx: -2, dy: 1 },
]

// The first clean pixel in one direction.
data End { x: Int, y: Int, pixel: Pixel, distance: F64 }

// Looks along the axis if `sign` is 1, and back along it if it's -1.
fn find_end(band: [Row], x: Int, y: Int, axis: Axis, sign: Int, reach: Int) -> End? {
  for step in 1..=reach {
    (dx, dy) = (sign * step * axis.dx / 2, sign * step * axis.dy / 2)
    if clean_pixel(band, x + dx, y + dy) is some(pixel) {
      return End { x: x + dx, y: y + dy, pixel, distance: F64(dx * dx + dy * dy).sqrt() }
    }
  }

  none
}

// Returns the ends of the axes, with those of axis i at 2 * i and 2 * i + 1.
fn find_ends(band: [Row], x: Int, y: Int, reach: Int) -> [End?; 16] {
  var ends: [End?; 16] = [none; 16]
  for i in 0..16 {
    ends[i] = find_end(band, x, y, axes[i / 2], 1 - 2 * (i % 2), reach)
  }

  ends
}

// Says how much each end counts. Only the proportions matter.
fn weigh(ends: [End?; 16]) -> [F64; 16] {
  var weights = [0.0; 16], has_pair = false
  for i in 0..8 {
    (some(ahead), some(behind)) = (ends[2 * i], ends[2 * i + 1]) else continue
    has_pair = true

    // A short crossing counts for more, and so does its nearer end.
    length = ahead.distance + behind.distance
    trust = 1.0 / (length * length)
    weights[2 * i] = trust * behind.distance / length
    weights[2 * i + 1] = trust * ahead.distance / length
  }

  // At the scan's edge, there may be clean film on one side only.
  if not has_pair {
    for i in 0..16 {
      if ends[i] is some(end) { weights[i] = 1.0 / end.distance.powi(4) }
    }
  }

  weights
}

// Returns the weighted mean of one channel, or none if there are no ends.
fn mean(ends: [End?; 16], weights: [F64; 16], channel: Int) -> u16? {
  var sum = 0.0, total = 0.0, low: u16 = 65535, high: u16 = 0
  for i in 0..16 {
    end = ends[i] else continue
    sample = end.pixel[channel]
    sum += weights[i] * F64(sample)
    total += weights[i]
    (low, high) = (min(low, sample), max(high, sample))
  }

  if low > high { return none }

  // A mean lies between its samples, and the clamp keeps it there whatever the floats round to.
  u16((sum / total).round().to_int_clamped(low, high))
}

// Returns none if there's no clean pixel in sight.
fn fill_pixel(band: [Row], x: Int, y: Int, reach: Int) -> Pixel? {
  ends = find_ends(band, x, y, reach)
  weights = weigh(ends)
  [
    try mean(ends, weights, 0),
    try mean(ends, weights, 1),
    try mean(ends, weights, 2),
    try mean(ends, weights, 3),
  ]
}

pub type Outcome = kept | filled | left_alone

pub data Repaired { pixels: List<Pixel>, outcomes: List<Outcome> }

// Repairs row y of the band, from pixels that are at most `reach` rows and columns away.
pub fn repair_row(band: [Row], y: Int, reach: Int) -> Repaired {
  require 0 <= y < band.size

  row = band[y]
  var pixels = row.pixels, outcomes = List.filled(row.marks.size, Outcome.kept)
  for x, mark in row.marks {
    if mark == :clean { continue }
    if mark == :thin and fill_pixel(band, x, y, reach) is some(fill) {
      pixels[x] = fill
      outcomes[x] = :filled
    } else {
      outcomes[x] = :left_alone
    }
  }

  Repaired { pixels, outcomes }
}
