// Fills thin flaws from the clean pixels around them.
//
// From each flawed pixel, we look both ways along sixteen axes for the nearest clean pixels. Each
// axis gives an estimate by interpolating between its two ends, and the fill is their weighted
// mean.
// The axis along which the picture changes least counts the most, so an edge carries on through.
import ./raw { Pixel }

pub type Mark = clean | thin | wide

// A row as it was scanned. Fills are never written back here, so one can't feed another.
pub data Row { pixels: List<Pixel>, marks: List<Mark> } where pixels.size == marks.size

// This is the only way that a fill reads the picture.
fn clean_pixel(band: [Row], x: Int, y: Int) -> Pixel? {
  row = try band.get(y)
  if row.marks.get(x) == :clean { row.pixels[x] } else { none }
}

// The smallest step along an axis that lands on a pixel.
data Axis { dx: Int, dy: Int }

const axes = [
  Axis { dx: 1, dy: 0 },
  Axis { dx: 4, dy: 1 },
  Axis { dx: 2, dy: 1 },
  Axis { dx: 3, dy: 2 },
  Axis { dx: 1, dy: 1 },
  Axis { dx: 2, dy: 3 },
  Axis { dx: 1, dy: 2 },
  Axis { dx: 1, dy: 4 },
  Axis { dx: 0, dy: 1 },
  Axis { dx: -1, dy: 4 },
  Axis { dx: -1, dy: 2 },
  Axis { dx: -2, dy: 3 },
  Axis { dx: -1, dy: 1 },
  Axis { dx: -3, dy: 2 },
  Axis { dx: -2, dy: 1 },
  Axis { dx: -4, dy: 1 },
]

// The first clean pixel in one direction.
data End { x: Int, y: Int, pixel: Pixel, distance: F64 }

// The ends of axis i are at 2 * i and 2 * i + 1.
type Ends = [End?; 32]
type Weights = [F64; 32]

spec fn End.is_source(self, band: [Row], x: Int, y: Int, reach: Int) -> Bool {
  0 <= @y < band.size
    and 0 <= @x < band[@y].pixels.size
    and band[@y].marks[@x] == :clean
    and band[@y].pixels[@x] == @pixel
    and -reach <= @x - x <= reach
    and -reach <= @y - y <= reach
}

// Looks along the axis if `sign` is 1, and back along it if it's -1.
fn find_end(band: [Row], x: Int, y: Int, axis: Axis, sign: Int, reach: Int) -> End? {
  for step in 1..=reach / max(axis.dx.abs(), axis.dy) {
    (dx, dy) = (sign * step * axis.dx, sign * step * axis.dy)
    if clean_pixel(band, x + dx, y + dy) is some(pixel) {
      return End { x: x + dx, y: y + dy, pixel, distance: F64(dx * dx + dy * dy).sqrt() }
    }
  }

  none
}

fn find_ends(band: [Row], x: Int, y: Int, reach: Int) -> Ends {
  claim every i in 0..32 {
    identical(result[i], find_end(band, x, y, axes[i / 2], 1 - 2 * (i % 2), reach))
  }

  claim every i in 0..32 {
    if result[i] is some(end) { end.is_source(band, x, y, reach) }
  }

  var ends: Ends = [none; 32]
  for i in 0..32 {
    ends[i] = find_end(band, x, y, axes[i / 2], 1 - 2 * (i % 2), reach)
  }

  ends
}

// How far from an end the picture's slope is measured, so this far beyond a fill's reach.
pub const slope_reach = 2

// The mean products of the picture's slopes across and down, which say which way its edges run.
// This is usually called a structure tensor.
data Slopes { xx: F64 = 0.0, xy: F64 = 0.0, yy: F64 = 0.0 }

// Measures the slope in each square that has an end at one corner, and is clean at all four.
fn slopes_around(band: [Row], ends: Ends) -> Slopes {
  var sum = Slopes {}, count = 0.0
  for found in ends {
    end = found else continue
    for (sign_x, sign_y) in [(1, 1), (1, -1), (-1, 1), (-1, -1)] {
      (x, y) = (end.x + sign_x * slope_reach, end.y + sign_y * slope_reach)
      beside = clean_pixel(band, x, end.y) else continue
      below = clean_pixel(band, end.x, y) else continue
      opposite = clean_pixel(band, x, y) else continue
      for channel in 0..3 {
        diagonal = Int(opposite[channel]) - end.pixel[channel]
        other_diagonal = Int(beside[channel]) - below[channel]
        across = F64(sign_x * (diagonal + other_diagonal)) / 2.0
        down = F64(sign_y * (diagonal - other_diagonal)) / 2.0
        sum.xx += across * across
        sum.xy += across * down
        sum.yy += down * down
      }

      count += 1.0
    }
  }

  if count == 0.0 {
    sum
  } else {
    Slopes { xx: sum.xx / count, xy: sum.xy / count, yy: sum.yy / count }
  }
}

fn Slopes.squared_change_along(self, axis: Axis) -> F64 {
  (dx, dy) = (F64(axis.dx), F64(axis.dy))
  (@xx * dx * dx + 2.0 * @xy * dx * dy + @yy * dy * dy) / (dx * dx + dy * dy)
}

fn squared_difference(a: Pixel, b: Pixel) -> F64 {
  var sum = 0.0
  for channel in 0..3 { sum += F64(Int(a[channel]) - b[channel]).powi(2) }
  sum
}

// How much a crossing counts, given how much the picture changes along it and between its ends.
//
// Matching ends aren't enough. Where a speck hides part of a wire, the sky matches across it as
// well as the wire does along it, and only the slopes tell the two apart. The 8 and the cube were
// chosen by trial: a larger divisor smears edges, and a smaller one breaks wires.
fn trust(length: F64, squared_slope: F64, squared_gap: F64) -> F64 {
  change = 1.0 + squared_slope + squared_gap / 8.0
  1.0 / (length * length * change.powi(3))
}

// At the scan's edge, an axis may have clean film on one side only. It counts as half of a crossing
// that's twice as long, and whose ends differ by as much as the slope suggests.
fn lone_weight(end: End, squared_slope: F64) -> F64 {
  length = 2.0 * end.distance
  trust(length, squared_slope, squared_slope * (length / F64(slope_reach)).powi(2)) / 2.0
}

// Says how much each end counts. Only the proportions matter.
fn weigh(ends: Ends, slopes: Slopes) -> Weights {
  var weights = [0.0; 32]
  for i, axis in axes {
    slope = slopes.squared_change_along(axis)
    match (ends[2 * i], ends[2 * i + 1]) {
      (some(ahead), some(behind)) => {
        // The nearer end counts for more.
        length = ahead.distance + behind.distance
        share = trust(length, slope, squared_difference(ahead.pixel, behind.pixel))
        weights[2 * i] = share * behind.distance / length
        weights[2 * i + 1] = share * ahead.distance / length
      }
      (some(ahead), none) => weights[2 * i] = lone_weight(ahead, slope)
      (none, some(behind)) => weights[2 * i + 1] = lone_weight(behind, slope)
      (none, none) => {}
    }
  }

  weights
}

spec fn is_in_range(ends: Ends, channel: Int, value: u16) -> Bool {
  (any i in 0..32 { ends[i] is some(end) and end.pixel[channel] <= value })
    and (any i in 0..32 { ends[i] is some(end) and end.pixel[channel] >= value })
}

// Returns the weighted mean of one channel, or none if there are no ends.
fn mean(ends: Ends, weights: Weights, channel: Int) -> u16? {
  claim (result is none) == every i in 0..32 { ends[i] is none }
  claim if result is some(value) { is_in_range(ends, channel, value) }

  var sum = 0.0, total = 0.0, low: u16 = 65535, high: u16 = 0
  for i in 0..32 {
    end = ends[i] else continue
    sample = end.pixel[channel]
    sum += weights[i] * F64(sample)
    total += weights[i]
    (low, high) = (min(low, sample), max(high, sample))
  }

  if low > high { return none }

  // A mean lies between its samples, and the clamp keeps it there whatever the floats round to.
  u16((sum / total).round().to_int_clamped(low, high))
}

// Whether some clean pixel within reach of (x, y) has from `low` to `high` in this channel.
pub spec fn has_source(
  rows: [Row],
  x: Int,
  y: Int,
  reach: Int,
  channel: Int,
  low: Int,
  high: Int,
) -> Bool {
  opaque
  any from_y, row in rows {
    any from_x, pixel in row.pixels {
      row.marks[from_x] == :clean
        and -reach <= from_x - x <= reach
        and -reach <= from_y - y <= reach
        and low <= pixel[channel] <= high
    }
  }
}

pub spec fn is_between_sources(pixel: Pixel, rows: [Row], x: Int, y: Int, reach: Int) -> Bool {
  every channel in 0..4 {
    has_source(rows, x, y, reach, channel, 0, pixel[channel])
      and has_source(rows, x, y, reach, channel, pixel[channel], 65535)
  }
}

// Returns none if there's no clean pixel in sight.
fn fill_pixel(band: [Row], x: Int, y: Int, reach: Int) -> Pixel? {
  // A fill is never brighter or darker than all that's around it.
  claim if result is some(pixel) {
    every channel in 0..4 {
      is_in_range(find_ends(band, x, y, reach), channel, pixel[channel])
    }
  }

  claim if result is some(pixel) { is_between_sources(pixel, band, x, y, reach) }

  ends = find_ends(band, x, y, reach)
  prove every channel in 0..4 {
    every value: u16 {
      if is_in_range(ends, channel, value) {
        has_source(band, x, y, reach, channel, 0, value)
          and has_source(band, x, y, reach, channel, value, 65535)
      }
    }
  }

  weights = weigh(ends, slopes_around(band, ends))
  [
    try mean(ends, weights, 0),
    try mean(ends, weights, 1),
    try mean(ends, weights, 2),
    try mean(ends, weights, 3),
  ]
}

pub type Outcome = kept | filled | left_alone

pub data Repaired { pixels: List<Pixel>, outcomes: List<Outcome> }

// Only a thin flaw is ever filled, and no flaw is passed over as if it were clean.
pub spec fn is_fair(mark: Mark, outcome: Outcome) -> Bool {
  match mark {
    :clean => outcome == :kept
    :thin => outcome != :kept
    :wide => outcome == :left_alone
  }
}

// Only the thin flaws of row y have changed, and each to a value between those of clean pixels.
pub spec fn is_repair_of(repaired: Repaired, rows: [Row], y: Int, reach: Int) -> Bool {
  opaque
  0 <= y < rows.size
    and repaired.pixels.size == repaired.outcomes.size == rows[y].pixels.size
    and every x, pixel in repaired.pixels {
      is_fair(rows[y].marks[x], repaired.outcomes[x])
        and if repaired.outcomes[x] == :filled {
          is_between_sources(pixel, rows, x, y, reach)
        } else {
          pixel == rows[y].pixels[x]
        }
    }
}

// Repairs row y of the band, from pixels that are at most `reach` rows and columns away.
pub fn repair_row(band: [Row], y: Int, reach: Int) -> Repaired {
  require 0 <= y < band.size
  claim is_repair_of(result, band, y, reach)
  claim result.pixels.size == band[y].pixels.size and result.outcomes.size == band[y].pixels.size
  claim every x, mark in band[y].marks { is_fair(mark, result.outcomes[x]) }
  claim every x, pixel in band[y].pixels {
    if result.outcomes[x] != :filled { result.pixels[x] == pixel }
  }

  claim every x, mark in band[y].marks {
    if mark == :thin {
      fill_pixel(band, x, y, reach)
        == if result.outcomes[x] == :filled { some(result.pixels[x]) } else { none }
    }
  }

  row = band[y]
  var pixels = row.pixels, outcomes = List.filled(row.marks.size, Outcome.kept)
  for x, mark in row.marks {
    if mark == :clean { continue }
    if mark == :thin and fill_pixel(band, x, y, reach) is some(fill) {
      pixels[x] = fill
      outcomes[x] = :filled
    } else {
      outcomes[x] = :left_alone
    }
  }

  Repaired { pixels, outcomes }
}

spec fn differ_only_under_flaws(a: [Row], b: [Row]) -> Bool {
  a.size == b.size and every y in 0..a.size {
    a[y].marks.size == b[y].marks.size and every x, mark in a[y].marks {
      (mark == :clean) == (b[y].marks[x] == :clean)
        and (mark != :clean or a[y].pixels[x] == b[y].pixels[x])
    }
  }
}

// A fill draws only on clean pixels: whatever the others hold, it comes out the same. Nor does it
// matter which of them are marked wide, which is all that --split changes.
pub proof fn fills_ignore_flawed_pixels(a: [Row], b: [Row], x: Int, y: Int, reach: Int) {
  require differ_only_under_flaws(a, b)
  claim fill_pixel(a, x, y, reach) == fill_pixel(b, x, y, reach)

  same_ends(a, b, x, y, reach)
  same_slopes(a, b, find_ends(a, x, y, reach))
}

proof fn same_end(a: [Row], b: [Row], x: Int, y: Int, axis: Axis, sign: Int, reach: Int) {
  require differ_only_under_flaws(a, b)
  claim identical(find_end(a, x, y, axis, sign, reach), find_end(b, x, y, axis, sign, reach))
}

proof fn same_ends(a: [Row], b: [Row], x: Int, y: Int, reach: Int) {
  require differ_only_under_flaws(a, b)
  claim identical(find_ends(a, x, y, reach), find_ends(b, x, y, reach))
  prove every i in 0..32 {
    identical(find_ends(a, x, y, reach)[i], find_ends(b, x, y, reach)[i])
  } by {
    same_end(a, b, x, y, axes[i / 2], 1 - 2 * (i % 2), reach)
  }
}

proof fn same_slopes(a: [Row], b: [Row], ends: Ends) {
  require differ_only_under_flaws(a, b)
  claim identical(slopes_around(a, ends), slopes_around(b, ends))
}
