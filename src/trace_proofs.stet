// Lemmas for the claims in trace.stet.
part of trace

// The band's last row is the last one whose flaws are known. This is the scan's row for its first.
spec fn Band.first_row(self, soil: [Soil], margin: Int) -> Int { soil.size - margin - @rows.size }

spec fn Band.shows(self, soil: [Soil], margin: Int) -> Bool {
  every i in 0..@rows.size {
    match_flaws(@rows[i], soil, margin, @first_row(soil, margin) + i)
  }
}

// If the band has seen all of a trail, and still holds its end, then that's marked wide.
spec fn Band.has_followed(self, trail: Trail, soil: [Soil], settings: Settings) -> Bool {
  row = trail.end().y - @first_row(soil, settings.margin)
  if trail.can_be_followed(soil, settings)
      and trail.lowest_row(settings) < soil.size - settings.margin
      and 0 <= row < @rows.size {
    in_wide_patch(@rows[row], trail.end().x)
  } else {
    true
  }
}

spec fn Band.follows(self, soil: [Soil], settings: Settings) -> Bool {
  opaque
  every trail: Trail { @has_followed(trail, soil, settings) }
}

proof fn root_bounds(root: Int, square: Int, n: Int) {
  require 0 <= root, root * root <= square < (root + 1) * (root + 1)
  claim (n * n <= square) == (-root <= n <= root)
}

proof fn disc_rows_are_nested(size: Int, x: Int, y: Int, nearer: Int) {
  require in_disc(size, x, y), y <= nearer <= size / 2 or size / 2 <= nearer <= y
  claim in_disc(size, x, nearer)
}

proof fn band_shows_next_row(
  before: Band,
  band: Band,
  soil: [Soil],
  longer: [Soil],
  recent: [Soil],
  flawed: [Span],
  margin: Margin,
) {
  require soil.is_prefix_of(longer), longer.size == soil.size + 1
  require recent == longer[max(longer.size - 2 * margin - 1, 0)..]
  require spans.are_apart(flawed)
  require every x: Int {
    spans.has_column(flawed, x) == any row in recent { is_near(row.dirt, margin, x) }
  }

  require before.shows(soil, margin), band.is_extended_from(before, flawed)
  claim band.shows(longer, margin)
}

proof fn width_spreads(band: Band, x: Int, y: Int, next_x: Int, next_y: Int) {
  require band.is_in_order(), band.is_even()
  require 0 <= y < band.rows.size, 0 <= next_y < band.rows.size
  require -1 <= next_x - x <= 1, -1 <= next_y - y <= 1
  require in_wide_patch(band.rows[y], x), in_patch(band.rows[next_y], next_x)
  claim in_wide_patch(band.rows[next_y], next_x)

  if band.rows[y].find_where(patch => patch.is_wide and patch.span.start <= x < patch.span.end)
        is some(i)
      and band.rows[next_y].find_where(patch => patch.span.start <= next_x < patch.span.end)
        is some(j) {
    prove not band.has_seam(Slot { row: y, index: i }, Slot { row: next_y, index: j })
  }
}

// Each of the gauge's pixels is joined to its center, by way of its middle column.
proof fn whole_spot_is_wide(band: Band, gauge: [Span], top: Int, left: Int, x: Int, y: Int) {
  spec center = gauge.size / 2

  require band.is_in_order(), band.is_even(), band.holds_gauge(gauge, top, left)
  require every span in gauge { span.start <= center < span.end }
  require 0 <= y < gauge.size, gauge[y].start <= x < gauge[y].end
  require 0 <= top <= band.rows.size - gauge.size,
    in_wide_patch(band.rows[top + center], left + center)
  decreases max(x - center, center - x) + max(y - center, center - y)

  claim in_wide_patch(band.rows[top + y], left + x)

  if x != center {
    nearer = if x < center { x + 1 } else { x - 1 }
    whole_spot_is_wide(band, gauge, top, left, nearer, y)

    // Each pixel of a row takes its width from the next one in.
    width_spreads(band, left + nearer, top + y, left + x, top + y)
  } else if y != center {
    nearer = if y < center { y + 1 } else { y - 1 }
    whole_spot_is_wide(band, gauge, top, left, x, nearer)

    // As across a row, each pixel of the middle column takes its width from the next one in.
    width_spreads(band, left + x, top + nearer, left + x, top + y)
  }
}

proof fn newest_spot_is_wide(
  band: Band,
  soil: [Soil],
  settings: Settings,
  gauge: [Span],
  corner: Place,
  end: Place,
) {
  spec first = band.first_row(soil, settings.margin)

  require is_gauge(gauge, settings), band.rows.size == min(soil.size, settings.depth())
  require band.shows(soil, settings.margin),
    band.is_in_order(),
    band.is_even(),
    band.has_spots_marked(gauge)
  require flaws.is_wide_spot(soil, settings, corner),
    corner.y + gauge.size == soil.size - settings.margin
  require in_gauge(settings, end.x - corner.x, end.y - corner.y)

  claim 0 <= end.y - first < band.rows.size and in_wide_patch(band.rows[end.y - first], end.x)

  spec (top, center) = (corner.y - first, gauge.size / 2)
  prove is_flawed(soil, settings.margin, corner.x + center, corner.y)
  prove every y, span in gauge {
    has_run(band.rows[top + y], corner.x + span.start, corner.x + span.end)
  } by {
    prove every x in corner.x + span.start..corner.x + span.end {
      in_patch(band.rows[top + y], x)
    } by {
      prove in_gauge(settings, x - corner.x, y)
    }

    spans.one_span_holds_chord(band.rows[top + y].map(patch => patch.span), span, corner.x)
  }

  whole_spot_is_wide(band, gauge, top, corner.x, end.x - corner.x, end.y - corner.y)
}

// The dirt is marked wide in each disc of stain that the last row made room for.
spec fn Band.has_stains_marked(self, soil: [Soil], settings: Settings) -> Bool {
  opaque
  every corner: Place, pixel: Place {
    row = pixel.y - @first_row(soil, settings.margin)
    if flaws.is_dirt_in_stain(soil, settings, corner, pixel)
        and corner.y + settings.gauge_size() == soil.size {
      0 <= row < @rows.size and in_wide_patch(@rows[row], pixel.x)
    } else {
      true
    }
  }
}

proof fn wide_stain_holds_disc(
  soil: [Soil],
  settings: Settings,
  recent: [Soil],
  disc: [Span],
  corner: Place,
) {
  require is_disc(disc), disc.size == settings.max_width + 1
  require 0 <= corner.y <= soil.size - disc.size, recent == soil[corner.y..]
  require flaws.is_wide_stain(soil, settings, corner)
  claim holds_disc(recent, disc, corner.x)

  prove every y, chord in disc { holds_chord(recent[y].stains, chord, corner.x) } by {
    prove every x in corner.x + chord.start..corner.x + chord.end {
      spans.has_column(recent[y].stains, x)
    } by {
      prove in_disc(disc.size, x - corner.x, y)
    }

    spans.one_span_holds_chord(recent[y].stains, chord, corner.x)
  }
}

proof fn newest_stains_are_marked(
  band: Band,
  soil: [Soil],
  settings: Settings,
  recent: [Soil],
  disc: [Span],
  stained: [Run],
) {
  spec (top, first) =
    (band.rows.size - settings.gauge_size(), band.first_row(soil, settings.margin))

  require is_disc(disc), disc.size == settings.max_width + 1
  require recent == soil[max(soil.size - settings.gauge_size(), 0)..]
  require band.rows.size == min(soil.size, settings.depth()), band.shows(soil, settings.margin)
  require top < 0 or has_stained_dirt(stained, recent, disc, top + settings.margin)
  require every run in stained { band.has_run_marked(run) }

  claim band.has_stains_marked(soil, settings)

  prove every corner: Place, pixel: Place {
    if flaws.is_dirt_in_stain(soil, settings, corner, pixel)
        and corner.y + settings.gauge_size() == soil.size {
      0 <= pixel.y - first < band.rows.size and in_wide_patch(band.rows[pixel.y - first], pixel.x)
    }
  } by {
    spec y = pixel.y - corner.y
    prove in_disc(disc.size, disc.size / 2, 0)  // So the disc's first row is in the scan.
    wide_stain_holds_disc(soil, settings, recent, disc, corner)
    prove in_run(stained, pixel.x, top + settings.margin + y)
    prove is_flawed(soil, settings.margin, pixel.x, pixel.y)
    prove in_patch(band.rows[pixel.y - first], pixel.x)
  }
}

// `band` is what `before` became, when one more row of dirt came in.
spec fn is_next_band(
  before: Band,
  band: Band,
  soil: [Soil],
  longer: [Soil],
  settings: Settings,
  gauge: [Span],
  flawed: [Span],
) -> Bool {
  soil.is_prefix_of(longer)
    and longer.size == soil.size + 1
    and is_gauge(gauge, settings)
    and before.follows(soil, settings)
    and band.is_extended_from(before, flawed)
    and band.rows.size == min(longer.size, settings.depth())
    and band.shows(longer, settings.margin)
    and band.is_even()
    and band.has_spots_marked(gauge)
    and band.has_stains_marked(longer, settings)
}

proof fn trail_is_followed(
  before: Band,
  band: Band,
  soil: [Soil],
  longer: [Soil],
  settings: Settings,
  gauge: [Span],
  flawed: [Span],
  trail: Trail,
) {
  require is_next_band(before, band, soil, longer, settings, gauge, flawed), band.is_in_order()
  claim band.has_followed(trail, longer, settings)

  spec (first, newest) = (band.first_row(longer, settings.margin), soil.size - settings.margin)
  spec row = trail.end().y - first
  if not trail.can_be_followed(longer, settings) or trail.lowest_row(settings) > newest or row < 0 {
    return
  }

  if trail.lowest_row(settings) < newest {
    flaws.trail_is_settled(trail, soil, longer, settings)
    return
  }

  match trail {
    :start(corner, end) => newest_spot_is_wide(band, longer, settings, gauge, corner, end)
    :start_in_stain(_, _) => {}
    :step(earlier, end) => {
      trail_is_followed(before, band, soil, longer, settings, gauge, flawed, earlier)
      flaws.trail_ends_in_sight(earlier, longer, settings)
      width_spreads(band, earlier.end().x, earlier.end().y - first, end.x, row)
    }
  }
}

proof fn band_follows_next_row(
  before: Band,
  band: Band,
  soil: [Soil],
  longer: [Soil],
  settings: Settings,
  gauge: [Span],
  flawed: [Span],
) {
  require is_next_band(before, band, soil, longer, settings, gauge, flawed)
  claim band.follows(longer, settings)

  prove every trail: Trail { band.has_followed(trail, longer, settings) } by {
    trail_is_followed(before, band, soil, longer, settings, gauge, flawed, trail)
  }
}

proof fn first_row_can_leave(full: Band, band: Band, soil: [Soil], settings: Settings) {
  spec first = full.first_row(soil, settings.margin)

  require full.rows.size == settings.depth(), band.rows.size == full.rows.size - 1
  require every i in 0..band.rows.size { band.rows[i] == full.rows[i + 1] }
  require full.is_even(), full.shows(soil, settings.margin), full.follows(soil, settings)

  claim band.is_even() and band.shows(soil, settings.margin) and band.follows(soil, settings)
  claim is_traced(full.rows[0], soil, settings, first)

  prove every wide: Slot, thin: Slot { not band.has_seam(wide, thin) } by {
    if band.has(wide) and band.has(thin) {
      prove not full.has_seam(
        Slot { ..wide, row: wide.row + 1 },
        Slot { ..thin, row: thin.row + 1 },
      )
    }
  }
}

pub proof fn tracing_is_settled(
  patches: [Patch],
  soil: [Soil],
  longer: [Soil],
  settings: Settings,
  y: Int,
) {
  require flaws.adds_no_soil_until(soil, longer, y + settings.depth() - 1 + settings.margin)
  claim is_traced(patches, longer, settings, y) == is_traced(patches, soil, settings, y)

  prove every x: Int {
    is_too_wide(longer, settings, x, y) == is_too_wide(soil, settings, x, y)
  } by {
    flaws.width_is_settled(soil, longer, settings, x, y)
  }
}

proof fn trail_stays_near_scan(trail: Trail, soil: [Soil], settings: Settings) {
  require trail.can_be_followed(soil, settings)
  claim trail.lowest_row(settings) < soil.size + settings.margin

  match trail {
    :start(corner, _) => {
      spec (size, reach) = (settings.max_width + 1, 2 * settings.margin)
      prove in_gauge(settings, size / 2, size - 1 + reach)
    }
    :start_in_stain(_, _) => {
      prove in_disc(settings.max_width + 1, (settings.max_width + 1) / 2, settings.max_width)
    }
    :step(before, _) => trail_stays_near_scan(before, soil, settings)
  }
}

// Once the last row's margin is in, the band has seen all of every trail.
proof fn last_rows_are_traced(
  band: Band,
  soil: [Soil],
  padded: [Soil],
  settings: Settings,
  i: Int,
) {
  spec y = band.first_row(padded, settings.margin) + i

  require is_padded(padded, soil), padded.size == soil.size + 2 * settings.margin
  require band.shows(padded, settings.margin),
    band.follows(padded, settings),
    0 <= i < band.rows.size

  claim is_traced(band.rows[i], soil, settings, y)

  prove every trail: Trail {
    if trail.can_be_followed(soil, settings) and trail.end().y == y {
      in_wide_patch(band.rows[i], trail.end().x)
    }
  } by {
    trail_stays_near_scan(trail, soil, settings)
    flaws.trail_is_settled(trail, soil, padded, settings)
  }
}
