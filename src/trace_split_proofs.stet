// What each of a Splitter's stages holds, in terms of the scan, and the lemmas that keep it so.
part of trace

// A row goes into the fringe's stage this many rows late.
spec fn Settings.gauge_delay(self) -> Int { @margin + @gauge_size() - 1 }

spec fn is_row_of(row: Soil, soil: [Soil], y: Int) -> Bool {
  if 0 <= y < soil.size { row == soil[y] } else { row.is_empty() }
}

spec fn are_last_rows(rows: [Soil], soil: [Soil]) -> Bool {
  every i, row in rows { is_row_of(row, soil, soil.size - rows.size + i) }
}

spec fn is_flawed_row(row: [Span], soil: [Soil], margin: Int, y: Int) -> Bool {
  opaque
  spans.are_apart(row)
    and every x: Int { spans.has_column(row, x) == is_flawed(soil, margin, x, y) }
}

spec fn are_flawed_rows(rows: [List<Span>], soil: [Soil], margin: Int) -> Bool {
  rows.size == soil.size and every i, row in rows { is_flawed_row(row, soil, margin, i - margin) }
}

spec fn are_stained_rows(rows: [List<Span>], soil: [Soil], margin: Margin) -> Bool {
  rows.size == soil.size
    and every i in 2 * margin..rows.size { rows[i] == soil[i - 2 * margin].stains }
}

spec fn has_dirt_in_stains(dirt: [Span], soil: [Soil], settings: Settings, y: Int) -> Bool {
  opaque
  every corner: Place, pixel: Place {
    if pixel.y == y and flaws.is_dirt_in_stain(soil, settings, corner, pixel) {
      spans.has_column(dirt, pixel.x)
    }
  }
}

spec fn have_dirt_in_stains(rows: [List<Span>], soil: [Soil], settings: Settings) -> Bool {
  first = soil.size - settings.gauge_size() - 2 * settings.margin
  rows.size == 2 * settings.margin + 1
    and every i, row in rows { has_dirt_in_stains(row, soil, settings, first + i) }
}

spec fn has_wide_damage(row: spread.Row, soil: [Soil], settings: Settings, y: Int) -> Bool {
  opaque
  every x: Int {
    spans.has_column(row.open, x) == is_flawed(soil, settings.margin, x, y)
      and (spans.has_column(row.reached, x) or not flaws.is_wide_damage(soil, settings, x, y))
  }
}

spec fn have_wide_damage(rows: [spread.Row], soil: [Soil], settings: Settings) -> Bool {
  rows.size == soil.size and every i, row in rows {
    has_wide_damage(row, soil, settings, i - settings.gauge_delay())
  }
}

spec fn has_one_more_row(soil: [Soil], longer: [Soil]) -> Bool {
  soil.is_prefix_of(longer) and longer.size == soil.size + 1
}

proof fn flawed_rows_go_on(
  rows: [List<Span>],
  newest: [Span],
  recent: [Soil],
  soil: [Soil],
  longer: [Soil],
  margin: Margin,
) {
  require has_one_more_row(soil, longer), are_flawed_rows(rows, soil, margin)
  require are_last_rows(recent, longer), recent.size == 2 * margin + 1, spans.are_apart(newest)
  require every x: Int {
    spans.has_column(newest, x) == any row in recent { is_near(row.dirt, margin, x) }
  }

  claim are_flawed_rows(rows + [newest], longer, margin)
}

proof fn wide_stain_fits(
  rows: [List<Span>],
  disc: [Span],
  soil: [Soil],
  settings: Settings,
  corner: Place,
) {
  require is_disc(disc), disc.size == settings.max_width + 1
  require are_stained_rows(rows, soil, settings.margin)
  require flaws.is_wide_stain(soil, settings, corner), corner.y + settings.gauge_size() <= soil.size
  claim fit.fits(rows, disc, corner.x, corner.y + 2 * settings.margin)

  prove in_disc(disc.size, disc.size / 2, 0)  // So the disc's first row is in the scan.

  wide_stain_holds_disc(soil, settings, soil[corner.y..], disc, corner)
}

proof fn discs_cover_their_dirt(
  dirt: [Span],
  covered: [Span],
  rows: [List<Span>],
  disc: [Span],
  soil: [Soil],
  settings: Settings,
) {
  spec y = soil.size - settings.gauge_size()

  require is_disc(disc), disc.size == settings.max_width + 1
  require are_stained_rows(rows, soil, settings.margin)
  require fit.has_cover(covered, rows, disc, rows.size - disc.size)
  require every x: Int {
    if spans.has_column(covered, x) and flaws.is_dirt(soil, x, y) { spans.has_column(dirt, x) }
  }

  claim has_dirt_in_stains(dirt, soil, settings, y)

  prove every corner: Place, pixel: Place {
    if pixel.y == y and flaws.is_dirt_in_stain(soil, settings, corner, pixel) {
      spans.has_column(covered, pixel.x)
    }
  } by {
    wide_stain_fits(rows, disc, soil, settings, corner)
  }
}

proof fn dirt_in_stains_goes_on(
  before: [List<Span>],
  rows: [List<Span>],
  soil: [Soil],
  longer: [Soil],
  settings: Settings,
) {
  require has_one_more_row(soil, longer), have_dirt_in_stains(before, soil, settings)
  require rows.size == before.size, every i in 0..rows.size - 1 { rows[i] == before[i + 1] }
  require has_dirt_in_stains(
    rows[rows.size - 1],
    longer,
    settings,
    longer.size - settings.gauge_size(),
  )
  claim have_dirt_in_stains(rows, longer, settings)

  spec first = longer.size - settings.gauge_size() - 2 * settings.margin
  prove every i in 0..rows.size - 1 {
    has_dirt_in_stains(rows[i], longer, settings, first + i)
  } by {
    prove every corner: Place, pixel: Place {
      if pixel.y == first + i and flaws.is_dirt_in_stain(longer, settings, corner, pixel) {
        flaws.is_dirt_in_stain(soil, settings, corner, pixel)
      }
    } by {
      flaws.stain_is_settled(soil, longer, settings, corner, pixel)
    }
  }
}

proof fn wide_spot_fits(
  rows: [List<Span>],
  gauge: [Span],
  soil: [Soil],
  settings: Settings,
  corner: Place,
) {
  spec top = corner.y + settings.margin

  require is_gauge(gauge, settings), are_flawed_rows(rows, soil, settings.margin)
  require flaws.is_wide_spot(soil, settings, corner), top + gauge.size <= soil.size

  claim fit.fits(rows, gauge, corner.x, top)

  prove is_flawed(soil, settings.margin, corner.x + gauge.size / 2, corner.y)
  prove every y, chord in gauge { holds_chord(rows[top + y], chord, corner.x) } by {
    prove every x in corner.x + chord.start..corner.x + chord.end {
      spans.has_column(rows[top + y], x)
    } by {
      prove in_gauge(settings, x - corner.x, y)
    }

    spans.one_span_holds_chord(rows[top + y], chord, corner.x)
  }
}

proof fn gauges_cover_wide_spots(
  covered: [Span],
  rows: [List<Span>],
  gauge: [Span],
  soil: [Soil],
  settings: Settings,
) {
  spec y = soil.size - 1 - settings.gauge_delay()

  require is_gauge(gauge, settings), are_flawed_rows(rows, soil, settings.margin)
  require fit.has_cover(covered, rows, gauge, rows.size - gauge.size)

  claim every x: Int {
    if flaws.in_wide_spot(soil, settings, x, y) { spans.has_column(covered, x) }
  }

  prove every corner: Place, x: Int {
    if flaws.is_wide_spot(soil, settings, corner)
        and in_gauge(settings, x - corner.x, y - corner.y) {
      spans.has_column(covered, x)
    }
  } by {
    wide_spot_fits(rows, gauge, soil, settings, corner)
  }
}

proof fn margins_cover_dirt_in_stains(
  near: [Span],
  rows: [List<Span>],
  soil: [Soil],
  settings: Settings,
) {
  spec y = soil.size - 1 - settings.gauge_delay()

  require have_dirt_in_stains(rows, soil, settings)
  require every x: Int {
    spans.has_column(near, x) == any row in rows { is_near(row, settings.margin, x) }
  }

  claim every x: Int {
    if flaws.is_by_dirt_in_stain(soil, settings, x, y) { spans.has_column(near, x) }
  }

  prove every corner: Place, pixel: Place {
    if flaws.is_dirt_in_stain(soil, settings, corner, pixel)
        and -settings.margin <= y - pixel.y <= settings.margin {
      spans.has_column(rows[pixel.y - y + settings.margin], pixel.x)
    }
  }
}

proof fn wide_damage_goes_on(
  rows: [spread.Row],
  newest: spread.Row,
  soil: [Soil],
  longer: [Soil],
  settings: Settings,
) {
  spec delay = settings.gauge_delay()

  require has_one_more_row(soil, longer), have_wide_damage(rows, soil, settings)
  require has_wide_damage(newest, longer, settings, soil.size - delay)

  claim have_wide_damage(rows + [newest], longer, settings)

  prove every i, row in rows { has_wide_damage(row, longer, settings, i - delay) } by {
    prove every x: Int {
      is_flawed(longer, settings.margin, x, i - delay)
          == is_flawed(soil, settings.margin, x, i - delay)
        and flaws.is_wide_damage(longer, settings, x, i - delay)
          == flaws.is_wide_damage(soil, settings, x, i - delay)
    } by {
      flaws.damage_is_settled(soil, longer, settings, x, i - delay)
    }
  }
}

proof fn fringe_is_reached(
  rows: [spread.Row],
  soil: [Soil],
  settings: Settings,
  steps: Int,
  x: Int,
  y: Int,
) {
  spec row = y + settings.gauge_delay()

  require have_wide_damage(rows, soil, settings), 0 <= steps <= settings.max_width
  require flaws.is_near_damage(soil, settings, steps, x, y), row + steps < rows.size
  decreases steps

  claim spread.is_reached(rows, steps, x, row)

  flaws.fringe_is_in_range(soil, settings, steps, x, y)
  if steps > 0 {
    prove every from_y in y - 1..y + 2 {
      every from_x in x - 1..x + 2 {
        if flaws.is_near_damage(soil, settings, steps - 1, from_x, from_y) {
          spread.is_reached(rows, steps - 1, from_x, from_y + settings.gauge_delay())
        }
      }
    } by {
      fringe_is_reached(rows, soil, settings, steps - 1, from_x, from_y)
    }

    prove if flaws.is_wide_damage(soil, settings, x, y) {
      flaws.is_near_damage(soil, settings, steps - 1, x, y)
    }
  }
}

proof fn spread_row_is_split(
  patches: [Patch],
  row: spread.Row,
  rows: [spread.Row],
  soil: [Soil],
  settings: Settings,
) {
  spec (steps, y) = (settings.fringe_steps(), soil.size - 1 - settings.split_delay())

  require have_wide_damage(rows, soil, settings), are_patches_of(patches, row)
  require row.is_after(rows, steps, rows.size - 1 - steps)

  claim is_split(patches, soil, settings, y)

  prove every x: Int {
    if flaws.is_damage_or_fringe(soil, settings, x, y) { spans.has_column(row.reached, x) }
  } by {
    fringe_is_reached(rows, soil, settings, steps, x, y)
  }
}

proof fn splitting_is_settled(
  patches: [Patch],
  soil: [Soil],
  longer: [Soil],
  settings: Settings,
  y: Int,
) {
  require is_padded(longer, soil), is_split(patches, longer, settings, y)
  claim is_split(patches, soil, settings, y)

  prove every x: Int {
    is_flawed(longer, settings.margin, x, y) == is_flawed(soil, settings.margin, x, y)
      and flaws.is_damage_or_fringe(longer, settings, x, y)
        == flaws.is_damage_or_fringe(soil, settings, x, y)
  } by {
    flaws.fringe_is_settled(soil, longer, settings, settings.fringe_steps(), x, y)
  }
}
