// Lemmas for the claims in trace.stet.
part of trace

proof fn root_bounds(root: Int, square: Int, n: Int) {
  require 0 <= root, root * root <= square < (root + 1) * (root + 1)
  claim (n * n <= square) == (-root <= n <= root)
}

proof fn disc_rows_are_nested(size: Int, x: Int, y: Int, nearer: Int) {
  require in_disc(size, x, y), y <= nearer <= size / 2 or size / 2 <= nearer <= y
  claim in_disc(size, x, nearer)

  prove (2 * nearer + 1 - size) * (2 * nearer + 1 - size) <= (2 * y + 1 - size) * (2 * y + 1 - size)
}

proof fn match_is_settled(
  patches: [Patch],
  dirt: [List<Span>],
  longer: [List<Span>],
  margin: Int,
  y: Int,
) {
  require flaws.adds_no_dirt_until(dirt, longer, y + margin)
  claim match_flaws(patches, longer, margin, y) == match_flaws(patches, dirt, margin, y)

  prove every x: Int {
    is_flawed(longer, margin, x, y) == is_flawed(dirt, margin, x, y)
  } by {
    flaws.flaw_is_settled(dirt, longer, margin, x, y)
  }
}

proof fn match_ignores_marks(a: [Patch], b: [Patch], dirt: [List<Span>], margin: Int, y: Int) {
  require same_spans(a, b), match_flaws(b, dirt, margin, y)
  claim match_flaws(a, dirt, margin, y)

  prove every x: Int { in_patch(a, x) == in_patch(b, x) }
}

proof fn recent_dirt_decides(dirt: [List<Span>], recent: [List<Span>], margin: Margin, x: Int) {
  require recent == dirt[max(dirt.size - 2 * margin - 1, 0)..]
  claim is_flawed(dirt, margin, x, dirt.size - 1 - margin)
    == any row in recent { is_near(row, margin, x) }

  spec first = dirt.size - recent.size
  prove every y in first..dirt.size { dirt[y] == recent[y - first] }
}

proof fn band_shows_next_row(
  before: Band,
  band: Band,
  dirt: [List<Span>],
  longer: [List<Span>],
  recent: [List<Span>],
  flawed: [Span],
  margin: Margin,
) {
  require dirt.is_prefix_of(longer), longer.size == dirt.size + 1
  require recent == longer[max(longer.size - 2 * margin - 1, 0)..]
  require spans.are_apart(flawed)
  require every x: Int {
    spans.has_column(flawed, x) == any row in recent { is_near(row, margin, x) }
  }

  require before.shows(dirt, margin), band.is_extended_from(before, flawed)
  claim band.shows(longer, margin)

  spec last = before.rows.size
  spec top = dirt.size - margin - last
  prove every i in 0..last { match_flaws(band.rows[i], longer, margin, top + i) } by {
    match_ignores_marks(band.rows[i], before.rows[i], dirt, margin, top + i)
    match_is_settled(band.rows[i], dirt, longer, margin, top + i)
  }

  prove every x: Int {
    in_patch(band.rows[last], x) == is_flawed(longer, margin, x, top + last)
  } by {
    prove in_patch(band.rows[last], x) == spans.has_column(flawed, x)
    recent_dirt_decides(longer, recent, margin, x)
  }

  prove match_flaws(band.rows[last], longer, margin, top + last)
}
