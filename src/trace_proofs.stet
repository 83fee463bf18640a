// Lemmas for the claims in trace.stet.
part of trace

// `longer` goes on from `dirt`, and has no new dirt until after row `last`.
pub spec fn adds_no_dirt_until(dirt: [List<Span>], longer: [List<Span>], last: Int) -> Bool {
  dirt.is_prefix_of(longer)
    and every y in dirt.size..longer.size { y > last or longer[y].is_empty() }
}

pub proof fn flaw_is_settled(
  dirt: [List<Span>],
  longer: [List<Span>],
  margin: Int,
  x: Int,
  y: Int,
) {
  require adds_no_dirt_until(dirt, longer, y + margin)
  claim is_flawed(longer, margin, x, y) == is_flawed(dirt, margin, x, y)
}

proof fn match_is_settled(
  patches: [Patch],
  dirt: [List<Span>],
  longer: [List<Span>],
  margin: Int,
  y: Int,
) {
  require adds_no_dirt_until(dirt, longer, y + margin)
  claim match_flaws(patches, longer, margin, y) == match_flaws(patches, dirt, margin, y)

  prove every x: Int {
    is_flawed(longer, margin, x, y) == is_flawed(dirt, margin, x, y)
  } by {
    flaw_is_settled(dirt, longer, margin, x, y)
  }
}

proof fn match_ignores_marks(a: [Patch], b: [Patch], dirt: [List<Span>], margin: Int, y: Int) {
  require same_spans(a, b), match_flaws(b, dirt, margin, y)
  claim match_flaws(a, dirt, margin, y)

  prove every x: Int { in_patch(a, x) == in_patch(b, x) }
}

proof fn recent_dirt_decides(dirt: [List<Span>], recent: [List<Span>], margin: Margin, x: Int) {
  require recent == dirt[max(dirt.size - 2 * margin - 1, 0)..]
  claim is_flawed(dirt, margin, x, dirt.size - 1 - margin)
    == any row in recent { is_near(row, margin, x) }

  spec first = dirt.size - recent.size
  prove every y in first..dirt.size { dirt[y] == recent[y - first] }
}

proof fn band_shows_next_row(
  before: Band,
  band: Band,
  dirt: [List<Span>],
  longer: [List<Span>],
  recent: [List<Span>],
  flaws: [Span],
  margin: Margin,
) {
  require dirt.is_prefix_of(longer), longer.size == dirt.size + 1
  require recent == longer[max(longer.size - 2 * margin - 1, 0)..]
  require spans.are_apart(flaws)
  require every x: Int {
    spans.has_column(flaws, x) == any row in recent { is_near(row, margin, x) }
  }

  require before.shows(dirt, margin), band.is_extended_from(before, flaws)
  claim band.shows(longer, margin)

  spec last = before.rows.size
  spec top = dirt.size - margin - last
  prove every i in 0..last { match_flaws(band.rows[i], longer, margin, top + i) } by {
    match_ignores_marks(band.rows[i], before.rows[i], dirt, margin, top + i)
    match_is_settled(band.rows[i], dirt, longer, margin, top + i)
  }

  prove every x: Int {
    in_patch(band.rows[last], x) == is_flawed(longer, margin, x, top + last)
  } by {
    prove in_patch(band.rows[last], x) == spans.has_column(flaws, x)
    recent_dirt_decides(longer, recent, margin, x)
  }

  prove match_flaws(band.rows[last], longer, margin, top + last)
}
