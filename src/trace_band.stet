// The tracer's band, in which wide spots are found, and spread to all that's connected to them.
part of trace

// The rows that could still turn out to be wide.
data Band { rows: Deque<List<Patch>> = Deque() }

// Where a patch is in the band.
data Slot { row: Int, index: Int }

spec fn Band.has(self, slot: Slot) -> Bool {
  0 <= slot.row < @rows.size and 0 <= slot.index < @rows[slot.row].size
}

spec fn Band.is_wide(self, slot: Slot) -> Bool {
  @has(slot) and @rows[slot.row][slot.index].is_wide
}

spec fn touch(a: Span, b: Span) -> Bool { a.start <= b.end and b.start <= a.end }

spec fn Band.are_joined(self, a: Slot, b: Slot) -> Bool {
  @has(a)
    and @has(b)
    and (a.row == b.row + 1 or b.row == a.row + 1)
    and touch(@rows[a.row][a.index].span, @rows[b.row][b.index].span)
}

// A wide patch touches one that's still marked thin.
spec fn Band.has_seam(self, wide: Slot, thin: Slot) -> Bool {
  @are_joined(wide, thin) and @is_wide(wide) and not @is_wide(thin)
}

// Within the band, each flaw is all wide or all thin.
spec fn Band.is_even(self) -> Bool {
  opaque
  every wide: Slot, thin: Slot { not @has_seam(wide, thin) }
}

spec fn Band.is_in_order(self) -> Bool {
  every y in 0..@rows.size { are_apart(@rows[y]) }
}

// Nothing has changed, except that some patches may have become wide.
spec fn is_marked_from(after: [Patch], before: [Patch]) -> Bool {
  after.size == before.size and every i in 0..after.size {
    after[i].span == before[i].span and (after[i].is_wide or not before[i].is_wide)
  }
}

spec fn Band.is_marked_from(self, before: Band) -> Bool {
  @rows.size == before.rows.size
    and every y in 0..@rows.size { is_marked_from(@rows[y], before.rows[y]) }
}

spec fn Band.is_extended_from(self, before: Band, flawed: [Span]) -> Bool {
  last = before.rows.size
  @rows.size == last + 1
    and (every y in 0..last { is_marked_from(@rows[y], before.rows[y]) })
    and @rows[last].size == flawed.size
    and every i, span in flawed { @rows[last][i].span == span }
}

spec fn has_run(patches: [Patch], start: Int, end: Int) -> Bool {
  any patch in patches { patch.span.start <= start and end <= patch.span.end }
}

spec fn Band.holds_gauge(self, gauge: [Span], top: Int, left: Int) -> Bool {
  opaque
  0 <= top <= @rows.size - gauge.size
    and every y, span in gauge { has_run(@rows[top + y], left + span.start, left + span.end) }
}

// Wherever the gauge fits and ends in the last row, the patches of its middle row are wide.
spec fn Band.has_spots_marked(self, gauge: [Span]) -> Bool {
  opaque
  top = @rows.size - gauge.size
  every left: Int {
    if top >= 0 and gauge.size > 0 and @holds_gauge(gauge, top, left) {
      every patch in @rows[top + gauge.size / 2] {
        if patch.span.start <= left and left + gauge.size <= patch.span.end { patch.is_wide }
      }
    }
  }
}

spec fn Band.has_run_marked(self, run: Run) -> Bool {
  0 <= run.row < @rows.size and every patch in @rows[run.row] {
    if touch(patch.span, run.span) { patch.is_wide }
  }
}

// Adds a row. `stained` is the dirt that has now turned out to lie in a wide stain.
fn Band.add(edit self, flawed: [Span], gauge: [Span], stained: [Run]) {
  proved require @is_in_order(), @is_even(), spans.are_apart(flawed)
  claim @is_extended_from(old self, flawed) and @is_even() and @has_spots_marked(gauge)
  claim every run in stained { @has_run_marked(run) }

  @rows.push_back(flawed.map(span => Patch { span, is_wide: false }))

  @spread_to_last_row()
  for run in stained { @mark_run(run) }
  @mark_wide_spots(gauge)
}

fn Band.spread_to_last_row(edit self) {
  proved require @is_in_order()
  proved require every wide: Slot, thin: Slot {
    if @has_seam(wide, thin) { thin.row == @rows.size - 1 }
  }

  claim @is_marked_from(old self) and @is_in_order() and @is_even()

  row = @rows.size - 1
  for index in 0..@rows[row].size {
    invariant every wide: Slot, thin: Slot {
      if @has_seam(wide, thin) { thin.row == row and thin.index >= index }
    }

    slot = Slot { row, index }
    if row > 0 and @touches_wide_above(slot) { @mark_wide(slot) }
  }
}

// Marks the flaw that this dirt belongs to.
fn Band.mark_run(edit self, run: Run) {
  proved require @is_in_order(), @is_even()
  claim @is_marked_from(old self) and @is_in_order() and @is_even() and @has_run_marked(run)

  (first, end) = touching(@rows[run.row], run.span)
  for index in first..end {
    if not @rows[run.row][index].is_wide { @mark_wide(Slot { row: run.row, index }) }
  }
}

// Marks each flaw that covers the gauge, where that ends in the last row.
fn Band.mark_wide_spots(edit self, gauge: [Span]) {
  proved require @is_in_order(), @is_even()
  claim @is_marked_from(old self) and @is_even() and @has_spots_marked(gauge)

  // Wherever the gauge fits, it passes through a patch in its middle row.
  top = @rows.size - gauge.size
  if top < 0 { return }
  row = top + gauge.size / 2
  for index in 0..@rows[row].size {
    invariant @is_marked_from(old self) and @is_in_order() and @is_even()
    invariant every left: Int {
      if (old self).holds_gauge(gauge, top, left) {
        every i in 0..index {
          if @rows[row][i].span.start <= left and left + gauge.size <= @rows[row][i].span.end {
            @rows[row][i].is_wide
          }
        }
      }
    }

    patch = @rows[row][index]
    if not patch.is_wide and @gauge_fits(gauge, top, patch.span) { @mark_wide(Slot { row, index }) }
  }
}

// Returns the range of indexes of the patches that touch `span`, from the row above or below.
fn touching(patches: [Patch], span: Span) -> (Int, Int) {
  proved require are_apart(patches)
  claim 0 <= result.0 <= patches.size and 0 <= result.1 <= patches.size
  claim every i, patch in patches { (result.0 <= i < result.1) == touch(patch.span, span) }

  spans.touching(patches, span, patch => patch.span)
}

fn Band.touches_wide_above(self, slot: Slot) -> Bool {
  proved require @is_in_order()
  claim every wide: Slot {
    if wide.row < slot.row and @has_seam(wide, slot) { result }
  }

  above = @rows[slot.row - 1]
  (first, end) = touching(above, @rows[slot.row][slot.index].span)
  above[first..end].any(patch => patch.is_wide)
}

// Returns true if a flaw covers the gauge, with its first row at `top` and its middle in `middle`.
fn Band.gauge_fits(self, gauge: [Span], top: Int, middle: Span) -> Bool {
  proved require @is_in_order()
  claim every left in middle.start..=middle.end - gauge.size {
    if @holds_gauge(gauge, top, left) { result }
  }

  for left in middle.start..=middle.end - gauge.size {
    if @gauge_fits_at(gauge, top, left) { return true }
  }

  false
}

fn Band.gauge_fits_at(self, gauge: [Span], top: Int, left: Int) -> Bool {
  proved require @is_in_order()
  claim if @holds_gauge(gauge, top, left) { result }

  for y, span in gauge {
    if not covers(@rows[top + y], left + span.start, left + span.end) { return false }
  }

  true
}

fn covers(patches: [Patch], start: Int, end: Int) -> Bool {
  proved require are_apart(patches), start < end
  claim result == has_run(patches, start, end)

  at = patches.partition_point(patch => patch.span.end < end)
  patches.get(at) is some(patch) and patch.span.start <= start
}

// Marks a patch, and all that's connected to it within the band.
fn Band.mark_wide(edit self, first: Slot) {
  proved require @is_in_order()
  claim @is_marked_from(old self) and @is_in_order() and @is_wide(first)
  claim every wide: Slot, thin: Slot {
    if @has_seam(wide, thin) { (old self).has_seam(wide, thin) }
  }

  var pending: List<Slot> = [first]
  while pending.pop() is some(slot) {
    invariant @is_marked_from(old self) and @is_in_order()
    invariant @is_wide(first) or pending.has(first)
    invariant every wide: Slot, thin: Slot {
      if @has_seam(wide, thin) { (old self).is_wide(wide) or pending.has(thin) }
    }

    if @rows[slot.row][slot.index].is_wide { continue }
    @rows[slot.row][slot.index].is_wide = true
    @add_touching(slot, slot.row - 1, edit pending)
    @add_touching(slot, slot.row + 1, edit pending)
  }
}

fn Band.add_touching(self, slot: Slot, row: Int, edit pending: List<Slot>) {
  proved require @is_in_order()
  claim every other: Slot {
    if (old pending).has(other) or (other.row == row and @are_joined(slot, other)) {
      pending.has(other)
    }
  }

  patches = @rows.get(row) else return
  (first, end) = touching(patches, @rows[slot.row][slot.index].span)
  for index in first..end {
    invariant every other: Slot {
      if (old pending).has(other) or (other.row == row and first <= other.index < index) {
        pending.has(other)
      }
    }

    pending.push(Slot { row, index })
  }
}
