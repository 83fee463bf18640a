// Makes the list: divides the pixels that were left alone between the film holder and damage to
// retouch, and gathers each kind into areas.
import ./damage { Area, Survey, any_has, total_pixels }
import ./detect
import ./fill { Outcome, Repaired }
import ./spans { Span, has_column }
import ./spread { Spread }
import ./trace

// Every pixel that was left alone is in the box of one of the areas.
pub spec fn are_all_listed(outcomes: [List<Outcome>], areas: [Area]) -> Bool {
  every y, row in outcomes {
    every x, outcome in row {
      if outcome == :left_alone { any_has(areas, x, y) }
    }
  }
}

pub spec fn count_left_alone(outcomes: [List<Outcome>]) -> Int {
  outcomes.sum(row => row.count(outcome => outcome == :left_alone))
}

// Each pixel that was left alone is of exactly one kind, and no other pixel is of either.
spec fn is_divided(outcomes: [Outcome], retouch: [Span], holder: [Span]) -> Bool {
  opaque
  every x: Int {
    if outcomes.get(x) == :left_alone {
      has_column(retouch, x) != has_column(holder, x)
    } else {
      not has_column(retouch, x) and not has_column(holder, x)
    }
  }
}

spec fn shows_left_alone(row: spread.Row, outcomes: [Outcome]) -> Bool {
  opaque
  every x: Int {
    has_column(row.open, x) == (outcomes.get(x) == :left_alone)
      and (has_column(row.open, x) or not has_column(row.reached, x))
  }
}

pub type Lister {
  detection: detect.Settings?,  // Says what's opaque. It's none if no holder is looked for.
  steps: Size,  // How far the holder reaches from its body, and so how many rows late it's known.
  from_body: Spread,
  rows_above_scan: Int,  // How many rows will still come out of that before row 0.
  retouch: Survey = Survey(:retouch),
  holder: Survey = Survey(:holder),
  // Every row that came in.
  pub readonly outcomes: ProofOnly<List<List<Outcome>>> = proof_only([]),
  pub readonly ended: ProofOnly<List<Area>> = proof_only([]),  // Every area that went out.
}
  claim every row in @outcomes { row.size <= Int.max_value() }  // A proof's lists have no limit.
  claim @from_body.steps() == @steps and @from_body.rows.size == @outcomes.size
  claim every y, row in @from_body.rows { shows_left_alone(row, @outcomes[y]) }
  claim @rows_above_scan == max(@steps - @outcomes.size, 0)
  claim @retouch.seen.size == @holder.seen.size == max(@outcomes.size - @steps, 0)
  claim every y, retouch in @retouch.seen { is_divided(@outcomes[y], retouch, @holder.seen[y]) }
  claim every x: Int, y: Int {
    any_has(@ended, x, y) == (any_has(@retouch.ended, x, y) or any_has(@holder.ended, x, y))
  }
  claim total_pixels(@ended) + @retouch.held_pixels() + @holder.held_pixels()
    == count_left_alone(@outcomes[..@retouch.seen.size])

pub fn Lister.new(detection: detect.Settings, tracing: trace.Settings) -> Lister {
  claim result.outcomes.is_empty() and result.ended.is_empty()

  steps = if tracing.split { tracing.max_width + tracing.margin } else { 0 }
  Lister {
    detection: if tracing.split { detection } else { none },
    steps,
    from_body: Spread(steps),
    rows_above_scan: steps,
  }
}

// Takes the next row, and returns the areas that are now known to have ended, in the list's order.
pub fn Lister.push(edit self, row: Repaired) -> List<Area> {
  claim @outcomes == old @outcomes + [row.outcomes] and @ended == old @ended + result

  body = if @detection is some(detection) { holder_body(row, detection) } else { [] }
  @outcomes = proof_only(@outcomes + [row.outcomes])
  ready = @from_body.push(spread.Row(spans_left_alone(row.outcomes), body))
  if @rows_above_scan > 0 {
    @rows_above_scan -= 1
    return []
  }

  prove shows_left_alone(@from_body.rows[@retouch.seen.size], @outcomes[@retouch.seen.size])
  retouch = spans.difference(ready.open, ready.reached)
  proof kinds_add_up(@outcomes[@retouch.seen.size], retouch, ready.reached)
  areas = @retouch.push(retouch) + @holder.push(ready.reached)
  @ended = proof_only(@ended + areas)
  areas
}

// Returns the remaining areas, once the scan has ended.
pub fn Lister.finish(take self) -> List<Area> {
  claim are_all_listed(old @outcomes, old @ended + result)
  claim total_pixels(old @ended + result) == count_left_alone(old @outcomes)

  var areas = List<Area>()
  for blank_rows in 0..@steps {
    invariant @steps == old @steps and @ended == old @ended + areas
    invariant @outcomes.size == old @outcomes.size + blank_rows
    invariant @outcomes[..old @outcomes.size] == old @outcomes

    areas.append(@push(Repaired { pixels: [], outcomes: [] }))
  }

  prove every y, row in old @outcomes {
    every x, outcome in row {
      if outcome == :left_alone {
        has_column(@retouch.seen[y], x) or has_column(@holder.seen[y], x)
      }
    }
  }

  areas + @retouch.finish() + @holder.finish()
}

// Returns the runs at the row's two ends that are all opaque and left alone.
fn holder_body(row: Repaired, detection: detect.Settings) -> List<Span> {
  claim spans.are_apart(result)
  claim every x: Int {
    if has_column(result, x) { row.outcomes.get(x) == :left_alone }
  }

  width = row.pixels.size
  var left = 0, right = width
  while left < width and could_be_body(row, left, detection) { left += 1 }
  while right > left and could_be_body(row, right - 1, detection) { right -= 1 }

  var body = List<Span>()
  if left > 0 { spans.add(edit body, Span { start: 0, end: left }) }
  if right < width { spans.add(edit body, Span { start: right, end: width }) }
  body
}

fn could_be_body(row: Repaired, x: Int, detection: detect.Settings) -> Bool {
  row.outcomes[x] == :left_alone and detection.is_opaque(row.pixels[x])
}

fn spans_left_alone(outcomes: [Outcome]) -> List<Span> {
  claim spans.are_apart(result)
  claim every x: Int { has_column(result, x) == (outcomes.get(x) == :left_alone) }

  var found = List<Span>()
  for x, outcome in outcomes {
    if outcome == :left_alone { spans.add(edit found, Span { start: x, end: x + 1 }) }
  }

  found
}

proof fn kinds_add_up(outcomes: [Outcome], retouch: [Span], holder: [Span]) {
  require is_divided(outcomes, retouch, holder), spans.are_apart(retouch), spans.are_apart(holder)
  require outcomes.size <= Int.max_value()
  claim spans.total_width(retouch) + spans.total_width(holder)
    == outcomes.count(outcome => outcome == :left_alone)

  spans.width_lies_in_row(retouch, outcomes.size)
  spans.width_lies_in_row(holder, outcomes.size)
  kinds_add_up_before(outcomes, retouch, holder, outcomes.size)
}

proof fn kinds_add_up_before(outcomes: [Outcome], retouch: [Span], holder: [Span], x: Int) {
  require is_divided(outcomes, retouch, holder), spans.are_apart(retouch), spans.are_apart(holder)
  require 0 <= x <= outcomes.size <= Int.max_value()
  decreases x
  claim spans.width_before(retouch, x) + spans.width_before(holder, x)
    == outcomes[..x].count(outcome => outcome == :left_alone)

  if x == 0 {
    spans.width_lies_in_row(retouch, outcomes.size)
    spans.width_lies_in_row(holder, outcomes.size)
  } else {
    kinds_add_up_before(outcomes, retouch, holder, x - 1)

    // The last column adds one to the kind that has it, and nothing to the other.
    spans.column_counts_once(retouch, x - 1)
    spans.column_counts_once(holder, x - 1)
  }
}
