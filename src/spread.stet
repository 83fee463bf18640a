// Finds what can be reached from some pixels in a limited number of steps, a row at a time. A step
// goes to any of the eight pixels around one.
//
// Each stage takes one step, and holds a row back to see the one below it. So a way may wind up and
// down as it likes, and a row comes out as many rows late as there are steps.
import ./spans { Span, has_column }

// A step may only go to an open pixel.
pub type Row { pub readonly open: List<Span>, pub readonly reached: List<Span> }
  claim spans.are_apart(@open) and spans.are_apart(@reached)

pub fn Row.new(take open: List<Span>, take reached: List<Span>) -> Row {
  proved require spans.are_apart(open), spans.are_apart(reached)
  claim result.open == old open and result.reached == old reached

  Row { open, reached }
}

pub spec fn is_open(rows: [Row], x: Int, y: Int) -> Bool {
  0 <= y < rows.size and has_column(rows[y].open, x)
}

// Standing still counts as a step.
pub spec fn is_reached(rows: [Row], steps: Int, x: Int, y: Int) -> Bool {
  opaque
  if steps <= 0 { return 0 <= y < rows.size and has_column(rows[y].reached, x) }
  is_open(rows, x, y) and any from_y in y - 1..y + 2 {
    any from_x in x - 1..x + 2 { is_reached(rows, steps - 1, from_x, from_y) }
  }
}

pub spec fn are_reached(reached: [Span], rows: [Row], steps: Int, y: Int) -> Bool {
  every x: Int { has_column(reached, x) == is_reached(rows, steps, x, y) }
}

// Whether this is row y of `rows`, after that many steps.
pub spec fn Row.is_after(self, rows: [Row], steps: Int, y: Int) -> Bool {
  are_reached(@reached, rows, steps, y)
    and every x: Int { has_column(@open, x) == is_open(rows, x, y) }
}

type Stage { reached_above: List<Span> = [], held: Row = Row([], []) }
  claim spans.are_apart(@reached_above)

// Takes the row below the one that's held, and returns that one after one more step.
fn Stage.push(edit self, take below: Row) -> Row {
  claim @held == old below and @reached_above == old @held.reached and result.open == old @held.open
  claim every x: Int {
    has_column(result.reached, x)
      == (has_column(result.open, x) and any from in x - 1..x + 2 {
        has_column(old @reached_above, from)
          or has_column(@reached_above, from)
          or has_column(@held.reached, from)
      })
  }

  nearby = spans.union(spans.union(@reached_above, @held.reached), below.reached)
  reached = spans.intersection(spans.swept(nearby, Span { start: -1, end: 2 }), @held.open)
  row = replace(edit @held, below)
  @reached_above = row.reached
  Row(row.open, reached)
}

spec fn Stage.is_after(self, rows: [Row], steps: Int) -> Bool {
  opaque
  @held.is_after(rows, steps, rows.size - 1 - steps)
    and are_reached(@reached_above, rows, steps, rows.size - 2 - steps)
}

pub type Spread {
  stages: List<Stage>,
  pub readonly rows: ProofOnly<List<Row>> = proof_only([]),  // Every row that came in.
}
  claim every steps, stage in @stages { stage.is_after(@rows, steps) }

pub spec fn Spread.steps(self) -> Int { @stages.size }

pub fn Spread.new(steps: Size) -> Spread {
  claim result.steps() == steps and result.rows.is_empty()

  Spread { stages: List.filled(steps, Stage {}) }
}

// Takes the next row, with the pixels to start from. Returns the one that's `steps` above it, with
// all that they reach. The rows above the first are empty.
pub fn Spread.push(edit self, take next: Row) -> Row {
  claim @steps() == (old self).steps() and @rows == old @rows + [old next]
  claim result.is_after(@rows, @steps(), old @rows.size - @steps())

  @rows = proof_only(@rows + [next])
  var row = next
  for steps in 0..@stages.size {
    // The row has taken a step in each stage so far, and the later stages are still a row behind.
    invariant @stages.size == old @stages.size
    invariant row.is_after(@rows, steps, old @rows.size - steps)
    invariant every i in 0..steps { @stages[i].is_after(@rows, i) }
    invariant every i in steps..@stages.size { @stages[i].is_after(old @rows, i) }

    spec before = @stages[steps]
    row = @stages[steps].push(row)
    proof stage_moves_on(before, @stages[steps], row, old @rows, @rows, steps)
  }

  row
}

proof fn reach_is_settled(rows: [Row], longer: [Row], steps: Int, x: Int, y: Int) {
  require rows.is_prefix_of(longer), 0 <= steps, y + steps < rows.size
  decreases steps
  claim is_reached(longer, steps, x, y) == is_reached(rows, steps, x, y)

  if steps > 0 {
    prove every from_y in y - 1..y + 2 {
      every from_x in x - 1..x + 2 {
        is_reached(longer, steps - 1, from_x, from_y) == is_reached(rows, steps - 1, from_x, from_y)
      }
    } by {
      reach_is_settled(rows, longer, steps - 1, from_x, from_y)
    }
  }
}

proof fn stage_moves_on(
  before: Stage,
  stage: Stage,
  out: Row,
  rows: [Row],
  longer: [Row],
  steps: Size,
) {
  spec y = rows.size - 1 - steps

  require rows.is_prefix_of(longer), longer.size == rows.size + 1
  require before.is_after(rows, steps), stage.held.is_after(longer, steps, y + 1)
  require stage.reached_above == before.held.reached, out.open == before.held.open
  require every x: Int {
    has_column(out.reached, x)
      == (has_column(out.open, x) and any from in x - 1..x + 2 {
        has_column(before.reached_above, from)
          or has_column(stage.reached_above, from)
          or has_column(stage.held.reached, from)
      })
  }

  claim stage.is_after(longer, steps) and out.is_after(longer, steps + 1, y)

  prove every x: Int {
    has_column(before.reached_above, x) == is_reached(longer, steps, x, y - 1)
  } by {
    reach_is_settled(rows, longer, steps, x, y - 1)
  }

  // The new row is too far down to affect the row that was held, either.
  prove every x: Int {
    has_column(stage.reached_above, x) == is_reached(longer, steps, x, y)
  } by {
    reach_is_settled(rows, longer, steps, x, y)
  }
}
