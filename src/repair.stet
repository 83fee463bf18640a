// Repairs marked rows as they come, holding just those that are within a fill's reach.
import ./fill { Repaired, Row, has_source, is_repair_of }

pub type Repairer {
  pub readonly reach: Size,  // How far a fill looks for clean pixels.
  band: List<Row> = [],  // The rows within reach of the next one to repair.
  next: Int = 0,  // That row's index in the band.
  pub readonly marked: ProofOnly<List<Row>> = proof_only([]),  // Every row that came in.
  pub readonly repaired: ProofOnly<List<Repaired>> = proof_only([]),  // Every row that went out.
}
  // The band has the latest rows just as they came in, so no fill is ever drawn on.
  claim 0 <= @next <= @band.size <= @marked.size and @band == @marked[@marked.size - @band.size..]
  claim @repaired.size == @marked.size - @band.size + @next
  claim every y, row in @repaired { is_repair_of(row, @marked, y, @reach) }

pub fn Repairer.new(reach: Size) -> Repairer {
  claim result.reach == reach and result.marked.is_empty() and result.repaired.is_empty()

  Repairer { reach }
}

// How many rows above and below a fill can affect it.
fn context_rows(reach: Size) -> Int { reach + fill.slope_reach }

// Takes the scan's next rows, and returns any earlier ones that are now finished.
pub fn Repairer.push(edit self, take rows: List<Row>) -> List<Repaired> {
  claim @reach == old @reach
  claim @marked == old @marked + old rows and @repaired == old @repaired + result

  @marked = proof_only(@marked + rows)
  @band.append(rows)

  @repair_rows(@band.size - context_rows(@reach))
}

// Returns the remaining rows, once the scan has ended.
pub fn Repairer.finish(edit self) -> List<Repaired> {
  claim @reach == old @reach and @marked == old @marked
  claim @repaired == old @repaired + result and @repaired.size == @marked.size

  @repair_rows(@band.size)
}

// Repairs the band's rows up to `end`, and drops those that are then out of reach.
fn Repairer.repair_rows(edit self, end: Int) -> List<Repaired> {
  require end <= @band.size
  claim @reach == old @reach and @marked == old @marked and @repaired == old @repaired + result
  claim result.size == max(end - old @next, 0)

  // So `fill.fills_ignore_flawed_pixels` is about the fills that go out.
  claim every i, row in result { row == fill.repair_row(old @band, old @next + i, @reach) }

  spec top = @marked.size - @band.size
  var rows = List<Repaired>()
  for y in @next..end {
    row = fill.repair_row(@band, y, @reach)
    proof repair_holds_among_more_rows(row, @band, @marked, top, y, @reach)
    rows.push(row)
  }

  @repaired = proof_only(@repaired + rows)
  @next += rows.size
  out_of_reach = max(@next - context_rows(@reach), 0)
  @band.remove_range(0, out_of_reach)
  @next -= out_of_reach
  rows
}

proof fn repair_holds_among_more_rows(
  repaired: Repaired,
  band: [Row],
  rows: [Row],
  top: Int,
  y: Int,
  reach: Int,
) {
  require 0 <= top <= rows.size - band.size, every i, row in band { row == rows[top + i] }
  require is_repair_of(repaired, band, y, reach)
  claim is_repair_of(repaired, rows, top + y, reach)
}
