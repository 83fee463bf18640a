// Moves rows from the scan through the filter to the output, and lists what's left alone.
part of main

data Totals { rows: Int = 0, filled_pixels: Int = 0, areas_left: Int = 0 }

fn Totals.summary(self) -> Text {
  rows = @rows.with_noun("row", "rows")
  pixels = @filled_pixels.with_noun("pixel", "pixels")
  areas = @areas_left.with_noun("area", "areas")
  "{rows} read, {pixels} filled, {areas} left to retouch"
}

// Writes rows, and lists the damage in them. `written`, `listed` and `masked` record that for
// proofs, and nothing proves that they agree with the calls, so keep each update beside its call.
type Output {
  lister: Lister,
  totals: Totals = Totals {},
  written: ProofOnly<List<Repaired>> = proof_only([]),
  listed: ProofOnly<List<Area>> = proof_only([]),
  masked: ProofOnly<List<List<u8>>> = proof_only([]),
}

spec fn Output.is_in_step(self) -> Bool {
  @lister.outcomes == @written.map(row => row.outcomes) and @listed == @lister.ended
}

spec fn Output.is_masked(self) -> Bool { mask.is_mask_of(@masked, @written, @totals.filled_pixels) }

fn Output.add_rows(
  edit self,
  rows: [Repaired],
  options: Options,
  write: fn([u8]) fails io.Error,
  list: fn([u8]) fails io.Error,
  write_mask: fn([u8]) fails io.Error,
) {
  claim if succeeds and (old self).is_in_step() { @is_in_step() }
  claim if succeeds { @written == old @written + rows }
  claim if succeeds and options.mask is not none and (old self).is_masked() { @is_masked() }

  for row in rows {
    spec earlier = @written
    write(options.encode(row.pixels))
    @written = proof_only(@written + [row])
    if options.mask is not none {
      shades = mask.encode(row.outcomes)
      proof mask.one_more_row(@masked, earlier, @totals.filled_pixels, shades, row)
      write_mask(shades)
      @masked = proof_only(@masked + [shades])
    }

    @totals.rows += 1
    @totals.filled_pixels += row.outcomes.count(outcome => outcome == :filled)
    @list_areas(@lister.push(row), list)
  }
}

fn Output.list_areas(edit self, areas: [Area], list: fn([u8]) fails io.Error) {
  for area in areas {
    list("{area.description()}\n")
    @listed = proof_only(@listed + [area])
  }

  @totals.areas_left += areas.count(area => area.kind == :retouch)
}

spec fn are_rows_of(rows: [List<Pixel>], contents: [u8], start: Int, options: Options) -> Bool {
  every y, row in rows {
    is_row_at(row, contents, start + y * options.row_bytes(), options)
  }
}

data Restored { output: Output, filter: ProofOnly<Filter> }

// Writes the restored picture by `write`, the list of damage by `list`, and any mask by
// `write_mask`.
fn restore(
  edit scan: io.Reader,
  options: Options,
  write: fn([u8]) fails io.Error,
  list: fn([u8]) fails io.Error,
  write_mask: fn([u8]) fails io.Error,
) -> Restored {
  // What's written is all that the filter finished, which is a row for each row that was read.
  claim if succeeds {
    result.output.written == result.filter.finished()
      and result.output.written.size == result.filter.scan().size
      and result.filter.settings() == options.tracing()
  }

  // All that's left alone is listed.
  claim if succeeds {
    listing.are_all_listed(result.output.written.map(row => row.outcomes), result.output.listed)
  }

  // The mask shows what became of each pixel, and has as many gray ones as the totals call filled.
  claim if succeeds and options.mask is not none { result.output.is_masked() }

  // It has as many white ones as the list's lines add up to.
  claim if succeeds and options.mask is not none {
    mask.count(result.output.masked, mask.white) == damage.total_pixels(result.output.listed)
  }

  // It only succeeds on a scan that has the size that the options give.
  claim if succeeds {
    result.filter.scan().size == (options.height else result.filter.scan().size)
      and every row in result.filter.scan() { row.size == options.width }
  }

  // Those rows are the scan's bytes, in order and with none left over.
  claim every contents: List<u8> {
    if succeeds and io.holds(scan.name, contents) and is_reading(old scan, contents) {
      contents.size - (old scan).position() == result.filter.scan().size * options.row_bytes() > 0
        and are_rows_of(result.filter.scan(), contents, (old scan).position(), options)
    }
  }

  write(options.header())
  if options.mask is not none and options.height is some(height) {
    write_mask(mask.header(options.width, height))
  }

  var filter = options.filter(), output = Output { lister: options.lister() }, rows_read = 0
  while read_row(edit scan, options, rows_read) is some(pixels) {
    invariant not filter.has_ended() and filter.settings() == options.tracing()
    invariant output.is_in_step() and output.written == filter.finished()
    invariant options.mask is none or output.is_masked()
    invariant rows_read == filter.scan().size and rows_read <= (options.height else rows_read)
    invariant every row in filter.scan() { row.size == options.width }
    invariant scan.name == old scan.name
    invariant scan.position() == (old scan).position() + rows_read * options.row_bytes()
    invariant every contents: List<u8> {
      if io.holds(scan.name, contents) and is_reading(old scan, contents) {
        is_reading(scan, contents)
          and are_rows_of(filter.scan(), contents, (old scan).position(), options)
      }
    }

    rows_read += 1
    output.add_rows(filter.push(pixels), options, write, list, write_mask)
  }

  output.add_rows(filter.finish(), options, write, list, write_mask)
  output.list_areas(replace(edit output.lister, options.lister()).finish(), list)
  proof mask.white_is_left_alone(output.masked, output.written, output.totals.filled_pixels)
  Restored { output, filter: proof_only(filter) }
}
