// Passes rows from detection to tracing to filling. Each stage holds back the rows that it needs
// for context, so a row comes out a fixed distance behind the input.
import ./detect { Detector }
import ./fill { Repaired }
import ./flaws { Place, is_flawed, is_too_wide }
import ./marks { Marker }
import ./mask
import ./raw { Pixel }
import ./repair { Repairer }
import ./soiling { Soil }
import ./trace

pub type Filter { detector: Detector, marker: Marker, repairer: Repairer }
  // Each stage gets just what the one before it gave out.
  claim @marker.judged == @detector.judged and @repairer.marked == @marker.marked
  claim @repairer.reach == 2 * (@marker.settings.max_width + 2 * @marker.settings.margin)

// All the rows that have come in, what's been found in them, and all that have gone out.
pub spec fn Filter.scan(self) -> [List<Pixel>] { @detector.scan }
pub spec fn Filter.soil(self) -> [Soil] { @marker.soil }
pub spec fn Filter.finished(self) -> [Repaired] { @repairer.repaired }
pub spec fn Filter.settings(self) -> trace.Settings { @marker.settings }
pub spec fn Filter.has_ended(self) -> Bool { @marker.has_ended }

pub fn Filter.new(detection: detect.Settings, tracing: trace.Settings) -> Filter {
  claim result.settings() == tracing and not result.has_ended()
  claim result.scan().is_empty() and result.finished().is_empty()

  // This is far enough to cross the widest thin flaw at a slant.
  reach = 2 * (tracing.max_width + 2 * tracing.margin)
  Filter {
    detector: Detector(detection, tracing.max_width),
    marker: Marker(tracing),
    repairer: Repairer(reach),
  }
}

// Takes the scan's next row, and returns any earlier rows that are now finished.
pub fn Filter.push(edit self, take pixels: List<Pixel>) -> List<Repaired> {
  proved require not @has_ended()
  claim @settings() == (old self).settings() and not @has_ended()
  claim @scan() == (old self).scan() + [old pixels]
    and @finished() == (old self).finished() + result

  @repairer.push(@marker.push(@detector.push(pixels)))
}

// Returns the remaining rows, once the scan has ended.
pub fn Filter.finish(edit self) -> List<Repaired> {
  proved require not @has_ended()
  claim @settings() == (old self).settings() and @scan() == (old self).scan()
  claim @finished() == (old self).finished() + result and @finished().size == @scan().size

  marked = @marker.push(@detector.finish()) + @marker.finish()
  @repairer.push(marked) + @repairer.finish()
}

// Whether some pixel that isn't dirt or margin has from `low` to `high` in this channel, and is
// within a fill's reach of (x, y).
pub spec fn Filter.has_clean_source(
  self,
  x: Int,
  y: Int,
  channel: Int,
  low: Int,
  high: Int,
) -> Bool {
  reach = 2 * (@settings().max_width + 2 * @settings().margin)
  any from_y, row in @scan() {
    any from_x, pixel in row {
      not is_flawed(@soil(), @settings().margin, from_x, from_y)
        and -reach <= from_x - x <= reach
        and -reach <= from_y - y <= reach
        and low <= pixel[channel] <= high
    }
  }
}

// The rules for one pixel of a finished row, in terms of the scan and what was found in it.
pub proof fn pixel_keeps_the_rules(filter: Filter, x: Size, y: Size) {
  require y < filter.finished().size, y < filter.scan().size, x < filter.scan()[y].size

  spec row = filter.finished()[y]
  spec is_unchanged = row.pixels[x] == filter.scan()[y][x]

  // The row is as wide as it was.
  claim row.pixels.size == row.outcomes.size == filter.scan()[y].size

  // A pixel that's outside the dirt and its margin keeps its exact value.
  claim if not is_flawed(filter.soil(), filter.settings().margin, x, y) {
    is_unchanged and row.outcomes[x] == :kept
  }

  // Every other pixel is either filled, or unchanged and reported as left alone.
  claim if is_flawed(filter.soil(), filter.settings().margin, x, y) {
    row.outcomes[x] == :filled or (is_unchanged and row.outcomes[x] == :left_alone)
  }

  // A pixel that's black or white in the mask has its exact value.
  claim every shades: List<u8> {
    if mask.shows(shades, row.outcomes) and shades[x] != mask.gray { is_unchanged }
  }

  // With --split, wide damage and its fringe are left alone.
  claim if filter.settings().split
      and flaws.is_damage_or_fringe(filter.soil(), filter.settings(), x, y) {
    is_unchanged and row.outcomes[x] == :left_alone
  }

  // Without it, so is the whole of a flaw that's wider than the limit.
  claim if not filter.settings().split and is_too_wide(filter.soil(), filter.settings(), x, y) {
    is_unchanged and row.outcomes[x] == :left_alone
  }

  // Dirt in a wide stain is never painted over, however short the look-ahead is.
  claim every corner: Place {
    if flaws.is_dirt_in_stain(filter.soil(), filter.settings(), corner, Place { x, y }) {
      is_unchanged and row.outcomes[x] == :left_alone
    }
  } by {
    if flaws.is_dirt_in_stain(filter.soil(), filter.settings(), corner, Place { x, y }) {
      flaws.dirt_in_stain_is_too_wide(filter.soil(), filter.settings(), corner, Place { x, y })
    }
  }

  // A fill is never brighter or darker than all the clean pixels around it.
  claim if row.outcomes[x] == :filled {
    every channel in 0..4 {
      filter.has_clean_source(x, y, channel, 0, row.pixels[x][channel])
        and filter.has_clean_source(x, y, channel, row.pixels[x][channel], 65535)
    }
  }

  prove fill.is_repair_of(row, filter.marker.marked, y, filter.repairer.reach)
}

// The dirt and stains in those rules are what the detector found in that row of the scan.
pub proof fn soil_is_the_detectors(filter: Filter, y: Size) {
  require y < filter.finished().size
  claim y < filter.scan().size and y < filter.soil().size
  claim filter.detector.judged[y].pixels == filter.scan()[y]
    and filter.detector.judged[y].soil == filter.soil()[y]
}
