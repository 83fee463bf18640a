// What it means for a pixel to be flawed, or to be left alone as wide. These definitions are for
// claims. They look at the whole scan a pixel at a time, and share no code with the tracer.
import ./soiling { Soil }
import ./spans { Span }
import ./trace { Settings }

pub spec fn is_near(spans: [Span], margin: Int, x: Int) -> Bool {
  any span in spans { span.start - margin <= x < span.end + margin }
}

// Whether a pixel is dirt or margin, given what was found in each of the scan's rows.
pub spec fn is_flawed(soil: [Soil], margin: Int, x: Int, y: Int) -> Bool {
  opaque
  any row in 0..soil.size {
    y - margin <= row <= y + margin and is_near(soil[row].dirt, margin, x)
  }
}

// Whether a pixel is in the disc that's `size` pixels across, and fills a box at the origin.
pub spec fn in_disc(size: Int, x: Int, y: Int) -> Bool {
  opaque
  (across, down) = (2 * x + 1 - size, 2 * y + 1 - size)
  0 <= x < size
    and 0 <= y < size
    and across * across + down * down <= (size - 1) * (size - 1) + (size - 1) % 2
}

// The same for the smallest shape that's too wide: a disc that's over the limit, with its margin.
pub spec fn in_gauge(settings: Settings, x: Int, y: Int) -> Bool {
  opaque
  any disc_y in y - 2 * settings.margin..y + 1 {
    any disc_x in x - 2 * settings.margin..x + 1 { in_disc(settings.max_width + 1, disc_x, disc_y) }
  }
}

// This is far more than a list can hold.
pub type Coordinate = Int where -(1 << 60) <= it <= 1 << 60
pub data Place { x: Coordinate, y: Coordinate }

// Whether flawed pixels cover that shape, when its box is moved to `corner`.
pub spec fn is_wide_spot(soil: [Soil], settings: Settings, corner: Place) -> Bool {
  opaque
  every y in 0..settings.gauge_size() {
    every x in 0..settings.gauge_size() {
      if in_gauge(settings, x, y) { is_flawed(soil, settings.margin, corner.x + x, corner.y + y) }
    }
  }
}

pub spec fn is_dirt(soil: [Soil], x: Int, y: Int) -> Bool {
  0 <= y < soil.size and spans.has_column(soil[y].dirt, x)
}

pub spec fn is_stained(soil: [Soil], x: Int, y: Int) -> Bool {
  0 <= y < soil.size and spans.has_column(soil[y].stains, x)
}

// Whether stained pixels cover a disc that's over the limit, when its box is moved to `corner`.
pub spec fn is_wide_stain(soil: [Soil], settings: Settings, corner: Place) -> Bool {
  opaque
  every y in 0..settings.max_width + 1 {
    every x in 0..settings.max_width + 1 {
      if in_disc(settings.max_width + 1, x, y) { is_stained(soil, corner.x + x, corner.y + y) }
    }
  }
}

// Whether a pixel is dirt, and lies in that disc.
pub spec fn is_dirt_in_stain(
  soil: [Soil],
  settings: Settings,
  corner: Place,
  pixel: Place,
) -> Bool {
  is_wide_stain(soil, settings, corner)
    and in_disc(settings.max_width + 1, pixel.x - corner.x, pixel.y - corner.y)
    and is_dirt(soil, pixel.x, pixel.y)
}

// A way from any pixel of a wide spot, or from dirt in a wide stain, to another part of the same
// flaw.
pub spec type Trail =
  | start(corner: Place, end: Place)
  | start_in_stain(corner: Place, end: Place)
  | step(before: Trail, end: Place)

pub spec fn Trail.end(self) -> Place {
  match self {
    :start(_, end) => end
    :start_in_stain(_, end) => end
    :step(_, end) => end
  }
}

pub spec fn Trail.lowest_row(self, settings: Settings) -> Int {
  match self {
    :start(corner, _) => corner.y + settings.gauge_size() - 1
    :start_in_stain(corner, _) => corner.y + settings.max_width + settings.margin
    :step(before, end) => max(before.lowest_row(settings), end.y)
  }
}

// Whether it starts in a wide spot, and goes from each flawed pixel to one that touches it. It may
// go any distance down or sideways, but not climb a band's height above the lowest row so far.
pub spec fn Trail.can_be_followed(self, soil: [Soil], settings: Settings) -> Bool {
  match self {
    :start(corner, end) => is_wide_spot(soil, settings, corner)
      and in_gauge(settings, end.x - corner.x, end.y - corner.y)
    :start_in_stain(corner, end) => is_dirt_in_stain(soil, settings, corner, end)
    :step(before, end) => before.can_be_followed(soil, settings)
      and is_flawed(soil, settings.margin, end.x, end.y)
      and -1 <= end.x - before.end().x <= 1
      and -1 <= end.y - before.end().y <= 1
      and end.y > before.lowest_row(settings) - settings.depth()
  }
}

// Whether a pixel is part of a flaw that's wider than the limit, as far as a moving band can tell.
pub spec fn is_too_wide(soil: [Soil], settings: Settings, x: Int, y: Int) -> Bool {
  opaque
  any trail: Trail {
    trail.can_be_followed(soil, settings) and trail.end().x == x and trail.end().y == y
  }
}

pub spec fn in_wide_spot(soil: [Soil], settings: Settings, x: Int, y: Int) -> Bool {
  opaque
  any corner: Place {
    is_wide_spot(soil, settings, corner) and in_gauge(settings, x - corner.x, y - corner.y)
  }
}

// Whether a pixel is dirt in a wide stain's disc, or is in that dirt's margin.
pub spec fn is_by_dirt_in_stain(soil: [Soil], settings: Settings, x: Int, y: Int) -> Bool {
  opaque
  any corner: Place, dirt: Place {
    is_dirt_in_stain(soil, settings, corner, dirt)
      and -settings.margin <= x - dirt.x <= settings.margin
      and -settings.margin <= y - dirt.y <= settings.margin
  }
}

pub spec fn is_wide_damage(soil: [Soil], settings: Settings, x: Int, y: Int) -> Bool {
  in_wide_spot(soil, settings, x, y) or is_by_dirt_in_stain(soil, settings, x, y)
}

// Whether a pixel can be reached from wide damage through flawed pixels, in at most so many steps.
pub spec fn is_near_damage(soil: [Soil], settings: Settings, steps: Int, x: Int, y: Int) -> Bool {
  opaque
  if is_wide_damage(soil, settings, x, y) { return true }
  steps > 0 and is_flawed(soil, settings.margin, x, y) and any from_y in y - 1..y + 2 {
    any from_x in x - 1..x + 2 { is_near_damage(soil, settings, steps - 1, from_x, from_y) }
  }
}

pub spec fn is_damage_or_fringe(soil: [Soil], settings: Settings, x: Int, y: Int) -> Bool {
  is_near_damage(soil, settings, (settings.max_width + 1) / 2, x, y)
}

// Whether the rule on width says to leave a pixel alone.
pub spec fn must_be_spared(soil: [Soil], settings: Settings, x: Int, y: Int) -> Bool {
  opaque
  if settings.split {
    is_damage_or_fringe(soil, settings, x, y)
  } else {
    is_too_wide(soil, settings, x, y)
  }
}

// So those aren't empty rules: dirt that covers a disc over the limit is wide, with its margin.
pub proof fn disc_of_dirt_is_too_wide(
  soil: [Soil],
  settings: Settings,
  corner: Place,
  pixel: Place,
) {
  spec margin = settings.margin

  require every y in 0..settings.max_width + 1 {
    every x in 0..settings.max_width + 1 {
      if in_disc(settings.max_width + 1, x, y) {
        is_dirt(soil, corner.x + margin + x, corner.y + margin + y)
      }
    }
  }

  require in_gauge(settings, pixel.x - corner.x, pixel.y - corner.y)

  claim is_too_wide(soil, settings, pixel.x, pixel.y)
  claim is_damage_or_fringe(soil, settings, pixel.x, pixel.y)

  prove every y in 0..settings.gauge_size() {
    every x in 0..settings.gauge_size() {
      if in_gauge(settings, x, y) { is_flawed(soil, margin, corner.x + x, corner.y + y) }
    }
  }

  prove Trail.start(corner, pixel).can_be_followed(soil, settings)
}

pub proof fn dirt_in_stain_is_too_wide(
  soil: [Soil],
  settings: Settings,
  corner: Place,
  pixel: Place,
) {
  require is_dirt_in_stain(soil, settings, corner, pixel)
  claim is_too_wide(soil, settings, pixel.x, pixel.y)
  claim is_damage_or_fringe(soil, settings, pixel.x, pixel.y)

  prove Trail.start_in_stain(corner, pixel).can_be_followed(soil, settings)
}

// `longer` goes on from `soil`, and has no new dirt or stain until after row `last`.
pub spec fn adds_no_soil_until(soil: [Soil], longer: [Soil], last: Int) -> Bool {
  soil.is_prefix_of(longer)
    and every y in soil.size..longer.size { y > last or longer[y].is_empty() }
}

pub proof fn flaw_is_settled(soil: [Soil], longer: [Soil], margin: Int, x: Int, y: Int) {
  require adds_no_soil_until(soil, longer, y + margin)
  claim is_flawed(longer, margin, x, y) == is_flawed(soil, margin, x, y)
}

pub proof fn gauge_is_in_its_box(settings: Settings, x: Int, y: Int) {
  require in_gauge(settings, x, y)
  claim 0 <= x < settings.gauge_size() and 0 <= y < settings.gauge_size()
}

pub proof fn trail_ends_in_sight(trail: Trail, soil: [Soil], settings: Settings) {
  require trail.can_be_followed(soil, settings)
  claim is_flawed(soil, settings.margin, trail.end().x, trail.end().y)
  claim 0 <= trail.lowest_row(settings) - trail.end().y < settings.depth()
}

pub proof fn trail_is_settled(trail: Trail, soil: [Soil], longer: [Soil], settings: Settings) {
  require adds_no_soil_until(soil, longer, trail.lowest_row(settings) + settings.margin)
  claim trail.can_be_followed(longer, settings) == trail.can_be_followed(soil, settings)

  if trail is :step(before, _) { trail_is_settled(before, soil, longer, settings) }
}

pub proof fn width_is_settled(soil: [Soil], longer: [Soil], settings: Settings, x: Int, y: Int) {
  require adds_no_soil_until(soil, longer, y + settings.depth() - 1 + settings.margin)
  claim is_too_wide(longer, settings, x, y) == is_too_wide(soil, settings, x, y)

  prove every trail: Trail {
    if trail.end().y == y
        and (trail.can_be_followed(longer, settings) or trail.can_be_followed(soil, settings)) {
      trail.can_be_followed(longer, settings) and trail.can_be_followed(soil, settings)
    }
  } by {
    trail_is_settled(trail, soil, longer, settings)
  }
}

pub proof fn stain_is_settled(
  soil: [Soil],
  longer: [Soil],
  settings: Settings,
  corner: Place,
  pixel: Place,
) {
  require adds_no_soil_until(soil, longer, pixel.y + settings.max_width)
  claim is_dirt_in_stain(longer, settings, corner, pixel)
    == is_dirt_in_stain(soil, settings, corner, pixel)
}

proof fn spot_is_settled(soil: [Soil], longer: [Soil], settings: Settings, corner: Place) {
  require adds_no_soil_until(soil, longer, corner.y + settings.gauge_size() - 1 + settings.margin)
  claim is_wide_spot(longer, settings, corner) == is_wide_spot(soil, settings, corner)
}

pub proof fn damage_is_settled(soil: [Soil], longer: [Soil], settings: Settings, x: Int, y: Int) {
  require adds_no_soil_until(soil, longer, y + settings.gauge_size() - 1 + settings.margin)
  claim is_wide_damage(longer, settings, x, y) == is_wide_damage(soil, settings, x, y)

  prove every corner: Place {
    if in_gauge(settings, x - corner.x, y - corner.y) {
      is_wide_spot(longer, settings, corner) == is_wide_spot(soil, settings, corner)
    }
  } by {
    spot_is_settled(soil, longer, settings, corner)
  }

  prove every corner: Place, dirt: Place {
    if dirt.y <= y + settings.margin {
      is_dirt_in_stain(longer, settings, corner, dirt)
        == is_dirt_in_stain(soil, settings, corner, dirt)
    }
  } by {
    stain_is_settled(soil, longer, settings, corner, dirt)
  }
}

pub proof fn fringe_is_settled(
  soil: [Soil],
  longer: [Soil],
  settings: Settings,
  steps: Int,
  x: Int,
  y: Int,
) {
  require adds_no_soil_until(soil, longer, y + steps + settings.gauge_size() - 1 + settings.margin)
  require steps >= 0
  decreases steps
  claim is_near_damage(longer, settings, steps, x, y) == is_near_damage(soil, settings, steps, x, y)

  damage_is_settled(soil, longer, settings, x, y)
  if steps > 0 {
    prove every from_y in y - 1..y + 2 {
      every from_x in x - 1..x + 2 {
        is_near_damage(longer, settings, steps - 1, from_x, from_y)
          == is_near_damage(soil, settings, steps - 1, from_x, from_y)
      }
    } by {
      fringe_is_settled(soil, longer, settings, steps - 1, from_x, from_y)
    }
  }
}

// So its column fits in an Int, as a span's does.
pub proof fn fringe_is_in_range(soil: [Soil], settings: Settings, steps: Int, x: Int, y: Int) {
  require is_near_damage(soil, settings, steps, x, y), steps >= 0
  decreases steps
  claim -(1 << 61) - steps <= x <= (1 << 61) + steps

  if steps > 0 {
    prove every from_y in y - 1..y + 2 {
      every from_x in x - 1..x + 2 {
        if is_near_damage(soil, settings, steps - 1, from_x, from_y) {
          -(1 << 61) - steps < from_x < (1 << 61) + steps
        }
      }
    } by {
      fringe_is_in_range(soil, settings, steps - 1, from_x, from_y)
    }
  }
}
