// These tests draw whole scenes, so they know where the dirt is, and what should become of every
// pixel. They don't know how it's found.
import random
import ./defaults
import ./fill { Outcome }
import ./filter { filter_rows }
import ./pictures { dimmed, draw, is_in_disc }
import ./raw { Pixel }
import ./rectangles { Rectangle, square }
import ./trace

// Its infrared is low enough that bare light can be 2.5 times as bright.
const dim_film: Pixel = [32000, 19000, 10000, 24000]

// It lets `share` of the light through.
data Dirt { place: Rectangle, share: F64 }

fn float_between(edit rng: random.Rng, low: F64, high: F64) -> F64 {
  low + (high - low) * rng.float()
}

// The most light that a speck lets through. In dense detail, a fainter one could pass for dye.
const on_clear_film = 0.72
const on_dense_film = 0.55

// A speck of up to 6 pixels each way, which lets at most this share of the light through.
fn speck_at(edit rng: random.Rng, left: Int, top: Int, most: F64) -> Dirt {
  place = Rectangle { left, top, width: rng.between(1, 6), height: rng.between(1, 6) }
  Dirt { place, share: most * (1.0 - rng.float().powi(3)) }
}

// Makes film this many stops denser. Its dyes take `leak` of a stop of infrared for each.
fn denser(pixel: Pixel, stops: F64, leak: F64) -> Pixel {
  var result = dimmed(pixel, F64(0.5).pow(stops))
  result[3] = dimmed(pixel, F64(0.5).pow(stops * leak))[3]
  result
}

data Scene {
  width: Int,
  height: Int,
  // The share of the light that's lost from the left to the right, or gained if negative.
  fade: F64,
  dirt: List<Dirt>,
  may_turn: Bool = true,
}

// Scans the scene one of four ways round, perhaps with noise, and with or without --split. Returns
// what became of each of the scene's pixels.
fn Scene.outcomes(
  self,
  edit rng: random.Rng,
  film_at: fn(Int, Int) -> Pixel,
) -> List<List<Outcome>> {
  (is_mirrored, is_turned) = (rng.chance(0.5), rng.chance(0.5) and @may_turn)
  noise = if rng.chance(0.5) { 0.0 } else { 0.005 }
  scan = draw(
    if is_turned { @height } else { @width },
    if is_turned { @width } else { @height },
    (column, row) => {
      (along, y) = if is_turned { (row, column) } else { (column, row) }
      x = if is_mirrored { @width - 1 - along } else { along }
      var light = 1.0 + min(@fade, 0.0) - @fade * F64(x) / F64(@width)
      for dirt in @dirt {
        if dirt.place.has(x, y) { light *= dirt.share }
      }

      dimmed(film_at(x, y), light * (1.0 + noise * rng.normal()))
    },
  )

  rows = filter_rows(scan, trace.Settings { ..defaults.tracing, split: rng.chance(0.5) })
  List.filled_by(@height, y => List.filled_by(@width, x => {
    along = if is_mirrored { @width - 1 - x } else { x }
    if is_turned { rows[along].outcomes[y] } else { rows[y].outcomes[along] }
  }))
}

// Expects that thin dirt is filled, that wide dirt is left alone, and that the rest is kept.
fn Scene.expect_right(self, edit rng: random.Rng, film_at: fn(Int, Int) -> Pixel) {
  margin = defaults.tracing.margin
  for y, row in @outcomes(edit rng, film_at) {
    for x, outcome in row {
      right: Outcome = match @dirt.first_where(dirt => dirt.place.grown(margin).has(x, y)) {
        none => :kept
        some(dirt) => if dirt.place.width > 16 { :left_alone } else { :filled }
      }

      if outcome != right { Log.line("at {(x, y)}") }
      expect outcome == right
    }
  }
}

test "under an uneven lamp, only dirt is filled or listed, on dense film and beyond wide damage" (
  seed: u32,
) {
  set_time_limit(120s)
  var rng = random.new(seed)
  (stops, leak) = (float_between(edit rng, 1.0, 4.0), [0.0, 0.05, 0.05, 0.1][rng.below(4)])
  sky = Rectangle { left: rng.between(60, 500), top: 0, width: rng.between(100, 700), height: 48 }
  spot = square(sky.left + rng.below(90), 4, 6)

  // The bar is a holder's, or wide damage. It stays clear of the specks.
  var dirt =
    List.filled_by(5, i => speck_at(edit rng, 20 + 150 * i + rng.below(10), 20, on_dense_film))
  bar = Rectangle { left: 45 + 150 * rng.below(4) + rng.below(40), top: 0, width: 64, height: 48 }
  if rng.chance(0.6) {
    dirt.push(Dirt { place: bar, share: [0.0, 0.5][rng.below(2)] })
  }

  scene = Scene { width: 640, height: 48, fade: float_between(edit rng, 0.2, 0.35), dirt }
  scene.expect_right(edit rng, (x, y) => {
    if sky.has(x, y) and not spot.has(x, y) { denser(dim_film, stops, leak) } else { dim_film }
  })
}

fn mixed(pixel: Pixel, other: Pixel, share_of_other: F64) -> Pixel {
  var result = dimmed(pixel, 1.0 - share_of_other)
  for channel, sample in dimmed(other, share_of_other) { result[channel] += sample }
  result
}

const white_film: Pixel = [24000, 23000, 22000, 24000]

// Film with clear spots and dust in it, which has bare light at its left and perhaps above it.
// Its edges are blurred over `blur` pixels.
fn expect_right_in_bare_light(edit rng: random.Rng, blur: Int, fade: F64) {
  bare = dimmed([24000; 4], float_between(edit rng, 1.05, 2.5))
  left = blur + rng.between(1, 70)
  top = if rng.chance(0.5) { 0 } else { blur + rng.between(1, 40) }
  film = denser(dim_film, float_between(edit rng, 0.0, 4.0), [0.0, 0.05][rng.below(2)])
  clear = [dim_film, white_film][rng.below(2)]
  spots = List.filled_by(4, i => { square(left + 20 * i + rng.below(9), top + rng.below(9), 6) })

  dirt = List.filled_by(4, i => {
    speck_at(edit rng, left + 20 * i + rng.below(9), top + 20, on_dense_film)
  })

  scene = Scene { width: 320, height: top + 64, fade, dirt }
  scene.expect_right(edit rng, (x, y) => {
    outside = max(left - x, top - y)
    if outside > 0 {
      return mixed(film, bare, min(F64(outside) / F64(max(blur, 1)), 1.0))
    }

    if rectangles.any_has(spots, x, y) { clear } else { film }
  })
}

test "beside bare light, only dirt is filled, however dense the film is" (seed: u32) {
  var rng = random.new(seed)
  expect_right_in_bare_light(edit rng, 0, 0.0)
}

test "by a soft edge of bare light, only dirt is filled, wherever it falls and however it's lit" (
  seed: u32,
) {
  var rng = random.new(seed)
  blur = if rng.chance(0.5) { 16 } else { rng.between(0, 15) }
  fade = float_between(edit rng, -0.25, 0.25)
  expect_right_in_bare_light(edit rng, blur, fade)
}

test "on pale film, dust is filled and wide damage is listed, whichever end the lamp is dim at" (
  seed: u32,
) {
  var rng = random.new(seed)
  (edge, bare_from) =
    (rng.between(150, 300), if rng.chance(0.5) { 640 } else { rng.between(560, 639) })
  bare = dimmed([24000; 4], float_between(edit rng, 1.25, 2.5))
  colored = denser(dim_film, float_between(edit rng, 0.0, 2.0), [0.0, 0.05][rng.below(2)])
  var dirt =
    List.filled_by(4, i => speck_at(edit rng, 30 + 170 * i + rng.below(10), 20, on_clear_film))
  if rng.chance(0.5) {
    blot = Rectangle { left: rng.between(400, 440), top: 6, width: rng.between(20, 80), height: 50 }
    dirt.push(Dirt { place: blot, share: float_between(edit rng, 0.3, on_clear_film) })
  }

  // White film can't be told from bare light until there's some color, so both can't come first.
  fade = float_between(edit rng, -0.3, 0.3)
  scene = Scene { width: 640, height: 64, fade, dirt, may_turn: bare_from == 640 }
  scene.expect_right(edit rng, (x, _) => {
    if x < edge { colored } else if x < bare_from { white_film } else { bare }
  })
}

test "nothing under a wide stain is filled and the stain is listed, however dense the face is" (
  seed: u32,
) {
  var rng = random.new(seed)
  (stain_radius, share) = (rng.between(20, 55), float_between(edit rng, 0.55, 0.8))
  (x0, y0) = (stain_radius + rng.between(64, 95), stain_radius + rng.between(64, 95))

  // The face may be smaller or larger than the stain, and may reach out of it on one side.
  (face_x, radius) = (x0 + rng.between(-4, 4), rng.between(17, 2 * stain_radius))
  face = denser(dim_film, float_between(edit rng, 1.0, 5.0), [0.0, 0.02, 0.05][rng.below(3)])
  eye_radius = rng.between(0, 4)
  dirt = [speck_at(edit rng, x0 - 3, y0 + 8, on_dense_film)]
  scene = Scene { width: 320, height: 240, fade: float_between(edit rng, 0.0, 0.1), dirt }
  outcomes = scene.outcomes(edit rng, (x, y) => {
    is_eye = is_in_disc((x - x0).abs(), y, (8, y0), eye_radius)
    film = if is_in_disc(x, y, (face_x, y0), radius) and not is_eye { face } else { dim_film }
    if is_in_disc(x, y, (x0, y0), stain_radius) { dimmed(film, share) } else { film }
  })

  // No disc reaches every pixel of a stain's jagged rim, so a lone one there can be a thin flaw.
  for y, row in outcomes {
    for x, outcome in row {
      if is_in_disc(x, y, (x0, y0), stain_radius - 4) { expect outcome != :filled }
    }
  }

  expect outcomes[y0 + 8][x0 - 3] == :left_alone
}

test "detail isn't filled if it has as much infrared as the film all round it" (seed: u32) {
  var rng = random.new(seed)
  (size, rim) =
    (rng.between(1, 14), if rng.chance(0.5) { rng.between(1, 4) } else { rng.between(5, 40) })
  detail = square(rng.between(50, 81), rng.between(50, 81), size)

  // The film round it is as dark in the infrared as its dyes could make it, or a little less.
  around = denser(dim_film, float_between(edit rng, 2.5, 5.0), float_between(edit rng, 0.07, 0.1))
  scene = Scene { width: 256, height: 160, fade: 0.0, dirt: [] }
  outcomes = scene.outcomes(edit rng, (x, y) => {
    if detail.has(x, y) { return [dim_film[0], dim_film[1], dim_film[2], around[3]] }
    if detail.grown(rim).has(x, y) { around } else { dim_film }
  })

  expect not outcomes.any(row => row.has(:filled))
}

test "soft dust and scratches are filled where they cross into dense film" (seed: u32) {
  var rng = random.new(seed)
  edge = rng.between(64, 95)
  dense = denser(dim_film, float_between(edit rng, 1.0, 4.0), float_between(edit rng, 0.0, 0.1))
  (speck_x, darkest) = (edge + rng.between(-6, 6), float_between(edit rng, 0.1, 0.5))
  scene = Scene { width: 192, height: 64, fade: 0.0, dirt: [] }
  outcomes = scene.outcomes(edit rng, (x, y) => {
    from_dirt = min(F64((x - speck_x).pow(2) + (y - 16).pow(2)).sqrt(), 2.0 * F64((y - 40).abs()))
    share = darkest + (1.0 - darkest) * min(from_dirt / 6.0, 1.0)
    dimmed(if x < edge { dim_film } else { dense }, share)
  })

  expect not outcomes.any(row => row.has(:left_alone))
  expect outcomes[16][speck_x] == :filled and outcomes[40].all(outcome => outcome == :filled)
}
