import random
import ./points { Point, drawn, points_of, reachable, spans_of, within }

// Traces a drawing in which # is dirt and ~ is a stain. In the answer, t is a thin flaw and W is a
// wide one.
fn traced(settings: Settings, drawing: Str) -> Text {
  lines = drawing.lines()
  var tracer = Tracer(settings), splitter = Splitter(settings), rows = List<List<Patch>>()
  for line in lines {
    soil = Soil(spans_of(line, "#"), spans_of(line, "#~"))
    ready = if settings.split { splitter.push(soil) } else { tracer.push(soil) }
    if ready is some(patches) { rows.push(patches) }
  }

  rows.append(if settings.split { splitter.finish() } else { tracer.finish() })
  drawn(lines[0].size, rows.size, (x, y) => {
    patches = rows[y].filter(patch => patch.span.start <= x < patch.span.end)
    if patches.is_empty() { return "." }
    if patches.any(patch => patch.is_wide) { "W" } else { "t" }
  })
}

test "dirt gets its margin, even at the edges" {
  expect traced(Settings { max_width: 2, margin: 1, look_ahead: 0 }, """
    #......
    .......
    ....#..
    .......
    #......
    """)
    == """
      tt.....
      tt.ttt.
      ...ttt.
      tt.ttt.
      tt.....
      """
}

// The disc is a cross of five pixels here, which first fits in rows 3 to 5. The middle tail only
// joins in row 7, when its top has left the band.
test "a wide flaw's tails are wide too, from as far up as the look-ahead" {
  expect traced(Settings { max_width: 2, margin: 0, look_ahead: 2 }, """
    .#......##
    .#......##
    .#...#..##
    .#...#..##
    ###..#..##
    ###..#..##
    ###..#..##
    ...##...##
    """)
    == """
      .t......tt
      .W......tt
      .W...t..tt
      .W...W..tt
      WWW..W..tt
      WWW..W..tt
      WWW..W..tt
      ...WW...tt
      """
}

test "a flaw as wide as the limit is thin, and one pixel more makes it wide" {
  (max_width, margin, extra) = (each(1, 2, 3, 4, 5, 6, 7, 15, 16, 17, 40), each(0..3), each(0, 1))
  length = max(20, max_width + 5)
  (width, height) = each((max_width + extra, length), (length, max_width + extra))
  offset = each(0, 3)
  drawing = drawn(width + 2 * offset, height + 2 * offset, (x, y) => {
    if 0 <= x - offset < width and 0 <= y - offset < height { "#" } else { "." }
  })

  answer = traced(Settings { max_width, margin, look_ahead: max_width }, drawing)
  expect answer.has('W') == (extra == 1) and answer.has('t') == (extra == 0)
}

// Each row of these is about 1.41 times as long as the scratch is wide.
fn slanted_scratch(row_length: Int) -> Text {
  drawn(80, 50, (x, y) => if 0 <= x - y < row_length { "#" } else { "." })
}

test "a slanted scratch is measured square across" {
  settings = Settings { max_width: 16, margin: 2, look_ahead: 64 }
  expect not traced(settings, slanted_scratch(22)).has('W')
  expect not traced(settings, slanted_scratch(23)).has('t')
}

test "a crowd of specks with no clean film between them is wide" {
  crowd = drawn(13, 13, (x, y) => if x % 3 == 0 and y % 3 == 0 { "#" } else { "." })
  expect not traced(Settings { max_width: 4, margin: 0, look_ahead: 9 }, crowd).has('W')
  expect not traced(Settings { max_width: 4, margin: 1, look_ahead: 9 }, crowd).has('t')
}

// The disc is four by four without its corners here. The second speck's margin reaches into it, and
// the third stain would only be wide with a margin.
test "a flaw is wide if its dirt is in a disc of stain, and margins don't count" {
  expect traced(Settings { max_width: 3, margin: 1, look_ahead: 0 }, """
    ~#~~..#~~~..~#~
    ~~~~..~~~~..~~~
    ~~~~..~~~~..~~~
    ~~~~..~~~~..~~~
    """)
    == """
      WWW..ttt....ttt
      WWW..ttt....ttt
      ...............
      ...............
      """
}

test "the look-ahead reaches as far above a wide stain as above wide dirt" {
  (blot, margin, look_ahead) = (each("#", "~"), each(0..3), each(0..3))
  drawing = drawn(4, 14, (x, y) => if x == 1 { "#" } else if y >= 10 { blot } else { "." })
  answer = traced(Settings { max_width: 3, margin, look_ahead }, drawing)
  expect answer.lines().map(line => line[1] == 'W')
    == List.filled_by(14, y => y >= 10 - margin - look_ahead)
}

// The model sees the whole drawing at once, and works on single pixels.
fn model(settings: Settings, drawing: Str) -> Text {
  lines = drawing.lines()
  (width, height, limit) = (lines[0].size, lines.size, settings.max_width)
  var dirt = Set<Point>(), stained = Set<Point>(), round = Set<Point>()
  for y, line in lines {
    for x, cell in line.bytes {
      if cell == '#' { dirt.add((x, y)) }
      if cell != '.' { stained.add((x, y)) }
    }
  }

  for y in 0..=limit {
    for x in 0..=limit {
      if (2 * x - limit).pow(2) + (2 * y - limit).pow(2) <= limit * limit + 1 { round.add((x, y)) }
    }
  }

  flawed = within(settings.margin, dirt)
  shape = within(settings.margin, round).keys()
  var wide = Set<Point>()
  for y in 0..height {
    for x in 0..width {
      if shape.all(((dx, dy)) => flawed.has((x + dx, y + dy))) {
        wide.extend(shape.map(((dx, dy)) => (x + dx, y + dy)))
      }

      if round.all(((dx, dy)) => stained.has((x + dx, y + dy))) {
        stain = Set.of(round.map(((dx, dy)) => (x + dx, y + dy)))
        wide.add_all(within(settings.margin, stain.intersection(dirt)))
      }
    }
  }

  // Without --split, the whole flaw is wide, however far it goes.
  wide = reachable(wide, flawed, if settings.split { (limit + 1) / 2 } else { flawed.size })
  drawn(width, height, (x, y) => {
    if wide.has((x, y)) { "W" } else if flawed.has((x, y)) { "t" } else { "." }
  })
}

type SmallWidth = Int where 1 <= it <= 5
type SmallMargin = Int where 0 <= it <= 2

test "tracing agrees with a model that sees the whole scan" (
  seed: u32,
  max_width: SmallWidth,
  margin: SmallMargin,
  short_look: SmallMargin,
) {
  var rng = random.new(seed)
  density = rng.float() / F64(1 + 5 * margin)
  drawing = drawn(rng.between(1, 18), rng.between(1, 18), (_, _) => if rng.chance(density) {
    "#"
  } else {
    "."
  })

  settings = Settings { max_width, margin, look_ahead: 30 }
  expected = model(settings, drawing)
  expect traced(settings, drawing) == expected

  // A short band may see a wide flaw's tail as thin, and nothing else may differ.
  short = traced(Settings { ..settings, look_ahead: short_look }, drawing)
  expect short.size == expected.size and short.has('W') == expected.has('W')
  for i, cell in short.bytes {
    expect cell == expected[i] or (cell == 't' and expected[i] == 'W')
  }
}

test "tracing agrees with the model on ragged stains" (
  seed: u32,
  max_width: SmallWidth,
  margin: SmallMargin,
) {
  var rng = random.new(seed)
  (holes, specks) = (rng.float() / F64(2 * max_width), rng.float() / F64(5 + 20 * margin))
  drawing = drawn(rng.between(1, 30), rng.between(1, 30), (_, _) => {
    if rng.chance(holes) { "." } else if rng.chance(specks) { "#" } else { "~" }
  })

  settings = Settings { max_width, margin, look_ahead: 40 }
  expect traced(settings, drawing) == model(settings, drawing)
}

// A scratch with round ends, which is a speck if they're at the same place.
data Stroke { x: F64, y: F64, angle: F64, length: F64, width: F64 }

fn Stroke.covers(self, x: Int, y: Int) -> Bool {
  (dx, dy) = (F64(x) - @x, F64(y) - @y)
  along = dx * @angle.cos() + dy * @angle.sin()
  across = dy * @angle.cos() - dx * @angle.sin()
  (along - along.clamp(0.0, @length)).powi(2) + across.powi(2) <= (@width / 2.0).powi(2)
}

// Draws specks and scratches within two pixels of the limit, among fine dust and hairs.
fn flaws_near(limit: Int, seed: u32) -> Text {
  var rng = random.new(seed)
  (width, height) = (rng.between(2 * limit, 4 * limit), rng.between(2 * limit, 6 * limit))
  strokes = List.filled_by(rng.between(2, 8), i => Stroke {
    x: rng.float() * F64(width),
    y: rng.float() * F64(height),
    angle: F64(rng.below(360)).to_radians(),
    length: if rng.chance(0.5) { 0.0 } else { rng.float() * F64(3 * limit) },
    width: if i < 2 { F64(limit - 2) + 4.0 * rng.float() } else { 1.0 + 2.0 * rng.float() },
  })

  drawn(width, height, (x, y) => if strokes.any(stroke => stroke.covers(x, y)) { "#" } else { "." })
}

test "tracing agrees with the model on flaws that are about as wide as a real limit" {
  set_time_limit(120s)
  (max_width, margin) = each((16, 2), (16, 0), (9, 4), (25, 1))
  settings = Settings { max_width, margin, look_ahead: 6 * max_width }
  var with_wide = 0, all_thin = 0
  for seed in 0..30 {
    drawing = flaws_near(max_width, u32(seed))
    expected = model(settings, drawing)
    expect traced(settings, drawing) == expected
    if expected.has('W') { with_wide += 1 } else { all_thin += 1 }
  }

  expect with_wide >= 3 and all_thin >= 3
}

test "tracing agrees with the model at the default limit and margin" (seed: u32) {
  set_time_limit(120s)
  settings = Settings { max_width: 16, margin: 2, look_ahead: 96 }
  drawing = flaws_near(16, seed)
  expect traced(settings, drawing) == model(settings, drawing)
}

// The right leg only joins the wide spot by way of the top, so it's wide if the band still has
// that.
test "a flaw that arches out of the band's sight counts as two" {
  arch = """
    .####.
    .#...#
    .#...#
    ##...#
    ##...#
    """
  expect traced(Settings { max_width: 1, margin: 0, look_ahead: 3 }, arch) == arch.replace("#", "W")
  expect traced(Settings { max_width: 1, margin: 0, look_ahead: 2 }, arch) == """
    .tttt.
    .W...t
    .W...t
    WW...t
    WW...t
    """
}

test "a split keeps just a stub of each tail, on every side and whatever the look-ahead" {
  settings = Settings { max_width: 3, margin: 0, look_ahead: each(0, 1_000_000_000), split: true }
  expect traced(settings, """
    ....#.....
    ....#.....
    ....#.....
    ....##....
    #######...
    ...#######
    ....##....
    .....#.#..
    ......#...
    """)
    == """
      ....t.....
      ....W.....
      ....W.....
      ....WW....
      tWWWWWW...
      ...WWWWWWt
      ....WW....
      .....W.t..
      ......W...
      """
}

test "splitting agrees with the model on ragged dirt and stains" (
  seed: u32,
  max_width: SmallWidth,
  margin: SmallMargin,
  look_ahead: LookAhead,
) {
  var rng = random.new(seed)
  holes = if rng.chance(0.5) { 1.0 } else { rng.float() / F64(max_width) }
  specks = rng.float() / F64(1 + 5 * margin)
  drawing = drawn(rng.between(1, 30), rng.between(1, 30), (_, _) => {
    if rng.chance(specks) { "#" } else if rng.chance(holes) { "." } else { "~" }
  })

  settings = Settings { max_width, margin, look_ahead, split: true }
  expect traced(settings, drawing) == model(settings, drawing)
}

test "splitting agrees with the model on flaws that are about as wide as a real limit" {
  set_time_limit(120s)
  (max_width, margin) = each((16, 2), (16, 0), (9, 4), (25, 1))
  whole = Settings { max_width, margin, look_ahead: 6 * max_width }
  settings = Settings { ..whole, split: true }
  var with_tails = 0
  for seed in 0..30 {
    drawing = flaws_near(max_width, u32(seed))
    answer = traced(settings, drawing)
    expect answer == model(settings, drawing)

    // A split never leaves more alone.
    unsplit = traced(whole, drawing)
    expect points_of(unsplit, "W").has_all(points_of(answer, "W"))
    if answer != unsplit { with_tails += 1 }
  }

  expect with_tails >= 3
}
