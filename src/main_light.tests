// That the command tells dirt from an uneven lamp and from bare light. scenes.tests mixes the same
// things at random.
import server/scenarios { run_command }
import ./main { line_for, success, with_tool }
import ./points { drawn }
import ./rectangles { Rectangle, any_has, square }
import ./scans { Light, exposed, mask_of, times }

// Expects that just the dust and its margin are filled, and that nothing is listed.
fn expect_only_filled(scan: Str, width: Int, dust_squares: [Rectangle]) {
  height = scan.size / 4 / width
  filled = dust_squares.map(speck => speck.grown(2))
  mask = drawn(width, height, (x, y) => if any_has(filled, x, y) { "+" } else { "." })
  count = filled.sum(speck => speck.area())
  split = each("", "--split")
  with_tool(() => {
    command = "-w {width} --height {height} --bits 8 --out out --mask - {split}"
    expect run_command(command, input: scan)
      == success(mask_of(mask), "{height} rows read, {count} pixels filled, 0 areas")
  })
}

test "only dust is filled in a dense sky at the lamp's dim end" with scenarios {
  (spot, speck) = (square(452, 5, 6), square(496, 6, 3))
  fade = each(0.25, 0.35)
  scan = exposed(512, 16, (x, y) => {
    dye = if x >= 352 and not spot.has(x, y) { 0.125 } else { 1.0 }
    film = [100.0 * dye, 60.0 * dye, 30.0 * dye, 126.0 * dye.pow(0.05)]
    times(film, (1.0 - fade * F64(x) / 511.0) * if speck.has(x, y) { 0.3 } else { 1.0 })
  })

  expect_only_filled(scan, 512, [speck])
}

test "the film beyond a holder's bar isn't listed where the lamp is dim" with scenarios {
  scan = exposed(512, 20, (x, _) => if 352 <= x < 384 {
    List.filled(4, 1.0)
  } else {
    times([100.0, 60.0, 30.0, 126.0], 1.0 - 0.3 * F64(x) / 511.0)
  })

  with_tool(() => {
    expect run_command("-w 512 --bits 8", input: scan) == success(
      scan,
      "20 rows read, 0 pixels filled, 1 area",
      "retouch x=350 y=0 width=36 height=20 pixels=720\n",
    )
  })
}

test "dust on pale film is filled where the lamp is brighter than on the colored film"
    with scenarios {
  specks = [square(40, 5, 6), square(490, 5, 6)]
  scan = exposed(512, 16, (x, y) => {
    film = if x < 150 { [60.0, 36.0, 18.0, 120.0] } else { [120.0, 114.0, 108.0, 120.0] }
    share = if any_has(specks, x, y) { 0.72 } else { 1.0 }
    times(film, (1.0 - 0.25 * (1.0 - F64(x) / 511.0)) * share)
  })

  expect_only_filled(scan, 512, specks)
}

const clear_spot = square(20, 9, 6)

// Dense film with a clearer spot, beside 12 columns of bare light.
fn beside_bare_light(x: Int, y: Int) -> Light {
  if x < 12 { return List.filled(4, 120.0) }
  if clear_spot.has(x, y) { [75.0, 45.0, 25.0, 95.0] } else { [15.0, 10.0, 5.0, 95.0] }
}

test "a clear spot in dense film beside bare light is kept" with scenarios {
  expect_only_filled(exposed(64, 24, beside_bare_light), 64, [])
}

fn soiled_beside_bare_light(squares: [Rectangle]) -> Text {
  exposed(96, 36, (x, y) => {
    times(beside_bare_light(x, y), if any_has(squares, x, y) { 0.4 } else { 1.0 })
  })
}

test "dense film beside bare light still has its dust filled and its damage listed" with scenarios {
  (speck, blot) = (square(20, 24, 3), square(60, 6, 20))
  with_tool(() => {
    expect run_command("-w 96 --bits 8 --split", input: soiled_beside_bare_light([speck, blot]))
      == success(
        soiled_beside_bare_light([blot]),
        "36 rows read, 49 pixels filled, 1 area",
        line_for(blot.grown(2)),
      )
  })
}

test "dust is filled and nothing is listed by a soft edge of bare light" with scenarios {
  speck = square(76, 13, 6)
  scan = exposed(192, 32, (x, y) => {
    covered = F64((x - 42).clamp(0, 12)) / 12.0
    light = [48.0, 28.0, 14.0, 60.0].map(film => film * covered + 120.0 * (1.0 - covered))
    times(light, if speck.has(x, y) { 0.5 } else { 1.0 })
  })

  expect_only_filled(scan, 192, [speck])
}
