// What the command does with dirt and detail under a stain.
import server/scenarios { run_command }
import ./main { limit_of_three, run_on, success, with_tool }
import ./points { drawn }
import ./rectangles { square }
import ./scans { exposed, orange_dust, orange_film, scan_of, times }

test "an eye under a faint, wide stain is left alone and listed" with scenarios {
  (eye, stain) = (square(14, 14, 3), square(6, 6, 20))
  scan =
    drawn(32, 32, (x, y) => if eye.has(x, y) { "e" } else if stain.has(x, y) { "~" } else { "." })
  with_tool(() => {
    expect run_on(scan, "") == success(
      scan_of(scan),
      "32 rows read, 0 pixels filled, 1 area",
      "retouch x=12 y=12 width=7 height=7 pixels=49\n",
    )
  })
}

const eye_and_dust = """
  ............
  .~~~~.......
  .~e~~.......
  .~~~~....#..
  .~~~~.......
  ............
  """

test "dirt in a stain that's just over the limit is left alone, and dust beside it is lifted"
    with scenarios {
  with_tool(() => {
    expect run_on(eye_and_dust, "--max-width 3 --margin 0") == success(
      scan_of(eye_and_dust.replace("#", ".")),
      "6 rows read, 1 pixel filled, 1 area",
      "retouch x=2 y=2 width=1 height=1 pixels=1\n",
    )
  })
}

test "dirt in a stain that's as wide as the limit is filled from the stain" with scenarios {
  scan = """
    ............
    .~~~~~~~~~~.
    .~~~~e~~~~~.
    .~~~~~~~~~~.
    ............
    ............
    """
  with_tool(() => {
    expect run_on(scan, "--max-width 3 --margin 0")
      == success(scan_of(scan.replace("e", "~")), "6 rows read, 1 pixel filled, 0 areas")
  })
}

test "a wide stain with no dirt in it isn't listed" with scenarios {
  scan = eye_and_dust.replace("e", "~").replace("#", ".")
  with_tool(() => {
    expect run_on(scan, "--max-width 3 --margin 0")
      == success(scan_of(scan), "6 rows read, 0 pixels filled, 0 areas")
  })
}

test "blocking exactly half of the threshold isn't a stain" with scenarios {
  row = "P@0x" + "P@0l".repeat(13) + "P@0x".repeat(10)
  with_dust = row[..4 * 7] + scan_of("#") + row[4 * 8..]
  scan = row.repeat(6) + with_dust + row.repeat(6)
  with_tool(() => {
    expect run_command("-w 24 {limit_of_three} --threshold 20", input: scan)
      == success(row.repeat(13), "13 rows read, 1 pixel filled, 0 areas")
  })
}

// The clear detail, c, has as little infrared as the dense film, d, so alone it would be dirt.
test "clear detail that's level with the dense film round it is kept, and dust is filled"
    with scenarios {
  legend: List<(u8, Str)> = [
    ('.', orange_film),
    ('d', "\u{8}\u{5}\u{3}`"),
    ('c', "xH0`"),
    ('#', orange_dust),
  ]
  scan = drawn(32, 15, (x, y) => {
    if (x, y) == (24, 7) { return "#" }
    if square(6, 6, 3).has(x, y) { "c" } else if square(4, 4, 7).has(x, y) { "d" } else { "." }
  })

  with_tool(() => {
    expect run_command("--width 32 --bits 8", input: scan_of(scan, legend))
      == success(scan_of(scan.replace("#", "."), legend), "15 rows read, 25 pixels filled, 0 areas")
  })
}

// A stain of this radius blocks 25%. Under it is a face that's three stops denser than the rest.
fn stained_face(stain_radius: Int, face_radius: Int) -> Text {
  exposed(160, 128, (x, y) => {
    from_middle = (x - 80).pow(2) + (y - 70).pow(2)
    is_eye = 66 <= y < 71 and 7 <= (x - 80).abs() <= 11
    dye = if from_middle < face_radius.pow(2) and not is_eye { 0.125 } else { 1.0 }
    share = if from_middle < stain_radius.pow(2) { 0.75 } else { 1.0 }
    times([120.0 * dye, 72.0 * dye, 48.0 * dye, 124.0], share)
  })
}

test "a wide stain over a dense face is listed, and the eyes are kept" with scenarios {
  (stain_radius, face_radius, box) =
    each((46, 23, "x=33 y=23 width=95 height=95"), (38, 26, "x=41 y=31 width=79 height=79"))
  split = each("", "--split")
  scan = stained_face(stain_radius, face_radius)
  with_tool(() => {
    result = run_command("-w 160 --bits 8 {split}", input: scan)
    expect result.exit_code == 0 and result.stderr.contains("retouch {box}")
    expect result.stderr.contains(" 0 pixels filled") and result.stdout == scan
  })
}
