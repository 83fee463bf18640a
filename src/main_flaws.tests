// Which dirt the command fills, and which it leaves alone and lists.
import random
import server/scenarios { read_file, read_file_bytes, run_command, write_file }
import ./main { line_for, success, with_tool }
import ./pictures { Picture, differences, dimmed, draw, places }
import ./points { drawn }
import ./raw { Format, Pixel }
import ./rectangles { Rectangle, any_has, square }
import ./scans { orange_dust, orange_film, scan_of }

// One row of 8-bit pixels. The fourth blocks about half of the infrared.
const dusty_row = "aaazbbbzxxxz###Axxxzfffzgggz"

test "a speck is lifted, as the options say" with scenarios {
  with_tool(() => {
    for (options, expected, filled) in [
      ("", "aaazbbbzccczdddzeeezfffzgggz", "5 pixels"),
      ("--margin 0", "aaazbbbzxxxzxxxzxxxzfffzgggz", "1 pixel"),
      ("--threshold 60", dusty_row, "0 pixels"),
      ("--leak 50", dusty_row, "0 pixels"),
    ] {
      expect run_command("-w 7 --bits 8 {options}", input: dusty_row)
        == success(expected, "1 row read, {filled} filled, 0 areas")
    }
  })
}

// The middle pixel has about 30% of the others' red and 69% of their infrared.
test "--leak is a percentage" with scenarios {
  row = "xaazxaazxaaz#aaTxaazxaazxaaz"
  with_tool(() => {
    expect run_command("-w 7 --bits 8 --leak 17", input: row).stdout == "xaaz".repeat(7)
    expect run_command("-w 7 --bits 8 --leak 18", input: row).stdout == row
  })
}

// Both are two stops denser in red than the film, and # has one level less infrared than d.
test "dense detail is kept down to just what --leak allows" with scenarios {
  legend: List<(u8, Str)> = [('.', "xaaz"), ('d', "\u{1e}\u{14}\nZ"), ('#', "\u{1e}\u{14}\nY")]
  clean = "................\n".repeat(3)
  scan = clean + "...d........#...\n" + clean
  with_tool(() => {
    expect run_command("--width 16 --bits 8 --margin 0 --leak 11", input: scan_of(scan, legend))
      == success(scan_of(scan.replace("#", "."), legend), "7 rows read, 1 pixel filled, 0 areas")
  })
}

test "a speck on an edge is filled from each side of it" with scenarios {
  legend: List<(u8, Str)> = [
    ('d', "(\u{18}\u{10}|"),
    ('.', orange_film),
    ('#', "\u{5}\u{3}\u{2}\u{14}"),
  ]
  film = drawn(20, 20, (x, _) => if x < 10 { "d" } else { "." })
  scan = drawn(20, 20, (x, y) => if square(9, 9, 3).has(x, y) {
    "#"
  } else if x < 10 {
    "d"
  } else {
    "."
  })

  with_tool(() => {
    expect run_command("--width 20 --bits 8 --margin 1", input: scan_of(scan, legend))
      == success(scan_of(film, legend), "20 rows read, 25 pixels filled, 0 areas")
  })
}

// Five rows of six 8-bit pixels, with a blot that's three wide and two tall.
const clean_row = "aaaz".repeat(6)
const blotted_row = "aaazaaaz###!###!###!aaaz"
const blotted_scan = clean_row + blotted_row + blotted_row + clean_row + clean_row

test "damage that's wider than the limit is left alone and listed" with scenarios {
  with_tool(() => {
    line = "retouch x=2 y=1 width=3 height=2 pixels=6\n"
    summary = "5 rows read, 0 pixels filled, 1 area"
    command = "-w 6 --bits 8 --margin 0"
    expect run_command("{command} --max-width 1", input: blotted_scan)
      == success(blotted_scan, summary, line)
    expect run_command("{command} --max-width 1 --list list", input: blotted_scan)
      == success(blotted_scan, summary)
    expect read_file("list") == line

    write_file("scan", blotted_scan)
    expect run_command("scan {command} --max-width 2 --list list")
      == success(clean_row.repeat(5), "5 rows read, 6 pixels filled, 0 areas")
    expect read_file("list") == ""
  })
}

test "--look-ahead decides how much of a wide flaw's tail is left alone" with scenarios {
  tail_row = "aaazaaaz###!aaazaaazaaaz"
  scan = tail_row.repeat(3) + blotted_row.repeat(2)
  kept_rows = each(0..=3)
  with_tool(() => {
    result =
      run_command("-w 6 --bits 8 --margin 0 --max-width 1 --look-ahead {kept_rows}", input: scan)
    expect result.stdout
      == clean_row.repeat(3 - kept_rows) + tail_row.repeat(kept_rows) + blotted_row.repeat(2)
  })
}

test "a wide flaw's tail is left alone from --look-ahead above it, and all the way below"
    with scenarios {
  legend: List<(u8, Str)> = [('.', orange_film), ('#', orange_dust)]
  (clean, tail) = ("............\n", ".....#......\n")
  spared = tail.repeat(2) + "....####....\n".repeat(4) + tail.repeat(6)
  command = "--width 12 --bits 8 --margin 0 --max-width 3 --look-ahead 2"
  with_tool(() => {
    expect run_command(command, input: scan_of(tail.repeat(4) + spared, legend)) == success(
      scan_of(clean.repeat(4) + spared, legend),
      "16 rows read, 4 pixels filled, 1 area",
      "retouch x=4 y=4 width=4 height=12 pixels=24\n",
    )
  })
}

test "a thin flaw that has no clean pixel to draw on is listed too" with scenarios {
  with_tool(() => {
    expect run_command("-w 2 --bits 8", input: "aaaz###!") == success(
      "aaaz###!",
      "1 row read, 0 pixels filled, 1 area",
      "retouch x=0 y=0 width=2 height=1 pixels=2\n",
    )
  })
}

// Film with bare light above and beside it. It's taller than all the stages hold, and no two of the
// film's pixels are alike.
fn dusty_scan(squares: [Rectangle], seed: u32) -> Picture {
  var rng = random.new(seed)
  draw(80, 400, (x, y) => {
    if x < 20 or y < 100 { return [65535; 4] }
    film: Pixel = [
      u16(rng.between(20000, 24000)),
      u16(100 * x),
      u16(50 * y),
      u16(rng.between(42000, 43000)),
    ]
    if any_has(squares, x, y) { dimmed(film, 0.4) } else { film }
  })
}

test "with the default options, thin flaws are filled, wide ones are listed, and the rest is kept" (
  seed: u32,
) with scenarios {
  set_time_limit(120s)
  var rng = random.new(seed)
  sizes = [1, 16, 17, rng.between(2, 15), rng.between(18, 30), 17]
  specks =
    List.filled_by(6, i => square(rng.between(23, 47), 103 + 50 * i + rng.below(10), sizes[i]))

  thin = specks.filter(speck => speck.width <= 16).map(speck => speck.grown(2))
  wide = specks.filter(speck => speck.width > 16).map(speck => speck.grown(2))
  scan = dusty_scan(specks, seed)
  with_tool(() => {
    input = Format.little_endian.encode(scan.flatten())
    expect run_command("-w 80 -o out --list list", input: input).exit_code == 0
    expect read_file("list") == wide.map(line_for).join("")

    pixels = Format.little_endian.decode(read_file_bytes("out") else [])
    expect pixels.size == 80 * 400
    picture = draw(80, 400, (x, y) => pixels[80 * y + x])
    for (x, y) in differences(scan, picture) { expect any_has(thin, x, y) }
    for (x, y) in places(scan, (x, y) => any_has(thin, x, y)) {
      expect picture[y][x][3] >= 42000  // No dirt shows in the fill's infrared.
    }
  })
}
