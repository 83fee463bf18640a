// These tests run the real main on a simulated machine.
import random
import server/scenarios {
  CommandResult, check_all_or_nothing, read_file, read_file_bytes, run_command, start_command,
  write_file,
}
import ./defaults
import ./pictures { Picture, differences, dimmed, draw, places }
import ./points { drawn }
import ./rectangles { Rectangle, any_has, square }
import ./scans { Light, exposed, mask_of, scan_of, times }

// Two clean rows of two 8-bit pixels. They're letters so that the tests can compare text.
const tiny_scan = "abczdefzghizjklz"

fn with_tool(scene: fn()) {
  scenarios.run(main, autostart: false, files: [("scan", tiny_scan)], scene)
}

fn refusal(exit_code: Int, message: Str) -> CommandResult {
  CommandResult { exit_code, stderr: "liftdust: {message}\n" }
}

fn success(stdout: Str, summary: Str, list: Str = "") -> CommandResult {
  CommandResult { stdout, stderr: "{list}liftdust: {summary} left to retouch\n" }
}

test "the other tests' default settings are the command's" {
  options = Options {
    width: 1,
    scan: none,
    out: none,
    list: none,
    mask: none,
    height: none,
    big_endian: false,
    ppm: false,
    split: false,
  }

  expect options.detection() == defaults.detection and options.tracing() == defaults.tracing
}

test "a clean scan comes out as it went in" with scenarios {
  (layout, rows) = each(
    ("-w 2 --bits 8", "2 rows"),
    ("-w 4 --bits 8 --height 1", "1 row"),
    ("-w 1", "2 rows"),
    ("-w 2 --big-endian", "1 row"),
  )

  summary = "{rows} read, 0 pixels filled, 0 areas"
  with_tool(() => {
    expect run_command("scan {layout}") == success(tiny_scan, summary)
    expect run_command("{layout}", input: tiny_scan) == success(tiny_scan, summary)
    expect run_command("- -o - {layout}", input: tiny_scan) == success(tiny_scan, summary)
    expect run_command("scan -o out {layout}") == success("", summary)
    expect read_file("out") == tiny_scan
  })
}

// One row of 8-bit pixels. The fourth blocks about half of the infrared.
const dusty_row = "aaazbbbzxxxz###Axxxzfffzgggz"

test "a speck is lifted, as the options say" with scenarios {
  with_tool(() => {
    for (options, expected, filled) in [
      ("", "aaazbbbzccczdddzeeezfffzgggz", "5 pixels"),
      ("--margin 0", "aaazbbbzxxxzxxxzxxxzfffzgggz", "1 pixel"),
      ("--threshold 60", dusty_row, "0 pixels"),
      ("--leak 50", dusty_row, "0 pixels"),
    ] {
      expect run_command("-w 7 --bits 8 {options}", input: dusty_row)
        == success(expected, "1 row read, {filled} filled, 0 areas")
    }
  })
}

// The middle pixel has about 30% of the others' red and 69% of their infrared.
test "--leak is a percentage" with scenarios {
  row = "xaazxaazxaaz#aaTxaazxaazxaaz"
  with_tool(() => {
    expect run_command("-w 7 --bits 8 --leak 17", input: row).stdout == "xaaz".repeat(7)
    expect run_command("-w 7 --bits 8 --leak 18", input: row).stdout == row
  })
}

// Five rows of six 8-bit pixels, with a blot that's three wide and two tall.
const clean_row = "aaaz".repeat(6)
const blotted_row = "aaazaaaz###!###!###!aaaz"
const blotted_scan = clean_row + blotted_row + blotted_row + clean_row + clean_row

test "damage that's wider than the limit is left alone and listed" with scenarios {
  with_tool(() => {
    line = "retouch x=2 y=1 width=3 height=2 pixels=6\n"
    summary = "5 rows read, 0 pixels filled, 1 area"
    command = "-w 6 --bits 8 --margin 0"
    expect run_command("{command} --max-width 1", input: blotted_scan)
      == success(blotted_scan, summary, line)
    expect run_command("{command} --max-width 1 --list list", input: blotted_scan)
      == success(blotted_scan, summary)
    expect read_file("list") == line

    write_file("scan", blotted_scan)
    expect run_command("scan {command} --max-width 2 --list list")
      == success(clean_row.repeat(5), "5 rows read, 6 pixels filled, 0 areas")
    expect read_file("list") == ""
  })
}

test "--look-ahead decides how much of a wide flaw's tail is left alone" with scenarios {
  tail_row = "aaazaaaz###!aaazaaazaaaz"
  scan = tail_row.repeat(3) + blotted_row.repeat(2)
  kept_rows = each(0..=3)
  with_tool(() => {
    result =
      run_command("-w 6 --bits 8 --margin 0 --max-width 1 --look-ahead {kept_rows}", input: scan)
    expect result.stdout
      == clean_row.repeat(3 - kept_rows) + tail_row.repeat(kept_rows) + blotted_row.repeat(2)
  })
}

const limit_of_three = "--bits 8 --max-width 3 --margin 0"

test "an eye under a faint, wide stain is left alone and listed" with scenarios {
  (eye, stain) = (square(14, 14, 3), square(6, 6, 20))
  scan =
    drawn(32, 32, (x, y) => if eye.has(x, y) { "e" } else if stain.has(x, y) { "~" } else { "." })
  with_tool(() => {
    expect run_on(scan, "") == success(
      scan_of(scan),
      "32 rows read, 0 pixels filled, 1 area",
      "retouch x=12 y=12 width=7 height=7 pixels=49\n",
    )
  })
}

const eye_and_dust = """
  ............
  .~~~~.......
  .~e~~.......
  .~~~~....#..
  .~~~~.......
  ............
  """

test "dirt in a stain that's just over the limit is left alone, and dust beside it is lifted"
    with scenarios {
  with_tool(() => {
    expect run_on(eye_and_dust, "--max-width 3 --margin 0") == success(
      scan_of(eye_and_dust.replace("#", ".")),
      "6 rows read, 1 pixel filled, 1 area",
      "retouch x=2 y=2 width=1 height=1 pixels=1\n",
    )
  })
}

test "dirt in a stain that's as wide as the limit is filled from the stain" with scenarios {
  scan = """
    ............
    .~~~~~~~~~~.
    .~~~~e~~~~~.
    .~~~~~~~~~~.
    ............
    ............
    """
  with_tool(() => {
    expect run_on(scan, "--max-width 3 --margin 0")
      == success(scan_of(scan.replace("e", "~")), "6 rows read, 1 pixel filled, 0 areas")
  })
}

test "a wide stain with no dirt in it isn't listed" with scenarios {
  scan = eye_and_dust.replace("e", "~").replace("#", ".")
  with_tool(() => {
    expect run_on(scan, "--max-width 3 --margin 0")
      == success(scan_of(scan), "6 rows read, 0 pixels filled, 0 areas")
  })
}

test "blocking exactly half of the threshold isn't a stain" with scenarios {
  row = "P@0x" + "P@0l".repeat(13) + "P@0x".repeat(10)
  with_dust = row[..4 * 7] + scan_of("#") + row[4 * 8..]
  scan = row.repeat(6) + with_dust + row.repeat(6)
  with_tool(() => {
    expect run_command("-w 24 {limit_of_three} --threshold 20", input: scan)
      == success(row.repeat(13), "13 rows read, 1 pixel filled, 0 areas")
  })
}

fn run_on(drawing: Str, options: Str) -> CommandResult {
  run_command("-w {drawing.lines()[0].size} --bits 8 {options}", input: scan_of(drawing))
}

test "a scratch through a blot is filled beyond the fringe, but only with --split" with scenarios {
  scan = """
    ................
    ......####......
    ################
    ......####......
    ......####......
    ................
    """
  with_tool(() => {
    expect run_on(scan, "--max-width 3 --margin 0 --split") == success(
      scan_of(scan.replace("################", "....########....")),
      "6 rows read, 8 pixels filled, 1 area",
      "retouch x=4 y=1 width=8 height=4 pixels=20\n",
    )
    expect run_on(scan, "--max-width 3 --margin 0") == success(
      scan_of(scan),
      "6 rows read, 0 pixels filled, 1 area",
      "retouch x=0 y=1 width=16 height=4 pixels=28\n",
    )
  })
}

test "the fringe is as long above as below, with no look-ahead" with scenarios {
  (clean, scratch) = ("..........\n", "....#.....\n")
  spared = scratch.repeat(3) + "..#####...\n".repeat(5) + ".......#..\n"
  scan = scratch.repeat(6) + spared + "........#.\n.......#..\n......#...\n.....#....\n" + scratch
  with_tool(() => {
    expect run_on(scan, "--max-width 4 --margin 0 --split --look-ahead 0") == success(
      scan_of(clean.repeat(6) + spared + clean.repeat(5)),
      "20 rows read, 11 pixels filled, 1 area",
      "retouch x=2 y=6 width=6 height=9 pixels=29\n",
    )
  })
}

test "--split only spares a scratch in and near the wide stain that it crosses" with scenarios {
  scan = """
    ....................
    ....................
    ........~~~~........
    ####################
    ........~~~~........
    ........~~~~........
    ....................
    ....................
    """
  with_tool(() => {
    expect run_on(scan, "--max-width 3 --margin 1 --split") == success(
      scan_of(scan.replace("####################", ".....##########.....")),
      "8 rows read, 30 pixels filled, 1 area",
      "retouch x=5 y=2 width=10 height=3 pixels=30\n",
    )
  })
}

// A frame in its holder, with a blot at its right, and a scratch in the rows that are picked.
fn held_frame(is_scratched: fn(Int) -> Bool) -> Text {
  drawn(28, 20, (x, y) => {
    if not (3 <= x < 25 and 3 <= y < 17) { return "H" }
    if (x == 8 and is_scratched(y)) or (x >= 19 and 8 <= y < 12) { "#" } else { "." }
  })
}

test "a scratch that reaches the holder is filled, and a blot that does gets its own box"
    with scenarios {
  (scan, restored) = (held_frame(_ => true), scan_of(held_frame(y => y < 5 or y >= 15)))
  options = "--max-width 2 --margin 0 --split"
  summary = "20 rows read, 10 pixels filled, 1 area"
  list = "retouch x=19 y=8 width=4 height=4 pixels=16\n"
    + "holder x=0 y=0 width=28 height=20 pixels=264\n"
  with_tool(() => {
    expect run_on(scan, options) == success(restored, summary, list)

    write_file("scan", scan_of(scan))
    expect run_command("scan -w 28 --bits 8 --height 20 --ppm -o out --list list {options}")
      == success("", summary)
    colors = List.filled_by(28 * 20, i => restored[4 * i..][..3]).join("")
    expect read_file("out") == "P6\n28 20\n255\n{colors}" and read_file("list") == list
  })
}

test "opaque damage that a fill cuts off isn't holder, and nor is a holder that isn't opaque"
    with scenarios {
  scan = """
    HHHH......................
    HHHH......HHHH............
    HHHHHHHHHHHHHH............
    HHHH......HHHH........hhhh
    HHHH......HHHH........hhhh
    HHHH..................hhhh
    HHHH..................hhhh
    """
  with_tool(() => {
    expect run_on(scan, "--max-width 3 --margin 0 --split") == success(
      scan_of(scan.replace("HHHHHHHHHHHHHH", "HHHHHH..HHHHHH")),
      "7 rows read, 2 pixels filled, 2 areas",
      "retouch x=8 y=1 width=6 height=4 pixels=18\n"
        + "retouch x=22 y=3 width=4 height=4 pixels=16\n"
        + "holder x=0 y=0 width=6 height=7 pixels=30\n",
    )
  })
}

test "the holder takes in its soft edge and a scratch's stub, but a sliver of it is filled"
    with scenarios {
  (before, after) = ("HH................#HHHH\n", "..................#HHHH\n")
  scan = before.repeat(2) + "HH......###########HHHH\n" + before.repeat(3)
  with_tool(() => {
    expect run_on(scan, "--max-width 3 --margin 1 --split") == success(
      scan_of(after.repeat(2) + "...............####HHHH\n" + after.repeat(3)),
      "6 rows read, 42 pixels filled, 0 areas",
      "holder x=15 y=0 width=8 height=6 pixels=42\n",
    )
  })
}

test "at the default limits, a scratch's stub is all holder" with scenarios {
  row = "H".repeat(18) + ".".repeat(22) + "\n"
  scan = row.repeat(9) + row.replace(".", "#") + row.repeat(8)
  with_tool(() => {
    expect run_on(scan, "--split") == success(
      scan_of(scan.replace("#".repeat(22), "#".repeat(11) + ".".repeat(11))),
      "18 rows read, 55 pixels filled, 0 areas",
      "holder x=0 y=0 width=29 height=18 pixels=405\n",
    )
  })
}

const speck_and_blot = """
  ............
  .......####.
  ..+....####.
  .......####.
  .......####.
  ............
  """

test "the mask is gray for a speck and white for a blot, and replaces a file" with scenarios {
  restored = scan_of(speck_and_blot.replace("+", "."))
  summary = "6 rows read, 1 pixel filled, 1 area"
  line = "retouch x=7 y=1 width=4 height=4 pixels=16\n"
  command = "scan -w 12 --height 6 {limit_of_three}"
  earlier = each(mask_of("+"), "not a mask")
  with_tool(() => {
    write_file("scan", scan_of(speck_and_blot.replace("+", "#")))
    expect run_command("{command} --out out --mask -")
      == success(mask_of(speck_and_blot), summary, line)
    expect read_file("out") == restored

    write_file("mask", earlier)
    expect run_command("{command} --mask mask") == success(restored, summary, line)
    expect read_file("mask") == mask_of(speck_and_blot)
  })
}

test "a filled margin is gray though its value stays, and the mask ignores the scan's format"
    with scenarios {
  // Each byte is doubled, to make 16-bit samples.
  dusty = scan_of(drawn(8, 6, (x, y) => if (x, y) is (0, 0) | (5, 3) { "#" } else { "." }))
  scan = dusty.bytes.flat_map(byte => [byte, byte])
  shades = """
    ++......
    ++......
    ....+++.
    ....+++.
    ....+++.
    ........
    """
  format = each("", "--big-endian --ppm")
  with_tool(() => {
    expect run_command("-w 8 --height 6 --margin 1 --out out --mask - {format}", input: scan)
      == success(mask_of(shades), "6 rows read, 13 pixels filled, 0 areas")
  })
}

test "the holder is white in the mask, as damage to retouch is" with scenarios {
  scan = """
    HHHH................
    HHHH...........####.
    HHHH########...####.
    HHHH...........####.
    HHHH...........####.
    HHHH................
    """
  with_tool(() => {
    expect run_on(scan, "--height 6 --max-width 3 --margin 0 --split --out out --mask -")
      == success(
        mask_of(scan.replace("########", "##++++++").replace("H", "#")),
        "6 rows read, 6 pixels filled, 1 area",
        "retouch x=15 y=1 width=4 height=4 pixels=16\nholder x=0 y=0 width=6 height=6 pixels=26\n",
      )
  })
}

test "dirt in a wide stain is white in the mask, and the stain is black" with scenarios {
  scan = """
    ..............
    .~~~~.........
    .~#~~.....#...
    .~~~~.........
    .~~~~.........
    ..............
    """
  shades = scan.replace(".#.", ".+.").replace("~", ".")
  with_tool(() => {
    expect run_on(scan, "--height 6 --max-width 3 --margin 0 --out out --list list --mask -")
      == success(mask_of(shades), "6 rows read, 1 pixel filled, 1 area")
    expect read_file("list") == "retouch x=2 y=2 width=1 height=1 pixels=1\n"
  })
}

test "a thin flaw that has no clean pixel to draw on is white in the mask" with scenarios {
  with_tool(() => {
    expect run_on("HHH\nHHH", "--height 2 --out out --mask -") == success(
      mask_of("###\n###"),
      "2 rows read, 0 pixels filled, 1 area",
      "retouch x=0 y=0 width=3 height=2 pixels=6\n",
    )
  })
}

test "--mask needs --height" with scenarios {
  with_tool(() => {
    result = run_command("scan -w 2 {limit_of_three} --mask mask")
    expect result.exit_code == 2 and result.stdout == "" and read_file("mask") is none
    expect result.stderr.contains("--mask needs --height")
  })
}

test "a mask that can't be written exits with 2, and no picture appears" with scenarios {
  with_tool(() => {
    expect run_command("scan -w 2 --height 2 {limit_of_three} --out out --mask missing/mask.pgm")
      == refusal(2, "\"missing/mask.pgm\": no such file or folder")
    expect read_file("out") is none
  })
}

test "the mask needs a place of its own" with scenarios {
  both_printed = "--mask - needs --out FILE, or the picture would go to standard output too"
  (options, message) = each(
    ("--mask ./scan", "--mask is the scan itself"),
    ("--mask new --out ./new", "--mask is the same as --out"),
    ("--mask new --list ./new", "--list is the same as --mask"),
    ("--mask -", both_printed),
    ("--mask - --out -", both_printed),
  )

  with_tool(() => {
    expect run_command("scan -w 1 --height 2 {options}") == refusal(2, message)
    expect read_file("scan") == tiny_scan and read_file("new") is none
  })
}

test "a scan of the wrong size leaves the old mask" with scenarios {
  size = each("-w 1 --height 1", "-w 1 --height 3", "-w 3 --height 1")
  with_tool(() => {
    write_file("mask", "old")
    expect run_command("scan --mask mask {size}").exit_code == 1
    expect read_file("mask") == "old"
  })
}

test "whatever fails, the mask is whole or as it was" with scenarios {
  with_tool(() => {
    write_file("mask", "old")
    check_all_or_nothing("scan --mask mask -w 1 --height 2")
  })
}

type SmallWidth = Int where 1 <= it <= 5

test "any whole rows are accepted, and give as many bytes back" (
  pixels: List<[u8; 8]>,
  width: SmallWidth,
  bits: Bits,
  max_width: trace.MaxWidth,
  margin: trace.Margin,
  threshold: Threshold,
  leak: Leak,
  split: Bool,
) with scenarios {
  var scan = List<u8>()
  for pixel in pixels { scan.extend(pixel) }
  scan.grow_to((scan.size + 1).round_up(8 * width), 200)
  limits = "--max-width {max_width} --margin {margin} --threshold {threshold} --leak {leak}"
  options = if split { "{limits} --split" } else { limits }
  with_tool(() => {
    expect run_command("-o out -w {width} --bits {bits} {options}", input: scan).exit_code == 0
    expect read_file_bytes("out")?.size == scan.size
  })
}

test "a thin flaw that has no clean pixel to draw on is listed too" with scenarios {
  with_tool(() => {
    expect run_command("-w 2 --bits 8", input: "aaaz###!") == success(
      "aaaz###!",
      "1 row read, 0 pixels filled, 1 area",
      "retouch x=0 y=0 width=2 height=1 pixels=2\n",
    )
  })
}

test "--ppm writes the colors after a header, with their high bytes first" with scenarios {
  with_tool(() => {
    expect run_command("scan --ppm -w 2 --height 2 --bits 8").stdout == "P6\n2 2\n255\nabcdefghijkl"
    expect run_command("scan --ppm -w 1 --height 2").stdout == "P6\n1 2\n65535\nbazcedhgzikj"
    expect run_command("scan --ppm -w 2 --height 1 --big-endian").stdout
      == "P6\n2 1\n65535\nabczdeghizjk"
    expect run_command("scan --ppm -w 2").stderr.contains("--ppm needs --height")
  })
}

test "a scan of the wrong size is refused, and the old output is kept" with scenarios {
  with_tool(() => {
    write_file("out", "old")
    write_file("empty", "")
    expect run_command("-w 2") == refusal(1, "the scan is empty")
    expect run_command("empty -o out -w 2") == refusal(1, "the scan is empty")
    expect run_command("scan -o out -w 3 --bits 8")
      == refusal(1, "the scan ends 4 bytes into row 1. Check --width and --bits")
    expect run_command("scan -o out -w 1000000000")
      == refusal(1, "the scan ends 16 bytes into row 0. Check --width and --bits")
    expect run_command("scan -o out -w 1 --height 3")
      == refusal(1, "the scan has only 2 rows, fewer than --height")
    expect run_command("scan -o out -w 1 --height 1")
      == refusal(1, "the scan has more rows than --height")
    expect read_file("out") == "old"
  })
}

test "the scan isn't overwritten" with scenarios {
  with_tool(() => {
    expect run_command("scan -o ./scan -w 1") == refusal(2, "--out is the scan itself")
    expect run_command("scan --list scan -w 1") == refusal(2, "--list is the scan itself")
    expect run_command("scan -o new --list ./new -w 1") == refusal(2, "--list is the same as --out")
    expect read_file("scan") == tiny_scan
  })
}

const specked_row = scan_of("...#...")

test "a piped scan isn't overwritten" with scenarios {
  option = each("--out", "--list", "--mask")
  height = if option == "--mask" { "--height 1" } else { "" }
  with_tool(() => {
    write_file("scan", specked_row)
    expect run_command("-w 7 --bits 8 {height} {option} scan", input: specked_row) == refusal(
      2,
      "{option} already exists and could be the piped scan, so remove that file or name the scan",
    )
    expect read_file("scan") == specked_row
  })
}

test "a piped scan's mask replaces an earlier one, even another frame's" with scenarios {
  with_tool(() => {
    write_file("mask", mask_of("+#\n.."))
    for (threshold, shades) in [(15, ".+++++."), (90, ".......")] {
      command = "-w 7 --height 1 --bits 8 --threshold {threshold} --mask mask"
      expect run_command(command, input: specked_row).exit_code == 0
      expect read_file("mask") == mask_of(shades)
    }
  })
}

test "the mask doesn't replace a piped scan that has a header, or that looks like a mask"
    with scenarios {
  (file, piped) =
    each(("header" + scan_of("..."), scan_of("...")), (mask_of("..+"), mask_of("..+")))
  with_tool(() => {
    write_file("scan", file)
    expect run_command("-w 3 --height 1 --bits 8 --mask scan", input: piped) == refusal(
      2,
      "--mask already exists and could be the piped scan, so remove that file or name the scan",
    )
    expect read_file("scan") == file
  })
}

test "a piped scan's output may replace an empty file" with scenarios {
  with_tool(() => {
    write_file("empty", "")
    expect run_command("-w 7 --bits 8 --list empty", input: specked_row)
      == success(scan_of("......."), "1 row read, 5 pixels filled, 0 areas")
  })
}

test "a missing file or a wrong option exits with 2" with scenarios {
  with_tool(() => {
    expect run_command("x -w 1") == refusal(2, "\"x\": no such file or folder")
    for arguments in ["scan", "scan -w 0", "scan -w 1 --bits 12", "scan -w 1 --height 0"] {
      expect run_command(arguments).exit_code == 2
    }
  })
}

test "a picture never appears without its list" with scenarios {
  with_tool(() => {
    expect run_command("scan -o out --list missing/list -w 1").exit_code == 2
    expect read_file("out") is none
  })
}

test "a scan of the wrong size leaves the old list, too" with scenarios {
  with_tool(() => {
    write_file("list", "old")
    expect run_command("scan --list list -w 3 --bits 8").exit_code == 1
    expect read_file("list") == "old"
  })
}

test "whatever fails, the output is whole or absent" with scenarios {
  with_tool(() => check_all_or_nothing("scan -o out -w 1"))
}

test "a reader that goes away ends the tool with 141" with scenarios {
  with_tool(() => {
    process = start_command("scan -w 1")
    process.close_output()
    expect process.wait_for_exit(1m) == 141
  })
}

// The list's line for damage that fills this rectangle.
fn line_for(area: Rectangle) -> Text {
  box = "x={area.left} y={area.top} width={area.width} height={area.height}"
  "retouch {box} pixels={area.area()}\n"
}

// Film with bare light above and beside it. It's taller than all the stages hold, and no two of the
// film's pixels are alike.
fn dusty_scan(squares: [Rectangle], seed: u32) -> Picture {
  var rng = random.new(seed)
  draw(80, 400, (x, y) => {
    if x < 20 or y < 100 { return [65535; 4] }
    film: Pixel = [
      u16(rng.between(20000, 24000)),
      u16(100 * x),
      u16(50 * y),
      u16(rng.between(42000, 43000)),
    ]
    if any_has(squares, x, y) { dimmed(film, 0.4) } else { film }
  })
}

test "with the default options, thin flaws are filled, wide ones are listed, and the rest is kept" (
  seed: u32,
) with scenarios {
  set_time_limit(120s)
  var rng = random.new(seed)
  sizes = [1, 16, 17, rng.between(2, 15), rng.between(18, 30), 17]
  specks =
    List.filled_by(6, i => square(rng.between(23, 47), 103 + 50 * i + rng.below(10), sizes[i]))

  thin = specks.filter(speck => speck.width <= 16).map(speck => speck.grown(2))
  wide = specks.filter(speck => speck.width > 16).map(speck => speck.grown(2))
  scan = dusty_scan(specks, seed)
  with_tool(() => {
    input = Format.little_endian.encode(scan.flatten())
    expect run_command("-w 80 -o out --list list", input: input).exit_code == 0
    expect read_file("list") == wide.map(line_for).join("")

    pixels = Format.little_endian.decode(read_file_bytes("out") else [])
    expect pixels.size == 80 * 400
    picture = draw(80, 400, (x, y) => pixels[80 * y + x])
    for (x, y) in differences(scan, picture) { expect any_has(thin, x, y) }
    for (x, y) in places(scan, (x, y) => any_has(thin, x, y)) {
      expect picture[y][x][3] >= 42000  // No dirt shows in the fill's infrared.
    }
  })
}

// Draws 8-bit film of random colors, under a few rectangles of dirt, stain or holder.
fn random_scan(edit rng: random.Rng, width: Int, height: Int) -> Picture {
  var scan = draw(width, height, (_, _) => [100, u16(rng.below(99)), u16(rng.below(99)), 200])
  for _ in 0..rng.below(4 + height / 5) {
    (left, top) = (rng.below(width), rng.below(height))
    (across, down) = (rng.between(1, 6), rng.between(1, 6))
    share = [0.0, 0.4, 0.88][rng.below(3)]
    scan = pictures.soiled(scan, share, (x, y) => 0 <= x - left < across and 0 <= y - top < down)
  }

  scan
}

fn listed_pixels(list: Str) -> Int {
  list.lines().sum(line => line.cut_last('=').1?.to_int() else panic("a line has no count"))
}

test "the mask agrees with the picture, the totals and the list, and changes none of them" (
  seed: u32,
  format: Format,
  split: Bool,
) with scenarios {
  var rng = random.new(seed)
  (width, height) = (rng.between(1, 16), rng.between(1, if rng.chance(0.2) { 170 } else { 16 }))
  scan = random_scan(edit rng, width, height).flatten()
  layout = match format {
    :one_byte => "--bits 8"
    :little_endian => ""
    :big_endian => "--big-endian"
  }

  limits = "--max-width {rng.between(1, 5)} --margin {rng.below(3)} --look-ahead {rng.below(9)}"
  options = if split { "{limits} --split" } else { limits }
  command = "scan -w {width} --height {height} --out out --list list {layout} {options}"
  with_tool(() => {
    write_file("scan", format.encode(scan))
    result = run_command(command)
    (some(out), some(list)) =
      (read_file_bytes("out"), read_file("list")) else panic("the run failed")
    write_file("out", "")
    write_file("list", "")
    expect run_command("{command} --mask mask") == result
    expect read_file_bytes("out") == out and read_file("list") == list

    saved = read_file_bytes("mask") else panic("there's no mask")
    shades = saved.strip_prefix("P5\n{width} {height}\n2\n") else panic("its header is wrong")
    expect shades.size == width * height
    for at, pixel in format.decode(out) {
      expect shades[at] == 1 or (shades[at] is 0 | 2 and pixel == scan[at])
    }

    grays = shades.count(shade => shade == 1)
    expect result.stderr.contains(", {grays.with_noun("pixel", "pixels")} filled")
    expect shades.count(shade => shade == 2) == listed_pixels(list)
  })
}

// Expects that just the dust and its margin are filled, and that nothing is listed.
fn expect_only_filled(scan: Str, width: Int, dust_squares: [Rectangle]) {
  height = scan.size / 4 / width
  filled = dust_squares.map(speck => speck.grown(2))
  mask = drawn(width, height, (x, y) => if any_has(filled, x, y) { "+" } else { "." })
  count = filled.sum(speck => speck.area())
  split = each("", "--split")
  with_tool(() => {
    command = "-w {width} --height {height} --bits 8 --out out --mask - {split}"
    expect run_command(command, input: scan)
      == success(mask_of(mask), "{height} rows read, {count} pixels filled, 0 areas")
  })
}

test "only dust is filled in a dense sky at the lamp's dim end" with scenarios {
  (spot, speck) = (square(452, 5, 6), square(496, 6, 3))
  fade = each(0.25, 0.35)
  scan = exposed(512, 16, (x, y) => {
    dye = if x >= 352 and not spot.has(x, y) { 0.125 } else { 1.0 }
    film = [100.0 * dye, 60.0 * dye, 30.0 * dye, 126.0 * dye.pow(0.05)]
    times(film, (1.0 - fade * F64(x) / 511.0) * if speck.has(x, y) { 0.3 } else { 1.0 })
  })

  expect_only_filled(scan, 512, [speck])
}

test "the film beyond a holder's bar isn't listed where the lamp is dim" with scenarios {
  scan = exposed(512, 20, (x, _) => if 352 <= x < 384 {
    List.filled(4, 1.0)
  } else {
    times([100.0, 60.0, 30.0, 126.0], 1.0 - 0.3 * F64(x) / 511.0)
  })

  with_tool(() => {
    expect run_command("-w 512 --bits 8", input: scan) == success(
      scan,
      "20 rows read, 0 pixels filled, 1 area",
      "retouch x=350 y=0 width=36 height=20 pixels=720\n",
    )
  })
}

const clear_spot = square(20, 9, 6)

// Dense film with a clearer spot, beside 12 columns of bare light.
fn beside_bare_light(x: Int, y: Int) -> Light {
  if x < 12 { return List.filled(4, 120.0) }
  if clear_spot.has(x, y) { [75.0, 45.0, 25.0, 95.0] } else { [15.0, 10.0, 5.0, 95.0] }
}

test "a clear spot in dense film beside bare light is kept" with scenarios {
  expect_only_filled(exposed(64, 24, beside_bare_light), 64, [])
}

fn soiled_beside_bare_light(squares: [Rectangle]) -> Text {
  exposed(96, 36, (x, y) => {
    times(beside_bare_light(x, y), if any_has(squares, x, y) { 0.4 } else { 1.0 })
  })
}

test "dense film beside bare light still has its dust filled and its damage listed" with scenarios {
  (speck, blot) = (square(20, 24, 3), square(60, 6, 20))
  with_tool(() => {
    expect run_command("-w 96 --bits 8 --split", input: soiled_beside_bare_light([speck, blot]))
      == success(
        soiled_beside_bare_light([blot]),
        "36 rows read, 49 pixels filled, 1 area",
        line_for(blot.grown(2)),
      )
  })
}

test "dust is filled and nothing is listed by a soft edge of bare light" with scenarios {
  speck = square(76, 13, 6)
  scan = exposed(192, 32, (x, y) => {
    covered = F64((x - 42).clamp(0, 12)) / 12.0
    light = [48.0, 28.0, 14.0, 60.0].map(film => film * covered + 120.0 * (1.0 - covered))
    times(light, if speck.has(x, y) { 0.5 } else { 1.0 })
  })

  expect_only_filled(scan, 192, [speck])
}

test "dust on pale film is filled where the lamp is brighter than on the colored film"
    with scenarios {
  specks = [square(40, 5, 6), square(490, 5, 6)]
  scan = exposed(512, 16, (x, y) => {
    film = if x < 150 { [60.0, 36.0, 18.0, 120.0] } else { [120.0, 114.0, 108.0, 120.0] }
    share = if any_has(specks, x, y) { 0.72 } else { 1.0 }
    times(film, (1.0 - 0.25 * (1.0 - F64(x) / 511.0)) * share)
  })

  expect_only_filled(scan, 512, specks)
}

// A stain of this radius blocks 25%. Under it is a face that's three stops denser than the rest.
fn stained_face(stain_radius: Int, face_radius: Int) -> Text {
  exposed(160, 128, (x, y) => {
    from_middle = (x - 80).pow(2) + (y - 70).pow(2)
    is_eye = 66 <= y < 71 and 7 <= (x - 80).abs() <= 11
    dye = if from_middle < face_radius.pow(2) and not is_eye { 0.125 } else { 1.0 }
    share = if from_middle < stain_radius.pow(2) { 0.75 } else { 1.0 }
    times([120.0 * dye, 72.0 * dye, 48.0 * dye, 124.0], share)
  })
}

test "a wide stain over a dense face is listed, and the eyes are kept" with scenarios {
  (stain_radius, face_radius, box) =
    each((46, 23, "x=33 y=23 width=95 height=95"), (38, 26, "x=41 y=31 width=79 height=79"))
  split = each("", "--split")
  scan = stained_face(stain_radius, face_radius)
  with_tool(() => {
    result = run_command("-w 160 --bits 8 {split}", input: scan)
    expect result.exit_code == 0 and result.stderr.contains("retouch {box}")
    expect result.stderr.contains(" 0 pixels filled") and result.stdout == scan
  })
}
