// These tests run the real main on a simulated machine. This file has the helpers for that, and the
// tests of the options and formats. The other subjects are in the main_*.tests files.
import server/scenarios { CommandResult, read_file, read_file_bytes, run_command, write_file }
import ./defaults
import ./rectangles { Rectangle }
import ./scans { orange_film, scan_of }

// Two clean rows of two 8-bit pixels. They're letters so that the tests can compare text.
pub const tiny_scan = "abczdefzghizjklz"

pub const limit_of_three = "--bits 8 --max-width 3 --margin 0"

pub fn with_tool(scene: fn()) {
  scenarios.run(main, autostart: false, files: [("scan", tiny_scan)], scene)
}

pub fn run_on(drawing: Str, options: Str) -> CommandResult {
  run_command("-w {drawing.lines()[0].size} --bits 8 {options}", input: scan_of(drawing))
}

pub fn refusal(exit_code: Int, message: Str) -> CommandResult {
  CommandResult { exit_code, stderr: "liftdust: {message}\n" }
}

pub fn success(stdout: Str, summary: Str, list: Str = "") -> CommandResult {
  CommandResult { stdout, stderr: "{list}liftdust: {summary} left to retouch\n" }
}

// The list's line for damage that fills this rectangle.
pub fn line_for(area: Rectangle) -> Text {
  box = "x={area.left} y={area.top} width={area.width} height={area.height}"
  "retouch {box} pixels={area.area()}\n"
}

test "the other tests' default settings are the command's" {
  options = Options {
    width: 1,
    scan: none,
    out: none,
    list: none,
    mask: none,
    height: none,
    big_endian: false,
    ppm: false,
    split: false,
  }

  expect options.detection() == defaults.detection and options.tracing() == defaults.tracing
}

test "a clean scan comes out as it went in" with scenarios {
  (layout, rows) = each(
    ("-w 2 --bits 8", "2 rows"),
    ("-w 4 --bits 8 --height 1", "1 row"),
    ("-w 1", "2 rows"),
    ("-w 2 --big-endian", "1 row"),
  )

  summary = "{rows} read, 0 pixels filled, 0 areas"
  with_tool(() => {
    expect run_command("scan {layout}") == success(tiny_scan, summary)
    expect run_command("{layout}", input: tiny_scan) == success(tiny_scan, summary)
    expect run_command("- -o - {layout}", input: tiny_scan) == success(tiny_scan, summary)
    expect run_command("scan -o out {layout}") == success("", summary)
    expect read_file("out") == tiny_scan
  })
}

type SmallWidth = Int where 1 <= it <= 5

test "any whole rows are accepted, and give as many bytes back" (
  pixels: List<[u8; 8]>,
  width: SmallWidth,
  bits: Bits,
  max_width: trace.MaxWidth,
  margin: trace.Margin,
  threshold: Threshold,
  leak: Leak,
  split: Bool,
) with scenarios {
  var scan = List<u8>()
  for pixel in pixels { scan.extend(pixel) }
  scan.grow_to((scan.size + 1).round_up(8 * width), 200)
  limits = "--max-width {max_width} --margin {margin} --threshold {threshold} --leak {leak}"
  options = if split { "{limits} --split" } else { limits }
  with_tool(() => {
    expect run_command("-o out -w {width} --bits {bits} {options}", input: scan).exit_code == 0
    expect read_file_bytes("out")?.size == scan.size
  })
}

test "--ppm writes the colors after a header, with their high bytes first" with scenarios {
  with_tool(() => {
    expect run_command("scan --ppm -w 2 --height 2 --bits 8").stdout == "P6\n2 2\n255\nabcdefghijkl"
    expect run_command("scan --ppm -w 1 --height 2").stdout == "P6\n1 2\n65535\nbazcedhgzikj"
    expect run_command("scan --ppm -w 2 --height 1 --big-endian").stdout
      == "P6\n2 1\n65535\nabczdeghizjk"
    expect run_command("scan --ppm -w 2").stderr.contains("--ppm needs --height")
  })
}

test "--ppm shows a speck as filled" with scenarios {
  film = "1P2@304z"
  scan = film.repeat(17) + `a(b$c"d0` + film.repeat(17)
  with_tool(() => {
    expect run_command("--width 7 --height 5 --margin 1 --ppm", input: scan)
      == success("P6\n7 5\n65535\n" + "P1@203".repeat(35), "5 rows read, 9 pixels filled, 0 areas")
  })
}

test "a scan of the wrong size is refused, and the old output is kept" with scenarios {
  with_tool(() => {
    write_file("out", "old")
    write_file("empty", "")
    expect run_command("-w 2") == refusal(1, "the scan is empty")
    expect run_command("empty -o out -w 2") == refusal(1, "the scan is empty")
    expect run_command("scan -o out -w 3 --bits 8")
      == refusal(1, "the scan ends 4 bytes into row 1. Check --width and --bits")
    expect run_command("scan -o out -w 1000000000")
      == refusal(1, "the scan ends 16 bytes into row 0. Check --width and --bits")
    expect run_command("scan -o out -w 1 --height 3")
      == refusal(1, "the scan has only 2 rows, fewer than --height")
    expect run_command("scan -o out -w 1 --height 1")
      == refusal(1, "the scan has more rows than --height")
    expect read_file("out") == "old"
  })
}

test "a piped scan that's cut short is refused, and no output appears" with scenarios {
  with_tool(() => {
    expect run_command("--width 3 --bits 8 --out clean", input: orange_film.repeat(10) + "x")
      == refusal(1, "the scan ends 5 bytes into row 3. Check --width and --bits")
    expect run_command("--width 3 --height 4 --bits 8 --out clean", input: orange_film.repeat(9))
      == refusal(1, "the scan has only 3 rows, fewer than --height")
    expect read_file("clean") is none
  })
}

test "a missing file or a wrong option exits with 2" with scenarios {
  with_tool(() => {
    expect run_command("x -w 1") == refusal(2, "\"x\": no such file or folder")
    for arguments in ["scan", "scan -w 0", "scan -w 1 --bits 12", "scan -w 1 --height 0"] {
      expect run_command(arguments).exit_code == 2
    }
  })
}
