// What --mask shows. Where it may be saved is in main_files.tests.
import random
import server/scenarios { read_file, read_file_bytes, run_command, write_file }
import ./main { limit_of_three, run_on, success, with_tool }
import ./pictures { Picture, draw }
import ./points { drawn }
import ./raw { Format }
import ./scans { mask_of, scan_of }

const speck_and_blot = """
  ............
  .......####.
  ..+....####.
  .......####.
  .......####.
  ............
  """

test "the mask is gray for a speck and white for a blot, and replaces a file" with scenarios {
  restored = scan_of(speck_and_blot.replace("+", "."))
  summary = "6 rows read, 1 pixel filled, 1 area"
  line = "retouch x=7 y=1 width=4 height=4 pixels=16\n"
  command = "scan -w 12 --height 6 {limit_of_three}"
  earlier = each(mask_of("+"), "not a mask")
  with_tool(() => {
    write_file("scan", scan_of(speck_and_blot.replace("+", "#")))
    expect run_command("{command} --out out --mask -")
      == success(mask_of(speck_and_blot), summary, line)
    expect read_file("out") == restored

    write_file("mask", earlier)
    expect run_command("{command} --mask mask") == success(restored, summary, line)
    expect read_file("mask") == mask_of(speck_and_blot)
  })
}

test "a filled margin is gray though its value stays, and the mask ignores the scan's format"
    with scenarios {
  // Each byte is doubled, to make 16-bit samples.
  dusty = scan_of(drawn(8, 6, (x, y) => if (x, y) is (0, 0) | (5, 3) { "#" } else { "." }))
  scan = dusty.bytes.flat_map(byte => [byte, byte])
  shades = """
    ++......
    ++......
    ....+++.
    ....+++.
    ....+++.
    ........
    """
  format = each("", "--big-endian --ppm")
  with_tool(() => {
    expect run_command("-w 8 --height 6 --margin 1 --out out --mask - {format}", input: scan)
      == success(mask_of(shades), "6 rows read, 13 pixels filled, 0 areas")
  })
}

test "the holder is white in the mask, as damage to retouch is" with scenarios {
  scan = """
    HHHH................
    HHHH...........####.
    HHHH########...####.
    HHHH...........####.
    HHHH...........####.
    HHHH................
    """
  with_tool(() => {
    expect run_on(scan, "--height 6 --max-width 3 --margin 0 --split --out out --mask -")
      == success(
        mask_of(scan.replace("########", "##++++++").replace("H", "#")),
        "6 rows read, 6 pixels filled, 1 area",
        "retouch x=15 y=1 width=4 height=4 pixels=16\nholder x=0 y=0 width=6 height=6 pixels=26\n",
      )
  })
}

test "dirt in a wide stain is white in the mask, and the stain is black" with scenarios {
  scan = """
    ..............
    .~~~~.........
    .~#~~.....#...
    .~~~~.........
    .~~~~.........
    ..............
    """
  shades = scan.replace(".#.", ".+.").replace("~", ".")
  with_tool(() => {
    expect run_on(scan, "--height 6 --max-width 3 --margin 0 --out out --list list --mask -")
      == success(mask_of(shades), "6 rows read, 1 pixel filled, 1 area")
    expect read_file("list") == "retouch x=2 y=2 width=1 height=1 pixels=1\n"
  })
}

test "a thin flaw that has no clean pixel to draw on is white in the mask" with scenarios {
  with_tool(() => {
    expect run_on("HHH\nHHH", "--height 2 --out out --mask -") == success(
      mask_of("###\n###"),
      "2 rows read, 0 pixels filled, 1 area",
      "retouch x=0 y=0 width=3 height=2 pixels=6\n",
    )
  })
}

test "--mask needs --height" with scenarios {
  with_tool(() => {
    result = run_command("scan -w 2 {limit_of_three} --mask mask")
    expect result.exit_code == 2 and result.stdout == "" and read_file("mask") is none
    expect result.stderr.contains("--mask needs --height")
  })
}

// Draws 8-bit film of random colors, under a few rectangles of dirt, stain or holder.
fn random_scan(edit rng: random.Rng, width: Int, height: Int) -> Picture {
  var scan = draw(width, height, (_, _) => [100, u16(rng.below(99)), u16(rng.below(99)), 200])
  for _ in 0..rng.below(4 + height / 5) {
    (left, top) = (rng.below(width), rng.below(height))
    (across, down) = (rng.between(1, 6), rng.between(1, 6))
    share = [0.0, 0.4, 0.88][rng.below(3)]
    scan = pictures.soiled(scan, share, (x, y) => 0 <= x - left < across and 0 <= y - top < down)
  }

  scan
}

fn listed_pixels(list: Str) -> Int {
  list.lines().sum(line => line.cut_last('=').1?.to_int() else panic("a line has no count"))
}

test "the mask agrees with the picture, the totals and the list, and changes none of them" (
  seed: u32,
  format: Format,
  split: Bool,
) with scenarios {
  var rng = random.new(seed)
  (width, height) = (rng.between(1, 16), rng.between(1, if rng.chance(0.2) { 170 } else { 16 }))
  scan = random_scan(edit rng, width, height).flatten()
  layout = match format {
    :one_byte => "--bits 8"
    :little_endian => ""
    :big_endian => "--big-endian"
  }

  limits = "--max-width {rng.between(1, 5)} --margin {rng.below(3)} --look-ahead {rng.below(9)}"
  options = if split { "{limits} --split" } else { limits }
  command = "scan -w {width} --height {height} --out out --list list {layout} {options}"
  with_tool(() => {
    write_file("scan", format.encode(scan))
    result = run_command(command)
    (some(out), some(list)) =
      (read_file_bytes("out"), read_file("list")) else panic("the run failed")
    write_file("out", "")
    write_file("list", "")
    expect run_command("{command} --mask mask") == result
    expect read_file_bytes("out") == out and read_file("list") == list

    saved = read_file_bytes("mask") else panic("there's no mask")
    shades = saved.strip_prefix("P5\n{width} {height}\n2\n") else panic("its header is wrong")
    expect shades.size == width * height
    for at, pixel in format.decode(out) {
      expect shades[at] == 1 or (shades[at] is 0 | 2 and pixel == scan[at])
    }

    grays = shades.count(shade => shade == 1)
    expect result.stderr.contains(", {grays.with_noun("pixel", "pixels")} filled")
    expect shades.count(shade => shade == 2) == listed_pixels(list)
  })
}
