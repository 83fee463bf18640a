// What --split fills, and how it lists the holder.
import server/scenarios { read_file, run_command, write_file }
import ./main { run_on, success, with_tool }
import ./points { drawn }
import ./scans { scan_of }

test "a scratch through a blot is filled beyond the fringe, but only with --split" with scenarios {
  scan = """
    ................
    ......####......
    ################
    ......####......
    ......####......
    ................
    """
  with_tool(() => {
    expect run_on(scan, "--max-width 3 --margin 0 --split") == success(
      scan_of(scan.replace("################", "....########....")),
      "6 rows read, 8 pixels filled, 1 area",
      "retouch x=4 y=1 width=8 height=4 pixels=20\n",
    )
    expect run_on(scan, "--max-width 3 --margin 0") == success(
      scan_of(scan),
      "6 rows read, 0 pixels filled, 1 area",
      "retouch x=0 y=1 width=16 height=4 pixels=28\n",
    )
  })
}

test "the fringe is as long above as below, with no look-ahead" with scenarios {
  (clean, scratch) = ("..........\n", "....#.....\n")
  spared = scratch.repeat(3) + "..#####...\n".repeat(5) + ".......#..\n"
  scan = scratch.repeat(6) + spared + "........#.\n.......#..\n......#...\n.....#....\n" + scratch
  with_tool(() => {
    expect run_on(scan, "--max-width 4 --margin 0 --split --look-ahead 0") == success(
      scan_of(clean.repeat(6) + spared + clean.repeat(5)),
      "20 rows read, 11 pixels filled, 1 area",
      "retouch x=2 y=6 width=6 height=9 pixels=29\n",
    )
  })
}

test "--split only spares a scratch in and near the wide stain that it crosses" with scenarios {
  scan = """
    ....................
    ....................
    ........~~~~........
    ####################
    ........~~~~........
    ........~~~~........
    ....................
    ....................
    """
  with_tool(() => {
    expect run_on(scan, "--max-width 3 --margin 1 --split") == success(
      scan_of(scan.replace("####################", ".....##########.....")),
      "8 rows read, 30 pixels filled, 1 area",
      "retouch x=5 y=2 width=10 height=3 pixels=30\n",
    )
  })
}

// A frame in its holder, with a blot at its right, and a scratch in the rows that are picked.
fn held_frame(is_scratched: fn(Int) -> Bool) -> Text {
  drawn(28, 20, (x, y) => {
    if not (3 <= x < 25 and 3 <= y < 17) { return "H" }
    if (x == 8 and is_scratched(y)) or (x >= 19 and 8 <= y < 12) { "#" } else { "." }
  })
}

test "a scratch that reaches the holder is filled, and a blot that does gets its own box"
    with scenarios {
  (scan, restored) = (held_frame(_ => true), scan_of(held_frame(y => y < 5 or y >= 15)))
  options = "--max-width 2 --margin 0 --split"
  summary = "20 rows read, 10 pixels filled, 1 area"
  list = "retouch x=19 y=8 width=4 height=4 pixels=16\n"
    + "holder x=0 y=0 width=28 height=20 pixels=264\n"
  with_tool(() => {
    expect run_on(scan, options) == success(restored, summary, list)

    write_file("scan", scan_of(scan))
    expect run_command("scan -w 28 --bits 8 --height 20 --ppm -o out --list list {options}")
      == success("", summary)
    colors = List.filled_by(28 * 20, i => restored[4 * i..][..3]).join("")
    expect read_file("out") == "P6\n28 20\n255\n{colors}" and read_file("list") == list
  })
}

test "opaque damage that a fill cuts off isn't holder, and nor is a holder that isn't opaque"
    with scenarios {
  scan = """
    HHHH......................
    HHHH......HHHH............
    HHHHHHHHHHHHHH............
    HHHH......HHHH........hhhh
    HHHH......HHHH........hhhh
    HHHH..................hhhh
    HHHH..................hhhh
    """
  with_tool(() => {
    expect run_on(scan, "--max-width 3 --margin 0 --split") == success(
      scan_of(scan.replace("HHHHHHHHHHHHHH", "HHHHHH..HHHHHH")),
      "7 rows read, 2 pixels filled, 2 areas",
      "retouch x=8 y=1 width=6 height=4 pixels=18\n"
        + "retouch x=22 y=3 width=4 height=4 pixels=16\n"
        + "holder x=0 y=0 width=6 height=7 pixels=30\n",
    )
  })
}

test "the holder takes in its soft edge and a scratch's stub, but a sliver of it is filled"
    with scenarios {
  (before, after) = ("HH................#HHHH\n", "..................#HHHH\n")
  scan = before.repeat(2) + "HH......###########HHHH\n" + before.repeat(3)
  with_tool(() => {
    expect run_on(scan, "--max-width 3 --margin 1 --split") == success(
      scan_of(after.repeat(2) + "...............####HHHH\n" + after.repeat(3)),
      "6 rows read, 42 pixels filled, 0 areas",
      "holder x=15 y=0 width=8 height=6 pixels=42\n",
    )
  })
}

test "at the default limits, a scratch's stub is all holder" with scenarios {
  row = "H".repeat(18) + ".".repeat(22) + "\n"
  scan = row.repeat(9) + row.replace(".", "#") + row.repeat(8)
  with_tool(() => {
    expect run_on(scan, "--split") == success(
      scan_of(scan.replace("#".repeat(22), "#".repeat(11) + ".".repeat(11))),
      "18 rows read, 55 pixels filled, 0 areas",
      "holder x=0 y=0 width=29 height=18 pixels=405\n",
    )
  })
}
