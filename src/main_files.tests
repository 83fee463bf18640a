// That no output replaces the scan or another output, and that each is saved whole or not at all.
// The scripts in test/ try the links, pipes and signals that a simulated machine can't show.
import server/scenarios { check_all_or_nothing, read_file, run_command, start_command, write_file }
import ./main { limit_of_three, refusal, success, tiny_scan, with_tool }
import ./scans { mask_of, orange_film, scan_of }

test "the scan isn't overwritten" with scenarios {
  with_tool(() => {
    expect run_command("scan -o ./scan -w 1") == refusal(2, "--out is the scan itself")
    expect run_command("scan --list scan -w 1") == refusal(2, "--list is the scan itself")
    expect run_command("scan -o new --list ./new -w 1") == refusal(2, "--list is the same as --out")
    expect read_file("scan") == tiny_scan

    write_file("scan", orange_film.repeat(9))
    expect run_command("scan --width 3 --bits 8 --out ./scan")
      == refusal(2, "--out is the scan itself")
    expect read_file("scan") == orange_film.repeat(9)
  })
}

test "the mask needs a place of its own" with scenarios {
  both_printed = "--mask - needs --out FILE, or the picture would go to standard output too"
  (options, message) = each(
    ("--mask ./scan", "--mask is the scan itself"),
    ("--mask new --out ./new", "--mask is the same as --out"),
    ("--mask new --list ./new", "--list is the same as --mask"),
    ("--mask -", both_printed),
    ("--mask - --out -", both_printed),
  )

  with_tool(() => {
    expect run_command("scan -w 1 --height 2 {options}") == refusal(2, message)
    expect read_file("scan") == tiny_scan and read_file("new") is none
  })
}

const specked_row = scan_of("...#...")

test "a piped scan isn't overwritten" with scenarios {
  option = each("--out", "--list", "--mask")
  height = if option == "--mask" { "--height 1" } else { "" }
  with_tool(() => {
    write_file("scan", specked_row)
    expect run_command("-w 7 --bits 8 {height} {option} scan", input: specked_row) == refusal(
      2,
      "{option} already exists and could be the piped scan, so remove that file or name the scan",
    )
    expect read_file("scan") == specked_row
  })
}

test "a piped scan's mask replaces an earlier one, even another frame's" with scenarios {
  with_tool(() => {
    write_file("mask", mask_of("+#\n.."))
    for (threshold, shades) in [(15, ".+++++."), (90, ".......")] {
      command = "-w 7 --height 1 --bits 8 --threshold {threshold} --mask mask"
      expect run_command(command, input: specked_row).exit_code == 0
      expect read_file("mask") == mask_of(shades)
    }
  })
}

test "the mask doesn't replace a piped scan that has a header, or that looks like a mask"
    with scenarios {
  (file, piped) =
    each(("header" + scan_of("..."), scan_of("...")), (mask_of("..+"), mask_of("..+")))
  with_tool(() => {
    write_file("scan", file)
    expect run_command("-w 3 --height 1 --bits 8 --mask scan", input: piped) == refusal(
      2,
      "--mask already exists and could be the piped scan, so remove that file or name the scan",
    )
    expect read_file("scan") == file
  })
}

test "a piped scan's output may replace an empty file" with scenarios {
  with_tool(() => {
    write_file("empty", "")
    expect run_command("-w 7 --bits 8 --list empty", input: specked_row)
      == success(scan_of("......."), "1 row read, 5 pixels filled, 0 areas")
  })
}

test "a picture never appears without its list" with scenarios {
  with_tool(() => {
    expect run_command("scan -o out --list missing/list -w 1").exit_code == 2
    expect read_file("out") is none
  })
}

test "a mask that can't be written exits with 2, and no picture appears" with scenarios {
  with_tool(() => {
    expect run_command("scan -w 2 --height 2 {limit_of_three} --out out --mask missing/mask.pgm")
      == refusal(2, "\"missing/mask.pgm\": no such file or folder")
    expect read_file("out") is none
  })
}

test "a scan of the wrong size leaves the old list, too" with scenarios {
  with_tool(() => {
    write_file("list", "old")
    expect run_command("scan --list list -w 3 --bits 8").exit_code == 1
    expect read_file("list") == "old"
  })
}

test "a scan of the wrong size leaves the old mask" with scenarios {
  size = each("-w 1 --height 1", "-w 1 --height 3", "-w 3 --height 1")
  with_tool(() => {
    write_file("mask", "old")
    expect run_command("scan --mask mask {size}").exit_code == 1
    expect read_file("mask") == "old"
  })
}

test "whatever fails, the output is whole or absent" with scenarios {
  with_tool(() => check_all_or_nothing("scan -o out -w 1"))
}

test "whatever fails, the mask is whole or as it was" with scenarios {
  with_tool(() => {
    write_file("mask", "old")
    check_all_or_nothing("scan --mask mask -w 1 --height 2")
  })
}

test "a reader that goes away ends the tool with 141" with scenarios {
  with_tool(() => {
    process = start_command("scan -w 1")
    process.close_output()
    expect process.wait_for_exit(1m) == 141
  })
}
