#!/usr/bin/env python3
# Gives the built program its scan in every way, and points each output at every kind of place.
# The scan always has to keep its bytes, and a run may only be refused if the scan could be at stake.
import itertools
import os
import socket
import subprocess
import time
from pathlib import Path

from folders import files, new_folder

SCAN = b"aaazbbbzxxxz###Axxxzfffzgggz"
MASK = b"P5\n7 1\n2\n\0\1\1\1\1\1\0"
OLD_MASK = b"P5\n7 1\n2\n" + bytes(7)
RESULTS = {"--out": b"aaazbbbzccczdddzeeezfffzgggz", "--list": b"", "--mask": MASK}
TOOL = '"$PROGRAM" --width 7 --bits 8'

FROM_FILE = ["{} scan", "{} < scan", "{} <> scan", "{} /dev/stdin < scan", "echo | {} scan"]
FROM_PIPE = [
    "cat scan | {}",
    "cat scan | {} -",
    "cat scan | {} /dev/stdin",
    "{} <(cat scan)",
    "{} fifo",
    "{} < fifo",
    "{}",  # Standard input is a socket.
]

THE_SCAN = ["scan", "./scan", "link", "hard_link", "/dev/stdout >> scan", "/dev/fd/3 3<> scan"]
UNUSED = ["new", "empty", "/dev/stdout > new", "/dev/fd/3 3> new", "/dev/null", ">(cat > /dev/null)"]


def tool_for(option):
    return f"{TOOL} --height 1" if option == "--mask" else TOOL


@new_folder()
def check(source, option, place):
    for name, contents in [("scan", SCAN), ("earlier", b"x"), ("old_mask", OLD_MASK), ("empty", b"")]:
        Path(name).write_bytes(contents)
    os.symlink("scan", "link")
    os.link("scan", "hard_link")
    os.mkfifo("fifo")
    before = files()

    other = "--list" if option == "--out" else "--out"
    command = source.format(f"{tool_for(option)} {other} other {option} {place}")
    ours, theirs = socket.socketpair()
    ours.sendall(SCAN)
    ours.close()
    writer = subprocess.Popen(["cp", "scan", "fifo"])
    shell = ["bash", "--norc", "-c"]  # On a socket, bash would read the user's startup file.
    run = subprocess.run([*shell, command], stdin=theirs, capture_output=True, text=True)
    theirs.close()
    writer.kill()
    writer.wait()

    assert files()["scan"] == SCAN, run
    could_be_scan = place == "earlier" or (place == "old_mask" and option != "--mask")
    if place in THE_SCAN or (could_be_scan and source in FROM_PIPE):
        reason = f"{option} already exists" if source in FROM_PIPE else "is the scan itself"
        assert run.returncode == 2 and reason in run.stderr, run
        assert files() == before and run.stdout == "", run
    else:
        assert run.returncode == 0, run
        assert "/dev/null" in place or files()[place.split()[-1]] == RESULTS[option], run


# As in `scanner | tee scan | liftdust --out scan`, the scan only reaches the disk during the run.
@new_folder()
def check_late_scan(option, other, old_contents):
    if old_contents is not None:
        Path("scan").write_bytes(old_contents)
    command = f"{tool_for(option)} {option} scan {other} > /dev/null"
    process = subprocess.Popen(command, shell=True, stdin=subprocess.PIPE, stderr=subprocess.PIPE)
    while process.poll() is None and not files().keys() - {"scan"}:
        time.sleep(0.01)

    Path("scan").write_bytes(SCAN)
    _, message = process.communicate(SCAN)
    assert files() == {"scan": SCAN}, command
    assert process.returncode == 2 and f"{option} already exists" in message.decode(), command


places = THE_SCAN + ["earlier", "old_mask"] + UNUSED
for case in itertools.product(FROM_FILE + FROM_PIPE, RESULTS, places):
    check(*case)

for outputs in [("--out", ""), ("--list", ""), ("--out", "--list new"), ("--list", "--out new")]:
    for old_contents in [None, b""]:
        check_late_scan(*outputs, old_contents)

for case in itertools.product(["", "--out new --list other"], [None, b"", OLD_MASK]):
    check_late_scan("--mask", *case)
