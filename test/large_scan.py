#!/usr/bin/env python3
# Pipes a scan of a whole 35 mm frame at 4000 dpi, and then one of a strip of four, through the built
# program. Checks every byte that comes out, the list of damage, and that memory doesn't grow.
import os
import struct
import subprocess
import threading

WIDTH = 5600
FRAME_ROWS = 3800
PERIOD = 200  # The pattern of dirt repeats after this many rows.

FILM = struct.pack("<4H", 30000, 20000, 10000, 50000)
DIRT = struct.pack("<4H", 9000, 6000, 3000, 15000)
STAIN = struct.pack("<4H", 26400, 17600, 8800, 44000)


def row_with(spans):
    row = bytearray(FILM * WIDTH)
    row[8 * 4482 : 8 * 4502] = STAIN * 20  # It runs the whole height.
    for start, end in spans:
        row[8 * start : 8 * end] = DIRT * (end - start)
    return bytes(row)


def blots(y):
    if 160 <= y < 163:
        return [(4490, 4493)]  # This one is only wide because of the stain.
    return [(3000, 3060)] if 100 <= y < 140 else []


def specks_and_scratch(y):
    specks = [(x, x + 8) for x in range(50, 2900, 100)] if 20 <= y % 50 < 28 else []
    return specks + [(4000, 4003)]


SCANNED = [row_with(blots(y) + specks_and_scratch(y)) for y in range(PERIOD)]
RESTORED = [row_with(blots(y)) for y in range(PERIOD)]


def peak_memory(height):
    command = [os.environ["PROGRAM"], "--width", str(WIDTH), "--list", f"list{height}"]
    process = subprocess.Popen(command, stdin=subprocess.PIPE, stdout=subprocess.PIPE)

    def feed():
        for y in range(height):
            process.stdin.write(SCANNED[y % PERIOD])
        process.stdin.close()

    threading.Thread(target=feed, daemon=True).start()
    for y in range(height):
        assert process.stdout.read(8 * WIDTH) == RESTORED[y % PERIOD], f"row {y} is wrong"
    assert process.stdout.read() == b""

    _, status, usage = os.wait4(process.pid, 0)
    assert status == 0
    with open(f"list{height}") as listed:
        assert listed.read().splitlines() == [
            line
            for y in range(0, height, PERIOD)
            for line in [
                f"retouch x=2998 y={y + 98} width=64 height=44 pixels=2816",
                f"retouch x=4488 y={y + 158} width=7 height=7 pixels=49",
            ]
        ]
    return usage.ru_maxrss


frame = peak_memory(FRAME_ROWS)
strip = peak_memory(4 * FRAME_ROWS)
assert strip < 1.25 * frame, f"peak memory grew from {frame} to {strip}"
