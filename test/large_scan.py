#!/usr/bin/env python3
# Pipes a scan of a whole 35 mm frame at 4000 dpi, and then one of a strip of four, through the built
# program. Checks every byte that comes out, the list of damage, and that memory doesn't grow.
import struct

from large import DIRT, FILM, check_memory_is_flat, pipe_through

WIDTH = 5600
FRAME_ROWS = 3800
PERIOD = 200  # The pattern of dirt repeats after this many rows.

STAIN = struct.pack("<4H", 26400, 17600, 8800, 44000)


def row_with(spans):
    row = bytearray(FILM * WIDTH)
    row[8 * 4482 : 8 * 4502] = STAIN * 20  # It runs the whole height.
    for start, end in spans:
        row[8 * start : 8 * end] = DIRT * (end - start)
    return bytes(row)


def blots(y):
    if 160 <= y < 163:
        return [(4490, 4493)]  # This one is only wide because of the stain.
    return [(3000, 3060)] if 100 <= y < 140 else []


def specks_and_scratch(y):
    specks = [(x, x + 8) for x in range(50, 2900, 100)] if 20 <= y % 50 < 28 else []
    return specks + [(4000, 4003)]


SCANNED = [row_with(blots(y) + specks_and_scratch(y)) for y in range(PERIOD)]
RESTORED = [row_with(blots(y)) for y in range(PERIOD)]


def check(height):
    run = pipe_through(WIDTH, height, [], lambda y: SCANNED[y % PERIOD], lambda y: RESTORED[y % PERIOD])
    assert run.listed == [
        line
        for y in range(0, height, PERIOD)
        for line in [
            f"retouch x=2998 y={y + 98} width=64 height=44 pixels=2816",
            f"retouch x=4488 y={y + 158} width=7 height=7 pixels=49",
        ]
    ]
    return run


check_memory_is_flat(check, FRAME_ROWS)
