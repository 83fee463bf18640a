#!/usr/bin/env python3
# Pipes a 22-megapixel frame in its holder, and then a strip of four, through the built program with
# --split. Checks every byte that comes out, the list, any mask, and that memory doesn't grow.
import functools
import struct

from large import DIRT, FILM, check_memory_is_flat, pipe_through

WIDTH = 5760
FRAME_ROWS = 3840
EDGE = 100  # The holder is this wide on all four sides.
STUB = 2 + 8  # Its margin and its fringe.
PERIOD = 480  # The pattern of dirt repeats after this many rows.

HOLDER = struct.pack("<4H", 300, 300, 300, 1023)


@functools.cache
def row_with(*spans):
    row = bytearray(HOLDER * EDGE + FILM * (WIDTH - 2 * EDGE) + HOLDER * EDGE)
    for start, end in spans:
        row[8 * start : 8 * end] = DIRT * (end - start)
    return bytes(row)


# One scratch runs down the whole film, and others across it. A wide spot's tip fits one pixel into each.
def row(y, height, is_restored):
    from_holder = min(y, height - 1 - y) - EDGE
    if from_holder < 0:
        return HOLDER * WIDTH
    left, right = EDGE, WIDTH - EDGE
    spans = [(3000, 3060), (right - 60, right)] if 200 <= y % PERIOD < 240 else []
    if not is_restored or from_holder <= STUB:
        spans.append((1000, 1001))
    if y % PERIOD == 300:
        spans += [(left, left + STUB + 1), (right - STUB - 1, right)] if is_restored else [(left, right)]
    return row_with(*spans)


@functools.cache
def are_changes_gray(scanned, restored, shades):
    pixels = zip(struct.iter_unpack("8s", scanned), struct.iter_unpack("8s", restored), shades, strict=True)
    return all(shade == 1 or (shade in (0, 2) and before == after) for before, after, shade in pixels)


def check_mask(height, totals, lines):
    gray = white = 0
    with open("mask", "rb") as mask:
        assert [mask.readline() for _ in range(3)] == [b"P5\n", b"%d %d\n" % (WIDTH, height), b"2\n"]
        for y in range(height):
            shades = mask.read(WIDTH)
            assert are_changes_gray(row(y, height, False), row(y, height, True), shades), f"row {y}"
            gray += shades.count(1)
            white += shades.count(2)
        assert mask.read() == b""
    assert f" {gray:,} pixels filled" in totals
    assert white == sum(int(line.split("=")[-1]) for line in lines)


def check(height, has_mask):
    options = ["--split", "--height", str(height), "--mask", "mask"] if has_mask else ["--split"]
    run = pipe_through(WIDTH, height, options, lambda y: row(y, height, False), lambda y: row(y, height, True))
    assert run.seconds < 20 * height / FRAME_ROWS, f"it took {run.seconds} s"

    # The holder takes in two stubs of each scratch, and 16 columns of each blot that touches it.
    stubs = 2 * 9 * 5
    border = WIDTH * height - (WIDTH - 2 * EDGE - 4) * (height - 2 * EDGE - 4)
    holder_pixels = border + stubs + height // PERIOD * (stubs + 16 * 44)
    assert run.listed == [
        line
        for y in range(0, height, PERIOD)
        for line in [
            f"retouch x=2998 y={y + 198} width=64 height=44 pixels=2816",
            f"retouch x=5598 y={y + 198} width=44 height=44 pixels=1936",
        ]
    ] + [f"holder x=0 y=0 width={WIDTH} height={height} pixels={holder_pixels}"]

    if has_mask:
        check_mask(height, run.messages, run.listed)
    return run


for has_mask in [False, True]:
    check_memory_is_flat(lambda height: check(height, has_mask), FRAME_ROWS)
