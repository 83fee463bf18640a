# Helpers for scripts that pipe a scan of a real size through the built program.
import collections
import os
import struct
import subprocess
import threading

FILM = struct.pack("<4H", 30000, 20000, 10000, 50000)
DIRT = struct.pack("<4H", 9000, 6000, 3000, 15000)

Run = collections.namedtuple("Run", ["listed", "messages", "peak_memory", "seconds"])


def pipe_through(width, height, options, scanned_row, restored_row):
    """Feeds the program scanned_row(y) for each row, and checks that restored_row(y) comes out."""
    command = [os.environ["PROGRAM"], "--width", str(width), "--list", "list", *options]
    process = subprocess.Popen(command, stdin=subprocess.PIPE, stdout=subprocess.PIPE, stderr=subprocess.PIPE)

    def feed():
        for y in range(height):
            process.stdin.write(scanned_row(y))
        process.stdin.close()

    threading.Thread(target=feed, daemon=True).start()
    for y in range(height):
        assert process.stdout.read(8 * width) == restored_row(y), f"row {y} is wrong"
    assert process.stdout.read() == b""

    messages = process.stderr.read().decode()
    _, status, usage = os.wait4(process.pid, 0)
    assert status == 0, messages
    with open("list") as file:
        listed = file.read().splitlines()
    os.remove("list")  # The next piped scan's list wouldn't be allowed to replace it.
    return Run(listed, messages, usage.ru_maxrss, usage.ru_utime)


def check_memory_is_flat(run_at_height, frame_rows):
    """Runs one frame and then a strip of four, which may take little more memory."""
    frame = run_at_height(frame_rows).peak_memory
    strip = run_at_height(4 * frame_rows).peak_memory
    assert strip < 1.25 * frame, f"peak memory grew from {frame} to {strip}"
