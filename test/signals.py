#!/usr/bin/env python3
# Stops the built program by a signal, wherever it can be busy or waiting. It has to end soon, quietly
# and by that signal, and leave its folder as it was.
import itertools
import os
import select
import signal
import socket
import subprocess
import time
from pathlib import Path

from folders import files, new_folder

SIGNALS = [signal.SIGINT, signal.SIGTERM, signal.SIGHUP]
GLIMPSE = 9  # Only this many bytes of each file are compared, since some are huge.
ROW = b"aaaz" * 6
TOOL = 'exec "$PROGRAM" --bits 8 --margin 0 --max-width 1'

with open("huge", "wb") as huge:
    huge.truncate(4 * 5760 * 200_000)  # This takes no room.

# Its picture, its list and its mask are each far more than a pipe holds.
Path("blots").write_bytes((ROW + 2 * b"aaazaaaz###!###!###!aaaz") * 100_000)

# Standard input never ends. Nobody reads standard output, and nobody opens the named pipe.
BUSY_OR_WAITING = [
    "../huge -w 5760 --out out --list list",
    "-w 5760 --out out < ../huge",
    "../huge -w 5760 --split --out out --list list",
    "../huge -w 5760 --list list > /dev/null",
    "-w 6 --out out --list list",
    "fifo -w 6 --out out --list list",
    "../blots -w 6 --out out --list fifo",
    "../blots -w 6 --out fifo --list list",
    "../huge -w 5760 --height 200000 --out out --list list --mask mask",
    "-w 6 --height 9 --out out --list list --mask mask",
    "../blots -w 6 --height 300000 --out out --list list --mask fifo",
]
STALLED = [
    "../blots -w 6 --list list",
    "../huge -w 57600 --list list",
    "../blots -w 6 --out /dev/stdout --list list",
    "../blots -w 6 --out out --list /dev/stdout",
    "../blots -w 6 --out out 2>&1",
    "../blots -w 6 --out out --list /dev/stderr 2>&1",
    "../blots -w 6 --height 300000 --out out --list list --mask -",
]
STALLED_PIPE = [
    "../huge -w 57600 --out /dev/fd/3 --list list 3>&1 > /dev/null",
    "../blots -w 6 --out out --list /dev/fd/3 3>&1 > /dev/null",
    "../blots -w 6 --height 300000 --out out --list list --mask /dev/fd/3 3>&1 > /dev/null",
]


def sockets():
    return [end.detach() for end in socket.socketpair()]


def start(arguments, stdout, ignored=None):
    def set_signals():
        for each in SIGNALS:
            signal.signal(each, signal.SIG_IGN if each == ignored else signal.SIG_DFL)

    names = os.listdir()
    pipes = {"stdin": subprocess.PIPE, "stdout": stdout, "stderr": subprocess.PIPE}
    process = subprocess.Popen(f"{TOOL} {arguments}", shell=True, preexec_fn=set_signals, **pipes)
    if "<" not in arguments:
        os.write(process.stdin.fileno(), ROW)

    # Wait for an unfinished file. There's none while the picture's pipe is being opened.
    while "--out fifo" not in arguments and os.listdir() == names and process.poll() is None:
        time.sleep(0.005)
    return process


@new_folder()
def check(arguments, stop, has_old_files, open_stdout=os.pipe, closes_input=False):
    os.mkfifo("fifo")
    for name in ["out", "list", "mask"] if has_old_files else []:
        Path(name).write_bytes(b"old" if "../" in arguments else b"")
    before = files(GLIMPSE)

    reader, writer = open_stdout()
    process = start(arguments, writer)
    try:
        if arguments not in BUSY_OR_WAITING:
            while select.select([], [writer], [], 0)[1] and process.poll() is None:
                time.sleep(0.005)
        time.sleep(0.1)
        process.send_signal(stop)
        if closes_input:
            process.stdin.close()
        process.wait(1.5)
    finally:
        process.kill()

    outcome = (process.returncode, process.stderr.read(), files(GLIMPSE))
    assert outcome == (-stop, b"", before), (arguments, stop, open_stdout, outcome)
    os.close(reader)
    os.close(writer)


for case in itertools.product(BUSY_OR_WAITING, SIGNALS, [False, True]):
    check(*case)

stalls = [*itertools.product(STALLED, [os.pipe, sockets]), *itertools.product(STALLED_PIPE, [os.pipe])]
for (arguments, open_stdout), stop in zip(stalls, itertools.cycle(SIGNALS)):
    check(arguments, stop, True, open_stdout)

# Ctrl-C stops the pipe's writer too. The rows that came before mustn't pass for the whole scan.
for stop in 5 * SIGNALS:
    check("-w 6 --out out --list list", stop, False, closes_input=True)

# Under nohup, HUP is still ignored.
process = start("-w 6 --out out", subprocess.DEVNULL, ignored=signal.SIGHUP)
process.send_signal(signal.SIGHUP)
process.communicate(ROW)
assert process.returncode == 0 and Path("out").read_bytes() == 2 * ROW

# A reader that goes away, as with `| head`, leaves no unfinished file either.
for outputs in ["--list list", "--height 300000 --out out --list list --mask -"]:
    before = files(GLIMPSE)
    reader, writer = os.pipe()
    process = start(f"blots -w 6 {outputs}", writer)
    os.close(reader)
    assert (process.wait(), process.stderr.read(), files(GLIMPSE)) == (-signal.SIGPIPE, b"", before)
