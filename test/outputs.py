#!/usr/bin/env python3
# Sends the picture, the list, the mask and the messages to every mix of places, through the built
# program. A run has to succeed with each of them whole, unless something shares the picture's place
# or the mask's. Then it has to be refused.
import itertools
import os
import socket
import subprocess
import time

from folders import new_folder

CLEAN = b"aaaz" * 6
BLOTTED = b"aaazaaaz###!###!###!aaaz"
SCAN = CLEAN + 2 * BLOTTED + 2 * CLEAN  # The blot is too wide, so this is the picture too.
LINE = b"retouch x=2 y=1 width=3 height=2 pixels=6\n"
MASK = b"P5\n6 5\n2\n" + bytes(6) + 2 * bytes([0, 0, 2, 2, 2, 0]) + bytes(12)
OPTIONS = ["--width", "6", "--bits", "8", "--margin", "0", "--max-width", "1"]


def open_stream(kind, name):
    """Returns the end to read and the end to write."""
    if kind == "pipe":
        return os.pipe()
    if kind == "socket":
        return [end.detach() for end in socket.socketpair()]
    return os.open(name, os.O_RDONLY | os.O_CREAT), os.open(name, os.O_WRONLY)


def mask_options(mask):
    return ["--height", "5", "--mask", mask] if mask else []


@new_folder()
def check(kind, is_joined, out, listing, mask):
    streams = {"1": open_stream(kind, "1")}
    if not is_joined:
        streams["2"] = open_stream(kind, "2")
    stderr = "1" if is_joined else "2"
    places = {"-": "1", "/dev/stdout": "1", "/dev/stderr": stderr, "a": "a", "b": "b", "c": "c"}
    picture_place, list_place = places[out or "/dev/stdout"], places[listing or "/dev/stderr"]
    mask_place = places.get(mask)

    command = [os.environ["PROGRAM"], *OPTIONS, *mask_options(mask)]
    command += ["--out", out] if out else []
    command += ["--list", listing] if listing else []
    run = subprocess.run(command, input=SCAN, stdout=streams["1"][1], stderr=streams[stderr][1])

    contents = {name: open(name, "rb").read() for name in "abc" if os.path.exists(name)}
    for name, (reader, writer) in streams.items():
        os.close(writer)
        with open(reader, "rb") as stream:
            contents[name] = stream.read()

    case = f"{kind}, joined={is_joined}, out={out}, list={listing}, mask={mask}: {run.returncode}, {contents}"
    if picture_place in (list_place, stderr) or mask_place in (picture_place, list_place, stderr):
        assert run.returncode == 2 and not any(SCAN in text for text in contents.values()), case
        assert not any(MASK in text for text in contents.values()), case
    else:
        assert run.returncode == 0, case
        assert contents[picture_place] == SCAN and LINE in contents[list_place], case
        assert not mask or contents[mask_place] == MASK, case


names = [None, "/dev/stdout", "/dev/stderr", "a", "b"]
masks = [*names, "-", "c"]
for case in itertools.product(["file", "pipe", "socket"], [False, True], names, names, masks):
    check(*case)


# The same goes for names of a file that doesn't exist yet.
@new_folder()
def check_spellings(out, listing, mask):
    links = {"link": "a", "chain": "link", "other": "./a", "here": ".", "to_b": "b"}
    for name, target in links.items():
        os.symlink(target, name)

    command = [os.environ["PROGRAM"], *OPTIONS, "--out", out, "--list", listing, *mask_options(mask)]
    run = subprocess.run(command, input=SCAN, capture_output=True)
    paths = [os.path.realpath(name) for name in (out, listing, mask) if name]
    if len(set(paths)) < len(paths):
        assert run.returncode == 2, (out, listing, mask, run)
    else:
        assert run.returncode == 0, (out, listing, mask, run)
        assert (open(out, "rb").read(), open(listing, "rb").read()) == (SCAN, LINE), (out, listing)
        assert not mask or open(mask, "rb").read() == MASK, (out, listing, mask)


spellings = ["a", "b", "link", "chain", "other", "here/link", "to_b"]
for case in itertools.product(spellings, spellings, [None, "c", *spellings]):
    check_spellings(*case)

# Each may be a pipe that the shell names, as in `--list >(sort)`.
pipes = [("--list", "--out", LINE), ("--out", "--list", SCAN), ("--mask", "--out", MASK)]
for piped, saved, expected in pipes:
    reader, writer = os.pipe()
    command = [os.environ["PROGRAM"], *OPTIONS, piped, f"/dev/fd/{writer}", saved, f"saved{piped}"]
    command += ["--height", "5"] if piped == "--mask" else []
    subprocess.run(command, input=SCAN, pass_fds=[writer], check=True)
    os.close(writer)
    assert open(reader, "rb").read() == expected

# A named pipe's reader may come late.
os.mkfifo("fifo")
for piped, saved, expected in pipes:
    command = [os.environ["PROGRAM"], *OPTIONS, "--height", "5", piped, "fifo", saved, f"late{piped}"]
    process = subprocess.Popen(command, stdin=subprocess.PIPE)
    process.stdin.write(SCAN)
    process.stdin.close()
    time.sleep(0.2)
    assert process.poll() is None
    assert open("fifo", "rb").read() == expected and process.wait() == 0

# One socket can carry the scan in and the picture out.
ours, theirs = socket.socketpair()
ours.sendall(SCAN)
ours.shutdown(socket.SHUT_WR)
subprocess.run([os.environ["PROGRAM"], *OPTIONS], stdin=theirs, stdout=theirs, check=True)
theirs.close()
assert ours.makefile("rb").read() == SCAN
