#!/usr/bin/env python3
# Stops the built program by a signal. It has to end soon, quietly and by that signal, and leave its
# folder as it was.
import os
import signal
import subprocess
import time

with open("scan", "wb") as scan:
    scan.truncate(8 * 5760 * 100_000)  # This takes no room.

command = [os.environ["PROGRAM"], "scan", "--width", "5760", "--out", "out", "--list", "list"]
process = subprocess.Popen(command, preexec_fn=lambda: signal.signal(signal.SIGINT, signal.SIG_DFL))
time.sleep(0.7)
process.send_signal(signal.SIGINT)
assert process.wait() == -signal.SIGINT
assert os.listdir() == ["scan"], os.listdir()
