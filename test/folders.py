# Helpers for scripts that run the built program many times, and look at the files that it leaves.
import contextlib
import os
import tempfile
from pathlib import Path


@contextlib.contextmanager
def new_folder():
    """Works in an empty folder inside the current one. As a decorator, it makes one for each call."""
    os.chdir(tempfile.mkdtemp(dir="."))
    try:
        yield
    finally:
        os.chdir("..")


def files(max_bytes=None):
    """Returns the contents of the current folder's files by name, or just the start of each."""
    contents = {}
    for path in Path().iterdir():
        if path.is_file():
            with path.open("rb") as file:
                contents[path.name] = file.read(max_bytes)
    return contents
