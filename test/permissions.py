#!/usr/bin/env python3
"""Checks who may read an index, on a real disk."""
import os
import stat

from helpers import make_file, run


def mode_of(path):
    return stat.S_IMODE(os.stat(path).st_mode)


os.umask(0o022)
make_file("docs/secret", 1)
os.chmod("docs", 0o700)
run("rebuild", "docs", "-i", "index")
assert mode_of("index") == 0o600, oct(mode_of("index"))
