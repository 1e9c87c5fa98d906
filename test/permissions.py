#!/usr/bin/env python3
"""Checks who may read an index, on a real disk."""
import itertools
import os
import stat

from helpers import make_file, read, rebuilt, run, saving_commands


def mode_of(path):
    return stat.S_IMODE(os.stat(path).st_mode)


os.umask(0o022)
make_file("docs/secret", 1)
os.chmod("docs", 0o700)
run("rebuild", "docs", "-i", "index")
assert mode_of("index") == 0o600, oct(mode_of("index"))

os.symlink("index", "link")
commands = saving_commands("docs")
for case in itertools.product(commands, ["index", "link"], [0, 0o002, 0o022, 0o070, 0o077]):
    command, index, umask = case
    os.umask(umask)
    os.remove("index")
    run(*command, "-i", index)
    assert mode_of("index") == 0o600, case

    # A file that's there keeps its mode, whether it's sound, cut short or empty.
    for mode, size in [(0o644, os.path.getsize("index")), (0o640, 20), (0o666, 0), (0o600, 0)]:
        os.truncate("index", size)
        os.chmod("index", mode)
        make_file("docs/secret", mode)  # An index that's the same wouldn't be replaced.
        run(*command, "-i", index, input=b"secret")
        assert mode_of("index") == mode and read("index") == rebuilt("docs"), (case, mode)

# A new copy is private too, even of an index that isn't, and one that's there keeps its mode.
os.umask(0)
for command in commands:
    os.remove("index")
    run(*command, "-i", "index", "--keep", "copy")
    assert mode_of("index") == 0o600, command
    os.chmod("index", 0o644)
    for mode in [0o600, 0o640]:
        make_file("docs/secret", mode + 1)
        run(*command, "-i", "index", "--keep", "copy", input=b"secret")
        assert (mode_of("index"), mode_of("copy")) == (0o644, mode), (command, mode)
        os.chmod("copy", 0o640)
    os.remove("copy")
