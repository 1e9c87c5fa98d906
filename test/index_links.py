#!/usr/bin/env python3
"""Gives --index a link, or a path through one, and checks that nothing in the folder changes."""
import os

from helpers import make_file, read, rebuilt, run, saving_commands, state

make_file("docs/a/empty", 0)  # An empty file would pass for an index.
make_file("docs/b", 3)
os.mkdir("out")
for link, target in {
    "to-file": "docs/a/empty",
    "to-new": "docs/a/new",
    "to-new-absolute": os.path.abspath("docs/new"),
    "to-link": "to-new",
    "out/back": "../docs/new",
    "to-top": "docs",
    "to-a": "docs/a",
    "to-new-through-link": "to-a/new",
    "to-outside": "out/first",
    "docs/to-outside": "../out/second",
    "docs/to-out": "../out",
}.items():
    os.symlink(target, link)
os.link("docs/a/empty", "hard")

for path in state("docs"):
    os.utime(path, (5, 5), follow_symlinks=False)
before = state("docs")
commands = saving_commands("docs") + saving_commands("to-top")

for index in [
    "to-file", "to-new", "to-new-absolute", "to-link", "out/back", "to-new-through-link",
    "to-top", "to-top/new", "to-a/empty", "to-a/../new", "docs/to-out/back",
]:
    for command in commands:
        assert "can't be inside the folder" in run(*command, "-i", index, code=2), (index, command)
        assert state("docs") == before, (index, command)

# The index goes where the link leads, whether or not there's one there yet.
for index, target in [
    ("to-outside", "out/first"), ("docs/to-outside", "out/second"), ("docs/to-out/third", "out/third"),
]:
    for command in commands:
        for _ in range(2):
            run(*command, "-i", index)
            assert read(target) == rebuilt("docs") and state("docs") == before, (index, command)
        os.remove(target)
assert os.path.islink("to-outside")

# A hard link's name gets a new file, so the folder's own stays as it was.
run("rebuild", "docs", "-i", "hard")
assert read("hard") == rebuilt("docs") and state("docs") == before

os.symlink("loop", "loop")
run("rebuild", "docs", "-i", "loop", code=2)
