#!/usr/bin/env python3
"""Tries `changes` on a real disk, with what a simulated one can't show."""
import os
import subprocess

from helpers import make_file, outputs, run, state

CLEAN = "0 added, 0 changed, 0 removed, 0 blocks damaged\n"

make_file("docs/a/b", 3)
make_file("outside/secret", 7)
os.symlink("../outside", "docs/link")
os.symlink("docs/new", "inward")
os.mkfifo("docs/pipe")
os.mkfifo("pipe")
run("rebuild", "docs", "-i", "index")
make_file(b"docs/caf\xe9/\x1b[0m", 1)

for path in state("."):
    os.utime(path, (1_700_000_000, 1_700_000_000), follow_symlinks=False)
before = state(".")

assert run("changes", "docs", "a", "link", "pipe", "-i", "index") == CLEAN
assert run("changes", "docs", b"caf\xe9/\x1b[0m", "-i", "index", code=1) == (
    "added ./caf\ufffd/\ufffd[0m bytes=1\n1 added, 0 changed, 0 removed, 0 blocks damaged\n"
)
assert outputs("changes", "docs", "--list", "-i", "index", code=1) == (b"./caf\xe9/\n", b"")
assert run("changes", "docs", "-i", "missing", code=1) == "no usable index\n"

for path in ["link/secret", "pipe/a", "a/b/c", "A", "n" * 256]:
    message = f"refresher: ./{path} is in neither the folder nor the index\n"
    assert outputs("changes", "docs", ".", path, "-i", "index", code=2) == (b"", message.encode())

for index in ["inward", "docs/a/b", "outside/secret", "outside", "pipe", "/dev/zero"]:
    assert outputs("changes", "docs", "-i", index, code=2)[0] == b"", index

# A report that's lost mustn't pass for either answer.
with open("/dev/full", "wb") as full:
    lost = subprocess.run([os.environ["PROGRAM"], "changes", "docs", "-i", "index"], stdout=full, stderr=full)
assert lost.returncode == 2, lost

# None of those wrote anything, even a lock beside the index.
assert state(".") == before
