#!/usr/bin/env python3
"""Refreshes the index of a large folder, and prints the times. Its argument is the number of files."""
import os
import re
import sys
import time

from helpers import make_file, read, rebuilt, run

FILES = int(sys.argv[1]) if len(sys.argv) > 1 else 50_000


def timed(title, *arguments, input=b"", code=0):
    start = time.monotonic()
    printed = run(*arguments, "-i", "index", input=input, code=code)
    print(f"{time.monotonic() - start:6.3f} s  {title}")
    return printed


def refresh(title, folder, changed, *options):
    """Returns the numbers of blocks that were reused and written, and of entries that were read."""
    printed = timed(title, "refresh", folder, "-", *options, input="\n".join(changed).encode())
    assert read("index") == rebuilt(folder), title
    return [int(re.search(rf"(\d+) {word}", printed)[1]) for word in ["reused", "written", "read"]]


def try_folder(folder, names):
    for number, name in enumerate(names):
        make_file(f"{folder}/{name}", number % 5000)
    timed(f"{folder}: the old builder", "rebuild", folder)

    # New files near the start, which would shift every later block if blocks were counted out.
    added = [f"{name}.new" for name in names[:1000:100]]
    for name in added:
        make_file(f"{folder}/{name}", 1)
    assert timed("all changes", "changes", folder, "--list", code=1).split() == sorted(f"./{name}" for name in added)
    assert "\n1 added" in timed("one corner", "changes", folder, added[0], code=1)
    assert timed("a failed check", "refresh", folder, "-", code=1).count("\nadded ./") == 10
    reused, written, read_count = refresh("10 new files", folder, added, "--no-check")
    assert read_count == 10 and written <= 30 and reused > len(names) / 100, (reused, written, read_count)
    refresh("the same, checked", folder, added)
    refresh("the same, keeping a copy", folder, added, "--no-check", "--keep", "copy")
    assert read("copy") == read("index")

    with open("index", "r+b") as file:
        file.seek(os.path.getsize("index") // 2)
        file.write(b"?")
    _, written, read_count = refresh("a damaged block", folder, [], "--no-check")
    assert written == 1 and 1 <= read_count <= 256, (written, read_count)

    _, written, _ = refresh("every file listed", folder, names, "--no-check")
    assert written == 0
    os.remove("index")
    refresh("no index", folder, [], "--no-check")


try_folder("nested", [f"team-{n // 10_000}/case-{n // 100}/report-{n}.pdf" for n in range(FILES)])
try_folder("flat", [f"scan-{n:07}.png" for n in range(FILES)])

# Every file differs: these are compared with the flat folder's index.
os.mkdir("empty")
assert timed("all removed", "changes", "empty", code=1).count("\n") == FILES + 11
assert timed("all removed, as a list", "changes", "empty", "--list", code=1).count("\n") == FILES + 10
assert timed("all missed", "refresh", "empty", "-", code=1).count("\n") == FILES + 11
