#!/usr/bin/env python3
"""Checks that the largest blocks don't make any kind of refresh slow."""
import os
import shutil
import time

from helpers import make_file, read, rebuilt, run

FILES = 15_000


def seconds_to_refresh(stride, changed):
    index = f"index-{stride}"
    start = time.monotonic()
    run("refresh", "docs", "-", "-i", index, input="\n".join(changed).encode())
    seconds = time.monotonic() - start
    assert read(index) == rebuilt("docs", "--stride", stride)
    return seconds


def is_quick(title, changed):
    """Compares two times, since either alone depends on the machine."""
    usual, largest = [seconds_to_refresh(stride, changed) for stride in STRIDES]
    print(f"{usual:6.3f} s  {largest:6.3f} s  {title}")
    return largest < 5 * usual + 1


STRIDES = ["64", "65535"]
cases = [f"case-{n:05}/report" for n in range(FILES)]
for name in cases + [f"old/{n:05}" for n in range(FILES)] + ["zebra"]:
    make_file(f"docs/{name}", 1)
for stride in STRIDES:
    run("rebuild", "docs", "-i", f"index-{stride}", "--stride", stride)

quick = [is_quick("a file in each of many folders", cases)]

added = [f"{name}.new/draft" for name in cases]
for name in added:
    make_file(f"docs/{name}", 1)
quick.append(is_quick("many new folders", added))

os.rename("docs/old", "docs/older")
quick.append(is_quick("a large folder moved", ["old", "older"]))

for stride in STRIDES:
    with open(f"index-{stride}", "r+b") as file:
        file.seek(os.path.getsize(file.name) // 2)
        file.write(b"?")
quick.append(is_quick("a damaged block", cases))

shutil.rmtree("docs/older")
quick.append(is_quick("a large folder removed", ["older"]))

for name in cases:
    shutil.rmtree(f"docs/{os.path.dirname(name)}")
quick.append(is_quick("many folders removed", cases))
assert all(quick)
