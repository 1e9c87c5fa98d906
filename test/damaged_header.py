#!/usr/bin/env python3
"""Checks that a refresh says so if it can't keep the stride. An empty index had none."""
from helpers import CHECKED, STARTED_OVER, make_file, read, rebuilt, run, summary, write

NOTICE = "the header was damaged, so the stride is now 64\n"

make_file("docs/a.txt", 3)
sound = rebuilt("docs", "--stride", "8")
for last, second_line, stride in [
    (sound[:12] + b"?" + sound[13:], NOTICE, "64"),
    (b"FOLDIDX1 and then some bytes that make no sense as a header", NOTICE, "64"),
    (sound[:35], NOTICE, "64"),
    (sound[:36], "", "8"),
    (b"", "", "64"),
]:
    write("index", last)
    assert run("refresh", "docs", "-", "-i", "index") == STARTED_OVER + second_line + summary(read=2) + CHECKED, last
    assert read("index") == rebuilt("docs", "--stride", stride), last
