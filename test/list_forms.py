#!/usr/bin/env python3
"""Gives a refresh lists with Windows line ends, a byte-order mark or zero bytes."""
from helpers import CHECKED, STARTED_OVER, case, make_file, run, summary

MARK = "\ufeff"


def refresh(changes, *options, code=0):
    return run("refresh", "docs", "-", "-i", "index", *options, input=changes.encode(), code=code)


with case("a carriage return may be part of a name or of a line end"):
    make_file("docs/a", 3)
    run("rebuild", "docs", "-i", "index")
    for name, size in [("Icon\r", 3), ("plan", 1), ("memo", 2)]:
        make_file(f"docs/{name}", size)
    assert refresh("Icon\r\nplan\nmemo\r") == summary(read=3) + CHECKED

    # But lookup and -z take a path exactly.
    assert "bytes=3" in run("lookup", "Icon\r", "-i", "index")
    run("lookup", "memo\r", "-i", "index", code=1)
    make_file("docs/late.txt", 4)
    assert "./late.txt" in refresh("late.txt\r\0", "-z", code=1)
    refresh("late.txt\r\n")
    refresh("n" * 255 + "\r\n")
    assert "invalid" in refresh("n" * 255 + "\r\0", "-z", code=2)

with case("a mark at the start may be the list's or a name's, and anywhere else it's a name's"):
    make_file("docs/a", 3)
    assert refresh(MARK, "--no-check") == STARTED_OVER + summary(read=2)
    make_file("docs/b", 2)
    make_file("docs/c", 3)
    assert refresh(f"{MARK}b\r\nc\r\n", "--no-check") == summary(read=2)
    make_file("docs/d", 1)
    make_file(f"docs/{MARK}d", 2)
    assert refresh(f"{MARK}d\n") == summary(read=2) + CHECKED
    make_file("docs/e", 1)
    make_file("docs/f", 2)
    assert "added ./f bytes=2" in refresh(f"e\n{MARK}f\n", code=1)
    assert "change 1" in refresh(f"{MARK}../e\nf\n", "--no-check", code=2)
    assert "-z" in refresh("e\nf\n", "--no-check", "-z", code=2)
    make_file("docs/two\nlines", 1)
    assert refresh(f"{MARK}e\0two\nlines\0f", "-z") == summary(read=3) + CHECKED
    make_file("docs/" + "n" * 255, 4)
    assert refresh(MARK + "n" * 255 + "\r\n") == summary(read=1) + CHECKED
