#!/usr/bin/env python3
"""Tries the check of a refresh against the old code."""
import os

from helpers import CHECKED, case, make_file, make_mixed_folder, outputs, read, rebuilt, run, summary

with case("a refresh is checked unless we say otherwise"):
    make_mixed_folder()
    run("rebuild", "docs", "-i", "index")
    make_file("docs/a/new", 20)
    os.remove("docs/c")
    before = read("index")
    assert run("refresh", "docs", "-", "-i", "index", input=b"a/new\n", code=1) == (
        "refresher: a full rebuild differs at ./c, so the change list seems to be incomplete. "
        "The index wasn't changed\n"
        "removed ./c bytes=1\n"
    )
    assert read("index") == before
    assert run("refresh", "docs", "-", "-i", "index", input=b"a/new\nc\nlink/secret\n") == (
        summary(read=1, removed=1, redone=2) + CHECKED
    )
    assert read("index") == rebuilt("docs")

with case("without the check, an unlisted file is missed until the top is listed"):
    make_mixed_folder()
    run("rebuild", "docs", "-i", "index")
    make_file("docs/unlisted", 1)
    assert "checked" not in run("refresh", "docs", "-", "-i", "index", "--no-check")
    run("lookup", "unlisted", "-i", "index", code=1)
    run("refresh", "linked-docs", "-", "-i", "index", input=b".")
    assert read("index") == rebuilt("docs")

with case("a failed check shows all that the list missed, and nothing that it had"):
    for name, size in [("a.txt", 6), ("letters/ann.txt", 2), ("old/x", 6), ("old/sub/y", 8), ("plan", 1)]:
        make_file(f"earlier/{name}", size)
    for name, size in [("a.txt", 9), ("letters/bo.txt", 8), ("plan.txt", 2), ("plan/2027/q1", 4)]:
        make_file(f"later/{name}", size)
    run("rebuild", "earlier", "-i", "index")
    assert outputs("refresh", "later", "-", "-i", "index", input=b"letters\nold\nplan.txt\n", code=1) == (
        b"",
        b"refresher: a full rebuild differs at ./a.txt, so the change list seems to be incomplete. "
        b"The index wasn't changed\n"
        b"changed ./a.txt bytes=9 was=6\n"
        b"removed ./plan bytes=1\n"
        b"added ./plan/ bytes=4 files=1 folders=1\n",
    )
