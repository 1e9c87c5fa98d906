#!/usr/bin/env python3
"""Tries paths that only a real disk finds hard."""
import os

from helpers import case, make_file, run

with case("a path may be longer than the system will take in one piece"):
    make_file("docs/a", 3)
    run("rebuild", "docs", "-i", "index")
    deep = "/".join(["d" * 200] * 30)
    folder = os.open("docs", os.O_RDONLY)
    for name in deep.split("/"):
        os.mkdir(name, dir_fd=folder)
        folder = os.open(name, os.O_RDONLY, dir_fd=folder)
    run("refresh", "docs", "-", "-i", "index", input=deep.encode())
    os.close(os.open("last", os.O_CREAT, dir_fd=folder))
    os.mkdir("inner", dir_fd=folder)
    assert "2 read" in run("refresh", "docs", "-", "-i", "index", input=f"{deep}/last\n{deep}/inner".encode())
    assert run("lookup", deep, "-i", "index").endswith("/ bytes=0 files=1 folders=1\n")

with case("the folder's own path needn't be UTF-8"):
    # The second is how Stet itself spells the first.
    for size, name in enumerate([b"caf\xe9", "caf\U0010fee9".encode(), b"\xff/./caf\xc3\xa9/", b"new\nline, *"]):
        make_file(os.path.normpath(name) + b"/menu", size)
        run("rebuild", name, "-i", "index")
        make_file(name + b"/bill", 10)
        run("refresh", name, "-", "-i", "index", input=b"bill")
        assert run("lookup", ".", "-i", "index") == f"./ bytes={size + 10} files=2 folders=0\n"
