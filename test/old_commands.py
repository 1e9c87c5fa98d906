#!/usr/bin/env python3
"""Tries `rebuild` and `lookup`, which run the old code, on a real folder."""
from helpers import make_mixed_folder, read, rebuilt, run

make_mixed_folder()

# The old builder lists the files and folders, and leaves out the links and the pipe.
run("rebuild", "docs", "-i", "index")
assert read("index")[36:62].hex() == "00012fad020201" "0102612fac020100" "030162ac0201" "010163010a"
assert rebuilt("linked-docs") == read("index")
assert "No such file" in run("rebuild", "missing", "-i", "index", code=2)
assert rebuilt("docs") == read("index")

assert run("lookup", ".", "-i", "index") == "./ bytes=301 files=2 folders=1\n"
assert run("lookup", "a", "-i", "index") == "./a/ bytes=300 files=1 folders=0\n"
assert run("lookup", "./a/b", "-i", "index") == "./a/b bytes=300 modified=-1\n"
assert run("lookup", "link", "-i", "index", code=1) == "refresher: ./link isn't in the index\n"
assert "relative to the folder" in run("lookup", "../a", "-i", "index", code=2)
assert "header is damaged" in run("lookup", "a", "-i", "docs/c", code=2)
