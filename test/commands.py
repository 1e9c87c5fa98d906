#!/usr/bin/env python3
"""Tries each command of the built program on a real folder."""
import os

from helpers import make_file, outputs, read, rebuilt, run, write

make_file("docs/a/b", 300, modified=-1)
make_file("docs/c", 1, modified=5)
make_file("outside/secret", 7)
os.symlink("../outside", "docs/link")
os.symlink("c", "docs/shortcut")
os.mkfifo("docs/pipe")

# The old builder lists the files and folders, and leaves out the links and the pipe.
run("rebuild", "docs", "-i", "index")
assert read("index")[36:62].hex() == "00012fad020201" "0102612fac020100" "030162ac0201" "010163010a"
os.symlink("docs", "linked-docs")
assert rebuilt("linked-docs") == read("index")
assert "No such file" in run("rebuild", "missing", "-i", "index", code=2)
assert rebuilt("docs") == read("index")

assert run("lookup", ".", "-i", "index") == "./ bytes=301 files=2 folders=1\n"
assert run("lookup", "a", "-i", "index") == "./a/ bytes=300 files=1 folders=0\n"
assert run("lookup", "./a/b", "-i", "index") == "./a/b bytes=300 modified=-1\n"
assert run("lookup", "link", "-i", "index", code=1) == "refresher: ./link isn't in the index\n"
assert "relative to the folder" in run("lookup", "../a", "-i", "index", code=2)
assert "header is damaged" in run("lookup", "a", "-i", "docs/c", code=2)

# A refresh is checked unless we say otherwise.
make_file("docs/a/new", 20)
os.remove("docs/c")
before = read("index")
assert run("refresh", "docs", "-", "-i", "index", input=b"a/new\n", code=1) == (
    "refresher: a full rebuild differs at ./c, so the change list seems to be incomplete. "
    "The index wasn't changed\n"
    "removed ./c bytes=1\n"
)
assert read("index") == before
assert run("refresh", "docs", "-", "-i", "index", input=b"a/new\nc\nlink/secret\n") == (
    "blocks: 0 reused (0 moved), 1 written, 0 found damaged\n"
    "entries: 1 read, 1 removed, 2 with totals redone\n"
    "checked against a full rebuild and the old lookups\n"
)
assert read("index") == rebuilt("docs")

make_file("docs/unlisted", 1)
assert "checked" not in run("refresh", "docs", "-", "-i", "index", "--no-check")
run("lookup", "unlisted", "-i", "index", code=1)
run("refresh", "linked-docs", "-", "-i", "index", input=b".")
assert read("index") == rebuilt("docs")

# A carriage return may be part of a name or of a line end, but -z and lookup take a path exactly.
for name, size in [("Icon\r", 3), ("plan", 1), ("memo", 2)]:
    make_file(f"docs/{name}", size)
assert run("refresh", "docs", "-", "-i", "index", input=b"Icon\r\nplan\nmemo\r") == (
    "blocks: 0 reused (0 moved), 1 written, 0 found damaged\n"
    "entries: 3 read, 0 removed, 1 with totals redone\n"
    "checked against a full rebuild and the old lookups\n"
)
assert "bytes=3" in run("lookup", "Icon\r", "-i", "index")
run("lookup", "memo\r", "-i", "index", code=1)
make_file("docs/late.txt", 4)
assert "./late.txt" in run("refresh", "docs", "-", "-i", "index", "-z", input=b"late.txt\r\0", code=1)
run("refresh", "docs", "-", "-i", "index", input=b"late.txt\r\n")
run("refresh", "docs", "-", "-i", "index", input=b"n" * 255 + b"\r\n")
assert "invalid" in run("refresh", "docs", "-", "-i", "index", "-z", input=b"n" * 255 + b"\r\0", code=2)

# A byte-order mark at the start may belong to the list or to a name. Anywhere else it's a name's.
MARK = "\ufeff"
CHECKED = "checked against a full rebuild and the old lookups\n"


def refresh_marked(list, *options, code=0):
    return run("refresh", "marked", "-", "-i", "marked.idx", *options, input=list.encode(), code=code)


def summary(read_count):
    return (
        "blocks: 0 reused (0 moved), 1 written, 0 found damaged\n"
        f"entries: {read_count} read, 0 removed, 1 with totals redone\n"
    )


make_file("marked/a", 3)
assert refresh_marked(MARK, "--no-check") == "no usable index, so the whole folder was read\n" + summary(2)
make_file("marked/b", 2)
make_file("marked/c", 3)
assert refresh_marked(f"{MARK}b\r\nc\r\n", "--no-check") == summary(2)
make_file("marked/d", 1)
make_file(f"marked/{MARK}d", 2)
assert refresh_marked(f"{MARK}d\n") == summary(2) + CHECKED
make_file("marked/e", 1)
make_file("marked/f", 2)
assert "added ./f bytes=2" in refresh_marked(f"e\n{MARK}f\n", code=1)
assert "change 1" in refresh_marked(f"{MARK}../e\nf\n", "--no-check", code=2)
assert "-z" in refresh_marked("e\nf\n", "--no-check", "-z", code=2)
make_file("marked/two\nlines", 1)
assert refresh_marked(f"{MARK}e\0two\nlines\0f", "-z") == summary(3) + CHECKED
make_file("marked/" + "n" * 255, 4)
assert refresh_marked(MARK + "n" * 255 + "\r\n") == summary(1) + CHECKED

# A failed check goes on to show all that the list missed, and nothing that it had.
for name, size in [("a.txt", 6), ("letters/ann.txt", 2), ("old/x", 6), ("old/sub/y", 8), ("plan", 1)]:
    make_file(f"earlier/{name}", size)
for name, size in [("a.txt", 9), ("letters/bo.txt", 8), ("plan.txt", 2), ("plan/2027/q1", 4)]:
    make_file(f"later/{name}", size)
run("rebuild", "earlier", "-i", "missed")
assert outputs("refresh", "later", "-", "-i", "missed", input=b"letters\nold\nplan.txt\n", code=1) == (
    b"",
    b"refresher: a full rebuild differs at ./a.txt, so the change list seems to be incomplete. "
    b"The index wasn't changed\n"
    b"changed ./a.txt bytes=9 was=6\n"
    b"removed ./plan bytes=1\n"
    b"added ./plan/ bytes=4 files=1 folders=1\n",
)

# A refresh says so if it can't keep the stride, but an empty index had none.
make_file("small/a.txt", 3)
run("rebuild", "small", "-i", "strided", "--stride", "8")
sound = read("strided")
notice = "the header was damaged, so the stride is now 64\n"
for last, second_line, stride in [
    (sound[:12] + b"?" + sound[13:], notice, "64"),
    (b"FOLDIDX1 and then some bytes that make no sense as a header", notice, "64"),
    (sound[:35], notice, "64"),
    (sound[:36], "", "8"),
    (b"", "", "64"),
]:
    write("strided", last)
    assert run("refresh", "small", "-", "-i", "strided") == (
        f"no usable index, so the whole folder was read\n{second_line}"
        "blocks: 0 reused (0 moved), 1 written, 0 found damaged\n"
        "entries: 2 read, 0 removed, 1 with totals redone\n"
        "checked against a full rebuild and the old lookups\n"
    ), last
    assert read("strided") == rebuilt("small", "--stride", stride), last

# This path is longer than the system will take in one piece.
deep = "/".join(["d" * 200] * 30)
folder = os.open("docs", os.O_RDONLY)
for name in deep.split("/"):
    os.mkdir(name, dir_fd=folder)
    folder = os.open(name, os.O_RDONLY, dir_fd=folder)
run("refresh", "docs", "-", "-i", "index", input=deep.encode())
os.close(os.open("last", os.O_CREAT, dir_fd=folder))
os.mkdir("inner", dir_fd=folder)
assert "2 read" in run("refresh", "docs", "-", "-i", "index", input=f"{deep}/last\n{deep}/inner".encode())
assert run("lookup", deep, "-i", "index").endswith("/ bytes=0 files=1 folders=1\n")

# The folder's own path needn't be UTF-8 either. The second is how Stet itself spells the first.
for size, name in enumerate([b"caf\xe9", "caf\U0010fee9".encode(), b"\xff/./caf\xc3\xa9/", b"new\nline, *"]):
    make_file(os.path.normpath(name) + b"/menu", size)
    run("rebuild", name, "-i", "odd")
    make_file(name + b"/bill", 10)
    run("refresh", name, "-", "-i", "odd", input=b"bill")
    assert run("lookup", ".", "-i", "odd") == f"./ bytes={size + 10} files=2 folders=0\n"
