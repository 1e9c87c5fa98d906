#!/usr/bin/env python3
"""Tries --keep on a real disk, where the old builder and the check can run."""
import os

from helpers import CHECKED, file_states, make_file, outputs, read, rebuilt, run, saving_commands, state, summary, write

KEPT = "kept a copy of the last index\n"
REBUILD = ["rebuild", "docs", "--index", "docs.idx"]
REFRESH = ["refresh", "docs", "-", "--index", "docs.idx"]
COMMANDS = [command + ["--index", "docs.idx"] for command in saving_commands("docs")]
COMMANDS.append(REFRESH + ["--no-check", "-z"])


def fails(command, keep, naming=None, input=b"", code=2):
    before = file_states()
    printed, message = outputs(*command, "--keep", keep, input=input, code=code)
    assert printed == b"" and (naming or keep) in message.decode(), (command, keep, message)
    assert file_states() == before, (command, keep)


make_file("docs/letters/ann.txt", 6)
assert run(*REBUILD, "--keep", "last.idx") == "the old builder wrote 79 bytes\n"
assert not os.path.exists("last.idx")

make_file("docs/letters/bo.txt", 8)
assert run(*REFRESH, "--keep", "last.idx", input=b"letters/bo.txt\n") == summary(read=1, redone=2) + CHECKED + KEPT

make_file("docs/late.txt", 4)
fails(REFRESH, "last.idx", naming="late.txt", code=1)
assert run("changes", "docs", "--index", "last.idx", code=1) == (
    "added ./late.txt bytes=4\nadded ./letters/bo.txt bytes=8\n"
    "2 added, 0 changed, 0 removed, 0 blocks damaged\n"
)

write("notes.txt", b"My notes\n")
fails(REFRESH, "notes.txt", input=b"late.txt\n")
fails(REFRESH + ["--no-check"], "missing/last.idx", input=b"late.txt\n")
assert run(*REBUILD, "--stride", "1", "--keep", "last.idx") == "the old builder wrote 210 bytes\n" + KEPT
assert run("changes", "docs", "--index", "last.idx", code=1) == (
    "added ./late.txt bytes=4\n1 added, 0 changed, 0 removed, 0 blocks damaged\n"
)

for keep in ["last.idx", "new.idx"]:
    fails(REFRESH, keep, naming="change 1", input=b"../notes.txt\n")
    fails(["refresh", "gone", "-", "-i", "docs.idx"], keep, naming="gone")
    fails(["rebuild", "gone", "-i", "docs.idx"], keep, naming="gone")
    fails(["changes", "docs", "-i", "docs.idx"], keep, naming="--keep")
    fails(["lookup", ".", "-i", "docs.idx"], keep, naming="--keep")

# The copy is exact even if the index is damaged. One that's the same is copied, and left in place.
sound = rebuilt("docs")
for command in COMMANDS:
    for last in [sound, b"F", sound[:20], sound[:40] + b"?" + sound[41:], sound + b"more"]:
        write("docs.idx", last)
        inode = os.stat("docs.idx").st_ino
        assert run(*command, "--keep", "last.idx").endswith(KEPT), (command, last)
        assert read("last.idx") == last and read("docs.idx") == sound, (command, last)
        assert (os.stat("docs.idx").st_ino == inode) == (last == sound), (command, last)

    write("docs.idx", b"")
    assert KEPT not in run(*command, "--keep", "last.idx")
    assert read("last.idx") == last and read("docs.idx") == sound, command

os.mkdir("out")
os.mkfifo("pipe")
make_file("docs/empty", 0)  # An empty file would pass for an index.
make_file("./huge", 1 << 40)  # It's judged by its start, without being read.
write("almost", b"FOLDIDX2")
for link, target in {"to-index": "docs.idx", "to-new": "docs/new", "to-docs": "docs", "to-out": "out/copy"}.items():
    os.symlink(target, link)

for command in COMMANDS:
    run(*REBUILD)
    os.link("docs.idx", "hard")
    for keep in ["hard", "docs/new", "docs/empty", "to-new", "to-docs/new", "out/../docs/new", "missing/copy"]:
        fails(command, keep)
    os.remove("hard")

    # The copy goes where a link leads, and may replace an index that was cut short.
    for earlier in [None, b"", b"FOLD"]:
        if earlier is not None:
            write("out/copy", earlier)
        assert run(*command, "--keep", "to-out").endswith(KEPT)
        assert read("out/copy") == read("docs.idx") and os.path.islink("to-out"), (command, earlier)
        os.remove("out/copy")

    # These are refused whether the index is sound, empty or missing.
    for prepare in [lambda: None, lambda: write("docs.idx", b""), lambda: os.remove("docs.idx")]:
        prepare()
        for keep in [
            "docs.idx", "./docs.idx", "out/../docs.idx", os.path.abspath("docs.idx"), "to-index",
            "notes.txt", "almost", "huge", "out", "pipe", "/dev/null",
        ]:
            fails(command, keep)
        fails(["rebuild", "docs", "-i", "to-index"], "docs.idx")

    # These aren't, since nothing would be written there.
    before = state("docs")
    for keep in ["missing/copy", "docs/new"]:
        assert KEPT not in run(*command, "--keep", keep) and state("docs") == before, (command, keep)
        os.remove("docs.idx")
