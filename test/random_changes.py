#!/usr/bin/env python3
"""Changes a real folder at random, damages its index, and compares each refresh with a rebuild."""
import os
import random
import shutil

from helpers import make_file, outputs, read, rebuilt, run, write

# Some sort just beside "a/", some aren't UTF-8, and one is how Stet itself spells such a byte.
NAMES = [b"a", b"a.b", b"a0", b"a\x01", b"-b ", b"new\nline", b"\xff", b"\xc3\xa9", "\U0010feff".encode(), b"n" * 255]
# These could be taken for part of a line end, and the last has no room for one more byte.
NAMES += [b"a\r", b"a\r\r", b"\r", b"n" * 254 + b"\r"]
MARK = "\ufeff".encode()
NAMES += [MARK + b"a"]


def is_folder(path):
    return os.path.isdir(path) and not os.path.islink(path)


def remove(path):
    if is_folder(path):
        shutil.rmtree(path)
    elif os.path.lexists(path):
        os.remove(path)


def free_path(rng):
    """Chooses a path, and clears the way to it."""
    path = b"docs"
    for _ in range(rng.choice([1, 2, 2, 3, 3, 3, 4, 4, 4, 4])):
        if not is_folder(path):
            remove(path)
            os.mkdir(path)
        path += b"/" + rng.choice(NAMES)
    remove(path)
    return path


def change(rng):
    """Makes one change, and returns the paths to list for it."""
    kind = rng.randrange(12)
    if kind == 0 and os.listdir(b"docs"):
        moved = b"docs/" + rng.choice(sorted(os.listdir(b"docs")))
        os.rename(moved, b"moving")
        path = free_path(rng)
        os.rename(b"moving", path)
        return [moved, path]

    path = free_path(rng)
    if kind == 1:
        os.mkdir(path)
    elif kind == 2:
        os.symlink(b"..", path)
    elif kind == 3:
        os.mkfifo(path)
    elif kind > 4:
        make_file(path, rng.randrange(1 << rng.randrange(20)), rng.randrange(-(1 << 30), 1 << 31))
    return [path]


def maybe_marked(rng, listed):
    return rng.choice([b"", MARK]) + listed


def as_lines(rng, paths):
    """Each line has either kind of end, and the last may lack its newline."""
    lines = b"".join(path + rng.choice([b"\n", b"\r\n"]) for path in paths)
    return rng.choice([lines, lines[:-1]])


def as_zero_ended(paths):
    """The last needs no zero byte, unless the list would then look like lines."""
    joined = b"\0".join(paths)
    return joined + b"\0" if b"\n" in joined and b"\0" not in joined else joined


def damage(rng):
    index = bytearray(read("index"))
    if rng.randrange(8) == 0:
        # The stride is in the header, so that's spared, and the comparison can use the same one.
        del index[rng.randrange(36, len(index)):]
    else:
        for _ in range(rng.randrange(1, 4)):
            index[rng.randrange(36, len(index))] ^= rng.randrange(1, 256)
    write("index", index)


def try_own_list(expected, *options):
    """Refreshes a copy of the index by the list that `changes` makes."""
    shutil.copy("index", "own")
    code = 0 if read("own") == expected else 1
    own_list, _ = outputs("changes", "docs", "--list", "-i", "own", *options, code=code)
    items = own_list.split(b"\0" if options else b"\n")[:-1]
    assert items == sorted(set(items)), items
    assert not any(a != b and a.endswith(b"/") and b.startswith(a) for a in items for b in items), items
    run("refresh", "docs", "-", "-i", "own", "--no-check", *options, input=own_list)
    assert read("own") == expected, own_list


for stride in ["1", "2", "5", "64"]:
    rng = random.Random(stride)
    remove("docs")
    os.mkdir("docs")
    for _ in range(400):
        change(rng)
    run("rebuild", "docs", "-i", "index", "--stride", stride)

    for turn in range(40):
        changed = [path for _ in range(rng.choice([0, 1, 1, 3, 30])) for path in change(rng)]
        rng.shuffle(changed)
        if rng.randrange(3) == 0:
            damage(rng)
        listed = [path.removeprefix(b"docs/") for path in changed]
        options = ["--no-check"] if turn % 2 else []
        expected = rebuilt("docs", "--stride", stride)
        try_own_list(expected)
        try_own_list(expected, "-z")
        if not any(b"\n" in path for path in listed):
            shutil.copy("index", "by-lines")
            run("refresh", "docs", "-", "-i", "by-lines", *options, input=maybe_marked(rng, as_lines(rng, listed)))
            assert read("by-lines") == expected, (stride, turn)
        run("refresh", "docs", "-", "-z", "-i", "index", *options, input=maybe_marked(rng, as_zero_ended(listed)))
        assert read("index") == expected, (stride, turn)
