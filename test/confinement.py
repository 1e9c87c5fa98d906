#!/usr/bin/env python3
"""Tries folders that the user can read, but that the old builder's sandbox may keep it out of."""
import os
import tempfile

from helpers import make_file, outputs, read, run


def try_folder(folder, is_allowed):
    """The old builder agrees with `refresh --no-check`, or else the message sends the user to that."""
    run("refresh", folder, "-", "-i", "index", "--no-check", input=b".")
    index, names = read("index"), sorted(os.listdir())
    for command in [["rebuild", folder], ["refresh", folder, "-"]]:
        if is_allowed:
            run(*command, "-i", "index")
        else:
            for options in [["-i", "index"], ["-i", "new"], ["-i", "index", "--keep", "copy"]]:
                printed, message = outputs(*command, *options, code=2)
                assert printed == b"" and f"the old builder may not read {folder}" in message.decode(), message
                assert b"refresh --no-check" in message and b"Permission denied" not in message, message
        assert read("index") == index and sorted(os.listdir()) == names, command


make_file("users/ann/Documents/a.txt", 6)
make_file("users/bo/b.txt", 2)
os.symlink("users/ann", "café")
os.environ["HOME"] = os.path.abspath("users/ann")

for folder in ["users/ann", "users", "./users/ann/", "users/ann/Documents/..", "café", os.environ["HOME"]]:
    try_folder(folder, is_allowed=False)
for folder in ["users/ann/Documents", "café/Documents", "users/bo"]:
    try_folder(folder, is_allowed=True)
if os.access("/dev/shm", os.W_OK):
    with tempfile.TemporaryDirectory(dir="/dev/shm") as folder:
        try_folder(folder, is_allowed=False)
