#!/usr/bin/env python3
"""Tries folders that the user can read, but that the old builder's sandbox may keep it out of."""
import os

from helpers import make_file, outputs

make_file("users/ann/Documents/a.txt", 6)
os.environ["HOME"] = os.path.abspath("users/ann")

printed, message = outputs("rebuild", "users/ann", "--index", "home.idx", code=2)
assert printed == b"" and b"the old builder may not read users/ann" in message, message
assert b"refresh --no-check" in message and not os.path.exists("home.idx"), message
