#!/usr/bin/env python3
"""Kills the process that runs the old code, as the system may when memory runs out."""
import contextlib
import glob
import os
import signal
import subprocess
import time

from helpers import make_file, read, write


def statuses(pattern):
    """Gives the id, the state and the parent's id of each matching process or thread."""
    for path in glob.glob(f"/proc/{pattern}/stat"):
        with contextlib.suppress(OSError, ValueError):  # It has just ended.
            state, parent = read(path).rpartition(b")")[2].split()[:2]
            yield int(path.split("/")[-2]), state, int(parent)


def children(parent):
    return [pid for pid, _, its_parent in statuses("[0-9]*") if its_parent == parent]


def is_working(pid):
    return any(state in b"RD" for _, state, _ in statuses(f"{pid}/task/*"))


def files():
    return {name: read(name) for name in os.listdir() if os.path.isfile(name)}


def run_and_kill(arguments):
    command = [os.environ["PROGRAM"], *arguments]
    pipe = subprocess.PIPE
    with subprocess.Popen(command, stdin=subprocess.DEVNULL, stdout=pipe, stderr=pipe) as program:
        while program.poll() is None and not glob.glob(".index.*"):
            pass
        for pid in [pid for launcher in children(program.pid) for pid in children(launcher)]:
            while program.poll() is None and not is_working(pid):
                pass
            time.sleep(0.01)  # A call that hasn't begun goes to a new process.
            if is_working(pid):
                with contextlib.suppress(ProcessLookupError):
                    os.kill(pid, signal.SIGKILL)
        printed, message = program.communicate()
    return program.returncode, printed, message.decode()


def expect_death(*arguments):
    for _ in range(50):
        for name in ["index", "copy"]:
            write(name, f"FOLDIDX1, the last {name}".encode())
        before = files()
        code, printed, message = run_and_kill(arguments)
        if code != 0:  # Otherwise the kill missed the call, and the old code did all of its work.
            break
    assert (code, printed) == (2, b"") and "the old builder" in message and "died" in message, (code, message)
    assert files() == before, (arguments, os.listdir())


if not os.path.exists("/proc/self/stat"):
    with open(os.environ["SKIP_FILE"], "w") as file:
        file.write("it finds processes in /proc")
    raise SystemExit

for number in range(50_000):
    make_file(f"docs/{number}", 0)

expect_death("rebuild", "docs", "-i", "index", "--keep", "copy")
expect_death("rebuild", "docs", "-i", "index")
expect_death("refresh", "docs", "-", "-i", "index", "--keep", "copy")
expect_death("refresh", "docs", "-", "-i", "index")
