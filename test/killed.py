#!/usr/bin/env python3
"""Kills the process that runs the old code, as the system may when memory runs out."""
import contextlib
import glob
import os
import signal
import subprocess
import time

from helpers import make_file, read


def children(pid):
    found = []
    for path in glob.glob("/proc/[0-9]*/stat"):
        try:
            if read(path).rpartition(b")")[2].split()[1] == b"%d" % pid:
                found.append(int(path.split("/")[2]))
        except (OSError, IndexError):
            pass  # It has just ended.
    return found


def files():
    return {name: read(name) for name in os.listdir() if os.path.isfile(name)}


def run_and_kill(arguments, has_started):
    """The old code is paused first, so that the run is left waiting for it."""
    command = [os.environ["PROGRAM"], *arguments]
    pipe = subprocess.PIPE
    with subprocess.Popen(command, stdin=subprocess.DEVNULL, stdout=pipe, stderr=pipe) as program:
        while program.poll() is None and not has_started():
            pass
        old_code = [pid for launcher in children(program.pid) for pid in children(launcher)]
        for sent, pause in [(signal.SIGSTOP, 1), (signal.SIGKILL, 0)]:
            for pid in old_code:
                with contextlib.suppress(ProcessLookupError):
                    os.kill(pid, sent)
            time.sleep(pause)
        printed, message = program.communicate()
    return program.returncode, printed, message.decode()


def expect_death(*arguments):
    for _ in range(20):
        for name in ["index", "copy"]:
            with open(name, "wb") as file:
                file.write(f"FOLDIDX1, the last {name}".encode())
        before = files()
        code, printed, message = run_and_kill(arguments, lambda: glob.glob(".index.*"))
        if code != 0:  # Otherwise the kill missed the call, and the old code did all of its work.
            break
    assert (code, printed) == (2, b"") and "the old builder" in message and "died" in message, (code, message)
    assert files() == before, (arguments, os.listdir())


if not os.path.exists("/proc/self/stat"):
    with open(os.environ["SKIP_FILE"], "w") as file:
        file.write("it finds processes in /proc")
    raise SystemExit

for number in range(20_000):
    make_file(f"docs/{number}", 0)

expect_death("rebuild", "docs", "-i", "index", "--keep", "copy")
expect_death("rebuild", "docs", "-i", "index")
expect_death("refresh", "docs", "-", "-i", "index", "--keep", "copy")
expect_death("refresh", "docs", "-", "-i", "index")
