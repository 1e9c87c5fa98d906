"""What the scripts share. Each runs in an empty folder, with the built program in $PROGRAM."""
import contextlib
import os
import re
import subprocess

# A development build, which `stet test` makes, adds this when a command takes over 100 ms.
SLOW_TASK_NOTE = re.compile(
    rb"^(A task has held its core for .*\n(  .*\n|in a task whose parent is at\n)*|It kept that core for .*\n)", re.M
)

# The lines that may come before and after a refresh's `summary`.
STARTED_OVER = "no usable index, so the whole folder was read\n"
CHECKED = "checked against a full rebuild and the old lookups\n"


def summary(*, read, removed=0, redone=1, reused=0, moved=0, written=1):
    """A refresh's counts. The defaults are for an index of one block and one folder."""
    return (
        f"blocks: {reused} reused ({moved} moved), {written} written, 0 found damaged\n"
        f"entries: {read} read, {removed} removed, {redone} with totals redone\n"
    )


@contextlib.contextmanager
def case(title):
    """Runs a block in an empty folder of its own, so that it can't lean on another's files."""
    os.mkdir(title)
    os.chdir(title)
    try:
        yield
    finally:
        os.chdir("..")


def outputs(*arguments, input=b"", code=0):
    """Runs the program, checks its exit code, and returns its standard output and error."""
    done = subprocess.run([os.environ["PROGRAM"], *arguments], input=input, capture_output=True)
    assert done.returncode == code, done
    return done.stdout, SLOW_TASK_NOTE.sub(b"", done.stderr)


def run(*arguments, input=b"", code=0):
    """The same, but it returns all that was printed as one text."""
    return b"".join(outputs(*arguments, input=input, code=code)).decode()


def make_file(path, size, modified=1_700_000_000):
    os.makedirs(os.path.dirname(path), exist_ok=True)
    with open(path, "wb") as file:
        file.truncate(size)
    os.utime(path, (modified, modified))


def make_mixed_folder():
    """Makes docs, with two files to index, and two links and a pipe to leave out."""
    make_file("docs/a/b", 300, modified=-1)
    make_file("docs/c", 1, modified=5)
    make_file("outside/secret", 7)
    os.symlink("../outside", "docs/link")
    os.symlink("c", "docs/shortcut")
    os.mkfifo("docs/pipe")
    os.symlink("docs", "linked-docs")


def read(path):
    with open(path, "rb") as file:
        return file.read()


def write(path, contents):
    with open(path, "wb") as file:
        file.write(contents)


def saving_commands(folder):
    """Each command that saves an index, without its --index. A refresh reads its list from the input."""
    return [["rebuild", folder], ["refresh", folder, "-"], ["refresh", folder, "-", "--no-check"]]


def rebuilt(folder, *options):
    """Returns the old builder's index of the folder."""
    run("rebuild", folder, "-i", "rebuilt", *options)
    return read("rebuilt")


def state(top):
    """A folder's time shows even a file that was made there and removed again."""
    paths = [top] + [f"{at}/{name}" for at, folders, files in os.walk(top) for name in folders + files]
    return {path: (stat.st_ino, stat.st_size, stat.st_mtime_ns) for path in paths for stat in [os.lstat(path)]}


def file_states():
    """The `state` of all but the folders outside docs, whose times a draft changes."""
    return {path: seen for path, seen in state(".").items() if not os.path.isdir(path)} | state("docs")
