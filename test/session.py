#!/usr/bin/env python3
"""Follows one index through a day's use, with the owner's cases in their order."""
from helpers import CHECKED, file_states, make_file, outputs, run, summary, write

MARK = "\ufeff"
REFRESH = ["refresh", "docs", "-", "--index", "docs.idx"]


def expect_refusal(arguments, changes, naming):
    before = file_states()
    printed, message = outputs(*arguments, input=changes.encode(), code=2)
    assert printed == b"" and naming in message.decode(), (arguments, message)
    assert file_states() == before, arguments


for name, size in [("a.txt", 3), ("letters/ann.txt", 6), ("letters/bo.txt", 8), ("plans/q1", 4)]:
    make_file(f"docs/{name}", size)
assert run("rebuild", "docs", "--stride", "1", "--index", "docs.idx") == "the old builder wrote 266 bytes\n"

make_file("docs/letters/2027/cy.txt", 2)
write("list.txt", b"letters/2027/cy.txt\n")
assert run("refresh", "docs", "list.txt", "--index", "docs.idx") == (
    summary(reused=5, moved=4, written=4, read=2, redone=3) + CHECKED
)

# Only the list's mark and a line end make these names too long.
changes = f"{MARK}{'n' * 253}/f\r\n{'n' * 255}\r\n"
assert run(*REFRESH, input=changes.encode()) == summary(reused=9, written=0, read=0) + CHECKED

make_file("docs/plans/two\nlines", 1)
expect_refusal(REFRESH + ["--no-check"], f"plans\n{MARK}{'n' * 253}\n", "invalid")
expect_refusal(REFRESH + ["--no-check", "-z"], f"plans\0{'n' * 255}\r\0", "invalid")
expect_refusal(REFRESH + ["--keep", "docs/last.idx"], "plans\n", "docs/last.idx")
expect_refusal(["rebuild", "docs", "--index", "list.txt"], "", "isn't an index")
assert run("changes", "docs", "--list", "-z", "--index", "docs.idx", code=1) == "./plans/two\nlines\0"
