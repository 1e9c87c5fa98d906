# Notes

## Rules that must always hold
1. If I list everything that changed, I get the very bytes that the old builder would write, with
   either kind of line end and with or without a byte-order mark, even if a name ends in a carriage
   return or starts with a mark.
2. Every folder's total is the sum of what's beneath it, even if my list left something out.
3. A block that fails its checksum is read again from the folder. Nothing in it is ever reused.
4. Unless I turn the check off, an index that the old code disagrees with is never saved.
5. The viewer always finds a whole index, the last one or the new one, and two refreshes at once
   don't lose each other's changes.
6. Nothing in my folder is changed, and nothing outside it gets into the index. This assumes that no
   link above `--index` or `--keep` changes during a run.
7. No other user can read a new index or a new copy, even while it's being written, until I allow it.
8. A refresh that can't keep the last index's stride tells me so.
9. `changes` never writes anything.
10. Without PATHs, its list makes `refresh --no-check` give the old builder's bytes, whatever the
    names are and whichever blocks are damaged.
11. Every line of its report is a real difference, and none comes from a damaged block.
12. With `--keep`, my last index is never replaced unless its copy has been saved. When a command says
    that it kept a copy, FILE has the very bytes of the index that it replaced.
13. If the old builder dies while it's working, nothing is saved, and I'm told.

## Other rules
These are the ones that neither SPEC.md nor README.md gives.

### Reading the folder
- Hidden files are indexed, and a file with several hard links counts under each name.
- A change that keeps a file's size and its time, to the second, doesn't change the index.
- Files that add up to 2^63 bytes or more are refused, by the old builder too.
- A folder that has to be read and can't be is a failure. It's never taken to be empty. The sandbox
  is blamed only for a FOLDER that I can list and the old builder can't open. If it's denied a folder
  beneath that, the message is `Permission denied`, even for root.
- The whole folder is read if the index is missing or empty, if its table is damaged, if a block that
  has to be decoded passes its checksum but makes no sense, or if a damaged block held a folder that
  has gone without being listed.
- The check also fails if the folder changes while it runs.

### Lists
- Empty paths in a list are skipped. Spaces count as part of a name. An absolute path, or one with
  `..` in it, is refused with its line's number, and none of the list is applied. That goes for
  each path that an item stands for. So a file whose name is `..` and a carriage return needs `-z`
  or a Windows line end, and a path in a folder whose name is just a byte-order mark needs `./`
  before it to come first.
- A listed name that the disk can't hold, such as one that's too long, is a failure. But without
  `-z`, a last name that ends in a carriage return just isn't there, and nor is a first name that both
  starts with a mark and ends so. Nor is one that's too long only because of the list's own mark.
- The index spells each name as its folder lists it. If the disk finds a listed path by another
  spelling, the folder with that name is read again. If neither a listed name nor one in the index is
  on the disk, and they differ only in capitals or in the form of an accent, the index's is removed,
  on any disk. The exception is for other capitals, where an ASCII name that's still in that folder
  shows that case matters.

### Saving
- A file that doesn't begin as an index does is never replaced, since it may be a document. So an
  index whose first 8 bytes are damaged has to be removed by hand. A file that's empty, or holds
  just the start of `FOLDIDX1`, counts as an index that was cut short.
- If `--index` or `--keep` is a link, or goes through one, what counts is where it leads, even if
  nothing is there yet. So the index can't be saved in its folder that way, and nor can a copy. A
  `--keep` file is the index itself under any spelling, and so is a link or a hard link to it.
- Neither may name a folder, a pipe, a device or a path that can't be looked at, such as one through a
  file or a link into a missing folder. That's so even with nothing to keep, though it doesn't matter
  then that the copy couldn't have been written.
- The copy takes its name before the index does. So it stays if the run then fails, even after
  starting again because another program replaced the index.
- A run that has waited 10 s for another says so on standard error, unless it has `--keep`.
- A `chmod` that comes while a command is replacing the index is undone. On a disk that ignores modes,
  such as FAT, a new index has the mount's mode.
- A changed stride is reported only in the summary, which is printed after the save. So a run that's
  killed in between, or can't print, doesn't report it.
- A run that panics or runs out of memory by itself exits 2, and removes its hidden files.

### `changes`
- If a removed folder's own entry was in a damaged block, it has no line, so what the sound blocks
  had beneath it gets lines of its own.
- If the only block is damaged, it counts one damaged block, and doesn't say `no usable index`.
- With no usable index, it opens FOLDER but doesn't walk it, or look for the PATHs. Otherwise it
  decodes only the blocks that could hold something at or beneath them.
- A PATH that names a link or a pipe is in the folder, so there's no difference there, unless the
  index has that path. A PATH that goes through a link isn't in the folder.
- `--list` can't carry a file whose name is `..` and a carriage return without `-z`. Even with `-z`,
  it can't carry a name from the index that this disk can't hold. The folder above stands for those.
- In its list, a file and a folder of the same name are two paths, and only the folder has any
  beneath it.
