# Folder index refresher
Updates a document viewer's index of a large folder from a list of the paths that changed. It redoes
only the blocks, offsets and totals that those affect, and writes the same bytes as the older C
indexer's full rebuild. That indexer is in legacy/, and FORMAT.md describes its files.

## Running it
`stet build` writes tmp/main, which needs tmp/main.foreign beside it. Building takes a C compiler.

    mkdir -p tmp/docs/letters && echo Hello > tmp/docs/letters/ann.txt
    tmp/main rebuild tmp/docs --index tmp/docs.idx

    echo Goodbye > tmp/docs/letters/bo.txt
    echo letters/bo.txt | tmp/main refresh tmp/docs - --index tmp/docs.idx
    tmp/main lookup letters --index tmp/docs.idx

The last line prints `./letters/ bytes=14 files=2 folders=0`.

| Command | What it does |
|-|-|
| `refresh FOLDER CHANGES` | Updates the index, checks the result against a full rebuild and through the old lookups, and saves it. `--no-check` skips both checks |
| `rebuild FOLDER` | Has the old builder write the whole index. `--stride N` puts about N entries in a block, in place of 64 |
| `lookup PATH` | Shows a file or a folder, by the old lookups |

CHANGES is a file, or `-` for standard input. It has a path on each line, relative to FOLDER, for
whatever was added, changed or removed, and both paths of a move. With `-z`, each ends with a zero
byte. A folder stands for all that's beneath it, so `.` reads everything again. A block that fails
its checksum is read again from the folder, even if the list is empty.

The exit code is 1 if the check finds a difference, or a lookup finds nothing, and 2 for any other
failure. A refresh that fails its check names the first path that differs, and saves nothing.

For ten new files among a million, with the folder in the system's cache, `refresh --no-check` took
0.05 s, or 0.25 s if all were in one folder. The old builder took 2 s, and so does the check. Listing
most of the files is slower than a rebuild.

## How a refresh works
| File in src/ | Its part |
|-|-|
| index, block | Read the last index, and set aside the blocks that fail their checksums |
| refresh, scan | Work out which paths are stale, and read just those from the folder |
| patch | Opens each block that isn't wholly beneath an unchanged folder, and merges in what was read |
| totals | Redoes each stale folder's totals from what's directly in it |
| writer | Copies the blocks that are still right to their new offsets, and encodes the rest |
| verify, old_indexer | Check the result with the C code, which runs in a sandbox and can only read |

## How sure it is
**Proved**
- A stored block is accepted exactly when it matches the checksum that it's given, and changing any
  one of its bytes is always caught. Taking that checksum from the table, and reading a refused
  block's paths from the folder, are only tested.
- A folder whose totals are redone gets the exact sum of the bytes, files and folders of the entries
  directly in it, and that step changes nothing else. Choosing those folders and gathering their
  entries are only tested, and so it's only tested that every total in the index is right.
- No bytes can make the Stet code that decodes an index or a change list panic.

**Checked on every refresh,** unless you pass `--no-check`: the new index equals the old builder's
byte for byte, and the old lookups find each entry of the opened blocks and none that was removed.
It's proved that the function which makes the index can't return one that skipped either check.

**Only tested**
- A complete list gives the old builder's bytes, whichever blocks are damaged, and the totals add up
  even if the list is incomplete. The tests make random changes on simulated and real disks.
- A kill, a power cut or a failing disk leaves the last index or the new one, and two refreshes at
  once keep each other's changes.
- No link inside the folder is followed.
- The C builder writes what FORMAT.md says, and its lookups find every entry and notice damage.

The limits in package.stet are enforced as it runs: it can write only the `--index` file.
