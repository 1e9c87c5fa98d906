# Folder index refresher
Updates a document viewer's index of a large folder from a list of the paths that changed. It redoes
only the blocks, offsets and totals that those affect, and writes the same bytes as the older C
indexer's full rebuild. That indexer is in legacy/, and FORMAT.md describes its files.

## Running it
`stet build` writes tmp/main, which needs tmp/main.foreign beside it. Building takes a C compiler.

    mkdir -p tmp/docs/letters && echo Hello > tmp/docs/letters/ann.txt
    tmp/main rebuild tmp/docs --index tmp/docs.idx

    echo Goodbye > tmp/docs/letters/bo.txt
    echo letters/bo.txt | tmp/main refresh tmp/docs - --index tmp/docs.idx
    tmp/main lookup letters --index tmp/docs.idx

The last line prints `./letters/ bytes=14 files=2 folders=0`.

| Command | What it does |
|-|-|
| `refresh FOLDER CHANGES` | Updates the index, checks the result against a full rebuild and through the old lookups, and saves it. `--no-check` skips both checks |
| `rebuild FOLDER` | Has the old builder write the whole index. `--stride N` puts about N entries in a block, in place of 64 |
| `changes FOLDER [PATH...]` | Shows how the folder differs from the index, and writes nothing. `--list` prints that as a change list |
| `lookup PATH` | Shows a file or a folder, by the old lookups |

The index doesn't record its folder. With `--no-check`, nothing notices a wrong FOLDER, a hard link
that's listed under just one of its names, or damage that keeps a block's checksum. Even the check
passes a wrong FOLDER if `.` is listed.

The old builder runs in a sandbox, which may not read your home folder as a whole, a folder above it,
or some of the system's, such as those in /dev/shm. For such a FOLDER, `rebuild` and a checked
`refresh` say so and exit 2, and only `refresh --no-check` can index it. A folder inside your home
folder is fine. The sandbox also lacks root's right to read a folder whatever its permissions are.

CHANGES is a file, or `-` for standard input. It has a path on each line, relative to FOLDER, for
whatever was added, changed or removed, and both paths of a move. With `-z`, each ends with a zero
byte, and a list that has a newline but no zero byte is refused. A folder stands for all that's
beneath it, so `.` reads everything again. A block that fails its checksum is read again from the
folder, even if the list is empty.

Lines may have Windows line ends, and a name may really end in a carriage return. So without `-z`, a
line that ends in one stands for two paths: the line as it is, and the line without that last byte.
Likewise, if a list starts with a byte-order mark (the bytes EF BB BF), with or without `-z`, its
first item stands for two: as it is, and without the mark. Anywhere else, a mark is part of a name.

A list may spell a name in any way that the disk accepts, as with other capitals on a Mac. But a disk
can't be asked about a name that has gone. So for what was removed or renamed, the list's spelling
may differ from the index's only in capitals and in the form of an accent, by Unicode's default rules.
Other spellings aren't recognized then, such as Windows' short names and trailing dots, Turkish `I`
for `ı`, invisible characters, other capitals in bytes that aren't UTF-8, or `;` for a Greek question
mark. List the index's own spelling for those, or the folder above.

A refresh keeps the last index's stride, and uses 64 if the file is missing or empty. If its header
is damaged or cut short, the refresh reads the whole folder, and the summary's second line is
`the header was damaged, so the stride is now 64`.

An index shows every name in its folder, so a new one is private from other users, even while it's
being written. Whatever the umask, the group and others get no access, and with the usual one its
mode is 600. A file that's already there keeps its permissions. So one `chmod`, such as
`chmod g+r tmp/docs.idx`, opens it to a viewer under another account, and an index that others can
already read needs a `chmod 600` to close it.

The exit code is 1 if the check finds a difference, or a lookup finds nothing, and 2 for any other
failure. A refresh that fails its check names the first path that differs, and saves nothing. If the
list seems incomplete, it goes on with a line like those below for each thing that the list missed.
If the summary can't be printed, the code is 101, or 141 for a closed pipe, but the index has been
saved.

If the process for the old builder and the old lookups dies while it's working, as when the system
runs out of memory, the command says so and exits 2. The index and any copy are as they were, with no
hidden files beside them. But if the small process that starts it has been killed too, before it's
needed, Stet's runtime says `the process that starts src/old_indexer has ended` and exits 101 at once.
Nothing is saved then either, and the next run that saves the same files removes the hidden ones.

For ten new files among a million, with the folder in the system's cache, `refresh --no-check` took
0.05 s, or 0.25 s if all were in one folder. The old builder took 2 s, and so does the check. Listing
most of the files is slower than a rebuild. If a listed name isn't ASCII, or the disk ignores case,
the names in its folder are read too, which takes about 1 s for each million. A long list takes two
or three times as long with Windows line ends, since each line is then two paths. So does a long list
of removals that are spelled otherwise than in the index.

## Seeing what changed
`changes` prints a line for each difference, in the index's order, and then counts:

    changed ./a.txt bytes=9 was=6
    added ./b.txt bytes=8
    removed ./old/ bytes=14 files=2 folders=0
    1 added, 1 changed, 1 removed, 0 blocks damaged

A file is changed if its size or its time differs, and `was` is its size in the index. An added or
removed folder has one line for all that's beneath it. A file that became a folder, or the reverse,
is removed and added, and what became a link is removed. The exit code is 0 if all four counts are
0, and otherwise 1. A failure exits 2, with nothing on standard output.

PATHs are written as for `lookup`, and limit the report to what's at or beneath them. The rest of the
folder isn't walked. One that's in neither the folder nor the index, spelled just so, is a failure,
unless a damaged block could hold it.

The paths from a damaged block's first up to the next block's first get no line. Every damaged block
is counted, whatever the PATHs. If the index is missing or empty, its header or table is damaged, or
a block that has to be decoded makes no sense, the report is `no usable index`, with exit code 1.

`--list` prints just the paths, each ended by a newline, or by a zero byte with `-z`:

    tmp/main changes tmp/docs --list --index tmp/docs.idx > tmp/list
    [ $? -le 1 ] && tmp/main refresh tmp/docs tmp/list --no-check --index tmp/docs.idx

Test the exit code like that, since a refresh takes a failure's empty output as a list of no changes.
If a line can't carry a path, as when it holds a newline, the nearest folder above takes its place.
With no usable index, the list is `./`.

For 500,000 files in the system's cache, `changes` took about 1.5 s, and 0.02 s for one PATH.

## Keeping the last index
With `--keep FILE`, `refresh` and `rebuild` first save the index that they replace, byte for byte,
even if it's damaged or the new one is the same. Their last line is then
`kept a copy of the last index`. This shows what a rebuild took in:

    tmp/main rebuild tmp/docs --index tmp/docs.idx --keep tmp/last.idx
    tmp/main changes tmp/docs --index tmp/last.idx

To undo it, move FILE back. Like an index, a new copy is private, and an earlier one that's replaced
keeps its permissions. So if a viewer needed a `chmod`, repeat that after the move.

If the last index is missing or empty, FILE isn't made or changed, and the line isn't printed. A bad
list, a folder that can't be read or a failed check leaves FILE as it was too.

The command exits 2, names FILE and changes neither file if:
- FILE is the index itself, or doesn't begin as an index does, even with nothing to keep.
- There's an index to keep, and FILE is inside FOLDER or can't be written.

## How it works
| File in src/ | Its part |
|-|-|
| index, block | Read the last index, and set aside the blocks that fail their checksums |
| refresh, spelling, lookalikes, scan | Work out which paths are stale, and read just those from the folder |
| patch | Opens each block that isn't wholly beneath an unchanged folder, and merges in what was read |
| totals | Redoes each stale folder's totals from what's directly in it |
| writer | Copies the blocks that are still right to their new offsets, and encodes the rest |
| verify, old_indexer | Check the result with the C code, which runs in a sandbox and can only read |
| changes, differences | Compare the folder with its index, for a report. A failed check uses the same comparison |
| index_file, draft | Save the index, and any copy of the last one, while other runs wait |
| format, tree, proofs/ | Aren't compiled. They define an index's bytes and right totals for the claims, and hold the longer proofs |

## How sure it is
The proofs are about the program's parts. That each command passes them the right files and options,
and saves or prints just what they return, is only tested.

**Proved, with or without `--no-check`.** If a refresh succeeds:
- Given a complete list, the new index has the bytes that FORMAT.md gives for the folder.
- Whatever the list leaves out, each folder's totals are the sum of all that's beneath it in the
  index, and no entry is left without its folder.
- Even then, each listed path is brought up to date, no unchanged entry is lost, and every entry
  comes from the folder or the last index.
- These hold whichever blocks are damaged. A block is accepted only if it matches its checksum, and
  changing any one of its bytes is always caught. The folder is scanned for every path that a
  refused block could have held, and no path that the scan finds is dropped.

The first three have these conditions:
- The last index followed FORMAT.md and had right totals, as a refresh's own result does. Any damage
  to a block changed its checksum. If the header or the table fails its own, no block is used.
- Each scan reported what's really in the folder, which is only tested. The totals need less: they
  add up as long as the scanned paths are spelled as FORMAT.md says.
- A *complete* list names each path that changed, or a folder above it, apart from the paths of
  damaged blocks. That it may leave out the folders that were made or removed above a listed path,
  or spell a name in another way that the disk accepts, is only tested.

That a refresh succeeds, that it reuses any block, and that the C builder follows FORMAT.md are only
tested.

**Proved of `changes`**
- It only reads files, and no difference that it finds is at a damaged block's paths.
- Without PATHs, and on the first two conditions above, each difference that it finds is real. It
  misses none, apart from those at a damaged block's paths or beneath a folder that it reports.
- When paths are written as a list, it names each of them or a folder above it. A refresh can parse
  every item, though for `./` that's only tested.

The rest is only tested: that a sound index is accepted, the numbers on an added or removed line, the
wording, the counts, the exit code and all about PATHs. So is that `--list` names no more than it has
to, and that a refresh by that list gives the old builder's bytes.

**Proved of `--keep`**
- An index that isn't empty is replaced only after its bytes were written to a copy, and the copy
  was put at FILE. That the copy holds nothing else is only tested.
- A save that succeeds reports a copy just when there was such an index, and then it did make one.
- Both files are written under hidden names first, and if that fails, neither is replaced. A kill or
  a disk failure after that may leave FILE replaced, or both.

That the copy is whole and survives a power cut, that other runs wait, which FILEs are refused, and
that a failed check leaves FILE alone are only tested. The copy is of the index as the run last read
it. A run starts again if another program changes the index, but a change just before the final
rename is lost, with no copy.

**Also proved**
- Parsing a list gives each path that its lines stand for, with either kind of line end and with or
  without a byte-order mark, and no other. It refuses a list just if one of those is refused, or if
  `-z` was given and the list has a newline but no zero byte. Reading the list, passing it on, which
  paths are refused, and that `./a/` means `a`, are only tested.
- A sound header's stride is always read. The summary's second line says that the stride is now 64
  just when the last index wasn't empty and had no sound header. Printing it is only tested.
- Only one file is updated, or two with `--keep`, and only after the system has said that each is
  outside the folder, with links followed. That the answer is right for each kind of link is only
  tested, and a link that's changed between the question and the save isn't noticed.
- No bytes can make the Stet code that decodes an index or a change list panic.

**Checked on every refresh,** unless you pass `--no-check`: the new index equals the old builder's
byte for byte, and the old lookups find each entry of the opened blocks and none that was removed.
It's proved that an index passes only if the old builder, run on that folder with that stride, wrote
the same bytes, and the old lookups gave the expected answer for each path that they were asked about.
That they're asked about all of those paths isn't proved. Entries of other blocks aren't looked up.

**Only tested**
- The built program succeeds and gives the C builder's bytes, after random changes and damage on
  simulated and real disks, and on a simulated one that ignores case. A small change reuses most
  blocks, and the largest stride is about as quick as the usual one.
- A kill, a power cut or a failing disk leaves the last index or the new one, and two refreshes at
  once keep each other's changes, even if one names the index by a link.
- Nothing in the folder changes, even if `--index` is a link or goes through one. If such a link is
  turned to the folder during a refresh, the index may be saved there, but it replaces no document.
- If the old builder or the old lookups die, the command exits 2, saves nothing and leaves no file.
- A folder that the sandbox refuses gets its own message, and one that you can't read doesn't.
- No link inside the folder is followed.
- A new index or copy is private at each step of its save, and a file that was there keeps its mode.
- The C builder writes what FORMAT.md says, and its lookups find every entry and notice damage.

The limits in package.stet are enforced as it runs: it can write only the `--index` and `--keep` files.
