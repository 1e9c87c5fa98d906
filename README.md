# Folder index refresher
A document viewer relies on an index of a large folder, which lists each file and gives the totals of
each folder. An older C program, the *old builder*, can only write that index from scratch.

This program updates the index from a list of the paths that changed. The index is stored in blocks
of about 64 entries, a number that's called its *stride*. A refresh reuses the blocks that are still
right, and writes the same bytes as the old builder would.

## Refreshing an index
Run `stet build`, which needs a C compiler. It writes tmp/main, which needs tmp/main.foreign beside
it. Then make a folder and its first index:

    $ mkdir -p tmp/docs/letters
    $ echo Hello > tmp/docs/letters/ann.txt
    $ tmp/main rebuild tmp/docs --index tmp/docs.idx
    the old builder wrote 79 bytes

The daily job is to tell `refresh` what has changed since:

    $ echo Goodbye > tmp/docs/letters/bo.txt
    $ echo letters/bo.txt | tmp/main refresh tmp/docs - --index tmp/docs.idx
    blocks: 0 reused (0 moved), 1 written, 0 found damaged
    entries: 1 read, 0 removed, 2 with totals redone
    checked against a full rebuild and the old lookups
    $ tmp/main lookup letters --index tmp/docs.idx
    ./letters/ bytes=14 files=2 folders=0

The list is a file, or `-` for standard input. It has a path on each line, relative to the folder.
List whatever was added, changed or removed, and both paths of a move. A folder stands for all that's
beneath it, so `.` reads everything again. A block that fails its checksum is read again from the
folder, even if the list is empty.

Before it saves, a refresh checks its result against a full rebuild, and through the *old lookups*,
which are the C functions that read an index. If the check fails, the refresh names the first path
that differs and saves nothing. If the list seems incomplete, it also prints a line for each thing
that the list missed. The check takes as long as a rebuild, and `--no-check` skips it.

The exit code is 1 if the check or `changes` finds a difference, or a lookup finds nothing. It is 2
for any other failure. `tmp/main --help` lists the commands.

### If you have no list
`changes FOLDER [PATH...]` shows how the folder differs from the index, and writes nothing. With
PATHs, it reports only what's at or beneath them.

    $ echo Hello again > tmp/docs/letters/ann.txt
    $ tmp/main changes tmp/docs --index tmp/docs.idx
    changed ./letters/ann.txt bytes=12 was=6
    0 added, 1 changed, 0 removed, 0 blocks damaged

With `--list`, it prints just the paths, as a list for a refresh. Test its exit code as shown here,
since a refresh would take a failure's empty output as a list of no changes.

    $ tmp/main changes tmp/docs --list --index tmp/docs.idx > tmp/list
    $ [ $? -le 1 ] && tmp/main refresh tmp/docs tmp/list --no-check --index tmp/docs.idx
    blocks: 0 reused (0 moved), 1 written, 0 found damaged
    entries: 1 read, 0 removed, 2 with totals redone

### Keeping the last index
With `--keep FILE`, `refresh` and `rebuild` first save a copy of the index that they replace, and end
with the line `kept a copy of the last index`. To undo the command, move FILE back.

## What is proved, and what is only tested
The proofs are about the program's parts. It's only tested that each command passes them the right
files and options, and saves or prints just what they return.

### A refresh
If a refresh succeeds, these are proved, with or without `--no-check`:
1. Given a complete list, the new index has the bytes that FORMAT.md gives for the folder.
2. Whatever the list leaves out, each folder's totals are the sum of all that's beneath it in the
   index, and no entry is left without its folder.
3. Even then, each listed path is brought up to date, no unchanged entry is lost, and every entry
   comes from the folder or the last index.
4. Those hold whichever blocks are damaged. A block is accepted only if it matches its checksum, and
   changing any one of its bytes is always caught. The folder is scanned for every path that a
   refused block could have held, and no path that the scan finds is dropped.

The first three have these conditions:
- The last index followed FORMAT.md and had right totals, as a refresh's own result does. Any damage
  to a block changed its checksum. If the header or the table fails its own, no block is used.
- Each scan reported what's really in the folder, which is only tested. The totals need less: they
  add up as long as the scanned paths are spelled as FORMAT.md says.
- A *complete* list names each path that changed, or a folder above it, apart from the paths of
  damaged blocks. It may also leave out the folders that were made or removed above a listed path,
  or spell a name in another way that the disk accepts, but that's only tested.

Unless you pass `--no-check`, every refresh checks that the new index equals the old builder's byte
for byte. It also checks that the old lookups find each entry of the blocks that it opened, and none
that was removed. Entries of other blocks aren't looked up. It's proved that an index passes only if
the old builder, run on that folder with that stride, wrote the same bytes, and the old lookups gave
the expected answer for each path that they were asked about. It isn't proved that they're asked
about all of those paths.

### The other parts
These are proved of `changes`:
- It only reads files, and no difference that it finds is at a damaged block's paths.
- Without PATHs, and on the first two conditions above, each difference that it finds is real. It
  misses none, apart from those at a damaged block's paths or beneath a folder that it reports.
- When paths are written as a list, it names each of them or a folder above it. A refresh can parse
  every item, though for `./` that's only tested.

These are proved of `--keep`:
- An index that isn't empty is replaced only after its bytes were written to a copy, and the copy
  was put at FILE. The copy is of the index as the run last read it.
- A save that succeeds reports a copy just when there was such an index, and then it did make one.
- Both files are written under hidden names first, and if that fails, neither is replaced.

These are proved too:
- Parsing a list gives each path that its lines stand for, with either kind of line end and with or
  without a byte-order mark, and no other. It refuses a list just if one of those is refused, or if
  `-z` was given and the list has a newline but no zero byte.
- A sound header's stride is always read. The summary says, on its second line, that the stride is
  now 64 just when the last index wasn't empty and had no sound header.
- Only one file is updated, or two with `--keep`, and only after the system has said that each is
  outside the folder, with links followed.
- No bytes can make the Stet code that decodes an index or a change list panic.

The limits in package.stet are enforced as it runs, so it can write only the `--index` and `--keep`
files.

### What is only tested
- The built program succeeds and gives the old builder's bytes, after random changes and damage on
  simulated and real disks, and on a simulated one that ignores case. A small change reuses most
  blocks, and the largest stride is about as quick as the usual one.
- The old builder writes what FORMAT.md says, and its lookups find every entry and notice damage.
- A list is read and passed on whole, the right paths in it are refused, and `./a/` means `a`.
- A kill, a power cut or a failing disk leaves the last index or the new one. Two refreshes at once
  keep each other's changes, even if one names the index by a link.
- Nothing in the folder changes, even if `--index` is any kind of link or goes through one, and no
  link inside the folder is followed.
- A new index or copy is private at each step of its save, and a file that was there keeps its mode.
- If the old builder or the old lookups die, the command exits 2, saves nothing and leaves no file.
- A folder that the sandbox refuses gets its own message, and one that you can't read doesn't.
- `changes` accepts a sound index, and gets its wording, counts, exit code and PATHs right, along with
  the numbers on an added or removed line. `--list` names no more than it has to, and a refresh by
  that list gives the old builder's bytes.
- A kept copy is whole, holds nothing else and survives a power cut. Other runs wait for it, the
  right FILEs are refused, and a failed check leaves FILE alone.

## Details and rare limits
### What a refresh doesn't notice
The index doesn't record its folder. With `--no-check`, nothing notices a wrong FOLDER, a hard link
that's listed under just one of its names, or damage that keeps a block's checksum. Even the check
passes a wrong FOLDER if `.` is listed.

### Lists
With `-z`, each path ends with a zero byte, and a list that has a newline but no zero byte is refused.

Lines may have Windows line ends, and a name may really end in a carriage return. So without `-z`, a
line that ends in one stands for two paths: the line as it is, and the line without that last byte.
Likewise, if a list starts with a byte-order mark (the bytes EF BB BF), with or without `-z`, its
first item stands for two: as it is, and without the mark. Anywhere else, a mark is part of a name.

A list may spell a name in any way that the disk accepts, as with other capitals on a Mac. But a disk
can't be asked about a name that has gone. So for what was removed or renamed, the list's spelling
may differ from the index's only in capitals and in the form of an accent, by Unicode's default rules.
Other spellings aren't recognized then, such as Windows' short names and trailing dots, Turkish `I`
for `ı`, invisible characters, other capitals in bytes that aren't UTF-8, or `;` for a Greek question
mark. List the index's own spelling for those, or the folder above.

### The stride
`rebuild --stride N` puts about N entries in a block, in place of 64. A refresh keeps the last index's
stride, and uses 64 if the file is missing or empty. If its header is damaged or cut short, the
refresh reads the whole folder, and the summary's second line is
`the header was damaged, so the stride is now 64`.

### The report of `changes`
The lines are in the index's order. A file is changed if its size or its time differs, and `was` is
its size in the index. An added or removed folder has one line, with its totals, for all that's
beneath it. A file that became a folder, or the reverse, is removed and added, and what became a link
is removed. The exit code is 0 only if all four counts are 0. A failure prints nothing on standard
output.

PATHs are written as for `lookup`, and the rest of the folder isn't walked. One that's in neither the
folder nor the index, spelled just so, is a failure, unless a damaged block could hold it.

The paths from a damaged block's first up to the next block's first get no line. Every damaged block
is counted, whatever the PATHs. If the index is missing or empty, its header or table is damaged, or
a block that has to be decoded makes no sense, the report is `no usable index`, with exit code 1.

`--list` ends each path with a newline, or with a zero byte if you add `-z`. If a line can't carry a
path, as when it holds a newline, the nearest folder above takes its place. With no usable index, the
list is `./`.

### The kept copy
The copy is saved byte for byte, even if the index is damaged or the new one is the same. If the last
index is missing or empty, FILE isn't made or changed, and the line about it isn't printed. A bad
list, a folder that can't be read or a failed check leaves FILE as it was too.

The command exits 2, names FILE and changes neither file if:
- FILE is the index itself, or doesn't begin as an index does, even with nothing to keep.
- There's an index to keep, and FILE is inside FOLDER or can't be written.

Once both files have been written, a kill or a disk failure may leave FILE replaced, or both. A run
starts again if another program changes the index, but a change just before the final rename is lost,
with no copy.

### Permissions and links
An index shows every name in its folder, so a new index or copy is private from other users, even
while it's being written. Whatever the umask, the group and others get no access, and with the usual
one its mode is 600. A file that's already there keeps its permissions. So one `chmod`, such as
`chmod g+r tmp/docs.idx`, opens it to a viewer under another account, though you have to repeat that
after you move a copy back. An index that others can already read needs a `chmod 600` to close it.

A link above `--index` or `--keep` that's changed during a run may not be noticed. If one above
`--index` is turned to the folder, the index may be saved there. It then replaces no document, which
is only tested.

### The old builder's sandbox
The old code runs in a sandbox, where it can only read. It may not read your home folder as a whole,
a folder above it, or some of the system's, such as those in /dev/shm. For such a FOLDER, `rebuild`
and a checked `refresh` say so and exit 2, and only `refresh --no-check` can index it. A folder inside
your home folder is fine. The sandbox also lacks root's right to read a folder whatever its
permissions are.

### When a run is cut short
If the summary can't be printed, the exit code is 101, or 141 for a closed pipe, but the index has
been saved.

If the process for the old builder and the old lookups dies while it's working, as when the system
runs out of memory, the command says so and exits 2. The index and any copy are as they were, with no
hidden files beside them. But if the small process that starts it has been killed too, before it's
needed, Stet's runtime says `the process that starts src/old_indexer has ended` and exits 101 at once.
Nothing is saved then either, and the next run that saves the same files removes the hidden ones.

### Speed
These times are with the folder in the system's cache. For ten new files among a million,
`refresh --no-check` took 0.05 s, or 0.25 s if all were in one folder. The old builder took 2 s, and
so does the check. For 500,000 files, `changes` took about 1.5 s, and 0.02 s for one PATH.

Listing most of the files is slower than a rebuild. If a listed name isn't ASCII, or the disk ignores
case, the names in its folder are read too, which takes about 1 s for each million. A long list takes
two or three times as long with Windows line ends, since each line is then two paths. So does a long
list of removals that are spelled otherwise than in the index.

## Finding your way in the code
The old C code is in legacy/, FORMAT.md describes an index, and NOTES.md has the remaining rules. In
src/, `main` reads the command line, `next_index` makes and checks an index, and `index_file` saves
it. The work is led by `refresh`, which opens with the main promises. It has `scan` read the stale
paths, and `patch` merge them into the blocks. Each file's first lines say what it's for.

A module's tests are beside it, those in src/scenarios/ run commands on a simulated machine, and the
scripts in test/ run the built program. `stet prove` and `stet test --scripts` check everything.
