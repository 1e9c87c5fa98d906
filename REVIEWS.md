# Reviews

## 2027-01-06, at 86ad076
One small bug, in a message. Outside the gaps that README.md and NOTES.md already name, I found no
wrong index, lost data, panic or slow case.

### What I tried
- About 10,900 random rounds of changes and damaged blocks, with odd names, links, pipes, extreme
  times and both kinds of line end. I compared `refresh`, `--keep`, `changes`, its PATHs and `--list`
  with a separate model written from FORMAT.md. In 4,000 more with incomplete lists, totals added up.
- One index cut at every length, and with each byte after the first 8 changed.
- 40 rounds of 12 refreshes at once, with the same `--keep`, different ones and none.
- A kill or a disk error at a few hundred system calls of a refresh with `--keep`.
- Odd and linked paths for `--index` and `--keep`, either file replaced during a run, read-only files,
  unreadable folders, one index inside another's folder, and `changes` piped into `refresh`.
- A million files with long names, at strides 1, 64 and 65,535, where the slowest run took 16 s. Also
  60,000 PATHs, and a folder 1,100 deep.

I didn't try a disk that ignores case, a power cut, or damage that keeps a block's checksum.

### Bugs
1. **Minor: one refusal of `--keep` blames the index, and doesn't name FILE.** It happens when FILE
   is a folder, and `--index` is a link in it that leads elsewhere:

       mkdir docs store; ln -s ../real.idx store/docs.idx; ln -s store backups
       tmp/main rebuild docs --index store/docs.idx
       tmp/main rebuild docs --index store/docs.idx --keep backups

   It should say that it can't keep a copy in `backups`, as it does with `--index real.idx`, since
   TICKET.md and README.md say that a refusal names FILE. It printed
   `Limits: denied a read of "store/docs.idx"`, advice to edit package.stet, and
   `stopped: the foreign module src/old_indexer can't start`. So did `--keep store`. The exit code
   was 2, as it should be.

### For the owner to decide
Each of these is documented or looks deliberate, but could hurt. I saw each happen.
1. **Repeating a mistake loses the kept copy.** After running
   `echo . | tmp/main refresh WRONG - --index i --keep k` twice, both files describe the wrong folder.
   Both runs passed the check. The ticket does ask for a copy even when the new index is the same.
2. **A `chmod 600` during a run is undone.** The index went back to 644, with no warning.
3. **An index that's moved in just before the final rename is lost.** The run said
   `kept a copy of the last index`, but FILE held the index before that one, against rules 12 and 13.
   I had to delay the rename to hit this. An earlier move is noticed, and that index is kept.
4. **A failing disk can cost the earlier copy.** With an error in the sync after the copy's rename, the
   run exited 2 with `can't keep a copy in k`, but k had been replaced. The ticket says that both
   files stay as they were. With an error in the last sync, it exits 2 with both replaced.
5. **With `--no-check`, a misread list leaves a stale index, and exits 0.** I saw that with a list
   that starts with a byte-order mark, as some Windows tools write, one of lines given with `-z`,
   `changes` piped in without `--list`, a failed `changes`, and a hard link listed under one name.
   With a wrong FOLDER, the listed paths were dropped from the index.
6. **Moving the copy back can lock the viewer out.** An index with mode 640 came back with 600.
7. **`rebuild` without `--stride` resets the stride.** It went from 8 to 64, with no notice.
8. **An index with damage in its first 8 bytes is refused even with `--keep`,** and the message says
   to remove it. The ticket says that a damaged index is kept.
9. **A link above `--index` that's turned to the folder** while a run waits for another gets the index
   saved in the folder. With `--keep`, the same attempt was refused.

### What's called proved
In a scratch copy I made these four slips at once, and `stet prove` still passed. None is in the
program, and README.md now names each gap.
- `rebuild` ignores `--keep` at the usual stride.
- The new index's bytes are added to the end of the copy, and the index is saved empty.
- The check asks the old lookups about no path at all.
- `changes` without PATHs compares nothing.

## 2027-01-06, at 099a46d
A second look at the same code, where the review above didn't go. I found three bugs, and didn't
retry its findings.

### What I tried
- Other places for FOLDER: a home folder, those above and beneath it, system folders, `..`, and one
  that holds the program.
- `lookup` and PATHs that look like options. Pipes, devices and closed input as the list or the index,
  odd and 254-byte names for the index and the copy, and a list that's cut short as it's printed.
- 3,400 indexes with bad blocks or tables but right checksums, through `lookup`, `changes` and
  `refresh`. Nothing crashed, and no checked refresh saved a wrong index.
- 6,400 runs while folders were being moved, removed and swapped for links that lead outside. Nothing
  from outside got in. Eleven refreshes exited 2, for a path that had just gone or become a link.
- Access lists, attributes, another owner, hard links to the index, a low limit on open files, Ctrl-C,
  and a kill of the old builder's process alone.
- Totals of 2^63 − 1 and 2^63 bytes, and an index of 1.2 GB, whose checked refresh took 39 s.
- The real `main` on a simulated disk that ignores case, from a test in a scratch copy.

I didn't try a real disk that ignores case, or a power cut.

### Bugs
1. **Where the disk ignores case, a removed file stays in the index if it's listed in other capitals.**
   I saw this on the simulated disk, with `ignores_case = true`. I indexed `docs`, which held `b/c.txt`
   (5 bytes), removed that file, and gave `b/C.TXT` to `refresh docs - -i index --no-check`.

   The entry should go, since README.md says that a complete list may "spell a name in another way that
   the disk accepts". The refresh exited 0 with `0 removed`. `lookup b/c.txt` still found the file, and
   `lookup b` gave `bytes=5 files=1` for an empty folder. Listing `B/c.txt` does remove it, and a changed
   file that's listed in other capitals does get in. NOTES.md promises less than README.md, as it speaks
   only of a path that the disk finds. The check can't run on that disk, so I didn't try it.
2. **The user's home folder can't be rebuilt or checked,** and nor can the folder above it.

       mkdir -p users/ann/Documents; echo Hello > users/ann/Documents/a.txt
       HOME=$PWD/users/ann tmp/main rebuild users/ann --index home.idx

   It should write the index. The folder can be read, the index is outside it, and the only place
   that NOTES.md rules out is /dev/shm. It printed `refresher: Permission denied: users/ann` and exited
   2, even for root. So did `refresh` with its check, which is the default. The message sends the user
   to look at permissions that are fine. `refresh --no-check` and `changes` work on that folder, and
   `rebuild` works on `users/ann/Documents`.
3. **Minor: if the old builder is killed, the run panics, with the exit code of a saved index.** I ran
   `rebuild docs --index i --keep k` on 200,000 files, and sent SIGKILL to the builder's process alone,
   as the system may when memory runs out. It should give a message and exit 2, as README.md says of
   "any other failure". It printed `Panic at std/foreign.stet:193` and a stack trace, left two hidden
   drafts behind, and exited 101. The index was unchanged, but README.md's only meaning for 101 is
   that the index was saved and the summary couldn't be printed. A checked refresh with `--keep`
   under `ulimit -n 16` also panicked with 101.

### For the owner to decide
1. **`changes` can call an index with wrong totals up to date.** I damaged the top folder's total in a
   way that kept the block's checksum. `lookup .` gave 5160979994617 bytes in place of 4398046523449,
   `changes` exited 0, and `refresh --no-check` kept the block. README.md names this gap, though not
   for `changes`. A checked refresh did fail, with `the same files, but other bytes`, which doesn't
   say that `rebuild` is the way out. For 164 of the 3,400 indexes, even listing `.` failed so.
2. **A viewer that reads the index by a hard link is left with the last one.** After a refresh, the
   other name still had the old bytes, with no warning. That comes with saving by a rename.
