# Reviews

## 2027-01-06, at 86ad076
One small bug, in a message. Outside the gaps that README.md and NOTES.md already name, I found no
wrong index, lost data, panic or slow case.

### What I tried
- About 10,900 random rounds of changes and damaged blocks, with odd names, links, pipes, extreme
  times and both kinds of line end. I compared `refresh`, `--keep`, `changes`, its PATHs and `--list`
  with a separate model written from FORMAT.md. In 4,000 more with incomplete lists, totals added up.
- One index cut at every length, and with each byte after the first 8 changed.
- 40 rounds of 12 refreshes at once, with the same `--keep`, different ones and none.
- A kill or a disk error at a few hundred system calls of a refresh with `--keep`.
- Odd and linked paths for `--index` and `--keep`, either file replaced during a run, read-only files,
  unreadable folders, one index inside another's folder, and `changes` piped into `refresh`.
- A million files with long names, at strides 1, 64 and 65,535, where the slowest run took 16 s. Also
  60,000 PATHs, and a folder 1,100 deep.

I didn't try a disk that ignores case, a power cut, or damage that keeps a block's checksum.

### Bugs
1. **Minor: one refusal of `--keep` blames the index, and doesn't name FILE.** It happens when FILE
   is a folder, and `--index` is a link in it that leads elsewhere:

       mkdir docs store; ln -s ../real.idx store/docs.idx; ln -s store backups
       tmp/main rebuild docs --index store/docs.idx
       tmp/main rebuild docs --index store/docs.idx --keep backups

   It should say that it can't keep a copy in `backups`, as it does with `--index real.idx`, since
   TICKET.md and README.md say that a refusal names FILE. It printed
   `Limits: denied a read of "store/docs.idx"`, advice to edit package.stet, and
   `stopped: the foreign module src/old_indexer can't start`. So did `--keep store`. The exit code
   was 2, as it should be.

### For the owner to decide
Each of these is documented or looks deliberate, but could hurt. I saw each happen.
1. **Repeating a mistake loses the kept copy.** After running
   `echo . | tmp/main refresh WRONG - --index i --keep k` twice, both files describe the wrong folder.
   Both runs passed the check. The ticket does ask for a copy even when the new index is the same.
2. **A `chmod 600` during a run is undone.** The index went back to 644, with no warning.
3. **An index that's moved in just before the final rename is lost.** The run said
   `kept a copy of the last index`, but FILE held the index before that one, against rules 12 and 13.
   I had to delay the rename to hit this. An earlier move is noticed, and that index is kept.
4. **A failing disk can cost the earlier copy.** With an error in the sync after the copy's rename, the
   run exited 2 with `can't keep a copy in k`, but k had been replaced. The ticket says that both
   files stay as they were. With an error in the last sync, it exits 2 with both replaced.
5. **With `--no-check`, a misread list leaves a stale index, and exits 0.** I saw that with a list
   that starts with a byte-order mark, as some Windows tools write, one of lines given with `-z`,
   `changes` piped in without `--list`, a failed `changes`, and a hard link listed under one name.
   With a wrong FOLDER, the listed paths were dropped from the index.
6. **Moving the copy back can lock the viewer out.** An index with mode 640 came back with 600.
7. **`rebuild` without `--stride` resets the stride.** It went from 8 to 64, with no notice.
8. **An index with damage in its first 8 bytes is refused even with `--keep`,** and the message says
   to remove it. The ticket says that a damaged index is kept.
9. **A link above `--index` that's turned to the folder** while a run waits for another gets the index
   saved in the folder. With `--keep`, the same attempt was refused.

### What's called proved
In a scratch copy I made these four slips at once, and `stet prove` still passed. None is in the
program, and README.md now names each gap.
- `rebuild` ignores `--keep` at the usual stride.
- The new index's bytes are added to the end of the copy, and the index is saved empty.
- The check asks the old lookups about no path at all.
- `changes` without PATHs compares nothing.
