# Notes

## Open questions about the spec
- **Should every refresh be checked?** The spec says that the command checks its result against a
  full rebuild, but that costs as much as the rebuild that it replaces. So it checks by default, and
  `--no-check` gives the quick update.
- **What is the old format?** The spec only sketches it, so FORMAT.md is our own. In it, a path's
  hash decides where a block starts. If blocks held a fixed number of entries instead, one new file
  would shift every later block, and none of those could be reused.

## Rules that must always hold
1. If I list everything that changed, I get the very bytes that the old builder would write.
2. Every folder's total is the sum of what's beneath it, even if my list left something out.
3. A block that fails its checksum is read again from the folder. Nothing in it is ever reused.
4. Unless I turn the check off, an index that the old code disagrees with is never saved.
5. The viewer always finds a whole index, the last one or the new one, and two refreshes at once
   don't lose each other's changes.
6. Nothing in my folder is changed, and nothing outside it gets into the index.
