import crc
import ./old_indexer { OldIndexer }
import ./samples { Leaf, SmallStride, file, folder }

// Patches the index of one tree into that of another. Just the paths that differ are stale.
fn patched(before: [Entry], after: [Entry], stride: Int) -> Patched {
  differing = before.filter(entry => not stands(entry, after))
    + after.filter(entry => not stands(entry, before))
  stale =
    Spans.of(differing.map(entry => Span { from: entry.path, to: concat([entry.path, "\0"]) }))
  last = OldIndexer.build_from(before, stride)
  apply(Index.read(last), stale, after.filter(entry => stale.has(entry.path)))
}

fn stands(entry: Entry, tree: [Entry]) -> Bool {
  if entry.details is :folder(_) {
    tree.any(other => other.path == entry.path)
  } else {
    tree.has(entry)
  }
}

test "a patched index has the old builder's bytes" (
  kept: List<Leaf>,
  gone: List<Leaf>,
  added: List<Leaf>,
  stride: SmallStride,
) {
  before = samples.tree_of(kept + gone)
  after = samples.tree_of(kept + added)
  result = patched(before, after, stride)
  expect result.file == OldIndexer.build_from(after, stride)
  expect result.entries.all(entry => after.has(entry))
  expect result.removed
    == before.map(entry => copy entry.path).filter(path => after.all(entry => entry.path != path))
}

// With a stride of 1, each entry has a block of its own.
test "only the changed file's block and its folders' are written" {
  var after = samples.small_tree()
  after[3] = file("/a/b.txt", 100_000, 1_700_000_000)  // This lengthens all three blocks.
  expect patched(samples.small_tree(), after, 1).work
    == Work { reused_blocks: 4, moved_blocks: 4, written_blocks: 3, redone_totals: 2 }
}

test "with nothing stale, every block stays closed and in its place" {
  result = patched(samples.small_tree(), samples.small_tree(), 1)
  expect result.work == Work { reused_blocks: 7 } and result.entries.is_empty()
}

test "blocks beneath an unchanged folder aren't opened" {
  before = [folder("/"), folder("/a/")] + List.filled_by(500, n => file("/a/{n.zero_pad(3)}", n))
  result = patched(before, before + [file("/b", 1)], 2)
  expect result.file == OldIndexer.build_from(before + [file("/b", 1)], 2)
  expect result.entries.size <= 2 * 8 + 1  // The first block, the last and the new file.
}

// Where blocks end because they're full, one more entry moves all the later ends.
test "an unchanged block is written again if the old builder would cut it elsewhere" {
  files = List
    .filled_by(100, n => file("/a/{n.zero_pad(2)}", n))
    .filter(entry => crc.crc32(0, entry.path) % 2 == 1)
  whole = [folder("/"), folder("/a/")] + files
  var short = copy whole
  _ = short.remove(each(2..20))
  expect patched(whole, short, 2).file == OldIndexer.build_from(short, 2)
  expect patched(short, whole, 2).file == OldIndexer.build_from(whole, 2)
}

test "a folder can't go and leave its contents behind" {
  without_folder = samples.small_tree().filter(entry => entry.path != "/a/c/".bytes)
  expect patched(samples.small_tree(), without_folder, each(1, 64)) fails Orphan {}
}
