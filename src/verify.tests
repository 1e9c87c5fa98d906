import ./samples { file }

fn built(tree: [Entry], stride: Stride = 2) -> List<u8> { OldIndexer.build_from(tree, stride) }

// The old builder is made to answer that the folder holds `theirs`.
fn compare(ours: [u8], theirs: [Entry]) {
  OldIndexer.build.answer_next(built(theirs))
  against_rebuild(ours, "docs", 2)
}

test "a mismatch names the first path that was added, removed or changed" {
  tree = samples.small_tree()
  expect compare(built(tree), tree) succeeds

  at = each(1, 3, 5, 6)
  var without = copy tree, changed = copy tree
  _ = without.remove(at)
  changed[at].details = :file(9, 9)
  for (ours, theirs) in [(copy tree, copy without), (without, copy tree), (tree, changed)] {
    compare(built(ours), theirs) catch Mismatch(found) {
      expect found is :unlisted_changes([only]) and only.path == tree[at].path
      expect "{found}".contains("differs at {paths.shown(tree[at].path)},")
      continue
    }

    expect false
  }
}

test "the same entries in other bytes aren't good enough" {
  expect compare(built(samples.small_tree(), 1), samples.small_tree()) fails Mismatch.other_bytes
  expect compare([], samples.small_tree()) fails Mismatch.other_bytes
}

test "the old lookups have to find what was written, and not what was removed" {
  tree = samples.small_tree()
  good = Patched { file: built(tree), entries: tree, removed: ["/gone".bytes], work: patch.Work {} }
  expect through_lookups(good) succeeds
  expect through_lookups(Patched {
    ..good,
    entries: [each(file("/a.txt", 2, -1), file("/b", 1))],
  }) fails Mismatch.wrong_lookup(_)

  expect through_lookups(Patched { ..good, removed: ["/a/".bytes] }) fails Mismatch.wrong_lookup(_)
}
