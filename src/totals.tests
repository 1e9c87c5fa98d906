import ./samples { Leaf, file, folder }

test "every total is the sum of all that's beneath it" (leaves: List<Leaf>) {
  tree = samples.tree_of(leaves)
  var redone = tree.map(entry => {
    if entry.details is :folder(_) {
      Entry { ..entry, details: :folder(Totals { bytes: 7 }) }
    } else {
      copy entry
    }
  })

  redo(edit redone, Spans.of([paths.everything()]))
  expect redone == tree
}

test "a folder that isn't stale is counted without its contents" {
  var tree = [folder("/"), folder("/a/", 50, 5, 2), folder("/b/", 9, 9, 9), file("/b/c", 1)]
  redo(edit tree, Spans.of([paths.folder_span("/b/gone")]))
  expect tree
    == [folder("/", 51, 6, 4), folder("/a/", 50, 5, 2), folder("/b/", 1, 1, 0), file("/b/c", 1)]
}

test "totals that don't fit are refused" {
  var tree = [folder("/"), file("/a", Int.max_value()), file("/b", 1)]
  expect redo(edit tree, Spans.of([paths.everything()])) fails TooLarge {}
  expect redo(edit tree[..2], Spans.of([paths.everything()])) succeeds
}
