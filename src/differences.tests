import ./samples { Leaf, file, folder }

test "a line gives the new numbers of what was added, and the old ones of what was removed" {
  now = [
    folder("/", 34, 4, 1),
    file("/a", 3),
    file("/a.txt", 1, 7),
    file("/a0.txt", 21, 6),
    folder("/b\n/", 9, 1),
    file("/b\n/c", 9),
  ]

  expect lines(between(samples.small_tree(), now)) == """
    added ./a bytes=3
    changed ./a.txt bytes=1 was=1
    removed ./a/ bytes=300 files=2 folders=1
    changed ./a0.txt bytes=21 was=20
    added ./b\u{fffd}/ bytes=9 files=1 folders=0

    """
}

test "the differences are those of a plain search" (
  kept: List<Leaf>,
  before: List<Leaf>,
  after: List<Leaf>,
) {
  (was, now) = (samples.tree_of(kept + before), samples.tree_of(kept + after))
  expect between(was, now) == samples.slow_differences(was, now, _ => true)
  expect between(was, was).is_empty()
}
