import ./old_indexer { OldIndexer }
import ./samples { intact_entries }

test "it reads what the old builder wrote" {
  stride = each(1, 2, 3, 64)
  file = OldIndexer.build_from(samples.small_tree(), stride)
  index = Index.read(file)
  expect index.stride == stride and intact_entries(index) == samples.small_tree()
}

test "the largest sizes and the furthest times are read back" {
  tree = [
    samples.folder("/", Int.max_value(), 2),
    samples.file("/a", Int.max_value(), Int.min_value()),
    samples.file("/b", 0, Int.max_value()),
  ]

  file = OldIndexer.build_from(tree, 64)
  expect intact_entries(Index.read(file)) == tree
}

test "a damaged byte loses its own block, or all of them if it's in the header or the table" {
  tree = samples.small_tree()
  file = OldIndexer.build_from(tree, 1)
  table_offset = Int(file.load_le64(20))
  for at in 0..file.size {
    var damaged = copy file
    damaged[at] ^= 1
    index = Index.read(damaged)
    kept = intact_entries(index)
    expect kept.size == if header_size <= at < table_offset { tree.size - 1 } else { 0 }
    for entry in tree {
      is_lost = index.slots.any(slot => slot is :damaged(span) and span.has(entry.path))
      expect is_lost != kept.has(entry)
    }
  }
}

test "whatever a table says, each path belongs to just one slot" (position: u16, byte: u8) {
  var file = OldIndexer.build_from(samples.small_tree(), 1)
  at = Int(position) % file.size
  file[at] = byte
  samples.reseal(edit file)
  index = Index.read(file)
  for entry in samples.small_tree() {
    expect index.slots.count(slot => slot.span().has(entry.path)) == 1
  }
}

test "of the paths that are asked for, it names just those that it holds" {
  index = Index.read(OldIndexer.build_from(samples.small_tree(), each(1, 2, 64)))
  held = ["/", "/a/c/", "/a0.txt"].map(path => copy path.bytes)
  absent = ["", "/a", "/a/b/", "/z/", "0"].map(path => copy path.bytes)
  expect index.held_among(Set.of(absent + held)) == Set.of(held)
  expect Index.blank(64).held_among(Set.of(held)).is_empty()
}
