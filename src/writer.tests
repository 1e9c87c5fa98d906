import ./index { Index }
import ./old_indexer { OldIndexer }
import ./samples { Leaf, SmallStride }

fn written(tree: [Entry], stride: Stride) -> List<u8> {
  var writer = Writer.new(stride)
  for entry in tree { writer.add(entry) }
  writer.finish()
}

test "it writes the old builder's bytes" (leaves: List<Leaf>, stride: SmallStride) {
  tree = samples.tree_of(leaves)
  expect written(tree, stride) == OldIndexer.build_from(tree, stride)
}

test "a block ends when it's full, even if no path would start another" {
  files = List
    .filled_by(100, n => samples.file("/{n.zero_pad(2)}", 0))
    .filter(entry => crc.crc32(0, entry.path) % 2 == 1)
  tree = [samples.folder("/", 0, files.size)] + files
  file = written(tree, 2)
  expect file == OldIndexer.build_from(tree, 2)
  expect Index.read(file).slots.size == tree.size.ceil_div(8)
}

test "a block is reused only where the old builder would cut one" {
  // With a stride of 2, a path starts a block if its checksum is even.
  expect ["/a", "/d", "/e", "/h"].map(path => crc.crc32(0, path) % 2) == [0, 1, 1, 0]
  file = written([samples.folder("/", 0, 1), samples.file("/d", 0)], 2)
  last = Index.read(file)
  :intact(block) = last.slots[0] else panic("nothing was damaged")

  var writer = Writer.new(2)
  expect writer.reuse(block, "/e".bytes) is none
  expect writer.reuse(block, each<[u8]?>("/h".bytes, none)) == header_size
  expect writer.finish() == file
}
