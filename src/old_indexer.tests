import codec
import file_details
import system { FakeDisk }
import ./samples { file, folder }

with Fs, Disk, FileInfo, FileControl = FakeDisk.new()

// These bytes were worked out from FORMAT.md, without the C code.
test "the builder writes the documented format" {
  built =
    OldIndexer.build_from([file("/c", 1, 5), file("/a/b", 300, -1), folder("/"), folder("/a/")], 64)
  expect codec.hex(built)
    == [
      "464f4c44494458314000000001000000000000003e0000000000000011998c50444e5609",
      "00012fad020201",    // / has 301 bytes, 2 files and 1 folder.
      "0102612fac020100",  // /a/
      "030162ac0201",      // /a/b
      "010163010a",        // /c
      "241a04347848b9012f",
    ].join("")
}

test "with a stride of 1, every entry starts a block" {
  expect OldIndexer.build_from(samples.small_tree(), 1).le64(12) == 7
}

test "the builder refuses totals that don't fit, and a tree with no top" {
  huge = [folder("/"), file("/a", Int.max_value()), file("/b", 1)]
  expect OldIndexer.build_from(huge[..2], 64) succeeds
  expect OldIndexer.build_from(huge, 64) fails glue.LibraryError { .. }
  expect OldIndexer.build_from(huge[1..2], 64) fails glue.LibraryError { .. }
  expect OldIndexer.build_from([], 64) fails glue.LibraryError { .. }
}

test "lookups find every entry, in either order, and nothing else" {
  tree = if each(true, false) { samples.small_tree() } else { samples.small_tree().reversed() }
  index = OldIndexer.build_from(tree, each(1, 2, 3, 64))
  answers = OldIndexer.look_up(index, tree.map(entry => copy entry.path))
  for at, entry in tree { expect answers[at] == entry.details }

  absent = ["", "/a", "/a.txt/", "/a/c/d", "/z", "0"].map(path => copy path.bytes)
  expect OldIndexer.look_up(index, absent).all(answer => answer is none)
}

test "lookups notice damage to any byte, and a cut at any point" {
  tree = samples.small_tree()
  wanted = tree.map(entry => copy entry.path)
  index = OldIndexer.build_from(tree, 2)
  for at in 0..index.size {
    var damaged = copy index
    damaged[at] ^= 0x10
    expect OldIndexer.look_up(damaged, wanted) fails glue.LibraryError { .. }
    expect OldIndexer.look_up(index[..at], wanted) fails glue.LibraryError { .. }
  }
}

// The lookups go on from where the last one stopped, if they can.
test "no answer depends on what was asked before" (
  leaves: List<samples.Leaf>,
  others: List<samples.Names>,
  picks: List<u16>,
  stride: samples.SmallStride,
) {
  tree = samples.tree_of(leaves)
  known = tree.map(entry => copy entry.path)
    + others.map(names => "/{samples.joined(names)}".into_bytes())
  picked = picks.map(pick => copy known[Int(pick) % known.size])
  asked = picked + picked.sorted()
  answers = OldIndexer.look_up(OldIndexer.build_from(tree, stride), asked)
  expect answers == asked.map(path => tree.first_where(entry => entry.path == path)?.details)
}

test "the sandbox is blamed only if it refuses a folder that the user can read" {
  (is_denied, can_read) = (each(true, false), each(true, false))
  io.make_folders("docs")
  if not can_read { file_details.chmod("docs", each(0, 0o100)) }
  OldIndexer.build.answer_next(glue.LibraryError { message: "its own words" })
  OldIndexer.is_denied.answer_next(is_denied)
  if is_denied and can_read {
    expect rebuild("docs", 64) fails KeptOut { folder: "docs" }
  } else {
    expect rebuild("docs", 64) fails glue.LibraryError { message: "its own words" }
  }
}
