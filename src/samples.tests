// Entries for the tests of several modules.
import crc
import ./differences { Difference }
import ./entries { Amount, Entry, Totals }
import ./index { Index }
import ./tree as trees

pub fn file(path: Str, size: Amount, modified: Int = 0) -> Entry {
  Entry { path: copy path.bytes, details: :file(size, modified) }
}

pub fn folder(path: Str, bytes: Amount = 0, files: Amount = 0, folders: Amount = 0) -> Entry {
  Entry { path: copy path.bytes, details: :folder(Totals { bytes, files, folders }) }
}

// In the order of an index, and with the right totals.
pub fn small_tree() -> List<Entry> {
  [
    folder("/", 321, 4, 2),
    file("/a.txt", 1, -1),
    folder("/a/", 300, 2, 1),
    file("/a/b.txt", 100, 1_700_000_000),
    folder("/a/c/", 200, 1, 0),
    file("/a/c/d.txt", 200, 5),
    file("/a0.txt", 20, 6),
  ]
}

// Makes the checksums of an index's table and header fit whatever those now hold.
pub fn reseal(edit index: List<u8>) {
  table_offset = min(index.load_le64(20), u64(index.size))
  index.store_le32(28, crc.crc32(0, index[Int(table_offset)..]))
  index.store_le32(32, crc.crc32(0, index[..32]))
}

// Gives the table the wrong number of entries for the first block, which has just the top.
pub fn miscount_first_block(edit index: List<u8>) {
  count_at = Int(index.load_le64(20)) + 2
  index[count_at] = 2
  reseal(edit index)
}

pub fn intact_entries(index: Index) -> List<Entry> {
  var found = List<Entry>()
  for slot in index.slots {
    if slot is :intact(block) { found.append(block.entries()) }
  }

  found
}

// All that a new index holds, which can have no damage.
pub fn entries_of(file: [u8]) -> List<Entry> {
  index = Index.read(file)
  expect index.slots.all(slot => slot is :intact(_))
  intact_entries(index)
}

// There are few names, so that generated paths often meet. Several sort just beside "a/".
pub table Name | text: Str {
  a            | "a"
  before_slash | "a.b"
  after_slash  | "a0"
  b            | "b"
  accented     | "é"
}

pub type Names = List<Name> where 1 <= it.size <= 4
pub type SmallStride = Int where 1 <= it <= 4

pub fn joined(names: [Name]) -> Text { names.map(name => name.text).join("/") }

// A file, with the folders above it.
pub data Leaf { names: Names, size: u32, modified: Int }

// The totals are added up in the slow and obvious way.
pub fn tree_of(leaves: [Leaf]) -> List<Entry> {
  // The proofs start from such a tree, and the tests find that the old builder writes this one.
  tested claim trees.is_tree(result)

  var files = Map<Text, Leaf>(), folders = Set.of<Text>(["/"])
  for leaf in leaves {
    files["/{joined(leaf.names)}"] = leaf
    for depth in 1..leaf.names.size { _ = folders.add("/{joined(leaf.names[..depth])}/") }
  }

  var tree = files.map((path, leaf) => file(path, Int(leaf.size), leaf.modified))
  for path in folders {
    sizes =
      files.keys().filter(other => other.starts_with(path)).map(other => Int(files[other].size))
    tree.push(
      folder(path, sizes.sum(), sizes.size, folders.count(other => other.starts_with(path)) - 1)
    )
  }

  tree.sorted_by(entry => entry.path[..])
}

// What a report should have, about just the paths that are compared.
pub fn slow_differences(
  was: [Entry],
  now: [Entry],
  is_compared: fn([u8]) -> Bool,
) -> List<Difference> {
  var all = List<Difference>()
  for entry in was {
    if not now.any(other => other.path == entry.path) {
      all.push(Difference { path: entry.path, kind: :removed(entry.details) })
    }
  }

  for entry in now {
    earlier = was.first_where(other => other.path == entry.path) else {
      all.push(Difference { path: entry.path, kind: :added(entry.details) })
      continue
    }

    if entry != earlier and (entry.details, earlier.details) is (:file(size, _), :file(had, _)) {
      all.push(Difference { path: entry.path, kind: :changed(size, had) })
    }
  }

  all.retain(line => is_compared(line.path))
  folders = all.map(line => copy line.path).filter(path => path.ends_with("/"))
  all.retain(line => not folders.any(path => line.path.starts_with(path) and line.path != path))
  all.sorted_by(line => line.path[..])
}
