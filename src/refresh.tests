import system { FakeDisk }
import ./disks {
  Flips, Picks, Step, Steps, all_entries, damaged_index, path_at, picked_place, rebuilt, take_steps,
}
import ./old_indexer { OldIndexer }
import ./samples { Leaf, Names, SmallStride }

with Fs, Disk, FileInfo, FileControl = FakeDisk.new()

fn refreshed(last: [u8], changed: [List<u8>]) -> Refreshed {
  list = ChangeList { places: changed, excuses: Excuses { line_end: true } }
  refresh(io.Folder.open_to_read("docs"), Index.read(last), list)
}

test "a complete list gives the old builder's bytes, whichever blocks are damaged" (
  first: Steps,
  then: Steps,
  flips: Flips,
  stride: SmallStride,
) {
  last = damaged_index(first, stride, flips).file
  changed = take_steps(then)
  result = refreshed(last, changed)
  expect result.patched.file == rebuilt(stride)
  expect result.started_over == Index.read(last).is_blank()
}

test "the totals add up even if the list leaves changes out" (
  first: Steps,
  unlisted: Steps,
  listed: Steps,
  flips: Flips,
  stride: SmallStride,
) {
  last = damaged_index(first, stride, flips).file
  _ = take_steps(unlisted)
  file = refreshed(last, take_steps(listed)).patched.file

  held = samples.entries_of(file)

  // The old builder adds up the totals afresh.
  expect file == OldIndexer.build_from(held, stride)
  expect held[1..].all(entry => held.any(other => other.path[..] == paths.parent(entry.path)))
}

test "each block that was changed is counted as damaged, however the refresh goes on" (
  first: Steps,
  unlisted: Steps,
  flips: Flips,
  stride: SmallStride,
) {
  damaged = damaged_index(first, stride, flips)
  _ = take_steps(unlisted)
  expect refreshed(damaged.file, []).damaged_blocks == damaged.lost.size
}

// The proofs take it as a condition that each scan sees what's on the disk. This tries that.
fn refresh_of(disk: [Entry], last: [u8], changed: [List<u8>]) {
  tested claim scan.has_seen(disk) and scan.has_seen_real_paths()

  _ = refreshed(last, changed)
}

test "each scan gives just what the disk has at the paths that are wanted" (
  first: Steps,
  then: Steps,
  flips: Flips,
  stride: SmallStride,
) {
  last = damaged_index(first, stride, flips).file
  changed = take_steps(then)
  expect refresh_of(all_entries(), last, changed) succeeds
}

fn three_files() -> List<u8> {
  _ = take_steps([:write([:a, :a], 1, 0), :write([:a, :b], 2, 0), :write([:b, :a], 3, 0)])
  rebuilt(1)
}

// Where the block that starts with this path has its last byte.
fn end_of_block(file: [u8], path: Str) -> Int {
  for slot in Index.read(file).slots {
    if slot is :intact(block) and block.row.span.from == path.bytes {
      return block.row.offset + block.row.size - 1
    }
  }

  panic("every path starts a block")
}

test "a damaged block is read from the folder, and an intact one isn't" {
  var last = three_files()
  at = end_of_block(last, "/a/b")
  last[at] ^= 2  // It would still decode, with another time.
  _ = take_steps([:write([:a, :b], 20, 0)])
  expected = rebuilt(1)
  _ = take_steps([:write([:b, :a], 30, 0)])

  result = refreshed(last, [])
  expect result.patched.file == expected
  expect result.damaged_blocks == 1 and result.read_count == 1
}

test "it starts over if a damaged block's folder has gone and wasn't listed" {
  var last = three_files()
  at = end_of_block(last, "/a/")
  last[at] ^= 1
  io.remove_tree("docs/a")
  result = refreshed(last, [])
  expect result.started_over and result.patched.file == rebuilt(1)
}

test "it starts over if the table says something untrue of a block" {
  var last = three_files()
  samples.miscount_first_block(edit last)
  result = refreshed(last, ["/b/a".bytes])
  expect result.started_over and result.patched.file == rebuilt(1)
}

test "a list that names only the files of a removed folder is enough" {
  last = three_files()
  io.remove_tree("docs/a")
  expect refreshed(last, ["/a/a".bytes, "/a/b".bytes]).patched.file == rebuilt(1)
}

test "listing the top reads everything once, and still reuses what's the same" {
  last = three_files()
  result = refreshed(last, ["/a/a".bytes, []])
  expect result.patched.file == last
    and result.read_count == 6
    and result.patched.work.reused_blocks == 6
}

test "on a disk that ignores case, a file that's renamed to capitals isn't kept under both names" {
  Fs.ignores_case = true
  last = three_files()
  io.rename("docs/a/b", "docs/a/B")
  expect refreshed(last, ["/a/b".bytes, "/a/B".bytes]).patched.file == rebuilt(1)
}

// It's in capitals, or else its accent is a character of its own.
fn respelled(name: Str) -> Text {
  if name.is_ascii() { name.upper_ascii() } else { name.replace("é", "e\u{301}") }
}

// Gives some files and folders another spelling, and returns both paths of each.
fn respell(picks: [u16]) -> List<List<u8>> {
  var changed = List<List<u8>>()
  for pick in picks {
    from = picked_place(pick) else continue
    folder = from.cut_last('/').0
    to = folder + respelled(from[folder.size..])
    io.rename(path_at(from), path_at(to), durable: false)
    changed += [from.into_bytes(), to.into_bytes()]
  }

  changed
}

test "where a name has several spellings, the index has just the one that its folder lists" (
  first: Steps,
  renamed: Picks,
  then: Steps,
  flips: Flips,
  stride: SmallStride,
) {
  Fs.ignores_case = true
  last = damaged_index(first, stride, flips).file
  changed = respell(renamed) + take_steps(then)
  expect refresh_of(all_entries(), last, changed) succeeds
  expect refreshed(last, changed).patched.file == rebuilt(stride)
}

test "a change is found even if the list spells its path in another way that the disk accepts" (
  first: Steps,
  names: Names,
  depth: u8,
  stride: SmallStride,
) {
  Fs.ignores_case = true
  _ = take_steps(first + [Step.write(names, 1, 0)])
  last = rebuilt(stride)
  _ = take_steps([:write(names, 2, 0)])
  var listed = names.map(name => "{name.text}")
  at = Int(depth) % listed.size
  listed[at] = respelled(listed[at])
  expect refreshed(last, ["/{listed.join("/")}".into_bytes()]).patched.file == rebuilt(stride)
}

test "where case matters, names that differ only in it are read one by one" {
  last = three_files()
  io.save("docs/a/B", "new")
  result = refreshed(last, ["/a/B".bytes, "/a/A".bytes, "/b/a".bytes])
  expect result.patched.file == rebuilt(1) and result.read_count == 2
}

test "a name that's too long for the disk is a failure, unless a line end may have made it so" {
  last = three_files()
  name = each("nn", "00", "é") + "0".repeat(253)
  io.save("docs/a/{name}", "new")
  expect refreshed(last, ["/a/{name}\r".into_bytes(), "/a/{name}".into_bytes()]).patched.file
    == rebuilt(1)
  expect refreshed(last, ["/a/{name}0".into_bytes()]) fails io.Error { reason: :invalid, .. }
}

test "a name that some list could excuse fails only when it's read, after any start over" {
  var last = three_files()
  listed = "/\u{feff}{"n".repeat(253)}".into_bytes()
  expect refreshed(last, [copy listed]) fails io.Error { reason: :invalid, .. }
  samples.miscount_first_block(edit last)
  expect refreshed(last, [listed]).started_over
}

test "on a disk that ignores case, a removal may be listed in another spelling" {
  Fs.ignores_case = true
  _ = take_steps([:write([:accented], 4, 0)])
  last = three_files()
  (removed, listed) = each(("a/b", "/a/B"), ("a", "/A"), ("é", "/e\u{301}"))
  io.remove_tree(system.any_path("docs/{removed}"))
  expect refreshed(last, [copy listed.bytes]).patched.file == rebuilt(1)
}

// Each bit says which way to spell the names at one depth, however they're spelled now.
fn spelled_by(bits: u8, place: [u8]) -> List<u8> {
  var spelled = ""
  for depth, name in place[1..].utf8_lossy().split('/').list() {
    usual = name.lower_ascii().replace("e\u{301}", "é")
    spelled.add("/{if ((bits >> depth) & 1) == 1 { respelled(usual) } else { usual }}")
  }

  spelled.into_bytes()
}

test "any change is found, whichever of its path's spellings is listed" (
  first: Steps,
  renamed: Picks,
  removed: Picks,
  then: Steps,
  bits: u8,
  flips: Flips,
  stride: SmallStride,
) {
  Fs.ignores_case = true
  last = damaged_index(first, stride, flips).file
  changed = respell(renamed) + remove_some(removed) + take_steps(then)
  listed = changed.map(place => spelled_by(bits, place))
  expect refreshed(last, listed).patched.file == rebuilt(stride)
}

// Removes some files and folders, and returns their places.
fn remove_some(picks: [u16]) -> List<List<u8>> {
  var changed = List<List<u8>>()
  for pick in picks {
    place = picked_place(pick) else continue
    io.remove_tree(path_at(place), durable: false)
    changed.push(place.into_bytes())
  }

  changed
}

test "on a disk that ignores case, a rename to capitals may be listed by its new name alone" {
  Fs.ignores_case = true
  last = three_files()
  (from, to, listed) = each(("a/b", "a/B", "/a/B"), ("b", "B", "/B/a"))
  io.rename(system.any_path("docs/{from}"), system.any_path("docs/{to}"))
  expect refreshed(last, [copy listed.bytes]).patched.file == rebuilt(1)
}

test "where case matters, a name doesn't stand for one in other capitals" {
  _ = take_steps([:write([:a, :accented], 4, 0)])
  last = three_files()
  (indexed, listed) = each(("a/b", "a/B"), ("a", "A"), ("a/é", "a/É"))
  path = system.any_path("docs/{indexed}")
  match each("kept", "removed", "renamed") {
    "removed" => io.remove_tree(path)
    "renamed" => io.rename(path, system.any_path("docs/{listed}"))
    else => {}
  }

  expect refreshed(last, ["/{listed}".into_bytes()]).patched.removed.is_empty()
}

test "if the disk can't be asked, a name stands for its lookalikes that have gone, and no others" {
  io.make_folders("docs/a")
  for name in ["é", "É", "ü"] { io.save("docs/a/{name}", "") }
  last = rebuilt(1)
  for name in ["é", "ü"] { io.remove("docs/a/{name}") }
  result = refreshed(last, ["/a/E\u{301}".bytes])
  expect result.patched.removed == ["/a/é".bytes] and result.read_count == 0
}
