import file_details
import system { FakeDisk }
import ./disks {
  Damaged, Flips, Picks, Steps, all_entries, damaged_index, path_at, picked_place, rebuilt,
  take_steps,
}
import ./old_indexer { OldIndexer }
import ./refresh
import ./samples { Names, SmallStride }

with Fs, Disk, FileInfo, FileControl = FakeDisk.new()

fn compared(last: [u8], places: [Text] = [""]) -> Report {
  compare(io.Folder.open_to_read("docs"), Index.read(last), places.map(place => copy place.bytes))
}

// The old builder adds up the totals.
fn tree_on_disk() -> List<Entry> { samples.entries_of(rebuilt(65_535)) }

test "the report has just the real differences, outside the damaged blocks" (
  first: Steps,
  then: Steps,
  flips: Flips,
  stride: SmallStride,
) {
  Damaged { file: last, lost } = damaged_index(first, stride, flips)
  was = tree_on_disk()
  _ = take_steps(then)
  expected =
    samples.slow_differences(was, tree_on_disk(), path => not lost.any(span => span.has(path)))
  expect compared(last) == :compared(expected, lost.size)
}

test "damage to the only block is counted, and the index isn't up to date" {
  last = damaged_index([:write([:a], 1, 0)], 64, [0]).file
  expect compared(last).shown() == "0 added, 0 changed, 0 removed, 1 blocks damaged\n"
  expect not compared(last).is_clean()
}

fn with_senseless_block() -> List<u8> {
  _ = take_steps([:write([:a, :a], 1, 0), :write([:b], 2, 0)])
  var last = rebuilt(1)
  samples.miscount_first_block(edit last)
  last
}

test "an index is of no use if a block makes no sense" {
  expect compared(with_senseless_block()) == :no_usable_index
}

test "a folder that can't be read is a failure, and isn't taken to be empty" {
  _ = take_steps([:write([:a, :a], 1, 0)])
  last = rebuilt(1)
  file_details.chmod("docs/a", 0)
  expect compared(last) fails io.Error { reason: :denied, .. }
}

// A place may be that of an entry from before or after the changes, which random names seldom are.
type Choice = named(Names) | of_entry(u8)
type Choices = List<Choice> where 1 <= it.size <= 4

test "places limit the report to what's at or beneath them" (
  first: Steps,
  then: Steps,
  choices: Choices,
  flips: Flips,
  stride: SmallStride,
) {
  Damaged { file: last, lost } = damaged_index(first, stride, flips)
  was = tree_on_disk()
  _ = take_steps(then)
  now = tree_on_disk()
  known = (was + now).map(entry => "{entry.path.utf8_lossy().trim_suffix("/")}")
  places = choices.map(choice => match choice {
    :named(names) => "/{samples.joined(names)}"
    :of_entry(at) => copy known[Int(at) % known.size]
  })

  links = io.walk("docs", _ => true).map(entry => "/{entry.name}")
  for place in places {
    if known.has(place) or links.has(place) { continue }
    if lost.any(span => span.has(place) or span.has("{place}/")) { continue }
    expect compared(last, places) fails NotFound(failure) and failure.place == place.bytes
    return
  }

  expected = samples.slow_differences(was, now, path => {
    places.any(place => path == place.bytes or path.starts_with("{place}/"))
      and not lost.any(span => span.has(path))
  })

  expect compared(last, places) == :compared(expected, lost.size)
}

test "the rest of the folder isn't read, and the rest of the index isn't decoded" {
  last = with_senseless_block()
  _ = take_steps([:write([:a, :a], 5, 0), :write([:a, :b, :a], 1, 0)])
  file_details.chmod("docs/a/b", 0)
  file_details.chmod("docs", 0o500)
  expect compared(last, ["/a/a", "/b"]).shown()
    == "changed ./a/a bytes=5 was=1\n0 added, 1 changed, 0 removed, 0 blocks damaged\n"
}

test "a place isn't reached through a link" {
  _ = take_steps([:write([:a, :b], 1, 0), :write([:b], 2, 0)])
  last = rebuilt(1)
  _ = take_steps([:link([:a]), :link([:after_slash])])
  expect compared(last, ["/a/b", "/a0"]).shown()
    == "removed ./a/b bytes=1\n0 added, 0 changed, 1 removed, 0 blocks damaged\n"
  expect compared(last, [each("/a0/b", "/a/a0", "/b/a")]) fails NotFound { .. }
}

test "a place has to be spelled just so, even if the disk ignores case" {
  Fs.ignores_case = true
  _ = take_steps([:write([:a, :b], 1, 0), :write([:accented], 2, 0)])
  last = rebuilt(1)
  io.rename("docs/a/b", "docs/a/B")
  expect compared(last, ["/a/b"]).shown().starts_with("removed ./a/b bytes=1\n0 added")
  expect compared(last, ["/a/B"]).shown().starts_with("added ./a/B bytes=1\n1 added, 0 changed, 0")
  expect compared(last, [each("/A", "/A/B", "/e\u{301}", "/" + "n".repeat(256))]) fails NotFound {
    ..,
  }
}

fn list_for(last: [u8], separator: u8) -> List<u8> {
  compared(last).listed(io.Folder.open_to_read("docs"), separator)
}

fn refreshed_by_list(last: [u8], separator: u8) -> List<u8> {
  changed = change_list.parse(list_for(last, separator), separator)
  top = io.Folder.open_to_read("docs")
  refresh.refresh(top, Index.read(last), changed).patched.file
}

// Gives some files and folders names that are hard to put on a line.
fn rename_oddly(picks: [u16]) {
  names = ["new\nline", "..\r", ".\r", "\r", "a\r", "n".repeat(254) + "\r"]
  for pick in picks {
    place = picked_place(pick) else continue
    renamed = path_at("{place.cut_last('/').0}/{names[Int(pick) % names.size]}")
    if not io.exists(renamed) { io.rename(path_at(place), renamed, durable: false) }
  }
}

test "the list gives the old builder's bytes, whatever the names and the damage" (
  first: Steps,
  renamed_first: Picks,
  then: Steps,
  renamed_then: Picks,
  flips: Flips,
  stride: SmallStride,
) {
  _ = take_steps(first)
  rename_oddly(renamed_first)
  last = damaged_index([], stride, flips).file
  _ = take_steps(then)
  rename_oddly(renamed_then)
  expect refreshed_by_list(last, '\n') == rebuilt(stride)
  expect refreshed_by_list(last, 0) == rebuilt(stride)
}

test "the list mends an index with a block that makes no sense" {
  expect refreshed_by_list(with_senseless_block(), '\n') == rebuilt(1)
}

test "a name in the index that this disk can't hold is listed as its folder" {
  _ = take_steps([:write([:a, :a], 1, 0)])
  long = "/a/" + "n".repeat(256)
  last = OldIndexer.build_from(all_entries() + [samples.file(long, 5)], 1)
  expect compared(last, [long]).shown().starts_with("removed .{long} bytes=5\n")
  expect list_for(last, 0) == "./a/\0".bytes
  expect refreshed_by_list(last, each(0, '\n')) == rebuilt(1)
}
