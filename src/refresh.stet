// Works out from a change list what's stale, reads that from the folder, and patches the index.
import io
import ./block
import ./entries { Entry, are_in_order, has_path }
import ./index { Index }
import ./patch { Patched }
import ./paths
import ./scan
import ./spans { Spans }
import ./totals

pub data Refreshed {
  patched: Patched,
  read_count: Size,  // how many entries were read from the folder
  damaged_blocks: Size,
  started_over: Bool = false,  // the last index was of no use, so all of the folder was read
}

// A changed place stands for all that's beneath it too, so that a folder can be moved or removed.
pub fn refresh(top: io.Folder, last: Index, changed: [List<u8>]) -> Refreshed {
  // If a block is damaged, the folder is scanned from the top for all the paths that it may have
  // held, and nothing that the scan finds is dropped.
  claim before patch.apply(patched, _, found) {
    if any slot in patched.slots { slot is :damaged(_) } { damage_was_read(patched, found) }
  }

  if last.is_blank() { return start_over(top, last) }
  reread(top, last, changed) catch e {
    match e {
      // A block made no sense, or a damaged one hid a change that wasn't listed.
      block.Malformed(_) | patch.Orphan(_) => start_over(top, last)
      io.Error(failure) => fail failure
      totals.TooLarge(failure) => fail failure
    }
  }
}

spec fn damage_was_read(index: Index, found: [Entry]) -> Bool {
  last scan.entries_at(_, place, wanted) returned scanned
    and place.is_empty()
    and index.damage_is_in(wanted)
    and every entry in scanned { has_path(found, entry.path) }
}

fn start_over(top: io.Folder, last: Index) -> Refreshed {
  everything = Spans.of([paths.everything()])
  found = in_order(scan.entries_at(top, "", everything))
  patched = patch.apply(Index.blank(last.stride), everything, found) catch e {
    match e {
      block.Malformed(_) | patch.Orphan(_) =>
        panic("a whole walk needs no block, and finds each folder")
      totals.TooLarge(failure) => fail failure
    }
  }

  Refreshed { patched, read_count: found.size, damaged_blocks: 0, started_over: true }
}

fn reread(top: io.Folder, last: Index, changed: [List<u8>]) -> Refreshed {
  places = widened(top, last, changed)
  damaged = last.damaged_spans()
  stale = Spans.of(damaged + places.flat_map(place => paths.spans_at(place)))

  var scanned = List<Entry>()
  for place in places {
    invariant every entry in scanned { stale.holds(entry.path) }

    scanned.append(scan.entries_at(top, place, stale))
  }

  if not damaged.is_empty() { scanned.append(scan.entries_at(top, "", Spans.of(damaged))) }
  found = in_order(scanned)
  Refreshed {
    patched: patch.apply(last, stale, found),
    read_count: found.size,
    damaged_blocks: damaged.size,
  }
}

// Keeps one entry for each path.
fn in_order(take found: List<Entry>) -> List<Entry> {
  claim are_in_order(result)
  claim every entry in result { (old found).has(entry) }
  claim every entry in old found { has_path(result, entry.path) }

  found.sort_by(entry => entry.path[..])
  found.dedup_by(entry => entry.path[..])
  found
}

// A list may name only the files in a folder that was made, removed or replaced by a link. So each
// change moves up to the highest place above it that isn't a folder both in the index and on the
// disk. No place in the result is beneath another.
fn widened(top: io.Folder, last: Index, changed: [List<u8>]) -> List<List<u8>> {
  listed = Set.of(changed)
  if listed.has("") { return [[]] }

  var places = Set<List<u8>>(), lasting_folders = Set<List<u8>>()
  for place in changed {
    var highest = place[..]
    for above in paths.places_above(place) {
      if lasting_folders.has(above) { continue }
      if listed.has(above)
          or places.has(above)
          or not (scan.is_folder(top, above) and last.has(paths.folder_at(above))) {
        highest = above
        break
      }

      _ = lasting_folders.add(above)
    }

    _ = places.add(highest)
  }

  places.keys()
}
