// Works out from a change list what's stale, reads that from the folder, and patches the index.
import io
import ./block
import ./entries { Entry }
import ./index { Index }
import ./patch { Patched }
import ./paths
import ./scan
import ./spans { Spans }
import ./totals

pub data Refreshed {
  patched: Patched,
  read_count: Size,  // how many entries were read from the folder
  damaged_blocks: Size,
  started_over: Bool = false,  // the last index was of no use, so all of the folder was read
}

// A changed place stands for all that's beneath it too, so that a folder can be moved or removed.
pub fn refresh(top: io.Folder, last: Index, changed: [List<u8>]) -> Refreshed {
  if last.is_blank() { return start_over(top, last) }
  reread(top, last, changed) catch e {
    match e {
      // A block made no sense, or a damaged one hid a change that wasn't listed.
      block.Malformed(_) | patch.Orphan(_) => start_over(top, last)
      io.Error(failure) => fail failure
      totals.TooLarge(failure) => fail failure
    }
  }
}

fn start_over(top: io.Folder, last: Index) -> Refreshed {
  everything = Spans.of([paths.everything()])
  found = scan.entries_at(top, "", everything).sorted_by(entry => entry.path[..])
  patched = patch.apply(Index.blank(last.stride), everything, found) catch e {
    match e {
      block.Malformed(_) | patch.Orphan(_) =>
        panic("a whole walk needs no block, and finds each folder")
      totals.TooLarge(failure) => fail failure
    }
  }

  Refreshed { patched, read_count: found.size, damaged_blocks: 0, started_over: true }
}

fn reread(top: io.Folder, last: Index, changed: [List<u8>]) -> Refreshed {
  places = widened(top, last, changed)
  damaged = last.damaged_spans()
  stale = Spans.of(damaged + places.flat_map(place => paths.spans_at(place)))

  var found = List<Entry>()
  for place in places { found.append(scan.entries_at(top, place, stale)) }
  if not damaged.is_empty() { found.append(scan.entries_at(top, "", Spans.of(damaged))) }
  found.sort_by(entry => entry.path[..])
  found.dedup_by(entry => entry.path[..])

  Refreshed {
    patched: patch.apply(last, stale, found),
    read_count: found.size,
    damaged_blocks: damaged.size,
  }
}

// A list may name only the files in a folder that was made, removed or replaced by a link. So each
// change moves up to the highest place above it that isn't a folder both in the index and on the
// disk. No place in the result is beneath another.
fn widened(top: io.Folder, last: Index, changed: [List<u8>]) -> List<List<u8>> {
  listed = Set.of(changed)
  if listed.has("") { return [[]] }

  var places = Set<List<u8>>(), lasting_folders = Set<List<u8>>()
  for place in changed {
    var highest = place[..]
    for above in paths.places_above(place) {
      if lasting_folders.has(above) { continue }
      if listed.has(above)
          or places.has(above)
          or not (scan.is_folder(top, above) and last.has(paths.folder_at(above))) {
        highest = above
        break
      }

      _ = lasting_folders.add(above)
    }

    _ = places.add(highest)
  }

  places.keys()
}
