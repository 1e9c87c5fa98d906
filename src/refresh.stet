// Works out from a change list what's stale, reads that from the folder, and patches the index.
part proofs/refresh

import io
import ./block
import ./change_list { ChangeList }
import ./entries { Entry, Stride, are_in_order, has_path, is_well_formed }
import ./format { index_of }
import ./index { Index }
import ./long_names { Excuses }
import ./patch { Patched }
import ./paths { Span, is_at, is_in_any }
import ./scan
import ./spans { Spans }
import ./spelling { Spellings }
import ./totals
import ./tree { is_tree }

pub data Refreshed {
  patched: Patched,
  read_count: Size,  // how many entries were read from the folder
  damaged_blocks: Size,
  started_over: Bool = false,  // the last index was of no use, so all of the folder was read
}

// The main promises of a refresh. `before` is what the folder held when the last index was built,
// and `after` is what it holds now.
spec fn keeps_promises(patched: Patched, last: Index, changed: [List<u8>]) -> Bool {
  matches_a_rebuild(patched, last, changed)
    and totals_add_up(patched, last)
    and takes_in_the_list(patched, last, changed)
}

// A complete list gives the old builder's bytes, whichever blocks are damaged.
spec fn matches_a_rebuild(patched: Patched, last: Index, changed: [List<u8>]) -> Bool {
  every before: List<Entry> {
    every after: List<Entry> {
      if went_from(last, before, after) and lists_every_change(changed, last, before, after) {
        patched.file == index_of(after, last.stride)
      }
    }
  }
}

// Every total is the sum of what's beneath it, whatever the list leaves out.
spec fn totals_add_up(patched: Patched, last: Index) -> Bool {
  every before: List<Entry> {
    if last.was_built_from(before) and is_tree(before) and scan.has_seen_real_paths() {
      holds_a_tree(patched, last.stride)
    }
  }
}

// Even then, each listed change gets in, and nothing is lost or made up.
spec fn takes_in_the_list(patched: Patched, last: Index, changed: [List<u8>]) -> Bool {
  every before: List<Entry> {
    every after: List<Entry> {
      if went_from(last, before, after) { is_caught_up(patched.tree, before, after, changed) }
    }
  }
}

// The last index is of one real tree, and each scan has seen the other.
spec fn went_from(last: Index, before: [Entry], after: [Entry]) -> Bool {
  last.was_built_from(before) and is_tree(before) and is_tree(after) and scan.has_seen(after)
}

// A changed place stands for all that's beneath it too, so that a folder can be moved or removed.
pub fn refresh(top: io.Folder, last: Index, list: ChangeList) -> Refreshed {
  claim if succeeds { keeps_promises(result.patched, last, list.places) }

  // If a block is damaged, the folder is scanned from the top for all the paths that it may have
  // held, and nothing that the scan finds is dropped.
  claim before patch.apply(patched, _, found) {
    if any slot in patched.slots { slot is :damaged(_) } { damage_was_read(patched, found) }
  }

  claim if succeeds and last.is_blank() { result.started_over }

  if last.is_blank() { return start_over(top, last) }
  reread(top, last, list) catch e {
    match e {
      // A block made no sense, or a damaged one hid a change that wasn't listed.
      block.Malformed(_) | patch.Orphan(_) => start_over(top, last)
      io.Error(failure) => fail failure
      totals.TooLarge(failure) => fail failure
    }
  }
}

// It needn't have the changes at a damaged block's paths.
pub spec fn lists_every_change(
  changed: [List<u8>],
  last: Index,
  before: [Entry],
  after: [Entry],
) -> Bool {
  (every entry in before {
    tree.has_like(after, entry) or is_listed(entry.path, changed) or last.is_damaged_at(entry.path)
  })
    and every entry in after {
      tree.has_like(before, entry)
        or is_listed(entry.path, changed)
        or last.is_damaged_at(entry.path)
    }
}

// `now` agrees with the folder at each listed path, and about each entry that hasn't changed. Any
// other entry that it has is the folder's or the last index's.
pub spec fn is_caught_up(
  now: [Entry],
  before: [Entry],
  after: [Entry],
  changed: [List<u8>],
) -> Bool {
  (every entry in now {
    tree.has_like(after, entry)
      or (tree.has_like(before, entry) and not is_listed(entry.path, changed))
  })
    and every entry in after {
      if is_listed(entry.path, changed) or tree.has_like(before, entry) {
        has_path(now, entry.path)
      }
    }
}

spec fn is_listed(path: [u8], places: [List<u8>]) -> Bool {
  any place in places { is_at(path, place) }
}

spec fn holds_a_tree(patched: Patched, stride: Stride) -> Bool {
  patched.file == index_of(patched.tree, stride) and is_tree(patched.tree)
}

spec fn damage_was_read(index: Index, found: [Entry]) -> Bool {
  last scan.entries_at(_, place, wanted) returned scanned
    and place.is_empty()
    and index.damage_is_in(wanted)
    and every entry in scanned { has_path(found, entry.path) }
}

fn start_over(top: io.Folder, last: Index) -> Refreshed {
  claim every after: List<Entry> {
    if succeeds and is_tree(after) and scan.has_seen(after) {
      result.patched.file == index_of(after, last.stride) and result.patched.tree == after
    }
  }

  claim if succeeds and scan.has_seen_real_paths() { holds_a_tree(result.patched, last.stride) }

  everything = Spans.of([paths.everything()])
  scanned = scan.entries_at(top, "", everything)
  spec all_scanned = scanned
  found = scan.in_order(scanned)
  blank = Index.blank(last.stride)
  prove blank.was_built_from(List<Entry>()) and is_tree(List<Entry>())
  proof a_whole_scan_misses_nothing(all_scanned, found, everything)
  patched = patch.apply(blank, everything, found) catch e {
    match e {
      block.Malformed(_) | patch.Orphan(_) =>
        panic("a whole walk needs no block, and finds each folder")
      totals.TooLarge(failure) => fail failure
    }
  }

  Refreshed {
    patched,
    read_count: found.size,
    damaged_blocks: last.damaged_blocks,
    started_over: true,
  }
}

fn reread(top: io.Folder, last: Index, list: ChangeList) -> Refreshed {
  claim if succeeds { keeps_promises(result.patched, last, list.places) }

  places = in_folder_and_index_spellings(top, last, widened(top, last, list.places))
  damaged = last.damaged_spans()
  stale = stale_paths(places, damaged)
  found = read_stale(top, places, damaged, stale, list.excuses)
  patched = patch.apply(last, stale, found)
  proof listed_paths_are_stale(list.places, places, damaged, stale)
  proof an_update_catches_up(patched.tree, list.places, stale, found)
  Refreshed { patched, read_count: found.size, damaged_blocks: last.damaged_blocks }
}

fn stale_paths(places: [List<u8>], damaged: [Span]) -> Spans {
  proved require every span in damaged { span.from < span.to }
  claim are_stale(result, places, damaged)

  var all = copy damaged
  for at, place in places {
    invariant every path: [u8] {
      is_in_any(all, path) == (is_in_any(damaged, path) or is_listed(path, places[..at]))
    }

    all.append(paths.spans_at(place))
  }

  Spans.of(all)
}

// Returns all that the folder has at the stale paths, in order.
fn read_stale(
  top: io.Folder,
  places: [List<u8>],
  damaged: [Span],
  stale: Spans,
  excuses: Excuses,
) -> List<Entry> {
  proved require (every span in damaged { span.from < span.to })
    and are_stale(stale, places, damaged)
  claim if succeeds {
    are_in_order(result) and every entry in result { stale.holds(entry.path) }
  }

  claim if succeeds and scan.has_seen_real_paths() {
    every entry in result { is_well_formed(entry) }
  }

  claim every after: List<Entry> {
    if succeeds and is_tree(after) and scan.has_seen(after) {
      tree.is_found_in(result, after, stale)
    }
  }

  claim if succeeds and not damaged.is_empty() {
    last scan.entries_at(_, place, wanted) returned last_scan
      and place.is_empty()
      and (every path: [u8] { wanted.holds(path) == is_in_any(damaged, path) })
      and every entry in last_scan { has_path(result, entry.path) }
  }

  var scanned = List<Entry>()
  for at, place in places {
    invariant if scan.has_seen_real_paths() {
      every entry in scanned { is_well_formed(entry) }
    }

    invariant every after: List<Entry> {
      if scan.has_seen(after) { has_read(scanned, after, places[..at]) }
    }

    scanned.append(scan.entries_at(top, place, stale, excuses))
  }

  if not damaged.is_empty() { scanned.append(scan.entries_at(top, "", Spans.of(damaged))) }
  scan.in_order(scanned)
}

// A list may name only the files in a folder that was made, removed or replaced by a link. So each
// change moves up to the highest place above it that isn't a folder both in the index and on the
// disk. No place in the result is beneath another.
fn widened(top: io.Folder, last: Index, changed: [List<u8>]) -> List<List<u8>> {
  claim if succeeds { are_covered(changed, result) }

  // However long the list is, it costs no more than decoding the index once.
  claim block.Block.entries.calls.size <= last.slots.size

  listed = Set.of(changed)
  if listed.has("") { return [[]] }

  indexed_folders = last.held_among(folders_above(changed))
  var places = Set<List<u8>>(), lasting_folders = Set<List<u8>>()
  for at, place in changed {
    invariant every done in changed[..at] {
      any wider in places { is_at(done, wider) }
    }

    var highest = place[..]
    for above in paths.places_above(place) {
      if lasting_folders.has(above) { continue }
      if listed.has(above)
          or places.has(above)
          or not (scan.is_folder(top, above) and indexed_folders.has(paths.folder_at(above))) {
        highest = above
        break
      }

      _ = lasting_folders.add(above)
    }

    _ = places.add(highest)
  }

  places.keys()
}

fn folders_above(places: [List<u8>]) -> Set<List<u8>> {
  var folders = Set<List<u8>>()
  for place in places {
    for above in paths.places_above(place) { _ = folders.add(paths.folder_at(above)) }
  }

  folders
}

// Each place that the disk spells otherwise moves up to a folder that it spells the same. Those
// that the index spells otherwise are joined by its spelling.
fn in_folder_and_index_spellings(
  top: io.Folder,
  last: Index,
  places: [List<u8>],
) -> List<List<u8>> {
  claim if succeeds { are_covered(places, result) }

  var spellings = Spellings.new(), exact = Set<List<u8>>()
  for at, place in places {
    invariant every done in places[..at] {
      any wider in exact { wider.is_empty() or is_at(done, wider) }
    }

    _ = exact.add(spellings.exact_part(top, place))
  }

  exact.extend(spellings.former_places(top, last, exact))
  exact.keys()
}
