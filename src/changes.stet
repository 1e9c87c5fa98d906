// Compares the folder with its index.
part proofs/changes

import io
import ./change_list
import ./differences { Difference }
import ./entries { Entry, are_in_order, has_path }
import ./index { Index }
import ./paths
import ./scan
import ./spans { Spans }
import ./spelling { Spellings }
import ./totals
import ./tree { is_tree }

pub type Report = compared(found: List<Difference>, damaged_blocks: Size) | no_usable_index

// Every line is a real difference. Every difference has a line, or is beneath a folder that has
// one, or is at a damaged block's paths.
spec fn is_right(found: [Difference], before: [Entry], after: [Entry], last: Index) -> Bool {
  (every difference in found { has_happened(difference, before, after) })
    and are_reported_or_damaged(before, after, found, last)
    and are_reported_or_damaged(after, before, found, last)
}

// It asks less than `Difference.is_real`, which also has the numbers of an added or removed path.
spec fn has_happened(difference: Difference, before: [Entry], after: [Entry]) -> Bool {
  match difference.kind {
    :added(_) => has_path(after, difference.path) and not has_path(before, difference.path)
    :removed(_) => has_path(before, difference.path) and not has_path(after, difference.path)
    :changed(_, _) => difference.is_real(before, after)
  }
}

spec fn are_reported_or_damaged(
  side: [Entry],
  other: [Entry],
  found: [Difference],
  last: Index,
) -> Bool {
  every entry in side {
    tree.has_like(other, entry)
      or last.is_damaged_at(entry.path)
      or differences.is_reported(entry.path, found)
  }
}

pub data NotFound { place: List<u8> }

pub NotFound is Shown {
  fn text(self) -> Text {
    "{paths.shown(@place)} is in neither the folder nor the index"
  }
}

// It compares what's at these places or beneath them. They may overlap.
pub fn compare(top: io.Folder, last: Index, places: [List<u8>]) -> Report {
  // No line is about a path that a damaged block could have held.
  claim if succeeds and result is :compared(found, _) {
    every difference in found { not last.is_damaged_at(difference.path) }
  }

  // A report on the whole folder is right, whichever blocks are damaged.
  claim every before: List<Entry> {
    every after: List<Entry> {
      if succeeds
          and result is :compared(found, _)
          and places.has([])
          and last.was_built_from(before)
          and is_tree(before)
          and is_tree(after)
          and scan.has_seen(after) {
        is_right(found, before, after, last)
      }
    }
  }

  // An index whose only block is damaged is blank too, but it has a table.
  if last.is_blank() and last.damaged_blocks == 0 { return :no_usable_index }

  wanted = Spans.at(places)
  damaged = Spans.of(last.damaged_spans())
  was = last.entries_in(wanted) catch _ { return :no_usable_index }
  prove every path: [u8] { damaged.holds(path) == last.is_damaged_at(path) }
  now = read_folder(top, places_on_disk(top, places, was, damaged), wanted, damaged)
  found = differences.between(was, now)

  prove every before: List<Entry> {
    every after: List<Entry> {
      if places.has([])
          and last.was_built_from(before)
          and is_tree(before)
          and is_tree(after)
          and scan.has_seen(after) {
        is_right(found, before, after, last)
      }
    }
  } by {
    prove every entry in before { wanted.holds(entry.path) }
    prove every entry in after { wanted.holds(entry.path) }
    sound_parts_are_enough(found, was, now, before, after, last, damaged)
  }

  :compared(found, last.damaged_blocks)
}

// Nothing is known of what a damaged block held, so its paths are left out of the folder too.
fn read_folder(
  top: io.Folder,
  places: Set<List<u8>>,
  wanted: Spans,
  damaged: Spans,
) -> List<Entry> {
  claim if succeeds {
    are_in_order(result) and every entry in result { not damaged.holds(entry.path) }
  }

  claim every after: List<Entry> {
    if succeeds
        and places.has("")
        and is_tree(after)
        and scan.has_seen(after)
        and every entry in after { wanted.holds(entry.path) } {
      is_sound_part(result, after, damaged)
    }
  }

  var found = read_places(top, places, wanted)
  totals.redo(edit found, wanted)
  found.retain(entry => not damaged.has(entry.path))
  found
}

// It fails if one of the other places can't be in the index either.
fn places_on_disk(
  top: io.Folder,
  places: [List<u8>],
  indexed: [Entry],
  damaged: Spans,
) -> Set<List<u8>> {
  claim if succeeds and places.has([]) { result.has("") }

  var spellings = Spellings.new(), found = Set<List<u8>>()
  for place in places {
    if spellings.is_there(top, place) {
      _ = found.add(place)
    } else if not (may_hold(indexed, damaged, place)
        or may_hold(indexed, damaged, paths.folder_at(place))) {
      fail NotFound { place }
    }
  }

  found
}

fn may_hold(indexed: [Entry], damaged: Spans, path: [u8]) -> Bool {
  at = indexed.partition_point(entry => entry.path[..] < path)
  damaged.has(path) or (indexed.get(at) is some(entry) and entry.path[..] == path)
}

// A place that's beneath another is read with that one.
fn read_places(top: io.Folder, places: Set<List<u8>>, wanted: Spans) -> List<Entry> {
  claim if succeeds { are_in_order(result) }
  claim every after: List<Entry> {
    if succeeds and places.has("") and is_tree(after) and scan.has_seen(after) {
      tree.is_found_in(result, after, wanted)
    }
  }

  if places.has("") { return scan.in_order(scan.entries_at(top, "", wanted)) }

  var scanned = List<Entry>()
  for place in places {
    if paths.places_above(place).any(above => places.has(above)) { continue }
    scanned.append(scan.entries_at(top, place, wanted))
  }

  scan.in_order(scanned)
}

pub fn Report.is_clean(self) -> Bool { self is :compared([], 0) }

pub fn Report.shown(self) -> Text {
  :compared(found, damaged_blocks) = self else return "no usable index\n"
  added = found.count(difference => difference.kind is :added(_))
  changed = found.count(difference => difference.kind is :changed(_, _))
  removed = found.count(difference => difference.kind is :removed(_))
  differences.lines(found)
    + "{added} added, {changed} changed, {removed} removed, {damaged_blocks} blocks damaged\n"
}

// The report's paths, as a change list for a refresh.
pub fn Report.listed(self, top: io.Folder, separator: u8) -> List<u8> {
  :compared(found, _) = self else return change_list.write(["/".bytes], separator)
  change_list.write(found.map(difference => path_to_list(top, difference)), separator)
}

// An index from another disk may have a name that this one can't hold, which a refresh would
// refuse.
fn path_to_list(top: io.Folder, difference: Difference) -> [u8] {
  var path = difference.path[..]
  if difference.kind is not :removed(_) { return path }
  while path.size > 1 and not scan.can_ask_about(top, paths.without_slash(path)) {
    path = paths.parent(path)
  }

  path
}
