// Compares the folder with its index.
import io
import ./change_list
import ./differences { Difference }
import ./entries { Entry }
import ./index { Index }
import ./paths
import ./scan
import ./spans { Spans }
import ./spelling { Spellings }
import ./totals

pub type Report = compared(found: List<Difference>, damaged_blocks: Size) | no_usable_index

pub data NotFound { place: List<u8> }

pub NotFound is Shown {
  fn text(self) -> Text {
    "{paths.shown(@place)} is in neither the folder nor the index"
  }
}

// It compares what's at these places or beneath them. They may overlap.
pub fn compare(top: io.Folder, last: Index, places: [List<u8>]) -> Report {
  // An index whose only block is damaged is blank too, but it has a table.
  if last.is_blank() and last.damaged_blocks == 0 { return :no_usable_index }

  wanted = Spans.of(places.flat_map(place => paths.spans_at(place)))
  damaged = Spans.of(last.damaged_spans())
  was = last.entries_in(wanted) catch _ { return :no_usable_index }
  var now = read_places(top, places_on_disk(top, places, was, damaged), wanted)
  totals.redo(edit now, wanted)

  // Nothing is known of what a damaged block held, so its paths are left out on both sides.
  now.retain(entry => not damaged.has(entry.path))
  :compared(differences.between(was, now), last.damaged_blocks)
}

// It fails if one of the other places can't be in the index either.
fn places_on_disk(
  top: io.Folder,
  places: [List<u8>],
  indexed: [Entry],
  damaged: Spans,
) -> Set<List<u8>> {
  var spellings = Spellings.new(), found = Set<List<u8>>()
  for place in places {
    if spellings.is_there(top, place) {
      _ = found.add(place)
    } else if not (may_hold(indexed, damaged, place)
        or may_hold(indexed, damaged, paths.folder_at(place))) {
      fail NotFound { place }
    }
  }

  found
}

fn may_hold(indexed: [Entry], damaged: Spans, path: [u8]) -> Bool {
  at = indexed.partition_point(entry => entry.path[..] < path)
  damaged.has(path) or (indexed.get(at) is some(entry) and entry.path[..] == path)
}

// A place that's beneath another is read with that one.
fn read_places(top: io.Folder, places: Set<List<u8>>, wanted: Spans) -> List<Entry> {
  if places.has("") { return scan.in_order(scan.entries_at(top, "", wanted)) }

  var scanned = List<Entry>()
  for place in places {
    if paths.places_above(place).any(above => places.has(above)) { continue }
    scanned.append(scan.entries_at(top, place, wanted))
  }

  scan.in_order(scanned)
}

pub fn Report.is_clean(self) -> Bool { self is :compared([], 0) }

pub fn Report.shown(self) -> Text {
  :compared(found, damaged_blocks) = self else return "no usable index\n"
  added = found.count(difference => difference.kind is :added(_))
  changed = found.count(difference => difference.kind is :changed(_, _))
  removed = found.count(difference => difference.kind is :removed(_))
  differences.lines(found)
    + "{added} added, {changed} changed, {removed} removed, {damaged_blocks} blocks damaged\n"
}

// The report's paths, as a change list for a refresh.
pub fn Report.listed(self, top: io.Folder, separator: u8) -> List<u8> {
  :compared(found, _) = self else return change_list.write(["/".bytes], separator)
  change_list.write(found.map(difference => path_to_list(top, difference)), separator)
}

// An index from another disk may have a name that this one can't hold, which a refresh would
// refuse.
fn path_to_list(top: io.Folder, difference: Difference) -> [u8] {
  var path = difference.path[..]
  if difference.kind is not :removed(_) { return path }
  while path.size > 1 and not scan.can_ask_about(top, paths.without_slash(path)) {
    path = paths.parent(path)
  }

  path
}
