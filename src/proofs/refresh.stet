// What's true between the stages of a refresh.
part of refresh

spec fn are_covered(changed: [List<u8>], places: [List<u8>]) -> Bool {
  every place in changed {
    any wider in places { wider.is_empty() or is_at(place, wider) }
  }
}

spec fn are_stale(stale: Spans, places: [List<u8>], damaged: [Span]) -> Bool {
  every path: [u8] {
    stale.holds(path) == (is_in_any(damaged, path) or is_listed(path, places))
  }
}

spec fn has_read(scanned: [Entry], folder: [Entry], places: [List<u8>]) -> Bool {
  (every entry in scanned { tree.has_like(folder, entry) }) and every entry in folder {
    if is_listed(entry.path, places) { has_path(scanned, entry.path) }
  }
}

spec fn has_listed_paths(stale: Spans, changed: [List<u8>]) -> Bool {
  every path: [u8] {
    if path.size > 0 and path[0] == '/' and is_listed(path, changed) { stale.holds(path) }
  }
}

// Whatever was listed is still covered by a wider place.
proof fn listed_paths_are_stale(
  changed: [List<u8>],
  places: [List<u8>],
  damaged: [Span],
  stale: Spans,
) {
  require are_covered(changed, places) and are_stale(stale, places, damaged)
  claim has_listed_paths(stale, changed)
}

proof fn an_update_catches_up(now: [Entry], changed: [List<u8>], stale: Spans, found: [Entry]) {
  require has_listed_paths(stale, changed)
  claim every before: List<Entry> {
    every after: List<Entry> {
      if is_tree(before)
          and is_tree(after)
          and tree.is_update(now, before, stale, found)
          and tree.is_found_in(found, after, stale) {
        is_caught_up(now, before, after, changed)
      }
    }
  } by {
    tree.what_an_update_holds(now, before, after, stale, found)
  }
}

proof fn a_whole_scan_misses_nothing(scanned: [Entry], found: [Entry], everything: Spans) {
  require every path: [u8] { everything.holds(path) == ("/".bytes <= path < "0".bytes) }
  require every entry in found { scanned.has(entry) }
  require every entry in scanned { has_path(found, entry.path) }
  claim every after: List<Entry> {
    if is_tree(after) and scan.is_scan_of(after, "", everything, scanned) {
      tree.differ_only_in([], after, everything) and tree.is_found_in(found, after, everything)
    }
  }
}
