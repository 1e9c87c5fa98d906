// What's true between the stages of a refresh.
part of refresh

spec fn are_covered(changed: [List<u8>], places: [List<u8>]) -> Bool {
  every place in changed {
    any wider in places { wider.is_empty() or is_at(place, wider) }
  }
}

spec fn are_stale(stale: Spans, places: [List<u8>], damaged: [Span]) -> Bool {
  every path: [u8] {
    stale.holds(path) == (is_in_any(damaged, path) or is_listed(path, places))
  }
}

spec fn has_read(scanned: [Entry], folder: [Entry], places: [List<u8>]) -> Bool {
  (every entry in scanned { tree.has_like(folder, entry) }) and every entry in folder {
    if is_listed(entry.path, places) { has_path(scanned, entry.path) }
  }
}

proof fn an_update_catches_up(
  now: [Entry],
  before: [Entry],
  after: [Entry],
  changed: [List<u8>],
  stale: Spans,
  found: [Entry],
) {
  require is_tree(before) and is_tree(after)
  require tree.is_update(now, before, stale, found) and tree.is_found_in(found, after, stale)
  require every path: [u8] {
    if path.size > 0 and path[0] == '/' and is_listed(path, changed) { stale.holds(path) }
  }

  claim is_caught_up(now, before, after, changed)

  tree.what_an_update_holds(now, before, after, stale, found)
}
