// Why it's enough to compare what's outside the damaged blocks.
part of changes

// Apart from folders' totals, `part` is all that `whole` has outside the damaged blocks.
spec fn is_sound_part(part: [Entry], whole: [Entry], damaged: Spans) -> Bool {
  (every entry in part {
    tree.has_like(whole, entry) and not damaged.holds(entry.path)
  }) and every entry in whole { damaged.holds(entry.path) or has_path(part, entry.path) }
}

proof fn sound_parts_are_enough(
  found: [Difference],
  was: [Entry],
  now: [Entry],
  before: [Entry],
  after: [Entry],
  last: Index,
  damaged: Spans,
) {
  require tree.has_tree_shape(before) and tree.has_tree_shape(after)
  require is_sound_part(was, before, damaged) and is_sound_part(now, after, damaged)
  require every path: [u8] { damaged.holds(path) == last.is_damaged_at(path) }
  require every difference in found { difference.is_real(was, now) }
  require if differences.are_well_formed(was) and differences.are_well_formed(now) {
    differences.are_accounted_for(was, now, found)
      and differences.are_accounted_for(now, was, found)
  }

  claim is_right(found, before, after, last)

  prove every entry in before {
    tree.has_like(after, entry)
      or damaged.holds(entry.path)
      or differences.is_reported(entry.path, found)
  }

  prove every entry in after {
    tree.has_like(before, entry)
      or damaged.holds(entry.path)
      or differences.is_reported(entry.path, found)
  }
}
