// What's true between the stages of a patch, and why.
part of patch

spec fn is_in(entry: Entry, span: Span) -> Bool { span.from <= entry.path < span.to }

// ## Which blocks stay closed

// Nothing is stale at any path of the span, beneath it, or in the folder that holds it.
spec fn is_untouched(span: Span, stale: Spans) -> Bool {
  opaque

  every path: [u8] {
    if span.from[..] <= path < span.to[..] {
      not stale.holds(path) and not stale.reaches(path) and not stale.reaches(paths.parent(path))
    }
  }
}

proof fn beneath_one_folder(span: Span, folder: [u8], stale: Spans) {
  require folder.is_prefix_of(paths.parent(span.from)) and folder.is_prefix_of(span.to)
  require folder.is_empty() or folder[folder.size - 1] == '/'
  require not stale.reaches(folder)
  claim is_untouched(span, stale)

  paths.prefix_comes_first(folder, span.from)
  prove every path: [u8] {
    if span.from[..] <= path < span.to[..] {
      not stale.holds(path) and not stale.reaches(path) and not stale.reaches(paths.parent(path))
    }
  } by {
    paths.prefix_has_no_gaps(folder, path, span.to)
    stale.reaches_upward(folder, path)
    if not folder.is_empty() { paths.parent_is_nearest(folder, path) }
    stale.reaches_upward(folder, paths.parent(path))
  }
}

// ## The merge

spec fn has_gone(entry: Entry, found: [Entry], stale: Spans) -> Bool {
  stale.holds(entry.path) and not has_path(found, entry.path)
}

// `added` is the merge of was[..at] and found[..next], and comes before the rest of each.
spec fn is_merged(
  added: [Entry],
  was: [Entry],
  at: Int,
  found: [Entry],
  next: Int,
  stale: Spans,
) -> Bool {
  require 0 <= at <= was.size and 0 <= next <= found.size

  are_in_order(added)
    and (every entry in added {
      (found.has(entry) or (was.has(entry) and not stale.holds(entry.path)))
        and (at == was.size or entry.path < was[at].path)
        and (next == found.size or entry.path < found[next].path)
    })
    and (every done in 0..next { added.has(found[done]) })
    and (every done in 0..at { stale.holds(was[done].path) or added.has(was[done]) })
}

// ## The parts

// The part stands for this slot, and nothing that belongs in the slot's span was left out.
spec fn is_part_for(
  part: Part,
  slot: Slot,
  stale: Spans,
  found: [Entry],
  entries: [Entry],
) -> Bool {
  opaque

  match part {
    :closed(block) =>
      slot is :intact(same) and identical(same, block) and is_untouched(slot.span(), stale)
    :opened(same, was, start, end) => identical(same, slot)
      and was == slot.contents()
      and start <= end <= entries.size
      and (every at, entry in entries { (start <= at < end) == is_in(entry, slot.span()) })
      and (every entry in found {
        if is_in(entry, slot.span()) { entries.has(entry) }
      })
      and (every entry in slot.contents() { stale.holds(entry.path) or entries.has(entry) })
  }
}

spec fn are_opened(
  parts: [Part],
  slots: [Slot],
  stale: Spans,
  found: [Entry],
  entries: [Entry],
) -> Bool {
  opaque

  parts.size <= slots.size
    and are_in_order(entries)
    and (every at, part in parts { is_part_for(part, slots[at], stale, found, entries) })
    and every entry in entries {
      any at, part in parts {
        part is :opened(_, _, _, _)
          and is_in(entry, slots[at].span())
          and (found.has(entry)
            or (slots[at].contents().has(entry) and not stale.holds(entry.path)))
      }
    }
}

proof fn one_more_part(
  parts: [Part],
  part: Part,
  slots: [Slot],
  stale: Spans,
  found: [Entry],
  entries: [Entry],
  added: [Entry],
) {
  require index.divide_all_paths(slots) and parts.size < slots.size
  require are_opened(parts, slots, stale, found, entries)

  spec slot = slots[parts.size]

  require are_in_order(added)
  require every entry in added {
    is_in(entry, slot.span())
      and (found.has(entry) or (slot.contents().has(entry) and not stale.holds(entry.path)))
  }

  require match part {
    :closed(block) => added.is_empty()
      and slot is :intact(same)
      and identical(same, block)
      and is_untouched(slot.span(), stale)
    :opened(same, was, start, end) => identical(same, slot)
      and was == slot.contents()
      and start == entries.size
      and end == start + added.size
      and (every entry in found {
        if is_in(entry, slot.span()) { added.has(entry) }
      })
      and (every entry in slot.contents() { stale.holds(entry.path) or added.has(entry) })
  }

  claim are_opened(parts + [part], slots, stale, found, entries + added)

  unfold are_opened(parts, slots, stale, found, entries)
  prove every at in 0..parts.size { slots[at].span().to <= slot.span().from } by {
    index.slots_are_in_order(slots, at, parts.size)
  }

  prove every entry in entries { entry.path < slot.span().from }
  prove are_in_order(entries + added)
  prove every at, earlier in parts {
    is_part_for(earlier, slots[at], stale, found, entries + added)
  } by {
    unfold is_part_for(earlier, slots[at], stale, found, entries)
    unfold is_part_for(earlier, slots[at], stale, found, entries + added)
  }

  prove is_part_for(part, slot, stale, found, entries + added)
  unfold are_opened(parts + [part], slots, stale, found, entries + added)
}
