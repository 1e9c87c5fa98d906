// What's true between the stages of a patch, and why.
part of patch

spec fn is_in(entry: Entry, span: Span) -> Bool { span.from <= entry.path < span.to }

// ## Which blocks stay closed

// Nothing is stale at any path of the span, beneath it, or in the folder that holds it.
spec fn is_untouched(span: Span, stale: Spans) -> Bool {
  opaque

  every path: [u8] {
    if span.from[..] <= path < span.to[..] {
      not stale.holds(path) and not stale.reaches(path) and not stale.reaches(paths.parent(path))
    }
  }
}

proof fn beneath_one_folder(span: Span, folder: [u8], stale: Spans) {
  require folder.is_prefix_of(paths.parent(span.from)) and folder.is_prefix_of(span.to)
  require folder.is_empty() or folder[folder.size - 1] == '/'
  require not stale.reaches(folder)
  claim is_untouched(span, stale)

  paths.prefix_comes_first(folder, span.from)

  // Both ends of the span are beneath the folder, so each path between them is too.
  prove every path: [u8] {
    if span.from[..] <= path < span.to[..] { folder.is_prefix_of(path) }
  } by {
    paths.prefix_has_no_gaps(folder, path, span.to)
  }
}

// ## The merge

spec fn has_gone(entry: Entry, found: [Entry], stale: Spans) -> Bool {
  stale.holds(entry.path) and not has_path(found, entry.path)
}

// `added` is the merge of was[..at] and found[..next], and comes before the rest of each.
spec fn is_merged(
  added: [Entry],
  was: [Entry],
  at: Int,
  found: [Entry],
  next: Int,
  stale: Spans,
) -> Bool {
  require 0 <= at <= was.size and 0 <= next <= found.size

  are_in_order(added)
    and (every entry in added {
      (found.has(entry) or (was.has(entry) and not stale.holds(entry.path)))
        and (at == was.size or entry.path < was[at].path)
        and (next == found.size or entry.path < found[next].path)
    })
    and (every done in 0..next { added.has(found[done]) })
    and (every done in 0..at { stale.holds(was[done].path) or added.has(was[done]) })
}

// ## The parts

// The part stands for this slot, and nothing that belongs in the slot's span was left out.
spec fn is_part_for(
  part: Part,
  slot: Slot,
  stale: Spans,
  found: [Entry],
  entries: [Entry],
) -> Bool {
  opaque

  match part {
    :closed(block) =>
      slot is :intact(same) and identical(same, block) and is_untouched(slot.span(), stale)
    :opened(same, was, start, end) => identical(same, slot)
      and was == slot.contents()
      and start <= end <= entries.size
      and (every at, entry in entries { (start <= at < end) == is_in(entry, slot.span()) })
      and (every entry in found {
        if is_in(entry, slot.span()) { entries.has(entry) }
      })
      and (every entry in slot.contents() { stale.holds(entry.path) or entries.has(entry) })
  }
}

spec fn are_opened(
  parts: [Part],
  slots: [Slot],
  stale: Spans,
  found: [Entry],
  entries: [Entry],
) -> Bool {
  opaque

  parts.size <= slots.size
    and are_in_order(entries)
    and (every at, part in parts { is_part_for(part, slots[at], stale, found, entries) })
    and every entry in entries {
      any at, part in parts {
        part is :opened(_, _, _, _)
          and is_in(entry, slots[at].span())
          and (found.has(entry)
            or (slots[at].contents().has(entry) and not stale.holds(entry.path)))
      }
    }
}

proof fn one_more_part(
  parts: [Part],
  part: Part,
  slots: [Slot],
  stale: Spans,
  found: [Entry],
  entries: [Entry],
  added: [Entry],
) {
  require index.divide_all_paths(slots) and parts.size < slots.size
  require are_opened(parts, slots, stale, found, entries)

  spec slot = slots[parts.size]

  require are_in_order(added)
  require every entry in added {
    is_in(entry, slot.span())
      and (found.has(entry) or (slot.contents().has(entry) and not stale.holds(entry.path)))
  }

  require match part {
    :closed(block) => added.is_empty()
      and slot is :intact(same)
      and identical(same, block)
      and is_untouched(slot.span(), stale)
    :opened(same, was, start, end) => identical(same, slot)
      and was == slot.contents()
      and start == entries.size
      and end == start + added.size
      and (every entry in found {
        if is_in(entry, slot.span()) { added.has(entry) }
      })
      and (every entry in slot.contents() { stale.holds(entry.path) or added.has(entry) })
  }

  claim are_opened(parts + [part], slots, stale, found, entries + added)

  prove every at in 0..parts.size { slots[at].span().to <= slot.span().from }

  prove are_in_order(entries + added)
}

// ## The whole index

spec fn is_within(part: Part, entries: [Entry]) -> Bool {
  if part is :opened(slot, was, start, end) {
    start <= end <= entries.size and was == slot.contents()
  }
}

spec fn Part.contents(self, entries: [Entry]) -> [Entry] {
  match self {
    :closed(block) => block.contents()
    :opened(_, _, start, end) => if start <= end <= entries.size { entries[start..end] } else { [] }
  }
}

spec fn joined(parts: [Part], entries: [Entry]) -> List<Entry> {
  part = parts.last() else return []
  joined(parts[..parts.size - 1], entries) + part.contents(entries)
}

spec fn is_redone(entries: [Entry], merged: [Entry], stale: Spans) -> Bool {
  entries.size == merged.size
    and every at, entry in entries { tree.is_kept(entry, merged[at], stale) }
}

spec fn is_closed_in(entry: Entry, parts: [Part]) -> Bool {
  any part in parts { part is :closed(block) and block.contents().has(entry) }
}

proof fn joined_has_each_part(parts: [Part], entries: [Entry]) {
  decreases parts.size
  claim every entry in joined(parts, entries) {
    any part in parts { part.contents(entries).has(entry) }
  }

  claim every part in parts {
    every entry in part.contents(entries) { joined(parts, entries).has(entry) }
  }

  if parts.size > 0 { joined_has_each_part(parts[..parts.size - 1], entries) }
}

proof fn joined_is_in_order(parts: [Part], slots: [Slot], entries: [Entry]) {
  require index.divide_all_paths(slots) and parts.size <= slots.size
  require every at, part in parts { fits(part.contents(entries), slots[at].span()) }
  decreases parts.size
  claim are_in_order(joined(parts, entries))
  claim every entry in joined(parts, entries) {
    parts.size > 0 and entry.path < slots[parts.size - 1].span().to
  }

  if parts.size > 0 { joined_is_in_order(parts[..parts.size - 1], slots, entries) }
}

spec fn fits(entries: [Entry], span: Span) -> Bool {
  are_in_order(entries) and every entry in entries { is_in(entry, span) }
}

// The whole is in order, and has just the opened entries and those of the closed blocks.
proof fn parts_make_a_whole(
  parts: [Part],
  last: Index,
  stale: Spans,
  found: [Entry],
  merged: [Entry],
  entries: [Entry],
) {
  require parts.size == last.slots.size and are_opened(parts, last.slots, stale, found, merged)
  require is_redone(entries, merged, stale)

  spec whole = joined(parts, entries)
  claim every part in parts {
    is_within(part, entries) and (if part.block() is some(block) { last.slots.has(:intact(block)) })
  }

  claim are_in_order(entries) and are_in_order(whole)
  claim every entry in whole { entries.has(entry) or is_closed_in(entry, parts) }
  claim every entry in entries { whole.has(entry) }
  claim every part in parts {
    if part is :closed(block) {
      every entry in block.contents() { whole.has(entry) }
    }
  }

  unfold are_opened(parts, last.slots, stale, found, merged)
  prove are_in_order(entries)

  joined_is_in_order(parts, last.slots, entries)
  joined_has_each_part(parts, entries)
}

proof fn whole_is_an_update(
  parts: [Part],
  last: Index,
  stale: Spans,
  found: [Entry],
  merged: [Entry],
  entries: [Entry],
  before: [Entry],
) {
  require parts.size == last.slots.size and are_opened(parts, last.slots, stale, found, merged)
  require is_redone(entries, merged, stale)
  require last.damage_is_in(stale) and last.was_built_from(before)
  require every entry in found { stale.holds(entry.path) }

  spec whole = joined(parts, entries)
  claim tree.is_update(whole, before, stale, found)

  parts_make_a_whole(parts, last, stale, found, merged, entries)
  unfold are_opened(parts, last.slots, stale, found, merged)
  prove every entry in merged {
    found.has(entry) or (before.has(entry) and not stale.holds(entry.path))
  }

  prove every at, part in parts {
    if part is :closed(block) {
      every entry in block.contents() { before.has(entry) and not stale.holds(entry.path) }
    }
  } by {
    unfold is_part_for(part, last.slots[at], stale, found, merged)
    unfold is_untouched(last.slots[at].span(), stale)
    if part is :closed(block) { block.contents_fit_row() }
  }

  prove every entry in merged { has_path(whole, entry.path) }
  prove every was in found {
    if tree.is_indexed(was) { has_path(whole, was.path) }
  } by {
    index.every_path_has_a_slot(last.slots, was.path)
    at = last.slots.find_where(slot => is_in(was, slot.span())) else 0
    unfold is_part_for(parts[at], last.slots[at], stale, found, merged)
    unfold is_untouched(last.slots[at].span(), stale)
    prove merged.has(was)
  }

  prove every was in before {
    if tree.is_indexed(was) and not stale.holds(was.path) { has_path(whole, was.path) }
  } by {
    index.every_path_has_a_slot(last.slots, was.path)
    at = last.slots.find_where(slot => is_in(was, slot.span())) else 0
    unfold is_part_for(parts[at], last.slots[at], stale, found, merged)
    prove last.slots[at].contents().has(was)
  }

  unfold tree.is_update(whole, before, stale, found)
}

// ## The totals

spec fn have_stale_parents(entries: [Entry], stale: Spans) -> Bool {
  every entry in entries {
    if stale.reaches(paths.parent(entry.path)) { tree.has_parent(entry, entries) }
  }
}

// No closed block has a stale folder, or anything that's directly in one. So the sums over the
// opened entries are sums over the whole.
proof fn whole_is_redone(
  parts: [Part],
  last: Index,
  stale: Spans,
  found: [Entry],
  merged: [Entry],
  entries: [Entry],
) {
  require parts.size == last.slots.size and are_opened(parts, last.slots, stale, found, merged)
  require is_redone(entries, merged, stale) and have_stale_parents(merged, stale)
  require every at, entry in entries {
    if entry.details is :folder(held) and stale.reaches(entry.path) {
      totals.adds_up(held, entry.path, entries[at + 1..])
    }
  }

  spec whole = joined(parts, entries)
  claim tree.stale_folders_are_redone(whole, stale)

  parts_make_a_whole(parts, last, stale, found, merged, entries)
  prove every at, part in parts {
    if part is :closed(block) {
      every entry in block.contents() {
        not stale.reaches(entry.path) and not stale.reaches(paths.parent(entry.path))
      }
    }
  } by {
    unfold is_part_for(part, last.slots[at], stale, found, merged)
  }

  prove every entry in whole {
    if stale.reaches(entry.path) or stale.reaches(paths.parent(entry.path)) { entries.has(entry) }
  }

  prove every at, slot in last.slots { "/".bytes <= slot.span().from[..] } by {
    if at > 0 { index.slots_are_in_order(last.slots, 0, at) }
  }

  prove every entry in merged { entry.path.size > 0 }

  prove every entry in merged { has_path(whole, entry.path) }

  prove every at, entry in entries {
    if entry.details is :folder(held) and stale.reaches(entry.path) {
      totals.adds_up(held, entry.path, whole)
    }
  } by {
    if entry.details is :folder(held) and stale.reaches(entry.path) {
      tree.adds_up_in_whole(held, entry.path, at, entries, whole)
    }
  }
}

// ## The pieces

spec fn Piece.contents(self) -> [Entry] {
  match self {
    :unchanged(block) => block.contents()
    :changed(entries) => entries
  }
}

spec fn held_by(pieces: [Piece]) -> List<Entry> {
  piece = pieces.last() else return []
  held_by(pieces[..pieces.size - 1]) + piece.contents()
}

spec fn Part.block(self) -> Block? {
  match self {
    :closed(block) => block
    :opened(slot, _, _, _) => if slot is :intact(block) { block } else { none }
  }
}

// No piece is empty, and each block is one of the last index's.
spec fn is_from(piece: Piece, parts: [Part]) -> Bool {
  match piece {
    :unchanged(block) => any part in parts { part.block() == block }
    :changed(entries) => entries.size > 0
  }
}

spec fn is_sound(piece: Piece, stride: Stride) -> Bool {
  piece.contents().size > 0 and if piece is :unchanged(block) { block.is_as_built(stride) }
}
