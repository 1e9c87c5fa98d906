// Makes the new index from the last one and from what was read from the folder. It works out which
// blocks have to be opened, redoes the totals in those, and copies every block that's still right.
part proofs/patch

import ./block { Block }
import ./entries { Entry, Stride, are_in_order, has_path, is_well_formed }
import ./format
import ./index { Index, Slot }
import ./paths { Span }
import ./spans { Spans }
import ./totals
import ./tree
import ./writer { Writer }

pub data Patched {
  file: List<u8>,
  entries: List<Entry>,  // what the opened blocks now hold, in order
  removed: List<List<u8>>,
  work: Work,
  tree: ProofOnly<List<Entry>> = proof_only([]),  // all that the file holds, in order
}

pub data Work {
  reused_blocks: Size = 0,
  moved_blocks: Size = 0,  // those of the reused ones that have a new offset
  written_blocks: Size = 0,
  redone_totals: Size = 0,
}

// The result would have an entry but not the folder that holds it.
pub data Orphan {}

// An opened slot had the entries in `was`, and its new ones are at start..end in one long list.
type Part = closed(read Block) | opened(slot: read Slot, was: List<Entry>, start: Size, end: Size)

type Piece = unchanged(read Block) | changed([Entry])

// `stale` has every path that `last` may be wrong about, including those of its damaged blocks.
// `found` is all that the folder has at those paths, in order.
pub fn apply(last: Index, stale: Spans, found: [Entry]) -> Patched {
  proved require last.damage_is_in(stale)
  proved require are_in_order(found) and every entry in found { stale.holds(entry.path) }

  // The file is the old builder's for the last entries, with those at stale paths replaced.
  claim every before: List<Entry> {
    if succeeds and last.was_built_from(before) {
      result.file == format.index_of(result.tree, last.stride)
        and tree.is_update(result.tree, before, stale, found)
    }
  }

  // If the last totals were right, so are all the new ones, even if `stale` leaves a change out.
  claim every before: List<Entry> {
    if succeeds
        and last.was_built_from(before)
        and tree.is_tree(before)
        and every entry in found { is_well_formed(entry) } {
      tree.is_tree(result.tree)
    }
  }

  // If it leaves none out, the file is the old builder's for what the folder now holds.
  claim every before: List<Entry> {
    every after: List<Entry> {
      if succeeds
          and last.was_built_from(before)
          and tree.is_tree(before)
          and tree.is_tree(after)
          and tree.differ_only_in(before, after, stale)
          and tree.is_found_in(found, after, stale) {
        result.file == format.index_of(after, last.stride) and result.tree == after
      }
    }
  } by {
    prove every entry in found { is_well_formed(entry) }
    tree.a_complete_update(result.tree, before, after, stale, found)
  }

  var entries = List<Entry>(), removed = List<List<u8>>()
  parts = open_slots(last, stale, found, edit entries, edit removed)
  if has_orphan(entries, stale) { fail Orphan {} }
  spec merged = entries
  totals.redo(edit entries, stale)
  spec whole = joined(parts, entries)
  proof parts_make_a_whole(parts, last, stale, found, merged, entries)
  prove every before: List<Entry> {
    if last.was_built_from(before) { tree.is_update(whole, before, stale, found) }
  } by {
    whole_is_an_update(parts, last, stale, found, merged, entries, before)
  }

  proof whole_is_redone(parts, last, stale, found, merged, entries)
  prove every before: List<Entry> {
    if last.was_built_from(before)
        and tree.is_tree(before)
        and every entry in found { is_well_formed(entry) } {
      tree.is_tree(whole)
    }
  } by {
    tree.an_update_is_a_tree(whole, before, stale, found)
  }

  var work = Work { redone_totals: entries.count(entry => totals.is_stale_folder(entry, stale)) }
  file = write(Writer.new(last.stride), pieces_of(parts, entries), edit work)
  Patched { file, entries, removed, work, tree: proof_only(whole) }
}

// Returns a part for each slot, and puts what the opened ones now hold in `entries`.
fn open_slots(
  last: Index,
  stale: Spans,
  found: [Entry],
  edit entries: List<Entry>,
  edit removed: List<List<u8>>,
) -> List<Part> {
  proved require entries.is_empty()
  proved require are_in_order(found) and every entry in found { stale.holds(entry.path) }
  claim if succeeds {
    result.size == last.slots.size and are_opened(result, last.slots, stale, found, entries)
  }

  var parts = List<Part>()
  for at, slot in last.slots {
    invariant parts.size == at and are_opened(parts, last.slots, stale, found, entries)

    spec earlier_parts = parts
    spec earlier = entries
    if slot is :intact(block) and not has_to_open(block.row.span, stale) {
      parts.push(:closed(block))
      proof one_more_part(earlier_parts, parts[at], last.slots, stale, found, entries, [])
      continue
    }

    was = if slot is :intact(block) { block.entries() } else { List<Entry>() }
    start = entries.size
    merge(was, within(found, slot.span()), stale, edit entries, edit removed)
    parts.push(:opened(slot, was, start, entries.size))
    proof one_more_part(
      earlier_parts,
      parts[at],
      last.slots,
      stale,
      found,
      earlier,
      entries[start..],
    )
  }

  parts
}

// A block can stay closed if it lies wholly beneath a folder in which nothing is stale. Then none
// of its entries or totals has changed, and that folder's totals stand for them higher up.
fn has_to_open(span: Span, stale: Spans) -> Bool {
  claim result or is_untouched(span, stale)

  folder = paths.folder_part(paths.parent(span.from).common_prefix(span.to))
  prove if not stale.reaches(folder) { is_untouched(span, stale) } by {
    beneath_one_folder(span, folder, stale)
  }

  stale.touches(folder)
}

fn within(sorted: [Entry], span: Span) -> [Entry] {
  proved require are_in_order(sorted)
  claim are_in_order(result)
  claim every entry in result { sorted.has(entry) and is_in(entry, span) }
  claim every entry in sorted {
    if is_in(entry, span) { result.has(entry) }
  }

  rest = sorted[sorted.partition_point(entry => entry.path < span.from)..]
  rest[..rest.partition_point(entry => entry.path < span.to)]
}

// Adds what was found to `entries`, along with the old entries that aren't stale, in order.
fn merge(
  was: [Entry],
  found: [Entry],
  stale: Spans,
  edit entries: List<Entry>,
  edit removed: List<List<u8>>,
) {
  proved require are_in_order(was) and are_in_order(found)
  proved require every entry in found { stale.holds(entry.path) }
  spec start = old entries.size
  claim (old entries).is_prefix_of(entries) and are_in_order(entries[start..])
  claim every entry in entries[start..] {
    found.has(entry) or (was.has(entry) and not stale.holds(entry.path))
  }

  claim every entry in found { entries[start..].has(entry) }
  claim every entry in was { stale.holds(entry.path) or entries[start..].has(entry) }

  // The old paths that are stale and weren't found are the ones that it notes as removed.
  claim removed
    == old removed + was.filter(entry => has_gone(entry, found, stale)).map(entry => entry.path)

  var next = 0
  spec var added = List<Entry>()
  for at, entry in was {
    invariant 0 <= next <= found.size and entries == old entries + added
    invariant is_merged(added, was, at, found, next, stale)
    invariant removed
      == old removed
        + was[..at].filter(entry => has_gone(entry, found, stale)).map(entry => entry.path)

    while next < found.size and found[next].path < entry.path {
      invariant 0 <= next <= found.size and entries == old entries + added
      invariant is_merged(added, was, at, found, next, stale)

      entries.push(found[next])
      spec added = added + [found[next]]
      next += 1
    }

    if not stale.has(entry.path) {
      entries.push(entry)
      spec added = added + [entry]
    } else if next == found.size or found[next].path != entry.path {
      removed.push(entry.path)
    }
  }

  entries.extend(found[next..])
  prove entries[start..] == added + found[next..]
}

// Only a stale folder can have gone, and any other may be in a closed block.
fn has_orphan(entries: [Entry], stale: Spans) -> Bool {
  claim result or have_stale_parents(entries, stale)

  var folders = Set.of<List<u8>>([paths.parent("/")])
  for at, entry in entries {
    invariant every folder in folders { folder.is_empty() or has_path(entries, folder) }
    invariant every done in entries[..at] {
      if stale.reaches(paths.parent(done.path)) { tree.has_parent(done, entries) }
    }

    parent = paths.parent(entry.path)
    if not folders.has(parent) and stale.touches(parent) { return true }
    if entry.details is :folder(_) { _ = folders.add(entry.path) }
  }

  false
}

fn pieces_of(parts: [Part], entries: [Entry]) -> List<Piece> {
  proved require every part in parts { is_within(part, entries) }
  claim held_by(result) == joined(parts, entries)
  claim every piece in result { is_from(piece, parts) }

  var pieces = List<Piece>()
  for part in parts {
    match part {
      :closed(block) => pieces.push(:unchanged(block))
      :opened(slot, was, start, end) => if slot is :intact(block)
          and entries[start..end] == was[..] {
        pieces.push(:unchanged(block))
      } else if start < end {
        pieces.push(:changed(entries[start..end]))
      }
    }
  }

  pieces
}

fn Piece.first_path(self) -> [u8] {
  match self {
    :unchanged(block) => block.row.span.from
    :changed(entries) => entries[0].path
  }
}

fn write(take writer: Writer, pieces: [Piece], edit work: Work) -> List<u8> {
  proved require writer.is_open() and writer.entries.is_empty()
  spec stride = old writer.stride
  spec are_sound = every piece in pieces { is_sound(piece, stride) }
  claim if succeeds and are_sound { result == format.index_of(held_by(pieces), stride) }

  for at, piece in pieces {
    invariant writer.stride == stride and writer.entries == held_by(pieces[..at])
    invariant if are_sound { writer.is_right() }
    invariant if are_sound and at < pieces.size {
      writer.is_ready_for(pieces[at].contents()[0].path)
    }

    proof if piece is :unchanged(block) { block.contents_fit_row() }
    proof if pieces.get(at + 1) is some(:unchanged(block)) { block.contents_fit_row() }
    match piece {
      :changed(entries) => writer.add_all(entries)
      :unchanged(block) => if writer.reuse(block, pieces.get(at + 1)?.first_path())
          is some(offset) {
        work.reused_blocks += 1
        if offset != block.row.offset { work.moved_blocks += 1 }
      } else {
        writer.add_all(block.entries())
      }
    }
  }

  writer.close_block()
  work.written_blocks = writer.block_count - work.reused_blocks
  writer.finish()
}
