// What it means for a list of entries to be right, and to be an update of another. None of it is
// compiled.
part proofs/tree

import ./entries { Entry, Totals, are_in_order, has_path, is_well_formed }
import ./paths
import ./spans { Spans }
import ./totals

pub spec type Measure = bytes | files | folders

pub spec fn Measure.in_totals(self, totals: Totals) -> Int {
  match self {
    :bytes => totals.bytes
    :files => totals.files
    :folders => totals.folders
  }
}

// What the entry itself counts for, apart from anything beneath it.
pub spec fn Measure.of(self, entry: Entry) -> Int {
  match entry.details {
    :file(size, _) => if self is :bytes { size } else if self is :files { 1 } else { 0 }
    :folder(_) => if self is :folders { 1 } else { 0 }
  }
}

pub spec fn is_beneath(entry: Entry, folder: [u8]) -> Bool {
  folder.is_prefix_of(entry.path) and folder.size < entry.path.size
}

pub spec fn Measure.beneath(self, folder: [u8], tree: [Entry]) -> Int {
  opaque

  tree.sum(entry => if is_beneath(entry, folder) { @of(entry) } else { 0 })
}

// If it's a folder, each of its totals is the sum of all that's beneath it, at any depth.
pub spec fn has_right_totals(entry: Entry, tree: [Entry]) -> Bool {
  opaque

  if entry.details is :folder(held) {
    every measure: Measure { measure.in_totals(held) == measure.beneath(entry.path, tree) }
  }
}

pub spec fn has_parent(entry: Entry, tree: [Entry]) -> Bool {
  paths.parent(entry.path).is_empty() or has_path(tree, paths.parent(entry.path))
}

// These could be the entries of a real folder.
pub spec fn is_tree(tree: [Entry]) -> Bool {
  has_tree_shape(tree) and every entry in tree { has_right_totals(entry, tree) }
}

pub spec fn has_tree_shape(tree: [Entry]) -> Bool {
  are_in_order(tree) and every entry in tree { is_well_formed(entry) and has_parent(entry, tree) }
}

// They're the same, unless it's a folder whose totals had to be redone.
pub spec fn is_kept(now: Entry, was: Entry, stale: Spans) -> Bool {
  now == was or (stale.reaches(was.path) and differ_in_totals(now, was))
}

pub spec fn differ_in_totals(a: Entry, b: Entry) -> Bool {
  a.path == b.path and a.details is :folder(_) and b.details is :folder(_)
}

// `now` has what was found at the stale paths, and what `before` had at all the others.
pub spec fn is_update(now: [Entry], before: [Entry], stale: Spans, found: [Entry]) -> Bool {
  opaque

  are_in_order(now)
    and (every entry in now {
      any was in found { is_kept(entry, was, stale) }
        or (not stale.holds(entry.path) and any was in before { is_kept(entry, was, stale) })
    })
    and (every was in found {
      if is_indexed(was) { has_path(now, was.path) }
    })
    and (every was in before {
      if is_indexed(was) and not stale.holds(was.path) { has_path(now, was.path) }
    })
}

// Its path starts with a slash.
pub spec fn is_indexed(entry: Entry) -> Bool { "/".bytes <= entry.path[..] < "0".bytes }

// Each folder that's stale, or is above a stale path, has the sum of all that's directly in it.
// None of them has gone and left anything behind.
pub spec fn stale_folders_are_redone(now: [Entry], stale: Spans) -> Bool {
  opaque

  every entry in now {
    (if entry.details is :folder(held) and stale.reaches(entry.path) {
      totals.adds_up(held, entry.path, now)
    }) and (if stale.reaches(paths.parent(entry.path)) { has_parent(entry, now) })
  }
}

// Redoing just those folders is enough to keep every total right, whatever was found.
pub proof fn an_update_is_a_tree(now: [Entry], before: [Entry], stale: Spans, found: [Entry]) {
  require is_tree(before)
    and is_update(now, before, stale, found)
    and stale_folders_are_redone(now, stale)
  require every entry in found { is_well_formed(entry) and stale.holds(entry.path) }
  claim is_tree(now)

  an_update_keeps_the_shape(now, before, stale, found)
  prove every entry in now { stale.reaches(entry.path) or has_right_totals(entry, now) } by {
    if not stale.reaches(entry.path) { untouched_totals_stand(entry, now, before, stale, found) }
  }

  totals_are_right_from(0, now, stale)
}

// The tree has this entry, though if it's a folder the totals may differ.
pub spec fn has_like(tree: [Entry], entry: Entry) -> Bool {
  any other in tree { other == entry or differ_in_totals(other, entry) }
}

// `found` is all that the tree has at the stale paths.
pub spec fn is_found_in(found: [Entry], tree: [Entry], stale: Spans) -> Bool {
  (every entry in found { has_like(tree, entry) }) and every entry in tree {
    if stale.holds(entry.path) { has_path(found, entry.path) }
  }
}

pub spec fn differ_only_in(before: [Entry], after: [Entry], stale: Spans) -> Bool {
  (every entry in before { stale.holds(entry.path) or has_like(after, entry) })
    and every entry in after { stale.holds(entry.path) or has_like(before, entry) }
}

// If every change is at a stale path, the update is just what the folder now holds.
pub proof fn a_complete_update(
  now: [Entry],
  before: [Entry],
  after: [Entry],
  stale: Spans,
  found: [Entry],
) {
  require is_tree(now) and is_tree(after) and is_update(now, before, stale, found)
  require is_found_in(found, after, stale) and differ_only_in(before, after, stale)
  claim now == after

  prove every entry in after { has_path(now, entry.path) } by { well_formed_is_indexed(entry) }

  alike_in_order(now, after)
  prove every at, entry in now { entry == after[at] } by {
    alike_sums(now, after, entry.path, :bytes)
    alike_sums(now, after, entry.path, :files)
    alike_sums(now, after, entry.path, :folders)
  }
}

// If some aren't, it still has the folder's entries at the stale paths, and the last ones
// elsewhere.
pub proof fn what_an_update_holds(
  now: [Entry],
  before: [Entry],
  after: [Entry],
  stale: Spans,
  found: [Entry],
) {
  require is_tree(before) and is_tree(after)
  require is_update(now, before, stale, found) and is_found_in(found, after, stale)
  claim every entry in now {
    has_like(after, entry)
      or (has_like(before, entry) and is_well_formed(entry) and not stale.holds(entry.path))
  }

  claim every entry in after {
    if stale.holds(entry.path) or has_like(before, entry) { has_path(now, entry.path) }
  } by {
    well_formed_is_indexed(entry)
  }
}
