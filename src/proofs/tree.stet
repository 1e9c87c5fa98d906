// Why sums of what's directly in each stale folder make every total right.
part of tree

proof fn same_members_same_sum(a: [Entry], b: [Entry], amount: fn(Entry) -> Int) {
  require are_in_order(a) and are_in_order(b)
  require every entry in a { amount(entry) == 0 or b.has(entry) }
  require every entry in b { amount(entry) == 0 or a.has(entry) }
  decreases a.size + b.size
  claim a.sum(amount) == b.sum(amount)

  if a.size > 0 and amount(a[a.size - 1]) == 0 {
    same_members_same_sum(a[..a.size - 1], b, amount)
  } else {
    if b.size > 0 and amount(b[b.size - 1]) == 0 {
      same_members_same_sum(a, b[..b.size - 1], amount)
    } else {
      if a.size > 0 and b.size > 0 {
        same_members_same_sum(a[..a.size - 1], b[..b.size - 1], amount)
      }
    }
  }
}

// What's directly in a folder comes after it, and no other entry counts.
pub proof fn adds_up_in_whole(
  held: Totals,
  folder: [u8],
  at: Int,
  some_entries: [Entry],
  whole: [Entry],
) {
  require 0 <= at < some_entries.size and are_in_order(some_entries) and are_in_order(whole)

  require folder == some_entries[at].path

  require totals.adds_up(held, folder, some_entries[at + 1..])
  require every entry in some_entries { whole.has(entry) }
  require every entry in whole {
    if paths.parent(entry.path) == folder { some_entries.has(entry) }
  }

  require folder.size > 0

  claim totals.adds_up(held, folder, whole)

  later = some_entries[at + 1..]

  same_members_same_sum(later, whole, entry => if paths.parent(entry.path) == folder {
    totals.bytes_of(entry)
  } else {
    0
  })

  same_members_same_sum(later, whole, entry => if paths.parent(entry.path) == folder {
    totals.files_of(entry)
  } else {
    0
  })

  same_members_same_sum(later, whole, entry => if paths.parent(entry.path) == folder {
    totals.folders_of(entry)
  } else {
    0
  })
}

// ## Entries that no change reaches

proof fn an_update_keeps_the_shape(now: [Entry], before: [Entry], stale: Spans, found: [Entry]) {
  require has_tree_shape(before)
    and is_update(now, before, stale, found)
    and stale_folders_are_redone(now, stale)
  require every entry in found { is_well_formed(entry) and stale.holds(entry.path) }
  claim has_tree_shape(now)

  prove every was in before { is_indexed(was) }

  // If its parent isn't stale, both it and the parent were kept from before.
  prove every entry in now { has_parent(entry, now) } by {
    stale.reaches_upward(paths.parent(entry.path), entry.path)
  }
}

pub proof fn well_formed_is_indexed(entry: Entry) {
  require is_well_formed(entry)
  claim is_indexed(entry)
}

proof fn untouched_totals_stand(
  folder: Entry,
  now: [Entry],
  before: [Entry],
  stale: Spans,
  found: [Entry],
) {
  require is_tree(before) and is_update(now, before, stale, found)
  require every entry in found { stale.holds(entry.path) }
  require now.has(folder) and not stale.reaches(folder.path)
  claim has_right_totals(folder, now)

  prove every was in before {
    if folder.path.is_prefix_of(was.path) { now.has(was) }
  } by {
    // If anything beneath the folder were stale, the folder would be touched too.
    stale.reaches_upward(folder.path, was.path)
  }

  prove every measure: Measure {
    measure.beneath(folder.path, now) == measure.beneath(folder.path, before)
  } by {
    same_members_same_sum(now, before, entry => if is_beneath(entry, folder.path) {
      measure.of(entry)
    } else {
      0
    })
  }
}

// ## Stale folders

// What's in a folder comes after it, so the totals are settled from the end backward.
proof fn totals_are_right_from(from: Int, now: [Entry], stale: Spans) {
  require 0 <= from <= now.size and has_tree_shape(now) and stale_folders_are_redone(now, stale)
  require every entry in now { stale.reaches(entry.path) or has_right_totals(entry, now) }
  decreases now.size - from
  claim every at in from..now.size { has_right_totals(now[at], now) }

  if from == now.size { return }
  totals_are_right_from(from + 1, now, stale)
  folder = now[from]
  if folder.details is :folder(held) and stale.reaches(folder.path) {
    // Its children come later, so they're settled already.
    prove every child in now {
      if paths.parent(child.path) == folder.path { has_right_totals(child, now) }
    }

    prove every measure: Measure {
      measure.in_totals(held) == measure.beneath(folder.path, now)
    } by {
      children_add_up(held, folder.path, now, measure)
      children_cover_all(folder.path, now, measure)
    }
  }
}

// What a child brings to the folder that holds it.
spec fn Measure.through(self, child: Entry, folder: [u8], tree: [Entry]) -> Int {
  if paths.parent(child.path) != folder { return 0 }
  @of(child) + if child.details is :folder(_) { @beneath(child.path, tree) } else { 0 }
}

proof fn children_add_up(held: Totals, folder: [u8], tree: [Entry], measure: Measure) {
  require totals.adds_up(held, folder, tree)
  require every child in tree {
    if paths.parent(child.path) == folder { has_right_totals(child, tree) }
  }

  claim measure.in_totals(held) == tree.sum(child => measure.through(child, folder, tree))

  prove every child in tree {
    if paths.parent(child.path) == folder and child.details is :folder(inner) {
      measure.in_totals(inner) == measure.beneath(child.path, tree)
    }
  }
}

// The child is directly in the folder, and the entry is that child or is beneath it.
spec fn leads_to(folder: [u8], child: Entry, entry: Entry) -> Bool {
  paths.parent(child.path) == folder
    and (child.path == entry.path
      or (child.details is :folder(_) and is_beneath(entry, child.path)))
}

spec fn Measure.share(self, folder: [u8], child: Entry, entry: Entry) -> Int {
  if leads_to(folder, child, entry) { @of(entry) } else { 0 }
}

// Each entry beneath a folder is counted through just one of its children.
proof fn children_cover_all(folder: [u8], tree: [Entry], measure: Measure) {
  require has_tree_shape(tree) and folder.size > 0 and folder[folder.size - 1] == '/'
  claim measure.beneath(folder, tree) == tree.sum(child => measure.through(child, folder, tree))

  prove every entry in tree {
    tree.sum(child => measure.share(folder, child, entry))
      == if is_beneath(entry, folder) { measure.of(entry) } else { 0 }
  } by {
    counted_once(folder, entry, tree, measure)
  }

  prove every at, child in tree {
    tree.sum(entry => measure.share(folder, child, entry)) == measure.through(child, folder, tree)
  } by {
    counted_through(folder, at, tree, measure)
  }

  sum_by_rows_or_columns(
    tree,
    tree,
    (entry, child) => measure.share(folder, child, entry),
    entry => if is_beneath(entry, folder) { measure.of(entry) } else { 0 },
    child => measure.through(child, folder, tree),
  )
}

proof fn counted_through(folder: [u8], at: Int, tree: [Entry], measure: Measure) {
  require are_in_order(tree) and 0 <= at < tree.size

  spec child = tree[at]
  claim tree.sum(entry => measure.share(folder, child, entry))
    == measure.through(child, folder, tree)

  if paths.parent(child.path) == folder and child.details is :folder(_) {
    sum_differs_at(
      tree,
      at,
      entry => measure.share(folder, child, entry),
      entry => if is_beneath(entry, child.path) { measure.of(entry) } else { 0 },
    )
  }
}

proof fn counted_once(folder: [u8], entry: Entry, tree: [Entry], measure: Measure) {
  require has_tree_shape(tree)
    and tree.has(entry)
    and folder.size > 0
    and folder[folder.size - 1] == '/'
  claim tree.sum(child => measure.share(folder, child, entry))
    == if is_beneath(entry, folder) { measure.of(entry) } else { 0 }

  if is_beneath(entry, folder) {
    a_child_leads_there(folder, entry, tree)
    at = tree.find_where(child => leads_to(folder, child, entry)) else 0
    prove every other, child in tree { other == at or not leads_to(folder, child, entry) } by {
      just_one_leads_there(folder, tree[at], child, entry)
    }
  }
}

proof fn a_child_leads_there(folder: [u8], entry: Entry, tree: [Entry]) {
  require has_tree_shape(tree) and tree.has(entry) and is_beneath(entry, folder)
  require folder.size > 0 and folder[folder.size - 1] == '/'
  decreases entry.path.size
  claim any child in tree { leads_to(folder, child, entry) }

  if paths.parent(entry.path) == folder { return }
  if tree.first_where(other => other.path[..] == paths.parent(entry.path)) is some(parent) {
    a_child_leads_there(folder, parent, tree)
  }
}

proof fn just_one_leads_there(folder: [u8], a: Entry, b: Entry, entry: Entry) {
  require is_well_formed(a) and is_well_formed(b)
  require leads_to(folder, a, entry) and leads_to(folder, b, entry)
  claim a.path == b.path
}

// ## A folder has only one tree

spec fn are_alike(a: [Entry], b: [Entry]) -> Bool {
  a.size == b.size and every at, entry in a { entry == b[at] or differ_in_totals(entry, b[at]) }
}

proof fn alike_in_order(a: [Entry], b: [Entry]) {
  require are_in_order(a) and are_in_order(b)
  require (every entry in a { has_like(b, entry) }) and every entry in b { has_path(a, entry.path) }
  decreases a.size
  claim are_alike(a, b)

  if a.size > 0 and b.size > 0 { alike_in_order(a[..a.size - 1], b[..b.size - 1]) }
}

proof fn alike_sums(a: [Entry], b: [Entry], folder: [u8], measure: Measure) {
  require are_alike(a, b)
  decreases a.size
  claim measure.beneath(folder, a) == measure.beneath(folder, b)

  if a.size > 0 {
    alike_sums(a[..a.size - 1], b[..b.size - 1], folder, measure)
  }
}
