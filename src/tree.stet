// What it means for a list of entries to be right, and to be an update of another. None of it is
// compiled.
import ./entries { Entry, are_in_order, has_path }
import ./spans { Spans }

// They're the same, unless it's a folder whose totals had to be redone.
pub spec fn is_kept(now: Entry, was: Entry, stale: Spans) -> Bool {
  now == was or (stale.reaches(was.path) and differ_in_totals(now, was))
}

pub spec fn differ_in_totals(a: Entry, b: Entry) -> Bool {
  a.path == b.path and a.details is :folder(_) and b.details is :folder(_)
}

// `now` has what was found at the stale paths, and what `before` had at all the others.
pub spec fn is_update(now: [Entry], before: [Entry], stale: Spans, found: [Entry]) -> Bool {
  opaque

  are_in_order(now)
    and (every entry in now {
      any was in found { is_kept(entry, was, stale) }
        or (not stale.holds(entry.path) and any was in before { is_kept(entry, was, stale) })
    })
    and (every was in found {
      if is_indexed(was) { has_path(now, was.path) }
    })
    and (every was in before {
      if is_indexed(was) and not stale.holds(was.path) { has_path(now, was.path) }
    })
}

// Its path starts with a slash.
pub spec fn is_indexed(entry: Entry) -> Bool { "/".bytes <= entry.path[..] < "0".bytes }
