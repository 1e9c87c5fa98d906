// Compares two lists of entries, and words the lines of a report.
import ./entries { Amount, Details, Entry, are_in_order, has_path, is_well_formed }
import ./paths { is_under }
import ./tree

pub data Difference { path: List<u8>, kind: Kind }
pub type Kind = added(Details) | changed(size: Amount, was: Amount) | removed(Details)

// Both lists are in order, and so is the result. An added or removed folder stands for all that's
// beneath it. The totals of a folder that's in both are passed over.
pub fn between(was: [Entry], now: [Entry]) -> List<Difference> {
  spec are_sorted = are_in_order(was) and are_in_order(now)

  // Every line is a real difference.
  claim if are_sorted {
    every difference in result { difference.is_real(was, now) }
  }

  // Every difference has a line, or is beneath a folder that has one.
  claim if are_well_formed(was) and are_well_formed(now) {
    are_accounted_for(was, now, result) and are_accounted_for(now, was, result)
  }

  // The lines are in the index's order, and none is at or beneath another.
  claim if are_sorted { are_apart(result) }

  var found = List<Difference>(), was_at = 0, now_at = 0
  while was_at < was.size or now_at < now.size {
    invariant if are_sorted and now_at < now.size {
      every at in 0..was_at { was[at].path < now[now_at].path }
    }

    invariant if are_sorted and was_at < was.size {
      every at in 0..now_at { now[at].path < was[was_at].path }
    }

    invariant if are_sorted {
      are_apart(found) and every difference in found {
        (was_at == was.size or difference.path < was[was_at].path)
          and (now_at == now.size or difference.path < now[now_at].path)
      }
    }

    invariant if are_well_formed(was) and are_well_formed(now) {
      are_accounted_for(was[..was_at], now, found) and are_accounted_for(now[..now_at], was, found)
    }

    if now_at == now.size or (was_at < was.size and was[was_at].path < now[now_at].path) {
      note(edit found, was[was_at].path, :removed(was[was_at].details))
      was_at += 1
    } else if was_at == was.size or now[now_at].path < was[was_at].path {
      note(edit found, now[now_at].path, :added(now[now_at].details))
      now_at += 1
    } else {
      if was[was_at].details is :file(old_size, old_time)
          and now[now_at].details is :file(size, time)
          and (size != old_size or time != old_time) {
        note(edit found, now[now_at].path, :changed(size, old_size))
      }

      was_at += 1
      now_at += 1
    }
  }

  found
}

pub spec fn Difference.is_real(self, was: [Entry], now: [Entry]) -> Bool {
  match @kind {
    :added(details) => has_entry(now, @path, details) and not has_path(was, @path)
    :removed(details) => has_entry(was, @path, details) and not has_path(now, @path)
    :changed(size, old_size) => any earlier in was {
      any later in now {
        earlier.path == @path
          and later.path == @path
          and earlier.details != later.details
          and earlier.details is :file(earlier_size, _)
          and earlier_size == old_size
          and later.details is :file(later_size, _)
          and later_size == size
      }
    }
  }
}

spec fn has_entry(all: [Entry], path: [u8], details: Details) -> Bool {
  any entry in all { entry.path[..] == path and entry.details == details }
}

pub spec fn are_well_formed(all: [Entry]) -> Bool {
  every entry in all { is_well_formed(entry) }
}

pub spec fn is_reported(path: [u8], found: [Difference]) -> Bool {
  any difference in found { is_under(path, difference.path) }
}

pub spec fn are_accounted_for(side: [Entry], other: [Entry], found: [Difference]) -> Bool {
  every entry in side {
    tree.has_like(other, entry) or is_reported(entry.path, found)
  }
}

pub spec fn are_apart(found: [Difference]) -> Bool {
  every later in 0..found.size {
    every at in 0..later {
      found[at].path < found[later].path and not is_under(found[later].path, found[at].path)
    }
  }
}

fn note(edit found: List<Difference>, path: [u8], kind: Kind) {
  claim if are_apart(old found) and every earlier in old found { earlier.path[..] < path } {
    are_apart(found)
  }

  if found.last() is some(last) and paths.covers(last.path, path) { return }
  prove if are_apart(found) and found.last() is some(last) and last.path[..] < path {
    every earlier in found { not is_under(path, earlier.path) }
  } by {
    prove every earlier in found { not is_under(path, earlier.path) } by {
      if is_under(path, earlier.path) {
        paths.prefix_has_no_gaps(earlier.path, found[found.size - 1].path, path)
      }
    }
  }

  found.push(Difference { path, kind })
}

// Each line ends with a newline.
pub fn lines(found: [Difference]) -> Text {
  var text = ""
  for difference in found {
    path = paths.shown(difference.path)
    text.add(match difference.kind {
      :added(details) => "added {path} {details.amounts()}\n"
      :changed(size, was) => "changed {path} bytes={size} was={was}\n"
      :removed(details) => "removed {path} {details.amounts()}\n"
    })
  }

  text
}
