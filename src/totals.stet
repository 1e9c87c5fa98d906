// Redoes the totals of the folders in which something may have changed.
import ./entries { Amount, Entry, Totals }
import ./paths
import ./spans { Spans }

pub data TooLarge {}

pub TooLarge is Shown {
  fn text(self) -> Text { "the files add up to more bytes than an index can hold" }
}

pub fn is_stale_folder(entry: Entry, stale: Spans) -> Bool {
  entry.details is :folder(_) and stale.touches(entry.path)
}

// What an entry adds to the totals of the folder that holds it.
pub spec fn bytes_of(entry: Entry) -> Int {
  match entry.details {
    :file(size, _) => size
    :folder(totals) => totals.bytes
  }
}

pub spec fn files_of(entry: Entry) -> Int {
  match entry.details {
    :file(_, _) => 1
    :folder(totals) => totals.files
  }
}

pub spec fn folders_of(entry: Entry) -> Int {
  match entry.details {
    :file(_, _) => 0
    :folder(totals) => totals.folders + 1
  }
}

// Whether these totals are the sum of the entries that are directly in `folder`.
pub spec fn adds_up(totals: Totals, folder: [u8], entries: [Entry]) -> Bool {
  totals.bytes
      == entries.sum(entry => if paths.parent(entry.path) == folder { bytes_of(entry) } else { 0 })
    and totals.files
      == entries.sum(entry => if paths.parent(entry.path) == folder { files_of(entry) } else { 0 })
    and totals.folders == entries.sum(entry => if paths.parent(entry.path) == folder {
      folders_of(entry)
    } else {
      0
    })
}

// The entries are in order. They have to include all that's directly in a stale folder, but nothing
// deeper is needed, since the other folders' totals still stand.
pub fn redo(edit entries: [Entry], stale: Spans) {
  // Each stale folder gets the sum of what it holds.
  claim if succeeds {
    every at, entry in entries {
      if is_stale_folder(entry, stale) {
        entry.details is :folder(totals) and adds_up(totals, entry.path, entries[at + 1..])
      }
    }
  }

  // Nothing else changes.
  claim every at, was in old entries {
    entries[at].path == was.path
      and if is_stale_folder(was, stale) {
        entries[at].details is :folder(_)
      } else {
        entries[at] == was
      }
  }

  // Going backward, a folder comes after all that it holds.
  var sums = Map<List<u8>, Totals>()
  for at in reverse 0..entries.size {
    invariant every folder: [u8] {
      adds_up(sums.get(folder) else Totals {}, folder, entries[at..])
    }

    invariant every done in at..entries.size {
      if is_stale_folder(entries[done], stale) {
        entries[done].details is :folder(totals)
          and adds_up(totals, entries[done].path, entries[done + 1..])
      }
    }

    if is_stale_folder(entries[at], stale) {
      entries[at].details = :folder(sums.get(entries[at].path) else Totals {})
    }

    spec earlier = sums
    edit sum = sums.get_or_insert(paths.parent(entries[at].path), Totals {})
    sum = plus(sum, entries[at])
    prove entries[at..] == [entries[at]] + entries[at + 1..]
    prove every folder: [u8] {
      adds_up(sums.get(folder) else Totals {}, folder, entries[at..])
    } by {
      one_more(
        earlier.get(folder) else Totals {},
        sums.get(folder) else Totals {},
        folder,
        entries[at],
        entries[at + 1..],
      )
    }
  }
}

fn plus(sum: Totals, entry: Entry) -> Totals {
  match entry.details {
    :file(size, _) => Totals { ..sum, bytes: add(sum.bytes, size), files: add(sum.files, 1) }
    :folder(inner) => Totals {
      bytes: add(sum.bytes, inner.bytes),
      files: add(sum.files, inner.files),
      folders: add(add(sum.folders, inner.folders), 1),
    }
  }
}

fn add(a: Amount, b: Amount) -> Amount {
  claim fails == (a + b > Int.max_value())

  a.checked_add(b) else fail TooLarge {}
}

proof fn one_more(was: Totals, now: Totals, folder: [u8], entry: Entry, rest: [Entry]) {
  require adds_up(was, folder, rest)
  require if paths.parent(entry.path) == folder {
    now.bytes == was.bytes + bytes_of(entry)
      and now.files == was.files + files_of(entry)
      and now.folders == was.folders + folders_of(entry)
  } else {
    now == was
  }

  claim adds_up(now, folder, [entry] + rest)
}
