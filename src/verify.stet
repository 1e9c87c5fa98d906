// Checks a refreshed index against the old code.
import grants
import system
import ./differences { Difference }
import ./entries { Entry, Stride }
import ./index { Index }
import ./old_indexer { OldIndexer }
import ./patch { Patched }
import ./paths

pub type Mismatch = unlisted_changes(Missed) | other_bytes | wrong_lookup(List<u8>)
pub type Missed = List<Difference> where it.size > 0

pub Mismatch is Shown {
  fn text(self) -> Text {
    match self {
      :unlisted_changes(missed) => {
        first = paths.shown(missed[0].path)
        "a full rebuild differs at {first}, so the change list seems to be incomplete"
      }
      :other_bytes => "a full rebuild has the same files, but other bytes"
      :wrong_lookup(path) => "the old lookups give the wrong answer for {paths.shown(path)}"
    }
  }
}

// The old builder was run on this folder with this stride, and wrote these very bytes.
pub spec fn was_rebuilt(file: [u8], folder: Path, stride: Stride) -> Bool {
  last OldIndexer.build(granted, named, stride) returned built
    and granted == grants.readable(folder)
    and named == system.raw_name_bytes(folder.display())
    and built[..] == file
}

// The old lookups were asked for each of these entries in this file, and gave just its details.
pub spec fn were_found(file: [u8], entries: [Entry]) -> Bool {
  any OldIndexer.look_up(index, asked) returned answers {
    index == file and asked.size == entries.size and every at, entry in entries {
      asked[at] == entry.path and answers.get(at) == some(some(entry.details))
    }
  }
}

// They were asked for each of these paths in this file, and found none of them.
pub spec fn were_missed(file: [u8], removed: [List<u8>]) -> Bool {
  any OldIndexer.look_up(index, asked) returned answers {
    index == file
      and asked == removed
      and every at in 0..removed.size { answers.get(at) is some(none) }
  }
}

pub fn against_rebuild(file: [u8], folder: Path, stride: Stride) {
  claim succeeds == was_rebuilt(file, folder, stride)

  rebuilt = old_indexer.rebuild(folder, stride)
  if rebuilt[..] == file { return }
  (some(ours), some(theirs)) = (listing(file), listing(rebuilt)) else fail Mismatch.other_bytes
  missed = differences.between(ours, theirs)
  if missed.is_empty() { fail Mismatch.other_bytes }
  fail Mismatch.unlisted_changes(missed)
}

// The old lookups have to find each entry of the opened blocks, and none that was removed.
pub fn through_lookups(patched: Patched) {
  claim if succeeds {
    were_found(patched.file, patched.entries) and were_missed(patched.file, patched.removed)
  }

  // It names a path only if the lookups were asked for it, and answered wrongly.
  claim if fails Mismatch.wrong_lookup(path) {
    last OldIndexer.look_up(_, asked) returned answers and any at, answer in answers {
      asked.get(at) == path
        and ((answer is not none and patched.removed.has(path))
          or patched.entries.any(entry => entry.path == path and answer != entry.details))
    }
  }

  answers = OldIndexer.look_up(patched.file, patched.entries.map(entry => copy entry.path))
  for at, entry in patched.entries {
    invariant every done in 0..at {
      answers.get(done) == some(some(patched.entries[done].details))
    }

    if answers[at] != entry.details { fail Mismatch.wrong_lookup(entry.path) }
  }

  leftovers = OldIndexer.look_up(patched.file, patched.removed)
  for at, path in patched.removed {
    if leftovers[at] is not none { fail Mismatch.wrong_lookup(path) }
  }
}

// Returns none if a block can't be read.
fn listing(file: [u8]) -> List<Entry>? {
  var found = List<Entry>()
  for slot in Index.read(file).slots {
    :intact(block) = slot else return none
    found.append(block.entries() catch _ { return none })
  }

  found
}
