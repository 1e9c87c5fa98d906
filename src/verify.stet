// Checks a refreshed index against the old code.
import grants
import ./entries { Entry, Stride }
import ./index { Index }
import ./old_indexer { OldIndexer }
import ./patch { Patched }
import ./paths

pub type Mismatch = unlisted_change(List<u8>) | other_bytes | wrong_lookup(List<u8>)

pub Mismatch is Shown {
  fn text(self) -> Text {
    match self {
      :unlisted_change(path) =>
        "a full rebuild differs at {paths.shown(path)}, so the change list seems to be incomplete"
      :other_bytes => "a full rebuild has the same files, but other bytes"
      :wrong_lookup(path) => "the old lookups give the wrong answer for {paths.shown(path)}"
    }
  }
}

pub fn against_rebuild(file: [u8], folder: Path, stride: Stride) {
  claim if succeeds { last OldIndexer.build returned built and built[..] == file }

  rebuilt = OldIndexer.build(grants.readable(folder), stride)
  if rebuilt[..] == file { return }
  (some(ours), some(theirs)) = (listing(file), listing(rebuilt)) else fail Mismatch.other_bytes
  path = first_difference(ours, theirs) else fail Mismatch.other_bytes
  fail Mismatch.unlisted_change(path)
}

// The old lookups have to find each entry of the opened blocks, and none that was removed.
pub fn through_lookups(patched: Patched) {
  answers = OldIndexer.look_up(patched.file, patched.entries.map(entry => copy entry.path))
  for at, entry in patched.entries {
    if answers[at] != entry.details { fail Mismatch.wrong_lookup(entry.path) }
  }

  for at, answer in OldIndexer.look_up(patched.file, patched.removed) {
    if answer is not none { fail Mismatch.wrong_lookup(patched.removed[at]) }
  }
}

// Returns none if a block can't be read.
fn listing(file: [u8]) -> List<Entry>? {
  var found = List<Entry>()
  for slot in Index.read(file).slots {
    :intact(block) = slot else return none
    found.append(block.entries() catch _ { return none })
  }

  found
}

// Totals are passed over, since the top's would differ for nearly any change.
fn first_difference(ours: [Entry], theirs: [Entry]) -> List<u8>? {
  for at, our in ours {
    their = theirs.get(at) else return our.path
    if our.path != their.path {
      return if our.path < their.path { our.path } else { their.path }
    }

    if our.details is :file(_, _) and our.details != their.details { return our.path }
  }

  (try theirs.get(ours.size)).path
}
