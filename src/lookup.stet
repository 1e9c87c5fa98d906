// Finds a file or a folder in an index by the old lookups, as the viewer would.
import ./entries { Entry }
import ./old_indexer { OldIndexer }
import ./paths

pub fn find(index: [u8], place: [u8]) -> Entry? {
  candidates = [copy place, paths.folder_at(place)]
  for at, answer in OldIndexer.look_up(index, candidates) {
    if answer is some(details) { return Entry { path: candidates[at], details } }
  }

  none
}

pub fn line(entry: Entry) -> Text {
  time = if entry.details is :file(_, modified) { " modified={modified}" } else { "" }
  "{paths.shown(entry.path)} {entry.details.amounts()}{time}"
}
