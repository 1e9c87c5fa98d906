// Makes the index that a command will save. Each way returns its bytes, and a summary.
import io
import ./change_list { ChangeList }
import ./entries { Stride }
import ./index { Index }
import ./old_indexer
import ./refresh
import ./summary
import ./verify

pub fn by_refresh(
  folder: Path,
  last_file: [u8],
  changed: ChangeList,
  no_check: Bool,
) -> (List<u8>, Text) {
  // With or without the checks, it's the refresh of the last index for the whole list, from this
  // folder.
  claim if succeeds {
    last Index.read(last_file) returned last_index
      and last refresh.refresh(_, last_index, changed) returned refreshed
      and refreshed.patched.file == result.0
  }

  claim before io.Folder.open_to_read(opened) { opened == folder }

  claim if succeeds and not no_check {
    last Index.read(last_file) returned last_index
      and verify.was_rebuilt(result.0, folder, last_index.stride)
  }

  claim if succeeds and not no_check {
    last refresh.refresh returned refreshed
      and verify.were_found(result.0, refreshed.patched.entries)
      and verify.were_missed(result.0, refreshed.patched.removed)
  }

  // The summary says that the stride was lost if there was an index whose header gives none, and
  // only then.
  claim if succeeds {
    summary.reports_lost_stride(result.1)
      == (last_file.size > 0 and index.stated_stride(last_file) is none)
  }

  last = Index.read(last_file)
  refreshed = refresh.refresh(io.Folder.open_to_read(folder), last, changed)
  var text = summary.of_refresh(last, refreshed)
  if not no_check {
    verify.against_rebuild(refreshed.patched.file, folder, last.stride)
    verify.through_lookups(refreshed.patched)
    text.add("\n{summary.checked}")
  }

  (take refreshed.patched.file, text)
}

pub fn by_rebuild(folder: Path, stride: Stride) -> (List<u8>, Text) {
  file = old_indexer.rebuild(folder, stride)
  text = summary.of_rebuild(file)
  (file, text)
}
