// What `refresh` and `rebuild` print once they've saved an index.
import ./index { Index }
import ./refresh { Refreshed }

pub const checked = "checked against a full rebuild and the old lookups"
pub const kept_copy = "kept a copy of the last index"

pub fn of_rebuild(file: [u8]) -> Text { "the old builder wrote {file.size} bytes" }

pub spec fn reports_lost_stride(summary: Str) -> Bool {
  summary.starts_with(
    "no usable index, so the whole folder was read\nthe header was damaged, so the stride is now 64\n"
  )
}

pub fn of_refresh(last: Index, refreshed: Refreshed) -> Text {
  proved require if last.has_damaged_header { refreshed.started_over and last.stride == 64 }
  claim reports_lost_stride(result) == last.has_damaged_header

  work = refreshed.patched.work
  var text = if refreshed.started_over {
    "no usable index, so the whole folder was read\n"
  } else {
    ""
  }

  if last.has_damaged_header {
    text.add("the header was damaged, so the stride is now {last.stride}\n")
  }

  prove if last.has_damaged_header { reports_lost_stride(text) }
  spec notices = text
  text.add("blocks: {work.reused_blocks} reused ({work.moved_blocks} moved), ")
  text.add("{work.written_blocks} written, {refreshed.damaged_blocks} found damaged\n")
  text.add("entries: {refreshed.read_count} read, {refreshed.patched.removed.size} removed, ")
  text.add("{work.redone_totals} with totals redone")
  prove text.starts_with(notices) and text[notices.size] == 'b'
  text
}
