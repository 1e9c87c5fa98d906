// Compares the folder with its index.
import io
import ./differences { Difference }
import ./entries { Entry }
import ./index { Index }
import ./paths
import ./scan
import ./spans { Spans }
import ./totals

pub type Report = compared(found: List<Difference>, damaged_blocks: Size) | no_usable_index

pub fn compare(top: io.Folder, last: Index) -> Report {
  // An index whose only block is damaged is blank too, but it has a table.
  if last.is_blank() and last.damaged_blocks == 0 { return :no_usable_index }

  wanted = Spans.of([paths.everything()])
  was = last.entries_in(wanted) catch _ { return :no_usable_index }
  var now = scan.in_order(scan.entries_at(top, "", wanted))
  totals.redo(edit now, wanted)

  // Nothing is known of what a damaged block held, so its paths are left out on both sides.
  damaged = Spans.of(last.damaged_spans())
  now.retain(entry => not damaged.has(entry.path))
  :compared(differences.between(was, now), last.damaged_blocks)
}

pub fn Report.is_clean(self) -> Bool { self is :compared([], 0) }

pub fn Report.shown(self) -> Text {
  :compared(found, damaged_blocks) = self else return "no usable index\n"
  added = found.count(difference => difference.kind is :added(_))
  changed = found.count(difference => difference.kind is :changed(_, _))
  removed = found.count(difference => difference.kind is :removed(_))
  differences.lines(found)
    + "{added} added, {changed} changed, {removed} removed, {damaged_blocks} blocks damaged\n"
}
