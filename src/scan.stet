// Reads entries from the folder itself. Like the old builder, it follows no link, and leaves out
// all but regular files and folders. A folder's totals start at zero.
import file_trees { WalkAction, WalkEntry }
import io
import system
import ./entries { Entry, Totals, are_in_order, has_path }
import ./long_names { Excuses, stat_at }
import ./paths { name_of }
import ./spans { Spans }
import ./tree

// Whether a refresh could ask the disk about this place. It stops at a link above it by itself.
pub fn can_ask_about(top: io.Folder, place: [u8]) -> Bool {
  _ = top.stat(name_of(place)) catch e {
    if e.reason is :invalid | :denied { return false }
    if e.reason is not :link { fail e }
  }

  true
}

// For a place above a listed one. Each place above that has to be a folder.
pub fn is_folder(top: io.Folder, place: [u8]) -> Bool {
  stat_at(top, place, long_names.for_folders_above)?.kind == :folder
}

// Returns the entries at this place and beneath it that are in `wanted`, in any order. It doesn't
// enter a folder that has none of them. Each place above this one has to be a folder.
pub fn entries_at(
  top: io.Folder,
  place: [u8],
  wanted: Spans,
  excuses: Excuses = Excuses {},
) -> List<Entry> {
  claim if succeeds { are_wanted(result, wanted) }

  // A folder is read by one walk, which is told all that's wanted.
  claim if succeeds {
    last stat_at(_, place) returned seen
      and (seen?.kind != :folder
        or (last walk(_, start, asked) returned found
          and start == place + "/".bytes
          and asked == wanted
          and found == result))
  }

  stat = stat_at(top, place, excuses) else return []
  if stat.kind is :file and wanted.has(place) {
    return [file_entry(place, stat.size, stat.modified)]
  }

  if stat.kind is not :folder { return [] }

  if place.is_empty() { return walk(top, "/", wanted) }
  walk(top.subfolder(name_of(place)), paths.folder_at(place), wanted)
}

// Keeps one entry for each path.
pub fn in_order(take found: List<Entry>) -> List<Entry> {
  claim are_in_order(result)
  claim every entry in result { (old found).has(entry) }
  claim every entry in old found { has_path(result, entry.path) }

  found.sort_by(entry => entry.path[..])
  found.dedup_by(entry => entry.path[..])
  found
}

// Each scan so far gave what it was asked for of this tree. That depends on the disk, so other
// claims take it as a condition.
pub spec fn has_seen(folder: [Entry]) -> Bool {
  every entries_at(_, place, wanted) returned found { is_scan_of(folder, place, wanted, found) }
}

pub spec fn is_scan_of(folder: [Entry], place: [u8], wanted: Spans, found: [Entry]) -> Bool {
  (every entry in found { tree.has_like(folder, entry) }) and every entry in folder {
    if wanted.holds(entry.path) and paths.is_at(entry.path, place) { has_path(found, entry.path) }
  }
}

// A weaker condition, which holds even if the folder changes while it's read.
pub spec fn has_seen_real_paths() -> Bool {
  every entries_at(_, _, _) returned found {
    every entry in found { entries.is_well_formed(entry) }
  }
}

spec fn are_wanted(found: [Entry], wanted: Spans) -> Bool {
  every entry in found { wanted.holds(entry.path) }
}

// `start` is the folder's own path.
fn walk(folder: io.Folder, start: [u8], wanted: Spans) -> List<Entry> {
  claim if succeeds { are_wanted(result, wanted) }
  claim if succeeds and wanted.holds(start) { has_path(result, start) }

  var found = List<Entry>()
  if wanted.has(start) { found.push(folder_entry(start)) }
  file_trees.walk_in(folder, visited => visit(visited, start, wanted, edit found))

  found
}

fn visit(visited: WalkEntry, start: [u8], wanted: Spans, edit found: List<Entry>) -> WalkAction {
  spec place = start + visited.relative_path

  // What can't be read is never passed over.
  claim if visited.event is :failed(_) { fails }

  // The walk never stops early, and it enters each folder that could hold a wanted path.
  claim if succeeds {
    result is :enter or (result is :skip and not wanted.reaches(place + "/".bytes))
  }

  // Each wanted folder is added, and so is each wanted file that's still there.
  claim if succeeds and visited.event is :found(:folder) and wanted.holds(place + "/".bytes) {
    found.last() is some(added) and added.path == place + "/".bytes and added.details is :folder(_)
  }

  claim if succeeds and visited.event is :found(:file) and wanted.holds(place) {
    last file_trees.metadata_of(visited) returned answer
      and if answer is some(metadata) and metadata.kind is :file {
        found.last() is some(added)
          and added.path == place
          and added.details is :file(size, modified)
          and size == metadata.size
          and modified == metadata.modified.seconds
      }
  }

  claim (old found).is_prefix_of(found) and are_wanted(found[old found.size..], wanted)

  if visited.event is :failed(reason) { fail file_trees.error_at(visited, reason) }
  :found(kind) = visited.event else return :enter

  var path = concat([start, visited.relative_path])
  if kind is :folder {
    path.push('/')
    if not wanted.touches(path) { return :skip }
    if wanted.has(path) { found.push(folder_entry(path)) }
  } else if wanted.has(path)
      and file_trees.metadata_of(visited) is some(metadata)
      and metadata.kind is :file {
    found.push(file_entry(path, metadata.size, metadata.modified))
  }

  :enter
}

fn file_entry(take path: List<u8>, size: Int, modified: system.FileTime) -> Entry {
  Entry { path, details: :file(size, modified.seconds) }
}

fn folder_entry(take path: List<u8>) -> Entry { Entry { path, details: :folder(Totals {}) } }
