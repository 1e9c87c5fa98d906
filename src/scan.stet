// Reads entries from the folder itself. Like the old builder, it follows no link, and leaves out
// all but regular files and folders. A folder's totals start at zero.
import file_trees
import io
import system
import ./entries { Entry, Totals }
import ./paths
import ./spans { Spans }

// Each place above this one has to be a folder.
pub fn is_folder(top: io.Folder, place: [u8]) -> Bool { top.stat(name_of(place))?.kind == :folder }

// Returns the entries at this place and beneath it that are in `wanted`, in any order. It doesn't
// enter a folder that has none of them. Each place above this one has to be a folder.
pub fn entries_at(top: io.Folder, place: [u8], wanted: Spans) -> List<Entry> {
  stat = top.stat(name_of(place)) else return []
  if stat.kind is :file and wanted.has(place) {
    return [file_entry(place, stat.size, stat.modified)]
  }

  if stat.kind is not :folder { return [] }

  if place.is_empty() { return walk(top, "/", wanted) }
  walk(top.subfolder(name_of(place)), paths.folder_at(place), wanted)
}

// `start` is the folder's own path.
fn walk(folder: io.Folder, start: [u8], wanted: Spans) -> List<Entry> {
  var found = List<Entry>()
  if wanted.has(start) { found.push(folder_entry(start)) }
  file_trees.walk_in(folder, visited => {
    if visited.event is :failed(reason) { fail file_trees.error_at(visited, reason) }
    :found(kind) = visited.event else return :enter

    var path = concat([start, visited.relative_path])
    if kind is :folder {
      path.push('/')
      if not wanted.touches(path) { return :skip }
      if wanted.has(path) { found.push(folder_entry(path)) }
    } else if wanted.has(path)
        and file_trees.metadata_of(visited) is some(metadata)
        and metadata.kind is :file {
      found.push(file_entry(path, metadata.size, metadata.modified))
    }

    :enter
  })

  found
}

fn name_of(place: [u8]) -> Text { system.decode_file_name(place.strip_prefix("/") else place) }

fn file_entry(take path: List<u8>, size: Int, modified: system.FileTime) -> Entry {
  Entry { path, details: :file(size, modified.seconds) }
}

fn folder_entry(take path: List<u8>) -> Entry { Entry { path, details: :folder(Totals {}) } }
