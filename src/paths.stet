// Paths as an index spells them: "/" for the top, "/a/" for a folder and "/a/b" for a file.
//
// A *place* is a path without a folder's last slash, for when we don't know what's there, if
// anything. The top's place is empty.
import printf
import system

// Reads a path that someone gave relative to the folder, such as a/b, ./a/b/ or just a dot. Returns
// none if it could name something outside the folder.
pub fn parse_place(relative: [u8]) -> List<u8>? {
  if relative.is_empty() or relative.starts_with("/") or relative.has(0) { return none }
  var place = List<u8>()
  for name in relative.split('/') {
    if name == "..".bytes { return none }
    if name.is_empty() or name == ".".bytes { continue }
    place.push('/')
    place.extend(name)
  }

  place
}

pub const byte_order_mark = "\u{feff}"

pub fn folder_at(place: [u8]) -> List<u8> { concat([place, "/"]) }

pub fn without_slash(path: [u8]) -> [u8] { path.strip_suffix("/") else path }

// What an open io.Folder at the top calls this place.
pub fn name_of(place: [u8]) -> Text { system.decode_file_name(place.strip_prefix("/") else place) }

// For people to read: relative to the folder, and with nothing that could upset a terminal.
pub fn shown(path: [u8]) -> Text {
  printf.replace_control_chars(system.decode_file_name(concat([".", path])))
}

// All the paths from `from` on that come before `to`.
pub data Span { from: List<u8>, to: List<u8> }

pub fn Span.has(self, path: [u8]) -> Bool { @from[..] <= path < @to[..] }

pub spec fn is_in_any(spans: [Span], path: [u8]) -> Bool {
  any span in spans { span.from[..] <= path < span.to[..] }
}

// A folder comes before all that's beneath it.
pub proof fn prefix_comes_first(prefix: [u8], path: [u8]) {
  require prefix.is_prefix_of(path)
  claim prefix <= path
}

// All that's beneath a folder is together.
pub proof fn prefix_has_no_gaps(prefix: [u8], path: [u8], later: [u8]) {
  require prefix <= path <= later and prefix.is_prefix_of(later)
  claim prefix.is_prefix_of(path)
}

// The folder at this place, and all that's beneath it. '0' is the byte after '/'.
pub fn folder_span(place: [u8]) -> Span {
  Span { from: folder_at(place), to: concat([place, "0"]) }
}

pub fn everything() -> Span { folder_span("") }

pub fn is_folder(path: [u8]) -> Bool { path.ends_with("/") }

// Whether `outer` is this very path, or a folder above it.
pub fn covers(outer: [u8], path: [u8]) -> Bool {
  claim result == is_under(path, outer)

  outer == path or (is_folder(outer) and path.starts_with(outer))
}

pub spec fn is_under(path: [u8], outer: [u8]) -> Bool {
  outer.is_prefix_of(path)
    and (outer.size == path.size or (outer.size > 0 and outer[outer.size - 1] == '/'))
}

// The folder that holds this file or folder. The top's is empty.
pub fn parent(path: [u8]) -> [u8] {
  claim path.starts_with(result) and (result.size < path.size or path.is_empty())
  claim result.is_empty() or result[result.size - 1] == '/'
  claim every at in result.size..path.size - 1 { path[at] != '/' }

  if path.is_empty() { return path }
  folder_part(path[..path.size - 1])
}

// A folder that's above a path is its parent, or is above that too.
pub proof fn parent_is_nearest(folder: [u8], path: [u8]) {
  require folder.is_prefix_of(path) and folder.size < path.size
  require folder.is_empty() or folder[folder.size - 1] == '/'
  claim folder.is_prefix_of(parent(path))
}

// All up to the last slash.
pub fn folder_part(path: [u8]) -> [u8] {
  slash = path.find_last('/') else return path[..0]
  path[..=slash]
}

// The path is that of the file or the folder at this place, or is beneath it.
pub spec fn is_at(path: [u8], place: [u8]) -> Bool {
  path == place or (place + "/".bytes).is_prefix_of(path)
}

pub fn spans_at(place: [u8]) -> List<Span> {
  claim every span in result { span.from < span.to }
  claim every path: [u8] { is_in_any(result, path) == is_at(path, place) } by {
    spans_hold_just(place, path)
  }

  [Span { from: place, to: concat([place, "\0"]) }, folder_span(place)]
}

proof fn spans_hold_just(place: [u8], path: [u8]) {
  claim (place <= path < place + [0]) == (path == place)
  claim (place + ['/'] <= path < place + ['0']) == (place + ['/']).is_prefix_of(path)

  // Both spans go the same way: a path in one starts with the place, and its next byte decides.
  if place <= path < place + [0] { prefix_has_no_gaps(place, path, place + [0]) }
  if place <= path < place + ['0'] { prefix_has_no_gaps(place, path, place + ['0']) }
  if place.is_prefix_of(path) {
    less_past(path, place + [0], place.size)
    less_past(path, place + ['0'], place.size)
  }
}

// From the highest down, without the top itself.
pub fn places_above(place: [u8]) -> List<[u8]> {
  claim every folder in result { is_at(place, folder) }
  claim every at in 1..place.size {
    if place[at] == '/' { result.has(place[..at]) }
  }

  var above = List<[u8]>()
  for at in 1..place.size {
    if place[at] == '/' { above.push(place[..at]) }
  }

  above
}
