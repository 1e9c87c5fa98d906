// Some disks, such as a Mac's, find a file by other spellings than the one that its folder lists,
// with other capitals or another form of an accent. The index has to have just the folder's.
import io
import ./paths { is_at, name_of }
import ./scan

// What the disk has said so far, by each folder's place.
pub type Spellings {
  exact: Set<List<u8>> = Set(),
  case_matters: Set<List<u8>> = Set(),
  listings: Map<List<u8>, Set<Text>> = Map(),
}

pub fn Spellings.new() -> Spellings { Spellings {} }

// Returns the place itself, unless one of its names is misspelled. Then it's the place of the
// folder that has that name, where a walk will find the right one. Each place above this one has to
// be a folder.
pub fn Spellings.exact_part(edit self, top: io.Folder, place: [u8]) -> List<u8> {
  claim if succeeds { result.is_empty() or is_at(place, result) }

  var folder = place[..0]
  for above in paths.places_above(place) {
    if not @exact.has(above) {
      if @is_misspelled(top, folder, above) { return folder }
      _ = @exact.add(above)
    }

    folder = above
  }

  if not place.is_empty() and @is_misspelled(top, folder, place) { folder } else { place }
}

// Whether the folder has something at this place, spelled just so, and not by way of a link.
pub fn Spellings.is_there(edit self, top: io.Folder, place: [u8]) -> Bool {
  claim if place.is_empty() { succeeds and result }

  if place.is_empty() { return true }
  stat = top.stat(name_of(place)) catch io.Error { reason: :link | :invalid, .. } { none }
  stat is not none and @exact_part(top, place)[..] == place
}

// Whether the disk finds something at this place by a name that `folder`, just above, doesn't list.
fn Spellings.is_misspelled(edit self, top: io.Folder, folder: [u8], place: [u8]) -> Bool {
  name = place[folder.size + 1..]
  is_plain = name.is_ascii()
  if is_plain and (@case_matters.has(folder) or other_case(name)[..] == name) { return false }
  if scan.stat_at(top, place) is none { return false }

  // Listing a large folder is slow, and on most disks this one question settles every plain name.
  if is_plain and top.stat(name_of(concat([folder, "/", other_case(name)]))) is none {
    _ = @case_matters.add(folder)
    return false
  }

  names = @listings.get_or_insert_by(folder, () => Set.of(top.list_names(name_of(folder))))
  not names.has(name_of(name))
}

fn other_case(name: [u8]) -> List<u8> {
  if name.any(byte => byte is 'a'..='z') { name.upper_ascii() } else { name.lower_ascii() }
}
