// Some disks, such as a Mac's, find a file by other spellings than the one that its folder lists,
// with other capitals or another form of an accent. The index has to have just the folder's.
import io
import ./index { Index }
import ./long_names
import ./lookalikes { Lookalike }
import ./paths { is_at, name_of }
import ./scan

// What the disk has said so far, by each folder's place.
pub type Spellings {
  exact: Set<List<u8>> = Set(),
  case_matters: Set<List<u8>> = Set(),
  sampled: Set<List<u8>> = Set(),
  listings: Map<List<u8>, Set<Text>> = Map(),
}

pub fn Spellings.new() -> Spellings { Spellings {} }

// Returns the place itself, unless one of its names is misspelled. Then it's the place of the
// folder that has that name, where a walk will find the right one. Each place above this one has to
// be a folder.
pub fn Spellings.exact_part(edit self, top: io.Folder, place: [u8]) -> List<u8> {
  claim if succeeds { result.is_empty() or is_at(place, result) }

  var folder = place[..0]
  for above in paths.places_above(place) {
    if not @exact.has(above) {
      if @is_misspelled(top, folder, above) { return folder }
      _ = @exact.add(above)
    }

    folder = above
  }

  if not place.is_empty() and @is_misspelled(top, folder, place) { folder } else { place }
}

// Whether the folder has something at this place, spelled just so, and not by way of a link.
pub fn Spellings.is_there(edit self, top: io.Folder, place: [u8]) -> Bool {
  claim if place.is_empty() { succeeds and result }

  if place.is_empty() { return true }
  stat = top.stat(name_of(place)) catch io.Error { reason: :link | :invalid, .. } { none }
  stat is not none and @exact_part(top, place)[..] == place
}

// The disk can't say how a name used to be spelled. So this returns a place to read for each name
// in the index that has gone, and that one of these may stand for. They have to be `exact_part`s.
pub fn Spellings.former_places(
  edit self,
  top: io.Folder,
  last: Index,
  places: Set<List<u8>>,
) -> List<List<u8>> {
  var former = List<List<u8>>()
  if places.has("") { return former }

  for pair in lookalikes.find(last, places.filter(place => not @is_settled(place))) {
    if @may_be_one_name(top, pair) { former.push(@exact_part(top, pair.indexed)) }
  }

  former
}

fn Spellings.may_be_one_name(edit self, top: io.Folder, pair: Lookalike) -> Bool {
  if not scan.can_ask_about(top, pair.indexed) { return false }
  folder = folder_of(pair.listed)
  if is_found(top, pair.listed) { return @is_misspelled(top, folder, pair.indexed) }
  if is_found(top, pair.indexed) { return false }

  // Both have gone. Even where case matters, the form of an accent may not.
  not (pair.differs_in_case() and @shows_that_case_matters(top, folder))
}

// It's false if the folder has no plain name with a letter to ask about.
fn Spellings.shows_that_case_matters(edit self, top: io.Folder, folder: [u8]) -> Bool {
  if not @case_matters.has(folder) and @sampled.add(folder) {
    names = top.list_names(name_of(folder))
    if names.first_where(name => name.is_ascii() and has_letter(name)) is some(name) {
      _ = @is_misspelled(top, folder, concat([folder, "/", name]))
    }
  }

  @case_matters.has(folder)
}

// Whether it's already known that the disk takes no other plain name for this place's.
fn Spellings.is_settled(self, place: [u8]) -> Bool {
  folder = folder_of(place)
  name = place[folder.size + 1..]
  name.is_ascii() and (@case_matters.has(folder) or not has_letter(name))
}

// Whether the disk finds something at this place by a name that `folder`, just above, doesn't list.
fn Spellings.is_misspelled(edit self, top: io.Folder, folder: [u8], place: [u8]) -> Bool {
  if @is_settled(place) or not is_found(top, place) { return false }

  // Listing a large folder is slow, and on most disks this one question settles every plain name.
  name = place[folder.size + 1..]
  if name.is_ascii() and top.stat(name_of(concat([folder, "/", other_case(name)]))) is none {
    _ = @case_matters.add(folder)
    return false
  }

  names = @listings.get_or_insert_by(folder, () => Set.of(top.list_names(name_of(folder))))
  not names.has(name_of(name))
}

// Whether the disk finds something at this place, by any spelling.
fn is_found(top: io.Folder, place: [u8]) -> Bool {
  long_names.stat_at(top, place, long_names.for_spelling) is not none
}

fn folder_of(place: [u8]) -> [u8] { place.cut_last('/').0 }

fn has_letter(name: [u8]) -> Bool { name.any(byte => byte.is_letter()) }

fn other_case(name: [u8]) -> List<u8> {
  if name.any(byte => byte is 'a'..='z') { name.upper_ascii() } else { name.lower_ascii() }
}
