// A listed name that's too long for the disk is a failure. But if a line end or the list's
// byte-order mark may be all that made it so, it just isn't there. All of that rule is here.
import io
import ./paths { name_of }

// What may have been added to a name. By default, that's nothing.
pub data Excuses { line_end: Bool = false, mark: MarkedNames = :just([]) }

// The places in the top folder whose mark may be the list's.
pub type MarkedNames = just(List<List<u8>>) | all

// A list's own excuses decide, when each of its places is read. `marked` are the places of its
// first item, taken with the mark. If one of the `others` starts with the same name, it's real.
pub fn Excuses.of_list(separator: u8, marked: [List<u8>], others: [List<u8>]) -> Excuses {
  var names = marked.map(place => copy highest_part(place))
  names.retain(name => not others.any(place => highest_part(place) == name[..]))
  Excuses { line_end: separator == '\n', mark: :just(names) }
}

// These are for the steps that choose the places. What they can't find is read all the same, so
// they leave the decision until then. A line end can't be in the folders above a path's last name.
pub const for_spelling = Excuses { line_end: true, mark: :all }
pub const for_folders_above = Excuses { mark: :all }

// What's at this place, if anything.
pub fn stat_at(top: io.Folder, place: [u8], excuses: Excuses) -> io.Stat? {
  claim if succeeds {
    (last io.Folder.stat returned seen and seen == result)
      or (is_excused(place, excuses)
        and result is none
        and io.Folder.stat failed io.Error { reason: :invalid, .. })
  }

  top.stat(name_of(place)) catch e {
    if e.reason is :invalid and excuses.cover(place) { none } else { fail e }
  }
}

spec fn is_excused(place: [u8], excuses: Excuses) -> Bool {
  (excuses.line_end and place.ends_with("\r"))
    or (place.starts_with("/\u{feff}") and if excuses.mark is :just(names) { names.has(place) })
}

fn Excuses.cover(self, place: [u8]) -> Bool {
  if @line_end and place.ends_with("\r") { return true }
  has_mark = place.starts_with("/") and place[1..].starts_with(paths.byte_order_mark)
  has_mark and match @mark {
    :just(names) => names.has(place)
    :all => highest_part(place) == place
  }
}

// The part of this place that's directly in the top folder.
fn highest_part(place: [u8]) -> [u8] {
  names = place.strip_prefix("/") else return place
  place[..1 + names.find_or_end('/')]
}
