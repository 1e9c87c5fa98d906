// Finds the names in an index that some disk may take for a given one, since they differ only in
// capitals or in the form of an accent. It goes by Unicode's rules, and doesn't ask the disk.
import system
import unicode
import ./block { Block }
import ./index { Index }
import ./paths { Span }

// Two places in one folder.
pub data Lookalike { listed: List<u8>, indexed: List<u8> }

// Leaves out the indexed places that are listed themselves, and any that were in a damaged block.
pub fn find(last: Index, listed: Set<List<u8>>) -> List<Lookalike> {
  // However long the list is, it costs no more than decoding the index once.
  claim Block.entries.calls.size <= last.slots.size

  var found = List<Lookalike>()
  if listed.is_empty() { return found }

  by_key = listed.keys().group_by(place => key_of(place))
  keys = by_key.keys().sorted()
  for slot in last.slots {
    :intact(block) = slot else continue
    if not may_hold(block.row.span, keys) { continue }
    for entry in block.entries() {
      indexed = paths.without_slash(entry.path)
      if listed.has(indexed) { continue }
      alike = by_key.get(key_of(indexed)) else continue
      for place in alike {
        if paths.folder_part(place) == paths.folder_part(indexed) {
          found.push(Lookalike { listed: place, indexed })
        }
      }
    }
  }

  found
}

pub fn Lookalike.differs_in_case(self) -> Bool { decomposed(@listed) != decomposed(@indexed) }

// It ends in a slash, so that it's the same for a file and for a folder's own path.
fn key_of(place: [u8]) -> Text { unicode.fold_full(decomposed(place)) + "/" }

fn decomposed(path: [u8]) -> Text { unicode.nfd(system.decode_file_name(path)) }

// Whether a path in this span could have one of these keys, which are in order.
fn may_hold(span: Span, keys: [Text]) -> Bool {
  // All of its paths start with this, but accents at its end may change places with later ones.
  common = decomposed(span.from.common_prefix(span.to).trim_partial_char())
  start = unicode.fold_full(unicode.split_suffix_where(common, is_accent).0)
  keys.get(keys.partition_point(key => key < start)) is some(key) and key.starts_with(start)
}

fn is_accent(c: Char) -> Bool { unicode.category(c) is :nonspacing_mark | :spacing_mark }
