// Reads the list of changed paths.
must not panic

import ./paths

pub data BadItem { index: Size, item: List<u8> }

// Returns each item's place. Empty items are skipped, but nothing is trimmed, since a name can end
// in a space or a carriage return.
pub fn parse(list: [u8], separator: u8) -> List<List<u8>> {
  spec items = list.split(separator).remaining()

  claim never panics

  // No listed path is lost, and none is made up.
  claim if succeeds {
    every item in items {
      every path: [u8] {
        if stands_for(item, path, separator) {
          paths.parse_place(path) is some(place) and result.has(place)
        }
      }
    }
  }

  claim if succeeds {
    every place in result {
      any item in items {
        any path: [u8] {
          stands_for(item, path, separator) and paths.parse_place(path) == place
        }
      }
    }
  }

  // A list is refused only for a bad path, and with the position of the item that stands for it.
  claim if fails BadItem(bad) {
    bad.index < items.size
      and stands_for(items[bad.index], bad.item, separator)
      and paths.parse_place(bad.item) is none
  }

  var places = List<List<u8>>()
  for index, item in list.split(separator).list() {
    if item.is_empty() { continue }
    places.push(paths.parse_place(item) else fail BadItem { index, item })
  }

  places
}

spec fn stands_for(item: [u8], path: [u8], separator: u8) -> Bool {
  path.size > 0 and (item == path or (separator == '\n' and item == path + ['\r']))
}

test "items end at the separator, or at the end" {
  expect parse("a\n\n./b/c/", '\n') == ["/a".bytes, "/b/c".bytes]
  expect parse("a\nb\0c\0", 0) == ["/a\nb".bytes, "/c".bytes]
  expect parse("", '\n').is_empty()
  expect parse("a\n\n../b\n", '\n') fails BadItem { index: 2, .. }
  expect parse("a\0b\0", '\n') fails BadItem { index: 0, .. }
}
