// Reads the list of changed paths.
must not panic

import ./paths

pub data BadItem { index: Size, item: List<u8> }

// Returns the place of each listed path, and skips empty ones. A carriage return at the end of a
// line may belong to a Windows line end or to a name, so that line stands for both paths.
pub fn parse(list: [u8], separator: u8) -> List<List<u8>> {
  spec items = list.split(separator).remaining()

  claim never panics

  // No listed path is lost, and none is made up.
  claim if succeeds {
    every item in items {
      every path: [u8] {
        if stands_for(item, path, separator) {
          paths.parse_place(path) is some(place) and result.has(place)
        }
      }
    }
  }

  claim if succeeds {
    every place in result {
      any item in items {
        any path: [u8] {
          stands_for(item, path, separator) and paths.parse_place(path) == place
        }
      }
    }
  }

  // A list is refused only for a bad path, and with the position of the item that stands for it.
  claim if fails BadItem(bad) {
    bad.index < items.size
      and stands_for(items[bad.index], bad.item, separator)
      and paths.parse_place(bad.item) is none
  }

  var places = List<List<u8>>()
  for index, item in list.split(separator).list() {
    if item.is_empty() { continue }
    places.push(paths.parse_place(item) else fail BadItem { index, item })
    if separator == '\n' and item.strip_suffix("\r") is some(shorter) and not shorter.is_empty() {
      places.push(paths.parse_place(shorter) else fail BadItem { index, item: shorter })
    }
  }

  places
}

spec fn stands_for(item: [u8], path: [u8], separator: u8) -> Bool {
  path.size > 0 and (item == path or (separator == '\n' and item == path + ['\r']))
}

test "items end at the separator, or at the end" {
  expect parse("a\n\n./b/c/", '\n') == ["/a".bytes, "/b/c".bytes]
  expect parse("a\nb\0c\0", 0) == ["/a\nb".bytes, "/c".bytes]
  expect parse("", '\n').is_empty()
  expect parse("a\n\n../b\n", '\n') fails BadItem { index: 2, .. }
  expect parse("a\0b\0", '\n') fails BadItem { index: 0, .. }
}

test "a line that ends in a carriage return stands for two paths" {
  expect parse("Icon\r\nplan\nmemo\r", '\n')
    == ["/Icon\r".bytes, "/Icon".bytes, "/plan".bytes, "/memo\r".bytes, "/memo".bytes]
  expect parse("a \r\r\n", '\n') == ["/a \r\r".bytes, "/a \r".bytes]
  expect parse("\r\n", '\n') == ["/\r".bytes]
  expect parse("a\r\n\r\n..\r\n", '\n') fails BadItem { index: 2, .. }
  expect parse("a\r\0..\r", 0) == ["/a\r".bytes, "/..\r".bytes]
}
