// Reads the list of changed paths.
must not panic

import ./paths

pub data BadItem { index: Size, item: List<u8> }

// Returns each item's place. Empty items are skipped, but nothing is trimmed, since a name can end
// in a space or a carriage return.
pub fn parse(list: [u8], separator: u8) -> List<List<u8>> {
  claim never panics

  var places = List<List<u8>>()
  for index, item in list.split(separator).list() {
    if item.is_empty() { continue }
    places.push(paths.parse_place(item) else fail BadItem { index, item })
  }

  places
}

test "items end at the separator, or at the end" {
  expect parse("a\n\n./b/c/", '\n') == ["/a".bytes, "/b/c".bytes]
  expect parse("a\nb\0c\0", 0) == ["/a\nb".bytes, "/c".bytes]
  expect parse("", '\n').is_empty()
  expect parse("a\n\n../b\n", '\n') fails BadItem { index: 2, .. }
  expect parse("a\0b\0", '\n') fails BadItem { index: 0, .. }
}
