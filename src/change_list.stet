// Reads and writes the list of changed paths.
must not panic

import ./long_names { Excuses }
import ./paths

pub data BadItem { index: Size, item: List<u8> }

pub data UnexpectedLines {}

pub UnexpectedLines is Shown {
  fn text(self) -> Text {
    "with -z, each path ends with a zero byte, but this list has a newline and no zero byte"
  }
}

pub data ChangeList { places: List<List<u8>>, excuses: Excuses }

// Returns the place of each listed path, and skips empty ones. A carriage return at the end of a
// line may belong to a Windows line end or to a name, so that line stands for both paths. Likewise,
// a byte-order mark at the start may belong to the list or to its first name.
pub fn parse(list: [u8], separator: u8) -> ChangeList {
  spec items = list.split(separator).remaining()

  claim never panics

  // No listed path is lost, and none is made up.
  claim if succeeds {
    every at, item in items {
      every path: [u8] {
        if stands_for_at(at, item, path, separator) {
          paths.parse_place(path) is some(place) and result.places.has(place)
        }
      }
    }
  }

  claim if succeeds {
    every place in result.places {
      any at, item in items {
        any path: [u8] {
          stands_for_at(at, item, path, separator) and paths.parse_place(path) == place
        }
      }
    }
  }

  claim (fails UnexpectedLines) == (separator == 0 and list.has('\n') and not list.has(0))

  // Any other list is refused only for a bad path, and with the position of the item that stands
  // for it.
  claim if fails BadItem(bad) {
    bad.index < items.size
      and stands_for_at(bad.index, items[bad.index], bad.item, separator)
      and paths.parse_place(bad.item) is none
  }

  if separator == 0 and list.has('\n') and not list.has(0) { fail UnexpectedLines {} }

  var places = List<List<u8>>(), marked = List<List<u8>>()
  for index, item in list.split(separator).list() {
    places.append(places_for(index, item, separator))
    if index == 0 and item.strip_prefix(paths.byte_order_mark) is some(unmarked) {
      marked = places
      places.append(places_for(index, unmarked, separator))
    }
  }

  excuses = Excuses.of_list(separator, marked, places[marked.size..])
  ChangeList { places, excuses }
}

fn places_for(index: Size, item: [u8], separator: u8) -> List<List<u8>> {
  var places = List<List<u8>>()
  if item.is_empty() { return places }
  places.push(paths.parse_place(item) else fail BadItem { index, item })
  if separator == '\n' and item.strip_suffix("\r") is some(shorter) and not shorter.is_empty() {
    places.push(paths.parse_place(shorter) else fail BadItem { index, item: shorter })
  }

  places
}

spec fn stands_for(item: [u8], path: [u8], separator: u8) -> Bool {
  path.size > 0 and (item == path or (separator == '\n' and item == path + ['\r']))
}

// The first item also stands for what it would without a byte-order mark.
spec fn stands_for_at(at: Int, item: [u8], path: [u8], separator: u8) -> Bool {
  stands_for(item, path, separator)
    or (at == 0 and item.starts_with([0xef, 0xbb, 0xbf]) and stands_for(item[3..], path, separator))
}

// Returns a list that covers each of these paths of an index. It's in order, and no item is at or
// beneath another.
pub fn write(changed: [[u8]], separator: u8) -> List<u8> {
  spec is_expected = (separator == 0 or separator == '\n')
    and every path in changed { path.starts_with("/") }

  // `parse` accepts each item, and finds a place at or above each path. `./` is the whole folder.
  claim if is_expected {
    every item in result.parts(separator) { item == "./".bytes or is_accepted(item, separator) }
  }

  // The last item has its separator too, so a newline in a name can't make it look like lines.
  claim if is_expected { result.is_empty() or result.has(separator) }

  claim if is_expected {
    every path in changed {
      any item in result.parts(separator) {
        item == "./".bytes or (paths.parse_place(item) is some(place) and paths.is_at(path, place))
      }
    }
  }

  carriers = outermost(changed.map(path => carrier_of(path, separator)))
  prove if is_expected {
    every path in carriers { path == "/".bytes or is_carried(path, separator) }
  }

  var list = List<u8>()
  spec var items = List<List<u8>>()
  for at, path in carriers {
    invariant items.size == at and every done, item in items { item == ['.'] + carriers[done] }
    invariant if is_expected { are_joined(list, items, separator) }

    proof if is_expected { one_more_item(list, items, ['.'] + path, separator) }
    spec items = items + [['.'] + path]
    list.push('.')
    list.extend(path)
    list.push(separator)
  }

  list
}

spec fn are_joined(list: [u8], items: [List<u8>], separator: u8) -> Bool {
  list.parts(separator) == items + [[]]
    and if list.is_empty() { items.is_empty() } else { list[list.size - 1] == separator }
}

proof fn one_more_item(list: [u8], items: [List<u8>], item: [u8], separator: u8) {
  require are_joined(list, items, separator) and not item.has(separator)
  claim are_joined(list + item + [separator], items + [item], separator)

  if not list.is_empty() { parts_join(list[..list.size - 1], separator, []) }
}

spec fn is_accepted(item: [u8], separator: u8) -> Bool {
  every path: [u8] {
    if stands_for(item, path, separator) { paths.parse_place(path) is not none }
  }
}

spec fn is_carried(path: [u8], separator: u8) -> Bool {
  item = ['.'] + path
  item.size <= Size.max_items()
    and not path.has(separator)
    and is_accepted(item, separator)
    and paths.parse_place(item) is some(place)
    and place == paths.without_slash(path)
}

// The path itself if an item can carry it, and otherwise the nearest such folder above it.
fn carrier_of(path: [u8], separator: u8) -> [u8] {
  claim if path.starts_with("/") { paths.is_under(path, result) and result.starts_with("/") }
  claim if separator != '.' { result.size <= 1 or is_carried(result, separator) }

  var carrier = path
  while carrier.size > 1 and not can_carry(carrier, separator) { carrier = paths.parent(carrier) }

  carrier
}

// A newline isn't the only obstacle: a line that ends in `/..\r` is refused.
fn can_carry(path: [u8], separator: u8) -> Bool {
  claim if result and separator != '.' { is_carried(path, separator) }

  if path.has(separator) { return false }
  item = concat([".", path])
  _ = places_for(0, item, separator) catch _ { return false }
  paths.parse_place(item) is some(place) and place[..] == paths.without_slash(path)
}

fn outermost(take all: List<[u8]>) -> List<[u8]> {
  claim every path in result { (old all).has(path) }
  claim every path in old all {
    any outer in result { paths.is_under(path, outer) }
  }

  all.sort()
  var kept = List<[u8]>()
  for path in all {
    if not (kept.last() is some(last) and paths.covers(last, path)) { kept.push(path) }
  }

  kept
}

test "items end at the separator, or at the end" {
  expect parse("a\n\n./b/c/", '\n').places == ["/a".bytes, "/b/c".bytes]
  expect parse("a\nb\0c\0", 0).places == ["/a\nb".bytes, "/c".bytes]
  expect parse("", '\n').places.is_empty()
  expect parse("./", each(0, '\n')).places == ["".bytes]
  expect parse("a\n\n../b\n", '\n') fails BadItem { index: 2, .. }
  expect parse("a\0b\0", '\n') fails BadItem { index: 0, .. }
}

test "a newline in a name needs a zero byte somewhere in the list" {
  expect parse(each("a\nb", "a\r\n", "\n", "../a\n"), 0) fails UnexpectedLines {}
  expect parse(each("a\nb\0", "\0a\nb"), 0).places == ["/a\nb".bytes]
}

test "a line that ends in a carriage return stands for two paths" {
  expect parse("Icon\r\nplan\nmemo\r", '\n').places
    == ["/Icon\r".bytes, "/Icon".bytes, "/plan".bytes, "/memo\r".bytes, "/memo".bytes]
  expect parse("a \r\r\n", '\n').places == ["/a \r\r".bytes, "/a \r".bytes]
  expect parse("\r\n", '\n').places == ["/\r".bytes]
  expect parse("a\r\n\r\n..\r\n", '\n') fails BadItem { index: 2, .. }
  expect parse("a\r\0..\r", 0).places == ["/a\r".bytes, "/..\r".bytes]
}

test "a first item that starts with a byte-order mark stands for two" {
  expect parse("\u{feff}a\r\n\u{feff}b", '\n').places
    == ["/\u{feff}a\r", "/\u{feff}a", "/a\r", "/a", "/\u{feff}b"].map(place => copy place.bytes)
  expect parse("\u{feff}\u{feff}a\0", 0).places == ["/\u{feff}\u{feff}a".bytes, "/\u{feff}a".bytes]
  expect parse("\u{feff}", each(0, '\n')).places == ["/\u{feff}".bytes]
  expect parse("\n\u{feff}a", '\n').places == ["/\u{feff}a".bytes]
  expect parse("\u{feff}{each("/a", "../a", "..\r")}\nb", '\n') fails BadItem { index: 0, .. }
}

test "the nearest folder that an item can carry stands for a path that it can't" {
  changed = ["/a/b", "/a/c\n/d\ne", "/a/f", "/a0\r", "/g/..\r", "/h/..\r/"].map(path => path.bytes)
  expect write(changed, '\n') == "./a/\n./a0\r\n./g/\n./h/..\r/\n".bytes
  expect write(changed, 0) == "./a/b\0./a/c\n/d\ne\0./a/f\0./a0\r\0./g/..\r\0./h/..\r/\0".bytes
  expect write(["/a".bytes, "/b\n".bytes], '\n') == "./\n".bytes
  expect write([each("/a/../b", "/a/./b", "/a//", "/a/b\0").bytes], 0) == "./a/\0".bytes
}
