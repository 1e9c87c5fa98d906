import ./entries
import ./old_indexer { OldIndexer }
import ./samples { SmallStride, file, folder }

fn found_in(tree: [entries.Entry], stride: Int, listed: [Text]) -> List<(Text, Text)> {
  last = Index.read(OldIndexer.build_from(tree, stride))
  find(last, Set.of(listed.map(place => copy place.bytes)))
    .map(pair => (pair.listed.utf8_lossy(), pair.indexed.utf8_lossy()))
}

test "names look alike if they differ only in capitals or in the form of an accent" {
  tree = [folder("/"), folder("/Straße/"), file("/Straße/x", 1), file("/Жé", 1), file("/b", 1)]
  stride = each(1, 64)
  expect found_in(tree, stride, ["/STRASSE", "/жE\u{301}", "/B"])
    == [("/STRASSE", "/Straße"), ("/B", "/b"), ("/жE\u{301}", "/Жé")]
  expect found_in(tree, stride, ["/b", "/B", "/Жe", "/b.", "/straße/X", "/x"]).is_empty()
}

// Some differ only in their last byte, and the dot below sorts before the accent when both are
// there.
table Letter | text: Str {
  small      | "e"
  capital    | "E"
  accented   | "é"
  both       | "É"
  accent     | "\u{301}"
  circumflex | "\u{302}"
  dot_below  | "\u{323}"
}

type Word = List<Letter> where 1 <= it.size <= 4

fn place_of(word: Word) -> Text { "/" + word.map(letter => letter.text).join("") }

test "no block that has a lookalike is passed over" (words: List<Word>, stride: SmallStride) {
  places = Set.of(words.map(place_of)).keys().sorted()
  tree = [folder("/")] + places.map(place => file(place, 1))
  for place in places {
    listed = unicode.upper(unicode.nfd(place))
    alike = places.filter(other => other != listed and unicode.upper(unicode.nfd(other)) == listed)
    expect found_in(tree, stride, [copy listed]).map(pair => copy pair.1) == alike
  }
}

test "a few of a large folder's blocks are enough" {
  start = each("/scan-", "/снимок")
  tree = [folder("/")] + List.filled_by(1000, n => file("{start}{n.zero_pad(3)}", 1))
  slots = Index.read(OldIndexer.build_from(tree, 1)).slots
  expect slots.count(slot => may_hold(slot.span(), [key_of("{start}500\r")])) <= 30
}
