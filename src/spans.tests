table Piece | text: Str {
  dot       | "."
  slash     | "/"
  zero      | "0"
}

type Pieces = List<Piece> where it.size <= 3

fn path_of(pieces: [Piece]) -> List<u8> { pieces.map(piece => piece.text).join("").into_bytes() }

test "a set agrees with a plain list of its spans" (
  ends: List<(Pieces, Pieces)>,
  asked: List<Pieces>,
) {
  list = ends
    .map(((from, to)) => Span { from: path_of(from), to: path_of(to) })
    .filter(span => span.from < span.to)
  set = Spans.of(list)
  for pieces in asked {
    place = path_of(pieces)
    expect set.has(place) == list.any(span => span.from <= place and place < span.to)

    folder = paths.folder_span(place)
    expect set.touches(folder.from)
      == list.any(span => span.from < folder.to and folder.from < span.to)
  }
}
