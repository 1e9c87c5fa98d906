// A set of paths, such as all those that the last index may be wrong about.
import ./paths { Span, is_in_any }

pub type Spans { sorted: List<Span> }
  claim are_apart(@sorted)

// They're in order, with gaps between them, and none is empty.
spec fn are_apart(spans: [Span]) -> Bool {
  every at, span in spans {
    span.from < span.to and every earlier in 0..at { spans[earlier].to < span.from }
  }
}

// What `has` means.
pub spec fn Spans.holds(self, path: [u8]) -> Bool {
  opaque
  is_in_any(@sorted, path)
}

// What `touches` means.
pub spec fn Spans.reaches(self, folder: [u8]) -> Bool {
  opaque
  any path: [u8] { folder.is_prefix_of(path) and @holds(path) }
}

// Every folder above a path of the set is touched.
pub proof fn Spans.reaches_upward(self, folder: [u8], path: [u8]) {
  require folder.is_prefix_of(path) and path.size <= 1 << 48
  claim if @holds(path) or @reaches(path) { @reaches(folder) }
}

// The spans may overlap, and come in any order.
pub fn Spans.of(take spans: List<Span>) -> Spans {
  proved require every span in spans { span.from < span.to }
  claim every path: [u8] { result.holds(path) == is_in_any(old spans, path) }

  spans.sort_by(span => span.from[..])
  spec given = spans
  var sorted = List<Span>()
  for at, span in take spans {
    invariant sorted.is_empty() or (at > 0 and sorted[sorted.size - 1].from <= given[at - 1].from)
    invariant every path: [u8] {
      if is_in_any(sorted, path) { is_in_any(given, path) }
    }

    invariant every path: [u8] {
      if is_in_any(given[..at], path) { is_in_any(sorted, path) }
    }

    if sorted.is_empty() or sorted[sorted.size - 1].to < span.from {
      sorted.push(span)
    } else if sorted[sorted.size - 1].to < span.to {
      sorted[sorted.size - 1].to = span.to
    }
  }

  Spans { sorted }
}

// All that's at these places or beneath them.
pub fn Spans.at(places: [List<u8>]) -> Spans {
  claim every path: [u8] {
    result.holds(path) == any place in places { paths.is_at(path, place) }
  }

  var all = List<Span>()
  for at, place in places {
    invariant every path: [u8] {
      is_in_any(all, path) == any done in places[..at] { paths.is_at(path, done) }
    }

    all.append(paths.spans_at(place))
  }

  Spans.of(all)
}

pub fn Spans.has(self, path: [u8]) -> Bool {
  claim result == @holds(path)

  @first_ending_after(path) is some(span) and span.from[..] <= path
}

// Whether the set has this folder, or any path that could be beneath it.
pub fn Spans.touches(self, folder: [u8]) -> Bool {
  claim result == @reaches(folder)
  claim if @holds(folder) { result }

  span = @first_ending_after(folder) else return false

  // If the answer is yes, it's because of the folder itself or the span's first path.
  prove @holds(span.from) and if span.from[..] <= folder { @holds(folder) }
  prove every path: [u8] {
    if folder.is_prefix_of(path) and @holds(path) {
      span.from[..] <= folder or folder.is_prefix_of(span.from)
    }
  } by {
    paths.prefix_comes_first(folder, path)
  }

  span.from[..] <= folder or span.from.starts_with(folder)
}

// Whether the set has any path of this span.
pub fn Spans.meets(self, other: Span) -> Bool {
  claim every path: [u8] {
    if other.from[..] <= path < other.to[..] and @holds(path) { result }
  }

  @first_ending_after(other.from) is some(span) and span.from < other.to
}

fn Spans.first_ending_after(self, path: [u8]) -> read Span? {
  claim if result is some(span) { @sorted.has(span) and path < span.to[..] }
  claim every other in @sorted {
    other.to[..] <= path or (result is some(span) and span.from <= other.from)
  }

  @sorted.get(@sorted.partition_point(span => span.to[..] <= path))
}
