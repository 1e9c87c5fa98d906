// A set of paths, such as all those that the last index may be wrong about.
import ./paths { Span }

// They're in order, with gaps between them.
pub type Spans { sorted: List<Span> }

// The spans may overlap, and come in any order. None may be empty.
pub fn Spans.of(take spans: List<Span>) -> Spans {
  spans.sort_by(span => span.from[..])
  var sorted = List<Span>()
  for span in take spans {
    if sorted.is_empty() or sorted[sorted.size - 1].to < span.from {
      sorted.push(span)
    } else if sorted[sorted.size - 1].to < span.to {
      sorted[sorted.size - 1].to = span.to
    }
  }

  Spans { sorted }
}

pub fn Spans.has(self, path: [u8]) -> Bool {
  @first_ending_after(path) is some(span) and span.from[..] <= path
}

// Whether the set has this folder, or any path that could be beneath it.
pub fn Spans.touches(self, folder: [u8]) -> Bool {
  @first_ending_after(folder) is some(span)
    and (span.from[..] <= folder or span.from.starts_with(folder))
}

fn Spans.first_ending_after(self, path: [u8]) -> read Span? {
  @sorted.get(@sorted.partition_point(span => span.to[..] <= path))
}
