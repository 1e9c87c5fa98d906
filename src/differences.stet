// Compares two lists of entries, and words the lines of a report.
import ./entries { Amount, Details, Entry }
import ./paths

pub data Difference { path: List<u8>, kind: Kind }
pub type Kind = added(Details) | changed(size: Amount, was: Amount) | removed(Details)

// Both lists are in order, and so is the result. An added or removed folder stands for all that's
// beneath it. The totals of a folder that's in both are passed over.
pub fn between(was: [Entry], now: [Entry]) -> List<Difference> {
  var found = List<Difference>(), was_at = 0, now_at = 0
  while was_at < was.size or now_at < now.size {
    if now_at == now.size or (was_at < was.size and was[was_at].path < now[now_at].path) {
      note(edit found, was[was_at].path, :removed(was[was_at].details))
      was_at += 1
    } else if was_at == was.size or now[now_at].path < was[was_at].path {
      note(edit found, now[now_at].path, :added(now[now_at].details))
      now_at += 1
    } else {
      if was[was_at].details is :file(old_size, old_time)
          and now[now_at].details is :file(size, time)
          and (size != old_size or time != old_time) {
        note(edit found, now[now_at].path, :changed(size, old_size))
      }

      was_at += 1
      now_at += 1
    }
  }

  found
}

fn note(edit found: List<Difference>, path: [u8], kind: Kind) {
  if found.last() is some(last) and paths.covers(last.path, path) { return }
  found.push(Difference { path, kind })
}

// Each line ends with a newline.
pub fn lines(found: [Difference]) -> Text {
  var text = ""
  for difference in found {
    path = paths.shown(difference.path)
    text.add(match difference.kind {
      :added(details) => "added {path} {numbers(details)}\n"
      :changed(size, was) => "changed {path} bytes={size} was={was}\n"
      :removed(details) => "removed {path} {numbers(details)}\n"
    })
  }

  text
}

fn numbers(details: Details) -> Text {
  match details {
    :file(size, _) => "bytes={size}"
    :folder(totals) => totals.shown()
  }
}
