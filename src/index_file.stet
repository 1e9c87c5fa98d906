// The one place where anything is written to the disk.
import io
import ./index { magic }

pub table Refusal | message: Str {
  inside_folder   | "the index can't be inside the folder that it describes"
  not_an_index    | "the --index file isn't an index. If it's a damaged one, remove it first"
}

pub Refusal is Shown {
  fn text(self) -> Text { @message }
}

// Replaces the index of `folder`, and returns a summary. `make` gets the last index, which is empty
// if there was none, and returns the new one and that summary. Other runs wait meanwhile, and a
// crash leaves one whole index or the other.
pub fn replace<E>(
  index: Path,
  folder: Path,
  make: readonly fn([u8]) -> (List<u8>, Text) fails E,
) -> Text {
  if io.is_within(index, folder) { fail Refusal.inside_folder }
  var summary = ""
  io.update(index, contents => {
    last = contents else []
    if not magic.starts_with(last.first_items(magic.size)) { fail Refusal.not_an_index }
    (file, text) = make(last)
    summary = text
    file
  })

  summary
}
