// The one place where anything is written to the disk.
import file_details
import io
import system
import ./index { magic }

pub table Refusal | message: Str {
  inside_folder   | "the index can't be inside the folder that it describes"
  not_an_index    | "the --index file isn't an index. If it's a damaged one, remove it first"
}

pub Refusal is Shown {
  fn text(self) -> Text { @message }
}

// Replaces the index of `folder`, and returns a summary. `make` gets the last index, which is empty
// if there was none, and returns the new one and that summary. Other runs wait meanwhile, and a
// crash leaves one whole index or the other.
pub fn replace<E>(
  index: Path,
  folder: Path,
  make: readonly fn([u8]) -> (List<u8>, Text) fails E,
) -> Text {
  // Nothing is written but one file, which was first found to be outside the folder.
  claim before io.update(saved, _, _, _) {
    last file_details.resolve_link(index) returned target
      and saved == target
      and last io.is_within(saved, folder) returned false
  }

  claim never uses files except [files.read, io.update]

  // A save follows a link to a file that's missing, but `is_within` doesn't.
  target = file_details.resolve_link(index)
  if io.is_within(target, folder) { fail Refusal.inside_folder }

  // A new index is private from the start. `update_private` would also undo the user's chmod.
  system.private_file_modes()
  var summary = ""
  io.update(target, contents => {
    last = contents else []
    if not magic.starts_with(last.first_items(magic.size)) { fail Refusal.not_an_index }
    (file, text) = make(last)
    summary = text
    file
  })

  summary
}
