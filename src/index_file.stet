// The one place where anything is written to the disk.
import file_details
import io
import system
import ./index { magic }

pub table Refusal | message: Str {
  inside_folder   | "the index can't be inside the folder that it describes"
  not_an_index    | "the --index file isn't an index. If it's a damaged one, remove it first"
}

pub Refusal is Shown {
  fn text(self) -> Text { @message }
}

// Replaces the index of `folder`, and returns a summary. `make` gets the last index, which is empty
// if there was none, and returns the new one and that summary. Other runs wait meanwhile, and a
// crash leaves one whole index or the other.
pub fn replace<E>(
  index: Path,
  folder: Path,
  make: readonly fn([u8]) -> (List<u8>, Text) fails E,
) -> Text {
  // Nothing is written but one file, which was first found to be outside the folder.
  claim before io.update(saved, _, _, _) {
    last file_details.resolve_link(index) returned target
      and saved == target
      and last io.is_within(saved, folder) returned false
  }

  claim never uses files except [files.read, io.update]

  target = outside_target(index, folder)

  // A new index is private from the start. `update_private` would also undo the user's chmod.
  system.private_file_modes()
  var summary = ""
  io.update(target, contents => {
    last = contents else []
    refuse_document(last)
    (file, text) = make(last)
    summary = text
    file
  })

  summary
}

// Returns the index of `folder`, which is empty if there's none. It refuses what `replace` does,
// but doesn't wait for a turn, since that's a file too.
pub fn read(index: Path, folder: Path) -> List<u8> {
  target = outside_target(index, folder)
  stat = io.stat(target) else return []
  if stat.kind is not (:file | :folder) { fail io.error(target, :not_file) }
  last = io.read(target)
  refuse_document(last)
  last
}

fn outside_target(index: Path, folder: Path) -> Path {
  // A save follows a link to a file that's missing, but `is_within` doesn't.
  target = file_details.resolve_link(index)
  if io.is_within(target, folder) { fail Refusal.inside_folder }
  target
}

fn refuse_document(contents: [u8]) {
  if not magic.starts_with(contents.first_items(magic.size)) { fail Refusal.not_an_index }
}
