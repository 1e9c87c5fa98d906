// The steps of `io.update`, one at a time. That call can't save a second file during its turn, as
// keeping a copy has to.
import io
import system { FileId, OpenFile }

// The next version of the file at `path`, under a hidden name beside it. While it lasts, it has
// that file's turn, so updates and other drafts are kept out. Dropping it leaves the file as it
// was.
pub unique type Draft { pub readonly path: Path, id: FileId, file: io.File, folder: OpenFile }
  cleanup Disk.unlink(id)

// Returns none if the turn is taken. `path` can't be a link.
pub fn begin(path: Path) -> Draft? {
  claim if succeeds and result is some(next) { next.path == path }

  folder = match Disk.open_to_change(:path(path)) {
    :ok(opened) => opened
    :failed(reason) => fail io.error(path, reason)
  }

  whole = system.raw_name_bytes(path.display())
  name = whole.cut_last('/').1 else whole
  match Disk.draft_in_turn(folder, name, :writable, none) {
    :ok(file) => Draft { path, id: file.id(), file: io.File.of(file, path.display()), folder }
    :failed(:busy) => none
    :failed(reason) => fail io.error(path, reason)
  }
}

pub fn Draft.write(self, contents: [u8]) {
  @file.add(contents)
  @file.sync()
}

// Puts it in the file's place, durably, which ends the turn.
pub fn Draft.publish(self) {
  match Disk.publish(@file.handle, false, false) {
    :done => io.sync_parent(@path)
    :failed(reason) => fail io.error(@path, reason)
    :timed_out | :canceled | :malformed => fail io.error(@path, :other)
  }
}
