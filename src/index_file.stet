// Every write to the disk starts here.
import file_details
import io
import system
import ./draft { Draft }
import ./index { magic }

// Why a file may not be written.
pub type Refusal = inside_folder | not_an_index | is_the_index

type Role = the_index | the_copy

table message(refusal: Refusal, role: Role) -> Str {
  :inside_folder | :the_index => "the index can't be inside the folder that it describes"
  :inside_folder | :the_copy  => "it's inside the folder that the index describes"
  :not_an_index  | :the_index => "the --index file isn't an index. If it's a damaged one, remove it first"
  :not_an_index  | :the_copy  => "it isn't an index. If it's a damaged one, remove it first"
  :is_the_index  | _          => "it's the index itself"
}

pub Refusal is Shown {
  fn text(self) -> Text { message(self, :the_index) }
}

pub data CopyFailure { file: Text, reason: Text }

pub CopyFailure is Shown {
  fn text(self) -> Text { "can't keep a copy in {@file}: {@reason}" }
}

// The index of `folder`, and where to keep a copy of the last one, if anywhere.
pub data Destination { index: Path, folder: Path, keep: Path? = none }

pub data Replaced { summary: Text, kept_copy: Bool }

// `make` gets the last index, which is empty if there was none, and returns the new one and a
// summary. Other runs wait meanwhile, and a crash leaves one whole index or the other.
//
// There are two ways, which take the same turns. `io.update` can't save a second file during its
// turn, so keeping a copy needs drafts. But only `io.update` tells the user what it's waiting for
// after 10 s, so a plain save would lose that message if it used drafts too.
pub fn replace<E>(
  to: Destination,
  make: readonly fn([u8]) -> (List<u8>, Text) fails E,
) -> Replaced {
  claim if to.keep is not none { replace_alone never called }
  claim never uses files except [files.read, replace_alone, replace_and_keep]

  // A new file is private from the start. `io.update_private` would also undo the user's chmod.
  system.private_file_modes()
  keep = to.keep else return replace_alone(to.index, to.folder, make)
  replace_and_keep(to.index, to.folder, keep, make)
}

fn replace_alone<E>(
  index: Path,
  folder: Path,
  make: readonly fn([u8]) -> (List<u8>, Text) fails E,
) -> Replaced {
  // Nothing is written but one file, which was first found to be outside the folder.
  claim before io.update(saved, _, _, _) {
    last file_details.resolve_link(index) returned target
      and saved == target
      and last io.is_within(saved, folder) returned false
  }

  claim never uses files except [files.read, io.update]

  var summary = ""
  io.update(outside_target(index, folder), contents => {
    last = contents else []
    refuse_document(last)
    (file, text) = make(last)
    summary = text
    file
  })

  Replaced { summary, kept_copy: false }
}

// It first saves the last index at `keep`, unless there was none.
fn replace_and_keep<E>(
  index: Path,
  folder: Path,
  keep: Path,
  make: readonly fn([u8]) -> (List<u8>, Text) fails E,
) -> Replaced {
  claim if succeeds {
    last try_to_replace(index, folder, keep, _) returned attempt and attempt == result
  }

  claim never uses files except [files.read, try_to_replace]

  loop {
    if try_to_replace(index, folder, keep, make) is some(replaced) { return replaced }

    // No turn is held meanwhile, so two runs can't wait for each other.
    _ = Timer.sleep(1ms + 1ms * Random.below(50))
  }
}

// These bytes were written to a draft of the file that `keep` leads to, and it was published.
spec fn was_saved(keep: Path, contents: [u8]) -> Bool {
  last copy_target(keep, _) returned kept
    and any Draft.write(next, written) returned _ { next.path == kept and written == contents }
    and any Draft.publish(next) returned _ { next.path == kept }
}

// Returns none if another run has either file's turn, or another program changes the index.
fn try_to_replace<E>(
  index: Path,
  folder: Path,
  keep: Path,
  make: readonly fn([u8]) -> (List<u8>, Text) fails E,
) -> Replaced? {
  // It says that it kept a copy just if there was an index, and then it saved that index's bytes,
  // as they were when it last looked.
  claim if succeeds and result is some(replaced) {
    last outside_target(index, folder) returned target
      and last read_target(target) returned seen
      and replaced.kept_copy == (seen.size > 0)
      and (seen.is_empty() or was_saved(keep, seen))
  }

  // Nothing but the copy is replaced until that has been saved, or if there's nothing to keep.
  claim before Draft.publish(next) {
    last outside_target(index, folder) returned target
      and last copy_target(keep, target) returned kept
      and last read_target(target) returned seen
      and if seen.is_empty() {
        next.path == target
      } else {
        next.path == kept or was_saved(keep, seen)
      }
  }

  // Both files are written before either is replaced, so a failed write costs neither.
  claim before Draft.write(_, _) { Draft.publish never called }
  claim before Draft.publish(_) { Draft.write never failed }

  // Nothing is written but two files, each of which was first found to be outside the folder.
  claim before draft.begin(path) { last io.is_within(path, folder) returned false }
  claim draft.begin.calls.size <= 2 and Draft.write.calls.size <= 2
  claim never uses files except [
    files.read,
    draft.begin,
    Draft.write,
    Draft.publish,
    Disk.unlink,
    io.sync,
    io.sync_parent,
  ]

  drafts = try begin_drafts(index, folder, keep)
  (file, summary) = make(drafts.last)
  drafts.write(file)
  if not drafts.publish(file) { return none }
  Replaced { summary, kept_copy: drafts.of_copy is not none }
}

// They hold both files' turns. There's none of the copy if the last index is empty.
type Drafts { of_index: Draft, of_copy: Draft?, keep: Path, last: List<u8> }

// Returns none if another run has either turn.
fn begin_drafts(index: Path, folder: Path, keep: Path) -> Drafts? {
  target = outside_target(index, folder)
  of_index = try draft.begin(target)
  last = read_target(target)
  kept = for_copy(keep, () => copy_target(keep, target))
  if last.is_empty() { return Drafts { of_index, of_copy: none, keep, last } }
  of_copy = try for_copy(keep, () => begin_copy(kept, folder))
  Drafts { of_index, of_copy, keep, last }
}

// Neither is published yet, so a disk that's too full for the index doesn't cost the earlier copy.
fn Drafts.write(self, file: [u8]) {
  if @of_copy is some(next) { for_copy(@keep, () => next.write(@last)) }
  @of_index.write(file)
}

// The copy goes first. Returns false if another program has changed the index.
fn Drafts.publish(self, file: List<u8>) -> Bool {
  target = @of_index.path
  if @of_copy is some(next) {
    if read_target(target) != @last { return false }
    for_copy(@keep, () => publish_copy(next))
  }

  if read_target(target) != @last { return false }
  if file == @last {
    // As with `io.update`, it keeps its time and its hard links.
    io.sync(target)
    io.sync_parent(target)
  } else {
    @of_index.publish()
  }

  true
}

// Runs a step of saving the copy, and words any failure as the copy's.
fn for_copy<T>(keep: Path, step: fn() -> T fails Refusal | io.Error) -> T {
  step() catch e {
    reason: Text = match e {
      Refusal(refusal) => message(refusal, :the_copy)
      io.Error(failure) => "{failure}"
    }

    fail CopyFailure { file: keep.display(), reason }
  }
}

// Returns where `keep` leads, if that's neither the index nor a document.
fn copy_target(keep: Path, index: Path) -> Path {
  claim if succeeds {
    last file_details.resolve_link(keep) returned resolved
      and result == resolved
      and last io.is_same_file(result, index) returned false
  }

  target = file_details.resolve_link(keep)

  // `is_same_file` is false while there's no index.
  has_same_path = io.is_within(target, index) and io.is_within(index, target)
  if has_same_path or io.is_same_file(target, index) { fail Refusal.is_the_index }
  refuse_document(start_of(target))
  target
}

fn begin_copy(target: Path, folder: Path) -> Draft? {
  refuse_inside(target, folder)
  draft.begin(target)
}

fn publish_copy(next: Draft) {
  refuse_document(start_of(next.path))  // One may have been put there in the meantime.
  next.publish()
}

// Enough of the file to tell it from a document, which may be huge.
fn start_of(target: Path) -> List<u8> {
  if not is_there(target) { return [] }
  io.open(target).into_reader(max_bytes: magic.size).read_all()
}

// Removes any hidden files that a stopped `replace` left.
pub fn remove_drafts(to: Destination) {
  claim never uses files except [remove_draft]

  remove_draft(to.index, to.folder)
  if to.keep is some(keep) { remove_draft(keep, to.folder) }
}

// It takes the file's turn, and gives that up. If the turn is taken, the draft is another run's.
fn remove_draft(file: Path, folder: Path) {
  claim before draft.begin(path) { last io.is_within(path, folder) returned false }
  claim never uses files except [files.read, draft.begin, Disk.unlink]

  // Where no draft can be made, none was left.
  turn = draft.begin(outside_target(file, folder)) catch _ { return }
  _ = take turn
}

// Returns the index of `folder`, which is empty if there's none. It refuses what `replace` does,
// but doesn't wait for a turn, since that's a file too.
pub fn read(index: Path, folder: Path) -> List<u8> { read_target(outside_target(index, folder)) }

fn read_target(target: Path) -> List<u8> {
  claim if succeeds {
    (result.is_empty() and last io.stat(target) returned none)
      or (last io.read(target, _) returned contents and result == contents)
  }

  if not is_there(target) { return [] }
  last = io.read(target)
  refuse_document(last)
  last
}

// Fails for a pipe or a device, where a read might never end.
fn is_there(target: Path) -> Bool {
  stat = io.stat(target) else return false
  if stat.kind is not (:file | :folder) { fail io.error(target, :not_file) }
  true
}

fn outside_target(index: Path, folder: Path) -> Path {
  claim if succeeds {
    last file_details.resolve_link(index) returned resolved and result == resolved
  }

  // A save follows a link to a file that's missing, but `is_within` doesn't.
  target = file_details.resolve_link(index)
  refuse_inside(target, folder)
  target
}

fn refuse_inside(target: Path, folder: Path) {
  if io.is_within(target, folder) { fail Refusal.inside_folder }
}

fn refuse_document(contents: [u8]) {
  if not magic.starts_with(contents.first_items(magic.size)) { fail Refusal.not_an_index }
}
