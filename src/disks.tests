// Changes a simulated folder and damages its index, for the tests of several modules.
import file_details
import io
import system { FileTime }
import ./entries { Entry }
import ./index { Index }
import ./old_indexer { OldIndexer }
import ./paths { Span }
import ./samples { Names }

pub type Step =
  | write(Names, size: u8, modified: u8)
  | make_folder(Names)
  | remove(Names)
  | link(Names)
  | move(Names, Names)

pub type Steps = List<Step> where it.size <= 12

fn on_disk(names: [samples.Name]) -> Path { system.any_path("docs/{samples.joined(names)}") }

// Removes what's at this path, and makes sure that all above it are folders.
fn make_room(names: [samples.Name]) {
  for depth in 1..names.size {
    if io.stat_no_follow(on_disk(names[..depth]))?.kind != :folder {
      io.remove(on_disk(names[..depth]), durable: false)
      io.make_folders(on_disk(names[..depth]), durable: false)
    }
  }

  io.remove_tree(on_disk(names), durable: false)
}

// Returns a change list, which doesn't name the folders that were made along the way.
pub fn take_steps(steps: [Step]) -> List<List<u8>> {
  io.make_folders("docs")
  var changed = List<Names>()
  for step in steps {
    match step {
      :write(names, size, modified) => {
        make_room(names)
        io.save(on_disk(names), List.filled(size, u8(0)), durable: false)
        time = FileTime.from_seconds(modified)
        file_details.set_times(on_disk(names), time, time)
        changed.push(names)
      }
      :make_folder(names) => {
        make_room(names)
        io.make_folders(on_disk(names), durable: false)
        changed.push(names)
      }
      :remove(names) => {
        make_room(names)
        changed.push(names)
      }
      :link(names) => {
        make_room(names)
        file_details.make_symlink(".", on_disk(names))
        changed.push(names)
      }
      :move(from, to) => if all_entries()
          .any(entry => entry.path == "/{samples.joined(from)}/".bytes) {
        io.rename(on_disk(from), "moving", durable: false)
        make_room(to)
        io.rename("moving", on_disk(to), durable: false)
        changed += [copy from, copy to]
      }
    }
  }

  changed.map(names => "/{samples.joined(names)}".into_bytes())
}

// This lists the disk without the scan module.
pub fn all_entries() -> List<Entry> {
  var found: List<Entry> = [samples.folder("/")]
  for entry in io.walk("docs", _ => true) {
    if entry.stat.kind is :folder { found.push(samples.folder("/{entry.name}/")) }
    if entry.stat.kind is :file {
      found.push(samples.file("/{entry.name}", entry.stat.size, entry.stat.modified.seconds))
    }
  }

  found
}

pub fn rebuilt(stride: Int) -> List<u8> { OldIndexer.build_from(all_entries(), stride) }

// Each flips a bit, at that position among an index's blocks.
pub type Flips = List<u16> where it.size <= 3

// `lost` has the span of each block whose bytes were changed.
pub data Damaged { file: List<u8>, lost: List<Span> }

// Takes these steps, has the old builder index the folder, and damages that index.
pub fn damaged_index(steps: [Step], stride: Int, flips: [u16]) -> Damaged {
  _ = take_steps(steps)
  sound = rebuilt(stride)
  var file = copy sound, lost = List<Span>()
  size = Int(file.load_le64(20)) - index.header_size
  for flip in flips { file[index.header_size + Int(flip) % size] ^= 1 }

  for slot in Index.read(sound).slots {
    if slot is :intact(block) and file[block.row.offset..][..block.row.size] != block.bytes {
      lost.push(block.row.span)
    }
  }

  Damaged { file, lost }
}

// Each picks one of the folder's entries.
pub type Picks = List<u16> where it.size <= 3

// The place of the entry that's picked, unless that's the top.
pub fn picked_place(pick: u16) -> Text? {
  entries = all_entries()
  place = paths.without_slash(entries[Int(pick) % entries.size].path)
  if place.is_empty() { none } else { place.utf8_lossy() }
}

pub fn path_at(place: Str) -> Path { system.any_path("docs{place}") }
