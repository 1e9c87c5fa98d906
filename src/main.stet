// The command line. README.md describes each command.
import cli
import io
import system
import ./change_list { ChangeList }
import ./changes
import ./differences
import ./entries { Stride }
import ./index { Index }
import ./index_file { Destination }
import ./lookup
import ./next_index
import ./paths
import ./recovery
import ./summary
import ./verify

// Keeps a document viewer's index of a folder up to date.
data Options {
  index: cli.File,  // the index, which has to be outside the folder
  command: Command,
}

type Command =
  | refresh(folder: cli.File, changes: cli.FileOrDash, Refresh)  // update it for the listed paths
  | rebuild(folder: cli.File, Rebuild)  // write the whole index with the old builder
  | changes(folder: cli.File, path: List<cli.Setting>, Changes)  // show what has changed
  | lookup(path: cli.Setting)  // show a file or a folder, by the old lookups

data Refresh {
  null: Bool,       // each listed path ends with a zero byte, and not a newline
  no_check: Bool,   // don't check the result against a full rebuild and the old lookups
  keep: cli.File?,  // save a copy of the last index there
}

data Rebuild {
  stride: Stride = entries.default_stride,  // put about N entries in a block
  keep: cli.File?,                          // save a copy of the last index there
}

data Changes {
  list: Bool,  // print just the paths, as a change list for refresh
  null: Bool,  // end each of those with a zero byte, and not a newline
} where list or not null, "-z needs --list"

Options is cli.Cli { index as "-i --index FILE", command as "COMMAND" }
Refresh is cli.Cli { null as "-z --null", keep as "--keep FILE" }
Rebuild is cli.Cli { keep as "--keep FILE" }
Changes is cli.Cli { null as "-z --null" }

data BadPath { source: Text, given: List<u8> }

BadPath is Shown {
  fn text(self) -> Text {
    given = system.decode_file_name(@given)
    "{@source}: expected a path relative to the folder, with no .. in it, but got {given}"
  }
}

fn separator_for(null: Bool) -> u8 {
  if null { 0 } else { '\n' }
}

fn read_changes(file: Path?, separator: u8) -> ChangeList {
  var reader = io.reader_or_stdin(file)
  list = reader.read_all()
  change_list.parse(list, separator) catch change_list.BadItem(bad) {
    fail BadPath { source: "change {bad.index + 1}", given: bad.item }
  }
}

// Saves the index that `make` returns, prints its summary, and returns the exit code.
fn save<E>(to: Destination, make: readonly fn([u8]) -> (List<u8>, Text) fails E) -> u8 {
  replaced = index_file.replace(to, make)
  Console.print(replaced.summary)
  if replaced.kept_copy { Console.print(summary.kept_copy) }
  0
}

fn run_refresh(to: Destination, list: Path?, settings: Refresh) -> u8 {
  changed = read_changes(list, separator_for(settings.null))
  save(to, last => next_index.by_refresh(to.folder, last, changed, settings.no_check))
}

fn run_rebuild(to: Destination, settings: Rebuild) -> u8 {
  save(to, _ => next_index.by_rebuild(to.folder, settings.stride))
}

fn given_place(path: cli.Setting) -> List<u8> {
  given = system.raw_name_bytes(path.text())
  paths.parse_place(given) else fail BadPath { source: "PATH", given }
}

fn run_changes(index_path: Path, folder: Path, given: [cli.Setting], settings: Changes) -> u8 {
  claim never uses files except [files.read]

  places: List<List<u8>> = if given.is_empty() { [[]] } else { given.map(given_place) }
  last_file = index_file.read(index_path, folder)
  top = io.Folder.open_to_read(folder)
  found = changes.compare(top, Index.read(last_file), places)
  output = if settings.list {
    found.listed(top, separator_for(settings.null))
  } else {
    found.shown().into_bytes()
  }

  io.with_stdout(add => add(output))
  if found.is_clean() { 0 } else { 1 }
}

fn run_lookup(index_path: Path, place: [u8]) -> u8 {
  entry = lookup.find(io.read(index_path), place)
    else return report(1, "{paths.shown(place)} isn't in the index")

  Console.print(lookup.line(entry))
  0
}

fn Options.destination(self, folder: cli.File, keep: cli.File?) -> Destination {
  Destination { index: @index.path(), folder: folder.path(), keep: keep?.path() }
}

fn run(options: Options) -> u8 {
  index_path = options.index.path()
  match options.command {
    :refresh(folder, list, settings) => {
      to = options.destination(folder, settings.keep)
      recovery.run(to, () => run_refresh(to, list.path(), settings))
    }
    :rebuild(folder, settings) => {
      to = options.destination(folder, settings.keep)
      recovery.run(to, () => run_rebuild(to, settings))
    }
    :changes(folder, given, settings) =>
      recovery.run(none, () => run_changes(index_path, folder.path(), given, settings))
    :lookup(path) => recovery.run(none, () => run_lookup(index_path, given_place(path)))
  }
}

fn report(exit_code: u8, message: Str) -> u8 {
  io.report(exit_code, "refresher: {system.unquoted_line(message)}")
}

fn report_mismatch(mismatch: verify.Mismatch) -> u8 {
  exit_code = report(1, "{mismatch}. The index wasn't changed")
  if mismatch is :unlisted_changes(missed) { _ = Stderr.write(differences.lines(missed)) }
  exit_code
}

fn main() -> u8 {
  options = cli.read<Options>("refresher") catch e { return cli.report(e) }
  run(options) catch e {
    match e {
      verify.Mismatch(mismatch) => report_mismatch(mismatch)
      else => report(2, "{e}")
    }
  }
}
