// The command line. README.md describes each command.
import cli
import grants
import io
import system
import ./entries { Details, Stride }
import ./index_file
import ./old_indexer { OldIndexer }
import ./paths

// Keeps a document viewer's index of a folder up to date.
data Options {
  index: cli.File,  // the index, which has to be outside the folder
  command: Command,
}

type Command =
  | rebuild(folder: cli.File, Rebuild)  // write the whole index with the old builder
  | lookup(path: cli.Setting)           // show a file or a folder, by the old lookups

data Rebuild {
  stride: Stride = entries.default_stride,  // put about N entries in a block
}

Options is cli.Cli { index as "-i --index FILE", command as "COMMAND" }
Rebuild is cli.Cli

type Failure = bad_path(List<u8>)

Failure is Shown {
  fn text(self) -> Text {
    match self {
      :bad_path(given) =>
        "{system.decode_file_name(given)}: expected a path relative to the folder, with no .. in it"
    }
  }
}

fn describe(details: Details) -> Text {
  match details {
    :file(size, modified) => "bytes={size} modified={modified}"
    :folder(totals) => "bytes={totals.bytes} files={totals.files} folders={totals.folders}"
  }
}

fn look_up(index: Path, given: [u8]) -> u8 {
  place = paths.parse_place(given) else fail Failure.bad_path(given)
  candidates = [copy place, paths.folder_at(place)]
  for at, answer in OldIndexer.look_up(io.read(index), candidates) {
    details = answer else continue
    Console.print("{paths.shown(candidates[at])} {describe(details)}")
    return 0
  }

  report(1, "{paths.shown(place)} isn't in the index")
}

fn run(options: Options) -> u8 {
  index = options.index.path()
  match options.command {
    :lookup(path) => return look_up(index, system.raw_name_bytes(path.text()))
    :rebuild(folder, settings) => index_file.replace(index, folder.path(), _ => {
      OldIndexer.build(grants.readable(folder.path()), settings.stride)
    })
  }

  0
}

fn report(exit_code: u8, message: Str) -> u8 {
  io.report(exit_code, "refresher: {system.unquoted_line(message)}")
}

fn main() -> u8 {
  options = cli.read<Options>("refresher") catch e { return cli.report(e) }
  run(options) catch e { report(2, "{e}") }
}
