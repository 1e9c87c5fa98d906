// The command line. README.md describes each command.
import cli
import grants
import io
import system
import ./entries { Stride }
import ./index_file
import ./old_indexer { OldIndexer }

// Keeps a document viewer's index of a folder up to date.
data Options {
  index: cli.File,  // the index, which has to be outside the folder
  command: Command,
}

type Command =
  | rebuild(folder: cli.File, Rebuild)  // write the whole index with the old builder

data Rebuild {
  stride: Stride = entries.default_stride,  // put about N entries in a block
}

Options is cli.Cli { index as "-i --index FILE", command as "COMMAND" }
Rebuild is cli.Cli

fn run(options: Options) {
  index = options.index.path()
  match options.command {
    :rebuild(folder, settings) => index_file.replace(index, folder.path(), _ => {
      OldIndexer.build(grants.readable(folder.path()), settings.stride)
    })
  }
}

fn main() -> u8 {
  options = cli.read<Options>("refresher") catch e { return cli.report(e) }
  run(options) catch e {
    return io.report(2, "refresher: {system.unquoted_line("{e}")}")
  }

  0
}
