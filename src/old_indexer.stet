// The older C indexer, in legacy/. old_indexer.c answers the port.
import glue
import grants
import io
import system
import ./entries { Details, Entry, Stride }

pub port OldIndexer {
  // Call `rebuild`, which gives it the folder in both forms.
  build(access: grants.Readable, folder: [u8], stride: Stride) readonly -> List<u8>
    fails glue.LibraryError

  // Whether its process lacks the permission to open this folder.
  is_denied(access: grants.Readable, folder: [u8]) readonly -> Bool

  // Builds an index of these entries, which may be in any order. It works out the totals itself.
  build_from(entries: [Entry], stride: Stride) readonly -> List<u8> fails glue.LibraryError

  // Gives an answer for each path. It fails if it needs a part of the index that's damaged.
  look_up(index: [u8], paths: [List<u8>]) readonly -> List<Details?> fails glue.LibraryError
}

pub data KeptOut { folder: Text }

pub KeptOut is Shown {
  fn text(self) -> Text {
    "the old builder may not read {@folder} from its sandbox, but refresh --no-check can index it"
  }
}

// The full rebuild.
pub fn rebuild(folder: Path, stride: Stride) -> List<u8> {
  // C gets the grant's path as text, which is another name if the real one isn't UTF-8.
  name = system.raw_name_bytes(folder.display())
  OldIndexer.build(grants.readable(folder), name, stride) catch e {
    if OldIndexer.is_denied(grants.readable(folder), name) and can_list(folder) {
      fail KeptOut { folder: folder.display() }
    }

    fail e
  }
}

fn can_list(folder: Path) -> Bool {
  _ = io.list_names(folder) catch _ { return false }
  true
}
