// The older C indexer, in legacy/. old_indexer.c answers the port.
import glue
import grants
import system
import ./entries { Details, Entry, Stride }

pub port OldIndexer {
  // Call `rebuild`, which gives it the folder in both forms.
  build(access: grants.Readable, folder: [u8], stride: Stride) readonly -> List<u8>
    fails glue.LibraryError

  // Builds an index of these entries, which may be in any order. It works out the totals itself.
  build_from(entries: [Entry], stride: Stride) readonly -> List<u8> fails glue.LibraryError

  // Gives an answer for each path. It fails if it needs a part of the index that's damaged.
  look_up(index: [u8], paths: [List<u8>]) readonly -> List<Details?> fails glue.LibraryError
}

// The full rebuild.
pub fn rebuild(folder: Path, stride: Stride) -> List<u8> {
  // C gets the grant's path as text, which is another name if the real one isn't UTF-8.
  OldIndexer.build(grants.readable(folder), system.raw_name_bytes(folder.display()), stride)
}
