// The older C indexer, in legacy/. old_indexer.c answers the port.
import glue
import grants
import ./entries { Details, Entry, Stride }

pub port OldIndexer {
  // The full rebuild.
  build(folder: grants.Readable, stride: Stride) readonly -> List<u8> fails glue.LibraryError

  // Builds an index of these entries, which may be in any order. It works out the totals itself.
  build_from(entries: [Entry], stride: Stride) readonly -> List<u8> fails glue.LibraryError

  // Gives an answer for each path. It fails if it needs a part of the index that's damaged.
  look_up(index: [u8], paths: [List<u8>]) readonly -> List<Details?> fails glue.LibraryError
}
