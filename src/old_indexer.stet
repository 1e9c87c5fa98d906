// The older C indexer, in legacy/. old_indexer.c answers the port.
import glue
import grants
import ./entries { Entry, Stride }

pub port OldIndexer {
  // The full rebuild.
  build(folder: grants.Readable, stride: Stride) readonly -> List<u8> fails glue.LibraryError

  // Builds an index of these entries, which may be in any order. It works out the totals itself.
  build_from(entries: [Entry], stride: Stride) readonly -> List<u8> fails glue.LibraryError
}
