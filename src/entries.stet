// What an index holds. FORMAT.md says how paths are spelled.

pub type Amount = Int where it >= 0

// All that's beneath a folder, at any depth.
pub data Totals { bytes: Amount = 0, files: Amount = 0, folders: Amount = 0 }

// A file's time is in whole seconds since 1970.
pub type Details = file(size: Amount, modified: Int) | folder(Totals)

// A file's size or a folder's totals, as they're printed.
pub fn Details.amounts(self) -> Text {
  match self {
    :file(size, _) => "bytes={size}"
    :folder(totals) => "bytes={totals.bytes} files={totals.files} folders={totals.folders}"
  }
}

pub data Entry { path: List<u8>, details: Details }

// Its path starts with a slash, and ends with one just if it's a folder.
pub spec fn is_well_formed(entry: Entry) -> Bool {
  entry.path.size > 0
    and entry.path[0] == '/'
    and (entry.path[entry.path.size - 1] == '/') == (entry.details is :folder(_))
}

// No path comes twice.
pub spec fn are_in_order(entries: [Entry]) -> Bool {
  every later in 0..entries.size {
    every at in 0..later { entries[at].path < entries[later].path }
  }
}

pub spec fn has_path(entries: [Entry], path: [u8]) -> Bool {
  any entry in entries { entry.path[..] == path }
}

// About how many entries a block has.
pub type Stride = Int where 1 <= it <= 65_535

pub const default_stride: Stride = 64
