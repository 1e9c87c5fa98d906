// One block of the last index. Only this module can make a Block, so nothing can copy or decode
// bytes that haven't passed their checksum.
must not panic

import crc
import cursor { Cursor }
import leb128
import ./entries { Amount, Details, Entry, Stride, Totals, are_in_order, is_well_formed }
import ./format { block_bytes, details_bytes, entry_bytes }
import ./paths { Span }

// What the table says about a block. Its span runs from its first path to the next block's.
pub data Row { span: Span, offset: Size, size: Size, entry_count: Size, checksum: u32 }

pub type Block { pub readonly row: Row, pub readonly bytes: [u8] }
  claim crc.crc32(0, @bytes) == @row.checksum

// The bytes passed their checksum, but no builder would write them.
pub data Malformed {}

// Returns none if the block is damaged.
pub fn Block.checked(file: [u8], take row: Row) -> Block? {
  claim (result is not none)
    == (file.slice(row.offset, row.offset + row.size) is some(stored)
      and crc.crc32(0, stored) == row.checksum)
  claim if result is some(block) {
    block.row == row and file.slice(row.offset, row.offset + row.size) == block.bytes
  }

  bytes = try file.slice(row.offset, row.offset + row.size)
  if crc.crc32(0, bytes) != row.checksum { return none }
  Block { row, bytes }
}

// No change to one byte of a block can get past the checksum.
pub proof fn a_changed_byte_is_caught(file: [u8], row: Row, at: Int, byte: u8) {
  require row.offset <= at < row.offset + row.size <= file.size and byte != file[at]
  claim Block.checked(file, row) is none or Block.checked(file.with_item_at(at, byte), row) is none

  stored = file[row.offset..row.offset + row.size]
  crc.crc32_shows_change(0, stored, at - row.offset, byte)
}

// What `entries` returns, or nothing if it would fail.
pub spec fn Block.contents(self) -> [Entry] {
  opaque

  @decoded() else []
}

// The old builder could have written this block, as part of an index with this stride.
pub spec fn Block.is_as_built(self, stride: Stride) -> Bool {
  format.is_one_block(@contents(), stride) and @bytes == block_bytes(@contents())
}

// Its bytes and its row are the ones that FORMAT.md gives for these entries.
pub spec fn Block.encodes(self, built: [Entry]) -> Bool {
  @bytes == block_bytes(built)
    and built.size > 0
    and built.size == @row.entry_count
    and built[0].path == @row.span.from
    and are_in_order(built)
    and every entry in built { is_well_formed(entry) and entry.path < @row.span.to }
}

pub proof fn Block.reads_back(self, built: [Entry]) {
  require @encodes(built)
  claim @contents() == built
}

pub proof fn Block.contents_fit_row(self) {
  claim are_in_order(@contents())
  claim every entry in @contents() { @row.span.from <= entry.path < @row.span.to }
  claim @contents().is_empty()
    or (@contents()[0].path == @row.span.from and @contents().size == @row.entry_count)
}

pub fn Block.entries(self) -> List<Entry> fails Malformed {
  claim never panics
  claim if succeeds { result == @contents() and result.size > 0 }

  @decoded() else fail Malformed {}
}

fn Block.decoded(self) -> List<Entry>? {
  claim never panics
  claim terminates
  claim every built: List<Entry> {
    if @encodes(built) { result == built }
  }

  claim if result is some(found) {
    are_in_order(found)
      and (every entry in found { @row.span.from <= entry.path < @row.span.to })
      and found.size > 0
      and found[0].path == @row.span.from
      and found.size == @row.entry_count
  }

  var input = cursor.new(@bytes), found = List<Entry>()
  while not input.is_at_end() {
    invariant are_in_order(found)
    invariant found.size + input.rest.size <= @bytes.size
    invariant found.is_empty() or found[found.size - 1].path.size + input.rest.size <= @bytes.size
    invariant every built: List<Entry> {
      if @encodes(built) {
        found.is_prefix_of(built) and @bytes == block_bytes(found) + input.rest
      }
    }

    invariant every entry in found { @row.span.from <= entry.path < @row.span.to }

    spec earlier = found
    previous: [u8] = if found.last() is some(last) { last.path } else { [] }
    prove every built: List<Entry> {
      if @encodes(built) {
        found.size < built.size
          and entry_bytes(built[found.size], previous).is_prefix_of(input.rest)
      }
    } by {
      if @encodes(built) { next_entry(found, built, input.rest) }
    }

    entry = read_entry(edit input, previous) catch _ { return none }
    if entry.path[..] <= previous or not @row.span.has(entry.path) { return none }
    found.push(entry)
    prove found[..found.size - 1] == earlier
  }

  prove every built: List<Entry> {
    if @encodes(built) { found == built }
  } by {
    if @encodes(built) { format.block_grows_at_its_end(built, found.size) }
  }

  first = try found.first()
  if first.path != @row.span.from or found.size != @row.entry_count { return none }
  found
}

proof fn next_entry(found: [Entry], built: [Entry], rest: [u8]) {
  require found.is_prefix_of(built)
    and block_bytes(built) == block_bytes(found) + rest
    and rest.size > 0
  claim found.size < built.size
    and entry_bytes(built[found.size], format.last_path(found)).is_prefix_of(rest)

  format.block_grows_at_its_end(built, found.size + 1)
}

fn read_entry(edit input: Cursor, previous: [u8]) -> Entry {
  // The path fits in a list, so proofs can count on this returning.
  require previous.size + input.rest.size <= 1 << 48
  claim never panics
  claim terminates
  claim if succeeds { input.rest.size < old input.rest.size }
  claim if succeeds {
    result.path.size + input.rest.size <= previous.size + old input.rest.size
  }

  claim every entry: Entry {
    if is_well_formed(entry) and entry_bytes(entry, previous).is_prefix_of(old input.rest) {
      succeeds and result == entry and old input.rest == entry_bytes(entry, previous) + input.rest
    }
  }

  shared_part = previous.slice(0, input.varint_size()) else fail Malformed {}
  path = concat([shared_part, input.length_prefixed()])
  details = read_details(edit input, paths.is_folder(path))
  Entry { path, details }
}

fn read_details(edit input: Cursor, is_folder: Bool) -> Details {
  claim input.rest.size <= old input.rest.size
  claim every details: Details {
    if is_folder == (details is :folder(_))
        and details_bytes(details).is_prefix_of(old input.rest) {
      succeeds and result == details and old input.rest == details_bytes(details) + input.rest
    }
  }

  bytes = read_amount(edit input)
  if not is_folder { return :file(bytes, input.zigzag_varint()) }
  :folder(Totals { bytes, files: read_amount(edit input), folders: read_amount(edit input) })
}

fn read_amount(edit input: Cursor) -> Amount {
  claim input.rest.size <= old input.rest.size
  claim every amount: Amount {
    if leb128.encoding(amount).is_prefix_of(old input.rest) {
      succeeds and result == amount and old input.rest == leb128.encoding(amount) + input.rest
    }
  }

  Amount.of(input.varint()) else fail Malformed {}
}
