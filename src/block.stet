// One block of the last index. Only this module can make a Block, so nothing can copy or decode
// bytes that haven't passed their checksum.
must not panic

import crc
import cursor { Cursor }
import ./entries { Amount, Details, Entry, Stride, Totals, are_in_order }
import ./format
import ./paths { Span }

// What the table says about a block. Its span runs from its first path to the next block's.
pub data Row { span: Span, offset: Size, size: Size, entry_count: Size, checksum: u32 }

pub type Block { pub readonly row: Row, pub readonly bytes: [u8] }
  claim crc.crc32(0, @bytes) == @row.checksum

// The bytes passed their checksum, but no builder would write them.
pub data Malformed {}

// Returns none if the block is damaged.
pub fn Block.checked(file: [u8], take row: Row) -> Block? {
  claim (result is not none)
    == (file.slice(row.offset, row.offset + row.size) is some(stored)
      and crc.crc32(0, stored) == row.checksum)
  claim if result is some(block) {
    block.row == row and file.slice(row.offset, row.offset + row.size) == block.bytes
  }

  bytes = try file.slice(row.offset, row.offset + row.size)
  if crc.crc32(0, bytes) != row.checksum { return none }
  Block { row, bytes }
}

// No change to one byte of a block can get past the checksum.
pub proof fn a_changed_byte_is_caught(file: [u8], row: Row, at: Int, byte: u8) {
  require row.offset <= at < row.offset + row.size <= file.size and byte != file[at]
  claim Block.checked(file, row) is none or Block.checked(file.with_item_at(at, byte), row) is none

  stored = file[row.offset..row.offset + row.size]
  crc.crc32_shows_change(0, stored, at - row.offset, byte)
}

// What `entries` returns, or nothing if it would fail.
pub spec fn Block.contents(self) -> [Entry] {
  opaque

  @decoded() else []
}

// The old builder could have written this block, as part of an index with this stride.
pub spec fn Block.is_as_built(self, stride: Stride) -> Bool {
  format.is_one_block(@contents(), stride) and @bytes == format.block_bytes(@contents())
}

pub proof fn Block.contents_fit_row(self) {
  claim are_in_order(@contents())
  claim every entry in @contents() { @row.span.from <= entry.path < @row.span.to }
  claim @contents().is_empty()
    or (@contents()[0].path == @row.span.from and @contents().size == @row.entry_count)
}

pub fn Block.entries(self) -> List<Entry> fails Malformed {
  claim never panics
  claim if succeeds { result == @contents() and result.size > 0 }

  @decoded() else fail Malformed {}
}

fn Block.decoded(self) -> List<Entry>? {
  claim never panics
  claim terminates
  claim if result is some(found) {
    are_in_order(found)
      and (every entry in found { @row.span.from <= entry.path < @row.span.to })
      and found.size > 0
      and found[0].path == @row.span.from
      and found.size == @row.entry_count
  }

  var input = cursor.new(@bytes), found = List<Entry>()
  while not input.is_at_end() {
    invariant are_in_order(found)
    invariant every entry in found { @row.span.from <= entry.path < @row.span.to }

    previous: [u8] = if found.last() is some(last) { last.path } else { [] }
    entry = read_entry(edit input, previous) catch _ { return none }
    if entry.path[..] <= previous or not @row.span.has(entry.path) { return none }
    found.push(entry)
  }

  first = try found.first()
  if first.path != @row.span.from or found.size != @row.entry_count { return none }
  found
}

fn read_entry(edit input: Cursor, previous: [u8]) -> Entry {
  shared_part = previous.slice(0, input.varint_size()) else fail Malformed {}
  path = concat([shared_part, input.length_prefixed()])
  bytes = read_amount(edit input)
  details: Details = if paths.is_folder(path) {
    :folder(Totals { bytes, files: read_amount(edit input), folders: read_amount(edit input) })
  } else {
    :file(bytes, input.zigzag_varint())
  }

  Entry { path, details }
}

fn read_amount(edit input: Cursor) -> Amount { Amount.of(input.varint()) else fail Malformed {} }
