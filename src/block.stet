// One block of the last index. Only this module can make a Block, so nothing can copy or decode
// bytes that haven't passed their checksum.
must not panic

import crc
import cursor { Cursor }
import ./entries { Amount, Details, Entry, Totals }
import ./paths { Span }

// What the table says about a block. Its span runs from its first path to the next block's.
pub data Row { span: Span, offset: Size, size: Size, entry_count: Size, checksum: u32 }

pub type Block { pub readonly row: Row, pub readonly bytes: [u8] }
  claim crc.crc32(0, @bytes) == @row.checksum

// The bytes passed their checksum, but no builder would write them.
pub data Malformed {}

// Returns none if the block is damaged.
pub fn Block.checked(file: [u8], take row: Row) -> Block? {
  claim (result is not none)
    == (file.slice(row.offset, row.offset + row.size) is some(stored)
      and crc.crc32(0, stored) == row.checksum)
  claim if result is some(block) {
    block.row == row and file.slice(row.offset, row.offset + row.size) == block.bytes
  }

  bytes = try file.slice(row.offset, row.offset + row.size)
  if crc.crc32(0, bytes) != row.checksum { return none }
  Block { row, bytes }
}

// No change to one byte of a block can get past the checksum.
pub proof fn a_changed_byte_is_caught(file: [u8], row: Row, at: Int, byte: u8) {
  require row.offset <= at < row.offset + row.size <= file.size and byte != file[at]
  claim Block.checked(file, row) is none or Block.checked(file.with_item_at(at, byte), row) is none

  stored = file[row.offset..row.offset + row.size]
  crc.crc32_shows_change(0, stored, at - row.offset, byte)
}

pub fn Block.entries(self) -> List<Entry> fails Malformed {
  claim never panics

  var input = cursor.new(@bytes), found = List<Entry>()
  while not input.is_at_end() {
    previous: [u8] = if found.last() is some(last) { last.path } else { [] }
    entry = read_entry(edit input, previous) catch _ { fail Malformed {} }
    if entry.path[..] <= previous or not @row.span.has(entry.path) { fail Malformed {} }
    found.push(entry)
  }

  first = found.first() else fail Malformed {}
  if first.path != @row.span.from or found.size != @row.entry_count { fail Malformed {} }
  found
}

fn read_entry(edit input: Cursor, previous: [u8]) -> Entry {
  shared_part = previous.slice(0, input.varint_size()) else fail Malformed {}
  path = concat([shared_part, input.length_prefixed()])
  bytes = read_amount(edit input)
  details: Details = if paths.is_folder(path) {
    :folder(Totals { bytes, files: read_amount(edit input), folders: read_amount(edit input) })
  } else {
    :file(bytes, input.zigzag_varint())
  }

  Entry { path, details }
}

fn read_amount(edit input: Cursor) -> Amount { Amount.of(input.varint()) else fail Malformed {} }
