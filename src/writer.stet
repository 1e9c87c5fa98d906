// Writes an index as the old builder would, from entries and from whole blocks of the last one.
import crc
import cursor
import leb128
import ./block { Block }
import ./entries { Entry, Stride }
import ./index { header_size, magic }

pub type Writer {
  stride: Stride,
  file: List<u8> = List.filled(header_size, u8(0)),
  table: List<u8> = [],
  open: OpenBlock? = none,
  pub readonly block_count: Size = 0,
}

// The block at the end of `file`, which more entries may join.
data OpenBlock {
  offset: Size,
  first_path: List<u8>,
  last_path: List<u8> = [],
  entry_count: Size = 0,
}

pub fn Writer.new(stride: Stride) -> Writer { Writer { stride } }

// Whether `path` starts a new block, if the block before it has this many entries.
fn starts_block(path: [u8], entry_count: Size, stride: Stride) -> Bool {
  entry_count >= 4 * stride or Int(crc.crc32(0, path)) % stride == 0
}

fn Writer.would_join(self, path: [u8]) -> Bool {
  @open is some(open) and not starts_block(path, open.entry_count, @stride)
}

// Entries have to come in order.
pub fn Writer.add(edit self, entry: Entry) {
  if not @would_join(entry.path) {
    @close_block()
    @open = OpenBlock { offset: @file.size, first_path: entry.path }
  }

  edit open = @open else panic("a block was just opened")
  put_entry(edit @file, entry, open.last_path)
  open.last_path.clear()
  open.last_path.extend(entry.path)
  open.entry_count += 1
}

// Copies a block whose entries come next, and returns its new offset. `next_path` is the one after
// them, if there is one. If the old builder would no longer start and end a block just there, this
// returns none, and the entries have to be added one by one.
pub fn Writer.reuse(edit self, block: Block, next_path: [u8]?) -> Size? {
  row = block.row
  if @would_join(row.span.from) { return none }
  if next_path is some(next) and not starts_block(next, row.entry_count, @stride) { return none }

  @close_block()
  offset = @file.size
  @file.extend(block.bytes)
  @add_row(offset, row.entry_count, row.checksum, row.span.from)
  offset
}

pub fn Writer.finish(take self) -> List<u8> {
  @close_block()
  var header = copy magic.bytes
  header.put_le32(u32(@stride))
  header.put_le64(u64(@block_count))
  header.put_le64(u64(@file.size))
  header.put_le32(crc.crc32(0, @table))
  header.put_le32(crc.crc32(0, header))

  @file[..header_size].copy_from(header)
  @file.extend(@table)
  take @file
}

pub fn Writer.close_block(edit self) {
  open = @open.take() else return
  @add_row(open.offset, open.entry_count, crc.crc32(0, @file[open.offset..]), open.first_path)
}

// For the block that runs from `offset` to the end of the file.
fn Writer.add_row(edit self, offset: Size, entry_count: Size, checksum: u32, first_path: [u8]) {
  for number in [offset, @file.size - offset, entry_count] { leb128.put(edit @table, u64(number)) }
  @table.put_le32(checksum)
  cursor.put_length_prefixed(edit @table, first_path)
  @block_count += 1
}

fn put_entry(edit out: List<u8>, entry: Entry, previous: [u8]) {
  shared_size = entry.path.common_prefix(previous).size
  leb128.put(edit out, u64(shared_size))
  cursor.put_length_prefixed(edit out, entry.path[shared_size..])
  match entry.details {
    :file(size, modified) => {
      leb128.put(edit out, u64(size))
      leb128.put_zigzag(edit out, modified)
    }
    :folder(totals) => for amount in [totals.bytes, totals.files, totals.folders] {
      leb128.put(edit out, u64(amount))
    }
  }
}
