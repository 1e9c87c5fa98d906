// Writes an index as the old builder would, from entries and from whole blocks of the last one.
import crc
import cursor
import leb128
import ./block { Block }
import ./entries { Entry, Stride }
import ./format { block_bytes, blocks_of, body_of, table_of }
import ./index { header_size, magic }

pub type Writer {
  pub readonly stride: Stride,
  file: List<u8> = List.filled(header_size, u8(0)),
  table: List<u8> = [],
  open: OpenBlock? = none,
  pub readonly block_count: Size = 0,
  pub readonly entries: ProofOnly<List<Entry>> = proof_only([]),  // all that it was given
}

// The block at the end of `file`, which more entries may join.
data OpenBlock {
  offset: Size,
  first_path: List<u8>,
  last_path: List<u8> = [],
  entry_count: Size = 0,
}

// So far it has written just what the old builder would for its entries.
pub spec fn Writer.is_right(self) -> Bool {
  opaque

  blocks = blocks_of(@entries, @stride)
  closed = if @open is not none and blocks.size > 0 { blocks[..blocks.size - 1] } else { blocks }
  @file.size >= header_size
    and @file[header_size..] == body_of(blocks)
    and @table == table_of(closed)
    and @block_count == closed.size
    and if @open is some(open) {
      blocks.last() is some(block)
        and block.size > 0
        and open.offset == header_size + body_of(closed).size
        and open.first_path == block[0].path
        and open.last_path == block[block.size - 1].path
        and open.entry_count == block.size
    }
}

// It's right, and hasn't closed a block that the old builder would add this path to.
pub spec fn Writer.is_ready_for(self, path: [u8]) -> Bool {
  @is_right()
    and (@open is not none or not format.joins_last(path, blocks_of(@entries, @stride), @stride))
}

// It's right, and ready for any path.
pub spec fn Writer.is_open(self) -> Bool {
  @is_right() and (@open is not none or @entries.is_empty())
}

pub fn Writer.new(stride: Stride) -> Writer {
  claim result.stride == stride and result.entries.is_empty() and result.is_open()

  Writer { stride }
}

// Whether `path` starts a new block, if the block before it has this many entries.
fn starts_block(path: [u8], entry_count: Size, stride: Stride) -> Bool {
  claim result == format.starts_block(path, entry_count, stride)

  entry_count >= 4 * stride or Int(crc.crc32(0, path)) % stride == 0
}

fn Writer.would_join(self, path: [u8]) -> Bool {
  @open is some(open) and not starts_block(path, open.entry_count, @stride)
}

// Entries have to come in order.
pub fn Writer.add(edit self, entry: Entry) {
  claim @stride == old @stride and @entries == old @entries + [entry]
  claim if (old self).is_ready_for(entry.path) { @is_open() }

  if not @would_join(entry.path) {
    @close_block()
    @open = OpenBlock { offset: @file.size, first_path: entry.path }
  }

  edit open = @open else panic("a block was just opened")
  put_entry(edit @file, entry, open.last_path)
  open.last_path.clear()
  open.last_path.extend(entry.path)
  open.entry_count += 1
  @entries = proof_only(@entries + [entry])
  prove @entries[..@entries.size - 1] == old @entries
}

pub fn Writer.add_all(edit self, entries: [Entry]) {
  spec is_ready = entries.size > 0 and (old self).is_ready_for(entries[0].path)
  claim @stride == old @stride and @entries == old @entries + entries
  claim if is_ready { @is_open() }

  for at, entry in entries {
    invariant if is_ready {
      if at == 0 { @is_ready_for(entries[0].path) } else { @is_open() }
    }

    @add(entry)
  }
}

// Copies a block whose entries come next, and returns its new offset. `next_path` is the one after
// them, if there is one. If the old builder would no longer start and end a block just there, this
// returns none, and the entries have to be added one by one.
pub fn Writer.reuse(edit self, block: Block, next_path: [u8]?) -> Size? {
  claim @stride == old @stride
  claim if result is none {
    identical(self, old self)
  } else {
    @entries == old @entries + block.contents()
  }

  claim if result is not none
      and (old self).is_ready_for(block.row.span.from)
      and block.is_as_built(@stride) {
    @is_right() and if next_path is some(next) { @is_ready_for(next) }
  }

  row = block.row
  if @would_join(row.span.from) { return none }
  if next_path is some(next) and not starts_block(next, row.entry_count, @stride) { return none }

  @close_block()
  offset = @file.size
  @file.extend(block.bytes)
  @add_row(offset, row.entry_count, row.checksum, row.span.from)
  @entries = proof_only(@entries + block.contents())
  proof if (old self).is_ready_for(block.row.span.from) and block.is_as_built(@stride) {
    format.one_more_block(old @entries, block.contents(), @stride)
  }

  offset
}

pub fn Writer.finish(take self) -> List<u8> {
  claim if (old self).is_right() { result == format.index_of(old @entries, old @stride) }

  @close_block()
  var header = copy magic.bytes
  header.put_le32(u32(@stride))
  header.put_le64(u64(@block_count))
  header.put_le64(u64(@file.size))
  header.put_le32(crc.crc32(0, @table))
  header.put_le32(crc.crc32(0, header))

  @file[..header_size].copy_from(header)
  @file.extend(@table)
  take @file
}

pub fn Writer.close_block(edit self) {
  claim @stride == old @stride and @entries == old @entries and @open is none
  claim if (old self).is_right() { @is_right() }

  open = @open.take() else return
  @add_row(open.offset, open.entry_count, crc.crc32(0, @file[open.offset..]), open.first_path)
}

// For the block that runs from `offset` to the end of the file.
fn Writer.add_row(edit self, offset: Size, entry_count: Size, checksum: u32, first_path: [u8]) {
  claim identical(self, Writer { ..old self, table: @table, block_count: @block_count })
  claim @block_count == old @block_count + 1
  claim offset <= @file.size
    and @table
      == old @table
        + format.row_bytes(offset, @file.size - offset, entry_count, checksum, first_path)

  for number in [offset, @file.size - offset, entry_count] { leb128.put(edit @table, u64(number)) }
  @table.put_le32(checksum)
  cursor.put_length_prefixed(edit @table, first_path)
  @block_count += 1
}

fn put_entry(edit out: List<u8>, entry: Entry, previous: [u8]) {
  claim out == old out + format.entry_bytes(entry, previous)

  shared_size = entry.path.common_prefix(previous).size
  leb128.put(edit out, u64(shared_size))
  cursor.put_length_prefixed(edit out, entry.path[shared_size..])
  match entry.details {
    :file(size, modified) => {
      leb128.put(edit out, u64(size))
      leb128.put_zigzag(edit out, modified)
    }
    :folder(totals) => for amount in [totals.bytes, totals.files, totals.folders] {
      leb128.put(edit out, u64(amount))
    }
  }
}
