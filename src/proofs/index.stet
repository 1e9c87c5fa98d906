// Why an index that follows the format is read back.
part of index

proof fn header_reads_back(file: [u8], built: [Entry], stride: Stride) {
  require format.is_copy_of(file, built, stride) and file.size <= 1 << 48

  spec table_offset = header_size + body_of(blocks_of(built, stride)).size
  claim header_size <= table_offset <= file.size and file[..8] == magic.bytes
  claim file.load_le32(8) == stride and file.load_le64(20) == table_offset
  claim file.load_le32(32) == crc.crc32_of(0, file[..32])

  unfold format.is_copy_of(file, built, stride)
}

// ## The table

spec fn are_chained(rows: [Row]) -> Bool {
  rows.size > 0
    and rows[0].span.from == "/".bytes
    and rows[rows.size - 1].span.to == "0".bytes
    and (every row in rows { row.span.from < row.span.to })
    and every at in 1..rows.size { rows[at - 1].span.to == rows[at].span.from }
}

spec fn has_table_for(file: [u8], table_offset: Size, blocks: [List<Entry>]) -> Bool {
  table_offset == header_size + body_of(blocks).size
    and table_offset <= file.size
    and file[table_offset..] == table_of(blocks)
}

spec fn is_row_for(row: Row, blocks: [List<Entry>], at: Int) -> Bool {
  0 <= at < blocks.size
    and row.offset == header_size + body_of(blocks[..at]).size
    and row.size == block_bytes(blocks[at]).size
    and row.entry_count == blocks[at].size
    and row.checksum == crc.crc32_of(0, block_bytes(blocks[at]))
    and (blocks[at].is_empty() or row.span.from == blocks[at][0].path)
}

// If `input` starts with the bytes of some row, that's the one, and `rest` is what follows.
spec fn was_read(row: Row, input: [u8], rest: [u8]) -> Bool {
  every written: Row {
    if stored_row(written).is_prefix_of(input) {
      input == stored_row(written) + rest
        and row == Row { ..written, span: Span { from: written.span.from, to: row.span.to } }
    }
  }
}

spec fn stored_row(row: Row) -> [u8] {
  format.row_bytes(row.offset, row.size, row.entry_count, row.checksum, row.span.from)
}

proof fn next_row(blocks: [List<Entry>], at: Int, row: Row, input: [u8], rest: [u8]) {
  require 0 <= at <= blocks.size and header_size + body_of(blocks).size <= 1 << 48
  require table_of(blocks) == table_of(blocks[..at]) + input and input.size > 0
  require was_read(row, input, rest)
  claim at < blocks.size and table_of(blocks) == table_of(blocks[..at + 1]) + rest
  claim is_row_for(row, blocks, at)

  format.index_grows_at_its_ends(blocks, at + 1)
  bytes = block_bytes(blocks[at])
  first_path: List<u8> = if blocks[at].is_empty() { [] } else { blocks[at][0].path }
  written = Row {
    span: Span { from: first_path, to: [] },
    offset: header_size + body_of(blocks[..at]).size,
    size: bytes.size,
    entry_count: blocks[at].size,
    checksum: crc.crc32_of(0, bytes),
  }

  prove table_of(blocks[..at + 1]) == table_of(blocks[..at]) + stored_row(written)
}

// ## The slots

spec fn is_slot_for(slot: Slot, row: Row, file: [u8]) -> Bool {
  slot.span() == row.span
    and if slot is :intact(block) {
      block.row == row and file.slice(row.offset, row.offset + row.size) == block.bytes
    }
}

proof fn slot_is_as_built(
  slot: Slot,
  at: Int,
  rows: [Row],
  file: [u8],
  built: [Entry],
  stride: Stride,
) {
  spec blocks = blocks_of(built, stride)

  require tree.is_tree(built) and format.is_copy_of(file, built, stride)
  require are_chained(rows)
    and rows.size == blocks.size
    and every each, row in rows { is_row_for(row, blocks, each) }
  require 0 <= at < rows.size and is_slot_for(slot, rows[at], file)

  claim slot.was_built_from(built, stride)

  if slot is :intact(block) {
    format.blocks_divide_entries(built, stride)
    prove every entry in built { tree.is_indexed(entry) } by { tree.well_formed_is_indexed(entry) }
    if at + 1 < rows.size { prove block.row.span.to == blocks[at + 1][0].path }

    prove every entry in blocks[at] { built.has(entry) }
    block.reads_back(blocks[at])
    prove every other in 0..blocks.size {
      every entry in blocks[other] {
        if block.row.span.from <= entry.path < block.row.span.to { other == at }
      }
    } by {
      prove blocks[other][0].path <= entry.path
    }
  }
}

// ## Damage

proof fn held_is_not_damaged(index: Index, entry: Entry) {
  require any slot in index.slots { slot.contents().has(entry) }
  claim not index.is_damaged_at(entry.path)

  prove every slot in index.slots {
    if slot.contents().has(entry) { slot.span().from <= entry.path < slot.span().to }
  }

  prove every later in 0..index.slots.size {
    every at in 0..later { index.slots[at].span().to <= index.slots[later].span().from }
  }
}
