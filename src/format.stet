// FORMAT.md, as a definition for claims to use. None of it is compiled.
import crc
import leb128
import ./entries { Details, Entry, Stride, are_in_order }

// The bytes that the old builder writes for these entries, once it has added up their totals.
pub spec fn index_of(entries: [Entry], stride: Stride) -> [u8] {
  opaque

  blocks = blocks_of(entries, stride)
  header_of(blocks, stride) + body_of(blocks) + table_of(blocks)
}

// The file is that index, except that any of its blocks may be damaged. The damage has to change
// the block's checksum, since no reader could tell otherwise.
pub spec fn is_copy_of(file: [u8], entries: [Entry], stride: Stride) -> Bool {
  opaque

  blocks = blocks_of(entries, stride)
  table_offset = 36 + body_of(blocks).size
  file.size >= table_offset
    and file[..36] == header_of(blocks, stride)
    and file[table_offset..] == table_of(blocks)
    and every at, block in blocks {
      offset = 36 + body_of(blocks[..at]).size
      bytes = block_bytes(block)
      file.slice(offset, offset + bytes.size) is some(stored)
        and (stored == bytes or crc.crc32_of(0, stored) != crc.crc32_of(0, bytes))
    }
}

pub proof fn an_undamaged_index_is_a_copy(entries: [Entry], stride: Stride) {
  claim is_copy_of(index_of(entries, stride), entries, stride)

  blocks = blocks_of(entries, stride)
  file = index_of(entries, stride)
  prove every at, block in blocks {
    offset = 36 + body_of(blocks[..at]).size
    file.slice(offset, offset + block_bytes(block).size) == some(block_bytes(block))
  } by {
    index_grows_at_its_ends(blocks, at + 1)
  }
}

// ## Where blocks start

pub spec fn starts_block(path: [u8], entries_before: Int, stride: Stride) -> Bool {
  opaque

  entries_before >= 4 * stride or crc.crc32_of(0, path) % stride == 0
}

pub spec fn joins_last(path: [u8], blocks: [List<Entry>], stride: Stride) -> Bool {
  blocks.size > 0 and not starts_block(path, blocks[blocks.size - 1].size, stride)
}

pub spec fn blocks_of(entries: [Entry], stride: Stride) -> List<List<Entry>> {
  entry = entries.last() else return []
  blocks = blocks_of(entries[..entries.size - 1], stride)
  if joins_last(entry.path, blocks, stride) {
    blocks[..blocks.size - 1] + [blocks[blocks.size - 1] + [entry]]
  } else {
    blocks + [[entry]]
  }
}

// If a block starts at the first of these entries, no other starts one.
pub spec fn is_one_block(entries: [Entry], stride: Stride) -> Bool {
  entries.size > 0
    and every at in 1..entries.size { not starts_block(entries[at].path, at, stride) }
}

pub proof fn one_more_block(earlier: [Entry], block: [Entry], stride: Stride) {
  require is_one_block(block, stride)
  require not joins_last(block[0].path, blocks_of(earlier, stride), stride)
  decreases block.size
  claim blocks_of(earlier + block, stride) == blocks_of(earlier, stride) + [block]

  most = block[..block.size - 1]
  if block.size > 1 { one_more_block(earlier, most, stride) }
}

pub spec fn are_blocks_of(blocks: [List<Entry>], entries: [Entry], stride: Stride) -> Bool {
  (every block in blocks {
    is_one_block(block, stride)
      and are_in_order(block)
      and every entry in block { entries.has(entry) }
  })
    and (every entry in entries {
      any block in blocks { block.has(entry) }
    })
    and every later, block in blocks {
      every at in 0..later {
        every entry in blocks[at] { entry.path < block[0].path }
      }
    }
}

pub proof fn blocks_divide_entries(entries: [Entry], stride: Stride) {
  require are_in_order(entries)
  decreases entries.size
  claim are_blocks_of(blocks_of(entries, stride), entries, stride)

  if entries.size > 0 { blocks_divide_entries(entries[..entries.size - 1], stride) }
}

// ## Blocks

pub spec fn body_of(blocks: [List<Entry>]) -> [u8] {
  block = blocks.last() else return []
  body_of(blocks[..blocks.size - 1]) + block_bytes(block)
}

pub spec fn block_bytes(block: [Entry]) -> [u8] {
  claim result.size >= block.size

  entry = block.last() else return []
  earlier = block[..block.size - 1]
  block_bytes(earlier) + entry_bytes(entry, last_path(earlier))
}

pub proof fn block_grows_at_its_end(block: [Entry], count: Int) {
  require 0 <= count <= block.size
  decreases block.size
  claim block_bytes(block[..count]).is_prefix_of(block_bytes(block))
  claim count == block.size or block_bytes(block[..count]).size < block_bytes(block).size

  if count < block.size { block_grows_at_its_end(block[..block.size - 1], count) }
}

pub spec fn last_path(entries: [Entry]) -> [u8] {
  if entries.size == 0 { [] } else { entries[entries.size - 1].path }
}

pub spec fn entry_bytes(entry: Entry, previous: [u8]) -> [u8] {
  opaque

  claim result.size > 0

  shared_size = entry.path.common_prefix(previous).size
  leb128.encoding(shared_size) + sized(entry.path[shared_size..]) + details_bytes(entry.details)
}

pub spec fn details_bytes(details: Details) -> [u8] {
  match details {
    :file(size, modified) => leb128.encoding(size) + leb128.encoding(zigzag(modified))
    :folder(totals) => leb128.encoding(totals.bytes)
      + leb128.encoding(totals.files)
      + leb128.encoding(totals.folders)
  }
}

// ## The table and the header

pub spec fn table_of(blocks: [List<Entry>]) -> [u8] {
  block = blocks.last() else return []
  earlier = blocks[..blocks.size - 1]
  bytes = block_bytes(block)
  first_path: [u8] = if block.size == 0 { [] } else { block[0].path }
  table_of(earlier) + row_bytes(
    36 + body_of(earlier).size,
    bytes.size,
    block.size,
    crc.crc32_of(0, bytes),
    first_path,
  )
}

pub proof fn index_grows_at_its_ends(blocks: [List<Entry>], count: Int) {
  require 0 <= count <= blocks.size
  decreases blocks.size
  claim body_of(blocks[..count]).is_prefix_of(body_of(blocks))
  claim table_of(blocks[..count]).is_prefix_of(table_of(blocks))
  claim count == blocks.size or table_of(blocks[..count]).size < table_of(blocks).size

  if count < blocks.size { index_grows_at_its_ends(blocks[..blocks.size - 1], count) }
}

pub spec fn row_bytes(
  offset: Int,
  size: Int,
  entry_count: Int,
  checksum: u32,
  first_path: [u8],
) -> [u8] {
  opaque

  require offset >= 0, size >= 0, entry_count >= 0
  claim result.size > 0

  leb128.encoding(offset)
    + leb128.encoding(size)
    + leb128.encoding(entry_count)
    + le32(checksum)
    + sized(first_path)
}

pub spec fn header_of(blocks: [List<Entry>], stride: Stride) -> [u8] {
  fields = "FOLDIDX1".bytes
    + le32(u32(stride))
    + le64(u64.wrap(blocks.size))
    + le64(u64.wrap(36 + body_of(blocks).size))
    + le32(crc.crc32_of(0, table_of(blocks)))
  fields + le32(crc.crc32_of(0, fields))
}

// ## Numbers

pub spec fn sized(bytes: [u8]) -> [u8] { leb128.encoding(bytes.size) + bytes }

pub spec fn zigzag(n: Int) -> Int {
  if n >= 0 { 2 * n } else { -2 * n - 1 }
}

pub spec fn le32(n: u32) -> [u8] {
  [u8.wrap(n), u8.wrap(n >> 8), u8.wrap(n >> 16), u8.wrap(n >> 24)]
}

pub spec fn le64(n: u64) -> [u8] { le32(u32.wrap(n)) + le32(u32.wrap(n >> 32)) }
