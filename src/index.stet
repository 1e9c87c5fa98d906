// Reads the header and the table of an index. FORMAT.md describes them.
must not panic

part proofs/index

import crc
import cursor { Cursor }
import ./block { Block, Malformed, Row }
import ./entries { Entry, Stride, are_in_order }
import ./format { block_bytes, blocks_of, body_of, table_of }
import ./paths { Span }
import ./spans { Spans }
import ./tree

pub const magic = "FOLDIDX1"
pub const header_size = 36

// All that's kept of a damaged block is which paths it held.
pub type Slot = intact(Block) | damaged(Span)

pub fn Slot.span(self) -> read Span {
  match self {
    :intact(block) => block.row.span
    :damaged(span) => span
  }
}

pub spec fn Slot.contents(self) -> [Entry] {
  if self is :intact(block) { block.contents() } else { [] }
}

pub type Index {
  pub readonly stride: Stride,
  pub readonly slots: List<Slot>,
  pub readonly damaged_blocks: Size,  // those that failed their checksums, so 0 if there's no table
  pub readonly has_damaged_header: Bool = false,  // so `stride` is the default, and may be new
}
  claim divide_all_paths(@slots)

// The slots are in order, and every path is in the span of just one.
pub spec fn divide_all_paths(slots: [Slot]) -> Bool {
  slots.size > 0
    and slots[0].span().from == "/".bytes
    and slots[slots.size - 1].span().to == "0".bytes
    and (every slot in slots { slot.span().from < slot.span().to })
    and every at in 1..slots.size { slots[at - 1].span().to == slots[at].span().from }
}

pub proof fn slots_are_in_order(slots: [Slot], at: Int, later: Int) {
  require divide_all_paths(slots) and 0 <= at < later < slots.size
  decreases later
  claim slots[at].span().to <= slots[later].span().from

  if at + 1 < later { slots_are_in_order(slots, at, later - 1) }
}

pub proof fn every_path_has_a_slot(slots: [Slot], path: [u8]) {
  require divide_all_paths(slots) and "/".bytes <= path < "0".bytes
  claim any slot in slots { slot.span().from[..] <= path < slot.span().to[..] }
}

// Each intact block is one that the old builder could have written, and holds just those of these
// entries that are in its span. Any of the blocks may be damaged.
pub spec fn Index.was_built_from(self, built: [Entry]) -> Bool {
  every slot in @slots { slot.was_built_from(built, @stride) }
}

spec fn Slot.was_built_from(self, built: [Entry], stride: Stride) -> Bool {
  :intact(block) = self else return true
  block.is_as_built(stride)
    and (every entry in block.contents() { built.has(entry) })
    and every entry in built {
      if block.row.span.from <= entry.path < block.row.span.to { block.contents().has(entry) }
    }
}

// An index of which nothing is known, so that refreshing it reads the whole folder.
pub fn Index.blank(stride: Stride) -> Index {
  Index { stride, slots: [:damaged(paths.everything())], damaged_blocks: 0 }
}

// If the header or the table is damaged, no block can be found, so the result is blank.
pub fn Index.read(file: [u8]) -> Index {
  claim never panics
  claim result.is_blank() or has_intact_table(file)
  claim result.stride == (stated_stride(file) else 64)
  claim result.has_damaged_header == (file.size > 0 and stated_stride(file) is none)
  claim if result.has_damaged_header { result.is_blank() }

  // Of the old builder's index, it keeps just blocks that are as they were written.
  claim every built: List<Entry> {
    every stride: Stride {
      if tree.is_tree(built) and format.is_copy_of(file, built, stride) {
        result.stride == stride and result.was_built_from(built)
      }
    }
  }

  header = read_header(file) catch _ {
    return Index { ..Index.blank(entries.default_stride), has_damaged_header: not file.is_empty() }
  }

  rows = read_table(file, header) catch _ { return Index.blank(header.stride) }
  var slots = List<Slot>()
  for at, row in rows {
    invariant slots.size == at and every done, slot in slots { is_slot_for(slot, rows[done], file) }

    slots.push(
      if Block.checked(file, row) is some(block) { :intact(block) } else { :damaged(row.span) }
    )
  }

  prove every built: List<Entry> {
    if tree.is_tree(built) and format.is_copy_of(file, built, header.stride) {
      every slot in slots { slot.was_built_from(built, header.stride) }
    }
  } by {
    prove every at, slot in slots { slot.was_built_from(built, header.stride) } by {
      slot_is_as_built(slot, at, rows, file, built, header.stride)
    }
  }

  damaged_blocks = slots.count(slot => slot is :damaged(_))
  Index { stride: header.stride, slots, damaged_blocks }
}

// The stride in the file's header, if that's whole and sound.
pub spec fn stated_stride(file: [u8]) -> Int? {
  if file.size >= header_size
      and file[..8] == magic.bytes
      and 1 <= file.load_le32(8) <= 65_535
      and file.load_le64(20) <= 1 << 56
      and file.load_le32(32) == crc.crc32_of(0, file[..32]) {
    Int(file.load_le32(8))
  } else {
    none
  }
}

spec fn has_intact_table(file: [u8]) -> Bool {
  file.size >= header_size
    and file.load_le32(32) == crc.crc32_of(0, file[..32])
    and file.load_le64(20) <= file.size
    and file.load_le32(28) == crc.crc32_of(0, file[Int(file.load_le64(20))..])
}

// It's also true if the index had just one block, and that's damaged.
pub fn Index.is_blank(self) -> Bool { @slots is [:damaged(_)] }

pub fn Index.damaged_spans(self) -> List<Span> {
  claim every span in result { @slots.has(:damaged(span)) }
  claim every slot in @slots {
    if slot is :damaged(span) { result.has(span) }
  }

  var damaged = List<Span>()
  for slot in @slots {
    if slot is :damaged(span) { damaged.push(span) }
  }

  damaged
}

pub spec fn Index.is_damaged_at(self, path: [u8]) -> Bool {
  any slot in @slots {
    slot is :damaged(span) and span.from[..] <= path < span.to[..]
  }
}

// The set has every path that a damaged block may have held.
pub spec fn Index.damage_is_in(self, set: Spans) -> Bool {
  every slot in @slots {
    if slot is :damaged(span) {
      every path: [u8] {
        if span.from[..] <= path < span.to[..] { set.holds(path) }
      }
    }
  }
}

// Returns those of these paths that the index has, apart from any that were in a damaged block.
pub fn Index.held_among(self, asked: Set<List<u8>>) -> Set<List<u8>> {
  claim Block.entries.calls.size <= @slots.size

  needed = Set.of(asked.map(path => @slots.partition_point(slot => slot.span().to <= path)))
  var held = Set<List<u8>>()
  for at, slot in @slots {
    if needed.has(at) and slot is :intact(block) {
      for entry in block.entries() {
        if asked.has(entry.path) { _ = held.add(entry.path) }
      }
    }
  }

  held
}

// Returns the entries at these paths, in order, apart from any that were in a damaged block. It
// decodes only the blocks that could hold one.
pub fn Index.entries_in(self, wanted: Spans) -> List<Entry> {
  claim if succeeds { are_in_order(result) and are_held_in(result, @slots, wanted) }
  claim if succeeds {
    every entry in result { not @is_damaged_at(entry.path) }
  } by {
    held_is_not_damaged(self, entry)
  }

  claim every built: List<Entry> {
    if succeeds and @was_built_from(built) and tree.is_tree(built) {
      (every entry in result { built.has(entry) }) and every entry in built {
        if wanted.holds(entry.path) { @is_damaged_at(entry.path) or result.has(entry) }
      }
    }
  } by {
    prove every entry in built {
      @is_damaged_at(entry.path) or any slot in @slots { slot.contents().has(entry) }
    } by {
      tree.well_formed_is_indexed(entry)
      every_path_has_a_slot(@slots, entry.path)
    }
  }

  var found = List<Entry>()
  for at, slot in @slots {
    invariant are_in_order(found) and are_held_in(found, @slots[..at], wanted)
    invariant at == @slots.size or every entry in found { entry.path < @slots[at].span().from }

    :intact(block) = slot else continue
    proof block.contents_fit_row()
    if not wanted.meets(block.row.span) { continue }
    var held = block.entries()
    held.retain(entry => wanted.has(entry.path))
    found.append(held)
  }

  found
}

// They're just the wanted entries of the intact blocks.
pub spec fn are_held_in(found: [Entry], slots: [Slot], wanted: Spans) -> Bool {
  (every entry in found {
    wanted.holds(entry.path) and any slot in slots { slot.contents().has(entry) }
  })
    and every slot in slots {
      every entry in slot.contents() {
        if wanted.holds(entry.path) { found.has(entry) }
      }
    }
}

data Header { stride: Stride, block_count: u64, table_offset: Size, table_checksum: u32 }

fn read_header(file: [u8]) -> Header {
  claim if succeeds { stated_stride(file) == result.stride } else { stated_stride(file) is none }
  claim if succeeds {
    file.size >= header_size
      and file.load_le32(32) == crc.crc32_of(0, file[..32])
      and file.load_le64(20) == result.table_offset
      and file.load_le32(28) == result.table_checksum
  }

  claim every built: List<Entry> {
    every stride: Stride {
      if format.is_copy_of(file, built, stride) {
        succeeds
          and result.stride == stride
          and result.table_offset == header_size + body_of(blocks_of(built, stride)).size
      }
    }
  } by {
    header_reads_back(file, built, stride)
  }

  var input = cursor.new(file)
  if input.bytes(magic.size) != magic.bytes { fail Malformed {} }
  header = Header {
    stride: Stride.of(input.le32()) else fail Malformed {},
    block_count: input.le64(),
    table_offset: Size.of(input.le64()) else fail Malformed {},
    table_checksum: input.le32(),
  }

  if input.le32() != crc.crc32(0, file.first_items(header_size - 4)) { fail Malformed {} }
  header
}

fn read_table(file: [u8], header: Header) -> List<Row> {
  claim if succeeds { are_chained(result) }
  claim if succeeds {
    header.table_offset <= file.size
      and crc.crc32_of(0, file[header.table_offset..]) == header.table_checksum
  }

  claim every built: List<Entry> {
    blocks = blocks_of(built, header.stride)
    if succeeds and has_table_for(file, header.table_offset, blocks) {
      result.size == blocks.size and every at, row in result { is_row_for(row, blocks, at) }
    }
  }

  bytes = file.slice(header.table_offset, file.size) else fail Malformed {}
  if crc.crc32(0, bytes) != header.table_checksum { fail Malformed {} }

  var input = cursor.new(bytes), rows = List<Row>()
  while not input.is_at_end() {
    invariant rows.is_empty() or rows[rows.size - 1].span.to == "0".bytes
    invariant every built: List<Entry> {
      blocks = blocks_of(built, header.stride)
      if has_table_for(file, header.table_offset, blocks) {
        rows.size <= blocks.size
          and bytes == table_of(blocks[..rows.size]) + input.rest
          and every at, row in rows { is_row_for(row, blocks, at) }
      }
    }

    spec rest = input.rest
    row = read_row(edit input)
    prove every built: List<Entry> {
      blocks = blocks_of(built, header.stride)
      if has_table_for(file, header.table_offset, blocks) {
        rows.size < blocks.size
          and bytes == table_of(blocks[..rows.size + 1]) + input.rest
          and is_row_for(row, blocks, rows.size)
      }
    } by {
      next_row(blocks_of(built, header.stride), rows.size, row, rest, input.rest)
    }

    if not rows.is_empty() { rows[rows.size - 1].span.to = row.span.from }
    rows.push(row)
  }

  prove every built: List<Entry> {
    blocks = blocks_of(built, header.stride)
    if has_table_for(file, header.table_offset, blocks) { rows.size == blocks.size }
  } by {
    format.index_grows_at_its_ends(blocks_of(built, header.stride), rows.size)
  }

  first = rows.first() else fail Malformed {}
  if first.span.from != "/".bytes or u64(rows.size) != header.block_count { fail Malformed {} }
  if rows.any(row => row.span.from >= row.span.to) { fail Malformed {} }
  rows
}

// Its span runs to the end, until another row follows.
fn read_row(edit input: Cursor) -> Row {
  claim if succeeds {
    result.span.to == "0".bytes and was_read(result, old input.rest, input.rest)
  }

  Row {
    offset: input.varint_size(),
    size: input.varint_size(),
    entry_count: input.varint_size(),
    checksum: input.le32(),
    span: Span { ..paths.everything(), from: input.length_prefixed() },
  }
}
