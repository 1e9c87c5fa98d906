import file_details
import system { FakeDisk }
import ./disks { Positions, Steps, all_entries, damage, rebuilt, take_steps }
import ./samples { SmallStride }

with Fs, Disk, FileInfo, FileControl = FakeDisk.new()

fn compared(last: [u8]) -> Report { compare(io.Folder.open_to_read("docs"), Index.read(last)) }

// The old builder adds up the totals.
fn tree_on_disk() -> List<Entry> {
  file = rebuilt(65_535)
  Index.read(file).slots.flat_map(slot => {
    :intact(block) = slot else panic("a new index has no damage")
    block.entries()
  })
}

// The spans of the blocks whose bytes were changed.
fn spoiled(sound: [u8], last: [u8]) -> List<paths.Span> {
  var spans = List<paths.Span>()
  for slot in Index.read(sound).slots {
    if slot is :intact(block) and last[block.row.offset..][..block.row.size] != block.bytes {
      spans.push(block.row.span)
    }
  }

  spans
}

test "the report has just the real differences, outside the damaged blocks" (
  first: Steps,
  then: Steps,
  positions: Positions,
  stride: SmallStride,
) {
  _ = take_steps(first)
  (was, sound) = (tree_on_disk(), rebuilt(stride))
  var last = copy sound
  damage(edit last, positions)
  _ = take_steps(then)
  lost = spoiled(sound, last)
  expected =
    samples.slow_differences(was, tree_on_disk(), path => not lost.any(span => span.has(path)))
  expect compared(last) == :compared(expected, lost.size)
}

test "damage to the only block is counted, and the index isn't up to date" {
  _ = take_steps([:write([:a], 1, 0)])
  var last = rebuilt(64)
  damage(edit last, [0])
  expect compared(last).shown() == "0 added, 0 changed, 0 removed, 1 blocks damaged\n"
  expect not compared(last).is_clean()
}

// The table has the wrong number of entries for the first block, which holds just the top.
fn with_senseless_block() -> List<u8> {
  _ = take_steps([:write([:a, :a], 1, 0), :write([:b], 2, 0)])
  var last = rebuilt(1)
  count_at = Int(last.load_le64(20)) + 2
  last[count_at] = 2
  samples.reseal(edit last)
  last
}

test "an index is of no use if a block makes no sense" {
  expect compared(with_senseless_block()) == :no_usable_index
}

test "a folder that can't be read is a failure, and isn't taken to be empty" {
  _ = take_steps([:write([:a, :a], 1, 0)])
  last = rebuilt(1)
  file_details.chmod("docs/a", 0)
  expect compared(last) fails io.Error { reason: :denied, .. }
}
