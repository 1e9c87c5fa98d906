// What a refresh reads and prints, with a sound index and with a damaged one.
import server/scenarios { read_file_bytes, remove_file, run_command, write_file }
import /src/entries { Stride }
import /src/index
import /src/main { index_and_edit, refresh_command, refusal, saved_index, with_files, with_tool }
import /src/old_indexer { OldIndexer }
import /src/samples

// The first 8 bytes aren't changed, since the file would then be refused as a document.
type Damage = cut_at(u8) | change(after_magic: u8, bits: u8)

test "the first refresh reads everything, and a later one just what's listed" with scenarios {
  with_tool(() => {
    expect run_command(refresh_command("-")).stdout == """
      no usable index, so the whole folder was read
      blocks: 0 reused (0 moved), 1 written, 0 found damaged
      entries: 4 read, 0 removed, 2 with totals redone

      """
    write_file("docs/new.txt", "seven")
    remove_file("docs/a.txt")
    expect run_command(refresh_command("- -z"), input: "new.txt\0a.txt\0").stdout == """
      blocks: 0 reused (0 moved), 1 written, 0 found damaged
      entries: 1 read, 1 removed, 1 with totals redone

      """
    expect run_command("lookup . -i index").stdout == "./ bytes=10 files=2 folders=1\n"
  })
}

test "a bad list or a missing folder leaves the index alone" with scenarios {
  with_tool(() => {
    index_and_edit()
    before = read_file_bytes("index")
    expect run_command(refresh_command("-"), input: "a.txt\n../letter\n") == refusal(
      "change 2: expected a path relative to the folder, with no .. in it, but got ../letter"
    )
    expect run_command(refresh_command("missing")) == refusal(`"missing": no such file or folder`)
    expect run_command("refresh missing first -i index")
      == refusal(`"missing": no such file or folder`)
    expect read_file_bytes("index") == before
  })
}

test "damage is reported even if it was to the only block" with scenarios {
  with_tool(() => {
    index_and_edit()
    var index = saved_index()
    index[40] ^= 1
    write_file("index", index)
    expect run_command(refresh_command("-")).stdout.contains("1 written, 1 found damaged")
  })
}

test "a refresh says so if a damaged header cost the stride" with scenarios {
  files = [
    ("docs/a.txt", "one"),
    ("index", "FOLDIDX1 and then some bytes that make no sense as a header"),
  ]

  with_files(files, () => {
    expect run_command(refresh_command("-")).stdout == """
      no usable index, so the whole folder was read
      the header was damaged, so the stride is now 64
      blocks: 0 reused (0 moved), 1 written, 0 found damaged
      entries: 2 read, 0 removed, 1 with totals redone

      """
    write_file("index", "")
    expect run_command(refresh_command("-")).stdout == """
      no usable index, so the whole folder was read
      blocks: 0 reused (0 moved), 1 written, 0 found damaged
      entries: 2 read, 0 removed, 1 with totals redone

      """
  })
}

test "whatever the damage, a refresh keeps the stride or says that it couldn't" (
  stride: Stride,
  damage: Damage,
) with scenarios {
  sound = OldIndexer.build_from(samples.small_tree(), stride)
  var last = copy sound
  match damage {
    :cut_at(size) => last.truncate(Int(size) + 1)
    :change(after_magic, bits) => last[8 + Int(after_magic) % (sound.size - 8)] ^= bits
  }

  is_lost = not last.starts_with(sound[..index.header_size])
  with_tool(() => {
    write_file("index", last)
    refreshed = run_command(refresh_command("-"), input: ".")
    expect refreshed.exit_code == 0
    expect Int(saved_index().load_le32(8)) == if is_lost { 64 } else { stride }
    expect refreshed.stdout.contains("the stride is now 64") == is_lost
  })
}
