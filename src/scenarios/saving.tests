// Saving the index is safe, whatever else happens meanwhile.
import file_details
import grants
import io
import sim
import server/scenarios {
  check_all_or_nothing, check_concurrent, main_host, read_file, remove_file, run_command,
  write_file,
}
import /src/entries { Details, Stride }
import /src/main {
  at_each_file_operation, check_private_save, fresh_index, index_and_edit, refresh_command, refusal,
  with_earlier_copy, with_tool,
}
import /src/old_indexer { OldIndexer }

fn make_link(target: Path, link: Path) {
  main_host().edit_disk((edit disk) => {
    with Fs, Disk, FileInfo, FileControl = edit disk { file_details.make_symlink(target, link) }
  })
}

fn swap_names(first: Str, second: Str) {
  main_host().edit_disk((edit disk) => {
    with Fs, Disk, FileInfo, FileControl = edit disk {
      here = io.Folder.open_to_edit(".")
      expect FileControl.swap_in(here.handle, first, here.handle, second) is :done
    }
  })
}

// A call panics if its process dies. The builder survives if it's been given an index to return.
shared type DyingIndexer { built: List<u8>? = none }

DyingIndexer is OldIndexer {
  fn build(self, _access: grants.Readable, _folder: [u8], _stride: Stride) -> List<u8> {
    @built else panic("killed")
  }

  fn is_denied(self, _access: grants.Readable, _folder: [u8]) -> Bool { panic("killed") }

  fn build_from(self, _entries: [entries.Entry], _stride: Stride) -> List<u8> { panic("killed") }

  fn look_up(self, _index: [u8], _paths: [List<u8>]) -> List<Details?> { panic("killed") }
}

// The simulated disk may hold on to a removed file, under a key that starts with a zero byte.
fn all_files() -> Map<Text, List<u8>> {
  var files = main_host().edit_disk((edit disk) => copy disk.files)
  files.retain((path, _) => not path.starts_with("\0"))
  files
}

test "the index never replaces a document, or goes in the folder" with scenarios {
  with_tool(() => {
    expect run_command("rebuild docs -i letter")
      == refusal("the --index file isn't an index. If it's a damaged one, remove it first")
    expect read_file("letter") == "Dear Ann"
    expect run_command("rebuild docs -i docs/b/index")
      == refusal("the index can't be inside the folder that it describes")
  })
}

test "a link that's turned to the folder during a refresh never costs a document" with scenarios {
  with_tool(() => {
    command = "refresh docs - -i via/a.txt --no-check"
    write_file("out/other", "")
    make_link("out", "via")
    make_link("docs", "next")
    if each(true, false) { expect run_command(command).exit_code == 0 }
    write_file("docs/new.txt", "seven")
    at_each_file_operation(50, command, "new.txt", () => swap_names("via", "next"))
    expect read_file("docs/a.txt") == "one"
  })
}

test "no other user can read a new index, at any point while it's written" with scenarios {
  with_tool(() => {
    umask = each(0, 0o022)
    main_host().edit_disk((edit disk) => {
      disk.default_umask = umask
      disk.folders["out"] = true
    })

    check_private_save(50, "refresh docs - -i out/index --no-check")
  })
}

test "two refreshes at once keep each other's changes" with scenarios {
  with_tool(() => {
    index_and_edit()
    check_concurrent(refresh_command("first"), refresh_command("second"), reads: [
      "lookup . -i index",
    ])
  })
}

test "they also take turns if one names the index by a link" with scenarios {
  with_tool(() => {
    index_and_edit()
    make_link("index", "link")
    check_concurrent(refresh_command("first"), "refresh docs second -i link --no-check", reads: [
      "lookup . -i index",
    ])
  })
}

test "whatever fails, the index is the last one or the new one" with scenarios {
  with_tool(() => {
    index_and_edit()
    check_all_or_nothing(refresh_command("first"), reads: ["lookup . -i index"])
  })
}

test "whichever call of the old code dies, the command fails and every file is as it was"
    with scenarios, OldIndexer = DyingIndexer {} {
  sim.allow_panics(1)
  with_earlier_copy(() => {
    command = each("rebuild docs", "refresh docs both", "lookup a.txt")
    keep = if command.starts_with("re") {
      each("", " --keep out/copy", " --keep out/new")
    } else {
      ""
    }

    write_file("both", "a.txt\nb/c.txt\n")
    if command.starts_with("refresh") and each(false, true) { OldIndexer.built = fresh_index() }
    if command.starts_with("re") and each(false, true) { remove_file("index") }
    before = all_files()
    failed = run_command("{command} -i index{keep}")
    expect failed.exit_code == 2 and failed.stdout == "" and failed.stderr != ""
    expect all_files() == before
  })
}
