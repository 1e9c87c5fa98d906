// These tests run the real main on a simulated machine. The old builder can't see that machine's
// disk, so the scripts in test/ try it, and the check that needs it, on a real one.
import file_details
import grants
import io
import sim
import tasks
import server/scenarios {
  CommandResult, check_all_or_nothing, check_concurrent, main_host, power_loss, read_file,
  read_file_bytes, remove_file, run_command, write_file,
}
import ./entries { Details }
import ./old_indexer { OldIndexer }
import ./samples

// Starts a machine that has the tool, and these files.
fn with_files(files: [(Str, Str)], scene: fn()) {
  scenarios.run(main, autostart: false, files: files.map(file => (file.0, file.1.bytes)), scene)
}

fn with_tool(scene: fn()) {
  with_files([("docs/a.txt", "one"), ("docs/b/c.txt", "three"), ("letter", "Dear Ann")], scene)
}

// Runs a command once for each of its file operations, and calls `meanwhile` just before that one.
// There have to be fewer than `limit`.
fn at_each_file_operation(limit: Int, command: Str, input: Str = "", meanwhile: concurrent fn()) {
  operation = each(1..=limit)
  (_, paused) = sim.pause_at_file_operation(
    operation,
    1m,
    () => run_command(command, input: input),
    _ => {
      meanwhile()
      true
    },
  )

  if operation == limit { expect paused is none }  // So no operation was left out.
}

fn make_link(target: Path, link: Path) {
  main_host().edit_disk((edit disk) => {
    with Fs, Disk, FileInfo, FileControl = edit disk { file_details.make_symlink(target, link) }
  })
}

fn refusal(message: Str) -> CommandResult {
  CommandResult { exit_code: 2, stderr: "refresher: {message}\n" }
}

test "the index never replaces a document, or goes in the folder" with scenarios {
  with_tool(() => {
    expect run_command("rebuild docs -i letter")
      == refusal("the --index file isn't an index. If it's a damaged one, remove it first")
    expect read_file("letter") == "Dear Ann"
    expect run_command("rebuild docs -i docs/b/index")
      == refusal("the index can't be inside the folder that it describes")
  })
}

fn refresh_command(changes: Str) -> Text { "refresh docs {changes} -i index --no-check" }

// Makes an index, and then changes two files, each of which has a change list of its own.
fn index_and_edit() {
  expect run_command(refresh_command("-")).exit_code == 0
  write_file("docs/a.txt", "eleven")
  remove_file("docs/b/c.txt")
  write_file("first", "a.txt\n")
  write_file("second", "b/c.txt\n")
}

test "the first refresh reads everything, and a later one just what's listed" with scenarios {
  with_tool(() => {
    expect run_command(refresh_command("-")).stdout == """
      no usable index, so the whole folder was read
      blocks: 0 reused (0 moved), 1 written, 0 found damaged
      entries: 4 read, 0 removed, 2 with totals redone

      """
    write_file("docs/new.txt", "seven")
    remove_file("docs/a.txt")
    expect run_command(refresh_command("- -z"), input: "new.txt\0a.txt\0").stdout == """
      blocks: 0 reused (0 moved), 1 written, 0 found damaged
      entries: 1 read, 1 removed, 1 with totals redone

      """
    expect run_command("lookup . -i index").stdout == "./ bytes=10 files=2 folders=1\n"
  })
}

test "a bad list or a missing folder leaves the index alone" with scenarios {
  with_tool(() => {
    index_and_edit()
    before = read_file_bytes("index")
    expect run_command(refresh_command("-"), input: "a.txt\n../letter\n") == refusal(
      "change 2: expected a path relative to the folder, with no .. in it, but got ../letter"
    )
    expect run_command(refresh_command("missing")) == refusal(`"missing": no such file or folder`)
    expect run_command("refresh missing first -i index")
      == refusal(`"missing": no such file or folder`)
    expect read_file_bytes("index") == before
  })
}

test "two refreshes at once keep each other's changes" with scenarios {
  with_tool(() => {
    index_and_edit()
    check_concurrent(refresh_command("first"), refresh_command("second"), reads: [
      "lookup . -i index",
    ])
  })
}

test "they also take turns if one names the index by a link" with scenarios {
  with_tool(() => {
    index_and_edit()
    make_link("index", "link")
    check_concurrent(refresh_command("first"), "refresh docs second -i link --no-check", reads: [
      "lookup . -i index",
    ])
  })
}

test "whatever fails, the index is the last one or the new one" with scenarios {
  with_tool(() => {
    index_and_edit()
    check_all_or_nothing(refresh_command("first"), reads: ["lookup . -i index"])
  })
}

test "a link that's turned to the folder during a refresh never costs a document" with scenarios {
  with_tool(() => {
    command = "refresh docs - -i via/a.txt --no-check"
    write_file("out/other", "")
    make_link("out", "via")
    make_link("docs", "next")
    if each(true, false) { expect run_command(command).exit_code == 0 }
    write_file("docs/new.txt", "seven")
    at_each_file_operation(50, command, "new.txt", () => swap_names("via", "next"))
    expect read_file("docs/a.txt") == "one"
  })
}

fn swap_names(first: Str, second: Str) {
  main_host().edit_disk((edit disk) => {
    with Fs, Disk, FileInfo, FileControl = edit disk {
      here = io.Folder.open_to_edit(".")
      expect FileControl.swap_in(here.handle, first, here.handle, second) is :done
    }
  })
}

test "damage is reported even if it was to the only block" with scenarios {
  with_tool(() => {
    index_and_edit()
    var index = saved_index()
    index[40] ^= 1
    write_file("index", index)
    expect run_command(refresh_command("-")).stdout.contains("1 written, 1 found damaged")
  })
}

test "a list may have Windows line ends" with scenarios {
  with_files([("docs/letters/ann.txt", "Hello\n")], () => {
    expect run_command(refresh_command("-")).stdout == """
      no usable index, so the whole folder was read
      blocks: 0 reused (0 moved), 1 written, 0 found damaged
      entries: 3 read, 0 removed, 2 with totals redone

      """
    write_file("docs/letters/bo.txt", "Goodbye\n")
    summary = run_command(refresh_command("-"), input: "letters/bo.txt\r\n\r\n").stdout
    expect run_command("lookup letters -i index").stdout
      == "./letters/ bytes=14 files=2 folders=0\n"
    expect summary == """
      blocks: 0 reused (0 moved), 1 written, 0 found damaged
      entries: 1 read, 0 removed, 2 with totals redone

      """
    expect run_command(refresh_command("-"), input: "late.txt\r\n..\r\n")
      == refusal("change 2: expected a path relative to the folder, with no .. in it, but got ..")
  })
}

// The mode of each file in this folder, hidden or not.
fn modes_in(folder: Str) -> List<Int> {
  main_host().edit_disk((edit disk) => {
    files = disk.files.keys().filter(path => path.starts_with("{folder}/"))
    with Fs, Disk, FileInfo, FileControl = edit disk {
      files.filter_map(path => file_details.metadata(system.any_path(path), false)?.mode)
    }
  })
}

// Checks that `command` makes just one file in out/, and that all there is private at every step.
fn check_private_save(limit: Int, command: Str) {
  at_each_file_operation(limit, command, () => {
    expect modes_in("out").all(mode => mode == 0o600)
  })

  expect modes_in("out") == [0o600]
}

test "no other user can read a new index, at any point while it's written" with scenarios {
  with_tool(() => {
    umask = each(0, 0o022)
    main_host().edit_disk((edit disk) => {
      disk.default_umask = umask
      disk.folders["out"] = true
    })

    check_private_save(50, "refresh docs - -i out/index --no-check")
  })
}

test "a refresh says so if a damaged header cost the stride" with scenarios {
  files = [
    ("docs/a.txt", "one"),
    ("index", "FOLDIDX1 and then some bytes that make no sense as a header"),
  ]

  with_files(files, () => {
    expect run_command(refresh_command("-")).stdout == """
      no usable index, so the whole folder was read
      the header was damaged, so the stride is now 64
      blocks: 0 reused (0 moved), 1 written, 0 found damaged
      entries: 2 read, 0 removed, 1 with totals redone

      """
    write_file("index", "")
    expect run_command(refresh_command("-")).stdout == """
      no usable index, so the whole folder was read
      blocks: 0 reused (0 moved), 1 written, 0 found damaged
      entries: 2 read, 0 removed, 1 with totals redone

      """
  })
}

// The first 8 bytes aren't changed, since the file would then be refused as a document.
type Damage = cut_at(u8) | change(after_magic: u8, bits: u8)

test "whatever the damage, a refresh keeps the stride or says that it couldn't" (
  stride: Stride,
  damage: Damage,
) with scenarios {
  sound = OldIndexer.build_from(samples.small_tree(), stride)
  var last = copy sound
  match damage {
    :cut_at(size) => last.truncate(Int(size) + 1)
    :change(after_magic, bits) => last[8 + Int(after_magic) % (sound.size - 8)] ^= bits
  }

  is_lost = not last.starts_with(sound[..index.header_size])
  with_tool(() => {
    write_file("index", last)
    refreshed = run_command(refresh_command("-"), input: ".")
    expect refreshed.exit_code == 0
    expect Int(saved_index().load_le32(8)) == if is_lost { 64 } else { stride }
    expect refreshed.stdout.contains("the stride is now 64") == is_lost
  })
}

test "with -z, a name that the disk can't hold fails, even with a carriage return" with scenarios {
  with_tool(() => {
    index_and_edit()
    before = read_file_bytes("index")
    name = each("nn", "00", "é") + "0".repeat(253)
    failed = run_command(refresh_command("- -z"), input: "a.txt\0b/{name}\r\0")
    expect failed.exit_code == 2 and failed.stdout == "" and failed.stderr.contains(name)
    expect read_file_bytes("index") == before
    expect run_command(refresh_command("- -z"), input: "b/{name[..254]}\r\0").exit_code == 0
    expect run_command(refresh_command("-"), input: "b/{name}\r\n").exit_code == 0
  })
}

// The index is of `before`, and `docs` is what that has become.
fn with_two_folders(scene: fn()) {
  files = [
    ("before/a.txt", "Hello\n"),
    ("before/letters/ann.txt", "Hi"),
    ("before/old/x", "Hello\n"),
    ("before/old/sub/y", "Goodbye\n"),
    ("before/plan", "p"),
    ("docs/a.txt", "Hello Bo\n"),
    ("docs/letters/bo.txt", "Goodbye\n"),
    ("docs/letters/odd\nname", "abc"),
    ("docs/plan.txt", "pp"),
    ("docs/plan/2027/q1", "four"),
  ]

  with_files(files, () => {
    expect run_command("refresh before - -i index --no-check").exit_code == 0
    scene()
  })
}

fn out_of_date(stdout: Str) -> CommandResult { CommandResult { exit_code: 1, stdout } }

test "changes has a line for each difference, and then the counts" with scenarios {
  with_two_folders(() => {
    expect run_command("changes docs -i index") == out_of_date("""
      changed ./a.txt bytes=9 was=6
      removed ./letters/ann.txt bytes=2
      added ./letters/bo.txt bytes=8
      added ./letters/odd\u{fffd}name bytes=3
      removed ./old/ bytes=14 files=2 folders=1
      removed ./plan bytes=1
      added ./plan.txt bytes=2
      added ./plan/ bytes=4 files=1 folders=1
      4 added, 1 changed, 3 removed, 0 blocks damaged

      """)
    expect run_command("changes before -i index")
      == CommandResult { exit_code: 0, stdout: "0 added, 0 changed, 0 removed, 0 blocks damaged\n" }
  })
}

// It has a block each for /, /b, /m and /t, and the third is damaged.
const damaged_index = "FOLDIDX1\x01\0\0\0\x04\0\0\0\0\0\0\0<\0\0\0\0\0\0\0EC\x19V/l:H"
  + "\0\x01/C\x03\0\0\x02/b9d\0\x02/m\x0c*\0\x02/t\x02X"
  + "$\x06\x01!W\x02-\x01/*\x06\x01\x1ez[<\x02/b0\x06\x01\x06V>`\x02/m6\x06\x01c6-7\x02/t"

fn with_damaged_index(scene: fn()) {
  files = [("docs/c", "cc"), ("docs/m", "m"), ("docs/n", "nnn"), ("docs/u", "uuuu")]
  with_files(files, () => {
    write_file("index", damaged_index)
    scene()
  })
}

test "the paths of a damaged block get no line" with scenarios {
  with_damaged_index(() => {
    expect run_command("changes docs -i index") == out_of_date("""
      removed ./b bytes=57
      added ./c bytes=2
      removed ./t bytes=2
      added ./u bytes=4
      2 added, 0 changed, 2 removed, 1 blocks damaged

      """)
  })
}

test "an index is of no use if it's missing, or its header or table is damaged" with scenarios {
  with_damaged_index(() => {
    expect run_command("changes docs -i {each("none", "no/folder")}")
      == out_of_date("no usable index\n")
    write_file("index", damaged_index[..each(0, 3, 35, 36, damaged_index.size - 1)])
    expect run_command("changes docs -i index") == out_of_date("no usable index\n")
    expect run_command("changes missing -i index") == refusal(`"missing": no such file or folder`)
  })
}

test "changes refuses the index files that a refresh does" with scenarios {
  with_tool(() => {
    index = each("letter", "docs/b/index", "docs/a.txt")
    refused = run_command("changes docs -i {index}")
    expect refused.exit_code == 2 and refused == run_command("refresh docs - -i {index}")
  })
}

test "PATHs limit the report, and each has to be in the folder or the index" with scenarios {
  with_two_folders(() => {
    expect run_command("changes docs plan/2027 ./old/sub/ old/sub/y -i index") == out_of_date("""
      removed ./old/sub/ bytes=8 files=1 folders=0
      added ./plan/2027/ bytes=4 files=1 folders=0
      1 added, 0 changed, 1 removed, 0 blocks damaged

      """)
    expect run_command("changes docs letters docs/letters -i index")
      == refusal("./docs/letters is in neither the folder nor the index")
    expect run_command("changes docs ../before -i index") == refusal(
      "PATH: expected a path relative to the folder, with no .. in it, but got ../before"
    )
  })
}

test "a PATH may be in a damaged block, and damage elsewhere is counted too" with scenarios {
  with_damaged_index(() => {
    expect run_command("changes docs {each("m", "p/q")} -i index")
      == out_of_date("0 added, 0 changed, 0 removed, 1 blocks damaged\n")
    expect run_command("changes docs c -i index")
      == out_of_date("added ./c bytes=2\n1 added, 0 changed, 0 removed, 1 blocks damaged\n")
    expect run_command("changes docs d -i index")
      == refusal("./d is in neither the folder nor the index")
  })
}

test "--list prints the paths as a change list, with the same exit code" with scenarios {
  with_two_folders(() => {
    list = "./a.txt\n./letters/\n./old/\n./plan\n./plan.txt\n./plan/\n"
    expect run_command("changes docs --list -i index") == out_of_date(list)
    expect run_command("changes docs letters --list -z -i index")
      == out_of_date("./letters/ann.txt\0./letters/bo.txt\0./letters/odd\nname\0")
    expect run_command("changes docs old --list -i none") == out_of_date("./\n")
    expect run_command("changes docs --list -z -i none") == out_of_date("./\0")

    refused = run_command("changes docs -z -i index")
    expect refused.exit_code == 2 and refused.stdout == "" and refused.stderr.contains("--list")

    expect run_command(refresh_command("-"), input: list).exit_code == 0
    expect run_command("changes docs --list -i index") == CommandResult { exit_code: 0 }
  })
}

test "changes sees the last index or the new one while a refresh runs" with scenarios {
  with_tool(() => {
    index_and_edit()
    check_concurrent(refresh_command("first"), "changes docs -i index", reads: [
      "lookup . -i index",
    ])
  })
}

fn keep_command(changes: Str) -> Text { "{refresh_command(changes)} --keep out/copy" }

fn saved_index() -> List<u8> {
  read_file_bytes("index") else panic("there's always an index")
}

// The copy has a folder of its own, so that syncing the index's doesn't save its name too.
fn with_earlier_copy(scene: fn()) {
  with_tool(() => {
    index_and_edit()
    write_file("out/copy", "FOLDIDX1, earlier")
    scene()
  })
}

test "whatever fails, the index isn't replaced unless its copy was saved" with scenarios {
  with_earlier_copy(() => {
    last = saved_index()
    ran = simulate(() => run_command(keep_command("first")))
    power_loss()
    is_kept = read_file_bytes("out/copy") == last
    expect is_kept or read_file("out/copy") == "FOLDIDX1, earlier"
    if ran.exit_code == 0 { expect saved_index() != last }
    if ran.stdout.contains("kept a copy") or saved_index() != last {
      expect is_kept and run_command("lookup a.txt -i index").stdout.contains("bytes=6")
    }

    expect run_command(keep_command("second")).exit_code == 0
  })
}

test "a disk without room for both files leaves both as they were" with scenarios {
  with_earlier_copy(() => {
    last = saved_index()
    (room, unwritten) = each(
      (0, "out/copy"),
      (last.size - 1, "out/copy"),
      (last.size, "index"),
      (2 * last.size - 1, "index"),
    )
    main_host().edit_disk((edit disk) => { disk.free_bytes = room })
    failed = run_command(keep_command("first"))
    expect failed.exit_code == 2 and failed.stdout == ""
    expect failed.stderr.ends_with("\"{unwritten}\": the disk is full\n")
    expect saved_index() == last and read_file("out/copy") == "FOLDIDX1, earlier"
  })
}

test "a refresh that keeps a copy takes turns with any other" with scenarios {
  with_earlier_copy(() => {
    (first, second) = each(
      (keep_command("first"), keep_command("second")),
      (keep_command("first"), refresh_command("second")),
      (refresh_command("first"), keep_command("second")),
    )

    check_concurrent(first, second, reads: ["lookup . -i index", "lookup . -i out/copy"])
  })
}

test "two refreshes that keep copies in each other's indexes both finish" with scenarios {
  with_earlier_copy(() => {
    crossed = "refresh docs second -i out/copy --no-check --keep index"
    check_concurrent(keep_command("first"), crossed, reads: [
      "lookup . -i index",
      "lookup . -i out/copy",
    ])
  })
}

test "of three refreshes at once, the last leaves its copy" with scenarios {
  with_earlier_copy(() => {
    write_file("docs/new.txt", "seven")
    write_file("third", "new.txt\n")
    lists = ["first", "second", "third"]
    runs = simulate(only: [], () => tasks.map(lists, list => run_command(keep_command(list))))
    expect runs.all(ran => ran.stdout.ends_with("\nkept a copy of the last index\n"))
    expect run_command("changes docs --list -i index") == CommandResult { exit_code: 0 }
    expect run_command("changes docs --list -i out/copy").stdout is "./a.txt\n" | "./b/c.txt\n"
      | "./new.txt\n"
  })
}

test "no other user can read a new copy, at any point while it's written" with scenarios {
  with_earlier_copy(() => {
    remove_file("out/copy")
    main_host().edit_disk((edit disk) => { disk.default_umask = 0 })
    check_private_save(100, keep_command("first"))
  })
}

test "a list may start with a byte-order mark" with scenarios {
  with_tool(() => {
    expect run_command(refresh_command("-"), input: "\u{feff}").exit_code == 0
    write_file("docs/d", "dd")
    write_file("docs/e", "eee")
    expect run_command(refresh_command("-"), input: "\u{feff}d\r\ne\r\n").stdout == """
      blocks: 0 reused (0 moved), 1 written, 0 found damaged
      entries: 2 read, 0 removed, 1 with totals redone

      """
    expect run_command(refresh_command("-"), input: "\u{feff}../d\ne\n")
      == refusal("change 1: expected a path relative to the folder, with no .. in it, but got ../d")
  })
}

// Part of each of these could be taken for the work of the tool that wrote the list, or leaves no
// room in a name for that.
const tricky_paths: List<Text> = [
  "d",
  "d\r",
  "e/f",
  "\u{feff}",
  "\u{feff}d",
  "\u{feff}\u{feff}d",
  "\u{feff}e/f",
  "n".repeat(255),
  "n".repeat(254) + "\r",
  "o".repeat(253) + "/f",
]

type Picks = List<u8> where it.size <= 4

table Ending | text: Str {
  newline    | "\n"
  windows    | "\r\n"
  zero       | "\0"
}

data ListForm { has_mark: Bool, ending: Ending, ends_last_path: Bool }

// Adds each picked file, or removes it if it's there. Returns a complete list.
fn toggle_files(picks: Picks, form: ListForm) -> Text {
  changed = picks.map(pick => copy tricky_paths[Int(pick) % tricky_paths.size])
  for path in changed {
    file = "docs/{path}"
    if read_file(file) is none { write_file(file, "new") } else { remove_file(file) }
  }

  start = if form.has_mark { "\u{feff}" } else { "" }
  end = if form.ends_last_path { form.ending.text } else { "" }
  "{start}{changed.join(form.ending.text)}{end}"
}

// With no last index, a refresh reads the whole folder, whatever the list.
fn fresh_index() -> List<u8>? {
  expect run_command("refresh docs - -i fresh --no-check").exit_code == 0
  read_file_bytes("fresh")
}

test "a complete list brings the index up to date, however it's written" (
  first: Picks,
  then: Picks,
  form: ListForm,
) with scenarios {
  with_tool(() => {
    _ = toggle_files(first, form)
    expect run_command(refresh_command("-")).exit_code == 0
    list = toggle_files(then, form)
    command = refresh_command(if form.ending is :zero { "- -z" } else { "-" })
    expect run_command(command, input: list).exit_code == 0
    expect fresh_index() == saved_index()
  })
}

test "a name that's too long is a failure, unless the list's mark made it so" with scenarios {
  with_tool(() => {
    index_and_edit()
    (options, end) = each(("-", "\n"), ("-", "\r\n"), ("- -z", "\0"))
    name = "\u{feff}" + "n".repeat(253)
    path = name + each("", "/f")
    expect run_command(refresh_command(options), input: "{path}{end}").exit_code == 0
    for list in [
      "a.txt{end}{path}",
      "{path}{end}{path}",
      "./{path}",
      "\u{feff}{path}",
      "\u{feff}b/{name}",
      "\u{feff}{"n".repeat(256)}",
    ] {
      failed = run_command(refresh_command(options), input: "{list}{end}")
      expect failed.exit_code == 2 and failed.stderr.contains("invalid")
    }
  })
}

test "a line end doesn't excuse a long folder above a listed path, unless it has a mark"
    with scenarios {
  with_tool(() => {
    index_and_edit()
    name = "n".repeat(255) + "\r"
    failed = run_command(refresh_command("-"), input: "{name}/f\n")
    expect failed.exit_code == 2 and failed.stderr.contains("invalid")
    expect run_command(refresh_command("-"), input: "a.txt\n\u{feff}{name}/f\n").exit_code == 0
  })
}

test "each refusal of a copy names it, and says why" with scenarios {
  with_earlier_copy(() => {
    (keep, reason) = each(
      ("index", "it's the index itself"),
      ("docs/copy", "it's inside the folder that the index describes"),
      ("letter", "it isn't an index. If it's a damaged one, remove it first"),
      ("missing/copy", `"missing/copy": no such file or folder`),
    )
    expect run_command("{refresh_command("first")} --keep {keep}")
      == refusal("can't keep a copy in {keep}: {reason}")
  })
}

test "a list of lines is refused with -z" with scenarios {
  with_earlier_copy(() => {
    before = saved_index()
    refused = run_command(keep_command("- -z"), input: "a.txt\nb/c.txt\n")
    expect refused.exit_code == 2 and refused.stdout == "" and refused.stderr.contains("-z")
    expect saved_index() == before and read_file("out/copy") == "FOLDIDX1, earlier"
  })
}

test "a list is refused if its form and -z disagree, and otherwise it all gets in" (
  picks: Picks,
  form: ListForm,
  null: Bool,
) with scenarios {
  with_tool(() => {
    expect run_command(refresh_command("-")).exit_code == 0
    before = saved_index()
    list = toggle_files(picks, form)
    ran = run_command(refresh_command(if null { "- -z" } else { "-" }), input: list)
    if list.has(if null { '\n' } else { 0 }) {
      expect ran.exit_code == 2 and ran.stdout == "" and saved_index() == before
    } else {
      expect ran.exit_code == 0 and fresh_index() == saved_index()
    }
  })
}

// A call panics if its process dies. The builder survives if it's been given an index to return.
shared type DyingIndexer { built: List<u8>? = none }

DyingIndexer is OldIndexer {
  fn build(self, _access: grants.Readable, _folder: [u8], _stride: Stride) -> List<u8> {
    @built else panic("killed")
  }

  fn is_denied(self, _access: grants.Readable, _folder: [u8]) -> Bool { panic("killed") }

  fn build_from(self, _entries: [entries.Entry], _stride: Stride) -> List<u8> { panic("killed") }

  fn look_up(self, _index: [u8], _paths: [List<u8>]) -> List<Details?> { panic("killed") }
}

// The simulated disk may hold on to a removed file, under a key that starts with a zero byte.
fn all_files() -> Map<Text, List<u8>> {
  var files = main_host().edit_disk((edit disk) => copy disk.files)
  files.retain((path, _) => not path.starts_with("\0"))
  files
}

test "whichever call of the old code dies, the command fails and every file is as it was"
    with scenarios, OldIndexer = DyingIndexer {} {
  sim.allow_panics(1)
  with_earlier_copy(() => {
    command = each("rebuild docs", "refresh docs both", "lookup a.txt")
    keep = if command.starts_with("re") {
      each("", " --keep out/copy", " --keep out/new")
    } else {
      ""
    }

    write_file("both", "a.txt\nb/c.txt\n")
    if command.starts_with("refresh") and each(false, true) { OldIndexer.built = fresh_index() }
    if command.starts_with("re") and each(false, true) { remove_file("index") }
    before = all_files()
    failed = run_command("{command} -i index{keep}")
    expect failed.exit_code == 2 and failed.stdout == "" and failed.stderr != ""
    expect all_files() == before
  })
}
