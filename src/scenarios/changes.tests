// What `changes` prints.
import server/scenarios { CommandResult, check_concurrent, run_command, write_file }
import /src/main { index_and_edit, refresh_command, refusal, with_files, with_tool }

// The index is of `before`, and `docs` is what that has become.
fn with_two_folders(scene: fn()) {
  files = [
    ("before/a.txt", "Hello\n"),
    ("before/letters/ann.txt", "Hi"),
    ("before/old/x", "Hello\n"),
    ("before/old/sub/y", "Goodbye\n"),
    ("before/plan", "p"),
    ("docs/a.txt", "Hello Bo\n"),
    ("docs/letters/bo.txt", "Goodbye\n"),
    ("docs/letters/odd\nname", "abc"),
    ("docs/plan.txt", "pp"),
    ("docs/plan/2027/q1", "four"),
  ]

  with_files(files, () => {
    expect run_command("refresh before - -i index --no-check").exit_code == 0
    scene()
  })
}

// It has a block each for /, /b, /m and /t, and the third is damaged.
const damaged_index = "FOLDIDX1\x01\0\0\0\x04\0\0\0\0\0\0\0<\0\0\0\0\0\0\0EC\x19V/l:H"
  + "\0\x01/C\x03\0\0\x02/b9d\0\x02/m\x0c*\0\x02/t\x02X"
  + "$\x06\x01!W\x02-\x01/*\x06\x01\x1ez[<\x02/b0\x06\x01\x06V>`\x02/m6\x06\x01c6-7\x02/t"

fn with_damaged_index(scene: fn()) {
  files = [("docs/c", "cc"), ("docs/m", "m"), ("docs/n", "nnn"), ("docs/u", "uuuu")]
  with_files(files, () => {
    write_file("index", damaged_index)
    scene()
  })
}

fn out_of_date(stdout: Str) -> CommandResult { CommandResult { exit_code: 1, stdout } }

test "changes has a line for each difference, and then the counts" with scenarios {
  with_two_folders(() => {
    expect run_command("changes docs -i index") == out_of_date("""
      changed ./a.txt bytes=9 was=6
      removed ./letters/ann.txt bytes=2
      added ./letters/bo.txt bytes=8
      added ./letters/odd\u{fffd}name bytes=3
      removed ./old/ bytes=14 files=2 folders=1
      removed ./plan bytes=1
      added ./plan.txt bytes=2
      added ./plan/ bytes=4 files=1 folders=1
      4 added, 1 changed, 3 removed, 0 blocks damaged

      """)
    expect run_command("changes before -i index")
      == CommandResult { exit_code: 0, stdout: "0 added, 0 changed, 0 removed, 0 blocks damaged\n" }
  })
}

test "the paths of a damaged block get no line" with scenarios {
  with_damaged_index(() => {
    expect run_command("changes docs -i index") == out_of_date("""
      removed ./b bytes=57
      added ./c bytes=2
      removed ./t bytes=2
      added ./u bytes=4
      2 added, 0 changed, 2 removed, 1 blocks damaged

      """)
  })
}

test "an index is of no use if it's missing, or its header or table is damaged" with scenarios {
  with_damaged_index(() => {
    expect run_command("changes docs -i {each("none", "no/folder")}")
      == out_of_date("no usable index\n")
    write_file("index", damaged_index[..each(0, 3, 35, 36, damaged_index.size - 1)])
    expect run_command("changes docs -i index") == out_of_date("no usable index\n")
    expect run_command("changes missing -i index") == refusal(`"missing": no such file or folder`)
  })
}

test "changes refuses the index files that a refresh does" with scenarios {
  with_tool(() => {
    index = each("letter", "docs/b/index", "docs/a.txt")
    refused = run_command("changes docs -i {index}")
    expect refused.exit_code == 2 and refused == run_command("refresh docs - -i {index}")
  })
}

test "PATHs limit the report, and each has to be in the folder or the index" with scenarios {
  with_two_folders(() => {
    expect run_command("changes docs plan/2027 ./old/sub/ old/sub/y -i index") == out_of_date("""
      removed ./old/sub/ bytes=8 files=1 folders=0
      added ./plan/2027/ bytes=4 files=1 folders=0
      1 added, 0 changed, 1 removed, 0 blocks damaged

      """)
    expect run_command("changes docs letters docs/letters -i index")
      == refusal("./docs/letters is in neither the folder nor the index")
    expect run_command("changes docs ../before -i index") == refusal(
      "PATH: expected a path relative to the folder, with no .. in it, but got ../before"
    )
  })
}

test "a PATH may be in a damaged block, and damage elsewhere is counted too" with scenarios {
  with_damaged_index(() => {
    expect run_command("changes docs {each("m", "p/q")} -i index")
      == out_of_date("0 added, 0 changed, 0 removed, 1 blocks damaged\n")
    expect run_command("changes docs c -i index")
      == out_of_date("added ./c bytes=2\n1 added, 0 changed, 0 removed, 1 blocks damaged\n")
    expect run_command("changes docs d -i index")
      == refusal("./d is in neither the folder nor the index")
  })
}

test "--list prints the paths as a change list, with the same exit code" with scenarios {
  with_two_folders(() => {
    list = "./a.txt\n./letters/\n./old/\n./plan\n./plan.txt\n./plan/\n"
    expect run_command("changes docs --list -i index") == out_of_date(list)
    expect run_command("changes docs letters --list -z -i index")
      == out_of_date("./letters/ann.txt\0./letters/bo.txt\0./letters/odd\nname\0")
    expect run_command("changes docs old --list -i none") == out_of_date("./\n")
    expect run_command("changes docs --list -z -i none") == out_of_date("./\0")

    refused = run_command("changes docs -z -i index")
    expect refused.exit_code == 2 and refused.stdout == "" and refused.stderr.contains("--list")

    expect run_command(refresh_command("-"), input: list).exit_code == 0
    expect run_command("changes docs --list -i index") == CommandResult { exit_code: 0 }
  })
}

test "changes sees the last index or the new one while a refresh runs" with scenarios {
  with_tool(() => {
    index_and_edit()
    check_concurrent(refresh_command("first"), "changes docs -i index", reads: [
      "lookup . -i index",
    ])
  })
}
