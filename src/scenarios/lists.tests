// The forms that a change list may take, and the names that they make too long.
import server/scenarios { read_file, read_file_bytes, remove_file, run_command, write_file }
import /src/main {
  fresh_index, index_and_edit, keep_command, refresh_command, refusal, saved_index,
  with_earlier_copy, with_files, with_tool,
}

// Part of each of these could be taken for the work of the tool that wrote the list, or leaves no
// room in a name for that.
const tricky_paths: List<Text> = [
  "d",
  "d\r",
  "e/f",
  "\u{feff}",
  "\u{feff}d",
  "\u{feff}\u{feff}d",
  "\u{feff}e/f",
  "n".repeat(255),
  "n".repeat(254) + "\r",
  "o".repeat(253) + "/f",
]

type Picks = List<u8> where it.size <= 4

table Ending | text: Str {
  newline    | "\n"
  windows    | "\r\n"
  zero       | "\0"
}

data ListForm { has_mark: Bool, ending: Ending, ends_last_path: Bool }

// Adds each picked file, or removes it if it's there. Returns a complete list.
fn toggle_files(picks: Picks, form: ListForm) -> Text {
  changed = picks.map(pick => copy tricky_paths[Int(pick) % tricky_paths.size])
  for path in changed {
    file = "docs/{path}"
    if read_file(file) is none { write_file(file, "new") } else { remove_file(file) }
  }

  start = if form.has_mark { "\u{feff}" } else { "" }
  end = if form.ends_last_path { form.ending.text } else { "" }
  "{start}{changed.join(form.ending.text)}{end}"
}

test "a list may have Windows line ends" with scenarios {
  with_files([("docs/letters/ann.txt", "Hello\n")], () => {
    expect run_command(refresh_command("-")).stdout == """
      no usable index, so the whole folder was read
      blocks: 0 reused (0 moved), 1 written, 0 found damaged
      entries: 3 read, 0 removed, 2 with totals redone

      """
    write_file("docs/letters/bo.txt", "Goodbye\n")
    summary = run_command(refresh_command("-"), input: "letters/bo.txt\r\n\r\n").stdout
    expect run_command("lookup letters -i index").stdout
      == "./letters/ bytes=14 files=2 folders=0\n"
    expect summary == """
      blocks: 0 reused (0 moved), 1 written, 0 found damaged
      entries: 1 read, 0 removed, 2 with totals redone

      """
    expect run_command(refresh_command("-"), input: "late.txt\r\n..\r\n")
      == refusal("change 2: expected a path relative to the folder, with no .. in it, but got ..")
  })
}

test "a list may start with a byte-order mark" with scenarios {
  with_tool(() => {
    expect run_command(refresh_command("-"), input: "\u{feff}").exit_code == 0
    write_file("docs/d", "dd")
    write_file("docs/e", "eee")
    expect run_command(refresh_command("-"), input: "\u{feff}d\r\ne\r\n").stdout == """
      blocks: 0 reused (0 moved), 1 written, 0 found damaged
      entries: 2 read, 0 removed, 1 with totals redone

      """
    expect run_command(refresh_command("-"), input: "\u{feff}../d\ne\n")
      == refusal("change 1: expected a path relative to the folder, with no .. in it, but got ../d")
  })
}

test "a list of lines is refused with -z" with scenarios {
  with_earlier_copy(() => {
    before = saved_index()
    refused = run_command(keep_command("- -z"), input: "a.txt\nb/c.txt\n")
    expect refused.exit_code == 2 and refused.stdout == "" and refused.stderr.contains("-z")
    expect saved_index() == before and read_file("out/copy") == "FOLDIDX1, earlier"
  })
}

test "a complete list brings the index up to date, however it's written" (
  first: Picks,
  then: Picks,
  form: ListForm,
) with scenarios {
  with_tool(() => {
    _ = toggle_files(first, form)
    expect run_command(refresh_command("-")).exit_code == 0
    list = toggle_files(then, form)
    command = refresh_command(if form.ending is :zero { "- -z" } else { "-" })
    expect run_command(command, input: list).exit_code == 0
    expect fresh_index() == saved_index()
  })
}

test "a list is refused if its form and -z disagree, and otherwise it all gets in" (
  picks: Picks,
  form: ListForm,
  null: Bool,
) with scenarios {
  with_tool(() => {
    expect run_command(refresh_command("-")).exit_code == 0
    before = saved_index()
    list = toggle_files(picks, form)
    ran = run_command(refresh_command(if null { "- -z" } else { "-" }), input: list)
    if list.has(if null { '\n' } else { 0 }) {
      expect ran.exit_code == 2 and ran.stdout == "" and saved_index() == before
    } else {
      expect ran.exit_code == 0 and fresh_index() == saved_index()
    }
  })
}

test "with -z, a name that the disk can't hold fails, even with a carriage return" with scenarios {
  with_tool(() => {
    index_and_edit()
    before = read_file_bytes("index")
    name = each("nn", "00", "é") + "0".repeat(253)
    failed = run_command(refresh_command("- -z"), input: "a.txt\0b/{name}\r\0")
    expect failed.exit_code == 2 and failed.stdout == "" and failed.stderr.contains(name)
    expect read_file_bytes("index") == before
    expect run_command(refresh_command("- -z"), input: "b/{name[..254]}\r\0").exit_code == 0
    expect run_command(refresh_command("-"), input: "b/{name}\r\n").exit_code == 0
  })
}

test "a name that's too long is a failure, unless the list's mark made it so" with scenarios {
  with_tool(() => {
    index_and_edit()
    (options, end) = each(("-", "\n"), ("-", "\r\n"), ("- -z", "\0"))
    name = "\u{feff}" + "n".repeat(253)
    path = name + each("", "/f")
    expect run_command(refresh_command(options), input: "{path}{end}").exit_code == 0
    for list in [
      "a.txt{end}{path}",
      "{path}{end}{path}",
      "./{path}",
      "\u{feff}{path}",
      "\u{feff}b/{name}",
      "\u{feff}{"n".repeat(256)}",
    ] {
      failed = run_command(refresh_command(options), input: "{list}{end}")
      expect failed.exit_code == 2 and failed.stderr.contains("invalid")
    }
  })
}

test "a line end doesn't excuse a long folder above a listed path, unless it has a mark"
    with scenarios {
  with_tool(() => {
    index_and_edit()
    name = "n".repeat(255) + "\r"
    failed = run_command(refresh_command("-"), input: "{name}/f\n")
    expect failed.exit_code == 2 and failed.stderr.contains("invalid")
    expect run_command(refresh_command("-"), input: "a.txt\n\u{feff}{name}/f\n").exit_code == 0
  })
}
