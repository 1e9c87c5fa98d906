// Keeping a copy of the last index, with --keep.
import tasks
import server/scenarios {
  CommandResult, check_concurrent, main_host, power_loss, read_file, read_file_bytes, remove_file,
  run_command, write_file,
}
import /src/main {
  check_private_save, keep_command, refresh_command, refusal, saved_index, with_earlier_copy,
}

test "each refusal of a copy names it, and says why" with scenarios {
  with_earlier_copy(() => {
    (keep, reason) = each(
      ("index", "it's the index itself"),
      ("docs/copy", "it's inside the folder that the index describes"),
      ("letter", "it isn't an index. If it's a damaged one, remove it first"),
      ("missing/copy", `"missing/copy": no such file or folder`),
    )
    expect run_command("{refresh_command("first")} --keep {keep}")
      == refusal("can't keep a copy in {keep}: {reason}")
  })
}

test "no other user can read a new copy, at any point while it's written" with scenarios {
  with_earlier_copy(() => {
    remove_file("out/copy")
    main_host().edit_disk((edit disk) => { disk.default_umask = 0 })
    check_private_save(100, keep_command("first"))
  })
}

test "whatever fails, the index isn't replaced unless its copy was saved" with scenarios {
  with_earlier_copy(() => {
    last = saved_index()
    ran = simulate(() => run_command(keep_command("first")))
    power_loss()
    is_kept = read_file_bytes("out/copy") == last
    expect is_kept or read_file("out/copy") == "FOLDIDX1, earlier"
    if ran.exit_code == 0 { expect saved_index() != last }
    if ran.stdout.contains("kept a copy") or saved_index() != last {
      expect is_kept and run_command("lookup a.txt -i index").stdout.contains("bytes=6")
    }

    expect run_command(keep_command("second")).exit_code == 0
  })
}

test "a disk without room for both files leaves both as they were" with scenarios {
  with_earlier_copy(() => {
    last = saved_index()
    (room, unwritten) = each(
      (0, "out/copy"),
      (last.size - 1, "out/copy"),
      (last.size, "index"),
      (2 * last.size - 1, "index"),
    )
    main_host().edit_disk((edit disk) => { disk.free_bytes = room })
    failed = run_command(keep_command("first"))
    expect failed.exit_code == 2 and failed.stdout == ""
    expect failed.stderr.ends_with("\"{unwritten}\": the disk is full\n")
    expect saved_index() == last and read_file("out/copy") == "FOLDIDX1, earlier"
  })
}

test "a refresh that keeps a copy takes turns with any other" with scenarios {
  with_earlier_copy(() => {
    (first, second) = each(
      (keep_command("first"), keep_command("second")),
      (keep_command("first"), refresh_command("second")),
      (refresh_command("first"), keep_command("second")),
    )

    check_concurrent(first, second, reads: ["lookup . -i index", "lookup . -i out/copy"])
  })
}

test "two refreshes that keep copies in each other's indexes both finish" with scenarios {
  with_earlier_copy(() => {
    crossed = "refresh docs second -i out/copy --no-check --keep index"
    check_concurrent(keep_command("first"), crossed, reads: [
      "lookup . -i index",
      "lookup . -i out/copy",
    ])
  })
}

test "of three refreshes at once, the last leaves its copy" with scenarios {
  with_earlier_copy(() => {
    write_file("docs/new.txt", "seven")
    write_file("third", "new.txt\n")
    lists = ["first", "second", "third"]
    runs = simulate(only: [], () => tasks.map(lists, list => run_command(keep_command(list))))
    expect runs.all(ran => ran.stdout.ends_with("\nkept a copy of the last index\n"))
    expect run_command("changes docs --list -i index") == CommandResult { exit_code: 0 }
    expect run_command("changes docs --list -i out/copy").stdout is "./a.txt\n" | "./b/c.txt\n"
      | "./new.txt\n"
  })
}
