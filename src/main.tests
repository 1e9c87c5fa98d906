// What the tests in scenarios/ share. They run the real main on a simulated machine, whose disk the
// old builder can't see. So the scripts in test/ try that, and the check, on a real one.
import file_details
import sim
import server/scenarios {
  CommandResult, main_host, read_file_bytes, remove_file, run_command, write_file,
}

// Starts a machine that has the tool, and these files.
pub fn with_files(files: [(Str, Str)], scene: fn()) {
  scenarios.run(main, autostart: false, files: files.map(file => (file.0, file.1.bytes)), scene)
}

pub fn with_tool(scene: fn()) {
  with_files([("docs/a.txt", "one"), ("docs/b/c.txt", "three"), ("letter", "Dear Ann")], scene)
}

// The copy has a folder of its own, so that syncing the index's doesn't save its name too.
pub fn with_earlier_copy(scene: fn()) {
  with_tool(() => {
    index_and_edit()
    write_file("out/copy", "FOLDIDX1, earlier")
    scene()
  })
}

// Makes an index, and then changes two files, each of which has a change list of its own.
pub fn index_and_edit() {
  expect run_command(refresh_command("-")).exit_code == 0
  write_file("docs/a.txt", "eleven")
  remove_file("docs/b/c.txt")
  write_file("first", "a.txt\n")
  write_file("second", "b/c.txt\n")
}

pub fn refresh_command(changes: Str) -> Text { "refresh docs {changes} -i index --no-check" }

pub fn keep_command(changes: Str) -> Text { "{refresh_command(changes)} --keep out/copy" }

pub fn refusal(message: Str) -> CommandResult {
  CommandResult { exit_code: 2, stderr: "refresher: {message}\n" }
}

pub fn saved_index() -> List<u8> {
  read_file_bytes("index") else panic("there's always an index")
}

// With no last index, a refresh reads the whole folder, whatever the list.
pub fn fresh_index() -> List<u8>? {
  expect run_command("refresh docs - -i fresh --no-check").exit_code == 0
  read_file_bytes("fresh")
}

// Runs a command once for each of its file operations, and calls `meanwhile` just before that one.
// There have to be fewer than `limit`.
pub fn at_each_file_operation(
  limit: Int,
  command: Str,
  input: Str = "",
  meanwhile: concurrent fn(),
) {
  operation = each(1..=limit)
  (_, paused) = sim.pause_at_file_operation(
    operation,
    1m,
    () => run_command(command, input: input),
    _ => {
      meanwhile()
      true
    },
  )

  if operation == limit { expect paused is none }  // So no operation was left out.
}

// Checks that `command` makes just one file in out/, and that all there is private at every step.
pub fn check_private_save(limit: Int, command: Str) {
  at_each_file_operation(limit, command, () => {
    expect modes_in("out").all(mode => mode == 0o600)
  })

  expect modes_in("out") == [0o600]
}

// The mode of each file in this folder, hidden or not.
fn modes_in(folder: Str) -> List<Int> {
  main_host().edit_disk((edit disk) => {
    files = disk.files.keys().filter(path => path.starts_with("{folder}/"))
    with Fs, Disk, FileInfo, FileControl = edit disk {
      files.filter_map(path => file_details.metadata(system.any_path(path), false)?.mode)
    }
  })
}
