// These tests run the real main on a simulated machine. The old builder can't see that machine's
// disk, so test/commands.py tries it on a real one.
import server/scenarios { CommandResult, read_file, run_command }

fn with_tool(scene: fn()) {
  files = [("docs/a.txt", "one"), ("docs/b/c.txt", "three"), ("letter", "Dear Ann")]
  scenarios.run(main, autostart: false, files: files.map(x => (x.0, x.1.bytes)), scene)
}

fn refusal(message: Str) -> CommandResult {
  CommandResult { exit_code: 2, stderr: "refresher: {message}\n" }
}

test "the index never replaces a document, or goes in the folder" with scenarios {
  with_tool(() => {
    expect run_command("rebuild docs -i letter")
      == refusal("the --index file isn't an index. If it's a damaged one, remove it first")
    expect read_file("letter") == "Dear Ann"
    expect run_command("rebuild docs -i docs/b/index")
      == refusal("the index can't be inside the folder that it describes")
  })
}
