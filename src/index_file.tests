// Another program, which takes no turn, changes a file while the next index is being made.
import system { FakeDisk }
import tasks

with Fs, Disk, FileInfo, FileControl = FakeDisk.new()

fn slowly_extend(last: [u8]) -> (List<u8>, Text) {
  _ = Timer.sleep(2s)
  if last.ends_with("bad") { fail Refusal.not_an_index }
  (concat([last, ", extended"]), "extended")
}

// Returns the summary, or the failure.
fn replace_while_writing(name: Str, contents: Str) -> Text {
  io.save("index", "FOLDIDX1 last")
  outcomes = tasks.map([true, false], replaces => {
    if replaces {
      to = Destination { index: "index", folder: "docs", keep: "copy" }
      return replace(to, slowly_extend).summary
    }

    _ = Timer.sleep(1s)
    Fs.write_file(name, contents)
    ""
  }) catch e {
    return "{e}"
  }

  outcomes[0]
}

test "an index that's put back meanwhile is the one that's kept" {
  expect replace_while_writing("index", "FOLDIDX1 restored") == "extended"
  expect io.read_text("copy") == "FOLDIDX1 restored"
  expect io.read_text("index") == "FOLDIDX1 restored, extended"
}

test "if that one can't be refreshed, no copy is made" {
  expect replace_while_writing("index", "FOLDIDX1 bad") != "extended"
  expect io.list_names(".") == ["index"] and io.read_text("index") == "FOLDIDX1 bad"
}

test "a document that takes the copy's name meanwhile isn't replaced" {
  expect replace_while_writing("copy", "Dear Ann").starts_with("can't keep a copy in copy: ")
  expect io.read_text("copy") == "Dear Ann" and io.read_text("index") == "FOLDIDX1 last"
}
