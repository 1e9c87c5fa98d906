import system { FakeDisk }

with Fs, Disk, FileInfo, FileControl = FakeDisk.new()

fn written(contents: Str) -> Draft {
  next = begin("out/index") else panic("nobody has the turn")
  next.write(contents)
  next
}

test "a draft changes nothing until it's published, and then survives a power cut" {
  io.make_folders("out")
  io.save("out/index", "last")
  next = written("next")
  expect io.read_text("out/index") == "last"
  next.publish()
  _ = take next
  Disk.restart(each(0..10))
  expect io.read_text("out/index") == "next" and io.list_names("out") == ["index"]
}

test "a draft keeps out updates and other drafts until it's dropped" {
  io.make_folders("out")
  next = written("next")
  expect begin("out/index") is none
  expect io.update("out/index", wait: 1s, f: _ => [1]) fails io.Error { reason: :busy, .. }
  _ = take next
  expect io.list_names("out").is_empty()
  expect begin("out/index") is not none
}

test "dropping a published draft leaves the next one alone" {
  io.make_folders("out")
  first = written("first")
  first.publish()
  second = written("second")
  _ = take first
  second.publish()
  expect io.read_text("out/index") == "second"
}

test "a draft needs its folder" {
  expect begin("out/index") fails io.Error { path: "out/index", reason: :missing, .. }
}
