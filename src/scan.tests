import file_details
import system { FakeDisk }
import ./paths { Span }

fn disk() -> FakeDisk {
  var disk = FakeDisk.new()
  for path in ["docs/a/b", "docs/a/c/d", "docs/e", "docs/f/g", "outside/secret"] {
    disk.files[path] = [1, 2]
  }

  disk
}

with Fs, Disk, FileInfo, FileControl = disk()

fn scanned(place: Str, wanted: Span = paths.everything()) -> List<Text> {
  found = entries_at(io.Folder.open_to_read("docs"), place, Spans.of([copy wanted]))
  found.map(entry => entry.path.utf8_lossy()).sorted()
}

test "a place gives a file, a whole folder or nothing" {
  expect scanned("") == ["/", "/a/", "/a/b", "/a/c/", "/a/c/d", "/e", "/f/", "/f/g"]
  expect scanned("/a/c") == ["/a/c/", "/a/c/d"]
  expect scanned("/e") == ["/e"]
  expect scanned("/gone").is_empty()
}

test "only what's wanted is read" {
  file_details.chmod("docs/f", 0)
  expect scanned("", Span { from: "/a/c/d".bytes, to: "/f/".bytes }) == ["/a/c/d", "/e"]
}

test "a folder that can't be read is a failure, and isn't taken to be empty" {
  file_details.chmod("docs/f", 0)
  expect scanned(each("", "/f")) fails io.Error { reason: :denied, .. }
}

test "links and pipes are left out" {
  before = scanned("")
  file_details.make_symlink("../outside", "docs/link")
  file_details.make_pipe("docs/pipe", 0o600)
  expect scanned("") == before
  expect scanned(each("/link", "/pipe")).is_empty()
  expect not is_folder(io.Folder.open_to_read("docs"), "/link")
}
