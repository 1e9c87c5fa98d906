// Decodes these bytes as a block that has a good checksum, and should hold paths from /b to /d.
fn decode(bytes: [u8], entry_count: Size) -> List<Text> {
  span = Span { from: "/b".bytes, to: "/d".bytes }
  row = Row { span, offset: 0, size: bytes.size, entry_count, checksum: crc.crc32(0, bytes) }
  block = Block.checked(bytes, row) else panic("the checksum is right")
  block.entries().map(entry => entry.path.utf8_lossy())
}

test "a block that passes its checksum still has to make sense" {
  first = "\0\x02/b\x01\0"
  expect decode("{first}\x01\x01c\x01\0", 2) == ["/b", "/c"]
  expect decode("{first}\x01\x01c\x01\0", 3) fails Malformed {}
  expect decode("{first}\x01\x01c\x01", 2) fails Malformed {}    // It's cut short.
  expect decode("{first}\x03\x01c\x01\0", 2) fails Malformed {}  // It shares too much.
  expect decode("{first}\x02\0\x01\0", 2) fails Malformed {}     // It repeats a path.
  expect decode("{first}\x01\x01d\x01\0", 2) fails Malformed {}  // That's the next block's.
  expect decode("\0\x02/c\x01\0", 1) fails Malformed {}
  expect decode("", 0) fails Malformed {}
}
