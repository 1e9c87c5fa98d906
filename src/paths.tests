fn place_of(relative: Str) -> Text? { parse_place(relative)?.utf8_lossy() }

test place_of {
  "a/b"       => "/a/b"
  "./a//b/./" => "/a/b"
  "."         => ""
  "...//..a"  => "/.../..a"
  " a\\b\r"   => "/ a\\b\r"
  ""          => none
  "/a"        => none
  "a/../b"    => none
  ".."        => none
  "a\0b"      => none
}

expect shown("/a/") == "./a/"
expect shown(concat(["/a\n", [0xff]])) == "./a\u{fffd}\u{fffd}"

fn parent_of(path: Str) -> Text { parent(path).utf8_lossy() }

test parent_of {
  "/a/b"  => "/a/"
  "/a/b/" => "/a/"
  "/a"    => "/"
  "/"     => ""
}
