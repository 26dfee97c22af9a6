fn sample() -> Bookmark {
  Bookmark {
    has_begun: true,
    levels: [
      Level { last: "line\nbreak \"\\ 日本", totals: Totals { folders: 1 } },
      Level { last: "x", totals: Totals { files: 3, bytes: i128(Int.max_value()) * 3 } },
    ],
    prunes: ["z/\r\u{2028}"],
  }
}

test "a bookmark is a word of printable ASCII, and reads back as it was" {
  bookmark = each(sample(), Bookmark {}, Bookmark { has_begun: true })
  expect bookmark.line().bytes.all(byte => byte is '!'..='~')
  expect Bookmark.parse(bookmark.line()) == bookmark
}

test "a line that the first version wrote still reads" {
  line = "g60XrKPI3aIC3Jf4u4Qkc3d-tbWi9wAAAAFBYYQkc3d-tbWi9wABBQBBeGFBZQE.aac97154"
  expect Bookmark.parse(line) == Bookmark {
    has_begun: true,
    levels: [
      Level { last: "a", totals: Totals { folders: 1 } },
      Level { last: "x", totals: Totals { files: 1, bytes: 5 } },
    ],
    prunes: ["e"],
  }
}

test "other text is refused" {
  expect Bookmark.parse(each("", "hello", ".", "{sample().line()}\n")) fails BadBookmark {}
}

test "so is a bookmark that's cut short, or has any character changed" {
  line = sample().line()
  others = List.filled_by(128, byte => Char(u8(byte))) + ['é', '日']
  for at in 0..line.size {
    expect Bookmark.parse(line[..at]) fails BadBookmark {}
    for other in others.filter(char => char != Char(line[at])) {
      expect Bookmark.parse("{line[..at]}{other}{line[at + 1..]}") fails BadBookmark {}
    }
  }
}

test "a right checksum doesn't excuse a place that no walk could be at" {
  most = Level { last: "a", totals: Totals { links: most_entries } }
  levels: List<Level> = each(
    [Level {}, Level {}],
    [Level { totals: Totals { files: 1, bytes: -1 } }],
    [Level { totals: Totals { files: 1, bytes: i128.max_value() } }],
    [Level { totals: Totals { folders: Size.largest() } }],
    [most, most],
  )

  expect Bookmark.parse(Bookmark { has_begun: true, levels }.line()) fails BadBookmark {}
  expect Bookmark.parse(Bookmark { levels: [Level {}] }.line()) fails BadBookmark {}
}

test "nor a name that would lead out of its folder" {
  honest = bytes.encode(Bookmark { has_begun: true, levels: [Level { last: "QQ" }] })
  forged = honest.replace("QQ", each("..", "a/"))
  expect Bookmark.parse(with_checksum(codec.base64_url(forged))) fails BadBookmark {}
}

test "whatever is under a right checksum, reading it doesn't panic" (at: u8, noise: List<u8>) {
  honest = bytes.encode(sample())
  forged = concat([honest.first_items(at), noise, honest[min(at + noise.size, honest.size)..]])
  _ = Bookmark.parse(with_checksum(codec.base64_url(forged))) catch BadBookmark(_) { return }
}

test "only the folders on the way to a bookmark's path have a cutoff" {
  expect Cutoff.of("", "ab/c/x") == Cutoff { last: "ab", is_inside: true }
  expect Cutoff.of("ab", "ab/c/") == Cutoff { last: "c", is_inside: true }
  expect Cutoff.of("ab/c", "ab/c/x") == Cutoff { last: "x" }
  expect Cutoff.of("ab/c", "ab/c/") == Cutoff {}
  expect Cutoff.of(each("a", "abc", "ab/d", "b/c"), "ab/c/x") == Cutoff {}
}
