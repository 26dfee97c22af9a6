test "paths are in the order of their names" {
  paths: List<Text> = [
    "",
    "a",
    "a/\u{0}",
    "a/x",
    "a/x/y",
    "a/x.y",
    "a\u{0}",
    "a.txt",
    "a0",
    "é",
    "ê",
  ]
  for i, a in paths {
    for j, b in paths {
      expect is_earlier(a, b) == (i < j) and is_earlier(a, b) == (names_in(a) < names_in(b))
    }
  }
}
