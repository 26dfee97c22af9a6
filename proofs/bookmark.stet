// What a bookmark's line can be relied on for.

part of bookmark

internal proof fn line_reads_back(bookmark: Bookmark) { claim decode(bookmark.line()) == bookmark }

internal proof fn line_is_one_word(bookmark: Bookmark) {
  claim every byte in bookmark.line().bytes { byte is '!'..='~' }
}

// Nothing that's accepted is the beginning of something else that is.
internal proof fn short_line_is_refused(line: Str, short: Str) {
  require short.size < line.size, short.bytes.is_prefix_of(line.bytes)
  claim decode(line) is none or decode(short) is none
}

// No two that are accepted differ in just one byte.
internal proof fn changed_line_is_refused(line: Str, changed: Str, at: Size, byte: u8) {
  require at < line.size, byte != line.bytes[at], changed.bytes == line.bytes.with_item_at(at, byte)
  claim decode(line) is none or decode(changed) is none

  body = line.cut('.').0
  if at < body.size { crc.crc32_shows_change(0, body.bytes, at, byte) }
}
