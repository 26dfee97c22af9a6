// A place in a walk, and the line of text that it's saved as. It has only names and totals, since
// folder ids can change in a reboot.

part proofs/bookmark

import bytes { Bytes }
import codec
import crc
import ./source { Item, Name }
import ./treewalk { Totals }

// How far the caller has got in a folder that it's inside.
internal data Level {
  last: Name? = none,          // the last of its entries that was delivered
  totals: Totals = Totals {},  // without those of the next level
}

internal data Bookmark {
  has_begun: Bool = false,
  levels: List<Level> = [],  // from the root down, so each one's `last` is the next one's folder
  prunes: List<Text> = [],   // the paths that the walk hasn't passed
}

Bookmark is Bytes

internal fn Bookmark.is_over(self) -> Bool { @has_begun and @levels.is_empty() }

// Returns the path of the last entry that was delivered. If the innermost folder has had none, that
// entry's name is empty, and so sorts before any other.
internal fn Bookmark.path(self) -> Text { @levels.map(level => Text(level.last else "")).join("/") }

// Which of a folder's names a walk still needs: those after `last`, and that one too if the caller
// is inside it.
internal data Cutoff { last: Str = "", is_inside: Bool = false }

// `start` is a bookmark's path. A folder that isn't on the way there is needed whole, or not at
// all.
internal fn Cutoff.of(folder: Str, start: Str) -> Cutoff {
  rest = start.strip_prefix(folder) else return Cutoff {}
  beneath = if folder == "" { rest } else { rest.strip_prefix("/") else return Cutoff {} }
  (last, deeper) = beneath.cut('/')
  Cutoff { last, is_inside: deeper is not none }
}

internal fn Cutoff.keeps(self, item: Item) -> Bool {
  item.name > @last or (item.name == @last and @is_inside)
}

internal fn Cutoff.trim(self, edit items: List<Item>) {
  claim items == (old items).filter(item => @keeps(item))

  // Nothing that was passed comes again, and nothing after it is lost.
  claim every item in items {
    @last == "" or item.name > @last or (@is_inside and item.name == @last)
  }

  claim every item in old items { item.name <= @last or items.has(item) }

  if @last != "" { items.retain(item => @keeps(item)) }
}

// The text isn't a bookmark, or it has been cut short or changed.
pub data BadBookmark {}

BadBookmark is Shown {
  fn text(self) -> Text { "the text isn't a whole bookmark" }
}

internal fn Bookmark.line(self) -> Text { with_checksum(codec.base64_url(bytes.encode(self))) }

internal fn Bookmark.parse(line: Str) -> Bookmark fails BadBookmark {
  claim never panics
  claim succeeds == (decode(line) is some(bookmark) and bookmark.is_possible())
  claim if succeeds { decode(line) == result }

  bookmark = decode(line) else fail BadBookmark {}
  if not bookmark.is_possible() { fail BadBookmark {} }
  bookmark
}

fn decode(line: Str) -> Bookmark? {
  body = try without_checksum(line)
  bytes.try_decode<Bookmark>(try codec.from_base64_exact(body, codec.base64_url_safe))
}

// The body has no dot, so a line that's cut short never has a whole checksum.
fn with_checksum(body: Str) -> Text { "{body}.{checksum(body)}" }

fn without_checksum(line: Str) -> Str? {
  (body, sum) = line.cut('.')
  if checksum(body) == try sum { body } else { none }
}

fn checksum(body: Str) -> Text { codec.hex(crc.crc32(0, body).be_bytes()) }

// No walk gets near this, and it leaves half of a Size for the rest of the walk.
const most_entries = 1 << 55

// Anyone can work out a checksum, so this refuses what no walk could have left, and none could
// carry on from.
fn Bookmark.is_possible(self) -> Bool {
  if not @has_begun { return @levels.is_empty() }

  var entries = 0
  for depth, Level { last, totals } in @levels {
    if last is none and depth < @levels.size - 1 { return false }
    if not 0 <= totals.bytes <= i128(totals.files) << 64 { return false }
    entries += totals.files + totals.folders + totals.links
    if entries > most_entries { return false }
  }

  true
}
