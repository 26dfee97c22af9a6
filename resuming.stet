// How a walk marks its place.

part of treewalk

// Returns one line of text, which marks the place just after the last event. It never waits.
pub fn Walk.bookmark(self) -> Text {
  var levels = @frames.map(frame => Level { last: Name.of(frame.last()), totals: frame.totals })
  if @stage is :at_door { levels.push(Level {}) }

  var prunes = @pruned.paths.filter(path => not @has_passed(path))
  if @is_in_pruned_folder() { _ = prunes.add(@path()) }
  Bookmark { has_begun: @stage is not :before_root, levels, prunes: prunes.keys() }.line()
}

// Returns the name of the last entry that was delivered, or "", which sorts before any name.
fn Frame.last(self) -> Str {
  if @next_item == 0 or @listing.ending is :pruned { return "" }
  @listing.name(@listing.entries[@next_item - 1])
}

// Only the innermost folder can be, since a prune leaves those that are beneath it.
fn Walk.is_in_pruned_folder(self) -> Bool {
  @stage is :inside and @frames.last() is some(frame) and frame.listing.ending is :pruned
}

// Says whether it's too late for a folder at this path to be announced or to finish. It isn't for
// the folders above the innermost, which are pruned in another way.
fn Walk.has_passed(self, path: Str) -> Bool {
  if @stage is not :inside { return is_earlier(path, @path()) }
  frame = @frames.last() else return true
  if path == @path() { return false }
  rest = path.strip_prefix(@prefix) else return is_earlier(path, @path())
  frame.listing.ending is :pruned or rest.cut('/').0 <= frame.last()
}

inline fn Walk.forget_prunes(edit self) {
  while @pruned.earliest() is some(path) and @has_passed(path) { @pruned.forget_earliest() }
}
