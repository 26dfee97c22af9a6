// How a Walk prunes. A prune is kept in up to three places, each for its own purpose.
//
// - A *pruned listing* is an empty one that takes the place of the folder's own, wherever that is:
//   in a frame, in the batch or in the outline. This alone decides which events the caller gets.
// - `Schedule.pruned` has the path if the caller hadn't yet collected that far. It keeps a worker
//   from starting the folder, or starting it again, and the outline gets a pruned listing instead.
// - `Walk.pruned` is only for bookmarks. It has every path that the caller has yet to pass, even if
//   there's no such folder, since there may be one when the walk is resumed. A folder that the
//   caller is inside isn't added, as a bookmark finds that from the frame's pruned listing.

part of treewalk

// Delivers nothing more from beneath a folder, and cancels the work that has started there. It can
// be the folder that was just delivered, one that the caller is inside, or one that's yet to come.
// The folder's own two events are still delivered, and its totals count only what was. A path that
// isn't an unfinished folder has no effect.
pub fn Walk.prune(edit self, path: Str) uses Walker, tasks {
  claim @history == old @history

  names = names_in(path)
  shared = names.common_prefix(names_in(@prefix)).size
  @enter_early(shared)
  match @locate(names, shared) {
    :behind => {}
    :around => {
      @feed.cancel_inside(names.size)
      @cut_short(names.size)
    }
    :on_the_way_back => {
      @feed.cancel_ahead(names)
      @cut_short(names.size)
    }
    :ahead => {
      @remember_prune(names)
      @feed.cancel_ahead(names)
    }
    :missing => @remember_prune(names)
  }
}

// Where a path leads, as seen from the caller's place.
type Position =
  | behind
  | around           // The caller is inside that folder.
  | on_the_way_back  // The same, but a resumed walk has yet to take the folder's listing.
  | ahead            // This includes a folder whose door the caller is at.
  | missing          // It would be ahead, but a listing shows that there's no such folder.

// The first `shared` of the names are also those of the caller's own path.
inline fn Walk.locate(self, names: [Str], shared: Size) -> Position {
  if shared == names.size and shared < @frames.size {
    return if @is_returning_to(shared) { :on_the_way_back } else { :around }
  }

  if @has_passed(names.join("/")) { return :behind }
  if @is_missing(names, shared) { :missing } else { :ahead }
}

// This goes by the listing of the folder where the two paths part, if the caller has that.
inline fn Walk.is_missing(self, names: [Str], shared: Size) -> Bool {
  if @frames.is_empty() { return false }
  depth = min(shared, @frames.size - 1)
  not @is_returning_to(depth) and @frames[depth].listing.find_subfolder(names[depth]) is none
}

// Goes through the door that the caller is at, if the path does too and the listing is here. This
// changes no event. With that listing, a prune can usually be done without the lock.
inline fn Walk.enter_early(edit self, shared: Size) {
  if @stage is :at_door and shared == @frames.size and @feed.has_listing() { @enter() }
}

// Leaves the folders beneath the one at this depth, and gives that no more entries.
fn Walk.cut_short(edit self, depth: Size) {
  // The next event is that folder's `finished`.
  claim @stage is :inside and @frames.size <= depth + 1 and @history == old @history
  claim if depth < old @frames.size { @frames.size == depth + 1 }
  claim @frames.last() is some(frame)
    and frame.listing.ending is :pruned
    and frame.listing.entries.is_empty()

  while @frames.size > depth + 1 {
    @abandon_frame()
    _ = @pop_frame()
  }

  @abandon_frame()
}

// The innermost folder has no more entries, and no way back leads beneath it.
inline fn Walk.abandon_frame(edit self) {
  claim @stage is :inside and @frames.size == old @frames.size and @history == old @history
  claim @frames.last() is some(frame)
    and frame.listing.ending is :pruned
    and frame.listing.entries.is_empty()

  edit frame = @frames[@frames.size - 1]
  frame.listing = Frozen.of(Listing.pruned())
  @prefix.truncate(frame.prefix_size)
  @stage = :inside
  if @way_back is some(next) and next >= @frames.size { @way_back = none }
}

inline fn Walk.remember_prune(edit self, names: [Str]) {
  @forget_prunes()
  @pruned.add(names)
}

inline fn Walk.forget_prunes(edit self) {
  while @pruned.earliest() is some(path) and @has_passed(path) { @pruned.forget_earliest() }
}

// Says whether it's too late for a folder at this path to be announced or to finish. It isn't for
// the folders above the innermost, which are pruned in another way.
fn Walk.has_passed(self, path: Str) -> Bool {
  if @stage is not :inside { return is_earlier(path, @path()) }
  frame = @frames.last() else return true
  if path == @path() { return false }
  rest = path.strip_prefix(@prefix) else return is_earlier(path, @path())
  frame.listing.ending is :pruned or rest.cut('/').0 <= frame.last()
}
