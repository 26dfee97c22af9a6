// How a walk marks its place, and how another carries on from there.
//
// A resumed walk has a frame for each of the bookmark's folders from the start. The workers list
// those folders like any others, but without what was passed, and the walk *finds its way back* by
// putting each listing in its frame, from the root down. A frame that gets none ends unreadable.

part of treewalk

// Returns one line of text, which marks the place just after the last event. It never waits.
pub fn Walk.bookmark(self) -> Text { @mark().line() }

fn Walk.mark(self) -> Bookmark {
  // It has every folder that the caller is inside, with all that any walk has delivered beneath it.
  claim result.levels.size == @frames.size + if @stage is :at_door { 1 } else { 0 }
  claim every depth, frame in @frames {
    saved_sums(result.levels, depth)
      == frame.opened.earlier.plus(tally(@history[frame.opened.at + 1..]))
  } by {
    levels_add_up(@frames, @history, result.levels, depth)
  }

  var levels = @frames.map(frame => Level { last: Name.of(frame.last()), totals: frame.totals })
  if @stage is :at_door { levels.push(Level {}) }

  var prunes = @pruned.paths.filter(path => not @has_passed(path))
  if @is_in_pruned_folder() { _ = prunes.add(@path()) }
  Bookmark { has_begun: @stage is not :before_root, levels, prunes: prunes.keys() }
}

// Returns the name of the last entry that was delivered, or "", which sorts before any name.
fn Frame.last(self) -> Str {
  if @listing.ending is :pruned { return "" }
  if @next_item == 0 { return @resumed_after }
  @listing.name(@listing.entries[@next_item - 1])
}

// Only the innermost folder can be, since a prune leaves those that are beneath it.
fn Walk.is_in_pruned_folder(self) -> Bool {
  @stage is :inside and @frames.last() is some(frame) and frame.listing.ending is :pruned
}

fn Walk.at(start: Bookmark, walker: WalkerId) -> Walk {
  require start.has_begun or start.levels.is_empty()
  claim result.history == [] and result.saved == start.levels

  unreached = Frozen.of(Listing.unreadable(Unreadable { reason: "it couldn't be reached" }))
  var frames = List<Frame>(), prefix = ""
  for depth, Level { last, totals } in start.levels {
    invariant frames.size == depth and prefix.bytes == saved_prefix(start.levels, depth - 1)
    invariant every at, frame in frames {
      frame.restores(start.levels, at)
        and identical(frame.listing, unreached)
        and frame.opened.prefix.is_prefix_of(prefix.bytes)
    }

    invariant every j in 0..frames.size {
      every i in 0..j { frames[i].prefix_size <= frames[j].prefix_size }
    }

    if frames.last() is some(parent) { prefix.add("{parent.resumed_after}/") }
    frames.push(Frame {
      listing: unreached,
      prefix_size: prefix.size,
      totals,
      resumed_after: last else "",
      opened: proof_only(saved_opening(start.levels, depth)),
    })
  }

  way_back: Size? = if frames.is_empty() { none } else { 0 }
  stage: Stage = if start.has_begun { :inside } else { :before_root }
  var pruned = Prunes.new()
  for path in start.prunes { pruned.add(names_in(path)) }
  proof all_match_at_first(frames, start.levels)
  var walk = Walk {
    stage,
    frames,
    prefix,
    feed: Feed { walker, batch: Batch.new() },
    pruned,
    way_back,
    saved: proof_only(start.levels),
  }

  if way_back is not none and walk.pruned.paths.has(walk.path()) { walk.abandon_frame() }
  walk
}

// Says whether the folder at this depth is a bookmark's, and may yet get its listing.
fn Walk.is_returning_to(self, depth: Size) -> Bool { @way_back is some(next) and next <= depth }

// A pruned folder can finish without any listing, so that doesn't wait for those above it.
fn Walk.find_way_back(edit self) {
  claim @stage == old @stage and @frames.size == old @frames.size and @history == old @history
  claim if succeeds {
    @way_back is none or @frames.is_empty() or @is_in_pruned_folder()
  }

  while @way_back is some(depth) and not @frames.is_empty() and not @is_in_pruned_folder() {
    if not @feed.has_listing() { @feed.wait_for_listings() }
    @reenter(depth)
  }
}

// Gives a bookmark's folder its listing, which is in the batch.
fn Walk.reenter(edit self, depth: Size) {
  proved require @way_back == depth
  claim @stage == old @stage and @frames.size == old @frames.size and @history == old @history

  listing = @feed.take_listing(@frames[..depth])
  if depth > 0 {
    @frames[depth - 1].next_subfolder += 1
    proof all_match_after_change(old @frames, depth - 1, @frames[depth - 1], @history)
  }

  @way_back = none
  if depth == @frames.size { return }  // It was pruned, and has already finished.

  // The way goes on through its first entry, if that's still there and can be entered.
  spec before = @frames
  edit frame = @frames[depth]
  if listing.entries.first() is some(entry) and listing.name(entry) == frame.resumed_after {
    frame.next_item = 1
    if entry.kind is :folder | :linked_folder { @way_back = depth + 1 }
  }

  frame.listing = listing
  proof all_match_after_return(before, depth, frame, @history)
}
