// What a walk's frames have to do with the events that it has delivered.

part of treewalk

// The frame is for the folder at this depth. Its totals are for the events up to `end`, after
// which a frame below it has been counting them. That frame also has `below` from earlier walks.
spec fn Frame.matches(self, depth: Int, history: [Event], end: Int, below: Sums) -> Bool {
  opaque

  claim if result { @opened.at < end <= history.size }

  @opened.at < end <= history.size
    and (@is_resumed()
      or (opens_folder(history[@opened.at], depth)
        and @opened.prefix == prefix_beneath(history[@opened.at])
        and @opened.earlier == no_sums()))
    and (every event in history[@opened.at + 1..] { event.depth > depth })
    and @totals.sums().plus(below) == @opened.earlier.plus(tally(history[@opened.at + 1..end]))
    and (@listing.ending is :pruned or @has_delivered(history[@opened.at + 1..], depth, @next_item))
}

spec fn end_of(frames: [Frame], depth: Int, history: [Event]) -> Int {
  if 0 <= depth + 1 < frames.size { frames[depth + 1].opened.at + 1 } else { history.size }
}

spec fn below(frames: [Frame], depth: Int) -> Sums {
  if 0 <= depth + 1 < frames.size { frames[depth + 1].opened.earlier } else { no_sums() }
}

spec fn matches_at(frames: [Frame], depth: Int, history: [Event]) -> Bool {
  0 <= depth < frames.size
    and frames[depth].matches(depth, history, end_of(frames, depth, history), below(frames, depth))
}

spec fn all_match(frames: [Frame], history: [Event]) -> Bool {
  opaque

  every depth in 0..frames.size { matches_at(frames, depth, history) }
}

// An event for something deeper changes nothing.
proof fn still_matches(
  frame: Frame,
  depth: Int,
  history: [Event],
  end: Int,
  lower: Sums,
  event: Event,
) {
  require frame.matches(depth, history, end, lower)
  require event.depth > depth + 1 or (event.depth > depth and event.kind is :finished(_, _))
  claim frame.matches(depth, history + [event], end, lower)
  claim if end == history.size and event.kind is :finished(_, _) {
    frame.matches(depth, history + [event], end + 1, lower)
  }

  prove (history + [event])[frame.opened.at + 1..] == history[frame.opened.at + 1..] + [event]
}

proof fn all_match_after_finished(frames: [Frame], history: [Event], event: Event) {
  require all_match(frames, history), event.depth == frames.size, event.kind is :finished(_, _)
  claim all_match(frames, history + [event])

  prove every depth in 0..frames.size { matches_at(frames, depth, history + [event]) } by {
    still_matches(
      frames[depth],
      depth,
      history,
      end_of(frames, depth, history),
      below(frames, depth),
      event,
    )
  }
}

proof fn all_match_after_entry(frames: [Frame], now: Frame, history: [Event], event: Event) {
  spec was = frames[frames.size - 1]

  require frames.size > 0, all_match(frames, history), event.depth == frames.size
  require identical(now, Frame { ..was, next_item: now.next_item, totals: now.totals })
  require was.next_item < was.listing.entries.size, now.next_item == was.next_item + 1
  require is_entry(event, was.opened.prefix, was.listing.value, was.listing.entries[was.next_item])
  require now.totals.sums() == was.totals.sums().plus(tally([event]))

  claim all_match(frames.with_item_at(frames.size - 1, now), history + [event])

  top = frames.size - 1
  after = frames.with_item_at(top, now)
  prove matches_at(frames, top, history)
  prove now.matches(top, history + [event], history.size + 1, no_sums()) by {
    prove (history + [event])[was.opened.at + 1..] == history[was.opened.at + 1..] + [event]
  }

  prove every depth in 0..after.size { matches_at(after, depth, history + [event]) } by {
    if depth < top {
      still_matches(
        frames[depth],
        depth,
        history,
        end_of(frames, depth, history),
        below(frames, depth),
        event,
      )
    }
  }
}

proof fn all_match_after_pop(frames: [Frame], after: [Frame], history: [Event]) {
  spec top = frames.size - 1

  require frames.size > 0, all_match(frames, history), after.size == top
  require every depth in 0..top - 1 { identical(after[depth], frames[depth]) }
  require if top > 0 { absorbs(after[top - 1], frames[top - 1], frames[top].totals) }

  claim all_match(after, history)

  unfold all_match(frames, history)
  if top > 0 {
    prove matches_at(frames, top, history) and matches_at(frames, top - 1, history)
    unfold after[top - 1].matches(top - 1, history, history.size, no_sums())
  }
}

spec fn absorbs(now: Frame, was: Frame, more: Totals) -> Bool {
  identical(now, Frame { ..was, totals: now.totals })
    and now.totals.sums() == was.totals.sums().plus(more.sums())
}

// A frame's count of subfolders doesn't come into it, and nor does its listing once it's pruned.
proof fn all_match_after_change(frames: [Frame], depth: Int, now: Frame, history: [Event]) {
  spec was = frames[depth]

  require 0 <= depth < frames.size, all_match(frames, history)
  require identical(now, Frame { ..was, next_subfolder: now.next_subfolder, listing: now.listing })
  require identical(now.listing, was.listing) or now.listing.ending is :pruned

  claim all_match(frames.with_item_at(depth, now), history)
}

proof fn all_match_after_push(frames: [Frame], new: Frame, history: [Event]) {
  require all_match(frames, history),
    0 <= new.opened.at == history.size - 1,
    opens_folder(history[new.opened.at], frames.size)
  require new.opened.prefix == prefix_beneath(history[new.opened.at]),
    new.opened.earlier == no_sums()
  require new.next_item == 0, new.totals == Totals {}
  claim all_match(frames + [new], history)
}

// The frame is as a bookmark left its folder at this depth.
spec fn Frame.restores(self, saved: [Level], depth: Int) -> Bool {
  0 <= depth < saved.size
    and @opened == saved_opening(saved, depth)
    and @prefix_size == @opened.prefix.size
    and @totals == saved[depth].totals
    and @resumed_after.bytes == last_name(saved[depth])
    and @listing.entries.is_empty()
    and @next_item == 0
    and @next_subfolder == 0
}

proof fn all_match_at_first(frames: [Frame], saved: [Level]) {
  require frames.size == saved.size, every depth, frame in frames { frame.restores(saved, depth) }
  claim all_match(frames, [])
}

proof fn levels_add_up(frames: [Frame], history: [Event], levels: [Level], depth: Int) {
  require 0 <= depth < frames.size <= levels.size <= frames.size + 1, all_match(frames, history)
  require every at, level in levels {
    level.totals == if at < frames.size { frames[at].totals } else { Totals {} }
  }

  decreases frames.size - depth
  claim frames[depth].opened.at < history.size
    and saved_sums(levels, depth)
      == frames[depth].opened.earlier.plus(tally(history[frames[depth].opened.at + 1..]))

  prove matches_at(frames, depth, history)

  if depth + 1 < frames.size { levels_add_up(frames, history, levels, depth + 1) }
}

// A bookmark's folder can be given any listing, so long as no entry has been delivered.
proof fn all_match_after_return(frames: [Frame], depth: Int, now: Frame, history: [Event]) {
  spec was = frames[depth]

  require 0 <= depth < frames.size, all_match(frames, history)
  require every event in history { event.kind is :finished(_, _) }
  require identical(now, Frame { ..was, next_item: now.next_item, listing: now.listing })
  require now.next_item == now.skipped()

  claim all_match(frames.with_item_at(depth, now), history)
}

// Each frame's paths start the walk's prefix, and it has entered the subfolders that it has passed.
spec fn Walk.is_in_step(self) -> Bool {
  (every depth, frame in @frames {
    is_at_door = (depth == @frames.size - 1 and @stage is :at_door) or @way_back == depth + 1
    frame.opened.at < @history.size
      and frame.opened.prefix.is_prefix_of(@prefix.bytes)
      and frame.prefix_size == frame.opened.prefix.size
      and (if frame.is_resumed() {
        depth < @saved.size and frame.opened == saved_opening(@saved, depth)
      })
      and (frame.listing.place is not none or frame.listing.ending is not :complete)
      and (frame.listing.ending is :pruned
        or frame.subfolders_passed() == frame.next_subfolder + if is_at_door { 1 } else { 0 })
  })
    and (every j in 0..@frames.size {
      every i in 0..j { @frames[i].prefix_size <= @frames[j].prefix_size }
    })
    and match @stage {
      :before_root => @frames.size == 0 and @prefix == ""
      :at_door => @history.last() is some(event)
        and opens_folder(event, @frames.size)
        and prefix_beneath(event) == @prefix.bytes
      :inside => @frames.size == 0 or @frames[@frames.size - 1].prefix_size == @prefix.size
    }
}

// Until it has found its way back, a walk has only finished folders, and entered no new ones.
spec fn Walk.is_on_its_way(self) -> Bool {
  next = @way_back else return true
  @stage is :inside
    and (every event in @history { event.kind is :finished(_, _) })
    and every depth, frame in @frames {
      frame.is_resumed() and (depth < next or (frame.next_item == 0 and frame.next_subfolder == 0))
    }
}

spec fn Frame.subfolders_passed(self) -> Int {
  @listing.entries[..min(@next_item, @listing.entries.size)].count(Entry.is_walked)
}

// After a look that succeeds, another look and then `next` both succeed, and give the same event.
fn look_twice_and_take(edit walk: Walk) -> Bool {
  claim succeeds and result

  seen = walk.peek() catch Interrupted(_) { return true }
  walk.peek() == seen and walk.next() == seen
}
