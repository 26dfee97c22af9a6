// What a walk's frames have to do with the events that it has delivered.

part of treewalk

// The frame is for the folder at this depth. Its totals are for the events up to `end`, after
// which a frame below it has been counting them.
spec fn Frame.matches(self, depth: Int, history: [Event], end: Int) -> Bool {
  opaque

  claim if result { @opened.at < end <= history.size }

  @opened.at < end <= history.size
    and opens_folder(history[@opened.at], depth)
    and @prefix_size == prefix_beneath(history[@opened.at]).size
    and (every event in history[@opened.at + 1..] { event.depth > depth })
    and adds_up_to(history[@opened.at + 1..end], @totals)
    and (@listing.ending is :pruned
      or are_entries_of(history[@opened.at..], @listing.value, @next_item))
}

spec fn end_of(frames: [Frame], depth: Int, history: [Event]) -> Int {
  if 0 <= depth + 1 < frames.size { frames[depth + 1].opened.at + 1 } else { history.size }
}

spec fn all_match(frames: [Frame], history: [Event]) -> Bool {
  opaque

  every depth, frame in frames {
    frame.matches(depth, history, end_of(frames, depth, history))
  }
}

// An event for something deeper changes nothing.
proof fn still_matches(frame: Frame, depth: Int, history: [Event], end: Int, event: Event) {
  require frame.matches(depth, history, end)
  require event.depth > depth + 1 or (event.depth > depth and event.kind is :finished(_, _))
  claim frame.matches(depth, history + [event], end)
  claim if end == history.size and event.kind is :finished(_, _) {
    frame.matches(depth, history + [event], end + 1)
  }

  prove (history + [event])[frame.opened.at..] == history[frame.opened.at..] + [event]
}

proof fn all_match_after_finished(frames: [Frame], history: [Event], event: Event) {
  require all_match(frames, history), event.depth == frames.size, event.kind is :finished(_, _)
  claim all_match(frames, history + [event])

  prove every depth, frame in frames {
    frame.matches(depth, history + [event], end_of(frames, depth, history + [event]))
  }
}

proof fn all_match_after_entry(frames: [Frame], now: Frame, history: [Event], event: Event) {
  spec was = frames[frames.size - 1]

  require frames.size > 0, all_match(frames, history), event.depth == frames.size
  require now.opened.at == was.opened.at,
    now.prefix_size == was.prefix_size,
    identical(now.listing, was.listing)
  require was.next_item < was.listing.entries.size, now.next_item == was.next_item + 1
  require was.opened.at < history.size,
    is_entry(event, history[was.opened.at], was.listing.value, was.listing.entries[was.next_item])
  require now.totals.files == was.totals.files + files_in([event]),
    now.totals.folders == was.totals.folders + folders_in([event])
  require now.totals.links == was.totals.links + links_in([event]),
    now.totals.bytes == was.totals.bytes + bytes_in([event])

  claim all_match(frames.with_item_at(frames.size - 1, now), history + [event])

  top = frames.size - 1
  after = frames.with_item_at(top, now)
  prove now.matches(top, history + [event], history.size + 1) by {
    prove (history + [event])[was.opened.at..] == history[was.opened.at..] + [event]
  }

  prove every depth, frame in after {
    frame.matches(depth, history + [event], end_of(after, depth, history + [event]))
  } by {
    if depth < top {
      still_matches(frames[depth], depth, history, end_of(frames, depth, history), event)
    }
  }
}

proof fn all_match_after_pop(frames: [Frame], after: [Frame], history: [Event]) {
  spec top = frames.size - 1

  require frames.size > 0, all_match(frames, history), after.size == top
  require every depth in 0..top - 1 { identical(after[depth], frames[depth]) }
  require if top > 0 { absorbs(after[top - 1], frames[top - 1], frames[top].totals) }

  claim all_match(after, history)

  unfold all_match(frames, history)
  if top > 0 {
    unfold after[top - 1].matches(top - 1, history, history.size)
  }
}

spec fn absorbs(now: Frame, was: Frame, more: Totals) -> Bool {
  identical(now, Frame { ..was, totals: now.totals })
    and now.totals.files == was.totals.files + more.files
    and now.totals.folders == was.totals.folders + more.folders
    and now.totals.links == was.totals.links + more.links
    and now.totals.bytes == was.totals.bytes + more.bytes
}

// A frame's count of subfolders doesn't come into it, and nor does its listing once it's pruned.
proof fn all_match_after_change(frames: [Frame], now: Frame, history: [Event]) {
  spec was = frames[frames.size - 1]

  require frames.size > 0, all_match(frames, history)
  require identical(now, Frame { ..was, next_subfolder: now.next_subfolder, listing: now.listing })
  require identical(now.listing, was.listing) or now.listing.ending is :pruned

  claim all_match(frames.with_item_at(frames.size - 1, now), history)
}

proof fn all_match_after_push(frames: [Frame], new: Frame, history: [Event]) {
  require all_match(frames, history),
    new.opened.at == history.size - 1,
    opens_folder(history[new.opened.at], frames.size)
  require new.prefix_size == prefix_beneath(history[new.opened.at]).size,
    new.next_item == 0,
    new.totals == Totals {}
  claim all_match(frames + [new], history)
}

// Each frame's paths start the walk's prefix, and it has entered the subfolders that it has passed.
spec fn Walk.is_in_step(self) -> Bool {
  (every depth, frame in @frames {
    frame.opened.at < @history.size
      and prefix_beneath(@history[frame.opened.at]).is_prefix_of(@prefix.bytes)
      and frame.prefix_size == prefix_beneath(@history[frame.opened.at]).size
      and (frame.listing.ending is :pruned
        or frame.subfolders_passed()
          == frame.next_subfolder
            + if depth == @frames.size - 1 and @stage is :at_door { 1 } else { 0 })
  })
    and (every j in 0..@frames.size {
      every i in 0..j { @frames[i].prefix_size <= @frames[j].prefix_size }
    })
    and match @stage {
      :before_root => @frames.size == 0 and @prefix == ""
      :at_door => @history.last() is some(event)
        and opens_folder(event, @frames.size)
        and prefix_beneath(event) == @prefix.bytes
      :inside => @frames.size == 0 or @frames[@frames.size - 1].prefix_size == @prefix.size
    }
}

spec fn Frame.subfolders_passed(self) -> Int {
  @listing.entries[..min(@next_item, @listing.entries.size)].count(Entry.is_walked)
}
