// The listings that the caller has collected and not yet reached. It collects all that are ready at
// once, so that it seldom takes the lock. They count as read-ahead until it gives their room back.

import ./listing { Listing, room_in }

internal type Batch {
  internal listings: List<Frozen<Listing>> = [],  // The next one is last.
  internal room_freed: Size = 0,                  // since it was last given back
  internal most_to_keep: Size = 0,
  internal entries_seen: Size = 0,   // since it was collected
  internal may_pause: Bool = false,  // The source was answering at once.
}

// The room that the caller has yet to give back.
internal spec fn Batch.room(self) -> Int { room_in(@listings) + @room_freed }

// Quick workers list about three times this many entries during a pause.
const small = 300

internal fn Batch.new() -> Batch {
  claim result.room() == 0

  Batch {}
}

internal fn Batch.is_empty(self) -> Bool { @listings.is_empty() }

internal fn Batch.next(edit self) -> Frozen<Listing>? {
  claim @room() == (old self).room()

  listing = try @listings.pop()
  @room_freed += listing.room
  @entries_seen += 1 + listing.entries.size
  if @listings.get(@listings.size - 3) is some(soon) { soon.prefetch() }
  listing
}

// Drops what's beneath a folder that the caller is inside. If that leaves anything, there's no more
// beneath the folder anywhere else.
internal fn Batch.prune_inside(edit self, depth: Size) {
  claim @room() == (old self).room()

  while @listings.last() is some(listing) and listing.placed().depth > depth { _ = @next() }
}

internal fn Batch.should_give_back_room(self) -> Bool { @room_freed > @most_to_keep }

// A caller that's on the heels of quick workers would take the lock for every few folders, and slow
// them down. It loses nothing by letting them get ahead.
internal fn Batch.should_pause(self) -> Bool { @may_pause and @entries_seen < small }
