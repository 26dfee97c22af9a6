// The listings that the caller has collected and not yet reached. It collects all that are ready at
// once, so that it seldom takes the lock. They count as read-ahead until it gives their room back.

import ./listing { Listing, room_in }
import ./specs/sequence {
  Spot, following, out_to, run_up_to, skips_a_listing, skips_what_is_deeper, splits_at, spot_of,
  start_of,
}

internal type Batch {
  internal listings: List<Frozen<Listing>> = [],  // The next one is last.
  internal room_freed: Size = 0,                  // since it was last given back
  internal most_to_keep: Size = 0,
  internal entries_seen: Size = 0,   // since it was collected
  internal may_pause: Bool = false,  // The source was answering at once.
}

// The room that the caller has yet to give back.
internal spec fn Batch.room(self) -> Int { room_in(@listings) + @room_freed }

// Quick workers list about three times this many entries during a pause.
const small = 300

// Its listings are those of the walk from `start` up to `end`.
internal spec fn Batch.spans(self, start: Spot?, end: Spot?) -> Bool {
  identical(@start(end), start) and run_up_to(@listings.reversed(), end)
}

internal spec fn Batch.start(self, end: Spot?) -> Spot? { start_of(@listings.reversed(), end) }

internal fn Batch.new() -> Batch {
  claim result.room() == 0

  Batch {}
}

internal fn Batch.is_empty(self) -> Bool { @listings.is_empty() }

internal fn Batch.next(edit self) -> Frozen<Listing>? {
  claim @room() == (old self).room()
  claim (result is none) == (old @listings).is_empty()
  claim if result is some(listing) { identical(old @listings, @listings + [listing]) }
  claim every end: Spot? {
    if result is some(listing) and (old self).spans((old self).start(end), end) {
      listing.place is some(place)
        and identical(some(spot_of(place)), (old self).start(end))
        and @spans(following(listing), end)
    }
  } by {
    if old @listings.size > 0 { splits_at((old @listings).reversed(), 0, end) }
  }

  listing = try @listings.pop()
  @room_freed += listing.room
  @entries_seen += 1 + listing.entries.size
  if @listings.get(@listings.size - 3) is some(soon) { soon.prefetch() }
  listing
}

// Drops what's beneath a folder that the caller is inside. If that leaves anything, there's no more
// beneath the folder anywhere else.
internal fn Batch.prune_inside(edit self, depth: Size) {
  claim @room() == (old self).room()
  claim every end: Spot? {
    if (old self).spans((old self).start(end), end) {
      @spans(@start(end), end)
        and identical(
          out_to((old self).start(end), depth),
          if @listings.is_empty() { out_to(end, depth) } else { @start(end) },
        )
    }
  }

  while @listings.last() is some(listing) and listing.placed().depth > depth {
    invariant every end: Spot? {
      if (old self).spans((old self).start(end), end) {
        @spans(@start(end), end)
          and identical(out_to((old self).start(end), depth), out_to(@start(end), depth))
      }
    }

    proof skips_a_listing(listing, depth)
    _ = @next()
  }
}

internal fn Batch.should_give_back_room(self) -> Bool { @room_freed > @most_to_keep }

// A caller that's on the heels of quick workers would take the lock for every few folders, and slow
// them down. It loses nothing by letting them get ahead.
internal fn Batch.should_pause(self) -> Bool { @may_pause and @entries_seen < small }
