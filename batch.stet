// The listings that the caller has collected and not yet reached. It collects all that are ready at
// once, so that it seldom takes the lock. They count as read-ahead until it gives their room back.

part proofs/batch

import ./listing { Listing, room_in }
import ./outline { Outline }
import ./rope { Rope }
import ./specs/sequence {
  Spot, following, out_to, run_up_to, skips_a_listing, skips_what_is_deeper, splits_at, spot_of,
  start_of, as_route, precedes, route_of, pruned_listing_runs_on, skips_deeper_listings,
}

internal type Batch {
  internal readonly listings: Rope<Frozen<Listing>> = Rope.new(),  // The next one is last.
  internal readonly room_freed: Size = 0,                          // since it was last given back
  most_to_keep: Size = 0,                                          // of that room
  entries_seen: Size = 0,                                          // since it was refilled
  are_workers_quick: Bool = false,                                 // as it was refilled
}

// Giving room back takes the lock, so the caller does it in lots. The limit is this many of them.
const lots_of_room = 16

// A batch is small if it had fewer entries than this. Quick workers list about three times as many
// during a pause.
const small_batch = 300

// The room that the caller has yet to give back.
internal spec fn Batch.room(self) -> Int { room_in(@listings.items) + @room_freed }

// Its listings are those of the walk from `start` up to `end`.
internal spec fn Batch.spans(self, start: Spot?, end: Spot?) -> Bool {
  identical(@start(end), start) and run_up_to(@listings.items.reversed(), end)
}

internal spec fn Batch.start(self, end: Spot?) -> Spot? {
  start_of(@listings.items.reversed(), end)
}

internal fn Batch.new() -> Batch {
  claim result.room() == 0

  Batch {}
}

internal fn Batch.is_empty(self) -> Bool { @listings.is_empty() }

// Takes the outline's listings that are ready. The batch has to be empty.
internal inline fn Batch.refill(
  edit self,
  edit outline: Outline,
  read_ahead: Size,
  are_workers_quick: Bool,
) {
  proved require outline.is_unbroken()

  outline.collect(edit @listings)
  @listings.reverse()
  @most_to_keep = read_ahead / lots_of_room
  @entries_seen = 0
  @are_workers_quick = are_workers_quick
}

internal fn Batch.next(edit self) -> Frozen<Listing>? {
  claim @room() == (old self).room()
  claim (result is none) == (old @listings).is_empty()
  claim if result is some(listing) { identical(old @listings.items, @listings.items + [listing]) }
  claim every end: Spot? {
    if result is some(listing) and (old self).spans((old self).start(end), end) {
      listing.place is some(place)
        and identical(some(spot_of(place)), (old self).start(end))
        and @spans(following(listing), end)
    }
  } by {
    if old @listings.size > 0 { splits_at((old @listings).items.reversed(), 0, end) }
  }

  listing = try @listings.pop()
  @room_freed += listing.room
  @entries_seen += 1 + listing.entries.size
  if @listings.size >= 3 { @listings.at(@listings.size - 3).prefetch() }
  listing
}

// Drops what's beneath a folder that the caller is inside. If that leaves anything, there's no more
// beneath the folder anywhere else.
internal fn Batch.prune_inside(edit self, depth: Size) {
  claim @room() == (old self).room()
  claim every end: Spot? {
    if (old self).spans((old self).start(end), end) {
      @spans(@start(end), end)
        and identical(
          out_to((old self).start(end), depth),
          if @listings.is_empty() { out_to(end, depth) } else { @start(end) },
        )
    }
  }

  while not @listings.is_empty() and @listings.at(@listings.size - 1).placed().depth > depth {
    invariant every end: Spot? {
      if (old self).spans((old self).start(end), end) {
        @spans(@start(end), end)
          and identical(out_to((old self).start(end), depth), out_to(@start(end), depth))
      }
    }

    proof skips_a_listing(@listings.items[@listings.size - 1], depth)
    _ = @next()
  }
}

// What a prune leaves for the schedule to remove.
internal type Remainder =
  | nothing
  | what_is_beneath  // The folder is now the last in the batch.
  | everything       // It comes after the whole batch.

// If the folder with these names is here, lists it as pruned and drops what's beneath it.
internal fn Batch.prune_ahead(edit self, names: [Str]) -> Remainder {
  spec route = as_route(names)

  claim @room() == (old self).room()
  claim every end: Spot? {
    if (old self).spans((old self).start(end), end) {
      @spans(
        (old self).start(end),
        if result is :what_is_beneath { out_to(end, names.size) } else { end },
      )
    }
  }

  // The search doesn't miss the folder, and no other is changed.
  claim every end: Spot? {
    if (old self).spans((old self).start(end), end) {
      every listing in @listings.items {
        if is_at(listing, route) {
          is_emptied(listing)
        } else {
          any was in old @listings.items { identical(was, listing) }
        }
      }
    }
  }

  // A folder that comes after all of these is left to the schedule.
  claim result is :everything
    or any listing in old @listings.items { is_at_or_after(listing, route) }

  later = @listings.partition_point(
    listing => listing.place is some(place) and place.compare(names) is not :earlier
  )
  is_here = later > 0 and @listings.at(later - 1).placed().compare(names) is :same
  prove every end: Spot? {
    every at, listing in @listings.items {
      if @spans(@start(end), end) and is_at(listing, route) { is_here and at == later - 1 }
    }
  } by {
    if @spans(@start(end), end) { is_only_at_split(@listings.items, end, route, later, at) }
  }

  if later == 0 { return :everything }
  if is_here and @prune_listed(later - 1) == 0 { :what_is_beneath } else { :nothing }
}

// Replaces a listing with a pruned one, drops what's beneath it, and returns where it now is.
fn Batch.prune_listed(edit self, at: Size) -> Size {
  proved require at < @listings.size
  claim @room() == (old self).room()
  claim result <= at
    and @listings.size == old @listings.size - (at - result)
    and identical(@listings.items[..result], (old @listings).items[..result])
    and identical(@listings.items[result + 1..], (old @listings).items[at + 1..])
    and identical(@listings.items[result].place, (old @listings).items[at].place)
    and is_emptied(@listings.items[result])
  claim every end: Spot? {
    if (old self).spans((old self).start(end), end)
        and (old @listings).items[at].place is some(place) {
      @spans((old self).start(end), if result == 0 { out_to(end, place.depth) } else { end })
    }
  }

  depth = @listings.at(at).placed().depth
  var kept = at, room = @listings.at(at).room
  while kept > 0 and @listings.at(kept - 1).placed().depth > depth {
    invariant 0 <= kept <= at and room == room_in(@listings.items[kept..at + 1])

    // All that will be dropped is beneath the folder.
    invariant every i in kept..at {
      @listings.items[i].place is some(place) and place.depth > depth
    }

    kept -= 1
    room += @listings.at(kept).room
  }

  prove kept == 0 or (@listings.items[kept - 1].place is some(place) and place.depth <= depth)
  var empty = Listing.pruned()
  empty.settle(@listings.at(at).placed(), 0, 0)
  @listings.set(at, Frozen.of(empty))
  @listings.remove_range(kept, at)
  @room_freed += room
  prove every end: Spot? {
    if run_up_to((old @listings).items.reversed(), end) {
      run_up_to(@listings.items.reversed(), if kept == 0 { out_to(end, depth) } else { end })
        and identical(
          start_of(@listings.items.reversed(), end),
          start_of((old @listings).items.reversed(), end),
        )
    }
  } by {
    runs_past_what_is_dropped(old @listings.items, @listings.items, end, kept, at, depth)
  }

  kept
}

internal fn Batch.should_give_back_room(self) -> Bool { @room_freed > @most_to_keep }

// Returns the room of the listings that the caller has entered or dropped, for the budget to have.
internal fn Batch.take_freed_room(edit self) -> Size {
  claim @room() + result == (old self).room()

  replace(edit @room_freed, 0)
}

// A caller that's on the heels of quick workers would take the lock for every few folders, and slow
// them down. It loses nothing by letting them get ahead.
internal fn Batch.should_pause(self) -> Bool { @are_workers_quick and @entries_seen < small_batch }
