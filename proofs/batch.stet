// Why a prune finds its folder in a batch, and leaves the batch unbroken.

part of batch

spec fn is_at(listing: Frozen<Listing>, route: [List<u8>]) -> Bool {
  listing.place is some(place) and route_of(place) == route
}

spec fn is_at_or_after(listing: Frozen<Listing>, route: [List<u8>]) -> Bool {
  listing.place is some(place) and (route_of(place) == route or precedes(route, route_of(place)))
}

spec fn is_emptied(listing: Frozen<Listing>) -> Bool {
  listing.ending is :pruned and listing.entries.is_empty() and listing.subfolders.is_empty()
}

// The first `later` listings are those that aren't earlier than the route.
proof fn is_only_at_split(
  listings: [Frozen<Listing>],
  end: Spot?,
  route: [List<u8>],
  later: Size,
  at: Size,
) {
  spec run = listings.reversed()

  require run_up_to(run, end), later <= listings.size, at < listings.size
  require later == 0 or is_at_or_after(listings[later - 1], route)
  require later == listings.size
    or listings[later].place is none
    or (listings[later].place is some(place) and precedes(route_of(place), route))

  claim if is_at(listings[at], route) { at == later - 1 }

  last = listings.size - 1
  if at > later and listings[later].place is some(next) {
    sequence.run_is_in_order(run, end, last - at, last - later)
    sequence.precedes_is_strict(route, route_of(next), route)
  } else if at < later - 1 and listings[later - 1].place is some(first) {
    sequence.run_is_in_order(run, end, last - (later - 1), last - at)
    sequence.precedes_is_strict(route, route_of(first), route)
  }
}

// The listing at `at` has been emptied, and those from `kept` up to it dropped.
proof fn runs_past_what_is_dropped(
  was: [Frozen<Listing>],
  now: [Frozen<Listing>],
  end: Spot?,
  kept: Size,
  at: Size,
  depth: Size,
) {
  spec new_end = if kept == 0 { out_to(end, depth) } else { end }

  require kept <= at < was.size, now.size == was.size - (at - kept)
  require identical(now[..kept], was[..kept]), identical(now[kept + 1..], was[at + 1..])
  require identical(now[kept].place, was[at].place),
    now[kept].subfolders.is_empty(),
    was[at].place?.depth == depth
  require every i in kept..at { was[i].place is some(place) and place.depth > depth }
  require kept == 0 or (was[kept - 1].place is some(place) and place.depth <= depth)

  claim if run_up_to(was.reversed(), end) {
    run_up_to(now.reversed(), new_end)
      and identical(start_of(now.reversed(), new_end), start_of(was.reversed(), end))
  }

  index = was.size - 1 - at
  tail = was.reversed()[index + 1..]
  skips_deeper_listings(tail, at - kept, end, depth)
  pruned_listing_runs_on(was.reversed(), end, now.reversed(), new_end, index, depth)
}
