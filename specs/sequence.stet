// Says which folder comes next in a depth-first walk. Only proofs use this.

import ../listing { Listing, Place, subfolders_rise }

// One of a listing's subfolders. Where a spot is optional, none is the end of the walk.
pub spec data Spot { parent: Frozen<Listing>, index: Int }

pub spec fn spot_of(place: Place) -> Spot { Spot { parent: place.parent, index: place.index } }

// The first folder after this one and all that's beneath it.
pub spec fn past(place: Place) -> Spot? {
  decreases place.depth

  if place.index + 1 < place.parent.subfolders.size {
    return Spot { parent: place.parent, index: place.index + 1 }
  }

  past(try place.parent.place)
}

// The first folder after this listing's and all that's beneath it.
pub spec fn past_all_of(listing: Listing) -> Spot? { past(try listing.place) }

// The folder whose listing the caller needs after this one.
pub spec fn following(listing: Frozen<Listing>) -> Spot? {
  if listing.subfolders.is_empty() {
    past_all_of(listing.value)
  } else {
    Spot { parent: listing, index: 0 }
  }
}

// The folder of the first listing, or `end` if there's none.
pub spec fn start_of(listings: [Frozen<Listing>], end: Spot?) -> Spot? {
  if listings.size == 0 { end } else { spot_of(try listings[0].place) }
}

// These are the listings of a stretch of the walk, in order, with none left out, up to `end`.
pub spec fn run_up_to(listings: [Frozen<Listing>], end: Spot?) -> Bool {
  opaque

  claim if listings.size == 0 { result }

  every at, listing in listings {
    listing.place is not none
      and identical(
        following(listing),
        if at + 1 < listings.size { start_of([listings[at + 1]], end) } else { end },
      )
  }
}

pub proof fn one_runs(listing: Frozen<Listing>, end: Spot?) {
  claim run_up_to([listing], end)
    == (listing.place is not none and identical(following(listing), end))
}

pub proof fn runs_join(early: [Frozen<Listing>], late: [Frozen<Listing>], end: Spot?) {
  claim identical(start_of(early + late, end), start_of(early, start_of(late, end)))
  claim run_up_to(early + late, end)
    == (run_up_to(early, start_of(late, end)) and run_up_to(late, end))
}

pub proof fn splits_at(listings: [Frozen<Listing>], at: Size, end: Spot?) {
  require at < listings.size

  spec here = start_of([listings[at]], end)
  claim identical(start_of(listings, end), start_of(listings[..at], here))
  claim run_up_to(listings, end)
    == (run_up_to(listings[..at], here)
      and listings[at].place is not none
      and identical(following(listings[at]), start_of(listings[at + 1..], end))
      and run_up_to(listings[at + 1..], end))
}

// The first folder from `spot` on that's no deeper than `depth`.
pub spec fn out_to(spot: Spot?, depth: Size) -> Spot? {
  here = try spot
  above = here.parent.place else return spot
  if above.depth < depth { spot } else { past(ancestor(above, depth)) }
}

// The place itself if it's no deeper than that.
pub spec fn ancestor(place: Place, depth: Size) -> Place {
  decreases place.depth

  if place.depth > depth and place.parent.place is some(above) {
    ancestor(above, depth)
  } else {
    place
  }
}

pub proof fn skips_what_is_deeper(place: Place, depth: Size) {
  decreases place.depth
  claim identical(out_to(past(place), depth), past(ancestor(place, depth)))
  claim identical(
    out_to(spot_of(place), depth),
    if place.depth > depth { past(ancestor(place, depth)) } else { spot_of(place) },
  )

  if place.parent.place is some(above) { skips_what_is_deeper(above, depth) }
}

pub proof fn skips_a_listing(listing: Frozen<Listing>, depth: Size) {
  claim if listing.place is some(place) and place.depth >= depth {
    identical(out_to(following(listing), depth), past(ancestor(place, depth)))
  }

  if listing.place is some(place) { skips_what_is_deeper(place, depth) }
}

pub proof fn skips_deeper_listings(
  listings: [Frozen<Listing>],
  count: Int,
  end: Spot?,
  depth: Size,
) {
  require 0 <= count <= listings.size
  require every i in 0..count { listings[i].place is some(place) and place.depth > depth }
  decreases count
  claim if run_up_to(listings, end) {
    run_up_to(listings[count..], end)
      and identical(
        out_to(start_of(listings[count..], end), depth),
        out_to(start_of(listings, end), depth),
      )
  }

  if count == 0 { return }
  skips_deeper_listings(listings, count - 1, end, depth)
  last = listings[count - 1]
  skips_a_listing(last, depth)
}

pub proof fn pruned_listing_runs_on(
  was: [Frozen<Listing>],
  old_end: Spot?,
  now: [Frozen<Listing>],
  end: Spot?,
  at: Size,
  depth: Size,
) {
  require at < was.size, at < now.size, identical(now[..at], was[..at])
  require identical(now[at].place, was[at].place),
    now[at].subfolders.is_empty(),
    was[at].place?.depth == depth
  require if run_up_to(was[at + 1..], old_end) {
    run_up_to(now[at + 1..], end)
      and identical(start_of(now[at + 1..], end), out_to(start_of(was[at + 1..], old_end), depth))
  }

  claim if run_up_to(was, old_end) {
    run_up_to(now, end) and identical(start_of(now, end), start_of(was, old_end))
  }

  splits_at(was, at, old_end)
  splits_at(now, at, end)
  skips_a_listing(was[at], depth)
}

// The order of the output

// A folder's *route* is the names that lead to it from the root.
pub spec fn route_of(place: Place) -> List<List<u8>> {
  decreases place.depth
  claim result.size == place.depth

  above = place.parent.place else return []
  route_of(above) + [name_of(spot_of(place))]
}

pub spec fn route_to(spot: Spot) -> List<List<u8>> {
  above = spot.parent.place else return []
  route_of(above) + [name_of(spot)]
}

pub spec fn as_route(names: [Str]) -> List<List<u8>> { names.map(name => name.bytes) }

spec fn name_of(spot: Spot) -> List<u8> {
  subfolder = spot.parent.subfolders.get(spot.index) else return []
  subfolder.name_in(spot.parent.names.bytes)
}

// Where the routes part, the first has the lesser name.
spec fn is_left_of(a: [List<u8>], b: [List<u8>]) -> Bool {
  opaque

  any at in 0..min(a.size, b.size) { parts_at(a, b, at) }
}

spec fn parts_at(a: [List<u8>], b: [List<u8>], at: Int) -> Bool {
  0 <= at < a.size and at < b.size and a[at] < b[at] and every i in 0..at { a[i] == b[i] }
}

spec fn is_above(a: [List<u8>], b: [List<u8>]) -> Bool {
  a.size < b.size and every i in 0..a.size { a[i] == b[i] }
}

// In sorted depth-first order, a folder comes before what's beneath it, and before those to its
// right.
pub spec fn precedes(a: [List<u8>], b: [List<u8>]) -> Bool { is_above(a, b) or is_left_of(a, b) }

pub spec fn comes_before(a: Spot?, b: Spot?) -> Bool {
  opaque

  first = a else return false
  second = b else return true
  precedes(route_to(first), route_to(second))
}

pub proof fn parts_to_the_left(a: [List<u8>], b: [List<u8>], at: Int) {
  claim if parts_at(a, b, at) { is_left_of(a, b) }
}

pub proof fn precedes_is_strict(a: [List<u8>], b: [List<u8>], c: [List<u8>]) {
  claim if precedes(a, b) { a != b }
  claim if precedes(a, b) and precedes(b, c) { precedes(a, c) }
}

pub proof fn order_is_transitive(a: Spot?, b: Spot?, c: Spot?) {
  claim if comes_before(a, b) and comes_before(b, c) { comes_before(a, c) }

  if a is some(first) and b is some(second) and c is some(third) {
    precedes_is_strict(route_to(first), route_to(second), route_to(third))
  }
}

pub proof fn later_sibling_is_later(place: Place, index: Int) {
  require place.index < index < place.parent.subfolders.size

  spec sibling = Spot { parent: place.parent, index }
  claim is_left_of(route_to(spot_of(place)), route_to(sibling))
  claim comes_before(spot_of(place), sibling)

  subfolders_rise(place.parent.value, place.index, index)
}

pub proof fn past_is_later(place: Place) {
  decreases place.depth
  claim if past(place) is some(next) { is_left_of(route_to(spot_of(place)), route_to(next)) }
  claim comes_before(spot_of(place), past(place))
  claim comes_before(spot_of(place), past_all_of(place.parent.value))

  if place.index + 1 < place.parent.subfolders.size {
    later_sibling_is_later(place, place.index + 1)
  }

  if place.parent.place is some(above) {
    past_is_later(above)
    if past(above) is some(next) {
      prove route_to(spot_of(place)) == route_to(spot_of(above)) + [name_of(spot_of(place))]
    }
  }
}

// So the folders of an unbroken run are in sorted depth-first order.
pub proof fn following_is_later(listing: Frozen<Listing>) {
  claim if listing.place is some(place) { comes_before(spot_of(place), following(listing)) }

  if listing.place is some(place) { past_is_later(place) }
}

pub proof fn runs_go_forward(earlier: Spot?, listings: [Frozen<Listing>], end: Spot?) {
  require run_up_to(listings, end), comes_before(earlier, start_of(listings, end))
  decreases listings.size
  claim comes_before(earlier, end)

  if listings.size > 0 {
    following_is_later(listings[0])
    order_is_transitive(earlier, start_of(listings, end), following(listings[0]))
    runs_go_forward(earlier, listings[1..], end)
  }
}

// Each listing of a run comes before the rest of it.
pub proof fn run_is_in_order(listings: [Frozen<Listing>], end: Spot?, early: Size, late: Size) {
  require run_up_to(listings, end), early < late <= listings.size
  claim listings[early].place is some(place)
    and comes_before(spot_of(place), start_of(listings[late..], end))

  following_is_later(listings[early])
  runs_go_forward(
    start_of([listings[early]], end),
    listings[early + 1..late],
    start_of(listings[late..], end),
  )
}
