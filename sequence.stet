// Says which folder comes next in a depth-first walk. Only proofs use this.

import ./listing { Listing, Place }

// One of a listing's subfolders. Where a spot is optional, none is the end of the walk.
pub spec data Spot { parent: Frozen<Listing>, index: Int }

pub spec fn spot_of(place: Place) -> Spot { Spot { parent: place.parent, index: place.index } }

// The first folder after this one and all that's beneath it.
pub spec fn past(place: Place) -> Spot? {
  decreases place.depth

  if place.index + 1 < place.parent.subfolders.size {
    return Spot { parent: place.parent, index: place.index + 1 }
  }

  past(try place.parent.place)
}

// The first folder after this listing's and all that's beneath it.
pub spec fn past_all_of(listing: Listing) -> Spot? { past(try listing.place) }

// The folder whose listing the caller needs after this one.
pub spec fn following(listing: Frozen<Listing>) -> Spot? {
  if listing.subfolders.is_empty() {
    past_all_of(listing.value)
  } else {
    Spot { parent: listing, index: 0 }
  }
}

// The folder of the first listing, or `end` if there's none.
pub spec fn start_of(listings: [Frozen<Listing>], end: Spot?) -> Spot? {
  if listings.size == 0 { end } else { spot_of(try listings[0].place) }
}

// These are the listings of a stretch of the walk, in order, with none left out, up to `end`.
pub spec fn run_up_to(listings: [Frozen<Listing>], end: Spot?) -> Bool {
  opaque

  claim if listings.size == 0 { result }

  every at, listing in listings {
    listing.place is not none
      and identical(
        following(listing),
        if at + 1 < listings.size { start_of([listings[at + 1]], end) } else { end },
      )
  }
}

pub proof fn one_runs(listing: Frozen<Listing>, end: Spot?) {
  claim run_up_to([listing], end)
    == (listing.place is not none and identical(following(listing), end))

  unfold run_up_to([listing], end)
  prove identical([listing][0], listing)
}

pub proof fn runs_join(early: [Frozen<Listing>], late: [Frozen<Listing>], end: Spot?) {
  claim identical(start_of(early + late, end), start_of(early, start_of(late, end)))
  claim run_up_to(early + late, end)
    == (run_up_to(early, start_of(late, end)) and run_up_to(late, end))

  unfold run_up_to(early + late, end)
  unfold run_up_to(early, start_of(late, end))
  unfold run_up_to(late, end)
  prove every at in 0..early.size { identical((early + late)[at], early[at]) }
  prove every at in 0..late.size { identical((early + late)[early.size + at], late[at]) }
}

pub proof fn splits_at(listings: [Frozen<Listing>], at: Size, end: Spot?) {
  require at < listings.size

  spec here = start_of([listings[at]], end)
  claim identical(start_of(listings, end), start_of(listings[..at], here))
  claim run_up_to(listings, end)
    == (run_up_to(listings[..at], here)
      and listings[at].place is not none
      and identical(following(listings[at]), start_of(listings[at + 1..], end))
      and run_up_to(listings[at + 1..], end))

  prove identical(listings, listings[..at] + ([listings[at]] + listings[at + 1..]))
  runs_join(listings[..at], [listings[at]] + listings[at + 1..], end)
  runs_join([listings[at]], listings[at + 1..], end)
  one_runs(listings[at], start_of(listings[at + 1..], end))
}

// The first folder from `spot` on that's no deeper than `depth`.
pub spec fn out_to(spot: Spot?, depth: Size) -> Spot? {
  here = try spot
  above = here.parent.place else return spot
  if above.depth < depth { spot } else { past(ancestor(above, depth)) }
}

// The place itself if it's no deeper than that.
pub spec fn ancestor(place: Place, depth: Size) -> Place {
  decreases place.depth

  if place.depth > depth and place.parent.place is some(above) {
    ancestor(above, depth)
  } else {
    place
  }
}

pub proof fn skips_what_is_deeper(place: Place, depth: Size) {
  decreases place.depth
  claim identical(out_to(past(place), depth), past(ancestor(place, depth)))
  claim identical(
    out_to(spot_of(place), depth),
    if place.depth > depth { past(ancestor(place, depth)) } else { spot_of(place) },
  )

  if place.parent.place is some(above) { skips_what_is_deeper(above, depth) }
}

pub proof fn skips_a_listing(listing: Frozen<Listing>, depth: Size) {
  claim if listing.place is some(place) and place.depth >= depth {
    identical(out_to(following(listing), depth), past(ancestor(place, depth)))
  }

  if listing.place is some(place) { skips_what_is_deeper(place, depth) }
}
