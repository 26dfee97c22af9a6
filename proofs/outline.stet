// Why the outline stays unbroken when folders are removed from it.

part of outline

// What comes before a cut is as it was, and the gaps after it still lead on from each other.
spec fn Outline.is_cut_from(self, before: Outline, rank: Rank, at: Size) -> Bool {
  here = @gaps.size - rank
  there = before.gaps.size - rank
  here >= 0
    and there >= 0
    and at <= @listed(here).size
    and at <= before.listed(there).size
    and identical(@listed(here)[..at], before.listed(there)[..at])
    and (rank == 0
      or (identical(@ready, before.ready)
        and identical(@gaps[here + 1..], before.gaps[there + 1..])
        and identical(@gaps[here].place, before.gaps[there].place)
        and @gaps[here].work == before.gaps[there].work))
    and every i in 0..here { @gaps[i].leads_to(next_gap(@gaps, i)) }
}

// Whatever has gone from after the cut was deeper than `depth`.
spec fn Outline.has_skipped(self, before: Outline, rank: Rank, at: Size, depth: Size) -> Bool {
  not before.tail_runs(rank, at)
    or (@tail_runs(rank, at)
      and identical(
        out_to(@tail_start(rank, at), depth),
        out_to(before.tail_start(rank, at), depth),
      ))
}

spec fn Outline.tail(self, rank: Rank, at: Size) -> List<Frozen<Listing>> {
  listed = @listed(@gaps.size - rank)
  listed[min(at, listed.size)..]
}

spec fn Outline.tail_runs(self, rank: Rank, at: Size) -> Bool {
  run_up_to(@tail(rank, at), next_gap(@gaps, @gaps.size - rank))
}

spec fn Outline.tail_start(self, rank: Rank, at: Size) -> Spot? {
  start_of(@tail(rank, at), next_gap(@gaps, @gaps.size - rank))
}

proof fn skips_a_gap(gap: Gap, depth: Size) {
  claim identical(
    out_to(spot_of(gap.place), depth),
    if gap.place.depth > depth { out_to(gap.past(), depth) } else { spot_of(gap.place) },
  )

  if gap.place.parent.place is some(above) { skips_what_is_deeper(above, depth) }
}

proof fn gaps_are_in_order(outline: Outline, early: Int, late: Int) {
  require outline.is_unbroken(), 0 <= late < early < outline.gaps.size
  decreases early - late
  claim comes_before(spot_of(outline.gaps[early].place), spot_of(outline.gaps[late].place))

  gap = outline.gaps[late + 1]
  sequence.past_is_later(gap.place)
  sequence.runs_go_forward(spot_of(gap.place), gap.after.items, next_gap(outline.gaps, late + 1))
  if late + 1 < early {
    gaps_are_in_order(outline, early, late + 1)
    sequence.order_is_transitive(
      spot_of(outline.gaps[early].place),
      spot_of(gap.place),
      spot_of(outline.gaps[late].place),
    )
  }
}

// A listing is between the gaps on either side of it.
proof fn is_between_gaps(outline: Outline, at: Size, index: Size) {
  spec listed = outline.listed(at)

  require outline.is_unbroken(),
    outline.starts_at(outline.front()),
    at <= outline.gaps.size,
    index < listed.size

  claim listed[index].place is some(place)
    and comes_before(spot_of(place), next_gap(outline.gaps, at))
    and (at == outline.gaps.size or comes_before(spot_of(outline.gaps[at].place), spot_of(place)))

  end = next_gap(outline.gaps, at)
  sequence.run_is_in_order(listed, end, index, listed.size)
  if at < outline.gaps.size {
    sequence.past_is_later(outline.gaps[at].place)
    sequence.runs_go_forward(
      spot_of(outline.gaps[at].place),
      listed[..index],
      start_of([listed[index]], end),
    )
  }
}

proof fn place_precedes(a: Place, b: Place) {
  claim comes_before(spot_of(a), spot_of(b)) == sequence.precedes(route_of(a), route_of(b))
}

// The first `later` gaps are those that aren't earlier than the route.
spec fn splits_gaps(gaps: [Gap], route: [List<u8>], later: Size) -> Bool {
  later <= gaps.size
    and (later == gaps.size or sequence.precedes(route_of(gaps[later].place), route))
    and (later == 0
      or route_of(gaps[later - 1].place) == route
      or sequence.precedes(route, route_of(gaps[later - 1].place)))
}

proof fn gap_is_on_its_side(outline: Outline, route: [List<u8>], later: Size, at: Size) {
  spec its = route_of(outline.gaps[at].place)

  require outline.is_unbroken(), splits_gaps(outline.gaps, route, later), at < outline.gaps.size

  claim if at >= later {
    sequence.precedes(its, route)
  } else {
    sequence.precedes(route, its) or (at == later - 1 and its == route)
  }

  if at > later {
    gaps_are_in_order(outline, at, later)
    sequence.precedes_is_strict(its, route_of(outline.gaps[later].place), route)
  }

  if at < later - 1 {
    gaps_are_in_order(outline, later - 1, at)
    sequence.precedes_is_strict(route, route_of(outline.gaps[later - 1].place), its)
  }
}

// The first `at` listings are earlier than the route, and the rest are later.
spec fn splits_listings(listed: [Frozen<Listing>], route: [List<u8>], at: Size) -> Bool {
  at <= listed.size
    and (at == 0
      or (listed[at - 1].place is some(place) and sequence.precedes(route_of(place), route)))
    and (at == listed.size
      or (listed[at].place is some(place) and sequence.precedes(route, route_of(place))))
}

proof fn listing_is_elsewhere(
  outline: Outline,
  route: [List<u8>],
  later: Size,
  split: Size,
  at: Size,
  index: Size,
) {
  spec listed = outline.listed(at)

  require outline.is_unbroken(), outline.starts_at(outline.front())
  require splits_gaps(outline.gaps, route, later),
    splits_listings(outline.listed(later), route, split)
  require at <= outline.gaps.size, index < listed.size

  claim listed[index].place is some(place) and route_of(place) != route

  is_between_gaps(outline, at, index)
  if listed[index].place is some(place) {
    its = route_of(place)
    sequence.precedes_is_strict(its, route, route)
    if at > later {
      gap_is_on_its_side(outline, route, later, at - 1)
      place_precedes(place, outline.gaps[at - 1].place)
      sequence.precedes_is_strict(its, route_of(outline.gaps[at - 1].place), route)
    } else if at < later {
      gap_is_on_its_side(outline, route, later, at)
      place_precedes(outline.gaps[at].place, place)
      sequence.precedes_is_strict(route, route_of(outline.gaps[at].place), its)
    } else if index < split - 1 and listed[split - 1].place is some(next) {
      sequence.run_is_in_order(listed, next_gap(outline.gaps, at), index, split - 1)
      sequence.precedes_is_strict(its, route_of(next), route)
    } else if index > split and listed[split].place is some(first) {
      sequence.run_is_in_order(listed, next_gap(outline.gaps, at), split, index)
      sequence.precedes_is_strict(route, route_of(first), its)
    }
  }
}

proof fn search_misses_nothing(outline: Outline, route: [List<u8>], later: Size, split: Size) {
  require outline.is_unbroken(), outline.starts_at(outline.front())
  require splits_gaps(outline.gaps, route, later),
    splits_listings(outline.listed(later), route, split)
  require later == 0
    or outline.gaps[later - 1].work is :unstarted(_)
    or route_of(outline.gaps[later - 1].place) != route
  claim not outline.has_started(route)

  prove every at, gap in outline.gaps {
    gap.work is :unstarted(_) or route_of(gap.place) != route
  } by {
    gap_is_on_its_side(outline, route, later, at)
  }

  prove every at in 0..=outline.gaps.size {
    every index, listing in outline.listed(at) {
      listing.place is some(place) and route_of(place) != route
    }
  } by {
    listing_is_elsewhere(outline, route, later, split, at, index)
  }
}
