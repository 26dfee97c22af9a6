// The terms that the outline's claims use.

part of outline

spec fn Gap.agrees_with(self, ledger: [Place]) -> Bool {
  @place.agrees_with(ledger)
    and (@work is :unstarted(_) or is_serial_of(@serial, @place, ledger))
    and every listing in @after.items { listing.place is some(place) and place.agrees_with(ledger) }
}

// The room that's held by the listings here.
pub spec fn Outline.room(self) -> Int {
  room_in(@ready.items) + @gaps.sum(gap => room_in(gap.after.items))
}

// How many of the folders here a worker is reading.
pub spec fn Outline.given_to(self, worker: Worker) -> Int {
  @gaps.count(gap => gap.work == :reading(worker))
}

// From the first gap on, each folder is followed by the next in the walk, until that ends. So the
// folders are in order, and none that's known is missing or here twice.
pub spec fn Outline.is_unbroken(self) -> Bool {
  every at, gap in @gaps { gap.leads_to(next_gap(@gaps, at)) }
}

// The listings that are ready start at this folder, and lead up to the first gap in the same way.
pub spec fn Outline.starts_at(self, spot: Spot?) -> Bool { @listed_from(@gaps.size, spot) }

// The next folder for the caller to collect.
pub spec fn Outline.front(self) -> Spot? { start_of(@ready.items, next_gap(@gaps, @gaps.size)) }

// If the listings that were ready led up to the first gap, they still do, from the same folder.
pub spec fn Outline.starts_as(self, before: Outline) -> Bool {
  if before.starts_at(before.front()) { @starts_at(before.front()) } else { true }
}

// The folder of the gap that follows the one at this index.
spec fn next_gap(gaps: [Gap], at: Int) -> Spot? {
  if 0 < at <= gaps.size { spot_of(gaps[at - 1].place) } else { none }
}

spec fn Gap.past(self) -> Spot? {
  if @work is :reading(_) { past(@place) } else { past_all_of(@place.parent.value) }
}

spec fn Gap.leads_to(self, end: Spot?) -> Bool {
  identical(start_of(@after.items, end), @past()) and run_up_to(@after.items, end)
}

// The listings after the gap at this index. Those that are ready have the index past the last.
spec fn Outline.listed(self, at: Int) -> List<Frozen<Listing>> {
  if 0 <= at < @gaps.size { @gaps[at].after.items } else { @ready.items }
}

spec fn Outline.listed_from(self, at: Int, spot: Spot?) -> Bool {
  identical(start_of(@listed(at), next_gap(@gaps, at)), spot)
    and run_up_to(@listed(at), next_gap(@gaps, at))
}

// This gap has folders to start, and every earlier one is being read.
pub spec fn Outline.is_first_unstarted(self, rank: Rank) -> Bool {
  rank < @gaps.size
    and @gaps[@gaps.size - 1 - rank].work is :unstarted(_)
    and every at in @gaps.size - rank..@gaps.size { @gaps[at].work is :reading(_) }
}

// The first of that gap's folders comes before every other that's known and hasn't started.
pub proof fn first_unstarted_is_earliest(outline: Outline, rank: Rank, at: Size, index: Size) {
  spec first = spot_of(outline.gaps[outline.gaps.size - 1 - rank].place)
  spec other = Spot { parent: outline.gaps[at].place.parent, index }

  require outline.is_unbroken(), outline.is_first_unstarted(rank)
  require at < outline.gaps.size, outline.gaps[at].work is :unstarted(_)
  require outline.gaps[at].place.index <= index < outline.gaps[at].place.parent.subfolders.size

  claim identical(first, other) or comes_before(first, other)

  place = outline.gaps[at].place
  if at < outline.gaps.size - 1 - rank {
    gaps_are_in_order(outline, outline.gaps.size - 1 - rank, at)
  }

  if index > place.index { sequence.later_sibling_is_later(place, index) }
  sequence.order_is_transitive(first, spot_of(place), other)
}

// The gaps up to this one have the folders and the workers that they had.
pub spec fn Outline.is_same_up_to(self, rank: Rank, before: Outline) -> Bool {
  rank < @gaps.size
    and rank < before.gaps.size
    and identical(@ready, before.ready)
    and every at in @gaps.size - 1 - rank..@gaps.size {
      was = before.gaps[at - @gaps.size + before.gaps.size]
      identical(@gaps[at].place, was.place) and @gaps[at].work == was.work
    }
}

pub spec fn Outline.path_at(self, rank: Rank) -> [u8] {
  if rank < @gaps.size { @gaps[@gaps.size - 1 - rank].place.path() } else { [] }
}

// The worker that's reading the first gap's folder.
pub spec fn Outline.first_worker(self) -> Worker? {
  if @gaps.last()?.work is some(:reading(worker)) { worker } else { none }
}

// The first gap's worker is the same, unless it's one of these.
pub spec fn Outline.keeps_first_worker(self, before: Outline, removed: [Worker]) -> Bool {
  if before.first_worker() is some(worker) {
    @first_worker() == worker or removed.has(worker)
  } else {
    true
  }
}

// The folder with this route has a listing here, or is being read.
pub spec fn Outline.has_started(self, route: [List<u8>]) -> Bool {
  opaque

  (any gap in @gaps { gap.work is :reading(_) and route_of(gap.place) == route })
    or any at in 0..=@gaps.size {
      any listing in @listed(at) { listing.place is some(place) and route_of(place) == route }
    }
}

// Its listing here is an empty one that says that it was pruned.
pub spec fn Outline.has_pruned(self, route: [List<u8>]) -> Bool {
  any at in 0..=@gaps.size {
    any listing in @listed(at) { is_pruned_at(listing.value, route) }
  }
}

spec fn is_pruned_at(listing: Listing, route: [List<u8>]) -> Bool {
  listing.ending is :pruned
    and listing.entries.is_empty()
    and listing.subfolders.is_empty()
    and listing.place is some(place)
    and route_of(place) == route
}

pub spec fn Outline.any_started_after(self, rank: Rank) -> Bool {
  at = @gaps.size - 1 - rank
  at >= 0 and (@gaps[at].after.size > 0 or any i in 0..at { @gaps[i].has_started() })
}
