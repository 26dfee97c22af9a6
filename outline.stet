// The folders that are known and that the caller hasn't been given, in output order.
//
// Most of them have been listed, and only wait to be collected. Between those are a few *gaps*: one
// for each folder that's being read, and one for each listing that has subfolders left to start. A
// listing's subfolders go just where its own gap was, so no paths are compared to keep the order.

import ./listing { Listing, Place, is_serial_of, room_in, still_agrees }
import ./source { FolderId }

pub type Worker = Size

// How many gaps come before a gap.
pub type Rank = Size

type Work =
  | reading(Worker)
  | unstarted(Size)  // This many of the parent's subfolders are left, from the gap's place on.

type Gap {
  place: Place,
  work: Work,
  serial: Size = 0,                   // for the listing that's being read
  after: List<Frozen<Listing>> = [],  // the listings between this gap and the next
}
  claim if @work is :unstarted(left) { left == @place.parent.subfolders.size - @place.index }

pub type Outline {
  ready: List<Frozen<Listing>> = [],  // the listings before the first gap
  gaps: List<Gap>,                    // The earliest is last, since that's the end that changes.
  serials: Size = 0,                  // how many have been given out
  pub readonly ledger: ProofOnly<List<Place>> = proof_only([]),
}
  // No serial is given to two places, which a worker's trail relies on.
  claim @ledger.size == @serials and every gap in @gaps { gap.agrees_with(@ledger) }
  claim every method except [gap, listed_before] { (old @ledger).is_prefix_of(@ledger) }

spec fn Gap.agrees_with(self, ledger: [Place]) -> Bool {
  @place.agrees_with(ledger)
    and (@work is :unstarted(_) or is_serial_of(@serial, @place, ledger))
    and every listing in @after { listing.place is some(place) and place.agrees_with(ledger) }
}

// A folder to find the way to, and the serial that its listing will have.
internal type Job {
  pub readonly place: Place,
  pub readonly serial: Size,
  pub readonly ledger: ProofOnly<List<Place>>,
}
  claim @place.agrees_with(@ledger) and is_serial_of(@serial, @place, @ledger)

// What was removed: listings that held this much room, and the folders of these workers.
pub data Removed { room: Size = 0, workers: List<Worker> = [] }

// The room that's held by the listings here.
pub spec fn Outline.room(self) -> Int { room_in(@ready) + @gaps.sum(gap => room_in(gap.after)) }

// How many of the folders here a worker is reading.
pub spec fn Outline.given_to(self, worker: Worker) -> Int {
  @gaps.count(gap => gap.work == :reading(worker))
}

pub fn Outline.new(root: FolderId) -> Outline {
  claim result.room() == 0
  claim every each: Worker { result.given_to(each) == 0 }

  Outline { gaps: [Gap { place: Place.root(root), work: :unstarted(1) }] }
}

// Starts to fetch the earliest gaps, which another core has probably just changed.
pub fn Outline.prefetch(self) {
  for back in 0..6 { @gaps.prefetch(@gaps.size - back) }
  @ready.prefetch(@ready.size)
}

pub fn Outline.place(self, rank: Rank) -> read Place { @gap(rank).place }

pub fn Outline.worker(self, rank: Rank) -> Worker? {
  if @gap(rank).work is :reading(worker) { worker } else { none }
}

pub fn Outline.rank_of(self, worker: Worker) -> Rank {
  claim @worker(result) == worker

  at = @gaps.find_last_where(gap => gap.work == :reading(worker))
  @gaps.size - 1 - (at else panic("the worker has a folder"))
}

// Returns the gap of the earliest folder that's known and hasn't started.
pub fn Outline.first_unstarted(self) -> Rank? {
  @gaps.size - 1 - try @gaps.find_last_where(gap => gap.work is :unstarted(_))
}

// Returns the folder that's being read in a gap.
pub fn Outline.job(self, rank: Rank) -> Job {
  claim identical(result.ledger, @ledger)

  gap = @gap(rank)
  if gap.work is not :reading(_) { panic("the gap is being read") }
  Job { place: gap.place, serial: gap.serial, ledger: @ledger }
}

// Returns the first of a gap's folders, without starting it.
pub fn Outline.peek(edit self, rank: Rank) -> Job {
  claim identical(result.ledger, @ledger) and identical(result.place, @place(rank))
  claim @room() == (old self).room()
  claim every each: Worker { @given_to(each) == (old self).given_to(each) }

  serial = @new_serial(rank)
  Job { place: @place(rank), serial, ledger: @ledger }
}

inline fn Outline.new_serial(edit self, rank: Rank) -> Size {
  claim identical(@gaps, old @gaps) and identical(@ready, old @ready)
  claim rank < @gaps.size and is_serial_of(result, @gaps[@gaps.size - 1 - rank].place, @ledger)

  if rank >= @gaps.size { panic("there's such a gap") }
  spec longer = @ledger + [@gaps[@gaps.size - 1 - rank].place]
  prove every gap in @gaps { gap.agrees_with(longer) } by {
    still_agrees(gap.place, @ledger, longer)
    prove every listing in gap.after {
      listing.place is some(place) and place.agrees_with(longer)
    } by {
      if listing.place is some(place) { still_agrees(place, @ledger, longer) }
    }
  }

  @ledger = proof_only(longer)
  @serials += 1
  @serials - 1
}

// Gives a worker the first of a gap's folders. Its reading then has the gap's rank.
pub fn Outline.start(edit self, rank: Rank, worker: Worker) {
  claim @room() == (old self).room()
  claim every each: Worker {
    @given_to(each) == (old self).given_to(each) + if each == worker { 1 } else { 0 }
  }

  claim @worker(rank) == worker

  serial = @new_serial(rank)
  edit gap = @gap(rank)
  :unstarted(left) = gap.work else panic("the gap has folders to start")
  if left == 1 {
    gap.work = :reading(worker)
    gap.serial = serial
  } else {
    first = Gap { place: gap.place, work: :reading(worker), serial }
    gap.place.move_to_next_sibling()
    gap.work = :unstarted(left - 1)
    @gaps.insert(@gaps.size - rank, first)
  }
}

// Fills the gap of a folder that was being read, which makes its subfolders known.
pub fn Outline.finish(edit self, rank: Rank, take listing: Frozen<Listing>, room: Size) {
  claim @room() == (old self).room() + room
  claim every each: Worker {
    @given_to(each)
      == (old self).given_to(each) - if (old self).worker(rank) == each { 1 } else { 0 }
  }

  if @gap(rank).work is not :reading(_) { panic("the gap is being read") }
  Gap { place, serial, after, .. } = @remove(rank)
  listing.edit_value(value => value.settle(place, serial, room))
  if listing.subfolders.is_empty() {
    edit before = @listed_before(rank)
    before.push(listing)
    if not after.is_empty() { before.append(after) }
  } else {
    work = Work.unstarted(listing.subfolders.size)
    @gaps.insert(@gaps.size - rank, Gap { place: Place.first_in(listing), work, after })

    @listed_before(rank).push(listing)
  }
}

// Lists the first of a gap's folders as pruned, without reading it.
pub fn Outline.skip(edit self, rank: Rank) {
  claim @room() == (old self).room()
  claim every each: Worker { @given_to(each) == (old self).given_to(each) }

  @start(rank, 0)
  @finish(rank, Frozen.of(Listing.pruned()), 0)
}

pub fn Outline.has_ready(self) -> Bool { not @ready.is_empty() }

// Moves the listings that come before any gap into an empty list.
pub fn Outline.collect(edit self, edit listings: List<Frozen<Listing>>) {
  require listings.is_empty()
  claim @room() + room_in(listings) == (old self).room()
  claim every each: Worker { @given_to(each) == (old self).given_to(each) }

  swap(edit listings, edit @ready)
}

// Takes back listings that were collected.
pub fn Outline.put_back(edit self, take listings: List<Frozen<Listing>>) {
  claim @room() == (old self).room() + room_in(listings)
  claim every each: Worker { @given_to(each) == (old self).given_to(each) }

  listings.append(@ready.take())
  @ready = listings
}

// Removes what's beneath a folder that the caller is inside. It has passed all that it collected.
pub fn Outline.prune_inside(edit self, depth: Size) -> Removed {
  claim @room() + result.room == (old self).room()
  claim every each: Worker {
    @given_to(each) + result.workers.count_of(each) == (old self).given_to(each)
  }

  @cut(0, 0, depth)
}

// If the folder with these names has started, lists it as pruned and removes what's beneath it.
pub fn Outline.prune_ahead(edit self, names: List<Str>) -> Removed {
  claim @room() + result.room == (old self).room()
  claim every each: Worker {
    @given_to(each) + result.workers.count_of(each) == (old self).given_to(each)
  }

  rank = @gaps.size - @gaps.partition_point(gap => gap.place.names() >= names)
  edit listed = @listed_before(rank)
  at = listed.partition_point(listing => listing.placed().names() < names)
  if at < listed.size and listed[at].placed().names() == names {
    var empty = Listing.pruned()
    empty.settle(listed[at].placed(), 0, 0)
    full = replace(edit listed[at], Frozen.of(empty))
    var removed = @cut(rank, at + 1, names.size)
    removed.room += full.room
    return removed
  }

  if rank < @gaps.size and @worker(rank) is some(worker) and @place(rank).names() == names {
    @finish(rank, Frozen.of(Listing.pruned()), 0)
    return Removed { workers: [worker] }
  }

  Removed {}
}

// Removes all that's deeper than `depth`, from one of the listings before a gap up to the first
// folder that isn't.
fn Outline.cut(edit self, rank: Rank, at: Size, depth: Size) -> Removed {
  claim @room() + result.room == (old self).room()
  claim every each: Worker {
    @given_to(each) + result.workers.count_of(each) == (old self).given_to(each)
  }

  var removed = Removed {}
  loop {
    invariant @room() + removed.room == (old self).room()
    invariant every each: Worker {
      @given_to(each) + removed.workers.count_of(each) == (old self).given_to(each)
    }

    spec before = removed.room
    edit listed = @listed_before(rank)
    var end = at
    while end < listed.size and listed[end].placed().depth > depth {
      invariant at <= end and (end == at or end <= listed.size)
      invariant if at <= listed.size { removed.room == before + room_in(listed[at..end]) }

      removed.room += listed[end].room
      end += 1
    }

    listed.remove_range(at, end)
    if at < listed.size or rank == @gaps.size or @place(rank).depth <= depth { return removed }

    Gap { work, after, .. } = @remove(rank)
    if work is :reading(worker) { removed.workers.push(worker) }
    @listed_before(rank).append(after)
  }
}

// Says whether any folder has started that comes after all of a gap's.
pub fn Outline.has_started_after(self, rank: Rank) -> Bool {
  not @gap(rank).after.is_empty() or @gaps[..@gaps.size - 1 - rank].any(Gap.has_started)
}

// Puts the latest folder that has started back among those that haven't. It has to come after a
// gap, and the rank of that one stays the same.
pub fn Outline.drop_latest(edit self) -> Removed {
  claim @room() + result.room == (old self).room()
  claim every each: Worker {
    @given_to(each) + result.workers.count_of(each) == (old self).given_to(each)
  }

  var at = @gaps.find_where(Gap.has_started) else panic("a folder has started after a gap")
  var removed = Removed {}
  var place = if @gaps[at].after.pop() is some(listing) {
    removed.room = listing.room
    if not listing.subfolders.is_empty() {
      at -= 1
      @gaps.remove(at)
    }

    copy listing.placed()
  } else {
    gap = @gaps.remove(at)
    if gap.work is :reading(worker) { removed.workers.push(worker) }
    gap.place
  }

  // None of its later siblings has started, so if it has any, they're the next gap.
  left = place.parent.subfolders.size - place.index
  gap = Gap { place, work: :unstarted(left) }
  if left > 1 { @gaps[at - 1] = gap } else { @gaps.insert(at, gap) }
  removed
}

fn Gap.has_started(self) -> Bool { @work is :reading(_) or not @after.is_empty() }

fn Outline.gap(self, rank: Rank) -> edit Gap { @gaps[@gaps.size - 1 - rank] }

fn Outline.remove(edit self, rank: Rank) -> Gap { @gaps.remove(@gaps.size - 1 - rank) }

fn Outline.listed_before(self, rank: Rank) -> edit List<Frozen<Listing>> {
  if rank == 0 { @ready } else { @gaps[@gaps.size - rank].after }
}
