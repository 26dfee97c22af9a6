// The folders that are known and that the caller hasn't been given, in output order.
//
// Most of them have been listed, and only wait to be collected. Between those are a few *gaps*: one
// for each folder that's being read, and one for each listing that has subfolders left to start. A
// listing's subfolders go just where its own gap was, so no paths are compared to keep the order.

part specs/outline, proofs/outline

import ./listing { Listing, Place, is_serial_of, room_in, still_agrees }
import ./rope { Rope }
import ./specs/sequence {
  Spot, following, one_runs, out_to, past, past_all_of, run_up_to, runs_join, skips_a_listing,
  skips_what_is_deeper, splits_at, comes_before, as_route, route_of, spot_of, start_of,
  pruned_listing_runs_on, skips_deeper_listings,
}
import ./source { FolderId }

pub type Worker = Size

// How many gaps come before a gap.
pub type Rank = Size

type Work =
  | reading(Worker)
  | unstarted(Size)  // This many of the parent's subfolders are left, from the gap's place on.

type Gap {
  place: Place,
  work: Work,
  serial: Size = 0,                           // for the listing that's being read
  after: Rope<Frozen<Listing>> = Rope.new(),  // the listings between this gap and the next
}
  claim if @work is :unstarted(left) { left == @place.parent.subfolders.size - @place.index }

pub type Outline {
  ready: Rope<Frozen<Listing>> = Rope.new(),  // the listings before the first gap
  gaps: List<Gap>,  // The earliest is last, since that's the end that changes.
  serials: Size = 0,  // how many have been given out
  pub readonly ledger: ProofOnly<List<Place>> = proof_only([]),  // the place that has each serial
}
  // No serial is given to two places, which a worker's trail relies on.
  claim @ledger.size == @serials and every gap in @gaps { gap.agrees_with(@ledger) }
  claim every method except [gap, listed_before] { (old @ledger).is_prefix_of(@ledger) }

// A folder to find the way to, and the serial that its listing will have.
internal type Job {
  pub readonly place: Place,
  pub readonly serial: Size,
  pub readonly ledger: ProofOnly<List<Place>>,
}
  claim @place.agrees_with(@ledger) and is_serial_of(@serial, @place, @ledger)

// What was removed: listings that held this much room, and the folders of these workers.
pub data Removed { room: Size = 0, workers: List<Worker> = [] }

pub fn Outline.new(root: FolderId) -> Outline {
  claim result.room() == 0
  claim every each: Worker { result.given_to(each) == 0 }
  claim result.is_unbroken() and result.starts_at(result.front())
  claim result.first_worker() is none

  Outline { gaps: [Gap { place: Place.root(root), work: :unstarted(1) }] }
}

// Starts to fetch the earliest gaps, which another core has probably just changed.
pub fn Outline.prefetch(self) {
  for back in 0..6 { @gaps.prefetch(@gaps.size - back) }
  @ready.prefetch_end()
}

pub fn Outline.has_gaps(self) -> Bool { not @gaps.is_empty() }

pub fn Outline.place(self, rank: Rank) -> read Place { @gap(rank).place }

pub fn Outline.worker(self, rank: Rank) -> Worker? {
  if @gap(rank).work is :reading(worker) { worker } else { none }
}

pub fn Outline.has_readings(self) -> Bool {
  @gaps.find_last_where(gap => gap.work is :reading(_)) is not none
}

pub fn Outline.rank_of(self, worker: Worker) -> Rank {
  claim @worker(result) == worker

  at = @gaps.find_last_where(gap => gap.work == :reading(worker))
  @gaps.size - 1 - (at else panic("the worker has a folder"))
}

// Returns the gap of the earliest folder that's known and hasn't started.
pub fn Outline.first_unstarted(self) -> Rank? {
  claim if result is some(rank) { @is_first_unstarted(rank) }

  @gaps.size - 1 - try @gaps.find_last_where(gap => gap.work is :unstarted(_))
}

// Returns the folder that's being read in a gap.
pub fn Outline.job(self, rank: Rank) -> Job {
  claim identical(result.ledger, @ledger)

  gap = @gap(rank)
  if gap.work is not :reading(_) { panic("the gap is being read") }
  Job { place: gap.place, serial: gap.serial, ledger: @ledger }
}

// Returns the first of a gap's folders without starting it, so that a trail can find its path. That
// uses up a serial, since a trail knows the folders that it has been to by those.
pub fn Outline.job_with_new_serial(edit self, rank: Rank) -> Job {
  proved require @is_unbroken()
  claim identical(result.ledger, @ledger) and identical(result.place, @place(rank))
  claim @room() == (old self).room()
  claim every each: Worker { @given_to(each) == (old self).given_to(each) }
  claim @is_unbroken() and @starts_as(old self)
  claim @is_same_up_to(rank, old self) and result.place.path() == @path_at(rank)
  claim @first_worker() == (old self).first_worker()

  serial = @new_serial(rank)
  Job { place: @place(rank), serial, ledger: @ledger }
}

inline fn Outline.new_serial(edit self, rank: Rank) -> Size {
  claim identical(@gaps, old @gaps) and identical(@ready, old @ready)
  claim rank < @gaps.size and is_serial_of(result, @gaps[@gaps.size - 1 - rank].place, @ledger)

  if rank >= @gaps.size { panic("there's such a gap") }
  spec longer = @ledger + [@gaps[@gaps.size - 1 - rank].place]
  prove every gap in @gaps { gap.agrees_with(longer) } by {
    still_agrees(gap.place, @ledger, longer)
    prove every listing in gap.after.items {
      listing.place is some(place) and place.agrees_with(longer)
    } by {
      if listing.place is some(place) { still_agrees(place, @ledger, longer) }
    }
  }

  @ledger = proof_only(longer)
  @serials += 1
  @serials - 1
}

// Gives a worker the first of a gap's folders. Its reading then has the gap's rank.
pub fn Outline.start(edit self, rank: Rank, worker: Worker) {
  proved require @is_unbroken() and @is_first_unstarted(rank)
  claim @room() == (old self).room()
  claim @first_worker() == if rank == 0 { some(worker) } else { (old self).first_worker() }
  claim identical(@ready, old @ready)
  claim @is_unbroken() and @starts_as(old self)
  claim @worker(rank) == worker
  claim every each: Worker {
    @given_to(each) == (old self).given_to(each) + if each == worker { 1 } else { 0 }
  }

  serial = @new_serial(rank)
  edit gap = @gap(rank)
  :unstarted(left) = gap.work else panic("the gap has folders to start")
  if left == 1 {
    gap.work = :reading(worker)
    gap.serial = serial
  } else {
    first = Gap { place: gap.place, work: :reading(worker), serial }
    gap.place.move_to_next_sibling()
    gap.work = :unstarted(left - 1)
    @gaps.insert(@gaps.size - rank, first)
  }
}

// Fills the gap of a folder that was being read, which makes its subfolders known.
pub fn Outline.finish(edit self, rank: Rank, take listing: Frozen<Listing>, room: Size) {
  proved require @is_unbroken()
  claim @room() == (old self).room() + room
  claim @is_unbroken() and @starts_as(old self)
  claim every each: Worker {
    @given_to(each)
      == (old self).given_to(each) - if (old self).worker(rank) == each { 1 } else { 0 }
  }

  claim rank <= @gaps.size
    and rank < old @gaps.size
    and @listed(@gaps.size - rank).get((old self).listed(old @gaps.size - rank).size) is some(now)
    and identical(now.place, some((old @gaps)[old @gaps.size - 1 - rank].place))
    and now.ending == listing.ending
    and now.entries == listing.entries
    and now.subfolders == listing.subfolders
  claim if rank == 0 {
    @has_ready()
  } else {
    @first_worker() == (old self).first_worker() and identical(@ready, old @ready)
  }

  if @gap(rank).work is not :reading(_) { panic("the gap is being read") }
  spec at = @gaps.size - 1 - rank
  spec end = next_gap(@gaps, at)
  spec earlier = @listed(at + 1)
  Gap { place, serial, after, .. } = @remove(rank)
  listing.edit_value(value => value.settle(place, serial, room))
  proof one_runs(listing, following(listing))
  proof runs_join(earlier, [listing], following(listing))
  if listing.subfolders.is_empty() {
    proof runs_join(earlier + [listing], after.items, end)
    edit before = @listed_before(rank)
    before.push(listing)
    if not after.is_empty() { before.append(after) }
  } else {
    work = Work.unstarted(listing.subfolders.size)
    @gaps.insert(@gaps.size - rank, Gap { place: Place.first_in(listing), work, after })

    @listed_before(rank).push(listing)
  }
}

// Lists the first of a gap's folders as pruned, without reading it.
pub fn Outline.skip(edit self, rank: Rank) {
  proved require @is_unbroken() and @is_first_unstarted(rank)
  claim @room() == (old self).room()
  claim every each: Worker { @given_to(each) == (old self).given_to(each) }
  claim @is_unbroken() and @starts_as(old self)
  claim if rank == 0 {
    @has_ready()
  } else {
    @first_worker() == (old self).first_worker() and identical(@ready, old @ready)
  }

  // This reading ends before anything can see it, so it doesn't matter whose it's said to be.
  any_worker: Worker = 0
  @start(rank, any_worker)
  @finish(rank, Frozen.of(Listing.pruned()), 0)
}

pub fn Outline.has_ready(self) -> Bool { not @ready.is_empty() }

// Moves the listings that come before any gap into an empty list.
pub fn Outline.collect(edit self, edit listings: Rope<Frozen<Listing>>) {
  require listings.is_empty()
  proved require @is_unbroken()
  claim @room() + room_in(listings.items) == (old self).room()
  claim every each: Worker { @given_to(each) == (old self).given_to(each) }
  claim @is_unbroken() and @starts_at(@front())
  claim @first_worker() == (old self).first_worker()
  claim not @has_ready() and identical(listings, old @ready)
  claim if (old self).starts_at((old self).front()) {
    identical(start_of(listings.items, @front()), (old self).front())
      and run_up_to(listings.items, @front())
  }

  swap(edit listings, edit @ready)
}

// Removes what's beneath a folder that the caller has collected, if that comes next here.
pub fn Outline.prune_front(edit self, depth: Size) -> Removed {
  proved require @is_unbroken()
  claim @room() + result.room == (old self).room()
  claim @keeps_first_worker(old self, result.workers)
  claim @is_unbroken()
  claim every each: Worker {
    @given_to(each) + result.workers.count_of(each) == (old self).given_to(each)
  }

  claim if (old self).starts_at((old self).front()) {
    @starts_at(out_to((old self).front(), depth))
  }

  @cut(0, 0, depth)
}

// If the folder with these names has started, lists it as pruned and removes what's beneath it.
pub fn Outline.prune_ahead(edit self, names: List<Str>) -> Removed {
  proved require @is_unbroken()
  claim @room() + result.room == (old self).room()
  claim @keeps_first_worker(old self, result.workers)
  claim @is_unbroken() and @starts_as(old self)
  claim every each: Worker {
    @given_to(each) + result.workers.count_of(each) == (old self).given_to(each)
  }

  claim if (old self).starts_at((old self).front()) and (old self).has_started(as_route(names)) {
    @has_pruned(as_route(names))
  }

  claim @has_ready()
    or (not (old self).has_ready() and @first_worker() == (old self).first_worker())

  match @find(names) {
    :listed(rank, at) => @prune_listed(rank, at)
    :reading(rank, worker) => {
      @finish(rank, Frozen.of(Listing.pruned()), 0)
      Removed { workers: [worker] }
    }
    :unstarted => Removed {}
  }
}

type Found =
  | listed(Rank, Size)  // as one of the listings before that gap
  | reading(Rank, Worker)
  | unstarted

fn Outline.find(self, names: [Str]) -> Found {
  spec route = as_route(names)

  proved require @is_unbroken()
  claim match result {
    :listed(rank, at) => rank <= @gaps.size
      and @listed(@gaps.size - rank).get(at)?.place is some(place)
      and route_of(place) == route
    :reading(rank, worker) => rank < @gaps.size
      and @gaps[@gaps.size - 1 - rank].work == :reading(worker)
      and route_of(@gaps[@gaps.size - 1 - rank].place) == route
    :unstarted => not @starts_at(@front()) or not @has_started(route)
  }

  later = @gaps.partition_point(gap => gap.place.compare(names) is not :earlier)
  rank = @gaps.size - later
  listed = @listed_before(rank)
  at = listed.partition_point(
    listing => listing.place is some(place) and place.compare(names) is :earlier
  )
  if at < listed.size and listed.at(at).placed().compare(names) is :same {
    return :listed(rank, at)
  }

  if later > 0 and @worker(rank) is some(worker) and @place(rank).compare(names) is :same {
    return :reading(rank, worker)
  }

  proof if @starts_at(@front()) { search_misses_nothing(self, route, later, at) }

  :unstarted
}

// Replaces one of the listings before a gap with a pruned one, and removes what's beneath it.
fn Outline.prune_listed(edit self, rank: Rank, at: Size) -> Removed {
  proved require @is_unbroken() and rank <= @gaps.size and at < @listed(@gaps.size - rank).size
  claim @is_unbroken() and @starts_as(old self)
  claim @room() + result.room == (old self).room()
  claim @keeps_first_worker(old self, result.workers)
  claim every each: Worker {
    @given_to(each) + result.workers.count_of(each) == (old self).given_to(each)
  }

  claim rank <= @gaps.size
    and @listed(@gaps.size - rank).get(at) is some(now)
    and (old self).listed(old @gaps.size - rank)[at].place is some(place)
    and is_pruned_at(now.value, route_of(place))
  claim if rank == 0 {
    @has_ready()
  } else {
    @first_worker() == (old self).first_worker() and identical(@ready, old @ready)
  }

  spec was = @listed(@gaps.size - rank)
  spec old_end = next_gap(@gaps, @gaps.size - rank)
  edit listed = @listed_before(rank)
  var empty = Listing.pruned()
  full = copy listed.at(at)
  empty.settle(full.placed(), 0, 0)
  listed.set(at, Frozen.of(empty))
  var removed = @cut(rank, at + 1, full.placed().depth)
  removed.room += full.room

  spec now = @listed(@gaps.size - rank)
  spec end = next_gap(@gaps, @gaps.size - rank)
  proof pruned_listing_runs_on(was, old_end, now, end, at, full.placed().depth)
  removed
}

// Removes all that's deeper than `depth`, from one of the listings before a gap up to the first
// folder that isn't.
fn Outline.cut(edit self, rank: Rank, at: Size, depth: Size) -> Removed {
  proved require rank <= @gaps.size and at <= @listed(@gaps.size - rank).size
  proved require every i in 0..@gaps.size - rank { @gaps[i].leads_to(next_gap(@gaps, i)) }
  claim @room() + result.room == (old self).room()
  claim @keeps_first_worker(old self, result.workers)
  claim @is_cut_from(old self, rank, at)
  claim every each: Worker {
    @given_to(each) + result.workers.count_of(each) == (old self).given_to(each)
  }

  claim if (old self).tail_runs(rank, at) {
    @tail_runs(rank, at)
      and identical(@tail_start(rank, at), out_to((old self).tail_start(rank, at), depth))
  }

  var removed = Removed {}
  loop {
    invariant @room() + removed.room == (old self).room()

    invariant @is_cut_from(old self, rank, at) and @has_skipped(old self, rank, at, depth)

    removed.room += @cut_listings(rank, at, depth)
    proof if @tail(rank, at).first()?.place is some(place) { skips_what_is_deeper(place, depth) }
    if at < @listed_before(rank).size or rank == @gaps.size { return removed }
    proof skips_a_gap(@gaps[@gaps.size - 1 - rank], depth)
    if @place(rank).depth <= depth { return removed }
    if @cut_gap(rank, at) is :reading(worker) { removed.workers.push(worker) }
  }
}

// Removes listings for as long as they're deeper than `depth`, and returns their room.
inline fn Outline.cut_listings(edit self, rank: Rank, at: Size, depth: Size) -> Size {
  proved require @is_cut_from(self, rank, at)
  claim @is_cut_from(old self, rank, at) and @has_skipped(old self, rank, at, depth)
  claim @first_worker() == (old self).first_worker()
  claim @room() + result == (old self).room()
  claim every each: Worker { @given_to(each) == (old self).given_to(each) }
  claim if @tail(rank, at).first() is some(next) {
    next.place is some(place) and place.depth <= depth
  }

  spec tail = @tail(rank, at)
  spec next = next_gap(@gaps, @gaps.size - rank)
  edit listed = @listed_before(rank)
  var end = at, room: Size = 0
  while end < listed.size and listed.at(end).placed().depth > depth {
    invariant at <= end <= listed.size and room == room_in(listed.items[at..end])

    room += listed.at(end).room
    end += 1
  }

  proof skips_deeper_listings(tail, end - at, next, depth)
  listed.remove_range(at, end)
  prove identical(listed.items[at..], tail[end - at..])
  room
}

// Removes a gap, and joins the listings on either side of it.
inline fn Outline.cut_gap(edit self, rank: Rank, at: Size) -> Work {
  spec gap = (old @gaps)[old @gaps.size - 1 - rank]

  proved require @is_cut_from(self, rank, at) and rank < @gaps.size and @tail(rank, at).is_empty()
  claim @is_cut_from(old self, rank, at) and @tail_runs(rank, at)
  claim identical(@tail_start(rank, at), gap.past())
  claim @room() == (old self).room()
  claim if (old self).first_worker() is some(worker) {
    @first_worker() == worker or result == :reading(worker)
  }

  claim every each: Worker {
    @given_to(each) + (if result == :reading(each) { 1 } else { 0 }) == (old self).given_to(each)
  }

  Gap { work, after, .. } = @remove(rank)
  @listed_before(rank).append(after)
  prove identical(@tail(rank, at), gap.after.items)
  work
}

// Says whether any folder has started that comes after all of a gap's.
pub fn Outline.has_started_after(self, rank: Rank) -> Bool {
  claim result == @any_started_after(rank)

  not @gap(rank).after.is_empty() or @gaps[..@gaps.size - 1 - rank].any(Gap.has_started)
}

// Returns the worker of the latest folder that has started, if that's still being read.
pub fn Outline.latest_worker(self) -> Worker? {
  gap = try @gaps.first_where(Gap.has_started)
  if gap.after.is_empty() and gap.work is :reading(worker) { worker } else { none }
}

// Puts the latest folder that has started back among those that haven't. It has to come after the
// gap with this rank, which stays as it is.
pub fn Outline.drop_latest(edit self, rank: ProofOnly<Rank>) -> Removed {
  proved require @is_unbroken() and @any_started_after(rank)
  claim @room() + result.room == (old self).room()
  claim @is_same_up_to(rank, old self)
  claim @is_unbroken() and @starts_as(old self)
  claim every each: Worker {
    @given_to(each) + result.workers.count_of(each) == (old self).given_to(each)
  }

  var at = @gaps.find_where(Gap.has_started) else panic("a folder has started after a gap")
  var removed = Removed {}
  spec last = @gaps[at].after.size - 1
  proof if last >= 0 { splits_at(@gaps[at].after.items, last, next_gap(@gaps, at)) }
  prove @gaps[at].leads_to(next_gap(@gaps, at))
  prove at == 0 or @gaps[at - 1].leads_to(next_gap(@gaps, at - 1))
  var place = if @gaps[at].after.pop() is some(listing) {
    removed.room = listing.room
    if not listing.subfolders.is_empty() {
      at -= 1
      prove not @gaps[at].has_started()
      @gaps.remove(at)
    }

    copy listing.placed()
  } else {
    gap = @gaps.remove(at)
    if gap.work is :reading(worker) { removed.workers.push(worker) }
    gap.place
  }

  // A program that adds the package doesn't get proofs/found/, and its release needs these steps.
  prove @room() + removed.room == (old self).room()
  prove every each: Worker {
    @given_to(each) + removed.workers.count_of(each) == (old self).given_to(each)
  }

  @reopen(at, place)
  removed
}

// Makes a gap for a folder that's missing, when nothing after it has started. `at` gaps follow it.
inline fn Outline.reopen(edit self, at: Size, take place: Place) {
  proved require at <= @gaps.size and place.agrees_with(@ledger)
  proved require every i in 0..at { not @gaps[i].has_started() }
  proved require identical(past(place), next_gap(@gaps, at))
  proved require every i, gap in @gaps {
    gap.leads_to(if i == at { spot_of(place) } else { next_gap(@gaps, i) })
  }

  claim @is_unbroken() and identical(@ready, old @ready)
  claim @room() == (old self).room()
  claim every each: Worker { @given_to(each) == (old self).given_to(each) }
  claim @gaps.size >= old @gaps.size
    and identical(@gaps[at + @gaps.size - old @gaps.size..], (old @gaps)[at..])
  claim identical(
    next_gap(@gaps, @gaps.size),
    if at == old @gaps.size { spot_of(place) } else { next_gap(old @gaps, old @gaps.size) },
  )

  // None of its later siblings has started, so if it has any, they're the next gap.
  left = place.parent.subfolders.size - place.index
  gap = Gap { place, work: :unstarted(left) }
  if left > 1 { @gaps[at - 1] = gap } else { @gaps.insert(at, gap) }
}

fn Gap.has_started(self) -> Bool { @work is :reading(_) or not @after.is_empty() }

fn Outline.gap(self, rank: Rank) -> edit Gap { @gaps[@gaps.size - 1 - rank] }

fn Outline.remove(edit self, rank: Rank) -> Gap { @gaps.remove(@gaps.size - 1 - rank) }

fn Outline.listed_before(self, rank: Rank) -> edit Rope<Frozen<Listing>> {
  if rank == 0 { @ready } else { @gaps[@gaps.size - rank].after }
}
