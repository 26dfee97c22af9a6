// Decides which worker reads which folder, and when there's room for it to. Nothing here waits:
// each method records what happened, hands out the work that this allows, and leaves signals that
// say who to wake.
//
// This file has the calls that the caller and the workers make. The decisions are in
// schedule/work.stet and schedule/room.stet, and the accounts are in schedule/accounts.stet.
// stragglers.stet says what's done about stuck calls.

part schedule/work, schedule/room, schedule/accounts, specs/schedule

import ./batch { Batch }
import ./budget { Budget, Limits, Purpose }
import ./listing { Listing, room_in }
import ./outline { Job, Outline, Rank, Removed, Worker }
import ./pace { Pace }
import ./prunes { Prunes }
import ./reading { Reading }
import ./specs/sequence { Spot, out_to, route_to }
import ./source { FolderId }
import ./stragglers { Stragglers }
import ./trail { Trail }

pub type Status =
  | idle
  | reading
  | stalled   // It has read part of a folder, and there's no room for another page.
  | canceled  // Its folder is no longer wanted, but may still be open.

pub type Signal =
  | wake(Worker)  // Its status has changed.
  | wake_caller
  | start_ticks  // While it `is_ticking`, `end_tick` has to be called after each tick.

pub type Schedule {
  pub readonly outline: Outline,
  pub readonly budget: Budget,
  pace: Pace = Pace.new(),
  stragglers: Stragglers = Stragglers.new(),
  readings: List<Reading?> = [],  // by worker
  idle: List<Worker> = [],  // The last one is used first, since it may not have gone to sleep yet.
  stalls: Size = 0,
  is_caller_waiting: Bool = true,  // for the folder of the first gap
  signals: List<Signal> = [],
  pruned: Prunes = Prunes.new(),  // the folders not to start (see pruning.stet)
  trail: Trail = Trail.new(),     // for finding a folder's path
}
  // Serials are only ever added, so a trail that was right for one job is ready for the next.
  claim @trail.is_ready_for(@outline.ledger)
  claim every method except [reading] { (old @outline.ledger).is_prefix_of(@outline.ledger) }

  // Nothing but the caller's own steps changes which folder it gets next.
  claim @outline.is_unbroken()
  claim every method except [collect, prune_front, reading] { @outline.starts_as(old @outline) }

  // The budget's handles are just those of the readings, so there are never too many of these.
  claim @budget.handles_ahead == @readings.count(each => each?.purpose == :read_ahead)
  claim @budget.handles_for_caller == @readings.count(each => each?.purpose == :caller)
  claim @readings.count(each => each is not none) <= @budget.limits.handles
  claim every method except [reading] { @budget.limits == old @budget.limits }

  // Read-ahead leaves a worker free.
  claim @idle.size + @budget.handles_ahead + @budget.handles_for_caller == @readings.size
  claim @budget.handles_ahead < max(@readings.size, 1)

  // So a reading is never replaced by another.
  claim every worker in @idle { worker < @readings.size and @readings[worker] is none }
  claim @idle.all_distinct(worker => worker)

  // Room is neither lost nor made up. The exceptions say how much of it the caller's batch gets.
  claim every pub method except [collect, give_back_room] { @room_lent() == (old self).room_lent() }

pub fn Schedule.new(root: FolderId, limits: Limits) -> Schedule {
  claim result.room_lent() == 0 and result.budget.limits == limits
  claim result.is_sound() and result.serves_caller() and not result.has_signals()
  claim result.goes_on_from(result.outline.front(), Batch.new())
  claim result.outline.front() is some(root_spot)
    and route_to(root_spot).is_empty()
    and root_spot.parent.subfolders.get(root_spot.index)?.id == root

  Schedule { outline: Outline.new(root), budget: Budget.new(limits) }
}

pub fn Schedule.next_signal(edit self) -> Signal? {
  claim result is not none or not @has_signals()

  @signals.pop()
}

// Says whether only a few workers are being used.
pub fn Schedule.is_ticking(self) -> Bool { @pace.uses_few }

pub fn Schedule.end_tick(edit self) {
  proved require @is_sound() and @serves_caller()
  claim @is_sound() and @serves_caller()

  @pace.end_tick()
  @stragglers.end_tick(@readings)
  @hand_out_work()
}

// What the caller does

// Refills the caller's batch, which is empty. If it stays so, the caller is now waiting for its
// next folder, and is signaled when that's ready.
pub fn Schedule.collect(edit self, edit batch: Batch) {
  proved require @is_sound() and @serves_caller()
  claim @is_sound() and @serves_caller()
  claim @room_lent() - batch.room() == (old self).room_lent() - (old batch).room()
  claim batch.listings.size > 0 or @is_caller_waiting
  claim every next: Spot? {
    if (old self).goes_on_from(next, old batch) { @goes_on_from(next, batch) }
  }

  @budget.return_room(batch.take_freed_room())
  if not @outline.has_ready() {
    @is_caller_waiting = true
    if @outline.worker(0) is some(worker) { @hand_to_caller(worker) }
  }

  @hand_out_work()

  // The caller only stops waiting once something is ready.
  prove @is_caller_waiting or @outline.has_ready()
  are_workers_quick = @pace.uses_few and @stalls == 0
  batch.refill(edit @outline, @budget.limits.read_ahead, are_workers_quick)
  @forget_prunes()
}

// Frees the room of the listings that the caller has entered or dropped.
pub fn Schedule.give_back_room(edit self, edit batch: Batch) {
  proved require @is_sound() and @has_handed_over()
  claim @is_sound() and @serves_caller()
  claim @room_lent() - batch.room() == (old self).room_lent() - (old batch).room()
  claim every next: Spot? {
    if (old self).goes_on_from(next, old batch) { @goes_on_from(next, batch) }
  }

  @budget.return_room(batch.take_freed_room())
  @hand_out_work()
}

// Cancels all work beneath a folder that the caller has collected. Nothing in its batch comes after
// that folder.
pub fn Schedule.prune_front(edit self, depth: Size) {
  proved require @is_sound()
  claim @is_sound() and @serves_caller()
  claim if (old @outline).starts_at((old @outline).front()) {
    @outline.starts_at(out_to((old @outline).front(), depth))
  }

  @is_caller_waiting = false
  @give_up(@outline.prune_front(depth))
  @hand_out_work()
}

// Cancels all work on a folder that the caller hasn't collected, and beneath it, now and later.
pub fn Schedule.prune_ahead(edit self, names: List<Str>) {
  proved require @is_sound() and @serves_caller()
  claim @is_sound() and @serves_caller()
  claim @pruned.paths.has(names.join("/"))

  @give_up(@outline.prune_ahead(names))

  // Even a folder that has started is remembered, since it may be dropped to make room.
  @pruned.add(names)
  @hand_out_work()
}

// No folder that comes before the first gap will be read again.
inline fn Schedule.forget_prunes(edit self) {
  if @outline.has_gaps() {
    @pruned.forget_before(@outline.place(0))
  } else {
    @pruned = Prunes.new()
  }
}

// What a worker does

pub fn Schedule.add_worker(edit self) -> Worker {
  proved require @is_sound() and @serves_caller()
  claim @is_sound() and @serves_caller()

  worker = @readings.size
  @readings.push(none)
  @idle.push(worker)
  @hand_out_work()
  worker
}

pub fn Schedule.status(self, worker: Worker) -> Status {
  reading = @readings[worker] else return :idle
  if reading.is_canceled {
    :canceled
  } else if reading.room_wanted > 0 {
    :stalled
  } else {
    :reading
  }
}

// Returns the folder that a worker has been given. There's room for its first page.
pub fn Schedule.job(self, worker: Worker) -> Job { @outline.job(@outline.rank_of(worker)) }

// Asks for room to add a page to the items that a worker has. Without it, the worker is stalled.
pub fn Schedule.ask_for_page(edit self, worker: Worker, items: Size) {
  proved require @is_sound() and @serves_caller()
  claim @is_sound() and @serves_caller()

  @count_page(worker, items)
  edit reading = @reading(worker)
  if reading.purpose is :caller { return }
  if room_for(items) > reading.room { panic("a page is only read once there's room for it") }
  extra_room = room_for(items) + @budget.limits.page - reading.room
  if not reading.is_canceled and extra_room > 0 {
    reading.room_wanted = extra_room
    @stalls += 1
    @hand_out_work()
  }
}

// Takes the listing from a worker that has closed its folder, and returns its next job, if any.
pub fn Schedule.finish(edit self, worker: Worker, take listing: Frozen<Listing>) -> Job? {
  proved require @is_sound() and @serves_caller()
  claim @is_sound() and @serves_caller()

  @outline.prefetch()
  @count_page(worker, listing.entries.size)
  if not @reading(worker).is_canceled {
    @keep(worker, listing)
    if @go_straight_on(worker) is some(job) { return job }
  }

  @free(worker)
  if @status(worker) is :idle { none } else { @job(worker) }
}

// Frees a worker whose folder was canceled, once it has closed that and holds no items. The reading
// keeps its handle and its room until this.
pub fn Schedule.release(edit self, worker: Worker) {
  proved require @is_sound() and @serves_caller()
  require @status(worker) is :canceled
  claim @is_sound() and @serves_caller()

  @free(worker)
}

fn Schedule.free(edit self, worker: Worker) {
  proved require @has_handed_over()
  proved require @has_room_but_for(worker)
  proved require @is_linked_but_for(if @is_wanted(worker) { [worker] } else { [] })
  claim @is_sound() and @room_lent() == (old self).room_lent()
  claim @serves_caller()

  reading = @readings[worker].take() else panic("only a busy worker is released")
  if reading.is_canceled { @stragglers.note_closed(worker) }
  @budget.return_handle(reading.purpose)
  @budget.return_room(reading.room)
  @idle.push(worker)
  @hand_out_work()
}
