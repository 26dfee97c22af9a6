// Decides which worker reads which folder, and when there's room for it to. Nothing here waits:
// each method records what happened, hands out the work that this allows, and leaves signals that
// say who to wake.

part schedule/accounts, specs/schedule

import ./batch { Batch }
import ./budget { Budget, Limits, Purpose }
import ./listing { Listing, room_in }
import ./outline { Job, Outline, Rank, Removed, Worker }
import ./pace { Pace }
import ./prunes { Prunes }
import ./reading { Reading }
import ./specs/sequence { Spot, out_to, route_to }
import ./source { FolderId }
import ./stragglers { Stragglers }
import ./trail { Trail }

pub type Status =
  | idle
  | reading
  | stalled   // It has read part of a folder, and there's no room for another page.
  | canceled  // Its folder is no longer wanted, but may still be open.

pub type Signal =
  | wake(Worker)  // Its status has changed.
  | wake_caller
  | start_ticks  // While it `is_ticking`, `end_tick` has to be called after each tick.

pub type Schedule {
  pub readonly outline: Outline,
  pub readonly budget: Budget,
  pace: Pace = Pace.new(),
  stragglers: Stragglers = Stragglers.new(),
  readings: List<Reading?> = [],  // by worker
  idle: List<Worker> = [],  // The last one is used first, since it may not have gone to sleep yet.
  stalls: Size = 0,
  is_caller_waiting: Bool = true,  // for the folder of the first gap
  signals: List<Signal> = [],
  pruned: Prunes = Prunes.new(),
  trail: Trail = Trail.new(),  // for finding a folder's path
}
  // Serials are only ever added, so a trail that was right for one job is ready for the next.
  claim @trail.is_ready_for(@outline.ledger)
  claim every method except [reading] { (old @outline.ledger).is_prefix_of(@outline.ledger) }

  // Nothing but the caller's own steps changes which folder it gets next.
  claim @outline.is_unbroken()
  claim every method except [collect, prune_front, reading] { @outline.starts_as(old @outline) }

  // The budget's handles are just those of the readings, so there are never too many of these.
  claim @budget.handles_ahead == @readings.count(each => each?.purpose == :read_ahead)
  claim @budget.handles_for_caller == @readings.count(each => each?.purpose == :caller)
  claim @readings.count(each => each is not none) <= @budget.limits.handles
  claim every method except [reading] { @budget.limits == old @budget.limits }

  // Read-ahead leaves a worker free.
  claim @idle.size + @budget.handles_ahead + @budget.handles_for_caller == @readings.size
  claim @budget.handles_ahead < max(@readings.size, 1)

  // So a reading is never replaced by another.
  claim every worker in @idle { worker < @readings.size and @readings[worker] is none }
  claim @idle.all_distinct(worker => worker)

  // Room is neither lost nor made up. The exceptions say how much of it the caller's batch gets.
  claim every pub method except [collect, give_back_room] { @room_lent() == (old self).room_lent() }

pub fn Schedule.new(root: FolderId, limits: Limits) -> Schedule {
  claim result.room_lent() == 0 and result.budget.limits == limits
  claim result.is_sound() and result.serves_caller() and not result.has_signals()
  claim result.goes_on_from(result.outline.front(), Batch.new())
  claim result.outline.front() is some(root_spot)
    and route_to(root_spot).is_empty()
    and root_spot.parent.subfolders.get(root_spot.index)?.id == root

  Schedule { outline: Outline.new(root), budget: Budget.new(limits) }
}

pub fn Schedule.next_signal(edit self) -> Signal? {
  claim result is not none or not @has_signals()

  @signals.pop()
}

// Says whether only a few workers are being used.
pub fn Schedule.is_ticking(self) -> Bool { @pace.uses_few }

pub fn Schedule.end_tick(edit self) {
  proved require @is_sound() and @serves_caller()
  claim @is_sound() and @serves_caller()

  @pace.end_tick()
  @stragglers.end_tick(@readings)
  @hand_out_work()
}

// What the caller does

// Refills the caller's batch, which is empty. If it stays so, the caller is now waiting for its
// next folder, and is signaled when that's ready.
pub fn Schedule.collect(edit self, edit batch: Batch) {
  proved require @is_sound() and @serves_caller()
  claim @is_sound() and @serves_caller()
  claim @room_lent() - batch.room() == (old self).room_lent() - (old batch).room()
  claim batch.listings.size > 0 or @is_caller_waiting
  claim every next: Spot? {
    if (old self).goes_on_from(next, old batch) { @goes_on_from(next, batch) }
  }

  @budget.return_room(replace(edit batch.room_freed, 0))
  if not @outline.has_ready() {
    @is_caller_waiting = true
    if @outline.worker(0) is some(worker) { @hand_to_caller(worker) }
  }

  @hand_out_work()

  // The caller only stops waiting once something is ready.
  prove @is_caller_waiting or @outline.has_ready()
  @outline.collect(edit batch.listings)
  @forget_prunes()
  batch.listings.reverse()
  batch.entries_seen = 0
  batch.may_pause = @pace.uses_few and @stalls == 0
  batch.most_to_keep = @budget.limits.read_ahead / 16
}

// Frees the room of the listings that the caller has entered or dropped.
pub fn Schedule.give_back_room(edit self, edit batch: Batch) {
  proved require @is_sound() and @has_handed_over()
  claim @is_sound() and @serves_caller()
  claim @room_lent() - batch.room() == (old self).room_lent() - (old batch).room()
  claim every next: Spot? {
    if (old self).goes_on_from(next, old batch) { @goes_on_from(next, batch) }
  }

  @budget.return_room(replace(edit batch.room_freed, 0))
  @hand_out_work()
}

// Cancels all work beneath a folder that the caller has collected. Nothing in its batch comes after
// that folder.
pub fn Schedule.prune_front(edit self, depth: Size) {
  proved require @is_sound()
  claim @is_sound() and @serves_caller()
  claim if (old @outline).starts_at((old @outline).front()) {
    @outline.starts_at(out_to((old @outline).front(), depth))
  }

  @is_caller_waiting = false
  @give_up(@outline.prune_front(depth))
  @hand_out_work()
}

// Cancels all work on a folder that the caller hasn't collected, and beneath it, now and later.
pub fn Schedule.prune_ahead(edit self, names: List<Str>) {
  proved require @is_sound() and @serves_caller()
  claim @is_sound() and @serves_caller()
  claim @pruned.paths.has(names.join("/"))

  @give_up(@outline.prune_ahead(names))

  // Even a folder that has started is remembered, since it may be dropped to make room.
  @pruned.add(names)
  @hand_out_work()
}

// No folder that comes before the first gap will be read again.
inline fn Schedule.forget_prunes(edit self) {
  if @outline.has_gaps() {
    @pruned.forget_before(@outline.place(0))
  } else {
    @pruned = Prunes.new()
  }
}

// What a worker does

pub fn Schedule.add_worker(edit self) -> Worker {
  proved require @is_sound() and @serves_caller()
  claim @is_sound() and @serves_caller()

  worker = @readings.size
  @readings.push(none)
  @idle.push(worker)
  @hand_out_work()
  worker
}

pub fn Schedule.status(self, worker: Worker) -> Status {
  reading = @readings[worker] else return :idle
  if reading.is_canceled {
    :canceled
  } else if reading.room_wanted > 0 {
    :stalled
  } else {
    :reading
  }
}

// Returns the folder that a worker has been given. There's room for its first page.
pub fn Schedule.job(self, worker: Worker) -> Job { @outline.job(@outline.rank_of(worker)) }

// Asks for room to add a page to the items that a worker has. Without it, the worker is stalled.
pub fn Schedule.ask_for_page(edit self, worker: Worker, items: Size) {
  proved require @is_sound() and @serves_caller()
  claim @is_sound() and @serves_caller()

  @count_page(worker, items)
  edit reading = @reading(worker)
  if reading.purpose is :caller { return }
  if room_for(items) > reading.room { panic("a page is only read once there's room for it") }
  extra_room = room_for(items) + @budget.limits.page - reading.room
  if not reading.is_canceled and extra_room > 0 {
    reading.room_wanted = extra_room
    @stalls += 1
    @hand_out_work()
  }
}

// Takes the listing from a worker that has closed its folder, and returns its next job, if any.
pub fn Schedule.finish(edit self, worker: Worker, take listing: Frozen<Listing>) -> Job? {
  proved require @is_sound() and @serves_caller()
  claim @is_sound() and @serves_caller()

  @outline.prefetch()
  @count_page(worker, listing.entries.size)
  if not @reading(worker).is_canceled {
    @keep(worker, listing)
    if @go_straight_on(worker) is some(job) { return job }
  }

  @free(worker)
  if @status(worker) is :idle { none } else { @job(worker) }
}

// Gives a worker that has finished reading ahead the next folder, without freeing it first, if
// there's nothing else to hand out. That's usual for a source that answers at once, where the time
// that the lock is held decides how fast the walk is. It's up to a tenth slower without this.
inline fn Schedule.go_straight_on(edit self, worker: Worker) -> Job? {
  proved require @has_handed_over()
  proved require @has_room_but_for(worker) and @is_linked_but_for([worker])
  claim @room_lent() == (old self).room_lent()
  claim if result is none {
    @has_room_but_for(worker) and @is_linked_but_for([worker]) and @has_handed_over()
  } else {
    @is_sound() and @serves_caller()
  }

  if @is_anyone_waiting() or @wants_workers() or @reading(worker).purpose is :caller { return none }
  :start(rank) = @next_step(freed: 1) else return none

  // It takes only room that's plainly spare, and leaves a close call to `find_room`.
  room = room_for(@budget.limits.page)
  reserve = (pace.few - 1) * @most_room_to_grow()
  @budget.return_room(replace(edit @reading(worker).room, 0))
  if @budget.room_left() - reserve < room or not @budget.take_room(room) { return none }
  @start(rank, worker)
  @readings[worker] = Reading { purpose: :read_ahead, room, since: @stragglers.now }
  @outline.job(rank)
}

// Frees a worker whose folder was canceled, once it has closed that and holds no items. The reading
// keeps its handle and its room until this.
pub fn Schedule.release(edit self, worker: Worker) {
  proved require @is_sound() and @serves_caller()
  require @status(worker) is :canceled
  claim @is_sound() and @serves_caller()

  @free(worker)
}

fn Schedule.free(edit self, worker: Worker) {
  proved require @has_handed_over()
  proved require @has_room_but_for(worker)
  proved require @is_linked_but_for(if @is_wanted(worker) { [worker] } else { [] })
  claim @is_sound() and @room_lent() == (old self).room_lent()
  claim @serves_caller()

  reading = @readings[worker].take() else panic("only a busy worker is released")
  if reading.is_canceled { @stragglers.note_closed(worker) }
  @budget.return_handle(reading.purpose)
  @budget.return_room(reading.room)
  @idle.push(worker)
  @hand_out_work()
}

// The decisions

fn Schedule.hand_out_work(edit self) {
  proved require @is_sound() and @has_handed_over()
  claim @is_sound() and @serves_caller()
  claim @room_lent() == (old self).room_lent()
  claim if old @is_caller_waiting or (old @outline).has_ready() {
    @is_caller_waiting or @outline.has_ready()
  }

  if @is_anyone_waiting() {
    if @is_caller_waiting { @serve_caller() }
    @resume_stalled()
  }

  room = room_for(@budget.limits.page)
  loop {
    invariant @room_lent() == (old self).room_lent() and @is_sound()
    invariant @outline.starts_as(old @outline) and @serves_caller()
    invariant if old @is_caller_waiting or (old @outline).has_ready() {
      @is_caller_waiting or @outline.has_ready()
    }

    match @next_step() {
      :rest => break
      :skip(rank) => @outline.skip(rank)
      :start(rank) => {
        if not @find_room(room, rank) { break }
        @assign(rank, :read_ahead, room)
      }
    }
  }
}

// Those who are waiting are served before any more is read ahead.
inline fn Schedule.is_anyone_waiting(self) -> Bool { @is_caller_waiting or @stalls > 0 }

// What read-ahead does with the earliest known folder, which is the first in a gap.
type Step =
  | rest
  | skip(Rank)
  | start(Rank)  // if there's room

// Every condition for reading a folder ahead belongs here, apart from room. `freed` is 1 to count a
// worker that has finished reading ahead, but still has its handle.
inline fn Schedule.next_step(edit self, freed: Size = 0) -> Step {
  if not @wants_workers(freed) or not @can_read_ahead(freed) { return :rest }
  rank = @outline.first_unstarted() else return :rest
  if @is_pruned(rank) { return :skip(rank) }
  if @is_unclosed(rank) { return :rest }

  // The last of the room is for earlier folders that are yet to be found.
  if @budget.is_nearly_full() and not @outline.has_started_after(rank) { return :rest }
  :start(rank)
}

fn Schedule.serve_caller(edit self) {
  proved require @is_caller_waiting and @has_handed_over()
  proved require @is_sound()
  claim @is_sound() and @serves_caller()
  claim @room_lent() == (old self).room_lent()

  if not @outline.has_ready() and @outline.worker(0) is none {
    // Read-ahead leaves a worker and a handle, so only a reading of the caller's own can have them.
    prove @has_worker(:caller) or @readings.size == 0 or @budget.handles_for_caller > 0
    prove every worker, each in @readings {
      each?.purpose != :caller or each?.is_canceled == true
    } by {
      prove not @is_for_caller(worker)
    }

    if @is_pruned(0) {
      @outline.skip(0)
    } else if @has_worker(:caller) {
      @assign(0, :caller, 0)
    } else {
      @give_way()
    }
  }

  if @outline.has_ready() {
    @is_caller_waiting = false
    @signals.push(:wake_caller)
  }
}

// A folder that the caller pruned as it waited still has the handle or the worker that's kept for
// it. Any other reading may be stuck too, so all of them are canceled, and the caller's folder gets
// the place of the first to close.
fn Schedule.give_way(edit self) {
  proved require @is_sound() and @outline.is_first_unstarted(0)
  claim @is_sound() and @room_lent() == (old self).room_lent()
  claim every worker: Worker { not @is_wanted(worker) }
  claim @outline.is_same_up_to(0, old @outline)
  claim every worker, each in @readings { each?.purpose == (old @readings)[worker]?.purpose }

  while @outline.has_readings() {
    invariant @room_lent() == (old self).room_lent() and @is_sound()
    invariant @outline.starts_as(old @outline) and @outline.is_same_up_to(0, old @outline)

    @drop_latest(proof_only(0))
  }
}

// Says whether the caller has pruned the first of a gap's folders.
fn Schedule.is_pruned(edit self, rank: Rank) -> Bool {
  proved require @outline.is_first_unstarted(rank)
  claim result == @has_pruned(rank)
  claim @outline.is_same_up_to(rank, old @outline)
  claim @room_lent() == (old self).room_lent()
  claim every each: Worker { @outline.given_to(each) == (old @outline).given_to(each) }
  claim if (old self).is_sound() { @is_sound() }
  claim identical(@readings, old @readings)

  if @pruned.paths.is_empty() { return false }
  @trail.follow(@outline.peek(rank))
  @pruned.paths.has(@trail.path)
}

// Says whether the first of a gap's folders gave way, and its worker has yet to close it.
fn Schedule.is_unclosed(edit self, rank: Rank) -> Bool {
  proved require @outline.is_first_unstarted(rank)
  claim @outline.is_same_up_to(rank, old @outline)
  claim @room_lent() == (old self).room_lent()
  claim every each: Worker { @outline.given_to(each) == (old @outline).given_to(each) }
  claim if (old self).is_sound() { @is_sound() }
  claim identical(@readings, old @readings)

  if not @stragglers.may_be_unclosed(@outline.place(rank)) { return false }
  @trail.follow(@outline.peek(rank))
  @stragglers.is_unclosed(@trail.path)
}

// Takes room for what comes next in a gap, which is a page or a folder.
//
// Each listing can reveal folders that come before those which were read earlier. If those kept all
// the room, a large early branch would be read one folder at a time. So the far end of the
// read-ahead is dropped if the room runs out while the caller is waiting. For a caller that's busy,
// reading it twice would gain nothing.
fn Schedule.find_room(edit self, room: Int, rank: Rank) -> Bool {
  proved require @is_sound() and @serves_caller()
  proved require @outline.is_same_up_to(rank, @outline)
  claim @is_sound() and @serves_caller()
  claim @room_lent() == (old self).room_lent() + if result { room } else { 0 }
  claim @has_only_canceled(old @readings)
  claim @outline.is_same_up_to(rank, old @outline)

  reserve = @room_to_grow_before(rank)
  if reserve > 0 {
    return @budget.room_left() - reserve >= room and @budget.take_room(room)
  }

  while @is_caller_waiting
      and @budget.room_left() < room
      and @budget.is_nearly_full(overdue: @count_overdue())
      and @budget.room_left() + @room_on_its_way_back() < room
      and @outline.has_started_after(rank) {
    invariant @room_lent() == (old self).room_lent() and @is_sound()
    invariant @outline.starts_as(old @outline) and @serves_caller()
    invariant @outline.is_same_up_to(rank, old @outline)

    @drop_latest(proof_only(rank))
  }

  @budget.take_room(room)
}

// A folder that has filled some pages will probably fill more. Later ones leave it room for that,
// or huge folders that are side by side would share the room evenly, and none would be ready in
// time.
fn Schedule.room_to_grow_before(self, rank: Rank) -> Int {
  var reserve = 0
  for earlier in 0..rank {
    reading = @reading(@outline.worker(earlier) else continue)
    if reading.purpose is :read_ahead { reserve += min(reading.items, @most_room_to_grow()) }
  }

  reserve
}

fn Schedule.most_room_to_grow(self) -> Size { @budget.limits.read_ahead / 8 }

fn Schedule.room_on_its_way_back(self) -> Int {
  var room = 0
  for each in @readings {
    if each is some(reading)
        and reading.is_canceled
        and not @stragglers.is_overdue(reading, @running()) {
      room += reading.room
    }
  }

  room
}

fn Schedule.count_overdue(self) -> Size {
  @readings.count(
    each => each is some(reading)
      and reading.purpose is :read_ahead
      and @stragglers.is_overdue(reading, @running())
  )
}

// Says whether it would help to have another worker reading ahead.
fn Schedule.wants_workers(self, freed: Size = 0) -> Bool {
  not @pace.uses_few or @working() - freed < pace.few
}

// How many workers are getting on with a folder.
fn Schedule.working(self) -> Int { @running() - @stragglers.lagging }

// How many readings there are that aren't stalled.
fn Schedule.running(self) -> Int { @readings.size - @idle.size - @stalls }

fn Schedule.has_worker(self, purpose: Purpose) -> Bool {
  not @idle.is_empty() and @budget.has_handle(purpose, @readings.size)
}

// Read-ahead leaves a spare for the caller's next folder, unless the caller is waiting and so has
// been served. The budget alone would count a pruned folder that's stuck as that spare.
fn Schedule.can_read_ahead(self, freed: Size) -> Bool {
  (freed > 0 or @has_worker(:read_ahead)) and (@is_caller_waiting or @spare_workers() + freed > 1)
}

// How many workers are idle and could have a handle.
fn Schedule.spare_workers(self) -> Int { min(@idle.size, @budget.handles_left()) }

// Gives room to the stalled readings, earliest first.
fn Schedule.resume_stalled(edit self) {
  proved require @is_sound() and @serves_caller()
  claim @is_sound() and @serves_caller()
  claim @room_lent() == (old self).room_lent()

  var rank = 0
  while @stalls > 0 and @wants_workers() {
    invariant @room_lent() == (old self).room_lent() and @is_sound()
    invariant @outline.starts_as(old @outline) and @serves_caller()

    if @outline.worker(rank) is some(worker) and @status(worker) is :stalled {
      room = @reading(worker).room_wanted
      if not @find_room(room, rank) { return }
      @reading(worker).room += room
      @end_stall(worker)
    }

    rank += 1
  }
}
