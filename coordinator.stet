// Puts a Schedule behind a lock that the caller and the workers share, and wakes whoever it
// signals. A worker takes the lock once for each page, and the caller once for many folders.

part of treewalk

pub locked port Walker = Coordinator

pub port type Coordinator {
  schedule: Schedule,
  page: Size,
  caller_wake: Notify,
  ticker_wake: Notify,
  worker_wakes: List<Notify> = [],  // one each, so that a change wakes only the one it concerns
  has_begun: Bool = false,
  is_stopped: Bool = false,
  start: Bookmark,
}
  claim @schedule.is_sound() and @schedule.serves_caller()

  // A worker never asks the source for more than the page that it has room for.
  claim @page == @schedule.budget.limits.page

  // Whoever the schedule signals is woken before the lock is released.
  claim every method { old @schedule.has_signals() or not @schedule.has_signals() }

internal type WalkerId = Notify
internal type Order = read(Job) | stop
internal type Turn = go | wait | give_up
internal data Outcome { listing: Frozen<Listing> }
internal type Arrival = collected | wait(Notify) | stopped

// Returns the state of one walk, to provide as the Walker around a call of `run`.
pub fn new(root: FolderId, limits: Limits = Limits {}) -> Coordinator uses tasks {
  claim result.schedule.budget.limits == limits

  Coordinator.at(root, Bookmark {}, limits)
}

// The same, for a walk that carries on from a line that `Walk.bookmark` returned.
pub fn resume(root: FolderId, line: Str, limits: Limits = Limits {}) -> Coordinator
    fails BadBookmark uses tasks {
  claim if succeeds { result.schedule.budget.limits == limits }

  Coordinator.at(root, Bookmark.parse(line), limits)
}

fn Coordinator.at(root: FolderId, take start: Bookmark, limits: Limits) -> Coordinator {
  claim result.schedule.budget.limits == limits

  // The workers may start before the caller does, so these can't be left to its Walk.
  var schedule = Schedule.new(root, limits)
  for path in start.prunes { schedule.prune_ahead(names_in(path)) }
  if start.is_over() { schedule.prune_ahead([]) }
  Coordinator {
    schedule,
    page: limits.page,
    start,
    caller_wake: Notify.new(),
    ticker_wake: Notify.new(),
  }
}

// Returns where the walk starts, or none if one has begun here before.
internal fn Coordinator.begin(edit self) -> Bookmark? {
  if replace(edit @has_begun, true) { none } else { @start }
}

// No two Notifys are the same, so this one tells a Coordinator from any other.
internal fn Coordinator.id(self) -> WalkerId { @caller_wake }

// Ends the walk. Workers cancel what they're reading, close it and return.
internal fn Coordinator.stop(edit self) uses tasks {
  if @is_stopped { return }
  @is_stopped = true
  @caller_wake.wake_all()
  @ticker_wake.wake_all()
  for wake in @worker_wakes { wake.wake_all() }
}

// For the ticker

internal fn Coordinator.ticker_key(self) -> Notify { @ticker_wake }

internal fn Coordinator.is_tick_due(self) -> Bool { @is_stopped or @schedule.is_ticking() }

internal fn Coordinator.has_stopped(self) -> Bool { @is_stopped }

internal fn Coordinator.end_tick(edit self) uses tasks {
  if @is_stopped { return }
  @schedule.end_tick()
  @send_signals()
}

// For the caller

internal fn Coordinator.collect(edit self, edit batch: Batch) -> Arrival uses tasks {
  if @is_stopped { return :stopped }
  @schedule.collect(edit batch)
  @send_signals()
  if batch.is_empty() { :wait(@caller_wake) } else { :collected }
}

internal fn Coordinator.give_back_room(edit self, edit batch: Batch) uses tasks {
  @schedule.give_back_room(edit batch)
  @send_signals()
}

internal fn Coordinator.prune_front(edit self, depth: Size) uses tasks {
  @schedule.prune_front(depth)
  @send_signals()
}

internal fn Coordinator.prune_ahead(edit self, path: Str) uses tasks {
  @schedule.prune_ahead(names_in(path))
  @send_signals()
}

// For a worker

// Returns a new worker's number, the key that it waits on, the size of a page, and the path that
// the walk starts after.
internal fn Coordinator.join(edit self) -> (Worker, Notify, Size, Text) uses tasks {
  wake = Notify.new()
  @worker_wakes.push(wake)
  worker = @schedule.add_worker()
  @send_signals()
  (worker, wake, @page, @start.path())
}

internal fn Coordinator.take_order(edit self, worker: Worker) -> Order? uses tasks {
  if @is_stopped { return :stop }
  if @schedule.status(worker) is :canceled {
    @schedule.release(worker)
    @send_signals(running: worker)
  }

  if @schedule.status(worker) is :idle { return none }
  :read(@schedule.job(worker))
}

// Says whether a worker may read the next page of its folder.
internal fn Coordinator.turn(self, worker: Worker) -> Turn {
  if @is_stopped { return :give_up }
  match @schedule.status(worker) {
    :reading => :go
    :stalled => :wait
    :idle | :canceled => :give_up
  }
}

internal fn Coordinator.ask_for_page(edit self, worker: Worker, items: Size) -> Turn uses tasks {
  @schedule.ask_for_page(worker, items)
  @send_signals(running: worker)
  @turn(worker)
}

// Takes a worker's listing, and returns its next job if there's one for it.
internal fn Coordinator.finish(edit self, worker: Worker, take outcome: Outcome) -> Job?
    uses tasks {
  if @is_stopped { return none }
  job = @schedule.finish(worker, outcome.listing)
  @send_signals(running: worker)
  job
}

// The worker that's `running` looks for its next step by itself.
fn Coordinator.send_signals(edit self, running: Worker? = none) {
  claim not @schedule.has_signals()

  while @schedule.next_signal() is some(signal) {
    match signal {
      :wake(worker) => if worker != running { @worker_wakes[worker].wake_all() }
      :wake_caller => @caller_wake.wake_all()
      :start_ticks => @ticker_wake.wake_all()
    }
  }
}
