// The schedule's accounts. These move handles and room between the budget, the readings and the
// outline, and decide nothing.

part of schedule

// An empty folder takes room too, or there would be no limit to how many were held. The
// largest page needs more room than a Size can hold, so it's never read ahead.
fn room_for(items: Size) -> Int { 1 + items }

fn Schedule.assign(edit self, rank: Rank, purpose: Purpose, room: Size) {
  proved require purpose is :read_ahead or (rank == 0 and not @outline.has_ready())
  proved require @outline.is_first_unstarted(rank) and not @has_pruned(rank)
  proved require @is_sound()
  proved require purpose is :caller or room == 1 + @budget.limits.page
  proved require @budget.has_handle(purpose, @readings.size)
  claim @room_lent() == (old self).room_lent() - room
  claim @is_sound()
  claim if purpose is :caller {
    @is_caller_waiting == old @is_caller_waiting and (not @is_caller_waiting or @serves_caller())
  } else {
    rank == 0 and @is_caller_waiting or not (old self).serves_caller() or @serves_caller()
  }

  worker = @idle.last() else panic("a worker is idle")
  @start(rank, worker)
  _ = @idle.pop()
  @budget.take_handle(purpose, @readings.size)
  @readings[worker] = Reading { purpose, room, since: @stragglers.now }
  @signals.push(:wake(worker))
}

// Every folder that's read starts here. It's the earliest that's known, and it hasn't been pruned.
inline fn Schedule.start(edit self, rank: Rank, worker: Worker) {
  proved require @outline.is_first_unstarted(rank) and not @has_pruned(rank)

  @outline.start(rank, worker)
}

// A worker's folder now has this many items.
fn Schedule.count_page(edit self, worker: Worker, items: Size) {
  claim @room_lent() == (old self).room_lent()
  claim worker < @readings.size and @readings[worker]?.items == items

  // The last page can take some away, if it fails or has names that repeat.
  added = max(items - replace(edit @reading(worker).items, items), 0)
  @stragglers.count_page()
  if @pace.count_page(added) { @signals.push(:start_ticks) }
  @reading(worker).since = @stragglers.now
}

fn Schedule.end_stall(edit self, worker: Worker) {
  claim @room_lent() == (old self).room_lent()

  if replace(edit @reading(worker).room_wanted, 0) == 0 { return }
  @reading(worker).since = @stragglers.now
  @stalls -= 1
  @signals.push(:wake(worker))
}

// A folder that the caller has reached is no longer read-ahead, and can grow to any size.
fn Schedule.hand_to_caller(edit self, worker: Worker) {
  proved require @outline.first_worker() == worker
  proved require @is_sound()
  claim @room_lent() == (old self).room_lent()
  claim @is_sound()
  claim @is_for_caller(worker)

  edit reading = @reading(worker)
  if reading.purpose is :caller { return }
  reading.purpose = :caller
  @budget.return_room(replace(edit reading.room, 0))
  @budget.pass_handle_to_caller()
  @end_stall(worker)
}

// Moves a listing into the outline, with some of its reading's room.
inline fn Schedule.keep(edit self, worker: Worker, take listing: Frozen<Listing>) {
  proved require @has_handed_over()
  proved require @has_room_but_for(worker) and @is_linked_but_for([])
  claim @has_handed_over()
  claim @has_room_but_for(worker) and @is_linked_but_for([worker])
  claim @room_lent() == (old self).room_lent()

  // Unless the caller is waiting for it, that's room for the folder and for each of its entries.
  claim @outline.room()
    == (old self).outline.room()
      + if (old @readings)[worker]?.purpose == :caller { 0 } else { 1 + listing.entries.size }

  edit reading = @reading(worker)
  room = if reading.purpose is :caller { 0 } else { room_for(listing.entries.size) }
  reading.room -= room
  @outline.finish(@outline.rank_of(worker), listing, room)
}

// Cancels or forgets the latest folder that has started, which comes after the gap with this rank.
fn Schedule.drop_latest(edit self, rank: ProofOnly<Rank>) {
  proved require @is_sound() and @outline.any_started_after(rank)
  claim @is_sound() and @room_lent() == (old self).room_lent()
  claim @outline.is_same_up_to(rank, old @outline)
  claim @has_only_canceled(old @readings)
  claim every worker, each in @readings { each?.purpose == (old @readings)[worker]?.purpose }
  claim if (old self).serves_caller() and (old @outline).is_same_up_to(rank, old @outline) {
    @serves_caller()
  }

  if @outline.latest_worker() is some(worker) {
    @trail.follow(@job(worker))
    @stragglers.note_gave_way(worker, @trail.path)
  }

  @give_up(@outline.drop_latest(rank))
}

// Frees the room of listings that were removed, and cancels the readings that were.
fn Schedule.give_up(edit self, removed: Removed) {
  proved require @has_room_but_for(none) and @is_linked_but_for(removed.workers)
  claim @room_lent() == (old self).room_lent() - removed.room
  claim @is_sound()
  claim @has_only_canceled(old @readings)
  claim every worker, each in @readings { each?.purpose == (old @readings)[worker]?.purpose }
  claim every worker: Worker {
    if worker < @readings.size and not removed.workers.has(worker) {
      @readings[worker] == (old @readings)[worker]
    }
  }

  @budget.return_room(removed.room)
  for at, worker in removed.workers {
    invariant @has_room_but_for(none) and @is_linked_but_for(removed.workers[at..])
    invariant @readings.size == old @readings.size and every each, reading in @readings {
      reading?.purpose == (old @readings)[each]?.purpose
        and (removed.workers.has(each) or reading == (old @readings)[each])
    }

    @reading(worker).is_canceled = true
    @end_stall(worker)
    @signals.push(:wake(worker))
  }
}

fn Schedule.reading(self, worker: Worker) -> edit Reading {
  @readings[worker] else panic("the worker is busy")
}
