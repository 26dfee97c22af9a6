// The terms that the schedule's claims use.

part of schedule

// The room that's in use, apart from that of the readings and listings that are here.
pub spec fn Schedule.room_lent(self) -> Int {
  @budget.room_used - @readings.sum(each => each?.room else 0) - @outline.room()
}

// The batch and then the outline have the whole of the walk that's known, from `next` on.
internal spec fn Schedule.goes_on_from(self, next: Spot?, batch: Batch) -> Bool {
  batch.spans(next, @outline.front()) and @outline.starts_at(@outline.front())
}

// All that's held ahead of the caller fits in the limit, with the pages that are on their way.
pub proof fn read_ahead_is_within_limit(schedule: Schedule, batch: Batch) {
  spec limits = schedule.budget.limits

  require schedule.is_sound(), schedule.room_lent() == batch.room()

  claim schedule.readings.sum(each => held_by(each, limits.page))
      + schedule.outline.room()
      + room_in(batch.listings.items)
    <= limits.read_ahead
}

spec fn held_by(each: Reading?, page: Size) -> Int {
  reading = each else return 0
  if reading.purpose is :caller { return 0 }
  1 + reading.items + if reading.is_canceled or reading.room_wanted > 0 { 0 } else { page }
}

// Each reading has room for what its worker holds, and is canceled unless its folder is in the
// outline.
pub spec fn Schedule.is_sound(self) -> Bool { @has_room_but_for(none) and @is_linked_but_for([]) }

// The folder that the caller is waiting for is being read, with no limit on its room. Otherwise
// there's no handle or worker for it, and all that are in use have been canceled. Once a worker has
// joined, that only happens while a folder that the caller pruned as it waited is still open.
pub spec fn Schedule.serves_caller(self) -> Bool {
  not @is_caller_waiting
    or (not @outline.has_ready() and match @outline.first_worker() {
      some(worker) => @is_for_caller(worker) and @readings[worker]?.room_wanted == 0
      none => @has_none_to_spare()
        and (every worker: Worker { not @is_wanted(worker) })
        and (@readings.size == 0
          or any each in @readings { each?.purpose == :caller and each?.is_canceled == true })
    })
}

// Every worker is busy, or every handle is in use.
spec fn Schedule.has_none_to_spare(self) -> Bool {
  @idle.is_empty() or @budget.handles_for_caller + @budget.handles_ahead == @budget.limits.handles
}

spec fn Schedule.is_for_caller(self, worker: Worker) -> Bool {
  @is_wanted(worker) and @readings[worker]?.purpose == :caller
}

// If a worker has the folder that the caller is waiting for, that's no longer read-ahead.
spec fn Schedule.has_handed_over(self) -> Bool {
  if @is_caller_waiting and not @outline.has_ready() and @outline.first_worker() is some(worker) {
    @is_for_caller(worker)
  } else {
    true
  }
}

spec fn Schedule.has_room_but_for(self, done: Worker?) -> Bool {
  every worker, each in @readings {
    if worker != done and each is some(reading) { reading.has_room(@budget.limits.page) }
  }
}

// The `loose` workers' folders have just left the outline. Only the first folder is ever read for
// the caller.
spec fn Schedule.is_linked_but_for(self, loose: [Worker]) -> Bool {
  every worker: Worker {
    @outline.given_to(worker) + loose.count_of(worker) == (if @is_wanted(worker) { 1 } else { 0 })
      and (not @is_for_caller(worker) or @outline.first_worker() == worker or loose.has(worker))
  }
}

// No reading has changed, apart from any that were canceled.
spec fn Schedule.has_only_canceled(self, before: [Reading?]) -> Bool {
  @readings.size == before.size
    and every worker, each in @readings { each == before[worker] or each?.is_canceled == true }
}

spec fn Schedule.is_wanted(self, worker: Worker) -> Bool {
  worker < @readings.size and @readings[worker] is some(reading) and not reading.is_canceled
}

pub spec fn Schedule.has_signals(self) -> Bool { not @signals.is_empty() }

spec fn Schedule.has_pruned(self, rank: Rank) -> Bool {
  any path in @pruned.paths { path.bytes == @outline.path_at(rank) }
}
