// Decides who reads what next. The caller's folder comes first, then the readings that are stalled,
// and then new read-ahead.

part of schedule

fn Schedule.hand_out_work(edit self) {
  proved require @is_sound() and @has_handed_over()
  claim @is_sound() and @serves_caller()
  claim @room_lent() == (old self).room_lent()
  claim if old @is_caller_waiting or (old @outline).has_ready() {
    @is_caller_waiting or @outline.has_ready()
  }

  if @is_anyone_waiting() {
    if @is_caller_waiting { @serve_caller() }
    @resume_stalled()
  }

  room = room_for(@budget.limits.page)
  loop {
    invariant @room_lent() == (old self).room_lent() and @is_sound()
    invariant @outline.starts_as(old @outline) and @serves_caller()
    invariant if old @is_caller_waiting or (old @outline).has_ready() {
      @is_caller_waiting or @outline.has_ready()
    }

    match @next_step() {
      :rest => break
      :skip(rank) => @outline.skip(rank)
      :start(rank) => {
        if not @find_room(room, rank) { break }
        @assign(rank, :read_ahead, room)
      }
    }
  }
}

// Gives a worker that has finished reading ahead the next folder, without freeing it first, if
// there's nothing else to hand out. That's usual for a source that answers at once, where the time
// that the lock is held decides how fast the walk is. It's up to a tenth slower without this.
inline fn Schedule.go_straight_on(edit self, worker: Worker) -> Job? {
  proved require @has_handed_over()
  proved require @has_room_but_for(worker) and @is_linked_but_for([worker])
  claim @room_lent() == (old self).room_lent()
  claim if result is none {
    @has_room_but_for(worker) and @is_linked_but_for([worker]) and @has_handed_over()
  } else {
    @is_sound() and @serves_caller()
  }

  if @is_anyone_waiting() or @wants_workers() or @reading(worker).purpose is :caller { return none }
  :start(rank) = @next_step(freed: 1) else return none

  // It takes only room that's plainly spare, and leaves a close call to `find_room`.
  room = room_for(@budget.limits.page)
  reserve = (pace.few - 1) * @most_room_to_grow()
  @budget.return_room(replace(edit @reading(worker).room, 0))
  if @budget.room_left() - reserve < room or not @budget.take_room(room) { return none }
  @start(rank, worker)
  @readings[worker] = Reading { purpose: :read_ahead, room, since: @stragglers.now }
  @outline.job(rank)
}

// Those who are waiting are served before any more is read ahead.
inline fn Schedule.is_anyone_waiting(self) -> Bool { @is_caller_waiting or @stalls > 0 }

// Those who are waiting

fn Schedule.serve_caller(edit self) {
  proved require @is_caller_waiting and @has_handed_over()
  proved require @is_sound()
  claim @is_sound() and @serves_caller()
  claim @room_lent() == (old self).room_lent()

  if not @outline.has_ready() and @outline.worker(0) is none {
    // Read-ahead leaves a worker and a handle, so only a reading of the caller's own can have them.
    prove @has_worker(:caller) or @readings.size == 0 or @budget.handles_for_caller > 0
    prove every worker, each in @readings {
      each?.purpose != :caller or each?.is_canceled == true
    } by {
      prove not @is_for_caller(worker)
    }

    if @is_pruned(0) {
      @outline.skip(0)
    } else if @has_worker(:caller) {
      @assign(0, :caller, 0)
    } else {
      @give_way()
    }
  }

  if @outline.has_ready() {
    @is_caller_waiting = false
    @signals.push(:wake_caller)
  }
}

// A folder that the caller pruned as it waited still has the handle or the worker that's kept for
// it. Any other reading may be stuck too, so all of them are canceled, and the caller's folder gets
// the place of the first to close.
fn Schedule.give_way(edit self) {
  proved require @is_sound() and @outline.is_first_unstarted(0)
  claim @is_sound() and @room_lent() == (old self).room_lent()
  claim every worker: Worker { not @is_wanted(worker) }
  claim @outline.is_same_up_to(0, old @outline)
  claim every worker, each in @readings { each?.purpose == (old @readings)[worker]?.purpose }

  while @outline.has_readings() {
    invariant @room_lent() == (old self).room_lent() and @is_sound()
    invariant @outline.starts_as(old @outline) and @outline.is_same_up_to(0, old @outline)

    @drop_latest(proof_only(0))
  }
}

// Gives room to the stalled readings, earliest first.
fn Schedule.resume_stalled(edit self) {
  proved require @is_sound() and @serves_caller()
  claim @is_sound() and @serves_caller()
  claim @room_lent() == (old self).room_lent()

  var rank = 0
  while @stalls > 0 and @wants_workers() {
    invariant @room_lent() == (old self).room_lent() and @is_sound()
    invariant @outline.starts_as(old @outline) and @serves_caller()

    if @outline.worker(rank) is some(worker) and @status(worker) is :stalled {
      room = @reading(worker).room_wanted
      if not @find_room(room, rank) { return }
      @reading(worker).room += room
      @end_stall(worker)
    }

    rank += 1
  }
}

// New read-ahead

// What read-ahead does with the earliest known folder, which is the first in a gap.
type Step =
  | rest
  | skip(Rank)
  | start(Rank)  // if there's room

// Every condition for reading a folder ahead belongs here, apart from room. `freed` is 1 to count a
// worker that has finished reading ahead, but still has its handle.
inline fn Schedule.next_step(edit self, freed: Size = 0) -> Step {
  if not @wants_workers(freed) or not @can_read_ahead(freed) { return :rest }
  rank = @outline.first_unstarted() else return :rest
  if @is_pruned(rank) { return :skip(rank) }
  if @is_unclosed(rank) { return :rest }

  // The last of the room is for earlier folders that are yet to be found.
  if @budget.is_nearly_full() and not @outline.has_started_after(rank) { return :rest }
  :start(rank)
}

// Says whether the caller has pruned the first of a gap's folders.
fn Schedule.is_pruned(edit self, rank: Rank) -> Bool {
  proved require @outline.is_first_unstarted(rank)
  claim result == @has_pruned(rank)
  claim @outline.is_same_up_to(rank, old @outline)
  claim @room_lent() == (old self).room_lent()
  claim every each: Worker { @outline.given_to(each) == (old @outline).given_to(each) }
  claim if (old self).is_sound() { @is_sound() }
  claim identical(@readings, old @readings)

  if @pruned.paths.is_empty() { return false }
  @trail.follow(@outline.job_with_new_serial(rank))
  @pruned.paths.has(@trail.path)
}

// Says whether the first of a gap's folders gave way, and its worker has yet to close it.
fn Schedule.is_unclosed(edit self, rank: Rank) -> Bool {
  proved require @outline.is_first_unstarted(rank)
  claim @outline.is_same_up_to(rank, old @outline)
  claim @room_lent() == (old self).room_lent()
  claim every each: Worker { @outline.given_to(each) == (old @outline).given_to(each) }
  claim if (old self).is_sound() { @is_sound() }
  claim identical(@readings, old @readings)

  if not @stragglers.may_be_unclosed(@outline.place(rank)) { return false }
  @trail.follow(@outline.job_with_new_serial(rank))
  @stragglers.is_unclosed(@trail.path)
}

// Says whether it would help to have another worker reading ahead.
fn Schedule.wants_workers(self, freed: Size = 0) -> Bool {
  not @pace.uses_few or @working() - freed < pace.few
}

// How many workers are getting on with a folder.
fn Schedule.working(self) -> Int { @running() - @stragglers.lagging }

// How many readings there are that aren't stalled.
fn Schedule.running(self) -> Int { @readings.size - @idle.size - @stalls }

fn Schedule.has_worker(self, purpose: Purpose) -> Bool {
  not @idle.is_empty() and @budget.has_handle(purpose, @readings.size)
}

// Read-ahead leaves a spare for the caller's next folder, unless the caller is waiting and so has
// been served. The budget alone would count a pruned folder that's stuck as that spare.
fn Schedule.can_read_ahead(self, freed: Size) -> Bool {
  (freed > 0 or @has_worker(:read_ahead)) and (@is_caller_waiting or @spare_workers() + freed > 1)
}

// How many workers are idle and could have a handle.
fn Schedule.spare_workers(self) -> Int { min(@idle.size, @budget.handles_left()) }
