// Decides which worker reads which folder, and when there's room for it to. Nothing here waits:
// each method records what happened, hands out the work that this allows, and leaves signals that
// say who to wake.

import ./budget { Budget, Limits, Purpose }
import ./listing { Listing }
import ./outline { Outline, Route, Slot }
import ./source { FolderId }

pub type Worker = Size

pub type Status =
  | idle
  | reading
  | stalled   // It has read part of a folder, and there's no room for another page.
  | canceled  // Its folder is no longer wanted, but may still be open.

pub type Signal =
  | wake(Worker)  // Its status has changed.
  | wake_caller

// A reading holds one handle, from before its folder is opened until after it's closed.
type Reading {
  folder: Slot?,  // none once it's canceled
  purpose: Purpose,
  room: Size,  // 0 if it's for the caller, whose own folders aren't read-ahead
}

type Stall { worker: Worker, extra_room: Size }

pub type Schedule {
  outline: Outline,
  budget: Budget,
  readings: List<Reading?> = [],  // by worker
  idle: List<Worker> = [],  // The last one is used first, since it may not have gone to sleep yet.
  stalls: List<Stall> = [],
  is_caller_unserved: Bool = true,  // It's in a folder that no worker has been given.
  pruned: Set<Text> = Set(),        // the paths of pruned folders that the caller hasn't reached
  signals: List<Signal> = [],
}

pub fn Schedule.new(root: FolderId, limits: Limits) -> Schedule {
  Schedule { outline: Outline.new(root), budget: Budget.new(limits) }
}

pub fn Schedule.next_signal(edit self) -> Signal? { @signals.pop() }

// What the caller does

// Moves the caller into its next folder, unless it's at `depth` already. Returns that folder's
// listing, or none if it isn't ready.
pub fn Schedule.enter(edit self, depth: Size) -> Frozen<Listing>? {
  if depth == @outline.trail.size {
    @is_caller_unserved = not @outline.is_next_started()
    slot = @outline.enter()
    @hand_to_caller(slot)
    if not @pruned.is_empty() and @pruned.swap_remove(@outline.route(slot).path) {
      @prune_branch(slot)
    }

    @hand_out_work()
  }

  @outline.at(@outline.current()).listing
}

// Moves the caller out of a folder that it has finished.
pub fn Schedule.leave(edit self) { @outline.leave() }

// Cancels all work on a folder and beneath it, now and later. If the caller is inside the folder,
// it moves up to it, and this returns the folder's depth.
pub fn Schedule.prune(edit self, names: [Str]) -> Size? {
  var depth: Size? = none
  match @outline.find(names) {
    :nowhere => return none
    :maybe_later => {}
    :started(slot) => {
      if @outline.is_entered(slot) { depth = @outline.at(slot).depth }
      @prune_branch(slot)
    }
  }

  // Even a folder that has started is remembered, since it may be dropped to make room.
  if depth is none { @pruned.add(names.join("/")) }
  @hand_out_work()
  depth
}

// What a worker does

pub fn Schedule.add_worker(edit self) -> Worker {
  worker = @readings.size
  @readings.push(none)
  @idle.push(worker)
  @hand_out_work()
  worker
}

pub fn Schedule.status(self, worker: Worker) -> Status {
  reading = @readings[worker] else return :idle
  if reading.folder is none { return :canceled }
  if @stalls.any(stall => stall.worker == worker) { :stalled } else { :reading }
}

// Returns the way to the folder that a worker has been given. There's room for its first page.
pub fn Schedule.route(self, worker: Worker) -> Route { @outline.route(@folder_of(worker)) }

// Asks for room to add a page to the items that a worker has. Without it, the worker is stalled.
pub fn Schedule.ask_for_page(edit self, worker: Worker, items: Size) {
  reading = @reading(worker)
  extra_room = room_for(items) + @budget.limits.page - reading.room
  if reading.folder is not none and reading.purpose is :read_ahead and extra_room > 0 {
    @stalls.push(Stall { worker, extra_room })
    @hand_out_work()
  }
}

// Takes the listing from a worker that has closed its folder.
pub fn Schedule.finish(edit self, worker: Worker, take listing: Frozen<Listing>) {
  if @reading(worker).folder is some(slot) {
    match @reading(worker).purpose {
      :caller => @signals.push(:wake_caller)
      // That much stays with the listing.
      :read_ahead => @reading(worker).room -= room_held_by(listing)
    }

    @outline.set_listing(slot, listing)
  }

  @release(worker)
}

// Frees a worker that has closed its folder and holds no items. Even a canceled reading keeps its
// handle and its room until this.
pub fn Schedule.release(edit self, worker: Worker) {
  reading = @readings[worker].take() else panic("only a busy worker is released")
  @budget.return_handle(reading.purpose)
  @budget.return_room(reading.room)
  @idle.push(worker)
  @hand_out_work()
}

// The decisions

// An empty folder takes room too, or there would be no limit to how many were held.
fn room_for(items: Size) -> Size { 1 + items }

fn room_held_by(listing: Listing) -> Size {
  if listing.ending is :pruned { 0 } else { room_for(listing.entries.size) }
}

fn Schedule.hand_out_work(edit self) {
  if @is_caller_unserved and @has_worker(:caller) {
    @is_caller_unserved = false
    @assign(Reading { folder: @outline.current(), purpose: :caller, room: 0 })
  }

  @resume_stalled()

  room = room_for(@budget.limits.page)
  while @has_worker(:read_ahead) and @outline.next_parent() is some(parent) {
    if not @find_room(room, parent) { break }
    folder = @outline.start_next()
    if not @pruned.is_empty() and @pruned.has(@outline.route(folder).path) {
      @budget.return_room(room)
      @outline.set_listing(folder, Frozen.of(Listing.pruned()))
    } else {
      @assign(Reading { folder, purpose: :read_ahead, room })
    }
  }
}

// Takes room for what comes next in a folder, which is a page or a subfolder.
//
// Each listing can reveal folders that come before those which were read earlier. If those kept all
// the room, a large early branch would be read one folder at a time. So the far end of the
// read-ahead stops growing at half of the room, and it's dropped if the rest runs out while the
// caller is waiting. For a caller that's busy, reading it twice would gain nothing.
fn Schedule.find_room(edit self, room: Size, folder: Slot) -> Bool {
  while @budget.is_over_half_full() {
    if not @outline.has_started_after(folder) { return false }
    if not @is_caller_waiting() or @budget.room_left() + @room_on_its_way_back() >= room { break }
    latest = @outline.latest() else panic("a later folder has started")
    @give_up(latest)
    @outline.drop_latest()
  }

  @budget.take_room(room)
}

fn Schedule.is_caller_waiting(self) -> Bool { @outline.at(@outline.current()).listing is none }

fn Schedule.room_on_its_way_back(self) -> Int {
  @readings.sum(each => if each is some(Reading { folder: none, room, .. }) { room } else { 0 })
}

fn Schedule.has_worker(self, purpose: Purpose) -> Bool {
  not @idle.is_empty() and @budget.has_handle(purpose, @readings.size)
}

fn Schedule.assign(edit self, reading: Reading) {
  proved require @budget.has_handle(reading.purpose, @readings.size)

  worker = @idle.pop() else panic("a worker is idle")
  @budget.take_handle(reading.purpose, @readings.size)
  @readings[worker] = reading
  @signals.push(:wake(worker))
}

fn Schedule.resume_stalled(edit self) {
  while @earliest_stall() is some(stall) {
    if not @find_room(stall.extra_room, @folder_of(stall.worker)) { return }
    @reading(stall.worker).room += stall.extra_room
    @end_stall(stall.worker)
  }
}

fn Schedule.earliest_stall(self) -> Stall? {
  var earliest = try @stalls.first()
  for stall in @stalls[1..] {
    if @outline.ends_before(@folder_of(stall.worker), @folder_of(earliest.worker)) {
      earliest = stall
    }
  }

  earliest
}

fn Schedule.end_stall(edit self, worker: Worker) {
  position = @stalls.find_where(stall => stall.worker == worker) else return
  _ = @stalls.swap_remove(position)
  @signals.push(:wake(worker))
}

// A folder that the caller has entered is no longer read-ahead, and can grow to any size.
fn Schedule.hand_to_caller(edit self, slot: Slot) {
  if @outline.at(slot).listing is some(listing) {
    @budget.return_room(room_held_by(listing))
  } else if @worker_on(slot) is some(worker) {
    @budget.return_room(@reading(worker).room)
    @budget.pass_handle_to_caller()
    @readings[worker] = Reading { folder: slot, purpose: :caller, room: 0 }
    @end_stall(worker)
  }
}

fn Schedule.prune_branch(edit self, top: Slot) {
  if @outline.is_entered(top) { @is_caller_unserved = false }
  for slot in @outline.branch(top) { @give_up(slot) }
  @outline.prune(top)
}

// Frees the room of a folder that's about to be dropped, or cancels its reading.
fn Schedule.give_up(edit self, slot: Slot) {
  if @outline.at(slot).listing is some(listing) {
    if not @outline.is_entered(slot) { @budget.return_room(room_held_by(listing)) }
  } else if @worker_on(slot) is some(worker) {
    @reading(worker).folder = none
    @end_stall(worker)
    @signals.push(:wake(worker))
  }
}

fn Schedule.folder_of(self, worker: Worker) -> Slot {
  @reading(worker).folder else panic("the reading hasn't been canceled")
}

fn Schedule.worker_on(self, slot: Slot) -> Worker? {
  @readings.find_where(reading => reading?.folder == slot)
}

fn Schedule.reading(self, worker: Worker) -> edit Reading {
  @readings[worker] else panic("the worker is busy")
}
