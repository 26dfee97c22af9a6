// Puts a Schedule behind a lock that the caller and the workers share, and wakes whoever it
// signals. The lock is taken a few times for each folder, and never for an entry.

import tasks { Notify }
import ./budget { Limits }
import ./listing { Listing }
import ./outline { Route }
import ./schedule { Schedule, Status, Worker }
import ./source { FolderId }

pub locked port Walker = Coordinator

// Each worker has keys of its own, so that a change wakes only the one that it concerns.
type Keys { wake: Notify, cancel: Notify }

pub port type Coordinator {
  schedule: Schedule,
  page: Size,
  caller_wake: Notify,
  keys: List<Keys> = [],  // by worker
  is_stopped: Bool = false,
}

internal data Job { route: Route, page: Size, cancel: Notify }
internal type Order = read(Job) | stop
internal type Arrival = listed(Frozen<Listing>) | wait(Notify) | stopped

pub fn Coordinator.new(root: FolderId, limits: Limits) -> Coordinator uses tasks {
  Coordinator { schedule: Schedule.new(root, limits), page: limits.page, caller_wake: Notify.new() }
}

// Ends the walk. Workers cancel what they're reading, close it and return.
internal fn Coordinator.stop(edit self) uses tasks {
  if @is_stopped { return }
  @is_stopped = true
  @caller_wake.wake_all()
  for keys in @keys {
    keys.cancel.wake_all()
    keys.wake.wake_all()
  }
}

// For the caller

internal fn Coordinator.enter(edit self, depth: Size) -> Arrival uses tasks {
  if @is_stopped { return :stopped }
  listing = @schedule.enter(depth)
  @send_signals()
  if listing is some(ready) { :listed(ready) } else { :wait(@caller_wake) }
}

internal fn Coordinator.leave(edit self) { @schedule.leave() }

// For a worker

// Returns a new worker's number, and the key that it waits on.
internal fn Coordinator.join(edit self) -> (Worker, Notify) uses tasks {
  wake = Notify.new()
  @keys.push(Keys { wake, cancel: Notify.new() })
  worker = @schedule.add_worker()
  @send_signals()
  (worker, wake)
}

internal fn Coordinator.take_order(edit self, worker: Worker) -> Order? uses tasks {
  if @is_stopped { return :stop }
  if @schedule.status(worker) is :idle { return none }

  // With a new key, a cancel that arrives late can't end the wrong job.
  cancel = Notify.new()
  @keys[worker].cancel = cancel
  :read(Job { route: @schedule.route(worker), page: @page, cancel })
}

// Returns none once the walk has stopped.
internal fn Coordinator.status(self, worker: Worker) -> Status? {
  if @is_stopped { none } else { @schedule.status(worker) }
}

internal fn Coordinator.ask_for_page(edit self, worker: Worker, items: Size) uses tasks {
  @schedule.ask_for_page(worker, items)
  @send_signals(running: worker)
}

internal fn Coordinator.finish(edit self, worker: Worker, take listing: Frozen<Listing>)
    uses tasks {
  if @is_stopped { return }
  @schedule.finish(worker, listing)
  @send_signals(running: worker)
}

// The worker that's `running` looks for its next step by itself.
fn Coordinator.send_signals(edit self, running: Worker? = none) {
  while @schedule.next_signal() is some(signal) {
    match signal {
      :wake(worker) => if worker != running { @keys[worker].wake.wake_all() }
      :wake_caller => @caller_wake.wake_all()
    }
  }
}
