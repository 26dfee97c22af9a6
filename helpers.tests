// What the tests of whole walks share. Their trees are in samples.tests, their source is in
// watched.tests, and the walk that they're compared with is in plain.tests.
// test/support/ has the helpers that start a walk and take its events.

import tasks
import ./treewalk { Event, Interrupted, Totals, Walk }

// Generated limits and counts. They're small, so that a tangled tree's 40 items run into them.
pub type Few = Int where 1 <= it <= 6
pub type Room = Int where 0 <= it <= 40

pub fn describe(event: Event) -> Text {
  match event.kind {
    :file(_) => event.path
    :folder => "{event.path}/"
    :linked_folder => "{event.path}@/"
    :link => "{event.path}@"
    :loops_back => "{event.path}@loop"
    :finished(Totals { files, folders, links, bytes }, ending) =>
      "{event.path} {ending} {files} {folders} {links} {bytes}"
  }
}

// Says whether README.md's loop would give up, after a call has failed.
pub fn should_give_up(walk: Walk) -> Bool { walk.has_stopped() or tasks.is_canceled() }

// Tries again after each failure, as README.md does. Returns the events and the number of timeouts.
pub fn until_stopped(edit walk: Walk, patience: Duration) -> (List<Event>, Size) {
  var events = List<Event>(), timeouts: Size = 0
  loop {
    next = tasks.limit_waits(patience, () => walk.next()) catch Interrupted(_) {
      if should_give_up(walk) { return (events, timeouts) }
      timeouts += 1
      expect timeouts < 1000
      continue
    }

    events.push(next else return (events, timeouts))
  }
}
