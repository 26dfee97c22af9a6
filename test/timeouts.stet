// Checks on a real clock that a caller which tries again gets every event, or is told to stop.
import tasks
import ./support/crew { Crew }
import ./support/verdict { check }
import ../simulated { Delays, Tree, root }
import ../treewalk { Event, Interrupted, Walk }

// With no time at all, `within` would call everything cut short.
fn attempt(edit walk: Walk, patience: Duration) -> tasks.Within<Event?> {
  if patience == 0s { return :whole(tasks.limit_waits(0s, () => walk.next())) }
  tasks.within(patience, () => walk.next())
}

fn insist(edit walk: Walk, patience: Duration) -> List<Event> {
  var events = List<Event>()
  loop {
    got = attempt(edit walk, patience) catch Interrupted(_) {
      if walk.has_stopped() or tasks.is_canceled() { return events }
      continue
    }

    if got is :whole(next) { events.push(next else return events) }
  }
}

// The workers are canceled once their `lifetime` is over.
fn events_of(tree: Tree, crew: Crew, patience: Duration, lifetime: Duration = 1h) -> List<Event> {
  with treewalk.Walker = treewalk.new(root) {
    treewalk.run(
      () => tasks.cancel_when(() => crew.work(tree), () => _ = tasks.sleep(lifetime)),
      walk => insist(edit walk, patience),
    )
  }
}

fn main() {
  quick = Tree.random(5000, 1)
  slow = Tree.random(5000, 1, Delays { typical: 5ms })
  expected = events_of(quick, :tasks(8), 1h)
  check(expected.size == 59_684, "with no timeouts there were {expected.size} events")
  for crew in [Crew.threads(8), Crew.tasks(8)] {
    check(events_of(slow, crew, 5ms) == expected, "wrong events: {crew}, with a slow source")
    for patience in [0s, 1us, 50us, 200ms] {
      check(events_of(quick, crew, patience) == expected, "wrong events: {crew}, {patience}")
      start = events_of(slow, crew, patience, lifetime: 100ms)
      is_cut_short = start.size < expected.size and start == expected[..start.size]
      check(is_cut_short, "wrong events: {crew}, {patience}, canceled")
    }
  }
}
