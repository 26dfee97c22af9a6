// Checks on a real clock that a caller which tries again gets every event, or is told to stop.
import cores
import tasks
import ../simulated { Delays, Tree, root }
import ../treewalk { Event, Interrupted, Walk }

type Crew = on_threads | on_tasks

fn Crew.work(self, tree: Tree) {
  match self {
    :on_threads => cores.each(9, core => if core > 0 { treewalk.work(tree) })
    :on_tasks => tasks.each_index(8, _ => treewalk.work(tree))
  }
}

// With no time at all, `within` would call everything cut short.
fn attempt(edit walk: Walk, patience: Duration) -> tasks.Within<Event?> {
  if patience == 0s { return :whole(tasks.limit_waits(0s, () => walk.next())) }
  tasks.within(patience, () => walk.next())
}

fn insist(edit walk: Walk, patience: Duration) -> List<Event> {
  var events = List<Event>()
  loop {
    got = attempt(edit walk, patience) catch Interrupted(_) {
      if walk.has_stopped() or tasks.is_canceled() { return events }
      continue
    }

    if got is :whole(next) { events.push(next else return events) }
  }
}

// The workers are canceled once their `lifetime` is over.
fn events_of(tree: Tree, crew: Crew, patience: Duration, lifetime: Duration = 1h) -> List<Event> {
  with treewalk.Walker = treewalk.new(root) {
    treewalk.run(
      () => tasks.cancel_when(() => crew.work(tree), () => _ = tasks.sleep(lifetime)),
      walk => insist(edit walk, patience),
    )
  }
}

fn main() -> u8 {
  quick = Tree.random(5000, 1)
  slow = Tree.random(5000, 1, Delays { typical: 5ms })
  expected = events_of(quick, :on_tasks, 1h)
  var wrong = List<Text>()
  if expected.size != 59_684 { wrong.push("with no timeouts") }
  for crew in Crew.all {
    if events_of(slow, crew, 5ms) != expected { wrong.push("{crew}, with a slow source") }
    for patience in [0s, 1us, 50us, 200ms] {
      if events_of(quick, crew, patience) != expected { wrong.push("{crew}, {patience}") }
      start = events_of(slow, crew, patience, lifetime: 100ms)
      if start.size >= expected.size or start != expected[..start.size] {
        wrong.push("{crew}, {patience}, canceled")
      }
    }
  }

  for what in wrong { Log.line("the events were wrong: {what}") }
  if wrong.is_empty() { 0 } else { 1 }
}
