// Callers whose waits are timed out or canceled, and that try again.

import cores
import tasks
import ./plain
import ./simulated { Delays, Tree, root }
import ./treewalk { Event, Interrupted, Walk, Walker }

with Walker = treewalk.new(root)

type Crew = on_threads | on_tasks

fn Crew.work(self, workers: Size, tree: Tree) {
  match self {
    :on_threads => cores.each(1 + workers, core => if core > 0 { treewalk.work(tree) })
    :on_tasks => tasks.each_index(workers, _ => treewalk.work(tree))
  }
}

// Throws away whatever a call that was cut short returned, and asks again.
fn insist(edit walk: Walk, patience: Duration, only_looks: Bool = false) -> Event? {
  loop {
    got = tasks.within(patience, () => if only_looks {
      walk.peek()
    } else {
      walk.next()
    }) catch Interrupted(_) {
      continue
    }

    if got is :whole(next) { return next }
  }
}

test "a caller that tries again after each timeout misses nothing" {
  set_time_limit(120s)
  (crew, patience, looks) = (each(Crew.all), each(5ms, 1ms), each(false, true))
  tree = Tree.random(5000, 1, Delays { typical: 5ms })
  events = treewalk.run(
    () => crew.work(8, tree),
    walk => {
      var seen = List<Event>()
      loop {
        if looks { _ = insist(edit walk, patience, only_looks: true) }
        seen.push(insist(edit walk, patience) else return seen)
      }
    },
  )

  expect events.size == 59_684 and events.count(event => event.kind is :file(_)) == 49_568
  expect events == plain.walk(tree)
}
