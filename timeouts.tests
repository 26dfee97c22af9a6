// Callers whose waits are timed out or canceled, and that try again.

import random
import sim
import tasks
import ./helpers { Few, Room, should_give_up, until_stopped }
import ./plain
import ./simulated { Delays, Tree, root }
import ./test/support/crew { Crew, walk_on }
import ./treewalk { Event, Interrupted, Limits, Walk, Walker, start_trial }
import ./watched { Record, Watch, Watched }

with Watch = Record {}
with Walker = treewalk.new(root)

fn ask(edit walk: Walk, only_looks: Bool) -> Event? {
  if only_looks { walk.peek() } else { walk.next() }
}

// Throws away whatever a call that was cut short returned, and asks again.
fn insist(edit walk: Walk, patience: Duration, only_looks: Bool = false) -> Event? {
  loop {
    got = tasks.within(patience, () => ask(edit walk, only_looks)) catch Interrupted(_) { continue }
    if got is :whole(next) { return next }
  }
}

test "a caller that tries again after each timeout misses nothing" {
  set_time_limit(120s)
  (crew, patience, looks) =
    (each(Crew.threads(8), Crew.tasks(8)), each(5ms, 1ms), each(false, true))
  tree = Tree.random(5000, 1, Delays { typical: 5ms })
  events = walk_on(crew, tree, walk => {
    var seen = List<Event>()
    loop {
      if looks { _ = insist(edit walk, patience, only_looks: true) }
      seen.push(insist(edit walk, patience) else return seen)
    }
  })

  expect events.size == 59_684 and events.count(event => event.kind is :file(_)) == 49_568
  expect events == plain.walk(tree)
}

type Interruption = deadline | cancel | cancel_beforehand

// Makes one call, and says whether anything in it was interrupted.
fn Interruption.attempt(
  self,
  edit walk: Walk,
  patience: Duration,
  only_looks: Bool,
) -> tasks.Within<Event?> {
  if self is :deadline {
    return tasks.within(patience, () => ask(edit walk, only_looks))
  }

  tasks.cancel_when(
    () => {
      if self is :cancel_beforehand { _ = tasks.sleep(1h) }
      tasks.within(1h, () => ask(edit walk, only_looks))
    },
    () => _ = tasks.sleep(patience),
  )
}

// Takes up to `count` events, by calls that are interrupted at random.
fn harass(edit walk: Walk, count: Size, seed: u64) -> List<Event> {
  var rng = random.new(seed), events = List<Event>()
  while events.size < count {
    // A caller also pauses behind workers that seem quick.
    if rng.below(4) == 0 { start_trial() }
    (how, only_looks) = (Interruption.all[rng.below(3)], rng.chance(0.3))
    patience = [1us, 30us, 1ms, 3ms][rng.below(4)]
    got = how.attempt(edit walk, patience, only_looks) catch Interrupted(_) { continue }
    expect got is :whole(_)
    if got is :whole(next) and not only_looks { events.push(next else break) }
  }

  events
}

test "a call either fails or is whole, whichever of its waits is interrupted, and however" (
  seed: u64,
  has_threads: Bool,
  workers: Few,
  page: Few,
  read_ahead: Room,
  stop_after: Room,
) {
  sim.set_max_delay(0ms)
  crew: Crew = if has_threads { :threads(workers) } else { :tasks(workers) }
  var tree = plain.tangled_tree(seed)
  tree.delays = Delays { slow: 3ms, slow_percent: 70, seed }
  limits = Limits { page, read_ahead }
  (before, line) = with Walker = treewalk.new(root, limits) {
    walk_on(crew, tree, walk => (harass(edit walk, stop_after, seed), walk.bookmark()))
  }

  after = with Walker = treewalk.resume(root, line, limits) {
    walk_on(crew, tree, walk => harass(edit walk, Size.largest(), seed))
  }

  expect before + after == plain.walk(tree)
}

test "a call that needs no wait gives its event, even with no time left" {
  (is_quick, only_looks) = (each(false, true), each(false, true))
  tree = Tree.random(30, 1, Delays { typical: 5ms })
  walk_on(
    :threads(2),
    tree,
    walk => for event in plain.walk(tree) {
      _ = tasks.sleep(1m)
      if is_quick { start_trial() }
      expect tasks.limit_waits(0s, () => ask(edit walk, only_looks)) == event
      if only_looks { _ = walk.next() }
    },
  )
}

// Walks that stop

test "a caller that tries again is told when the workers have been canceled" {
  crew = each(Crew.threads(4), Crew.tasks(4))
  tree = Tree.random(5000, 1, Delays { typical: 5ms })
  expected = plain.walk(tree)
  treewalk.run(
    () => tasks.cancel_when(() => crew.work(tree), () => _ = tasks.sleep(100ms)),
    walk => {
      (events, timeouts) = until_stopped(edit walk, 200ms)
      expect timeouts == 0 and 0 < events.size < expected.size
      expect events == expected[..events.size]
      for only_looks in [false, true] {
        expect ask(edit walk, only_looks) fails Interrupted {}
        expect should_give_up(walk)
      }
    },
  )
}

test "but not when a folder is just slow to open" {
  sim.set_max_delay(0ms)
  source = Watched { tree: Tree.new(), opening: :stuck(1s) }
  (events, timeouts) = walk_on(:tasks(1), source, walk => until_stopped(edit walk, 200ms))

  expect timeouts >= 4 and events == plain.walk(source.tree)
}

type Stop = cancel | deadline | one_worker

fn Stop.work(self, crew: Crew, tree: Tree, time: Duration) {
  match self {
    :cancel => tasks.cancel_when(() => crew.work(tree), () => _ = tasks.sleep(time))
    :deadline => tasks.limit_waits(time, () => crew.work(tree))
    :one_worker =>
      _ = tasks.all(() => crew.work(tree), () => tasks.limit_waits(time, () => treewalk.work(tree)))
  }
}

test "a failure says that the walk has stopped just if it has, however the wait ended" (
  seed: u64,
  has_threads: Bool,
  workers: Few,
  stop: Stop,
  moment: Room,
) {
  sim.set_max_delay(0ms)
  crew: Crew = if has_threads { :threads(workers) } else { :tasks(workers) }
  tree = plain.tangled_tree(seed)
  expected = plain.walk(tree)
  (began, lifetime) = (Clock.monotonic(), 1ms * moment)
  treewalk.run(
    () => stop.work(crew, tree, lifetime),
    walk => {
      var rng = random.new(seed), taken = 0
      while Clock.monotonic() - began < lifetime + 10ms {
        _ = tasks.sleep(100us)
        (how, only_looks) = (Interruption.all[rng.below(3)], rng.chance(0.3))
        asked = Clock.monotonic() - began
        got = how.attempt(
          edit walk,
          [0s, 1us, 3ms][rng.below(3)],
          only_looks,
        ) catch Interrupted(_) {
          if Clock.monotonic() - began < lifetime { expect not should_give_up(walk) }
          if asked > lifetime { expect should_give_up(walk) }
          continue
        }

        :whole(next) | :cut_short(next) = got
        expect next == expected.get(taken)
        if not only_looks { taken += 1 }
      }
    },
  )
}
