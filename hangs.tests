// Walks trees in which some calls of the source hang, with a caller that prunes any folder which
// takes too long.

import random
import sim
import tasks
import ./helpers { Few, Room, describe }
import ./plain { Prune }
import ./samples { after_a, after_x, bookmark_after, to_x, sample_tree }
import ./simulated { Delays, Tree, root }
import ./test/support/crew { walk_on }
import ./test/support/events { remaining, take_events, take_through }
import ./treewalk { Event, Interrupted, Limits, Totals, Walk, Walker }
import ./watched { Call, Holdup, Record, Watch, Watched, expect_all_closed }

with Watch = Record {}

// Returns a source whose calls are only held up where a test says so.
fn mount(tree: Tree) -> Watched { Watched { tree, closing: none } }

data Backup {
  events: List<Event> = [],
  prunes: List<Prune> = [],
  stuck_at_end: Size = 0,  // how many calls were, as the last event arrived
}

fn Backup.pruned(self) -> List<Text> { @prunes.map(prune => prune.path) }

fn Backup.totals(self) -> (Size, Size) {
  some(:finished(Totals { files, folders, .. }, _)) =
    @events.last()?.kind else panic("the walk has ended")

  (files, folders)
}

// Returns the folder whose listing the caller needs for its next event.
fn Backup.awaited(self) -> Text { @events.last()?.path else "" }

// Prunes a folder that doesn't come in time. Returns false at the end of the walk.
fn Backup.step(edit self, edit walk: Walk, patience: Duration) -> Bool {
  next = tasks.limit_waits(patience, () => walk.next()) catch Interrupted(_) {
    @prunes.push(Prune { after: @events.size, path: @awaited() })
    walk.prune(@awaited())
    return true
  }

  @stuck_at_end = Watch.count_stuck()
  @events.push(next else return false)
  true
}

// "a" is slow to open, so "b" is being read ahead by the time that "a/d1" to "a/d6" are known.
fn slow_mount(files_in_b: Size = 20_000) -> Watched {
  var tree = Tree.new(Delays { slow: 100us, slow_percent: 100 })
  (a, b) = (tree.add_folder(root, "a"), tree.add_folder(root, "b"))
  for n in 1..=6 {
    folder = tree.add_folder(a, "d{n}")
    for file in 0..10 { tree.add(folder, "f{file}", :file(1)) }
  }

  for file in 0..files_in_b { tree.add(b, "f{file}", :file(1)) }
  var mounts = mount(tree)
  mounts.holdups[("a", :open)] = :slow(50ms)
  mounts
}

fn dead_mount(files_in_b: Size = 20_000) -> Watched {
  var mounts = slow_mount(files_in_b)
  mounts.holdups[("a/d1", :open)] = :stuck(3s)
  mounts
}

// The caller waits 200 ms at most for a folder beneath "a", until it has pruned `most_prunes`.
fn back_up(mounts: Watched, workers: Size, handles: Size, most_prunes: Size = 6) -> Backup {
  sim.set_max_delay(0ms)
  backup = with Walker = treewalk.new(root, Limits { handles }) {
    walk_on(:cores(workers), mounts, walk => {
      var seen = Backup {}
      loop {
        is_hasty = plain.is_beneath(seen.awaited(), "a") and seen.prunes.size < most_prunes
        if not seen.step(edit walk, if is_hasty { 200ms } else { 1h }) { return seen }
      }
    })
  }

  expect_all_closed(most_at_once: handles)
  expect backup.events == plain.walk(mounts.tree, backup.prunes)
  backup
}

test "only the dead mount is lost, whether it's a handle or a worker that's short" {
  (workers, handles) = each((2, 2), (2, 16), (16, 2))
  backup = back_up(dead_mount(), workers, handles)
  expect backup.pruned() == ["a/d1"]
  expect backup.totals() == (20_050, 8) and backup.stuck_at_end == 1

  // It gives way once, and not again for each of the five folders.
  expect Watch.times_opened("b") == 2
}

test "read-ahead gives way while it's still being read" {
  var mounts = dead_mount(2000)
  mounts.holdups[("b", :read)] = each(Holdup.slow(100ms), Holdup.stuck(100ms))
  backup = back_up(mounts, 2, 2)
  expect backup.pruned() == ["a/d1"] and backup.totals() == (2050, 8)
}

test "it can be a read or a close that's stuck" {
  var mounts = slow_mount()
  if each(Call.read, Call.close) is :read {
    mounts.holdups[("a/d1", :read)] = :stuck(3s)
  } else {
    mounts.holdups[("a/d1", :read)] = :slow(1h)
    mounts.holdups[("a/d1", :close)] = :stuck(3s)
  }

  backup = back_up(mounts, 2, 2)
  expect backup.pruned() == ["a/d1"]
  expect backup.totals() == (20_050, 8) and backup.stuck_at_end == 1
}

test "with one handle, the next folder waits for the stuck one to be closed" {
  backup = back_up(dead_mount(), 2, 1, most_prunes: 1)
  expect backup.pruned() == ["a/d1"] and backup.totals() == (20_050, 8)
  expect Watch.get().overlaps.has(["a/d2"])
}

test "read-ahead gets the stuck folder's handle and worker back once that's closed" {
  var mounts = dead_mount()
  c = mounts.tree.add_folder(root, "c")
  for n in 0..1000 {
    _ = mounts.tree.add_folder(c, "{n}")
    mounts.holdups[("c/{n}", :read)] = :slow(5ms)
  }

  backup = back_up(mounts, 2, 2)
  expect backup.pruned() == ["a/d1"] and backup.totals() == (20_050, 1009)
  expect Watch.get().overlaps.any(paths => paths.count(path => plain.is_beneath(path, "c")) == 2)
}

test "a close that the source protects outlasts a deadline or a cancel on the whole walk" {
  var mounts = mount(Tree.new())
  mounts.holdups[("", :read)] = :stuck(1m)
  mounts.holdups[("", :close)] = :stuck(1m)
  began = Clock.monotonic()
  if each(true, false) {
    tasks.limit_waits(1s, () => wait_for_root(mounts))
  } else {
    tasks.cancel_when(() => wait_for_root(mounts), () => _ = tasks.sleep(1s))
  }

  expect Watch.count_open() == 0 and Clock.monotonic() - began >= 2m
}

fn wait_for_root(mounts: Watched) {
  with Walker = treewalk.new(root) {
    expect walk_on(:tasks(1), mounts, walk => {
      _ = take_events(edit walk, 2)
    }) fails Interrupted {}
  }
}

// Any folder but the root may hang, in any call, so what's being read ahead can be stuck too. A
// healthy folder takes well under a minute, and a stuck call outlasts the walk.
test "a healthy folder is only held up while every handle, or every worker, is stuck" (
  seed: u64,
  workers: Few,
  handles: Few,
  page: Few,
  read_ahead: Room,
) {
  var mounts = mount(plain.tangled_tree(seed)), rng = random.new(seed), dead = Set<Text>()
  for event in plain.walk(mounts.tree) {
    is_readable = event.kind is :finished(_, :complete)
    if is_readable and event.depth > 0 and rng.below(6) == 0 {
      dead.add(event.path)
      mounts.holdups[(event.path, Call.all[rng.below(3)])] = :stuck(240h)
    }
  }

  backup = with Walker = treewalk.new(root, Limits { handles, read_ahead, page }) {
    simulate(only: [], () => walk_on(:cores(workers), mounts, walk => {
      var seen = Backup {}
      while seen.step(edit walk, 1m) {
        if seen.prunes.last() is some(prune) and prune.after == seen.events.size {
          expect dead.has(prune.path) or Watch.count_stuck() == min(workers, handles)
        }
      }

      seen
    }))
  }

  expect_all_closed(most_at_once: handles)
  expect backup.events == plain.walk(mounts.tree, backup.prunes)
}

// Resumes after "a/b/x", with a folder on the way back that takes 3 s to open. Each time that a
// wait runs out, the caller prunes the next of these paths. Returns a bookmark from the first
// timeout.
fn resume_past(stuck: Str, paths: List<Text>) -> (Backup, Text) {
  sim.set_max_delay(0ms)
  var mounts = mount(sample_tree())
  mounts.holdups[(Text(stuck), :open)] = :stuck(3s)
  with Walker = treewalk.resume(root, bookmark_after(to_x), Limits { handles: 2 }) {
    walk_on(:cores(2), mounts, walk => {
      var seen = Backup {}, lines = List<Text>()
      for path in paths {
        expect tasks.limit_waits(200ms, () => walk.next()) fails Interrupted {}
        lines.push(walk.bookmark())
        walk.prune(path)
        expect seen.step(edit walk, 0s)
      }

      while seen.step(edit walk, 200ms) {}
      expect seen.prunes.is_empty() and seen.stuck_at_end == 1
      (seen, lines[0])
    })
  }
}

test "a folder that hangs on the way back to a bookmark can be pruned" {
  (backup, line) = resume_past("a", ["a"])
  expect describe(backup.events[0]) == "a pruned 1 1 0 1"
  expect backup.events[1..].map(describe) == after_a + [" complete 4 4 1 57"]
  expect Watch.most_open() == 2 and Watch.count_open() == 0

  healthy = sample_tree()
  events = with Walker = treewalk.resume(root, line) { walk_on(:tasks(1), healthy, remaining) }

  expect events.map(describe) == after_x()
}

test "a caller that can't tell which one hangs can prune its way up to it" {
  (backup, _) = resume_past("", ["a/b", "a", ""])
  expect backup.events.map(describe)
    == ["a/b pruned 1 0 0 1", "a pruned 1 1 0 1", " pruned 1 2 0 1"]
}

test "a look only waits when asking would, and nothing is lost if that times out" {
  sim.set_max_delay(0ms)
  var mounts = mount(sample_tree())
  mounts.holdups[("d", :open)] = each(Holdup.slow(2s), Holdup.stuck(2s))
  events = plain.walk(mounts.tree)
  with Walker = treewalk.new(root) {
    walk_on(:cores(4), mounts, walk => {
      take_through(edit walk, "a.txt")
      expect tasks.limit_waits(200ms, () => walk.peek()).map(describe) == "d/"
      expect walk.next().map(describe) == "d/"
      expect tasks.limit_waits(200ms, () => walk.peek()) fails Interrupted {}
      expect walk.peek().map(describe) == "d/up@loop"
      for event in events[10..] { expect walk.peek() == event and walk.next() == event }
      expect walk.peek() is none
    })
  }
}

// What a stuck folder costs the rest of the walk

// A chain of folders, "a/a/…/a", ends in `leaves` folders of one file. Beside it are `large`
// folders that have `files` files each, and the `others`, which are empty.
fn late_branch(
  leaves: Size,
  files: Size,
  others: [Text],
  chain: Size = 20,
  large: Size = 10,
) -> Watched {
  var tree = Tree.new(Delays { slow: 2ms, slow_percent: 100 }), bottom = root
  for _ in 0..chain { bottom = tree.add_folder(bottom, "a") }
  for n in 0..leaves { tree.add(tree.add_folder(bottom, "{n}"), "f", :file(1)) }
  for n in 0..large {
    folder = tree.add_folder(root, "usr{n}")
    for file in 0..files { tree.add(folder, "{file}", :file(1)) }
  }

  for name in others { _ = tree.add_folder(root, name) }
  mount(tree)
}

// Returns how long "a" took. The caller prunes the `unwanted` folders at the event "a/a/a" if it's
// early, and otherwise as each is announced.
fn time_branch(
  mounts: Watched,
  limits: Limits,
  unwanted: [Text],
  is_early: Bool,
) -> (Duration, Backup) {
  sim.set_max_delay(0ms)
  began = Clock.monotonic()
  with Walker = treewalk.new(root, limits) {
    walk_on(:cores(16), mounts, walk => {
      var seen = Backup {}, taken = 0s
      while walk.next() is some(event) {
        seen.events.push(event)
        if event.path == "a" { taken = Clock.monotonic() - began }
        for path in unwanted {
          if event.kind is :folder and event.path == if is_early { "a/a/a" } else { path } {
            seen.prunes.push(Prune { after: seen.events.size, path })
            walk.prune(path)
          }
        }
      }

      (taken, seen)
    })
  }
}

test "a stuck folder further on doesn't slow a healthy branch" {
  set_time_limit(120s)
  is_early = each(false, true)
  var mounts = late_branch(6000, 5000, ["zmnt"])
  (healthy, _) = with Watch = Record {} { time_branch(mounts, Limits {}, ["zmnt"], is_early) }
  mounts.holdups[("zmnt", :open)] = :stuck(1h)
  (taken, backup) = time_branch(mounts, Limits {}, ["zmnt"], is_early)
  expect taken <= healthy * 2
  expect backup.events.last().map(describe) == " complete 56000 6031 0 56000"

  expect_all_closed(most_at_once: 16)
  expect Watch.times_opened("zmnt") == 1
}

test "nor does a large page, though large folders further on fill the read-ahead" {
  set_time_limit(120s)
  mounts = late_branch(6000, 5000, ["zmnt"], chain: 4, large: 20)
  (usual, first) = time_branch(mounts, Limits {}, [], false)
  (taken, second) = time_branch(mounts, Limits { page: 1000 }, [], false)
  expect taken <= usual * 2
  expect first.events.last().map(describe) == " complete 106000 6025 0 106000"
  expect second.events == first.events
}

test "a stuck folder that gave way is opened again for a caller that waits for it" {
  set_time_limit(120s)
  sim.set_max_delay(0ms)
  var mounts = late_branch(6000, 5000, ["zmnt"])
  mounts.holdups[("zmnt", :open)] = :stuck(1h)
  backup = with Walker = treewalk.new(root) {
    walk_on(:cores(16), mounts, walk => {
      var seen = Backup {}
      while seen.step(edit walk, if seen.awaited() == "zmnt" { 200ms } else { 1m }) {}
      seen
    })
  }

  expect backup.pruned() == ["zmnt"] and backup.stuck_at_end == 2
  expect backup.events.last().map(describe) == " complete 56000 6031 0 56000"

  expect_all_closed(most_at_once: 16)
  expect Watch.times_opened("zmnt") == 2
}

// A branch may be short of room until a stuck reading is overdue, which takes up to 75 ms here.
// With more handles, this small branch is so quick that the one wait would be over half of its
// time.
type Handles = Int where 4 <= it <= 8

type Pages = Int where 4 <= it <= 40

// Which calls are stuck, and whether their folders come before the large ones or after them.
test "stuck folders cost a branch no more than having that many fewer handles and pages would" (
  first: (Call, Bool),
  others: List<(Call, Bool)>,
  handles: Handles,
  pages: Pages,
  is_early: Bool,
) {
  calls = [first] + others.first_items(3)
  names = List.filled_by(calls.size, n => "{if calls[n].1 { "mnt" } else { "zmnt" }}{n}")
  var limits = Limits { handles, read_ahead: 9 * pages, page: 8 }
  (healthy, _) = with Watch = Record {} {
    time_branch(late_branch(200, 100, []), limits, [], is_early)
  }

  var mounts = late_branch(200, 100, names)
  for n, name in names { mounts.holdups[(name, calls[n].0)] = :stuck(1h) }
  limits.handles += names.size
  limits.read_ahead += 9 * names.size
  (taken, backup) = time_branch(mounts, limits, names, is_early)
  expect taken <= healthy * 3 / 2
  expect backup.events == plain.walk(mounts.tree, backup.prunes)

  expect_all_closed(most_at_once: limits.handles)
  for name in names { expect Watch.times_opened(name) <= 1 }
}
