// Whole walks, as a caller sees them.

import random
import sim
import ./helpers { Few, Room, describe, until_stopped }
import ./plain { Prune }
import ./simulated { Delays, Tree, root }
import ./test/support/crew { walk_on }
import ./test/support/events { remaining, take_events }
import ./watched { Record, Watch, Watched, expect_all_closed }

with Watch = Record {}

// A test that needs other limits provides its own.
with Walker = new(root)

// The root has `count` folders, named from 00 up, and each of those has `files` files.
fn flat_tree(count: Size, files: Size, delays: Delays = Delays {}) -> Tree {
  var tree = Tree.new(delays)
  for n in 0..count {
    folder = tree.add_folder(root, n.zero_pad(2))
    for file in 0..files { tree.add(folder, "f{file}", :file(1)) }
  }

  tree
}

test "entries come in sorted depth-first order, with totals, and loops aren't followed" {
  var tree = Tree.new(Delays { typical: 5ms })
  b = tree.add_folder(root, "b")
  tree.add(root, "a.txt", :file(1))
  a = tree.add_folder(root, "a")
  tree.add(a, "to b", :link(b))
  tree.add(b, "to a", :link(a))
  tree.add(b, "gone", :link(none))
  tree.add(b, "data", :file(10))
  expect walk_on(:cores(4), Watched { tree }, remaining).map(describe) == [
    "/",
    "a/",
    "a/to b@/",
    "a/to b/data",
    "a/to b/gone@",
    "a/to b/to a@loop",
    "a/to b complete 1 0 2 10",
    "a complete 1 1 2 10",
    "a.txt",
    "b/",
    "b/data",
    "b/gone@",
    "b/to a@/",
    "b/to a/to b@loop",
    "b/to a complete 0 0 1 0",
    "b complete 1 1 2 10",
    " complete 3 4 4 21",
  ]
}

test "any limits and any order of threads give the plain walk's events" (
  seed: u64,
  threads: Few,
  handles: Few,
  page: Few,
  read_ahead: Room,
) {
  source = Watched { tree: plain.tangled_tree(seed) }
  limits = Limits { handles, read_ahead, page }
  events = with Walker = new(root, limits) {
    simulate(only: [], () => walk_on(:cores(threads), source, remaining))
  }

  expect events == plain.walk(source.tree)
  expect_all_closed(most_at_once: handles)
}

// Every folder has these pages. A handle counts how many it has given.
type Paged { pages: List<List<Item>> }

Paged is Source {
  fn open(self, _path: Str, _id: FolderId) -> Size fails Unreadable { 0 }

  fn read(self, edit given: Size, _max_items: Size) -> Page fails Unreadable {
    given += 1
    Page { items: @pages[given - 1], is_last: given == @pages.size }
  }

  fn close(self, take _given: Size) {}
}

test "any page may be empty, and a name that a later page repeats is delivered once" {
  first_b = Item { name: "b", kind: :file(2) }
  (a, second_b) = (Item { name: "a", kind: :file(1) }, Item { name: "b", kind: :file(9) })
  source = Paged { pages: [[], [first_b], [], [a, second_b], []] }
  expect walk_on(:tasks(1), source, remaining).map(describe) == ["/", "a", "b", " complete 2 0 0 3"]
}

test "a page can have no limit" {
  tree = flat_tree(3, 2)
  with Walker = new(root, Limits { page: Size.largest() }) {
    expect walk_on(:tasks(1), tree, remaining) == plain.walk(tree)
  }
}

test "each limit can be anywhere in its range" {
  largest = Size.largest()
  limits = Limits {
    handles: each(1, 4, largest),
    read_ahead: each(0, 20, largest - 1, largest),
    page: each(1, largest / 2, largest - 1, largest),
  }

  tree = plain.tangled_tree(1)
  with Walker = new(root, limits) {
    expect walk_on(:tasks(4), tree, remaining) == plain.walk(tree)
  }
}

test "workers can be tasks on the caller's own core" {
  tree = Tree.random(100, 1, Delays { typical: 2ms })
  events = walk_on(:tasks(8), tree, remaining)
  expect events == plain.walk(tree)
}

test "read-ahead stops near its limit while the caller is busy" {
  // Each folder takes a tenth of the room. Folders start until there's less than a page left for
  // each handle, or half of the room if that's less. Those that are open then still finish.
  (handles, fewest_folders, most_folders) = each((2, 9, 9), (4, 7, 9), (8, 6, 8))
  source = Watched { tree: flat_tree(50, 9) }
  with Walker = new(root, Limits { handles, read_ahead: 100, page: 9 }) {
    walk_on(:cores(4), source, _ => _ = tasks.sleep(1h))
  }

  expect 50 + fewest_folders * 9 <= Watch.get().items_read <= 50 + most_folders * 9
}

test "a branch that's found late is still read in parallel" {
  sim.set_max_delay(0ms)
  var tree = flat_tree(100, 4, Delays { slow: 1s, slow_percent: 100 }), bottom = root
  for _ in 0..20 { bottom = tree.add_folder(bottom, "0") }
  for n in 0..300 { _ = tree.add_folder(bottom, "{n}") }
  began = Clock.monotonic()
  events = with Walker = new(root, Limits { read_ahead: 200, page: 5 }) {
    walk_on(:cores(16), tree, remaining)
  }

  // The root's 21 pages, the chain's 19 folders and its last one's 60 pages can't overlap. The
  // other 400 folders take 27 s on 15 workers, and would take over 300 s if "0" were left with no
  // room.
  expect Clock.monotonic() - began < 100s + 27s
  expect events == plain.walk(tree)
}

test "a source that turns slow gets all of the workers back" {
  sim.set_max_delay(0ms)
  silent = List.filled_by(15, n => "{80 + n}")
  source = Watched { tree: flat_tree(99, 110), silent, closing: :slow(0s) }
  walk_on(:cores(16), source, walk => {
    while (tasks.limit_waits(1m, () => walk.next()) catch Interrupted(_) { none }) is not none {}
    expect Watch.count_open() == 15
  })
}

test "a caller that returns or fails early leaves nothing open" {
  source = Watched { tree: flat_tree(5, 1), silent: ["00", "01"] }
  should_fail = each(false, true)
  began = Clock.monotonic()
  outcome = walk_on(:cores(4), source, walk => {
    _ = tasks.sleep(1m)
    expect walk.next() is not none and Watch.count_open() == 2
    if should_fail { fail Unreadable { reason: "the caller's own" } }
    "returned"
  }) catch Unreadable(problem) {
    problem.reason
  }

  expect outcome == if should_fail { "the caller's own" } else { "returned" }
  expect Watch.count_open() == 0 and Clock.monotonic() - began < 2m
}

test "a caller that fails during a slow read leaves nothing open" {
  tree = Tree.new(Delays { slow: 10s, slow_percent: 100 })
  expect walk_on(:cores(4), Watched { tree, ignores_cancels: true }, walk => {
    tasks.limit_waits(1s, () => remaining(edit walk))
  }) fails Interrupted {}

  expect Watch.get().opened == [""] and Watch.count_open() == 0
}

test "however a caller ends, and however slow the source, every folder is closed" (
  seed: u64,
  events: Room,
  reading: Room,
  closing: Room,
  ignores_cancels: Bool,
  should_fail: Bool,
) {
  var source = Watched {
    tree: plain.tangled_tree(seed),
    closing: :slow(1s * closing),
    ignores_cancels,
  }

  source.tree.delays.slow = 1s * reading
  has_failed = walk_on(:cores(4), source, walk => {
    _ = take_events(edit walk, events)
    if should_fail { fail Unreadable { reason: "the caller's own" } }
    false
  }) catch Unreadable(_) {
    true
  }

  expect has_failed == should_fail and Watch.count_open() == 0
}

test "a walk that runs out of time fails, and doesn't just end" (seed: u64, ms: u8) {
  source = Watched { tree: plain.tangled_tree(seed) }
  expected = plain.walk(source.tree)
  (events, is_whole) = tasks.limit_waits(1ms * ms, () => walk_on(:cores(4), source, walk => {
    var seen = List<Event>()
    while (walk.next() catch Interrupted(_) { return (seen, false) }) is some(event) {
      seen.push(event)
    }

    (seen, true)
  }))

  expect events == expected[..if is_whole { expected.size } else { events.size }]
  expect Watch.count_open() == 0
}

test "a caller can stop waiting, and carry on later" {
  source = Watched { tree: flat_tree(3, 2, Delays { slow: 1s, slow_percent: 100 }) }
  (events, timeouts) = walk_on(:cores(4), source, walk => until_stopped(edit walk, 100ms))

  expect events == plain.walk(source.tree) and timeouts > 10
}

test "a walk with no workers fails, and doesn't hang" {
  with Walker = new(root) {
    expect run(() => {}, remaining) fails Interrupted {}
  }
}

test "a second walk with the same Walker is refused" {
  sim.allow_panics(1)
  tree = flat_tree(1, 1)
  expect tasks.isolated(() => with Walker = new(root) {
    for _ in 0..2 {
      walk_on(:tasks(1), tree, _ => {})
    }
  }) fails tasks.StopReport { .. }
}

// Pruning

fn remaining_with(edit walk: Walk, prunes: [Prune]) -> List<Event> {
  var events = List<Event>()
  loop {
    for prune in prunes {
      if prune.after == events.size { walk.prune(prune.path) }
    }

    events.push(walk.next() else return events)
  }
}

// Each path is any in the tree, so it may be behind the caller, around it or ahead of it.
fn random_prunes(tree: Tree, seed: u64) -> List<Prune> {
  var rng = random.new(seed), prunes = List<Prune>()
  for _ in 0..rng.below(6) {
    events = plain.walk(tree, prunes)
    after = rng.below(events.size + 1)
    near = events[max(after - 1, 0)]
    path = if rng.chance(0.4) { near.path } else { events[rng.below(events.size)].path }
    prunes.push(Prune { after, path })
  }

  prunes
}

test "pruning at any moment gives the plain walk's events, and none from beneath" (
  seed: u64,
  threads: Few,
  handles: Few,
  page: Few,
  read_ahead: Room,
) {
  source = Watched { tree: plain.tangled_tree(seed) }
  prunes = random_prunes(source.tree, seed)
  events = with Walker = new(root, Limits { handles, read_ahead, page }) {
    simulate(
      only: [],
      () => walk_on(:cores(threads), source, walk => remaining_with(edit walk, prunes)),
    )
  }

  for prune in prunes {
    afterward = events[min(prune.after, events.size)..]
    expect not afterward.any(event => plain.is_beneath(event.path, prune.path))
  }

  expect events == plain.walk(source.tree, prunes)
  expect_all_closed(most_at_once: handles)
}

test "so does pruning in a tree that's quick and large enough for a few workers to take over" {
  set_time_limit(120s)
  tree = Tree.random(700, each(1, 2))
  all = plain.walk(tree)

  // Each is a folder as it's delivered, or one that comes a little later.
  var prunes = List<Prune>()
  for at in all.size / 2..all.size - 200 by 500 {
    events = plain.walk(tree, prunes)
    ahead = if prunes.size % 2 == 0 { 0 } else { 100 }
    after =
      at + (events[min(at, events.size)..].find_where(event => event.kind is :folder) else break)
    target = events[min(after + ahead, events.size)..].first_where(event => event.kind is :folder)
    if target is some(event) { prunes.push(Prune { after: after + 1, path: event.path }) }
  }

  events = walk_on(:cores(8), tree, walk => remaining_with(edit walk, prunes))
  expect prunes.size > 1 and events == plain.walk(tree, prunes)
}

fn nested_tree() -> Tree {
  var tree = Tree.new()
  a = tree.add_folder(root, "a")
  x = tree.add_folder(a, "x")
  for name in ["1", "2"] { tree.add(x, name, :file(5)) }
  _ = tree.add_folder(a, "y")
  _ = tree.add_folder(root, "ab")
  tree
}

test "a folder that's pruned from deep inside finishes at once, with the totals so far" {
  prunes = [Prune { after: 4, path: each("a", "a/", "./a") }]
  events =
    walk_on(:cores(4), Watched { tree: nested_tree() }, walk => remaining_with(edit walk, prunes))
  expect events.map(describe) == [
    "/",
    "a/",
    "a/x/",
    "a/x/1",
    "a pruned 1 1 0 5",
    "ab/",
    "ab complete 0 0 0 0",
    " complete 1 3 0 5",
  ]
}

test "a folder that's pruned before it's known is never opened" {
  var source = Watched { tree: nested_tree() }
  source.tree.delays = Delays { slow: 1s, slow_percent: 100 }
  prunes = [Prune { after: 0, path: "a/x" }]
  events = walk_on(:cores(4), source, walk => remaining_with(edit walk, prunes))
  expect events.map(describe).has("a/x pruned 0 0 0 0")
  expect Watch.get().opened.sorted() == ["", "a", "a/y", "ab"]
}

test "a prune goes by its path, which may have empty names and dots, and does nothing to a file" {
  var tree = Tree.new()
  a = tree.add_folder(root, "a")
  b = tree.add_folder(a, "b")
  tree.add(b, "x", :file(1))
  tree.add(b, "y", :file(2))
  tree.add(a, "c", :file(4))
  tree.add(root, "z", :link(a))
  prunes = ["./a//b/", "a/c", "a/../z"].map(path => Prune { after: 0, path })
  events = walk_on(:cores(4), Watched { tree }, walk => remaining_with(edit walk, prunes))
  expect events.map(describe) == [
    "/",
    "a/",
    "a/b/",
    "a/b pruned 0 0 0 0",
    "a/c",
    "a complete 1 1 0 4",
    "z@/",
    "z/b/",
    "z/b/x",
    "z/b/y",
    "z/b complete 2 0 0 3",
    "z/c",
    "z complete 3 1 0 7",
    " complete 4 4 0 11",
  ]
}

test "prunes of folders that turn out not to exist don't pile up" {
  walk_on(:cores(4), Watched { tree: flat_tree(50, 1, Delays { typical: 1ms }) }, walk => {
    while walk.next() is some(event) {
      if event.kind is :folder { walk.prune("{event.path}/cache") }
    }
  })

  expect schedule.pruned_paths(current_schedule()).size <= 1
}

test "pruning cancels the reads that are under way beneath the folder, and no others" {
  source = Watched { tree: nested_tree(), silent: ["a/x", "a/y", "ab"] }
  walk_on(:cores(4), source, walk => {
    _ = tasks.sleep(1m)
    expect Watch.count_open() == 3
    walk.prune("a")
    _ = tasks.sleep(1s)
    expect Watch.count_open() == 1
  })
}

test "so does pruning a folder that the caller is inside, and their handles go to later folders" {
  source = Watched { tree: nested_tree(), silent: ["a/x", "a/y", "ab"] }
  with Walker = new(root, Limits { handles: 3 }) {
    walk_on(:cores(4), source, walk => {
      _ = take_events(edit walk, 3)
      _ = tasks.sleep(1m)
      expect Watch.count_open() == 2
      walk.prune("a")
      _ = tasks.sleep(1s)
      expect Watch.count_open() == 1 and Watch.get().opened.has("ab")
    })
  }
}

test "a source that no cancel reaches is asked for no more pages of a pruned folder" {
  sim.set_max_delay(0ms)
  var tree = Tree.new(Delays { slow: 1s, slow_percent: 100 })
  huge = tree.add_folder(root, "huge")
  for n in 0..100 { tree.add(huge, "{n}", :file(1)) }
  with Walker = new(root, Limits { page: 2 }) {
    walk_on(:cores(4), Watched { tree, ignores_cancels: true }, walk => {
      _ = tasks.sleep(5500ms)
      walk.prune("huge")
      _ = tasks.sleep(1h)
    })
  }

  expect Watch.get().items_read == 1 + 5 * 2 and Watch.count_open() == 0
}

test "a folder that's pruned while it's being opened isn't read" {
  sim.set_max_delay(0ms)
  walk_on(:cores(4), Watched { tree: flat_tree(1, 5), opening: :stuck(1s) }, walk => {
    _ = tasks.sleep(1500ms)
    walk.prune("00")
    _ = tasks.sleep(1h)
  })

  expect Watch.get().opened == ["", "00"] and Watch.count_open() == 0
  expect Watch.get().items_read == 1
}

test "whenever a folder is pruned, no read begins there afterward" (
  seed: u64,
  page: Few,
  opening: Few,
  moment: Room,
  ignores_cancels: Bool,
) {
  sim.set_max_delay(0ms)
  source = Watched {
    tree: plain.tangled_tree(seed),
    opening: :stuck(2ms * opening),
    ignores_cancels,
  }

  events = plain.walk(source.tree)
  var rng = random.new(seed)
  folder = events[rng.below(events.size)].path.cut_last('/').0
  earlier = with Walker = new(root, Limits { page }) {
    walk_on(:cores(4), source, walk => {
      _ = tasks.sleep(3ms * moment)
      walk.prune(folder)
      _ = tasks.sleep(1us)
      asked = Watch.get().asked.size
      _ = remaining(edit walk)
      asked
    })
  }

  expect not Watch.get().asked[earlier..]
    .any(path => path == folder or plain.is_beneath(path, folder))
}

test "a caller can give up on a folder that's taking too long" {
  source = Watched { tree: nested_tree(), silent: ["a"] }
  began = Clock.monotonic()
  events = walk_on(:cores(4), source, walk => {
    _ = take_events(edit walk, 2)
    expect tasks.limit_waits(1m, () => walk.next()) fails Interrupted {}
    walk.prune("a")
    remaining(edit walk)
  })

  expect events.map(describe)
    == ["a pruned 0 0 0 0", "ab/", "ab complete 0 0 0 0", " complete 0 2 0 0"]

  expect Clock.monotonic() - began < 2m
}

// Names are copied a fixed number of bytes at a time, which can end inside another's character.
test "names of any size and in any script are delivered whole" (seed: u64) {
  letters: [Text; 4] = ["a", "é", "語", "🌳"]
  var rng = random.new(seed), tree = Tree.new(), folder = root
  for _ in 0..60 {
    kinds = 1 + rng.below(letters.size)
    name = List.filled_by(1 + rng.below(60), _ => letters[rng.below(kinds)]).join("")
    if rng.below(30) == 0 {
      folder = tree.add_folder(folder, name)
    } else {
      tree.add(folder, name, :file(1))
    }
  }

  expect walk_on(:tasks(1), tree, remaining) == plain.walk(tree)
}
