import cores
import sim
import ./plain
import ./simulated { Delays, Tree, root }
import ./watched { Record, Watch, Watched }

with Watch = Record {}

type Few = Int where 1 <= it <= 6
type Room = Int where 0 <= it <= 40

// A test that needs other limits provides its own.
with Walker = new(root)

fn on_threads<R: Owned, E>(source: Watched, consume: concurrent fn(edit Walk) -> R fails E) -> R
    fails E {
  run(() => cores.each(4, _ => work(source)), consume)
}

fn remaining(edit walk: Walk) -> List<Event> {
  var events = List<Event>()
  while walk.next() is some(event) { events.push(event) }
  events
}

fn describe(event: Event) -> Text {
  match event.kind {
    :file(_) => event.path
    :folder => "{event.path}/"
    :linked_folder => "{event.path}@/"
    :link => "{event.path}@"
    :loops_back => "{event.path}@loop"
    :finished(Totals { files, folders, links, bytes }, ending) =>
      "{event.path} {ending} {files} {folders} {links} {bytes}"
  }
}

// The root has `count` folders, named from 00 up, and each of those has `files` files.
fn flat_tree(count: Size, files: Size, delays: Delays = Delays {}) -> Tree {
  var tree = Tree.new(delays)
  for n in 0..count {
    folder = tree.add_folder(root, n.zero_pad(2))
    for file in 0..files { tree.add(folder, "f{file}", :file(1)) }
  }

  tree
}

test "entries come in sorted depth-first order, with totals, and loops aren't followed" {
  var tree = Tree.new(Delays { typical: 5ms })
  b = tree.add_folder(root, "b")
  tree.add(root, "a.txt", :file(1))
  a = tree.add_folder(root, "a")
  tree.add(a, "to b", :link(b))
  tree.add(b, "to a", :link(a))
  tree.add(b, "gone", :link(none))
  tree.add(b, "data", :file(10))
  expect on_threads(Watched { tree }, remaining).map(describe) == [
    "/",
    "a/",
    "a/to b@/",
    "a/to b/data",
    "a/to b/gone@",
    "a/to b/to a@loop",
    "a/to b complete 1 0 2 10",
    "a complete 1 1 2 10",
    "a.txt",
    "b/",
    "b/data",
    "b/gone@",
    "b/to a@/",
    "b/to a/to b@loop",
    "b/to a complete 0 0 1 0",
    "b complete 1 1 2 10",
    " complete 3 4 4 21",
  ]
}

test "any limits and any order of threads give the plain walk's events" (
  seed: u64,
  threads: Few,
  handles: Few,
  page: Few,
  read_ahead: Room,
) {
  source = Watched { tree: plain.tangled_tree(seed) }
  limits = Limits { handles, read_ahead, page }
  events = with Walker = new(root, limits) {
    simulate(only: [], () => run(() => cores.each(threads, _ => work(source)), remaining))
  }

  expect events == plain.walk(source.tree)
  expect Watch.get().most_open <= handles and Watch.get().open_now == 0
}

test "workers can be tasks on the caller's own core" {
  tree = Tree.random(100, 1, Delays { typical: 2ms })
  events = run(() => tasks.each_index(8, _ => work(tree)), remaining)
  expect events == plain.walk(tree)
}

test "read-ahead stops at its limit while the caller is busy"
    with Walker = new(root, Limits { read_ahead: 100, page: 9 }) {
  source = Watched { tree: flat_tree(50, 9) }
  on_threads(source, walk => {
    _ = walk.next()
    _ = tasks.sleep(1h)
  })

  expect Watch.get().items_read == 50 + 10 * 9
}

test "a caller that returns or fails early leaves nothing open" {
  source = Watched { tree: flat_tree(5, 1), stuck: ["00", "01"] }
  should_fail = each(false, true)
  began = Clock.monotonic()
  outcome = on_threads(source, walk => {
    _ = tasks.sleep(1m)
    expect walk.next() is not none and Watch.get().open_now == 2
    if should_fail { fail Unreadable { reason: "the caller's own" } }
    "returned"
  }) catch Unreadable(problem) {
    problem.reason
  }

  expect outcome == if should_fail { "the caller's own" } else { "returned" }
  expect Watch.get().open_now == 0 and Clock.monotonic() - began < 2m
}

test "a walk that runs out of time fails, and doesn't just end" (seed: u64, ms: u8) {
  source = Watched { tree: plain.tangled_tree(seed) }
  expected = plain.walk(source.tree)
  (events, is_whole) = tasks.limit_waits(1ms * ms, () => on_threads(source, walk => {
    var seen = List<Event>()
    while (walk.next() catch Interrupted(_) { return (seen, false) }) is some(event) {
      seen.push(event)
    }

    (seen, true)
  }))

  expect events == expected[..if is_whole { expected.size } else { events.size }]
  expect Watch.get().open_now == 0
}

test "a caller can stop waiting, and carry on later" {
  source = Watched { tree: flat_tree(3, 2, Delays { slow: 1s, slow_percent: 100 }) }
  (events, timeouts) = on_threads(source, walk => {
    var seen = List<Event>(), late = 0
    loop {
      next = tasks.limit_waits(100ms, () => walk.next()) catch Interrupted(_) {
        late += 1
        continue
      }

      seen.push(next else return (seen, late))
    }
  })

  expect events == plain.walk(source.tree) and timeouts > 10
}

test "a walk with no workers fails, and doesn't hang" {
  with Walker = new(root) {
    expect run(() => {}, remaining) fails Interrupted {}
  }
}
