// Callers that start a second walk in the middle of a first.

import runtime
import sim
import tasks
import ./plain { Prune }
import ./simulated { Delays, Tree, root }
import ./treewalk { Event, FolderId, Interrupted, Limits, Totals, Walk, Walker, describe }

// What the first walk has delivered. It's still there after a panic.
type Diary { events: List<Event> = [] }

fn Diary.add(edit self, take event: Event) { @events.push(event) }

fn Diary.get(self) -> List<Event> { @events }

shared port Seen = Diary { add, get }

with Seen = Diary {}

// Returns none at the end of the walk.
fn step(edit walk: Walk) -> Event? {
  event = try walk.next()
  Seen.add(event)
  event
}

fn finish(edit walk: Walk) {
  while step(edit walk) is not none {}
}

fn totals_of(edit walk: Walk) -> Totals {
  var last = Totals {}
  while walk.next() is some(event) {
    if event.kind is :finished(totals, _) { last = totals }
  }

  last
}

fn walking(tree: Tree, consume: concurrent fn(edit Walk) fails Interrupted) {
  treewalk.run(() => tasks.each_index(2, _ => treewalk.work(tree)), consume)
}

// The only panic that's allowed is the one that names the caller's mistake.
fn is_refused(walks: concurrent fn() fails Interrupted) -> Bool {
  sim.allow_panics(1)
  tasks.isolated(walks) catch tasks.StopReport(_) {
    expect runtime.last_stop()?.message == "a Walk can't be used inside another walk's `with`"
    return true
  }

  false
}

// Returns the id of "big", too.
fn movies(delay: Duration) -> (Tree, FolderId) {
  var tree = Tree.new(Delays { slow: delay, slow_percent: 100 })
  big = tree.add_folder(root, "big")
  tree.add(big, "movie", :file(900))
  tree.add(tree.add_folder(big, "sub"), "clip", :file(100))
  tree.add(tree.add_folder(root, "docs"), "note", :file(1))
  (tree, big)
}

test "a folder that's measured by a second walk can only be pruned after that one's scope" {
  (delay, limits) = each((5ms, Limits {}), (0s, Limits { read_ahead: 0 }))
  (moment, expected): (Text, List<Text>) = each(
    ("big", ["/", "big/", "big pruned 0 0 0 0"]),
    ("big/movie", ["/", "big/", "big/movie", "big pruned 1 0 0 900"]),
  )

  is_in_scope = each(true, false)
  (tree, big) = movies(delay)
  was_refused = is_refused(() => with Walker = treewalk.new(root, limits) {
    walking(tree, walk => {
      while step(edit walk)?.path != moment {}
      with Walker = treewalk.new(big, limits) {
        totals = treewalk.run(() => treewalk.work(tree), totals_of)
        expect totals == Totals { files: 2, folders: 1, bytes: 1000 }
        if is_in_scope { walk.prune("big") }
      }

      if not is_in_scope { walk.prune("big") }
      finish(edit walk)
    })
  })

  last = if moment == "big" { " complete 1 2 0 1" } else { " complete 2 2 0 901" }
  rest: List<Text> = ["docs/", "docs/note", "docs complete 1 0 0 1", last]
  expect was_refused == is_in_scope
  expect Seen.get().map(describe)
    == if is_in_scope { expected[..expected.size - 1] } else { expected + rest }
}

fn docs_with(name: Str, size: u64) -> Tree {
  var tree = Tree.new(Delays { slow: 5ms, slow_percent: 100 })
  tree.add(tree.add_folder(root, "docs"), Text(name), :file(size))
  tree
}

test "asking the first walk for events inside the second's scope is refused" {
  (one, two) = (docs_with("one.txt", 1), docs_with("two.txt", 200))
  is_beside_worker = each(true, false)
  expect is_refused(() => with Walker = treewalk.new(root) {
    walking(one, walk => with Walker = treewalk.new(root) {
      treewalk.run(
        () => _ = tasks.all(
          () => if is_beside_worker {
            finish(edit walk) catch Interrupted(_) {}
          },
          () => treewalk.work(two),
        ),
        _ => _ = tasks.sleep(1s),
      )

      finish(edit walk)
    })
  })

  expect Seen.get().map(describe) == ["/"]
}
