// Callers that start a second walk in the middle of a first.

import random
import runtime
import sim
import tasks
import ./helpers { Room, describe }
import ./plain { Prune }
import ./simulated { Delays, Tree, root }
import ./test/support/crew { walk_on }
import ./test/support/events { remaining, root_totals, take_through }
import ./treewalk { Event, FolderId, Interrupted, Limits, Totals, Walk, Walker }

// What the first walk has done. It's still there after a panic.
type Diary { events: List<Event> = [], prunes: List<Prune> = [] }

fn Diary.add(edit self, take event: Event) { @events.push(event) }

fn Diary.note_prune(edit self, path: Str) { @prunes.push(Prune { after: @events.size, path }) }

fn Diary.get(self) -> Diary { self }

shared port Seen = Diary { add, note_prune, get }

with Seen = Diary {}

// Returns none at the end of the walk.
fn step(edit walk: Walk) -> Event? {
  event = try walk.next()
  Seen.add(event)
  event
}

fn finish(edit walk: Walk) {
  while step(edit walk) is not none {}
}

// The only panic that's allowed is the one that names the caller's mistake.
fn is_refused(walks: concurrent fn() fails Interrupted) -> Bool {
  sim.allow_panics(1)
  tasks.isolated(walks) catch tasks.StopReport(_) {
    expect runtime.last_stop()?.message == "a Walk can't be used inside another walk's `with`"
    return true
  }

  false
}

// Returns the id of "big", too.
fn movies(delay: Duration) -> (Tree, FolderId) {
  var tree = Tree.new(Delays { slow: delay, slow_percent: 100 })
  big = tree.add_folder(root, "big")
  tree.add(big, "movie", :file(900))
  tree.add(tree.add_folder(big, "sub"), "clip", :file(100))
  tree.add(tree.add_folder(root, "docs"), "note", :file(1))
  (tree, big)
}

test "a folder that's measured by a second walk can only be pruned after that one's scope" {
  (delay, limits) = each((5ms, Limits {}), (0s, Limits { read_ahead: 0 }))
  (moment, expected): (Text, List<Text>) = each(
    ("big", ["/", "big/", "big pruned 0 0 0 0"]),
    ("big/movie", ["/", "big/", "big/movie", "big pruned 1 0 0 900"]),
  )

  is_in_scope = each(true, false)
  (tree, big) = movies(delay)
  was_refused = is_refused(() => with Walker = treewalk.new(root, limits) {
    walk_on(:tasks(2), tree, walk => {
      while step(edit walk)?.path != moment {}
      with Walker = treewalk.new(big, limits) {
        totals = walk_on(:tasks(1), tree, root_totals)
        expect totals == Totals { files: 2, folders: 1, bytes: 1000 }
        if is_in_scope { walk.prune("big") }
      }

      if not is_in_scope { walk.prune("big") }
      finish(edit walk)
    })
  })

  last = if moment == "big" { " complete 1 2 0 1" } else { " complete 2 2 0 901" }
  rest: List<Text> = ["docs/", "docs/note", "docs complete 1 0 0 1", last]
  expect was_refused == is_in_scope
  expect Seen.get().events.map(describe)
    == if is_in_scope { expected[..expected.size - 1] } else { expected + rest }
}

test "a bookmark can be taken inside a second walk's scope" {
  (tree, big) = movies(each(0s, 5ms))
  line = with Walker = treewalk.new(root) {
    walk_on(:tasks(1), tree, walk => {
      take_through(edit walk, "big/movie")
      before = walk.bookmark()
      with Walker = treewalk.new(big) {
        expect walk_on(:tasks(1), tree, root_totals).bytes == 1000
        expect walk.bookmark() == before
      }

      before
    })
  }

  rest = with Walker = treewalk.resume(root, line) {
    walk_on(:tasks(2), tree, remaining).map(describe)
  }

  expect rest.first() == "big/sub/" and rest.last() == " complete 3 3 0 1001"
}

fn docs_with(name: Str, size: u64) -> Tree {
  var tree = Tree.new(Delays { slow: 5ms, slow_percent: 100 })
  tree.add(tree.add_folder(root, "docs"), Text(name), :file(size))
  tree
}

test "asking the first walk for events inside the second's scope is refused" {
  (one, two) = (docs_with("one.txt", 1), docs_with("two.txt", 200))
  is_beside_worker = each(true, false)
  expect is_refused(() => with Walker = treewalk.new(root) {
    walk_on(:tasks(2), one, walk => with Walker = treewalk.new(root) {
      treewalk.run(
        () => _ = tasks.all(
          () => if is_beside_worker {
            finish(edit walk) catch Interrupted(_) {}
          },
          () => treewalk.work(two),
        ),
        _ => _ = tasks.sleep(1s),
      )

      finish(edit walk)
    })
  })

  expect Seen.get().events.map(describe) == ["/"]
}

test "so is asking the second walk from a closure that was written outside its scope" {
  (one, two) = (docs_with("one.txt", 1), docs_with("two.txt", 200))
  expect is_refused(() => with Walker = treewalk.new(root) {
    // allow(unused-provider): that's the mistake being made.
    walk_on(:tasks(2), one, _ => walk_apart(two, second => finish(edit second)))
  })

  expect Seen.get().events.map(describe) == ["/"]
}

fn walk_apart(tree: Tree, consume: concurrent fn(edit Walk) fails Interrupted) {
  with Walker = treewalk.new(root) { walk_on(:tasks(2), tree, consume) }
}

// Makes this many calls of any kind, and checks each answer against the walk's own tree.
fn use_at_random(edit walk: Walk, tree: Tree, calls: Size, seed: u64) {
  var rng = random.new(seed)
  for _ in 0..calls {
    Diary { events, prunes } = Seen.get()
    expected = plain.walk(tree, prunes)
    match rng.below(10) {
      0 => {
        path = expected[min(events.size + rng.below(8), expected.size - 1)].path
        walk.prune(path)
        Seen.note_prune(path)
      }
      1 => expect walk.peek() == expected.get(events.size)
      2 => expect not walk.has_stopped()
      3 => _ = tasks.sleep(100ms)
      else => expect step(edit walk) == expected.get(events.size)
    }
  }
}

type Scope = never_inside | before_run | beside_worker | after_run

test "whatever is asked of a walk inside another's scope, each answers as if alone or it's refused" (
  seed: u64,
  read_ahead: Room,
  calls_before: Room,
  calls_inside: Room,
  place: Scope,
) {
  (one, two) = (plain.tangled_tree(seed), plain.tangled_tree(seed +% 1))
  limits = Limits { read_ahead, page: 2 }
  expected = plain.walk(two)
  was_refused = is_refused(() => with Walker = treewalk.new(root, limits) {
    walk_on(:tasks(2), one, first => {
      use_at_random(edit first, one, calls_before, seed)
      with Walker = treewalk.new(root, limits) {
        if place is :before_run { use_at_random(edit first, one, calls_inside, ~seed) }
        treewalk.run(
          () => _ = tasks.all(
            () => if place is :beside_worker {
              use_at_random(edit first, one, calls_inside, ~seed) catch Interrupted(_) {
                panic("nothing interrupted the first walk")
              }
            },
            () => treewalk.work(two),
          ),
          second => for event in expected { expect second.next() == event },
        )

        if place is :after_run { use_at_random(edit first, one, calls_inside, ~seed) }
      }

      finish(edit first)
    })
  })

  Diary { events, prunes } = Seen.get()
  if not was_refused { expect events == plain.walk(one, prunes) }
  if place is :never_inside or calls_inside == 0 { expect not was_refused }
}
