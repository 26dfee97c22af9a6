// Looks at the next event without taking it.

import tasks
import ./helpers { describe }
import ./plain { Prune }
import ./samples { after_a, bookmark_after, sample_tree }
import ./simulated { root }
import ./source { Unreadable }
import ./test/support/crew { walk_on }
import ./test/support/events { take_events, take_through }
import ./treewalk { Event, Interrupted, Limits, Totals, Walk, Walker }
import ./watched { Record, Watch, Watched }

with Watch = Record {}

// A test that needs other limits provides its own.
with Walker = treewalk.new(root)

// Takes the rest of the events, and looks three times before each.
fn look_and_take(edit walk: Walk) -> List<Event> {
  var events = List<Event>()
  loop {
    seen = walk.peek()
    expect walk.peek() == seen and walk.peek() == seen and walk.next() == seen
    events.push(seen else return events)
  }
}

test "each look shows the event that's then taken, and after the last there's none" {
  (workers, limits) = each((4, Limits {}), (1, Limits { handles: 1, read_ahead: 0 }))
  tree = sample_tree()
  with Walker = treewalk.new(root, limits) {
    walk_on(:cores(workers), tree, walk => {
      events = look_and_take(edit walk)
      expect events.size == 17 and events == plain.walk(tree)
      expect describe(events[16]) == " complete 6 4 1 63"
      expect walk.peek() is none and walk.peek() is none
    })
  }
}

test "a look shows the whole event" {
  walk_on(:cores(4), Watched { tree: sample_tree() }, walk => {
    take_through(edit walk, "a/b/y")
    totals = Totals { files: 2, bytes: 3 }
    expect walk.peek() == Event { path: "a/b", depth: 2, kind: :finished(totals, :complete) }
    _ = walk.next()
    expect walk.peek() == Event { path: "a/c", depth: 2, kind: :file(4) }
  })
}

test "a look shows that a folder is unreadable, and why" {
  walk_on(:cores(4), Watched { tree: sample_tree(), denied: ["e"] }, walk => {
    take_through(edit walk, "e")
    problem = Unreadable { reason: "denied" }
    denied = Event { path: "e", depth: 1, kind: :finished(Totals {}, :unreadable(problem)) }
    expect walk.peek() == denied and walk.next() == denied
    expect look_and_take(edit walk).map(describe) == [" complete 5 4 1 31"]
  })
}

test "a caller that only looks at the root leaves nothing open" {
  pause = each(0s, 1m)
  walk_on(:cores(4), Watched { tree: sample_tree(), silent: ["a", "d"] }, walk => {
    if pause > 0s { _ = tasks.sleep(pause) }
    expect walk.peek() == Event { path: "", depth: 0, kind: :folder }
  })

  expect Watch.count_open() == 0
}

test "a look that's canceled fails, but an event that's been seen can be had without waiting" {
  walk_on(:cores(4), Watched { tree: sample_tree(), silent: ["d"] }, walk => {
    take_through(edit walk, "a")
    seen = walk.peek()
    expect tasks.limit_waits(0s, () => walk.next()) == seen
    take_through(edit walk, "d")
    tasks.cancel_when(() => expect walk.peek() fails Interrupted {}, () => _ = tasks.sleep(1m))
    walk.prune("d")
    expect walk.peek().map(describe) == "d pruned 0 0 0 0"
  })
}

test "once the workers have stopped, a look fails and doesn't show an end" {
  treewalk.run(
    () => {},
    walk => {
      expect walk.peek()?.path == "" and walk.next()?.path == ""
      expect walk.peek() fails Interrupted {}
    },
  )
}

// Prunes and bookmarks

test "what was only seen isn't delivered or counted, once its folder is pruned" {
  walk_on(:cores(4), Watched { tree: sample_tree() }, walk => {
    take_through(edit walk, "a/b/x")
    expect walk.peek()?.path == "a/b/y"
    walk.prune("a")
    rest = look_and_take(edit walk).map(describe)
    expect rest[0] == "a pruned 1 1 0 1" and rest[1..] == after_a + [" complete 4 4 1 57"]
  })
}

test "any prune after a look acts as if there had been no look" {
  (count, path) = (each(0..=17), each("", "a", "a/b", "a/b/y", "d", "e"))
  tree = sample_tree()
  walk_on(:cores(4), Watched { tree }, walk => {
    _ = take_events(edit walk, count)
    _ = walk.peek()
    walk.prune(path)
    expect look_and_take(edit walk) == plain.walk(tree, [Prune { after: count, path }])[count..]
  })
}

test "a bookmark marks the place before an event that was only seen, in a resumed walk too" {
  count = each(0..=17)
  start = each(0, count)
  tree = sample_tree()
  line = bookmark_after(count)
  with Walker = treewalk.resume(root, bookmark_after(start)) {
    walk_on(:cores(4), Watched { tree }, walk => {
      _ = take_events(edit walk, count - start)
      expect walk.peek() == plain.walk(tree).get(count)
      expect walk.bookmark() == line
    })
  }
}

test "seeing a folder doesn't take the caller inside, so with no read-ahead it isn't opened" {
  with Walker = treewalk.new(root, Limits { read_ahead: 0 }) {
    walk_on(:cores(4), Watched { tree: sample_tree() }, walk => {
      take_through(edit walk, "a.txt")
      expect walk.peek()?.path == "d" and walk.peek()?.path == "d"
      _ = tasks.sleep(1m)
    })
  }

  expect Watch.get().opened == ["", "a", "a/b"]
}
