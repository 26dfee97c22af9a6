// Checks that pruning a long list of folders that have been read ahead is quick, in any order and
// wherever their listings are held.
import random
import tasks
import ./support/crew { walk_on }
import ./support/hooked { Hooked, Hooks }
import ./support/verdict { check }
import ../simulated { Tree, root }
import ../treewalk { EventKind, Limits, Totals, Walk }

const folders = 300_000

type Counter { closed: Size = 0 }

fn Counter.add(edit self) { @closed += 1 }

fn Counter.get(self) -> Size { @closed }

locked port Closed = Counter { add, get }

// Listings are kept in three places, on their way to the caller.
type Stage =
  | before_first_event
  | behind_slow_folder  // The first folder doesn't open until it's pruned, which is done last.
  | inside_root         // The caller has collected them.

type Counted { stage: Stage }

Counted is Hooks {
  fn on_open(self, path: Str) {
    if @stage is :behind_slow_folder and path == name(0) { _ = tasks.sleep(1h) }
  }

  fn on_close(self, _visit: ()) { Closed.add() }
}

type Order = sorted | reversed | mixed

fn name(folder: Size) -> Text { folder.zero_pad(7) }

fn paths_in(order: Order) -> List<Text> {
  var paths = List.filled_by(folders, name), rng = random.new(1)
  if order is :reversed { paths.reverse() }
  if order is :mixed { rng.shuffle(edit paths) }
  paths
}

data Outcome { pruning: Duration, events: Size, last: EventKind }

fn prune_all(edit walk: Walk, paths: [Text], stage: Stage) -> Outcome {
  (held_up, last) = if stage is :behind_slow_folder { (2, name(0)) } else { (0, "none") }
  while Closed.get() < 1 + 2 * folders - held_up and tasks.sleep(10ms) is :woke {}
  events = if stage is :inside_root { 2 } else { 0 }
  for _ in 0..events { _ = walk.next() }

  began = Clock.monotonic()
  for path in paths {
    if path != last { walk.prune(path) }
  }

  walk.prune(last)
  var outcome = Outcome { pruning: Clock.monotonic() - began, events, last: :folder }
  while walk.next() is some(event) {
    outcome.events += 1
    outcome.last = event.kind
  }

  outcome
}

fn walk_with(source: Hooked<Counted>, paths: [Text]) -> Outcome {
  with Closed = Counter {}, treewalk.Walker = treewalk.new(root, Limits { read_ahead: 1_000_000 }) {
    walk_on(:threads(4), source, walk => prune_all(edit walk, paths, source.hooks.stage))
  }
}

fn main() {
  var source = Hooked { tree: Tree.new(), hooks: Counted { stage: :before_first_event } }
  for path in paths_in(:sorted) {
    _ = source.tree.add_folder(source.tree.add_folder(root, path), "sub")
  }

  // These find nothing to remove, so they show how fast this machine is.
  limit = 1s + walk_with(source, paths_in(:mixed).map(path => "{path}/none")).pruning * 3
  for stage in Stage.all {
    source.hooks.stage = stage
    for order in Order.all {
      Outcome { pruning, events, last } = walk_with(source, paths_in(order))
      Console.print("{stage}, {order}: {pruning.ms()} ms")
      check(pruning <= limit, "pruning took over {limit.ms()} ms")
      check(events == 600_002, "there were {events} events")
      check(last == :finished(Totals { folders }, :complete), "the last event was {last}")
    }
  }
}
