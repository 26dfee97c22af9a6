// Checks that pruning a long list of folders that have been read ahead is quick, in any order.
import cores
import random
import tasks
import ../simulated { Handle, Tree, root }
import ../treewalk { EventKind, FolderId, Limits, Page, Source, Totals, Unreadable, Walk }

const folders = 300_000

type Counter { closed: Size = 0 }

fn Counter.add(edit self) { @closed += 1 }

fn Counter.get(self) -> Size { @closed }

locked port Closed = Counter { add, get }

type Counted { tree: Tree }

Counted is Source {
  fn open(self, path: Str, id: FolderId) -> Handle fails Unreadable { @tree.open(path, id) }

  fn read(self, edit handle: Handle, max_items: Size) -> Page fails Unreadable {
    @tree.read(edit handle, max_items)
  }

  fn close(self, take _handle: Handle) { Closed.add() }
}

type Order = sorted | reversed | mixed

fn paths_in(order: Order) -> List<Text> {
  var paths = List.filled_by(folders, n => n.zero_pad(7)), rng = random.new(1)
  if order is :reversed { paths.reverse() }
  if order is :mixed { rng.shuffle(edit paths) }
  paths
}

data Outcome { pruning: Duration, events: Size, last: EventKind }

fn prune_all(edit walk: Walk, paths: [Text]) -> Outcome {
  while Closed.get() < 1 + 2 * folders and tasks.sleep(10ms) is :woke {}
  began = Clock.monotonic()
  for path in paths { walk.prune(path) }
  var outcome = Outcome { pruning: Clock.monotonic() - began, events: 0, last: :folder }
  while walk.next() is some(event) {
    outcome.events += 1
    outcome.last = event.kind
  }

  outcome
}

fn walk_with(source: Counted, paths: [Text]) -> Outcome {
  with Closed = Counter {}, treewalk.Walker = treewalk.new(root, Limits { read_ahead: 1_000_000 }) {
    treewalk.run(
      () => cores.each(5, core => if core > 0 { treewalk.work(source) }),
      walk => prune_all(edit walk, paths),
    )
  }
}

fn main() -> u8 {
  var tree = Tree.new()
  for name in paths_in(:sorted) { _ = tree.add_folder(tree.add_folder(root, name), "sub") }
  source = Counted { tree }

  // These find nothing to remove, so they show how fast this machine is.
  limit = 1s + walk_with(source, paths_in(:mixed).map(path => "{path}/none")).pruning * 3
  var code: u8 = 0
  for order in Order.all {
    Outcome { pruning, events, last } = walk_with(source, paths_in(order))
    Console.print("{order}: {pruning.ms()} ms")
    if pruning > limit or events != 600_002 or last != :finished(Totals { folders }, :complete) {
      Log.line("{order}: it took over {limit.ms()} ms, or {events} events ending {last} are wrong")
      code = 1
    }
  }

  code
}
