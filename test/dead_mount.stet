// Checks on real threads that a walk gets past a pruned folder whose `open` blocks, as a dead mount
// does. Both of the other workers are busy further on, with a great deal read ahead between them.
import tasks
import ./support/crew { walk_on }
import ./support/hooked { Hooked, Hooks }
import ./support/verdict { check }
import ../simulated { Tree, root }
import ../treewalk { Interrupted, Limits, Page, Totals, Unreadable, Walk }

const projects = 300_000

// The source waits for the walk's progress and not for the clock, unless it takes this long.
const time_limit = 30s

type Milestones { reached: Set<Text> = Set() }

fn Milestones.reach(edit self, milestone: Str) { _ = @reached.add(Text(milestone)) }

fn Milestones.has(self, milestone: Str) -> Bool { @reached.has(milestone) }

locked port Progress = Milestones { reach, has }

fn block_for(time: Duration) {
  began = Clock.monotonic()
  while Clock.monotonic() - began < time {}
}

fn block_until(milestone: Str) {
  began = Clock.monotonic()
  while not Progress.has(milestone) {
    if Clock.monotonic() - began > time_limit { panic("the walk didn't reach {milestone}") }
    block_for(1ms)
  }
}

type Mounts {}

data Opened { is_long: Bool }

Mounts is Hooks {
  fn on_open(self, path: Str) -> Opened {
    if not path.starts_with("c/") { Progress.reach(path) }
    if path == "a" { block_until("d") }
    if path == "a/dead" { block_until("the end") }
    Opened { is_long: path == "b" or path == "d" }
  }

  fn on_read(
    self,
    opened: Opened,
    _max_items: Size,
    read_page: fn() -> Page fails Unreadable,
  ) -> Page fails Unreadable {
    if not opened.is_long or Progress.has("a/healthy") { return read_page() }
    block_for(1ms)
    Page { items: [], is_last: false }
  }
}

// It has one file in each of "a/dead", "a/healthy", "b", "d" and the projects beneath "c".
fn build() -> Tree {
  var tree = Tree.new()
  (a, c) = (tree.add_folder(root, "a"), tree.add_folder(root, "c"))
  for name in ["dead", "healthy"] { tree.add(tree.add_folder(a, name), "f", :file(1)) }
  for name in ["b", "d"] { tree.add(tree.add_folder(root, name), "f", :file(1)) }
  for n in 0..projects { tree.add(tree.add_folder(c, "{n}"), "f", :file(1)) }
  tree
}

fn back_up(edit walk: Walk) -> Totals {
  var last = Totals {}
  loop {
    next = tasks.limit_waits(20ms, () => walk.next()) catch Interrupted(_) {
      if Progress.has("a/dead") { walk.prune("a/dead") }
      continue
    }

    event = next else break
    if event.kind is :finished(totals, _) { last = totals }
  }

  Progress.reach("the end")
  last
}

fn main() {
  source = Hooked { tree: build(), hooks: Mounts {} }
  for (workers, handles) in [(3, 16), (16, 3)] {
    limits = Limits { handles, read_ahead: 1_000_000 }
    totals = with Progress = Milestones {}, treewalk.Walker = treewalk.new(root, limits) {
      walk_on(:threads(workers), source, back_up)
    }

    is_whole = totals.files == projects + 3 and totals.folders == projects + 6
    check(is_whole, "{workers} workers and {handles} handles gave {totals}")
  }
}
