// Checks that a prune doesn't cost more for a caller that has a great deal read ahead of it.
import tasks
import ./support/crew { walk_on }
import ./support/verdict { check }
import ../simulated { Tree, root }
import ../treewalk { Event, Limits, Walk }

const projects = 100_000

fn name(project: Int) -> Text { project.zero_pad(6) }

fn build() -> Tree {
  var tree = Tree.new()
  for project in 0..projects {
    _ = tree.add_folder(tree.add_folder(tree.add_folder(root, name(project)), "cache"), "old")
  }

  tree
}

// Which folder the caller prunes, each time that it comes to a project.
type Target = nothing | behind | itself | child | grandchild | missing | next | last

fn path_to(target: Target, project: Int) -> Text? {
  match target {
    :nothing => none
    :behind => name(project / 2)
    :itself => name(project)
    :child => "{name(project)}/cache"
    :grandchild => "{name(project)}/cache/old"
    :missing => "{name(project)}/cache/missing"
    :next => name(project + 1)
    :last => name(projects - 1)
  }
}

fn consume(edit walk: Walk, target: Target) -> Duration {
  // This lets the workers get far ahead.
  _ = tasks.sleep(500ms)
  began = Clock.monotonic()
  while walk.next() is some(Event { path, depth, kind }) {
    if depth == 1 and kind is :folder and path.to_int() is some(project) {
      if path_to(target, project) is some(pruned) { walk.prune(pruned) }
    }
  }

  Clock.monotonic() - began
}

fn time(tree: Tree, target: Target) -> Duration {
  with treewalk.Walker = treewalk.new(root, Limits { read_ahead: 10 * projects }) {
    walk_on(:threads(3), tree, walk => consume(edit walk, target))
  }
}

fn main() {
  tree = build()

  // Prunes that each went through the read-ahead would take hundreds of times as long as none.
  limit = 3s + time(tree, :nothing) * 20
  for target in Target.all[1..] {
    taken = time(tree, target)
    Console.print("{target}: {taken.ms()} ms")
    check(taken <= limit, "pruning took over {limit.ms()} ms: {target}")
  }
}
