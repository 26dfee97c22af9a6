// Prunes a folder whose `open` stays stuck for longer than the 5 s that the runtime gives a
// canceled task. test/quiet.sh checks that nothing is printed.
import tasks
import ./support/crew { walk_on }
import ./support/hooked { Hooked, Hooks }
import ../simulated { Tree, root }
import ../treewalk

type DeadMount {}

DeadMount is Hooks {
  fn on_open(self, path: Str) {
    if path == "dead" { _ = tasks.uncanceled(forever, () => tasks.sleep(6s)) }
  }
}

fn main() {
  var tree = Tree.new()
  _ = tree.add_folder(root, "dead")
  source = Hooked { tree, hooks: DeadMount {} }
  with treewalk.Walker = treewalk.new(root) {
    walk_on(:threads(2), source, walk => {
      _ = tasks.sleep(200ms)
      walk.prune("dead")
      while walk.next() is not none {}
    })
  }
}
