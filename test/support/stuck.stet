// Prunes a folder whose `open` stays stuck for longer than the 5 s that the runtime gives a
// canceled task. test/quiet.sh checks that nothing is printed.
import cores
import tasks
import ../../simulated { Handle, Tree, root }
import ../../treewalk { FolderId, Page, Source, Unreadable }

type Mounts { tree: Tree }

Mounts is Source {
  fn open(self, path: Str, id: FolderId) -> Handle fails Unreadable {
    if path == "dead" { _ = tasks.uncanceled(forever, () => tasks.sleep(6s)) }
    @tree.open(path, id)
  }

  fn read(self, edit handle: Handle, max_items: Size) -> Page fails Unreadable {
    @tree.read(edit handle, max_items)
  }

  fn close(self, take _handle: Handle) {}
}

fn main() {
  var tree = Tree.new()
  _ = tree.add_folder(root, "dead")
  source = Mounts { tree }
  with treewalk.Walker = treewalk.new(root) {
    treewalk.run(
      () => cores.each(3, core => if core > 0 { treewalk.work(source) }),
      walk => {
        _ = tasks.sleep(200ms)
        walk.prune("dead")
        while walk.next() is not none {}
      },
    )
  }
}
