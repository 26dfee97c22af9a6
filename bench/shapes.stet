// Trees that are hard on a walker in different ways.
import ../simulated { Delays, Tree }
import ../treewalk { FolderId }

pub type Shape =
  | random
  | bushy  // Every folder has ten subfolders and ten files.
  | wide   // The root has all of the folders.
  | deep   // Each folder has one subfolder that goes on down, and one that's empty.
  | late   // Half of the tree is behind a chain of folders, and the other half is known at once.

// Returns a tree with about this many folders. One page in twenty is twenty times as slow.
pub fn build(shape: Shape, folders: Size, delay: Duration) -> Tree {
  delays = Delays { typical: delay, slow: delay * 20, slow_percent: 5 }
  var tree = Tree.new(delays)
  match shape {
    :random => return Tree.random(folders, 1, delays)
    :bushy => grow(edit tree, simulated.root, folders)
    :wide => for n in reverse 1..folders { _ = tree.add_folder(simulated.root, "d{n}") }
    :deep => {
      var bottom = simulated.root
      for _ in 0..folders / 2 {
        _ = tree.add_folder(bottom, "z")
        bottom = tree.add_folder(bottom, "d")
      }
    }
    :late => {
      var bottom = simulated.root
      for _ in 0..100 { bottom = tree.add_folder(bottom, "a") }
      grow(edit tree, bottom, folders / 2)
      grow(edit tree, tree.add_folder(simulated.root, "b"), folders / 2)
    }
  }

  tree
}

fn grow(edit tree: Tree, top: FolderId, folders: Size) {
  var ids: List<FolderId> = [top]
  for n in 1..folders {
    id = tree.add_folder(ids[(n - 1) / 10], "d{n % 10}")
    for file in 0..10 { tree.add(id, "f{file * 7 % 10}", :file(100)) }
    ids.push(id)
  }
}
