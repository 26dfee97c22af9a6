// A small tree that several files of tests use, and ways to build others like it.

import tasks
import ./simulated { Tree, root }
import ./test/support/crew { walk_on }
import ./test/support/events { take_events }
import ./treewalk { FolderId, Walker }

// The files of the sample tree, with their sizes. A walk of it has 17 events.
pub const sample_files: List<(Text, u64)> = [
  ("a/b/x", 1),
  ("a/b/y", 2),
  ("a/c", 4),
  ("a.txt", 8),
  ("d/z", 16),
  ("e/w", 32),
]

// "a/b/x" is the fourth event.
pub const to_x = 4

// The events between the end of "a" and the end of the root.
pub const after_a: List<Text> = [
  "a.txt",
  "d/",
  "d/up@loop",
  "d/z",
  "d complete 1 0 1 16",
  "e/",
  "e/w",
  "e complete 1 0 0 32",
]

// All of the events after "a/b/x".
pub fn after_x() -> List<Text> {
  in_a: List<Text> = ["a/b/y", "a/b complete 2 0 0 3", "a/c", "a complete 3 1 0 7"]
  in_a + after_a + [" complete 6 4 1 63"]
}

// Adds these files beneath `top`, and returns the folders by path. If "d" is one, it gets a link
// back to `top`, named "up".
pub fn plant(edit tree: Tree, top: FolderId, sizes: [(Text, u64)]) -> Map<Text, FolderId> {
  var folders = Map<Text, FolderId>()
  for (path, size) in sizes {
    names = path.split('/').list()
    var parent = top
    for depth in 1..names.size {
      parent = folders.get_or_insert_by(
        names[..depth].join("/"),
        () => tree.add_folder(parent, Text(names[depth - 1])),
      )
    }

    tree.add(parent, Text(names[names.size - 1]), :file(size))
  }

  if folders.get("d") is some(d) { tree.add(d, "up", :link(top)) }
  folders
}

pub fn sample_tree() -> Tree { tree_of(sample_files) }

pub fn tree_of(sizes: [(Text, u64)]) -> Tree {
  var tree = Tree.new()
  _ = plant(edit tree, root, sizes)
  tree
}

// Returns a bookmark in the sample tree. The caller takes this many events, pauses while the
// workers read ahead, and then prunes these paths.
pub fn bookmark_after(events: Size, prunes: List<Text> = [], pause: Duration = 0s) -> Text {
  tree = sample_tree()
  with Walker = treewalk.new(root) {
    walk_on(:tasks(4), tree, walk => {
      _ = take_events(edit walk, events)
      if pause > 0s { _ = tasks.sleep(pause) }
      for path in prunes { walk.prune(path) }
      walk.bookmark()
    })
  }
}
