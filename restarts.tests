// Takes bookmarks, and resumes from them.

import tasks
import ./bookmark { Bookmark, Level }
import ./plain { Prune }
import ./simulated { Tree, root }
import ./source { FolderId }
import ./treewalk { Event, Interrupted, Limits, Totals, Walk, Walker, describe }
import ./watched { Record, Watch, Watched }

with Watch = Record {}

// The ticket's tree.
const files: List<(Text, u64)> = [
  ("a/b/x", 1),
  ("a/b/y", 2),
  ("a/c", 4),
  ("a.txt", 8),
  ("d/z", 16),
  ("e/w", 32),
]

// "a/b/x" is the fourth event.
const to_x = 4

// Adds these files beneath `top`, with a link back to it at "d/up". Returns the folders by path.
fn plant(edit tree: Tree, top: FolderId, sizes: [(Text, u64)]) -> Map<Text, FolderId> {
  var folders = Map<Text, FolderId>()
  for (path, size) in sizes {
    names = path.split('/').list()
    var parent = top
    for depth in 1..names.size {
      parent = folders.get_or_insert_by(
        names[..depth].join("/"),
        () => tree.add_folder(parent, Text(names[depth - 1])),
      )
    }

    tree.add(parent, Text(names[names.size - 1]), :file(size))
  }

  tree.add(folders["d"], "up", :link(top))
  folders
}

fn tree_of(sizes: [(Text, u64)] = files) -> Tree {
  var tree = Tree.new()
  _ = plant(edit tree, root, sizes)
  tree
}

// The caller gives the workers a minute to read ahead, or doesn't, and then prunes these paths.
fn bookmark_after(events: Size, prunes: List<Text> = [], pause: Duration = 0s) -> Text {
  tree = tree_of()
  with Walker = treewalk.new(root) {
    treewalk.run(
      () => tasks.each_index(4, _ => treewalk.work(tree)),
      walk => {
        for _ in 0..events { _ = walk.next() }
        if pause > 0s { _ = tasks.sleep(pause) }
        for path in prunes { walk.prune(path) }
        walk.bookmark()
      },
    )
  }
}

test "a bookmark has the last entry and the totals of each folder that the caller is inside" {
  expect Bookmark.parse(bookmark_after(0)) == Bookmark {}
  expect Bookmark.parse(bookmark_after(1)) == Bookmark { has_begun: true, levels: [Level {}] }
  expect Bookmark.parse(bookmark_after(17)) == Bookmark { has_begun: true }
  expect Bookmark.parse(bookmark_after(to_x)).levels == [
    Level { last: "a", totals: Totals { folders: 1 } },
    Level { last: "b", totals: Totals { folders: 1 } },
    Level { last: "x", totals: Totals { files: 1, bytes: 1 } },
  ]
}

test "it has the prunes that are still ahead, whether they were read ahead or don't exist" {
  pause = each(0s, 1m)
  prunes: List<Text> = ["A", "a/b/w", "a/b/x", "a/b/x/q", "a/b/y", "./e/", "e", "f", "a.txt/q"]
  expect Bookmark.parse(bookmark_after(to_x, prunes, pause)).prunes
    == ["a/b/y", "e", "f", "a.txt/q"]
  expect Bookmark.parse(bookmark_after(to_x, prunes + ["a"], pause)).prunes
    == ["e", "f", "a.txt/q", "a"]
  expect Bookmark.parse(bookmark_after(17, prunes, pause)).prunes.is_empty()
}

test "asking doesn't wait for a source that's stuck" {
  source = Watched { tree: tree_of(), stuck: ["a/b"] }
  line = with Walker = treewalk.new(root) {
    treewalk.run(
      () => treewalk.work(source),
      walk => {
        for _ in 0..3 { _ = walk.next() }
        expect tasks.limit_waits(1s, () => walk.next()) fails Interrupted {}
        asked = Clock.monotonic()
        saved = walk.bookmark()
        expect Clock.monotonic() == asked
        saved
      },
    )
  }

  expect line == bookmark_after(3)
}
