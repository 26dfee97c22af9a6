// Resumes walks of large trees on real threads: a million files, a chain of 20,000 folders, and a
// bookmark that has 100,000 prunes.
import ./support/crew { walk_on }
import ./support/hooked { Hooked, Hooks }
import ./support/verdict { check }
import ../simulated { Tree, root }
import ../treewalk { Totals }

type Paths { opened: Set<Text> = Set() }

fn Paths.note(edit self, path: Str) { _ = @opened.add(Text(path.first_bytes(10))) }

fn Paths.sorted(self) -> List<Text> { @opened.keys().sorted() }

locked port Opened = Paths { note, sorted }

type Logged {}

Logged is Hooks {
  fn on_open(self, path: Str) { Opened.note(path) }
}

// Prunes these paths, walks until it has had this many files, and returns a bookmark.
fn stop_after(tree: Tree, files: Size, prunes: List<Text> = []) -> Text {
  with treewalk.Walker = treewalk.new(root) {
    walk_on(:threads(4), tree, walk => {
      for path in prunes { walk.prune(path) }
      var seen = 0
      while seen < files and walk.next() is some(event) {
        if event.kind is :file(_) { seen += 1 }
      }

      walk.bookmark()
    })
  }
}

// What a resumed walk delivered.
data Rest {
  files: Size = 0,
  complete: Size = 0,
  pruned: Size = 0,
  unreadable: Size = 0,
  totals: Totals = Totals {},  // the root's
}

// Also returns how the paths that were opened begin.
fn resume(take tree: Tree, line: Str) -> (Rest, List<Text>) {
  source = Hooked { tree, hooks: Logged {} }
  with Opened = Paths {}, treewalk.Walker = treewalk.resume(root, line) {
    rest = walk_on(:threads(4), source, walk => {
      var seen = Rest {}
      while walk.next() is some(event) {
        if event.kind is :file(_) { seen.files += 1 }
        :finished(totals, ending) = event.kind else continue
        seen.totals = totals
        match ending {
          :complete => seen.complete += 1
          :pruned => seen.pruned += 1
          :unreadable(_) => seen.unreadable += 1
        }
      }

      seen
    })

    (rest, Opened.sorted())
  }
}

fn million_files() {
  var tree = Tree.new()
  for n in 0..1000 {
    folder = tree.add_folder(root, "d{n.zero_pad(3)}")
    for file in 0..1000 { tree.add(folder, "f{file}", :file(1)) }
  }

  line = stop_after(tree, 989_500)
  check(line.size < 1000, "the bookmark has {line.size} bytes")
  (rest, opened) = resume(tree, line)
  totals = Totals { files: 1_000_000, folders: 1000, bytes: 1_000_000 }
  check(rest == Rest { files: 10_500, complete: 12, totals }, "a million files gave {rest}")
  needed = List.filled_by(12, n => if n == 0 { "" } else { "d{988 + n}" })
  check(opened == needed, "it opened {opened}")
}

// Each folder has a file after its subfolder, so the first file is the one at the bottom.
fn long_chain() {
  depth = 20_000
  var tree = Tree.new(), folder = root
  for _ in 0..depth {
    folder = tree.add_folder(folder, "d")
    tree.add(folder, "f", :file(1))
  }

  line = stop_after(tree, 1)
  (rest, _) = resume(tree, line)
  totals = Totals { files: depth, folders: depth, bytes: depth }
  check(rest == Rest { files: depth - 1, complete: depth + 1, totals }, "the chain gave {rest}")

  (lost, _) = resume(Tree.new(), line)
  so_far = Totals { files: 1, folders: depth, bytes: 1 }
  check(lost == Rest { complete: 1, unreadable: depth, totals: so_far }, "its loss gave {lost}")
}

fn many_prunes() {
  names = List.filled_by(100_000, n => n.zero_pad(6))
  var tree = Tree.new()
  tree.add(root, "050000.txt", :file(1))
  for name in names { tree.add(tree.add_folder(root, name), "f", :file(1)) }

  (rest, opened) = resume(tree, stop_after(tree, 1, names))
  totals = Totals { files: 1, folders: 100_000, bytes: 1 }
  check(rest == Rest { complete: 1, pruned: 49_999, totals }, "the prunes gave {rest}")
  check(opened == [""], "it opened {opened.size} folders")
}

fn main() {
  million_files()
  long_chain()
  many_prunes()
}
