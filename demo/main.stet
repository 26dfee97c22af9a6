// Sizes up a small project. The listings arrive late and out of order, one link forms a loop, and
// the build folder is pruned.
import cores
import ../simulated { Delays, Tree, root }
import ../treewalk { Event, Limits }

const workers = 4

fn project() -> Tree {
  var tree = Tree.new(Delays { typical: 20ms, slow: 200ms, slow_percent: 20 })
  src = tree.add_folder(root, "src")
  tree.add(src, "main.c", :file(1200))
  tree.add(src, "io.c", :file(800))
  tree.add(src, "top", :link(root))
  build = tree.add_folder(root, "build")
  tree.add(tree.add_folder(build, "objects"), "main.o", :file(90_000))
  docs = tree.add_folder(root, "docs")
  tree.add(docs, "guide.md", :file(300))
  tree.add(src, "manual", :link(docs))
  tree.damage(tree.add_folder(root, "lost"))
  tree
}

fn describe(event: Event) -> Text {
  path = if event.path == "" { "." } else { "./{event.path}" }
  match event.kind {
    :file(size) => "{path}, {size} bytes"
    :folder => "{path}/"
    :linked_folder => "{path}/, through a link"
    :link => "{path}, a link"
    :loops_back => "{path}, a loop"
    :finished(totals, :complete) =>
      "{path} has {totals.bytes} bytes in {totals.files.with_noun("file", "files")}"
    :finished(_, :pruned) => "{path} was pruned"
    :finished(_, :unreadable(problem)) => "{path} couldn't be read: {problem.reason}"
  }
}

fn main() {
  source = project()
  with treewalk.Walker = treewalk.new(root, Limits { handles: 4, read_ahead: 1000 }) {
    treewalk.run(
      // Core 0 is this thread, which is left to the caller.
      () => cores.each(1 + workers, core => if core > 0 { treewalk.work(source) }),
      walk => while walk.next() is some(event) {
        Console.print("  ".repeat(event.depth) + describe(event))
        if event.path == "build" { walk.prune(event.path) }
      },
    )
  }
}
