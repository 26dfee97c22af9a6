// Looks before each event of a walk of a million files, on real threads.
import cores
import ../simulated { Tree, root }
import ../treewalk { Event, Totals }

data Wrong { what: Text }

fn main() {
  var tree = Tree.new()
  for n in 0..1000 {
    folder = tree.add_folder(root, "d{n}")
    for file in 0..1000 { tree.add(folder, "f{file}", :file(1)) }
  }

  (count, last) = with treewalk.Walker = treewalk.new(root) {
    treewalk.run(
      () => cores.each(5, core => if core > 0 { treewalk.work(tree) }),
      walk => {
        var taken = 0, latest: Event? = none
        loop {
          seen = walk.peek()
          if walk.next() != seen { fail Wrong { what: "the look after {taken} events" } }
          if seen is none { return (taken, latest) }
          taken += 1
          latest = seen
        }
      },
    )
  }

  totals = Totals { files: 1_000_000, folders: 1000, bytes: 1_000_000 }
  if count != 1_002_002 { fail Wrong { what: "the count of {count} events" } }
  if last != Event { path: "", depth: 0, kind: :finished(totals, :complete) } {
    fail Wrong { what: "the root's ending" }
  }
}
