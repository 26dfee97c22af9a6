// Looks before each event of a walk of a million files, on real threads.
import ./support/crew { walk_on }
import ./support/verdict { Wrong, check }
import ../simulated { Tree, root }
import ../treewalk { Event, Totals }

fn main() {
  var tree = Tree.new()
  for n in 0..1000 {
    folder = tree.add_folder(root, "d{n}")
    for file in 0..1000 { tree.add(folder, "f{file}", :file(1)) }
  }

  (count, last) = with treewalk.Walker = treewalk.new(root) {
    walk_on(:threads(4), tree, walk => {
      var taken = 0, latest: Event? = none
      loop {
        seen = walk.peek()
        if walk.next() != seen {
          fail Wrong { what: "the look after {taken} events was wrong" }
        }

        if seen is none { return (taken, latest) }
        taken += 1
        latest = seen
      }
    })
  }

  totals = Totals { files: 1_000_000, folders: 1000, bytes: 1_000_000 }
  check(count == 1_002_002, "there were {count} events")
  ending = Event { path: "", depth: 0, kind: :finished(totals, :complete) }
  check(last == ending, "the root ended wrongly")
}
