// Times a backup scan with 16 workers and the default limits. The caller looks at each event, and
// prunes about one folder in a hundred as it's delivered. It fails if a single-threaded scan, which
// is made without the delays, sees anything else.
//
//     backup FOLDERS DELAY_MICROSECONDS [ROUNDS [SEED]]
import cores
import ./store
import ./summary { Summary }
import ../simulated { Delays, Tree, root }
import ../treewalk { FolderId, Item, Totals }

const workers = 16

// Says whether to prune the folder that was just added. The top levels are spared, so that most of
// the tree is walked with any seed.
fn should_prune(summary: Summary, depth: Size) -> Bool {
  depth > 2 and (summary.digest >> 32) % 100 == 0
}

fn scan(source: Tree) -> Summary {
  with treewalk.Walker = treewalk.new(root) {
    treewalk.run(
      () => cores.each(1 + workers, core => if core > 0 { treewalk.work(source) }),
      walk => {
        var summary = Summary {}
        while walk.next() is some(event) {
          if event.kind is :finished(totals, _) {
            summary.add_totals(event.path, totals)
          } else if event.depth > 0 {
            summary.add_entry(event.path)
            is_folder = event.kind is :folder | :linked_folder
            if is_folder and should_prune(summary, event.depth) { walk.prune(event.path) }
          }
        }

        summary
      },
    )
  }
}

// allow(may-not-terminate): no folder is entered from inside itself, and a tree has only so many.
fn scan_alone(
  source: Tree,
  path: Str,
  edit lineage: List<FolderId>,
  edit summary: Summary,
) -> Totals {
  var handle = source.open(path, lineage[lineage.size - 1]), totals = Totals {}
  var items: List<Item> = source.read(edit handle, 1 << 40).items
  items.sort_by(item => item.name[..])
  items.dedup_by(item => item.name[..])
  for item in items {
    below: Text = if path == "" { item.name } else { "{path}/{item.name}" }
    summary.add_entry(below)
    match item.kind {
      :file(size) => {
        totals.files += 1
        totals.bytes += size
      }
      :folder(id) | :link(some(id)) if not lineage.has(id) => {
        is_pruned = should_prune(summary, lineage.size)
        lineage.push(id)
        inner = if is_pruned {
          Totals {}
        } else {
          scan_alone(source, below, edit lineage, edit summary)
        }

        _ = lineage.pop()
        summary.add_totals(below, inner)
        totals.files += inner.files
        totals.folders += inner.folders + 1
        totals.links += inner.links
        totals.bytes += inner.bytes
      }
      :folder(_) | :link(_) => totals.links += 1
    }
  }

  totals
}

data Options { folders: Size, delay: Duration, rounds: Size, seed: u64 }

fn read_options() -> Options? {
  args = Env.args()
  folders = try Size.of(try (try args.get(0)).to_int())
  micros = try Size.of(try (try args.get(1)).to_int())
  rounds = if args.size > 2 { try Size.of(try args[2].to_int()) } else { 1 }
  seed: u64 = if args.size > 3 { try args[3].to_u64() } else { 1 }
  Options { folders, delay: 1us * micros, rounds, seed }
}

fn main() -> u8 {
  Options { folders, delay, rounds, seed } = read_options() else {
    Log.line("usage: backup FOLDERS DELAY_MICROSECONDS [ROUNDS [SEED]]")
    return 2
  }

  var source = store.build(folders, seed, Delays {})
  var began = Clock.monotonic(), expected = Summary {}, lineage: List<FolderId> = [root]
  totals = scan_alone(source, "", edit lineage, edit expected)
  expected.add_totals("", totals)
  Console.print("{expected.entries} entries: {(Clock.monotonic() - began).ms()} ms alone")

  source.delays = Delays { typical: delay, slow: delay * 19, slow_percent: 5 }
  for _ in 0..rounds {
    began = Clock.monotonic()
    summary = scan(source)
    Console.print("{(Clock.monotonic() - began).micros()} us with {workers} workers")
    if summary != expected {
      Log.line("the scans disagree")
      return 1
    }
  }

  0
}
