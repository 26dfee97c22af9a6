// Times the walker on real threads, beside a single-threaded walk of the same tree, and fails if
// they disagree or too many handles were open.
//
//     bench SHAPE SIZE DELAY_MICROSECONDS [WORKERS [READ_AHEAD [PRUNE_EVERY]]]
import cores
import ./shapes { Shape }
import ./summary { Summary }
import ../simulated { Handle, Tree, root }
import ../treewalk { FolderId, Item, Limits, Page, Source, Unreadable }

// Says whether to prune the folder that the last entry was in. The top levels are spared.
fn should_prune(summary: Summary, prune_every: Size, depth: Size) -> Bool {
  prune_every > 0 and depth > 3 and summary.entries % prune_every == 0
}

// Returns the number of files beneath the folder.
// allow(may-not-terminate): no folder is entered from inside itself, and a tree has only so many.
fn walk_alone(
  source: Tree,
  prune_every: Size,
  edit path: Text,
  edit lineage: List<FolderId>,
  edit summary: Summary,
) -> Int {
  var handle = source.open(path, lineage[lineage.size - 1]), items = List<Item>()
  loop {
    page = source.read(edit handle, Limits {}.page)
    items.append(take page.items)
    if page.is_last { break }
  }

  items.sort_by(item => item.name[..])
  path_size = path.size
  var files = 0
  for item in items {
    if path_size > 0 { path.push('/') }
    path.add(item.name)
    summary.add_entry_and_folder(path)
    if item.kind is :file(_) { files += 1 }
    if should_prune(summary, prune_every, lineage.size) { break }
    if item.kind is :folder(id) | :link(some(id)) and not lineage.has(id) {
      lineage.push(id)
      files += walk_alone(source, prune_every, edit path, edit lineage, edit summary)
      _ = lineage.pop()
    }

    path.truncate(path_size)
  }

  summary.mix(u64(files))
  files
}

data Handles { open: Int = 0, most_open: Int = 0, opened: Int = 0 }

fn Handles.change(edit self, by: Int) {
  @open += by
  @most_open = max(@most_open, @open)
  if by > 0 { @opened += 1 }
}

fn Handles.get(self) -> Handles { self }

locked port Count = Handles { change, get }

type Counted { inner: Tree }

Counted is Source {
  fn open(self, path: Str, id: FolderId) -> Handle fails Unreadable {
    handle = @inner.open(path, id)
    Count.change(1)
    handle
  }

  fn read(self, edit handle: Handle, max_items: Size) -> Page fails Unreadable {
    @inner.read(edit handle, max_items)
  }

  fn close(self, take _handle: Handle) { Count.change(-1) }
}

fn walk_ahead(source: Counted, workers: Int, limits: Limits, prune_every: Size) -> Summary {
  with treewalk.Walker = treewalk.new(root, limits) {
    treewalk.run(
      () => cores.each(1 + workers, core => if core > 0 { treewalk.work(source) }),
      walk => {
        var summary = Summary {}
        while walk.next() is some(event) {
          if event.kind is :finished(totals, _) {
            summary.mix(u64(totals.files))
          } else if event.depth > 0 {
            summary.add_entry_and_folder(event.path)
            if should_prune(summary, prune_every, event.depth) {
              walk.prune(event.path.cut_last('/').0)
            }
          }
        }

        summary
      },
    )
  }
}

data Options { source: Tree, workers: Int, read_ahead: Size, prune_every: Size }

fn read_options() -> Options? {
  args = Env.args()
  shape = try Shape.from_name("{try args.get(0)}")
  size = try Size.of(try (try args.get(1)).to_int())
  micros = try Size.of(try (try args.get(2)).to_int())
  workers = if args.size > 3 { try args[3].to_int() } else { 16 }
  read_ahead = if args.size > 4 { try Size.of(try args[4].to_int()) } else { Limits {}.read_ahead }
  prune_every = if args.size > 5 { try Size.of(try args[5].to_int()) } else { 0 }
  if size == 0 or not 1 <= workers <= 255 { return none }
  Options { source: shapes.build(shape, size, 1us * micros), workers, read_ahead, prune_every }
}

fn main() -> u8 {
  Options { source, workers, read_ahead, prune_every } = read_options() else {
    Log.line("usage: bench SHAPE SIZE DELAY_MICROSECONDS [WORKERS [READ_AHEAD [PRUNE_EVERY]]]")
    return 2
  }

  began = Clock.monotonic()
  var expected = Summary {}, path = "", lineage: List<FolderId> = [root]
  _ = walk_alone(source, prune_every, edit path, edit lineage, edit expected)
  halfway = Clock.monotonic()

  limits = Limits { read_ahead }
  (summary, handles) = with Count = Handles {} {
    (walk_ahead(Counted { inner: source }, workers, limits, prune_every), Count.get())
  }

  Console.print(
    "{summary.entries} entries: {(halfway - began).ms()} ms alone, "
      + "{(Clock.monotonic() - halfway).ms()} ms with {workers} workers, "
      + "{handles.opened} folders opened, at most {handles.most_open} at once"
  )

  if summary != expected or handles.most_open > limits.handles or handles.open != 0 {
    Log.line("the walks disagree, or the limit on handles was broken")
    return 1
  }

  0
}
