// Checks that a walk can be stopped while its source is busy. The source blocks and never waits, as
// a disk does, which a simulated test can't show.
import tasks
import ./support/crew { Crew, walk_on }
import ./support/verdict { check }
import ../treewalk { FolderId, Interrupted, Item, Page, Source, Unreadable, Walk }

type Counter { pages: Size = 0 }

fn Counter.add(edit self) -> Size {
  @pages += 1
  @pages
}

fn Counter.get(self) -> Size { @pages }

locked port Pages = Counter { add, get }

// Each page takes a millisecond, so this is hundreds of times as long as the caller's patience.
const all_pages = 5000
const patience = 20ms

// What the source spends its pages on.
type Busy = many_folders | one_folder | empty_pages

Busy is Source {
  fn open(self, _path: Str, id: FolderId) -> FolderId fails Unreadable { id }

  fn read(self, edit _id: FolderId, _max_items: Size) -> Page fails Unreadable {
    began = Clock.monotonic()
    while Clock.monotonic() - began < 1ms {}
    page = Pages.add()
    if page >= all_pages { return Page { items: [], is_last: true } }
    below = FolderId { number: u64(page) }
    match self {
      :many_folders => Page { items: [Item { name: "a", kind: :folder(below) }], is_last: true }
      :one_folder => Page { items: [Item { name: "f{page}", kind: :file(1) }], is_last: false }
      :empty_pages => Page { items: [], is_last: false }
    }
  }

  fn close(self, take _id: FolderId) {}
}

const crews: List<Crew> = [:tasks(1), :tasks(4), :threads(1), :threads(4)]

// The caller runs out of patience and does one of the first three, or the whole walk is stopped.
type Stop = returning | failing | pruning | deadline | cancel

fn drain(edit walk: Walk) {
  while walk.next() is not none {}
}

fn consume(edit walk: Walk, stop: Stop) {
  if stop is :deadline | :cancel { return drain(edit walk) }
  tasks.limit_waits(patience, () => drain(edit walk)) catch Interrupted(problem) {
    if stop is :failing { fail problem }
  }

  if stop is :pruning {
    walk.prune("")
    _ = tasks.sleep(patience)
    drain(edit walk)
  }
}

fn run(source: Busy, crew: Crew, stop: Stop) {
  with treewalk.Walker = treewalk.new(FolderId { number: 0 }) {
    walk_on(crew, source, walk => consume(edit walk, stop)) catch Interrupted(_) {}
  }
}

fn pages_read(source: Busy, crew: Crew, stop: Stop) -> Size {
  with Pages = Counter {} {
    match stop {
      :returning | :failing | :pruning => run(source, crew, stop)
      :deadline => tasks.limit_waits(patience, () => run(source, crew, stop))
      :cancel => tasks.cancel_when(() => run(source, crew, stop), () => _ = tasks.sleep(patience))
    }

    Pages.get()
  }
}

fn main() {
  for source in Busy.all {
    for crew in crews {
      for stop in Stop.all {
        pages = pages_read(source, crew, stop)
        check(pages < all_pages, "the source was read to its end: {source}, {crew}, {stop}")
      }
    }
  }
}
