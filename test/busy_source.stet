// Checks that a walk can be stopped while its source is busy. The source blocks and never waits, as
// a disk does, which a simulated test can't show.
import cores
import tasks
import ../treewalk { FolderId, Interrupted, Item, Page, Source, Unreadable, Walk }

type Counter { pages: Size = 0 }

fn Counter.add(edit self) -> Size {
  @pages += 1
  @pages
}

fn Counter.get(self) -> Size { @pages }

locked port Pages = Counter { add, get }

// Each page takes a millisecond, so this is hundreds of times as long as the caller's patience.
const all_pages = 5000
const patience = 20ms

// The root is one huge folder.
data Busy {}

Busy is Source {
  fn open(self, _path: Str, id: FolderId) -> FolderId fails Unreadable { id }

  fn read(self, edit _id: FolderId, _max_items: Size) -> Page fails Unreadable {
    began = Clock.monotonic()
    while Clock.monotonic() - began < 1ms {}
    page = Pages.add()
    Page { items: [Item { name: "f{page}", kind: :file(1) }], is_last: page >= all_pages }
  }

  fn close(self, take _id: FolderId) {}
}

type Crew = one_task | one_thread

fn work(crew: Crew, source: Busy) {
  match crew {
    :one_task => treewalk.work(source)
    :one_thread => cores.each(2, core => if core > 0 { treewalk.work(source) })
  }
}

fn consume(edit walk: Walk) {
  tasks.limit_waits(patience, () => while walk.next() is not none {})
}

fn pages_read(crew: Crew) -> Size {
  with Pages = Counter {}, treewalk.Walker = treewalk.new(FolderId { number: 0 }) {
    treewalk.run(() => work(crew, Busy {}), consume) catch Interrupted(_) {}
    Pages.get()
  }
}

fn main() -> u8 {
  var code: u8 = 0
  for crew in Crew.all {
    if pages_read(crew) >= all_pages {
      Log.line("the source was read to its end, by {crew}")
      code = 1
    }
  }

  code
}
