// Fails partway through a walk that has no end, and no limit that would make its workers wait. They
// are tasks on the caller's core, so it only returns if they give the caller a turn.
import tasks
import ./support/crew { walk_on }
import ../treewalk { FolderId, Item, Limits, Page, Source, Unreadable }

// Each folder has one subfolder, and takes a while to list without ever waiting.
type Endless { since: MonotonicTime }

Endless is Source {
  fn open(self, _path: Str, id: FolderId) -> FolderId fails Unreadable { id }

  fn read(self, edit id: FolderId, _max_items: Size) -> Page fails Unreadable {
    began = Clock.monotonic()
    if began - @since > 60s { panic("the workers never gave the caller a turn") }
    while Clock.monotonic() - began < 1ms {}
    below = FolderId { number: id.number + 1 }
    Page { items: [Item { name: "a", kind: :folder(below) }], is_last: true }
  }

  fn close(self, take _id: FolderId) {}
}

data Enough {}

fn quit_early(edit walk: treewalk.Walk) {
  for _ in 0..10 { _ = walk.next() }
  _ = tasks.sleep(50ms)
  fail Enough {}
}

fn main() {
  source = Endless { since: Clock.monotonic() }
  with treewalk.Walker = treewalk.new(FolderId { number: 0 }, Limits { read_ahead: 1 << 40 }) {
    walk_on(:tasks(2), source, quit_early) catch Enough(_) {}
  }
}
