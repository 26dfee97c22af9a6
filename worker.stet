// A worker reads the folders that it's given, one at a time.

part of treewalk

// However a worker ends, the walk stops too, so that the caller can't wait for it forever.
unique type Shift { worker: Worker, wake: Notify, page: Size, start: Text } cleanup end_shift()

fn end_shift() { Walker.stop() }

// Tells the task that watches a worker when it mustn't cancel it.
shared port Closing = Flag { set, is_set }

type Flag { is_up: Bool = false }

fn Flag.set(edit self, is_up: Bool) { @is_up = is_up }

fn Flag.is_set(self) -> Bool { @is_up }

// Reads folders from `source`, one at a time, until the walk is over. If it's canceled before that,
// the walk stops.
pub fn work<S: Source>(source: S) uses Walker, tasks {
  claim never uses Draft.finish except [complete, source, Walker]

  (worker, wake, page, start) = Walker.join()
  shift = Shift { worker, wake, page, start }
  var draft = Draft.new(), trail = Trail.new(), handle: S.Handle? = none

  loop {
    job = shift.wait_for_job(proof_only(handle is none)) else return
    trail.follow(job)

    // A task takes as long to start as a small folder does to read, so one watches many folders.
    // `cancel_on_wake` needs none, but a wake that's meant for another key can set it off.
    with Closing = Flag {} {
      tasks.cancel_when(
        () => shift.read_folders(source, edit trail, edit draft, edit handle),
        () => _ = wake.wait_until(() => not Closing.is_set() and Walker.turn(worker) is :give_up),
      )
    }

    draft.clear()
    close(source, edit handle)
  }
}

// A job that was canceled is released by asking for the next, which frees its handle.
fn Shift.wait_for_job(self, is_closed: ProofOnly<Bool>) -> Job? {
  proved require is_closed

  :ok(:read(job)) = @wake.wait_for_item(() => Walker.take_order(@worker)) else return none
  job
}

// Reads one folder after another, until there's none to go on to. If a folder is interrupted, this
// returns with it still open.
fn Shift.read_folders<S: Source>(
  self,
  source: S,
  edit trail: Trail,
  edit draft: Draft,
  edit handle: S.Handle?,
) {
  proved require draft.items == [] and handle is none

  while may_go_on() {
    outcome = @read_listing(source, trail, edit draft, edit handle) catch Unreadable(problem) {
      draft.clear()
      some(Listing.unreadable(problem))
    }

    // A source that's canceled may fail or end early, and neither says anything about the folder.
    listing = outcome else return
    if tasks.is_canceled() { return }

    Closing.set(true)
    close(source, edit handle)
    Closing.set(false)
    job = @hand_in(listing, proof_only(handle is none)) else return
    trail.follow(job)
  }
}

// A source may block and never wait. So a worker yields before each `open` and `read`, which is
// where a cancel arrives and other tasks get their turn. It doesn't if the cancel came during a
// call that was stuck, since the runtime warns of a task that yields long after one.
inline fn may_go_on() -> Bool { not tasks.is_canceled() and tasks.yield_now() }

// The schedule takes the folder's handle to be free from here on.
inline fn Shift.hand_in(self, take listing: Listing, is_closed: ProofOnly<Bool>) -> Job? {
  proved require is_closed

  Walker.finish(@worker, Outcome { listing: Frozen.of(listing) })
}

fn close<S: Source>(source: S, edit handle: S.Handle?) {
  claim handle is none

  as_cleanup(() => if handle.take() is some(opened) { source.close(opened) })
}

inline fn Shift.read_listing<S: Source>(
  self,
  source: S,
  trail: Trail,
  edit draft: Draft,
  edit handle: S.Handle?,
) -> Listing? {
  // Nothing is left over from an earlier folder.
  proved require draft.items == [] and handle is none
  claim if succeeds and result is not none { draft.items == [] }

  handle = source.open(trail.path, trail.lineage[trail.lineage.size - 1])
  edit opened = handle else panic("it was just opened")
  cutoff = Cutoff.of(trail.path, @start)
  spec var pages = List<Page>()
  while may_go_on() {
    var page = source.read(edit opened, @page)
    spec pages += [page]
    if page.items.size > @page { panic("the source returned more than max_items") }
    cutoff.trim(edit page.items)
    draft.add(page.items)
    if page.is_last {
      return complete(edit draft, trail, cutoff, proof_only(pages))
    }

    if not @wait_for_room(draft.size()) { break }
  }

  none
}

// A listing is only made from every page that the source gave, up to the one that it called last.
// It leaves out just the items that a bookmark has passed.
inline fn complete(
  edit draft: Draft,
  trail: Trail,
  cutoff: Cutoff,
  pages: ProofOnly<List<Page>>,
) -> Listing {
  spec items = pages.flat_map(page => page.items).filter(item => cutoff.keeps(item))

  proved require draft.items == items
  proved require pages.last() is some(page) and page.is_last
  claim result.lists(items, trail.lineage) and draft.items == []

  draft.finish(trail.lineage)
}

// Returns false if the folder is no longer wanted. It asks and doesn't rely on the cancel, which
// can take a millisecond to reach a worker that never waits.
fn Shift.wait_for_room(self, items: Size) -> Bool {
  var turn = Walker.ask_for_page(@worker, items)
  if turn is :wait {
    _ = @wake.wait_until(() => {
      turn = Walker.turn(@worker)
      turn is not :wait
    })
  }

  turn is :go
}
