// A worker reads the folders that it's given, one at a time.

part of treewalk

// However a worker ends, the walk stops too, so that the caller can't wait for it forever.
unique type Shift { worker: Worker, wake: Notify } cleanup Walker.stop()

// Reads folders from `source`, one at a time, until the walk is over. If it's canceled before that,
// the walk stops.
pub fn work<S: Source>(source: S) uses Walker, tasks {
  (worker, wake) = Walker.join()
  shift = Shift { worker, wake }
  var draft = Draft.new()

  // A job that was canceled is released by asking for the next order.
  while wake.wait_for_item(() => Walker.take_order(worker)) is :ok(:read(job)) {
    if shift.list(source, job, edit draft) is some(listing) {
      Walker.finish(worker, Outcome { listing: Frozen.of(listing) })
    }
  }
}

// Opens, reads and closes a folder. Returns none if that was interrupted.
fn Shift.list<S: Source>(self, source: S, job: Job, edit draft: Draft) -> Listing? {
  var handle: S.Handle? = none

  // `cancel_on_wake` would be cheaper, but a wake that's meant for another key can set it off.
  listing = tasks.cancel_when(
    () => {
      outcome = @read_listing(source, job, edit draft, edit handle) catch Unreadable(problem) {
        some(Listing.unreadable(problem))
      }

      // A source that's canceled may fail or end early, and neither says anything about the folder.
      if tasks.is_canceled() { none } else { outcome }
    },
    () => _ = @wake.wait_until(() => Walker.turn(@worker) is :give_up),
  )

  draft.clear()
  as_cleanup(() => if handle.take() is some(opened) { source.close(opened) })
  listing
}

fn Shift.read_listing<S: Source>(
  self,
  source: S,
  job: Job,
  edit draft: Draft,
  edit handle: S.Handle?,
) -> Listing? {
  if not @wait_for_room() { return none }
  handle = source.open(job.route.path, job.route.id)
  edit opened = handle else panic("it was just opened")

  loop {
    page = source.read(edit opened, job.page)
    if page.items.size > job.page { panic("the source returned more than max_items") }
    draft.add(page.items)
    if page.is_last { return draft.finish(job.route.lineage) }

    Walker.ask_for_page(@worker, draft.size())
    if not @wait_for_room() { return none }
  }
}

// Returns false if the folder is no longer wanted. It asks and doesn't rely on the cancel, which
// never reaches a source that blocks.
fn Shift.wait_for_room(self) -> Bool {
  var turn = Walker.turn(@worker)
  if turn is :wait {
    _ = @wake.wait_until(() => {
      turn = Walker.turn(@worker)
      turn is not :wait
    })
  }

  turn is :go and not tasks.is_canceled()
}
