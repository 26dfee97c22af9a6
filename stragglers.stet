// Keeps a stuck call of the source from holding up the rest of the walk.
//
// A call is *stuck* if it doesn't return, even when it's canceled. That looks just like a slow one,
// so nothing here finds out which it is. There are three things that the schedule stops expecting
// of a *straggler*, which is a reading that may be stuck. None of them implies another.
//
// - Its work. A reading that's *lagging* isn't counted among the few workers of pace.stet, so
//   another takes its place.
// - Its room. Nothing waits for the room of one that's *overdue*, so other read-ahead is dropped.
// - Its close. A folder that gave way isn't read ahead again while it's *unclosed*, or it could
//   take one more handle and worker each time.
//
// The first two are guesses from how long a reading has stood still, which is measured in the pages
// that the others have read. They need two thresholds. Lagging only matters when the source answers
// at once, so the rate of pages is known, and a fixed number is about a tick. Room matters at any
// speed, and there a healthy reading sees one page go by for each other that's running. With a slow
// source, waiting for the fixed number would leave a branch without room for many seconds.

import ./listing { Place }
import ./outline { Worker }
import ./reading { Reading }

// Quick workers read about this many pages in a tick.
const pages_until_lagging = 1000

// A round is a page for each reading that's running. With fewer, a page that's just slow would be
// overdue, and a healthy walk would drop folders and read them twice.
const rounds_until_overdue = 16

pub type Stragglers {
  pub readonly now: Size = 0,           // how many pages have been read
  pub readonly lagging: Size = 0,       // how many readings were, as the last tick ended
  unclosed: Map<Worker, Text> = Map(),  // the paths of the readings that gave way
}

pub fn Stragglers.new() -> Stragglers { Stragglers {} }

pub fn Stragglers.count_page(edit self) { @now += 1 }

// A stalled reading is waiting for room and not for the source, so it isn't lagging.
pub fn Stragglers.end_tick(edit self, readings: [Reading?]) {
  @lagging = readings.count(
    each => each is some(reading)
      and reading.room_wanted == 0
      and @now - reading.since > pages_until_lagging
  )
}

// `running` is how many readings there are that aren't stalled.
pub fn Stragglers.is_overdue(self, reading: Reading, running: Int) -> Bool {
  @now - reading.since > rounds_until_overdue * running
}

pub fn Stragglers.note_gave_way(edit self, worker: Worker, take path: Text) {
  @unclosed[worker] = path
}

pub fn Stragglers.note_closed(edit self, worker: Worker) { _ = @unclosed.swap_remove(worker) }

pub fn Stragglers.is_unclosed(self, path: Str) -> Bool { @unclosed.any((_, each) => each == path) }

// This rules out most folders by their names, which are quicker to find than their paths.
pub inline fn Stragglers.may_be_unclosed(self, place: Place) -> Bool {
  @unclosed.any((_, path) => path.ends_with(place.name()))
}
