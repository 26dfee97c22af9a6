// Walks a tree in sorted depth-first order, while workers read folders ahead of the caller.
//
//     with treewalk.Walker = treewalk.new(root) {
//       treewalk.run(
//         () => cores.each(9, core => if core > 0 { treewalk.work(source) }),
//         walk => while walk.next() is some(event) { Console.print(event.path) },
//       )
//     }
//
// The program starts the threads, since a package that did so would need all of its rights.

pub module

part coordinator, stream, feed, pruning, resuming, worker, specs/stream, proofs/stream

import tasks { Notify }
import ./batch { Batch }
import ./bookmark { Bookmark, Cutoff, Level }
import ./budget
import ./listing { Draft, Entry, Listing, Place }
import ./outline { Job, Worker }
import ./pace
import ./prunes { Prunes, is_earlier, names_in }
import ./schedule { Schedule }
import ./source
import ./trail { Trail }

pub trait Source = source.Source
pub type FolderId = source.FolderId
pub type Name = source.Name
pub type Item = source.Item
pub type ItemKind = source.ItemKind
pub type Page = source.Page
pub type Unreadable = source.Unreadable

pub type Limits = budget.Limits
pub type Count = budget.Count
pub type Ending = listing.Ending
pub type BadBookmark = bookmark.BadBookmark

// Gives `consume` the walk's events, while `workers` calls `work` on as many threads or tasks as it
// likes. Once `consume` has returned or failed, whatever is still being read is canceled and
// closed, and this returns or fails in the same way.
pub fn run<R: Owned, E>(workers: fn(), consume: concurrent fn(edit Walk) -> R fails E) -> R fails E
    uses Walker, tasks {
  start = Walker.begin() else panic("each walk needs a Walker of its own")

  // Only the first function of an `all` may start threads.
  (_, exit, _) = tasks.all(
    () => {
      workers()
      Walker.stop()
    },
    () => {
      var walk = Walk.at(start, Walker.id())
      ended = Exit<R, E>.returned(consume(edit walk)) catch e { Exit<R, E>.failed(e) }
      Walker.stop()
      ended
    },
    tick,
  )

  match take exit {
    :returned(result) => result
    :failed(e) => fail e
  }
}

// A caller's failure is held until the workers have ended. Otherwise it would cancel them, which
// leaves a task only 5 s to close its folder.
type Exit<R, E> = returned(R) | failed(E)

// Keeps time for the schedule. It shares the caller's core, so a tick lasts until the caller next
// waits, but a caller that never waits has all the workers that it needs.
fn tick() {
  key = Walker.ticker_key()
  while key.wait_until(() => Walker.is_tick_due()) {
    if key.wait_until(pace.tick, () => Walker.has_stopped()) or tasks.is_canceled() { return }
    Walker.end_tick()
  }
}
