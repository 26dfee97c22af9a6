// How a Walk gets its listings and cancels work. It calls its Walker only from here.

part of treewalk

type Feed { walker: WalkerId, batch: Batch }

fn Feed.has_stopped(self) -> Bool { @own_walker().has_stopped() }

inline fn Feed.has_listing(self) -> Bool { not @batch.is_empty() }

// If a deadline or a cancel ends the wait, this fails, even if the listings have just arrived. The
// caller's timeout reports that the call was cut short, so it mustn't go on to take an event.
fn Feed.wait_for_listings(edit self) {
  walker = @own_walker()

  // The system makes this about 50 times as long. Nothing interrupts it, since the call may turn
  // out to need no wait.
  if @batch.should_pause() { _ = as_cleanup(() => tasks.sleep(1us)) }
  edit batch = @batch
  var arrival = walker.collect(edit batch)
  if arrival is :wait(key) {
    _ = key.wait_for_item(() => {
      arrival = walker.collect(edit batch)
      if arrival is :wait(_) { none } else { arrival }
    })
  }

  if arrival is not :collected { fail Interrupted {} }
}

// Returns the listing of the next subfolder of the last of these frames.
inline fn Feed.take_listing(edit self, frames: [Frame]) -> Frozen<Listing> {
  claim result.place is not none

  listing = @batch.next() else panic("the listing has been collected")
  if not is_at_door_of(frames, listing.placed()) {
    panic("the listing is that of the next subfolder")
  }

  @give_back_room()
  listing
}

// The schedule's order is proved, but a proof can't follow a batch through the lock and back.
fn is_at_door_of(frames: [Frame], place: Place) -> Bool {
  place.depth == frames.size
    and if frames.last() is some(parent) {
      place.parent.serial == parent.listing.serial and place.index == parent.next_subfolder
    } else {
      true
    }
}

// Cancels the work beneath a folder whose listing the caller has taken.
inline fn Feed.cancel_inside(edit self, depth: Size) {
  @batch.prune_inside(depth)
  if @batch.is_empty() { @own_walker().prune_front(depth) }
  @give_back_room()
}

// Cancels the work on a folder whose listing the caller hasn't taken, and beneath it.
inline fn Feed.cancel_ahead(edit self, names: [Str]) {
  match @batch.prune_ahead(names) {
    :nothing => {}
    :what_is_beneath => @own_walker().prune_front(names.size)
    :everything => @own_walker().prune_ahead(names.join("/"))
  }

  @give_back_room()
}

inline fn Feed.give_back_room(edit self) {
  if @batch.should_give_back_room() { @own_walker().give_back_room(edit @batch) }
}

// A call of Walker goes to the nearest `with`, which may be another walk's. An OwnWalker stands for
// having checked that it isn't, so don't store one or make one anywhere else.
type OwnWalker {}

// So the compiler refuses a method of Walk that would call Walker in any other way.
claim never uses Walker except [
  run,
  work,
  end_shift,
  Feed.own_walker,
  OwnWalker.has_stopped,
  OwnWalker.collect,
  OwnWalker.give_back_room,
  OwnWalker.prune_front,
  OwnWalker.prune_ahead,
]

// This takes the lock, which is too slow to do for every event or every prune.
fn Feed.own_walker(self) -> OwnWalker {
  if Walker.id() != @walker { panic("a Walk can't be used inside another walk's `with`") }
  OwnWalker {}
}

fn OwnWalker.has_stopped(self) -> Bool { Walker.has_stopped() }

fn OwnWalker.collect(self, edit batch: Batch) -> Arrival { Walker.collect(edit batch) }

fn OwnWalker.give_back_room(self, edit batch: Batch) { Walker.give_back_room(edit batch) }

fn OwnWalker.prune_front(self, depth: Size) { Walker.prune_front(depth) }

fn OwnWalker.prune_ahead(self, path: Str) { Walker.prune_ahead(path) }
