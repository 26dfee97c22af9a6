// The caller's side of a walk, which turns sorted listings into events and adds up the totals.

part of treewalk

// What was delivered from beneath a folder, at any depth.
pub data Totals {
  files: Size = 0,
  folders: Size = 0,  // including those that links led to
  links: Size = 0,    // those that weren't followed, including loops
  bytes: i128 = 0,    // Sparse files can add up to more than 64 bits.
}

pub type EventKind =
  | file(u64)      // with its size in bytes
  | folder         // Its entries follow, and then its `finished`.
  | linked_folder  // the same, for a link that's followed
  | link           // a link with no folder to follow it to
  | loops_back     // It leads to a folder that the walk is already inside, so it isn't followed.
  | finished(Totals, Ending)

// The root has an empty path, and a depth of 0.
pub data Event { path: Text, depth: Size, kind: EventKind }

// The caller's wait was canceled or timed out, or the workers have stopped. `Walk.has_stopped` says
// which. A field here would break every caller's `catch Interrupted {}`.
pub data Interrupted {}

Interrupted is Shown {
  fn text(self) -> Text { "the walk was interrupted" }
}

// The caller's progress through one folder.
type Frame {
  listing: Frozen<Listing>,
  prefix_size: Size,
  next_item: Size = 0,
  next_subfolder: Size = 0,  // the first that the caller hasn't entered
  totals: Totals = Totals {},
  resumed_after: Text = "",  // the last name that an earlier walk delivered here
  opened: ProofOnly<Opening>,
}

type Stage =
  | before_root
  | at_door  // A folder's event has been delivered, and it has no frame yet.
  | inside

pub unique type Walk {
  stage: Stage,
  frames: List<Frame>,  // from the root down
  prefix: Text,         // what the paths start with in the innermost folder that's been delivered
  feed: Feed,
  pruned: Prunes = Prunes.new(),  // only for bookmarks (see pruning.stet)
  way_back: Size? = none,  // While it finds its way back, the depth of the next listing.
  history: ProofOnly<List<Event>> = proof_only([]),  // every event so far
  saved: ProofOnly<List<Level>>,  // those of the bookmark that it was resumed from
}
  claim all_match(@frames, @history) and @is_in_step() and @is_on_its_way()
  claim every method { @saved == old @saved }

pub Walk is Iterator {
  // Returns none after the root has finished. If a wait times out, nothing is lost, and the next
  // call carries on.
  fn next(edit self) -> Event? fails Interrupted uses Walker, tasks {
    claim @history == old @history + if succeeds and result is some(event) { [event] } else { [] }

    // A folder's totals are those of the events since its first, which are all from beneath it. If
    // that first was an earlier walk's, they also have what the bookmark had counted.
    claim if succeeds and result is some(event) and event.kind is :finished(_, _) {
      (any at in 0..old @history.size { finishes(event, (old @history)[at..]) })
        or finishes_saved(event, old @history, @saved)
    }

    // The walk only ends once it has left the root.
    claim if succeeds and result is none { old @frames.size == 0 and old @stage is :inside }

    // If it has no listing to get, it gives what a look shows.
    claim if (old self).is_ready() { succeeds and result == (old self).upcoming() }

    if @stage is :before_root {
      event = root_event()
      @stage = :at_door
      @history = proof_only(@history + [event])
      return event
    }

    @get_ready()
    frame = try @frames.last()
    if frame.next_item < frame.listing.entries.size { @next_entry() } else { @finish_folder() }
  }
}

// Returns what `next` would, and waits or fails when that would, but doesn't take the event. So a
// bookmark marks the place before it, and a prune can still change what comes next.
pub fn Walk.peek(edit self) -> Event? fails Interrupted uses Walker, tasks {
  claim @history == old @history
  claim if succeeds { @is_ready() and result == @upcoming() }
  claim if (old self).is_ready() { succeeds and identical(self, old self) }

  @get_ready()
  @upcoming()
}

// After `next` or `peek` has failed, says whether the walk has stopped for good. If it hasn't, only
// that call's wait ended. It never waits.
pub fn Walk.has_stopped(self) -> Bool uses Walker { @feed.has_stopped() }

fn Walk.upcoming(self) -> Event? {
  proved require @is_ready()

  if @stage is :before_root { return root_event() }
  frame = try @frames.last()
  if frame.next_item < frame.listing.entries.size { @entry_event() } else { @finished_event() }
}

// Gets any listings that the next event needs. It delivers nothing.
inline fn Walk.get_ready(edit self) {
  match @stage {
    :before_root => {}
    :at_door => {
      if not @feed.has_listing() { @feed.wait_for_listings() }
      @enter()
    }
    :inside => if @way_back is not none { @find_way_back() }
  }
}

// Goes through the door of the folder that was just delivered, whose listing is in the batch.
fn Walk.enter(edit self) {
  proved require @stage is :at_door
  claim @stage is :inside and @frames.size == old @frames.size + 1 and @history == old @history

  listing = @feed.take_listing(@frames)
  if edit @frames.last() is some(parent) {
    parent.next_subfolder += 1
    proof all_match_after_change(old @frames, @frames.size - 1, parent, @history)
  }

  frame = Frame {
    listing,
    prefix_size: @prefix.size,
    opened: proof_only(
      Opening { at: @history.size - 1, prefix: @prefix.bytes, earlier: no_sums() }
    ),
  }

  proof all_match_after_push(@frames, frame, @history)
  @frames.push(frame)
  @stage = :inside
}

fn root_event() -> Event { Event { path: "", depth: 0, kind: :folder } }

// Returns the event for the innermost folder's next entry.
inline fn Walk.entry_event(self) -> Event {
  depth = @frames.size
  frame = @frames[depth - 1]
  entry = frame.listing.entries[frame.next_item]
  kind: EventKind = match entry.kind {
    :file => :file(entry.size)
    :folder => :folder
    :linked_folder => :linked_folder
    :link => :link
    :loops_back => :loops_back
  }

  frame.listing.prefetch_after(frame.next_item)
  Event { path: frame.listing.path(@prefix, entry), depth, kind }
}

// Returns the event that finishes the innermost folder.
inline fn Walk.finished_event(self) -> Event {
  depth = @frames.size - 1
  frame = @frames[depth]
  Event { path: @path(), depth, kind: :finished(frame.totals, frame.listing.ending) }
}

inline fn Walk.next_entry(edit self) -> Event {
  proved require @stage is :inside and @way_back is none
  claim @history == old @history + [result] and result.kind is not :finished(_, _)

  event = @entry_event()
  depth = @frames.size
  edit frame = @frames[depth - 1]
  if event.kind is :folder | :linked_folder {
    @prefix.add(frame.listing.name(frame.listing.entries[frame.next_item]))
    @prefix.push('/')
    @stage = :at_door
  }

  frame.next_item += 1
  frame.totals.count(event.kind)
  proof all_match_after_entry(old @frames, @frames[depth - 1], @history, event)
  prove identical(@frames, (old @frames).with_item_at(depth - 1, @frames[depth - 1]))
  @history = proof_only(@history + [event])
  event
}

fn Walk.path(self) -> Str { @prefix[..max(@prefix.size - 1, 0)] }

fn Walk.finish_folder(edit self) -> Event {
  proved require @stage is :inside
    and @frames.last() is some(top)
    and top.next_item >= top.listing.entries.size
  claim @history == old @history + [result]

  // Unless it was pruned, a folder has delivered all of its listing, and ends as that did.
  claim (old @frames).last() is some(frame)
    and frame.opened.at < old @history.size
    and (if frame.is_resumed() {
      finishes_saved(result, old @history, @saved)
    } else {
      finishes(result, (old @history)[frame.opened.at..])
    })
    and result.kind is :finished(_, ending)
    and ending == frame.listing.ending
    and (ending is :pruned
      or frame.has_delivered(
        (old @history)[frame.opened.at + 1..],
        result.depth,
        frame.listing.entries.size,
      ))

  // A bookmark's folder can't end complete unless a worker has listed it again.
  claim if result.kind is :finished(_, :complete) {
    (old @frames).last() is some(frame) and frame.listing.place is not none
  }

  event = @finished_event()
  _ = @pop_frame()
  proof all_match_after_finished(@frames, @history, event)
  @history = proof_only(@history + [event])
  @forget_prunes()
  event
}

fn Walk.pop_frame(edit self) -> Frame {
  proved require @stage is :inside
  claim @stage is :inside and @frames.size == old @frames.size - 1 and @history == old @history
  claim identical(result, (old @frames)[@frames.size])

  frame = @frames.pop() else panic("the caller is inside a folder")
  if @frames.size > 0 {
    edit parent = @frames[@frames.size - 1]
    parent.totals.add(frame.totals)
    @prefix.truncate(parent.prefix_size)
  }

  proof all_match_after_pop(old @frames, @frames, @history)
  frame
}

fn Totals.count(edit self, kind: EventKind) {
  match kind {
    :file(size) => {
      @files += 1
      @bytes += size
    }
    :folder | :linked_folder => @folders += 1
    :link | :loops_back => @links += 1
    :finished(_, _) => panic("only entries are counted")
  }
}

fn Totals.add(edit self, other: Totals) {
  @files += other.files
  @folders += other.folders
  @links += other.links
  @bytes += other.bytes
}
