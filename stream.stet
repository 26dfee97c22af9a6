// The caller's side of a walk, which turns sorted listings into events and adds up the totals.

part of treewalk

// What was delivered from beneath a folder, at any depth.
pub data Totals {
  files: Size = 0,
  folders: Size = 0,  // including those that links led to
  links: Size = 0,    // those that weren't followed, including loops
  bytes: i128 = 0,    // Sparse files can add up to more than 64 bits.
}

pub type EventKind =
  | file(u64)      // with its size in bytes
  | folder         // Its entries follow, and then its `finished`.
  | linked_folder  // the same, for a link that's followed
  | link           // a link with no folder to follow it to
  | loops_back     // It leads to a folder that the walk is already inside, so it isn't followed.
  | finished(Totals, Ending)

// The root has an empty path, and a depth of 0.
pub data Event { path: Text, depth: Size, kind: EventKind }

// The caller's wait was canceled or timed out, or the workers have stopped.
pub data Interrupted {}

Interrupted is Shown {
  fn text(self) -> Text { "the walk was interrupted" }
}

// The caller's progress through one folder.
type Frame {
  listing: Frozen<Listing>,
  prefix_size: Size,
  next_item: Size = 0,
  next_subfolder: Size = 0,  // the first that the caller hasn't entered
  totals: Totals = Totals {},
}

type Stage =
  | before_root
  | at_door  // A folder's event has been delivered, and it has no frame yet.
  | inside

pub unique type Walk {
  stage: Stage,
  frames: List<Frame>,  // from the root down
  prefix: Text,         // what the paths start with in the innermost folder that's been delivered
  batch: Batch,
}

fn Walk.new() -> Walk {
  Walk { stage: :before_root, frames: [], prefix: "", batch: Batch.new() }
}

pub Walk is Iterator {
  // Returns none after the root has finished. If a wait times out, nothing is lost, and the next
  // call carries on.
  fn next(edit self) -> Event? fails Interrupted uses Walker, tasks {
    match @stage {
      :before_root => {
        @stage = :at_door
        return Event { path: "", depth: 0, kind: :folder }
      }
      :at_door => {
        if @batch.is_empty() { wait_for_listings(edit @batch) }
        @enter()
      }
      :inside => {}
    }

    frame = try @frames.last()
    if frame.next_item < frame.listing.entries.size { @next_entry() } else { @finish_folder() }
  }
}

// Delivers nothing more from beneath a folder, and cancels the work that has started there. It can
// be the folder that was just delivered, one that the caller is inside, or one that's yet to come.
// The folder's own two events are still delivered, and its totals count only what was. A path that
// isn't an unfinished folder has no effect.
pub fn Walk.prune(edit self, path: Str) uses Walker, tasks {
  names = names_in(path)
  here = names_in(@prefix)
  shared = names.common_prefix(here).size

  // If the listing behind the door is here, the rest can usually be done without the lock.
  if @stage is :at_door and shared == here.size and not @batch.is_empty() { @enter() }
  if shared == names.size and shared < @frames.size { return @prune_inside(shared) }

  // It's ahead unless the folder where the two paths part has no such subfolder left.
  if @frames.size > 0 {
    depth = min(shared, @frames.size - 1)
    index = @frames[depth].listing.find_subfolder(names[depth]) else return
    if index < @frames[depth].next_subfolder { return }
  } else if @stage is :inside {
    return
  }

  Walker.prune_ahead(edit @batch, path)
}

fn names_in(path: Str) -> List<Str> { path.split('/').filter(name => name != "" and name != ".") }

fn Walk.prune_inside(edit self, depth: Size) {
  @batch.prune_inside(depth)
  if @batch.is_empty() { Walker.prune_inside(depth) }
  if @batch.should_give_back_room() { Walker.give_back_room(edit @batch) }

  while @frames.size > depth + 1 { _ = @pop_frame() }
  edit frame = @frames[depth]
  frame.listing = Frozen.of(Listing.pruned())
  @prefix.truncate(frame.prefix_size)
  @stage = :inside
}

fn wait_for_listings(edit batch: Batch) {
  if batch.should_pause() { _ = tasks.sleep(1us) }  // The system makes this about 50 times as long.
  var arrival = Walker.collect(edit batch)
  if arrival is :wait(key) {
    _ = key.wait_until(() => {
      arrival = Walker.collect(edit batch)
      arrival is not :wait(_)
    })
  }

  if arrival is not :collected { fail Interrupted {} }
}

// Goes through the door of the folder that was just delivered, whose listing is in the batch.
fn Walk.enter(edit self) {
  listing = @batch.next() else panic("the listing has been collected")
  if listing.ending is :pruned { Walker.forget_prune(@path()) }
  if @batch.should_give_back_room() { Walker.give_back_room(edit @batch) }
  if edit @frames.last() is some(parent) { parent.next_subfolder += 1 }
  @frames.push(Frame { listing, prefix_size: @prefix.size })
  @stage = :inside
}

fn Walk.next_entry(edit self) -> Event {
  depth = @frames.size
  edit frame = @frames[depth - 1]
  entry = frame.listing.entries[frame.next_item]
  kind: EventKind = match entry.kind {
    :file => :file(entry.size)
    :folder => :folder
    :linked_folder => :linked_folder
    :link => :link
    :loops_back => :loops_back
  }

  frame.listing.prefetch_name(frame.next_item + 8)
  path = frame.listing.path(@prefix, entry)
  frame.next_item += 1
  frame.totals.count(kind)
  if kind is :folder | :linked_folder {
    @prefix.add(frame.listing.name(entry))
    @prefix.push('/')
    @stage = :at_door
  }

  Event { path, depth, kind }
}

fn Walk.path(self) -> Str { @prefix[..max(@prefix.size - 1, 0)] }

fn Walk.finish_folder(edit self) -> Event {
  path = Text(@path())
  frame = @pop_frame()
  Event { path, depth: @frames.size, kind: :finished(frame.totals, frame.listing.ending) }
}

fn Walk.pop_frame(edit self) -> Frame {
  frame = @frames.pop() else panic("the caller is inside a folder")
  if @frames.size > 0 {
    edit parent = @frames[@frames.size - 1]
    parent.totals.add(frame.totals)
    @prefix.truncate(parent.prefix_size)
  }

  frame
}

fn Totals.count(edit self, kind: EventKind) {
  match kind {
    :file(size) => {
      @files += 1
      @bytes += size
    }
    :folder | :linked_folder => @folders += 1
    :link | :loops_back => @links += 1
    :finished(_, _) => panic("only entries are counted")
  }
}

fn Totals.add(edit self, other: Totals) {
  @files += other.files
  @folders += other.folders
  @links += other.links
  @bytes += other.bytes
}
