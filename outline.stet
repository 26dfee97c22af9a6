// The part of the tree that's in hand: the folders that the caller is inside, and those that have
// been started ahead of it.
//
// Folders start in output order, so the started subfolders of any folder are consecutive. One that
// hasn't started is only an item in its parent's listing, and costs nothing here.

import ./listing { Listing }
import ./source { FolderId }

// A folder's place in an Outline. It's used again once the folder has been dropped.
pub type Slot = Size

pub type Folder {
  id: FolderId,
  parent: Slot?,
  index: Size,  // among its parent's subfolders
  pub readonly depth: Size,
  pub readonly listing: Frozen<Listing>? = none,
  entered: Size = 0,             // how many of its subfolders the caller has entered
  ahead: Deque<Slot> = Deque(),  // the started subfolders that come after those
}

pub type Outline {
  folders: List<Folder?>,
  vacant: List<Slot> = [],
  pub readonly trail: List<Slot>,  // the folders that the caller is inside, from the root down

  // The folders that have subfolders left to start. The one with the earliest is last.
  frontier: List<Slot> = [],
}

// How to reach a folder. `lineage` has the ids from the root down to the folder itself.
pub data Route { path: Text, id: FolderId, lineage: List<FolderId> }

pub type Found =
  | started(Slot)
  | maybe_later  // The walk hasn't got that far.
  | nowhere      // The caller has left it, or is inside a folder that doesn't have it.

// The caller begins inside the root.
pub fn Outline.new(root: FolderId) -> Outline {
  Outline { folders: [Folder { id: root, parent: none, index: 0, depth: 0 }], trail: [0] }
}

pub fn Outline.at(self, slot: Slot) -> edit Folder {
  @folders[slot] else panic("nothing keeps the slot of a folder that was dropped")
}

// Records what a folder holds, which makes its subfolders known.
pub fn Outline.set_listing(edit self, slot: Slot, take listing: Frozen<Listing>) {
  @at(slot).listing = listing
  if @at(slot).has_unstarted() { @join_frontier(slot) }
}

// Returns the parent of the earliest folder that's known and hasn't started.
pub fn Outline.next_parent(self) -> Slot? { @frontier.last() }

// Starts that earliest folder.
pub fn Outline.start_next(edit self) -> Slot {
  parent = @next_parent() else panic("there's no folder to start")
  index = @at(parent).started()
  id = @at(parent).contents().subfolders[index].id
  slot = @add(Folder { id, parent, index, depth: @at(parent).depth + 1 })
  @at(parent).ahead.push_back(slot)
  if not @at(parent).has_unstarted() { _ = @frontier.pop() }
  slot
}

// Returns the innermost folder that the caller is in.
pub fn Outline.current(self) -> Slot { @trail[@trail.size - 1] }

// Says whether the subfolder that the caller will enter next has started.
pub fn Outline.is_next_started(self) -> Bool { not @at(@current()).ahead.is_empty() }

// Moves the caller into the next subfolder, which starts now if it hasn't yet.
pub fn Outline.enter(edit self) -> Slot {
  parent = @current()
  if not @is_next_started() { _ = @start_next() }
  slot = @at(parent).ahead.pop_front() else panic("the caller's next folder is the earliest")
  @at(parent).entered += 1
  @trail.push(slot)
  slot
}

// Moves the caller out of a folder that has no subfolders left.
pub fn Outline.leave(edit self) {
  slot = @trail.pop() else panic("the caller is inside a folder")
  _ = @remove(slot)
}

pub fn Outline.is_entered(self, slot: Slot) -> Bool { @trail.get(@at(slot).depth) == slot }

// Finds the folder that these names lead to from the root.
pub fn Outline.find(self, names: [Str]) -> Found {
  var slot = @trail.first() else return :nowhere
  for name in names {
    folder = @at(slot)
    if folder.listing is none { return :maybe_later }

    // Until the caller enters a folder, its listing may be dropped, and differ when it's read
    // again.
    index = folder.contents().find_subfolder(name) else {
      return if @is_entered(slot) { :nowhere } else { :maybe_later }
    }

    if index >= folder.started() { return :maybe_later }
    if index >= folder.entered {
      slot = folder.ahead[index - folder.entered]
    } else {
      slot = @trail.get(folder.depth + 1) else return :nowhere
      if @at(slot).index != index { return :nowhere }
    }
  }

  :started(slot)
}

// Returns a folder and all that have started beneath it.
pub fn Outline.branch(self, top: Slot) -> List<Slot> {
  var slots: List<Slot> = if @is_entered(top) { copy @trail[@at(top).depth..] } else { [top] }
  var done = 0
  while done < slots.size {
    for child in @at(slots[done]).ahead { slots.push(child) }
    done += 1
  }

  slots
}

// Empties a folder, and drops everything beneath it. A caller that's in there moves up to it.
pub fn Outline.prune(edit self, top: Slot) {
  below = @branch(top)
  if @is_entered(top) { @trail.truncate(@at(top).depth + 1) }
  for slot in below[1..] { _ = @remove(slot) }

  edit folder = @at(top)
  folder.listing = Frozen.of(Listing.pruned())
  folder.entered = 0
  folder.ahead.clear()
  @frontier.retain(slot => slot != top and @folders[slot] is not none)
}

// Says whether any folder has started that comes after this one and all that's beneath it.
pub fn Outline.has_started_after(self, slot: Slot) -> Bool {
  var child = slot
  while @at(child).parent is some(parent) {
    if @at(child).index + 1 < @at(parent).started() { return true }
    child = parent
  }

  false
}

// Returns the latest folder that has started, unless the caller is inside it.
pub fn Outline.latest(self) -> Slot? {
  var slot = try @trail.first_where(entered => not @at(entered).ahead.is_empty())
  while @at(slot).ahead.last() is some(child) { slot = child }
  slot
}

// Puts the latest folder back among those that haven't started.
pub fn Outline.drop_latest(edit self) {
  slot = @latest() else panic("a folder has started ahead of the caller")
  @frontier.retain(other => other != slot)
  parent = @remove(slot).parent_slot()
  if not @at(parent).has_unstarted() { @join_frontier(parent) }
  @at(parent).ahead.pop_back()
}

pub fn Outline.route(self, slot: Slot) -> Route {
  var slots = List<Slot>.filled(@at(slot).depth + 1, slot)
  for depth in reverse 1..slots.size { slots[depth - 1] = @at(slots[depth]).parent_slot() }

  var path = ""
  for depth in 1..slots.size {
    if depth > 1 { path.push('/') }
    path.add(@at(slots[depth - 1]).contents().subfolder_name(@at(slots[depth]).index))
  }

  Route { path, id: @at(slot).id, lineage: slots.map(each => @at(each).id) }
}

// Says whether the caller will be done with `first` before it's done with `second`. What a folder
// has left to start follows all that has started below it, so this is the order of that too.
pub fn Outline.ends_before(self, first: Slot, second: Slot) -> Bool {
  var a = first, b = second
  while @at(a).depth > @at(b).depth { a = @at(a).parent_slot() }
  while @at(b).depth > @at(a).depth { b = @at(b).parent_slot() }
  if a == b { return @at(first).depth > @at(second).depth }

  while @at(a).parent != @at(b).parent { (a, b) = (@at(a).parent_slot(), @at(b).parent_slot()) }
  @at(a).index < @at(b).index
}

fn Outline.join_frontier(edit self, slot: Slot) {
  position = @frontier.partition_point(other => @ends_before(slot, other))
  @frontier.insert(position, slot)
}

fn Outline.add(edit self, take folder: Folder) -> Slot {
  if @vacant.pop() is some(slot) {
    @folders[slot] = folder
    return slot
  }

  @folders.push(folder)
  @folders.size - 1
}

fn Outline.remove(edit self, slot: Slot) -> Folder {
  @vacant.push(slot)
  @folders[slot].take() else panic("a folder is dropped once")
}

fn Folder.started(self) -> Size { @entered + @ahead.size }

fn Folder.has_unstarted(self) -> Bool { @started() < @contents().subfolders.size }

fn Folder.contents(self) -> read Listing {
  if @listing is some(listing) { listing.value } else { panic("a parent has been listed") }
}

fn Folder.parent_slot(self) -> Slot { @parent else panic("only the root has no parent") }
