// A folder's items, made ready for the caller. Workers do this, outside any lock.
//
// All of a listing's names are in one Text. So the source's own names are freed at once, by the
// thread that made them, and the caller has few blocks of memory to fetch from another core.

import ./order
import ./source { FolderId, Item, Unreadable }

// How the walk of a folder ended.
pub type Ending = complete | pruned | unreadable(Unreadable)

pub type EntryKind = file | folder | linked_folder | link | loops_back

// Its name is `start..end` of the listing's names.
pub data Entry { start: Size, end: Size, kind: EntryKind, size: u64 = 0 }

pub spec fn Entry.name_in(self, names: [u8]) -> [u8] {
  if @start <= @end <= names.size { names[@start..@end] } else { [] }
}

pub data Subfolder { start: Size, end: Size, id: FolderId }

pub type Listing {
  pub readonly names: Text = "",                  // in the order that they arrived
  pub readonly entries: List<Entry> = [],         // sorted by the bytes of their names
  pub readonly subfolders: List<Subfolder> = [],  // the entries to walk into
  pub readonly ending: Ending,

  // These are set when it joins the outline.
  pub readonly place: Place? = none,
  pub readonly serial: Size = 0,  // No other listing that has subfolders has the same one.
  pub readonly room: Size = 0,    // how much it counts for as read-ahead
}

// Where a folder is, as one of its parent's subfolders.
pub data Place { parent: Frozen<Listing>, index: Size, depth: Size }

// The items of a folder that's being read. A worker uses one for all of its folders.
pub type Draft {
  names: List<u8> = [],
  names_size: Size = 0,
  entries: List<Entry> = [],  // A folder's `size` is its position in `targets`.
  targets: List<FolderId> = [],
  positions: List<u64> = [],
}
  claim @names_size <= @names.size
  claim every entry in @entries { entry.start <= entry.end <= @names_size }

// A copy has a branch for each range of sizes, and the processor can't guess a name's. So names up
// to this size are all copied as if they were this size, which takes a third as long.
const window = 48

// A draft keeps its memory for the next folder, unless it has had more items than this.
const most_kept = 256

pub fn Draft.new() -> Draft { Draft {} }

pub fn Draft.size(self) -> Size { @entries.size }

pub fn Draft.add(edit self, items: [Item]) {
  @names.grow_to(@names_size + items.sum(item => item.name.size) + window, 0)
  for at, item in items {
    invariant @names_size + items[at..].sum(item => item.name.size) <= @names.size

    start = @names_size
    @names_size += item.name.size
    copy_name(item.name, edit @names[start..@names_size])
    (kind, size): (EntryKind, u64) = match item.kind {
      :file(size) => (:file, size)
      :folder(id) => (:folder, add_target(edit @targets, id))
      :link(some(id)) => (:linked_folder, add_target(edit @targets, id))
      :link(none) => (:link, 0)
    }

    @entries.push(Entry { start, end: @names_size, kind, size })
  }
}

inline fn copy_name(name: [u8], edit to: [u8]) {
  require to.size == name.size

  if not 8 <= name.size <= window { return to.copy_from(name) }
  for word in 0..window / 8 {
    at = min(word * 8, name.size - 8)
    to.store_le64(at, name.load_le64(at))
  }
}

fn add_target(edit targets: List<FolderId>, id: FolderId) -> u64 {
  targets.push(id)
  u64(targets.size - 1)
}

pub fn Draft.clear(edit self) { _ = @take_names() }

// Leaves the draft empty.
fn Draft.take_names(edit self) -> List<u8> {
  names = @names.take()
  if @entries.size > most_kept {
    self = Draft {}
  } else {
    @names_size = 0
    @entries.clear()
    @targets.clear()
  }

  names
}

// Sorts the items, and leaves the draft empty. `lineage` has the folder's own id and those of the
// folders above it. Walking into one of them again would never end.
pub fn Draft.finish(edit self, lineage: [FolderId]) -> Listing {
  claim every subfolder in result.subfolders { not lineage.has(subfolder.id) }

  // A folder that changes while it's read can list a name twice, and the sort keeps the first.
  order.sort(order.Packed { bytes: @names, entries: @entries }, edit @positions)

  var entries = List<Entry>(), subfolders = List<Subfolder>()
  entries.reserve_exact(@positions.size)
  subfolders.reserve_exact(@targets.size)
  for position in @positions {
    var entry = @entries[Int(position)]
    if entry.kind is :folder | :linked_folder {
      id = @targets[Int(entry.size)]
      entry.size = 0
      if lineage.has(id) {
        entry.kind = :loops_back
      } else {
        subfolders.push(Subfolder { start: entry.start, end: entry.end, id })
      }
    }

    entries.push(entry)
  }

  names = @take_names().into_text() else panic("each name is text")
  Listing { names, entries, subfolders, ending: :complete }
}

// Takes the steps that a worker does, for a folder that fits in one page.
pub fn Listing.of(items: [Item], lineage: [FolderId]) -> Listing {
  // The names are in order, and none is lost or made up.
  tested claim every i in 1..result.entries.size {
    result.name(result.entries[i - 1]) < result.name(result.entries[i])
  }

  tested claim every item in items { result.entries.any(kept => result.name(kept) == item.name) }
  tested claim every kept in result.entries { items.any(item => result.describes(kept, item)) }

  var draft = Draft.new()
  draft.add(items)
  draft.finish(lineage)
}

spec fn Listing.describes(self, entry: Entry, item: Item) -> Bool {
  @name(entry) == item.name and match item.kind {
    :file(size) => entry.kind is :file and entry.size == size
    :folder(_) => entry.kind is :folder | :loops_back
    :link(some(_)) => entry.kind is :linked_folder | :loops_back
    :link(none) => entry.kind is :link
  }
}

pub fn Listing.pruned() -> Listing { Listing { ending: :pruned } }

pub fn Listing.unreadable(take problem: Unreadable) -> Listing {
  Listing { ending: :unreadable(problem) }
}

pub fn Listing.name(self, entry: Entry) -> Str { @names[entry.start..entry.end] }

// Returns `prefix` followed by an entry's name.
pub inline fn Listing.path(self, prefix: Str, entry: Entry) -> Text {
  fits = entry.end - entry.start <= window and @names.is_boundary(entry.start + window)
  name = @names[entry.start..if fits { entry.start + window } else { entry.end }]
  var path = ""
  path.reserve(prefix.size + name.size)
  path.add(prefix)
  path.add(name)
  path.truncate(prefix.size + entry.end - entry.start)
  path
}

// A listing is in another core's cache, and its names aren't in order. These start to fetch them.
pub fn Listing.prefetch(self) {
  for at in 0..min(@entries.size, 24) by 2 { @entries.prefetch(at) }
  for at in 0..min(@names.size, 640) by 64 { @names.bytes.prefetch(at) }
}

pub inline fn Listing.prefetch_name(self, index: Size) {
  if @entries.size <= 24 { return }
  @entries.prefetch(index + 16)
  entry = @entries.get(index) else return
  @names.bytes.prefetch(entry.start)
  @names.bytes.prefetch(entry.start + window)
}

pub fn Listing.subfolder_name(self, index: Size) -> Str {
  @names[@subfolders[index].start..@subfolders[index].end]
}

pub fn Listing.find_subfolder(self, name: Str) -> Size? {
  index = @subfolders.partition_point(subfolder => @names[subfolder.start..subfolder.end] < name)
  if index < @subfolders.size and @subfolder_name(index) == name { index } else { none }
}

pub fn Listing.settle(edit self, take place: Place, serial: Size, room: Size) {
  @place = place
  @serial = serial
  @room = room
}

pub fn Listing.placed(self) -> read Place { @place else panic("the listing is in an outline") }

// The root's parent is made up, and has no place of its own.
pub fn Place.root(id: FolderId) -> Place {
  top = Listing { subfolders: [Subfolder { start: 0, end: 0, id }], ending: :complete }
  Place { parent: Frozen.of(top), index: 0, depth: 0 }
}

pub fn Place.name(self) -> Str { @parent.subfolder_name(@index) }

// Returns the names that lead here from the root. These sort in output order.
pub fn Place.names(self) -> List<Str> {
  var names = List<Str>.filled(@depth, ""), place: read Place = self
  for depth in reverse 0..@depth {
    names[depth] = place.name()
    place = place.parent.placed()
  }

  names
}
