// A folder's items, made ready for the caller. Workers do this, outside any lock.
//
// All of a listing's names are in one Text. So the source's own names are freed at once, by the
// thread that made them, and the caller has few blocks of memory to fetch from another core.

part specs/listing, proofs/listing

import ./order
import ./specs/sequence
import ./source { FolderId, Item, Unreadable }

// How the walk of a folder ended.
pub type Ending = complete | pruned | unreadable(Unreadable)

pub type EntryKind = file | folder | linked_folder | link | loops_back

// Its name is `start..end` of the listing's names.
pub data Entry { start: Size, end: Size, kind: EntryKind, size: u64 = 0 }

pub data Subfolder { start: Size, end: Size, id: FolderId }

pub type Listing {
  pub readonly names: Text = "",                  // in the order that they arrived
  pub readonly entries: List<Entry> = [],         // sorted by the bytes of their names
  pub readonly subfolders: List<Subfolder> = [],  // the entries to walk into
  pub readonly ending: Ending,

  // These are set when it joins the outline.
  pub readonly place: Place? = none,
  pub readonly serial: Size = 0,  // No other listing that has subfolders has the same one.
  pub readonly room: Size = 0,    // how much it counts for as read-ahead
}
  claim are_in_order(@entries, @names.bytes)
  claim are_subfolders_of(@subfolders, @entries)
  claim @ending is :complete or @entries.is_empty()
  claim every entry in @entries { entry.start <= entry.end }
  claim every subfolder in @subfolders { subfolder.start <= subfolder.end <= @names.size }

// Where a folder is, as one of its parent's subfolders.
pub type Place {
  pub readonly parent: Frozen<Listing>,
  pub readonly index: Size,
  pub readonly depth: Size,
}
  claim @index < @parent.subfolders.size
  claim @parent.place is not none or @parent.subfolders.size == 1
  claim @depth == if @parent.place is some(above) { above.depth + 1 } else { 0 }

// The items of a folder that's being read. A worker uses one for all of its folders.
pub type Draft {
  names: List<u8> = [],
  names_size: Size = 0,
  entries: List<Entry> = [],  // A folder's `size` is its position in `targets`.
  targets: List<FolderId> = [],
  positions: List<u64> = [],
  // those added since it was last empty
  pub readonly items: ProofOnly<List<Item>> = proof_only([]),
}
  claim @names_size <= @names.size and @entries.size == @items.size
  claim every at, entry in @entries {
    entry.end <= @names_size and packs(entry, @items[at], @names, @targets)
  }

// A copy has a branch for each range of sizes, and the processor can't guess a name's. So names up
// to this size are all copied as if they were this size, which takes a third as long.
const window = 48

// A draft keeps its memory for the next folder, unless it has had more items than this.
const most_kept = 256

pub fn Draft.new() -> Draft {
  claim result.items == []

  Draft {}
}

pub fn Draft.size(self) -> Size {
  claim result == @items.size

  @entries.size
}

pub fn Draft.add(edit self, items: [Item]) {
  claim @items == old @items + items

  @names.grow_to(@names_size + items.sum(item => item.name.size) + window, 0)
  for item in items { @add_item(item) }
}

inline fn Draft.add_item(edit self, item: Item) {
  claim @items == old @items + [item]

  start = @names_size
  @names_size += item.name.size
  copy_name(item.name, edit @names[start..@names_size])
  (kind, size): (EntryKind, u64) = match item.kind {
    :file(size) => (:file, size)
    :folder(id) => (:folder, add_target(edit @targets, id))
    :link(some(id)) => (:linked_folder, add_target(edit @targets, id))
    :link(none) => (:link, 0)
  }

  @entries.push(Entry { start, end: @names_size, kind, size })
  @items = proof_only(@items + [item])
}

inline fn copy_name(name: [u8], edit to: [u8]) {
  require to.size == name.size
  claim to == name

  if not 8 <= name.size <= window { return to.copy_from(name) }
  for word in 0..window / 8 {
    at = min(word * 8, name.size - 8)
    to.store_le64(at, name.load_le64(at))
  }
}

fn add_target(edit targets: List<FolderId>, id: FolderId) -> u64 {
  targets.push(id)
  u64(targets.size - 1)
}

pub fn Draft.clear(edit self) {
  claim @items == []

  _ = @take_names()
}

// Leaves the draft empty.
fn Draft.take_names(edit self) -> List<u8> {
  claim result == old @names and @items == []

  names = @names.take()
  if @entries.size > most_kept {
    self = Draft {}
  } else {
    @names_size = 0
    @entries.clear()
    @targets.clear()
    @items = proof_only([])
  }

  names
}

// Sorts the items, and leaves the draft empty. `lineage` has the folder's own id and those of the
// folders above it. Walking into one of them again would never end.
pub fn Draft.finish(edit self, lineage: [FolderId]) -> Listing {
  claim result.lists(old @items, lineage)
  claim every subfolder in result.subfolders { not lineage.has(subfolder.id) }
  claim @items == []

  // A folder that changes while it's read can list a name twice, and the sort keeps the first.
  order.sort(order.Packed { bytes: @names, entries: @entries }, edit @positions)
  spec positions = @positions
  spec drafted = @entries
  spec targets = @targets
  (entries, subfolders) = arrange(@entries, @targets, @positions, lineage)
  proof is_arranged_right(entries, subfolders, drafted, targets, positions, @names, @items, lineage)
  names = @take_names().into_text() else panic("each name is text")
  listing = Listing { names, entries, subfolders, ending: :complete }
  listing
}

// Returns the entries at these positions, with their loops marked, and the subfolders among them.
inline fn arrange(
  drafted: [Entry],
  targets: [FolderId],
  positions: [u64],
  lineage: [FolderId],
) -> (List<Entry>, List<Subfolder>) {
  claim is_arranged(result.0, result.1, drafted, targets, positions, lineage)
  claim every subfolder in result.1 { not lineage.has(subfolder.id) }
  claim every subfolder in result.1 {
    any entry in drafted {
      entry.start == subfolder.start and entry.end == subfolder.end
    }
  }

  var entries = List<Entry>(), subfolders = List<Subfolder>()
  entries.reserve_exact(positions.size)
  subfolders.reserve_exact(targets.size)
  for at, position in positions {
    invariant is_arranged(entries, subfolders, drafted, targets, positions[..at], lineage)

    var entry = drafted[Int(position)]
    if entry.kind is :folder | :linked_folder {
      id = targets[Int(entry.size)]
      entry.size = 0
      if lineage.has(id) {
        entry.kind = :loops_back
      } else {
        subfolders.push(Subfolder { start: entry.start, end: entry.end, id })
      }
    }

    entries.push(entry)
  }

  (entries, subfolders)
}

// Takes the steps that a worker does, for a folder that fits in one page.
pub fn Listing.of(items: [Item], lineage: [FolderId]) -> Listing {
  claim result.lists(items, lineage)

  // No name is lost or made up. That they're in order is a claim on every Listing.
  claim every item in items {
    result.entries.any(kept => kept.name_in(result.names.bytes) == item.name.bytes)
  }

  claim every kept in result.entries { items.any(item => result.describes(kept, item)) }

  var draft = Draft.new()
  draft.add(items)
  listing = draft.finish(lineage)
  listing
}

pub fn Listing.pruned() -> Listing { Listing { ending: :pruned } }

pub fn Listing.unreadable(take problem: Unreadable) -> Listing {
  Listing { ending: :unreadable(problem) }
}

pub fn Listing.name(self, entry: Entry) -> Str {
  claim result.bytes == entry.name_in(@names.bytes)

  @names[entry.start..entry.end]
}

// Returns `prefix` followed by an entry's name.
pub inline fn Listing.path(self, prefix: Str, entry: Entry) -> Text {
  claim if entry.start <= entry.end { result.bytes == prefix.bytes + entry.name_in(@names.bytes) }

  fits = entry.end - entry.start <= window and @names.is_boundary(entry.start + window)
  name = @names[entry.start..if fits { entry.start + window } else { entry.end }]
  var path = ""
  path.reserve(prefix.size + name.size)
  path.add(prefix)
  path.add(name)
  path.truncate(prefix.size + entry.end - entry.start)
  path
}

// A listing is in another core's cache, and its names aren't in order. So the caller starts to
// fetch its parts before it needs them. These numbers only affect speed.
const cache_line = 64
const entries_in_line = 2

// An entry says where its name is, so it has to be fetched well before that.
const entries_ahead = 24
const names_ahead = 8

// This is about the size of the names of `entries_ahead` entries.
const first_name_bytes = 10 * cache_line

// Starts to fetch the beginning of a listing, which for a small one is about all of it.
pub fn Listing.prefetch(self) {
  for at in 0..min(@entries.size, entries_ahead) by entries_in_line { @entries.prefetch(at) }
  for at in 0..min(@names.size, first_name_bytes) by cache_line { @names.bytes.prefetch(at) }
}

// Keeps ahead of a caller that has got to this entry of a larger listing.
pub inline fn Listing.prefetch_after(self, index: Size) {
  if @entries.size <= entries_ahead { return }
  @entries.prefetch(index + entries_ahead)
  entry = @entries.get(index + names_ahead) else return

  // `path` copies a whole window, which may end in the next line.
  @names.bytes.prefetch(entry.start)
  @names.bytes.prefetch(entry.start + window)
}

pub fn Listing.subfolder_name(self, index: Size) -> Str {
  @names[@subfolders[index].start..@subfolders[index].end]
}

inline fn Listing.subfolder_bytes(self, subfolder: Subfolder) -> [u8] {
  @names.bytes[subfolder.start..subfolder.end]
}

pub fn Listing.find_subfolder(self, name: Str) -> Size? {
  claim if result is some(index) {
    index < @subfolders.size and @subfolders[index].name_in(@names.bytes) == name.bytes
  }

  claim result is not none
    or every subfolder in @subfolders { subfolder.name_in(@names.bytes) != name.bytes }

  index = @subfolders.partition_point(subfolder => @subfolder_bytes(subfolder) < name.bytes)
  prove every j in 0..@subfolders.size {
    every i in 0..j {
      @subfolders[i].name_in(@names.bytes) < @subfolders[j].name_in(@names.bytes)
    }
  } by {
    subfolders_rise(self, i, j)
  }

  if index < @subfolders.size and @subfolder_name(index) == name { index } else { none }
}

pub fn Listing.settle(edit self, take place: Place, serial: Size, room: Size) {
  @place = place
  @serial = serial
  @room = room
}

pub fn Listing.placed(self) -> read Place { @place else panic("the listing is in an outline") }

// The root's parent is made up, and has no place of its own.
pub fn Place.root(id: FolderId) -> Place {
  top = Listing {
    entries: [Entry { start: 0, end: 0, kind: :folder }],
    subfolders: [Subfolder { start: 0, end: 0, id }],
    ending: :complete,
  }

  Place { parent: Frozen.of(top), index: 0, depth: 0 }
}

// The place of a listing's first subfolder.
pub inline fn Place.first_in(take parent: Frozen<Listing>) -> Place {
  proved require not parent.subfolders.is_empty()

  depth = parent.placed().depth + 1
  Place { parent, index: 0, depth }
}

pub inline fn Place.move_to_next_sibling(edit self) {
  proved require @index + 1 < @parent.subfolders.size

  @index += 1
}

pub fn Place.name(self) -> Str { @parent.subfolder_name(@index) }

pub type Side = earlier | same | later

// Says where this folder comes in the output, beside the one that these names lead to from the
// root.
pub fn Place.compare(self, names: [Str]) -> Side {
  spec route = sequence.route_of(self)
  spec other = sequence.as_route(names)

  claim never panics
  claim terminates
  claim match result {
    :earlier => sequence.precedes(route, other)
    :same => route == other
    :later => sequence.precedes(other, route)
  }

  // The difference that's nearest the root decides.
  var side: Side = if @depth < names.size {
    :earlier
  } else if @depth == names.size {
    :same
  } else {
    :later
  }

  var place: read Place = self
  spec var parting = min(@depth, names.size)
  while place.parent.place is some(above) {
    invariant place.depth <= @depth and sequence.route_of(place) == route[..place.depth]
    invariant 0 <= parting <= min(@depth, names.size)
      and every at in place.depth..parting { route[at] == other[at] }
    invariant if parting < min(@depth, names.size) {
      place.depth <= parting
        and (side is :earlier and route[parting] < other[parting]
          or side is :later and other[parting] < route[parting])
    } else {
      (side is :earlier) == (@depth < names.size) and (side is :same) == (@depth == names.size)
    }

    decreases place.depth

    name = place.parent.subfolder_bytes(place.parent.subfolders[place.index])
    if names.get(above.depth) is some(theirs) and name != theirs.bytes {
      side = if name < theirs.bytes { :earlier } else { :later }
      spec parting = above.depth
    }

    place = above
  }

  side
}
