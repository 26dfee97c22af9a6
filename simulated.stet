// A source that keeps a tree in memory, and answers after uneven delays.

pub module

import leb128
import random
import tasks
import ./source { FolderId, Item, ItemKind, Name, Page, Source, Unreadable }

pub type Percent = Int where 0 <= it <= 100

// Each page takes up to twice `typical`. Some of them take `slow` longer than that.
pub data Delays {
  typical: Duration = 0s,
  slow: Duration = 0s,
  slow_percent: Percent = 0,
  seed: u64 = 0,
}

// A tree can have tens of millions of items, so they're packed.
type Folder {
  names: Text = "",
  details: List<u8> = [],  // for each item, the size of its name and then its kind
  count: Size = 0,
  is_damaged: Bool = false,
}

pub type Tree { folders: List<Folder>, pub delays: Delays }

pub type Handle { folder: Size, position: Size, name_at: Size = 0, details_at: Int = 0 }

pub const root: FolderId = FolderId { number: 0 }

// Returns a tree that has only an empty root.
pub fn Tree.new(delays: Delays = Delays {}) -> Tree { Tree { folders: [Folder {}], delays } }

// Returns a lopsided tree, with about ten files in each folder. One folder in fifty has a link,
// which leads back to the folder's parent.
pub fn Tree.random(folders: Size, seed: u64, delays: Delays = Delays {}) -> Tree {
  var tree = Tree.new(delays), rng = random.new(seed)
  for count in 1..folders {
    parent = FolderId { number: u64(rng.below(count)) }
    folder = tree.add_folder(parent, "{word(edit rng)}{count}")
    for n in 0..rng.below(21) {
      tree.add(folder, "{word(edit rng)}{n}.txt", :file(u64(rng.below(100_000))))
    }

    if rng.below(50) == 0 { tree.add(folder, "up", :link(parent)) }
  }

  tree
}

fn word(edit rng: random.Rng) -> Str {
  words: [Str; 8] = ["audio", "build", "docs", "lib", "mail", "notes", "photos", "src"]
  words[rng.below(words.size)]
}

// Adds an item to a folder of this tree. Items are listed in the order that they were added.
pub fn Tree.add(edit self, parent: FolderId, take name: Name, kind: ItemKind) {
  edit folder = @folders[Int(parent.number)]
  folder.names.add(name)
  leb128.put(edit folder.details, u64(name.size))
  put_kind(edit folder.details, kind)
  folder.count += 1
}

pub fn Tree.add_folder(edit self, parent: FolderId, take name: Name) -> FolderId {
  id = FolderId { number: u64(@folders.size) }
  @add(parent, name, :folder(id))
  @folders.push(Folder {})
  id
}

// Makes the last page of a folder's listing fail.
pub fn Tree.damage(edit self, folder: FolderId) { @folders[Int(folder.number)].is_damaged = true }

pub Tree is Source {
  fn open(self, _path: Str, id: FolderId) -> Handle fails Unreadable {
    if id.volume != 0 or id.number >= @folders.size { fail Unreadable { reason: "no such folder" } }
    Handle { folder: Int(id.number), position: 0 }
  }

  fn read(self, edit handle: Handle, max_items: Size) -> Page fails Unreadable uses tasks {
    delay = @delays.for_page(handle)
    if delay > 0s and tasks.sleep(delay) is not :woke { fail Unreadable { reason: "canceled" } }

    folder = @folders[handle.folder]
    count = min(folder.count - handle.position, max_items)
    handle.position += count
    is_last = handle.position == folder.count
    if is_last and folder.is_damaged { fail Unreadable { reason: "damaged" } }

    Page { items: folder.unpack(edit handle, count), is_last }
  }

  fn close(self, take _handle: Handle) {}
}

// A page's delay doesn't depend on who reads it or when, so two walks can be compared.
fn Delays.for_page(self, handle: Handle) -> Duration {
  if @typical == 0s and @slow == 0s { return 0s }
  var rng = random.stream((i128(@seed) << 56) + handle.folder, handle.position)
  usual = @typical * rng.below(201) / 100
  if rng.below(100) < @slow_percent { usual + @slow } else { usual }
}

fn Folder.unpack(self, edit handle: Handle, count: Size) -> List<Item> {
  var items = List<Item>(), start = handle.name_at, at = handle.details_at
  items.reserve_exact(count)
  for _ in 0..count {
    end = start + Int(next_number(@details, edit at))
    items.push(Item { name: Text(@names[start..end]), kind: next_kind(@details, edit at) })
    start = end
  }

  handle.name_at = start
  handle.details_at = at
  items
}

fn put_kind(edit bytes: List<u8>, kind: ItemKind) {
  match kind {
    :file(size) => {
      bytes.push('f')
      leb128.put(edit bytes, size)
    }
    :folder(id) | :link(some(id)) => {
      bytes.push(if kind is :folder(_) { 'd' } else { 'l' })
      leb128.put(edit bytes, id.volume)
      leb128.put(edit bytes, id.number)
    }
    :link(none) => bytes.push('x')
  }
}

inline fn next_kind(bytes: [u8], edit at: Int) -> ItemKind {
  at += 1
  match bytes[at - 1] {
    'f' => :file(next_number(bytes, edit at))
    'd' => :folder(next_id(bytes, edit at))
    'l' => :link(next_id(bytes, edit at))
    else => :link(none)
  }
}

fn next_id(bytes: [u8], edit at: Int) -> FolderId {
  FolderId { volume: next_number(bytes, edit at), number: next_number(bytes, edit at) }
}

inline fn next_number(bytes: [u8], edit at: Int) -> u64 {
  leb128.read(bytes, edit at) else panic("a number was stored here")
}
