// What the walker asks of whatever it lists: a disk, an object store or a simulation.

pub module

// One step of a path. Anything else could make a path that names some other file.
pub type Name = Text where it != "" and it != "." and it != ".." and not it.has('/')

// Tells folders apart however they're reached, as a device and an inode number do.
pub data FolderId { volume: u64 = 0, number: u64 }

pub type ItemKind =
  | file(u64)  // with its size in bytes
  | folder(FolderId)
  | link(FolderId?)  // with the folder to follow it to, if there is one

pub data Item { name: Name, kind: ItemKind }

// Part of a listing, in any order.
pub data Page { items: List<Item>, is_last: Bool }

pub data Unreadable { reason: Text }

// Several workers call a source at once. When a folder is no longer wanted, the waits inside its
// `open` or `read` are canceled, and whatever that call returns is discarded.
pub trait Source {
  type Handle: Owned

  // `path` is the folder's names from the root, joined by slashes. The root's is empty.
  concurrent open(self, path: Str, id: FolderId) -> Self.Handle fails Unreadable

  // Returns the next items, and never more than `max_items` of them.
  concurrent read(self, edit handle: Self.Handle, max_items: Size) -> Page fails Unreadable

  // Called once for each `open` that succeeded. If the whole walk is canceled or runs out of time,
  // its waits end 5 s after that, unless they're inside `tasks.uncanceled`.
  concurrent close(self, take handle: Self.Handle)
}
