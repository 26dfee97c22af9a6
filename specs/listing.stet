// The terms that the claims on listings and places use.

part of listing

pub spec fn Entry.name_in(self, names: [u8]) -> [u8] {
  if @start <= @end <= names.size { names[@start..@end] } else { [] }
}

pub spec fn Entry.is_walked(self) -> Bool { @kind is :folder | :linked_folder }

pub spec fn Subfolder.name_in(self, names: [u8]) -> [u8] {
  if @start <= @end <= names.size { names[@start..@end] } else { [] }
}

// The names are in strictly rising order.
pub spec fn are_in_order(entries: [Entry], names: [u8]) -> Bool {
  opaque

  every j in 0..entries.size {
    every i in 0..j { entries[i].name_in(names) < entries[j].name_in(names) }
  }
}

// The subfolders are the entries to walk into, one for one and in the same order.
pub spec fn are_subfolders_of(subfolders: [Subfolder], entries: [Entry]) -> Bool {
  opaque

  subfolders.size == entries.count(Entry.is_walked) and every at, entry in entries {
    if entry.is_walked() {
      subfolder_at(subfolders, entries, at) is some(subfolder)
        and subfolder.start == entry.start
        and subfolder.end == entry.end
    }
  }
}

// The subfolder that a caller has got to, once it has passed the entries before `at`.
pub spec fn subfolder_at(subfolders: [Subfolder], entries: [Entry], at: Int) -> Subfolder? {
  require 0 <= at <= entries.size

  subfolders.get(entries[..at].count(Entry.is_walked))
}

pub proof fn subfolders_rise(listing: Listing, i: Int, j: Int) {
  require 0 <= i < j < listing.subfolders.size
  claim listing.subfolders[i].name_in(listing.names.bytes)
    < listing.subfolders[j].name_in(listing.names.bytes)

  unfold are_subfolders_of(listing.subfolders, listing.entries)
  first = entry_of_subfolder(listing.entries, i)
  second = entry_of_subfolder(listing.entries, j)
  unfold are_in_order(listing.entries, listing.names.bytes)
  prove first < second by {
    if second <= first {
      prove listing.entries[..first] == listing.entries[..second] + listing.entries[second..first]
    }
  }
}

// This is the listing of a folder that has these items. No name is lost, and each entry stands for
// the first item that has its name.
pub spec fn Listing.lists(self, items: [Item], lineage: [FolderId]) -> Bool {
  opaque

  @ending is :complete
    and (every item in items {
      any entry in @entries { entry.name_in(@names.bytes) == item.name.bytes }
    })
    and every at, entry in @entries {
      items.first_where(item => item.name.bytes == entry.name_in(@names.bytes)) is some(item)
        and stands_for(entry, subfolder_at(@subfolders, @entries, at), item, lineage)
    }
}

// An item is a loop if it leads to a folder in the lineage, and only then.
pub spec fn stands_for(
  entry: Entry,
  subfolder: Subfolder?,
  item: Item,
  lineage: [FolderId],
) -> Bool {
  match item.kind {
    :file(size) => entry.kind is :file and entry.size == size
    :link(none) => entry.kind is :link
    :folder(id) | :link(some(id)) if lineage.has(id) => entry.kind is :loops_back
    :folder(id) => entry.kind is :folder and subfolder?.id == id
    :link(some(id)) => entry.kind is :linked_folder and subfolder?.id == id
  }
}

pub spec fn room_in(listings: [Frozen<Listing>]) -> Int { listings.sum(listing => listing.room) }

// The ids of the folders from the root down to this one.
pub spec fn Place.lineage(self) -> List<FolderId> {
  decreases @depth
  claim result.size == @depth + 1

  higher: List<FolderId> = if @parent.place is some(above) { above.lineage() } else { [] }
  higher + [@parent.subfolders[@index].id]
}

// Their names, joined by slashes.
pub spec fn Place.path(self) -> [u8] {
  decreases @depth

  name = @parent.subfolders[@index].name_in(@parent.names.bytes)
  above = @parent.place else return name
  if @depth > 1 { above.path() + ['/'] + name } else { above.path() + name }
}

// A *ledger* has the place that each serial was given to. This says that the listings above this
// place have their own serials.
pub spec fn Place.agrees_with(self, ledger: [Place]) -> Bool {
  decreases @depth

  above = @parent.place else return true
  is_serial_of(@parent.serial, above, ledger) and above.agrees_with(ledger)
}

pub proof fn still_agrees(place: Place, ledger: [Place], longer: [Place]) {
  require place.agrees_with(ledger), ledger.is_prefix_of(longer)
  decreases place.depth
  claim place.agrees_with(longer)

  if place.parent.place is some(above) { still_agrees(above, ledger, longer) }
}

pub spec fn is_serial_of(serial: Size, place: Place, ledger: [Place]) -> Bool {
  serial < ledger.size and identical(ledger[serial], place)
}

spec fn Listing.describes(self, entry: Entry, item: Item) -> Bool {
  entry.name_in(@names.bytes) == item.name.bytes and match item.kind {
    :file(size) => entry.kind is :file and entry.size == size
    :folder(_) => entry.kind is :folder | :loops_back
    :link(some(_)) => entry.kind is :linked_folder | :loops_back
    :link(none) => entry.kind is :link
  }
}
