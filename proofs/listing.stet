// Why a draft's listing has its items.

part of listing

// A draft's entry holds all of this item.
spec fn packs(entry: Entry, item: Item, names: [u8], targets: [FolderId]) -> Bool {
  entry.start <= entry.end <= names.size
    and names[entry.start..entry.end] == item.name.bytes
    and match item.kind {
      :file(size) => entry.kind is :file and entry.size == size
      :folder(id) => entry.kind is :folder and targets.get(entry.size) == id
      :link(some(id)) => entry.kind is :linked_folder and targets.get(entry.size) == id
      :link(none) => entry.kind is :link
    }
}

// What a draft's entry turns into.
spec fn comes_from(
  entry: Entry,
  subfolder: Subfolder?,
  drafted: Entry,
  targets: [FolderId],
  lineage: [FolderId],
) -> Bool {
  if not drafted.is_walked() { return entry == drafted }
  id = targets.get(drafted.size) else return false
  entry.start == drafted.start
    and entry.end == drafted.end
    and if lineage.has(id) {
      entry.kind is :loops_back
    } else {
      entry.kind == drafted.kind
        and subfolder == Subfolder { start: entry.start, end: entry.end, id }
    }
}

spec fn is_arranged(
  entries: [Entry],
  subfolders: [Subfolder],
  drafted: [Entry],
  targets: [FolderId],
  positions: [u64],
  lineage: [FolderId],
) -> Bool {
  opaque

  entries.size == positions.size
    and subfolders.size == entries.count(Entry.is_walked)
    and every at, entry in entries {
      positions[at] < drafted.size
        and comes_from(
          entry,
          subfolder_at(subfolders, entries, at),
          drafted[positions[at]],
          targets,
          lineage,
        )
    }
}

proof fn is_arranged_right(
  entries: [Entry],
  subfolders: [Subfolder],
  drafted: [Entry],
  targets: [FolderId],
  positions: [u64],
  names: [u8],
  items: [Item],
  lineage: [FolderId],
) {
  spec sorted = order.Packed { bytes: names, entries: drafted }.names()

  require is_arranged(entries, subfolders, drafted, targets, positions, lineage)
  require drafted.size == items.size,
    every at, entry in drafted { packs(entry, items[at], names, targets) }
  require order.is_order_of(positions, sorted)

  claim are_in_order(entries, names) and every entry in entries { entry.start <= entry.end }
  claim are_subfolders_of(subfolders, entries)
  claim every item in items {
    any entry in entries { entry.name_in(names) == item.name.bytes }
  }

  claim every at, entry in entries {
    items.first_where(item => item.name.bytes == entry.name_in(names)) is some(item)
      and stands_for(entry, subfolder_at(subfolders, entries, at), item, lineage)
  } by {
    prove every i in 0..positions[at] { sorted[i] != sorted[positions[at]] }
    prove items.find_where(item => item.name.bytes == entry.name_in(names)) == Int(positions[at])
  }

  unfold is_arranged(entries, subfolders, drafted, targets, positions, lineage)
}

spec fn entry_of_subfolder(entries: [Entry], index: Int) -> Int {
  opaque

  require 0 <= index < entries.count(Entry.is_walked)
  decreases entries.size
  claim 0 <= result < entries.size and entries[result].is_walked()
  claim entries[..result].count(Entry.is_walked) == index

  rest = entries[..entries.size - 1]
  if index < rest.count(Entry.is_walked) { entry_of_subfolder(rest, index) } else { rest.size }
}
