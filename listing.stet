// A folder's items, made ready for the caller. Workers do this, outside any lock.

import ./source { FolderId, Item, Unreadable }

// How the walk of a folder ended.
pub type Ending = complete | pruned | unreadable(Unreadable)

pub data Subfolder { position: Size, id: FolderId }

pub type Listing {
  pub readonly items: List<Item> = [],            // sorted by the bytes of their names
  pub readonly subfolders: List<Subfolder> = [],  // the items to walk into
  pub readonly ending: Ending,
}

// `lineage` has the folder's own id and those of the folders above it. Walking into one of them
// again would never end.
pub fn Listing.of(take items: List<Item>, lineage: [FolderId]) -> Listing {
  // The names are in order, and none is lost or made up.
  claim every i in 1..result.items.size { result.items[i - 1].name < result.items[i].name }
  claim every item in items { result.items.any(kept => kept.name == item.name) }
  claim every kept in result.items { items.has(kept) }

  claim every subfolder in result.subfolders { not lineage.has(subfolder.id) }

  items.sort_by(item => item.name[..])

  // A folder that changes while it's read can list a name twice.
  items.dedup_by(item => item.name[..])

  var subfolders = List<Subfolder>()
  for position, item in items {
    if item.kind is :folder(id) | :link(some(id)) and not lineage.has(id) {
      subfolders.push(Subfolder { position, id })
    }
  }

  Listing { items, subfolders, ending: :complete }
}

pub fn Listing.pruned() -> Listing { Listing { ending: :pruned } }

pub fn Listing.unreadable(take problem: Unreadable) -> Listing {
  Listing { ending: :unreadable(problem) }
}

pub fn Listing.subfolder_name(self, index: Size) -> Str { @items[@subfolders[index].position].name }

pub fn Listing.find_subfolder(self, name: Str) -> Size? {
  index = @subfolders.partition_point(subfolder => @items[subfolder.position].name < name)
  if index < @subfolders.size and @subfolder_name(index) == name { index } else { none }
}
