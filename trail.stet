// Works out the paths of the folders that a worker is given. One is seldom far from the last, so it
// keeps what they have in common.

import ./listing { Listing, Place }
import ./source { FolderId }

type Mark { serial: Size, path_size: Size }

// The way from the root down to one folder.
pub type Trail {
  pub readonly path: Text = "",
  pub readonly lineage: List<FolderId> = [],  // with the folder's own id last
  marks: List<Mark> = [],
}

pub fn Trail.new() -> Trail { Trail {} }

// `serial` is the one that the folder's listing will have.
pub fn Trail.move_to(edit self, place: Place, serial: Size) {
  var missing = List<read Listing>(), above: read Listing = place.parent.value
  while above.place is some(higher) and @marks.get(higher.depth)?.serial != above.serial {
    missing.push(above)
    above = higher.parent.value
  }

  kept = place.depth - missing.size
  @marks.truncate(kept)
  @lineage.truncate(kept)
  @path.truncate(@marks.last()?.path_size else 0)
  for listing in reverse missing { @descend(listing.placed(), listing.serial) }
  @descend(place, serial)
}

fn Trail.descend(edit self, place: Place, serial: Size) {
  if place.depth > 1 { @path.push('/') }
  @path.add(place.name())
  @lineage.push(place.parent.subfolders[place.index].id)
  @marks.push(Mark { serial, path_size: @path.size })
}
