// Works out the paths of the folders that a worker is given. One is seldom far from the last, so it
// keeps what they have in common.

import ./listing { Listing, Place, is_serial_of }
import ./outline { Job }
import ./source { FolderId }

type Mark { serial: Size, path_size: Size }

// The way from the root down to one folder.
pub type Trail {
  pub readonly path: Text = "",
  pub readonly lineage: List<FolderId> = [],  // with the folder's own id last
  marks: List<Mark> = [],
  pub readonly ledger: ProofOnly<List<Place>> = proof_only([]),  // as it was for the last job
}

// Up to each mark, the trail is the way to the folder that has the mark's serial.
spec fn Trail.agrees_with(self, ledger: [Place]) -> Bool {
  @lineage.size == @marks.size
    and (every depth, mark in @marks {
      mark.serial < ledger.size and @reaches(ledger[mark.serial], depth)
    })
    and every j in 0..@marks.size {
      every i in 0..j { @marks[i].path_size <= @marks[j].path_size }
    }
}

spec fn Trail.reaches(self, place: Place, depth: Int) -> Bool {
  0 <= depth < @marks.size
    and depth < @lineage.size
    and place.depth == depth
    and @marks[depth].path_size == place.path().size
    and place.lineage().is_prefix_of(@lineage)
    and place.path().is_prefix_of(@path.bytes)
}

pub spec fn Trail.ends_at(self, place: Place) -> Bool {
  @lineage == place.lineage() and @path.bytes == place.path()
}

// It has had no ledger but this one, or the start of it.
pub spec fn Trail.is_ready_for(self, ledger: [Place]) -> Bool {
  @agrees_with(@ledger) and @ledger.is_prefix_of(ledger)
}

pub fn Trail.new() -> Trail {
  claim result.is_ready_for([])

  Trail {}
}

// This uses up the job, or a folder that's slow to read would keep pruned listings in memory.
pub fn Trail.follow(edit self, take job: Job) {
  claim if (old self).is_ready_for(job.ledger) { @ends_at(job.place) and @is_ready_for(job.ledger) }

  @move_to(job.place, job.serial, job.ledger)
  @ledger = job.ledger
}

// `serial` is the one that the folder's listing will have.
fn Trail.move_to(edit self, place: Place, serial: Size, ledger: ProofOnly<List<Place>>) {
  // Wherever it was before, it's right so long as no two places share a serial.
  spec is_fair = (old self).agrees_with(ledger)
    and place.agrees_with(ledger)
    and is_serial_of(serial, place, ledger)

  claim if is_fair { @ends_at(place) and @agrees_with(ledger) }

  var missing = List<read Listing>(), above: read Listing = place.parent.value
  spec var places: List<Place> = [place]
  while above.place is some(higher) and @marks.get(higher.depth)?.serial != above.serial {
    invariant places.size == missing.size + 1 and identical(places[0], place)
    invariant identical(above, places[missing.size].parent.value)
    invariant places[missing.size].depth == place.depth - missing.size
    invariant every i in 0..missing.size {
      identical(missing[i], places[i].parent.value)
        and identical(missing[i].place, some(places[i + 1]))
    }

    invariant every each in places { not is_fair or each.agrees_with(ledger) }

    missing.push(above)
    spec places += [higher]
    above = higher.parent.value
  }

  @keep(place.depth - missing.size, proof_only(places[missing.size]), ledger)
  for at, listing in reverse missing {
    invariant if is_fair { @agrees_with(ledger) and @is_above(places[at]) }

    @descend(listing.placed(), listing.serial, ledger)
  }

  @descend(place, serial, ledger)
}

spec fn Trail.is_above(self, place: Place) -> Bool {
  if place.parent.place is some(above) { @ends_at(above) } else { @lineage == [] and @path == "" }
}

// Goes back up until only this many folders are left, which are the ones above `next`.
inline fn Trail.keep(edit self, kept: Int, next: ProofOnly<Place>, ledger: ProofOnly<List<Place>>) {
  claim if (old self).agrees_with(ledger)
      and kept == next.depth
      and (if next.parent.place is some(above) { (old self).reaches(above, kept - 1) }) {
    @agrees_with(ledger) and @is_above(next)
  }

  @marks.truncate(kept)
  @lineage.truncate(kept)
  @path.truncate(@marks.last()?.path_size else 0)
}

fn Trail.descend(edit self, place: Place, serial: Size, ledger: ProofOnly<List<Place>>) {
  claim if (old self).agrees_with(ledger)
      and (old self).is_above(place)
      and is_serial_of(serial, place, ledger) {
    @agrees_with(ledger) and @ends_at(place)
  }

  if place.depth > 1 { @path.push('/') }
  @path.add(place.name())
  @lineage.push(place.parent.subfolders[place.index].id)
  @marks.push(Mark { serial, path_size: @path.size })
}
