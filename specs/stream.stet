// The terms that the claims on a Walk use.

part of treewalk

// The events are a folder's first and all that have come since, and `last` finishes that folder.
spec fn finishes(last: Event, events: [Event]) -> Bool {
  events.size > 0
    and opens_folder(events[0], last.depth)
    and events[0].path == last.path
    and (every event in events[1..] { event.depth > last.depth })
    and last.kind is :finished(totals, _)
    and adds_up_to(events[1..], totals)
}

spec fn opens_folder(event: Event, depth: Int) -> Bool {
  event.kind is :folder | :linked_folder
    and event.depth == depth
    and (depth > 0 or event.path == "")
}

spec fn adds_up_to(events: [Event], totals: Totals) -> Bool {
  totals.files == files_in(events)
    and totals.folders == folders_in(events)
    and totals.links == links_in(events)
    and totals.bytes == bytes_in(events)
}

spec fn files_in(events: [Event]) -> Int { events.count(event => event.kind is :file(_)) }

spec fn folders_in(events: [Event]) -> Int {
  events.count(event => event.kind is :folder | :linked_folder)
}

spec fn links_in(events: [Event]) -> Int {
  events.count(event => event.kind is :link | :loops_back)
}

spec fn bytes_in(events: [Event]) -> Int {
  events.sum(event => if event.kind is :file(size) { Int(size) } else { 0 })
}

// Totals that have no limit.
spec data Sums { files: Int, folders: Int, links: Int, bytes: Int }

spec fn no_sums() -> Sums { Sums { files: 0, folders: 0, links: 0, bytes: 0 } }

spec fn Sums.plus(self, other: Sums) -> Sums {
  Sums {
    files: @files + other.files,
    folders: @folders + other.folders,
    links: @links + other.links,
    bytes: @bytes + other.bytes,
  }
}

spec fn Totals.sums(self) -> Sums {
  Sums { files: @files, folders: @folders, links: @links, bytes: Int(@bytes) }
}

spec fn tally(events: [Event]) -> Sums {
  Sums {
    files: files_in(events),
    folders: folders_in(events),
    links: links_in(events),
    bytes: bytes_in(events),
  }
}

// `last` finishes one of a bookmark's folders, and these are all of the resumed walk's events.
spec fn finishes_saved(last: Event, events: [Event], saved: [Level]) -> Bool {
  prefix = saved_prefix(saved, last.depth)
  last.depth < saved.size
    and last.path.bytes == prefix[..max(prefix.size - 1, 0)]
    and (every event in events { event.depth > last.depth })
    and last.kind is :finished(totals, _)
    and totals.sums() == saved_sums(saved, last.depth).plus(tally(events))
}

// All that a bookmark had counted beneath its folder at this depth.
spec fn saved_sums(saved: [Level], depth: Int) -> Sums {
  decreases saved.size - depth

  if not 0 <= depth < saved.size { return no_sums() }
  saved[depth].totals.sums().plus(saved_sums(saved, depth + 1))
}

// What the paths start with in that folder.
spec fn saved_prefix(saved: [Level], depth: Int) -> [u8] {
  decreases depth

  if not 0 < depth <= saved.size { return [] }
  saved_prefix(saved, depth - 1) + last_name(saved[depth - 1]) + ['/']
}

spec fn last_name(level: Level) -> [u8] {
  if level.last is some(name) { name.bytes } else { [] }
}

// How a frame's folder began.
spec data Opening {
  at: Int,  // where its first event is in the walk's history, or -1 if an earlier walk had that
  prefix: List<u8>,
  earlier: Sums,  // what earlier walks delivered from beneath it
} where at >= -1

spec fn saved_opening(saved: [Level], depth: Int) -> Opening {
  Opening { at: -1, prefix: saved_prefix(saved, depth), earlier: saved_sums(saved, depth) }
}

spec fn Frame.is_resumed(self) -> Bool { @opened.at < 0 }

// Of the events since the folder's first, those for its own entries are the listing's first
// `count`, in order. The one that a bookmark stopped at isn't delivered again.
spec fn Frame.has_delivered(self, events: [Event], depth: Int, count: Int) -> Bool {
  own = events.filter(event => event.depth == depth + 1 and event.kind is not :finished(_, _))
  own.size + @skipped() == count and count <= @listing.entries.size and every at, event in own {
    is_entry(event, @opened.prefix, @listing.value, @listing.entries[@skipped() + at])
  }
}

spec fn Frame.skipped(self) -> Int {
  first = @listing.entries.first() else return 0
  if @is_resumed() and first.name_in(@listing.names.bytes) == @resumed_after.bytes { 1 } else { 0 }
}

spec fn is_entry(event: Event, prefix: [u8], listing: Listing, entry: Entry) -> Bool {
  event.path.bytes == prefix + entry.name_in(listing.names.bytes) and match entry.kind {
    :file => event.kind == :file(entry.size)
    :folder => event.kind is :folder
    :linked_folder => event.kind is :linked_folder
    :link => event.kind is :link
    :loops_back => event.kind is :loops_back
  }
}

spec fn prefix_beneath(folder: Event) -> [u8] {
  if folder.depth == 0 { [] } else { folder.path.bytes + ['/'] }
}

// The walk has every listing that its next event needs.
spec fn Walk.is_ready(self) -> Bool {
  @stage is not :at_door and (@way_back is none or @frames.is_empty() or @is_in_pruned_folder())
}
