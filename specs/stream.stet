// The terms that the claims on a Walk use.

part of treewalk

// The events are a folder's first and all that have come since, and `last` finishes that folder.
spec fn finishes(last: Event, events: [Event]) -> Bool {
  events.size > 0
    and opens_folder(events[0], last.depth)
    and events[0].path == last.path
    and (every event in events[1..] { event.depth > last.depth })
    and last.kind is :finished(totals, _)
    and adds_up_to(events[1..], totals)
}

spec fn opens_folder(event: Event, depth: Int) -> Bool {
  event.kind is :folder | :linked_folder
    and event.depth == depth
    and (depth > 0 or event.path == "")
}

spec fn adds_up_to(events: [Event], totals: Totals) -> Bool {
  totals.files == files_in(events)
    and totals.folders == folders_in(events)
    and totals.links == links_in(events)
    and totals.bytes == bytes_in(events)
}

spec fn files_in(events: [Event]) -> Int { events.count(event => event.kind is :file(_)) }

spec fn folders_in(events: [Event]) -> Int {
  events.count(event => event.kind is :folder | :linked_folder)
}

spec fn links_in(events: [Event]) -> Int {
  events.count(event => event.kind is :link | :loops_back)
}

spec fn bytes_in(events: [Event]) -> Int {
  events.sum(event => if event.kind is :file(size) { Int(size) } else { 0 })
}

// After a folder's first event, those for its own entries are the listing's first `count`, in
// order.
spec fn are_entries_of(events: [Event], listing: Listing, count: Int) -> Bool {
  folder = events.first() else return false
  own = events.filter(
    event => event.depth == folder.depth + 1 and event.kind is not :finished(_, _)
  )
  own.size == count
    and count <= listing.entries.size
    and every at, event in own { is_entry(event, folder, listing, listing.entries[at]) }
}

spec fn is_entry(event: Event, folder: Event, listing: Listing, entry: Entry) -> Bool {
  event.path.bytes == prefix_beneath(folder) + entry.name_in(listing.names.bytes)
    and match entry.kind {
      :file => event.kind == :file(entry.size)
      :folder => event.kind is :folder
      :linked_folder => event.kind is :linked_folder
      :link => event.kind is :link
      :loops_back => event.kind is :loops_back
    }
}

spec fn prefix_beneath(folder: Event) -> [u8] {
  if folder.depth == 0 { [] } else { folder.path.bytes + ['/'] }
}
