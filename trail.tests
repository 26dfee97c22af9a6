import ./source { Item }

fn id_for(name: Str) -> FolderId { FolderId { number: name[0] } }

// Lists the folder at `place` as having "a" and "b", and returns the place of one of those.
fn below(place: Place, serial: Size, index: Size) -> Place {
  items = ["a", "b"].map(name => Item { name: Text(name), kind: :folder(id_for(name)) })
  var listing = Listing.of(items, [])
  listing.settle(place, serial, 0)
  var first = Place.first_in(Frozen.of(listing))
  if index == 1 { first.move_to_next_sibling() }
  first
}

test "a trail has the path and the ids from the root down, wherever it was before" {
  root = Place.root(id_for("/"))
  a = below(root, 1, 0)
  b = below(root, 1, 1)
  ab = below(a, 2, 1)
  folders: List<(Place, Size, Text)> = [
    (root, 1, ""),
    (a, 2, "a"),
    (ab, 4, "a/b"),
    (below(ab, 4, 0), 5, "a/b/a"),
    (below(b, 3, 1), 6, "b/b"),
  ]

  var trail = Trail.new()
  for at in [each(0..5), each(0..5)] {
    (place, serial, path) = folders[at]
    trail.move_to(place, serial, proof_only([]))
    names = path.split('/').filter(name => name != "")
    expect trail.path == path and trail.lineage == [id_for("/")].list() + names.map(id_for)
  }
}
