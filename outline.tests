import ./source { Item }

const root: Slot = 0

fn new_outline(names: [Str]) -> Outline {
  var outline = Outline.new(FolderId { number: 0 })
  outline.list(root, names)
  outline
}

// Gives a folder subfolders with these names.
fn Outline.list(edit self, slot: Slot, names: [Str]) {
  items = names.map(name => Item { name: Text(name), kind: :folder(id_for(name)) })
  @set_listing(slot, Frozen.of(Listing.of(items, [])))
}

fn id_for(name: Str) -> FolderId { FolderId { number: name[0] } }

fn Outline.start_the_rest(edit self) -> List<Text> {
  var paths = List<Text>()
  while @next_parent() is not none {
    slot = @start_next()
    paths.push(@route(slot).path)
  }

  paths
}

test "known folders start in output order, whichever listing arrives first" {
  var outline = new_outline(["c", "a", "b"])
  a = outline.start_next()
  b = outline.start_next()
  for slot in each([a, b], [b, a]) { outline.list(slot, ["y", "x"]) }
  expect outline.start_the_rest() == ["a/x", "a/y", "b/x", "b/y", "c"]
}

test "a route has the path and the ids from the root down" {
  var outline = new_outline(["a"])
  a = outline.start_next()
  outline.list(a, ["b"])
  b = outline.start_next()
  expect outline.route(root).path == ""
  expect outline.route(b).path == "a/b" and outline.route(b).id == id_for("b")
  expect outline.route(b).lineage == [FolderId { number: 0 }, id_for("a"), id_for("b")]
}

test "the caller enters folders in order, whether or not they have started" {
  var outline = new_outline(["a", "b", "c"])
  a = outline.start_next()
  expect outline.enter() == a
  outline.leave()
  b = outline.enter()
  expect outline.route(b).path == "b" and outline.trail == [root, b]
  expect outline.start_the_rest() == ["c"]
}

test "a folder that has been left takes no memory" {
  var outline = new_outline(["a", "b", "c", "d"])
  for _ in 0..4 {
    _ = outline.enter()
    outline.leave()
  }

  expect outline.folders.size == 2
}
