import ./source { Item }

// The caller is inside a root that has these subfolders.
fn new_outline(names: [Str]) -> Outline {
  var outline = Outline.new(FolderId { number: 0 })
  _ = outline.start_next(0)
  outline.list(0, names)
  outline.ready = Rope.new()
  outline
}

fn Outline.start_next(edit self, worker: Worker) -> Text {
  rank = @first_unstarted() else panic("there's a folder to start")
  @start(rank, worker)
  path_of(@place(rank))
}

// Gives a worker's folder subfolders with these names.
fn Outline.list(edit self, worker: Worker, names: [Str]) {
  items = names.map(name => Item { name: Text(name), kind: :folder(FolderId { number: 1 }) })
  @finish(@rank_of(worker), Frozen.of(Listing.of(items, [])), 1 + names.size)
}

fn Outline.start_the_rest(edit self) -> List<Text> {
  var paths = List<Text>()
  while @first_unstarted() is not none { paths.push(@start_next(100 + paths.size)) }
  paths
}

fn Outline.collect_paths(edit self) -> List<Text> {
  var listings = Rope<Frozen<Listing>>.new()
  @collect(edit listings)
  listings.into_list().map(listing => path_of(listing.placed()))
}

test "known folders start in output order, whichever listing arrives first" {
  var outline = new_outline(["c", "a", "b"])
  expect outline.start_next(1) == "a" and outline.start_next(2) == "b"
  for worker in each([1, 2], [2, 1]) { outline.list(worker, ["y", "x"]) }
  expect outline.start_the_rest() == ["a/x", "a/y", "b/x", "b/y", "c"]
}

test "the caller collects listings in order, up to the first that's missing" {
  var outline = new_outline(["a", "b", "c", "d"])
  for worker in 0..3 { _ = outline.start_next(worker) }
  outline.list(2, [])
  expect outline.collect_paths().is_empty()
  outline.list(0, [])
  expect outline.collect_paths() == ["a"]
  outline.list(1, [])
  expect outline.collect_paths() == ["b", "c"]
  expect outline.start_the_rest() == ["d"]
}

test "a folder that has been collected takes no memory" {
  var outline = new_outline(["a", "b", "c", "d"])
  for _ in 0..4 {
    _ = outline.start_next(0)
    outline.list(0, [])
    _ = outline.collect_paths()
  }

  expect outline.gaps.is_empty() and outline.ready.is_empty()
}

// Worker 0 is reading "a", and worker 1 "b/y". "b", "b/x" and "c" have been listed.
fn busy_outline() -> Outline {
  var outline = new_outline(["a", "b", "c", "d"])
  for worker in 0..3 { _ = outline.start_next(worker) }
  outline.list(2, [])
  outline.list(1, ["x", "y"])
  expect outline.start_next(2) == "b/x" and outline.start_next(1) == "b/y"
  outline.list(2, ["deep"])
  outline
}

test "a prune removes what's beneath the folder, and nothing else" {
  var outline = busy_outline()
  expect outline.prune_ahead(["b"]) == Removed { room: 5, workers: [1] }
  outline.list(0, [])
  expect outline.collect_paths() == ["a", "b", "c"] and outline.start_the_rest() == ["d"]
}

test "folders are dropped latest first, and then start again in order" {
  var outline = busy_outline(), dropped = List<Removed>()
  while outline.has_started_after(0) { dropped.push(outline.drop_latest(proof_only(0))) }
  expect dropped
    == [Removed { room: 1 }, Removed { workers: [1] }, Removed { room: 2 }, Removed { room: 3 }]
  expect outline.start_the_rest() == ["b", "c", "d"]
}

// These let other tests see inside.

pub fn path_of(place: Place) -> Text {
  above = place.parent.place else return ""
  if above.depth == 0 { place.name() } else { "{path_of(above)}/{place.name()}" }
}

pub fn listings_in(outline: Outline) -> List<Frozen<Listing>> {
  outline.ready.into_list() + outline.gaps.flat_map(gap => gap.after.into_list())
}

pub fn put_back(edit outline: Outline, listings: List<Frozen<Listing>>) {
  outline.ready = Rope.of(listings + outline.ready.into_list())
}
