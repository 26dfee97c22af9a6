import sim
import ./simulated { Tree, root }
import ./watched { Record, Watch, Watched }

with Watch = Record {}

fn five_files() -> Tree {
  var tree = Tree.new()
  for name in ["e", "d", "c", "b", "a"] { tree.add(root, name, :file(1)) }
  tree
}

// Gives a worker a minute to read the root, and then stops it.
fn read_root(source: Watched, start: Bookmark = Bookmark {}) -> Frozen<Listing>? {
  with Walker = Coordinator.at(root, start, Limits { page: 2 }) {
    (listing, _) = tasks.all(
      () => {
        _ = tasks.sleep(1m)
        var batch = Batch.new()
        _ = Walker.collect(edit batch)
        Walker.stop()
        batch.next()
      },
      () => work(source),
    )

    listing
  }
}

test "a worker reads every page, sorts them and closes the folder" {
  listing = try read_root(Watched { tree: five_files() })
  expect listing.entries.map(entry => listing.name(entry)) == ["a", "b", "c", "d", "e"]
  expect Watch.get().opened == [""] and Watch.count_open() == 0
}

test "it leaves out what a bookmark has passed, but not the folder that the caller is inside" {
  (levels, names): (List<Level>, Text) = each(
    ([Level {}], "abcde"),
    ([Level { last: "c" }], "de"),
    ([Level { last: "bb" }], "cde"),
    ([Level { last: "c" }, Level {}], "cde"),
  )

  listing = try read_root(Watched { tree: five_files() }, Bookmark { has_begun: true, levels })
  expect listing.entries.map(entry => listing.name(entry)).join("") == names
}

test "a folder that fails partway has no items, and is closed" {
  var tree = five_files()
  tree.damage(root)
  listing = try read_root(Watched { tree })
  expect listing.entries.is_empty()
    and listing.ending == :unreadable(Unreadable { reason: "damaged" })
  expect Watch.get().items_read == 4 and Watch.count_open() == 0
}

test "stopping the walk interrupts a read, and closes its folder" {
  began = Clock.monotonic()
  expect read_root(Watched { tree: five_files(), silent: [""] }) is none
  expect Clock.monotonic() - began < 2m
  expect Watch.get().opened == [""] and Watch.count_open() == 0
}

test "a worker that's canceled stops the walk, and doesn't leave half a listing" {
  source = Watched { tree: five_files(), silent: [""] }
  with Walker = new(root, Limits {}) {
    tasks.limit_waits(1s, () => work(source))
    var batch = Batch.new()
    expect Walker.collect(edit batch) is :stopped and Watch.count_open() == 0
  }
}

test "stopping the walk doesn't interrupt a close, however long that takes" {
  silent: List<Text> = each([], [""])
  expect read_root(Watched { tree: five_files(), silent, closing: :slow(1h) }) is none
  expect Watch.get().opened == [""] and Watch.count_open() == 0
}

test "a worker that's canceled asks for no more pages, even if its source doesn't notice" {
  sim.set_max_delay(0ms)
  var tree = five_files()
  tree.delays = simulated.Delays { slow: 1s, slow_percent: 100 }
  with Walker = new(root, Limits { page: 2 }) {
    tasks.limit_waits(500ms, () => work(Watched { tree, ignores_cancels: true }))
  }

  expect Watch.get().items_read == 2 and Watch.count_open() == 0
}

// It never waits, so no cancel can reach it, and the walk stops while it's giving its first page.
type Blocking { watched: Watched }

Blocking is Source {
  fn open(self, path: Str, id: FolderId) -> watched.Handle fails Unreadable {
    @watched.open(path, id)
  }

  fn read(self, edit handle: watched.Handle, max_items: Size) -> Page fails Unreadable {
    Walker.stop()
    @watched.read(edit handle, max_items)
  }

  fn close(self, take handle: watched.Handle) { @watched.close(handle) }
}

test "a source that blocks is asked for no more pages once the walk has stopped" {
  with Walker = new(root, Limits { page: 2 }) {
    work(Blocking { watched: Watched { tree: five_files() } })
  }

  expect Watch.get().items_read == 2 and Watch.count_open() == 0
}

type Generous { tree: Tree }

Generous is Source {
  fn open(self, path: Str, id: FolderId) -> simulated.Handle fails Unreadable {
    @tree.open(path, id)
  }

  fn read(self, edit handle: simulated.Handle, max_items: Size) -> Page fails Unreadable {
    @tree.read(edit handle, max_items + 1)
  }

  fn close(self, take _handle: simulated.Handle) {}
}

test "a source that returns more than it was asked for is stopped" {
  sim.allow_panics(1)
  source = Generous { tree: five_files() }
  expect tasks.isolated(() => with Walker = new(root, Limits { page: 2 }) {
    tasks.limit_waits(1m, () => work(source))
  }) fails tasks.StopReport { .. }
}
