import sim

fn three_files() -> Tree {
  var tree = Tree.new()
  for name in ["c", "a", "b"] { tree.add(root, name, :file(1)) }
  tree
}

test "a listing comes in pages, unsorted" {
  tree = three_files()
  var handle = tree.open("", root)
  first = tree.read(edit handle, 2)
  second = tree.read(edit handle, 2)
  expect first.items.map(item => item.name) == ["c", "a"] and not first.is_last
  expect second.items.map(item => item.name) == ["b"] and second.is_last
}

test "a damaged folder fails at its last page, and a missing one can't be opened" {
  var tree = three_files()
  tree.damage(root)
  var handle = tree.open("", root)
  expect tree.read(edit handle, 2) succeeds
  expect tree.read(edit handle, 2) fails Unreadable { reason: "damaged" }
  expect tree.open("x", FolderId { number: 1 }) fails Unreadable { reason: "no such folder" }
}

test "delays are uneven" {
  delays = Delays { typical: 1ms, slow: 50ms, slow_percent: 10 }
  times = List.filled_by(1000, folder => delays.for_page(Handle { folder, position: 0 }))
  expect 50 < times.count(time => time >= 50ms) < 150
  expect times.all(time => time <= 2ms or 50ms <= time <= 52ms)
}

test "a cancel ends a delay" {
  sim.set_max_delay(0ms)
  tree = Tree.new(Delays { slow: 1h, slow_percent: 100 })
  var handle = tree.open("", root)
  expect tasks.limit_waits(1s, () => tree.read(edit handle, 1)) fails Unreadable {
    reason: "canceled",
  }
}

expect Tree.random(100, 7).folders.size == 100
expect ["", ".", "..", "a/b"].all(text => Name.of(text) is none)

test "any items come back as they were added" (items: List<Item>, page: u8) {
  var tree = Tree.new(), handle = tree.open("", root), listed = List<Item>()
  for item in items { tree.add(root, item.name, item.kind) }
  for _ in 0..=items.size {
    listed.append(tree.read(edit handle, 1 + Int(page) % 4).items)
  }

  expect listed == items
}
