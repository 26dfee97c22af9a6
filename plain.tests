// The walk that the real one has to match: recursive, on one thread, and with none of its code.

import random
import ./simulated { Tree }
import ./source { FolderId, Item, Unreadable }
import ./treewalk { Ending, Event, EventKind, Totals }

// The caller prunes `path` once it has had `after` events.
pub data Prune { after: Size, path: Text }

pub fn walk(tree: Tree, prunes: [Prune] = []) -> List<Event> {
  var events: List<Event> = [Event { path: "", depth: 0, kind: :folder }]
  visit(tree, prunes, "", [simulated.root], edit events)
  events
}

pub fn is_beneath(path: Str, folder: Str) -> Bool {
  if folder == "" { path != "" } else { path.starts_with("{folder}/") }
}

fn is_hidden(prunes: [Prune], events: [Event], path: Str) -> Bool {
  prunes.any(prune => prune.after <= events.size and is_beneath(path, prune.path))
}

fn visit(tree: Tree, prunes: [Prune], path: Str, lineage: [FolderId], edit events: List<Event>) {
  first = events.size
  var ending: Ending = :complete
  items = list(tree, path, lineage[lineage.size - 1]) catch Unreadable(problem) {
    ending = :unreadable(problem)
    List<Item>()
  }

  for name in Set.of(items.map(item => Text(item.name))).keys().sorted() {
    item = items.first_where(each => each.name == name) else panic("the name is an item's")
    below: Text = if path == "" { name } else { "{path}/{name}" }
    if is_hidden(prunes, events, below) { break }
    (kind, target): (EventKind, FolderId?) = match item.kind {
      :file(size) => (:file(size), none)
      :link(none) => (:link, none)
      :folder(id) | :link(some(id)) if lineage.has(id) => (:loops_back, none)
      :folder(id) => (:folder, id)
      :link(some(id)) => (:linked_folder, id)
    }

    events.push(Event { path: below, depth: lineage.size, kind })
    if target is some(id) { visit(tree, prunes, below, copy lineage + [id], edit events) }
  }

  if is_hidden(prunes, events, path) { return }
  if prunes.any(prune => prune.after <= events.size and prune.path == path) { ending = :pruned }
  totals = add_up(events[first..])
  events.push(Event { path, depth: lineage.size - 1, kind: :finished(totals, ending) })
}

pub fn list(tree: Tree, path: Str, id: FolderId) -> List<Item> {
  var handle = tree.open(path, id)
  tree.read(edit handle, 1 << 40).items
}

fn add_up(events: [Event]) -> Totals {
  var bytes: i128 = 0
  for event in events {
    if event.kind is :file(size) { bytes += size }
  }

  Totals {
    files: events.count(event => event.kind is :file(_)),
    folders: events.count(event => event.kind is :folder | :linked_folder),
    links: events.count(event => event.kind is :link | :loops_back),
    bytes,
  }
}

// Returns a small tree with all that can go wrong: loops, links to folders that are walked anyway,
// links to nothing, damaged folders, repeated names, and names that sort on either side of a slash.
pub fn tangled_tree(seed: u64) -> Tree {
  names: [Text; 8] = ["a", "a b", "a.b", "a0", "b", "c", "Z", "é"]
  var rng = random.new(seed)
  var tree = Tree.new(simulated.Delays { typical: 3ms, slow: 40ms, slow_percent: 15, seed })
  var folders: List<FolderId> = [simulated.root]
  for _ in 0..40 {
    parent = folders[rng.below(folders.size)]
    name = names[rng.below(names.size)]
    match rng.below(20) {
      0..=8 => folders.push(tree.add_folder(parent, name))
      9..=11 => tree.add(parent, name, :link(folders[rng.below(folders.size)]))
      12 => tree.add(
        parent,
        name,
        :link(if rng.chance(0.5) { none } else { FolderId { number: 99 } }),
      )
      13 => if parent != simulated.root { tree.damage(parent) }
      else => tree.add(parent, name, :file(rng.next()))
    }
  }

  tree
}
