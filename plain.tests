// The walk that the real one has to match: recursive, on one thread, and with none of its code.

import random
import ./simulated { Tree }
import ./source { FolderId, Item, Unreadable }
import ./treewalk { Ending, Event, EventKind, Totals }

// The caller prunes `path` once it has had `after` events.
pub data Prune { after: Size, path: Text }

pub fn walk(tree: Tree, prunes: [Prune] = []) -> List<Event> {
  var events: List<Event> = [Event { path: "", depth: 0, kind: :folder }]
  visit(tree, prunes, "", [simulated.root], edit events)
  events
}

// Returns the `earlier` events, which may be from another tree, and then the rest of their walk.
pub fn carry_on(tree: Tree, prunes: [Prune], earlier: [Event]) -> List<Event> {
  if earlier.is_empty() { return walk(tree, prunes) }
  var events = copy earlier
  if is_unfinished(events, "") { visit(tree, prunes, "", [simulated.root], edit events) }
  events
}

pub fn is_unfinished(events: [Event], path: Str) -> Bool {
  events.last_where(event => event.path == path)?.kind is some(:folder | :linked_folder)
}

pub fn is_beneath(path: Str, folder: Str) -> Bool {
  if folder == "" { path != "" } else { path.starts_with("{folder}/") }
}

fn is_hidden(prunes: [Prune], events: [Event], path: Str) -> Bool {
  prunes.any(prune => prune.after <= events.size and is_beneath(path, prune.path))
}

// The folder has been announced, and an earlier walk may have got partway through it.
fn visit(tree: Tree, prunes: [Prune], path: Str, lineage: [FolderId], edit events: List<Event>) {
  var ending: Ending = :complete
  items = list(tree, path, lineage[lineage.size - 1]) catch Unreadable(problem) {
    ending = :unreadable(problem)
    List<Item>()
  }

  stopped_at = last_entry(events, path)
  if stopped_at is some(below) and is_unfinished(events, below) {
    item = items.first_where(each => join(path, each.name) == below)
    if item?.kind is some(:folder(id) | :link(some(id))) and not lineage.has(id) {
      visit(tree, prunes, below, copy lineage + [id], edit events)
    } else {
      give_up(prunes, below, edit events)
    }
  }

  for name in Set.of(items.map(item => Text(item.name))).keys().sorted() {
    item = items.first_where(each => each.name == name) else panic("the name is an item's")
    below = join(path, name)
    if stopped_at is some(last) and below <= last { continue }
    if is_hidden(prunes, events, below) { break }
    (kind, target): (EventKind, FolderId?) = match item.kind {
      :file(size) => (:file(size), none)
      :link(none) => (:link, none)
      :folder(id) | :link(some(id)) if lineage.has(id) => (:loops_back, none)
      :folder(id) => (:folder, id)
      :link(some(id)) => (:linked_folder, id)
    }

    events.push(Event { path: below, depth: lineage.size, kind })
    if target is some(id) { visit(tree, prunes, below, copy lineage + [id], edit events) }
  }

  finish(prunes, path, ending, edit events)
}

// Ends a folder that can no longer be reached, after those that are unfinished beneath it.
fn give_up(prunes: [Prune], path: Str, edit events: List<Event>) {
  if last_entry(events, path) is some(below) and is_unfinished(events, below) {
    give_up(prunes, below, edit events)
  }

  finish(prunes, path, :unreadable(Unreadable { reason: "it couldn't be reached" }), edit events)
}

fn finish(prunes: [Prune], path: Str, listed: Ending, edit events: List<Event>) {
  if is_hidden(prunes, events, path) { return }
  is_pruned = prunes.any(prune => prune.after <= events.size and prune.path == path)
  first = first_event(events, path)
  kind = EventKind.finished(add_up(events[first + 1..]), if is_pruned { :pruned } else { listed })
  events.push(Event { path, depth: events[first].depth, kind })
}

// These two are for a folder that's unfinished.
fn first_event(events: [Event], path: Str) -> Size {
  events.find_last_where(event => event.path == path) else panic("{path} has been announced")
}

fn last_entry(events: [Event], path: Str) -> Text? {
  first = first_event(events, path)
  events[first..].last_where(event => event.depth == events[first].depth + 1)?.path
}

fn join(folder: Str, name: Str) -> Text {
  if folder == "" { name } else { "{folder}/{name}" }
}

pub fn list(tree: Tree, path: Str, id: FolderId) -> List<Item> {
  var handle = tree.open(path, id)
  tree.read(edit handle, 1 << 40).items
}

fn add_up(events: [Event]) -> Totals {
  var bytes: i128 = 0
  for event in events {
    if event.kind is :file(size) { bytes += size }
  }

  Totals {
    files: events.count(event => event.kind is :file(_)),
    folders: events.count(event => event.kind is :folder | :linked_folder),
    links: events.count(event => event.kind is :link | :loops_back),
    bytes,
  }
}

// Returns a small tree with all that can go wrong: loops, links to folders that are walked anyway,
// links to nothing, damaged folders, repeated names, and names that sort on either side of a slash.
pub fn tangled_tree(seed: u64) -> Tree {
  names: [Text; 8] = ["a", "a b", "a.b", "a0", "b", "c", "Z", "é"]
  var rng = random.new(seed)
  var tree = Tree.new(simulated.Delays { typical: 3ms, slow: 40ms, slow_percent: 15, seed })
  var folders: List<FolderId> = [simulated.root]
  for _ in 0..40 {
    parent = folders[rng.below(folders.size)]
    name = names[rng.below(names.size)]
    match rng.below(20) {
      0..=8 => folders.push(tree.add_folder(parent, name))
      9..=11 => tree.add(parent, name, :link(folders[rng.below(folders.size)]))
      12 => tree.add(
        parent,
        name,
        :link(if rng.chance(0.5) { none } else { FolderId { number: 99 } }),
      )
      13 => if parent != simulated.root { tree.damage(parent) }
      else => tree.add(parent, name, :file(rng.next()))
    }
  }

  tree
}

// Returns a copy of a tangled tree, in which about `percent` of the items are gone, have changed
// their kind or have new neighbors, and a few folders are damaged. The ids are new too.
pub fn changed_tree(tree: Tree, seed: u64, percent: Size) -> Tree {
  var rng = random.new(seed), changed = Tree.new(tree.delays)
  var ids = Map.of_pairs([(simulated.root, simulated.root)]), links = List<(FolderId, Item)>()
  var left: List<FolderId> = [simulated.root]
  while left.pop() is some(was) {
    parent = ids[was]
    items = list(tree, "", was) catch Unreadable(_) { List<Item>() }
    for Item { name, kind } in items {
      if rng.below(100) < percent {
        other = ["0", "a", "a.b", "a00", "b", "z"][rng.below(6)]
        match rng.below(6) {
          0 => changed.add(parent, name, :file(7))
          1 => changed.add(
            parent,
            name,
            :link(if rng.chance(0.5) { parent } else { simulated.root }),
          )
          2 => changed.add(changed.add_folder(parent, name), "new", :file(9))
          3 => changed.add(changed.add_folder(parent, Text(other)), "new", :file(9))
          4 => if rng.chance(0.3) { changed.damage(parent) }
          else => continue
        }
      }

      match kind {
        :folder(id) => {
          ids[id] = changed.add_folder(parent, name)
          left.push(id)
        }
        :link(_) => links.push((parent, Item { name, kind }))
        :file(_) => changed.add(parent, name, kind)
      }
    }
  }

  for (parent, item) in links {
    if item.kind is :link(some(id)) { changed.add(parent, item.name, :link(ids.get(id))) }
  }

  changed
}
