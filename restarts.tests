// Takes bookmarks, and resumes from them.

import random
import tasks
import ./bookmark { BadBookmark, Bookmark, Level }
import ./helpers { Few, Room, describe }
import ./plain { Prune }
import ./prunes { names_in }
import ./samples {
  after_a, after_x, bookmark_after, plant, sample_files, sample_tree, to_x, tree_of,
}
import ./simulated { Tree, root }
import ./source { FolderId, Unreadable }
import ./test/support/crew { walk_on }
import ./test/support/events { take_events }
import ./treewalk { Event, Interrupted, Limits, Totals, Walk, Walker }
import ./watched { Record, Watch, Watched, expect_all_closed }

with Watch = Record {}

test "a bookmark has the last entry and the totals of each folder that the caller is inside" {
  expect Bookmark.parse(bookmark_after(0)) == Bookmark {}
  expect Bookmark.parse(bookmark_after(1)) == Bookmark { has_begun: true, levels: [Level {}] }
  expect Bookmark.parse(bookmark_after(17)) == Bookmark { has_begun: true }
  expect Bookmark.parse(bookmark_after(to_x)).levels == [
    Level { last: "a", totals: Totals { folders: 1 } },
    Level { last: "b", totals: Totals { folders: 1 } },
    Level { last: "x", totals: Totals { files: 1, bytes: 1 } },
  ]
}

test "it has the prunes that are still ahead, whether they were read ahead or don't exist" {
  pause = each(0s, 1m)
  prunes: List<Text> = ["A", "a/b/w", "a/b/x", "a/b/x/q", "a/b/y", "./e/", "e", "f", "a.txt/q"]
  expect Bookmark.parse(bookmark_after(to_x, prunes, pause)).prunes
    == ["a/b/y", "e", "f", "a.txt/q"]
  expect Bookmark.parse(bookmark_after(to_x, prunes + ["a"], pause)).prunes
    == ["e", "f", "a.txt/q", "a"]
  expect Bookmark.parse(bookmark_after(17, prunes, pause)).prunes.is_empty()
}

test "asking doesn't wait for a source that's stuck" {
  source = Watched { tree: sample_tree(), silent: ["a/b"] }
  line = with Walker = treewalk.new(root) {
    walk_on(:tasks(1), source, walk => {
      _ = take_events(edit walk, 3)
      expect tasks.limit_waits(1s, () => walk.next()) fails Interrupted {}
      asked = Clock.monotonic()
      saved = walk.bookmark()
      expect Clock.monotonic() == asked
      saved
    })
  }

  expect line == bookmark_after(3)
}

// Resuming

// With these, and one worker, nothing is read ahead.
const tight = Limits { handles: 1, read_ahead: 0 }

// Returns the events of a resumed walk, up to `most` of them, and its bookmark after those. The
// workers get a minute's start, to open whatever they're going to.
fn resumed(
  tree: Tree,
  line: Str,
  limits: Limits = Limits {},
  most: Size = Size.largest(),
  top: FolderId = root,
) -> (List<Event>, Text) {
  source = Watched { tree }
  with Walker = treewalk.resume(top, line, limits) {
    walk_on(:tasks(min(limits.handles, 4)), source, walk => {
      _ = tasks.sleep(1m)
      events = take_events(edit walk, most)
      (events, walk.bookmark())
    })
  }
}

fn rest_of(tree: Tree, line: Str) -> List<Text> { resumed(tree, line).0.map(describe) }

test "a resumed walk gives what would have come next, even if every folder has a new id" {
  line = bookmark_after(to_x)
  expect rest_of(sample_tree(), line) == after_x()

  var tree = Tree.new(), top = root
  for _ in 0..10 { top = tree.add_folder(top, "elsewhere") }
  _ = plant(edit tree, top, sample_files)
  expect resumed(tree, line, top: top).0.map(describe) == after_x()
}

test "a bookmark after any number of events gives just the rest" {
  (count, limits) = (each(0..=17), each(Limits {}, tight))
  unbroken = plain.walk(sample_tree())
  expect unbroken.size == 17
  expect resumed(sample_tree(), bookmark_after(count), limits).0 == unbroken[count..]
}

test "so does a chain of walks that each deliver one event" {
  limits = each(Limits {}, tight)
  var line = bookmark_after(0), events = List<Event>()
  loop {
    (next, saved) = resumed(sample_tree(), line, limits, most: 1)
    events.push(next.first() else break)
    line = saved
  }

  expect events == plain.walk(sample_tree())
}

test "folders that the walk had left aren't opened" {
  (count, opened): (Size, List<Text>) = each((8, ["", "d", "e"]), (17, []))
  _ = resumed(sample_tree(), bookmark_after(count))
  expect Watch.get().opened.sorted() == opened
}

type Fate = deleted | file | link_to_root | damaged

test "folders that can't be carried on end unreadable, with the totals that they had" {
  fate = each(Fate.all)
  var tree = Tree.new()
  folders = plant(edit tree, root, if fate is :damaged { sample_files } else { sample_files[3..] })
  match fate {
    :deleted => {}
    :file => tree.add(root, "a", :file(100))
    :link_to_root => tree.add(root, "a", :link(root))
    :damaged => tree.damage(folders["a"])
  }

  unreached = "it couldn't be reached"
  events = resumed(tree, bookmark_after(to_x)).0
  expect events[..2] == [
    lost("a/b", 2, Totals { files: 1, bytes: 1 }, unreached),
    lost(
      "a",
      1,
      Totals { files: 1, folders: 1, bytes: 1 },
      if fate is :damaged { "damaged" } else { unreached },
    ),
  ]

  expect events[2..].map(describe) == after_a + [" complete 4 4 1 57"]
}

fn lost(path: Str, depth: Size, totals: Totals, reason: Str) -> Event {
  Event { path, depth, kind: :finished(totals, :unreadable(Unreadable { reason })) }
}

// Here too, "a/b/x" is the fourth event.
const four_files: List<(Text, u64)> = [("a/b/x", 1), ("a/b/y", 2), ("a/c", 4), ("d", 8)]

test "a folder that has become a link is carried on" {
  (_, line) = resumed(tree_of(four_files), bookmark_after(0), most: to_x)
  var tree = Tree.new()
  (top, outside) = (tree.add_folder(root, "top"), tree.add_folder(root, "outside"))
  moved = plant(edit tree, outside, four_files[..3])["a"]
  tree.add(top, "a", :link(moved))
  tree.add(top, "d", :file(8))
  expect resumed(tree, line, top: top).0.map(describe)
    == ["a/b/y", "a/b complete 2 0 0 3", "a/c", "a complete 3 1 0 7", "d", " complete 4 2 0 15"]
}

test "a folder that was gone is tried again, unless its `finished` was delivered" {
  whole = tree_of(four_files)
  (_, first) = resumed(whole, bookmark_after(0), most: to_x)
  (events, second) = resumed(tree_of(four_files[3..]), first, most: 1)
  expect events == [lost("a/b", 2, Totals { files: 1, bytes: 1 }, "it couldn't be reached")]

  earlier = Watch.get().opened.size
  expect rest_of(whole, second) == ["a/c", "a complete 2 1 0 5", "d", " complete 3 2 0 13"]
  expect Watch.get().opened[earlier..] == ["", "a"]
}

test "nothing is delivered from beneath the entry that it stopped at, if that's now a folder" {
  var sizes = copy sample_files
  sizes[0] = ("a/b/x/new", 64)
  expect rest_of(tree_of(sizes), bookmark_after(to_x)) == after_x()
  expect not Watch.get().opened.has("a/b/x")
}

test "any name and any totals survive a bookmark" {
  huge = u64(Int.max_value())
  folder = "line\nbreak \"\\ 日本"
  sizes = List.filled_by(4, n => ("{folder}/{n}", huge))
  tree = tree_of(sizes + [("d/z", 1)])
  (earlier, line) = resumed(tree, bookmark_after(0), most: 9)
  expect earlier.last()?.path == "{folder}/2" and line.lines().size == 1
  expect earlier + resumed(tree, line).0 == plain.walk(tree)
}

test "a bad bookmark is refused before any folder is opened" {
  line = bookmark_after(to_x, ["a", "e"])
  var texts: List<Text> = ["", "hello"]
  for at in 0..line.size {
    texts.push(line[..at])
    texts.push("{line[..at]}{if line[at] == '0' { "1" } else { "0" }}{line[at + 1..]}")
  }

  for text in texts { expect resumed(sample_tree(), text) fails BadBookmark {} }

  expect Watch.get().opened.is_empty()
}

// Pruning

test "prunes hold through a bookmark, and through another that's taken before any event" {
  var line = bookmark_after(to_x, ["a", "e"], pause: each(0s, 1m))
  if each(false, true) { line = resumed(sample_tree(), line, most: 0).1 }
  expect rest_of(sample_tree(), line) == [
    "a pruned 1 1 0 1",
    "a.txt",
    "d/",
    "d/up@loop",
    "d/z",
    "d complete 1 0 1 16",
    "e/",
    "e pruned 0 0 0 0",
    " complete 3 4 1 25",
  ]

  expect Set.of(Watch.get().opened) == Set.of(["", "d"])
}

test "what sorts after a bookmark is as it is now, and a prune holds for a folder that's new" {
  line = bookmark_after(to_x, ["f"])
  made: List<(Text, u64)> = [("a/b/w", 64), ("a/b/z", 128), ("A/q", 256), ("f/q", 256)]
  in_a: List<Text> = ["a/b/y", "a/b/z", "a/b complete 3 0 0 131", "a/c", "a complete 4 1 0 135"]
  expect rest_of(tree_of(made + sample_files[1..]), line)
    == in_a + after_a + ["f/", "f pruned 0 0 0 0", " complete 7 5 1 191"]
  expect Watch.get().opened.sorted() == ["", "a", "a/b", "d", "e"]
}

test "a pruned folder ends pruned, even if the one above it is gone" {
  events = resumed(tree_of(sample_files[3..]), bookmark_after(to_x, ["a/b"])).0
  expect describe(events[0]) == "a/b pruned 1 0 0 1"
  expect events[1]
    == lost("a", 1, Totals { files: 1, folders: 1, bytes: 1 }, "it couldn't be reached")
}

test "nothing is opened if the root was pruned" {
  (count, rest): (Size, List<Text>) =
    each((0, ["/", " pruned 0 0 0 0"]), (1, [" pruned 0 0 0 0"]), (to_x, [" pruned 1 2 0 1"]))

  expect rest_of(sample_tree(), bookmark_after(count, [""])) == rest
  expect Watch.get().opened.is_empty()
}

// Generated walks

// A walk that's stopped again and again.
data Journey { line: Text, looks: Bool, events: List<Event> = [], prunes: List<Prune> = [] }

fn Journey.is_over(self) -> Bool { @events.size > 1 and not plain.is_unfinished(@events, "") }

// Resumes for a few events, with some waits that time out and some prunes of any of `paths`.
fn Journey.go_on(
  self,
  source: Watched,
  paths: [Text],
  threads: Size,
  limits: Limits,
  seed: u64,
) -> Journey {
  with Walker = treewalk.resume(root, @line, limits) {
    walk_on(:cores(threads), source, walk => {
      var rng = random.new(seed), journey = self
      for _ in 0..rng.below(25) {
        if @looks and rng.chance(0.4) {
          patience = [0s, 5ms, 1h][rng.below(3)]
          seen = tasks.limit_waits(patience, () => walk.peek()) catch Interrupted(_) { continue }
          expected = plain.carry_on(source.tree, journey.prunes, @events)
          expect seen == expected.get(journey.events.size)
        } else if rng.below(12) == 0 {
          near = journey.events.last()?.path else ""
          path = Text(match rng.below(5) {
            0 => near
            1 => near.cut_last('/').0
            else => paths[rng.below(paths.size)]
          })

          if path == "" and rng.chance(0.9) { continue }
          journey.prunes.push(Prune { after: journey.events.size, path })
          walk.prune(path)
        } else {
          patience = [0s, 5ms, 1h][rng.below(3)]
          next = tasks.limit_waits(patience, () => walk.next()) catch Interrupted(_) { continue }
          if next is some(event) { journey.events.push(event) } else { expect journey.is_over() }
        }
      }

      journey.line = walk.bookmark()
      journey
    })
  }
}

// Checks each stretch against the plain walk, and what it opens against the events before it.
fn travel(trees: [Tree], threads: Size, limits: Limits, seed: u64, looks: Bool = false) -> Journey {
  paths = trees.flat_map(tree => plain.walk(tree).map(event => event.path))
  var rng = random.new(seed), journey = Journey { line: bookmark_after(0), looks }
  while not journey.is_over() {
    source = Watched { tree: trees[rng.below(trees.size)] }
    opened_before = Watch.get().opened.size
    next = journey.go_on(source, paths, threads, limits, rng.next())
    expected = plain.carry_on(source.tree, next.prunes, journey.events)
    expect next.events == expected.first_items(next.events.size)
    for path in Watch.get().opened[opened_before..] { expect journey.may_open(path) }
    journey = next
  }

  expect_all_closed(most_at_once: limits.handles)
  journey
}

fn Journey.may_open(self, path: Str) -> Bool {
  if @prunes.any(prune => path == prune.path or plain.is_beneath(path, prune.path)) { return false }
  plain.is_unfinished(@events, path) or @events.all(event => {
    names_in(event.path) < names_in(path)
      and (plain.is_unfinished(@events, event.path) or not plain.is_beneath(path, event.path))
  })
}

test "however often a walk is stopped, its events are those of an unbroken one" (
  seed: u64,
  threads: Few,
  handles: Few,
  page: Few,
  read_ahead: Room,
) {
  tree = plain.tangled_tree(seed)
  journey = travel([tree], threads, Limits { handles, read_ahead, page }, seed)
  expect journey.events == plain.walk(tree, journey.prunes)
}

test "however the tree changes, each stretch is the plain walk's, and nothing comes twice" (
  seed: u64,
  threads: Few,
  handles: Few,
  page: Few,
  read_ahead: Room,
) {
  tree = plain.tangled_tree(seed)
  trees: List<Tree> = [
    tree,
    plain.changed_tree(tree, seed, 10),
    plain.changed_tree(tree, seed +% 1, 30),
  ]
  journey = travel(trees, threads, Limits { handles, read_ahead, page }, seed)
  entries = journey.events.filter(event => event.kind is not :finished(_, _))
  for at in 1..entries.size {
    expect names_in(entries[at - 1].path) < names_in(entries[at].path)
  }
}

test "a look shows the plain walk's next event, among stops, prunes, timeouts and changes" (
  seed: u64,
  threads: Few,
  handles: Few,
  page: Few,
  read_ahead: Room,
  does_change: Bool,
) {
  tree = plain.tangled_tree(seed)
  other = if does_change { plain.changed_tree(tree, seed, 30) } else { tree }
  journey = travel([tree, other], threads, Limits { handles, read_ahead, page }, seed, looks: true)
  expect does_change or journey.events == plain.walk(tree, journey.prunes)
}

test "a made-up bookmark that's accepted gives a walk that ends" (seed: u64, depth: Few) {
  names: List<Text> = ["a", "b", "x", "d", "up", "a.txt"]
  odd: List<Text> = ["", "a", "a/b", "a//b/", "d", "..", "0"]
  var rng = random.new(seed)
  totals = Totals { files: 1 << 52, bytes: i128(1) << 116 }
  levels = List.filled_by(depth - 1, _ => Level { last: names[rng.below(names.size)], totals })
  prunes = List.filled_by(rng.below(3), _ => odd[rng.below(odd.size)])
  (events, line) = resumed(sample_tree(), Bookmark { has_begun: true, levels, prunes }.line())
  expect events.count(event => event.depth == 0) == min(levels.size, 1)
  expect Bookmark.parse(line).is_over()
}
