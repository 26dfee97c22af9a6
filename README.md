# treewalk
This package walks a tree of folders for a backup or search tool. Such a tool spends most of a scan waiting for folder listings, so here several workers read folders ahead of you. You still get one ordinary stream of events, in sorted depth-first order, with totals for each finished folder.

At any moment you can prune a branch, or take a bookmark to carry on from later. You set the limits on how much is read ahead and how many folders are open.

## Running a walk
Add the package with `stet add PATH acme/treewalk`, and write `may use tasks` below its entry in package.stet. It needs nothing else, because your program starts the threads and supplies the listings.

This program walks a small simulated tree, and leaves out its `build` folder.

```stet
import cores
import acme/treewalk { Walk }
import acme/treewalk/simulated { Tree, root }

fn main() {
  source = project()
  with treewalk.Walker = treewalk.new(root, treewalk.Limits { handles: 8 }) {
    // Core 0 is this thread, which is left to the caller.
    treewalk.run(() => cores.each(9, core => if core > 0 { treewalk.work(source) }), report)
  }
}

fn report(edit walk: Walk) {
  while walk.next() is some(event) {
    match event.kind {
      :folder if event.path == "build" => walk.prune(event.path)
      :file(size) => Console.print("/{event.path} has {size} bytes")
      :finished(totals, :complete) => Console.print("/{event.path} has {totals.bytes} bytes in all")
      :finished(_, :pruned) => Console.print("/{event.path} was pruned")
      :finished(_, :unreadable(problem)) => Console.print("/{event.path} failed: {problem.reason}")
      else => {}
    }
  }
}

fn project() -> Tree {
  var tree = Tree.new()
  src = tree.add_folder(root, "src")
  tree.add(src, "main.c", :file(1200))
  tree.add(src, "io.c", :file(800))
  build = tree.add_folder(root, "build")
  tree.add(build, "main.o", :file(90_000))
  tree.add(root, "notes.txt", :file(300))
  tree
}
```

It prints:

```text
/build was pruned
/notes.txt has 300 bytes
/src/io.c has 800 bytes
/src/main.c has 1200 bytes
/src has 2000 bytes in all
/ has 2300 bytes in all
```

`treewalk.new` makes the state of one walk, and `treewalk.run` takes two functions. The first starts the workers, each of which calls `treewalk.work` with your source of listings. The second gets the `Walk`, and takes its events. Each walk needs its own `with`, around the place where you pass those two.

Where you can't start threads, as in a server's request, the workers can be tasks: `() => tasks.each_index(8, _ => treewalk.work(source))`.

demo/main.stet also shows a loop and an unreadable folder. Build it with `stet build demo/main.stet -o tmp/demo`.

## Calls, events and limits
| Call | What it does |
|-|-|
| `walk.next()` | Returns the next event, or none at the end. It fails with `Interrupted`, and takes no event, if its wait is canceled or times out, or the walk has stopped. After a timeout of your own you can call it again (see Timeouts), or prune the slow folder (see Folders that hang). |
| `walk.peek()` | Returns what `next` would, and waits or fails just when that would, but doesn't take the event. So it isn't yet in the totals, a bookmark marks the place before it, and a prune can still change what comes next. |
| `walk.has_stopped()` | After `next` or `peek` has failed, says whether the walk has stopped for good, as it does once any worker is canceled. If it's false, only your wait ended. It never waits. |
| `walk.prune(path)` | Delivers nothing more from beneath that folder, and cancels the reads there. The folder can be the one just delivered, one that you're inside, or one that's yet to come. |
| `walk.bookmark()` | Returns one line of text that marks the place just after the last event, for `treewalk.resume` (see Bookmarks). It never waits. |

An event has a `path` from the root, a `depth` and a `kind`:

| Kind | Meaning |
|-|-|
| `file(size)` | A file. |
| `folder`, `linked_folder` | Its entries follow, and then its `finished`. The root comes first, with an empty path. |
| `link` | A link with no folder to follow it to. |
| `loops_back` | It leads to a folder that the walk is already inside, so it isn't followed. |
| `finished(totals, ending)` | The files, folders, links and bytes delivered from beneath the folder. It ended `complete`, `pruned` or `unreadable`. A backup tool should check which. |

| Limit | Default | Meaning |
|-|-|-|
| `handles` | 16 | The most folders that are open at once. One handle and one worker are kept for the folder that you're waiting for. |
| `read_ahead` | 16,384 | The most entries that are held for folders which you haven't entered. Allow a few times `handles` × `page`. At `page` or less, nothing is read ahead. |
| `page` | 128 | The most items that the source is asked for at once. Room is set aside for a page before it's read. |

The folders that you're inside are held whole, as in any sorted walk, and don't count as read-ahead.

## Your own source
To list something real, implement `treewalk.Source` (source.stet). It has `open`, `read` and `close`, and its items can come in any order.
- A folder may be listed more than once, because the latest read-ahead is dropped when you're waiting and an earlier folder needs its room, its handle or its worker.
- A folder that two links lead to is walked twice, and such links multiply when they're nested. If you don't want that, give your links no folder to follow, as `:link(none)`.
- After a cancel or a deadline on the whole walk, it's up to your source to protect a slow `close`. Its waits end 5 s later, and the handle may leak, unless they're inside `tasks.uncanceled`.
- If a panic or a limit on CPU time stops a request, your source isn't told to close the folders that are open.
- Names are UTF-8, so your source has to escape any other name, or fail its folder with `Unreadable`.

## Timeouts
This loop gets every event once, however often its waits time out. It fails if the walk has stopped, or if its own task is canceled.

```stet
import tasks
import acme/treewalk { Interrupted, Walk }

fn print_all(edit walk: Walk) {
  loop {
    next = tasks.limit_waits(5ms, () => walk.next()) catch Interrupted(problem) {
      if walk.has_stopped() or tasks.is_canceled() { fail problem }
      continue  // Only this wait ended.
    }

    event = next else return
    Console.print(event.path)
  }
}
```

A call that needs no wait gives its event even with no time left, so a timeout of zero polls. The loop then keeps a core busy.

**With `tasks.within`, the timeout has to be more than zero** if you throw away what's `:cut_short`. A call then either fails or is `:whole`. But `within` calls everything `:cut_short` when it's given no time, even a call that took an event. So if your timeout can be zero, as the time left until a deadline can, use `limit_waits`.

## A second walk
You can run a second walk in the middle of a first, but **don't use the first inside the second's `with`.** There its calls would go to the wrong workers. Bring the answer out, and then act on it:

```stet
size = with treewalk.Walker = treewalk.new(big) {
  treewalk.run(() => treewalk.work(source), bytes_in)
}

if size > 500 { walk.prune("big") }
```

Otherwise `next`, `peek`, `prune` or `has_stopped` panics with "a Walk can't be used inside another walk's `with`", before it has touched the other walk. A call that the walk can answer from what it already holds is answered correctly instead, so the panic may not come on every run. `bookmark` works anywhere.

## Bookmarks
To carry on after a reboot, save `walk.bookmark()` now and then, and start the next walk with `treewalk.resume(root, line, limits)` in place of `treewalk.new`. This program needs `may edit backup.bookmark` among its limits in package.stet.

```stet
import cores
import io
import acme/treewalk { Walk }
import acme/treewalk/simulated { Tree, root }

fn main() -> u8 {
  source = Tree.random(1000, 1)
  saved = some(io.read_text("backup.bookmark")) catch io.Error { reason: :missing, .. } { none }
  walker = if saved is some(line) {
    treewalk.resume(root, line)  // This fails with BadBookmark if the line is damaged.
  } else {
    treewalk.new(root)
  }

  is_whole = with treewalk.Walker = take walker {
    treewalk.run(() => cores.each(9, core => if core > 0 { treewalk.work(source) }), back_up)
  }

  if not is_whole { return 1 }
  io.remove("backup.bookmark")
  0
}

// Returns false if a folder couldn't be listed. The saved bookmark then stays before its end.
fn back_up(edit walk: Walk) -> Bool {
  var is_whole = true
  while walk.next() is some(event) {
    // Deal with an event first, since a bookmark marks the place after it.
    Console.print(event.path)
    :finished(_, ending) = event.kind else continue
    if ending is :unreadable(problem) {
      folder = "/{event.path}"
      Log.line("can't list {folder}: {problem.reason}")
      is_whole = false
    }

    if is_whole { io.save("backup.bookmark", walk.bookmark()) }
  }

  is_whole
}
```

**Check how folders end, as this does.** A walk doesn't fail when a folder can't be listed, even if that's the root, as when a mount isn't back after a reboot. This program then says so, exits with 1 and keeps its place, so its next run tries that folder again. To get past a folder that's gone for good, prune it.

The resumed walk delivers what would have come next, with any limits and workers. The folders that you were inside aren't announced again, but each gets its `finished`, with totals that include what came before. What you had pruned stays pruned. It only opens those folders and the ones after the bookmark. Events that you got after saving the bookmark come again.

**A resumed walk misses changes before its bookmark.** What sorts at or before the last entry that you got isn't delivered, even if it's new. What sorts after it is delivered as it is now.
- A bookmark goes by path alone, so folder ids may change. Using it with the right root is up to you.
- If a folder that you were inside fails to list, is gone or can no longer be entered, it ends `unreadable` with the totals that it had, and so do those that you were inside beneath it. The reason is the source's if its own listing failed, and otherwise "it couldn't be reached". One that you pruned still ends `pruned`.
- The first `next` or `peek` waits while the folders that you were inside are listed again, from the root down. You can time out, prune and take bookmarks meanwhile. If you can't tell which of them hangs, prune the innermost, which finishes at once, and work your way up.
- `resume` fails with `BadBookmark` if the text isn't a bookmark, is cut short or has a character changed. Pass it just the line, with no line break after it.
- A bookmark takes about 30 bytes for each folder that you're inside, and grows with their names and the prunes that are still ahead. It isn't secret or signed.
- A bookmark is printable ASCII with no spaces.
- A bookmark takes longer with each prune that's ahead. One at every `finished` of 100,000 folders took 0.1 s in all with no prunes, 2.5 s with 1,000 and 28 s with 10,000.

## Folders that hang
You can prune a folder and go on, even if its `open`, `read` or `close` is stuck where no cancel reaches it. That folder keeps a handle, a worker and the room that it had until it's closed, and counts against your limits. Other read-ahead still makes room for earlier folders, whether or not you've pruned it. If that leaves none for the folder that you're waiting for, read-ahead gives way: it's closed, and listed again from its start later. No event shows this.

Stuck folders slow an earlier branch about as much as having that many fewer handles and pages would.

There are three limits:
- Your next folder may wait for a canceled one to close. Stuck calls hold it up only while every handle, or every worker, is stuck. So with one handle or one worker, a single stuck call holds up the walk. Allow more of both than you expect to be stuck at once.
- A folder that gave way isn't read ahead again until it's been closed. Folders start in order, so if it's stuck, read-ahead stops there until you prune it or reach it. If you reach it and wait for it, it's opened again, and so a dead folder can take a second handle and worker.
- `run` waits for every stuck call, and closes its folder, before it returns. Your events don't wait for that, so act on them inside `run`.

## Speed
These are on four cores, with 16 workers and the default limits. One page in twenty is twenty times as slow.

| Tree | Usual delay | One thread | This walker |
|-|-|-|-|
| 3,000 folders | 1 ms | 7.0 s | 0.46 s |
| 3,100 folders, half of them behind a chain of 100 | 1 ms | 7.4 s | 0.58 s |
| 100,000 folders | 0.1 ms | 31 s | 1.9 s |
| 1,000,000 folders, 11 million entries | none | 1.3 s | 1.2 s |
| A backup scan of 100,000 folders | 0.1 ms | not timed | 2.5 s |
| A backup scan of 1,000,000 folders, 24 million entries | none | 3.5 s | 2.2 s |

The first four are from bench/main.stet. The backup scans are from bench/backup.stet, where one folder in a thousand has up to 20,000 files, and one in a hundred is pruned.

- Handing out a folder takes about a microsecond, so workers gain little on small folders that are listed at once.
- For such a source the walk uses only three workers, since more would just compete. It finds that out by trying now and then for a millisecond, and goes back to all of them when three can't keep up. While it's using three, a caller that has caught up with them pauses for about 60 microseconds.
- A prune costs a binary search of the read-ahead, and what it removes. Pruning 300,000 folders that have been read ahead takes under a second in sorted or reverse order, and 2 to 3 s in a random one.
- A huge folder is read a page at a time, by one worker. If many are side by side and the source is slow, a larger `read_ahead` lets more of them overlap.

## What's proved, and what's only tested
A walk has three parts. Workers make listings, a schedule hands out the work, and your `Walk` turns listings into events. Each part is proved by itself, for all inputs and for its calls in any order. That the parts stay in step isn't proved, so **a promise about a whole walk rests partly on tests.**

| Promise | Is it proved? |
|-|-|
| You get the same events as from a single-threaded walk. | No, it's tested. Its main steps are proved. |
| A folder's totals add up what you were given. | Yes. |
| Nothing comes from beneath a pruned folder. | No, it's tested. Its main steps are proved. |
| The limit on handles is kept. | Yes, in the schedule and in each worker. Closing is only tested. |
| The limit on read-ahead is kept. | Yes, for what the schedule counts. |
| Workers start the earliest known folder. | Yes, in the schedule. |
| The folder that you need doesn't wait for read-ahead. | Yes, in the schedule. It may wait for a canceled folder. |
| A resumed walk carries on where you stopped. | No, it's tested. |
| A damaged bookmark is refused. | Yes, if it's cut short or has one byte changed. |
| `peek` shows the next event, and doesn't take it. | Yes. |
| Timeouts, stuck folders and second walks act as described above. | No, they're tested. |

It isn't proved that a walk ends, that it never panics, or that workers read ahead whenever they could. The rest of this section says just where each proof stops.

### The same events as a single-threaded walk
It's proved that a listing is made from all of its folder's pages, with each name once and in order, and none made up. If a name repeats, its first item is the one that counts. An item is a loop just when it leads to the folder itself or to one above it. The schedule passes on each known folder once, in sorted depth-first order. A folder that isn't pruned delivers just its listing's entries, with the right paths, depths and kinds.

It's only tested that a worker uses the right path and ancestors for each folder, and that these steps add up to a single-threaded walk. The tests compare the two on generated trees with loops and failing folders, under generated limits and thread orders, and on millions of entries with real threads.

### Totals
It's proved that the totals of a `finished` are those of the events that you got from beneath the folder, plus what a bookmark had counted there.

### Pruning
It's proved that once a prune of a folder that you're inside is acted on, that folder has no entries left, and the schedule removes just the folders beneath it. The schedule's search finds and empties a folder that has started ahead of you. It marks a read as canceled just when its folder is removed or emptied, and never starts a folder that's on its list of prunes.

It's only tested that `prune` picks the right one of those steps for a path, that the path stays on the list until the walk is past it, and that the cancel reaches your source.

### Handles
It's proved that no more folders are given out than `handles`, and that a worker holds no open folder when it gives up a handle or opens another.

It's only tested that your source is told to close each one, whether you return, fail or are canceled.

### Read-ahead
It's proved that the count stays within `read_ahead`, and that it has every entry of a listing that was read ahead and every page that's being read ahead. That it has a half-read folder's earlier pages is checked at each page.

It's only tested that your `Walk` takes just the folders that it has passed off the count.

### The earliest folder first
It's proved that the schedule only ever gives a worker the earliest known folder that hasn't started.

### The folder that you need
It's proved that the folder which you're waiting for has been given to a worker, and that `read_ahead` doesn't limit its size. There are two exceptions. One is before any worker has joined. The other is while canceled folders have every handle or every worker, after you've pruned one of them as you waited.

It's only tested that a canceled folder is then closed as soon as its source allows, and that the right threads are woken.

### Resuming
It's proved that a bookmark has each folder that you're inside, with the totals of all that was delivered beneath it, and that its line is printable ASCII and decodes to what was written. Given the name that you stopped at, a listing leaves out just what you had passed. A folder that's carried on only ends `complete` if it was given a complete listing.

It's only tested that a bookmark has the right names and prunes, that `resume` accepts every real one, and that each folder gets the right name and listing from it. So it's only tested that the two walks join up, and that no entry comes twice when the tree has changed.

### Damaged bookmarks
It's proved that a line which is accepted is refused once it's cut short or has one byte changed, and that accepting or refusing a line never panics.

A change to a character of several bytes is only tested.

### Looking ahead
It's proved that `peek` delivers nothing. If it succeeds, and you call `peek` or `next` straight away, that gives the same event.

It's only tested that `peek` waits just when `next` would, and that later events, prunes and bookmarks are the same as if you hadn't called it.

## What's checked at run time
Three mistakes of yours cause a panic: a source that returns more than `max_items`, a second `run` with the same Walker, and a `Walk` that would call another walk's Walker. Nothing checks that `work` is called inside the right `with`, or with the right source.

The package also panics if it finds one of two mistakes of its own: a listing that isn't that of the folder which you've reached, or a worker that has more items than it was given room for.

## Working on the package
Run `stet prove --thorough`, and then `stet test --thorough --scripts`. NOTES.md has the rules that a change has to keep.

| Where | What's there |
|-|-|
| stream.stet, pruning.stet, resuming.stet, feed.stet | These are the caller's `Walk`. |
| schedule.stet, schedule/, stragglers.stet | These hand out the work, behind the lock in coordinator.stet. |
| worker.stet, listing.stet | These make the listings. |
| specs/, proofs/ | These have the terms that claims use, and the longer proofs. |
| The .tests files | These run on a simulated clock. helpers.tests says where their shared helpers are. |
| test/ | These tests need real threads, a real clock or a large tree. Two are scripts that check the programs on this page and the benchmarks' answers. |
| bench/ | These programs time walks. |

Building a benchmark prints a note that `Bookmark` isn't recorded yet, which you can ignore. Stet records saved types for each program, and saved/ has them for treewalk.stet. A benchmark counts as another program, but never saves a bookmark, so it needs no record of its own. A program that has added the package doesn't get the note.
