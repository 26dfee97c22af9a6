# treewalk
This package walks a tree of folders for a backup or search tool. Such a tool spends most of a scan waiting for folder listings, so here several workers read folders ahead of you. You still get one ordinary stream of events, in sorted depth-first order, with totals for each finished folder.

At any moment you can prune a branch, or take a bookmark to carry on from later. You set the limits on how much is read ahead and how many folders are open.

## Running a walk
Add the package with `stet add PATH acme/treewalk`, and write `may use tasks` below its entry in package.stet. It needs nothing else, because your program starts the threads and supplies the listings.

This program walks a small simulated tree, and leaves out its `build` folder.

```stet
import cores
import acme/treewalk { Walk }
import acme/treewalk/simulated { Tree, root }

fn main() {
  source = project()
  with treewalk.Walker = treewalk.new(root, treewalk.Limits { handles: 8 }) {
    // Core 0 is this thread, which is left to the caller.
    treewalk.run(() => cores.each(9, core => if core > 0 { treewalk.work(source) }), report)
  }
}

fn report(edit walk: Walk) {
  while walk.next() is some(event) {
    match event.kind {
      :folder if event.path == "build" => walk.prune(event.path)
      :file(size) => Console.print("/{event.path} has {size} bytes")
      :finished(totals, :complete) => Console.print("/{event.path} has {totals.bytes} bytes in all")
      :finished(_, :pruned) => Console.print("/{event.path} was pruned")
      :finished(_, :unreadable(problem)) => Console.print("/{event.path} failed: {problem.reason}")
      else => {}
    }
  }
}

fn project() -> Tree {
  var tree = Tree.new()
  src = tree.add_folder(root, "src")
  tree.add(src, "main.c", :file(1200))
  tree.add(src, "io.c", :file(800))
  build = tree.add_folder(root, "build")
  tree.add(build, "main.o", :file(90_000))
  tree.add(root, "notes.txt", :file(300))
  tree
}
```

It prints:

```text
/build was pruned
/notes.txt has 300 bytes
/src/io.c has 800 bytes
/src/main.c has 1200 bytes
/src has 2000 bytes in all
/ has 2300 bytes in all
```

`treewalk.new` makes the state of one walk, and `treewalk.run` takes two functions. The first starts the workers, each of which calls `treewalk.work` with your source of listings. The second gets the `Walk`, and takes its events. Each walk needs its own `with`, around the place where you pass those two.

Where you can't start threads, as in a server's request, the workers can be tasks: `() => tasks.each_index(8, _ => treewalk.work(source))`.

demo/main.stet also shows a loop and an unreadable folder. Build it with `stet build demo/main.stet -o tmp/demo`.

## Calls, events and limits
| Call | What it does |
|-|-|
| `walk.next()` | Returns the next event, or none at the end. It fails with `Interrupted`, and takes no event, if its wait is canceled or times out, or the walk has stopped. After a timeout of your own you can call it again (see Timeouts), or prune the slow folder (see Folders that hang). |
| `walk.peek()` | Returns what `next` would, and waits or fails just when that would, but doesn't take the event. So it isn't yet in the totals, a bookmark marks the place before it, and a prune can still change what comes next. |
| `walk.has_stopped()` | After `next` or `peek` has failed, says whether the walk has stopped for good, as it does once any worker is canceled. If it's false, only your wait ended. It never waits. |
| `walk.prune(path)` | Delivers nothing more from beneath that folder, and cancels the reads there. The folder can be the one just delivered, one that you're inside, or one that's yet to come. |
| `walk.bookmark()` | Returns one line of text that marks the place just after the last event, for `treewalk.resume` (see Bookmarks). It never waits. |

An event has a `path` from the root, a `depth` and a `kind`:

| Kind | Meaning |
|-|-|
| `file(size)` | A file. |
| `folder`, `linked_folder` | Its entries follow, and then its `finished`. The root comes first, with an empty path. |
| `link` | A link with no folder to follow it to. |
| `loops_back` | It leads to a folder that the walk is already inside, so it isn't followed. |
| `finished(totals, ending)` | The files, folders, links and bytes delivered from beneath the folder. It ended `complete`, `pruned` or `unreadable`. A backup tool should check which. |

| Limit | Default | Meaning |
|-|-|-|
| `handles` | 16 | The most folders that are open at once. One handle and one worker are kept for the folder that you're waiting for. |
| `read_ahead` | 16,384 | The most entries that are held for folders which you haven't entered. Allow a few times `handles` × `page`. At `page` or less, nothing is read ahead. |
| `page` | 128 | The most items that the source is asked for at once. Room is set aside for a page before it's read. |

The folders that you're inside are held whole, as in any sorted walk, and don't count as read-ahead.

## Your own source
To list something real, implement `treewalk.Source` (source.stet). It has `open`, `read` and `close`, and its items can come in any order.
- A folder may be listed more than once, because the latest read-ahead is dropped when you're waiting and an earlier folder needs its room, its handle or its worker.
- A folder that two links lead to is walked twice, and such links multiply when they're nested. If you don't want that, give your links no folder to follow, as `:link(none)`.
- After a cancel or a deadline on the whole walk, it's up to your source to protect a slow `close`. Its waits end 5 s later, and the handle may leak, unless they're inside `tasks.uncanceled`.
- If a panic or a limit on CPU time stops a request, your source isn't told to close the folders that are open.
- Names are UTF-8, so your source has to escape any other name, or fail its folder with `Unreadable`.

## Timeouts
This loop gets every event once, however often its waits time out. It fails if the walk has stopped, or if its own task is canceled.

```stet
import tasks
import acme/treewalk { Interrupted, Walk }

fn print_all(edit walk: Walk) {
  loop {
    next = tasks.limit_waits(5ms, () => walk.next()) catch Interrupted(problem) {
      if walk.has_stopped() or tasks.is_canceled() { fail problem }
      continue  // Only this wait ended.
    }

    event = next else return
    Console.print(event.path)
  }
}
```

A call that needs no wait gives its event even with no time left, so a timeout of zero polls. The loop then keeps a core busy.

**With `tasks.within`, the timeout has to be more than zero** if you throw away what's `:cut_short`. A call then either fails or is `:whole`. But `within` calls everything `:cut_short` when it's given no time, even a call that took an event. So if your timeout can be zero, as the time left until a deadline can, use `limit_waits`.

## A second walk
You can run a second walk in the middle of a first, but **don't use the first inside the second's `with`.** There its calls would go to the wrong workers. Bring the answer out, and then act on it:

```stet
size = with treewalk.Walker = treewalk.new(big) {
  treewalk.run(() => treewalk.work(source), bytes_in)
}

if size > 500 { walk.prune("big") }
```

Otherwise `next`, `peek`, `prune` or `has_stopped` panics with "a Walk can't be used inside another walk's `with`", before it has touched the other walk. A call that the walk can answer from what it already holds is answered correctly instead, so the panic may not come on every run. `bookmark` works anywhere.

## Bookmarks
To carry on after a reboot, save `walk.bookmark()` now and then, and start the next walk with `treewalk.resume(root, line, limits)` in place of `treewalk.new`. This program needs `may edit backup.bookmark` among its limits in package.stet.

```stet
import cores
import io
import acme/treewalk { Walk }
import acme/treewalk/simulated { Tree, root }

fn main() -> u8 {
  source = Tree.random(1000, 1)
  saved = some(io.read_text("backup.bookmark")) catch io.Error { reason: :missing, .. } { none }
  walker = if saved is some(line) {
    treewalk.resume(root, line)  // This fails with BadBookmark if the line is damaged.
  } else {
    treewalk.new(root)
  }

  is_whole = with treewalk.Walker = take walker {
    treewalk.run(() => cores.each(9, core => if core > 0 { treewalk.work(source) }), back_up)
  }

  if not is_whole { return 1 }
  io.remove("backup.bookmark")
  0
}

// Returns false if a folder couldn't be listed. The saved bookmark then stays before its end.
fn back_up(edit walk: Walk) -> Bool {
  var is_whole = true
  while walk.next() is some(event) {
    // Deal with an event first, since a bookmark marks the place after it.
    Console.print(event.path)
    :finished(_, ending) = event.kind else continue
    if ending is :unreadable(problem) {
      folder = "/{event.path}"
      Log.line("can't list {folder}: {problem.reason}")
      is_whole = false
    }

    if is_whole { io.save("backup.bookmark", walk.bookmark()) }
  }

  is_whole
}
```

**Check how folders end, as this does.** A walk doesn't fail when a folder can't be listed, even if that's the root, as when a mount isn't back after a reboot. This program then says so, exits with 1 and keeps its place, so its next run tries that folder again. To get past a folder that's gone for good, prune it.

The resumed walk delivers what would have come next, with any limits and workers. The folders that you were inside aren't announced again, but each gets its `finished`, with totals that include what came before. What you had pruned stays pruned. It only opens those folders and the ones after the bookmark. Events that you got after saving the bookmark come again.

**A resumed walk misses changes before its bookmark.** What sorts at or before the last entry that you got isn't delivered, even if it's new. What sorts after it is delivered as it is now.
- A bookmark goes by path alone, so folder ids may change. Using it with the right root is up to you.
- If a folder that you were inside fails to list, is gone or can no longer be entered, it ends `unreadable` with the totals that it had, and so do those that you were inside beneath it. The reason is the source's if its own listing failed, and otherwise "it couldn't be reached". One that you pruned still ends `pruned`.
- The first `next` or `peek` waits while the folders that you were inside are listed again, from the root down. You can time out, prune and take bookmarks meanwhile. If you can't tell which of them hangs, prune the innermost, which finishes at once, and work your way up.
- `resume` fails with `BadBookmark` if the text isn't a bookmark, is cut short or has a character changed. Pass it just the line, with no line break after it.
- A bookmark takes about 30 bytes for each folder that you're inside, and grows with their names and the prunes that are still ahead. It isn't secret or signed.
- A bookmark is printable ASCII with no spaces.
- A bookmark takes longer with each prune that's ahead. One at every `finished` of 100,000 folders took 0.1 s in all with no prunes, 2.5 s with 1,000 and 28 s with 10,000.

## Folders that hang
You can prune a folder and go on, even if its `open`, `read` or `close` is stuck where no cancel reaches it. That folder keeps a handle, a worker and the room that it had until it's closed, and counts against your limits. Other read-ahead still makes room for earlier folders, whether or not you've pruned it. If that leaves none for the folder that you're waiting for, read-ahead gives way: it's closed, and listed again from its start later. No event shows this.

There are three limits:
- Your next folder may wait for a canceled one to close. Stuck calls hold it up only while every handle, or every worker, is stuck. So with one handle or one worker, a single stuck call holds up the walk. Allow more of both than you expect to be stuck at once.
- A folder that gave way isn't read ahead again until it's been closed. Folders start in order, so if it's stuck, read-ahead stops there until you prune it or reach it. If you reach it and wait for it, it's opened again, and so a dead folder can take a second handle and worker.
- `run` waits for every stuck call, and closes its folder, before it returns. Your events don't wait for that, so act on them inside `run`.

## Speed
These are on four cores, with 16 workers and the default limits. One page in twenty is twenty times as slow.

| Tree | Usual delay | One thread | This walker |
|-|-|-|-|
| 3,000 folders | 1 ms | 7.0 s | 0.46 s |
| 3,100 folders, half of them behind a chain of 100 | 1 ms | 7.4 s | 0.58 s |
| 100,000 folders | 0.1 ms | 31 s | 1.9 s |
| 1,000,000 folders, 11 million entries | none | 1.3 s | 1.2 s |
| A backup scan of 100,000 folders | 0.1 ms | not timed | 2.5 s |
| A backup scan of 1,000,000 folders, 24 million entries | none | 3.5 s | 2.2 s |

The first four are from bench/main.stet. The backup scans are from bench/backup.stet, where one folder in a thousand has up to 20,000 files, and one in a hundred is pruned.

- Handing out a folder takes about a microsecond, so workers gain little on small folders that are listed at once.
- For such a source the walk uses only three workers, since more would just compete. It finds that out by trying now and then for a millisecond, and goes back to all of them when three can't keep up. While it's using three, a caller that has caught up with them pauses for about 60 microseconds.
- A prune costs a binary search of the read-ahead, and what it removes. Pruning 300,000 folders that have been read ahead takes under a second in sorted or reverse order, and 2 to 3 s in a random one.
- A huge folder is read a page at a time, by one worker. If many are side by side and the source is slow, a larger `read_ahead` lets more of them overlap.

## What's proved
A walk has three parts: workers make listings, a schedule behind a lock hands out the work, and your `Walk` turns listings into events. Each part is proved by itself, for all inputs and for its calls in any order. The terms that the claims use are in specs/, and the longer proofs are in proofs/.

These gaps apply to all that follows:
- That the parts stay in step is only tested or checked at run time. So it's only tested that a whole walk matches a single-threaded one, and that nothing comes from beneath a pruned folder.
- That a `Walk` only calls its own `Walker` is checked on every call. Nothing checks that `work` is called inside the right `with`, or with the right source.
- It isn't proved that a walk ends, that it never panics, or that workers read ahead whenever they could.

**A listing**
- It's made from every page that the source gave, up to the last, and from nothing left over from the worker's earlier folders. In a resumed walk it leaves out just the names before the one that you stopped at, and that one too unless you're inside it. Finding that name in the bookmark is only tested.
- Its names are in strictly rising order, and none is lost or made up. Each entry has the kind and size of the first item with its name.
- An item is a loop just when it leads to the folder itself or to one above it. The other folders and followed links are the ones to walk into, each once and in order.
- A folder's path, and which folders are above it, are worked out correctly wherever the worker was before. That a worker does this for each folder that it's given, and opens that path, is only tested.

**The schedule**
- It holds every folder that's known and that it hasn't yet passed to your `Walk`, once, in sorted depth-first order. It passes them on in that order.
- A worker only ever starts the earliest known folder, and never one whose path is on the list of prunes. That a path stays on the list until the walk is past it, and no longer, is only tested.
- No more folders are given out than `handles`, and a worker holds no open folder when it gives up a handle or opens another. That it tells the source to close each one is only tested.
- What's counted as read-ahead stays within `read_ahead`. The count has every entry of a listing that was read ahead, and every page that's being read ahead. That it has a half-read folder's earlier pages is checked at each page. That your `Walk` takes just the folders that it has passed off the count is only tested.
- The folder that you're waiting for is being read, and `read_ahead` doesn't limit its size. The exceptions are that no worker has joined yet, or that every handle or every worker is taken by a canceled folder, one of which you pruned as you waited. That a canceled folder is then closed as soon as its source allows is only tested.
- Pruning a folder that you're inside removes just the folders beneath it. If a folder ahead of you has been read or is being read, a search for its path finds it and empties it. A read is marked as canceled just when its folder is removed or emptied.
- When it decides to wake you or a worker, that isn't left for later. That the right ones are woken is only tested.

**Your walk**
- A folder that finishes without being pruned has delivered just its listing's entries, in order, each with the right path, depth and kind. A folder that's carried on from a bookmark leaves out the entry that you were inside.
- The totals of a `finished` are those of the events that you got since the folder's first. For a folder that's carried on, they're what the bookmark had counted plus the events since.
- A folder that's carried on only ends `complete` if it was given a listing that's complete. That this is the listing for the same path is only tested.
- Once it acts on a prune of a folder that you're inside, that folder has no entries left. Working out from a path whether its folder is behind you, around you or ahead, and getting the schedule to remove or search for it, are only tested.
- `peek` delivers nothing. If it succeeds, and you call `peek` or `next` straight away, that succeeds too and gives the same event. That `peek` waits just when `next` would, and that events, prunes and bookmarks are the same as if you hadn't called it, are only tested.

**A bookmark**
- It has each folder that you're inside, with the totals of all that this walk and the earlier ones delivered beneath it. That it has the right names and prunes is only tested, and so is that a resumed walk joins up with the one before it.
- Its line is printable ASCII, and decodes to what was written. `resume` also checks that its names and totals make sense, and it's only tested that a real walk's always do.
- A line that's accepted is refused once it's cut short or has one byte changed. A change to a character of several bytes is only tested.
- Accepting or refusing a line never panics, whatever the text.

## What's checked at run time
Each of these panics.
- Three are your mistakes: a source that returns more than `max_items`, a second `run` with the same Walker, and a `Walk` that's used inside another walk's `with`.
- Two would be the package's: a listing that isn't that of the folder which you've reached, and a worker that has more items than it was given room for.

## What's tested
- The events and totals equal a plain recursive walk's, on generated trees with loops and failing folders, under generated limits, thread orders and prunes. Nothing comes from beneath a pruned folder, the source never sees too many handles, and each is closed.
- A real `Walk` is taken through random interleavings with the workers' steps. After every step, workers have started the earliest known folder with the right ancestors, the entries held are within the limit, the room has been given back, nothing is held or read beneath a pruned folder, prunes that the walk has passed are forgotten, and the caller's folder isn't waiting for read-ahead.
- Walks that are stopped and resumed again and again, with prunes and timeouts, give an unbroken walk's events. If the tree changes between them, each gives a plain walk's events from that place, and no entry comes twice. They open nothing that was passed or pruned, and the checks after every step hold in them too.
- Each look shows a plain walk's next event, among prunes, timeouts, bookmarks and changes to the tree, and only waits if `next` has to. The checks after every step hold for a caller that looks, too.
- A call or a look that a deadline or a cancel interrupts fails, in any of its waits, and a caller that tries again gets a plain walk's events. One that needs no wait succeeds with no time left.
- After each failure, `has_stopped` is true just if the workers have stopped, however they did and however the wait ended.
- Whatever a walk is asked inside another's `with`, both give their own plain walk's events, or the call is refused.
- The sort is compared with a plain one, on names that start alike or repeat.
- Prunes, deadlines and early returns cancel the reads that are under way, and a source that ignores a cancel is asked for no more pages. An interrupted listing isn't delivered, and an interrupted walk fails and doesn't just end.
- Every folder is closed whether you return or fail, however slow the source is. So is one whose slow `close` is protected, after a deadline or a cancel on the whole walk.
- With folders that hang in any call, whether you're waiting for them or they're being read ahead, a healthy folder only times out while every handle or every worker is stuck. The events are still a plain walk's, and stuck folders count against `handles`. Read-ahead doesn't give way again for each later folder, and gets a stuck folder's handle and worker back once that's closed.
- Stuck folders slow an earlier branch about as much as having that many fewer handles and pages would, and read-ahead doesn't open one twice. test/quiet.sh checks that nothing is printed.
- A source that turns slow gets all of the workers back.
- test/threads.sh compares walks of millions of entries on real threads with a single-threaded one, and checks that workers which never wait still share their core.
- test/busy_source.stet checks that a source which blocks is stopped between pages, by a return, a failure, a prune, a deadline or a cancel, whether the workers are tasks or threads.
- test/dead_mount.stet checks on real threads that a walk gets past an `open` that blocks, when 300,000 folders of read-ahead have to give way.
- test/peek.stet looks before each event of a million files, on real threads.
- test/prune_cost.stet checks that prunes stay quick with 300,000 folders read ahead.
- test/many_prunes.stet prunes all of 300,000 folders that have been read ahead, in three orders.
- test/resume.stet resumes on real threads in a million files, at the bottom of 20,000 folders and with 100,000 prunes.
- test/timeouts.stet tries again on a real clock, with timeouts from zero up, and with workers that are canceled.
- test/read_ahead.stet logs what the source is asked on real threads, and checks from that log that the read-ahead is used and stays within its limit.
