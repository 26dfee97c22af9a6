# Reviews

## 2027-01-07, at de03ed2
I read the code, and called it from a program of my own that had added the package. Times are on four cores.

These showed nothing wrong:
- 260,000 walks of 81,000 generated trees, on real threads and on tasks, against a model of my own. They mixed looks, prunes, timeouts, bookmarks and small limits with loops, failing folders, repeated names, and names that have NULs or line breaks. The source counted its handles.
- A chain of 100,000 folders, walked to its end, left at the bottom, and pruned from there.
- A million names that share their first 200 bytes, a million that are only three different ones, and 2,000 workers.
- A bookmark cut at each place, and with each character changed to 2,000 others.
- Both of README.md's examples. The second lost no line when it was killed and resumed.

### Bug 1: inside a second walk's `with`, a prune of the first is lost, or ends in a panic
The tree has the files `big/movie` (900 bytes), `big/sub/clip` (100) and `docs/note` (1), and each page takes 5 ms. The caller measures `big` with a second walk, and prunes it if it's too large. Each walk has its own `with` around its two closures, as README.md asks, and this builds with no warning. `big` is that folder's id, and `bytes_in` takes all of a walk's events and returns the root's bytes.

```stet
with treewalk.Walker = treewalk.new(root) {
  treewalk.run(
    () => cores.each(3, core => if core > 0 { treewalk.work(tree) }),
    walk => while walk.next() is some(event) {
      Console.print(event.path)
      if event.path == "big" and event.kind is :folder {
        with treewalk.Walker = treewalk.new(big) {
          size = treewalk.run(() => treewalk.work(tree), bytes_in)
          if size > 500 { walk.prune("big") }
        }
      }
    },
  )
}
```

**The right answer** is that `big` ends `pruned` (0, 0, 0, 0), and the root has 1 file and 1 byte. SPEC.md says that the caller can prune at any moment, and that nothing beneath a pruned folder is delivered afterward. So does rule 2 in NOTES.md. That's what happens if the prune is moved below the inner `with`.

**The program** delivered `big/movie`, `big/sub` and `big/sub/clip` after the prune, with no warning. `big` ended `complete` (2, 1, 0, 1000), and the root had 3 files and 1,001 bytes. It did so in five runs of five. With no delay the answer was right, so a user's tests could miss it. With `read_ahead: 0` it was wrong even then.

Other calls on the outer walk go wrong in the same place:
- If the second walk and the prune come at the event `big/movie`, then `big` ends `pruned` and `docs` is announced. The next call panics with "the listing is that of the next subfolder", which README.md calls the package's own mistake. It should give `docs/note`.
- After the inner `run`, the outer `next` fails with `Interrupted` when it needs a listing, though nothing has interrupted that walk.
- Give the outer tree just `docs/one.txt` (1 byte), and the inner just `docs/two.txt` (200). If the outer `next` is called from the inner `run`'s first closure, beside its worker, the outer walk delivers `docs/two.txt` and ends `complete` with 200 bytes. It should deliver its own tree.

### Bug 2: pruning a long list of folders that have been read ahead takes minutes
The root has N folders, named `0000000` and up, and each has one empty subfolder. There are no delays, four worker threads and `read_ahead: 1_000_000`, as in test/prune_cost.stet. The caller spends 2 or 3 s on something else, such as loading its list of exclusions. Then it prunes all N in sorted order, before its first `next`.

**The right answer** is a second or two. With no prunes, the largest of these trees is walked in 1.2 s after the same pause, and README.md says that "prunes stay quick with 300,000 folders read ahead".

**The program** gave the right number of events, but the prunes alone took this long:

| N | Time |
|-|-|
| 100,000 | 2.9 s |
| 300,000 | 49 s, or 16 s in reverse order |
| 1,000,000 | 131 s |

With the default `read_ahead`, the million took 8 s.

### For the owner to decide
README.md or NOTES.md names or allows each of these. I tried them, and each could hurt a user.
1. **Should a larger `page` be able to turn read-ahead off for a whole branch?** `a/a/a/a` has 6,000 folders of one file, and beside `a` are `z0` to `z19`, with 5,000 files each. A page takes 20 ms, and there are 16 workers. The default limits take 12 s. With only `page: 1000` changed, as for an object store, it takes 123 s, and one worker takes 124 s. README.md does advise a `read_ahead` of a few times `handles` × `page`, and three times takes 8 s. But it also says that the latest read-ahead is dropped when you're waiting and an earlier folder needs its room, and here none was.
2. **Should the bookmark example check how folders end?** I killed it after 193 of its 11,765 events, and resumed while the root couldn't be listed, as if a mount weren't back after a reboot. It printed four `finished` events, removed the bookmark and exited with 0. The library did say `unreadable`, but a backup that's copied from the example would report success and lose its place.
3. **Should a caller be able to tell its own timeout from a walk that has stopped?** Both are `Interrupted`, and README.md says to call again after a timeout. Once the worker had been canceled, such a loop failed 9 million times in a second, and would never end. `tasks.is_canceled()` was false in the caller.
4. **Links that multiply** are already a rule. 22 nested folders, each with a link beside it, gave 17 million events.

## 2027-01-07, again, at 1cfc717
The code is the same as for the review above, so its two bugs still stand. I looked at real files, other ways to set a timeout, the places where a walk can run, and what a stuck folder does to the rest of the walk. As before, I called the package from programs of my own.

These showed nothing wrong:
- A folder on a real disk, with 37,939 events, odd names, loops and broken links, against a walk in Python. It was resumed every 997 events, on threads and on tasks, with and without `cores.without_blocking`.
- Six million events inside `tasks.isolated`, as in a server's request, with a limit of 8 MB. Also walks under a deadline there, walks that start in a cleanup after a cancel, and a protected `close` that takes 7 s.
- 450 generated trees, timed with the default `read_ahead` and with a huge one. The default was over three times as slow only where folders had 5,000 files or more, which README.md warns of. The source was asked for up to 2.3 times as many pages there.
- 12,000 walks with one dead folder among slow ones, and a caller that prunes whatever times out. Each ended, and the dead folder never took more than two handles.

### Bug 3: `next` can take an event though its wait timed out, so a caller that tries again skips files
The source is `Tree.random(5000, 1, Delays { typical: 5ms })`, with eight workers and the default limits. The caller sets its timeout with `tasks.within`, unwraps the result as `stet doc tasks.within` shows, and calls again after a timeout, as README.md says that it can.

```stet
loop {
  got = tasks.within(5ms, () => walk.next()) catch Interrupted(_) { continue }
  :whole(next) = got else continue
  event = next else break
  if event.kind is :file(_) { files += 1 }
}
```

**The right answer** is 59,684 events and 49,568 files. README.md says that `next` "fails with `Interrupted` if its wait is canceled or times out", and its comment says that nothing is lost then. So a call that was cut short should never have taken an event.

**The program** failed in that way after most timeouts, but after some it took an event and returned it. `within` reports that as `:cut_short(event)`, so the loop drops it. Files were missed in ten runs of ten, and each time the root ended `complete`, with all 49,568 in its totals.

| Workers | Events that the caller missed | Files among them |
|-|-|-|
| Threads | 1 to 3 | 1 to 3 |
| Tasks | 49 to 59 | 43 to 48 |

A caller that uses the value in `:cut_short` loses nothing. Nor does one that uses `tasks.limit_waits`, as the tests do, but README.md doesn't say which to use.

### Bug 4: one stuck folder further on can make a healthy branch as slow as on one thread
A chain of 20 folders, `a/a/…/a`, ends in 6,000 folders of one file. Beside `a` are `usr0` to `usr9`, with 5,000 files each, and `zmnt`, whose `open` is stuck until the last event, where no cancel reaches it. A page takes 20 ms, and there are 16 worker threads and the default limits. The caller takes the events with no timeout, and prunes `zmnt` when it's announced.

**The right answer** is that `a` finishes in about 10 s. README.md says that a stuck folder "keeps a handle and a worker", which leaves 15 of each, and that "the latest read-ahead is dropped when you're waiting and an earlier folder needs its room". This one has read nothing, so it holds only a page of the 16,384.

**The program** gave the right number of files, but read `a` one folder at a time, in four runs of four. In one of those, the caller had pruned `zmnt` as early as the event `a/a/a`, which didn't help.

| `zmnt` | Workers | Time until `a` finishes | Average reads at once |
|-|-|-|-|
| Healthy | 16 | 9.3 s | 15.6 |
| Hangs, but a cancel ends that | 16 | 9.3 s | 15.6 |
| Stuck | 16 | 126 s | 1.2 |
| Healthy | 1 | 126 s | 1 |

It looks like the first question above, but here no limit was changed. In these runs `zmnt` was also opened a second time and took a second handle, with no earlier prune. README.md only warns of that for a folder that gave way. And the runtime printed a warning with a trace through worker.stet, that a canceled task was "still calling tasks.yield_now".

### For the owner to decide
5. **Should a walk close its folders when its request is stopped?** README.md suggests walking in a server's request, where a panic or a limit on CPU time ends only that request. Inside `tasks.isolated`, a panic in the caller left 7 folders that the source was never told to close, and a CPU limit left 1. README.md only promises a `close` if you return or fail. A source that holds a remote cursor would leak it, unless its handle has a `cleanup`.
6. **Should a bookmark be cheaper when many prunes are ahead?** README.md says that it grows with them, and its example takes one at every `finished`. With 100,000 folders and no delays, that takes 0.09 s with no prunes, 4 s with 1,000 and 36 s with 10,000. That's before any is saved, and the last comes to 13 GB of bookmarks.
