# Notes

## Open questions
- **May read-ahead pass over a stuck folder that gave way?** A stuck folder should cost only its handle, its worker and its room. But opening it again takes another handle, and passing over it breaks rule 6. So read-ahead stops there until I prune it or reach it, and later folders lose their head start. If I then wait for it, rule 5 has it opened again, on a second handle.

## Rules that must always hold
1. I get the same entries, order and totals as a single-threaded walk, whatever the delays, and even when links form loops.
2. Once I've pruned a folder, I get nothing more from beneath it, and the work that had started there is canceled.
3. No more handles are open than I allowed, stuck ones included, and each one is closed by the time the walk returns.
4. No more entries are held ahead of me than I allowed, stuck folders included. That limit leaves out the folders that I'm inside.
5. The folder that I need next never waits for read-ahead, however small my limits are, and even after I've pruned a folder that hangs. It may wait for a canceled folder to close, but stuck calls hold it up only while every handle, or every worker, is stuck.
6. A worker always starts the known folder that comes earliest in the output.
7. A listing that failed or was interrupted is never passed off as complete.
8. Read-ahead that gave way is delivered whole and once, as in a single-threaded walk.
9. If the tree hasn't changed, the events before a bookmark and those of the walk resumed from it are together just those of one unbroken walk, with the same prunes and totals, however often I stop.
10. However the tree has changed, no entry is delivered twice, and a folder that couldn't be carried on never ends `complete`.
11. A resumed walk opens only folders that I was inside and those after the bookmark, and none that I had pruned.
12. Text that isn't a bookmark, is cut short or has one character changed is refused before any folder is opened, and never by a panic.
13. A look shows just what asking for the next event would have given at that moment.
14. However often my waits time out, I get every event exactly once by trying again, or I'm told that the walk has stopped. My own timeout on a live walk never says that.
15. A walk never gives me another walk's entries, or silently ignores a prune.
16. A stuck folder doesn't stop other read-ahead from making room for earlier folders, whether or not I've pruned it.

## Other rules
- Names are ordered by their bytes, with files and folders together. So `a/x` comes before `a.txt`.
- A name is UTF-8 text, so a source has to escape any other name, or fail its folder. It can't be empty, `.` or `..`, or contain a slash.
- If a listing has a name twice, as one may while its folder changes, the first is delivered.
- A folder whose listing fails partway delivers none of its entries, and the walk goes on.
- A pruned folder still gets its own `folder` and `finished` events. Folders that were open beneath it get no `finished`, but what they had delivered is in its totals.
- Pruning goes by path, so the same folder is still walked if a link elsewhere leads to it. Empty names and `.` in that path are ignored. Pruning a file, or a folder that has finished, does nothing.
- A path that's pruned ahead is remembered until the walk gets past it, and doesn't count as read-ahead.
- A folder that two links lead to is walked twice. A source that doesn't want that can give its links no folder to follow.
- In the totals, a link that's followed counts as a folder, and a loop counts as a link.
- Read-ahead is counted in entries and not in bytes, with one more for each folder. What was read ahead for a pruned folder counts until its worker has closed it.
- When read-ahead gives way for a handle or a worker, every folder that's being read ahead does, since any of them may be stuck too. So do the finished listings that come after the earliest of those. It happens at once, without waiting to see whether the pruned folder is really stuck.
- While a pruned folder is stuck, read-ahead leaves the caller a handle and a worker besides the stuck ones. So with two of either, no folder starts ahead until it's closed.
- The caller gives room back in lots, so up to a sixteenth of the read-ahead can still be counted for folders that it has entered.
- After a cancel or a deadline on the whole walk, it's up to the source to protect a slow `close`.
- If any worker is canceled, the whole walk stops, as soon as that worker is back from the source and has closed its folder. The caller still gets the folders that it had collected, and then `Interrupted`.
- If I go on asking for events over 5 s after my own task was canceled, the runtime may log that a cleanup ran out of time. That's only the pause behind quick workers, and nothing is lost.
- A bookmark is printable ASCII with no spaces, and has to come back exactly, so even a line break after it is refused. It isn't secret or signed: anyone can read its paths, or make one.
- If the entry that I stopped at has since become a folder, nothing beneath it is delivered. Nor is anything new beneath a folder that had finished.
- A folder that I was inside is carried on if its path still leads to a folder that the walk can enter, even if it's now a link, or another folder.
- A bookmark doesn't record that a folder couldn't be carried on. If I stop before its `finished`, the next walk tries it again.
- If I've pruned the folder that I'm in, a resumed walk gives its `finished` at once, without waiting for the folders above it to be listed.
- A resumed walk lists the folders that I was inside from the root down, and until it gets back to one, what's left of that folder counts as read-ahead.
- An event that I've only looked at hasn't been delivered. So it isn't in the totals, a bookmark marks the place before it, and I'm not yet inside a folder that I've only seen.
- A prune after a look acts as if I hadn't looked, so it can change what comes next. If I've seen an entry from beneath that folder, I never get it. If I've seen its `finished`, it still ends `pruned`.
