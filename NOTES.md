# Notes

## Open questions
None.

## Rules that must always hold
1. I get the same entries, order and totals as a single-threaded walk, whatever the delays, even when links form loops or read-ahead has given way.
2. Once I've pruned a folder, I get nothing more from beneath it, and the work that had started there is canceled.
3. No more handles are open than I allowed, stuck ones included, and each one is closed by the time the walk returns.
4. No more entries are held ahead of me than I allowed, stuck folders included. That limit leaves out the folders that I'm inside.
5. The folder that I need next never waits for read-ahead, however small my limits are, and even after I've pruned a folder that hangs. It may wait for a canceled folder to close, but stuck calls hold it up only while every handle, or every worker, is stuck.
6. A worker always starts the known folder that comes earliest in the output.
7. A stuck folder doesn't stop other read-ahead from making room for earlier folders, whether or not I've pruned it.
8. A folder never ends `complete` if its listing failed or was interrupted, or if it couldn't be carried on from a bookmark.
9. If the tree hasn't changed, the events before a bookmark and those of the walk resumed from it are together just those of one unbroken walk, with the same prunes and totals, however often I stop. However it has changed, no entry is delivered twice.
10. A resumed walk opens only folders that I was inside and those after the bookmark, and none that I had pruned.
11. Text that isn't a bookmark, is cut short or has one character changed is refused before any folder is opened, and never by a panic.
12. A look (`peek`) shows just what asking for the next event would have given at that moment, and delivers nothing. Totals, bookmarks and prunes act as if I hadn't looked, and I'm not yet inside a folder that I've only seen. So if I then prune a folder, I never get an entry that I saw beneath it, and it ends `pruned` even if I saw its `finished`.
13. However often my waits time out, I get every event exactly once by trying again, or I'm told that the walk has stopped. My own timeout on a live walk never says that.
14. A walk never gives me another walk's entries, or silently ignores a prune.

## Other rules
### Entries
- Names are ordered by their bytes, with files and folders together. So `a/x` comes before `a.txt`.
- A name can't be empty, `.` or `..`, or contain a slash.
- A folder whose listing fails partway delivers none of its entries, and the walk goes on.
- In the totals, a link that's followed counts as a folder, and a loop counts as a link.

### Pruning
- A pruned folder still gets its own `folder` and `finished` events. Folders that were open beneath it get no `finished`, but what they had delivered is in its totals.
- Pruning goes by path, so the same folder is still walked if a link elsewhere leads to it. Empty names and `.` in that path are ignored, and one with `..` matches nothing. Pruning a file, or a folder that has finished, does nothing.
- A path that's pruned ahead is remembered until the walk gets past it, and doesn't count as read-ahead.

### Read-ahead
- It's counted in entries and not in bytes, with one more for each folder. What was read ahead for a pruned folder counts until its worker has closed it. Room is given back in lots, so up to a sixteenth of the limit can still be counted for folders that I've entered.
- When it gives way for a handle or a worker, every folder that's being read ahead does, since any of them may be stuck too. So do the finished listings that come after the earliest of those. It happens at once, without waiting to see whether the pruned folder is really stuck.
- While a pruned folder is stuck, read-ahead leaves me a handle and a worker besides the stuck ones. So with two of either, no folder starts ahead until it's closed.

### Cancels
- A canceled worker stops the walk only once it's back from the source and has closed its folder. I still get the folders that my `Walk` had collected, and then `Interrupted`.
- If I go on asking for events over 5 s after my own task was canceled, the runtime may log that a cleanup ran out of time. That's only the pause behind quick workers, and nothing is lost.

### Resuming
- If the entry that I stopped at has since become a folder, nothing beneath it is delivered. Nor is anything new beneath a folder that had finished.
- A folder that I was inside is carried on if its path still leads to a folder that the walk can enter, even if it's now a link, or another folder.
- A bookmark doesn't record that a folder couldn't be carried on. If I stop before its `finished`, the next walk tries it again.
- If I've pruned the folder that I'm in, a resumed walk gives its `finished` at once, without waiting for the folders above it to be listed.
- Until a resumed walk gets back to a folder that I was inside, what's left of that folder counts as read-ahead.
