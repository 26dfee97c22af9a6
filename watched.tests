// A source for tests, which holds up the calls on a simulated tree and records them.

import tasks
import ./simulated { Tree }
import ./source { FolderId, Page, Source, Unreadable }

// A folder is open from the start of its `open` to the end of its `close`.
pub data Record {
  open_now: List<Text> = [],
  opened: List<Text> = [],
  overlaps: List<List<Text>> = [],  // all that were open as each of those began, with itself
  asked: List<Text> = [],           // the folder of each call of `read`
  items_read: Size = 0,
  stuck_now: Size = 0,
}

fn Record.note_open(edit self, path: Str) {
  @open_now.push(Text(path))
  @opened.push(Text(path))
  @overlaps.push(@open_now)
}

fn Record.note_ask(edit self, path: Str) { @asked.push(Text(path)) }

fn Record.note_read(edit self, items: Size) { @items_read += items }

fn Record.note_close(edit self, path: Str) {
  _ = @open_now.remove(@open_now.find_where(each => each == path) else panic("{path} is open"))
}

fn Record.note_stuck(edit self, change: Int) { @stuck_now += change }

fn Record.count_open(self) -> Size { @open_now.size }

fn Record.most_open(self) -> Size { @overlaps.map(paths => paths.size).max() else 0 }

fn Record.times_opened(self, path: Str) -> Size { @opened.count(each => each == path) }

fn Record.count_stuck(self) -> Size { @stuck_now }

fn Record.get(self) -> Record { self }

pub locked port Watch = Record {
  note_open,
  note_ask,
  note_read,
  note_close,
  note_stuck,
  count_open,
  most_open,
  times_opened,
  count_stuck,
  get,
}

// Call this once `run` has returned.
pub fn expect_all_closed(most_at_once: Size) {
  expect Watch.most_open() <= most_at_once and Watch.count_open() == 0 and Watch.count_stuck() == 0
}

pub type Call = open | read | close

pub type Holdup =
  | slow(Duration)
  | stuck(Duration)  // No cancel reaches it.

// Returns false if it was cut short.
fn Holdup.wait(self) -> Bool {
  match self {
    :slow(time) => tasks.sleep(time) is :woke
    :stuck(time) => {
      Watch.note_stuck(1)
      _ = tasks.uncanceled(forever, () => tasks.sleep(time))
      Watch.note_stuck(-1)
      true
    }
  }
}

pub data Watched {
  tree: Tree,
  holdups: Map<(Text, Call), Holdup> = Map(),  // by path

  // These are for the folders that have no holdup of their own.
  opening: Holdup? = none,
  closing: Holdup? = :slow(1ms),

  // Reading one of these waits until it's canceled, and then claims to have reached the end.
  silent: List<Text> = [],

  denied: List<Text> = [],        // These can't be opened.
  ignores_cancels: Bool = false,  // during the tree's own delays
}

fn Watched.hold_up(self, path: Str, call: Call, usual: Holdup?) -> Bool {
  if @holdups.get((Text(path), call)) is some(own) { return own.wait() }
  if usual is some(holdup) { holdup.wait() } else { true }
}

pub data Handle { inner: simulated.Handle, path: Text }

pub Watched is Source {
  fn open(self, path: Str, id: FolderId) -> Handle fails Unreadable {
    Watch.note_open(path)
    _ = @hold_up(path, :open, @opening)
    {
      if @denied.has(path) { fail Unreadable { reason: "denied" } }
      Handle { inner: @tree.open(path, id), path }
    } catch Unreadable(problem) {
      Watch.note_close(path)
      fail problem
    }
  }

  fn read(self, edit handle: Handle, max_items: Size) -> Page fails Unreadable {
    Watch.note_ask(handle.path)
    if @silent.has(handle.path) {
      _ = tasks.sleep(24h)
      return Page { items: [], is_last: true }
    }

    _ = @hold_up(handle.path, :read, none)
    page = if @ignores_cancels {
      tasks.uncanceled(1m, () => @tree.read(edit handle.inner, max_items))
    } else {
      @tree.read(edit handle.inner, max_items)
    }

    Watch.note_read(page.items.size)
    page
  }

  // A close that's cut short leaves the folder open.
  fn close(self, take handle: Handle) {
    if @hold_up(handle.path, :close, @closing) { Watch.note_close(handle.path) }
  }
}
