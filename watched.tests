// A source for tests, which reports what the workers do with a simulated tree.

import tasks
import ./simulated { Tree }
import ./source { FolderId, Page, Source, Unreadable }

pub data Record {
  open_now: Size = 0,
  most_open: Size = 0,
  opened: List<Text> = [],
  asked: List<Text> = [],  // the folder of each call of `read`
  items_read: Size = 0,
}

fn Record.note_open(edit self, path: Str) {
  @open_now += 1
  @most_open = max(@most_open, @open_now)
  @opened.push(Text(path))
}

fn Record.note_ask(edit self, path: Str) { @asked.push(Text(path)) }

fn Record.note_read(edit self, items: Size) { @items_read += items }

fn Record.note_close(edit self) { @open_now -= 1 }

fn Record.get(self) -> Record { self }

pub locked port Watch = Record { note_open, note_ask, note_read, note_close, get }

// Reading one of the `stuck` paths waits until it's canceled, and then claims to have reached the
// end of the folder.
pub data Watched {
  tree: Tree,
  stuck: List<Text> = [],
  denied: List<Text> = [],  // These can't be opened.
  opening: Duration = 0s,   // No cancel interrupts this.
  closing: Duration = 1ms,
  ignores_cancels: Bool = false,
}

pub data Handle { inner: simulated.Handle, path: Text }

pub Watched is Source {
  fn open(self, path: Str, id: FolderId) -> Handle fails Unreadable {
    if @opening > 0s { _ = tasks.uncanceled(1h, () => tasks.sleep(@opening)) }
    if @denied.has(path) { fail Unreadable { reason: "denied" } }
    inner = @tree.open(path, id)
    Watch.note_open(path)
    Handle { inner, path }
  }

  fn read(self, edit handle: Handle, max_items: Size) -> Page fails Unreadable {
    Watch.note_ask(handle.path)
    if @stuck.has(handle.path) {
      _ = tasks.sleep(24h)
      return Page { items: [], is_last: true }
    }

    page = if @ignores_cancels {
      tasks.uncanceled(1m, () => @tree.read(edit handle.inner, max_items))
    } else {
      @tree.read(edit handle.inner, max_items)
    }

    Watch.note_read(page.items.size)
    page
  }

  // Closing takes time, and only works if it isn't canceled.
  fn close(self, take _handle: Handle) {
    if tasks.sleep(@closing) is :woke { Watch.note_close() }
  }
}
