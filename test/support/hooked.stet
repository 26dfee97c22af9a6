// A simulated tree with a test's own code around its calls.
import ../../simulated { Tree }
import ../../treewalk { FolderId, Page, Source, Unreadable }

pub trait Hooks {
  type Visit: Owned  // what the hooks keep for a folder while it's open

  concurrent on_open(self, path: Str) -> Self.Visit

  concurrent on_read(
    self,
    _visit: Self.Visit,
    _max_items: Size,
    read_page: fn() -> Page fails Unreadable,
  ) -> Page fails Unreadable {
    read_page()
  }

  concurrent on_close(self, _visit: Self.Visit) {}
}

pub data Hooked<H: Hooks> { tree: Tree, hooks: H }

pub type Handle<Visit: Owned> { inner: simulated.Handle, visit: Visit }

pub Hooked<H: Hooks> is Source {
  fn open(self, path: Str, id: FolderId) -> Handle<H.Visit> fails Unreadable {
    inner = @tree.open(path, id)
    Handle { inner, visit: @hooks.on_open(path) }
  }

  fn read(self, edit handle: Handle<H.Visit>, max_items: Size) -> Page fails Unreadable {
    edit inner = handle.inner
    @hooks.on_read(handle.visit, max_items, () => @tree.read(edit inner, max_items))
  }

  fn close(self, take handle: Handle<H.Visit>) { @hooks.on_close(handle.visit) }
}
