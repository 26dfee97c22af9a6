// What the tests of whole walks share. Their trees are in samples.tests, their source is in
// watched.tests, and the walk that they're compared with is in plain.tests.
// test/support/crew.stet starts them.

import ./treewalk { Event, Totals }

// Generated limits and counts. They're small, so that a tangled tree's 40 items run into them.
pub type Few = Int where 1 <= it <= 6
pub type Room = Int where 0 <= it <= 40

pub fn describe(event: Event) -> Text {
  match event.kind {
    :file(_) => event.path
    :folder => "{event.path}/"
    :linked_folder => "{event.path}@/"
    :link => "{event.path}@"
    :loops_back => "{event.path}@loop"
    :finished(Totals { files, folders, links, bytes }, ending) =>
      "{event.path} {ending} {files} {folders} {links} {bytes}"
  }
}
