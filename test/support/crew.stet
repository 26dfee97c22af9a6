// Starts a walk for a test.
import cores
import tasks
import ../../treewalk { Source, Walk }

// How many workers there are, and where they run.
pub type Crew =
  | threads(Size)  // Each has its own.
  | cores(Size)    // The same, but the first shares the caller's.
  | tasks(Size)    // They all share the caller's thread.

pub fn Crew.work<S: Source>(self, source: S) {
  match self {
    :threads(count) => cores.each(1 + count, core => if core > 0 { treewalk.work(source) })
    :cores(count) => cores.each(count, _ => treewalk.work(source))
    :tasks(1) => treewalk.work(source)
    :tasks(count) => tasks.each_index(count, _ => treewalk.work(source))
  }
}

// The caller provides the Walker, since its `with` has to be around where `consume` is written.
pub fn walk_on<S: Source, R: Owned, E>(
  crew: Crew,
  source: S,
  consume: concurrent fn(edit Walk) -> R fails E,
) -> R fails E {
  treewalk.run(() => crew.work(source), consume)
}
