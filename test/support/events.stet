// The usual ways for a test to take a walk's events.
import ../../treewalk { Event, Totals, Walk }

// Returns the next `count` events, or fewer if the walk ends first.
pub fn take_events(edit walk: Walk, count: Size) -> List<Event> {
  var events = List<Event>()
  while events.size < count and walk.next() is some(event) { events.push(event) }
  events
}

pub fn remaining(edit walk: Walk) -> List<Event> { take_events(edit walk, Size.largest()) }

// Takes events up to the first that has this path.
pub fn take_through(edit walk: Walk, path: Str) {
  while walk.next() is some(event) and event.path != path {}
}

// Takes the rest of the events, without keeping them.
pub fn root_totals(edit walk: Walk) -> Totals {
  var last = Totals {}
  while walk.next() is some(event) {
    if event.kind is :finished(totals, _) { last = totals }
  }

  last
}
