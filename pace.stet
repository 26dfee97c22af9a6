// Decides whether a few workers are enough.
//
// Many workers pay off when they're mostly waiting. If the source answers at once, they only fight
// for the lock and take the caller's core. So now and then the walk tries with a few, and carries
// on that way for as long as they get a lot done in every tick.

// About this many can keep up with a caller, if they never have to wait.
pub const few = 3

pub const tick = 1ms

// Work is counted in items, and a page costs about as much as this many more.
const work_for_page = 16

// This is a small folder every four microseconds. More workers couldn't do much better than that.
const work_for_tick = 6400

// A trial that fails loses about a tick, so each one doubles the work that's done before the next.
const shortest_interval = 8192
const longest_interval = 2_097_152

pub type Pace {
  pub readonly uses_few: Bool = false,
  work: Size = 0,  // since the last tick
  interval: Size = shortest_interval,
}

pub fn Pace.new() -> Pace { Pace {} }

// Returns true if a trial begins, and `end_tick` now has to be called after each tick.
pub fn Pace.count_page(edit self, items: Size) -> Bool {
  @work += work_for_page + items
  if @uses_few or @work < @interval { return false }
  @uses_few = true
  @work = 0
  true
}

pub fn Pace.end_tick(edit self) {
  @uses_few = @work >= work_for_tick
  @interval = if @uses_few { shortest_interval } else { min(@interval * 2, longest_interval) }
  @work = 0
}
