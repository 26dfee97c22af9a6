// These let other tests see inside a Walk and its Walker, which only this file can. The tests of
// whole walks begin in stream.tests.

import ./simulated

with Walker = new(simulated.root)

pub fn walk_at(start: Bookmark) -> Walk { Walk.at(start, Walker.id()) }

pub fn way_back_of(walk: Walk) -> Size? { walk.way_back }

pub fn batch_of(walk: Walk) -> Batch { walk.feed.batch }

// Returns the listings of the folders that the caller is inside, and hasn't pruned or yet to get
// back to.
pub fn listings_entered(walk: Walk) -> List<Frozen<Listing>> {
  walk.frames
    .map(frame => frame.listing)
    .filter(listing => listing.ending is not :pruned and listing.place is not none)
}

pub fn prunes_kept_by(walk: Walk) -> List<Text> { walk.pruned.paths.keys() }

pub fn current_schedule() -> Schedule { Walker.schedule }

pub fn start_trial() { schedule.start_trial(edit Walker.schedule) }
