import ./outline { listings_in, path_of, put_back }
import ./source { Item }

// The caller is inside a root that has these subfolders.
fn new_schedule(limits: Limits, workers: Size, names: [Str]) -> Schedule {
  var schedule = Schedule.new(FolderId { number: 0 }, limits)
  for _ in 0..workers { _ = schedule.add_worker() }
  schedule.list("", names)
  _ = schedule.enter()
  schedule
}

fn Schedule.worker_at(self, path: Str) -> Worker {
  workers = List.filled_by(@readings.size, worker => worker)
  workers.find_where(worker => @open_path(worker) == path) else panic("nobody is reading {path}")
}

fn Schedule.open_path(self, worker: Worker) -> Text? {
  if @status(worker) is :reading | :stalled { path_of(@job(worker).place) } else { none }
}

fn Schedule.open_paths(self) -> List<Text> {
  List.filled_by(@readings.size, worker => @open_path(worker)).filter_map(path => path).sorted()
}

// Moves the caller into its next folder, if that's ready.
fn Schedule.enter(edit self) -> Frozen<Listing>? {
  var batch = Batch.new()
  @collect(edit batch)
  listing = try batch.next()
  put_back(edit @outline, batch.listings.into_list().reversed())
  @give_back_room(edit batch)
  listing
}

// Finishes the reading of a folder, which turns out to have these subfolders.
fn Schedule.list(edit self, path: Str, names: [Str]) {
  items = names.map(name => Item { name: Text(name), kind: :folder(FolderId { number: 1 }) })
  _ = @finish(@worker_at(path), Frozen.of(Listing.of(items, [])))
}

fn Schedule.list_files(edit self, path: Str, count: Size) {
  items = List.filled_by(count, n => Item { name: "{n}", kind: :file(0) })
  _ = @finish(@worker_at(path), Frozen.of(Listing.of(items, [])))
}

test "a free worker takes the earliest known folder" {
  var schedule = new_schedule(Limits { handles: 3 }, 8, ["c", "b", "a"])
  expect schedule.open_paths() == ["a", "b"]
  schedule.list("b", ["y"])
  expect schedule.open_paths() == ["a", "b/y"]
  schedule.list("a", ["x"])
  expect schedule.open_paths() == ["a/x", "b/y"]
  schedule.list("b/y", [])
  expect schedule.open_paths() == ["a/x", "c"]
}

test "with no handle, worker or room to spare, only the caller's folder is read" {
  (limits, workers) =
    each((Limits { handles: 1 }, 8), (Limits {}, 1), (Limits { read_ahead: 0 }, 8))

  var schedule = new_schedule(limits, workers, ["a", "b"])
  expect schedule.open_paths().is_empty()
  expect schedule.enter() is none and schedule.open_paths() == ["a"]
  schedule.list("a", ["x", "y"])
  expect schedule.enter()?.entries.size == 2
}

test "a folder that outgrows the read-ahead stalls until the caller enters it" {
  var schedule = new_schedule(Limits { read_ahead: 25, page: 10 }, 4, ["huge"])
  worker = schedule.worker_at("huge")
  schedule.ask_for_page(worker, 10)
  expect schedule.status(worker) == :reading and schedule.budget.room_used == 21
  schedule.ask_for_page(worker, 20)
  expect schedule.status(worker) == :stalled

  schedule.signals.clear()
  expect schedule.enter() is none and schedule.next_signal() == :wake(worker)
  schedule.ask_for_page(worker, 1000)
  expect schedule.status(worker) == :reading and schedule.budget.room_used == 0
}

test "of two huge folders, the earlier is left room to grow" {
  var schedule = new_schedule(Limits { read_ahead: 80, page: 10 }, 4, ["a", "b"])
  (a, b) = (schedule.worker_at("a"), schedule.worker_at("b"))
  for items in [10, 20] { schedule.ask_for_page(a, items) }
  for items in [10, 20, 30] { schedule.ask_for_page(b, items) }
  expect schedule.status(b) == :stalled and schedule.budget.room_left() == 18
  schedule.ask_for_page(a, 30)
  expect schedule.status(a) == :reading and schedule.status(b) == :stalled
}

test "a listing gives back the room that it didn't need, and the rest when it's entered" {
  var schedule = new_schedule(Limits { handles: 2, page: 10 }, 2, ["a"])
  expect schedule.budget.room_used == 11
  schedule.list("a", [])
  expect schedule.budget.room_used == 1
  expect schedule.enter() is not none and schedule.budget.room_used == 0
}

// The caller is waiting for "0", "a" is being read, and "b" has been. Its four subfolders have to
// wait, as over half of the room is taken.
fn crowded_schedule() -> Schedule {
  var schedule = new_schedule(Limits { read_ahead: 10, page: 4 }, 4, ["0", "a", "b"])
  _ = schedule.enter()
  schedule.list("b", ["1", "2", "3", "4"])
  expect schedule.open_paths() == ["0", "a"]
  schedule
}

test "a later listing makes way for an earlier folder, and is read again" {
  var schedule = crowded_schedule()
  schedule.list("a", ["x"])
  expect schedule.open_paths() == ["0", "a/x"]
  schedule.list("a/x", [])
  expect schedule.open_paths() == ["0", "b"]
}

test "nothing is dropped while the caller has entries to get on with" {
  var schedule = crowded_schedule()
  schedule.list("0", [])
  schedule.list("a", ["x"])
  expect schedule.open_paths().is_empty() and listings_by_path(schedule).has("b")
}

test "a prune holds for a folder that only appears when its parent is read again" {
  var schedule = crowded_schedule()
  schedule.prune_ahead(["b", "new"])
  schedule.list("a", ["x"])
  schedule.list("a/x", [])
  schedule.list("b", ["new"])
  expect schedule.open_paths() == ["0"]
  expect listings_by_path(schedule)["b/new"].ending == :pruned
}

test "a pruned folder that's dropped to make room stays pruned" {
  var schedule = new_schedule(Limits { read_ahead: 12, page: 4 }, 4, ["0", "a", "b", "c"])
  _ = schedule.enter()
  schedule.list_files("b", 1)
  worker = schedule.worker_at("c")
  schedule.prune_ahead(["c"])
  schedule.release(worker)

  schedule.ask_for_page(schedule.worker_at("a"), 4)
  schedule.list("a", ["1", "2", "3", "4", "5", "6", "7", "8"])
  expect not listings_by_path(schedule).has("c")

  schedule.prune_ahead(["a"])
  expect schedule.open_paths() == ["0", "b"] and listings_by_path(schedule)["c"].ending == :pruned
}

// The caller has pruned "a/1" as it waited, and is about to need "a/2". The other three workers are
// reading "b", "c" and "d". Returns the worker that's stuck, too.
fn stuck_schedule(limits: Limits, workers: Size) -> (Schedule, Worker) {
  var schedule = new_schedule(limits, workers, ["a", "b", "c", "d", "e"])
  _ = schedule.enter()
  schedule.list("a", ["1", "2", "3"])
  expect schedule.enter() is not none and schedule.enter() is none
  stuck = schedule.worker_at("a/1")
  schedule.prune_ahead(["a", "1"])
  expect schedule.enter()?.ending == :pruned and schedule.open_paths() == ["b", "c", "d"]
  (schedule, stuck)
}

test "all read-ahead gives way to the caller's folder, and starts again around the stuck one" {
  (limits, workers) = each((Limits { handles: 4 }, 8), (Limits {}, 4))
  var (schedule, stuck) = stuck_schedule(limits, workers)
  (b, c, d) = (schedule.worker_at("b"), schedule.worker_at("c"), schedule.worker_at("d"))
  expect schedule.enter() is none and schedule.open_paths().is_empty()
  schedule.release(c)
  expect schedule.open_paths() == ["a/2"]
  for worker in [b, d] { schedule.release(worker) }
  expect schedule.open_paths() == ["a/2", "a/3", "b"]

  // One is kept for the caller's next folder.
  schedule.list("a/2", [])
  expect schedule.open_paths() == ["a/3", "b"]
  schedule.release(stuck)
  expect schedule.open_paths() == ["a/3", "b", "c"]
}

test "nothing gives way if a folder is closed before the caller needs its place" {
  var (schedule, stuck) = stuck_schedule(Limits {}, 4)
  if each(true, false) { schedule.release(stuck) } else { schedule.list("d", []) }
  expect schedule.enter() is none and schedule.open_paths()[..3] == ["a/2", "b", "c"]
}

test "a worker doesn't go straight on with the handle that the caller will need" {
  var schedule = new_schedule(Limits { handles: 3 }, 4, ["a", "b", "c", "d"])
  _ = schedule.enter()
  schedule.prune_ahead(["a"])
  expect schedule.enter()?.ending == :pruned and schedule.open_paths() == ["b", "c"]
  start_trial(edit schedule)
  schedule.list("b", [])
  expect schedule.open_paths() == ["c"]
}

test "only a few workers read ahead during a trial, and all of them once it has failed" {
  var schedule = new_schedule(Limits {}, 6, ["a", "b", "c", "d", "e", "f", "g"])
  start_trial(edit schedule)
  for path in ["a", "b", "c"] { schedule.list(path, []) }
  expect schedule.open_paths() == ["d", "e", "f"]
  schedule.end_tick()
  expect schedule.open_paths() == ["d", "e", "f", "g"] and not schedule.is_ticking()
}

test "during a trial, a worker goes straight on to the earliest folder" {
  var schedule = new_schedule(Limits {}, 4, ["a", "b", "c", "d"])
  start_trial(edit schedule)
  worker = schedule.worker_at("b")
  schedule.list("b", ["x", "y"])
  expect schedule.open_path(worker) == "b/x" and schedule.budget.room_used == 3 + 3 * 129
}

test "a reading that's stuck isn't one of the few" {
  var schedule = new_schedule(Limits {}, 6, ["a", "b", "c", "d", "e", "f", "g"])
  _ = schedule.enter()
  start_trial(edit schedule)
  for path in ["d", "e", "f"] { schedule.list(path, []) }
  for page in 1..=2000 {
    for path in ["a", "b"] { schedule.ask_for_page(schedule.worker_at(path), page) }
  }

  expect schedule.open_paths() == ["a", "b", "c"]
  schedule.end_tick()
  expect schedule.is_ticking() and schedule.open_paths() == ["a", "b", "c", "g"]
}

test "a caller only pauses if it's close behind a few quick workers" {
  (is_quick, names) = each((false, 1), (true, 1), (true, 127))
  var schedule = new_schedule(Limits {}, 4, ["a", "b", "c"]), batch = Batch.new()
  if is_quick { start_trial(edit schedule) }
  for path in ["a", "b", "c"] { schedule.list_files(path, names) }
  schedule.collect(edit batch)
  while batch.next() is not none {}
  expect batch.should_pause() == (is_quick and names == 1)
}

// These let interleavings.tests see inside.

pub fn listings_by_path(schedule: Schedule) -> Map<Text, Frozen<Listing>> {
  Map.of(listings_in(schedule.outline), listing => (path_of(listing.placed()), listing))
}

pub fn start_trial(edit schedule: Schedule) { _ = schedule.pace.count_page(1 << 30) }

pub fn pruned_paths(schedule: Schedule) -> List<Text> { schedule.pruned.paths.keys() }

pub fn room_of_readings(schedule: Schedule) -> Int {
  schedule.readings.sum(each => each?.room else 0)
}
