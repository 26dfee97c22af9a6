// Drives a Schedule by hand through random orders of every step that the caller and the workers can
// take, and checks the rules after each one. The checks work from paths and from what each worker
// really holds, and not from the schedule's own order or counts.

import random
import ./batch { Batch }
import ./budget { Limits }
import ./listing { Listing }
import ./outline { path_of }
import ./plain
import ./schedule { Schedule, holds_nothing, listings_by_path, start_trial }
import ./simulated { Tree }
import ./source { Unreadable }
import ./trail { Trail }

type Few = Int where 1 <= it <= 5
type Room = Int where 0 <= it <= 30

type Job { path: Text, items: Size = 0 }

// One for each folder that the caller is inside, or is waiting for.
type Visit { path: Text, listing: Frozen<Listing>? = none, subfolders_entered: Size = 0 }

type World {
  tree: Tree,
  limits: Limits,
  schedule: Schedule,
  jobs: List<Job?>,  // by worker
  trails: List<Trail>,
  batch: Batch = Batch.new(),
  visits: List<Visit> = [Visit { path: "" }],
  entered: Set<Text> = Set.of([""]),
}

test "the rules hold after every step" (
  seed: u64,
  workers: Few,
  handles: Few,
  page: Few,
  read_ahead: Room,
) {
  run_steps(seed, workers, Limits { handles, read_ahead, page })
}

test "they also hold with room to spare, where a worker goes straight on" (seed: u64, page: Few) {
  run_steps(seed, 5, Limits { read_ahead: 200, page })
}

test "a folder can be dropped to make room in the step that prunes it" {
  run_steps(13805016664598320464, 4, Limits { handles: 3, read_ahead: 7, page: 3 })
}

fn run_steps(seed: u64, workers: Size, limits: Limits) {
  var tree = plain.tangled_tree(seed), rng = random.new(seed), pace_rng = random.stream(seed, 1)
  tree.delays = simulated.Delays {}
  paths = plain.walk(tree).map(event => event.path).filter(path => path != "")
  schedule = Schedule.new(simulated.root, limits)
  var world = World {
    tree,
    limits,
    schedule,
    jobs: List.filled(workers, none),
    trails: List.filled(workers, Trail.new()),
  }

  for _ in 0..workers { _ = world.schedule.add_worker() }

  // Some callers fall far behind the workers, and others keep up.
  caller_percent = 2 + rng.below(60)
  while not world.visits.is_empty() {
    world.check_new_jobs()
    world.check_limits()
    world.check_caller_is_served()
    if rng.below(100) == 0 and rng.choice(paths) is some(path) {
      world.prune(path)
    } else if pace_rng.below(50) == 0 {
      if world.schedule.is_ticking() {
        world.schedule.end_tick()
      } else {
        start_trial(edit world.schedule)
      }
    } else if rng.below(100) < caller_percent {
      world.step_caller()
    } else {
      world.step_worker(rng.below(workers))
    }
  }

  for worker in 0..workers { world.step_worker(worker) }
  world.schedule.give_back_room(edit world.batch)
  expect holds_nothing(world.schedule)
}

fn World.step_caller(edit self) {
  @try_to_enter()
  edit visit = @visits[@visits.size - 1]
  listing = copy (visit.listing else return)
  if visit.subfolders_entered == listing.subfolders.size {
    _ = @visits.pop()
    return
  }

  path = join(visit.path, listing.subfolder_name(visit.subfolders_entered))
  visit.subfolders_entered += 1
  @visits.push(Visit { path })
  @entered.add(path)
  @try_to_enter()
}

fn World.try_to_enter(edit self) {
  edit visit = @visits[@visits.size - 1]
  if visit.listing is not none { return }
  if @batch.is_empty() { @schedule.collect(edit @batch) }
  listing = @batch.next() else return
  expect path_of(listing.placed()) == visit.path
  if listing.ending is :pruned { @schedule.forget_prune(visit.path) }
  if @batch.should_give_back_room() { @schedule.give_back_room(edit @batch) }
  visit.listing = listing
}

fn World.prune(edit self, path: Str) {
  depth = @visits.find_where(visit => visit.path == path and visit.listing is not none)
    else return @schedule.prune_ahead(edit @batch, path.split('/').list())

  @batch.prune_inside(depth)
  if @batch.is_empty() { @schedule.prune_inside(depth) }
  @visits.truncate(depth + 1)
  @visits[depth] = Visit { path, listing: Frozen.of(Listing.pruned()) }
}

// Reads one page, or closes a folder that was canceled.
fn World.step_worker(edit self, worker: Size) {
  match @schedule.status(worker) {
    :idle | :stalled => return
    :canceled => @schedule.release(worker)
    :reading => {
      trail = @trails[worker]
      listing = Listing.of(
        plain.list(@tree, trail.path, trail.lineage[trail.lineage.size - 1]),
        trail.lineage,
      ) catch Unreadable(problem) {
        Listing.unreadable(problem)
      }

      edit job = @jobs[worker] else panic("the job was noted")
      job.items += @limits.page
      if job.items < listing.entries.size { return @schedule.ask_for_page(worker, job.items) }
      _ = @schedule.finish(worker, Frozen.of(listing))
    }
  }

  @jobs[worker] = none
}

// No folder that's known and hasn't started comes before one that a worker has just been given.
fn World.check_new_jobs(edit self) {
  for worker in 0..@jobs.size {
    if @jobs[worker] is not none or @schedule.status(worker) is :idle { continue }
    job = @schedule.job(worker)
    @trails[worker].follow(job)
    path = @trails[worker].path
    expect path == path_of(job.place)
    @jobs[worker] = Job { path }
    expect @unstarted().all(other => names_in(path) < names_in(other))
  }
}

// Returns every listing that's in memory, whoever has it.
fn World.listings(self) -> Map<Text, Frozen<Listing>> {
  var listings = listings_by_path(@schedule)
  for listing in @batch.listings { listings[path_of(listing.placed())] = listing }
  for visit in @visits {
    if visit.listing is some(listing) { listings[visit.path] = listing }
  }

  listings
}

fn World.unstarted(self) -> List<Text> {
  listings = @listings()
  var paths = List<Text>()
  for parent, known in listings {
    for index in 0..known.subfolders.size { paths.push(join(parent, known.subfolder_name(index))) }
  }

  var started = Set.of(listings.keys())
  for worker in 0..@jobs.size {
    if @schedule.status(worker) is :reading | :stalled {
      started.add(path_of(@schedule.job(worker).place))
    }
  }

  paths.filter(path => not started.has(path) and not @entered.has(path))
}

fn World.check_limits(self) {
  expect @jobs.count(job => job is not none) <= @limits.handles

  var entries = 0
  for path, listing in @listings() {
    if not @entered.has(path) and listing.ending is not :pruned {
      entries += 1 + listing.entries.size
    }
  }

  for worker, each in @jobs {
    job = each else continue
    if @entered.has(job.path) { continue }
    entries += 1 + job.items + if @schedule.status(worker) is :reading { @limits.page } else { 0 }
  }

  expect entries <= @limits.read_ahead
}

// The only thing that the caller's folder may wait for is a folder of its own that it has pruned.
fn World.check_caller_is_served(self) {
  path = @visits[@visits.size - 1].path
  if @listings().has(path) { return }
  expect any worker, each in @jobs {
    each is some(job) and match @schedule.status(worker) {
      :reading => job.path == path
      :canceled => @entered.has(job.path)
      :idle | :stalled => false
    }
  }
}

fn join(folder: Str, name: Str) -> Text {
  if folder == "" { name } else { "{folder}/{name}" }
}

fn names_in(path: Str) -> List<Text> { path.split('/').map(name => Text(name)) }
