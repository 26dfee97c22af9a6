// Drives a Schedule by hand through random orders of every step that the caller and the workers can
// take, and checks the rules after each one. The checks work from paths and from what each worker
// really holds, and not from the schedule's own order or counts.

import random
import ./budget { Limits }
import ./listing { Listing }
import ./plain
import ./schedule { Schedule, folders_in_hand, holds_nothing }
import ./simulated { Tree }
import ./source { Unreadable }

type Few = Int where 1 <= it <= 5
type Room = Int where 0 <= it <= 30

type Job { path: Text, items: Size = 0 }

// One for each folder that the caller is inside.
type Visit { path: Text, subfolders_entered: Size = 0 }

type World {
  tree: Tree,
  limits: Limits,
  schedule: Schedule,
  jobs: List<Job?>,  // by worker
  visits: List<Visit> = [Visit { path: "" }],
  entered: Set<Text> = Set.of([""]),
}

test "the rules hold after every step" (
  seed: u64,
  workers: Few,
  handles: Few,
  page: Few,
  read_ahead: Room,
) {
  run_steps(seed, workers, Limits { handles, read_ahead, page })
}

test "a folder can be dropped to make room in the step that prunes it" {
  run_steps(13805016664598320464, 4, Limits { handles: 3, read_ahead: 7, page: 3 })
}

fn run_steps(seed: u64, workers: Size, limits: Limits) {
  var tree = plain.tangled_tree(seed), rng = random.new(seed)
  tree.delays = simulated.Delays {}
  paths = plain.walk(tree).map(event => event.path).filter(path => path != "")
  schedule = Schedule.new(simulated.root, limits)
  var world = World { tree, limits, schedule, jobs: List.filled(workers, none) }
  for _ in 0..workers { _ = world.schedule.add_worker() }

  // Some callers fall far behind the workers, and others keep up.
  caller_percent = 2 + rng.below(60)
  while not world.visits.is_empty() {
    world.check_new_jobs()
    world.check_limits()
    world.check_caller_is_served()
    if rng.below(100) == 0 and rng.choice(paths) is some(path) {
      world.prune(path)
    } else if rng.below(100) < caller_percent {
      world.step_caller()
    } else {
      world.step_worker(rng.below(workers))
    }
  }

  for worker in 0..workers { world.step_worker(worker) }
  expect holds_nothing(world.schedule)
}

fn World.step_caller(edit self) {
  depth = @visits.size - 1
  listing = @schedule.enter(depth) else return
  visit = @visits[depth]
  if visit.subfolders_entered == listing.subfolders.size or listing.ending is :pruned {
    @schedule.leave()
    _ = @visits.pop()
    return
  }

  path = join(visit.path, listing.subfolder_name(visit.subfolders_entered))
  @visits[depth].subfolders_entered += 1
  @visits.push(Visit { path })
  @entered.add(path)
  _ = @schedule.enter(depth + 1)
}

fn World.prune(edit self, path: Str) {
  depth = @schedule.prune(path.split('/').list())
  expect depth == @visits.find_where(visit => visit.path == path)
  if depth is some(inside) { @visits.truncate(inside + 1) }
}

// Reads one page, or closes a folder that was canceled.
fn World.step_worker(edit self, worker: Size) {
  match @schedule.status(worker) {
    :idle | :stalled => return
    :canceled => @schedule.release(worker)
    :reading => {
      route = @schedule.route(worker)
      listing = Listing.of(
        plain.list(@tree, route.path, route.id),
        route.lineage,
      ) catch Unreadable(problem) {
        Listing.unreadable(problem)
      }

      edit job = @jobs[worker] else panic("the job was noted")
      job.items += @limits.page
      if job.items < listing.entries.size { return @schedule.ask_for_page(worker, job.items) }
      @schedule.finish(worker, Frozen.of(listing))
    }
  }

  @jobs[worker] = none
}

// No folder that's known and hasn't started comes before one that a worker has just been given.
fn World.check_new_jobs(edit self) {
  for worker in 0..@jobs.size {
    if @jobs[worker] is not none or @schedule.status(worker) is :idle { continue }
    path = @schedule.route(worker).path
    @jobs[worker] = Job { path }
    expect @unstarted().all(other => names_in(path) < names_in(other))
  }
}

fn World.unstarted(self) -> List<Text> {
  in_hand = folders_in_hand(@schedule)
  var paths = List<Text>()
  for parent, listing in in_hand {
    known = listing else continue
    for index in 0..known.subfolders.size { paths.push(join(parent, known.subfolder_name(index))) }
  }

  paths.filter(path => not in_hand.has(path) and not @entered.has(path))
}

fn World.check_limits(self) {
  expect @jobs.count(job => job is not none) <= @limits.handles

  var entries = 0
  for path, listing in folders_in_hand(@schedule) {
    if listing is some(held) and not @entered.has(path) and held.ending is not :pruned {
      entries += 1 + held.entries.size
    }
  }

  for worker, each in @jobs {
    job = each else continue
    if @entered.has(job.path) { continue }
    entries += 1 + job.items + if @schedule.status(worker) is :reading { @limits.page } else { 0 }
  }

  expect entries <= @limits.read_ahead
}

// The only thing that the caller's folder may wait for is a folder of its own that it has pruned.
fn World.check_caller_is_served(self) {
  path = @visits[@visits.size - 1].path
  if folders_in_hand(@schedule)[path] is not none { return }
  expect any worker, each in @jobs {
    each is some(job) and match @schedule.status(worker) {
      :reading => job.path == path
      :canceled => @entered.has(job.path)
      :idle | :stalled => false
    }
  }
}

fn join(folder: Str, name: Str) -> Text {
  if folder == "" { name } else { "{folder}/{name}" }
}

fn names_in(path: Str) -> List<Text> { path.split('/').map(name => Text(name)) }
