// Drives a walk by hand through random orders of every step that the caller and the workers can
// take, and checks the rules after each one. The caller is a real Walk. The checks work from its
// events, from paths and from what each worker really holds, and not from the schedule's own order.

import random
import tasks
import ./bookmark { Bookmark, Cutoff }
import ./budget { Limits }
import ./listing { Draft, Listing }
import ./outline { path_of }
import ./helpers { Few, Room }
import ./plain { Prune }
import ./schedule { Schedule, listings_by_path, pruned_paths, room_of_readings }
import ./simulated { Handle, Tree }
import ./source { FolderId, Unreadable }
import ./trail { Trail }
import ./treewalk {
  Event, Interrupted, Outcome, Walk, Walker, batch_of, current_schedule, listings_entered,
  prunes_kept_by, start_trial, walk_at, way_back_of,
}

type Hand {
  trail: Trail = Trail.new(),
  draft: Draft = Draft.new(),
  is_busy: Bool = false,
  handle: Handle? = none,
}

type World {
  tree: Tree,
  limits: Limits,
  walk: Walk,
  hands: List<Hand>,  // by worker
  looks: Bool,
  start: Text = "",  // the path of the bookmark that this walk was resumed from
  events: List<Event> = [],
  prunes: List<Prune> = [],
  reached: Set<Text> = Set.of([""]),  // the folders that this walk has announced or got back to
  is_waiting: Bool = false,           // for the last of those
  has_begun_before: Bool = false,
  is_over: Bool = false,
}

test "the rules hold after every step" (
  seed: u64,
  workers: Few,
  handles: Few,
  page: Few,
  read_ahead: Room,
) {
  run_steps(seed, workers, Limits { handles, read_ahead, page })
}

test "they also hold with room to spare, where a worker goes straight on" (seed: u64, page: Few) {
  run_steps(seed, 5, Limits { read_ahead: 200, page })
}

test "they also hold in resumed walks, from before those have found their way back" (
  seed: u64,
  workers: Few,
  handles: Few,
  page: Few,
  read_ahead: Room,
) {
  run_steps(seed, workers, Limits { handles, read_ahead, page }, stop_percent: 3)
}

test "they also hold for a caller that looks ahead, and each look is right" (
  seed: u64,
  workers: Few,
  handles: Few,
  page: Few,
  read_ahead: Room,
  is_resumed: Bool,
) {
  limits = Limits { handles, read_ahead, page }
  run_steps(seed, workers, limits, stop_percent: if is_resumed { 3 } else { 0 }, looks: true)
}

fn run_steps(
  seed: u64,
  workers: Size,
  limits: Limits,
  stop_percent: Size = 0,
  looks: Bool = false,
) {
  var tree = plain.tangled_tree(seed), rng = random.new(seed), pace_rng = random.stream(seed, 1)
  tree.delays = simulated.Delays {}
  hands = List.filled_by(workers, _ => Hand {})
  walk = with Walker = treewalk.new(simulated.root) { walk_at(Bookmark {}) }
  var world = World { tree, limits, walk, hands, looks }
  while not world.is_over {
    line = world.walk.bookmark()
    start = Bookmark.parse(line)
    world.start = start.path()
    world.has_begun_before = start.has_begun
    world.hands = hands
    world.reached = Set.of([""])
    world.is_waiting = false
    world.run_from(line, stop_percent, edit rng, edit pace_rng)
  }
}

// Runs until the walk is over, or stops at some step.
fn World.run_from(
  edit self,
  line: Str,
  stop_percent: Size,
  edit rng: random.Rng,
  edit pace_rng: random.Rng,
) {
  paths = plain.walk(@tree).map(event => event.path)
  workers = @hands.size
  with Walker = treewalk.resume(simulated.root, line, @limits) {
    @walk = walk_at(Bookmark.parse(line))
    for _ in 0..workers { _ = Walker.join() }

    // Some callers fall far behind the workers, and others keep up.
    caller_percent = 2 + rng.below(80)

    // Some give up on folders that they're waiting for, and some sources are slow to let go.
    give_up_percent = [0, 0, 2, 10][rng.below(4)]
    close_percent = [100, 5][rng.below(2)]
    while not @is_over {
      @check()
      if stop_percent > 0 and rng.below(100) < stop_percent { return }
      if rng.below(100) == 0 {
        near = Text(@events.last()?.path else "")
        @prune(match rng.below(6) {
          0 => near
          1 => near.cut_last('/').0
          2 | 3 => join(paths[rng.below(paths.size)], ["0", "a", "b0", "ü"][rng.below(4)])
          else => paths[rng.below(paths.size)]
        })
      } else if @is_waiting and @events.size > 1 and rng.below(100) < give_up_percent {
        @prune(Text(@events.last()?.path else ""))
      } else if pace_rng.below(50) == 0 {
        if Walker.is_tick_due() { Walker.end_tick() } else { start_trial() }
      } else if rng.below(100) < caller_percent {
        if @looks and rng.chance(0.5) { @look(and_ask: rng.chance(0.3)) } else { @step_caller() }
      } else {
        worker = rng.below(workers)
        if current_schedule().status(worker) is not :canceled or rng.below(100) < close_percent {
          @step_worker(worker)
        }
      }
    }

    expect @events == plain.walk(@tree, @prunes)
    for worker in 0..workers { @step_worker(worker) }
    @check()
    budget = current_schedule().budget
    expect budget.handles_ahead + budget.handles_for_caller == 0
    expect budget.room_used == batch_of(@walk).room_freed
  }
}

// The caller takes its next event, if it can have that without waiting.
fn World.step_caller(edit self) {
  @is_waiting = true
  next = tasks.limit_waits(0s, () => @walk.next()) catch Interrupted(_) {
    @note_way_back()
    return
  }

  @note_way_back()
  @is_waiting = false
  @is_over = next is none
  event = next else return
  if event.kind is :folder | :linked_folder { @reached.add(event.path) }
  @events.push(event)
}

// The caller looks, if it can do that without waiting. If it then asks, it waits just if the look
// had to.
fn World.look(edit self, and_ask: Bool) {
  @is_waiting = false
  seen = tasks.limit_waits(0s, () => @walk.peek()) catch Interrupted(_) {
    @is_waiting = true
    none
  }

  @note_way_back()
  had_to_wait = @is_waiting
  if not had_to_wait { expect seen == plain.walk(@tree, @prunes).get(@events.size) }
  if and_ask {
    @step_caller()
    expect @is_waiting == had_to_wait
  }
}

// Returns the bookmark's folder at this depth.
fn World.on_the_way(self, depth: Size) -> Text { names_in(@start)[..depth].join("/") }

fn World.began_inside(self, path: Str) -> Bool {
  @has_begun_before and (path == "" or plain.is_beneath(@start, path))
}

fn World.note_way_back(edit self) {
  for depth in 0..=(way_back_of(@walk) else @start.count("/")) { @reached.add(@on_the_way(depth)) }
}

fn World.prune(edit self, path: Str) {
  @prunes.push(Prune { after: @events.size, path })
  @walk.prune(path)
  if plain.is_beneath(@events.last()?.path else "", path) { @is_waiting = false }
}

// Reads one page, or closes a folder that was canceled.
fn World.step_worker(edit self, worker: Size) {
  edit hand = @hands[worker]
  match current_schedule().status(worker) {
    :idle | :stalled => return
    :canceled => _ = Walker.take_order(worker)
    :reading => {
      outcome = hand.read_page(@tree, @limits.page, @start) catch Unreadable(problem) {
        some(Listing.unreadable(problem))
      }

      listing = outcome else {
        _ = Walker.ask_for_page(worker, hand.draft.size())
        return
      }

      _ = Walker.finish(worker, Outcome { listing: Frozen.of(listing) })
    }
  }

  hand.draft.clear()
  hand.handle = none
  hand.is_busy = false
}

fn Hand.read_page(edit self, tree: Tree, size: Size, start: Str) -> Listing? {
  if @handle is none {
    @handle = tree.open(@trail.path, @trail.lineage[@trail.lineage.size - 1])
  }

  edit handle = @handle else panic("it's open")
  var page = tree.read(edit handle, size)
  Cutoff.of(@trail.path, start).trim(edit page.items)
  @draft.add(page.items)
  if page.is_last { @draft.finish(@trail.lineage) } else { none }
}

fn World.check(edit self) {
  schedule = current_schedule()

  // Every listing that's in memory, whoever has it.
  var listings = listings_by_path(schedule)
  for listing in batch_of(@walk).listings.into_list() + listings_entered(@walk) {
    listings[path_of(listing.placed())] = listing
  }

  @check_new_jobs(schedule, listings)
  @check_limits(schedule, listings)
  @check_room_is_given_back(schedule)
  @check_prunes(schedule, listings)
  @check_caller_is_served(schedule, listings)
}

// No folder that's known and hasn't started comes before one that a worker has just been given.
fn World.check_new_jobs(edit self, schedule: Schedule, listings: Map<Text, Frozen<Listing>>) {
  for worker in 0..@hands.size {
    // One prune can give back room that starts a job, and then cancel that before it's seen.
    if @hands[worker].is_busy or schedule.status(worker) is :idle | :canceled { continue }
    job = schedule.job(worker)
    path = path_of(job.place)
    @hands[worker].is_busy = true
    @hands[worker].trail.follow(job)
    expect @hands[worker].trail.path == path
    expect @hands[worker].trail.lineage == ids_along(@tree, path)
    expect @unstarted(schedule, listings).all(other => names_in(path) < names_in(other))
  }
}

fn ids_along(tree: Tree, path: Str) -> List<FolderId> {
  var ids: List<FolderId> = [simulated.root]
  for name in names_in(path).filter(name => name != "") {
    item = plain.list(tree, "", ids[ids.size - 1]).first_where(each => each.name == name)
    some(:folder(id) | :link(some(id))) = item?.kind else panic("{path} is a folder")
    ids.push(id)
  }

  ids
}

fn World.unstarted(self, schedule: Schedule, listings: Map<Text, Frozen<Listing>>) -> List<Text> {
  var paths = List<Text>()
  for parent, known in listings {
    for index in 0..known.subfolders.size { paths.push(join(parent, known.subfolder_name(index))) }
  }

  var started = Set.of(listings.keys())
  for worker in 0..@hands.size {
    if schedule.status(worker) is :reading | :stalled {
      started.add(path_of(schedule.job(worker).place))
    }
  }

  paths.filter(path => not started.has(path) and not @reached.has(path))
}

fn World.check_limits(self, schedule: Schedule, listings: Map<Text, Frozen<Listing>>) {
  expect @hands.count(hand => hand.is_busy) <= @limits.handles

  var entries = 0
  for path, listing in listings {
    if not @reached.has(path) and listing.ending is not :pruned {
      entries += 1 + listing.entries.size
    }
  }

  for worker, hand in @hands {
    if not hand.is_busy or @reached.has(hand.trail.path) { continue }
    entries += 1
      + hand.draft.size()
      + if schedule.status(worker) is :reading { @limits.page } else { 0 }
  }

  expect entries <= @limits.read_ahead
}

// All of the room in use is for something that's held, but for the little that the caller may keep.
fn World.check_room_is_given_back(self, schedule: Schedule) {
  batch = batch_of(@walk)
  held =
    (listings_by_path(schedule).values() + batch.listings.into_list()).sum(listing => listing.room)
  expect schedule.budget.room_used == held + room_of_readings(schedule) + batch.room_freed
  expect batch.room_freed <= @limits.read_ahead / 16
}

// Nothing is held or being read beneath a pruned folder, and a prune is forgotten once it's passed,
// whether or not there was such a folder.
fn World.check_prunes(self, schedule: Schedule, listings: Map<Text, Frozen<Listing>>) {
  for prune in @prunes {
    expect not listings.any((path, _) => plain.is_beneath(path, prune.path))
    for worker, hand in @hands {
      if hand.trail.path == prune.path or plain.is_beneath(hand.trail.path, prune.path) {
        expect schedule.status(worker) is :idle | :canceled
      }
    }
  }

  // A bookmark's own folders are pruned ahead, though what's beneath them may have finished. The
  // schedule may only get to one after its `finished`, and never does to a finished walk's root.
  kept = pruned_paths(schedule).filter(path => not @began_inside(path))
    + prunes_kept_by(@walk)
      .filter(path => not (@began_inside(path) and plain.is_unfinished(@events, path)))
  for path in kept {
    expect not @events.any(
      event => event.kind is :finished(_, _) and names_in(path) <= names_in(event.path)
    )
  }
}

// The caller's folder only waits while every handle, or every worker, has a canceled folder, and
// one of those is the caller's own.
fn World.check_caller_is_served(self, schedule: Schedule, listings: Map<Text, Frozen<Listing>>) {
  if not @is_waiting { return }
  path = way_back_of(@walk).map(depth => @on_the_way(depth)) else @events[@events.size - 1].path
  if listings.has(path) { return }
  statuses = List.filled_by(@hands.size, worker => schedule.status(worker))
  is_stuck = statuses.count(status => status is :canceled) == min(@limits.handles, @hands.size)
  expect any worker, hand in @hands {
    match statuses[worker] {
      :reading => hand.trail.path == path
      :canceled => is_stuck and hand.is_busy and @reached.has(hand.trail.path)
      :idle | :stalled => false
    }
  }
}

fn join(folder: Str, name: Str) -> Text {
  if folder == "" { name } else { "{folder}/{name}" }
}

fn names_in(path: Str) -> List<Text> { path.split('/').map(name => Text(name)) }
