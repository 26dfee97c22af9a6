// Checks the limit on read-ahead on real threads, using only what the source and the caller see.
//
// The source can't tell when a listing is dropped or pruned. So each call is logged, and the log is
// gone through afterward. A reading counts as held for as long as it's open. A folder that the
// caller went into goes on counting, from when it was last closed until the caller reached it.
import tasks
import ./support/crew { walk_on }
import ./support/hooked { Hooked, Hooks }
import ./support/verdict { check }
import ../simulated { Delays, Tree, root }
import ../treewalk { FolderId, Limits, Page, Unreadable }

type Step =
  | opened
  | asked(Size)    // for a page of up to this many items
  | answered(Int)  // with this many fewer than that
  | ended          // That was the last page.
  | closed
  | reached  // The caller has the folder's first event.
  | entered  // It has gone on without pruning that.

// A folder that's dropped can be opened again before it's closed, so each reading has a number.
data Line { path: Text, step: Step, reading: Size }

type Lines { lines: List<Line> = [] }

fn Lines.open(edit self, path: Str) -> Size {
  @lines.push(Line { path, step: :opened, reading: @lines.size })
  @lines.size - 1
}

fn Lines.add(edit self, path: Str, step: Step, reading: Size) {
  @lines.push(Line { path, step, reading })
}

fn Lines.take_all(edit self) -> List<Line> { @lines.take() }

locked port Diary = Lines { open, add, take_all }

type Logged {}
type Visit { path: Text, reading: Size }

fn Visit.log(self, step: Step) { Diary.add(@path, step, @reading) }

Logged is Hooks {
  fn on_open(self, path: Str) -> Visit { Visit { path, reading: Diary.open(path) } }

  fn on_read(self, visit: Visit, max_items: Size, read_page: fn() -> Page fails Unreadable) -> Page
      fails Unreadable {
    visit.log(:asked(max_items))
    page = read_page()
    visit.log(:answered(max_items - page.items.size))
    if page.is_last { visit.log(:ended) }
    page
  }

  fn on_close(self, visit: Visit) { visit.log(:closed) }
}

// The caller prunes some folders, and now and then stops so that the read-ahead fills up.
fn consume(edit walk: treewalk.Walk) {
  var folders = 0
  while walk.next() is some(event) {
    if event.kind is not :folder | :linked_folder { continue }
    Diary.add(event.path, :reached, 0)
    folders += 1
    if folders % 500 == 0 { _ = tasks.sleep(20ms) }
    if event.depth > 3 and folders % 29 == 0 {
      walk.prune(event.path)
    } else {
      Diary.add(event.path, :entered, 0)
    }
  }
}

// Returns the most that was ever held for folders which the caller hadn't reached.
fn most_held(lines: [Line]) -> Int {
  var last_closed = Map<Text, Size>(), entered = Set<Text>()
  for at, line in lines {
    if line.step is :closed { last_closed[line.path] = at }
    if line.step is :entered { entered.add(line.path) }
  }

  var held = Map<Text, Int>(), sizes = Map<Text, Int>()
  var amounts = Map<Size, Int>()  // by reading
  var reached = Set.of([""]), total = 0, most = 0
  for at, Line { path, step, reading } in lines {
    if reached.has(path) { continue }
    change = match step {
      :opened => 1
      :asked(items) => items
      :answered(fewer) => -fewer
      :ended => {
        sizes[path] = amounts[reading]
        0
      }
      :closed => {
        is_kept = last_closed[path] == at and entered.has(path)
        (if is_kept { sizes[path] } else { 0 }) - amounts[reading]
      }
      :reached | :entered => {
        reached.add(path)
        -(held.get(path) else 0)
      }
    }

    amounts.get_or_insert(reading, 0) += change
    held.get_or_insert(path, 0) += change
    total += change
    most = max(most, total)
  }

  most
}

// Most folders are small, and a few are larger than any of the limits.
fn build(delay: Duration) -> Tree {
  var tree = Tree.random(6000, 1, Delays { typical: delay, slow: delay * 20, slow_percent: 5 })
  for number in 1..6000 by 600 {
    for n in 0..2500 {
      tree.add(FolderId { number: u64(number) }, "extra{n}", :file(1))
    }
  }

  tree
}

fn main() {
  for delay in [0us, 20us] {
    source = Hooked { tree: build(delay), hooks: Logged {} }
    for (read_ahead, page) in [(0, 128), (200, 16), (2000, 128)] {
      lines = with Diary = Lines {} {
        with treewalk.Walker = treewalk.new(root, Limits { read_ahead, page }) {
          walk_on(:threads(16), source, consume)
        }

        Diary.take_all()
      }

      // A walker that read nothing ahead would keep any limit.
      most = most_held(lines)
      Console.print("{most} of {read_ahead} held, with delays of {delay}")
      check(most <= read_ahead, "the read-ahead went past its limit")
      check(most >= read_ahead / 2, "the read-ahead was hardly used")
    }
  }
}
