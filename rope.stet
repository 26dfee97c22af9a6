// A list that can lose a stretch from its middle without moving all that follows.
//
// It's a plain List until a removal would move too much of that. Then it's split in two, and so on
// down, so a removal takes logarithmic time on average.

pub type Rope<T: Owned + Copy> {
  pub readonly size: ItemCount = 0,
  flat: List<T> = [],  // empty if it has halves
  halves: Box<Halves<T>>? = none,
  pub readonly items: ProofOnly<List<T>> = proof_only([]),
}
  claim @size == @items.size
  claim if @halves is some(both) {
    @flat.is_empty() and identical(@items, both.early.items + both.late.items)
  } else {
    identical(@items, @flat)
  }

// A rope has to be able to become a List again.
pub type ItemCount = Size where it <= Size.max_items()

type Halves<T: Owned + Copy> { early: Rope<T>, late: Rope<T> }

// Moving this many items takes about as long as a cache miss or two.
const cheap_to_move = 1024

pub fn Rope.new() -> Rope<T> {
  claim result.items.is_empty()

  Rope {}
}

pub fn Rope.of(take items: List<T>) -> Rope<T> {
  claim identical(result.items, old items)

  Rope { size: items.size, items: proof_only(items), flat: items }
}

pub fn Rope.is_empty(self) -> Bool { @size == 0 }

pub fn Rope.at(self, index: Int) -> read T {
  require 0 <= index < @size
  claim identical(result, @items[index])

  var part: read Rope<T> = self, offset = index
  while part.halves is some(both) {
    invariant 0 <= offset < part.size and identical(part.items[offset], @items[index])

    if offset < both.early.size {
      part = both.early
    } else {
      offset -= both.early.size
      part = both.late
    }
  }

  part.flat[offset]
}

// Finds by binary search where the items that pass the test end.
pub fn Rope.partition_point(self, test: pure fn(T) -> Bool) -> Size {
  claim result <= @size
  claim result == 0 or test(@items[result - 1])
  claim result == @size or not test(@items[result])

  // The items that are tested here stay the same as others are removed, so they stay in the cache.
  both = @halves else return @flat.partition_point(test)
  if both.late.is_empty() or not test(both.late.at(0)) { return both.early.partition_point(test) }
  both.early.size + both.late.partition_point(test)
}

pub fn Rope.set(edit self, index: Int, take item: T) {
  require 0 <= index < @size
  claim identical(@items, (old @items).with_item_at(index, old item))

  @items = proof_only(@items.with_item_at(index, item))
  if edit @halves is some(both) {
    middle = both.early.size
    if index < middle { both.early.set(index, item) } else { both.late.set(index - middle, item) }
  } else {
    @flat[index] = item
  }
}

pub fn Rope.push(edit self, take item: T) {
  claim identical(@items, old @items + [old item])

  @items = proof_only(@items + [item])
  @size += 1
  if edit @halves is some(both) { both.late.push(item) } else { @flat.push(item) }
}

pub fn Rope.append(edit self, take more: Rope<T>) {
  claim identical(@items, old @items + old more.items)

  @items = proof_only(@items + more.items)
  @size += more.size
  if edit @halves is some(both) { both.late.append(more) } else { @flat.append(more.into_list()) }
}

// allow(may-not-terminate): it goes down one level each time.
pub fn Rope.pop(edit self) -> T? {
  claim (result is none) == (old @size == 0)
  claim identical(@items, (old @items)[..max(old @size - 1, 0)])
  claim if result is some(last) { identical(last, (old @items)[@size]) }

  if @size == 0 { return none }
  if @halves is some(both) and both.late.size == 0 { @flatten() }
  @size -= 1
  @items = proof_only(@items[..@size])
  if edit @halves is some(both) { both.late.pop() } else { @flat.pop() }
}

// allow(deep-input): each half has at most three quarters of the items.
pub fn Rope.remove_range(edit self, start: Int, end: Int, most_moved: Size = cheap_to_move) {
  require 0 <= start <= end <= @size
  decreases @size
  claim terminates
  claim identical(@items, (old @items)[..start] + (old @items)[end..])

  if start == end { return }

  // It takes many changes to make it lopsided, and they pay for this.
  if @halves is some(both) and min(both.early.size, both.late.size) * 4 < @size { @flatten() }
  if @halves is none and @size - end > most_moved { @split() }

  @items = proof_only(@items[..start] + @items[end..])
  @size -= end - start
  if edit @halves is some(both) {
    middle = both.early.size
    both.early.remove_range(min(start, middle), min(end, middle), most_moved)
    both.late.remove_range(max(start - middle, 0), max(end - middle, 0), most_moved)
  } else {
    @flat.remove_range(start, end)
  }
}

pub fn Rope.reverse(edit self) {
  claim identical(@items, (old @items).reversed())

  if @halves is not none { @flatten() }
  @flat.reverse()
  @items = proof_only(@flat)
}

// Starts to fetch the place for the next item.
pub fn Rope.prefetch_end(self) { @flat.prefetch(@flat.size) }

pub fn Rope.into_list(take self) -> List<T> {
  claim identical(result, old @items)

  Rope { flat, halves, .. } = take self
  both = take halves else return flat
  Halves { early, late } = take both.value
  var items = early.into_list()
  items.append(late.into_list())
  items
}

fn Rope.flatten(edit self) {
  claim @halves is none and identical(@items, old @items)

  self = Rope.of(replace(edit self, Rope.new()).into_list())
}

fn Rope.split(edit self) {
  proved require @halves is none
  claim identical(@items, old @items) and @halves?.early.size == @size / 2

  var early = @flat.take()
  late = early.split_off(@size / 2)
  early.shrink_to_fit()
  @halves = Box.of(Halves { early: Rope.of(early), late: Rope.of(late) })
}
