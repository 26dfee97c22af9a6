import random

fn Rope.depth(self) -> Size {
  both = @halves else return 0
  1 + max(both.early.depth(), both.late.depth())
}

test "it has a plain list's items after any steps" (seed: u64) {
  var rng = random.new(seed), list = List.filled_by(40, n => n), rope = Rope.of(list)
  for item in 40..140 {
    at = rng.below(list.size + 1)
    match rng.below(10) {
      0 | 1 => {
        list.push(item)
        rope.push(item)
      }
      2 => {
        var more = Rope.of([item; 9].map(each => each))
        more.remove_range(0, 1, most_moved: 2)
        list.grow_by(8, item)
        rope.append(more)
      }
      3 | 4 => expect rope.pop() == list.pop()
      5 => if at < list.size {
        list[at] = item
        rope.set(at, item)
      }
      6 => if rng.chance(0.2) {
        list.reverse()
        rope.reverse()
      }
      else => {
        end = min(at + rng.below(6), list.size)
        list.remove_range(at, end)
        rope.remove_range(at, end, most_moved: 2)
      }
    }

    expect List.filled_by(rope.size, index => rope.at(index)) == list
    if list.is_sorted() {
      expect rope.partition_point(each => each < at) == list.count(each => each < at)
    }
  }

  expect rope.into_list() == list
}

test "it stays shallow if it grows at the end as items are removed near there" {
  var rope = Rope.of(List.filled(10, 0))
  for _ in 0..5000 {
    for item in 0..3 { rope.push(item) }
    rope.remove_range(rope.size - 9, rope.size - 8, most_moved: 4)
  }

  expect rope.size == 10_010 and rope.depth() <= 30
}
