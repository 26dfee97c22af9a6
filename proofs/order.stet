// Why the sort is right.

part of order

// Names and their keys

spec fn padded(name: [u8], at: Int) -> u8 {
  if 0 <= at < name.size { name[at] } else { 0 }
}

spec fn start_alike(a: [u8], b: [u8], size: Int) -> Bool {
  every at in 0..size { padded(a, at) == padded(b, at) }
}

spec fn word_at(name: [u8], at: Int) -> u64 {
  opaque

  claim byte_of(result, 7) == padded(name, at), byte_of(result, 6) == padded(name, at + 1)
  claim byte_of(result, 5) == padded(name, at + 2), byte_of(result, 4) == padded(name, at + 3)
  claim byte_of(result, 3) == padded(name, at + 4), byte_of(result, 2) == padded(name, at + 5)
  claim byte_of(result, 1) == padded(name, at + 6), byte_of(result, 0) == padded(name, at + 7)

  (u64(padded(name, at)) <<% 56)
    | (u64(padded(name, at + 1)) <<% 48)
    | (u64(padded(name, at + 2)) <<% 40)
    | (u64(padded(name, at + 3)) <<% 32)
    | (u64(padded(name, at + 4)) <<% 24)
    | (u64(padded(name, at + 5)) <<% 16)
    | (u64(padded(name, at + 6)) <<% 8)
    | u64(padded(name, at + 7))
}

spec fn is_key(key: u64, mask: u64, names: [List<u8>], offset: Int) -> Bool {
  key & mask < names.size and key & ~mask == word_at(names[key & mask], offset) & ~mask
}

spec fn is_rising(keys: [u64]) -> Bool {
  every j in 0..keys.size {
    every i in 0..j { keys[i] <= keys[j] }
  }
}

proof fn first_difference_decides(a: [u8], b: [u8], at: Int) {
  require at >= 0, start_alike(a, b, at)
  claim if padded(a, at) < padded(b, at) { a < b }
  claim if padded(a, at) == padded(b, at) { start_alike(a, b, at + 1) }
}

proof fn words_sort_as_names(a: [u8], b: [u8], at: Int) {
  require at >= 0, start_alike(a, b, at), word_at(a, at) < word_at(b, at)
  claim a < b

  x = word_at(a, at)
  y = word_at(b, at)
  first_byte_decides(x, y)
  first_difference_decides(a, b, at)
  if byte_of(x, 7) != byte_of(y, 7) { return }
  first_difference_decides(a, b, at + 1)
  if byte_of(x, 6) != byte_of(y, 6) { return }
  first_difference_decides(a, b, at + 2)
  if byte_of(x, 5) != byte_of(y, 5) { return }
  first_difference_decides(a, b, at + 3)
  if byte_of(x, 4) != byte_of(y, 4) { return }
  first_difference_decides(a, b, at + 4)
  if byte_of(x, 3) != byte_of(y, 3) { return }
  first_difference_decides(a, b, at + 5)
  if byte_of(x, 2) != byte_of(y, 2) { return }
  first_difference_decides(a, b, at + 6)
  if byte_of(x, 1) != byte_of(y, 1) { return }
  first_difference_decides(a, b, at + 7)
}

proof fn first_byte_decides(x: u64, y: u64) {
  require x < y
  claim any k in 0..8 {
    byte_of(x, k) < byte_of(y, k)
      and every higher in 0..8 { higher <= k or byte_of(x, higher) == byte_of(y, higher) }
  } by bits
}

proof fn key_has_both_parts(word: u64, key: u64, mask: u64) {
  claim ((word & ~mask) | (key & mask)) & mask == key & mask
  claim ((word & ~mask) | (key & mask)) & ~mask == word & ~mask
}

proof fn tops_match(a: u64, b: u64, mask: u64) {
  require mask & (mask +% 1) == 0
  claim ((a ^ b) <= mask) == (a & ~mask == b & ~mask) by bits
  claim if a <= b { a & ~mask <= b & ~mask } by bits
  claim if a <= b and a & ~mask == b & ~mask { a & mask <= b & mask } by bits
  claim if a & ~mask < b & ~mask { a < b } by bits
}

proof fn same_top_same_byte(x: u64, y: u64, mask: u64) {
  require x & ~mask == y & ~mask
  claim every k in 0..8 { byte_of(mask, k) != 0 or byte_of(x, k) == byte_of(y, k) } by bits
}

// Keys whose tops differ are in the order of their names, and the others' names start more alike.
proof fn tops_decide(a: u64, b: u64, layout: Layout, names: [List<u8>], offset: Int) {
  require offset >= 0, is_key(a, layout.mask, names, offset), is_key(b, layout.mask, names, offset)
  require start_alike(names[a & layout.mask], names[b & layout.mask], offset)
  claim if a & ~layout.mask < b & ~layout.mask { names[a & layout.mask] < names[b & layout.mask] }
  claim if a & ~layout.mask == b & ~layout.mask {
    start_alike(names[a & layout.mask], names[b & layout.mask], offset + layout.key_bytes)
  }

  mask = layout.mask
  first = names[a & mask]
  second = names[b & mask]
  tops_match(word_at(first, offset), word_at(second, offset), mask)
  if a & ~mask < b & ~mask { words_sort_as_names(first, second, offset) }
  if a & ~mask == b & ~mask {
    same_top_same_byte(word_at(first, offset), word_at(second, offset), mask)
  }
}

// A list that's partly sorted

spec fn positions_in(keys: [u64], mask: u64) -> List<Int> { keys.map(key => Int(key & mask)) }

// Equal names stay in the order that they came, and there are none unless `has_repeats`.
spec fn is_before(a: Int, b: Int, names: [List<u8>], has_repeats: Bool) -> Bool {
  0 <= a < names.size
    and 0 <= b < names.size
    and (names[a] < names[b] or (has_repeats and names[a] == names[b] and a <= b))
}

spec fn are_alike(a: Int, b: Int, names: [List<u8>], size: Int) -> Bool {
  opaque
  0 <= a < names.size and 0 <= b < names.size and start_alike(names[a], names[b], size)
}

spec fn all_start_alike(order: [Int], names: [List<u8>], size: Int) -> Bool {
  every a in order {
    every b in order { are_alike(a, b, names, size) }
  }
}

spec fn is_tied(ties: [Tie], i: Int, j: Int) -> Bool {
  any tie in ties { tie.from <= i and j < tie.to }
}

// The ties are in order, and each is a part of `order` whose names start alike. `order` is itself
// the part of the whole list from `base` on.
spec fn are_ties_of(ties: [Tie], order: [Int], base: Int, names: [List<u8>]) -> Bool {
  (every tie in ties { base <= tie.from <= tie.to <= base + order.size })
    and (every j in 0..ties.size {
      every i in 0..j { ties[i].to <= ties[j].from }
    })
    and every tie in ties {
      every i in 0..order.size {
        every j in 0..order.size {
          if tie.from <= base + i < tie.to and tie.from <= base + j < tie.to {
            are_alike(order[i], order[j], names, tie.offset)
          }
        }
      }
    }
}

spec fn is_sorted_but_for(
  ties: [Tie],
  order: [Int],
  base: Int,
  names: [List<u8>],
  has_repeats: Bool,
) -> Bool {
  opaque
  are_ties_of(ties, order, base, names) and every j in 0..order.size {
    every i in 0..j {
      is_before(order[i], order[j], names, has_repeats) or is_tied(ties, base + i, base + j)
    }
  }
}

spec fn is_under_way(order: [Int], names: [List<u8>], ties: [Tie], has_repeats: Bool) -> Bool {
  opaque
  is_permutation(order, range_list(0, names.size))
    and is_sorted_but_for(ties, order, 0, names, has_repeats)
}

proof fn all_tie_at_first(order: [Int], names: [List<u8>], tie: Tie) {
  require order == range_list(0, names.size), tie.from == 0, tie.to == names.size, tie.offset == 0
  claim is_under_way(order, names, [tie], false)
}

proof fn last_tie_is_ready(
  order: [Int],
  names: [List<u8>],
  ties: [Tie],
  tie: Tie,
  has_repeats: Bool,
) {
  require is_under_way(order, names, ties + [tie], has_repeats)
  claim tie.from <= tie.to <= order.size
  claim every position in order { 0 <= position < names.size }
  claim all_start_alike(order[tie.from..tie.to], names, tie.offset)
}

proof fn last_tie_is_split(
  order: [Int],
  inside: [Int],
  names: [List<u8>],
  ties: [Tie],
  tie: Tie,
  added: [Tie],
  had_repeats: Bool,
  found_repeats: Bool,
) {
  require is_under_way(order, names, ties + [tie], had_repeats), tie.from <= tie.to <= order.size
  require is_permutation(inside, order[tie.from..tie.to])
  require is_sorted_but_for(added, inside, tie.from, names, found_repeats)
  claim is_under_way(
    order[..tie.from] + inside + order[tie.to..],
    names,
    ties + added,
    had_repeats or found_repeats,
  )

  after = order[..tie.from] + inside + order[tie.to..]
  split_keeps_order(order, after, inside, names, ties, tie, added, had_repeats, found_repeats)
}

// `after` is `before`, with a part of it rearranged as `inside`.
spec fn is_rearranged<T: Exact>(after: [T], before: [T], inside: [T], from: Int, to: Int) -> Bool {
  0 <= from <= to <= before.size
    and after.size == before.size
    and inside.size == to - from
    and (every i in 0..after.size {
      identical(after[i], if from <= i < to { inside[i - from] } else { before[i] })
    })
    and is_permutation(inside, before[from..to])
}

proof fn replace_part<T: Exact>(before: [T], inside: [T], from: Int, to: Int) {
  require 0 <= from <= to <= before.size, is_permutation(inside, before[from..to])
  claim is_permutation(before[..from] + inside + before[to..], before)
  claim is_rearranged(before[..from] + inside + before[to..], before, inside, from, to)
}

proof fn split_keeps_order(
  order: [Int],
  after: [Int],
  inside: [Int],
  names: [List<u8>],
  ties: [Tie],
  tie: Tie,
  added: [Tie],
  had_repeats: Bool,
  found_repeats: Bool,
) {
  require is_sorted_but_for(ties + [tie], order, 0, names, had_repeats)
  require is_rearranged(after, order, inside, tie.from, tie.to)
  require is_sorted_but_for(added, inside, tie.from, names, found_repeats)
  claim every j in 0..after.size {
    every i in 0..j {
      is_before(after[i], after[j], names, had_repeats or found_repeats)
        or is_tied(ties + added, i, j)
    }
  }
}

// The runs of keys that have the same top

// One tie's keys had the positions `first`. They were given keys from `offset`, and were then
// `rising`.
spec data Round {
  rising: List<u64>,
  first: List<Int>,
  layout: Layout,
  base: Int,
  offset: Int,
  names: List<List<u8>>,
}

spec fn is_run(keys: [u64], from: Int, to: Int, mask: u64) -> Bool {
  0 <= from < to <= keys.size
    and (every i in from..to { keys[i] & ~mask == keys[from] & ~mask })
    and (to == keys.size or keys[to] & ~mask != keys[from] & ~mask)
}

// The keys were `rising`, and each run before `done` has since been sorted or made a tie.
spec fn runs_are_done(
  keys: [u64],
  rising: [u64],
  done: Int,
  mask: u64,
  ties: [Tie],
  base: Int,
  names: [List<u8>],
  has_repeats: Bool,
) -> Bool {
  opaque
  0 <= done <= keys.size
    and keys.size == rising.size
    and is_permutation(keys, rising)
    and (every i in 0..keys.size { keys[i] & ~mask == rising[i] & ~mask })
    and (every i in done..keys.size { keys[i] == rising[i] })
    and (done == 0 or done == keys.size or rising[done - 1] & ~mask != rising[done] & ~mask)
    and are_ties_of(ties, positions_in(keys, mask), base, names)
    and (every tie in ties { tie.to <= base + done })
    and every j in 0..done {
      every i in 0..j {
        rising[i] & ~mask != rising[j] & ~mask
          or is_before(keys[i] & mask, keys[j] & mask, names, has_repeats)
          or is_tied(ties, base + i, base + j)
      }
    }
}

proof fn tops_rise(rising: [u64], mask: u64) {
  require is_rising(rising), mask & (mask +% 1) == 0
  claim every j in 0..rising.size {
    every i in 0..j { rising[i] & ~mask <= rising[j] & ~mask }
  }
}

proof fn compare_two(
  keys: [u64],
  rising: [u64],
  layout: Layout,
  names: [List<u8>],
  first: [Int],
  offset: Int,
  i: Int,
  j: Int,
) {
  require offset >= 0, 0 <= i < keys.size, 0 <= j < keys.size, is_permutation(keys, rising)
  require every key in rising { is_key(key, layout.mask, names, offset) }
  require is_permutation(positions_in(rising, layout.mask), first),
    all_start_alike(first, names, offset)
  claim keys[i] & layout.mask < names.size
  claim if keys[i] & ~layout.mask < keys[j] & ~layout.mask {
    is_before(keys[i] & layout.mask, keys[j] & layout.mask, names, false)
  }

  claim if keys[i] & ~layout.mask == keys[j] & ~layout.mask {
    are_alike(keys[i] & layout.mask, keys[j] & layout.mask, names, offset + layout.key_bytes)
  }

  tops_decide(keys[i], keys[j], layout, names, offset)
}

proof fn run_is_ready(
  round: Round,
  keys: [u64],
  from: Int,
  to: Int,
  ties: [Tie],
  has_repeats: Bool,
) {
  spec rising = round.rising
  spec first = round.first
  spec layout = round.layout
  spec base = round.base
  spec offset = round.offset
  spec names = round.names

  require runs_are_done(keys, rising, from, layout.mask, ties, base, names, has_repeats)
  require is_run(keys, from, to, layout.mask), is_rising(rising), offset >= 0
  require every key in rising { is_key(key, layout.mask, names, offset) }
  require is_permutation(positions_in(rising, layout.mask), first),
    all_start_alike(first, names, offset)

  claim every i in from..to { keys[i] & layout.mask < names.size }

  claim every j in from..to {
    every i in from..j { keys[i] & layout.mask <= keys[j] & layout.mask }
  }

  claim every i in from..to {
    every j in from..to {
      are_alike(keys[i] & layout.mask, keys[j] & layout.mask, names, offset + layout.key_bytes)
    }
  } by {
    compare_two(keys, rising, layout, names, first, offset, i, j)
  }

  claim rising.size == keys.size and every j in from..keys.size {
    every i in 0..from { rising[i] & ~layout.mask != rising[j] & ~layout.mask }
  }

  tops_rise(rising, layout.mask)
}

proof fn run_is_put_off(
  round: Round,
  keys: [u64],
  from: Int,
  to: Int,
  ties: [Tie],
  has_repeats: Bool,
  tie: Tie,
) {
  spec rising = round.rising
  spec mask = round.layout.mask
  spec base = round.base
  spec names = round.names

  require runs_are_done(keys, rising, from, mask, ties, base, names, has_repeats)
  require is_run(keys, from, to, mask), tie.from == base + from, tie.to == base + to
  require every i in from..to {
    every j in from..to { are_alike(keys[i] & mask, keys[j] & mask, names, tie.offset) }
  }

  require rising.size == keys.size and every j in from..keys.size {
    every i in 0..from { rising[i] & ~mask != rising[j] & ~mask }
  }

  claim runs_are_done(keys, rising, to, mask, ties + [tie], base, names, has_repeats)

  prove every j in 0..to {
    every i in 0..j {
      rising[i] & ~mask != rising[j] & ~mask
        or is_before(keys[i] & mask, keys[j] & mask, names, has_repeats)
        or is_tied(ties + [tie], base + i, base + j)
    }
  }
}

proof fn run_is_sorted(
  round: Round,
  keys: [u64],
  inside: [u64],
  from: Int,
  to: Int,
  ties: [Tie],
  had_repeats: Bool,
  found_repeats: Bool,
) {
  spec rising = round.rising
  spec mask = round.layout.mask
  spec base = round.base
  spec names = round.names

  require runs_are_done(keys, rising, from, mask, ties, base, names, had_repeats)
  require is_run(keys, from, to, mask), is_permutation(inside, keys[from..to])
  require every j in 0..inside.size {
    every i in 0..j {
      is_before(inside[i] & mask, inside[j] & mask, names, found_repeats)
    }
  }

  require rising.size == keys.size and every j in from..keys.size {
    every i in 0..from { rising[i] & ~mask != rising[j] & ~mask }
  }

  claim runs_are_done(
    keys[..from] + inside + keys[to..],
    rising,
    to,
    mask,
    ties,
    base,
    names,
    had_repeats or found_repeats,
  )

  after = keys[..from] + inside + keys[to..]
  replace_part(keys, inside, from, to)
  prove every i in 0..keys.size { after[i] & ~mask == rising[i] & ~mask }

  prove every i in 0..from { positions_in(after, mask)[i] == positions_in(keys, mask)[i] }
  prove every j in 0..to {
    every i in 0..j {
      rising[i] & ~mask != rising[j] & ~mask
        or is_before(after[i] & mask, after[j] & mask, names, had_repeats or found_repeats)
        or is_tied(ties, base + i, base + j)
    }
  }
}

proof fn all_runs_are_done(round: Round, keys: [u64], done: Int, ties: [Tie], has_repeats: Bool) {
  spec rising = round.rising
  spec first = round.first
  spec layout = round.layout
  spec base = round.base
  spec offset = round.offset
  spec names = round.names

  require runs_are_done(keys, rising, done, layout.mask, ties, base, names, has_repeats)
  require done + 1 >= keys.size, is_rising(rising), offset >= 0
  require every key in rising { is_key(key, layout.mask, names, offset) }
  require is_permutation(positions_in(rising, layout.mask), first),
    all_start_alike(first, names, offset)

  claim is_permutation(positions_in(keys, layout.mask), first)
  claim is_sorted_but_for(ties, positions_in(keys, layout.mask), base, names, has_repeats)

  mask = layout.mask
  order = positions_in(keys, mask)
  tops_rise(rising, mask)
  prove every j in 0..keys.size {
    every i in 0..j {
      is_before(order[i], order[j], names, has_repeats) or is_tied(ties, base + i, base + j)
    }
  } by {
    compare_two(keys, rising, layout, names, first, offset, i, j)
  }
}

// The end

spec fn is_in_order(positions: [u64], names: [List<u8>], has_repeats: Bool) -> Bool {
  (every position in positions { position < names.size }) and every j in 0..positions.size {
    every i in 0..j { is_before(positions[i], positions[j], names, has_repeats) }
  }
}

proof fn no_ties_is_sorted(order: [Int], positions: [u64], names: [List<u8>], has_repeats: Bool) {
  require is_under_way(order, names, [], has_repeats)
  require positions.size == order.size, every i in 0..order.size { positions[i] == order[i] }
  claim is_in_order(positions, names, has_repeats)
  claim every at in 0..names.size {
    any kept in positions { kept == at }
  }

  claim has_repeats or is_order_of(positions, names)
}

spec fn name_of(position: u64, names: [List<u8>]) -> [u8] { names.get(position) else [] }

proof fn dedup_keeps_first(positions: [u64], names: [List<u8>]) {
  require is_in_order(positions, names, true)
  decreases positions.size

  spec kept = positions.deduped_by(position => name_of(position, names))
  claim every position in kept { position < names.size }
  claim positions.size == 0
    or names[kept[kept.size - 1]] == names[positions[positions.size - 1]]
      and kept[kept.size - 1] <= positions[positions.size - 1]
  claim every j in 0..kept.size {
    every i in 0..j { names[kept[i]] < names[kept[j]] }
  }

  claim every at in positions {
    any first in kept { first <= at and names[first] == names[at] }
  }

  if positions.size > 0 { dedup_keeps_first(positions[..positions.size - 1], names) }
}
