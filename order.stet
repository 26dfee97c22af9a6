// Sorts names by their bytes, mostly without comparing them.
//
// A name's *key* is a number that has a few of its bytes at the top, and its position at the
// bottom. Sorting the keys settles the order of most names, and those that tie get keys from later
// bytes.

part proofs/order

import sorted/numbers
import ./listing { Entry }

// Each entry's name is a range of the bytes.
pub data Packed { bytes: [u8], entries: [Entry] }

pub spec fn Packed.is_whole(self) -> Bool {
  every entry in @entries { entry.start <= entry.end <= @bytes.size }
}

pub spec fn Packed.names(self) -> List<List<u8>> {
  opaque

  claim result.size == @entries.size
  claim every at in 0..result.size { result[at] == @entries[at].name_in(@bytes) }

  @entries.map(entry => entry.name_in(@bytes))
}

inline fn Packed.name(self, at: Size) -> [u8] { @bytes[@entries[at].start..@entries[at].end] }

// Up to this many names that tie are quicker to compare than to give new keys.
const few = 4

// These keys' names have the same first `offset` bytes, once short ones are padded with zeros.
data Tie { from: Size, to: Size, offset: Size }

// The bits of a key that hold its position, and how many whole bytes that leaves for its name.
type Layout { mask: u64, key_bytes: Size }
  claim @mask & (@mask +% 1) == 0
  claim @key_bytes <= 8 and every k in 0..8 { k >= @key_bytes or byte_of(@mask, 7 - k) == 0 }

// The names at these positions are in strictly rising order, and each name is there by the first
// position that has it.
pub spec fn is_order_of(positions: [u64], names: [List<u8>]) -> Bool {
  (every position in positions { position < names.size })
    and (every j in 0..positions.size {
      every i in 0..j { names[positions[i]] < names[positions[j]] }
    })
    and every at in 0..names.size {
      any kept in positions { kept <= at and names[kept] == names[at] }
    }
}

// Fills `positions` with those of the names, in their order. Of names that are equal, it only keeps
// the first.
pub fn sort(packed: Packed, edit positions: List<u64>) {
  spec names = packed.names()

  proved require packed.is_whole()
  claim is_order_of(positions, names)

  count = packed.entries.size
  layout = Layout.new(count)
  positions.clear()
  for position in 0..count {
    invariant positions.size == position and every i in 0..position { positions[i] == i }

    positions.push(u64(position))
  }

  prove positions_in(positions, layout.mask) == range_list(0, count)

  var tie = Tie { from: 0, to: count, offset: 0 }, ties = List<Tie>(), has_repeats = false
  proof all_tie_at_first(positions_in(positions, layout.mask), names, tie)
  loop {
    invariant is_under_way(positions_in(positions, layout.mask), names, ties + [tie], has_repeats)

    settle(edit positions, tie, edit ties, edit has_repeats, layout, packed)
    spec pending = ties
    tie = ties.pop() else break
    prove ties + [tie] == pending
  }

  spec order = positions_in(positions, layout.mask)
  prove ties == []
  prove is_under_way(order, names, [], has_repeats)
  spec keys = positions
  for at, edit key in positions {
    invariant positions.size == keys.size
    invariant every i in 0..keys.size {
      positions[i] == if i < at { keys[i] & layout.mask } else { keys[i] }
    }

    key &= layout.mask
  }

  proof no_ties_is_sorted(order, positions, names, has_repeats)
  spec sorted = positions
  if has_repeats {
    positions.dedup_by(position => packed.name(Int(position)))
    prove every position in sorted {
      position < count and packed.name(Int(position)) == name_of(position, names)
    }

    proof map_same(
      sorted,
      position => packed.name(Int(position)),
      position => name_of(position, names),
    )
    prove positions == sorted.deduped_by(position => name_of(position, names))
    proof dedup_keeps_first(sorted, names)
  }
}

// Takes one step of the sort, on a tie that comes after all of the others.
inline fn settle(
  edit positions: List<u64>,
  tie: Tie,
  edit ties: List<Tie>,
  edit has_repeats: Bool,
  layout: Layout,
  packed: Packed,
) {
  spec names = packed.names()

  proved require packed.is_whole()
  proved require is_under_way(
    positions_in(positions, layout.mask),
    names,
    ties + [tie],
    has_repeats,
  )
  claim is_under_way(positions_in(positions, layout.mask), names, ties, has_repeats)

  spec before = positions_in(positions, layout.mask)
  proof last_tie_is_ready(before, names, ties, tie, has_repeats)
  spec keys = positions[tie.from..tie.to]
  prove positions_in(keys, layout.mask) == before[tie.from..tie.to]

  found_repeats = sort_tie(edit positions[tie.from..tie.to], tie, edit ties, layout, packed)
  spec inside = positions_in(positions[tie.from..tie.to], layout.mask)
  proof last_tie_is_split(
    before,
    inside,
    names,
    old ties,
    tie,
    ties[old ties.size..],
    has_repeats,
    found_repeats,
  )
  if found_repeats { has_repeats = true }
}

inline fn Layout.new(count: Size) -> Layout {
  claim count <= result.mask

  position_bits = u64(count).bit_width()
  Layout { mask: (u64(1) << position_bits) - 1, key_bytes: (64 - position_bits) / 8 }
}

// Sorts a tie's keys by their next few bytes, and adds the large ties that are left to `ties`.
// Returns true if it found a name twice.
inline fn sort_tie(
  edit keys: [u64],
  tie: Tie,
  edit ties: List<Tie>,
  layout: Layout,
  packed: Packed,
) -> Bool {
  spec names = packed.names()

  proved require packed.is_whole() and keys.size == tie.to - tie.from
  proved require every key in keys { key & layout.mask < names.size }
  proved require all_start_alike(positions_in(keys, layout.mask), names, tie.offset)
  claim is_permutation(positions_in(keys, layout.mask), positions_in(old keys, layout.mask))
  claim old ties.size <= ties.size and ties[..old ties.size] == old ties
  claim is_sorted_but_for(
    ties[old ties.size..],
    positions_in(keys, layout.mask),
    tie.from,
    names,
    result,
  )

  mask = layout.mask
  longest = sort_by_keys(edit keys, tie.offset, mask, packed)
  offset = tie.offset + layout.key_bytes
  spec first = positions_in(old keys, mask)
  spec round = Round { rising: keys, first, layout, base: tie.from, offset: tie.offset, names }
  spec var added = List<Tie>()
  var from = 0, has_repeats = false
  while from + 1 < keys.size {
    invariant 0 <= from <= keys.size and ties == old ties + added

    // Each run of keys with the same top is either sorted by name or left as a new tie.
    invariant runs_are_done(keys, round.rising, from, mask, added, tie.from, names, has_repeats)

    spec before = keys
    var to = from + 1
    while to < keys.size and (keys[to] ^ keys[from]) <= mask { to += 1 }

    proof run_is_ready(round, keys, from, to, added, has_repeats)
    if to - from > few and offset < longest {
      ties.push(Tie { from: tie.from + from, to: tie.from + to, offset })
      proof run_is_put_off(round, keys, from, to, added, has_repeats, ties[ties.size - 1])
      spec added = added + [ties[ties.size - 1]]
    } else {
      found_repeats = to - from > 1 and sort_by_names(edit keys[from..to], mask, packed)
      proof run_is_sorted(
        round,
        before,
        keys[from..to],
        from,
        to,
        added,
        has_repeats,
        found_repeats,
      )
      if found_repeats { has_repeats = true }
    }

    from = to
  }

  proof all_runs_are_done(round, keys, from, added, has_repeats)
  has_repeats
}

// Gives the names keys from `offset` on, and sorts those. Returns the size of the longest name.
inline fn sort_by_keys(edit keys: [u64], offset: Size, mask: u64, packed: Packed) -> Size {
  spec names = packed.names()

  proved require packed.is_whole() and every key in keys { key & mask < names.size }
  claim is_permutation(positions_in(keys, mask), positions_in(old keys, mask))
  claim every key in keys { is_key(key, mask, names, offset) }
  claim is_rising(keys)

  var longest = 0
  for at, edit key in keys {
    invariant every i in 0..at { is_key(keys[i], mask, names, offset) }

    name = packed.name(Int(key & mask))
    longest = max(longest, name.size)
    proof key_has_both_parts(word_at(name, offset), key, mask)
    key = (eight_bytes(name, offset) & ~mask) | (key & mask)
  }

  prove positions_in(keys, mask) == positions_in(old keys, mask)
  if keys.size <= 32 or not keys.is_sorted() { numbers.sort_u64s(edit keys) }
  longest
}

// Returns true if it found a name twice.
inline fn sort_by_names(edit keys: [u64], mask: u64, packed: Packed) -> Bool {
  spec names = packed.names()

  proved require packed.is_whole() and every key in keys { key & mask < names.size }
  proved require every j in 0..keys.size {
    every i in 0..j { keys[i] & mask <= keys[j] & mask }
  }

  claim is_permutation(keys, old keys)
  claim every j in 0..keys.size {
    every i in 0..j { is_before(keys[i] & mask, keys[j] & mask, names, result) }
  }

  keys.sort_with((a, b) => packed.name(Int(a & mask)) < packed.name(Int(b & mask)))
  prove every key in keys { key & mask < names.size }
  prove every key in keys { packed.name(Int(key & mask)) == names[key & mask] }
  prove keys.sorted((a, b) => packed.name(Int(a & mask)) < packed.name(Int(b & mask)))
  prove every j in 0..keys.size {
    every i in 0..j { is_before(keys[i] & mask, keys[j] & mask, names, true) }
  }

  var has_repeats = false
  for i in 1..keys.size {
    invariant has_repeats or every b in 0..i {
      every a in 0..b { names[keys[a] & mask] < names[keys[b] & mask] }
    }

    if packed.name(Int(keys[i - 1] & mask)) == packed.name(Int(keys[i] & mask)) {
      has_repeats = true
    }
  }

  has_repeats
}

// Returns the bytes from `offset` on, padded with zeros, as a number that sorts as they do.
fn eight_bytes(name: [u8], offset: Size) -> u64 {
  claim result == word_at(name, offset)

  if offset + 8 <= name.size { return name.load_be64(offset) }
  name[min(offset, name.size)..].load_le64_padded().swap_bytes()
}
