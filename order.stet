// Sorts names by their bytes, mostly without comparing them.
//
// A name's *key* is a number that has a few of its bytes at the top, and its position at the
// bottom. Sorting the keys settles the order of most names, and those that tie get keys from later
// bytes.

import sorted/numbers

// Up to this many names that tie are quicker to compare than to give new keys.
const few = 4

// These keys' names have the same first `offset` bytes, once short ones are padded with zeros.
data Tie { from: Size, to: Size, offset: Size }

// Fills `positions` with those of the `count` names, in their order. Of names that are equal, it
// only keeps the first.
pub fn sort(count: Size, edit positions: List<u64>, name_at: fn(Size) -> [u8]) {
  position_bits = u64(count).bit_width()
  mask = (u64(1) << position_bits) - 1
  key_bytes = (64 - position_bits) / 8

  positions.clear()
  for position in 0..count { positions.push(u64(position)) }

  var tie = Tie { from: 0, to: count, offset: 0 }, ties = List<Tie>(), has_repeats = false
  loop {
    edit keys = positions[tie.from..tie.to]
    var longest = 0
    for edit key in keys {
      name = name_at(Int(key & mask))
      longest = max(longest, name.size)
      key = (eight_bytes(name, tie.offset) & ~mask) | (key & mask)
    }

    if keys.size <= 32 or not keys.is_sorted() { numbers.sort_u64s(edit keys) }

    offset = tie.offset + key_bytes
    var from = 0
    while from + 1 < keys.size {
      var to = from + 1
      while to < keys.size and (keys[to] ^ keys[from]) <= mask { to += 1 }
      if to - from > few and offset < longest {
        ties.push(Tie { from: tie.from + from, to: tie.from + to, offset })
      } else if to - from > 1 {
        keys[from..to].sort_with((a, b) => name_at(Int(a & mask)) < name_at(Int(b & mask)))
        for i in from + 1..to {
          if name_at(Int(keys[i - 1] & mask)) == name_at(Int(keys[i] & mask)) { has_repeats = true }
        }
      }

      from = to
    }

    tie = ties.pop() else break
  }

  for edit key in positions { key &= mask }
  if has_repeats { positions.dedup_by(position => name_at(Int(position))) }
}

// Returns the bytes from `offset` on, padded with zeros, as a number that sorts as they do.
fn eight_bytes(name: [u8], offset: Size) -> u64 {
  if offset + 8 <= name.size { return name.load_be64(offset) }
  name[min(offset, name.size)..].load_le64_padded().swap_bytes()
}
