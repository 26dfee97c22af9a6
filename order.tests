import random

fn sorted_positions(names: [Text]) -> List<Int> {
  var bytes = List<u8>(), entries = List<Entry>(), positions = List<u64>()
  for name in names {
    entries.push(Entry { start: bytes.size, end: bytes.size + name.size, kind: :file })
    bytes.extend(name)
  }

  sort(Packed { bytes, entries }, edit positions)
  positions.map(position => Int(position))
}

fn plain_positions(names: [Text]) -> List<Int> {
  var positions = List<Int>.filled_by(names.size, position => position)
  positions.sort_with((a, b) => names[a] < names[b])
  positions.dedup_by(position => names[position][..])
  positions
}

test "any names sort as a plain comparison sorts them" (names: List<Text>) {
  expect sorted_positions(names) == plain_positions(names)
}

// The zeros look like a key's padding.
test "so do names that start alike, end in zeros or repeat" (seed: u64, count: u8) {
  parts: [Text; 7] = ["IMG_2026", "IMG_2026_01_07_", "a", "b", "\0", "\0\0\0\0\0\0\0\0", "é"]
  var rng = random.new(seed)
  names = List.filled_by(Int(count) * 2, _ => {
    List.filled_by(rng.below(5), _ => parts[rng.below(parts.size)]).join("")
  })

  expect sorted_positions(names) == plain_positions(names)
}

test "a huge folder of photos sorts, with one name that's unlike the rest" {
  var names = List.filled_by(5000, n => "IMG_2026{n * 7919 % 4999}.jpg")
  names.push("Thumbs.db")
  expect sorted_positions(names) == plain_positions(names)
}
