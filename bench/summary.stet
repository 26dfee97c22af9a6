// What a benchmark's caller keeps of a walk, so that two walks can be compared.
import ../treewalk { Totals }

// The digest depends on all that was added, and on its order.
pub data Summary { entries: Int = 0, digest: u64 = 0 }

pub fn Summary.mix(edit self, number: u64) { @digest = (@digest ^ number) *% 0x100_0000_01b3 }

// This takes just the path's size and its last eight bytes, so that the time is mostly the walk's.
pub fn Summary.add_entry(edit self, path: Str) {
  @entries += 1
  @mix(u64(path.size) ^ path.bytes.last_items(8).load_le64_padded())
}

// The same, with the eight bytes before those. If names are short, they say which folder it's in.
pub fn Summary.add_entry_and_folder(edit self, path: Str) {
  @add_entry(path)
  @mix(path.bytes.last_items(16).first_items(8).load_le64_padded())
}

pub fn Summary.add_totals(edit self, path: Str, totals: Totals) {
  @mix(u64(path.size + totals.files + totals.folders + totals.links) ^ u64.wrap(totals.bytes))
}
