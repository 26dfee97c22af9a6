// The paths that the caller has pruned ahead. There may be no such folder, so one is forgotten when
// the walk gets past it, and not when it's found.

import ./listing { Place }
import ./specs/sequence { as_route, precedes, route_of }

pub type Prunes {
  pub readonly paths: Set<Text> = Set(),
  in_order: Heap<Text> = Heap(),  // the same ones, with the earliest in the output first
}

pub fn Prunes.new() -> Prunes { Prunes {} }

pub fn Prunes.add(edit self, names: [Str]) {
  claim @paths.has(names.join("/")) and every path in old @paths { @paths.has(path) }

  path = names.join("/")
  if @paths.add(path) { @in_order.push(path, is_earlier) }
}

pub fn Prunes.forget_before(edit self, place: Place) {
  // A folder that may yet be read stays pruned.
  claim every path in old @paths {
    @paths.has(path) or precedes(as_route(names_in(path)), route_of(place))
  }

  while @earliest() is some(path) and place.compare(names_in(path)) is :later { @forget_earliest() }
}

pub fn Prunes.earliest(self) -> Str? { @in_order.peek() }

pub fn Prunes.forget_earliest(edit self) {
  if @in_order.peek() is some(path) { _ = @paths.swap_remove(path) }
  @in_order.pop(is_earlier)
}

pub fn names_in(path: Str) -> List<Str> {
  path.split('/').filter(name => name != "" and name != ".")
}

// Paths can't be compared as text, since "a/x" comes before "a.txt". These have no empty names.
pub fn is_earlier(a: Str, b: Str) -> Bool {
  at = a.bytes.common_prefix(b.bytes).size
  at < b.size and (at == a.size or a[at] == '/' or (b[at] != '/' and a[at] < b[at]))
}
