// Returns how many pages of ten items it took for a trial to begin.
fn Pace.pages_until_trial(edit self) -> Int {
  var pages = 1
  while not @count_page(10) { pages += 1 }
  pages
}

test "a few workers are used for as long as they get a lot done in each tick" {
  var pace = Pace.new()
  expect not pace.uses_few and pace.pages_until_trial() > 100
  for pages in [1000, 300, 30] {
    expect pace.uses_few
    for _ in 0..pages { expect not pace.count_page(10) }
    pace.end_tick()
  }

  expect not pace.uses_few
}

test "trials that fail get rarer, but don't stop" {
  var pace = Pace.new(), gaps = List<Int>()
  for _ in 0..10 {
    gaps.push(pace.pages_until_trial())
    pace.end_tick()
  }

  expect gaps.is_sorted() and gaps[8] > 200 * gaps[0] and gaps[9] == gaps[8]
}
