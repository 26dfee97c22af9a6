fn after_pages(count: Size) -> Stragglers {
  var stragglers = Stragglers.new()
  for _ in 0..count { stragglers.count_page() }
  stragglers
}

fn still_since(since: Size) -> Reading { Reading { purpose: :read_ahead, room: 1, since } }

test "a reading lags once a tick's pages have passed it, unless it's waiting for room" {
  var stragglers = after_pages(1001)
  stalled = Reading { ..still_since(0), room_wanted: 1 }
  stragglers.end_tick([still_since(0), still_since(1), stalled, none])
  expect stragglers.lagging == 1
}

test "the more readings are running, the more pages pass before one is overdue" {
  (running, pages) = each((2, 32), (16, 256))
  expect not after_pages(pages).is_overdue(still_since(0), running)
  expect after_pages(pages + 1).is_overdue(still_since(0), running)
}

test "a folder that gave way is unclosed until each worker that had it has closed it" {
  var stragglers = Stragglers.new()
  for worker in 0..2 { stragglers.note_gave_way(worker, "a/b") }
  stragglers.note_closed(0)
  expect stragglers.is_unclosed("a/b") and not stragglers.is_unclosed("b")
  stragglers.note_closed(1)
  expect not stragglers.is_unclosed("a/b")
}
