// Decides who gets room when it's short. Earlier folders come first.

part of schedule

// Takes room for what comes next in a gap, which is a page or a folder.
//
// Each listing can reveal folders that come before those which were read earlier. If those kept all
// the room, a large early branch would be read one folder at a time. So the far end of the
// read-ahead is dropped if the room runs out while the caller is waiting. For a caller that's busy,
// reading it twice would gain nothing.
fn Schedule.find_room(edit self, room: Int, rank: Rank) -> Bool {
  proved require @is_sound() and @serves_caller()
  proved require @outline.is_same_up_to(rank, @outline)
  claim @is_sound() and @serves_caller()
  claim @room_lent() == (old self).room_lent() + if result { room } else { 0 }
  claim @has_only_canceled(old @readings)
  claim @outline.is_same_up_to(rank, old @outline)

  reserve = @room_to_grow_before(rank)
  if reserve > 0 {
    return @budget.room_left() - reserve >= room and @budget.take_room(room)
  }

  while @is_caller_waiting
      and @budget.room_left() < room
      and @budget.is_nearly_full(overdue: @count_overdue())
      and @budget.room_left() + @room_on_its_way_back() < room
      and @outline.has_started_after(rank) {
    invariant @room_lent() == (old self).room_lent() and @is_sound()
    invariant @outline.starts_as(old @outline) and @serves_caller()
    invariant @outline.is_same_up_to(rank, old @outline)

    @drop_latest(proof_only(rank))
  }

  @budget.take_room(room)
}

// A folder that has filled some pages will probably fill more. Later ones leave it room for that,
// or huge folders that are side by side would share the room evenly, and none would be ready in
// time.
fn Schedule.room_to_grow_before(self, rank: Rank) -> Int {
  var reserve = 0
  for earlier in 0..rank {
    reading = @reading(@outline.worker(earlier) else continue)
    if reading.purpose is :read_ahead { reserve += min(reading.items, @most_room_to_grow()) }
  }

  reserve
}

fn Schedule.most_room_to_grow(self) -> Size { @budget.limits.read_ahead / 8 }

fn Schedule.room_on_its_way_back(self) -> Int {
  var room = 0
  for each in @readings {
    if each is some(reading)
        and reading.is_canceled
        and not @stragglers.is_overdue(reading, @running()) {
      room += reading.room
    }
  }

  room
}

fn Schedule.count_overdue(self) -> Size {
  @readings.count(
    each => each is some(reading)
      and reading.purpose is :read_ahead
      and @stragglers.is_overdue(reading, @running())
  )
}
