// What the schedule knows of a folder that a worker has been given.

import ./budget { Purpose }

// A reading holds one handle, from before its folder is opened until after it's closed.
pub data Reading {
  purpose: Purpose,
  room: Size,  // 0 if it's for the caller, whose own folders aren't read-ahead
  items: Size = 0,
  room_wanted: Size = 0,  // It's stalled until it gets this much more.
  is_canceled: Bool = false,
  since: Size,  // `Stragglers.now` when it started, or last got a page or ended a stall
}

// There's room for the folder and its items, and for a page more unless it's stalled or canceled.
pub spec fn Reading.has_room(self, page: Size) -> Bool {
  if @purpose is :caller { return @room_wanted == 0 }
  @room >= 1 + @items and (@is_canceled or @room + @room_wanted >= 1 + @items + page)
}
