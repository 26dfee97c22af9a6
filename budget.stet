// Counts the handles and the read-ahead that are in use, and refuses to go past the limits.
//
// Read-ahead is measured in *room*: one unit for each folder, one for each of its items, and one
// for each item that a page on its way might bring.

pub type Count = Size where it >= 1

pub data Limits {
  // The most folders that are open at once. One of them is kept for the folder that the caller is
  // waiting for.
  handles: Count = 16,

  // The most entries that are held for folders which the caller hasn't entered yet.
  read_ahead: Size = 16_384,

  // The most items that the source is asked for at once.
  page: Count = 128,
}

// Who a folder is being read for.
pub type Purpose = caller | read_ahead

pub type Budget {
  pub readonly limits: Limits,
  pub readonly handles_for_caller: Size = 0,
  pub readonly handles_ahead: Size = 0,
  pub readonly room_used: Size = 0,
}
  claim @handles_for_caller + @handles_ahead <= @limits.handles
  claim @handles_ahead < @limits.handles
  claim @room_used <= @limits.read_ahead
  claim every method { @limits == old @limits }

pub fn Budget.new(limits: Limits) -> Budget { Budget { limits } }

pub fn Budget.handles_left(self) -> Size { @limits.handles - @handles_for_caller - @handles_ahead }

// Read-ahead leaves the caller a worker as well as a handle.
pub fn Budget.has_handle(self, purpose: Purpose, workers: Size) -> Bool {
  // However much is being read ahead, the caller can have a handle.
  claim if purpose is :caller and @handles_for_caller == 0 { result }

  is_one_free = @handles_left() > 0
  match purpose {
    :caller => is_one_free
    :read_ahead => is_one_free and @handles_ahead + 1 < min(@limits.handles, workers)
  }
}

pub fn Budget.take_handle(edit self, purpose: Purpose, workers: Size) {
  proved require @has_handle(purpose, workers)
  claim @handles_for_caller + @handles_ahead == old @handles_for_caller + old @handles_ahead + 1

  match purpose {
    :caller => @handles_for_caller += 1
    :read_ahead => @handles_ahead += 1
  }
}

pub fn Budget.return_handle(edit self, purpose: Purpose) {
  claim @handles_for_caller + @handles_ahead == old @handles_for_caller + old @handles_ahead - 1

  match purpose {
    :caller => @handles_for_caller -= 1
    :read_ahead => @handles_ahead -= 1
  }
}

// The caller has caught up with a folder that's still being read.
pub fn Budget.pass_handle_to_caller(edit self) {
  @handles_ahead -= 1
  @handles_for_caller += 1
}

pub fn Budget.room_left(self) -> Size { @limits.read_ahead - @room_used }

// Says whether there's too little left to give every handle a page, and half of the room is in use.
// This leaves out a page for each open folder, since most of that room comes back unused. It
// may not for those that are `overdue`.
pub fn Budget.is_nearly_full(self, overdue: Size = 0) -> Bool {
  headroom = min(i128(@limits.page) * @limits.handles, @limits.read_ahead / 2)
  @room_left() + i128(@limits.page) * (@handles_ahead - overdue) < headroom
}

// Returns false, and takes nothing, if that much isn't left.
pub fn Budget.take_room(edit self, room: Int) -> Bool {
  require room >= 0
  claim result == (old @room_used + room <= @limits.read_ahead)
  claim @room_used == old @room_used + if result { room } else { 0 }

  if room > @room_left() { return false }
  @room_used += room
  true
}

pub fn Budget.return_room(edit self, room: Size) {
  claim @room_used == old @room_used - room

  @room_used -= room
}
