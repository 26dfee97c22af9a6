test "read-ahead leaves the caller a handle and a worker" {
  (handles, workers) = each((3, 8), (8, 3))
  var budget = Budget.new(Limits { handles })
  budget.take_handle(:read_ahead, workers)
  budget.take_handle(:read_ahead, workers)
  expect not budget.has_handle(:read_ahead, workers) and budget.has_handle(:caller, workers)
}

test "a handle that passes to the caller still counts" {
  var budget = Budget.new(Limits { handles: 2 })
  budget.take_handle(:read_ahead, 8)
  budget.pass_handle_to_caller()
  budget.take_handle(:read_ahead, 8)
  expect not budget.has_handle(:caller, 8)
  budget.return_handle(:caller)
  expect budget.has_handle(:caller, 8)
}

test "room can be used to the last unit, and no further" {
  var budget = Budget.new(Limits { read_ahead: 10 })
  expect budget.take_room(7) and not budget.take_room(4) and budget.take_room(3)
  budget.return_room(4)
  expect budget.room_left() == 4
}
