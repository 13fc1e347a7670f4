// Seats new clients from one source until one is refused, and returns how many it seated.
fn crowd(edit room: Room<Int>, source: Source?) -> Int {
  before = room.taken.size
  while room.take_unreserved(room.taken.size, source) {}
  room.taken.size - before
}

test "buyers leave eight connections, beyond those that the marketplace has" {
  var room = Room<Int>.new(128)
  for socket in 0..20 { room.take_any(socket) }
  expect crowd(edit room, none) == 100
  expect room.take_unreserved(0, none) and room.take_unreserved(119, none)

  room.take_any(120)
  room.leave(119)
  expect not room.take_unreserved(119, none)
  room.leave(120)
  expect room.take_unreserved(119, none)
}

test "one address on the Internet leaves room for other buyers" {
  var room = Room<Int>.new(128)
  expect crowd(edit room, 1) == 96
  expect crowd(edit room, 2) == 24
}
