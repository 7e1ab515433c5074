import ./train { body }

test "every bay and every starting place is clear" {
  expect has_room_for(bay(each(Gate.all)))
  expect starting_train(each(1..=4)).bodies().all(vehicle => has_room_for(vehicle))
}

test "there's no room in a wall or a stack" {
  expect has_room_for(body(pose(0.0, 1.0, east)))
  expect not has_room_for(body(pose(-0.3, 1.0, east)))
  expect not has_room_for(body(pose(0.0, 0.9, east)))
  expect not has_room_for(body(pose(49.1, 9.0, east)))
  expect not has_room_for(body(pose(9.0, 23.1, south)))
  expect not has_room_for(body(pose(23.5, 5.7, north)))
}
