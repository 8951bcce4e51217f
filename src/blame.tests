fn narrowed(doors: [DoorId], has_no_way: fn([DoorId]) -> Bool) -> List<DoorId> {
  var blame = Blame.new(doors)
  while blame.next_trial() is some(hung) {
    expect not hung.is_empty()
    blame = blame.after_trial(has_no_way(hung))
  }

  blame.doors
}

test "only the doors that matter are left, in their order" {
  expect narrowed([3, 0, 1, 2], hung => hung.has(1) and hung.has(3)) == [3, 1]
}

test "of doors that each leave no way alone, the last is left" {
  expect narrowed([0, 1, 2], _ => true) == [2]
}
