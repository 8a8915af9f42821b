fn areas(add: Int, remove: Int) -> Areas {
  Areas { add: square_meter * add, remove: square_meter * remove }
}

test "a part from fill to cut has both" {
  var tally = Tally()
  expect tally.add_part(areas(30, 0), areas(0, 30), 10) == Volumes { add: 150, remove: 150 }
}

test "parts of under half a cubic meter aren't rounded away" {
  var tally = Tally(), added = List<Int>()
  for _ in 0..6 {
    added.push(tally.add_part(areas(1, 0), areas(1, 0), 0.25).add)
  }

  expect added == [0, 1, 0, 0, 0, 1]
  expect tally.rounded() == Volumes { add: 2, remove: 0 }
}
