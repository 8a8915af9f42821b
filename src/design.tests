import ./profile { Point }

fn flat(points: Size = 2) -> Profile {
  Profile.new(List.filled_by(points, i => Point { offset: Meters.units(i), height: 0 }))
}

fn reach(name: Name, from: Chainage, to: Chainage, points: Size = 2) -> Reach {
  Reach { name, from, to, profile: flat(points) }
}

// The first two reaches meet, and the third stands apart.
fn three_reaches() -> Design {
  var design = Design.of(reach("bank", 0, 30))
  design.add(reach("quay", 30, 100))
  design.add(reach("groyne", 120, 130))
  design
}

test "a reach comes after the last one, and has its own name" {
  var design = three_reaches()
  expect design.add(reach("x", 129.999, 140)) fails :reach_order
  expect design.add(reach("x", 100, 120)) fails :reach_order
  expect design.add(reach("bank", 130, 140)) fails :same_name
  expect design == three_reaches()
}

test "there may be 200 reaches, and no more" {
  var design = Design.of(reach("first", -1, 0))
  for i in 0..199 {
    design.add(reach("r{i}", Meters.units(i), Meters.units(i + 1)))
  }

  expect design.add(reach("extra", 1, 2)) fails :too_many_reaches
}

test "the reaches may have 20,000 points together, and no more" {
  var design = Design.of(reach("a", 0, 1, points: 19_998))
  expect design.add(reach("b", 1, 2, points: 3)) fails :too_many_points
  design.add(reach("b", 1, 2, points: 2))
}

test "a reach holds both its ends, unless the next one begins there" {
  chainages: List<Chainage> = [-0.001, 0, 29.999, 30, 100, 100.001, 120, 130, 130.001]
  expect chainages.map(chainage => three_reaches().reach_at(chainage))
    == [none, 0, 0, 1, 1, none, 2, 2, none]
}

test "a stretch has a part in each reach that it overlaps by some length" {
  design = three_reaches()
  expect design.parts(10, 125) == [
    Part { reach: 0, from: 10, to: 30 },
    Part { reach: 1, from: 30, to: 100 },
    Part { reach: 2, from: 120, to: 125 },
  ]
  expect design.parts(30, 120) == [Part { reach: 1, from: 30, to: 100 }]
  expect design.parts(100, 120) == []
  expect design.parts(none, 10) == [Part { reach: 0, from: 0, to: 10 }]
  expect design.parts(125, none) == [Part { reach: 2, from: 125, to: 130 }]
}

test "a uniform design lies only between sections, and takes no reaches" {
  var design = Design.uniform(flat())
  expect design.parts(-10_000_000, 5) == [Part { reach: 0, from: -10_000_000, to: 5 }]
  expect design.parts(none, 5) == [] and design.parts(5, none) == []
  expect design.add(reach("x", 0, 1)) fails :already_set
}
