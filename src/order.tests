import ./report { Subtotal }
import ./volumes { Volumes }

// Each pair is a reach's sand and topping to add.
fn summary_of(reaches: [(Int, Int)]) -> Summary {
  Summary(["sand", "topping"], reaches.map(((sand, topping)) => {
    volumes = Breakdown([Volumes { add: sand }, Volumes { add: topping }])
    Subtotal { reach: "quay", volumes, unsurveyed: 0 }
  }))
}

test "orders add up to their totals, even when each has a fraction of a cubic meter" {
  order = for_summary(summary_of([(4, 4), (4, 0), (4, 4)]), 10)
  expect order.reaches == [
    ReachOrder { layers: [5, 4], total: 9 },
    ReachOrder { layers: [5, 0], total: 5 },
    ReachOrder { layers: [4, 4], total: 8 },
  ]
  expect order.site == 22
}

test "the smallest fraction is rounded up, on a line that has something to add" {
  order = for_summary(summary_of([(0, 0), (0, 1), (0, 0)]), 0.001)
  expect order.reaches.flat_map(reach => reach.layers) == [0, 0, 0, 2, 0, 0]
  expect order.site == 2
}
