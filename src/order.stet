// Works out how much fill to order, which is a summary's volumes to add with a percentage on top.
import ./report { Order, ReachOrder, Summary }
import ./volumes { Breakdown }

pub type Percent = Decimal(3)
pub type Allowance = Percent where 0 <= it <= 100  // for the fill that settles or washes away

// In a Percent's units. Only the code uses this, and the claims have a constant of their own.
const hundred_percent = 100_000

// Orders that were each rounded by themselves wouldn't add up to their totals. So the running sum
// of the summary's lines is rounded up, and each line gets what that grows by.
pub fn for_summary(summary: Summary, percent: Allowance) -> Order {
  // Each order is near its own line's figure, and the site's is never short.
  claim result.reaches.size == summary.reaches.size
  claim every at, each in summary.reaches {
    is_order_for(result.reaches[at], each.volumes, percent)
  }

  claim 0 <= excess(result.site, summary.site.add, percent) < excess_per_cubic_meter

  // Whoever buys by the layer or by the reach gets just what's needed for the site.
  claim every reach in result.reaches { reach.total == reach.layers.sum() }
  claim result.site == result.reaches.sum(reach => reach.total)

  var reaches = List<ReachOrder>(), earlier = 0
  for at, each in summary.reaches {
    invariant earlier == summary.reaches[..at].sum(done => done.volumes.total.add)
    invariant reaches.sum(reach => reach.total) == least_order(earlier, percent)

    reaches.push(for_reach(each.volumes, earlier, percent))
    earlier += each.volumes.total.add
  }

  Order { reaches, site: rounded_up(summary.site.add, percent) }
}

// `earlier` is the volume to add in the reaches before this one.
fn for_reach(volumes: Breakdown, earlier: Int, percent: Allowance) -> ReachOrder {
  claim is_order_for(result, volumes, percent) and result.total == result.layers.sum()
  claim result.total
    == least_order(earlier + volumes.total.add, percent) - least_order(earlier, percent)

  var layers = List<Int>(), so_far = earlier
  for at, layer in volumes.layers {
    invariant layers.size == at and so_far == earlier + volumes.layers[..at].sum(done => done.add)
    invariant layers.sum() == least_order(so_far, percent) - least_order(earlier, percent)
    invariant every i, order in layers { is_near(order, volumes.layers[i].add, percent) }

    layers.push(rounded_up(so_far + layer.add, percent) - rounded_up(so_far, percent))
    so_far += layer.add
  }

  ReachOrder { total: layers.sum(), layers }
}

// The volume with the percentage on top, in whole cubic meters.
fn rounded_up(add: Int, percent: Allowance) -> Int {
  claim result == least_order(add, percent)

  exact = i128(add) * (hundred_percent + percent.units)
  Int((exact + hundred_percent - 1).floor_div(hundred_percent))
}

spec fn least_order(add: Int, percent: Percent) -> Int {
  claim 0 <= excess(result, add, percent) < excess_per_cubic_meter

  add + (add * percent.units).ceil_div(excess_per_cubic_meter)
}

spec fn is_order_for(order: ReachOrder, volumes: Breakdown, percent: Percent) -> Bool {
  order.layers.size == volumes.layers.size
    and (every i, layer in volumes.layers { is_near(order.layers[i], layer.add, percent) })
    and is_near(order.total, volumes.total.add, percent)
}

spec fn is_near(order: Int, add: Int, percent: Percent) -> Bool {
  excess(order, add, percent).abs() < excess_per_cubic_meter
}

// Only the claims use this. It equals `hundred_percent`, but is kept apart from it, so that one
// slip can't change both the code and what checks it.
const excess_per_cubic_meter = 100 * 1_000

// How far an order is over `add` with the percentage on top, in hundred-thousandths of a cubic
// meter.
spec fn excess(order: Int, add: Int, percent: Percent) -> Int {
  (order - add) * excess_per_cubic_meter - add * percent.units
}

// Whichever way an order is rounded, it covers the volume in place, and buys no fill for nothing.
pub proof fn rounding_does_no_harm(order: Int, add: Int, percent: Allowance) {
  require add >= 0 and is_near(order, add, percent)
  claim add <= order <= 2 * add
}
