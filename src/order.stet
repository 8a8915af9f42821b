// Works out how much fill to order, which is a summary's volumes to add with a percentage on top.
import ./report { Order, ReachOrder, Summary }
import ./volumes { Breakdown }

pub type Percent = Decimal(3)
pub type Allowance = Percent where 0 <= it <= 100  // for the fill that settles or washes away

const hundred_percent = 100_000  // in a Percent's units

// Orders that were each rounded by themselves wouldn't add up to their totals. So the running sum
// of the summary's lines is rounded up, and each line gets what that grows by.
pub fn for_summary(summary: Summary, percent: Allowance) -> Order {
  var reaches = List<ReachOrder>(), earlier = 0
  for each in summary.reaches {
    reaches.push(for_reach(each.volumes, earlier, percent))
    earlier += each.volumes.total.add
  }

  Order { reaches, site: rounded_up(summary.site.add, percent) }
}

// `earlier` is the volume to add in the reaches before this one.
fn for_reach(volumes: Breakdown, earlier: Int, percent: Allowance) -> ReachOrder {
  var layers = List<Int>(), so_far = earlier
  for layer in volumes.layers {
    layers.push(rounded_up(so_far + layer.add, percent) - rounded_up(so_far, percent))
    so_far += layer.add
  }

  ReachOrder { total: layers.sum(), layers }
}

// The volume with the percentage on top, in whole cubic meters.
fn rounded_up(add: Int, percent: Allowance) -> Int {
  exact = i128(add) * (hundred_percent + percent.units)
  Int((exact + hundred_percent - 1) / hundred_percent)
}
