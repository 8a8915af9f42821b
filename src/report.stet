// What the client is told about a section or the whole site, and how that's written.
import ./layers { Name }
import ./profile { Chainage, Meters }
import ./spans { Spans }
import ./strip { Area, Areas, square_meter }
import ./volumes { Breakdown, Volumes }

// A section's reply begins with what the section shows by itself.
pub data SectionFigures {
  names: List<Name>,  // of the layers, in the order of their areas
  crossings: List<Meters>,
  areas: List<Areas>,
}

pub fn SectionFigures.lines(self) -> Text {
  var text = ""
  for offset in @crossings { text.add("CROSSING offset={meters_text(offset)}\n") }
  for i, areas in @areas {
    text.add("AREA {@names[i]} add={area_text(areas.add)} remove={area_text(areas.remove)}\n")
  }

  text
}

// Then come the offsets at which no volume was claimed, for each part of the stretch.
pub data Unsurveyed { from: Chainage, to: Chainage, offsets: Spans }

pub fn Unsurveyed.lines(self) -> Text {
  if @offsets.all.is_empty() { return "" }
  chainage = range_text(@from, @to)
  var text = ""
  for span in @offsets.all {
    text.add("UNSURVEYED chainage={chainage} offset={range_text(span.from, span.to)}\n")
  }

  text
}

// It ends with the volumes.
pub data Totals {
  names: List<Name>,        // of the layers, in the order of their volumes
  stretch: Breakdown,       // from the section before to this one
  running: Breakdown,       // from the first section to this one
  running_unsurveyed: Int,  // in square meters, rounded up so that 0 means that nothing is missing
}

pub fn Totals.lines(self) -> Text {
  var text = ""
  for i, name in @names {
    text.add("LAYER {name} {progress_text(@stretch.layers[i], @running.layers[i])}\n")
  }

  text.add("TOTAL {progress_text(@stretch.total, @running.total)}")
  text + " running_unsurveyed={@running_unsurveyed}\nOK\n"
}

// One reach's figures so far. `unsurveyed` is in square meters, and is rounded up.
pub data Subtotal { reach: Name, volumes: Breakdown, unsurveyed: Int }

pub type Summary {
  pub readonly names: List<Name>,  // of the layers, in the order of each reach's volumes
  pub readonly reaches: List<Subtotal>,
  pub readonly site: Volumes,
  pub readonly unsurveyed: Int,
}
  claim @site.add == @reaches.sum(each => each.volumes.total.add)
  claim @site.remove == @reaches.sum(each => each.volumes.total.remove)
  claim @unsurveyed == @reaches.sum(each => each.unsurveyed)

pub fn Summary.new(take names: List<Name>, take reaches: List<Subtotal>) -> Summary {
  site = Volumes {
    add: reaches.sum(each => each.volumes.total.add),
    remove: reaches.sum(each => each.volumes.total.remove),
  }

  unsurveyed = reaches.sum(each => each.unsurveyed)
  Summary { names, reaches, site, unsurveyed }
}

// The whole cubic meters to order, for each line of a summary.
pub data Order { reaches: List<ReachOrder>, site: Int }
pub data ReachOrder { layers: List<Int>, total: Int }

// `refused` is how many lines the figures may be missing. With an order, each line of figures ends
// with its own from that.
pub fn Summary.lines(self, refused: Int, order: Order? = none) -> Text {
  claim if refused > 0 { result.ends_with("REFUSED lines={refused}\nOK\n") }

  var text = ""
  for at, each in @reaches {
    ordered = order.map(whole => whole.reaches[at])
    for i, name in @names {
      ending = order_text(ordered.map(reach => reach.layers[i]))
      text.add("VOLUME {each.reach} {name} {volumes_text(each.volumes.layers[i])}{ending}\n")
    }

    text.add("SUBTOTAL {each.reach} {volumes_text(each.volumes.total)}")
    text.add(" unsurveyed={each.unsurveyed}{order_text(ordered?.total)}\n")
  }

  text.add("SITE {volumes_text(@site)} unsurveyed={@unsurveyed}{order_text(order?.site)}\n")
  text + if refused > 0 { "REFUSED lines={refused}\nOK\n" } else { "OK\n" }
}

fn order_text(order: Int?) -> Text {
  if order is some(figure) { " order={figure}" } else { "" }
}

fn meters_text(length: Meters) -> Text { length.text().without_trailing_zeros() }

fn range_text(from: Meters, to: Meters) -> Text { "{meters_text(from)}..{meters_text(to)}" }

fn volumes_text(volumes: Volumes) -> Text { "add={volumes.add} remove={volumes.remove}" }

fn progress_text(stretch: Volumes, running: Volumes) -> Text {
  "add={stretch.add} remove={stretch.remove} running_add={running.add} running_remove={running.remove}"
}

type SquareMeters = Decimal(3)

fn area_text(area: Area) -> Text {
  thousandth = square_meter / 1_000
  SquareMeters.units(Int((area + thousandth / 2) / thousandth)).text().without_trailing_zeros()
}
