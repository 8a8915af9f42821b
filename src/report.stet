// What the client is told about a section, and how that's written.
import ./layers { Name }
import ./strip { Area, Areas, square_meter }
import ./volumes { Breakdown, Volumes }

// The lists have an item for each layer.
pub data Report {
  names: List<Name>,
  areas: List<Areas>,
  stretch: Breakdown,  // from the section before to this one
  running: Breakdown,  // from the first section to this one
}

pub fn Report.reply(self) -> Text {
  var text = ""
  for i, areas in @areas {
    text.add("AREA {@names[i]} add={area_text(areas.add)} remove={area_text(areas.remove)}\n")
  }

  for i, name in @names {
    text.add("LAYER {name} {volumes_text(@stretch.layers[i], @running.layers[i])}\n")
  }

  text + "TOTAL {volumes_text(@stretch.total, @running.total)}\nOK\n"
}

fn volumes_text(stretch: Volumes, running: Volumes) -> Text {
  "add={stretch.add} remove={stretch.remove} running_add={running.add} running_remove={running.remove}"
}

type SquareMeters = Decimal(3)

fn area_text(area: Area) -> Text {
  thousandth = square_meter / 1_000
  SquareMeters.units(Int((area + thousandth / 2) / thousandth)).text().without_trailing_zeros()
}
