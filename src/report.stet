// What the client is told about a section, and how that's written.
import ./layers { Name }
import ./strip { Area, Areas, square_meter }

// The lists have an item for each layer.
pub data Report { names: List<Name>, areas: List<Areas> }

pub fn Report.reply(self) -> Text {
  var text = ""
  for i, areas in @areas {
    text.add("AREA {@names[i]} add={area_text(areas.add)} remove={area_text(areas.remove)}\n")
  }

  text + "OK\n"
}

type SquareMeters = Decimal(3)

fn area_text(area: Area) -> Text {
  thousandth = square_meter / 1_000
  SquareMeters.units(Int((area + thousandth / 2) / thousandth)).text().without_trailing_zeros()
}
