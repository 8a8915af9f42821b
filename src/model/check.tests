// Checks each line of a reply against the model's figures.
import ./figures { Model, Section, area_hair }
import ./text { field, field_text, lines_of, short }

// What has been reported for each layer's stretches, by the layer and "add" or "remove".
pub type Sums = Map<(Size, Text), Int>

// The model has to have the section's stretch already, and `patches` is what adding that returned.
pub fn section_reply(model: Model, reply: Str, section: Section, patches: [Text], edit sums: Sums) {
  check_kinds_of_line(reply)
  check_crossings(model, reply, section)
  check_areas(model, reply, section)
  check_volumes(model, reply, section.chainage, edit sums)
  expect lines_of(reply, "UNSURVEYED").join("\n") == patches.join("\n")
}

// A section's reply has its kinds of line in this order, and no others.
fn check_kinds_of_line(reply: Str) {
  kinds = ["CROSSING", "AREA", "UNSURVEYED", "LAYER", "TOTAL"]
  expect reply == kinds.flat_map(kind => lines_of(reply, kind)).join("\n") + "\nOK\n"
}

fn check_crossings(model: Model, reply: Str, section: Section) {
  expect lines_of(reply, "CROSSING").join("\n")
    == model.crossings(section).map(x => "CROSSING offset={short(x)}").join("\n")
}

fn check_areas(model: Model, reply: Str, section: Section) {
  hair = area_hair(model.design_at(section.chainage), section.ground)
  rows = lines_of(reply, "AREA")
  expect rows.size == model.names.size
  for layer, row in rows {
    expect row.starts_with("AREA {model.names[layer]} ")
    (add, remove) = model.areas(section, layer)
    for (key, exact) in [("add", add), ("remove", remove)] {
      area = field_text(row, key).to_float() else panic("not a number")
      expect (area - exact).abs() <= 0.0005 + hair
    }
  }
}

fn check_volumes(model: Model, reply: Str, chainage: F64, edit sums: Sums) {
  rows = lines_of(reply, "LAYER")
  [total] = lines_of(reply, "TOTAL") else panic("not one total")
  expect rows.size == model.names.size
  for key in ["add", "remove", "running_add", "running_remove"] {
    expect rows.sum(row => field(row, key)) == field(total, key)
  }

  for layer, row in rows {
    expect row.starts_with("LAYER {model.names[layer]} ")
    for key in ["add", "remove"] {
      edit sum = sums.get_or_insert((layer, "{key}"), 0)
      sum += field(row, key)
      expect field(row, "running_{key}") == sum
      check_rounded(model, sum, layer, key, model.reaches.size)
    }
  }

  unsurveyed = model.reaches.sum(reach => reach.unsurveyed(chainage))
  expect field(total, "running_unsurveyed") == (unsurveyed + 999_999) / 1_000_000
}

// Checks a layer's volume in the first few reaches together.
fn check_rounded(model: Model, shown: Int, layer: Size, key: Str, reach_count: Size) {
  var exact = 0.0
  for reach in model.reaches[..reach_count] {
    exact += if key == "add" { reach.add[layer] } else { reach.remove[layer] }
  }

  hair = if model.is_small { min(model.volume_hair, 0.00001) } else { model.volume_hair }
  expect (F64(shown) - exact).abs() <= 0.5 + hair
}

pub fn summary_reply(model: Model, reply: Str, sums: Sums) {
  rows = lines_of(reply, "VOLUME")
  expect rows.size == model.reaches.size * model.names.size

  var expected = "", so_far = Sums(), site_add = 0, site_remove = 0, site_unsurveyed: i128 = 0
  for i, reach in model.reaches {
    var add = 0, remove = 0
    for layer, name in model.names {
      row = rows[i * model.names.size + layer]
      for key in ["add", "remove"] {
        expect field(row, key) >= 0
        edit sum = so_far.get_or_insert((layer, "{key}"), 0)
        sum += field(row, key)
        check_rounded(model, sum, layer, key, i + 1)
        if i == model.reaches.size - 1 { expect sum == (sums.get((layer, "{key}")) else 0) }
      }

      (added, removed) = (field(row, "add"), field(row, "remove"))
      expected.add("VOLUME {reach.name} {name} add={added} remove={removed}\n")
      add += added
      remove += removed
    }

    unsurveyed = (reach.unsurveyed(reach.to) + 999_999) / 1_000_000
    expected.add("SUBTOTAL {reach.name} add={add} remove={remove} unsurveyed={unsurveyed}\n")
    site_add += add
    site_remove += remove
    site_unsurveyed += unsurveyed
  }

  expect reply
    == "{expected}SITE add={site_add} remove={site_remove} unsurveyed={site_unsurveyed}\nOK\n"
}

// `percent` is in thousandths, and `summary` is a reply that has been checked.
pub fn order_reply(reply: Str, summary: Str, percent: Int) {
  rows = reply.lines()
  expect rows.size == summary.lines().size and reply.ends_with("\nOK\n")

  var layers = 0, reaches = 0
  for i, row in rows[..rows.size - 1] {
    order = field(row, "order")
    expect row == "{summary.lines()[i]} order={order}"
    excess = i128(order - field(row, "add")) * 100_000 - i128(field(row, "add")) * percent
    expect excess.abs() < 100_000
    if row.starts_with("VOLUME ") {
      layers += order
    } else if row.starts_with("SUBTOTAL ") {
      expect order == layers
      layers = 0
      reaches += order
    } else {
      expect order == reaches and excess >= 0
    }
  }
}

// Counts the refused lines of the plan and the sections, and checks that a summary or an order ends
// by giving that count. Returns the reply without it.
pub fn refused_count(edit refused: Int, line: Str, reply: Str) -> Text {
  command = line.words().first() else ""
  if reply.starts_with("ERR ") {
    if command is "DESIGN" | "REACH" | "LAYERS" | "GAP" | "SECTION" { refused += 1 }
  } else if command is "SUMMARY" | "ORDER" and refused > 0 {
    ending = "\nREFUSED lines={refused}\nOK\n"
    expect reply.ends_with(ending)
    return "{reply[..reply.size - ending.size]}\nOK\n"
  }

  reply
}
