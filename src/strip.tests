import ./profile { Height }

fn line(left: Meters, right: Meters) -> Line {
  Line { left: nanometers(left), right: nanometers(right) }
}

// Returns the square meters to add and to remove, in a strip that's 10 m wide.
fn measure(ground: Line, design: Line, bottom: Height = -1_000, top: Height = 1_000) -> Text {
  strip = Strip { width: nanometers(10), ground, design }
  areas = strip.areas_in(Layer { name: "sand", bottom, top })
  "{in_square_meters(areas.add)} {in_square_meters(areas.remove)}"
}

fn in_square_meters(area: Area) -> Text {
  (F64(Int(area / 1_000_000)) / 2e12).to_fixed(6).without_trailing_zeros()
}

expect measure(line(-2, -4), line(1, 1)) == "40 0"
expect measure(line(3, 1), line(1, 1)) == "0 10"
expect measure(line(1, 7), line(1, 7)) == "0 0"

test "equal areas on either side of a crossing don't cancel" {
  expect measure(line(-2, 2), line(0, 0)) == "5 5"
}

test "a crossing needn't be on a whole millimeter" {
  expect measure(line(-1, 2), line(0, 0)) == "1.666667 6.666667"
}

test "a layer gets only the part between its heights" {
  expect measure(line(-4, 4), line(2, 2), top: -2) == "2.5 0"
  expect measure(line(-4, 4), line(2, 2), bottom: -2, top: 3) == "20 1.875"
  expect measure(line(-4, 4), line(2, 2), bottom: 3) == "0 0.625"
  expect measure(line(-4, 4), line(2, 2), bottom: 4) == "0 0"
}

test "both lines may pass right through a layer" {
  expect measure(line(-5, 5), line(5, -5), bottom: -1, top: 1) == "9 9"
}

test "a boundary shares out an area, and loses none" (heights: [Height; 4], boundary: Height) {
  if not -1_000 < boundary < 1_000 { return }  // A layer can't be empty.
  strip = Strip {
    width: nanometers(10),
    ground: line(heights[0], heights[1]),
    design: line(heights[2], heights[3]),
  }

  whole = strip.areas_in(Layer { name: "all", bottom: -1_000, top: 1_000 })
  parts = strip.areas_in(Layer { name: "low", bottom: -1_000, top: boundary })
    .plus(strip.areas_in(Layer { name: "high", bottom: boundary, top: 1_000 }))

  // Each crossing is within a nanometer, on lines that rise by 2,000 m at most.
  tolerance = square_meter / 100_000
  expect (whole.add - parts.add).abs() <= tolerance
  expect (whole.remove - parts.remove).abs() <= tolerance
}
