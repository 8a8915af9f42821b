test "a design is a list of points, and may have a vertical step" {
  :design(design) = parse("DESIGN  -10,4\t60.5,4 60.5,-6.125") else panic("it isn't a design")
  expect design.points == [
    Point { offset: -10, height: 4 },
    Point { offset: 60.5, height: 4 },
    Point { offset: 60.5, height: -6.125 },
  ]
}

expect parse("design 0,0 1,0") fails :unknown_command
expect parse("SUMMARY all") fails :bad_arguments
expect parse("END now") fails :bad_arguments
expect parse("DESIGN 0,0 1") fails :bad_point
expect parse("DESIGN 0,0 1,2,3") fails :bad_number
expect parse("DESIGN 0,0 1,NaN") fails :bad_number
expect parse("DESIGN 0,0 1,0.0001") fails :bad_number
expect parse("DESIGN -100000,-1000 100000,1000") is :design(_)
expect parse("DESIGN 0,0 100000.001,0") fails :out_of_range
expect parse("DESIGN 0,0 1,-1000.001") fails :out_of_range
expect parse("DESIGN") fails :no_width
expect parse("DESIGN 5,0") fails :no_width
expect parse("DESIGN 5,0 5,1") fails :no_width
expect parse("DESIGN 0,0 2,0 1,0") fails :offset_order

test "a profile may have 20,000 points, and no more" {
  line = "DESIGN 0,0" + " 1,0".repeat(19_999)
  expect parse(line) is :design(_)
  expect parse("{line} 1,0") fails :too_many_points
}

test "a reach has a name, two chainages and a profile" {
  :reach(reach) = parse("REACH quay -2.5 30 0,4 20,4") else panic("it isn't a reach")
  expect reach.name == "quay" and reach.from == -2.5 and reach.to == 30
  expect reach.profile.points == [Point { offset: 0, height: 4 }, Point { offset: 20, height: 4 }]
}

expect parse("REACH") fails :bad_arguments
expect parse("REACH quay") fails :bad_arguments
expect parse("REACH quay 0") fails :bad_arguments
expect parse("REACH quay 0 30") fails :no_width
expect parse("REACH 0 30 0,4 20,4") fails :bad_name
expect parse("REACH quay 0 0,4 20,4") fails :bad_number
expect parse("REACH quay 30 30 0,4 20,4") fails :reach_order
expect parse("REACH quay 30 0 0,4 20,4") fails :reach_order
expect parse("REACH quay 0 10000000.001 0,4 20,4") fails :out_of_range
expect parse("REACH quay 0 30 20,4 0,4") fails :offset_order

test "layers are named from the bottom up, and the outer ones reach every height" {
  :layers(layers) = parse("LAYERS sand -0.5 rock_2 3 top-soil") else panic("they aren't layers")
  expect layers.all.map(layer => "{layer.name} {layer.bottom} {layer.top}")
    == ["sand -1000.000 -0.500", "rock_2 -0.500 3.000", "top-soil 3.000 1000.000"]
}

expect parse("LAYERS sand") is :layers(_)
expect parse("LAYERS") fails :bad_arguments
expect parse("LAYERS sand 0") fails :bad_arguments
expect parse("LAYERS sand rock") fails :bad_number
expect parse("LAYERS 0 1 sand") fails :bad_name
expect parse("LAYERS sa,nd") fails :bad_name
expect parse("LAYERS " + "a".repeat(33)) fails :bad_name
expect parse("LAYERS sand 0 sand") fails :same_name
expect parse("LAYERS sand 1 rock 1 soil") fails :layer_order
expect parse("LAYERS sand 1 rock 0 soil") fails :layer_order

test "there may be 32 layers, and no more" {
  line = "LAYERS base " + List.filled_by(31, i => "{i} lift{i}").join(" ")
  expect parse(line) is :layers(_)
  expect parse("{line} 99 extra") fails :too_many_layers
}

test "a line with too many layers is still refused for its other faults first" {
  line = "LAYERS base" + " 0 lift".repeat(each(32, 33, 34, 1_000))
  expect parse(line) fails :too_many_layers
  expect parse("{line} 0") fails :bad_arguments
  expect parse("{line} deep lift") fails :bad_number
  expect parse("{line} 0 0") fails :bad_name
}

expect parse("GAP 0.001") is :gap(_)
expect parse("GAP 0") fails :out_of_range
expect parse("GAP -5") fails :out_of_range
expect parse("GAP") fails :bad_arguments
expect parse("GAP 5 5") fails :bad_arguments

expect parse("SECTION -10000000 0,0 1,0") is :section(_, _)
expect parse("SECTION 10000000.001 0,0 1,0") fails :out_of_range
expect parse("SECTION") fails :bad_arguments
expect parse("SECTION 25") fails :no_width
expect parse("SECTION 0,0 1,0 2,0") fails :bad_number

expect parse(each("ORDER 12.5", "ORDER +12.5000", "ORDER 1.25e1")) == :order(12.5)
expect parse("ORDER ten 200") fails :bad_arguments
expect parse("ORDER 100.0001") fails :bad_number
expect parse("ORDER 1e16") fails :bad_number
expect parse("ORDER 1e15") fails :out_of_range
expect parse("ORDER -0.001") fails :out_of_range
