// What a section shows by itself, in its AREA and CROSSING lines.
import ./client { Client }

test "areas follow the bends in both profiles, and are split by layer" {
  var client = Client(["DESIGN 0,4 60,4 100,-6", "LAYERS sand 0 topping", "GAP 100"])
  expect client.ask("AREA", "0 0,-2 50,-4 100,-4")
    == ["sand add=286 remove=8", "topping add=272 remove=0"]
}

test "a seawall and a ledge are vertical steps" {
  var client = Client(["DESIGN 0,3 10,3 10,-5 20,-5", "LAYERS sand", "GAP 100"])
  expect client.ask("AREA", "0 0,0 15,0 15,-6 20,-6") == ["sand add=35 remove=25"]
}

test "only ground that's both surveyed and under the design has an area" {
  var client = Client(["DESIGN 0,1 100,1", "LAYERS sand", "GAP 30"])
  expect client.ask("AREA", "0 -20,2 10,-1") == ["sand add=15 remove=0"]
  expect client.ask("AREA", "1 0,0 30,0 70,0 100,0") == ["sand add=60 remove=0"]
  expect client.ask("AREA", "2 100,0 120,0") == ["sand add=0 remove=0"]
}

test "a crossing is where the ground changes sides, and touching the design isn't one" {
  var client = Client(["DESIGN -50,0 50,0", "LAYERS sand", "GAP 20"])
  expect client.ask("CROSSING", "0 -10,-2 0,1 10,-1") == ["offset=-3.333", "offset=5"]
  expect client.ask("CROSSING", "1 0,-1 10,0 20,1") == ["offset=10"]
  expect client.ask("CROSSING", "2 0,-1 10,0 20,-1") == []
  expect client.ask("CROSSING", "3 0,0 10,1 20,0") == []
  expect client.ask("CROSSING", "4 0,-1 10,0 20,0 30,1") == ["offset=20"]
}

test "the ground can cross at a wall, but not in a hole in the survey" {
  var client = Client(["DESIGN 0,3 10,3 10,-5 60,-5", "LAYERS sand", "GAP 20"])
  expect client.ask("CROSSING", "0 0,0 20,0 50,-9 60,-9") == ["offset=10"]
}

test "a vertical spike isn't a crossing, but a step to the other side is" {
  var client = Client(["DESIGN 0,0 20,0", "LAYERS sand", "GAP 50"])
  expect client.send("SECTION 0 0,-1 10,-1 10,2 10,-1 20,-1").lines() == [
    "AREA sand add=20 remove=0",
    "LAYER sand add=0 remove=0 running_add=0 running_remove=0",
    "TOTAL add=0 remove=0 running_add=0 running_remove=0 running_unsurveyed=0",
    "OK",
  ]
  expect client.send("SECTION 10 0,-1 10,-1 10,2 20,2").lines() == [
    "CROSSING offset=10",
    "AREA sand add=10 remove=20",
    "LAYER sand add=150 remove=100 running_add=150 running_remove=100",
    "TOTAL add=150 remove=100 running_add=150 running_remove=100 running_unsurveyed=0",
    "OK",
  ]
}

test "a crossing is on the nearest millimeter, even where the lines are nearly parallel" {
  var client = Client(["DESIGN 0,0 90000,0.001", "LAYERS sand", "GAP 90000"])
  expect client.ask("CROSSING", "0 30000,0 60000,0.001") == ["offset=45000"]

  // The ground dips under the design by much less than a nanometer.
  expect client.ask("CROSSING", "1 0,0.001 0.001,0 10,0.001") == ["offset=0.001", "offset=0.001"]
}

test "a crossing that's halfway between two millimeters rounds up" {
  var client = Client(["DESIGN 0,0 3,1", "LAYERS sand", "GAP 100"])
  expect client.ask("CROSSING", "0 1,0.333 1.001,0.334") == ["offset=1.001"]
}
