// The volumes and the unsurveyed patches between two sections.
import ./client { Client }

test "each section has to be further along than the last" {
  var client = Client(["DESIGN 0,1 10,1", "LAYERS sand", "GAP 100"])
  client.accept(["SECTION -5 0,0 10,0"])
  expect client.refusal("SECTION -5 0,0 10,0") == "chainage_order"
  expect client.refusal("SECTION -6 0,0 10,0") == "chainage_order"
  expect client.send("SECTION -4.999 0,0 10,0").ends_with("OK\n")
}

test "neighboring sections are averaged into volumes, with running totals by layer" {
  var client = Client(["DESIGN 0,2 10,2", "LAYERS sand 0 topping", "GAP 100"])
  expect client.stretch_to("100 0,-3 10,-3") == "add=0 remove=0"
  expect client.stretch_to("120 0,-1 10,-1") == "add=800 remove=0"
  expect client.ask("LAYER", "130 0,5 10,5") == [
    "sand add=50 remove=0 running_add=450 running_remove=0",
    "topping add=100 remove=150 running_add=500 running_remove=150",
  ]
}

test "a total is the sum of its layers, even when each is rounded the same way" {
  var client = Client(["DESIGN 0,1.2 1,1.2", "LAYERS a 0.4 b 0.8 c", "GAP 100"])
  client.accept(["SECTION 0 0,0 1,0"])
  expect client.stretch_to("1 0,0 1,0") == "add=0 remove=0"
  expect client.stretch_to("2 0,0 1,0") == "add=3 remove=0"
}

test "ground that's built to a sloping design needs no work, wherever it was measured" {
  var client = Client(["DESIGN 0,0 21,-7", "LAYERS sand", "GAP 100"])
  client.accept(["SECTION 0 0,0 0.003,-0.001 6,-2 21,-7"])
  expect client.send("SECTION 100 -3,1 9,-3 24,-8").lines() == [
    "AREA sand add=0 remove=0",
    "LAYER sand add=0 remove=0 running_add=0 running_remove=0",
    "TOTAL add=0 remove=0 running_add=0 running_remove=0 running_unsurveyed=0",
    "OK",
  ]
}

test "the largest site doesn't overflow" {
  var client = Client(["DESIGN -100000,1000 100000,1000", "LAYERS sand", "GAP 20000000"])
  client.accept(["SECTION -10000000 -100000,-1000 100000,-1000"])
  expect client.stretch_to("10000000 -100000,-1000 100000,-1000") == "add=8000000000000000 remove=0"
}

test "sections may be exactly the limit apart, and the survey resumes after a wider gap" {
  var client = Client(["DESIGN 0,1 10,1", "LAYERS sand", "GAP 50"])
  client.accept(["SECTION 0 0,0 10,0"])
  expect client.stretch_to("50 0,0 10,0") == "add=500 remove=0"
  expect client.stretch_to("100.001 0,-1 10,-1") == "add=0 remove=0"
  expect client.stretch_to("110.001 0,-1 10,-1") == "add=200 remove=0"
}

test "a wide gap leaves the whole width of the design unsurveyed" {
  var client = Client(["DESIGN -10,1 10,1", "LAYERS sand", "GAP 50"])
  expect client.ask("UNSURVEYED", "0 -10,0 10,0") == []
  expect client.ask("UNSURVEYED", "50 -10,0 10,0") == []
  expect client.ask("UNSURVEYED", "100.5 -10,0 10,0") == ["chainage=50..100.5 offset=-10..10"]
  expect client.ask("TOTAL", "101.5 -10,0 10,0")
    == ["add=20 remove=0 running_add=1020 running_remove=0 running_unsurveyed=1010"]
}

test "a short section limits the volume on both its sides to the offsets that it covers" {
  var client = Client(["DESIGN 0,1 100,1", "LAYERS sand", "GAP 100"])
  client.accept(["SECTION 0 0,0 100,0"])
  expect client.stretch_to("10 0,0 40,0") == "add=400 remove=0"
  expect client.stretch_to("20 30,0 100,0") == "add=100 remove=0"
  expect client.stretch_to("30 0,0 30,0") == "add=0 remove=0"
}

test "a hole or a short end in a section is unsurveyed on both its sides" {
  var client = Client(["DESIGN 0,1 60,1", "LAYERS sand", "GAP 20"])
  whole = "0,0 20,0 40,0 60,0"
  client.accept(["SECTION 0 {whole}"])
  expect client.ask("UNSURVEYED", "10 0,0 10,0 40,0 55,0")
    == ["chainage=0..10 offset=10..40", "chainage=0..10 offset=55..60"]
  expect client.ask("UNSURVEYED", "20 {whole}")
    == ["chainage=10..20 offset=10..40", "chainage=10..20 offset=55..60"]
  expect client.ask("UNSURVEYED", "30 {whole}") == []
}

test "a section that misses the design is accepted, and no volume is carried past it" {
  var client = Client(["DESIGN 0,1 10,1", "LAYERS sand", "GAP 50", "SECTION 0 0,0 10,0"])
  expect client.send("SECTION 10 20,0 30,0").lines()[1..] == [
    "UNSURVEYED chainage=0..10 offset=0..10",
    "LAYER sand add=0 remove=0 running_add=0 running_remove=0",
    "TOTAL add=0 remove=0 running_add=0 running_remove=0 running_unsurveyed=100",
    "OK",
  ]
  expect client.send("SECTION 20 0,0 10,0").lines()[1..] == [
    "UNSURVEYED chainage=10..20 offset=0..10",
    "LAYER sand add=0 remove=0 running_add=0 running_remove=0",
    "TOTAL add=0 remove=0 running_add=0 running_remove=0 running_unsurveyed=200",
    "OK",
  ]
  client.accept(["SECTION 30 0,0 10,0"])
  expect client.send("ORDER 10").ends_with("\nSITE add=100 remove=0 unsurveyed=200 order=110\nOK\n")
}

test "the smallest unsurveyed patch shows in the total" {
  var client = Client(["DESIGN 0,1 10,1", "LAYERS sand", "GAP 100"])
  client.accept(["SECTION 0 0,0 10,0"])
  expect client.ask("TOTAL", "0.001 0.001,0 10,0")[0].ends_with(" running_unsurveyed=1")
}
