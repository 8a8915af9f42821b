import ./replies/client { Client, bank_and_quay, surveyed_bank_and_quay }

test "sections wait for the whole plan, whose parts come in any order and only once" {
  var client = Client()
  for line in ["GAP 100", "LAYERS sand", "DESIGN 0,1 10,1"] {
    expect client.refusal("SECTION 0 0,0 10,0") == "no_plan"
    expect client.send(line) == "OK\n"
    expect client.refusal(line) == "already_set"
  }

  expect client.ask("AREA", "0 0,0 10,0") == ["sand add=10 remove=0"]
}

test "each section has to be further along than the last" {
  var client = Client(["DESIGN 0,1 10,1", "LAYERS sand", "GAP 100"])
  client.accept(["SECTION -5 0,0 10,0"])
  expect client.refusal("SECTION -5 0,0 10,0") == "chainage_order"
  expect client.refusal("SECTION -6 0,0 10,0") == "chainage_order"
  expect client.send("SECTION -4.999 0,0 10,0").ends_with("OK\n")
}

test "areas follow the bends in both profiles, and are split by layer" {
  var client = Client(["DESIGN 0,4 60,4 100,-6", "LAYERS sand 0 topping", "GAP 100"])
  expect client.ask("AREA", "0 0,-2 50,-4 100,-4")
    == ["sand add=286 remove=8", "topping add=272 remove=0"]
}

test "a seawall and a ledge are vertical steps" {
  var client = Client(["DESIGN 0,3 10,3 10,-5 20,-5", "LAYERS sand", "GAP 100"])
  expect client.ask("AREA", "0 0,0 15,0 15,-6 20,-6") == ["sand add=35 remove=25"]
}

test "only ground that's both surveyed and under the design has an area" {
  var client = Client(["DESIGN 0,1 100,1", "LAYERS sand", "GAP 30"])
  expect client.ask("AREA", "0 -20,2 10,-1") == ["sand add=15 remove=0"]
  expect client.ask("AREA", "1 0,0 30,0 70,0 100,0") == ["sand add=60 remove=0"]
  expect client.ask("AREA", "2 100,0 120,0") == ["sand add=0 remove=0"]
}

test "neighboring sections are averaged into volumes, with running totals by layer" {
  var client = Client(["DESIGN 0,2 10,2", "LAYERS sand 0 topping", "GAP 100"])
  expect client.stretch_to("100 0,-3 10,-3") == "add=0 remove=0"
  expect client.stretch_to("120 0,-1 10,-1") == "add=800 remove=0"
  expect client.ask("LAYER", "130 0,5 10,5") == [
    "sand add=50 remove=0 running_add=450 running_remove=0",
    "topping add=100 remove=150 running_add=500 running_remove=150",
  ]
}

test "a total is the sum of its layers, even when each is rounded the same way" {
  var client = Client(["DESIGN 0,1.2 1,1.2", "LAYERS a 0.4 b 0.8 c", "GAP 100"])
  client.accept(["SECTION 0 0,0 1,0"])
  expect client.stretch_to("1 0,0 1,0") == "add=0 remove=0"
  expect client.stretch_to("2 0,0 1,0") == "add=3 remove=0"
}

test "sections may be exactly the limit apart, and the survey resumes after a wider gap" {
  var client = Client(["DESIGN 0,1 10,1", "LAYERS sand", "GAP 50"])
  client.accept(["SECTION 0 0,0 10,0"])
  expect client.stretch_to("50 0,0 10,0") == "add=500 remove=0"
  expect client.stretch_to("100.001 0,-1 10,-1") == "add=0 remove=0"
  expect client.stretch_to("110.001 0,-1 10,-1") == "add=200 remove=0"
}

test "a short section limits the volume on both its sides to the offsets that it covers" {
  var client = Client(["DESIGN 0,1 100,1", "LAYERS sand", "GAP 100"])
  client.accept(["SECTION 0 0,0 100,0"])
  expect client.stretch_to("10 0,0 40,0") == "add=400 remove=0"
  expect client.stretch_to("20 30,0 100,0") == "add=100 remove=0"
  expect client.stretch_to("30 0,0 30,0") == "add=0 remove=0"
}

test "the largest site doesn't overflow" {
  var client = Client(["DESIGN -100000,1000 100000,1000", "LAYERS sand", "GAP 20000000"])
  client.accept(["SECTION -10000000 -100000,-1000 100000,-1000"])
  expect client.stretch_to("10000000 -100000,-1000 100000,-1000") == "add=8000000000000000 remove=0"
}

test "a wide gap leaves the whole width of the design unsurveyed" {
  var client = Client(["DESIGN -10,1 10,1", "LAYERS sand", "GAP 50"])
  expect client.ask("UNSURVEYED", "0 -10,0 10,0") == []
  expect client.ask("UNSURVEYED", "50 -10,0 10,0") == []
  expect client.ask("UNSURVEYED", "100.5 -10,0 10,0") == ["chainage=50..100.5 offset=-10..10"]
  expect client.ask("TOTAL", "101.5 -10,0 10,0")
    == ["add=20 remove=0 running_add=1020 running_remove=0 running_unsurveyed=1010"]
}

test "a hole or a short end in a section is unsurveyed on both its sides" {
  var client = Client(["DESIGN 0,1 60,1", "LAYERS sand", "GAP 20"])
  whole = "0,0 20,0 40,0 60,0"
  client.accept(["SECTION 0 {whole}"])
  expect client.ask("UNSURVEYED", "10 0,0 10,0 40,0 55,0")
    == ["chainage=0..10 offset=10..40", "chainage=0..10 offset=55..60"]
  expect client.ask("UNSURVEYED", "20 {whole}")
    == ["chainage=10..20 offset=10..40", "chainage=10..20 offset=55..60"]
  expect client.ask("UNSURVEYED", "30 {whole}") == []
}

test "the smallest unsurveyed patch shows in the total" {
  var client = Client(["DESIGN 0,1 10,1", "LAYERS sand", "GAP 100"])
  client.accept(["SECTION 0 0,0 10,0"])
  expect client.ask("TOTAL", "0.001 0.001,0 10,0")[0].ends_with(" running_unsurveyed=1")
}

test "a crossing is where the ground changes sides, and touching the design isn't one" {
  var client = Client(["DESIGN -50,0 50,0", "LAYERS sand", "GAP 20"])
  expect client.ask("CROSSING", "0 -10,-2 0,1 10,-1") == ["offset=-3.333", "offset=5"]
  expect client.ask("CROSSING", "1 0,-1 10,0 20,1") == ["offset=10"]
  expect client.ask("CROSSING", "2 0,-1 10,0 20,-1") == []
  expect client.ask("CROSSING", "3 0,0 10,1 20,0") == []
  expect client.ask("CROSSING", "4 0,-1 10,0 20,0 30,1") == ["offset=20"]
}

test "the ground can cross at a wall, but not in a hole in the survey" {
  var client = Client(["DESIGN 0,3 10,3 10,-5 60,-5", "LAYERS sand", "GAP 20"])
  expect client.ask("CROSSING", "0 0,0 20,0 50,-9 60,-9") == ["offset=10"]
}

test "a crossing is on the nearest millimeter, even where the lines are nearly parallel" {
  var client = Client(["DESIGN 0,0 90000,0.001", "LAYERS sand", "GAP 90000"])
  expect client.ask("CROSSING", "0 30000,0 60000,0.001") == ["offset=45000"]

  // The ground dips under the design by much less than a nanometer.
  expect client.ask("CROSSING", "1 0,0.001 0.001,0 10,0.001") == ["offset=0.001", "offset=0.001"]
}

test "a crossing that's halfway between two millimeters rounds up" {
  var client = Client(["DESIGN 0,0 3,1", "LAYERS sand", "GAP 100"])
  expect client.ask("CROSSING", "0 1,0.333 1.001,0.334") == ["offset=1.001"]
}

test "ground that's built to a sloping design needs no work, wherever it was measured" {
  var client = Client(["DESIGN 0,0 21,-7", "LAYERS sand", "GAP 100"])
  client.accept(["SECTION 0 0,0 0.003,-0.001 6,-2 21,-7"])
  expect client.send("SECTION 100 -3,1 9,-3 24,-8").lines() == [
    "AREA sand add=0 remove=0",
    "LAYER sand add=0 remove=0 running_add=0 running_remove=0",
    "TOTAL add=0 remove=0 running_add=0 running_remove=0 running_unsurveyed=0",
    "OK",
  ]
}

test "a stretch in two reaches is measured against each one's design" {
  var client = bank_and_quay()
  expect client.send("SECTION 10 0,-2 20,-2").lines() == [
    "AREA sand add=20 remove=0",
    "AREA topping add=20 remove=0",
    "UNSURVEYED chainage=0..10 offset=0..10",
    "LAYER sand add=0 remove=0 running_add=0 running_remove=0",
    "LAYER topping add=0 remove=0 running_add=0 running_remove=0",
    "TOTAL add=0 remove=0 running_add=0 running_remove=0 running_unsurveyed=100",
    "OK",
  ]
  expect client.send("SECTION 50 0,-4 20,-4").lines() == [
    "AREA sand add=80 remove=0",
    "AREA topping add=80 remove=0",
    "LAYER sand add=1800 remove=0 running_add=1800 running_remove=0",
    "LAYER topping add=2000 remove=0 running_add=2000 running_remove=0",
    "TOTAL add=3800 remove=0 running_add=3800 running_remove=0 running_unsurveyed=100",
    "OK",
  ]
}

test "the gap limit is on the distance between the sections, however short the parts" {
  var client = bank_and_quay()
  client.accept(["SECTION 0 0,-2 20,-2"])
  expect client.send("SECTION 60 0,-4 20,-4").lines()[2..] == [
    "UNSURVEYED chainage=0..30 offset=0..10",
    "UNSURVEYED chainage=30..60 offset=0..20",
    "LAYER sand add=0 remove=0 running_add=0 running_remove=0",
    "LAYER topping add=0 remove=0 running_add=0 running_remove=0",
    "TOTAL add=0 remove=0 running_add=0 running_remove=0 running_unsurveyed=900",
    "OK",
  ]
}

test "a section may be wide enough for its own reach, and too short for the next" {
  var client = bank_and_quay()
  client.accept(["SECTION 0 0,-2 15,-2"])
  expect client.send("SECTION 50 0,-4 20,-4").lines()[2..] == [
    "UNSURVEYED chainage=30..50 offset=15..20",
    "LAYER sand add=1800 remove=0 running_add=1800 running_remove=0",
    "LAYER topping add=1800 remove=0 running_add=1800 running_remove=0",
    "TOTAL add=3600 remove=0 running_add=3600 running_remove=0 running_unsurveyed=100",
    "OK",
  ]
}

test "where two reaches meet, a section shows the later, and ends a stretch in the earlier" {
  var client = bank_and_quay()
  expect client.ask("UNSURVEYED", "0 0,-2 20,-2") == []
  expect client.send("SECTION 30 0,-2 20,-2").lines() == [
    "AREA sand add=40 remove=0",
    "AREA topping add=80 remove=0",
    "LAYER sand add=600 remove=0 running_add=600 running_remove=0",
    "LAYER topping add=600 remove=0 running_add=600 running_remove=0",
    "TOTAL add=1200 remove=0 running_add=1200 running_remove=0 running_unsurveyed=0",
    "OK",
  ]
}

test "shore outside the reaches counts for nothing, but a section there is still a neighbor" {
  var client =
    Client(["REACH fill 0 10 0,1 10,1", "REACH cut 20 30 0,-1 10,-1", "LAYERS all", "GAP 50"])
  expect client.ask("AREA", "-5 0,0 10,0") == ["all add=0 remove=0"]
  expect client.send("SECTION 30 0,0 10,0").lines() == [
    "AREA all add=0 remove=10",
    "LAYER all add=100 remove=100 running_add=100 running_remove=100",
    "TOTAL add=100 remove=100 running_add=100 running_remove=100 running_unsurveyed=0",
    "OK",
  ]
  expect client.ask("CROSSING", "31 0,-5 10,5") == []
}

test "a first section lists every part before it, and patches aren't joined across reaches" {
  var client = Client(["REACH a 0 1 0,1 5,1", "REACH b 1 2 0,1 5,1", "LAYERS all", "GAP 50"])
  expect client.ask("UNSURVEYED", "3 0,0 5,0")
    == ["chainage=0..1 offset=0..5", "chainage=1..2 offset=0..5"]
}

test "reaches come in order, without DESIGN, until a section is accepted" {
  var client = bank_and_quay()
  expect client.refusal("REACH x 90 120 0,1 5,1") == "reach_order"
  expect client.refusal("REACH x 120 120 0,1 5,1") == "reach_order"
  expect client.refusal("REACH bank 100 120 0,1 5,1") == "same_name"
  expect client.refusal("DESIGN 0,1 5,1") == "already_set"
  expect client.refusal("SECTION 0 0,0") == "no_width"
  expect client.refusal("SUMMARY all") == "bad_arguments"
  expect client.send("SUMMARY")
    .ends_with("\nSITE add=0 remove=0 unsurveyed=1700\nREFUSED lines=5\nOK\n")
  expect client.send("REACH x 100 120 0,1 5,1") == "OK\n"
  expect client.send("SUMMARY")
    .ends_with("\nSITE add=0 remove=0 unsurveyed=1800\nREFUSED lines=5\nOK\n")
  client.accept(["SECTION 0 0,0 5,0"])
  expect client.refusal("REACH y 120 130 0,1 5,1") == "already_set"

  var uniform = Client(["DESIGN 0,1 5,1"])
  expect uniform.refusal("REACH x 0 10 0,1 5,1") == "already_set"
}

test "a summary waits for the whole plan" {
  var client = Client()
  for line in ["REACH a 0 1 0,1 5,1", "GAP 50", "LAYERS all"] {
    expect client.refusal("SUMMARY") == "no_plan"
    expect client.send(line) == "OK\n"
  }

  expect client.send("SUMMARY").ends_with("OK\n")
}

test "a summary has each reach's volumes and what's left of it, and changes nothing" {
  var client = bank_and_quay()
  client.accept(["SECTION 10 0,-2 20,-2", "SECTION 50 0,-4 20,-4"])
  for _ in 0..2 {
    expect client.send("SUMMARY").lines() == [
      "VOLUME bank sand add=600 remove=0",
      "VOLUME bank topping add=400 remove=0",
      "SUBTOTAL bank add=1000 remove=0 unsurveyed=100",
      "VOLUME quay sand add=1200 remove=0",
      "VOLUME quay topping add=1600 remove=0",
      "SUBTOTAL quay add=2800 remove=0 unsurveyed=1000",
      "SITE add=3800 remove=0 unsurveyed=1100",
      "OK",
    ]
  }
}

test "the reaches' volumes are rounded so that they add up to the running volume" {
  var client = Client([
    "REACH a 0 1 0,0.4 1,0.4",
    "REACH b 1 2 0,0.4 1,0.4",
    "REACH c 2 3 0,0.4 1,0.4",
    "LAYERS all",
    "GAP 5",
  ])
  client.accept(["SECTION 0 0,0 1,0", "SECTION 3 0,0 1,0"])
  expect client.send("SUMMARY").lines().filter(line => not line.starts_with("SUBTOTAL ")) == [
    "VOLUME a all add=0 remove=0",
    "VOLUME b all add=1 remove=0",
    "VOLUME c all add=0 remove=0",
    "SITE add=1 remove=0 unsurveyed=0",
    "OK",
  ]
}

test "with DESIGN, a summary has one reach, from the first section to the last" {
  var client = Client(["DESIGN 0,4 60,4 100,-6", "LAYERS sand 0 topping", "GAP 50"])
  for section in ["0 0,-2 50,-4 100,-4", "25 0,-3 50,-5 100,-2"] {
    expect client.send("SUMMARY").contains("\nSUBTOTAL design add=0 remove=0 unsurveyed=0\n")
    client.accept(["SECTION {section}"])
  }

  client.accept(["SECTION 100 0,-3 50,-5 100,-7"])
  expect client.send("SUMMARY").lines() == [
    "VOLUME design sand add=7685 remove=423",
    "VOLUME design topping add=6800 remove=0",
    "SUBTOTAL design add=14485 remove=423 unsurveyed=7500",
    "SITE add=14485 remove=423 unsurveyed=7500",
    "OK",
  ]
}

test "the largest reach doesn't overflow" {
  var client =
    Client(["REACH all -10000000 10000000 -100000,1000 100000,1000", "LAYERS sand", "GAP 20000000"])
  expect client.send("SUMMARY").contains("\nSITE add=0 remove=0 unsurveyed=4000000000000\n")
  client.accept([
    "SECTION -10000000 -100000,-1000 100000,-1000",
    "SECTION 10000000 -100000,-1000 100000,-1000",
  ])
  expect client.send("SUMMARY").contains("\nSITE add=8000000000000000 remove=0 unsurveyed=0\n")
  expect client.orders("100") == List.filled(3, 16_000_000_000_000_000)
}

test "an order is the summary, with the percentage on top of each line's volume to add" {
  var client = surveyed_bank_and_quay()
  expect client.send("ORDER 10").lines() == [
    "VOLUME bank sand add=600 remove=0 order=660",
    "VOLUME bank topping add=400 remove=0 order=440",
    "SUBTOTAL bank add=1000 remove=0 unsurveyed=100 order=1100",
    "VOLUME quay sand add=1200 remove=0 order=1320",
    "VOLUME quay topping add=1600 remove=0 order=1760",
    "SUBTOTAL quay add=2800 remove=0 unsurveyed=1000 order=3080",
    "SITE add=3800 remove=0 unsurveyed=1100 order=4180",
    "OK",
  ]
}

test "a percentage applies to one reply, and isn't remembered" {
  var client = surveyed_bank_and_quay()
  summary = client.send("SUMMARY")
  expect client.orders("12.5") == [675, 450, 1125, 1350, 1800, 3150, 4275]
  expect client.orders("100") == [1200, 800, 2000, 2400, 3200, 5600, 7600]
  expect client.orders("0") == [600, 400, 1000, 1200, 1600, 2800, 3800]
  expect client.send("SUMMARY") == summary
  expect not summary.contains("order")
}

test "nothing is ordered for a reach with nothing to add" {
  var client =
    Client(["REACH fill 0 10 0,1 10,1", "REACH cut 20 30 0,-1 10,-1", "LAYERS all", "GAP 50"])
  client.accept(["SECTION -5 0,0 10,0", "SECTION 30 0,0 10,0"])
  expect client.send("ORDER 15").lines() == [
    "VOLUME fill all add=100 remove=0 order=115",
    "SUBTOTAL fill add=100 remove=0 unsurveyed=0 order=115",
    "VOLUME cut all add=0 remove=100 order=0",
    "SUBTOTAL cut add=0 remove=100 unsurveyed=0 order=0",
    "SITE add=100 remove=100 unsurveyed=0 order=115",
    "OK",
  ]
}

test "with DESIGN, the site's order is rounded up, and the survey carries on" {
  var client = Client(["DESIGN 0,1 10,1", "LAYERS sand", "GAP 50"])
  client.accept(["SECTION 0 0,0 10,0", "SECTION 10 0,0 10,0"])
  expect client.send("ORDER 7").contains("\nSITE add=100 remove=0 unsurveyed=0 order=107\n")
  expect client.send("ORDER 7.001").contains("\nSITE add=100 remove=0 unsurveyed=0 order=108\n")
  expect client.ask("TOTAL", "20 0,0 10,0")
    == ["add=100 remove=0 running_add=200 running_remove=0 running_unsurveyed=0"]
}

test "before any section, there's nothing to order, and more reaches may still come" {
  var client = bank_and_quay()
  expect client.orders("10") == List.filled(7, 0)
  expect client.send("ORDER 10").ends_with("\nSITE add=0 remove=0 unsurveyed=1700 order=0\nOK\n")
  expect client.send("REACH x 100 120 0,1 5,1") == "OK\n"
}

test "layers and names may be at their limits, and a reach may have a layer's name" {
  var client = Client()
  expect client.refusal("LAYERS a 1000 b") == "layer_order"
  expect client.refusal("LAYERS a -1000 b") == "layer_order"
  client.accept([
    "LAYERS sand 999.999 abcdefghijklmnopqrstuvwxyz_-0123",
    "GAP 1000",
    "REACH sand 0 10 0,1000 1000,1000",
    "SECTION 0 0,999 1000,999",
    "SECTION 10 0,999 1000,999",
  ])
  expect client.send("SUMMARY").lines() == [
    "VOLUME sand sand add=9990 remove=0",
    "VOLUME sand abcdefghijklmnopqrstuvwxyz_-0123 add=10 remove=0",
    "SUBTOTAL sand add=10000 remove=0 unsurveyed=0",
    "SITE add=10000 remove=0 unsurveyed=0",
    "REFUSED lines=2",
    "OK",
  ]
}

test "meters may have a sign and an exponent" {
  var client = Client(["DESIGN +0,1e0 1e1,+1.0000", "LAYERS sand", "GAP 5e1", "SECTION 0 0,0 10,0"])
  expect client.refusal("SECTION 1e16 0,0 10,0") == "bad_number"
  expect client.refusal("SECTION 1e15 0,0 10,0") == "out_of_range"
  expect client.send("SECTION 1.5e1 0,0 10,-0").ends_with(
    "\nTOTAL add=150 remove=0 running_add=150 running_remove=0 running_unsurveyed=0\nOK\n"
  )
}

test "a summary rounds up each reach's unsurveyed area" {
  var client = Client(["LAYERS sand", "GAP 50", "REACH a 0 1 0,1 0.4,1", "REACH b 1 2 0,1 0.4,1"])
  expect client.send("SECTION 2 0,0 1,0").ends_with(" running_unsurveyed=1\nOK\n")
  expect client.send("SUMMARY").lines() == [
    "VOLUME a sand add=0 remove=0",
    "SUBTOTAL a add=0 remove=0 unsurveyed=1",
    "VOLUME b sand add=0 remove=0",
    "SUBTOTAL b add=0 remove=0 unsurveyed=1",
    "SITE add=0 remove=0 unsurveyed=2",
    "OK",
  ]
}

test "a section that misses the design is accepted, and no volume is carried past it" {
  var client = Client(["DESIGN 0,1 10,1", "LAYERS sand", "GAP 50", "SECTION 0 0,0 10,0"])
  expect client.send("SECTION 10 20,0 30,0").lines()[1..] == [
    "UNSURVEYED chainage=0..10 offset=0..10",
    "LAYER sand add=0 remove=0 running_add=0 running_remove=0",
    "TOTAL add=0 remove=0 running_add=0 running_remove=0 running_unsurveyed=100",
    "OK",
  ]
  expect client.send("SECTION 20 0,0 10,0").lines()[1..] == [
    "UNSURVEYED chainage=10..20 offset=0..10",
    "LAYER sand add=0 remove=0 running_add=0 running_remove=0",
    "TOTAL add=0 remove=0 running_add=0 running_remove=0 running_unsurveyed=200",
    "OK",
  ]
  client.accept(["SECTION 30 0,0 10,0"])
  expect client.send("ORDER 10").ends_with("\nSITE add=100 remove=0 unsurveyed=200 order=110\nOK\n")
}

test "a vertical spike isn't a crossing, but a step to the other side is" {
  var client = Client(["DESIGN 0,0 20,0", "LAYERS sand", "GAP 50"])
  expect client.send("SECTION 0 0,-1 10,-1 10,2 10,-1 20,-1").lines() == [
    "AREA sand add=20 remove=0",
    "LAYER sand add=0 remove=0 running_add=0 running_remove=0",
    "TOTAL add=0 remove=0 running_add=0 running_remove=0 running_unsurveyed=0",
    "OK",
  ]
  expect client.send("SECTION 10 0,-1 10,-1 10,2 20,2").lines() == [
    "CROSSING offset=10",
    "AREA sand add=10 remove=20",
    "LAYER sand add=150 remove=100 running_add=150 running_remove=100",
    "TOTAL add=150 remove=100 running_add=150 running_remove=100 running_unsurveyed=0",
    "OK",
  ]
}

test "a reach with several faults is refused for the line's own first" {
  var client = Client(["LAYERS sand", "GAP 50", "REACH a 0 10 0,1 10,1"])
  expect client.refusal("REACH a 5 20 0,1 10,1") == "reach_order"
  expect client.refusal("REACH a 10 20 0,1 10,1") == "same_name"
  client.accept(["SECTION 0 0,0 10,0"])
  expect client.refusal("REACH a 5 20 0,1 10,1") == "already_set"
  expect client.refusal("REACH a 20 5 0,1 x") == "reach_order"
  expect client.refusal("REACH a 5 20 0,1 x") == "bad_point"
  expect client.send("SUMMARY")
    .ends_with("\nSITE add=0 remove=0 unsurveyed=100\nREFUSED lines=5\nOK\n")
}
