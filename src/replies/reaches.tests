// Sections and stretches where the design changes along the shore.
import ./client { Client, bank_and_quay }

test "a stretch in two reaches is measured against each one's design" {
  var client = bank_and_quay()
  expect client.send("SECTION 10 0,-2 20,-2").lines() == [
    "AREA sand add=20 remove=0",
    "AREA topping add=20 remove=0",
    "UNSURVEYED chainage=0..10 offset=0..10",
    "LAYER sand add=0 remove=0 running_add=0 running_remove=0",
    "LAYER topping add=0 remove=0 running_add=0 running_remove=0",
    "TOTAL add=0 remove=0 running_add=0 running_remove=0 running_unsurveyed=100",
    "OK",
  ]
  expect client.send("SECTION 50 0,-4 20,-4").lines() == [
    "AREA sand add=80 remove=0",
    "AREA topping add=80 remove=0",
    "LAYER sand add=1800 remove=0 running_add=1800 running_remove=0",
    "LAYER topping add=2000 remove=0 running_add=2000 running_remove=0",
    "TOTAL add=3800 remove=0 running_add=3800 running_remove=0 running_unsurveyed=100",
    "OK",
  ]
}

test "the gap limit is on the distance between the sections, however short the parts" {
  var client = bank_and_quay()
  client.accept(["SECTION 0 0,-2 20,-2"])
  expect client.send("SECTION 60 0,-4 20,-4").lines()[2..] == [
    "UNSURVEYED chainage=0..30 offset=0..10",
    "UNSURVEYED chainage=30..60 offset=0..20",
    "LAYER sand add=0 remove=0 running_add=0 running_remove=0",
    "LAYER topping add=0 remove=0 running_add=0 running_remove=0",
    "TOTAL add=0 remove=0 running_add=0 running_remove=0 running_unsurveyed=900",
    "OK",
  ]
}

test "a section may be wide enough for its own reach, and too short for the next" {
  var client = bank_and_quay()
  client.accept(["SECTION 0 0,-2 15,-2"])
  expect client.send("SECTION 50 0,-4 20,-4").lines()[2..] == [
    "UNSURVEYED chainage=30..50 offset=15..20",
    "LAYER sand add=1800 remove=0 running_add=1800 running_remove=0",
    "LAYER topping add=1800 remove=0 running_add=1800 running_remove=0",
    "TOTAL add=3600 remove=0 running_add=3600 running_remove=0 running_unsurveyed=100",
    "OK",
  ]
}

test "where two reaches meet, a section shows the later, and ends a stretch in the earlier" {
  var client = bank_and_quay()
  expect client.ask("UNSURVEYED", "0 0,-2 20,-2") == []
  expect client.send("SECTION 30 0,-2 20,-2").lines() == [
    "AREA sand add=40 remove=0",
    "AREA topping add=80 remove=0",
    "LAYER sand add=600 remove=0 running_add=600 running_remove=0",
    "LAYER topping add=600 remove=0 running_add=600 running_remove=0",
    "TOTAL add=1200 remove=0 running_add=1200 running_remove=0 running_unsurveyed=0",
    "OK",
  ]
}

test "shore outside the reaches counts for nothing, but a section there is still a neighbor" {
  var client =
    Client(["REACH fill 0 10 0,1 10,1", "REACH cut 20 30 0,-1 10,-1", "LAYERS all", "GAP 50"])
  expect client.ask("AREA", "-5 0,0 10,0") == ["all add=0 remove=0"]
  expect client.send("SECTION 30 0,0 10,0").lines() == [
    "AREA all add=0 remove=10",
    "LAYER all add=100 remove=100 running_add=100 running_remove=100",
    "TOTAL add=100 remove=100 running_add=100 running_remove=100 running_unsurveyed=0",
    "OK",
  ]
  expect client.ask("CROSSING", "31 0,-5 10,5") == []
}

test "a first section lists every part before it, and patches aren't joined across reaches" {
  var client = Client(["REACH a 0 1 0,1 5,1", "REACH b 1 2 0,1 5,1", "LAYERS all", "GAP 50"])
  expect client.ask("UNSURVEYED", "3 0,0 5,0")
    == ["chainage=0..1 offset=0..5", "chainage=1..2 offset=0..5"]
}
