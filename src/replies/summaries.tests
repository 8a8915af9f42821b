// The replies to SUMMARY.
import ./client { Client, surveyed_bank_and_quay }

test "a summary has each reach's volumes and what's left of it, and changes nothing" {
  var client = surveyed_bank_and_quay()
  for _ in 0..2 {
    expect client.send("SUMMARY").lines() == [
      "VOLUME bank sand add=600 remove=0",
      "VOLUME bank topping add=400 remove=0",
      "SUBTOTAL bank add=1000 remove=0 unsurveyed=100",
      "VOLUME quay sand add=1200 remove=0",
      "VOLUME quay topping add=1600 remove=0",
      "SUBTOTAL quay add=2800 remove=0 unsurveyed=1000",
      "SITE add=3800 remove=0 unsurveyed=1100",
      "OK",
    ]
  }
}

test "with DESIGN, a summary has one reach, from the first section to the last" {
  var client = Client(["DESIGN 0,4 60,4 100,-6", "LAYERS sand 0 topping", "GAP 50"])
  for section in ["0 0,-2 50,-4 100,-4", "25 0,-3 50,-5 100,-2"] {
    expect client.send("SUMMARY").contains("\nSUBTOTAL design add=0 remove=0 unsurveyed=0\n")
    client.accept(["SECTION {section}"])
  }

  client.accept(["SECTION 100 0,-3 50,-5 100,-7"])
  expect client.send("SUMMARY").lines() == [
    "VOLUME design sand add=7685 remove=423",
    "VOLUME design topping add=6800 remove=0",
    "SUBTOTAL design add=14485 remove=423 unsurveyed=7500",
    "SITE add=14485 remove=423 unsurveyed=7500",
    "OK",
  ]
}

test "the reaches' volumes are rounded so that they add up to the running volume" {
  var client = Client([
    "REACH a 0 1 0,0.4 1,0.4",
    "REACH b 1 2 0,0.4 1,0.4",
    "REACH c 2 3 0,0.4 1,0.4",
    "LAYERS all",
    "GAP 5",
  ])
  client.accept(["SECTION 0 0,0 1,0", "SECTION 3 0,0 1,0"])
  expect client.send("SUMMARY").lines().filter(line => not line.starts_with("SUBTOTAL ")) == [
    "VOLUME a all add=0 remove=0",
    "VOLUME b all add=1 remove=0",
    "VOLUME c all add=0 remove=0",
    "SITE add=1 remove=0 unsurveyed=0",
    "OK",
  ]
}

test "a summary rounds up each reach's unsurveyed area" {
  var client = Client(["LAYERS sand", "GAP 50", "REACH a 0 1 0,1 0.4,1", "REACH b 1 2 0,1 0.4,1"])
  expect client.send("SECTION 2 0,0 1,0").ends_with(" running_unsurveyed=1\nOK\n")
  expect client.send("SUMMARY").lines() == [
    "VOLUME a sand add=0 remove=0",
    "SUBTOTAL a add=0 remove=0 unsurveyed=1",
    "VOLUME b sand add=0 remove=0",
    "SUBTOTAL b add=0 remove=0 unsurveyed=1",
    "SITE add=0 remove=0 unsurveyed=2",
    "OK",
  ]
}

test "the largest reach doesn't overflow" {
  var client =
    Client(["REACH all -10000000 10000000 -100000,1000 100000,1000", "LAYERS sand", "GAP 20000000"])
  expect client.send("SUMMARY").contains("\nSITE add=0 remove=0 unsurveyed=4000000000000\n")
  client.accept([
    "SECTION -10000000 -100000,-1000 100000,-1000",
    "SECTION 10000000 -100000,-1000 100000,-1000",
  ])
  expect client.send("SUMMARY").contains("\nSITE add=8000000000000000 remove=0 unsurveyed=0\n")
  expect client.orders("100") == List.filled(3, 16_000_000_000_000_000)
}
