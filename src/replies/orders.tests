// The replies to ORDER.
import ./client { Client, bank_and_quay, surveyed_bank_and_quay }

test "an order is the summary, with the percentage on top of each line's volume to add" {
  var client = surveyed_bank_and_quay()
  expect client.send("ORDER 10").lines() == [
    "VOLUME bank sand add=600 remove=0 order=660",
    "VOLUME bank topping add=400 remove=0 order=440",
    "SUBTOTAL bank add=1000 remove=0 unsurveyed=100 order=1100",
    "VOLUME quay sand add=1200 remove=0 order=1320",
    "VOLUME quay topping add=1600 remove=0 order=1760",
    "SUBTOTAL quay add=2800 remove=0 unsurveyed=1000 order=3080",
    "SITE add=3800 remove=0 unsurveyed=1100 order=4180",
    "OK",
  ]
}

test "a percentage applies to one reply, and isn't remembered" {
  var client = surveyed_bank_and_quay()
  summary = client.send("SUMMARY")
  expect client.orders("12.5") == [675, 450, 1125, 1350, 1800, 3150, 4275]
  expect client.orders("100") == [1200, 800, 2000, 2400, 3200, 5600, 7600]
  expect client.orders("0") == [600, 400, 1000, 1200, 1600, 2800, 3800]
  expect client.send("SUMMARY") == summary
  expect not summary.contains("order")
}

test "nothing is ordered for a reach with nothing to add" {
  var client =
    Client(["REACH fill 0 10 0,1 10,1", "REACH cut 20 30 0,-1 10,-1", "LAYERS all", "GAP 50"])
  client.accept(["SECTION -5 0,0 10,0", "SECTION 30 0,0 10,0"])
  expect client.send("ORDER 15").lines() == [
    "VOLUME fill all add=100 remove=0 order=115",
    "SUBTOTAL fill add=100 remove=0 unsurveyed=0 order=115",
    "VOLUME cut all add=0 remove=100 order=0",
    "SUBTOTAL cut add=0 remove=100 unsurveyed=0 order=0",
    "SITE add=100 remove=100 unsurveyed=0 order=115",
    "OK",
  ]
}

test "with DESIGN, the site's order is rounded up, and the survey carries on" {
  var client = Client(["DESIGN 0,1 10,1", "LAYERS sand", "GAP 50"])
  client.accept(["SECTION 0 0,0 10,0", "SECTION 10 0,0 10,0"])
  expect client.send("ORDER 7").contains("\nSITE add=100 remove=0 unsurveyed=0 order=107\n")
  expect client.send("ORDER 7.001").contains("\nSITE add=100 remove=0 unsurveyed=0 order=108\n")
  expect client.ask("TOTAL", "20 0,0 10,0")
    == ["add=100 remove=0 running_add=200 running_remove=0 running_unsurveyed=0"]
}

test "before any section, there's nothing to order, and more reaches may still come" {
  var client = bank_and_quay()
  expect client.orders("10") == List.filled(7, 0)
  expect client.send("ORDER 10").ends_with("\nSITE add=0 remove=0 unsurveyed=1700 order=0\nOK\n")
  expect client.send("REACH x 100 120 0,1 5,1") == "OK\n"
}
