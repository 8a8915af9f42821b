// README.md's first example. Its second is `surveyed_bank_and_quay`, in summaries.tests.
import ./client { Client }

test "the first survey in README.md gets the replies that it shows" {
  var client = Client(["DESIGN 0,4 60,4 100,-6", "LAYERS sand 0 topping", "GAP 50"])
  client.accept(["SECTION 0 0,-2 50,-4 100,-4"])
  expect client.send("SECTION 25 0,-3 50,-5 100,-2").lines() == [
    "CROSSING offset=87.097",
    "AREA sand add=328.806 remove=25.806",
    "AREA topping add=272 remove=0",
    "LAYER sand add=7685 remove=423 running_add=7685 running_remove=423",
    "LAYER topping add=6800 remove=0 running_add=6800 running_remove=0",
    "TOTAL add=14485 remove=423 running_add=14485 running_remove=423 running_unsurveyed=0",
    "OK",
  ]
  expect client.send("SECTION 100 0,-3 50,-5 100,-7").lines().last_items(5) == [
    "UNSURVEYED chainage=25..100 offset=0..100",
    "LAYER sand add=0 remove=0 running_add=7685 running_remove=423",
    "LAYER topping add=0 remove=0 running_add=6800 running_remove=0",
    "TOTAL add=0 remove=0 running_add=14485 running_remove=423 running_unsurveyed=7500",
    "OK",
  ]
  expect client.send("ORDER 10").lines() == [
    "VOLUME design sand add=7685 remove=423 order=8454",
    "VOLUME design topping add=6800 remove=0 order=7480",
    "SUBTOTAL design add=14485 remove=423 unsurveyed=7500 order=15934",
    "SITE add=14485 remove=423 unsurveyed=7500 order=15934",
    "OK",
  ]
  expect client.send("END") == "OK\n"
}
