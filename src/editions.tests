test "an entry matches whole words in a row, whatever their case and punctuation" {
  found = each("Road report for Dec 15", "ROAD-REPORT", "Local / The road\nreport: icy")
  expect entry_of(found, [each("road report", " Road, report!")]) == 0

  missed = each("Road reports", "Railroad report", "Road and ice report", "Report: road", "")
  expect entry_of(missed, ["road report"]) is none
  expect entry_of("Highway 25", ["highway 2"]) is none and entry_of("CAFÉ 2", ["café 2"]) == 0
}

test "the first entry that matches counts" {
  expect entry_of("Forecast and road report", ["ice", "road report", "forecast"]) == 1
}

test "an entry needs a letter or a digit" {
  expect Entry.of(each("", " ", "--")) is none and Entry.of(each("2", "é", "from:")) is not none
}
