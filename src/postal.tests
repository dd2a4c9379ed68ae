fn at(region: [u8], town: [u8], code: [u8]) -> Route { Route { region, town, code } }

test "postal order goes by region, then town, then route, byte by byte" {
  expect at("A", "Z", "Z") < at("B", "A", "A")
  expect at("A", "A", "Z") < at("A", "B", "A")
  expect at("A", "A", "R10") < at("A", "A", "R2")
  expect at("A", "Z", "") < at("AB", "", "")
  expect at("A", "Zug", "1") < at("A", "Écublens", "1")
}

test "bytes compare as 0 to 255, and a code comes before any longer one that begins with it" {
  for low in 0..256 {
    expect at("A", "A", "C") < at("A", "A", ['C', u8(low)])
    for high in low + 1..256 {
      expect at("A", "A", [u8(low), 255]) < at("A", "A", [u8(high)])
    }
  }
}
