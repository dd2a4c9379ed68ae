fn line_for(destination: Destination, copies: Int) -> List<u8> {
  Slip { number: 3, destination, copies }.line()
}

test "a slip's line gives its number, its destination and its count" {
  route = Route { region: "VT", town: "05401", code: "C002" }
  town = Town { region: "VT", code: "05401" }
  expect line_for(:route(route), 50) == "Bundle 3: ROUTE VT/05401/C002, 50 copies"
  expect line_for(:town(town), 12) == "Bundle 3: TOWN VT/05401, 12 copies"
  expect line_for(:mixed("VT"), 10) == "Bundle 3: MIXED VT, 10 copies"
  expect line_for(:mixed(none), 1) == "Bundle 3: MIXED, 1 copy"
}

test "a slip's count has commas, and its number has none" {
  expect line_for(:mixed(none), 999) == "Bundle 3: MIXED, 999 copies"
  expect Slip { number: 1000, destination: :mixed(none), copies: 1000 }.line()
    == "Bundle 1000: MIXED, 1,000 copies"
  expect Slip { number: 1_234_567, destination: :mixed(none), copies: 1_000_001 }.line()
    == "Bundle 1234567: MIXED, 1,000,001 copies"
}

test "a slip's line keeps empty codes, spaces and accents, but escapes a slash" {
  expect line_for(:mixed(""), 2) == "Bundle 3: MIXED , 2 copies"
  expect line_for(:town(Town { region: " vd", code: "Écublens/1" }), 2)
    == "Bundle 3: TOWN  vd/Écublens%2F1, 2 copies"
}

test "every byte is written by the same rule in route, town and mixed slips" {
  for byte in 0..256 {
    code: Code = [u8(byte)]
    is_escaped = byte < 32 or "/%\x7F".bytes.contains(code)
    written: List<u8> = if is_escaped { code.percent_encode().into_bytes() } else { code }
    expect line_for(:route(Route { region: code, town: code, code }), 1)
      == concat(["Bundle 3: ROUTE ", written, "/", written, "/", written, ", 1 copy"])
    expect line_for(:town(Town { region: code, code }), 1)
      == concat(["Bundle 3: TOWN ", written, "/", written, ", 1 copy"])
    expect line_for(:mixed(code), 1) == concat(["Bundle 3: MIXED ", written, ", 1 copy"])
  }
}

test "a tag's line is written as a slip's is, with a count of bundles too" {
  town = Town { region: "NH", code: "03301" }
  route = Route { region: "N\n", town: "T/U", code: "\xC9%" }
  expect Tag { number: 2, destination: :town(town), bundles: 3, copies: 41 }.line()
    == "Sack 2: TOWN NH/03301, 3 bundles, 41 copies"
  expect Tag { number: 3, destination: :mixed(none), bundles: 1, copies: 1 }.line()
    == "Sack 3: MIXED, 1 bundle, 1 copy"
  expect Tag { number: 1000, destination: :route(route), bundles: 1000, copies: 2000 }.line()
    == "Sack 1000: ROUTE N%0A/T%2FU/\xC9%25, 1,000 bundles, 2,000 copies"
}
