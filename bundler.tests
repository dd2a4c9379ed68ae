import ./src/postal { Town }
import ./tests/helpers { Run, label_for, labels_of, one_each, route_at }

// What each label's push returns.
fn pushes(edit bundler: Bundler, labels: [Label]) -> List<List<Bundle>> {
  labels.map(label => bundler.push(label))
}

// Pushes the labels. None of those calls may return a bundle.
fn hold(edit bundler: Bundler, labels: [Label]) {
  expect pushes(edit bundler, labels).all(bundles => bundles.is_empty())
}

// A whole mailing's bundles.
fn mailed(min: Int, max: Int, labels: [Label]) -> List<Bundle> {
  var bundler = Bundler.new(min, max)
  early = pushes(edit bundler, labels).flat_map(bundles => bundles)
  early + bundler.finish()
}

// The same, for a mailing whose bundles all have to come from the finish.
fn held_to_finish(min: Int, max: Int, labels: [Label]) -> List<Bundle> {
  var bundler = Bundler.new(min, max)
  hold(edit bundler, labels)
  bundler.finish()
}

fn lines(bundles: [Bundle]) -> List<List<u8>> { bundles.map(bundle => bundle.slip.line()) }

fn slips(min: Int, max: Int, runs: [Run]) -> List<List<u8>> {
  lines(mailed(min, max, labels_of(runs)))
}

// ---- Limits ----

test "limits that no bundle could meet are refused" {
  expect Bundler.new(0, 5) fails BadLimits { min: 0, max: 5 }
  expect Bundler.new(6, 5) fails BadLimits { min: 6, max: 5 }
  expect Bundler.new(-2, -1) fails BadLimits { min: -2, max: -1 }
}

test "the largest limits are accepted" {
  top = Int.max_value()
  expect slips(top - 1, top, [("N/1/A", 3)]) == ["Bundle 1: MIXED, 3 copies"]
  expect slips(1, top, [("N/1/A", 3)]) == ["Bundle 1: ROUTE N/1/A, 3 copies"]
}

// ---- The sizes of bundles ----

fn route_sizes(min: Int, max: Int, copies: Int) -> List<Int> {
  mailed(min, max, labels_of([("N/T/A", copies)])).map(bundle => bundle.labels.size)
}

test "a route's last bundles are evened out" {
  expect slips(10, 50, [("N/1/A", 105)]) == [
    "Bundle 1: ROUTE N/1/A, 50 copies",
    "Bundle 2: ROUTE N/1/A, 28 copies",
    "Bundle 3: ROUTE N/1/A, 27 copies",
  ]
}

test "tight limits even out more than the last two bundles" {
  expect slips(10, 12, [("N/1/A", 41)]) == [
    "Bundle 1: ROUTE N/1/A, 11 copies",
    "Bundle 2: ROUTE N/1/A, 10 copies",
    "Bundle 3: ROUTE N/1/A, 10 copies",
    "Bundle 4: ROUTE N/1/A, 10 copies",
  ]
}

test "a route's bundles stay full if the last one has the minimum" {
  expect route_sizes(25, 40, 65) == [40, 25]
  expect route_sizes(25, 40, 66) == [40, 26]
  expect route_sizes(25, 40, 105) == [40, 40, 25]
  expect route_sizes(20, 25, 95) == [25, 25, 25, 20]
}

test "a route's waiting labels are all evened out if its last bundle would be short" {
  expect route_sizes(25, 40, 64) == [32, 32]
  expect route_sizes(10, 50, 55) == [28, 27]

  // The last 70 alone would be tied as 25, 25 and 20.
  expect route_sizes(20, 25, 94) == [24, 24, 23, 23]
}

test "a pool's bundles stay full if the last one has the minimum" {
  (paths, destination) = each(
    (["N/T/A", "N/T/B", "N/T/C"], "TOWN N/T"),
    (["N/T/A", "N/U/A", "N/V/A"], "MIXED N"),
    (["L/T/A", "M/T/A", "N/T/A"], "MIXED"),
  )

  labels = labels_of([(paths[0], 9), (paths[1], 9), (paths[2], 7)])
  bundles = held_to_finish(10, 15, labels)
  expect bundles.map(bundle => bundle.slip.line().utf8_lossy())
    == ["Bundle 1: {destination}, 15 copies", "Bundle 2: {destination}, 10 copies"]
  expect bundles[0].labels == labels[..15] and bundles[1].labels == labels[15..]
}

// ---- Pooling ----

test "a route that can't be divided pools only its leftover" {
  expect slips(10, 12, [("N/1/A", 15), ("N/1/B", 8)])
    == ["Bundle 1: ROUTE N/1/A, 12 copies", "Bundle 2: TOWN N/1, 11 copies"]
}

test "short runs are pooled by town, then by region, then across regions" {
  north: List<Run> = [("N/1/A", 6), ("N/1/B", 20), ("N/1/C", 6), ("N/2/A", 4), ("N/3/A", 7)]
  expect slips(10, 20, north + [("S/1/A", 2), ("W/1/A", 3)]) == [
    "Bundle 1: ROUTE N/1/B, 20 copies",
    "Bundle 2: TOWN N/1, 12 copies",
    "Bundle 3: MIXED N, 11 copies",
    "Bundle 4: MIXED, 5 copies",
  ]
}

test "a pooled route may be split between bundles" {
  labels = labels_of([("N/T/A", 9), ("N/T/B", 9), ("N/T/C", 4)])
  bundles = held_to_finish(10, 15, labels)
  expect lines(bundles) == ["Bundle 1: TOWN N/T, 11 copies", "Bundle 2: TOWN N/T, 11 copies"]
  expect bundles[0].labels == labels[..11] and bundles[1].labels == labels[11..]
}

// ---- Which call returns a bundle ----

// Pushes so many copies to a route, and returns the slips that the last push gives. The earlier
// ones have to give none.
fn slips_on_last(edit bundler: Bundler, path: [u8], copies: Int) -> List<List<u8>> {
  hold(edit bundler, labels_of([(path, copies - 1)]))
  lines(bundler.push(label_for(path)))
}

test "a bundle is returned by the first push that makes it safe" {
  var bundler = Bundler.new(10, 50)
  for at, bundles in pushes(edit bundler, labels_of([("N/1/A", 120)])) {
    expect bundles.size == if at + 1 is 60 | 110 { 1 } else { 0 }
  }

  expect bundler.push(label_for("N/1/B")).map(bundle => bundle.labels.size) == [20]
}

test "a town's bundle goes once its pool has enough, while the town is still open" {
  // With these limits, a full bundle can go when 8 labels are waiting.
  var bundler = Bundler.new(3, 5)
  hold(edit bundler, labels_of([("N/1/A", 2), ("N/1/B", 2), ("N/1/C", 2), ("N/1/D", 2)]))
  expect slips_on_last(edit bundler, "N/1/E", 1) == ["Bundle 1: TOWN N/1, 5 copies"]
  expect slips_on_last(edit bundler, "N/1/E", 7) == ["Bundle 2: ROUTE N/1/E, 5 copies"]
  expect slips_on_last(edit bundler, "N/2/A", 1)
    == ["Bundle 3: ROUTE N/1/E, 3 copies", "Bundle 4: TOWN N/1, 3 copies"]
}

test "one push can release bundles from several pools, the narrowest first" {
  var bundler = Bundler.new(2, 2)
  hold(edit bundler, labels_of(one_each(["M/1/A", "N/1/A", "N/2/A", "N/2/B"])))
  expect slips_on_last(edit bundler, "S/1/A", 1)
    == ["Bundle 1: TOWN N/2, 2 copies", "Bundle 2: MIXED, 2 copies"]
}

// ---- Codes ----

test "the same code in another town or region is another place" {
  expect slips(4, 9, [("N/1/A", 2), ("N/2/A", 2)]) == ["Bundle 1: MIXED N, 4 copies"]
  expect slips(4, 9, [("N/1/A", 2), ("S/1/A", 2)]) == ["Bundle 1: MIXED, 4 copies"]
}

test "an empty mailing has no bundles, and empty codes are like any others" {
  expect slips(1, 1, []).is_empty()
  expect slips(2, 2, [("//", 3), ("//A", 1)])
    == ["Bundle 1: ROUTE //, 2 copies", "Bundle 2: TOWN /, 2 copies"]
}

test "one name in several encodings is several codes" {
  runs: List<Run> = [
    ("QC/MONTREAL/C001", 1),
    ("QC/MONTR\xC3\x89AL/C001", 1),
    ("QC/MONTR\xC9AL/C001", 1),
  ]
  expect slips(1, 5, runs) == [
    "Bundle 1: ROUTE QC/MONTREAL/C001, 1 copy",
    "Bundle 2: ROUTE QC/MONTR\xC3\x89AL/C001, 1 copy",
    "Bundle 3: ROUTE QC/MONTR\xC9AL/C001, 1 copy",
  ]
}

test "a line break in a code is escaped in the slip's line, and nowhere else" {
  labels = labels_of(one_each(["N\r\n/T\x1B/A", "N\r\n/T\x1B/B", "N\r\n/U/A", "N\r\n/V/A"]))
  bundles = mailed(2, 5, labels)
  expect lines(bundles)
    == ["Bundle 1: TOWN N%0D%0A/T%1B, 2 copies", "Bundle 2: MIXED N%0D%0A, 2 copies"]
  expect bundles[0].slip.destination == :town(Town { region: "N\r\n", code: "T\x1B" })
  expect bundles[1].slip.destination == :mixed("N\r\n")
  expect bundles[0].labels == labels[..2] and bundles[1].labels == labels[2..]
}

test "a zero byte and other control bytes are escaped, but not a space, a comma or a high byte" {
  expect slips(1, 5, [("N/T/C", 1), ("N/T/C\0", 1), ("N/T/C\x1F ,~\x7F\x80", 1)]) == [
    "Bundle 1: ROUTE N/T/C, 1 copy",
    "Bundle 2: ROUTE N/T/C%00, 1 copy",
    "Bundle 3: ROUTE N/T/C%1F ,~%7F\x80, 1 copy",
  ]
}

// ---- Postal order ----

test "a label that's out of order is refused, and the mailing goes on" {
  var bundler = Bundler.new(2, 5)
  label = label_for("N/2/B")
  _ = bundler.push(label)

  stray = label_for(each("N/2/A", "N/1/C", "M/3/C"))
  expect bundler.push(stray) fails OutOfOrder { latest: label.route }

  _ = bundler.push(label)
  expect bundler.finish().map(bundle => bundle.labels) == [[label, label]]
}

test "a refusal gives the latest route's code as it was pushed" {
  var bundler = Bundler.new(2, 5)
  first = Label { subscriber: 1, route: route_at("N/T/\xFF") }
  stray = Label { subscriber: 2, route: route_at("N/T/\xC9") }
  third = Label { ..first, subscriber: 3 }
  expect bundler.push(first).is_empty()
  expect bundler.push(stray) fails OutOfOrder { latest: first.route }
  expect bundler.push(third).is_empty()

  bundles = bundler.finish()
  expect bundles.map(bundle => bundle.labels) == [[first, third]]
  expect bundles[0].slip.line() == "Bundle 1: ROUTE N/T/\xFF, 2 copies"
}
