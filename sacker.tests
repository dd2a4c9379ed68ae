import ./src/postal { Route }
import ./src/totals { Tally }
import ./tests/helpers { Run, label_for, labels_of, one_each, route_at }

// What each label's push returns.
fn pushes(edit sacker: Sacker, labels: [Label]) -> List<Batch> {
  labels.map(label => sacker.push(label))
}

// Pushes so many copies to each route. None of those calls may close a sack.
fn fill(edit sacker: Sacker, runs: [Run]) {
  expect pushes(edit sacker, labels_of(runs)).all(batch => batch.sacks.is_empty())
}

fn counts(tally: Tally) -> Text { "{tally.copies}, {tally.bundles}, {tally.sacks}" }

fn describe(call: Str, sack: Sack) -> Text {
  "{call} closes {sack.tag.line().utf8_lossy()} {sack.bundle_numbers}"
}

// Mails so many copies to each route, and says which call closes each sack, and what's in it. The
// last line has the totals of copies, bundles and sacks.
fn sacked(take sacker: Sacker, runs: [Run]) -> List<Text> {
  var lines = List<Text>()
  for at, batch in pushes(edit sacker, labels_of(runs)) {
    for sack in batch.sacks { lines.push(describe("push {at + 1}", sack)) }
  }

  Finished { rest, totals } = sacker.finish()
  for sack in rest.sacks { lines.push(describe("finish", sack)) }
  lines.push(
    "route {counts(totals.route)}; town {counts(totals.town)}; mixed {counts(totals.mixed)}"
  )
  lines
}

fn loaded(edit sacker: Sacker) -> List<Text> {
  sacker.load_truck().map(sack => describe("truck", sack))
}

// ---- Limits ----

test "sack limits have to leave room for a bundle, however large they are" {
  (bottom, top) = (Int.min_value(), Int.max_value())
  for (sack_min, sack_max) in [(6, 10), (1, 5), (top - 4, top)] {
    _ = Sacker.new(3, 5, sack_min, sack_max)
  }

  for (sack_min, sack_max) in [(6, 9), (1, 4), (0, 10), (top, top), (bottom, top), (1, bottom)] {
    expect Sacker.new(3, 5, sack_min, sack_max) fails BadSackLimits { sack_min, sack_max }
  }

  _ = Sacker.new(1, top, 1, top)
  expect Sacker.new(1, top, 2, top) fails BadSackLimits { sack_min: 2, sack_max: top }
  expect Sacker.new(6, 5, 0, 0) fails BadLimits { min: 6, max: 5 }
}

// ---- Filling sacks ----

test "an empty mailing closes no sack, and its totals are zero" {
  expect sacked(Sacker.new(1, 1, 1, 1), []) == ["route 0, 0, 0; town 0, 0, 0; mixed 0, 0, 0"]
}

test "a sack is closed when the next bundle won't fit, or when its place ends with the minimum" {
  runs: List<Run> = [("N/T/A", 110), ("N/T/B", 7), ("N/T/C", 7), ("N/U/A", 23)]
  expect sacked(Sacker.new(10, 50, 24, 100), runs) == [
    "push 111 closes Sack 1: ROUTE N/T/A, 2 bundles, 100 copies [1, 2]",
    "push 125 closes Sack 2: TOWN N/T, 2 bundles, 24 copies [3, 4]",
    "finish closes Sack 3: MIXED, 1 bundle, 23 copies [5]",
    "route 133, 4, 1; town 14, 1, 1; mixed 0, 0, 1",
  ]
}

test "a short sack's bundles pass on one at a time, so they may part" {
  runs: List<Run> = [("N/T/A", 4), ("N/T/B", 4), ("N/U/A", 4), ("V/W/A", 1)]
  expect sacked(Sacker.new(2, 2, 5, 6), runs) == [
    "push 9 closes Sack 1: TOWN N/T, 3 bundles, 6 copies [1, 2, 3]",
    "push 13 closes Sack 2: MIXED N, 3 bundles, 6 copies [4, 5, 6]",
    "finish closes Sack 3: MIXED, 1 bundle, 1 copy [7]",
    "route 12, 6, 0; town 0, 0, 1; mixed 1, 1, 2",
  ]
}

test "a place takes the bundles that are passed to it before its own" {
  runs: List<Run> = [("N/T/A", 3), ("N/T/B", 2), ("N/T/C", 4), ("N/T/D", 6)]
  expect sacked(Sacker.new(3, 3, 4, 6), runs) == [
    "push 10 closes Sack 1: TOWN N/T, 2 bundles, 6 copies [1, 2]",
    "finish closes Sack 2: ROUTE N/T/D, 2 bundles, 6 copies [4, 5]",
    "finish closes Sack 3: MIXED, 1 bundle, 3 copies [3]",
    "route 12, 4, 1; town 3, 1, 1; mixed 0, 0, 1",
  ]

  // The town's own bundle comes in the very push that passes it bundle 2.
  var sacker = Sacker.new(3, 3, 4, 6)
  batches = pushes(edit sacker, labels_of(runs))
  expect batches[9].bundles.map(bundle => bundle.slip.line()) == ["Bundle 3: TOWN N/T, 3 copies"]
  expect sacker.finish().rest.bundles.is_empty()
}

test "a short last bundle shares a sack if it fits, and otherwise has its own" {
  runs: List<Run> = [("L/T/A", 9), ("M/T/A", 9)]
  var sacker = Sacker.new(10, 15, 10, 24)
  fill(edit sacker, runs)
  rest = sacker.finish().rest
  expect rest.bundles.map(bundle => bundle.slip.line())
    == ["Bundle 1: MIXED, 15 copies", "Bundle 2: MIXED, 3 copies"]
  expect rest.sacks.map(sack => describe("finish", sack))
    == ["finish closes Sack 1: MIXED, 2 bundles, 18 copies [1, 2]"]

  expect sacked(Sacker.new(10, 15, 1, 15), runs) == [
    "finish closes Sack 1: MIXED, 1 bundle, 15 copies [1]",
    "finish closes Sack 2: MIXED, 1 bundle, 3 copies [2]",
    "route 0, 0, 0; town 0, 0, 0; mixed 18, 2, 2",
  ]
}

// Returns the tags of a route of 10, which is tied as 6 and 4 only after the truck has left.
fn tags_for_six_and_four(sack_min: Int, sack_max: Int) -> List<List<u8>> {
  var sacker = Sacker.new(4, 6, sack_min, sack_max)
  fill(edit sacker, [("N/T/A", 10)])
  expect loaded(edit sacker).is_empty()

  rest = sacker.finish().rest
  expect rest.bundles.map(bundle => bundle.labels.size) == [6, 4]
  rest.sacks.map(sack => sack.tag.line())
}

test "a full bundle and a last one of the minimum share a sack if they fit" {
  expect tags_for_six_and_four(5, 10) == ["Sack 1: ROUTE N/T/A, 2 bundles, 10 copies"]
  expect tags_for_six_and_four(4, 9)
    == ["Sack 1: ROUTE N/T/A, 1 bundle, 6 copies", "Sack 2: ROUTE N/T/A, 1 bundle, 4 copies"]
}

test "a refused label closes no sack, and a tag's fields have the codes as they were pushed" {
  [a, b, c] = ["A", "B", "C"].map(code => Route { region: "N", town: "T/U", code: code.bytes })
    else panic("there are three")
  var sacker = Sacker.new(1, 1, 2, 2)
  expect sacker.push(Label { subscriber: 1, route: b }).sacks.is_empty()
  expect sacker.push(Label { subscriber: 2, route: b }).sacks.is_empty()
  expect sacker.push(Label { subscriber: 3, route: a }) fails OutOfOrder { latest: b }

  sacks = sacker.push(Label { subscriber: 4, route: c }).sacks
  expect sacks.map(sack => describe("push 4", sack))
    == ["push 4 closes Sack 1: ROUTE N/T%2FU/B, 2 bundles, 2 copies [1, 2]"]
  expect sacks[0].tag.destination == :route(b)
  expect sacked(sacker, []) == [
    "finish closes Sack 2: MIXED, 1 bundle, 1 copy [3]",
    "route 3, 3, 1; town 0, 0, 0; mixed 0, 0, 1",
  ]
}

// ---- Trucks ----

test "a truck takes every place's sack, the narrowest first" {
  var sacker = Sacker.new(2, 2, 2, 10)
  paths: List<[u8]> = ["M/T/A", "N/T/A", "P/T/A", "P/U/A", "P/V/A", "P/V/B", "P/V/C", "P/V/C"]
  fill(edit sacker, one_each(paths))
  expect loaded(edit sacker) == [
    "truck closes Sack 1: ROUTE P/V/C, 1 bundle, 2 copies [4]",
    "truck closes Sack 2: TOWN P/V, 1 bundle, 2 copies [3]",
    "truck closes Sack 3: MIXED P, 1 bundle, 2 copies [2]",
    "truck closes Sack 4: MIXED, 1 bundle, 2 copies [1]",
  ]

  Finished { rest, totals } = sacker.finish()
  expect rest == Batch { bundles: [], sacks: [] }
  expect [totals.route, totals.town, totals.mixed].map(counts) == ["2, 1, 1", "2, 1, 1", "4, 2, 2"]
}

test "a truck takes the filled sacks from between short ones" {
  var sacker = Sacker.new(1, 1, 2, 5)
  fill(edit sacker, one_each(["M/T/A", "N/T/A", "N/U/A", "N/V/A", "N/V/B", "N/V/C"]))
  expect loaded(edit sacker) == [
    "truck closes Sack 1: TOWN N/V, 2 bundles, 2 copies [4, 5]",
    "truck closes Sack 2: MIXED N, 2 bundles, 2 copies [2, 3]",
  ]

  expect sacked(sacker, []) == [
    "finish closes Sack 3: MIXED, 2 bundles, 2 copies [1, 6]",
    "route 6, 6, 0; town 0, 0, 1; mixed 0, 0, 2",
  ]
}

test "a short sack misses the truck, and goes on filling" {
  var sacker = Sacker.new(10, 50, 60, 120)
  fill(edit sacker, [("N/T/A", 60)])
  expect loaded(edit sacker).is_empty()
  fill(edit sacker, [("N/T/A", 50)])
  expect loaded(edit sacker) == ["truck closes Sack 1: ROUTE N/T/A, 2 bundles, 100 copies [1, 2]"]
}

test "a place whose sack has left begins another, which is passed on if it's short" {
  var sacker = Sacker.new(2, 2, 4, 10)
  fill(edit sacker, [("N/T/A", 4)])
  expect loaded(edit sacker) == ["truck closes Sack 1: ROUTE N/T/A, 2 bundles, 4 copies [1, 2]"]
  expect sacked(sacker, [("N/T/A", 2), ("N/T/B", 2)]) == [
    "finish closes Sack 2: TOWN N/T, 2 bundles, 4 copies [3, 4]",
    "route 8, 4, 1; town 0, 0, 1; mixed 0, 0, 0",
  ]
}

test "a truck ties no bundle, and gets nothing if no sack has one" {
  labels = labels_of([("N/T/A", 74)])
  nothing = Batch { bundles: [], sacks: [] }
  var sacker = Sacker.new(10, 50, 24, 100)
  expect loaded(edit sacker).is_empty()
  expect pushes(edit sacker, labels[..59]).all(batch => batch == nothing)
  expect loaded(edit sacker).is_empty()

  expect sacker.push(labels[59]).bundles.map(bundle => bundle.slip.number) == [1]
  expect loaded(edit sacker) == ["truck closes Sack 1: ROUTE N/T/A, 1 bundle, 50 copies [1]"]
  expect loaded(edit sacker).is_empty()

  expect pushes(edit sacker, labels[60..]).all(batch => batch == nothing)
  rest = sacker.finish().rest
  expect rest.bundles.map(bundle => bundle.slip.number) == [2]
  expect rest.bundles[0].labels == labels[50..]
  expect rest.sacks.map(sack => describe("finish", sack))
    == ["finish closes Sack 2: ROUTE N/T/A, 1 bundle, 24 copies [2]"]
}

test "after a truck, postal order goes on from the last label accepted" {
  var sacker = Sacker.new(1, 1, 1, 5)
  fill(edit sacker, [("N/T/B", 1)])
  expect loaded(edit sacker) == ["truck closes Sack 1: ROUTE N/T/B, 1 bundle, 1 copy [1]"]
  expect sacker.push(label_for("N/T/A")) fails OutOfOrder { latest: route_at("N/T/B") }
  expect sacked(sacker, [("N/T/B", 1)]) == [
    "finish closes Sack 2: ROUTE N/T/B, 1 bundle, 1 copy [2]",
    "route 2, 2, 2; town 0, 0, 0; mixed 0, 0, 0",
  ]
}
