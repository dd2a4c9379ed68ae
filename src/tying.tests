import ./postal { Route }

fn pool_of(destination: Destination, first: u64, count: u64) -> Pool {
  var pool = Pool { destination }
  for subscriber in first..first + count {
    pool.labels.push_back(Label { subscriber, route: Route { region: "N", town: "1", code: "A" } })
  }

  pool
}

fn subscribers(bundles: [Bundle]) -> List<List<u64>> {
  bundles.map(bundle => bundle.labels.map(label => label.subscriber))
}

test "an open pool gives its oldest labels, and keeps a reserve" {
  var bench = Bench.new(Limits { min: 2, max: 3 }), pool = pool_of(:mixed("N"), 1, 7)
  bench.tie_spare(edit pool)
  expect subscribers(bench.collect()) == [[1, 2, 3]]
  expect pool.labels.size == 4 and bench.collect().is_empty()
}

test "an open pool gives just a full bundle when it first can" {
  (most, held) = each((50, 60), (12, 62))
  var bench = Bench.new(Limits { min: 10, max: most }), pool = pool_of(:mixed("N"), 1, u64(held))
  bench.tie_spare(edit pool)
  expect bench.collect().map(bundle => bundle.labels.size) == [most]
}

test "a closed pool's leftover joins the wider pool, and may release a bundle there" {
  var bench = Bench.new(Limits { min: 3, max: 3 })
  var pool = pool_of(:mixed("N"), 3, 5), wider = pool_of(:mixed(none), 1, 2)
  bench.close(edit pool, edit wider)

  bundles = bench.collect()
  expect subscribers(bundles) == [[3, 4, 5], [1, 2, 6]]
  expect bundles[0].slip == Slip { number: 1, destination: :mixed("N"), copies: 3 }
  expect bundles[1].slip == Slip { number: 2, destination: :mixed(none), copies: 3 }
  expect pool.labels.is_empty()

  bench.close_last(edit wider)
  last = bench.collect()
  expect subscribers(last) == [[7]] and last[0].slip.number == 3
}

test "an empty pool makes no bundle" {
  var bench = Bench.new(Limits { min: 1, max: 3 }), pool = Pool { destination: :mixed(none) }
  bench.close_last(edit pool)
  expect bench.collect().is_empty()
}
