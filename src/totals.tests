test "a tally's counts have commas, and one of anything is singular" {
  expect Tally {}.line() == "0 copies, 0 bundles, 0 sacks"
  expect Tally { copies: 1, bundles: 1, sacks: 1 }.line() == "1 copy, 1 bundle, 1 sack"
  expect Tally { copies: 3_000_000, bundles: 20_000, sacks: 1000 }.line()
    == "3,000,000 copies, 20,000 bundles, 1,000 sacks"
}
