const usual = Limits { min: 10, max: 50 }
const tight = Limits { min: 10, max: 12 }

fn Limits.first_size(self, held: Size, run: Run) -> Int? { @next_size(held, @plan(held, run)) }

test "an open run waits until what's left could take up any leftover" {
  expect usual.first_size(59, :open) is none
  expect usual.first_size(60, :open) == 50
  expect tight.first_size(61, :open) is none
  expect tight.first_size(62, :open) == 12
}

test "an ended run is shared evenly if it has to be and can be, and otherwise fills a bundle" {
  expect usual.first_size(9, :ended) is none
  expect usual.first_size(10, :ended) == 10
  expect usual.first_size(55, :ended) == 28
  expect tight.first_size(22, :ended) == 12
  expect tight.first_size(31, :ended) == 11
  expect tight.first_size(19, :ended) == 12
}

test "the largest limits don't overflow" {
  top = Int.max_value()
  limits = Limits { min: each(1, 2, top - 1, top), max: top }
  expect limits.first_size(1000, :open) is none
  expect limits.first_size(1000, :ended) == if limits.min <= 2 { 1000 } else { none }
}

fn divides(limits: Limits, copies: Int) -> Bool {
  for bundles in 0..=copies {
    if bundles * limits.min <= copies <= bundles * limits.max { return true }
  }

  false
}

// Whether the run could end at a length that can be divided, but not once a full bundle has gone.
fn could_regret_full_bundle(limits: Limits, held: Int) -> Bool {
  for copies in held..held + 100 {
    if divides(limits, copies) and not divides(limits, copies - limits.max) { return true }
  }

  false
}

test "a full bundle is held back exactly when tying it could be regretted" {
  for most in 1..=9 {
    for fewest in 1..=most {
      limits = Limits { min: fewest, max: most }
      for held in most..100 {
        expect (limits.first_size(held, :open) is none) == could_regret_full_bundle(limits, held)
      }
    }
  }
}
