const usual = Limits { min: 10, max: 50 }
const tight = Limits { min: 10, max: 12 }

fn Limits.first_size(self, held: Size) -> Int? { @next_size(held, @plan(held)) }

test "an open run waits until what's left could take up any leftover" {
  expect not usual.can_spare_full_bundle(59) and usual.can_spare_full_bundle(60)
  expect not tight.can_spare_full_bundle(61) and tight.can_spare_full_bundle(62)
}

test "an ended run is shared evenly if it has to be and can be, and otherwise fills a bundle" {
  expect usual.first_size(9) is none
  expect usual.first_size(10) == 10
  expect usual.first_size(55) == 28
  expect tight.first_size(22) == 12
  expect tight.first_size(31) == 11
  expect tight.first_size(19) == 12
}

test "the largest limits don't overflow" {
  top = Int.max_value()
  limits = Limits { min: each(1, 2, top - 1, top), max: top }
  expect not limits.can_spare_full_bundle(1000)
  expect limits.first_size(1000) == if limits.min <= 2 { 1000 } else { none }
}

fn divides(limits: Limits, copies: Int) -> Bool {
  for bundles in 0..=copies {
    if bundles * limits.min <= copies <= bundles * limits.max { return true }
  }

  false
}

// Whether the run could end at a length that can be divided, but not once a full bundle has gone.
fn could_regret_full_bundle(limits: Limits, held: Int) -> Bool {
  for copies in held..held + 100 {
    if divides(limits, copies) and not divides(limits, copies - limits.max) { return true }
  }

  false
}

test "a full bundle is held back exactly when tying it could be regretted" {
  for most in 1..=9 {
    for fewest in 1..=most {
      limits = Limits { min: fewest, max: most }
      for held in most..100 {
        expect limits.can_spare_full_bundle(held) != could_regret_full_bundle(limits, held)
      }
    }
  }
}
