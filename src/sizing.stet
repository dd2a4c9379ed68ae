// Decides how large each bundle is. A run is all the copies for one destination, such as a route.

// The fewest and the most copies that the paper wants in a bundle.
pub data Limits { min: Int, max: Int } where 1 <= min <= max

// Whether the copies can be divided within the limits, as they can if the fewest bundles that would
// hold them can each have the minimum.
pub spec fn Limits.can_divide(self, copies: Int) -> Bool {
  opaque
  copies >= 0 and copies.ceil_div(@max) * @min <= copies
}

// `can_divide` overlooks no way to divide a run.
pub proof fn every_division_is_seen(limits: Limits, sizes: [Int]) {
  require every size in sizes { limits.min <= size <= limits.max }
  claim limits.can_divide(sizes.sum())

  sum_bounds(sizes, size => size, limits.min, limits.max)
}

// Whether a run that could be divided with `before` copies held still can with `after`, however
// many more come.
pub spec fn Limits.stays_divisible(self, before: Int, after: Int) -> Bool {
  every more: Size {
    if @can_divide(before + more) { @can_divide(after + more) }
  }
}

// A number of copies with no upper limit. Close limits can need a look ahead that an Int can't
// hold.
pub spec data Copies { count: Int }

// Whether the run could end at a length that can be divided, but not once a full bundle has gone.
pub spec fn Limits.could_regret_full_bundle(self, held: Int) -> Bool {
  opaque
  any total: Copies {
    total.count >= held and @can_divide(total.count) and not @can_divide(total.count - @max)
  }
}

// Whether an open run has a reason to hold this many copies.
pub spec fn Limits.must_wait(self, held: Int) -> Bool {
  held < @max or @could_regret_full_bundle(held)
}

// Whether more copies may still join a run.
pub type Run = open | ended

// Returns the size of the bundle to tie now from the `held` copies of a run. None means that they
// have to wait or, if the run has ended, that they're too few for a bundle.
pub fn Limits.next_size(self, held: Size, run: Run) -> Int? {
  claim if result is some(size) { @min <= size <= @max and size <= held }
  claim if run is :ended { (result is none) == (held < @min) }

  // Tying the bundle never spoils a run that can be divided, however many more copies come.
  claim if result is some(size) and @can_divide(held) { @can_divide(held - size) }
  claim if result is some(size) and run is :open { @stays_divisible(held, held - size) }

  // An open run gives only full bundles, and holds one back exactly while it has to.
  claim if run is :open {
    result == if @must_wait(held) { none } else { @max }
  }

  match run {
    :open => if @can_spare_full_bundle(held) { @max } else { none }
    :ended => if held >= @min { @closing_size(held) } else { none }
  }
}

// Shares the copies evenly among the fewest bundles. If those would be undersized, full bundles
// leave the fewest copies to be pooled.
fn Limits.closing_size(self, held: Size) -> Int {
  require held >= @min
  claim @min <= result <= @max and result <= held
  claim if @can_divide(held) { @can_divide(held - result) }

  bundles = held.ceil_div(@max)
  if held / bundles >= @min { held.ceil_div(bundles) } else { @max }
}

// Whether a full bundle can go without spoiling the division of the run, wherever that ends.
fn Limits.can_spare_full_bundle(self, held: Size) -> Bool {
  claim if result { @stays_divisible(held, held - @max) } by {
    reserve_is_enough(self, held, (held - @max) / @min)
  }

  claim if result { not @must_wait(held) } by {
    reserve_is_enough(self, held, (held - @max) / @min)
  }

  claim if not result and held >= @max { @could_regret_full_bundle(held) } by {
    reserve_is_needed(self, held, @bundles_in_reserve())
  }

  held >= @max and (held - @max) / @min >= @bundles_in_reserve()
}

// How many bundles of the minimum size have room between them for any undersized leftover. If the
// limits are equal, no bundle has room, so there's nothing to wait for.
fn Limits.bundles_in_reserve(self) -> Int {
  room = @max - @min
  if room == 0 { 0 } else { (@min - 1).ceil_div(room) }
}

// A full bundle can go if `reserve` bundles stay behind that have room for any leftover, or if no
// bundle ever has room.
proof fn reserve_is_enough(limits: Limits, held: Int, reserve: Int) {
  require reserve >= 0 and reserve * limits.min <= held - limits.max
  require limits.min == limits.max or reserve * (limits.max - limits.min) >= limits.min - 1
  claim limits.stays_divisible(held, held - limits.max)
  claim not limits.could_regret_full_bundle(held)
}

// With less than the reserve behind a full bundle, the run could end one copy short of it.
proof fn reserve_is_needed(limits: Limits, held: Int, reserve: Int) {
  require limits.min < limits.max and (reserve - 1) * (limits.max - limits.min) < limits.min - 1
  require reserve * (limits.max - limits.min) >= limits.min - 1
  require 0 <= held - limits.max < reserve * limits.min
  claim limits.could_regret_full_bundle(held)

  total = Copies { count: limits.max + reserve * limits.min - 1 }
  prove limits.can_divide(total.count)
  prove not limits.can_divide(total.count - limits.max)
}
