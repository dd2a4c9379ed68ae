// Decides how large each bundle is. A run is all the copies for one destination, such as a route.

// The fewest and the most copies that the paper wants in a bundle.
pub data Limits { min: Int, max: Int } where 1 <= min <= max

// Whether more copies may still join a run.
pub type Run = open | ended

// Returns the size of the bundle to tie now from the `held` copies of a run. None means that they
// have to wait or, if the run has ended, that they're too few for a bundle.
pub fn Limits.next_size(self, held: Size, run: Run) -> Int? {
  claim if result is some(size) { @min <= size <= @max and size <= held }
  claim if run is :ended { (result is none) == (held < @min) }

  match run {
    :open => if @can_spare_full_bundle(held) { @max } else { none }
    :ended => if held >= @min { @closing_size(held) } else { none }
  }
}

// Shares the copies evenly among the fewest bundles. If those would be undersized, full bundles
// leave the fewest copies to be pooled.
fn Limits.closing_size(self, held: Size) -> Int {
  require held >= @min
  claim @min <= result <= @max and result <= held

  bundles = held.ceil_div(@max)
  if held / bundles >= @min { held.ceil_div(bundles) } else { @max }
}

// Whether a full bundle can go without spoiling the division of the run, wherever that ends.
fn Limits.can_spare_full_bundle(self, held: Size) -> Bool {
  held >= @max and (held - @max) / @min >= @bundles_in_reserve()
}

// How many bundles of the minimum size have room between them for any undersized leftover. If the
// limits are equal, no bundle has room, so there's nothing to wait for.
fn Limits.bundles_in_reserve(self) -> Int {
  room = @max - @min
  if room == 0 { 0 } else { (@min - 1).ceil_div(room) }
}
