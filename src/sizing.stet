// Decides how large each bundle is. A run is all the copies for one destination, such as a route.

part specs/sizing

// The fewest and the most copies that the paper wants in a bundle, or in a sack.
pub data Limits { min: Int, max: Int } where 1 <= min <= max

// ---- While a run is open ----

// Whether a run that's still open can give a full bundle without spoiling its division, wherever it
// ends.
pub fn Limits.can_spare_full_bundle(self, held: Size) -> Bool {
  // The reserve is large enough, and no larger than it has to be.
  claim if result {
    @stays_divisible(held, held - @max)
      and @loses_nothing(@max, held - @max)
      and not @must_wait(held)
  } by {
    reserve_is_enough(self, held, (held - @max) / @min)
  }

  claim if not result and held >= @max { @could_regret_full_bundle(held) } by {
    reserve_is_needed(self, held, @bundles_in_reserve())
  }

  held >= @max and (held - @max) / @min >= @bundles_in_reserve()
}

// How many bundles of the minimum size have room between them for any undersized leftover. If the
// limits are equal, no bundle has room, so there's nothing to wait for.
fn Limits.bundles_in_reserve(self) -> Int {
  room = @max - @min
  if room == 0 { 0 } else { (@min - 1).ceil_div(room) }
}

// ---- Once it has ended ----

// How the held copies of a run that has ended go into bundles.
pub type Plan = fill_up | even_out

// Chooses the plan for all of the `held` copies. It can't be chosen anew for each bundle, since the
// last copies of a run that's being evened out may not need that by themselves.
pub fn Limits.plan(self, held: Size) -> Plan {
  claim (result is :even_out) == @needs_evening(held)
  claim @suits(result, held)

  would_be_short = 0 < held % @max < @min
  if would_be_short and held / held.ceil_div(@max) >= @min { :even_out } else { :fill_up }
}

// Returns the size of the next bundle from the `held` copies of a run that has ended, or none if
// they're too few for one.
pub fn Limits.next_size(self, held: Size, plan: Plan) -> Int? {
  proved require @suits(plan, held)
  claim (result is none) == (held < @min)
  claim if result is some(size) { @min <= size <= @max and size <= held }

  // Tying the bundle never spoils a run that can be divided, or adds to another's leftover.
  claim if result is some(size) and @can_divide(held) { @can_divide(held - size) }
  claim if result is some(size) { @least_leftover(held - size) == @least_leftover(held) }

  // It keeps to the plan, and the rest can too.
  claim if result is some(size) and plan is :fill_up { size == min(held, @max) }
  claim if result is some(size) and plan is :even_out { @stays_even(held, size) }
  claim if result is some(size) { @suits(plan, held - size) }

  if held < @min { return none }

  match plan {
    :fill_up => min(held, @max)
    :even_out => @even_size(held)
  }
}

// The size of the first bundle, if the copies are shared evenly among the fewest.
fn Limits.even_size(self, held: Size) -> Int {
  proved require held >= @min and @can_divide(held)
  claim @min <= result <= @max and result <= held
  claim @can_divide(held - result) and @stays_even(held, result)

  held.ceil_div(held.ceil_div(@max))
}
