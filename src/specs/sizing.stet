// The words that claims use for the sizes of bundles, and their lemmas, under the rule that each
// serves.

part of sizing

// ---- A route whose copies can be divided is never pooled ----

// Whether the copies can be divided within the limits, as they can if the fewest bundles that would
// hold them can each have the minimum.
pub spec fn Limits.can_divide(self, copies: Int) -> Bool {
  opaque
  copies >= 0 and copies.ceil_div(@max) * @min <= copies
}

// `can_divide` overlooks no way to divide a run.
pub proof fn every_division_is_seen(limits: Limits, sizes: [Int]) {
  require every size in sizes { limits.min <= size <= limits.max }
  claim limits.can_divide(sizes.sum())

  sum_bounds(sizes, size => size, limits.min, limits.max)
}

// Whether a run that could be divided with `before` copies held still can with `after`, however
// many more come.
pub spec fn Limits.stays_divisible(self, before: Int, after: Int) -> Bool {
  every more: Size {
    if @can_divide(before + more) { @can_divide(after + more) }
  }
}

// ---- Each place bundles as many of its labels as the limits allow ----

// The fewest of the copies that bundles within the limits have to leave over.
pub spec fn Limits.least_leftover(self, copies: Int) -> Int {
  opaque

  claim if copies >= 0 { 0 <= result <= copies and result < @min }
  claim if copies >= 0 { (result == 0) == @can_divide(copies) }

  if @can_divide(copies) { 0 } else { copies % @max }
}

// No choice of bundles leaves fewer copies over than `least_leftover` says.
pub proof fn no_division_leaves_less(limits: Limits, copies: Int, sizes: [Int]) {
  require every size in sizes { limits.min <= size <= limits.max }
  require sizes.sum() <= copies
  claim copies - sizes.sum() >= limits.least_leftover(copies)

  sum_bounds(sizes, size => size, limits.min, limits.max)
}

// Whether a run that has `tied` some copies and `held` the rest will leave no more over than if it
// had held them all, however many more come.
pub spec fn Limits.loses_nothing(self, tied: Int, held: Int) -> Bool {
  opaque
  every rest: Copies {
    if rest.count >= held {
      @least_leftover(tied + rest.count) == @least_leftover(rest.count)
    }
  }
}

// Whether an open run that had `held` copies, and may have gained more, did well to tie `tied` and
// keep `left`.
pub spec fn Limits.goes_on_well(self, held: Int, tied: Int, left: Int) -> Bool {
  tied + left >= held and @loses_nothing(tied, left)
}

// The same, for a run that has ended and passed `left` on.
pub spec fn Limits.ends_well(self, held: Int, tied: Int, left: Int) -> Bool {
  tied + left >= held and left == @least_leftover(tied + left)
}

pub proof fn tying_nothing_loses_nothing(limits: Limits, held: Int) {
  about limits.loses_nothing(0, held)
  claim limits.loses_nothing(0, held)
}

pub proof fn ending_later_loses_nothing(limits: Limits, tied: Int, held: Int, rest: Int) {
  claim if limits.loses_nothing(tied, held) and rest >= held {
    limits.least_leftover(tied + rest) == limits.least_leftover(rest)
  }
}

// A step of a run that goes well by itself also goes well with the `earlier` copies that were tied.
pub proof fn steps_add_up(limits: Limits, earlier: Int, held: Int, tied: Int, left: Int) {
  claim if limits.loses_nothing(earlier, held) and limits.goes_on_well(held, tied, left) {
    limits.loses_nothing(earlier + tied, left)
  }

  claim if limits.loses_nothing(earlier, held) and limits.ends_well(held, tied, left) {
    left == limits.least_leftover(earlier + tied + left)
  }
}

// ---- A full bundle is held back only while tying it could leave an undersized leftover ----

// A number of copies with no upper limit. Close limits can need a look ahead that an Int can't
// hold.
pub spec data Copies { count: Int }

// Whether the run could end at a length that can be divided, but not once a full bundle has gone.
pub spec fn Limits.could_regret_full_bundle(self, held: Int) -> Bool {
  opaque
  any total: Copies {
    total.count >= held and @can_divide(total.count) and not @can_divide(total.count - @max)
  }
}

// Whether an open run has a reason to hold this many copies.
pub spec fn Limits.must_wait(self, held: Int) -> Bool {
  held < @max or @could_regret_full_bundle(held)
}

// A full bundle can go if `reserve` bundles stay behind that have room for any leftover, or if no
// bundle ever has room.
proof fn reserve_is_enough(limits: Limits, held: Int, reserve: Int) {
  require reserve >= 0 and reserve * limits.min <= held - limits.max
  require limits.min == limits.max or reserve * (limits.max - limits.min) >= limits.min - 1
  claim limits.stays_divisible(held, held - limits.max)
  claim not limits.could_regret_full_bundle(held)
  claim limits.loses_nothing(limits.max, held - limits.max)
}

// With less than the reserve behind a full bundle, the run could end one copy short of it.
proof fn reserve_is_needed(limits: Limits, held: Int, reserve: Int) {
  require limits.min < limits.max and (reserve - 1) * (limits.max - limits.min) < limits.min - 1
  require reserve * (limits.max - limits.min) >= limits.min - 1
  require 0 <= held - limits.max < reserve * limits.min
  claim limits.could_regret_full_bundle(held)

  total = Copies { count: limits.max + reserve * limits.min - 1 }
  prove limits.can_divide(total.count)
  prove not limits.can_divide(total.count - limits.max)
}

// ---- Bundles are evened out only when one would otherwise be short ----

// Whether the copies have to be evened out, because a last bundle after full ones would be short,
// and they can be divided so that none is.
pub spec fn Limits.needs_evening(self, copies: Int) -> Bool {
  0 < copies % @max < @min and @can_divide(copies)
}

// Whether the plan leaves no more of the copies over than it has to.
pub spec fn Limits.suits(self, plan: Plan, held: Int) -> Bool {
  match plan {
    :fill_up => not @needs_evening(held)
    :even_out => @can_divide(held)
  }
}

// Whether the fewest bundles for the `held` copies can each have `size` of them, or one fewer.
pub spec fn Limits.can_follow(self, size: Int, held: Int) -> Bool {
  opaque
  bundles = held.ceil_div(@max)
  (size - 1) * bundles <= held <= size * bundles
}

// Whether, after a bundle of `size`, the rest can be even with it and with any that came before.
pub spec fn Limits.stays_even(self, held: Int, size: Int) -> Bool {
  @can_follow(size, held - size) and every earlier: Int {
    if @can_follow(earlier, held) {
      0 <= earlier - size <= 1 and @can_follow(earlier, held - size)
    }
  }
}
