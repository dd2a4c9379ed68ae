// Ties the labels that are waiting in a pool into numbered bundles.

import ./postal {
  Bundle, Destination, Label, Route, Slip, copies_inside, copies_to, has_route, have_true_slips,
  is_pooled, labels_in,
}
import ./sizing { Limits }

part specs/tying

// The labels that are waiting for a bundle to one destination, oldest first.
pub type Pool { pub readonly destination: Destination, labels: Deque<Label> = Deque() }
  claim every label in @waiting() { @destination.serves(label.route) }

pub fn Pool.new(take destination: Destination) -> Pool { Pool { destination } }

// An empty pool for what `narrower` will leave over.
pub fn Pool.wider_than(narrower: Pool) -> Pool { Pool.new(narrower.destination.wider()) }

pub fn Pool.add(edit self, take label: Label) {
  proved require @destination.serves(label.route)

  @labels.push_back(label)
}

fn Pool.empty_into(edit self, edit wider: Pool) {
  proved require every label in @waiting() { wider.destination.serves(label.route) }
  claim @waiting().size == 0 and wider.waiting() == old (wider.waiting() + @waiting())
  claim every route: Route {
    if has_route(wider.waiting(), route) {
      old (has_route(wider.waiting(), route) or has_route(@waiting(), route))
    }
  }

  while @labels.pop_front() is some(label) { wider.add(label) }
}

// The bench where every pool's bundles are tied, and stacked until the caller collects them.
pub type Bench {
  pub readonly limits: Limits,
  pub readonly stack: List<Bundle> = [],
  pub readonly collected: Size = 0,
}
  claim have_true_slips(@stack, @collected)
  claim every method { @limits == old @limits }

pub fn Bench.new(limits: Limits) -> Bench { Bench { limits } }

// Ties the full bundles that a pool can spare while its run is still open.
pub fn Bench.tie_spare(edit self, edit pool: Pool) {
  // The oldest labels move into bundles for the pool's own destination, and none is lost.
  claim labels_in(@stack) + pool.waiting() == old (labels_in(@stack) + pool.waiting())
  claim pools_only_from(old pool, old @stack, @stack)
  claim has_routes_of(old pool.waiting(), pool.waiting())
  claim adds_copies(pool.destination, old pool.labels.size - pool.labels.size, old @stack, @stack)

  // The new bundles are full, and the earlier ones stay within the limits.
  claim are_full(@limits, @stack[old @stack.size..])
  claim if are_within(@limits, old @stack) { are_within(@limits, @stack) }

  // What stays has a reason to wait, and what went can't spoil the run, wherever that ends.
  claim @limits.must_wait(pool.labels.size)
  claim @limits.stays_divisible(old pool.labels.size, pool.labels.size)
  claim @limits.loses_nothing(old pool.labels.size - pool.labels.size, pool.labels.size)

  while @limits.can_spare_full_bundle(pool.labels.size) {
    decreases pool.labels.size

    // Each bundle comes from what was left in the pool,
    invariant pools_only_from(old pool, old @stack, @stack)

    // and all that's left was there from the start.
    invariant has_routes_of(old pool.waiting(), pool.waiting())

    @tie(edit pool, @limits.max)
  }
}

// Ties all that it can of a pool whose run has ended.
fn Bench.tie_rest(edit self, edit pool: Pool) {
  // The oldest labels move into bundles for the pool's own destination, and none is lost.
  claim labels_in(@stack) + pool.waiting() == old (labels_in(@stack) + pool.waiting())
  claim pools_only_from(old pool, old @stack, @stack)
  claim has_routes_of(old pool.waiting(), pool.waiting())
  claim adds_copies(pool.destination, old pool.labels.size - pool.labels.size, old @stack, @stack)

  // Bundles within the limits take as many of the labels as they can.
  claim if are_within(@limits, old @stack) { are_within(@limits, @stack) }
  claim pool.labels.size == @limits.least_leftover(old pool.labels.size)

  // Bundles are evened out only when one would otherwise be short.
  claim are_sized_rightly(@limits, old pool.labels.size, @stack[old @stack.size..])

  plan = @limits.plan(pool.labels.size)
  while @limits.next_size(pool.labels.size, plan) is some(copies) {
    decreases pool.labels.size

    // Each bundle comes from what was left in the pool,
    invariant pools_only_from(old pool, old @stack, @stack)

    // and all that's left was there from the start.
    invariant has_routes_of(old pool.waiting(), pool.waiting())

    // No bundle adds to what the pool has to leave over.
    invariant @limits.least_leftover(pool.labels.size)
      == @limits.least_leftover(old pool.labels.size)

    // The bundles so far follow the plan, and what's left can too.
    invariant @limits.suits(plan, pool.labels.size)
    invariant every bundle in @stack[old @stack.size..] {
      if plan is :even_out {
        @limits.can_follow(bundle.labels.size, pool.labels.size)
      } else {
        bundle.labels.size == @limits.max or pool.labels.size == 0
      }
    }

    @tie(edit pool, copies)
  }
}

// Ends the pool's run, and passes on to `wider` the labels that are too few for a bundle.
pub fn Bench.close(edit self, edit pool: Pool, edit wider: Pool) {
  proved require every label in pool.waiting() { wider.destination.serves(label.route) }
  claim pool.labels.size == 0 and @limits.must_wait(wider.labels.size)
  claim every route: Route {
    if is_pooled(route, @stack) or has_route(wider.waiting(), route) {
      old (is_pooled(route, @stack)
        or has_route(wider.waiting(), route)
        or pool.may_pool(route, @limits))
    }
  }

  claim is_permutation(
    labels_in(@stack) + wider.waiting(),
    old (labels_in(@stack) + pool.waiting() + wider.waiting()),
  )
  claim if are_within(@limits, old @stack) { are_within(@limits, @stack) }

  // The pool passes on as few as it can, and `wider` ties only what it can spare.
  spec passed_on = old @limits.least_leftover(pool.labels.size)
  claim @limits.loses_nothing(
    old wider.labels.size + passed_on - wider.labels.size,
    wider.labels.size,
  )
  claim every place: Destination {
    to_pool = old pool.labels.size - passed_on
    to_wider = old wider.labels.size + passed_on - wider.labels.size
    copies_to(place, @stack)
        == copies_to(place, old @stack)
          + (if place == pool.destination { to_pool } else { 0 })
          + (if place == wider.destination { to_wider } else { 0 })
      and copies_inside(place, @stack)
        == copies_inside(place, old @stack)
          + (if place.covers(pool.destination) { to_pool } else { 0 })
          + (if place.covers(wider.destination) { to_wider } else { 0 })
  }

  @tie_rest(edit pool)
  pool.empty_into(edit wider)
  @tie_spare(edit wider)
}

// Ends the run of the widest pool, whose leftover has nowhere to go but a short bundle.
pub fn Bench.close_last(edit self, edit pool: Pool) {
  proved require pool.destination is :mixed(_)
  claim pools_only_from(old pool, old @stack, @stack)
  claim labels_in(@stack) == old (labels_in(@stack) + pool.waiting())
  claim adds_copies(pool.destination, old pool.labels.size, old @stack, @stack)
  claim if are_within(@limits, old @stack) { end_within(@limits, @stack) }
  claim if are_within(@limits, old @stack) and @limits.can_divide(old pool.labels.size) {
    are_within(@limits, @stack)
  }

  @tie_rest(edit pool)
  if not pool.labels.is_empty() { @tie(edit pool, pool.labels.size) }
}

// Removes the stacked bundles, and returns them in printing order.
pub fn Bench.collect(edit self) -> List<Bundle> {
  @collected = Size.of(@collected + @stack.size) else out_of_bundle_numbers()
  @stack.take()
}

// This takes more than 2^56 bundles in one mailing, and is the only panic that a Bundler allows.
pub fn out_of_bundle_numbers() -> never { panic("the mailing has too many bundles to number") }

fn Bench.tie(edit self, edit pool: Pool, copies: Int) {
  claim pools_only_from(old pool, old @stack, @stack)
  claim has_routes_of(old pool.waiting(), pool.waiting())
  claim adds_copies(pool.destination, copies, old @stack, @stack)

  slip = Slip { number: @collected + @stack.size + 1, destination: pool.destination, copies }
  @stack.push(Bundle { slip, labels: take_oldest(edit pool.labels, copies) })
}

fn take_oldest(edit labels: Deque<Label>, count: Int) -> List<Label> {
  require 0 <= count <= labels.size
  claim result.size == count and result + labels.items() == old labels.items()
  claim has_routes_of(old labels.items(), result)
    and has_routes_of(old labels.items(), labels.items())

  var oldest = List<Label>()
  oldest.reserve_exact(count)
  while oldest.size < count {
    oldest.push(labels.pop_front() else panic("the pool ran out"))
  }

  oldest
}
