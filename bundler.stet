// Groups a sorted stream of subscriber labels into route, town and mixed bundles.

import ./src/postal {
  Bundle, Destination, Label, Route, copies_inside, copies_to, has_route, have_true_slips,
  is_pooled, labels_in,
}
import ./src/sizing { Limits, ending_later_loses_nothing }
import ./src/tying { Bench, Pool, are_within, end_within, out_of_bundle_numbers }

// The library is built from this file, so it only has the sacker's calls if this imports them.
import ./sacker

// The minimum is below 1, or above the maximum.
pub data BadLimits { min: Int, max: Int }

// A label's route comes before `latest`, the route of the last label that was accepted.
pub data OutOfOrder { latest: Route }

// One mailing. Each label starts in its route's pool, and what a pool can't bundle falls to the
// next: its town's, its region's, and at last the whole mailing's.
pub unique type Bundler {
  bench: Bench,
  route: Route,
  route_pool: Pool,
  town_pool: Pool,
  region_pool: Pool,
  last_pool: Pool,
}
  claim are_within(@bench.limits, @bench.stack)
  claim @route_pool.destination is :route(_) and @route_pool.destination.serves(@route)
  claim @town_pool.destination is :town(_) and @town_pool.destination.serves(@route)
  claim @region_pool.destination is :mixed(some(_)) and @region_pool.destination.serves(@route)
  claim @last_pool.destination is :mixed(none)

  // No pool holds back a full bundle that it could give.
  claim @limits().must_wait(@route_pool.waiting().size)
  claim @limits().must_wait(@town_pool.waiting().size)
  claim @limits().must_wait(@region_pool.waiting().size)
  claim @limits().must_wait(@last_pool.waiting().size)

pub spec fn Bundler.limits(self) -> Limits { @bench.limits }
pub spec fn Bundler.latest(self) -> Route { @route }
pub spec fn Bundler.bundles_returned(self) -> Int { @bench.collected }

// The labels that have been pushed, but not yet returned in a bundle.
pub spec fn Bundler.held(self) -> [Label] {
  labels_in(@bench.stack)
    + @route_pool.waiting()
    + @town_pool.waiting()
    + @region_pool.waiting()
    + @last_pool.waiting()
}

// How many labels are waiting for a bundle to `place`.
pub spec fn Bundler.waiting_for(self, place: Destination) -> Int {
  @route_pool.waiting_for(place)
    + @town_pool.waiting_for(place)
    + @region_pool.waiting_for(place)
    + @last_pool.waiting_for(place)
}

// How many held labels are in the pools and bundles for `place`, and for those inside it.
pub spec fn Bundler.held_inside(self, place: Destination) -> Int {
  copies_inside(place, @bench.stack)
    + @route_pool.waiting_inside(place)
    + @town_pool.waiting_inside(place)
    + @region_pool.waiting_inside(place)
    + @last_pool.waiting_inside(place)
}

// Whether `bundles`, which are all that remain for `place`, pass on as few of its labels as they
// can.
pub spec fn Bundler.is_ended_well(self, place: Destination, bundles: [Bundle]) -> Bool {
  passed_on = @held_inside(place) - copies_inside(place, bundles)
  @limits().ends_well(@waiting_for(place), copies_to(place, bundles), passed_on)
    and (place.serves(@route) or (passed_on == 0 and copies_to(place, bundles) == 0))
}

pub spec fn Bundler.has_returned_all_bundles(self) -> Bool { @bench.stack.size == 0 }

// Whether any of the route's held labels has been pooled.
pub spec fn Bundler.has_pooled(self, route: Route) -> Bool {
  is_pooled(route, @bench.stack)
    or has_route(@town_pool.waiting(), route)
    or has_route(@region_pool.waiting(), route)
    or has_route(@last_pool.waiting(), route)
}

// How many of the route's labels are still waiting for a route bundle.
pub spec fn Bundler.waiting_on(self, route: Route) -> Int {
  if route == @route { @route_pool.waiting().size } else { 0 }
}

// Whether the route would stay out of the pools if it ended now.
pub spec fn Bundler.can_end(self, route: Route) -> Bool {
  not @has_pooled(route) and @limits().can_divide(@waiting_on(route))
}

// Begins a mailing whose bundles have from `min` to `max` copies.
export fn Bundler.new(min: Int, max: Int) -> Bundler fails BadLimits {
  claim never panics
  claim terminates
  claim succeeds == (1 <= min <= max)
  claim if succeeds { result.limits().min == min and result.limits().max == max }
  claim if succeeds { result.latest().is_blank() and result.held().size == 0 }
  claim if succeeds {
    result.bundles_returned() == 0 and result.has_returned_all_bundles()
  }

  if not 1 <= min <= max { fail BadLimits { min, max } }

  // No route comes before this one, so the first label needs no special case.
  route = Route { region: "", town: "", code: "" }
  route_pool = Pool.new(:route(route))
  town_pool = Pool.wider_than(route_pool)
  region_pool = Pool.wider_than(town_pool)
  last_pool = Pool.wider_than(region_pool)
  Bundler {
    bench: Bench.new(Limits { min, max }),
    route,
    route_pool,
    town_pool,
    region_pool,
    last_pool,
  }
}

// Adds the next label in postal order, and returns the bundles that are now ready, in printing
// order. Most calls return none. A label that's refused changes nothing, so the mailing can go on.
export fn Bundler.push(edit self, label: Label) -> List<Bundle> fails OutOfOrder {
  claim never panics except [out_of_bundle_numbers]
  claim terminates
  claim fails == (label.route < old @latest())
  claim if fails { identical(self, old self) }
  claim if succeeds { @latest() == label.route and @limits() == old @limits() }
  claim if succeeds {
    is_permutation(labels_in(result) + @held(), old @held() + [label])
  }

  claim if succeeds { are_within(@limits(), result) }
  claim if succeeds { have_true_slips(result, old @bundles_returned()) }
  claim if succeeds { @bundles_returned() == old @bundles_returned() + result.size }

  // No bundle stays on the bench, and a label leaves a place's pools only in a bundle, until it
  // ends.
  claim if succeeds { @has_returned_all_bundles() }
  claim if succeeds {
    every place: Destination {
      if not place.is_behind(label.route) {
        copies_inside(place, result) + @held_inside(place)
          == old @held_inside(place) + Int(place.serves(label.route))
      }
    }
  }

  // A place that ends passes on as few labels as it can, and any other ties only what it can spare.
  claim if succeeds and (old self).has_returned_all_bundles() {
    every place: Destination {
      if place.is_behind(label.route) {
        (old self).is_ended_well(place, result)
      } else {
        @limits()
          .goes_on_well(old @waiting_for(place), copies_to(place, result), @waiting_for(place))
      }
    }
  }

  // The label's route stays divisible, and another is pooled only if it ends and can't be divided.
  claim if succeeds {
    @limits().stays_divisible(old @waiting_on(label.route) + 1, @waiting_on(label.route))
  }

  claim if succeeds {
    every route: Route {
      if is_pooled(route, result) or @has_pooled(route) {
        (old self).has_pooled(route)
          or (route == old @latest() and route != label.route and not (old self).can_end(route))
      }
    }
  }

  if label.route < @route { fail OutOfOrder { latest: @route } }
  if label.route != @route { @move_to(label.route) }

  spec before = @held()

  @route_pool.add(label)
  @bench.tie_spare(edit @route_pool)
  prove is_permutation(@held(), before + [label])

  // Collecting only moves labels from the bench to the result. These steps keep that proof quick.
  spec uncollected = @held()
  prove is_permutation(uncollected, old @held() + [label])
  bundles = @bench.collect()
  prove labels_in(bundles) + @held() == uncollected
  bundles
}

// Ends the mailing, and returns the rest of its bundles, in printing order. This frees the bundler.
export fn Bundler.finish(take self) -> List<Bundle> {
  claim never panics except [out_of_bundle_numbers]
  claim terminates
  claim is_permutation(labels_in(result), old @held())
  claim end_within(old @limits(), result)
  claim every route: Route {
    if (old self).can_end(route) { not is_pooled(route, result) }
  }

  claim have_true_slips(result, old @bundles_returned())
  claim if (old self).has_returned_all_bundles() {
    every place: Destination {
      place is :mixed(none) or (old self).is_ended_well(place, result)
    }
  }

  // The last pool's labels all go in its bundles, and none of those is short if they can be
  // divided.
  claim if (old self).has_returned_all_bundles() {
    copies = copies_to(:mixed(none), result)
    copies >= old @waiting_for(:mixed(none))
      and (are_within(old @limits(), result) or not (old @limits()).can_divide(copies))
  }

  @bench.close(edit @route_pool, edit @town_pool)
  @bench.close(edit @town_pool, edit @region_pool)
  @bench.close(edit @region_pool, edit @last_pool)
  proof ending_later_loses_nothing(
    @limits(),
    copies_to(:mixed(none), @bench.stack),
    @last_pool.waiting().size,
    @last_pool.waiting().size,
  )
  @bench.close_last(edit @last_pool)
  @bench.collect()
}

// The narrowest place that hasn't ended, which is the route of the last label that was accepted.
pub fn Bundler.current_place(self) -> read Destination {
  claim result == :route(@latest())

  @route_pool.destination
}

// Closes the pools that `next` lies outside of, and opens its own in their place.
fn Bundler.move_to(edit self, next: Route) {
  proved require @route < next
  claim is_permutation(@held(), old @held())
  claim @bundles_returned() == old @bundles_returned()
  claim every route: Route {
    if @has_pooled(route) {
      (old self).has_pooled(route) or (route == old @route and not (old self).can_end(route))
    }
  }

  claim every place: Destination {
    if place.serves(next) or not place.serves(old @route) {
      @held_inside(place) == old @held_inside(place)
    }
  }

  claim if (old self).has_returned_all_bundles() {
    every place: Destination {
      if place.is_behind(next) {
        (old self).is_ended_well(place, @bench.stack)
      } else {
        @limits().goes_on_well(
          old @waiting_for(place),
          copies_to(place, @bench.stack),
          @waiting_for(place),
        )
      }
    }
  }

  leaves_region = next.region != @route.region
  leaves_town = leaves_region or next.town != @route.town

  @bench.close(edit @route_pool, edit @town_pool)
  @route_pool = Pool.new(:route(next))

  if leaves_town {
    @bench.close(edit @town_pool, edit @region_pool)
    @town_pool = Pool.wider_than(@route_pool)
  }

  if leaves_region {
    @bench.close(edit @region_pool, edit @last_pool)
    @region_pool = Pool.wider_than(@town_pool)
  }

  @route = next
}
