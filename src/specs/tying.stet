// The words that claims use for pools and tied bundles, under the rule that each serves.

part of tying

// ---- Every label lands in exactly one bundle ----

pub spec fn Pool.waiting(self) -> [Label] { @labels.items() }

// ---- No bundle exceeds the maximum, and only the final mixed one may be short ----

pub spec fn are_within(limits: Limits, bundles: [Bundle]) -> Bool {
  every bundle in bundles { limits.min <= bundle.labels.size <= limits.max }
}

// Like `are_within`, but the last bundle may be short if it's mixed.
pub spec fn end_within(limits: Limits, bundles: [Bundle]) -> Bool {
  every at, bundle in bundles {
    may_be_short = at == bundles.size - 1 and bundle.slip.destination is :mixed(_)
    (if may_be_short { 1 } else { limits.min }) <= bundle.labels.size <= limits.max
  }
}

// ---- A route whose copies can be divided is never pooled ----

// Whether closing this pool could leave one of the route's labels outside a route bundle.
pub spec fn Pool.may_pool(self, route: Route, limits: Limits) -> Bool {
  has_route(@waiting(), route)
    and not (@destination is :route(_) and limits.can_divide(@waiting().size))
}

// Whether all that's newly pooled in `after` came from `pool`, which then can't be a route's own.
pub spec fn pools_only_from(pool: Pool, before: [Bundle], after: [Bundle]) -> Bool {
  every route: Route {
    if is_pooled(route, after) and not is_pooled(route, before) {
      pool.destination is not :route(_) and has_route(pool.waiting(), route)
    }
  }
}

// Whether `labels` has a label for each route that `others` has one for.
pub spec fn has_routes_of(labels: [Label], others: [Label]) -> Bool {
  every route: Route {
    if has_route(others, route) { has_route(labels, route) }
  }
}

// ---- Each place bundles as many of its labels as the limits allow ----

pub spec fn Pool.waiting_for(self, place: Destination) -> Int {
  if place == @destination { @waiting().size } else { 0 }
}

pub spec fn Pool.waiting_inside(self, place: Destination) -> Int {
  if place.covers(@destination) { @waiting().size } else { 0 }
}

// Whether the bundles that `after` adds to `before` have so many copies, all for `destination`.
pub spec fn adds_copies(
  destination: Destination,
  copies: Int,
  before: [Bundle],
  after: [Bundle],
) -> Bool {
  every place: Destination {
    to_place = if place == destination { copies } else { 0 }
    inside_place = if place.covers(destination) { copies } else { 0 }
    copies_to(place, after) == copies_to(place, before) + to_place
      and copies_inside(place, after) == copies_inside(place, before) + inside_place
  }
}

// ---- Bundles are evened out only when one would otherwise be short ----

pub spec fn are_full(limits: Limits, bundles: [Bundle]) -> Bool {
  every bundle in bundles { bundle.labels.size == limits.max }
}

// Whether the bundles differ by at most one copy, and the larger come first.
pub spec fn are_even(bundles: [Bundle]) -> Bool {
  every later in 0..bundles.size {
    every earlier in 0..later {
      0 <= bundles[earlier].labels.size - bundles[later].labels.size <= 1
    }
  }
}

// Whether the bundles that end a run of `held` copies are evened out only if one would otherwise be
// short. If they aren't, all but the last are full.
pub spec fn are_sized_rightly(limits: Limits, held: Int, bundles: [Bundle]) -> Bool {
  if limits.needs_evening(held) {
    are_even(bundles)
  } else {
    bundles.size == 0 or are_full(limits, bundles[..bundles.size - 1])
  }
}
