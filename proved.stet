// States the rules of NOTES.md for a whole mailing. This file is only here for its proofs.

import ./bundler { Bundler }
import ./sacker { Finished, Sacker }
import ./src/postal {
  Bundle, Destination, Label, Route, Sack, Town, copies_inside, copies_to, have_true_slips,
  is_pooled, labels_in, have_true_tags, slips_of, times_sacked,
}
import ./src/sacking { are_filled }
import ./src/sizing { Limits, ending_later_loses_nothing, steps_add_up }
import ./src/totals { Totals }
import ./src/tying { are_within }

// Makes the calls that a mailroom does, and returns every bundle in printing order.
pub fn mail(fewest: Int, most: Int, labels: [Label]) -> List<Bundle> {
  // Every call ends, and none panics.
  claim terminates
  claim never panics

  // A mailing is refused only for bad limits, or for labels that are out of order.
  claim succeeds == (1 <= fewest <= most and is_in_postal_order(labels))

  // Every label lands in exactly one bundle.
  claim if succeeds { is_permutation(labels_in(result), labels) }

  // No bundle exceeds the maximum, and none is empty.
  claim if succeeds {
    every bundle in result { 1 <= bundle.labels.size <= most }
  }

  // A route whose copies can be divided within the limits is never pooled.
  claim if succeeds {
    every route: Route {
      if Limits { min: fewest, max: most }.can_divide(copies_for(route, labels)) {
        not is_pooled(route, result)
      }
    }
  }

  // Only the final mixed bundle may fall below the minimum.
  claim if succeeds {
    every at, bundle in result {
      bundle.labels.size >= fewest
        or (at == result.size - 1 and bundle.slip.destination is :mixed(_))
    }
  }

  // A cover slip never sends a paper to the wrong place, or miscounts its bundle.
  claim if succeeds { have_true_slips(result, 0) }

  var mailing = Bundler.new(fewest, most), bundles = List<Bundle>()
  for at, label in labels {
    invariant mailing.limits().min == fewest and mailing.limits().max == most
    invariant is_in_postal_order(labels[..at])
    invariant if at == 0 {
      mailing.latest().is_blank() and mailing.waiting_on(mailing.latest()) == 0
    } else {
      mailing.latest() == labels[at - 1].route
    }

    invariant is_permutation(labels_in(bundles) + mailing.held(), labels[..at])
    invariant every bundle in bundles { fewest <= bundle.labels.size <= most }
    invariant have_true_slips(bundles, 0) and mailing.bundles_returned() == bundles.size
    invariant every route: Route {
      if is_in_postal_order(labels) and mailing.limits().can_divide(copies_for(route, labels)) {
        not is_pooled(route, bundles)
          and not mailing.has_pooled(route)
          and mailing.limits()
            .can_divide(mailing.waiting_on(route) + copies_for(route, labels[at..]))
      }
    }

    // A route that ends here has no more labels to come, so it ends as a whole.
    spec latest = mailing.latest()
    prove if is_in_postal_order(labels)
        and latest != label.route
        and mailing.limits().can_divide(copies_for(latest, labels)) {
      mailing.can_end(latest)
    } by {
      route_never_returns(labels, at)
      cases at == 0
    }

    prove every route: Route {
      copies_for(route, labels[at..])
        == copies_for(route, labels[at + 1..]) + if route == label.route { 1 } else { 0 }
    }

    bundles.append(mailing.push(label))
  }

  bundles.append(mailing.finish())
  bundles
}

// Makes the same calls as `mail`. The pools' rule has its own function so that both proofs stay
// quick.
pub fn mail_through_pools(fewest: Int, most: Int, labels: [Label]) -> List<Bundle> {
  // Each route, town and region bundles as many of the labels that reach it as the limits allow.
  claim if succeeds {
    every place: Destination {
      place is :mixed(none)
        or passes_on_fewest(Limits { min: fewest, max: most }, place, labels, result)
    }
  }

  // The paper never pays a wider bundle's postage on enough labels to make a narrower one.
  claim if succeeds {
    every place: Destination {
      place is :mixed(none) or copies_left(place, labels, result) < fewest
    }
  }

  var mailing = Bundler.new(fewest, most)
  bundles = push_all(edit mailing, labels)
  spec before = mailing
  rest = mailing.finish()
  prove every place: Destination {
    place is :mixed(none) or passes_on_fewest(before.limits(), place, labels, bundles + rest)
  } by {
    steps_add_up(
      before.limits(),
      copies_to(place, bundles),
      before.waiting_for(place),
      copies_to(place, rest),
      before.held_inside(place) - copies_inside(place, rest),
    )
  }

  bundles + rest
}

// Makes the same calls again, for the one pool that has nowhere to pass its leftover.
pub fn mail_to_last_bundle(fewest: Int, most: Int, labels: [Label]) -> List<Bundle> {
  // Not even the final bundle is short, unless what the regions left over can't be divided.
  claim if succeeds {
    if Limits { min: fewest, max: most }.can_divide(copies_to(:mixed(none), result)) {
      every bundle in result { bundle.labels.size >= fewest }
    }
  }

  var mailing = Bundler.new(fewest, most)
  bundles = push_all(edit mailing, labels)
  spec before = mailing
  rest = mailing.finish()
  proof ending_later_loses_nothing(
    before.limits(),
    copies_to(:mixed(none), bundles),
    before.waiting_for(:mixed(none)),
    copies_to(:mixed(none), rest),
  )

  bundles + rest
}

// Pushes the labels that a mailing begins with, and returns the bundles that those calls do.
pub fn mail_so_far(fewest: Int, most: Int, labels: [Label]) -> List<Bundle> {
  // A full bundle is held back only while tying it could leave an undersized leftover.
  claim if succeeds and labels.last() is some(latest) {
    limits = Limits { min: fewest, max: most }
    route = latest.route
    for_route = copies_left(:route(route), labels, result)
    for_town = copies_left(:town(Town { region: route.region, code: route.town }), labels, result)
    for_region = copies_left(:mixed(route.region), labels, result)
    for_mailing = copies_left(:mixed(none), labels, result)

    limits.must_wait(for_route)
      and limits.must_wait(for_town - for_route)
      and limits.must_wait(for_region - for_town)
      and limits.must_wait(for_mailing - for_region)
  }

  // A route, town or region that has ended holds nothing back.
  claim if succeeds and labels.last() is some(latest) {
    every place: Destination {
      if place.is_behind(latest.route) {
        passes_on_fewest(Limits { min: fewest, max: most }, place, labels, result)
      }
    }
  }

  var mailing = Bundler.new(fewest, most)
  push_all(edit mailing, labels)
}

// Makes the calls of a mailroom that sacks its bundles, and returns all that they give, in order.
// `trucks` says, for each truck, how many labels are pushed before it leaves.
pub fn mail_in_sacks(
  fewest: Int,
  most: Int,
  sack_min: Int,
  sack_max: Int,
  labels: [Label],
  trucks: [Int],
) -> Mailed {
  // A mailing is refused only for bad limits, or for labels that are out of order.
  claim succeeds
    == (1 <= fewest <= most
      and sack_min >= 1
      and sack_max >= sack_min + most - 1
      and is_in_postal_order(labels))

  // Every bundle lands in exactly one sack.
  claim if succeeds {
    every bundle in result.bundles { times_sacked(bundle.slip.number, result.sacks) == 1 }
  }

  // A tag never sends a bundle to the wrong place, or miscounts its sack.
  claim if succeeds {
    have_true_slips(result.bundles, 0) and have_true_tags(result.sacks, slips_of(result.bundles))
  }

  // The totals agree with the slips and tags.
  claim if succeeds {
    result.totals.agree_with(slips_of(result.bundles), result.sacks)
  }

  // No sack exceeds the sack maximum, and none is empty.
  claim if succeeds {
    every sack in result.sacks { 1 <= sack.tag.copies <= sack_max }
  }

  // Only the final sack may fall below the sack minimum, and then it's a mixed one with no region.
  claim if succeeds {
    every at, sack in result.sacks {
      sack.tag.copies >= sack_min
        or (at == result.sacks.size - 1 and sack.tag.destination is :mixed(none))
    }
  }

  var mailing = Sacker.new(fewest, most, sack_min, sack_max)
  var bundles = List<Bundle>(), sacks = List<Sack>()
  for at, label in labels {
    invariant is_in_postal_order(labels[..at])
    invariant if at == 0 {
      mailing.bundler.latest().is_blank()
    } else {
      mailing.bundler.latest() == labels[at - 1].route
    }

    invariant mailing.limits().min == sack_min and mailing.limits().max == sack_max
    invariant are_filled(mailing.limits(), sacks)
    invariant mailing.slips() == slips_of(bundles) and mailing.sacks() == sacks
    invariant have_true_slips(bundles, 0)

    sacks.append(load_trucks(edit mailing, trucks.count(truck => truck == at)))
    batch = mailing.push(label)
    bundles.append(batch.bundles)
    sacks.append(batch.sacks)
  }

  sacks.append(load_trucks(edit mailing, trucks.count(truck => truck == labels.size)))
  Finished { rest, totals } = mailing.finish()
  Mailed { bundles: bundles + rest.bundles, sacks: sacks + rest.sacks, totals }
}

pub data Mailed { bundles: List<Bundle>, sacks: List<Sack>, totals: Totals }

fn load_trucks(edit mailing: Sacker, count: Int) -> List<Sack> {
  claim identical(mailing.bundler, old mailing.bundler)
  claim mailing.limits() == old mailing.limits() and are_filled(mailing.limits(), result)
  claim mailing.slips() == old mailing.slips() and mailing.sacks() == old mailing.sacks() + result

  var sacks = List<Sack>()
  for _ in 0..count { sacks.append(mailing.load_truck()) }
  sacks
}

fn push_all(edit mailing: Bundler, labels: [Label]) -> List<Bundle> {
  proved require mailing.latest().is_blank()
    and mailing.held().size == 0
    and mailing.has_returned_all_bundles()
  claim if succeeds {
    mailing.limits() == old mailing.limits() and mailing.has_returned_all_bundles()
  }

  claim if succeeds { are_within(mailing.limits(), result) }
  claim if succeeds and labels.last() is some(label) { mailing.latest() == label.route }
  claim if succeeds {
    every place: Destination { is_on_course(mailing, place, labels, result) }
  }

  var bundles = List<Bundle>()
  for at, label in labels {
    invariant mailing.limits() == old mailing.limits() and mailing.has_returned_all_bundles()
    invariant are_within(mailing.limits(), bundles)
    invariant at == 0 or mailing.latest() == labels[at - 1].route
    invariant every place: Destination { is_on_course(mailing, place, labels[..at], bundles) }

    spec before = mailing
    returned = mailing.push(label)
    prove every place: Destination {
      is_on_course(mailing, place, labels[..at + 1], bundles + returned)
    } by {
      steps_add_up(
        before.limits(),
        copies_to(place, bundles),
        before.waiting_for(place),
        copies_to(place, returned),
        before.held_inside(place) - copies_inside(place, returned),
      )
      steps_add_up(
        before.limits(),
        copies_to(place, bundles),
        before.waiting_for(place),
        copies_to(place, returned),
        mailing.waiting_for(place),
      )
    }

    bundles.append(returned)
  }

  bundles
}

// How many labels for `place` aren't in a bundle to it, or to a narrower destination.
pub spec fn copies_left(place: Destination, labels: [Label], bundles: [Bundle]) -> Int {
  labels.count(label => place.serves(label.route)) - copies_inside(place, bundles)
}

// Whether no choice of bundles for `place` could leave fewer of its labels to a wider pool.
pub spec fn passes_on_fewest(
  limits: Limits,
  place: Destination,
  labels: [Label],
  bundles: [Bundle],
) -> Bool {
  passed_on = copies_left(place, labels, bundles)
  reached = copies_to(place, bundles) + passed_on
  reached >= 0 and passed_on == limits.least_leftover(reached)
}

// Whether `place` has passed on as few labels as it could or, if it hasn't ended, whether it still
// can.
spec fn is_on_course(
  mailing: Bundler,
  place: Destination,
  labels: [Label],
  bundles: [Bundle],
) -> Bool {
  if place.is_behind(mailing.latest()) {
    passes_on_fewest(mailing.limits(), place, labels, bundles)
  } else {
    copies_left(place, labels, bundles) == mailing.held_inside(place)
      and mailing.limits().loses_nothing(copies_to(place, bundles), mailing.waiting_for(place))
  }
}

pub spec fn is_in_postal_order(labels: [Label]) -> Bool {
  every at in 1..labels.size { not (labels[at].route < labels[at - 1].route) }
}

pub spec fn copies_for(route: Route, labels: [Label]) -> Int {
  labels.count(label => label.route == route)
}

proof fn route_never_returns(labels: [Label], at: Int) {
  claim if is_in_postal_order(labels)
      and 0 < at < labels.size
      and labels[at - 1].route != labels[at].route {
    copies_for(labels[at - 1].route, labels[at..]) == 0
  } by {
    prove every later in at..labels.size { labels[at - 1].route < labels[later].route }
  }
}
