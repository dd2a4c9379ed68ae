// States the rules of NOTES.md for a whole mailing. This file is only here for its proofs.

import ./bundler { Bundler }
import ./src/postal {
  Bundle, Destination, Label, Route, Town, copies_inside, have_true_slips, is_pooled, labels_in,
}
import ./src/sizing { Limits }

// Makes the calls that a mailroom does, and returns every bundle in printing order.
pub fn mail(fewest: Int, most: Int, labels: [Label]) -> List<Bundle> {
  // Every call ends, and none panics.
  claim terminates
  claim never panics

  // A mailing is refused only for bad limits, or for labels that are out of order.
  claim succeeds == (1 <= fewest <= most and is_in_postal_order(labels))

  // Every label lands in exactly one bundle.
  claim if succeeds { is_permutation(labels_in(result), labels) }

  // No bundle exceeds the maximum, and none is empty.
  claim if succeeds {
    every bundle in result { 1 <= bundle.labels.size <= most }
  }

  // A route whose copies can be divided within the limits is never pooled.
  claim if succeeds {
    every route: Route {
      if Limits { min: fewest, max: most }.can_divide(copies_for(route, labels)) {
        not is_pooled(route, result)
      }
    }
  }

  // Only the final mixed bundle may fall below the minimum.
  claim if succeeds {
    every at, bundle in result {
      bundle.labels.size >= fewest
        or (at == result.size - 1 and bundle.slip.destination is :mixed(_))
    }
  }

  // A cover slip never sends a paper to the wrong place, or miscounts its bundle.
  claim if succeeds { have_true_slips(result, 0) }

  var mailing = Bundler.new(fewest, most), bundles = List<Bundle>()
  for at, label in labels {
    invariant mailing.limits().min == fewest and mailing.limits().max == most
    invariant is_in_postal_order(labels[..at])
    invariant if at == 0 {
      mailing.latest().is_blank() and mailing.waiting_on(mailing.latest()) == 0
    } else {
      mailing.latest() == labels[at - 1].route
    }

    invariant is_permutation(labels_in(bundles) + mailing.held(), labels[..at])
    invariant every bundle in bundles { fewest <= bundle.labels.size <= most }
    invariant have_true_slips(bundles, 0) and mailing.bundles_returned() == bundles.size
    invariant every route: Route {
      if is_in_postal_order(labels) and mailing.limits().can_divide(copies_for(route, labels)) {
        not is_pooled(route, bundles)
          and not mailing.has_pooled(route)
          and mailing.limits()
            .can_divide(mailing.waiting_on(route) + copies_for(route, labels[at..]))
      }
    }

    // A route that ends here has no more labels to come, so it ends as a whole.
    spec latest = mailing.latest()
    prove if is_in_postal_order(labels)
        and latest != label.route
        and mailing.limits().can_divide(copies_for(latest, labels)) {
      mailing.can_end(latest)
    } by {
      route_never_returns(labels, at)
      cases at == 0
    }

    prove every route: Route {
      copies_for(route, labels[at..])
        == copies_for(route, labels[at + 1..]) + if route == label.route { 1 } else { 0 }
    }

    bundles.append(mailing.push(label))
  }

  bundles.append(mailing.finish())
  bundles
}

// Pushes the labels that a mailing begins with, and returns the bundles that those calls do.
pub fn mail_so_far(fewest: Int, most: Int, labels: [Label]) -> List<Bundle> {
  // A full bundle is held back only while tying it could leave an undersized leftover.
  claim if succeeds and labels.last() is some(latest) {
    limits = Limits { min: fewest, max: most }
    route = latest.route
    for_route = copies_left(:route(route), labels, result)
    for_town = copies_left(:town(Town { region: route.region, code: route.town }), labels, result)
    for_region = copies_left(:mixed(route.region), labels, result)
    for_mailing = copies_left(:mixed(none), labels, result)

    limits.must_wait(for_route)
      and limits.must_wait(for_town - for_route)
      and limits.must_wait(for_region - for_town)
      and limits.must_wait(for_mailing - for_region)
  }

  var mailing = Bundler.new(fewest, most), bundles = List<Bundle>()
  for at, label in labels {
    invariant mailing.limits().min == fewest and mailing.limits().max == most
    invariant at == 0 or mailing.latest() == labels[at - 1].route
    invariant mailing.has_returned_all_bundles()
    invariant every place: Destination {
      place.is_behind(mailing.latest())
        or copies_left(place, labels[..at], bundles) == mailing.held_inside(place)
    }

    bundles.append(mailing.push(label))
  }

  bundles
}

// How many labels for `place` aren't in a bundle to it, or to a narrower destination.
pub spec fn copies_left(place: Destination, labels: [Label], bundles: [Bundle]) -> Int {
  labels.count(label => place.serves(label.route)) - copies_inside(place, bundles)
}

pub spec fn is_in_postal_order(labels: [Label]) -> Bool {
  every at in 1..labels.size { not (labels[at].route < labels[at - 1].route) }
}

pub spec fn copies_for(route: Route, labels: [Label]) -> Int {
  labels.count(label => label.route == route)
}

proof fn route_never_returns(labels: [Label], at: Int) {
  claim if is_in_postal_order(labels)
      and 0 < at < labels.size
      and labels[at - 1].route != labels[at].route {
    copies_for(labels[at - 1].route, labels[at..]) == 0
  } by {
    prove every later in at..labels.size { labels[at - 1].route < labels[later].route }
  }
}
