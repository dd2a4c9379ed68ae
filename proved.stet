// States the rules of NOTES.md for a whole mailing. This file is only here for its proofs.

import ./bundler { Bundler }
import ./src/postal { Bundle, Label, Route, have_true_slips, is_pooled, labels_in }
import ./src/sizing { Limits }

// Makes the calls that a mailroom does, and returns every bundle in printing order.
pub fn mail(fewest: Int, most: Int, labels: [Label]) -> List<Bundle> {
  // Every call ends, and none panics.
  claim terminates
  claim never panics

  // A mailing is refused only for bad limits, or for labels that are out of order.
  claim succeeds == (1 <= fewest <= most and is_in_postal_order(labels))

  // Every label lands in exactly one bundle.
  claim if succeeds { is_permutation(labels_in(result), labels) }

  // No bundle exceeds the maximum, and none is empty.
  claim if succeeds {
    every bundle in result { 1 <= bundle.labels.size <= most }
  }

  // A route whose copies can be divided within the limits is never pooled.
  claim if succeeds {
    every route: Route {
      if Limits { min: fewest, max: most }.can_divide(copies_for(route, labels)) {
        not is_pooled(route, result)
      }
    }
  }

  // Only the final mixed bundle may fall below the minimum.
  claim if succeeds {
    every at, bundle in result {
      bundle.labels.size >= fewest
        or (at == result.size - 1 and bundle.slip.destination is :mixed(_))
    }
  }

  // A cover slip never sends a paper to the wrong place, or miscounts its bundle.
  claim if succeeds { have_true_slips(result, 0) }

  var mailing = Bundler.new(fewest, most), bundles = List<Bundle>()
  for at, label in labels {
    invariant mailing.limits().min == fewest and mailing.limits().max == most
    invariant is_in_postal_order(labels[..at])
    invariant if at == 0 {
      mailing.latest().is_blank()
    } else {
      mailing.latest() == labels[at - 1].route
    }

    invariant is_permutation(labels_in(bundles) + mailing.held(), labels[..at])
    invariant every bundle in bundles { fewest <= bundle.labels.size <= most }
    invariant have_true_slips(bundles, 0) and mailing.bundles_returned() == bundles.size
    invariant every route: Route {
      if is_in_postal_order(labels) and mailing.limits().can_divide(copies_for(route, labels)) {
        not is_pooled(route, bundles)
          and not mailing.has_pooled(route)
          and mailing.limits()
            .can_divide(mailing.waiting_on(route) + copies_for(route, labels[at..]))
      }
    }

    proof route_never_returns(labels, at)
    prove every route: Route {
      copies_for(route, labels[at..])
        == copies_for(route, labels[at + 1..]) + if route == label.route { 1 } else { 0 }
    }

    bundles.append(mailing.push(label))
  }

  bundles.append(mailing.finish())
  bundles
}

pub spec fn is_in_postal_order(labels: [Label]) -> Bool {
  every at in 1..labels.size { not (labels[at].route < labels[at - 1].route) }
}

pub spec fn copies_for(route: Route, labels: [Label]) -> Int {
  labels.count(label => label.route == route)
}

proof fn route_never_returns(labels: [Label], at: Int) {
  claim if is_in_postal_order(labels)
      and 0 < at < labels.size
      and labels[at - 1].route != labels[at].route {
    copies_for(labels[at - 1].route, labels[at..]) == 0
  } by {
    prove every later in at..labels.size { labels[at - 1].route < labels[later].route }
  }
}
