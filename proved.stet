// States the rules of NOTES.md for a whole mailing. This file is only here for its proofs.

import ./bundler { Bundler }
import ./src/postal { Bundle, Label, have_true_slips, labels_in }

// Makes the calls that a mailroom does, and returns every bundle in printing order.
pub fn mail(fewest: Int, most: Int, labels: [Label]) -> List<Bundle> {
  // A mailing is refused only for bad limits, or for labels that are out of order.
  claim succeeds == (1 <= fewest <= most and is_in_postal_order(labels))

  // Every label lands in exactly one bundle.
  claim if succeeds { is_permutation(labels_in(result), labels) }

  // No bundle exceeds the maximum, and none is empty.
  claim if succeeds {
    every bundle in result { 1 <= bundle.labels.size <= most }
  }

  // Only the final mixed bundle may fall below the minimum.
  claim if succeeds {
    every at, bundle in result {
      bundle.labels.size >= fewest
        or (at == result.size - 1 and bundle.slip.destination is :mixed(_))
    }
  }

  // A cover slip never sends a paper to the wrong place, or miscounts its bundle.
  claim if succeeds { have_true_slips(result, 0) }

  var mailing = Bundler.new(fewest, most), bundles = List<Bundle>()
  for at, label in labels {
    invariant mailing.limits().min == fewest and mailing.limits().max == most
    invariant is_in_postal_order(labels[..at])
    invariant if at == 0 {
      mailing.latest().is_blank()
    } else {
      mailing.latest() == labels[at - 1].route
    }

    invariant is_permutation(labels_in(bundles) + mailing.held(), labels[..at])
    invariant every bundle in bundles { fewest <= bundle.labels.size <= most }
    invariant have_true_slips(bundles, 0) and mailing.bundles_returned() == bundles.size

    bundles.append(mailing.push(label))
  }

  bundles.append(mailing.finish())
  bundles
}

pub spec fn is_in_postal_order(labels: [Label]) -> Bool {
  every at in 1..labels.size { not (labels[at].route < labels[at - 1].route) }
}
