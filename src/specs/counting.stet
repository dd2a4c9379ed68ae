// The words that claims use for what's in bundles and sacks, and for slips and tags that are true.

part of postal

// ---- Bundles ----

pub spec fn labels_in(bundles: [Bundle]) -> [Label] { bundles.flat_map(bundle => bundle.labels) }

pub spec fn copies_to(place: Destination, bundles: [Bundle]) -> Int {
  bundles.sum(bundle => if bundle.slip.destination == place { bundle.labels.size } else { 0 })
}

// The copies in bundles to `place`, and to the narrower destinations inside it.
pub spec fn copies_inside(place: Destination, bundles: [Bundle]) -> Int {
  bundles.sum(bundle => if place.covers(bundle.slip.destination) { bundle.labels.size } else { 0 })
}

pub spec fn has_route(labels: [Label], route: Route) -> Bool {
  any label in labels { label.route == route }
}

// Whether any of the route's labels is in a town bundle or a mixed one.
pub spec fn is_pooled(route: Route, bundles: [Bundle]) -> Bool {
  any bundle in bundles {
    bundle.slip.destination is not :route(_) and has_route(bundle.labels, route)
  }
}

// Whether each slip tells the truth, if `earlier` bundles were printed before these.
pub spec fn have_true_slips(bundles: [Bundle], earlier: Int) -> Bool {
  every at, bundle in bundles {
    bundle.slip.number == earlier + at + 1
      and bundle.slip.copies == bundle.labels.size
      and every label in bundle.labels { bundle.slip.destination.serves(label.route) }
  }
}

// ---- Sacks ----

pub spec fn slips_of(bundles: [Bundle]) -> [Slip] { bundles.map(bundle => bundle.slip) }

pub spec fn times_sacked(number: Int, sacks: [Sack]) -> Int {
  sacks.sum(sack => sack.bundle_numbers.count(each => each == number))
}

// Whether these are numbers of the mailing's `slips`, in ascending order, and all inside `place`.
pub spec fn belong_in(place: Destination, numbers: [Int], slips: [Slip]) -> Bool {
  every at, number in numbers {
    1 <= number <= slips.size
      and place.covers(slips[number - 1].destination)
      and (at == 0 or numbers[at - 1] < number)
  }
}

pub spec fn copies_on(numbers: [Int], slips: [Slip]) -> Int {
  numbers.sum(number => if 1 <= number <= slips.size { slips[number - 1].copies } else { 0 })
}

pub spec fn Sack.has_true_tag(self, slips: [Slip]) -> Bool {
  belong_in(@tag.destination, @bundle_numbers, slips)
    and @tag.bundles == @bundle_numbers.size
    and @tag.copies == copies_on(@bundle_numbers, slips)
}

// Whether each tag tells the truth, given the mailing's sacks and slips from the first.
pub spec fn have_true_tags(sacks: [Sack], slips: [Slip]) -> Bool {
  every at, sack in sacks { sack.tag.number == at + 1 and sack.has_true_tag(slips) }
}
