// Checks whole mailings against the rules, and against a slow model that sees every label at once.

import /bundler { Bundler }
import /src/postal { Bundle, Destination, Label, Route, Slip, Town }

// Whether bundles within the limits can add up to `copies`.
fn divides(fewest: Int, most: Int, copies: Int) -> Bool {
  for bundles in 0..=copies {
    if bundles * most >= copies { return bundles * fewest <= copies }
  }

  false
}

// The sizes of a run's bundles, which leave out the copies that are pooled.
fn model_sizes(fewest: Int, most: Int, copies: Int) -> List<Int> {
  var sizes = List<Int>(), left = copies
  while left >= most
      and (not divides(fewest, most, left) or is_never_regretted(fewest, most, left)) {
    sizes.push(most)
    left -= most
  }

  if left < fewest { return sizes }

  // Deal the rest like cards.
  var hands = List.filled(left.ceil_div(most), 0)
  for card in 0..left { hands[card % hands.size] += 1 }
  sizes + hands
}

fn is_never_regretted(fewest: Int, most: Int, held: Int) -> Bool {
  for copies in held..=held + most * most {
    if divides(fewest, most, copies) and not divides(fewest, most, copies - most) { return false }
  }

  true
}

fn destinations(route: Route) -> List<Destination> {
  town = Town { region: route.region, code: route.town }
  [:route(route), :town(town), :mixed(route.region), :mixed(none)]
}

// The labels of each destination's bundles, in order.
type Plan = Map<Destination, List<List<Label>>>

fn model_plan(fewest: Int, most: Int, labels: [Label]) -> Plan {
  var plan: Plan = Map(), waiting = copy labels
  for level in 0..4 {
    for destination, run in waiting.take().group_by(label => destinations(label.route)[level]) {
      var at = 0
      for size in model_sizes(fewest, most, run.size) {
        plan.get_or_insert(destination, []).push(run[at..at + size])
        at += size
      }

      waiting.extend(run[at..])
    }
  }

  if not waiting.is_empty() { plan.get_or_insert(:mixed(none), []).push(waiting) }
  plan
}

// Makes a run of labels for each count, with `width` routes in a town and towns in a region.
fn labels_for(counts: [Int], width: Int) -> List<Label> {
  var labels = List<Label>()
  for at, count in counts {
    region = (at / width / width).zero_pad(6)
    route = Route { region, town: "{at / width % width}", code: "{at % width}" }
    for _ in 0..count { labels.push(Label { subscriber: u64(labels.size), route }) }
  }

  labels
}

fn check_mailing(fewest: Int, most: Int, labels: [Label]) {
  var bundler = Bundler.new(fewest, most), bundles = List<Bundle>()
  for label in labels { bundles.append(bundler.push(label)) }
  bundles.append(bundler.finish())

  expect bundles.flat_map(bundle => bundle.labels).sorted_by(label => label.subscriber) == labels

  // The sort is stable, so this shows that each route's labels are printed in the order pushed.
  expect bundles.flat_map(bundle => bundle.labels).sorted_by(label => label.route) == labels

  routes = labels.group_by(label => label.route)
  var plan: Plan = Map()
  for at, bundle in bundles {
    Slip { number, destination, copies } = bundle.slip
    expect number == at + 1 and copies == bundle.labels.size
    expect 1 <= copies <= most
    expect copies >= fewest or (number == bundles.size and destination is :mixed(_))

    for label in bundle.labels {
      run = routes.get(label.route) else panic("every label has a route")
      expect destination is :route(_) or not divides(fewest, most, run.size)
    }

    // Nothing comes between a route's own bundles.
    if destination is :route(_) and plan.has(destination) {
      expect bundles[at - 1].slip.destination == destination
    }

    plan.get_or_insert(destination, []).push(bundle.labels)
  }

  expect plan == model_plan(fewest, most, labels)
}

test "every short route, under all small limits" {
  for most in 1..=7 {
    for fewest in 1..=most {
      for count in 0..50 { check_mailing(fewest, most, labels_for([count], 1)) }
    }
  }
}

test "enough short routes to make every pool release bundles before it ends" {
  counts = List.filled_by(700, at => 1 + at * at % 7 % 3)
  check_mailing(4, each(4, 5, 9), labels_for(counts, each(1, 3, 9)))
}

type Minimum = Int where 1 <= it <= 9
type Room = Int where 0 <= it <= 6
type Count = Int where 0 <= it <= 30
type Width = Int where 1 <= it <= 5

test "generated mailings" (fewest: Minimum, room: Room, counts: List<Count>, width: Width) {
  check_mailing(fewest, fewest + room, labels_for(counts.map(count => Int(count)), width))
}
