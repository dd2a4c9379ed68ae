// Checks whole mailings against the rules, and against a slow model that sees every label at once.
// The model says which call returns each bundle, and in what order.

import random
import /bundler { Bundler }
import /src/postal { Bundle, Destination, Label, Route, Slip, Town }

// Whether bundles within the limits can add up to `copies`.
fn divides(fewest: Int, most: Int, copies: Int) -> Bool {
  for bundles in 0..=copies {
    if bundles * most >= copies { return bundles * fewest <= copies }
  }

  false
}

// The fewest copies that have to be held for a full bundle to go, however many more may come. The
// search can start where it does because `fewest` bundles have room for any leftover, if any have.
fn look_ahead(fewest: Int, most: Int) -> Int {
  for copies in reverse most..most + fewest * fewest {
    if divides(fewest, most, copies) and not divides(fewest, most, copies - most) {
      return copies + 1
    }
  }

  most
}

// The sizes of a run's bundles, which leave out the copies that are pooled.
fn model_sizes(fewest: Int, most: Int, enough: Int, copies: Int) -> List<Int> {
  var sizes = List<Int>(), left = copies
  while left >= most and (left >= enough or not divides(fewest, most, left)) {
    sizes.push(most)
    left -= most
  }

  if left < fewest { return sizes }

  // Full bundles come first, if the last one then has the minimum.
  full_first = List.filled(left, 1).chunks(most).map(chunk => chunk.size)
  if full_first.all(size => size >= fewest) { return sizes + full_first }

  // Deal the rest like cards.
  var hands = List.filled(left.ceil_div(most), 0)
  for card in 0..left { hands[card % hands.size] += 1 }
  sizes + hands
}

pub fn destinations(route: Route) -> List<Destination> {
  town = Town { region: route.region, code: route.town }
  [:route(route), :town(town), :mixed(route.region), :mixed(none)]
}

// Each call takes two ticks. The runs that it ends do so in the first, and its label comes in the
// second. Call n pushes label n, and the call after the last label is `finish`.
data Arrival { label: Label, tick: Int }
data Ready { destination: Destination, labels: List<Label>, tick: Int }

// The bundles that each call should return.
fn model_calls(fewest: Int, most: Int, labels: [Label]) -> List<List<Bundle>> {
  var ends = Map<Destination, Int>(), waiting = List<Arrival>()
  for call, label in labels {
    waiting.push(Arrival { label, tick: 2 * call + 1 })
    for destination in destinations(label.route) { ends[destination] = 2 * (call + 1) }
  }

  enough = look_ahead(fewest, most)
  var ready = List<Ready>()
  for level in 0..4 {
    for destination, run in waiting.take().group_by(each => destinations(each.label.route)[level]) {
      end = ends.get(destination) else panic("every run ends")
      var at = 0
      for size in model_sizes(fewest, most, enough, run.size) {
        tick = run.get(at + enough - 1)?.tick else end
        ready.push(Ready { destination, labels: run[at..at + size].map(each => each.label), tick })
        at += size
      }

      for each in run[at..] { waiting.push(Arrival { ..each, tick: end }) }
    }
  }

  if not waiting.is_empty() {
    rest = waiting.map(each => each.label)
    ready.push(Ready { destination: :mixed(none), labels: rest, tick: 2 * labels.size })
  }

  // The sort is stable, so among bundles that are ready together, the narrower come first.
  var calls = List.filled(labels.size + 1, List<Bundle>())
  for at, each in ready.sorted_by(bundle => bundle.tick) {
    slip = Slip { number: at + 1, destination: each.destination, copies: each.labels.size }
    calls[each.tick / 2].push(Bundle { slip, labels: each.labels })
  }

  calls
}

// Makes a run of labels for each count, with `width` routes in a town and towns in a region.
pub fn labels_for(counts: [Int], width: Int) -> List<Label> {
  var labels = List<Label>()
  for at, count in counts {
    region = (at / width / width).zero_pad(6)
    route = Route {
      region: region.bytes,
      town: "{at / width % width}".bytes,
      code: "{at % width}".bytes,
    }

    for _ in 0..count { labels.push(Label { subscriber: u64(labels.size), route }) }
  }

  labels
}

fn check_mailing(fewest: Int, most: Int, labels: [Label]) {
  var bundler = Bundler.new(fewest, most), bundles = List<Bundle>()
  calls = model_calls(fewest, most, labels)
  for call, label in labels {
    returned = bundler.push(label)
    expect returned == calls[call]
    bundles.append(returned)
  }

  rest = bundler.finish()
  expect rest == calls[labels.size]
  check_rules(fewest, most, labels, bundles + rest)
}

fn check_rules(fewest: Int, most: Int, labels: [Label], bundles: [Bundle]) {
  expect bundles.flat_map(bundle => bundle.labels).sorted_by(label => label.subscriber) == labels

  // The sort is stable, so this shows that each route's labels are printed in the order pushed.
  expect bundles.flat_map(bundle => bundle.labels).sorted_by(label => label.route) == labels

  routes = labels.group_by(label => label.route)
  var seen = Set<Destination>()
  for at, bundle in bundles {
    Slip { number, destination, copies } = bundle.slip
    expect number == at + 1 and copies == bundle.labels.size
    expect 1 <= copies <= most
    expect copies >= fewest or (number == bundles.size and destination is :mixed(_))

    for label in bundle.labels {
      run = routes.get(label.route) else panic("every label has a route")
      expect destination is :route(_) or not divides(fewest, most, run.size)
    }

    // Nothing comes between a route's own bundles.
    if destination is :route(_) and seen.has(destination) {
      expect bundles[at - 1].slip.destination == destination
    }

    seen.add(destination)
  }

  for _, run in bundles.group_by(bundle => bundle.slip.destination) {
    check_evening(fewest, most, run.map(bundle => bundle.labels.size))
  }
}

// Takes the sizes of one destination's bundles. Two or more that aren't full have been evened out.
fn check_evening(fewest: Int, most: Int, sizes: [Int]) {
  expect sizes.reversed().is_sorted()

  if sizes.filter(size => size < most) is [largest, .., smallest] {
    expect largest - smallest <= 1
    expect 0 < sizes.sum() % most < fewest
  }
}

test "every short route, under all small limits" {
  for most in 1..=7 {
    for fewest in 1..=most {
      for count in 0..50 { check_mailing(fewest, most, labels_for([count], 1)) }
    }
  }
}

test "enough short routes to make every pool release bundles before it ends" {
  counts = List.filled_by(700, at => 1 + at * at % 7 % 3)
  check_mailing(4, each(4, 5, 9), labels_for(counts, each(1, 3, 9)))
}

pub type Minimum = Int where 1 <= it <= 9
pub type Room = Int where 0 <= it <= 6
pub type Count = Int where 0 <= it <= 30
pub type Width = Int where 1 <= it <= 5

test "generated mailings" (fewest: Minimum, room: Room, counts: List<Count>, width: Width) {
  check_mailing(fewest, fewest + room, labels_for(counts.map(count => Int(count)), width))
}

// Makes about 12,000 copies. Most routes are too short for a bundle, so that the pools fill up, and
// the rest are within a copy of a count where the rules change.
pub fn awkward_counts(fewest: Int, most: Int, seed: u64) -> List<Int> {
  edges = [fewest, most, most + fewest, 2 * most, look_ahead(fewest, most)]
  var rng = random.new(seed), counts = List<Int>()
  while counts.sum() < 12_000 {
    edge = edges[rng.below(edges.size)]
    counts.push(if rng.below(8) == 0 { edge - 1 + rng.below(3) } else { rng.below(fewest) })
  }

  counts
}

test "limits that a real paper might have" {
  (fewest, most) = each((10, 50), (15, 20), (24, 25), (25, 25), (50, 200), (125, 150))
  check_mailing(fewest, most, labels_for(awkward_counts(fewest, most, 1), each(1, 4, 10)))
}

type LargeMinimum = Int where 10 <= it <= 80
type LargeRoom = Int where 0 <= it <= 120

test "generated mailings with large limits" (
  fewest: LargeMinimum,
  room: LargeRoom,
  width: Width,
  seed: u64,
) {
  most = fewest + room
  check_mailing(fewest, most, labels_for(awkward_counts(fewest, most, seed), 2 * width))
}
