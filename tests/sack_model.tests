// Checks sacked mailings against the rules, and against a slow model in which the four places take
// their turns in every call. The model says which call closes each sack, and what's in it.

import random
import /bundler { Bundler, OutOfOrder }
import /sacker { Batch, Sacker }
import /src/postal { Bundle, Destination, Label, Route, Sack, Slip, Tag }
import /src/sizing { Limits }
import /src/totals { Tally, Totals }
import ./model { Count, Minimum, Room, Width, awkward_counts, destinations, labels_for }

// `open` has the route's sack, the town's, the region's and the whole mailing's.
type Model { limits: Limits, open: List<List<Slip>> = [[], [], [], []], closed: List<Sack> = [] }

fn copies_in(slips: [Slip]) -> Int { slips.sum(slip => slip.copies) }

fn Model.close(edit self, level: Int, destination: Destination) {
  slips = @open[level].take()
  if slips.is_empty() { return }

  tag = Tag { number: @closed.size + 1, destination, bundles: slips.size, copies: copies_in(slips) }
  @closed.push(Sack { tag, bundle_numbers: slips.map(slip => slip.number).sorted() })
}

fn Model.fill(edit self, level: Int, destination: Destination, slips: [Slip]) {
  for slip in slips {
    if copies_in(@open[level]) + slip.copies > @limits.max { @close(level, destination) }
    @open[level].push(slip)
  }
}

// The sacks that a call closes as it goes from the places `before` to those `after`. There are none
// before the first push, or after the finish.
fn Model.call(
  edit self,
  before: [Destination],
  after: [Destination],
  bundles: [Bundle],
) -> List<Sack> {
  earlier = @closed.size
  slips = bundles.map(bundle => bundle.slip)
  var passed = List<Slip>()
  for level, place in before {
    @fill(level, place, passed.take().sorted_by(slip => slip.number))
    @fill(level, place, slips.filter(slip => slip.destination == place))
    if after.has(place) { continue }

    if level == 3 or copies_in(@open[level]) >= @limits.min { @close(level, place) }
    passed = @open[level].take()
  }

  if after != before and after.first() is some(route) {
    @fill(0, route, slips.filter(slip => slip.destination == route))
  }

  copy @closed[earlier..]
}

// The sacks that a truck gets while the mailing is in these places. It can't take a short one.
fn Model.truck(edit self, places: [Destination]) -> List<Sack> {
  earlier = @closed.size
  for level, place in places {
    if copies_in(@open[level]) >= @limits.min { @close(level, place) }
  }

  copy @closed[earlier..]
}

fn tally(slips: [Slip], sacks: [Sack], counts: fn(Destination) -> Bool) -> Tally {
  own = slips.filter(slip => counts(slip.destination))
  Tally {
    copies: copies_in(own),
    bundles: own.size,
    sacks: sacks.count(sack => counts(sack.tag.destination)),
  }
}

// Mails the labels with sacks and without. After each, it pushes one that has to be refused.
// `trucks` says, for each truck, how many labels are mailed before it leaves.
fn check_mailing(limits: Limits, sack_limits: Limits, labels: [Label], trucks: [Int] = []) {
  var bundler = Bundler.new(limits.min, limits.max)
  var sacker = Sacker.new(limits.min, limits.max, sack_limits.min, sack_limits.max)
  var model = Model { limits: sack_limits }, places = List<Destination>(), mailed = List<Bundle>()
  for at in 0..=labels.size {
    for _ in 0..trucks.count(truck => truck == at) {
      expect sacker.load_truck() == model.truck(places)
    }

    label = labels.get(at) else break
    bundles = bundler.push(label)
    sacks = model.call(places, destinations(label.route), bundles)
    expect sacker.push(label) == Batch { bundles, sacks }
    if label.route != blank.route {
      expect sacker.push(blank) fails OutOfOrder { latest: label.route }
    }

    places = destinations(label.route)
    mailed.append(bundles)
  }

  bundles = bundler.finish()
  finished = sacker.finish()
  expect finished.rest == Batch { bundles, sacks: model.call(places, [], bundles) }
  check_rules(sack_limits, mailed + bundles, model.closed, finished.totals)
}

const blank = Label { subscriber: 0, route: Route { region: "", town: "", code: "" } }

fn check_rules(limits: Limits, bundles: [Bundle], sacks: [Sack], totals: Totals) {
  slips = bundles.map(bundle => bundle.slip)
  expect sacks.flat_map(sack => sack.bundle_numbers).sorted() == slips.map(slip => slip.number)

  for sack in sacks {
    tag = sack.tag
    labels = sack.bundle_numbers.flat_map(number => bundles[number - 1].labels)
    expect tag.copies == labels.size and 1 <= tag.copies <= limits.max
    expect tag.copies >= limits.min
      or (tag.number == sacks.size and tag.destination is :mixed(none))
    expect labels.all(label => destinations(label.route).has(tag.destination))
  }

  expect totals == Totals {
    route: tally(slips, sacks, destination => destination is :route(_)),
    town: tally(slips, sacks, destination => destination is :town(_)),
    mixed: tally(slips, sacks, destination => destination is :mixed(_)),
  }
}

// Sack limits with `spare` more room than the bundles need.
fn sacks_for(limits: Limits, fewest: Int, spare: Int) -> Limits {
  Limits { min: fewest, max: fewest + limits.max - 1 + spare }
}

test "enough short routes to fill every place's sack, under all small limits" {
  labels = [blank, blank] + labels_for(List.filled_by(100, at => at * at % 11 % 6), each(1, 2, 4))
  for most in 1..=4 {
    for fewest in 1..=most {
      limits = Limits { min: fewest, max: most }
      for sack_min in 1..=12 {
        for spare in 0..3 {
          check_mailing(limits, sacks_for(limits, sack_min, spare), labels)
        }
      }
    }
  }
}

test "generated mailings in sacks" (
  fewest: Minimum,
  room: Room,
  sack_min: Count,
  spare: Room,
  counts: List<Count>,
  width: Width,
) {
  limits = Limits { min: fewest, max: fewest + room }
  labels = labels_for(counts.map(count => Int(count)), width)
  check_mailing(limits, sacks_for(limits, sack_min + 1, spare), labels)
}

test "sack limits that a real paper might have, and the largest" {
  (fewest, most) = each((10, 50), (24, 25))
  limits = Limits { min: fewest, max: most }
  (sack_min, spare) = each((24, 27), (125, 0), (125, 400), (Int.max_value() - most, 1))
  labels = labels_for(awkward_counts(fewest, most, 1), each(1, 4, 10))
  check_mailing(limits, sacks_for(limits, sack_min, spare), labels)
}

test "a truck at any point of a mailing, and two at every point" {
  labels = [blank, blank] + labels_for(List.filled_by(24, at => at * at % 11 % 6), each(1, 2, 3))
  (fewest, most) = each((1, 1), (2, 2), (2, 3), (3, 4))
  limits = Limits { min: fewest, max: most }
  points = List.filled_by(labels.size + 1, at => at)
  for sack_min in 1..=8 {
    sack_limits = sacks_for(limits, sack_min, 2)
    for at in points { check_mailing(limits, sack_limits, labels, [at]) }
    check_mailing(limits, sack_limits, labels, points + points)
  }
}

fn random_trucks(count: Int, labels: [Label], seed: u64) -> List<Int> {
  var rng = random.new(seed)
  List.filled_by(count, _ => rng.below(labels.size + 1))
}

test "generated mailings with trucks" (
  fewest: Minimum,
  room: Room,
  sack_min: Count,
  spare: Room,
  counts: List<Count>,
  width: Width,
  truck_count: Count,
  seed: u64,
) {
  limits = Limits { min: fewest, max: fewest + room }
  labels = labels_for(counts.map(count => Int(count)), width)
  trucks = random_trucks(truck_count, labels, seed)
  check_mailing(limits, sacks_for(limits, sack_min + 1, spare), labels, trucks)
}

test "trucks during a mailing that a real paper might have" {
  limits = Limits { min: 10, max: 50 }
  (sack_min, spare) = each((24, 27), (125, 400))
  labels = labels_for(awkward_counts(10, 50, 1), each(1, 4, 10))
  check_mailing(limits, sacks_for(limits, sack_min, spare), labels, random_trucks(100, labels, 1))
}
