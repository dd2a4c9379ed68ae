// Labels, the places that they go to, and the bundles and sacks that they travel in.

import ./escaping { add_escaped, has_no_control_byte, spelling }

// The name of a region, a town or a route. It's any run of bytes, in any encoding.
pub type Code = List<u8>

// A carrier route. Postal order compares the region, then the town, then the code, byte by byte.
pub data Route { region: Code, town: Code, code: Code }

pub Route is Ordered

pub spec fn Route.is_blank(self) -> Bool { @region == "" and @town == "" and @code == "" }

pub data Town { region: Code, code: Code }

// One copy of the paper. `subscriber` is the caller's own key, and is handed back unchanged.
pub data Label { subscriber: u64, route: Route }

// Where a bundle is opened. A mixed bundle names its region, or none if it was pooled from what the
// regions had left over.
pub type Destination = route(Route) | town(Town) | mixed(Code?)

pub spec fn Destination.serves(self, route: Route) -> Bool {
  match self {
    :route(own) => own == route
    :town(town) => town.region == route.region and town.code == route.town
    :mixed(some(region)) => region == route.region
    :mixed(none) => true
  }
}

// Whether `other` is this destination, or a narrower one inside it.
pub spec fn Destination.covers(self, other: Destination) -> Bool {
  match other {
    :route(route) => @serves(route)
    :town(town) => self == other or self == :mixed(town.region) or self is :mixed(none)
    :mixed(_) => self == other or self is :mixed(none)
  }
}

pub spec fn Destination.is_wider_than(self, other: Destination) -> Bool {
  @covers(other) and self != other
}

// `covers` agrees with `serves`, and of two destinations for one route, just one covers the other.
pub proof fn destinations_nest(one: Destination, other: Destination, route: Route) {
  require other.serves(route)
  claim one.serves(route) or not one.covers(other)
  claim if one.serves(route) and one != other { one.covers(other) != other.covers(one) }
}

// What `covers` is for claims, this is for code.
pub fn Destination.includes(self, other: Destination) -> Bool {
  claim result == @covers(other)

  match self {
    :town(town) if other is :route(route) => town.region == route.region and town.code == route.town
    :mixed(some(region)) if other is :route(route) => region == route.region
    :mixed(some(region)) if other is :town(town) => region == town.region
    :mixed(none) => true
    else => self == other
  }
}

// A route's town, a town's region, or else the whole mailing.
pub fn Destination.wider(self) -> Destination {
  // It skips no place on the way out.
  claim self is :mixed(none) or every place: Destination {
    place.covers(result) == (place.covers(self) and place != self)
  }

  match self {
    :route(route) => :town(Town { region: route.region, code: route.town })
    :town(town) => :mixed(town.region)
    :mixed(_) => :mixed(none)
  }
}

// Whether a mailing that has reached `route` is past all of this destination's routes.
pub spec fn Destination.is_behind(self, route: Route) -> Bool {
  match self {
    :route(own) => own < route
    :town(town) =>
      town.region < route.region or (town.region == route.region and town.code < route.town)
    :mixed(some(region)) => region < route.region
    :mixed(none) => false
  }
}

// `is_behind` agrees with `serves` and with postal order.
pub proof fn places_fall_behind(place: Destination, route: Route, later: Route) {
  require place.serves(route) and route <= later
  claim place.is_behind(later) == not place.serves(later)
}

// How a slip's line names the destination.
pub spec fn Destination.wording(self) -> [u8] {
  match self {
    :route(route) =>
      "ROUTE " + spelling(route.region) + "/" + spelling(route.town) + "/" + spelling(route.code)
    :town(town) => "TOWN " + spelling(town.region) + "/" + spelling(town.code)
    :mixed(some(region)) => "MIXED " + spelling(region)
    :mixed(none) => "MIXED"
  }
}

// A cover slip. `number` is the bundle's place in printing order, counted from 1.
pub data Slip { number: Int, destination: Destination, copies: Int }

pub data Bundle { slip: Slip, labels: List<Label> }

pub spec fn labels_in(bundles: [Bundle]) -> [Label] { bundles.flat_map(bundle => bundle.labels) }

pub spec fn copies_to(place: Destination, bundles: [Bundle]) -> Int {
  bundles.sum(bundle => if bundle.slip.destination == place { bundle.labels.size } else { 0 })
}

// The copies in bundles to `place`, and to the narrower destinations inside it.
pub spec fn copies_inside(place: Destination, bundles: [Bundle]) -> Int {
  bundles.sum(bundle => if place.covers(bundle.slip.destination) { bundle.labels.size } else { 0 })
}

pub spec fn has_route(labels: [Label], route: Route) -> Bool {
  any label in labels { label.route == route }
}

// Whether any of the route's labels is in a town bundle or a mixed one.
pub spec fn is_pooled(route: Route, bundles: [Bundle]) -> Bool {
  any bundle in bundles {
    bundle.slip.destination is not :route(_) and has_route(bundle.labels, route)
  }
}

// Whether each slip tells the truth, if `earlier` bundles were printed before these.
pub spec fn have_true_slips(bundles: [Bundle], earlier: Int) -> Bool {
  every at, bundle in bundles {
    bundle.slip.number == earlier + at + 1
      and bundle.slip.copies == bundle.labels.size
      and every label in bundle.labels { bundle.slip.destination.serves(label.route) }
  }
}

// Words the slip as one line, such as "Bundle 3: TOWN VT/05401, 12 copies".
export fn Slip.line(self) -> List<u8> {
  spec count = decimal_with_commas(@copies) + if @copies == 1 { " copy" } else { " copies" }

  claim never panics
  claim terminates
  claim result == "Bundle " + signed_decimal(@number) + ": " + @destination.wording() + ", " + count

  // Nothing in the line can split the slip, or act as a command to the printer.
  claim has_no_control_byte(result)

  var line = List<u8>()
  line.reserve(64)  // Most lines fit in this.
  line.extend("Bundle {@number}: ")
  add_wording(edit line, @destination)
  line.extend(", ")
  line.extend(@copies.with_noun("copy", "copies"))
  line
}

// A sack's tag. `number` is the sack's place in closing order, counted from 1.
pub data Tag { number: Int, destination: Destination, bundles: Int, copies: Int }

// A closed sack, with its bundles' numbers in ascending order.
pub data Sack { tag: Tag, bundle_numbers: List<Int> }

pub spec fn slips_of(bundles: [Bundle]) -> [Slip] { bundles.map(bundle => bundle.slip) }

pub spec fn times_sacked(number: Int, sacks: [Sack]) -> Int {
  sacks.sum(sack => sack.bundle_numbers.count(each => each == number))
}

// Whether these are numbers of the mailing's `slips`, in ascending order, and all inside `place`.
pub spec fn belong_in(place: Destination, numbers: [Int], slips: [Slip]) -> Bool {
  every at, number in numbers {
    1 <= number <= slips.size
      and place.covers(slips[number - 1].destination)
      and (at == 0 or numbers[at - 1] < number)
  }
}

pub spec fn copies_on(numbers: [Int], slips: [Slip]) -> Int {
  numbers.sum(number => if 1 <= number <= slips.size { slips[number - 1].copies } else { 0 })
}

pub spec fn Sack.has_true_tag(self, slips: [Slip]) -> Bool {
  belong_in(@tag.destination, @bundle_numbers, slips)
    and @tag.bundles == @bundle_numbers.size
    and @tag.copies == copies_on(@bundle_numbers, slips)
}

// Whether each tag tells the truth, given the mailing's sacks and slips from the first.
pub spec fn have_true_tags(sacks: [Sack], slips: [Slip]) -> Bool {
  every at, sack in sacks { sack.tag.number == at + 1 and sack.has_true_tag(slips) }
}

pub spec fn count_wording(count: Int, one: [u8], many: [u8]) -> [u8] {
  decimal_with_commas(count) + " " + if count == 1 { one } else { many }
}

// Words the tag as one line, such as "Sack 2: TOWN NH/03301, 3 bundles, 41 copies".
export fn Tag.line(self) -> List<u8> {
  spec counts =
    count_wording(@bundles, "bundle", "bundles") + ", " + count_wording(@copies, "copy", "copies")

  claim never panics
  claim terminates
  claim result == "Sack " + signed_decimal(@number) + ": " + @destination.wording() + ", " + counts

  // Nothing in the line can split the tag, or act as a command to the printer.
  claim has_no_control_byte(result)

  var line = "Sack {@number}: ".into_bytes()
  add_wording(edit line, @destination)
  line.extend(", {@bundles.with_noun("bundle")}, {@copies.with_noun("copy", "copies")}")
  line
}

fn add_wording(edit line: List<u8>, destination: Destination) {
  claim line == old line + destination.wording()

  match destination {
    :route(route) => {
      line.extend("ROUTE ")
      add_escaped(edit line, route.region)
      line.push('/')
      add_escaped(edit line, route.town)
      line.push('/')
      add_escaped(edit line, route.code)
    }
    :town(town) => {
      line.extend("TOWN ")
      add_escaped(edit line, town.region)
      line.push('/')
      add_escaped(edit line, town.code)
    }
    :mixed(some(region)) => {
      line.extend("MIXED ")
      add_escaped(edit line, region)
    }
    :mixed(none) => line.extend("MIXED")
  }
}

// Whoever sorts the bundles can go by the line alone, whatever the slips' numbers and counts.
pub proof fn lines_tell_destinations_apart(one: Slip, other: Slip) {
  require one.destination != other.destination
  claim one.line() != other.line()

  // Take off the number, the noun and the count, and what's left is the wording.
  (a, b) = (one.destination.wording(), other.destination.wording())
  (count_a, count_b) = (decimal_with_commas(one.copies), decimal_with_commas(other.copies))
  noun_a = if one.copies == 1 { "copy" } else { "copies" }
  noun_b = if other.copies == 1 { "copy" } else { "copies" }
  cuts_agree(
    ':',
    "Bundle " + signed_decimal(one.number),
    " " + a + ", " + count_a + " " + noun_a,
    "Bundle " + signed_decimal(other.number),
    " " + b + ", " + count_b + " " + noun_b,
  )

  // The noun follows the last space,
  cuts_agree(' ', " " + a + ", " + count_a, noun_a, " " + b + ", " + count_b, noun_b)

  // and the count follows the one before that.
  cuts_agree(' ', " " + a + ",", count_a, " " + b + ",", count_b)
  wordings_differ(one.destination, other.destination)
}

// No code is spelled with a slash, so a wording's slashes show where its codes end.
proof fn wordings_differ(one: Destination, other: Destination) {
  claim if one.wording() == other.wording() { one == other }

  match (one, other) {
    (:route(a), :route(b)) => {
      // The route's code follows the last slash.
      cuts_agree(
        '/',
        "ROUTE " + spelling(a.region) + "/" + spelling(a.town),
        spelling(a.code),
        "ROUTE " + spelling(b.region) + "/" + spelling(b.town),
        spelling(b.code),
      )

      // With the route's code off, the town's comes off the same way.
      cuts_agree(
        '/',
        "ROUTE " + spelling(a.region),
        spelling(a.town),
        "ROUTE " + spelling(b.region),
        spelling(b.town),
      )
    }
    (:town(a), :town(b)) => {
      // The town's code follows the only slash.
      cuts_agree(
        '/',
        "TOWN " + spelling(a.region),
        spelling(a.code),
        "TOWN " + spelling(b.region),
        spelling(b.code),
      )
    }
    else => {}
  }
}

// There's only one way to cut some bytes at their first `mark`, or at their last.
proof fn cuts_agree(mark: u8, head: [u8], tail: [u8], other_head: [u8], other_tail: [u8]) {
  require not (head.has(mark) or other_head.has(mark))
    or not (tail.has(mark) or other_tail.has(mark))
  claim if head + [mark] + tail == other_head + [mark] + other_tail {
    head == other_head and tail == other_tail
  }
}
