// Labels, the places that they go to, and the bundles and sacks that they travel in.

import ./escaping { add_escaped, has_no_control_byte, spelling }

part specs/counting, wording

// The name of a region, a town or a route. It's any run of bytes, in any encoding.
pub type Code = List<u8>

// A carrier route. Postal order compares the region, then the town, then the code, byte by byte.
pub data Route { region: Code, town: Code, code: Code }

pub Route is Ordered

pub spec fn Route.is_blank(self) -> Bool { @region == "" and @town == "" and @code == "" }

pub data Town { region: Code, code: Code }

// One copy of the paper. `subscriber` is the caller's own key, and is handed back unchanged.
pub data Label { subscriber: u64, route: Route }

// Where a bundle is opened. A mixed bundle names its region, or none if it was pooled from what the
// regions had left over.
pub type Destination = route(Route) | town(Town) | mixed(Code?)

pub spec fn Destination.serves(self, route: Route) -> Bool {
  match self {
    :route(own) => own == route
    :town(town) => town.region == route.region and town.code == route.town
    :mixed(some(region)) => region == route.region
    :mixed(none) => true
  }
}

// Whether `other` is this destination, or a narrower one inside it.
pub spec fn Destination.covers(self, other: Destination) -> Bool {
  match other {
    :route(route) => @serves(route)
    :town(town) => self == other or self == :mixed(town.region) or self is :mixed(none)
    :mixed(_) => self == other or self is :mixed(none)
  }
}

pub spec fn Destination.is_wider_than(self, other: Destination) -> Bool {
  @covers(other) and self != other
}

// `covers` agrees with `serves`, and of two destinations for one route, just one covers the other.
pub proof fn destinations_nest(one: Destination, other: Destination, route: Route) {
  require other.serves(route)
  claim one.serves(route) or not one.covers(other)
  claim if one.serves(route) and one != other { one.covers(other) != other.covers(one) }
}

// What `covers` is for claims, this is for code.
pub fn Destination.includes(self, other: Destination) -> Bool {
  claim result == @covers(other)

  match self {
    :town(town) if other is :route(route) => town.region == route.region and town.code == route.town
    :mixed(some(region)) if other is :route(route) => region == route.region
    :mixed(some(region)) if other is :town(town) => region == town.region
    :mixed(none) => true
    else => self == other
  }
}

// A route's town, a town's region, or else the whole mailing.
pub fn Destination.wider(self) -> Destination {
  // It skips no place on the way out.
  claim self is :mixed(none) or every place: Destination {
    place.covers(result) == (place.covers(self) and place != self)
  }

  match self {
    :route(route) => :town(Town { region: route.region, code: route.town })
    :town(town) => :mixed(town.region)
    :mixed(_) => :mixed(none)
  }
}

// Whether a mailing that has reached `route` is past all of this destination's routes.
pub spec fn Destination.is_behind(self, route: Route) -> Bool {
  match self {
    :route(own) => own < route
    :town(town) =>
      town.region < route.region or (town.region == route.region and town.code < route.town)
    :mixed(some(region)) => region < route.region
    :mixed(none) => false
  }
}

// `is_behind` agrees with `serves` and with postal order.
pub proof fn places_fall_behind(place: Destination, route: Route, later: Route) {
  require place.serves(route) and route <= later
  claim place.is_behind(later) == not place.serves(later)
}

// A cover slip. `number` is the bundle's place in printing order, counted from 1.
pub data Slip { number: Int, destination: Destination, copies: Int }

pub data Bundle { slip: Slip, labels: List<Label> }

// A sack's tag. `number` is the sack's place in closing order, counted from 1.
pub data Tag { number: Int, destination: Destination, bundles: Int, copies: Int }

// A closed sack, with its bundles' numbers in ascending order.
pub data Sack { tag: Tag, bundle_numbers: List<Int> }
