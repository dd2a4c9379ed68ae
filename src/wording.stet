// Words a slip or a tag as one line for the printer.

part of postal

// Words the slip as one line, such as "Bundle 3: TOWN VT/05401, 12 copies".
export fn Slip.line(self) -> List<u8> {
  spec count = count_wording(@copies, "copy", "copies")

  claim never panics
  claim terminates
  claim result == "Bundle " + signed_decimal(@number) + ": " + @destination.wording() + ", " + count

  // Nothing in the line can split the slip, or act as a command to the printer.
  claim has_no_control_byte(result)

  var line = List<u8>()
  line.reserve(64)  // Most lines fit in this.
  line.extend("Bundle {@number}: ")
  add_wording(edit line, @destination)
  line.extend(", ")
  line.extend(@copies.with_noun("copy", "copies"))
  line
}

// Words the tag as one line, such as "Sack 2: TOWN NH/03301, 3 bundles, 41 copies".
export fn Tag.line(self) -> List<u8> {
  spec counts =
    count_wording(@bundles, "bundle", "bundles") + ", " + count_wording(@copies, "copy", "copies")

  claim never panics
  claim terminates
  claim result == "Sack " + signed_decimal(@number) + ": " + @destination.wording() + ", " + counts

  // Nothing in the line can split the tag, or act as a command to the printer.
  claim has_no_control_byte(result)

  var line = "Sack {@number}: ".into_bytes()
  add_wording(edit line, @destination)
  line.extend(", {@bundles.with_noun("bundle")}, {@copies.with_noun("copy", "copies")}")
  line
}

fn add_wording(edit line: List<u8>, destination: Destination) {
  claim line == old line + destination.wording()

  match destination {
    :route(route) => {
      line.extend("ROUTE ")
      add_escaped(edit line, route.region)
      line.push('/')
      add_escaped(edit line, route.town)
      line.push('/')
      add_escaped(edit line, route.code)
    }
    :town(town) => {
      line.extend("TOWN ")
      add_escaped(edit line, town.region)
      line.push('/')
      add_escaped(edit line, town.code)
    }
    :mixed(some(region)) => {
      line.extend("MIXED ")
      add_escaped(edit line, region)
    }
    :mixed(none) => line.extend("MIXED")
  }
}

// ---- What a line has to say ----

// How a slip's or a tag's line names the destination.
pub spec fn Destination.wording(self) -> [u8] {
  match self {
    :route(route) =>
      "ROUTE " + spelling(route.region) + "/" + spelling(route.town) + "/" + spelling(route.code)
    :town(town) => "TOWN " + spelling(town.region) + "/" + spelling(town.code)
    :mixed(some(region)) => "MIXED " + spelling(region)
    :mixed(none) => "MIXED"
  }
}

// How any line gives a count, as in "1 copy" or "1,000 copies".
pub spec fn count_wording(count: Int, one: [u8], many: [u8]) -> [u8] {
  decimal_with_commas(count) + " " + if count == 1 { one } else { many }
}

// ---- Two destinations are never worded the same ----

// Whoever sorts the bundles can go by the line alone, whatever the slips' numbers and counts.
pub proof fn lines_tell_destinations_apart(one: Slip, other: Slip) {
  require one.destination != other.destination
  claim one.line() != other.line()

  // Take off the number, the noun and the count, and what's left is the wording.
  (a, b) = (one.destination.wording(), other.destination.wording())
  (count_a, count_b) = (decimal_with_commas(one.copies), decimal_with_commas(other.copies))
  noun_a = if one.copies == 1 { "copy" } else { "copies" }
  noun_b = if other.copies == 1 { "copy" } else { "copies" }
  cuts_agree(
    ':',
    "Bundle " + signed_decimal(one.number),
    " " + a + ", " + count_a + " " + noun_a,
    "Bundle " + signed_decimal(other.number),
    " " + b + ", " + count_b + " " + noun_b,
  )

  // The noun follows the last space,
  cuts_agree(' ', " " + a + ", " + count_a, noun_a, " " + b + ", " + count_b, noun_b)

  // and the count follows the one before that.
  cuts_agree(' ', " " + a + ",", count_a, " " + b + ",", count_b)
  wordings_differ(one.destination, other.destination)
}

// No code is spelled with a slash, so a wording's slashes show where its codes end.
proof fn wordings_differ(one: Destination, other: Destination) {
  claim if one.wording() == other.wording() { one == other }

  match (one, other) {
    (:route(a), :route(b)) => {
      // The route's code follows the last slash.
      cuts_agree(
        '/',
        "ROUTE " + spelling(a.region) + "/" + spelling(a.town),
        spelling(a.code),
        "ROUTE " + spelling(b.region) + "/" + spelling(b.town),
        spelling(b.code),
      )

      // With the route's code off, the town's comes off the same way.
      cuts_agree(
        '/',
        "ROUTE " + spelling(a.region),
        spelling(a.town),
        "ROUTE " + spelling(b.region),
        spelling(b.town),
      )
    }
    (:town(a), :town(b)) => {
      // The town's code follows the only slash.
      cuts_agree(
        '/',
        "TOWN " + spelling(a.region),
        spelling(a.code),
        "TOWN " + spelling(b.region),
        spelling(b.code),
      )
    }
    else => {}
  }
}

// There's only one way to cut some bytes at their first `mark`, or at their last.
proof fn cuts_agree(mark: u8, head: [u8], tail: [u8], other_head: [u8], other_tail: [u8]) {
  require not (head.has(mark) or other_head.has(mark))
    or not (tail.has(mark) or other_tail.has(mark))
  claim if head + [mark] + tail == other_head + [mark] + other_tail {
    head == other_head and tail == other_tail
  }
}
