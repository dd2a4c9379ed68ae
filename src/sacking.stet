// Fills sacks with bundles, going by their slips alone.

import ./postal { Destination, Sack, Slip, Tag }
import ./sizing { Limits }
import ./totals { Totals }

// All that an open sack keeps of a bundle.
data Entry { number: Int, copies: Int }

data OpenSack { destination: Destination, entries: List<Entry>, copies: Int }

// The rack where sacks hang while they're filled. Closed ones wait until the caller collects them.
pub type Rack {
  pub readonly limits: Limits,

  // The widest comes first, and each includes the next. A place has none until it gets a bundle.
  open: List<OpenSack> = [],
  pub readonly closed: List<Sack> = [],
  pub readonly totals: Totals = Totals {},
}
  claim every method { @limits == old @limits }
  claim every sack in @open { sack.is_within(@limits) }
  claim every at in 1..@open.size {
    @open[at - 1].destination.covers(@open[at].destination)
      and @open[at - 1].destination != @open[at].destination
  }

// Whether a bundle of so many copies can go in any sack that's still short.
pub spec fn fits(limits: Limits, copies: Int) -> Bool { 1 <= copies <= limits.max - limits.min + 1 }

spec fn OpenSack.is_within(self, limits: Limits) -> Bool {
  1 <= @copies <= limits.max and every entry in @entries { fits(limits, entry.copies) }
}

pub spec fn are_filled(limits: Limits, sacks: [Sack]) -> Bool {
  every sack in sacks { limits.min <= sack.tag.copies <= limits.max }
}

// Like `are_filled`, but the last sack may be short if it's mixed and has no region.
pub spec fn end_filled(limits: Limits, sacks: [Sack]) -> Bool {
  every at, sack in sacks {
    may_be_short = at == sacks.size - 1 and sack.tag.destination is :mixed(none)
    (if may_be_short { 1 } else { limits.min }) <= sack.tag.copies <= limits.max
  }
}

// Whether every place that doesn't include `place` has ended.
spec fn Rack.is_at(self, place: Destination) -> Bool {
  @open.size == 0 or @open[@open.size - 1].destination.covers(place)
}

pub fn Rack.new(limits: Limits) -> Rack { Rack { limits } }

// Sacks the next bundle in printing order. A pool only gives a bundle just as the places inside it
// end, so following the slips gives each place its turn, the narrowest first.
pub fn Rack.add(edit self, slip: Slip) {
  proved require fits(@limits, slip.copies)
  claim if are_filled(@limits, old @closed) { are_filled(@limits, @closed) }

  @move_to(slip.destination)
  @put(slip.destination, Entry { number: slip.number, copies: slip.copies })
  @totals.add_bundle(slip)
}

// Ends each place that doesn't include `next`. Its sack is closed, or emptied into a wider one.
pub fn Rack.move_to(edit self, next: Destination) {
  claim @is_at(next)
  claim if are_filled(@limits, old @closed) { are_filled(@limits, @closed) }

  while @open.last() is some(narrowest) and not narrowest.destination.includes(next) {
    if narrowest.copies >= @limits.min { @close_narrowest() } else { @pass_on_narrowest() }
  }
}

// Ends every place, and closes the whole mailing's sack even if it's short.
pub fn Rack.finish(edit self) {
  claim @open.size == 0
  claim if are_filled(@limits, old @closed) { end_filled(@limits, @closed) }

  @move_to(:mixed(none))
  if not @open.is_empty() { @close_narrowest() }
}

// Removes the closed sacks, and returns them in the order that they closed.
pub fn Rack.collect(edit self) -> List<Sack> { @closed.take() }

fn Rack.put(edit self, destination: Destination, entry: Entry) {
  proved require @is_at(destination) and fits(@limits, entry.copies)
  claim @is_at(destination)
  claim if are_filled(@limits, old @closed) { are_filled(@limits, @closed) }

  if edit @open.last() is some(sack) and sack.destination == destination {
    if entry.copies <= @limits.max - sack.copies {
      sack.entries.push(entry)
      sack.copies += entry.copies
      return
    }

    @close_narrowest()
  }

  @open.push(OpenSack { destination, entries: [entry], copies: entry.copies })
}

fn Rack.pass_on_narrowest(edit self) {
  proved require not @is_at(:mixed(none))
  claim if are_filled(@limits, old @closed) { are_filled(@limits, @closed) }

  sack = @open.remove(@open.size - 1)
  wider = sack.destination.wider()
  for entry in sack.entries { @put(wider, entry) }
}

fn Rack.close_narrowest(edit self) {
  OpenSack { destination, entries, copies } = @open.remove(@open.size - 1)
  tag = Tag { number: @totals.sacks() + 1, destination, bundles: entries.size, copies }
  @totals.add_sack(tag)
  @closed.push(Sack { tag, bundle_numbers: entries.map(entry => entry.number) })
}
