// Fills sacks with bundles, going by their slips alone.

import ./postal {
  Bundle, Destination, Sack, Slip, Tag, belong_in, copies_on, have_true_slips, have_true_tags,
  slips_of, times_sacked,
}
import ./sizing { Limits }
import ./totals { Totals }

// The bench counts a mailing's bundles in a Size, and stops before their numbers pass this.
const max_bundles = 1 << 56

// All that an open sack keeps of a bundle.
data Entry { number: Int, copies: Int }

data OpenSack { destination: Destination, entries: List<Entry>, copies: Int }

// The rack where sacks hang while they're filled. Closed ones wait until the caller collects them.
pub type Rack {
  pub readonly limits: Limits,

  // The widest comes first, and each includes the next. A place has none until it gets a bundle.
  open: List<OpenSack> = [],
  pub readonly closed: List<Sack> = [],
  pub readonly totals: Totals = Totals {},

  // These two are only for proofs, and take no memory.
  pub readonly slips: ProofOnly<List<Slip>> = proof_only([]),
  collected: ProofOnly<List<Sack>> = proof_only([]),
}
  claim every method { @limits == old @limits }

  // Every sack, open or closed, tells the truth about its bundles, and so do the totals.
  claim have_true_tags(@sacks(), @slips)
  claim every sack in @open { sack.is_true_to(@slips) }
  claim @totals.agree_with(@slips, @sacks())
  claim @totals.route.sacks + @totals.town.sacks + @totals.mixed.sacks == @sacks().size

  // No sack is too full, and sack numbers can't run out before bundle numbers do.
  claim every sack in @open { sack.is_within(@limits) }
  claim @most_sacks() <= @slips.size <= max_bundles

  // Each open sack has newer bundles than the one before it, and a narrower destination.
  claim every at in 1..@open.size { @open[at - 1].newest() < @open[at].oldest() }
  claim every at in 1..@open.size {
    @open[at - 1].destination.is_wider_than(@open[at].destination)
  }

// Whether a bundle of so many copies can go in any sack that's still short.
pub spec fn fits(limits: Limits, copies: Int) -> Bool { 1 <= copies <= limits.max - limits.min + 1 }

spec fn OpenSack.is_within(self, limits: Limits) -> Bool {
  1 <= @copies <= limits.max and every entry in @entries { fits(limits, entry.copies) }
}

spec fn OpenSack.oldest(self) -> Int {
  if @entries.size == 0 { 0 } else { @entries[0].number }
}

spec fn OpenSack.newest(self) -> Int {
  if @entries.size == 0 { 0 } else { @entries[@entries.size - 1].number }
}

spec fn Entry.is_true_to(self, place: Destination, slips: [Slip]) -> Bool {
  1 <= @number <= slips.size
    and slips[@number - 1].copies == @copies
    and place.covers(slips[@number - 1].destination)
}

spec fn OpenSack.is_true_to(self, slips: [Slip]) -> Bool {
  @entries.size > 0
    and @copies == @entries.sum(entry => entry.copies)
    and every at, entry in @entries {
      entry.is_true_to(@destination, slips) and (at == 0 or @entries[at - 1].number < entry.number)
    }
}

// Every sack that has been closed, from the first.
pub spec fn Rack.sacks(self) -> [Sack] { @collected + @closed }

// How many sacks there would be if each bundle in an open one got its own.
spec fn Rack.most_sacks(self) -> Int { @sacks().size + @open.sum(sack => sack.entries.size) }

// How many times the bundle is in a sack, whether open or closed.
pub spec fn Rack.times_held(self, number: Int) -> Int {
  times_sacked(number, @sacks())
    + @open.sum(sack => sack.entries.count(entry => entry.number == number))
}

pub spec fn Rack.holds_same_as(self, before: Rack) -> Bool {
  @slips == before.slips and every number: Int { @times_held(number) == before.times_held(number) }
}

// Whether the bundle is newer than all that are in open sacks.
spec fn Rack.is_before(self, number: Int) -> Bool {
  @open.size == 0 or @open[@open.size - 1].newest() < number
}

pub spec fn are_filled(limits: Limits, sacks: [Sack]) -> Bool {
  every sack in sacks { limits.min <= sack.tag.copies <= limits.max }
}

// Like `are_filled`, but the last sack may be short if it's mixed and has no region.
pub spec fn end_filled(limits: Limits, sacks: [Sack]) -> Bool {
  every at, sack in sacks {
    may_be_short = at == sacks.size - 1 and sack.tag.destination is :mixed(none)
    (if may_be_short { 1 } else { limits.min }) <= sack.tag.copies <= limits.max
  }
}

pub spec fn are_narrowest_first(sacks: [Sack]) -> Bool {
  every at in 1..sacks.size {
    sacks[at].tag.destination.is_wider_than(sacks[at - 1].tag.destination)
  }
}

// Whether the open sacks are just those that were short in `before`, with the same bundles.
pub spec fn Rack.has_just_short_sacks_of(self, before: Rack) -> Bool {
  @open == before.open.filter(sack => sack.copies < @limits.min)
}

// Whether every place that doesn't include `place` has ended.
spec fn Rack.is_at(self, place: Destination) -> Bool {
  @open.size == 0 or @open[@open.size - 1].destination.covers(place)
}

// How many places, from the whole mailing down, include the narrowest open sack.
spec fn Rack.depth(self) -> Int {
  if @open.size == 0 { return 0 }
  match @open[@open.size - 1].destination {
    :mixed(none) => 1
    :mixed(some(_)) => 2
    :town(_) => 3
    :route(_) => 4
  }
}

pub fn Rack.new(limits: Limits) -> Rack { Rack { limits } }

// Sacks the next bundles in printing order. A place's bundles only come in a call that ends the
// places inside it, and after theirs. So following the slips gives each place its turn.
pub fn Rack.add_all(edit self, bundles: [Bundle]) {
  proved require have_true_slips(bundles, @slips.size) and @slips.size + bundles.size <= max_bundles
  proved require every bundle in bundles { fits(@limits, bundle.slip.copies) }
  claim @slips == old @slips + slips_of(bundles)
  claim every number: Int {
    @times_held(number) == old @times_held(number) + Int(old @slips.size < number <= @slips.size)
  }

  claim if are_filled(@limits, old @closed) { are_filled(@limits, @closed) }

  for bundle in bundles { @add(bundle.slip) }
}

fn Rack.add(edit self, slip: Slip) {
  proved require fits(@limits, slip.copies) and slip.number == @slips.size + 1
  proved require slip.number <= max_bundles
  claim @slips == old @slips + [slip]
  claim every number: Int {
    @times_held(number) == old @times_held(number) + Int(number == slip.number)
  }

  claim if are_filled(@limits, old @closed) { are_filled(@limits, @closed) }

  @move_to(slip.destination)
  @totals.add_bundle(slip)
  @slips = proof_only(@slips + [slip])
  @put(slip.destination, Entry { number: slip.number, copies: slip.copies })
}

// Ends each place that doesn't include `next`. Its sack is closed, or emptied into a wider one.
pub fn Rack.move_to(edit self, next: Destination) {
  claim terminates
  claim @is_at(next) and @holds_same_as(old self)
  claim if are_filled(@limits, old @closed) { are_filled(@limits, @closed) }

  while @open.last() is some(narrowest) and not narrowest.destination.includes(next) {
    decreases @depth()

    if narrowest.copies >= @limits.min { @close_narrowest() } else { @pass_on_narrowest() }
  }
}

// Ends every place, and closes the whole mailing's sack even if it's short.
pub fn Rack.finish(edit self) {
  claim @open.size == 0 and @holds_same_as(old self)
  claim if are_filled(@limits, old @closed) { end_filled(@limits, @closed) }

  @move_to(:mixed(none))
  if not @open.is_empty() { @close_narrowest() }
}

// Closes each sack that has the minimum, narrowest first. No place ends, so a short one stays open.
pub fn Rack.close_filled(edit self) {
  claim @holds_same_as(old self)
  claim if are_filled(@limits, old @closed) { are_filled(@limits, @closed) }
  claim @has_just_short_sacks_of(old self)
  claim if old @closed.size == 0 { are_narrowest_first(@closed) }

  spec before = @open

  for at in reverse 0..@open.size {
    invariant @open == before[..at] + before[at..].filter(sack => sack.copies < @limits.min)

    // The next sack is wider than the last that closed, even if short ones hung between them.
    invariant if old @closed.size == 0 and @closed.size > 0 and at > 0 {
      before[at - 1].destination.is_wider_than(@closed[@closed.size - 1].tag.destination)
    }

    if @open[at].copies >= @limits.min { @close(at) }
  }
}

// Removes the closed sacks, and returns them in the order that they closed.
pub fn Rack.collect(edit self) -> List<Sack> {
  @collected = proof_only(@collected + @closed)
  @closed.take()
}

fn Rack.put(edit self, destination: Destination, entry: Entry) {
  proved require @is_at(destination) and fits(@limits, entry.copies)
  proved require entry.is_true_to(destination, @slips) and @is_before(entry.number)
  proved require @most_sacks() < @slips.size
  claim @most_sacks() <= old @most_sacks() + 1
  claim @is_at(destination) and @is_before(entry.number + 1) and @slips == old @slips
  claim every number: Int {
    @times_held(number) == old @times_held(number) + Int(number == entry.number)
  }

  claim if are_filled(@limits, old @closed) { are_filled(@limits, @closed) }

  if edit @open.last() is some(sack) and sack.destination == destination {
    if entry.copies <= @limits.max - sack.copies {
      sack.entries.push(entry)
      sack.copies += entry.copies
      return
    }

    @close_narrowest()
  }

  @open.push(OpenSack { destination, entries: [entry], copies: entry.copies })
}

fn Rack.pass_on_narrowest(edit self) {
  proved require not @is_at(:mixed(none))
  claim @depth() < old @depth()
  claim @holds_same_as(old self)
  claim if are_filled(@limits, old @closed) { are_filled(@limits, @closed) }

  sack = @open.remove(@open.size - 1)
  wider = sack.destination.wider()
  for at, entry in sack.entries {
    invariant @most_sacks() + sack.entries.size - at <= @slips.size
    invariant @is_at(wider) and @slips == old @slips
    invariant at == sack.entries.size or @is_before(sack.entries[at].number)
    invariant every number: Int {
      @times_held(number) + sack.entries[at..].count(each => each.number == number)
        == old @times_held(number)
    }

    @put(wider, entry)
  }
}

fn Rack.close_narrowest(edit self) {
  proved require @open.size > 0
  claim never panics
  claim @open == (old @open)[..old @open.size - 1]
  claim @depth() < old @depth()
  claim @holds_same_as(old self)

  @close(@open.size - 1)
}

fn Rack.close(edit self, at: Int) {
  proved require 0 <= at < @open.size
  claim never panics
  claim @open == (old @open)[..at] + (old @open)[at + 1..]
  claim @holds_same_as(old self)

  OpenSack { destination, entries, copies } = @open.remove(at)
  tag = Tag { number: @totals.sacks() + 1, destination, bundles: entries.size, copies }
  @totals.add_sack(tag)
  @closed.push(Sack { tag, bundle_numbers: entries.map(entry => entry.number) })
}
