// Puts a mailing's bundles in tagged sacks, and totals them.

import ./bundler { BadLimits, Bundler, OutOfOrder }
import ./src/postal {
  Bundle, Label, Sack, Slip, have_true_slips, have_true_tags, slips_of, times_sacked,
}
import ./src/sacking { Rack, are_filled, are_narrowest_first, end_filled, fits }
import ./src/sizing { Limits }
import ./src/totals { Totals, too_many_copies }
import ./src/tying { out_of_bundle_numbers }

// The sack minimum is below 1, or the sack maximum is below the sack minimum plus the bundle
// maximum less 1.
pub data BadSackLimits { sack_min: Int, sack_max: Int }

// The bundles that a call gives, in printing order, and the sacks that it closed, in that order.
pub data Batch { bundles: List<Bundle>, sacks: List<Sack> }

// A mailing's last bundles and sacks, and the totals for all of it.
pub data Finished { rest: Batch, totals: Totals }

// One mailing whose bundles are sacked too.
pub unique type Sacker { pub readonly bundler: Bundler, rack: Rack }
  claim fits(@rack.limits, @bundler.limits().max)
  claim @rack.slips.size == @bundler.bundles_returned()
  claim every number: Int {
    @rack.times_held(number) == Int(1 <= number <= @rack.slips.size)
  }

  // Each sack is returned by the call that closes it.
  claim @rack.closed.size == 0

pub spec fn Sacker.limits(self) -> Limits { @rack.limits }

// The slips and the sacks that the mailing has returned so far.
pub spec fn Sacker.slips(self) -> [Slip] { @rack.slips }
pub spec fn Sacker.sacks(self) -> [Sack] { @rack.sacks() }

// Begins a mailing whose bundles have from `min` to `max` copies, and whose sacks have from
// `sack_min` to `sack_max` copies.
export fn Sacker.new(min: Int, max: Int, sack_min: Int, sack_max: Int) -> Sacker
    fails BadLimits | BadSackLimits {
  claim never panics
  claim terminates
  claim succeeds == (1 <= min <= max and sack_min >= 1 and sack_max >= sack_min + max - 1)
  claim if succeeds {
    result.limits().min == sack_min and result.limits().max == sack_max
  }

  claim if succeeds {
    result.bundler.limits().min == min
      and result.bundler.limits().max == max
      and result.bundler.held().size == 0
  }

  bundler = Bundler.new(min, max)

  // With this much room, a sack that can't take another bundle already has the minimum.
  if not (1 <= sack_min <= sack_max and sack_max - sack_min >= max - 1) {
    fail BadSackLimits { sack_min, sack_max }
  }

  Sacker { bundler, rack: Rack.new(Limits { min: sack_min, max: sack_max }) }
}

// Adds the next label as `Bundler.push` does, and also returns the sacks that this closes.
export fn Sacker.push(edit self, label: Label) -> Batch fails OutOfOrder {
  claim never panics except [out_of_bundle_numbers, too_many_copies]
  claim terminates
  claim fails == (label.route < old @bundler.latest())
  claim if fails { identical(self, old self) }
  claim if succeeds {
    @limits() == old @limits() and are_filled(@limits(), result.sacks)
  }

  claim if succeeds { have_true_slips(result.bundles, old @slips().size) }
  claim if succeeds { @slips() == old @slips() + slips_of(result.bundles) }
  claim if succeeds { @sacks() == old @sacks() + result.sacks }

  // The bundles are just those of one plain push.
  claim Bundler.push.calls.size == 1
  claim if succeeds { Bundler.push(label: label) returned result.bundles }

  bundles = @bundler.push(label)
  @rack.add_all(bundles)
  @rack.move_to(@bundler.current_place())
  Batch { bundles, sacks: @rack.collect() }
}

// Closes the open sacks for a truck that's leaving, and returns them, narrowest first. One that's
// below the sack minimum stays open. This ties no bundle, and ends no place.
export fn Sacker.load_truck(edit self) -> List<Sack> {
  claim never panics
  claim terminates
  claim @limits() == old @limits() and are_filled(@limits(), result)
  claim @slips() == old @slips() and @sacks() == old @sacks() + result

  // Only a short sack misses the truck, and it stays as it was.
  claim @rack.has_just_short_sacks_of(old @rack)
  claim are_narrowest_first(result)

  // Later calls get their bundles from the same bundler as if there had been no truck.
  claim identical(@bundler, old @bundler)

  @rack.close_filled()
  @rack.collect()
}

// Ends the mailing, and returns the rest of its bundles and sacks, with its totals. This frees the
// sacker.
export fn Sacker.finish(take self) -> Finished {
  spec slips = old @slips() + slips_of(result.rest.bundles)
  spec sacks = old @sacks() + result.rest.sacks

  claim never panics except [out_of_bundle_numbers, too_many_copies]
  claim terminates
  claim end_filled(old @limits(), result.rest.sacks)
  claim every number in 1..=slips.size { times_sacked(number, sacks) == 1 }
  claim have_true_tags(sacks, slips) and result.totals.agree_with(slips, sacks)

  // The bundles are just those of a plain finish.
  claim Bundler.finish returned result.rest.bundles

  bundles = (take @bundler).finish()
  @rack.add_all(bundles)
  @rack.finish()
  Finished { rest: Batch { bundles, sacks: @rack.collect() }, totals: @rack.totals }
}
