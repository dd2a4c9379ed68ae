// Adds up a mailing for the post office's statement.

import ./postal { Destination, Sack, Slip, Tag, count_wording }

pub data Tally { copies: Int = 0, bundles: Int = 0, sacks: Int = 0 }

// Copies and bundles count by their slips, whatever sack they're in, and sacks count by their tags.
// `mixed` includes those with a region and those without.
pub data Totals { route: Tally = Tally {}, town: Tally = Tally {}, mixed: Tally = Tally {} }

pub spec fn Totals.agree_with(self, slips: [Slip], sacks: [Sack]) -> Bool {
  @route.agrees_with(:route, slips, sacks)
    and @town.agrees_with(:town, slips, sacks)
    and @mixed.agrees_with(:mixed, slips, sacks)
}

type Kind = route | town | mixed

spec fn kind_of(destination: Destination) -> Kind {
  match destination {
    :route(_) => :route
    :town(_) => :town
    :mixed(_) => :mixed
  }
}

spec fn Tally.agrees_with(self, kind: Kind, slips: [Slip], sacks: [Sack]) -> Bool {
  @copies == slips.sum(slip => if kind_of(slip.destination) == kind { slip.copies } else { 0 })
    and @bundles == slips.count(slip => kind_of(slip.destination) == kind)
    and @sacks == sacks.count(sack => kind_of(sack.tag.destination) == kind)
}

// Words the tally, as in "7 copies, 2 bundles, 1 sack".
export fn Tally.line(self) -> List<u8> {
  claim never panics
  claim terminates
  claim result
    == count_wording(@copies, "copy", "copies")
      + ", "
      + count_wording(@bundles, "bundle", "bundles")
      + ", "
      + count_wording(@sacks, "sack", "sacks")

  copies = @copies.with_noun("copy", "copies")
  "{copies}, {@bundles.with_noun("bundle")}, {@sacks.with_noun("sack")}".into_bytes()
}

pub fn Totals.sacks(self) -> Int { @route.sacks + @town.sacks + @mixed.sacks }

pub fn Totals.add_bundle(edit self, slip: Slip) {
  edit tally = @tally_for(slip.destination)
  tally.copies = tally.copies.checked_add(slip.copies) else too_many_copies()
  tally.bundles += 1
}

// This takes 2^63 copies in one mailing.
pub fn too_many_copies() -> never { panic("the mailing has too many copies to total") }

pub fn Totals.add_sack(edit self, tag: Tag) { @tally_for(tag.destination).sacks += 1 }

fn Totals.tally_for(self, destination: Destination) -> edit Tally {
  match destination {
    :route(_) => @route
    :town(_) => @town
    :mixed(_) => @mixed
  }
}
