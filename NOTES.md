# Notes

## Rules that must always hold
1. Every label lands in exactly one bundle.
2. No bundle exceeds the maximum, and none is empty.
3. A route whose copies can be divided within the limits is never pooled.
4. Only the final mixed bundle may fall below the minimum, and only if what the regions left over
   can't be divided.
5. A cover slip never sends a paper to the wrong place, or miscounts its bundle.
6. A full bundle is held back only while tying it could leave an undersized leftover.
7. Each route, town and region bundles as many of the labels that reach it as the limits allow.
8. Every call ends. None panics, unless memory or bundle numbers run out, or a sacked mailing's total
   of copies reaches 2^63.
9. No byte in a code ever stops a call, or comes back changed in a label, a slip's fields or an
   out-of-order refusal.
10. A slip's line never holds a byte below 0x20, and two different destinations are never worded the
    same.
11. Every bundle of a sacked mailing lands in exactly one sack, however many trucks there are. That
    sack's tag counts it rightly and names a destination that includes the bundle's. The totals
    agree with the slips and tags, and count each sack once.
12. No sack exceeds the sack maximum, and none is empty. Only the final sack may fall below the sack
    minimum, and then it's a mixed one with no region.
13. Neither sacking nor a truck ever changes a bundle, its number, or the call that returns it.
14. Whatever fails, the demo's output is the beginning of the right printout, with no hole. It exits
    with 0 only if all of it was written.
15. Bundles are evened out only when one would otherwise be short. Those that are differ by at most
    one copy, and the larger come first.

## Other rules

### Bundles
- Each route or pool is tied in as few bundles as the limits allow, with the full ones first. If it
  has to be evened out, all of its waiting labels are. With limits of 20 to 25, a route of 95 is
  tied as 25, 25, 25 and 20, but one of 94 as 24, 24, 23 and 23.
- A route or a pool that can't be divided ties as many full bundles as it can fill, and passes on
  its last labels. A pooled route may be split between bundles.
- Labels keep the order that they were pushed in, within a bundle and within a route, so a carrier's
  walking order survives.
- Printing order is the order in which bundles become ready. So a town's or a mixed bundle may come
  between two routes, but never among one route's own bundles. When a push ends a route, the
  bundles that this releases come narrowest first, and before any for the new route.
- Subscriber numbers aren't checked, and codes mean nothing to the library. An empty code is like
  any other. The same code in two towns names two routes, and in two regions two towns.
- A line writes its counts with commas, and a bundle's or a sack's number without, as in
  `Bundle 1000: MIXED, 1,000 copies`.

### Sacks
- The current route, town and region each have an open sack, and so does the whole mailing. If a
  bundle would take its sack over the maximum, the sack is closed first. One that's exactly full
  stays open until then, or until its place ends or a truck leaves.
- A place ends when a push leaves it, or at the finish. Its sack is closed if it has the minimum.
  Otherwise its bundles pass on one at a time, oldest first. The whole mailing's last sack is closed
  even if it's short.
- Within a call, the places take turns: route, town, region, mailing. Each takes the bundles passed
  to it, then its own new ones, and then ends, if it's ending. A bundle for the new route comes
  last. Sacks are numbered as they close.
- A place whose sack has left on a truck begins another with its next bundle, and that one needs the
  minimum too.

### The demo
- A carriage return counts as a space. A line with a zero byte can't be read, and nor can `TRUCK`
  without sack limits. Blank lines and trucks count in the line numbers of error messages.
- A closed pipe and a file's size limit count as failed writes. Output is buffered between trucks,
  so a failure may not show until the next one. If the demo stops for another reason and its output
  can't be written either, it says both, in that order.
- For a push, a truck or the finish, `out of memory` comes after `subscriber 9: ` (with the label's
  number), `truck: ` or `finish: `. For any other call, it stands alone.
- With sack limits, even an empty mailing prints its totals.
- The usage line names the sack limits, unless the demo was given exactly two arguments.
