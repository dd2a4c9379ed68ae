# Notes

## Rules that must always hold
1. Every label lands in exactly one bundle.
2. No bundle exceeds the maximum, and none is empty.
3. A route whose copies can be divided within the limits is never pooled.
4. Only the final mixed bundle may fall below the minimum, and only if what the regions left over
   can't be divided.
5. A cover slip never sends a paper to the wrong place, or miscounts its bundle.
6. A full bundle is held back only while tying it could leave an undersized leftover.
7. Each route, town and region bundles as many of the labels that reach it as the limits allow.
8. Every call ends. None panics, unless memory or bundle numbers run out, or a sacked mailing's total
   of copies reaches 2^63.
9. No byte in a code ever stops a call, or comes back changed in a label, a slip's fields or an
   out-of-order refusal.
10. A slip's line never holds a byte below 0x20, and two different destinations are never worded the
    same.
11. Every bundle of a sacked mailing lands in exactly one sack, however many trucks there are. That
    sack's tag counts it rightly and names a destination that includes the bundle's. The totals
    agree with the slips and tags, and count each sack once.
12. No sack exceeds the sack maximum, and none is empty. Only the final sack may fall below the sack
    minimum, and then it's a mixed one with no region.
13. Neither sacking nor a truck ever changes a bundle, its number, or the call that returns it.
14. Whatever fails, the demo's output is the beginning of the right printout, with no hole. It exits
    with 0 only if all of it was written.
15. Bundles are evened out only when one would otherwise be short. Those that are differ by at most
    one copy, and the larger come first.

## Other rules
- What the regions leave over is pooled across regions.
- A label is one copy, so a subscriber who takes three is pushed three times.
- When a route or a pool ends, and its waiting labels make full bundles and a last one of at least
  the minimum, they're tied so, with the full ones first. Otherwise, if they can be divided, they're
  all evened out. With limits of 20 to 25, a route of 95 is tied as 25, 25, 25 and 20, but one of 94
  as 24, 24, 23 and 23.
- Postal order is by region, then town, then route, byte by byte. So `R10` comes before `R2`, and
  numbers need leading zeros.
- A route that can't be divided still gets as many full bundles as it can fill. Only its last
  labels, fewer than the minimum, are pooled. The same goes for a town's pool and a region's.
- Each route or pool is tied in as few bundles as the limits allow.
- Printing order is the order in which bundles become ready. So a town's or a mixed bundle may come
  between two routes, but never among one route's own bundles. When a push ends a route, the
  bundles that this releases come narrowest first, and before any for the new route.
- Labels keep the order that they were pushed in, within a bundle and within a route, so a carrier's
  walking order survives.
- A pooled route may be split between bundles.
- Codes mean nothing to the library. An empty one is a code like any other, and the same route code
  in two towns names two routes, as the same town code in two regions names two towns.
- Subscriber numbers aren't checked, and may repeat.
- A slip's line writes its count with commas, and its bundle number without, as in
  `Bundle 1000: MIXED, 1,000 copies`.
- The demo stops at a line that it can't read or mail, and exits with 1. What it has printed stands,
  but the labels that were still waiting aren't printed. A last line needs no line break.
- The demo skips a line that holds nothing but spaces, tabs and carriage returns, wherever it comes.
  It counts in the line numbers of error messages. A line with a zero byte is refused.
- Once a write has failed, the demo writes nothing more and reads no further line. It says
  `can't print the bundles`, and exits with 1. A closed pipe and a file's size limit count as failed
  writes. Output is buffered between trucks, so a failure may not show until the next one.
- If a call to the library runs out of memory, the demo writes out what it has printed, says
  `out of memory`, and exits with 1. For a push, a truck or the finish, that comes after
  `subscriber 9: ` (with the label's number), `truck: ` or `finish: `. For any other call, such as
  one that words a slip, it stands alone.
- If the demo stops for another reason and its output can't be written either, it says both, in that
  order.
- Sack limits are in copies. They're refused unless the sack minimum is at least 1, and the sack
  maximum is at least the sack minimum plus the bundle maximum less 1. If the bundle limits are bad
  too, the refusal is for those.
- The current route, town and region each have an open sack, and so does the whole mailing. A bundle
  goes whole into the one for its slip's destination. If it would take that sack over the maximum,
  the sack is closed first. One that's exactly full stays open until then, or until its place ends
  or a truck leaves.
- A place ends when a push leaves it, or at the finish. Its sack is closed if it has the minimum.
  Otherwise its bundles pass to the next wider place's sack, one at a time and oldest first. The
  whole mailing's last sack is closed even if it's short.
- Within a call, the places take turns: route, town, region, mailing. Each takes the bundles passed
  to it, then its own new ones, and then ends, if it's ending. A bundle for the new route comes last.
- A truck may leave at any time before the finish. It closes each open sack that has the minimum,
  narrowest first. A short sack keeps its bundles, and doesn't hold back a wider one.
- A truck ties no bundle and ends no place, so postal order goes on from the last label accepted. A
  place whose sack has left begins another with its next bundle, and that one needs the minimum too.
- A sack is returned by the call that closes it. Sacks are numbered from 1 as they close, and list
  their bundles' numbers in ascending order.
- Sacking keeps no labels, and only totals for the sacks that it has returned. A refused label
  changes no sack or total.
- A tag's line writes its destination, its number and its counts as a slip's does.
- In the totals, copies and bundles count by their slips, whatever sack they're in, and sacks by
  their tags. Mixed includes those with a region and those without.
- The demo prints totals only for a finished mailing, even an empty one. If it stops at a line, the
  sacks that were still open aren't printed.
- The demo's usage line names the sack limits, unless it was given exactly two arguments.
- With sack limits, the demo takes a line whose only word is `TRUCK`, in capitals, as a truck. It
  prints that truck's sacks, and flushes its output, before it reads on. The line counts in the line
  numbers of error messages. Without sack limits, it's a line that can't be read.
