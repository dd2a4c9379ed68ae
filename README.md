# Newspaper Bundle Former

Mailed newspapers cost less to deliver when they're tied in bundles for a single carrier route. This
library forms those bundles for a mailroom program in C. You give it the fewest and the most copies
that a bundle may have, and push it subscriber labels in postal order. It returns bundles in
printing order, each with a cover slip. It can also put them in tagged sacks, and total them for the
post office.

Each carrier route is tied in **route** bundles, with the last ones evened out if one would
otherwise be short. What a route can't bundle is pooled into **town** bundles, and what a town can't
into **mixed** bundles for its region. What the regions leave over goes in the mailing's last mixed
bundles, which name no region.

A full bundle is returned as soon as it can't cause an undersized leftover. With limits of 10 to 50,
that's when 60 labels are waiting for its destination. Closer limits need a longer look ahead, and
ones such as 999 to 1000 can hold a whole route in memory. [NOTES.md](NOTES.md) has the finer rules.

## Try it

The demo, `mailroom`, reads labels from standard input and prints their bundles. Build the library
and the demo from the project's top folder:

    stet release bundler.stet --lib c -o out
    cc -O2 -iquote out hosts/c/mailroom.c out/bundler_rt.c out/libbundler.a -pthread -o out/mailroom

Each line of input is one label, as four words with spaces or tabs between them:

    SUBSCRIBER REGION TOWN ROUTE

The subscriber is a number from 0 to 2^64 - 1, and the other three are codes, as in
`101 NH 03301 C001`. A label is one copy, so a subscriber who takes three needs three.

Labels have to come in postal order, which is by region, then town, then route. Codes compare byte
by byte, as 0 to 255, and a code comes before any longer one that begins with it. So `R10` comes
before `R2`, and numbers need leading zeros.

This ties the 14 labels of [hosts/c/labels.txt](hosts/c/labels.txt) in bundles of 3 to 5:

    out/mailroom 3 5 < hosts/c/labels.txt

It prints each slip above its subscribers' numbers:

    Bundle 1: ROUTE NH/03301/C001, 4 copies
      101  102  103  104
    Bundle 2: ROUTE NH/03301/C001, 3 copies
      105  106  107
    Bundle 3: TOWN NH/03301, 3 copies
      108  109  110
    Bundle 4: MIXED NH, 3 copies
      111  112  113
    Bundle 5: MIXED, 1 copy
      114

With two more limits, it also fills sacks, here of 6 to 10 copies:

    out/mailroom 3 5 6 10 < hosts/c/labels.txt

After the bundles that each label releases, it prints the sacks that have closed, each tag above its
bundles' numbers:

    Bundle 1: ROUTE NH/03301/C001, 4 copies
      101  102  103  104
    Bundle 2: ROUTE NH/03301/C001, 3 copies
      105  106  107
    Sack 1: ROUTE NH/03301/C001, 2 bundles, 7 copies
      1  2
    Bundle 3: TOWN NH/03301, 3 copies
      108  109  110
    Bundle 4: MIXED NH, 3 copies
      111  112  113
    Sack 2: MIXED NH, 2 bundles, 6 copies
      3  4
    Bundle 5: MIXED, 1 copy
      114
    Sack 3: MIXED, 1 bundle, 1 copy
      5
    Total ROUTE: 7 copies, 2 bundles, 1 sack
    Total TOWN: 3 copies, 1 bundle, 0 sacks
    Total MIXED: 4 copies, 2 bundles, 2 sacks

The totals count copies and bundles by their slips, whatever sack they're in, and sacks by their
tags. Mixed includes those with a region and those without.

With sack limits, a line whose only word is `TRUCK`, in capitals, says that a truck is leaving. The
demo prints that truck's sacks, and flushes its output, before it reads on.

The demo skips blank lines. A last line needs no line break, so **the demo can't tell a file that
was cut short from a whole one.** If the cut is inside the last route code, that copy is mailed to
the shortened code.

The demo exits with 0 once it has printed the whole mailing, and with 2 if its arguments are bad. It
stops early, and exits with 1, in these cases:

- A line can't be read, or is out of postal order. The demo says why. What it has printed stands,
  but the waiting labels, the open sacks and the totals aren't printed.
- A write fails. The demo writes and reads nothing more, and says `can't print the bundles`.
- The library runs out of memory. The demo writes out what it has printed, and says `out of memory`.

## Calling it from C

Include out/bundler.h, and start from `mail_in_bundles` in [hosts/c/mailroom.c](hosts/c/mailroom.c),
which makes these calls in order.

| Call | What it does | Free its result with |
|-|-|-|
| `bundler_Bundler_new(min, max)` | Begins a mailing. Fails unless 1 <= min <= max. | `bundler_Bundler_finish`, or `bundler_drop_Bundler` to abandon the mailing |
| `bundler_Bundler_push(&bundler, &label)` | Copies in a label, and returns the bundles that are ready, if any. Fails if the label is out of order. | `bundler_drop_BundleList`, or `bundler_drop_OutOfOrder` |
| `bundler_Bundler_finish((bundler_BundlerTaken){&bundler})` | Returns the remaining bundles, and frees the bundler. | `bundler_drop_BundleList` |
| `bundler_Slip_line(&slip)` | Words a slip as above. For a layout of your own, read the slip's fields. | `bundler_drop_U8List` |

- A label has your own subscriber number, and codes for its region, town and route. If it's out of
  postal order, it's refused and changes nothing, so the mailing can go on.
- A code is a `bundler_U8List`: any run of bytes, in any encoding, even with a zero byte. Leave its
  `capacity` 0. Nothing is converted, so one name in two encodings is two codes.
- In a slip's line, a code's `/`, `%`, 0x00 to 0x1F and 0x7F are each written as `%` and two capital
  hexadecimal digits, so the town `B/C` reads `B%2FC`. Every other byte is written as it is. Labels,
  the slip's fields and postal order use the codes as you pushed them.
- A lack of memory aborts the process unless the call is inside `bundler_TRY`. There it loses the
  mailing, with the labels that it held. With `NULL` for the heap, as in the demo, their memory
  leaks, and bundles that were already returned stay yours.
- To have that memory freed, give the mailing its own `bundler_Heap`. Then **every** call for it has
  to be inside `bundler_TRY(&heap, …)`, from `new` to each `bundler_drop_…` of a result, or it
  corrupts memory. A call that stops also frees the bundles that earlier calls returned, so print
  them before the next push. `test_bundler_in_heap` in
  [memory_tests.c](hosts/c/tests/memory_tests.c) makes these calls.
- A code or a line that the library returns has a size, and no zero byte after it.
- Use a bundler from one thread at a time.

### With sacks

Use a `bundler_Sacker` in place of the bundler. It gives the same bundles, and the points above hold
for it too. `mail_in_sacks` in the demo makes its calls.

Each bundle goes in a sack for its slip's destination. If a route, a town or a region ends with too
few copies in its sack, those bundles pass to the next wider place's.

| Call | What it does | Free its result with |
|-|-|-|
| `bundler_Sacker_new(min, max, sack_min, sack_max)` | Begins a mailing. All four limits are in copies. Fails with `BadLimits` as above, or else with `BadSackLimits` unless sack_min >= 1 and sack_max >= sack_min + max - 1. | `bundler_Sacker_finish`, or `bundler_drop_Sacker` to abandon the mailing |
| `bundler_Sacker_push(&sacker, &label)` | Returns a batch: the `bundles` that are ready, and the `sacks` that this call closed. Each sack has a `tag`, and its `bundle_numbers`. Fails if the label is out of order. | `bundler_drop_Batch`, or `bundler_drop_OutOfOrder` |
| `bundler_Sacker_load_truck(&sacker)` | Says that a truck is leaving. Closes each open sack that has the sack minimum, and returns them, narrowest first. | `bundler_drop_SackList` |
| `bundler_Sacker_finish((bundler_SackerTaken){&sacker})` | Returns the last batch as `rest`, and `totals` with a tally for each of `route`, `town` and `mixed`. Frees the sacker. | `bundler_drop_Finished` |
| `bundler_Tag_line(&tag)` | Words a tag as above, with its codes escaped as on a slip. | `bundler_drop_U8List` |
| `bundler_Tally_line(&tally)` | Words a tally's three numbers, as in `7 copies, 2 bundles, 1 sack`. | `bundler_drop_U8List` |

A truck may leave at any time before the finish, and as often as you like. It ties no bundle and
ends no place, so the next label may be for the same route. **A sack that's below the sack minimum
stays open, and misses the truck,** since only a mailing's final sack may be short. Labels that are
still waiting for a bundle miss it too.

Sacking keeps a number and a count for each bundle in an open sack, and only totals for the rest.

## What's proved, and what's tested

A rule that's proved holds for any limits, any labels, codes of any bytes, and trucks that leave at
any time. [proved.stet](proved.stet) states the rules for a whole mailing. `stet prove` checks the
proofs, and `stet test --scripts` runs the tests.

A mailing with sacks gives the same bundles as one without, call by call, but **that's only
tested.** So with sacks, each rule that's marked "Proved without sacks" rests on that test.

| Rule | How it's checked |
|-|-|
| Every call ends. None panics, unless bundle numbers pass 2^56 or a sacked mailing's total of copies reaches 2^63. | Proved |
| A mailing is refused exactly when its limits are bad or its labels are out of order. A refused label changes nothing. | Proved |
| Postal order compares codes byte by byte. | Only tested |
| Slips are numbered from 1 in printing order. Each has its bundle's count, and a destination that includes every label in the bundle. | Proved |
| Every label lands in exactly one bundle. | Proved without sacks |
| No bundle exceeds the maximum, and none is empty. | Proved without sacks |
| A route whose copies can be divided within the limits is never pooled. | Proved without sacks |
| Only the final bundle may fall below the minimum, and then it's a mixed one. Even that one is short only if what the regions left over can't be divided. | Proved without sacks |
| Each route, town and region bundles as many of the labels that reach it as the limits allow. It passes on fewer than the minimum. | Proved without sacks |
| A full bundle is held back only while tying it could leave an undersized leftover. Once a push has left a route, a town or a region behind, all of its bundles have been returned. | Proved without sacks |
| A route or a pool ties only full bundles until it ends. Its waiting labels are then evened out exactly when they can be divided and a last bundle would be short. If so, the bundles differ by at most one copy, and the larger come first. If not, all but the last are full. | Proved for each step that ties bundles, and only tested for a whole mailing |
| The printing order, the number of bundles and their exact sizes are as NOTES.md says. Labels keep their order, and a route's or a pool's last labels are the ones that it passes on. | Only tested |
| Every bundle lands in exactly one sack. | Proved |
| No sack exceeds the sack maximum, and none is empty. Only the final sack may fall below the sack minimum, and then it's a mixed one with no region. | Proved |
| Tags are numbered from 1. Each has its sack's counts of bundles and copies, and a destination that includes every bundle's. A sack lists its bundles in ascending order. The totals agree with the slips and tags. | Proved |
| A truck gets the bundles of every open sack that has the minimum, narrowest first. It ties no bundle, and leaves the short sacks and the waiting labels as they were. | Proved |
| Each bundle goes in the sack that NOTES.md says, and each sack is closed by the call that it says. | Only tested |
| Sacking keeps no labels and no returned sacks. | Only tested |
| A slip's, a tag's and a tally's line are worded and escaped as above. A slip's or a tag's never holds a byte below 0x20, or 0x7F. Slips for different destinations never have the same line. | Proved |
| The C interface passes a code's bytes through unchanged, and frees memory as above. | Only tested |
| The demo reads and prints as above. Whatever fails, its output is the beginning of the right printout. | Only tested |

The proofs begin inside the C interface, so pointers and sizes are taken on trust. They assume that
memory doesn't run out, and they don't limit time or memory. They cover a whole mailing of up to
2^48 labels. Beyond that, each call is still proved to end, and to panic only as the table says.

The tests compare every call with two slow models: one of bundling, with minimums up to 125, and one
of sacking, with trucks and without. The C interface and the demo are tested under sanitizers. Those
tests mail a million labels, also in a heap of 64 KB, and try every code of up to two bytes. They
give the demo every byte in each word of a line, blank lines in every place, and reads that fail
partway through a line. In a few small mailings, they fail a write after each byte, and run out of
memory at each of the library's allocations.
