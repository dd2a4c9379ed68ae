# Newspaper Bundle Former

A library for a mailroom program in C. Push it subscriber labels in postal order, and it returns
bundles in printing order, each with a cover slip. It can also put them in tagged sacks, and total
them for the post office.

Each carrier route is tied in **route** bundles, with the last ones evened out if one would
otherwise be short. What a route can't bundle is pooled into **town** bundles, and what a town can't
into **mixed** bundles for its region. What the regions leave over goes in the mailing's last mixed
bundles, which name no region.

A full bundle is returned as soon as it can't cause an undersized leftover. With limits of 10 to 50,
that's when 60 labels are waiting for its destination. Closer limits need a longer look ahead.
NOTES.md has the finer rules.

## Try it

    stet release bundler.stet --lib c -o out
    cc -O2 -iquote out hosts/c/mailroom.c out/bundler_rt.c out/libbundler.a -pthread -o out/mailroom
    out/mailroom 3 5 < hosts/c/labels.txt

That ties 14 labels in bundles of 3 to 5, and prints each slip above its subscribers' numbers:

    Bundle 1: ROUTE NH/03301/C001, 4 copies
      101  102  103  104
    Bundle 2: ROUTE NH/03301/C001, 3 copies
      105  106  107
    Bundle 3: TOWN NH/03301, 3 copies
      108  109  110
    Bundle 4: MIXED NH, 3 copies
      111  112  113
    Bundle 5: MIXED, 1 copy
      114

`out/mailroom 3 5 6 10` also fills sacks of 6 to 10 copies. After each call's bundles it prints that
call's sacks, each tag above its bundles' numbers. It ends like this:

    Sack 2: MIXED NH, 2 bundles, 6 copies
      3  4
    Bundle 5: MIXED, 1 copy
      114
    Sack 3: MIXED, 1 bundle, 1 copy
      5
    Total ROUTE: 7 copies, 2 bundles, 1 sack
    Total TOWN: 3 copies, 1 bundle, 0 sacks
    Total MIXED: 4 copies, 2 bundles, 2 sacks

With sack limits, a line whose only word is `TRUCK` says that a truck is leaving. The demo prints
that truck's sacks there and then.

The demo skips blank lines. A last line needs no line break, so **the demo can't tell a file that
was cut short from a whole one.** If the cut is inside the last route code, that copy is mailed to
the shortened code.

If a write fails, the demo stops there, says `can't print the bundles`, and exits with 1. If the
library runs out of memory, the demo writes out what it has printed, says `out of memory`, and exits
with 1.

## Calling it from C

Include bundler.h, and start from [hosts/c/mailroom.c](hosts/c/mailroom.c).

| Call | What it does | Free its result with |
|-|-|-|
| `bundler_Bundler_new(min, max)` | Begins a mailing. Fails unless 1 <= min <= max. | `bundler_Bundler_finish`, or `bundler_drop_Bundler` to abandon the mailing |
| `bundler_Bundler_push(&bundler, &label)` | Copies in a label, and returns the bundles that are ready, if any. Fails if the label is out of order. | `bundler_drop_BundleList`, or `bundler_drop_OutOfOrder` |
| `bundler_Bundler_finish((bundler_BundlerTaken){&bundler})` | Returns the remaining bundles, and frees the bundler. | `bundler_drop_BundleList` |
| `bundler_Slip_line(&slip)` | Words a slip as above. For a layout of your own, read the slip's fields. | `bundler_drop_U8List` |

- A label is one copy. It has your own subscriber number, and codes for its region, town and route.
  Sort by those three codes. Bytes compare as 0 to 255, and a code comes before any longer one that
  begins with it.
- A code is a `bundler_U8List`: any run of bytes, in any encoding, even with a zero byte. Leave its
  `capacity` 0. Nothing is converted, so one name in two encodings is two codes.
- In a slip's line, a code's `/`, `%`, 0x00 to 0x1F and 0x7F are each written as `%` and two capital
  hexadecimal digits, so the town `B/C` reads `B%2FC`. Every other byte is written as it is. Labels,
  the slip's fields and postal order use the codes as you pushed them.
- A lack of memory aborts the process unless the call is inside `bundler_TRY`. There it loses the
  mailing, with the labels that it held. With `NULL` for the heap, as in the demo, their memory
  leaks, and bundles that were already returned stay yours.
- To have that memory freed, give the mailing its own `bundler_Heap`. Then **every** call for it has
  to be inside `bundler_TRY(&heap, …)`, from `new` to each `bundler_drop_…` of a result, or it
  corrupts memory. A call that stops also frees the bundles that earlier calls returned, so print
  them before the next push. `test_bundler_in_heap` in
  [memory_tests.c](hosts/c/tests/memory_tests.c) makes these calls.
- A code or a line that the library returns has a size, and no zero byte after it.
- Use a bundler from one thread at a time.

### With sacks

Use a `bundler_Sacker` in place of the bundler. It gives the same bundles, and the points above hold
for it too. Each bundle goes in a sack for its slip's destination. If a route, a town or a region
ends with too few copies in its sack, those bundles pass to the next wider place's.

| Call | What it does | Free its result with |
|-|-|-|
| `bundler_Sacker_new(min, max, sack_min, sack_max)` | Begins a mailing. All four limits are in copies. Fails with `BadLimits` as above, or else with `BadSackLimits` unless sack_min >= 1 and sack_max >= sack_min + max - 1. | `bundler_Sacker_finish`, or `bundler_drop_Sacker` to abandon the mailing |
| `bundler_Sacker_push(&sacker, &label)` | Returns a batch: the `bundles` that are ready, and the `sacks` that this call closed. Each sack has a `tag`, and its `bundle_numbers`. Fails if the label is out of order. | `bundler_drop_Batch`, or `bundler_drop_OutOfOrder` |
| `bundler_Sacker_load_truck(&sacker)` | Says that a truck is leaving. Closes each open sack that has the sack minimum, and returns them, narrowest first. | `bundler_drop_SackList` |
| `bundler_Sacker_finish((bundler_SackerTaken){&sacker})` | Returns the last batch as `rest`, and `totals` with a tally for each of `route`, `town` and `mixed`. Frees the sacker. | `bundler_drop_Finished` |
| `bundler_Tag_line(&tag)` | Words a tag as above, with its codes escaped as on a slip. | `bundler_drop_U8List` |
| `bundler_Tally_line(&tally)` | Words a tally's three numbers, as in `7 copies, 2 bundles, 1 sack`. | `bundler_drop_U8List` |

A truck may leave at any time before the finish, and as often as you like. It ties no bundle and
ends no place, so the next label may be for the same route. **A sack that's below the sack minimum
stays open, and misses the truck,** since only a mailing's final sack may be short.

Sacking keeps a number and a count for each bundle in an open sack, and only totals for the rest.

## What's proved, and what's tested

[proved.stet](proved.stet) states the rules for a whole mailing. The proofs cover any limits, any
labels and codes of any bytes.

Proved for a mailing **without sacks**:

- Every call ends, and none panics.
- It's refused exactly when the limits are bad or the labels are out of order. A refused label
  changes nothing.
- Every label lands in exactly one bundle.
- No bundle exceeds the maximum, and none is empty.
- A route whose copies can be divided within the limits is never pooled.
- Only the final bundle may fall below the minimum, and then it's a mixed one. Even that one is
  short only if what the regions left over can't be divided within the limits.
- Slips are numbered from 1 in printing order. Each has its bundle's count, and a destination that
  includes every label in the bundle.
- Each route, town and region bundles as many of the labels that reach it as the limits allow. It
  passes on fewer than the minimum.
- A full bundle is held back only while tying it could leave an undersized leftover.
- Once a push has left a route, a town or a region behind, all of its bundles have been returned.

Proved for a mailing **with sacks**, however many trucks leave, and whenever they do:

- Every call ends. None panics, unless bundle numbers pass 2^56 or a total of copies reaches 2^63.
- It's refused exactly when the bundle or sack limits are bad, or the labels are out of order. A
  refused label changes nothing.
- Every bundle lands in exactly one sack.
- No sack exceeds the sack maximum, and none is empty. Only the final sack may fall below the sack
  minimum, and then it's a mixed one with no region.
- Slips are numbered, counted and addressed rightly, as above.
- Tags are numbered from 1. Each has its sack's counts of bundles and copies, and a destination that
  includes every bundle's. A sack lists its bundles in ascending order.
- The totals agree with the slips and tags.
- A truck gets the bundles of every open sack that has the minimum, and leaves the short ones as
  they were. Its sacks come narrowest first.
- A truck ties no bundle, and leaves the waiting labels as they were.

A mailing with sacks gives the same bundles as one without, call by call, but **that's only
tested.** So with sacks, the first list's other rules rest on that test, including that every label
lands in exactly one bundle.

Proved for the one step that sizes a route's or a pool's bundles, with sacks or without:

- Until the route or pool ends, it ties only full bundles.
- At its end, the waiting labels are evened out exactly when they can be divided, and a last bundle
  after full ones would be short. Then the bundles differ by at most one copy, and the larger come
  first. Otherwise all but the last are full.

That this adds up to the same rule for each destination of a whole mailing is only tested.

Proved for the printed lines:

- `Slip_line`, `Tag_line` and `Tally_line` always return, worded and escaped as above.
- A slip's or a tag's line never holds a byte below 0x20, or 0x7F.
- Slips for different destinations never have the same line, whatever their numbers and counts.

The rest is only tested:

- The printing order, how many bundles there are and their exact sizes, that labels keep their
  order, and that a run's last labels are the ones pooled. A slow model checks these, with minimums
  up to 125.
- Which sack each bundle goes in, and which call closes it. A second slow model checks these, with
  trucks and without.
- That postal order compares codes byte by byte. Examples and every pair of bytes cover that.
- The C interface and the demo, under sanitizers. The interface's tests include mailings of a
  million labels, every code of up to two bytes, and calls that stop for a lack of memory. The
  demo's include every byte in each word of a line, blank lines in every place, and reads that fail
  partway through a line.
- That the demo's output is the beginning of the right printout, whatever fails. A write is failed
  after each byte of a few small mailings, and memory runs out at each of the library's allocations.
- That sacking keeps no labels and no returned sacks. A million labels are mailed in a 64 KB heap,
  with trucks and without.

Where the proofs stop:

- They begin inside the C interface. That it passes a code's bytes through unchanged is only tested,
  and pointers and sizes are taken on trust.
- They assume that memory doesn't run out, and don't limit time or memory. Close limits, such as 999
  to 1000, can hold a whole route.
- They cover a whole mailing of up to 2^48 labels. Beyond that, each call without sacks is still
  proved to end, and panics only if bundle numbers pass 2^56.
