# Reviews

## 2027-01-07, at aa87cb3
One small bug, in bundle sizes. No label or bundle was lost, repeated or misdirected.

### Bug: bundles are evened out when none would be short
- **Input:** `printf '%s N T A\n' $(seq 65) | out/mailroom 25 40`
- **Right answer:** bundles of 40 and 25. Both are within the limits, and NOTES.md says "The last
  bundles are evened out only when one would otherwise be short."
- **What it did:** `Bundle 1: ROUTE N/T/A, 33 copies` and `Bundle 2: ROUTE N/T/A, 32 copies`.

| Limits | Copies | By NOTES.md | Tied as |
|-|-|-|-|
| 4 to 6 | a route of 10 | 6, 4 | 5, 5 |
| 20 to 25 | a route of 95 | 25, 25, 25, 20 | 24, 24, 24, 23 |
| 10 to 15 | a town's pool of 25 | 15, 10 | 13, 12 |

The harm is slight, since the bundles are as few, and within the limits. The rule's own examples, at
10 to 50, come out right. The tests' slow model evens out as the library does, so they pass.

The owner's ticket in 558a7e2 says that bundles "are evened out only as now", but it answers a
question that described them in the rule's words. So it may be the rule's wording that's wrong.

### For the owner to decide
The program does each of these as README.md or NOTES.md says.

1. **Tied copies still miss trucks.** The ticket says that a truck closes the open sacks, but a sack
   below the sack minimum stays behind (the open question in NOTES.md). With `10 50 60 120`, a truck
   after 60 labels for one route gets nothing, though a bundle of 50 is tied. Nothing tells the
   caller what stayed. I tried a truck at 462 points in made-up papers of about 4,000 copies, with
   bundles of 10 to 50:

   | Sacks | Trucks that left tied copies behind | Most copies left |
   |-|-|-|
   | 24 to 100 | 222 | 61 |
   | 125 to 400 | 379 | 308 |

2. **The demo mails a file that's cut inside its last route code,** since a last line needs no line
   break. `printf '1 N T C001\n2 N U C0' | out/mailroom 1 5` prints a bundle for `ROUTE N/U/C0`, and
   exits with 0.
3. **If memory runs out at the finish, the demo aborts, and loses the output that it had buffered.**
   With `1 5000000` and `ulimit -v 750000`, 5 labels for `N T A` and 3 million for `N T B` gave exit
   code 134 and an empty file, though bundle 1 had been returned. When memory runs out in a push,
   bundle 1 is printed, and the exit code is 1.

### What was tried
- 10,000 random mailings through the demo, with trucks and odd codes, with sacks and without,
  against a new model. All matched byte for byte. That model evens out as the library does.
- From C, under sanitizers: null and reused code buffers, pushing a returned label or refusal back,
  4,096 sets of extreme limits, memory running out in a push, a truck and the finish, and four
  mailings on four threads.
- The demo on CR and CRLF lines, a byte order mark, a blank line, its own output, a full disk and
  input that can't be read.
- 2 million labels as one route, as a route each, as a region each, and with a truck after each,
  under wide and close limits. Each took under 5 s. Limits that hold every label took 500 MB.
- A copy whose `Sacker.push` throws away the route's waiting labels. Every claim was still proved,
  and 13 tests failed. So the rules for bundles are proved only for a mailing without sacks.

## 2027-01-07, second review, at 44142b3
No new bug. The code hasn't changed since the review above, so its bug and its questions still stand.

### For the owner to decide
None of these breaks a rule in SPEC.md, README.md or NOTES.md, but each could hurt a user.

1. **The demo goes on mailing after a write fails, and says so only at the end.** With `2 2 2 4`, I
   sent four pairs of labels, each followed by `TRUCK`, and let writes fail from the second truck to
   the third. Bundles and sacks 2 and 3 were lost, and the printout had the line
   `Bundle 2: ROUBundle 4: ROUTE N/T/A, 2 copies`, and then totals for all four. It said
   `can't print the bundles` and exited with 1, but only once the input had ended, after the trucks
   had left. If it stops at a bad line first, it never mentions the write:
   `printf '1 N T A\nTRUCK\nbad\n' | out/mailroom 1 1 1 5 > /dev/full` reports only line 3.
2. **An empty line at the end of the file costs the mailing its finish.** With `10 50 125 400`, a
   paper of 4,792 copies and one empty line gave an error for line 4793, and exit code 1. By then
   141 of its 142 bundles were printed. The last 31 labels, the last 2 sacks and the totals weren't.
3. **Close limits keep labels from trucks.** README.md gives the long look ahead as a cost in
   memory, but a truck can't take waiting labels either. While a route goes on, its first bundle
   comes at push 60 with limits of 10 to 50, at push 455 with 45 to 50, and at push 2,402 with 49
   to 50. Rule 3 needs that wait.
4. **Freeing a result outside its heap kills the caller.** For a mailing with its own heap, I called
   `bundler_drop_Batch` without `bundler_TRY`, as the demo does for one with none. The first bundle
   aborted the process with `free(): invalid pointer`. README.md warns of this.

### What was tried
- Every sequence of up to 7 steps (same route, new route, new town, new region, truck), under 48
  small sets of limits: 4.7 million sacked mailings. Also 12,000 long random ones with refused
  labels. All began with empty codes, and went through the C interface. Each call's answer matched a
  new model, which finds the look ahead and the fewest bundles by search. It evens out as the
  library does, so it says nothing of the bug above.
- A million pairs of codes of up to 300 bytes, differing at each position and lying against
  unreadable memory. Order, refusals and escaping were right, and nothing was read past a code.
- A failure at each of a sacked mailing's 1,910 allocations in turn, and 2,000 limits on its heap.
  With no heap, earlier results stayed whole. With one, a stop freed everything. Valgrind, which
  sees the library's own reads, found nothing in a mailing that didn't stop.
- 10 million labels with codes of many lengths, in a heap that never passed 360 KB. A million
  labels, with a heap and without, and with results kept or freed, took under 2 s each way.
- A mailing that's moved in memory and handed to a new thread 2,000 times.
- The demo and hosts/c/tests.c from before sacks and from before trucks, against today's library.
  They compile, the tests pass, and the demos print the same bytes as with their own libraries.
- The demo built as C99, C11 and C2x, and the header as C++. Tags with counts at both ends of their
  range. The demo on codes of 5 MB, closed input or output, and output appended to its own input.
