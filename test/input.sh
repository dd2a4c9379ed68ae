#!/bin/sh
# Tests how the demo reads its arguments and its lines, and which it refuses.
. test/support/common.sh
compile mailroom

top=9223372036854775807
unreadable='expected SUBSCRIBER REGION TOWN ROUTE'
bundle='Bundle 1: ROUTE N/T/A, 1 copy\n  1\n'
sack='Sack 1: ROUTE N/T/A, 1 bundle, 1 copy\n  1\n'

# ---- Arguments ----

for limits in 'three 5' '3 9223372036854775808'; do
  expect_refusal "$limits" '' 2 'usage: mailroom MIN MAX < LABELS'
done

for limits in '' 3 '3 5 6' '3 5 6 10 11' '3 5 six 10' '3 5 -6 10' '3 5 6 9223372036854775808'; do
  expect_refusal "$limits" '1 N T A\n' 2 'usage: mailroom MIN MAX [SACK_MIN SACK_MAX] < LABELS'
done

for sack_limits in '6 9' '1 4' '0 10' "$top $top"; do
  expect_refusal "3 5 $sack_limits" '1 N T A\n' 2 \
    'the sack limits need SACK_MIN >= 1 and SACK_MAX >= SACK_MIN + MAX - 1'
done

for limits in '6 5' '0 5' '6 5 6 10' '6 5 0 0'; do
  for input in '' '1 N T A\n'; do
    expect_refusal "$limits" "$input" 2 'the limits need 1 <= MIN <= MAX'
  done
done

# ---- Labels ----

# Any blanks part the words, and a subscriber's number may have leading zeros, or repeat.
printf '007\tN  T\tA\r\n  7 N T A \n7 N T A\n8 N T A' | $dir/mailroom 2 2 > $dir/printed.txt
diff - $dir/printed.txt <<'END'
Bundle 1: ROUTE N/T/A, 2 copies
  7  7
Bundle 2: ROUTE N/T/A, 2 copies
  7  8
END

expect_refusal '3 5' '1 NH 03301\n' 1 "line 1: $unreadable"
expect_refusal '3 5' ' -1 NH 03301 C001\n' 1 "line 1: $unreadable"
expect_refusal '3 5' '18446744073709551616 NH 03301 C001\n' 1 "line 1: $unreadable"
expect_refusal '1 5' '1 NH 03301 C001\0002 NH 03301 C001\n' 1 "line 1: $unreadable"

# ---- Postal order ----

expect_refusal '3 5' '1 VT 05401 C002\n2 NH 03301 C001\n' 1 'line 2: out of postal order'

# Digits in a code are only bytes.
expect_refusal '1 1' '1 N T R10\n2 N T R2\n3 N T R11\n' 1 'line 3: out of postal order' \
'Bundle 1: ROUTE N/T/R10, 1 copy
  1
Bundle 2: ROUTE N/T/R2, 1 copy
  2
'

# A mailing that's abandoned prints neither its open sack nor any totals.
expect_refusal '1 1 1 2' '1 N T B\n2 N T C\n3 N T A\n' 1 'line 3: out of postal order' \
'Bundle 1: ROUTE N/T/B, 1 copy
  1
Bundle 2: ROUTE N/T/C, 1 copy
  2
Sack 1: ROUTE N/T/B, 1 bundle, 1 copy
  1
'

# ---- Trucks ----

expect_refusal '1 1' '1 N T A\nTRUCK\nTRUCK 2\n' 1 "line 2: $unreadable" "$bundle"
for line in TRUCK ' \tTRUCK\t ' 'TRUCK\r'; do
  expect_refusal '1 1 1 5' "1 N T A\n$line\nTRUCK 2\n" 1 "line 3: $unreadable" "$bundle$sack"
done

for line in truck TRUC TRUCKS 'TRUCK TRUCK' 'TRUCK N T A' '2 TRUCK' 'TRUCK\000' '\000TRUCK'; do
  expect_refusal '1 1 1 5' "1 N T A\n$line\n" 1 "line 2: $unreadable" "$bundle"
done

# TRUCK is still a code like any other, and a truck's line can be the last, with no line break.
printf 'TRUCK\n1 TRUCK TRUCK TRUCK\nTRUCK' | $dir/mailroom 1 1 1 5 > $dir/printed.txt
diff - $dir/printed.txt <<'END'
Bundle 1: ROUTE TRUCK/TRUCK/TRUCK, 1 copy
  1
Sack 1: ROUTE TRUCK/TRUCK/TRUCK, 1 bundle, 1 copy
  1
Total ROUTE: 1 copy, 1 bundle, 1 sack
Total TOWN: 0 copies, 0 bundles, 0 sacks
Total MIXED: 0 copies, 0 bundles, 0 sacks
END

# ---- Blank lines ----

printf '\n1 N T A\n \t\r\n2 N T A\n3 N T B\n\n' | $dir/mailroom 2 5 2 10 > $dir/printed.txt
diff - $dir/printed.txt <<'END'
Bundle 1: ROUTE N/T/A, 2 copies
  1  2
Sack 1: ROUTE N/T/A, 1 bundle, 2 copies
  1
Bundle 2: MIXED, 1 copy
  3
Sack 2: MIXED, 1 bundle, 1 copy
  2
Total ROUTE: 2 copies, 1 bundle, 1 sack
Total TOWN: 0 copies, 0 bundles, 0 sacks
Total MIXED: 1 copy, 1 bundle, 1 sack
END

expect_refusal '1 1' '\n\nbad\n' 1 "line 3: $unreadable"
printf '\n\n' | $dir/mailroom 1 1 > $dir/printed.txt
test ! -s $dir/printed.txt

# ---- Every byte in a line, and a blank line or a failed read in every place ----

compile tests/input_tests
$dir/input_tests $dir/mailroom
