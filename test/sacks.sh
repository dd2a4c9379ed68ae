#!/bin/sh
# Tests sacks, trucks and totals through the C callers. It has its own folder, so it can run beside
# hosts.sh.
set -eu

dir=dist/sacks
stet build --lib c bundler.stet -o $dir

# The sanitizers fail a run that leaks, or that uses what it has freed.
compile() {
  cc -g -Wall -Wextra -Werror -fsanitize=address,undefined -fno-sanitize-recover=all \
    -iquote $dir "hosts/c/$1.c" $dir/bundler_rt.c $dir/libbundler.a -pthread -o "$dir/$1"
}

compile mailroom
$dir/mailroom 3 5 6 10 < hosts/c/labels.txt > $dir/printed.txt
diff - $dir/printed.txt <<'END'
Bundle 1: ROUTE NH/03301/C001, 4 copies
  101  102  103  104
Bundle 2: ROUTE NH/03301/C001, 3 copies
  105  106  107
Sack 1: ROUTE NH/03301/C001, 2 bundles, 7 copies
  1  2
Bundle 3: TOWN NH/03301, 3 copies
  108  109  110
Bundle 4: MIXED NH, 3 copies
  111  112  113
Sack 2: MIXED NH, 2 bundles, 6 copies
  3  4
Bundle 5: MIXED, 1 copy
  114
Sack 3: MIXED, 1 bundle, 1 copy
  5
Total ROUTE: 7 copies, 2 bundles, 1 sack
Total TOWN: 3 copies, 1 bundle, 0 sacks
Total MIXED: 4 copies, 2 bundles, 2 sacks
END

printf '%s N T A\n' $(seq 1000) | $dir/mailroom 1 1 1000 1000 > $dir/printed.txt
diff - $dir/printed.txt <<END
$(for n in $(seq 1000); do printf 'Bundle %s: ROUTE N/T/A, 1 copy\n  %s\n' "$n" "$n"; done)
Sack 1: ROUTE N/T/A, 1,000 bundles, 1,000 copies
$(printf '  %s' $(seq 1000))
Total ROUTE: 1,000 copies, 1,000 bundles, 1 sack
Total TOWN: 0 copies, 0 bundles, 0 sacks
Total MIXED: 0 copies, 0 bundles, 0 sacks
END

top=9223372036854775807
for limits in '1 1 1000 1000' '3 5 1 5' "3 5 9223372036854775803 $top"; do
  $dir/mailroom $limits < /dev/null > $dir/printed.txt
  printf 'Total %s: 0 copies, 0 bundles, 0 sacks\n' ROUTE TOWN MIXED | diff - $dir/printed.txt
done

# Usage: expect_refusal LIMITS INPUT EXIT_CODE MESSAGE [PRINTED]
expect_refusal() {
  code=0
  printf "$2" | $dir/mailroom $1 > $dir/printed.txt 2> $dir/error.txt || code=$?
  printf '%s\n' "$4" | diff - $dir/error.txt
  test "$code" = "$3"
  printf "${5-}" | diff - $dir/printed.txt
}

for limits in '' 3 '3 5 6' '3 5 6 10 11' '3 5 six 10' '3 5 -6 10' '3 5 6 9223372036854775808'; do
  expect_refusal "$limits" '1 N T A\n' 2 'usage: mailroom MIN MAX [SACK_MIN SACK_MAX] < LABELS'
done

for sack_limits in '6 9' '1 4' '0 10' "$top $top"; do
  expect_refusal "3 5 $sack_limits" '1 N T A\n' 2 \
    'the sack limits need SACK_MIN >= 1 and SACK_MAX >= SACK_MIN + MAX - 1'
done

expect_refusal '6 5 6 10' '1 N T A\n' 2 'the limits need 1 <= MIN <= MAX'

# A mailing that's abandoned prints neither its open sack nor any totals.
expect_refusal '1 1 1 2' '1 N T B\n2 N T C\n3 N T A\n' 1 'line 3: out of postal order' \
'Bundle 1: ROUTE N/T/B, 1 copy
  1
Bundle 2: ROUTE N/T/C, 1 copy
  2
Sack 1: ROUTE N/T/B, 1 bundle, 1 copy
  1
'

{ printf '%s N T A\n' $(seq 8); echo TRUCK; printf '%s N T A\n' $(seq 9 12); } |
  $dir/mailroom 3 5 5 20 > $dir/printed.txt
diff - $dir/printed.txt <<'END'
Bundle 1: ROUTE N/T/A, 5 copies
  1  2  3  4  5
Sack 1: ROUTE N/T/A, 1 bundle, 5 copies
  1
Bundle 2: ROUTE N/T/A, 4 copies
  6  7  8  9
Bundle 3: ROUTE N/T/A, 3 copies
  10  11  12
Sack 2: ROUTE N/T/A, 2 bundles, 7 copies
  2  3
Total ROUTE: 12 copies, 3 bundles, 2 sacks
Total TOWN: 0 copies, 0 bundles, 0 sacks
Total MIXED: 0 copies, 0 bundles, 0 sacks
END

unreadable='expected SUBSCRIBER REGION TOWN ROUTE'
bundle='Bundle 1: ROUTE N/T/A, 1 copy\n  1\n'
sack='Sack 1: ROUTE N/T/A, 1 bundle, 1 copy\n  1\n'
expect_refusal '1 1' '1 N T A\nTRUCK\nTRUCK 2\n' 1 "line 2: $unreadable" "$bundle"
for line in TRUCK ' \tTRUCK\t ' 'TRUCK\r'; do
  expect_refusal '1 1 1 5' "1 N T A\n$line\nTRUCK 2\n" 1 "line 3: $unreadable" "$bundle$sack"
done

for line in truck TRUC TRUCKS 'TRUCK TRUCK' 'TRUCK N T A' '2 TRUCK' 'TRUCK\000' '\000TRUCK'; do
  expect_refusal '1 1 1 5' "1 N T A\n$line\n" 1 "line 2: $unreadable" "$bundle"
done

# TRUCK is still a code like any other, and a truck's line can be the last, with no line break.
printf 'TRUCK\n1 TRUCK TRUCK TRUCK\nTRUCK' | $dir/mailroom 1 1 1 5 > $dir/printed.txt
diff - $dir/printed.txt <<'END'
Bundle 1: ROUTE TRUCK/TRUCK/TRUCK, 1 copy
  1
Sack 1: ROUTE TRUCK/TRUCK/TRUCK, 1 bundle, 1 copy
  1
Total ROUTE: 1 copy, 1 bundle, 1 sack
Total TOWN: 0 copies, 0 bundles, 0 sacks
Total MIXED: 0 copies, 0 bundles, 0 sacks
END

printf '\n1 N T A\n \t\r\n2 N T A\n3 N T B\n\n' | $dir/mailroom 2 5 2 10 > $dir/printed.txt
diff - $dir/printed.txt <<'END'
Bundle 1: ROUTE N/T/A, 2 copies
  1  2
Sack 1: ROUTE N/T/A, 1 bundle, 2 copies
  1
Bundle 2: MIXED, 1 copy
  3
Sack 2: MIXED, 1 bundle, 1 copy
  2
Total ROUTE: 2 copies, 1 bundle, 1 sack
Total TOWN: 0 copies, 0 bundles, 0 sacks
Total MIXED: 1 copy, 1 bundle, 1 sack
END

expect_refusal '1 1' '\n\nbad\n' 1 "line 3: $unreadable"
printf '\n\n' | $dir/mailroom 1 1 > $dir/printed.txt
test ! -s $dir/printed.txt

# A truck's tags reach the printer while the input is still open.
rm -f $dir/printer
mkfifo $dir/printer
{
  exec 3< $dir/printer
  printf '1 N T A\nTRUCK\n'
  timeout 30 head -n 4 <&3 > $dir/printed.txt || :
  exec >&-
  cat <&3 > /dev/null
} | $dir/mailroom 1 1 1 5 > $dir/printer
printf "$bundle$sack" | diff - $dir/printed.txt

compile sack_tests
$dir/sack_tests
