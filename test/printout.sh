#!/bin/sh
# Tests what the demo prints for a mailing that goes well.
. test/support/common.sh
compile mailroom

# ---- Bundles ----

$dir/mailroom 3 5 < hosts/c/labels.txt > $dir/printed.txt
diff - $dir/printed.txt <<'END'
Bundle 1: ROUTE NH/03301/C001, 4 copies
  101  102  103  104
Bundle 2: ROUTE NH/03301/C001, 3 copies
  105  106  107
Bundle 3: TOWN NH/03301, 3 copies
  108  109  110
Bundle 4: MIXED NH, 3 copies
  111  112  113
Bundle 5: MIXED, 1 copy
  114
END

printf '%s NH 03301 C001\n' 0 9223372036854775808 18446744073709551615 |
  $dir/mailroom 1 9223372036854775807 > $dir/printed.txt
diff - $dir/printed.txt <<'END'
Bundle 1: ROUTE NH/03301/C001, 3 copies
  0  9223372036854775808  18446744073709551615
END

# \311 is É in Latin-1.
printf '1 QC LAVAL C001\n2 QC LAVAL C001\n3 QC MONTR\311AL C001\n' |
  $dir/mailroom 3 5 > $dir/printed.txt
diff - $dir/printed.txt <<'END'
Bundle 1: MIXED QC, 3 copies
  1  2  3
END

printf '%s\n' '1 A B/C D' '2 A%2FB C D' '3 A.B C D' '4 A/B C D' |
  $dir/mailroom 1 5 > $dir/printed.txt
diff - $dir/printed.txt <<'END'
Bundle 1: ROUTE A/B%2FC/D, 1 copy
  1
Bundle 2: ROUTE A%252FB/C/D, 1 copy
  2
Bundle 3: ROUTE A.B/C/D, 1 copy
  3
Bundle 4: ROUTE A%2FB/C/D, 1 copy
  4
END

# ---- Sacks and totals ----

$dir/mailroom 3 5 6 10 < hosts/c/labels.txt > $dir/printed.txt
diff - $dir/printed.txt <<'END'
Bundle 1: ROUTE NH/03301/C001, 4 copies
  101  102  103  104
Bundle 2: ROUTE NH/03301/C001, 3 copies
  105  106  107
Sack 1: ROUTE NH/03301/C001, 2 bundles, 7 copies
  1  2
Bundle 3: TOWN NH/03301, 3 copies
  108  109  110
Bundle 4: MIXED NH, 3 copies
  111  112  113
Sack 2: MIXED NH, 2 bundles, 6 copies
  3  4
Bundle 5: MIXED, 1 copy
  114
Sack 3: MIXED, 1 bundle, 1 copy
  5
Total ROUTE: 7 copies, 2 bundles, 1 sack
Total TOWN: 3 copies, 1 bundle, 0 sacks
Total MIXED: 4 copies, 2 bundles, 2 sacks
END

printf '%s N T A\n' $(seq 1000) | $dir/mailroom 1 1 1000 1000 > $dir/printed.txt
diff - $dir/printed.txt <<END
$(for n in $(seq 1000); do printf 'Bundle %s: ROUTE N/T/A, 1 copy\n  %s\n' "$n" "$n"; done)
Sack 1: ROUTE N/T/A, 1,000 bundles, 1,000 copies
$(printf '  %s' $(seq 1000))
Total ROUTE: 1,000 copies, 1,000 bundles, 1 sack
Total TOWN: 0 copies, 0 bundles, 0 sacks
Total MIXED: 0 copies, 0 bundles, 0 sacks
END

top=9223372036854775807
for limits in '1 1 1000 1000' '3 5 1 5' "3 5 9223372036854775803 $top"; do
  $dir/mailroom $limits < /dev/null > $dir/printed.txt
  printf 'Total %s: 0 copies, 0 bundles, 0 sacks\n' ROUTE TOWN MIXED | diff - $dir/printed.txt
done

# ---- Trucks ----

{ printf '%s N T A\n' $(seq 8); echo TRUCK; printf '%s N T A\n' $(seq 9 12); } |
  $dir/mailroom 3 5 5 20 > $dir/printed.txt
diff - $dir/printed.txt <<'END'
Bundle 1: ROUTE N/T/A, 5 copies
  1  2  3  4  5
Sack 1: ROUTE N/T/A, 1 bundle, 5 copies
  1
Bundle 2: ROUTE N/T/A, 4 copies
  6  7  8  9
Bundle 3: ROUTE N/T/A, 3 copies
  10  11  12
Sack 2: ROUTE N/T/A, 2 bundles, 7 copies
  2  3
Total ROUTE: 12 copies, 3 bundles, 2 sacks
Total TOWN: 0 copies, 0 bundles, 0 sacks
Total MIXED: 0 copies, 0 bundles, 0 sacks
END

# A truck's tags reach the printer while the input is still open.
rm -f $dir/printer
mkfifo $dir/printer
{
  exec 3< $dir/printer
  printf '1 N T A\nTRUCK\n'
  timeout 30 head -n 4 <&3 > $dir/printed.txt || :
  exec >&-
  cat <&3 > /dev/null
} | $dir/mailroom 1 1 1 5 > $dir/printer
diff - $dir/printed.txt <<'END'
Bundle 1: ROUTE N/T/A, 1 copy
  1
Sack 1: ROUTE N/T/A, 1 bundle, 1 copy
  1
END
