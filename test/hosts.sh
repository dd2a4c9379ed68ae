#!/bin/sh
# Builds the library for C, and tests it through its C callers.
set -eu

stet build --lib c bundler.stet -o dist/c

# The sanitizers fail a run that leaks, or that uses what it has freed.
compile() {
  cc -g -Wall -Wextra -Werror -fsanitize=address,undefined -fno-sanitize-recover=all \
    -iquote dist/c "hosts/c/$1.c" dist/c/bundler_rt.c dist/c/libbundler.a -pthread -o "dist/$1"
}

compile mailroom
dist/mailroom 3 5 < hosts/c/labels.txt > dist/printed.txt
diff - dist/printed.txt <<'END'
Bundle 1: ROUTE NH/03301/C001, 4 copies
  101  102  103  104
Bundle 2: ROUTE NH/03301/C001, 3 copies
  105  106  107
Bundle 3: TOWN NH/03301, 3 copies
  108  109  110
Bundle 4: MIXED NH, 3 copies
  111  112  113
Bundle 5: MIXED, 1 copy
  114
END

printf '%s NH 03301 C001\n' 0 9223372036854775808 18446744073709551615 |
  dist/mailroom 1 9223372036854775807 > dist/printed.txt
diff - dist/printed.txt <<'END'
Bundle 1: ROUTE NH/03301/C001, 3 copies
  0  9223372036854775808  18446744073709551615
END

# \311 is É in Latin-1.
printf '1 QC LAVAL C001\n2 QC LAVAL C001\n3 QC MONTR\311AL C001\n' |
  dist/mailroom 3 5 > dist/printed.txt
diff - dist/printed.txt <<'END'
Bundle 1: MIXED QC, 3 copies
  1  2  3
END

printf '%s\n' '1 A B/C D' '2 A%2FB C D' '3 A.B C D' '4 A/B C D' |
  dist/mailroom 1 5 > dist/printed.txt
diff - dist/printed.txt <<'END'
Bundle 1: ROUTE A/B%2FC/D, 1 copy
  1
Bundle 2: ROUTE A%252FB/C/D, 1 copy
  2
Bundle 3: ROUTE A.B/C/D, 1 copy
  3
Bundle 4: ROUTE A%2FB/C/D, 1 copy
  4
END

compile mailroom_tests
dist/mailroom_tests dist/mailroom

# Usage: expect_refusal MIN MAX INPUT EXIT_CODE MESSAGE
expect_refusal() {
  code=0
  printf "$3" | dist/mailroom "$1" "$2" > dist/printed.txt 2> dist/error.txt || code=$?
  printf '%s\n' "$5" | diff - dist/error.txt
  test "$code" = "$4"
  test ! -s dist/printed.txt
}

expect_refusal three 5 '' 2 'usage: mailroom MIN MAX < LABELS'
expect_refusal 3 9223372036854775808 '' 2 'usage: mailroom MIN MAX < LABELS'
expect_refusal 6 5 '' 2 'the limits need 1 <= MIN <= MAX'
expect_refusal 3 5 '1 NH 03301\n' 1 'line 1: expected SUBSCRIBER REGION TOWN ROUTE'
expect_refusal 3 5 ' -1 NH 03301 C001\n' 1 'line 1: expected SUBSCRIBER REGION TOWN ROUTE'
expect_refusal 3 5 '18446744073709551616 NH 03301 C001\n' 1 \
  'line 1: expected SUBSCRIBER REGION TOWN ROUTE'
expect_refusal 1 5 '1 NH 03301 C001\0002 NH 03301 C001\n' 1 \
  'line 1: expected SUBSCRIBER REGION TOWN ROUTE'
expect_refusal 3 5 '1 VT 05401 C002\n2 NH 03301 C001\n' 1 'line 2: out of postal order'

# Here malloc refuses a block of over 1 MB, so a push stops when the route's pool outgrows that. The
# sanitizer's warning goes to a file, and a fault that it finds has an exit code of its own. Leaks
# don't count here, since a call that stops with no heap leaks what it held, as README.md says.
(
  export ASAN_OPTIONS=allocator_may_return_null=1:max_allocation_size_mb=1
  ASAN_OPTIONS=$ASAN_OPTIONS:log_path=dist/sanitizer:exitcode=99:detect_leaks=0
  expect_refusal 1 100000 "$(yes '9 N 1 A' | head -n 20000)" 1 'subscriber 9: out of memory'
)

compile tests
dist/tests
