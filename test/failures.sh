#!/bin/sh
# Tests how the demo stops when a write fails, or memory runs out.
. test/support/common.sh
compile mailroom

# ---- Writes ----

unprintable="can't print the bundles"

# The output has room for 13 bytes after the first truck's, and the input stays open.
expect_stop_at_second_truck() {
  first='Bundle 1: ROUTE N/T/A, 2 copies\n  1  2\nSack 1: ROUTE N/T/A, 1 bundle, 2 copies\n  1\n'
  room=$(($(printf "$first" | wc -c) + 13))
  rm -f $dir/labels
  mkfifo $dir/labels
  {
    printf '%s N T A\n%s N T A\nTRUCK\n' $(seq 8) > $dir/labels
    expect_stop 1 "$unprintable" prlimit --fsize=$room $dir/mailroom 2 2 2 4 > $dir/printed.txt
  } <> $dir/labels
  printf "${first}Bundle 2: ROU" | diff - $dir/printed.txt
}

# A file's size limit is like a full disk if its signal is ignored. Otherwise that mustn't kill the
# demo before it can say why it stopped, and nor may the signal for a printer that has gone.
(trap '' XFSZ; expect_stop_at_second_truck)
expect_stop_at_second_truck
{
  yes '1 N T A' | expect_stop 1 "$unprintable" $dir/mailroom 1 1
  echo stopped > $dir/printed.txt
} | true
echo stopped | diff - $dir/printed.txt

printf '1 N T A\nbad\n' |
  expect_stop 1 "line 2: expected SUBSCRIBER REGION TOWN ROUTE\n$unprintable" \
    $dir/mailroom 1 1 > /dev/full
yes '1 N T A' | expect_stop 1 "$unprintable" $dir/mailroom 1 1 > /dev/full

# An output that's closed from the start only matters once there's something to print.
$dir/mailroom 1 1 < /dev/null >&- 2> $dir/error.txt
test ! -s $dir/error.txt
echo '1 N T A' | expect_stop 1 "$unprintable" $dir/mailroom 1 1 >&-
expect_stop 1 "$unprintable" $dir/mailroom 1 1 1 5 < /dev/null >&-

# ---- Memory ----

# Here malloc refuses a block of over 1 MB, so a push stops when the route's pool outgrows that. The
# sanitizer's warning goes to a file, and a fault that it finds has an exit code of its own. Leaks
# don't count here, since a call that stops with no heap leaks what it held, as README.md says.
(
  export ASAN_OPTIONS=allocator_may_return_null=1:max_allocation_size_mb=1
  ASAN_OPTIONS=$ASAN_OPTIONS:log_path=$dir/sanitizer:exitcode=99:detect_leaks=0
  expect_refusal '1 100000' "$(yes '9 N 1 A' | head -n 20000)" 1 'subscriber 9: out of memory'
)

# ---- A failure after every byte, and at every allocation ----

# Leaks don't count here either.
compile tests/failure_tests
ASAN_OPTIONS=detect_leaks=0 $dir/failure_tests
