#!/bin/sh
# Tests how the demo stops when something fails under it. It has its own folder, so it can run
# beside the other scripts.
set -eu

dir=dist/failures
stet build --lib c bundler.stet -o $dir

compile() {
  cc -g -Wall -Wextra -Werror -fsanitize=address,undefined -fno-sanitize-recover=all \
    -iquote $dir "hosts/c/$1.c" $dir/bundler_rt.c $dir/libbundler.a -pthread -o "$dir/$1"
}

# Usage: expect_stop MESSAGES COMMAND...
# The command has to stop by itself, with exit code 1.
expect_stop() {
  messages=$1 code=0
  shift
  timeout 30 "$@" 2> $dir/error.txt || code=$?
  printf "$messages\n" | diff - $dir/error.txt >&2
  test "$code" = 1
}

compile mailroom
unprintable="can't print the bundles"

# The output has room for 13 bytes after the first truck's, and the input stays open.
expect_stop_at_second_truck() {
  first='Bundle 1: ROUTE N/T/A, 2 copies\n  1  2\nSack 1: ROUTE N/T/A, 1 bundle, 2 copies\n  1\n'
  room=$(($(printf "$first" | wc -c) + 13))
  rm -f $dir/labels
  mkfifo $dir/labels
  {
    printf '%s N T A\n%s N T A\nTRUCK\n' $(seq 8) > $dir/labels
    expect_stop "$unprintable" prlimit --fsize=$room $dir/mailroom 2 2 2 4 > $dir/printed.txt
  } <> $dir/labels
  printf "${first}Bundle 2: ROU" | diff - $dir/printed.txt
}

# A file's size limit is like a full disk if its signal is ignored. Otherwise that mustn't kill the
# demo before it can say why it stopped, and nor may the signal for a printer that has gone.
(trap '' XFSZ; expect_stop_at_second_truck)
expect_stop_at_second_truck
{
  yes '1 N T A' | expect_stop "$unprintable" $dir/mailroom 1 1
  echo stopped > $dir/printed.txt
} | true
echo stopped | diff - $dir/printed.txt

printf '1 N T A\nbad\n' |
  expect_stop "line 2: expected SUBSCRIBER REGION TOWN ROUTE\n$unprintable" \
    $dir/mailroom 1 1 > /dev/full
yes '1 N T A' | expect_stop "$unprintable" $dir/mailroom 1 1 > /dev/full

# Leaks don't count here, since a call that stops with no heap leaks what it held.
compile failure_tests
ASAN_OPTIONS=detect_leaks=0 $dir/failure_tests
