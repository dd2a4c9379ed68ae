#!/bin/sh
# Tests the library's C interface, without the demo.
. test/support/common.sh

for program in tests sack_tests; do
  compile $program
  $dir/$program
done
