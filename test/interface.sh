#!/bin/sh
# Tests the library's C interface, without the demo.
. test/support/common.sh

for program in bundler_tests sacker_tests memory_tests; do
  compile tests/$program
  $dir/$program
done
