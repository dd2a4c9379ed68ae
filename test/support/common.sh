# Every script in test/ begins by reading this. The scripts run side by side, so this builds the
# library in a folder of the script's own.
set -eu

dir=dist/$(basename "$0" .sh)
stet build --lib c bundler.stet -o $dir

# Usage: compile SOURCE
# Builds hosts/c/SOURCE.c into the script's folder. The sanitizers fail a run that leaks, or that
# uses what it has freed.
compile() {
  cc -g -Wall -Wextra -Werror -fsanitize=address,undefined -fno-sanitize-recover=all -iquote $dir \
    "hosts/c/$1.c" $dir/bundler_rt.c $dir/libbundler.a -pthread -o "$dir/$(basename "$1")"
}

# Usage: expect_stop EXIT_CODE MESSAGES COMMAND...
# The command has to stop by itself, with that code and those lines on standard error. It has the
# caller's input and output.
expect_stop() {
  expected_code=$1 messages=$2 code=0
  shift 2
  timeout 30 "$@" 2> $dir/error.txt || code=$?
  printf '%b\n' "$messages" | diff - $dir/error.txt >&2
  test "$code" = "$expected_code"
}

# Usage: expect_refusal LIMITS INPUT EXIT_CODE MESSAGE [PRINTED]
# The demo has to stop, and print just PRINTED, or nothing. INPUT and PRINTED are printf's formats.
expect_refusal() {
  printf "$2" | expect_stop "$3" "$4" $dir/mailroom $1 > $dir/printed.txt
  printf "${5-}" | diff - $dir/printed.txt
}
