// Writes to standard output, which stands for the printer. Once a write has failed, the demo stops,
// so that the printout has no hole. Nothing here calls the library.

#include <errno.h>
#include <inttypes.h>
#include <signal.h>
#include <stdbool.h>
#include <stdio.h>
#include <stdlib.h>

static void exit_unprinted(void) {
  fputs("can't print the bundles\n", stderr);
  _Exit(1);  // exit would write what's still buffered, which could leave a hole in the printout.
}

// Every write goes through this, so that nothing follows one that has failed. On a terminal, a
// write can fail and still return its full count.
static void check_write(bool is_ok) {
  if (!is_ok || ferror(stdout)) exit_unprinted();
}

// Has a closed pipe or a file's size limit fail the write, and not kill the process.
static void open_printer(void) {
  signal(SIGPIPE, SIG_IGN);
  signal(SIGXFSZ, SIG_IGN);
}

static void print_bytes(const void *bytes, size_t size) {
  check_write(fwrite(bytes, 1, size, stdout) == size);
}

// Prints the next number in a row of them.
static void print_number(uint64_t number) { check_write(printf("  %" PRIu64, number) >= 0); }

static void end_line(void) { check_write(putchar('\n') != EOF); }

static void flush_printer(void) { check_write(fflush(stdout) == 0); }

// Some disks only report a failed write here. An output that was never open has lost nothing.
static void close_printer(void) {
  flush_printer();
  if (fclose(stdout) != 0 && errno != EBADF) exit_unprinted();
}
