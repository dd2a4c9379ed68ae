// A small mailroom. Standard input stands for the subscriber database, with a line for each copy in
// postal order, and standard output for the printer.

#include <errno.h>
#include <inttypes.h>
#include <stdio.h>
#include <stdlib.h>
#include <string.h>

#include "bundler.h"

// With a capacity of 0, the library only reads the bytes.
static bundler_U8List borrow(const char *text) {
  return (bundler_U8List){(uint8_t *)text, strlen(text), 0};
}

static bool parse_number(const char *text, uint64_t largest, uint64_t *number) {
  if (strchr(text, '-')) return false;  // strtoull would wrap a negative number around.

  char *end;
  errno = 0;
  *number = strtoull(text, &end, 10);
  return errno == 0 && end != text && *end == '\0' && *number <= largest;
}

// Reads "SUBSCRIBER REGION TOWN ROUTE". The label points into `line`.
static bool parse_label(char *line, size_t size, bundler_Label *label) {
  if (memchr(line, '\0', size)) return false;  // It would hide the rest of the line from strtok.

  const char *blanks = " \t\r\n";
  char *words[4];
  for (int i = 0; i < 4; i++) {
    words[i] = strtok(i == 0 ? line : NULL, blanks);
    if (!words[i]) return false;
  }

  uint64_t subscriber;
  if (strtok(NULL, blanks) || !parse_number(words[0], UINT64_MAX, &subscriber)) return false;

  *label = (bundler_Label){
      .subscriber = subscriber,
      .route = {.region = borrow(words[1]), .town = borrow(words[2]), .code = borrow(words[3])},
  };
  return true;
}

static void print_and_free(bundler_BundleList bundles) {
  for (size_t i = 0; i < bundles.size; i++) {
    const bundler_Bundle *bundle = &bundles.data[i];
    bundler_U8List slip = bundler_Slip_line(&bundle->slip);
    fwrite(slip.data, 1, slip.size, stdout);
    putchar('\n');
    bundler_drop_U8List(&slip);

    // A real mailroom would look up each subscriber's address here.
    for (size_t j = 0; j < bundle->labels.size; j++) {
      printf("  %" PRIu64, bundle->labels.data[j].subscriber);
    }
    putchar('\n');
  }

  bundler_drop_BundleList(&bundles);
}

// Pushes a line's label, and prints the bundles that are ready. Returns what was wrong, or NULL.
static const char *mail_line(bundler_Bundler *bundler, char *line, size_t size) {
  bundler_Label label;
  if (!parse_label(line, size, &label)) return "expected SUBSCRIBER REGION TOWN ROUTE";

  // Outside bundler_TRY, a lack of memory would abort the process.
  bundler_BundleListOrOutOfOrder pushed;
  if (bundler_TRY(NULL, pushed = bundler_Bundler_push(bundler, &label)) != bundler_RETURNED) {
    fprintf(stderr, "subscriber %" PRIu64 ": %s\n", label.subscriber, bundler_stopped());
    exit(1);  // A call that stops loses its bundler, so there's nothing to free.
  }

  if (pushed.kind == bundler_BundleListOrOutOfOrder_failed) {
    bundler_drop_OutOfOrder(&pushed.failed);
    return "out of postal order";
  }

  print_and_free(pushed.ok);
  return NULL;
}

static bool mail_input(bundler_Bundler *bundler) {
  char *line = NULL;
  size_t capacity = 0, line_number = 0;
  const char *problem = NULL;
  while (!problem) {
    // If a read fails partway through a line, getline still returns that part.
    ssize_t size = getline(&line, &capacity, stdin);
    if (size < 0 || ferror(stdin)) break;

    line_number++;
    problem = mail_line(bundler, line, (size_t)size);
  }

  if (problem) fprintf(stderr, "line %zu: %s\n", line_number, problem);
  else if (!feof(stdin)) perror("can't read the labels");

  free(line);
  return !problem && feof(stdin);
}

int main(int argc, char **argv) {
  uint64_t min, max;
  if (argc != 3 || !parse_number(argv[1], INT64_MAX, &min) ||
      !parse_number(argv[2], INT64_MAX, &max)) {
    fputs("usage: mailroom MIN MAX < LABELS\n", stderr);
    return 2;
  }

  bundler_BundlerOrBadLimits made = bundler_Bundler_new((int64_t)min, (int64_t)max);
  if (made.kind == bundler_BundlerOrBadLimits_failed) {
    fputs("the limits need 1 <= MIN <= MAX\n", stderr);
    return 2;
  }

  if (!mail_input(&made.ok)) {
    bundler_drop_Bundler(&made.ok);
    return 1;
  }

  print_and_free(bundler_Bundler_finish((bundler_BundlerTaken){&made.ok}));
  if (fflush(stdout) != 0 || ferror(stdout)) {
    fputs("can't print the bundles\n", stderr);
    return 1;
  }

  return 0;
}
