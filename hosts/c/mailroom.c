// A small mailroom. Standard input stands for the subscriber database, with a line for each copy in
// postal order, and standard output for the printer. With sacks, a line TRUCK says that one is
// leaving.

#include <errno.h>
#include <inttypes.h>
#include <signal.h>
#include <stdio.h>
#include <stdlib.h>
#include <string.h>

#include "bundler.h"

typedef struct {
  bool has_sacks;
  union {
    bundler_Bundler bundler;
    bundler_Sacker sacker;
  };
} Mailing;

// With a capacity of 0, the library only reads the bytes.
static bundler_U8List borrow(const char *text) {
  return (bundler_U8List){(uint8_t *)text, strlen(text), 0};
}

static bool parse_number(const char *text, uint64_t largest, uint64_t *number) {
  if (strchr(text, '-')) return false;  // strtoull would wrap a negative number around.

  char *end;
  errno = 0;
  *number = strtoull(text, &end, 10);
  return errno == 0 && end != text && *end == '\0' && *number <= largest;
}

static const char blanks[] = " \t\r\n";

// A zero byte isn't blank, since strspn stops there.
static bool is_blank(const char *line, size_t size) { return strspn(line, blanks) == size; }

// Whether the line's only word is TRUCK.
static bool is_truck(const char *line, size_t size) {
  const char *word = line + strspn(line, blanks);
  if (strncmp(word, "TRUCK", strlen("TRUCK")) != 0) return false;

  const char *rest = word + strlen("TRUCK");
  return rest + strspn(rest, blanks) == line + size;
}

// Reads "SUBSCRIBER REGION TOWN ROUTE". The label points into `line`.
static bool parse_label(char *line, size_t size, bundler_Label *label) {
  if (memchr(line, '\0', size)) return false;  // It would hide the rest of the line from strtok.

  char *words[4];
  for (int i = 0; i < 4; i++) {
    words[i] = strtok(i == 0 ? line : NULL, blanks);
    if (!words[i]) return false;
  }

  uint64_t subscriber;
  if (strtok(NULL, blanks) || !parse_number(words[0], UINT64_MAX, &subscriber)) return false;

  *label = (bundler_Label){
      .subscriber = subscriber,
      .route = {.region = borrow(words[1]), .town = borrow(words[2]), .code = borrow(words[3])},
  };
  return true;
}

static void exit_unprinted(void) {
  fputs("can't print the bundles\n", stderr);
  _Exit(1);  // exit would write what's still buffered, which could leave a hole in the printout.
}

// Every write goes through this, so that nothing follows one that has failed. On a terminal, a
// write can fail and still return its full count.
static void check_write(bool is_ok) {
  if (!is_ok || ferror(stdout)) exit_unprinted();
}

// Some disks only report a failed write here. An output that was never open has lost nothing.
static void close_output(void) {
  check_write(fflush(stdout) == 0);
  if (fclose(stdout) != 0 && errno != EBADF) exit_unprinted();
}

// Takes what bundler_TRY gave. Every call that may need memory is made inside that, since outside
// it a lack of memory would abort the process, and lose what's buffered.
static void exit_if_stopped(int status, const char *prefix) {
  if (status == bundler_RETURNED) return;

  const char *reason = status == bundler_OUT_OF_MEMORY ? "out of memory" : bundler_stopped();
  fprintf(stderr, "%s%s\n", prefix, reason);
  close_output();
  exit(1);  // There's no going on, and a call that stops may have lost its mailing.
}

static void end_line(void) { check_write(putchar('\n') != EOF); }

static void print_line_and_free(bundler_U8List line) {
  check_write(fwrite(line.data, 1, line.size, stdout) == line.size);
  end_line();
  bundler_drop_U8List(&line);
}

static void print_slip(const bundler_Slip *slip) {
  bundler_U8List line;
  exit_if_stopped(bundler_TRY(NULL, line = bundler_Slip_line(slip)), "");
  print_line_and_free(line);
}

static void print_tag(const bundler_Tag *tag) {
  bundler_U8List line;
  exit_if_stopped(bundler_TRY(NULL, line = bundler_Tag_line(tag)), "");
  print_line_and_free(line);
}

static void print_bundles_and_free(bundler_BundleList bundles) {
  for (size_t i = 0; i < bundles.size; i++) {
    const bundler_Bundle *bundle = &bundles.data[i];
    print_slip(&bundle->slip);

    // A real mailroom would look up each subscriber's address here.
    for (size_t j = 0; j < bundle->labels.size; j++) {
      check_write(printf("  %" PRIu64, bundle->labels.data[j].subscriber) >= 0);
    }
    end_line();
  }

  bundler_drop_BundleList(&bundles);
}

static void print_sacks_and_free(bundler_SackList sacks) {
  for (size_t i = 0; i < sacks.size; i++) {
    const bundler_Sack *sack = &sacks.data[i];
    print_tag(&sack->tag);
    for (size_t j = 0; j < sack->bundle_numbers.size; j++) {
      check_write(printf("  %" PRId64, sack->bundle_numbers.data[j]) >= 0);
    }
    end_line();
  }

  bundler_drop_SackList(&sacks);
}

static void print_batch_and_free(bundler_Batch batch) {
  print_bundles_and_free(batch.bundles);
  print_sacks_and_free(batch.sacks);
}

static void print_total(const char *name, const bundler_Tally *tally) {
  bundler_U8List line;
  exit_if_stopped(bundler_TRY(NULL, line = bundler_Tally_line(tally)), "");
  check_write(printf("Total %s: ", name) >= 0);
  print_line_and_free(line);
}

static void exit_if_push_stopped(int status, const bundler_Label *label) {
  if (status == bundler_RETURNED) return;

  char prefix[40];
  snprintf(prefix, sizeof prefix, "subscriber %" PRIu64 ": ", label->subscriber);
  exit_if_stopped(status, prefix);
}

// These two push a label, and print what's ready. They return false if it's out of order.
static bool push_to_bundler(bundler_Bundler *bundler, const bundler_Label *label) {
  bundler_BundleListOrOutOfOrder pushed;
  exit_if_push_stopped(bundler_TRY(NULL, pushed = bundler_Bundler_push(bundler, label)), label);

  bool is_ok = pushed.kind == bundler_BundleListOrOutOfOrder_ok;
  if (is_ok) print_bundles_and_free(pushed.ok);
  else bundler_drop_OutOfOrder(&pushed.failed);
  return is_ok;
}

static bool push_to_sacker(bundler_Sacker *sacker, const bundler_Label *label) {
  bundler_BatchOrOutOfOrder pushed;
  exit_if_push_stopped(bundler_TRY(NULL, pushed = bundler_Sacker_push(sacker, label)), label);

  bool is_ok = pushed.kind == bundler_BatchOrOutOfOrder_ok;
  if (is_ok) print_batch_and_free(pushed.ok);
  else bundler_drop_OutOfOrder(&pushed.failed);
  return is_ok;
}

static void load_truck(bundler_Sacker *sacker) {
  bundler_SackList sacks;
  exit_if_stopped(bundler_TRY(NULL, sacks = bundler_Sacker_load_truck(sacker)), "truck: ");
  print_sacks_and_free(sacks);
  check_write(fflush(stdout) == 0);  // The truck can't wait for the buffer to fill.
}

// Pushes a line's label or loads its truck, if it has one. Returns what was wrong, or NULL.
static const char *mail_line(Mailing *mailing, char *line, size_t size) {
  if (is_blank(line, size)) return NULL;

  if (mailing->has_sacks && is_truck(line, size)) {
    load_truck(&mailing->sacker);
    return NULL;
  }

  bundler_Label label;
  if (!parse_label(line, size, &label)) return "expected SUBSCRIBER REGION TOWN ROUTE";

  bool is_ok = mailing->has_sacks ? push_to_sacker(&mailing->sacker, &label)
                                  : push_to_bundler(&mailing->bundler, &label);
  return is_ok ? NULL : "out of postal order";
}

static bool mail_input(Mailing *mailing) {
  char *line = NULL;
  size_t capacity = 0, line_number = 0;
  const char *problem = NULL;
  while (!problem) {
    // If a read fails partway through a line, getline still returns that part.
    ssize_t size = getline(&line, &capacity, stdin);
    if (size < 0 || ferror(stdin)) break;

    line_number++;
    problem = mail_line(mailing, line, (size_t)size);
  }

  if (problem) fprintf(stderr, "line %zu: %s\n", line_number, problem);
  else if (!feof(stdin)) perror("can't read the labels");

  free(line);
  return !problem && feof(stdin);
}

// Begins a mailing with its two limits, or four. Returns what they need, if they're bad, or NULL.
static const char *begin(Mailing *mailing, const int64_t *limits) {
  const char *bundles_need = "the limits need 1 <= MIN <= MAX";
  const char *sacks_need = "the sack limits need SACK_MIN >= 1 and SACK_MAX >= SACK_MIN + MAX - 1";
  if (mailing->has_sacks) {
    bundler_SackerOrBadLimitsOrBadSackLimits made;
    int status =
        bundler_TRY(NULL, made = bundler_Sacker_new(limits[0], limits[1], limits[2], limits[3]));
    exit_if_stopped(status, "");
    if (made.kind == bundler_SackerOrBadLimitsOrBadSackLimits_failed) {
      bool is_for_bundles = made.failed.kind == bundler_BadLimitsOrBadSackLimits_BadLimits;
      return is_for_bundles ? bundles_need : sacks_need;
    }
    mailing->sacker = made.ok;
  } else {
    bundler_BundlerOrBadLimits made;
    exit_if_stopped(bundler_TRY(NULL, made = bundler_Bundler_new(limits[0], limits[1])), "");
    if (made.kind == bundler_BundlerOrBadLimits_failed) return bundles_need;
    mailing->bundler = made.ok;
  }

  return NULL;
}

static void finish(Mailing *mailing) {
  if (!mailing->has_sacks) {
    bundler_BundlerTaken taken = {&mailing->bundler};
    bundler_BundleList rest;
    exit_if_stopped(bundler_TRY(NULL, rest = bundler_Bundler_finish(taken)), "finish: ");
    print_bundles_and_free(rest);
    return;
  }

  bundler_SackerTaken taken = {&mailing->sacker};
  bundler_Finished finished;
  exit_if_stopped(bundler_TRY(NULL, finished = bundler_Sacker_finish(taken)), "finish: ");
  print_batch_and_free(finished.rest);
  print_total("ROUTE", &finished.totals.route);
  print_total("TOWN", &finished.totals.town);
  print_total("MIXED", &finished.totals.mixed);
}

static bool parse_limits(int count, char **words, int64_t *limits) {
  if (count != 2 && count != 4) return false;

  for (int i = 0; i < count; i++) {
    uint64_t limit;
    if (!parse_number(words[i], INT64_MAX, &limit)) return false;
    limits[i] = (int64_t)limit;
  }
  return true;
}

int main(int argc, char **argv) {
  int64_t limits[4];
  if (!parse_limits(argc - 1, argv + 1, limits)) {
    const char *sack_limits = argc == 3 ? "" : " [SACK_MIN SACK_MAX]";
    fprintf(stderr, "usage: mailroom MIN MAX%s < LABELS\n", sack_limits);
    return 2;
  }

  // A closed pipe or a file's size limit then fails the write, and doesn't kill the process.
  signal(SIGPIPE, SIG_IGN);
  signal(SIGXFSZ, SIG_IGN);

  Mailing mailing = {.has_sacks = argc == 5};
  const char *problem = begin(&mailing, limits);
  if (problem) {
    fprintf(stderr, "%s\n", problem);
    return 2;
  }

  bool is_mailed = mail_input(&mailing);
  if (is_mailed) finish(&mailing);
  else if (mailing.has_sacks) bundler_drop_Sacker(&mailing.sacker);
  else bundler_drop_Bundler(&mailing.bundler);

  close_output();
  return is_mailed ? 0 : 1;
}
