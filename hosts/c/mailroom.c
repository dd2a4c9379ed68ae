// A small mailroom, with every call to the library in this file. To write your own, start from
// `mail_in_bundles` or `mail_in_sacks`, and put your subscriber database and your printer in the
// place of input.h and printer.h.

#include <string.h>

#include "bundler.h"
#include "input.h"
#include "printer.h"

// ---- Calls that stop ----

// Gives the call's result. Every call that may need memory is made through this, since outside
// bundler_TRY a lack of memory would abort the process, and lose what's buffered. `prefix` begins
// the message, and is only worked out if the call stops.
#define CALL(prefix, call)                                        \
  __extension__({                                                 \
    __typeof__(call) result;                                      \
    int status = bundler_TRY(NULL, result = call);                \
    if (status != bundler_RETURNED) exit_stopped(prefix, status); \
    result;                                                       \
  })

static void exit_stopped(const char *prefix, int status) {
  const char *reason = status == bundler_OUT_OF_MEMORY ? "out of memory" : bundler_stopped();
  fprintf(stderr, "%s%s\n", prefix, reason);
  close_printer();
  exit(1);  // There's no going on, and a call that stops may have lost its mailing.
}

static const char *subscriber_prefix(const bundler_Label *label) {
  static char prefix[40];
  snprintf(prefix, sizeof prefix, "subscriber %" PRIu64 ": ", label->subscriber);
  return prefix;
}

// ---- Printing what the library returns ----

static void print_line_and_free(bundler_U8List line) {
  print_bytes(line.data, line.size);
  end_line();
  bundler_drop_U8List(&line);
}

static void print_bundle(const bundler_Bundle *bundle) {
  print_line_and_free(CALL("", bundler_Slip_line(&bundle->slip)));

  // A real mailroom would look up each subscriber's address here.
  for (size_t i = 0; i < bundle->labels.size; i++) print_number(bundle->labels.data[i].subscriber);
  end_line();
}

static void print_sack(const bundler_Sack *sack) {
  print_line_and_free(CALL("", bundler_Tag_line(&sack->tag)));
  for (size_t i = 0; i < sack->bundle_numbers.size; i++) print_number(sack->bundle_numbers.data[i]);
  end_line();
}

static void print_total(const char *heading, const bundler_Tally *tally) {
  bundler_U8List line = CALL("", bundler_Tally_line(tally));
  print_bytes(heading, strlen(heading));
  print_line_and_free(line);
}

static void print_bundles_and_free(bundler_BundleList bundles) {
  for (size_t i = 0; i < bundles.size; i++) print_bundle(&bundles.data[i]);
  bundler_drop_BundleList(&bundles);
}

static void print_sacks_and_free(bundler_SackList sacks) {
  for (size_t i = 0; i < sacks.size; i++) print_sack(&sacks.data[i]);
  bundler_drop_SackList(&sacks);
}

static void print_batch_and_free(bundler_Batch batch) {
  print_bundles_and_free(batch.bundles);
  print_sacks_and_free(batch.sacks);
}

// ---- Refusals ----

static const char bad_limits[] = "the limits need 1 <= MIN <= MAX";
static const char bad_sack_limits[] =
    "the sack limits need SACK_MIN >= 1 and SACK_MAX >= SACK_MIN + MAX - 1";

static void exit_refused(const char *message) {
  fprintf(stderr, "%s\n", message);
  exit(2);
}

// The library would let the mailing go on, but the demo stops at this line.
static void refuse_line_and_free(Input *input, bundler_OutOfOrder refusal) {
  input->problem = "out of postal order";
  bundler_drop_OutOfOrder(&refusal);
}

// ---- A whole mailing ----

// Returns whether all of the input was mailed. If these two were static, GCC would see that they
// run just once, and make their loops a little slower.
bool mail_in_bundles(Limits limits) {
  bundler_BundlerOrBadLimits made = CALL("", bundler_Bundler_new(limits.min, limits.max));
  if (made.kind == bundler_BundlerOrBadLimits_failed) exit_refused(bad_limits);

  Input input = {.has_trucks = false};
  while (read_next(&input)) {
    bundler_BundleListOrOutOfOrder pushed =
        CALL(subscriber_prefix(&input.label), bundler_Bundler_push(&made.ok, &input.label));
    if (pushed.kind == bundler_BundleListOrOutOfOrder_ok) print_bundles_and_free(pushed.ok);
    else refuse_line_and_free(&input, pushed.failed);
  }

  if (!end_input(&input)) {
    bundler_drop_Bundler(&made.ok);
    return false;
  }

  bundler_BundlerTaken taken = {&made.ok};
  print_bundles_and_free(CALL("finish: ", bundler_Bundler_finish(taken)));
  return true;
}

// The same, with sacks, trucks and totals.
bool mail_in_sacks(Limits limits) {
  bundler_SackerOrBadLimitsOrBadSackLimits made =
      CALL("", bundler_Sacker_new(limits.min, limits.max, limits.sack_min, limits.sack_max));
  if (made.kind == bundler_SackerOrBadLimitsOrBadSackLimits_failed) {
    bool is_for_bundles = made.failed.kind == bundler_BadLimitsOrBadSackLimits_BadLimits;
    exit_refused(is_for_bundles ? bad_limits : bad_sack_limits);
  }

  Input input = {.has_trucks = true};
  while (read_next(&input)) {
    if (input.is_truck) {
      print_sacks_and_free(CALL("truck: ", bundler_Sacker_load_truck(&made.ok)));
      flush_printer();  // The truck can't wait for the buffer to fill.
      continue;
    }

    bundler_BatchOrOutOfOrder pushed =
        CALL(subscriber_prefix(&input.label), bundler_Sacker_push(&made.ok, &input.label));
    if (pushed.kind == bundler_BatchOrOutOfOrder_ok) print_batch_and_free(pushed.ok);
    else refuse_line_and_free(&input, pushed.failed);
  }

  if (!end_input(&input)) {
    bundler_drop_Sacker(&made.ok);
    return false;
  }

  bundler_SackerTaken taken = {&made.ok};
  bundler_Finished finished = CALL("finish: ", bundler_Sacker_finish(taken));
  print_batch_and_free(finished.rest);
  print_total("Total ROUTE: ", &finished.totals.route);
  print_total("Total TOWN: ", &finished.totals.town);
  print_total("Total MIXED: ", &finished.totals.mixed);
  return true;
}

int main(int argc, char **argv) {
  Limits limits;
  if (!parse_limits(argc - 1, argv + 1, &limits)) return 2;

  open_printer();
  bool is_mailed = limits.has_sacks ? mail_in_sacks(limits) : mail_in_bundles(limits);
  close_printer();
  return is_mailed ? 0 : 1;
}
