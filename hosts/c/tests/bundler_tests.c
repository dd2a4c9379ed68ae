// Tests what only a C caller sees of a bundler: the structs, the codes' bytes, and mailings of a
// real size.

#include "support.h"

static bool same_route(const bundler_Route *a, const bundler_Route *b) {
  return same(a->region, b->region) && same(a->town, b->town) && same(a->code, b->code);
}

// Pushes a label for the nth route, with 4 routes in a town and 4 towns in a region. The codes are
// gone once this returns, so the library has to have copied them.
static bundler_BundleListOrOutOfOrder push(bundler_Bundler *bundler, uint64_t subscriber, int n) {
  char region[16], town[] = {'1' + n / 4 % 4, 0}, code[] = {'A' + n % 4, 0};
  snprintf(region, sizeof region, "%06d", n / 16);
  bundler_Label label = {
      .subscriber = subscriber,
      .route = {.region = borrow(region), .town = borrow(town), .code = borrow(code)},
  };
  return bundler_Bundler_push(bundler, &label);
}

static bool goes_to(const bundler_Destination *to, const bundler_Route *route) {
  switch (to->kind) {
    case bundler_Destination_route:
      return same_route(&to->route, route);
    case bundler_Destination_town:
      return same(to->town.region, route->region) && same(to->town.code, route->town);
    case bundler_Destination_mixed:
      return !to->mixed.is_some || same(to->mixed.value, route->region);
  }
  return false;
}

typedef struct {
  int64_t min, max, bundles, copies;
  bool has_had_short_bundle;
  bool may_be_pooled[label_count], is_bundled[label_count];
} Audit;

static void audit_and_free(Audit *audit, bundler_BundleList bundles) {
  for (size_t i = 0; i < bundles.size; i++) {
    const bundler_Slip *slip = &bundles.data[i].slip;
    bundler_LabelList labels = bundles.data[i].labels;
    audit->bundles++;
    audit->copies += slip->copies;
    assert(slip->number == audit->bundles && slip->copies == (int64_t)labels.size);
    assert(1 <= slip->copies && slip->copies <= audit->max);

    assert(!audit->has_had_short_bundle);
    audit->has_had_short_bundle = slip->copies < audit->min;
    assert(!audit->has_had_short_bundle || slip->destination.kind == bundler_Destination_mixed);

    for (size_t j = 0; j < labels.size; j++) {
      uint64_t subscriber = labels.data[j].subscriber;
      assert(subscriber < label_count && !audit->is_bundled[subscriber]);
      audit->is_bundled[subscriber] = true;
      assert(goes_to(&slip->destination, &labels.data[j].route));
      assert(slip->destination.kind == bundler_Destination_route || audit->may_be_pooled[subscriber]);
    }
  }

  bundler_drop_BundleList(&bundles);
}

// Mails a million labels, on routes of up to `longest` copies, and checks every rule.
static void test_large_mailing(int64_t min, int64_t max, int64_t longest) {
  Audit *audit = calloc(1, sizeof *audit);
  assert(audit);
  audit->min = min;
  audit->max = max;

  bundler_Bundler bundler = begin(min, max);
  for (int route = 0, subscriber = 0; subscriber < label_count; route++) {
    int64_t copies = route == 0 ? longest : 1 + rand() % longest;
    if (copies > label_count - subscriber) copies = label_count - subscriber;

    for (int i = 0; i < copies; i++, subscriber++) {
      audit->may_be_pooled[subscriber] = copies / min * max < copies;
      bundler_BundleListOrOutOfOrder pushed = push(&bundler, subscriber, route);
      assert(pushed.kind == bundler_BundleListOrOutOfOrder_ok);
      audit_and_free(audit, pushed.ok);
    }
  }

  audit_and_free(audit, bundler_Bundler_finish((bundler_BundlerTaken){&bundler}));
  assert(audit->copies == label_count);
  free(audit);
}

static void test_refusals(void) {
  bundler_BundlerOrBadLimits made = bundler_Bundler_new(6, 5);
  assert(made.kind == bundler_BundlerOrBadLimits_failed);
  assert(made.failed.min == 6 && made.failed.max == 5);

  bundler_Bundler bundler = begin(1, 5);
  bundler_BundleListOrOutOfOrder pushed = push(&bundler, UINT64_MAX, 1);
  assert(pushed.kind == bundler_BundleListOrOutOfOrder_ok && pushed.ok.size == 0);
  bundler_drop_BundleList(&pushed.ok);

  pushed = push(&bundler, 2, 0);
  assert(pushed.kind == bundler_BundleListOrOutOfOrder_failed);
  assert(same(pushed.failed.latest.code, borrow("B")));
  bundler_drop_OutOfOrder(&pushed.failed);

  bundler_BundleList rest = bundler_Bundler_finish((bundler_BundlerTaken){&bundler});
  assert(rest.size == 1 && rest.data[0].labels.size == 1);
  assert(rest.data[0].labels.data[0].subscriber == UINT64_MAX);
  bundler_drop_BundleList(&rest);
}

// Checks that subscriber n's label and slip have the codes of `routes[n]`, and that the slip can be
// worded. Adds to `copies` for each kind of destination.
static void check_codes_and_free(bundler_BundleList bundles, const bundler_Route *routes,
                                 int *copies) {
  for (size_t i = 0; i < bundles.size; i++) {
    const bundler_Bundle *bundle = &bundles.data[i];
    for (size_t j = 0; j < bundle->labels.size; j++) {
      const bundler_Label *label = &bundle->labels.data[j];
      assert(same_route(&label->route, &routes[label->subscriber]));
      assert(goes_to(&bundle->slip.destination, &routes[label->subscriber]));
      copies[bundle->slip.destination.kind]++;
    }

    bundler_U8List line = bundler_Slip_line(&bundle->slip);
    bundler_drop_U8List(&line);
  }

  bundler_drop_BundleList(&bundles);
}

// Mails codes made of these bytes outside bundler_TRY, in a route, a town and a mixed bundle. They
// have to come back unchanged, there and in refusals.
static void test_bytes_in_codes(uint8_t first, uint8_t second) {
  uint8_t bytes[] = {first, second};
  bundler_U8List empty = {bytes, 0, 0}, one = {bytes, 1, 0}, two = {bytes, 2, 0};
  bundler_Route routes[] = {
      {two, empty, two}, {two, one, two}, {two, two, one},
      {two, two, two},   {two, two, two}, {two, two, two},
  };

  bundler_Bundler bundler = begin(2, 2);
  int copies[3] = {0};
  for (size_t i = 0; i < sizeof routes / sizeof *routes; i++) {
    bundler_Label label = {.subscriber = i, .route = routes[i]};
    bundler_BundleListOrOutOfOrder pushed = bundler_Bundler_push(&bundler, &label);
    assert(pushed.kind == bundler_BundleListOrOutOfOrder_ok);
    check_codes_and_free(pushed.ok, routes, copies);

    label.route.region = one;
    pushed = bundler_Bundler_push(&bundler, &label);
    assert(pushed.kind == bundler_BundleListOrOutOfOrder_failed);
    assert(same_route(&pushed.failed.latest, &routes[i]));
    bundler_drop_OutOfOrder(&pushed.failed);
  }

  check_codes_and_free(bundler_Bundler_finish((bundler_BundlerTaken){&bundler}), routes, copies);
  assert(copies[0] == 2 && copies[1] == 2 && copies[2] == 2);
}

int main(void) {
  test_refusals();
  for (int first = 0; first < 256; first++) {
    for (int second = 0; second < 256; second++) test_bytes_in_codes(first, second);
  }

  test_large_mailing(10, 50, 400);
  test_large_mailing(10, 12, 6);

  // Limits this tight make the library hold nearly the whole route.
  test_large_mailing(999, 1000, label_count - 1);
}
