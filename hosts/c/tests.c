// Tests what only a C caller sees: the structs, who owns the memory, and mailings of a real size.

#undef NDEBUG
#include <assert.h>
#include <stdio.h>
#include <stdlib.h>
#include <string.h>

#include "bundler.h"

static bundler_U8List borrow(const char *text) {
  return (bundler_U8List){(uint8_t *)text, strlen(text), 0};
}

static bool same(bundler_U8List a, bundler_U8List b) {
  return a.size == b.size && memcmp(a.data, b.data, a.size) == 0;
}

static bool same_route(const bundler_Route *a, const bundler_Route *b) {
  return same(a->region, b->region) && same(a->town, b->town) && same(a->code, b->code);
}

static bundler_Bundler begin(int64_t min, int64_t max) {
  bundler_BundlerOrBadLimits made = bundler_Bundler_new(min, max);
  assert(made.kind == bundler_BundlerOrBadLimits_ok);
  return made.ok;
}

// Pushes a label for the nth route, with 4 routes in a town and 4 towns in a region. The codes are
// gone once this returns, so the library has to have copied them.
static bundler_BundleListOrOutOfOrder push(bundler_Bundler *bundler, uint64_t subscriber, int n) {
  char region[16], town[] = {'1' + n / 4 % 4, 0}, code[] = {'A' + n % 4, 0};
  snprintf(region, sizeof region, "%06d", n / 16);
  bundler_Label label = {
      .subscriber = subscriber,
      .route = {.region = borrow(region), .town = borrow(town), .code = borrow(code)},
  };
  return bundler_Bundler_push(bundler, &label);
}

static bool goes_to(const bundler_Destination *to, const bundler_Route *route) {
  switch (to->kind) {
    case bundler_Destination_route:
      return same_route(&to->route, route);
    case bundler_Destination_town:
      return same(to->town.region, route->region) && same(to->town.code, route->town);
    case bundler_Destination_mixed:
      return !to->mixed.is_some || same(to->mixed.value, route->region);
  }
  return false;
}

enum { label_count = 1000000 };

typedef struct {
  int64_t min, max, bundles, copies;
  bool has_had_short_bundle;
  bool may_be_pooled[label_count], is_bundled[label_count];
} Audit;

static void audit_and_free(Audit *audit, bundler_BundleList bundles) {
  for (size_t i = 0; i < bundles.size; i++) {
    const bundler_Slip *slip = &bundles.data[i].slip;
    bundler_LabelList labels = bundles.data[i].labels;
    audit->bundles++;
    audit->copies += slip->copies;
    assert(slip->number == audit->bundles && slip->copies == (int64_t)labels.size);
    assert(1 <= slip->copies && slip->copies <= audit->max);

    assert(!audit->has_had_short_bundle);
    audit->has_had_short_bundle = slip->copies < audit->min;
    assert(!audit->has_had_short_bundle || slip->destination.kind == bundler_Destination_mixed);

    for (size_t j = 0; j < labels.size; j++) {
      uint64_t subscriber = labels.data[j].subscriber;
      assert(subscriber < label_count && !audit->is_bundled[subscriber]);
      audit->is_bundled[subscriber] = true;
      assert(goes_to(&slip->destination, &labels.data[j].route));
      assert(slip->destination.kind == bundler_Destination_route || audit->may_be_pooled[subscriber]);
    }
  }

  bundler_drop_BundleList(&bundles);
}

// Mails a million labels, on routes of up to `longest` copies, and checks every rule.
static void test_large_mailing(int64_t min, int64_t max, int64_t longest) {
  Audit *audit = calloc(1, sizeof *audit);
  assert(audit);
  audit->min = min;
  audit->max = max;

  bundler_Bundler bundler = begin(min, max);
  for (int route = 0, subscriber = 0; subscriber < label_count; route++) {
    int64_t copies = route == 0 ? longest : 1 + rand() % longest;
    if (copies > label_count - subscriber) copies = label_count - subscriber;

    for (int i = 0; i < copies; i++, subscriber++) {
      audit->may_be_pooled[subscriber] = copies / min * max < copies;
      bundler_BundleListOrOutOfOrder pushed = push(&bundler, subscriber, route);
      assert(pushed.kind == bundler_BundleListOrOutOfOrder_ok);
      audit_and_free(audit, pushed.ok);
    }
  }

  audit_and_free(audit, bundler_Bundler_finish((bundler_BundlerTaken){&bundler}));
  assert(audit->copies == label_count);
  free(audit);
}

static void test_refusals(void) {
  bundler_BundlerOrBadLimits made = bundler_Bundler_new(6, 5);
  assert(made.kind == bundler_BundlerOrBadLimits_failed);
  assert(made.failed.min == 6 && made.failed.max == 5);

  bundler_Bundler bundler = begin(1, 5);
  bundler_BundleListOrOutOfOrder pushed = push(&bundler, UINT64_MAX, 1);
  assert(pushed.kind == bundler_BundleListOrOutOfOrder_ok && pushed.ok.size == 0);
  bundler_drop_BundleList(&pushed.ok);

  pushed = push(&bundler, 2, 0);
  assert(pushed.kind == bundler_BundleListOrOutOfOrder_failed);
  assert(same(pushed.failed.latest.code, borrow("B")));
  bundler_drop_OutOfOrder(&pushed.failed);

  bundler_BundleList rest = bundler_Bundler_finish((bundler_BundlerTaken){&bundler});
  assert(rest.size == 1 && rest.data[0].labels.size == 1);
  assert(rest.data[0].labels.data[0].subscriber == UINT64_MAX);
  bundler_drop_BundleList(&rest);
}

// Checks that subscriber n's label and slip have the codes of `routes[n]`, and that the slip can be
// worded. Adds to `copies` for each kind of destination.
static void check_codes_and_free(bundler_BundleList bundles, const bundler_Route *routes,
                                 int *copies) {
  for (size_t i = 0; i < bundles.size; i++) {
    const bundler_Bundle *bundle = &bundles.data[i];
    for (size_t j = 0; j < bundle->labels.size; j++) {
      const bundler_Label *label = &bundle->labels.data[j];
      assert(same_route(&label->route, &routes[label->subscriber]));
      assert(goes_to(&bundle->slip.destination, &routes[label->subscriber]));
      copies[bundle->slip.destination.kind]++;
    }

    bundler_U8List line = bundler_Slip_line(&bundle->slip);
    bundler_drop_U8List(&line);
  }

  bundler_drop_BundleList(&bundles);
}

// Mails codes made of these bytes outside bundler_TRY, in a route, a town and a mixed bundle. They
// have to come back unchanged, there and in refusals.
static void test_bytes_in_codes(uint8_t first, uint8_t second) {
  uint8_t bytes[] = {first, second};
  bundler_U8List empty = {bytes, 0, 0}, one = {bytes, 1, 0}, two = {bytes, 2, 0};
  bundler_Route routes[] = {
      {two, empty, two}, {two, one, two}, {two, two, one},
      {two, two, two},   {two, two, two}, {two, two, two},
  };

  bundler_Bundler bundler = begin(2, 2);
  int copies[3] = {0};
  for (size_t i = 0; i < sizeof routes / sizeof *routes; i++) {
    bundler_Label label = {.subscriber = i, .route = routes[i]};
    bundler_BundleListOrOutOfOrder pushed = bundler_Bundler_push(&bundler, &label);
    assert(pushed.kind == bundler_BundleListOrOutOfOrder_ok);
    check_codes_and_free(pushed.ok, routes, copies);

    label.route.region = one;
    pushed = bundler_Bundler_push(&bundler, &label);
    assert(pushed.kind == bundler_BundleListOrOutOfOrder_failed);
    assert(same_route(&pushed.failed.latest, &routes[i]));
    bundler_drop_OutOfOrder(&pushed.failed);
  }

  check_codes_and_free(bundler_Bundler_finish((bundler_BundlerTaken){&bundler}), routes, copies);
  assert(copies[0] == 2 && copies[1] == 2 && copies[2] == 2);
}

// Pushes a label until memory runs out, and checks that a mailing beside it is unharmed. The
// stopped mailing has a heap of its own, so its memory is freed.
static void test_stopped_mailing(const char *region) {
  bundler_Bundler other = begin(1, 5);
  bundler_BundleListOrOutOfOrder pushed = push(&other, 7, 0);
  bundler_drop_BundleList(&pushed.ok);

  bundler_Heap heap = {.limit = 1 << 20};
  bundler_BundlerOrBadLimits made;
  int status = bundler_TRY(&heap, made = bundler_Bundler_new(1, label_count));
  assert(status == bundler_RETURNED && made.kind == bundler_BundlerOrBadLimits_ok);

  bundler_Label label = {.route = {borrow(region), borrow("1"), borrow("A")}};
  for (int i = 0; i < label_count && status == bundler_RETURNED; i++) {
    status = bundler_TRY(&heap, pushed = bundler_Bundler_push(&made.ok, &label));
  }
  assert(status == bundler_OUT_OF_MEMORY);

  bundler_BundleList rest = bundler_Bundler_finish((bundler_BundlerTaken){&other});
  assert(rest.size == 1 && rest.data[0].slip.number == 1 && rest.data[0].labels.size == 1);
  assert(rest.data[0].labels.data[0].subscriber == 7);
  bundler_drop_BundleList(&rest);
}

// Gives a mailing its own heap as README.md says to, with room for a small part of its labels.
static void test_mailing_in_heap(void) {
  bundler_Heap heap = {.limit = 1 << 16};
  bundler_BundlerOrBadLimits made;
  assert(bundler_TRY(&heap, made = bundler_Bundler_new(3, 5)) == bundler_RETURNED);

  bundler_Label label = {.route = {borrow("N"), borrow("1"), borrow("A")}};
  size_t bundles = 0;
  for (int i = 0; i < 10000; i++) {
    bundler_BundleListOrOutOfOrder pushed;
    assert(bundler_TRY(&heap, pushed = bundler_Bundler_push(&made.ok, &label)) == bundler_RETURNED);
    bundles += pushed.ok.size;
    assert(bundler_TRY(&heap, bundler_drop_BundleList(&pushed.ok)) == bundler_RETURNED);
  }

  bundler_BundlerTaken taken = {&made.ok};
  bundler_BundleList rest;
  assert(bundler_TRY(&heap, rest = bundler_Bundler_finish(taken)) == bundler_RETURNED);
  assert(bundles + rest.size == 2000);
  assert(bundler_TRY(&heap, bundler_drop_BundleList(&rest)) == bundler_RETURNED);
  assert(heap.size == 0);
}

// A call that stops frees its whole heap, even the bundles that earlier calls returned.
static void test_stop_frees_returned_bundles(void) {
  bundler_Heap heap = {.limit = 1 << 16};
  bundler_BundlerOrBadLimits made;
  assert(bundler_TRY(&heap, made = bundler_Bundler_new(1, 1)) == bundler_RETURNED);

  bundler_Label label = {.route = {borrow("N"), borrow("1"), borrow("A")}};
  bundler_BundleListOrOutOfOrder pushed;
  assert(bundler_TRY(&heap, pushed = bundler_Bundler_push(&made.ok, &label)) == bundler_RETURNED);
  assert(pushed.ok.size == 1);

  static uint8_t larger_than_heap[1 << 17] = {'B'};
  label.route.code = (bundler_U8List){larger_than_heap, sizeof larger_than_heap, 0};
  assert(bundler_TRY(&heap, bundler_Bundler_push(&made.ok, &label)) == bundler_OUT_OF_MEMORY);
  assert(heap.size == 0);
  assert(bundler_TRY(&heap, bundler_drop_BundleList(&pushed.ok)) == bundler_HEAP_LOST);
}

int main(void) {
  test_refusals();
  for (int first = 0; first < 256; first++) {
    for (int second = 0; second < 256; second++) test_bytes_in_codes(first, second);
  }

  test_stopped_mailing("N\xff");
  test_stopped_mailing("N");
  test_mailing_in_heap();
  test_stop_frees_returned_bundles();
  test_large_mailing(10, 50, 400);
  test_large_mailing(10, 12, 6);

  // Limits this tight make the library hold nearly the whole route.
  test_large_mailing(999, 1000, label_count - 1);
}
