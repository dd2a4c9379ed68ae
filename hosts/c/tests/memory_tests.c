// Tests mailings that have a heap of their own: how little they keep, and what a stop frees.

#include "support.h"

// Pushes a label until memory runs out, and checks that a mailing beside it is unharmed. The
// stopped mailing has a heap of its own, so its memory is freed.
static void test_stopped_mailing(void) {
  bundler_Label label = {7, {borrow("N"), borrow("1"), borrow("A")}};
  bundler_Bundler other = begin(1, 5);
  bundler_BundleListOrOutOfOrder pushed = bundler_Bundler_push(&other, &label);
  bundler_drop_BundleList(&pushed.ok);

  bundler_Heap heap = {.limit = 1 << 20};
  bundler_BundlerOrBadLimits made;
  int status = bundler_TRY(&heap, made = bundler_Bundler_new(1, label_count));
  assert(status == bundler_RETURNED && made.kind == bundler_BundlerOrBadLimits_ok);

  label.subscriber = 0;
  for (int i = 0; i < label_count && status == bundler_RETURNED; i++) {
    status = bundler_TRY(&heap, pushed = bundler_Bundler_push(&made.ok, &label));
  }
  assert(status == bundler_OUT_OF_MEMORY);

  bundler_BundleList rest = bundler_Bundler_finish((bundler_BundlerTaken){&other});
  assert(rest.size == 1 && rest.data[0].slip.number == 1 && rest.data[0].labels.size == 1);
  assert(rest.data[0].labels.data[0].subscriber == 7);
  bundler_drop_BundleList(&rest);
}

// Gives a mailing its own heap as README.md says to, with room for a small part of its labels.
static void test_bundler_in_heap(void) {
  bundler_Heap heap = {.limit = 1 << 16};
  bundler_BundlerOrBadLimits made;
  assert(bundler_TRY(&heap, made = bundler_Bundler_new(3, 5)) == bundler_RETURNED);

  bundler_Label label = {.route = {borrow("N"), borrow("1"), borrow("A")}};
  size_t bundles = 0;
  for (int i = 0; i < 10000; i++) {
    bundler_BundleListOrOutOfOrder pushed;
    assert(bundler_TRY(&heap, pushed = bundler_Bundler_push(&made.ok, &label)) == bundler_RETURNED);
    bundles += pushed.ok.size;
    assert(bundler_TRY(&heap, bundler_drop_BundleList(&pushed.ok)) == bundler_RETURNED);
  }

  bundler_BundlerTaken taken = {&made.ok};
  bundler_BundleList rest;
  assert(bundler_TRY(&heap, rest = bundler_Bundler_finish(taken)) == bundler_RETURNED);
  assert(bundles + rest.size == 2000);
  assert(bundler_TRY(&heap, bundler_drop_BundleList(&rest)) == bundler_RETURNED);
  assert(heap.size == 0);
}

// A call that stops frees its whole heap, even the bundles that earlier calls returned.
static void test_stop_frees_returned_bundles(void) {
  bundler_Heap heap = {.limit = 1 << 16};
  bundler_BundlerOrBadLimits made;
  assert(bundler_TRY(&heap, made = bundler_Bundler_new(1, 1)) == bundler_RETURNED);

  bundler_Label label = {.route = {borrow("N"), borrow("1"), borrow("A")}};
  bundler_BundleListOrOutOfOrder pushed;
  assert(bundler_TRY(&heap, pushed = bundler_Bundler_push(&made.ok, &label)) == bundler_RETURNED);
  assert(pushed.ok.size == 1);

  static uint8_t larger_than_heap[1 << 17] = {'B'};
  label.route.code = (bundler_U8List){larger_than_heap, sizeof larger_than_heap, 0};
  assert(bundler_TRY(&heap, bundler_Bundler_push(&made.ok, &label)) == bundler_OUT_OF_MEMORY);
  assert(heap.size == 0);
  assert(bundler_TRY(&heap, bundler_drop_BundleList(&pushed.ok)) == bundler_HEAP_LOST);
}

// Mails a million labels in a heap of 64 KB, which has no room for one large sack's labels, or for
// a record of each small sack. Every route is one bundle, and 100 routes make a town.
static void test_sacker_in_heap(int bundle_size, int sack_size) {
  bundler_Heap heap = {.limit = 1 << 16};
  bundler_SackerOrBadLimitsOrBadSackLimits made;
  int status = bundler_TRY(
      &heap, made = bundler_Sacker_new(1, bundle_size, sack_size, sack_size + bundle_size - 1));
  assert(status == bundler_RETURNED && made.kind == bundler_SackerOrBadLimitsOrBadSackLimits_ok);

  int64_t sacks = 0;
  for (int i = 0; i < label_count; i++) {
    char town[16], code[16];
    snprintf(town, sizeof town, "%07d", i / bundle_size / 100);
    snprintf(code, sizeof code, "%07d", i / bundle_size);
    bundler_Label label = {i, {borrow("N"), borrow(town), borrow(code)}};

    bundler_BatchOrOutOfOrder pushed;
    assert(bundler_TRY(&heap, pushed = bundler_Sacker_push(&made.ok, &label)) == bundler_RETURNED);
    assert(pushed.kind == bundler_BatchOrOutOfOrder_ok);
    sacks += pushed.ok.sacks.size;
    assert(bundler_TRY(&heap, bundler_drop_Batch(&pushed.ok)) == bundler_RETURNED);
  }

  bundler_SackerTaken taken = {&made.ok};
  bundler_Finished finished;
  assert(bundler_TRY(&heap, finished = bundler_Sacker_finish(taken)) == bundler_RETURNED);
  sacks += finished.rest.sacks.size;
  assert(sacks == label_count / sack_size);

  bundler_Totals totals = finished.totals;
  assert(totals.route.copies == label_count && totals.route.bundles == label_count / bundle_size);
  assert(totals.route.sacks + totals.town.sacks + totals.mixed.sacks == sacks);
  assert(bundler_TRY(&heap, bundler_drop_Finished(&finished)) == bundler_RETURNED);
  assert(heap.size == 0);
}

// Sends a truck after each of a million labels, in the same heap. Every second one finds a sack.
static void test_trucks_in_heap(void) {
  bundler_Heap heap = {.limit = 1 << 16};
  bundler_SackerOrBadLimitsOrBadSackLimits made;
  assert(bundler_TRY(&heap, made = bundler_Sacker_new(1, 1, 2, 10)) == bundler_RETURNED);
  assert(made.kind == bundler_SackerOrBadLimitsOrBadSackLimits_ok);

  for (int i = 1; i <= label_count; i++) {
    bundler_Label label = {i, {borrow("N"), borrow("T"), borrow("A")}};
    bundler_BatchOrOutOfOrder pushed;
    assert(bundler_TRY(&heap, pushed = bundler_Sacker_push(&made.ok, &label)) == bundler_RETURNED);
    assert(pushed.kind == bundler_BatchOrOutOfOrder_ok && pushed.ok.sacks.size == 0);
    assert(bundler_TRY(&heap, bundler_drop_Batch(&pushed.ok)) == bundler_RETURNED);

    bundler_SackList sacks;
    assert(bundler_TRY(&heap, sacks = bundler_Sacker_load_truck(&made.ok)) == bundler_RETURNED);
    assert(sacks.size == (i % 2 == 0));
    assert(sacks.size == 0 || sacks.data[0].tag.number == i / 2);
    assert(bundler_TRY(&heap, bundler_drop_SackList(&sacks)) == bundler_RETURNED);
  }

  assert(bundler_TRY(&heap, bundler_drop_Sacker(&made.ok)) == bundler_RETURNED);
  assert(heap.size == 0);
}

int main(void) {
  test_stopped_mailing();
  test_bundler_in_heap();
  test_stop_frees_returned_bundles();
  test_sacker_in_heap(1, 2);
  test_sacker_in_heap(50, 10000);
  test_trucks_in_heap();
}
