// Tests what only a C caller sees of sacking: the structs, and how much memory it keeps.

#undef NDEBUG
#include <assert.h>
#include <stdio.h>
#include <string.h>

#include "bundler.h"

static bundler_U8List borrow(const char *text) {
  return (bundler_U8List){(uint8_t *)text, strlen(text), 0};
}

static bool reads(bundler_U8List bytes, const char *text) {
  return bytes.size == strlen(text) && memcmp(bytes.data, text, bytes.size) == 0;
}

static void test_refusal_and_tag(void) {
  bundler_SackerOrBadLimitsOrBadSackLimits made = bundler_Sacker_new(1, 1, 2, 2);
  assert(made.kind == bundler_SackerOrBadLimitsOrBadSackLimits_ok);

  const char *codes[] = {"B", "B", "A", "C"};
  bundler_BatchOrOutOfOrder pushed[4];
  for (int i = 0; i < 4; i++) {
    bundler_Label label = {i + 1, {borrow("N"), borrow("T/U"), borrow(codes[i])}};
    pushed[i] = bundler_Sacker_push(&made.ok, &label);
    assert((pushed[i].kind == bundler_BatchOrOutOfOrder_failed) == (i == 2));
  }

  // What the pushes returned outlives the mailing.
  bundler_Finished finished = bundler_Sacker_finish((bundler_SackerTaken){&made.ok});
  assert(pushed[3].ok.sacks.size == 1 && finished.rest.sacks.size == 1);
  const bundler_Tag *tag = &pushed[3].ok.sacks.data[0].tag;
  bundler_U8List line = bundler_Tag_line(tag);
  assert(reads(line, "Sack 1: ROUTE N/T%2FU/B, 2 bundles, 2 copies"));
  assert(reads(tag->destination.route.town, "T/U"));

  bundler_drop_U8List(&line);
  bundler_drop_Finished(&finished);
  for (int i = 0; i < 4; i++) {
    if (i == 2) bundler_drop_OutOfOrder(&pushed[i].failed);
    else bundler_drop_Batch(&pushed[i].ok);
  }
}

enum { label_count = 1000000 };

// Mails a million labels in a heap of 64 KB, which has no room for one large sack's labels, or for
// a record of each small sack. Every route is one bundle, and 100 routes make a town.
static void test_mailing_in_heap(int bundle_size, int sack_size) {
  bundler_Heap heap = {.limit = 1 << 16};
  bundler_SackerOrBadLimitsOrBadSackLimits made;
  int status = bundler_TRY(
      &heap, made = bundler_Sacker_new(1, bundle_size, sack_size, sack_size + bundle_size - 1));
  assert(status == bundler_RETURNED && made.kind == bundler_SackerOrBadLimitsOrBadSackLimits_ok);

  int64_t sacks = 0;
  for (int i = 0; i < label_count; i++) {
    char town[16], code[16];
    snprintf(town, sizeof town, "%07d", i / bundle_size / 100);
    snprintf(code, sizeof code, "%07d", i / bundle_size);
    bundler_Label label = {i, {borrow("N"), borrow(town), borrow(code)}};

    bundler_BatchOrOutOfOrder pushed;
    assert(bundler_TRY(&heap, pushed = bundler_Sacker_push(&made.ok, &label)) == bundler_RETURNED);
    assert(pushed.kind == bundler_BatchOrOutOfOrder_ok);
    sacks += pushed.ok.sacks.size;
    assert(bundler_TRY(&heap, bundler_drop_Batch(&pushed.ok)) == bundler_RETURNED);
  }

  bundler_SackerTaken taken = {&made.ok};
  bundler_Finished finished;
  assert(bundler_TRY(&heap, finished = bundler_Sacker_finish(taken)) == bundler_RETURNED);
  sacks += finished.rest.sacks.size;
  assert(sacks == label_count / sack_size);

  bundler_Totals totals = finished.totals;
  assert(totals.route.copies == label_count && totals.route.bundles == label_count / bundle_size);
  assert(totals.route.sacks + totals.town.sacks + totals.mixed.sacks == sacks);
  assert(bundler_TRY(&heap, bundler_drop_Finished(&finished)) == bundler_RETURNED);
  assert(heap.size == 0);
}

// Sends a truck after each of a million labels, in the same heap. Every second one finds a sack.
static void test_trucks_in_heap(void) {
  bundler_Heap heap = {.limit = 1 << 16};
  bundler_SackerOrBadLimitsOrBadSackLimits made;
  assert(bundler_TRY(&heap, made = bundler_Sacker_new(1, 1, 2, 10)) == bundler_RETURNED);
  assert(made.kind == bundler_SackerOrBadLimitsOrBadSackLimits_ok);

  for (int i = 1; i <= label_count; i++) {
    bundler_Label label = {i, {borrow("N"), borrow("T"), borrow("A")}};
    bundler_BatchOrOutOfOrder pushed;
    assert(bundler_TRY(&heap, pushed = bundler_Sacker_push(&made.ok, &label)) == bundler_RETURNED);
    assert(pushed.kind == bundler_BatchOrOutOfOrder_ok && pushed.ok.sacks.size == 0);
    assert(bundler_TRY(&heap, bundler_drop_Batch(&pushed.ok)) == bundler_RETURNED);

    bundler_SackList sacks;
    assert(bundler_TRY(&heap, sacks = bundler_Sacker_load_truck(&made.ok)) == bundler_RETURNED);
    assert(sacks.size == (i % 2 == 0));
    assert(sacks.size == 0 || sacks.data[0].tag.number == i / 2);
    assert(bundler_TRY(&heap, bundler_drop_SackList(&sacks)) == bundler_RETURNED);
  }

  assert(bundler_TRY(&heap, bundler_drop_Sacker(&made.ok)) == bundler_RETURNED);
  assert(heap.size == 0);
}

int main(void) {
  test_refusal_and_tag();
  test_mailing_in_heap(1, 2);
  test_mailing_in_heap(50, 10000);
  test_trucks_in_heap();
}
