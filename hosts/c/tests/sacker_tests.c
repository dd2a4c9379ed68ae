// Tests what only a C caller sees of a sacker: the structs, and who owns them.

#include "support.h"

static void test_refusal_and_tag(void) {
  bundler_SackerOrBadLimitsOrBadSackLimits made = bundler_Sacker_new(1, 1, 2, 2);
  assert(made.kind == bundler_SackerOrBadLimitsOrBadSackLimits_ok);

  const char *codes[] = {"B", "B", "A", "C"};
  bundler_BatchOrOutOfOrder pushed[4];
  for (int i = 0; i < 4; i++) {
    bundler_Label label = {i + 1, {borrow("N"), borrow("T/U"), borrow(codes[i])}};
    pushed[i] = bundler_Sacker_push(&made.ok, &label);
    assert((pushed[i].kind == bundler_BatchOrOutOfOrder_failed) == (i == 2));
  }

  // What the pushes returned outlives the mailing.
  bundler_Finished finished = bundler_Sacker_finish((bundler_SackerTaken){&made.ok});
  assert(pushed[3].ok.sacks.size == 1 && finished.rest.sacks.size == 1);
  const bundler_Tag *tag = &pushed[3].ok.sacks.data[0].tag;
  bundler_U8List line = bundler_Tag_line(tag);
  assert(same(line, borrow("Sack 1: ROUTE N/T%2FU/B, 2 bundles, 2 copies")));
  assert(same(tag->destination.route.town, borrow("T/U")));

  bundler_drop_U8List(&line);
  bundler_drop_Finished(&finished);
  for (int i = 0; i < 4; i++) {
    if (i == 2) bundler_drop_OutOfOrder(&pushed[i].failed);
    else bundler_drop_Batch(&pushed[i].ok);
  }
}

int main(void) { test_refusal_and_tag(); }
