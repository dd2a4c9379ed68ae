// What the tests of the C interface share.

#undef NDEBUG
#include <assert.h>
#include <stdio.h>
#include <stdlib.h>
#include <string.h>

#include "bundler.h"

// The size of a large mailing.
enum { label_count = 1000000 };

static inline bundler_U8List borrow(const char *text) {
  return (bundler_U8List){(uint8_t *)text, strlen(text), 0};
}

static inline bool same(bundler_U8List a, bundler_U8List b) {
  return a.size == b.size && memcmp(a.data, b.data, a.size) == 0;
}

static inline bundler_Bundler begin(int64_t min, int64_t max) {
  bundler_BundlerOrBadLimits made = bundler_Bundler_new(min, max);
  assert(made.kind == bundler_BundlerOrBadLimits_ok);
  return made.ok;
}
