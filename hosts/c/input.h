// Reads the demo's arguments, and the lines of standard input, which stands for the subscriber
// database. Nothing here calls the library.

#include <errno.h>
#include <stdio.h>
#include <stdlib.h>
#include <string.h>

#include "bundler.h"

static bool parse_number(const char *text, uint64_t largest, uint64_t *number) {
  if (strchr(text, '-')) return false;  // strtoull would wrap a negative number around.

  char *end;
  errno = 0;
  *number = strtoull(text, &end, 10);
  return errno == 0 && end != text && *end == '\0' && *number <= largest;
}

// ---- Arguments ----

typedef struct {
  int64_t min, max;
  bool has_sacks;
  int64_t sack_min, sack_max;
} Limits;

static bool parse_limit(const char *text, int64_t *limit) {
  uint64_t number;
  if (!parse_number(text, INT64_MAX, &number)) return false;

  *limit = (int64_t)number;
  return true;
}

// Returns false, and says how to run the demo, unless the words are two numbers or four.
static bool parse_limits(int count, char **words, Limits *limits) {
  bool is_without_sacks = count == 2;
  *limits = (Limits){.has_sacks = count == 4};

  bool is_ok = (is_without_sacks || limits->has_sacks) && parse_limit(words[0], &limits->min) &&
               parse_limit(words[1], &limits->max);
  if (is_ok && limits->has_sacks) {
    is_ok = parse_limit(words[2], &limits->sack_min) && parse_limit(words[3], &limits->sack_max);
  }
  if (is_ok) return true;

  // Whoever gave just two arguments doesn't want sacks, so their usage line leaves those out.
  const char *sack_limits = is_without_sacks ? "" : " [SACK_MIN SACK_MAX]";
  fprintf(stderr, "usage: mailroom MIN MAX%s < LABELS\n", sack_limits);
  return false;
}

// ---- Lines ----

typedef struct {
  bool has_trucks;  // Otherwise TRUCK is a line that can't be read.

  // What the latest line said. The label's codes point into `line`.
  bool is_truck;
  bundler_Label label;

  char *line;
  size_t capacity, line_number;
  const char *problem;  // Once this says what's wrong with the latest line, no more are read.
} Input;

static const char blanks[] = " \t\r\n";

// A zero byte isn't blank, since strspn stops there.
static bool is_blank(const char *line, size_t size) { return strspn(line, blanks) == size; }

// Whether the line's only word is TRUCK.
static bool is_truck(const char *line, size_t size) {
  const char *word = line + strspn(line, blanks);
  if (strncmp(word, "TRUCK", strlen("TRUCK")) != 0) return false;

  const char *rest = word + strlen("TRUCK");
  return rest + strspn(rest, blanks) == line + size;
}

// With a capacity of 0, the library only reads the bytes.
static bundler_U8List borrow(const char *text) {
  return (bundler_U8List){(uint8_t *)text, strlen(text), 0};
}

// Reads "SUBSCRIBER REGION TOWN ROUTE". The label points into `line`.
static bool parse_label(char *line, size_t size, bundler_Label *label) {
  if (memchr(line, '\0', size)) return false;  // It would hide the rest of the line from strtok.

  char *words[4];
  for (int i = 0; i < 4; i++) {
    words[i] = strtok(i == 0 ? line : NULL, blanks);
    if (!words[i]) return false;
  }

  uint64_t subscriber;
  if (strtok(NULL, blanks) || !parse_number(words[0], UINT64_MAX, &subscriber)) return false;

  *label = (bundler_Label){
      .subscriber = subscriber,
      .route = {.region = borrow(words[1]), .town = borrow(words[2]), .code = borrow(words[3])},
  };
  return true;
}

// Reads the next label or truck. Returns false if there's none, and `end_input` then says why.
static bool read_next(Input *input) {
  while (!input->problem) {
    // If a read fails partway through a line, getline still returns that part.
    ssize_t size = getline(&input->line, &input->capacity, stdin);
    if (size < 0 || ferror(stdin)) break;

    input->line_number++;
    if (is_blank(input->line, (size_t)size)) continue;

    input->is_truck = input->has_trucks && is_truck(input->line, (size_t)size);
    if (input->is_truck || parse_label(input->line, (size_t)size, &input->label)) return true;
    input->problem = "expected SUBSCRIBER REGION TOWN ROUTE";
  }

  return false;
}

// Frees the input, and returns whether all of it was read and accepted. If not, it says why.
static bool end_input(Input *input) {
  if (input->problem) fprintf(stderr, "line %zu: %s\n", input->line_number, input->problem);
  else if (!feof(stdin)) perror("can't read the labels");

  free(input->line);
  return !input->problem && feof(stdin);
}
