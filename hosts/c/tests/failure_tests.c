// Runs the demo with a failure at each point in turn. Whatever fails, its output has to be the
// beginning of the right printout. The demo is compiled into this file, to give it fake streams.

#define _GNU_SOURCE
#undef NDEBUG
#include <assert.h>
#include <stdio_ext.h>
#include <sys/mman.h>
#include <sys/wait.h>
#include <unistd.h>

#include "bundler.h"

// Whether the demo has begun to word a line since its last read.
static bool is_wording;
#define bundler_Slip_line(slip) (is_wording = true, bundler_Slip_line(slip))
#define bundler_Tag_line(tag) (is_wording = true, bundler_Tag_line(tag))
#define bundler_Tally_line(tally) (is_wording = true, bundler_Tally_line(tally))

#define main mailroom_main
#include "../mailroom.c"
#undef main

#define count_of(array) (sizeof(array) / sizeof *(array))

typedef struct {
  char *arguments[6];
  const char *const *lines;  // These end at a NULL.
  bool ends_in_read_error;
  const char *error;  // What the demo says once it has read them all, if nothing else fails.
} Job;

#define lines(...) ((const char *const[]){__VA_ARGS__, NULL})
#define labels                                                                               \
  "1 N T A\n", "2 N T A\n", "3 N T A\n", "4 N T A\n", "5 N T A\n", "6 N T B\n", "7 N T C\n", \
      "8 N U A\n", "9 N V A\n", "10 S T A\n"
#define labels_and_trucks "0 M T A\n", "0 M T A\n", "0 M T A\n", "0 M T B\n", "TRUCK\n", labels

static const Job jobs[] = {
    {{"mailroom", "2", "3"}, lines(labels), false, ""},
    {{"mailroom", "2", "3"}, lines(labels, "bad\n"), false,
     "line 11: expected SUBSCRIBER REGION TOWN ROUTE\n"},
    {{"mailroom", "2", "3"}, lines(labels), true, "can't read the labels: Input/output error\n"},
    {{"mailroom", "2", "3", "3", "5"}, lines(labels_and_trucks), false, ""},
    {{"mailroom", "2", "3", "3", "5"}, lines(labels_and_trucks, "1 A A A\n"), false,
     "line 16: out of postal order\n"},
};

typedef struct {
  int mode;
  size_t size;
} Buffering;

static const Buffering bufferings[] = {{_IONBF, 0}, {_IOLBF, 4096}, {_IOFBF, 50}, {_IOFBF, 4096}};

typedef struct {
  const Job *job;
  Buffering buffering;
  size_t room;  // One write fails after this many bytes, and then there's room again.
  bool fails_to_close;

  // Unless they're 0, the library gets no memory from this read on, or from this allocation on.
  size_t read_without_memory, allocation_without_memory;
} Trial;

typedef struct {
  int exit_code;
  size_t reads, allocations;
  bool has_failed_write, has_gone_on;

  // How things stood at the last allocation. The size includes what was still buffered.
  bool was_wording;
  size_t size_printed;

  char printed[2000], error[200];
} Outcome;

static Trial trial;
static Outcome *seen;  // This is shared with the demo's process.

static size_t count_lines(const Job *job) {
  size_t count = 0;
  while (job->lines[count]) count++;
  return count;
}

// Gives one line at a time, so that a count of reads says how far the demo has got.
static ssize_t read_line(void *cookie, char *buffer, size_t capacity) {
  (void)cookie;
  if (seen->has_failed_write) seen->has_gone_on = true;
  is_wording = false;

  const char *line = trial.job->lines[seen->reads++];
  if (!line) {
    errno = EIO;
    return trial.job->ends_in_read_error ? -1 : 0;
  }

  assert(strlen(line) <= capacity);
  memcpy(buffer, line, strlen(line));
  return (ssize_t)strlen(line);
}

static ssize_t write_printout(void *cookie, const char *bytes, size_t size) {
  (void)cookie;
  size_t written = strlen(seen->printed);
  if (seen->has_failed_write) {
    seen->has_gone_on = true;
  } else if (size > trial.room - written) {
    size = trial.room - written;
    seen->has_failed_write = true;
    errno = ENOSPC;
  }

  assert(written + size < sizeof seen->printed);
  memcpy(seen->printed + written, bytes, size);
  return (ssize_t)size;
}

// A network disk may not report a failed write until the file is closed.
static int close_printout(void *cookie) {
  (void)cookie;
  errno = ENOSPC;
  return trial.fails_to_close ? -1 : 0;
}

static bool has_memory(void) {
  seen->allocations++;
  seen->was_wording = is_wording;
  seen->size_printed = strlen(seen->printed) + __fpending(stdout);
  return (!trial.read_without_memory || seen->reads < trial.read_without_memory) &&
         (!trial.allocation_without_memory || seen->allocations < trial.allocation_without_memory);
}

static void *allocate(size_t size) { return has_memory() ? malloc(size) : NULL; }
static void *allocate_zeros(size_t size) { return has_memory() ? calloc(1, size) : NULL; }
static void *resize(void *block, size_t size) { return has_memory() ? realloc(block, size) : NULL; }
static const bundler_Allocator allocator = {allocate, allocate_zeros, resize, free};

static Outcome run(Trial next) {
  trial = next;
  *seen = (Outcome){0};
  int error[2];
  assert(pipe(error) == 0);

  pid_t child = fork();
  assert(child >= 0);
  if (child == 0) {
    static char buffer[4096];
    dup2(error[1], STDERR_FILENO);
    stdin = fopencookie(NULL, "r", (cookie_io_functions_t){.read = read_line});
    stdout = fopencookie(
        NULL, "w", (cookie_io_functions_t){.write = write_printout, .close = close_printout});
    assert(setvbuf(stdout, buffer, trial.buffering.mode, trial.buffering.size) == 0);
    bundler_use_allocator(&allocator);
    exit(mailroom_main(trial.job->arguments[3] ? 5 : 3, (char **)trial.job->arguments));
  }

  int status;
  close(error[1]);
  assert(waitpid(child, &status, 0) == child);
  assert(read(error[0], seen->error, sizeof seen->error - 1) >= 0);
  close(error[0]);
  seen->exit_code = WIFEXITED(status) ? WEXITSTATUS(status) : 128 + WTERMSIG(status);
  return *seen;
}

static const char unprintable[] = "can't print the bundles\n";

// The demo has to have printed the first `size` bytes of `right`, and said both of the messages.
static void expect(Outcome outcome, const char *right, size_t size, const char *first,
                   const char *second) {
  char error[200];
  snprintf(error, sizeof error, "%s%s", first, second);
  int exit_code = error[0] ? 1 : 0;
  if (outcome.exit_code == exit_code && strcmp(outcome.error, error) == 0 && !outcome.has_gone_on &&
      strlen(outcome.printed) == size && strncmp(outcome.printed, right, size) == 0) {
    return;
  }

  if (outcome.has_gone_on) fputs("it read or wrote after a write had failed\n", stderr);
  fprintf(stderr, "expected exit code %d, and:\n%.*s\n%s", exit_code, (int)size, right, error);
  fprintf(stderr, "got %d, and:\n%s\n%s", outcome.exit_code, outcome.printed, outcome.error);
  exit(1);
}

// Fails a write after each byte of the printout, and then only as it's closed.
static void test_failed_writes(const Job *job, Buffering buffering, const char *right) {
  size_t size = strlen(right);
  expect(run((Trial){job, buffering, .room = size}), right, size, job->error, "");

  for (size_t room = 0; room < size; room++) {
    Outcome outcome = run((Trial){job, buffering, .room = room});
    bool has_read_all = outcome.reads >= count_lines(job) + job->ends_in_read_error;
    expect(outcome, right, room, has_read_all ? job->error : "", unprintable);
  }

  Outcome outcome = run((Trial){job, buffering, .room = size, .fails_to_close = true});
  expect(outcome, right, size, job->error, unprintable);
}

// What the demo should say for the call that the outcome's last allocation was in.
static void word_lack_of_memory(const Job *job, const Outcome *outcome, char error[100]) {
  if (outcome->reads == 0 || outcome->was_wording) {
    strcpy(error, "out of memory\n");
    return;
  }

  const char *line = job->lines[outcome->reads - 1];
  if (!line) strcpy(error, "finish: out of memory\n");
  else if (strcmp(line, "TRUCK\n") == 0) strcpy(error, "truck: out of memory\n");
  else sprintf(error, "subscriber %d: out of memory\n", atoi(line));
}

// Runs out of memory at each of the library's allocations, and again with a disk that's too full
// for the last byte that had been printed.
static void test_failed_allocations(const Job *job, const Outcome *right) {
  for (size_t at = 1; at <= right->allocations; at++) {
    Trial next = {job, {_IOFBF, 4096}, .room = SIZE_MAX, .allocation_without_memory = at};
    Outcome outcome = run(next);
    char error[100];
    word_lack_of_memory(job, &outcome, error);
    expect(outcome, right->printed, outcome.size_printed, error, "");
    if (outcome.size_printed == 0) continue;

    // If a truck flushed that byte, the demo stops there instead.
    next.room = outcome.size_printed - 1;
    outcome = run(next);
    expect(outcome, right->printed, next.room, outcome.allocations >= at ? error : "", unprintable);
  }
}

// Bundle 1 is still in the buffer when memory runs out, at the finish or in the last push.
static void test_long_route_without_memory(void) {
  enum { count = 20000 };
  static char texts[count][20];
  static const char *lines[count + 1];
  for (int i = 0; i < count; i++) {
    snprintf(texts[i], sizeof texts[i], "%d N T %c\n", i + 1, i < 5 ? 'A' : 'B');
    lines[i] = texts[i];
  }

  Job job = {{"mailroom", "1", "5000000"}, lines, false, ""};
  Trial next = {&job, {_IOFBF, 4096}, .room = SIZE_MAX, .read_without_memory = count + 1};
  const char *bundle = "Bundle 1: ROUTE N/T/A, 5 copies\n  1  2  3  4  5\n";
  expect(run(next), bundle, strlen(bundle), "finish: out of memory\n", "");

  next.read_without_memory = count;
  expect(run(next), bundle, strlen(bundle), "subscriber 20000: out of memory\n", "");
}

int main(void) {
  seen = mmap(NULL, sizeof *seen, PROT_READ | PROT_WRITE, MAP_SHARED | MAP_ANONYMOUS, -1, 0);
  assert(seen != MAP_FAILED);

  test_long_route_without_memory();
  for (const Job *job = jobs; job < jobs + count_of(jobs); job++) {
    Outcome right = run((Trial){job, bufferings[0], .room = SIZE_MAX});
    assert(right.printed[0] && right.allocations > 0);

    test_failed_allocations(job, &right);
    for (size_t i = 0; i < count_of(bufferings); i++) {
      test_failed_writes(job, bufferings[i], right.printed);
    }
  }
}
