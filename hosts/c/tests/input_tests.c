// Runs the demo on damaged input, and checks that it only mails what its lines say.

#undef NDEBUG
#include <assert.h>
#include <ctype.h>
#include <errno.h>
#include <fcntl.h>
#include <stdbool.h>
#include <stdio.h>
#include <stdlib.h>
#include <string.h>
#include <sys/wait.h>
#include <unistd.h>

static const char *mailroom;

typedef struct {
  int exit_code;
  char printed[1000], error[1000];
} Outcome;

// What the demo's read gives once it has had all of the input.
typedef enum { end_of_file, read_error } Ending;

static void read_and_close(FILE *file, char *text, size_t capacity) {
  rewind(file);
  size_t size = fread(text, 1, capacity - 1, file);
  text[size] = '\0';
  fclose(file);
}

// The demo's arguments. Without sacks, the last two are NULL.
typedef struct {
  const char *min, *max, *sack_min, *sack_max;
} Limits;

static const Limits singly = {"1", "1", NULL, NULL}, loose = {"1", "5", NULL, NULL},
                    sacked = {"1", "5", "1", "5"};

// The input has to fit in a pipe.
static Outcome run(Limits limits, const char *input, size_t size, Ending ending) {
  int ends[2];
  FILE *printed = tmpfile(), *error = tmpfile();
  assert(printed && error && pipe(ends) == 0);
  assert(write(ends[1], input, size) == (ssize_t)size);

  // Reading an empty pipe fails if it's still open, and can't wait.
  if (ending == read_error) assert(fcntl(ends[0], F_SETFL, O_NONBLOCK) == 0);
  else close(ends[1]);

  pid_t child = fork();
  assert(child >= 0);
  if (child == 0) {
    dup2(ends[0], STDIN_FILENO);
    dup2(fileno(printed), STDOUT_FILENO);
    dup2(fileno(error), STDERR_FILENO);
    execl(mailroom, mailroom, limits.min, limits.max, limits.sack_min, limits.sack_max,
          (char *)NULL);
    _exit(127);
  }

  int status;
  assert(waitpid(child, &status, 0) == child && WIFEXITED(status));
  close(ends[0]);
  if (ending == read_error) close(ends[1]);

  Outcome outcome = {.exit_code = WEXITSTATUS(status)};
  read_and_close(printed, outcome.printed, sizeof outcome.printed);
  read_and_close(error, outcome.error, sizeof outcome.error);
  return outcome;
}

static void expect(Outcome outcome, int exit_code, const char *printed, const char *error) {
  if (outcome.exit_code == exit_code && strcmp(outcome.printed, printed) == 0 &&
      strcmp(outcome.error, error) == 0) {
    return;
  }

  fprintf(stderr, "expected exit code %d, and:\n%s%s", exit_code, printed, error);
  fprintf(stderr, "got %d, and:\n%s%s", outcome.exit_code, outcome.printed, outcome.error);
  exit(1);
}

// Puts the byte inside one of a line's four words. It has to reach the printer, or be refused.
static void test_byte_in_word(int byte, int word) {
  char line[] = "111 NNN TTT RRR\n";
  line[4 * word + 1] = (char)byte;
  Outcome outcome = run(loose, line, sizeof line - 1, end_of_file);

  bool is_separator = byte == 0 || byte == ' ' || byte == '\t' || byte == '\r' || byte == '\n';
  if (byte == '\n' && word == 3) {
    expect(outcome, 1, "", "line 2: expected SUBSCRIBER REGION TOWN ROUTE\n");
  } else if (is_separator || (word == 0 && !isdigit(byte))) {
    expect(outcome, 1, "", "line 1: expected SUBSCRIBER REGION TOWN ROUTE\n");
  } else {
    char words[4][8] = {"111", "NNN", "TTT", "RRR"}, bundle[100];
    bool is_escaped = byte == '/' || byte == '%' || iscntrl(byte);
    sprintf(words[word] + 1, is_escaped ? "%%%02X%c" : "%c%c", byte, words[word][0]);
    snprintf(bundle, sizeof bundle, "Bundle 1: ROUTE %s/%s/%s, 1 copy\n  %s\n", words[1], words[2],
             words[3], words[0]);
    expect(outcome, 0, bundle, "");
  }
}

// Fails the read after each byte. Only the lines that arrived whole may be mailed.
static void test_failed_reads(void) {
  const char *input = "1 NH 03431 C0\n22 NH 03431 C001\r\n333 VT 05401 R2\n";
  const char *bundles[] = {
      "Bundle 1: ROUTE NH/03431/C0, 1 copy\n  1\n",
      "Bundle 2: ROUTE NH/03431/C001, 1 copy\n  22\n",
      "Bundle 3: ROUTE VT/05401/R2, 1 copy\n  333\n",
  };

  char printed[1000] = "", error[100];
  snprintf(error, sizeof error, "can't read the labels: %s\n", strerror(EAGAIN));
  for (size_t size = 0, lines = 0; size <= strlen(input); size++) {
    expect(run(singly, input, size, read_error), 1, printed, error);
    if (input[size] == '\n') strcat(printed, bundles[lines++]);
  }

  // A file's last line is whole even without a line break.
  expect(run(singly, input, strlen(input) - 1, end_of_file), 0, printed, "");
}

// A read that fails abandons the mailing, so there's no sack and no total.
static void test_failed_read_with_sacks(void) {
  const char *input = "1 N T A\n2 N T";
  char error[100];
  snprintf(error, sizeof error, "can't read the labels: %s\n", strerror(EAGAIN));
  Outcome outcome = run((Limits){"1", "1", "1", "5"}, input, strlen(input), read_error);
  expect(outcome, 1, "Bundle 1: ROUTE N/T/A, 1 copy\n  1\n", error);
}

// Puts a blank line before each line and after the last, where it needs no line break. That may
// change nothing but the number of a later line in an error.
static void test_blank_line_anywhere(Limits limits, const char *blank) {
  const char *lines = limits.sack_min ? "1 N T A\n2 N T B\nTRUCK\n3 N T B\n"
                                      : "1 N T A\n2 N T B\n3 N T B\n4 N T C\n";
  char input[100];
  Outcome whole = run(limits, lines, strlen(lines), end_of_file);
  Outcome stopped = run(limits, input, sprintf(input, "%sbad\n", lines), end_of_file);
  assert(whole.exit_code == 0 && stopped.printed[0]);

  for (int at = 0; at <= (int)strlen(lines); at++) {
    if (at > 0 && lines[at - 1] != '\n') continue;

    size_t size = sprintf(input, "%.*s%s\n%sbad\n", at, lines, blank, lines + at);
    expect(run(limits, input, size, end_of_file), 1, stopped.printed,
           "line 6: expected SUBSCRIBER REGION TOWN ROUTE\n");
    expect(run(limits, input, size - strlen("bad\n"), end_of_file), 0, whole.printed, "");
  }

  size_t size = sprintf(input, "%s%s", lines, blank);
  expect(run(limits, input, size, end_of_file), 0, whole.printed, "");
}

// Only a space, a tab, a carriage return or a line break leaves a line blank.
static void test_byte_among_blanks(int byte) {
  char line[] = {' ', (char)byte, '\t', '\n'};
  Outcome outcome = run(loose, line, sizeof line, end_of_file);
  if (byte == ' ' || byte == '\t' || byte == '\r' || byte == '\n') expect(outcome, 0, "", "");
  else expect(outcome, 1, "", "line 1: expected SUBSCRIBER REGION TOWN ROUTE\n");
}

int main(int argc, char **argv) {
  assert(argc == 2);
  mailroom = argv[1];

  test_failed_reads();
  test_failed_read_with_sacks();
  const char *blanks[] = {"", "\r", "\t \r\r "};
  for (size_t i = 0; i < sizeof blanks / sizeof *blanks; i++) {
    test_blank_line_anywhere(loose, blanks[i]);
    test_blank_line_anywhere(sacked, blanks[i]);
  }

  for (int byte = 0; byte < 256; byte++) {
    test_byte_among_blanks(byte);
    for (int word = 0; word < 4; word++) test_byte_in_word(byte, word);
  }
}
