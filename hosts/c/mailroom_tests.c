// Runs the demo on damaged input, and checks that it only mails what its lines say.

#undef NDEBUG
#include <assert.h>
#include <ctype.h>
#include <errno.h>
#include <fcntl.h>
#include <stdbool.h>
#include <stdio.h>
#include <stdlib.h>
#include <string.h>
#include <sys/wait.h>
#include <unistd.h>

static const char *mailroom;

typedef struct {
  int exit_code;
  char printed[1000], error[1000];
} Outcome;

// What the demo's read gives once it has had all of the input.
typedef enum { end_of_file, read_error } Ending;

static void read_and_close(FILE *file, char *text, size_t capacity) {
  rewind(file);
  size_t size = fread(text, 1, capacity - 1, file);
  text[size] = '\0';
  fclose(file);
}

// Runs the demo with limits of 1 to `max`. The input has to fit in a pipe.
static Outcome run(const char *max, const char *input, size_t size, Ending ending) {
  int ends[2];
  FILE *printed = tmpfile(), *error = tmpfile();
  assert(printed && error && pipe(ends) == 0);
  assert(write(ends[1], input, size) == (ssize_t)size);

  // Reading an empty pipe fails if it's still open, and can't wait.
  if (ending == read_error) assert(fcntl(ends[0], F_SETFL, O_NONBLOCK) == 0);
  else close(ends[1]);

  pid_t child = fork();
  assert(child >= 0);
  if (child == 0) {
    dup2(ends[0], STDIN_FILENO);
    dup2(fileno(printed), STDOUT_FILENO);
    dup2(fileno(error), STDERR_FILENO);
    execl(mailroom, mailroom, "1", max, (char *)NULL);
    _exit(127);
  }

  int status;
  assert(waitpid(child, &status, 0) == child && WIFEXITED(status));
  close(ends[0]);
  if (ending == read_error) close(ends[1]);

  Outcome outcome = {.exit_code = WEXITSTATUS(status)};
  read_and_close(printed, outcome.printed, sizeof outcome.printed);
  read_and_close(error, outcome.error, sizeof outcome.error);
  return outcome;
}

static void expect(Outcome outcome, int exit_code, const char *printed, const char *error) {
  if (outcome.exit_code == exit_code && strcmp(outcome.printed, printed) == 0 &&
      strcmp(outcome.error, error) == 0) {
    return;
  }

  fprintf(stderr, "expected exit code %d, and:\n%s%s", exit_code, printed, error);
  fprintf(stderr, "got %d, and:\n%s%s", outcome.exit_code, outcome.printed, outcome.error);
  exit(1);
}

// Puts the byte inside one of a line's four words. It has to reach the printer, or be refused.
static void test_byte_in_word(int byte, int word) {
  char line[] = "111 NNN TTT RRR\n";
  line[4 * word + 1] = (char)byte;
  Outcome outcome = run("5", line, sizeof line - 1, end_of_file);

  bool is_separator = byte == 0 || byte == ' ' || byte == '\t' || byte == '\r' || byte == '\n';
  if (byte == '\n' && word == 3) {
    expect(outcome, 1, "", "line 2: expected SUBSCRIBER REGION TOWN ROUTE\n");
  } else if (is_separator || (word == 0 && !isdigit(byte))) {
    expect(outcome, 1, "", "line 1: expected SUBSCRIBER REGION TOWN ROUTE\n");
  } else {
    char words[4][8] = {"111", "NNN", "TTT", "RRR"}, bundle[100];
    bool is_escaped = byte == '/' || byte == '%' || iscntrl(byte);
    sprintf(words[word] + 1, is_escaped ? "%%%02X%c" : "%c%c", byte, words[word][0]);
    snprintf(bundle, sizeof bundle, "Bundle 1: ROUTE %s/%s/%s, 1 copy\n  %s\n", words[1], words[2],
             words[3], words[0]);
    expect(outcome, 0, bundle, "");
  }
}

// Fails the read after each byte. Only the lines that arrived whole may be mailed.
static void test_failed_reads(void) {
  const char *input = "1 NH 03431 C0\n22 NH 03431 C001\r\n333 VT 05401 R2\n";
  const char *bundles[] = {
      "Bundle 1: ROUTE NH/03431/C0, 1 copy\n  1\n",
      "Bundle 2: ROUTE NH/03431/C001, 1 copy\n  22\n",
      "Bundle 3: ROUTE VT/05401/R2, 1 copy\n  333\n",
  };

  char printed[1000] = "", error[100];
  snprintf(error, sizeof error, "can't read the labels: %s\n", strerror(EAGAIN));
  for (size_t size = 0, lines = 0; size <= strlen(input); size++) {
    expect(run("1", input, size, read_error), 1, printed, error);
    if (input[size] == '\n') strcat(printed, bundles[lines++]);
  }

  // A file's last line is whole even without a line break.
  expect(run("1", input, strlen(input) - 1, end_of_file), 0, printed, "");
}

int main(int argc, char **argv) {
  assert(argc == 2);
  mailroom = argv[1];

  test_failed_reads();
  for (int byte = 0; byte < 256; byte++) {
    for (int word = 0; word < 4; word++) test_byte_in_word(byte, word);
  }
}
