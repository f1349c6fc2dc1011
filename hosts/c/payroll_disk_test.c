// Tests that payroll.c does its part on disk, which the library's proofs take for granted. It
// includes that file as it stands, with a fake for fsync, and checks each report on its way to the
// library. Each run of the program is a child process. The argument is a folder to create.
#define _POSIX_C_SOURCE 200809L
#include "twophase.h"

#include "fake_disk.h"

#include <errno.h>
#include <signal.h>
#include <sys/wait.h>

static int faulty_sync(int file);
static void check_log(int64_t address, twophase_RecordSlice log);
static void check_written(const void *node, const twophase_Record *record);
static void check_vote(const void *node, int64_t run, twophase_Vote vote);
static void check_applied(const void *node, int64_t run);

// A macro isn't expanded inside itself, so each of these goes on to the real function.
#define twophase_Coordinator_start(count, log) \
  (check_log(0, log), twophase_Coordinator_start(count, log))
#define twophase_Participant_start(address, log) \
  (check_log(address, log), twophase_Participant_start(address, log))
#define twophase_Coordinator_written(node, record) \
  (check_written(node, record), twophase_Coordinator_written(node, record))
#define twophase_Participant_written(node, record) \
  (check_written(node, record), twophase_Participant_written(node, record))
#define twophase_Participant_vote(node, run, vote) \
  (check_vote(node, run, vote), twophase_Participant_vote(node, run, vote))
#define twophase_Coordinator_applied(node, run) \
  (check_applied(node, run), twophase_Coordinator_applied(node, run))
#define twophase_Participant_applied(node, run) \
  (check_applied(node, run), twophase_Participant_applied(node, run))

#define fsync faulty_sync
#define main payroll_main
#include "payroll.c"
#undef main

enum { KILLED = 40, PAUSED, TEST_FAILED };

static char scenario[200];

static void expect(bool is_ok, const char *rule, const char *detail) {
  if (is_ok) return;
  fprintf(stderr, "%s\n  expected that %s: %s\n", scenario, rule, detail);
  exit(TEST_FAILED);
}

// ---- What has to be on disk at each report ----

static Path node_folder(int64_t address) { return join("disk/data", node_names[address]); }

static Path log_folder(int64_t address) { return join(node_folder(address).text, "log"); }

static Path run_file(int64_t address, int64_t run, const char *extension) {
  return join(node_folder(address).text, file_name(run, extension).text);
}

static Path log_file(int64_t address, int64_t run, const char *extension) {
  return join(log_folder(address).text, file_name(run, extension).text);
}

static Path record_file(int64_t address, twophase_Record record) {
  return join(log_folder(address).text, record_name(record).text);
}

static int64_t address_of(const void *node) {
  return node == &coordinator ? COORDINATOR : (const twophase_Participant *)node - stores;
}

static void expect_safe(Path path, const char *rule) { expect(is_safe(path), rule, path.text); }

static void check_log(int64_t address, twophase_RecordSlice log) {
  Path folder = log_folder(address);
  expect((int)log.size == list(folder.text).count, "`start` gets the whole log", folder.text);
  for (size_t i = 0; i < log.size; i++) {
    expect_safe(record_file(address, log.data[i]), "the log is synced before `start`");
  }
}

static void check_written(const void *node, const twophase_Record *record) {
  expect_safe(record_file(address_of(node), *record), "a record is synced before `written`");
}

static void check_vote(const void *node, int64_t run, twophase_Vote vote) {
  if (vote == twophase_Vote_no) return;
  expect_safe(run_file(address_of(node), run, "staged"), "the data is synced before a yes");
}

static void check_applied(const void *node, int64_t run) {
  const char *rule = "the outcome is synced before `applied`";
  int64_t address = address_of(node);
  Path staged = run_file(address, run, "staged");
  expect(is_gone_for_good(staged), rule, staged.text);
  if (exists(log_file(address, run, "committed").text)) {
    expect_safe(run_file(address, run, "posted"), rule);
  } else if (address == COORDINATOR) {
    expect_safe(run_file(address, run, "abandoned"), rule);
  }
}

// ---- Running the program ----

// What goes wrong at one sync. They count from 1.
typedef enum { NO_FAULT, KILL, SYNC_ERROR, PAUSE } FaultKind;
typedef struct { FaultKind kind; int at_sync; } Fault;

static Fault fault;

static int faulty_sync(int file) {
  if (--fault.at_sync != 0) return fake_sync(file);
  if (fault.kind == KILL) _exit(KILLED);
  if (fault.kind == PAUSE) return raise(SIGSTOP) == 0 ? fake_sync(file) : -1;
  errno = EIO;
  return -1;
}

// The status of a program that gets to its end.
static int final_status(char *refuser) { return refuser ? 4 : 0; }

// With no run, the program only finishes what's open.
static pid_t start_payroll(Fault planned, char *run, char *refuser) {
  pid_t child = fork();
  must(child >= 0, "fork");
  if (child > 0) return child;

  alarm(60);
  must(freopen("/dev/null", "w", stdout) && freopen("errors", "w", stderr), "errors");
  fault = planned;
  char *args[] = {"payroll", "disk/data", run, "--refuse", refuser};
  int status = payroll_main(!run ? 2 : !refuser ? 3 : 5, args);

  // The program may end well only if it never met its fault.
  expect(fault.kind != SYNC_ERROR || fault.at_sync > 0, "a failed sync stops the program", "");
  exit(status);
}

// Returns the exit status, PAUSED, or -1 if a signal ended the child.
static int wait_for(pid_t child) {
  int status;
  must(waitpid(child, &status, WUNTRACED) == child, "wait");
  if (WIFSTOPPED(status)) return PAUSED;
  return WIFEXITED(status) ? WEXITSTATUS(status) : -1;
}

static const char *last_errors(void) {
  static char text[1000];
  FILE *file = fopen("errors", "r");
  must(file != NULL, "errors");
  text[fread(text, 1, sizeof text - 1, file)] = '\0';
  fclose(file);
  return text;
}

static void run_to_end(char *run, char *refuser) {
  int status = wait_for(start_payroll((Fault){NO_FAULT, 0}, run, refuser));
  expect(status == final_status(refuser), "the program gets to its end", last_errors());
}

// Returns false if the program finished before it came to the fault.
static bool run_into(Fault planned, char *run, char *refuser) {
  int status = wait_for(start_payroll(planned, run, refuser));
  if (status == final_status(refuser)) return false;
  expect(status == (planned.kind == KILL ? KILLED : 1), "only the fault stops it", last_errors());
  return true;
}

static void wipe_disk(void) {
  remove_tree("disk");
  must(mkdir("disk", 0777) == 0, "disk");
}

// ---- How run 7 has to end ----

typedef enum { NEVER_BEGUN, ABANDONED, POSTED } Ending;

// The coordinator's folder is what decides the run.
static Ending ending_on_disk(void) {
  if (exists(log_file(0, 7, "committed").text) || exists(run_file(0, 7, "posted").text)) {
    return POSTED;
  }

  bool has_begun = exists(log_file(0, 7, "begun").text) || exists(run_file(0, 7, "abandoned").text);
  return has_begun ? ABANDONED : NEVER_BEGUN;
}

static void expect_names(Path folder, const char *expected) {
  char found[600] = "";
  Names names = list(folder.text);
  for (int i = 0; i < names.count; i++) strcat(strcat(found, names.at[i]), " ");

  char detail[1000];
  snprintf(detail, sizeof detail, "%s has %srather than %s", folder.text, found, expected);
  expect(strcmp(found, expected) == 0, "the run ends the same way everywhere", detail);
}

static void expect_ending(Ending ending, bool follows_run_6) {
  for (int address = 0; address < NODE_COUNT; address++) {
    const char *outcome = ending == POSTED                                ? "7.posted "
                          : ending == ABANDONED && address == COORDINATOR ? "7.abandoned "
                                                                          : "";
    char files[40];
    snprintf(files, sizeof files, "%s%slog ", follows_run_6 ? "6.posted " : "", outcome);
    expect_names(node_folder(address), files);
    expect_names(log_folder(address),
                 ending != NEVER_BEGUN ? "7.released " : follows_run_6 ? "6.released " : "");
  }
}

static bool is_posted_anywhere(void) {
  for (int address = 0; address < NODE_COUNT; address++) {
    if (exists(run_file(address, 7, "posted").text)) return true;
  }

  return false;
}

static bool has_node_folder(void) {
  for (int address = 0; address < NODE_COUNT; address++) {
    if (exists(node_folder(address).text)) return true;
  }

  return false;
}

// The fault came before any node had a folder, so there's no recovery, and run 7 starts afresh.
static void expect_fresh_start(void) {
  int status = wait_for(start_payroll((Fault){NO_FAULT, 0}, NULL, NULL));
  bool is_refused = status == 1 && strncmp(last_errors(), "disk/data: ", 11) == 0;
  expect(is_refused && !has_node_folder(), "there's nothing to recover", last_errors());
  run_to_end("7", NULL);
  expect_ending(POSTED, false);
}

// ---- The tests ----

// Stops the program at each sync in turn, so that the next process finds work that isn't synced.
static void test_stopping(FaultKind kind, char *refuser) {
  for (int at = 1;; at++) {
    snprintf(scenario, sizeof scenario, "%s at sync %d, with %s refusing",
             kind == KILL ? "a kill" : "an error", at, refuser ? refuser : "nobody");
    wipe_disk();
    if (!run_into((Fault){kind, at}, "7", refuser)) {
      expect(at > 30, "the program syncs as it goes", "");
      expect_ending(refuser ? ABANDONED : POSTED, false);
      return;
    }

    if (!has_node_folder()) {
      expect_fresh_start();
      continue;
    }

    Ending ending = ending_on_disk();
    run_to_end(NULL, NULL);
    expect_ending(ending, false);
  }
}

// Cuts the power at each sync in turn and after the last, and again somewhere in the recovery.
// After an earlier run, the cut may also bring back records that were deleted.
static void test_power_cuts(int loss_percent, char *refuser, bool follows_run_6) {
  bool was_cut_short = true;
  for (int at = 1; was_cut_short; at++) {
    snprintf(scenario, sizeof scenario, "a cut at sync %d that loses %d%%, with %s refusing%s", at,
             loss_percent, refuser ? refuser : "nobody", follows_run_6 ? ", after run 6" : "");
    srand(at);
    wipe_disk();
    if (follows_run_6) run_to_end("6", NULL);

    was_cut_short = run_into((Fault){KILL, at}, "7", refuser);
    bool was_posted = is_posted_anywhere();
    cut_power("disk", loss_percent);
    Ending ending = ending_on_disk();
    expect(!was_posted || ending == POSTED, "a run that was posted anywhere stays posted", "");
    expect(was_cut_short || ending == (refuser ? ABANDONED : POSTED), "a finished run is kept", "");
    if (!has_node_folder()) {
      expect(!follows_run_6, "run 6 is kept", "");
      expect_fresh_start();
      continue;
    }

    run_into((Fault){KILL, 1 + rand() % 50}, NULL, NULL);
    cut_power("disk", loss_percent);
    run_to_end(NULL, NULL);
    expect_ending(ending, follows_run_6);
  }
}

// Starts a second process while the first is paused at each sync in turn. Sync 1 is left out, as
// it's part of making the folder that the lock goes in.
static void test_second_process(void) {
  for (int at = 2;; at++) {
    snprintf(scenario, sizeof scenario, "a second process at sync %d", at);
    wipe_disk();
    pid_t first = start_payroll((Fault){PAUSE, at}, "7", NULL);
    int status = wait_for(first);
    if (status != PAUSED) {
      expect(status == 0 && at > 30, "the first process succeeds", last_errors());
      return;
    }

    // Nothing is expected until the first has ended, so that a failure can't leave it paused.
    int second_status = wait_for(start_payroll((Fault){NO_FAULT, 0}, "8", NULL));
    must(kill(first, SIGCONT) == 0, "continue");
    status = wait_for(first);

    bool is_locked_out = second_status == 1 && strncmp(last_errors(), "lock: ", 6) == 0;
    expect(is_locked_out, "the second process is locked out", last_errors());
    expect(status == 0, "the first process carries on", last_errors());
    expect_ending(POSTED, false);
  }
}

int main(int argc, char **argv) {
  must(argc == 2 && mkdir(argv[1], 0777) == 0 && chdir(argv[1]) == 0, "the test's folder");

  char *refusers[] = {NULL, "pension"};
  for (int i = 0; i < 2; i++) {
    test_stopping(KILL, refusers[i]);
    test_stopping(SYNC_ERROR, refusers[i]);
    for (int loss_percent = 50; loss_percent <= 100; loss_percent += 50) {
      test_power_cuts(loss_percent, refusers[i], false);
      test_power_cuts(loss_percent, refusers[i], true);
    }
  }

  test_second_process();
}
