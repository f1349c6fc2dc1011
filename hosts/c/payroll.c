// Posts a payroll run to three stores, after finishing whatever an earlier crash left open.
//
// To stay small, it has all four nodes in one process, with a queue in place of sockets, and a
// timer goes off when the queue is empty. The disk is real. Each node has a folder, in which a log
// record is an empty file such as log/7.promised, so that a record can't be half written.
#define _POSIX_C_SOURCE 200809L
#include "twophase.h"

#include <dirent.h>
#include <errno.h>
#include <fcntl.h>
#include <inttypes.h>
#include <stdarg.h>
#include <stdio.h>
#include <stdlib.h>
#include <string.h>
#include <sys/stat.h>
#include <unistd.h>

enum { STORE_COUNT = 3, NODE_COUNT = 4, COORDINATOR = twophase_coordinator_address, NO_NODE = -1 };
enum { STATUS_OK, STATUS_ERROR, STATUS_USAGE, STATUS_CRASHED, STATUS_ABANDONED };

static const char *const node_names[NODE_COUNT] = {"coordinator", "payslip", "tax", "pension"};
static const char *const record_names[] = {
    [twophase_RecordKind_begun] = "begun",         [twophase_RecordKind_promised] = "promised",
    [twophase_RecordKind_committed] = "committed", [twophase_RecordKind_aborted] = "aborted",
    [twophase_RecordKind_released] = "released",
};
static const char *const refusal_suffixes[] = {
    [twophase_Refusal_unstated] = "",
    [twophase_Refusal_voted_no] = ".voted_no",
    [twophase_Refusal_gave_up] = ".gave_up",
    [twophase_Refusal_canceled] = ".canceled",
};

static twophase_Coordinator coordinator;
static twophase_Participant stores[NODE_COUNT];  // By address, so the first isn't used.
static int folders[NODE_COUNT], logs[NODE_COUNT];

// What the command line asks for. A number is 0 if it isn't given.
typedef struct {
  const char *folder;
  int64_t run, patience;
  int refusing_store;
  int64_t requests_to_miss[NODE_COUNT];  // By address.
  bool loses_coordinator;
  int64_t crash_after;
} Options;

static Options options;

// How far the faults that it asks for have got.
static int64_t requests_missed[NODE_COUNT], actions_taken;
static enum { STAYS_UP, UP_UNTIL_COMMIT, LOST } coordinator_fate;

// Why its run was abandoned, if it was.
static twophase_CauseOrNone named_run_cause;

#define COUNT_OF(array) (sizeof(array) / sizeof *(array))

// Calls the function of this name for whichever kind of node is at the address.
#define REPORT(address, event, argument)                                           \
  ((address) == COORDINATOR ? twophase_Coordinator_##event(&coordinator, argument) \
                            : twophase_Participant_##event(&stores[address], argument))

// ---- Errors ----

// Every error ends here. Each node's files have the same names, so the message begins with the
// node's own, unless the address is NO_NODE.
static _Noreturn void stop(int address, const char *format, ...) {
  if (address != NO_NODE) fprintf(stderr, "%s: ", node_names[address]);

  va_list arguments;
  va_start(arguments, format);
  vfprintf(stderr, format, arguments);
  va_end(arguments);
  fputc('\n', stderr);
  exit(STATUS_ERROR);
}

// A failed write or sync may still have reached the disk, so the only safe answer is to stop, and
// to restart from the log.
static void check(int address, bool is_ok, const char *what) {
  if (!is_ok) stop(address, "%s: %s", what, strerror(errno));
}

static void stop_for(int address, twophase_Problem problem) {
  twophase_Str text = twophase_explain(problem);
  stop(address, "%.*s", (int)text.size, text.data);
}

// ---- Files ----

typedef struct { char text[64]; } FileName;

static FileName file_name(int64_t run, const char *extension) {
  FileName name;
  snprintf(name.text, sizeof name.text, "%" PRId64 ".%s", run, extension);
  return name;
}

static void sync_file(int address, int file) { check(address, fsync(file) == 0, "sync"); }

static int open_folder(int address, int parent, const char *name) {
  check(address, mkdirat(parent, name, 0777) == 0 || errno == EEXIST, name);
  int folder = openat(parent, name, O_RDONLY | O_DIRECTORY);
  check(address, folder >= 0, name);
  int above = openat(folder, "..", O_RDONLY | O_DIRECTORY);
  sync_file(address, above);
  close(above);
  return folder;
}

static void create_file(int address, int folder, FileName name) {
  int file = openat(folder, name.text, O_WRONLY | O_CREAT, 0666);
  check(address, file >= 0, name.text);
  sync_file(address, file);
  close(file);
  sync_file(address, folder);
}

// A refusal or a patience goes at the end of the name, as in 7.aborted.voted_no or 7.promised.2.
//
// Every run here has the same three stores, so a record's `store_count` isn't saved. A program
// whose number of stores may change has to save it, and give each record its own number back.
static FileName record_name(twophase_Record record) {
  FileName name = file_name(record.run, record_names[record.kind]);
  strcat(name.text, refusal_suffixes[record.refusal]);
  size_t size = strlen(name.text);
  if (record.patience != 0) {
    snprintf(name.text + size, sizeof name.text - size, ".%" PRId64, record.patience);
  }

  return name;
}

static void write_record(int address, twophase_Record record) {
  create_file(address, logs[address], record_name(record));
}

static twophase_Record parse_record(int address, const char *name) {
  twophase_Record record = {.run = strtoll(name, NULL, 10), .store_count = STORE_COUNT};
  const char *last_dot = strrchr(name, '.');
  if (last_dot) record.patience = strtoll(last_dot + 1, NULL, 10);
  for (record.kind = 0; record.kind < COUNT_OF(record_names); record.kind++) {
    for (record.refusal = 0; record.refusal < COUNT_OF(refusal_suffixes); record.refusal++) {
      if (strcmp(name, record_name(record).text) == 0) return record;
    }
  }

  stop(address, "%s isn't a log record", name);
}

typedef struct { twophase_Record *records; size_t count; } Log;

// Returns a node's log, whose records the caller has to free.
static Log read_log(int address) {
  DIR *folder = fdopendir(openat(logs[address], ".", O_RDONLY | O_DIRECTORY));
  check(address, folder != NULL, "log");

  Log log = {0};
  for (struct dirent *entry; errno = 0, (entry = readdir(folder)) != NULL;) {
    if (entry->d_name[0] == '.') continue;
    log.records = realloc(log.records, (log.count + 1) * sizeof *log.records);
    check(address, log.records != NULL, "log");
    log.records[log.count++] = parse_record(address, entry->d_name);
  }

  check(address, errno == 0, "log");
  closedir(folder);
  return log;
}

static void release_records(int address, int64_t through) {
  Log log = read_log(address);
  for (size_t i = 0; i < log.count; i++) {
    if (!twophase_Record_is_released_by(&log.records[i], through)) continue;
    FileName name = record_name(log.records[i]);
    check(address, unlinkat(logs[address], name.text, 0) == 0, name.text);
  }

  free(log.records);
}

// Posts or abandons a run. A restart may ask for this again, so it has to be safe to repeat.
static void apply(int address, int64_t run, bool is_commit) {
  int folder = folders[address];
  const char *outcome = is_commit ? "posted" : "abandoned";
  FileName staged = file_name(run, "staged"), final = file_name(run, outcome);
  if (address == COORDINATOR) {
    create_file(address, folder, final);
  } else if (!is_commit) {
    check(address, unlinkat(folder, staged.text, 0) == 0 || errno == ENOENT, staged.text);
  } else if (faccessat(folder, final.text, F_OK, 0) != 0) {
    bool is_posted = renameat(folder, staged.text, folder, final.text) == 0;
    if (!is_posted && errno == ENOENT) {
      stop(address, "can't post run %" PRId64 ", as it has neither %s nor %s", run, staged.text,
           final.text);
    }

    check(address, is_posted, staged.text);
  }

  sync_file(address, folder);
  printf("%s: %s run %" PRId64 "\n", node_names[address], outcome, run);
}

// ---- Actions ----

typedef struct Job { struct Job *next; int address; twophase_Action action; } Job;
typedef struct { Job *first, *last; } Queue;

static Queue jobs, timers;

// Here and below, `worker` is the node whose work led to the job. It's named if memory runs out.
static void push(int worker, Queue *queue, Job job) {
  Job *last = malloc(sizeof *last);
  check(worker, last != NULL, "queue");
  *last = job;
  if (queue->first) queue->last->next = last; else queue->first = last;
  queue->last = last;
}

static bool pop(Queue *queue, Job *job) {
  if (!queue->first) return false;
  *job = *queue->first;
  free(queue->first);
  queue->first = job->next;
  return true;
}

static void set_timer(int address, twophase_Action action) {
  for (Job *timer = timers.first; timer; timer = timer->next) {
    if (timer->address == address && timer->action.set_timer == action.set_timer) return;
  }

  push(address, &timers, (Job){.address = address, .action = action});
}

static void queue_actions(int worker, int address, twophase_ActionList actions) {
  for (size_t i = 0; i < actions.size; i++) {
    push(worker, &jobs, (Job){.address = address, .action = actions.data[i]});
  }

  twophase_drop_ActionList(&actions);
}

static void queue_result(int worker, int address, twophase_ActionListOrProblem result) {
  if (result.kind == twophase_ActionListOrProblem_failed) stop_for(address, result.failed);
  queue_actions(worker, address, result.ok);
}

// Queues a node's answer to a report of its own work.
static void queue_own(int address, twophase_ActionListOrProblem result) {
  queue_result(address, address, result);
}

static bool is_up(int address) { return address != COORDINATOR || coordinator_fate != LOST; }

static void send_message(twophase_Message message) {
  int to = (int)message.to;
  if (!is_up(to)) return;
  if (message.kind == twophase_MessageKind_prepare &&
      requests_missed[to] < options.requests_to_miss[to]) {
    requests_missed[to]++;
    return;
  }

  if (message.kind == twophase_MessageKind_ask) {
    printf("%s: asks %s about run %" PRId64 "\n", node_names[message.from], node_names[to],
           message.run);
  }

  queue_result((int)message.from, to, REPORT(to, receive, &message));
  if (coordinator_fate == UP_UNTIL_COMMIT && message.from == COORDINATOR &&
      message.kind == twophase_MessageKind_commit) {
    printf("coordinator: lost after telling only %s\n", node_names[to]);
    coordinator_fate = LOST;
  }
}

static void prepare(int address, int64_t run) {
  bool can_finish = address != options.refusing_store;
  if (can_finish) create_file(address, folders[address], file_name(run, "staged"));
  twophase_Vote vote = can_finish ? twophase_Vote_yes : twophase_Vote_no;
  queue_own(address, twophase_Participant_vote(&stores[address], run, vote));
}

static void carry_out(int address, twophase_Action action) {
  switch (action.kind) {
    case twophase_Action_write:
      write_record(address, action.write);
      queue_own(address, REPORT(address, written, &action.write));
      break;
    case twophase_Action_send:
      send_message(action.send);
      break;
    case twophase_Action_prepare:
      prepare(address, action.prepare);
      break;
    case twophase_Action_commit:
      apply(address, action.commit, true);
      queue_own(address, REPORT(address, applied, action.commit));
      break;
    case twophase_Action_abort:
      apply(address, action.abort, false);
      // The cause goes when the run is released, which can't be until this has been reported.
      if (address == COORDINATOR && action.abort == options.run) {
        named_run_cause = twophase_Coordinator_cause(&coordinator, options.run);
      }

      queue_own(address, REPORT(address, applied, action.abort));
      break;
    case twophase_Action_set_timer:
      set_timer(address, action);
      break;
    case twophase_Action_release:
      release_records(address, action.release);
      break;
  }
}

// Works until there's nothing left to do. Stores wait forever for a lost coordinator to release
// their records, so once it's lost, each timer is only allowed to go off once more.
static void work(void) {
  for (bool is_last_round = false;;) {
    for (Job job; pop(&jobs, &job);) {
      if (is_up(job.address)) carry_out(job.address, job.action);
      if (++actions_taken == options.crash_after) exit(STATUS_CRASHED);
    }

    if (!timers.first || is_last_round) return;
    is_last_round = !is_up(COORDINATOR);
    for (Job timer; pop(&timers, &timer);) {
      int address = timer.address;
      if (!is_up(address)) continue;
      queue_result(NO_NODE, address, REPORT(address, timeout, timer.action.set_timer));
    }
  }
}

// ---- Starting ----

// Opens a node's folders, and returns its log, whose records the caller has to free.
static Log open_log(int root, int address) {
  folders[address] = open_folder(NO_NODE, root, node_names[address]);
  logs[address] = open_folder(address, folders[address], "log");

  // The library counts these records as confirmed, and the last process may not have synced them.
  // Syncing the folder would only save their names, so each one is written again.
  Log log = read_log(address);
  for (size_t i = 0; i < log.count; i++) write_record(address, log.records[i]);
  return log;
}

static void start_node(int address, Log log) {
  twophase_RecordSlice records = {log.records, log.count};
  if (address == COORDINATOR) {
    twophase_StartedCoordinatorOrProblem started = twophase_Coordinator_start(STORE_COUNT, records);
    if (started.kind != twophase_StartedCoordinatorOrProblem_ok) stop_for(address, started.failed);
    coordinator = started.ok.node;
    queue_actions(address, address, started.ok.actions);
  } else {
    twophase_StartedParticipantOrProblem started = twophase_Participant_start(address, records);
    if (started.kind != twophase_StartedParticipantOrProblem_ok) stop_for(address, started.failed);
    stores[address] = started.ok.node;
    queue_actions(address, address, started.ok.actions);
  }
}

// Returns the last run that the log has released, or 0 if there's none.
static int64_t last_release(Log log) {
  int64_t released = 0;
  for (size_t i = 0; i < log.count; i++) {
    twophase_Record record = log.records[i];
    if (record.kind == twophase_RecordKind_released && record.run > released) released = record.run;
  }

  return released;
}

// Nodes ignore messages about released runs, so the library can't notice that a log has lost one.
// But the coordinator releases a run after every store has logged its outcome, and before any
// store releases it. The check of the store relies on every store being in every run.
static void check_for_lost_records(Log coordinator_log, int store, Log store_log) {
  const char *error = "its log is missing records, so its folder was lost or is an old copy";
  int64_t released = last_release(coordinator_log);
  if (last_release(store_log) > released) stop(COORDINATOR, "%s", error);

  twophase_Phase phase = twophase_Participant_phase(&stores[store], released);
  bool has_outcome = phase.kind == twophase_Phase_applying || phase.kind == twophase_Phase_released;
  if (released > 0 && !has_outcome) stop(store, "%s", error);
}

static void start_nodes(int root) {
  Log coordinator_log = open_log(root, COORDINATOR);
  start_node(COORDINATOR, coordinator_log);
  for (int store = 1; store <= STORE_COUNT; store++) {
    Log store_log = open_log(root, store);
    start_node(store, store_log);
    check_for_lost_records(coordinator_log, store, store_log);
    free(store_log.records);
  }

  free(coordinator_log.records);
}

// A recovery of a mistyped folder would find nothing to do, and would look like a success.
static void check_has_a_node(const char *folder) {
  int root = open(folder, O_RDONLY | O_DIRECTORY);
  check(NO_NODE, root >= 0, folder);

  bool has_a_node = false;
  for (int address = 0; address < NODE_COUNT; address++) {
    struct stat status;
    has_a_node |= fstatat(root, node_names[address], &status, 0) == 0 && S_ISDIR(status.st_mode);
  }

  close(root);
  if (has_a_node) return;
  stop(NO_NODE, "%s: there's no node's folder in it, so nothing was recovered", folder);
}

// Opens the folder, and locks it until the process ends. Two processes on one log would be two
// nodes with one address.
static int open_root(const char *folder) {
  int root = open_folder(NO_NODE, AT_FDCWD, folder);
  int lock = openat(root, "lock", O_WRONLY | O_CREAT, 0666);
  struct flock whole_file = {.l_type = F_WRLCK};
  check(NO_NODE, lock >= 0 && fcntl(lock, F_SETLK, &whole_file) == 0, "lock");
  return root;
}

// ---- The command line ----

static void print_cause(twophase_Cause cause) {
  fprintf(stderr, "run %" PRId64 " was abandoned: ", options.run);
  switch (cause.kind) {
    case twophase_Cause_refused:
      fprintf(stderr, "%s refused", node_names[cause.refused]);
      break;
    case twophase_Cause_given_up:
      fprintf(stderr, "%s gave up", node_names[cause.given_up]);
      break;
    case twophase_Cause_timed_out:
      fputs("it timed out", stderr);
      for (size_t i = 0; i < cause.timed_out.size; i++) {
        fputs(i == 0 ? " waiting for " : ", ", stderr);
        fputs(node_names[cause.timed_out.data[i]], stderr);
      }
      break;
    case twophase_Cause_restart:
      fputs("a restart cut it short", stderr);
      break;
    case twophase_Cause_said_no:
      fprintf(stderr, "%s said no", node_names[cause.said_no]);
      break;
    case twophase_Cause_canceled:
      fprintf(stderr, "%s canceled it", node_names[cause.canceled]);
      break;
  }

  fputc('\n', stderr);
}

static _Noreturn void stop_with_usage(void) {
  fputs("usage: payroll FOLDER [RUN] [--patience P] [--refuse STORE] [--miss STORE N]\n"
        "               [--lose-coordinator] [--crash-after N]\n",
        stderr);
  exit(STATUS_USAGE);
}

static int64_t parse_at_least(int64_t least, const char *text) {
  char *end;
  errno = 0;
  int64_t number = strtoll(text, &end, 10);
  if (errno != 0 || end == text || *end != '\0' || number < least) stop_with_usage();
  return number;
}

static int parse_store(const char *name) {
  for (int address = 1; address <= STORE_COUNT; address++) {
    if (strcmp(name, node_names[address]) == 0) return address;
  }

  stop_with_usage();
}

static Options parse_options(int argc, char **argv) {
  if (argc < 2 || argv[1][0] == '-') stop_with_usage();

  Options parsed = {.folder = argv[1]};
  for (int i = 2; i < argc; i++) {
    if (strcmp(argv[i], "--lose-coordinator") == 0) {
      parsed.loses_coordinator = true;
    } else if (strcmp(argv[i], "--refuse") == 0 && i + 1 < argc) {
      parsed.refusing_store = parse_store(argv[++i]);
    } else if (strcmp(argv[i], "--patience") == 0 && i + 1 < argc) {
      parsed.patience = parse_at_least(0, argv[++i]);
    } else if (strcmp(argv[i], "--miss") == 0 && i + 2 < argc) {
      int store = parse_store(argv[++i]);
      parsed.requests_to_miss[store] = parse_at_least(0, argv[++i]);
    } else if (strcmp(argv[i], "--crash-after") == 0 && i + 1 < argc) {
      parsed.crash_after = parse_at_least(1, argv[++i]);
    } else if (parsed.run == 0) {
      parsed.run = parse_at_least(1, argv[i]);
    } else {
      stop_with_usage();
    }
  }

  return parsed;
}

// ---- The program ----

static void post_named_run(void) {
  // This is only set now, so that the coordinator isn't lost while it finishes an earlier run.
  if (options.loses_coordinator) coordinator_fate = UP_UNTIL_COMMIT;

  twophase_ActionListOrProblem result =
      twophase_Coordinator_begin_with_patience(&coordinator, options.run, options.patience);
  queue_result(NO_NODE, COORDINATOR, result);
  work();
}

int main(int argc, char **argv) {
  options = parse_options(argc, argv);
  if (options.run == 0) check_has_a_node(options.folder);

  start_nodes(open_root(options.folder));
  work();
  if (options.run != 0) post_named_run();

  twophase_drop_Coordinator(&coordinator);
  for (int store = 1; store <= STORE_COUNT; store++) twophase_drop_Participant(&stores[store]);
  check(NO_NODE, fflush(stdout) == 0 && !ferror(stdout), "output");
  if (!named_run_cause.is_some) return STATUS_OK;

  print_cause(named_run_cause.value);
  twophase_drop_CauseOrNone(&named_run_cause);
  return STATUS_ABANDONED;
}
