// Tests what only the built library shows: bad input from C, and large groups and backlogs.
#include "twophase.h"

#include <stdio.h>
#include <stdlib.h>
#include <time.h>

#define EXPECT(condition)                                             \
  do {                                                                \
    if (!(condition)) {                                               \
      fprintf(stderr, "line %d: failed: %s\n", __LINE__, #condition); \
      exit(1);                                                        \
    }                                                                 \
  } while (0)

static twophase_Coordinator coordinator;
static twophase_Participant *stores;  // By address, so the first isn't used.
static int64_t *released_through, commit_count;

// Every action succeeds at once, except for these. An address of 0 stands for no store.
typedef struct {
  int64_t unreachable_store;  // This one misses each message of `lost_kind`.
  twophase_MessageKind lost_kind;
  int64_t slow_store;  // This one never finishes staging.
} Faults;

static Faults faults;

static void carry_out(int64_t address, twophase_ActionList actions);

static void follow(int64_t address, twophase_ActionListOrProblem result) {
  EXPECT(result.kind == twophase_ActionListOrProblem_ok);
  carry_out(address, result.ok);
}

#define REPORT(address, event, argument)                                                \
  follow(address, (address) == 0 ? twophase_Coordinator_##event(&coordinator, argument) \
                                 : twophase_Participant_##event(&stores[address], argument))

static void expect_problem(twophase_ActionListOrProblem result, twophase_Problem problem) {
  EXPECT(result.kind == twophase_ActionListOrProblem_failed && result.failed == problem);
}

static bool is_lost(twophase_Message message) {
  return message.to != 0 && message.to == faults.unreachable_store &&
         message.kind == faults.lost_kind;
}

static void carry_out(int64_t address, twophase_ActionList actions) {
  for (size_t i = 0; i < actions.size; i++) {
    twophase_Action action = actions.data[i];
    switch (action.kind) {
      case twophase_Action_write:
        REPORT(address, written, &action.write);
        break;
      case twophase_Action_send:
        if (!is_lost(action.send)) REPORT(action.send.to, receive, &action.send);
        break;
      case twophase_Action_prepare:
        if (address == faults.slow_store) break;
        follow(address,
               twophase_Participant_vote(&stores[address], action.prepare, twophase_Vote_yes));
        break;
      case twophase_Action_commit:
        commit_count++;
        REPORT(address, applied, action.commit);
        break;
      case twophase_Action_abort:
        REPORT(address, applied, action.abort);
        break;
      case twophase_Action_release:
        released_through[address] = action.release;
        break;
      default:
        EXPECT(action.kind == twophase_Action_set_timer);
    }
  }

  twophase_drop_ActionList(&actions);
}

static void start_store(int64_t address, twophase_RecordSlice log) {
  twophase_StartedParticipantOrProblem started = twophase_Participant_start(address, log);
  EXPECT(started.kind == twophase_StartedParticipantOrProblem_ok);
  stores[address] = started.ok.node;
  carry_out(address, started.ok.actions);
}

static void start_coordinator(int64_t store_count, twophase_RecordSlice log) {
  twophase_StartedCoordinatorOrProblem started = twophase_Coordinator_start(store_count, log);
  EXPECT(started.kind == twophase_StartedCoordinatorOrProblem_ok);
  coordinator = started.ok.node;
  carry_out(0, started.ok.actions);
}

// Starts a group that has no faults.
static void start_group(int64_t store_count) {
  stores = calloc(store_count + 1, sizeof *stores);
  released_through = calloc(store_count + 1, sizeof *released_through);
  EXPECT(stores && released_through);

  commit_count = 0;
  faults = (Faults){0};
  start_coordinator(store_count, (twophase_RecordSlice){NULL, 0});
  for (int64_t store = 1; store <= store_count; store++) {
    start_store(store, (twophase_RecordSlice){NULL, 0});
  }
}

static void cut_off(int64_t store, twophase_MessageKind lost_kind) {
  faults.unreachable_store = store;
  faults.lost_kind = lost_kind;
}

// Expects every run to have been released, and frees the group.
static void end_group(int64_t store_count, int64_t run_count, clock_t began) {
  for (int64_t node = 0; node <= store_count; node++) EXPECT(released_through[node] == run_count);

  twophase_drop_Coordinator(&coordinator);
  for (int64_t store = 1; store <= store_count; store++) twophase_drop_Participant(&stores[store]);
  free(stores);
  free(released_through);
  printf("%lld stores, %lld runs: %.2f s\n", (long long)store_count, (long long)run_count,
         (double)(clock() - began) / CLOCKS_PER_SEC);
}

typedef enum { BY_RESTART, BY_COORDINATOR_TIMER, BY_STORE_TIMER } Recovery;

// The last store misses every commit, so all the runs stay open until the recovery.
static void test_backlog(int64_t store_count, int64_t run_count, Recovery recovery) {
  clock_t began = clock();
  twophase_Record *log = calloc(2 * run_count, sizeof *log);
  EXPECT(log);

  start_group(store_count);
  cut_off(store_count, twophase_MessageKind_commit);
  for (int64_t run = 1; run <= run_count; run++) {
    follow(0, twophase_Coordinator_begin(&coordinator, run));
    twophase_Record *pair = &log[2 * (run_count - run)];
    pair[0] = pair[1] = (twophase_Record){.run = run, .store_count = store_count};
    pair[0].kind = twophase_RecordKind_committed;
    pair[1].kind = twophase_RecordKind_begun;
  }

  EXPECT(commit_count == store_count * run_count);
  EXPECT(twophase_Participant_phase(&stores[store_count], 1).kind == twophase_Phase_in_doubt);
  for (int64_t node = 0; node <= store_count; node++) EXPECT(released_through[node] == 0);

  commit_count = 0;
  faults = (Faults){0};
  if (recovery == BY_RESTART) {
    // The last store is retired too, which makes no difference to the runs that it's in.
    twophase_drop_Coordinator(&coordinator);
    start_coordinator(store_count - 1, (twophase_RecordSlice){log, 2 * run_count});
  } else {
    int64_t address = recovery == BY_STORE_TIMER ? store_count : 0;
    for (int64_t run = 1; run <= run_count; run++) REPORT(address, timeout, run);
  }

  // Only the store that was in doubt has anything to carry out, and a coordinator that restarted.
  EXPECT(commit_count == (recovery == BY_RESTART ? 2 : 1) * run_count);
  free(log);
  end_group(store_count, run_count, began);
}

// The last store misses every request for its vote, until the last run has run out of patience.
static void test_patience(int64_t store_count, int64_t run_count) {
  clock_t began = clock();
  start_group(store_count);
  cut_off(store_count, twophase_MessageKind_prepare);
  for (int64_t run = 1; run <= run_count; run++) {
    follow(0, twophase_Coordinator_begin_with_patience(&coordinator, run, 1));
    twophase_IntList missing = twophase_Coordinator_waiting_for(&coordinator, run);
    EXPECT(missing.size == 1 && missing.data[0] == store_count);
    twophase_drop_IntList(&missing);
  }

  REPORT(0, timeout, run_count);
  EXPECT(!twophase_Coordinator_cause(&coordinator, run_count).is_some);
  REPORT(0, timeout, run_count);
  twophase_CauseOrNone cause = twophase_Coordinator_cause(&coordinator, run_count);
  EXPECT(cause.is_some && cause.value.kind == twophase_Cause_timed_out);
  EXPECT(cause.value.timed_out.size == 1 && cause.value.timed_out.data[0] == store_count);
  twophase_drop_CauseOrNone(&cause);

  faults = (Faults){0};
  for (int64_t run = 1; run < run_count; run++) REPORT(0, timeout, run);
  EXPECT(commit_count == (store_count + 1) * (run_count - 1));
  end_group(store_count, run_count, began);
}

// The last store is still staging every run, and each is canceled at this address, newest first.
static void test_cancel(int64_t store_count, int64_t run_count, int64_t address) {
  clock_t began = clock();
  start_group(store_count);
  faults.slow_store = store_count;
  for (int64_t run = 1; run <= run_count; run++) {
    follow(0, twophase_Coordinator_begin_with_patience(&coordinator, run, INT64_MAX));
  }

  expect_problem(twophase_Participant_cancel(&stores[1], 1), twophase_Problem_in_doubt);
  for (int64_t run = run_count; run > 1; run--) {
    REPORT(address, cancel, run);
    twophase_CauseOrNone cause = twophase_Coordinator_cause(&coordinator, run);
    EXPECT(cause.is_some && cause.value.kind == twophase_Cause_canceled);
    EXPECT(cause.value.canceled == address);
    twophase_drop_CauseOrNone(&cause);
  }

  // The oldest run has held back the release of all the others.
  REPORT(address, cancel, 1);
  expect_problem(twophase_Coordinator_cancel(&coordinator, 1), twophase_Problem_not_open);
  EXPECT(commit_count == 0);
  end_group(store_count, run_count, began);
}

// The last store restarts with a cancel of every run in its log. Its peers are told first, so the
// coordinator hears from one of them.
static void test_restart_after_cancel(int64_t store_count, int64_t run_count) {
  clock_t began = clock();
  twophase_Record *log = calloc(run_count, sizeof *log);
  EXPECT(log);

  start_group(store_count);
  cut_off(store_count, twophase_MessageKind_abort);
  faults.slow_store = store_count;
  for (int64_t run = 1; run <= run_count; run++) {
    follow(0, twophase_Coordinator_begin_with_patience(&coordinator, run, INT64_MAX));
    log[run - 1] = (twophase_Record){.kind = twophase_RecordKind_aborted,
                                     .refusal = twophase_Refusal_canceled,
                                     .run = run,
                                     .store_count = store_count};
  }

  twophase_drop_Participant(&stores[store_count]);
  start_store(store_count, (twophase_RecordSlice){log, run_count});
  EXPECT(commit_count == 0);
  free(log);
  end_group(store_count, run_count, began);
}

// The last store misses every commit and is lost. It's written off and replaced as README.md says.
static void test_write_off(int64_t store_count, int64_t run_count) {
  clock_t began = clock();
  start_group(store_count);
  cut_off(store_count, twophase_MessageKind_commit);
  for (int64_t run = 1; run <= run_count; run++) {
    follow(0, twophase_Coordinator_begin(&coordinator, run));
  }

  twophase_drop_Participant(&stores[store_count]);
  cut_off(store_count, twophase_MessageKind_release);
  for (int64_t run = run_count; run >= 1; run--) {
    expect_problem(twophase_Coordinator_cancel(&coordinator, run), twophase_Problem_too_late);
    twophase_Stage stage = twophase_Coordinator_stage(&coordinator, run);
    EXPECT(stage.kind == twophase_Stage_decided && stage.decided == twophase_Outcome_commit);
    twophase_IntList missing = twophase_Coordinator_waiting_for(&coordinator, run);
    EXPECT(missing.size == 1 && missing.data[0] == store_count);
    twophase_drop_IntList(&missing);

    twophase_Message done = {.kind = twophase_MessageKind_done, .run = run,
                             .from = store_count, .to = 0, .store_count = store_count};
    REPORT(0, receive, &done);
  }

  EXPECT(released_through[0] == run_count);
  twophase_Record released = {
      .kind = twophase_RecordKind_released, .run = run_count, .store_count = store_count};
  start_store(store_count, (twophase_RecordSlice){&released, 1});

  commit_count = 0;
  faults = (Faults){0};
  follow(0, twophase_Coordinator_begin(&coordinator, run_count + 1));
  EXPECT(commit_count == store_count + 1);
  end_group(store_count, run_count + 1, began);
}

static void test_bad_messages(void) {
  start_coordinator(3, (twophase_RecordSlice){NULL, 0});

  twophase_Message yes = {
      .kind = twophase_MessageKind_yes, .run = 1, .from = INT64_MIN, .store_count = 3};
  expect_problem(twophase_Coordinator_receive(&coordinator, &yes), twophase_Problem_bad_address);

  // A caller that was written before there was a `store_count` leaves it as 0.
  yes = (twophase_Message){.kind = twophase_MessageKind_yes, .run = 1, .from = 1};
  expect_problem(twophase_Coordinator_receive(&coordinator, &yes), twophase_Problem_no_stores);
  twophase_drop_Coordinator(&coordinator);
}

// Store 1 sends this while run 1 is waiting for store 2's vote. A value that doesn't exist stops
// the call, which would end the process without twophase_TRY.
static void test_unknown_value(twophase_Message message) {
  clock_t began = clock();
  start_group(3);
  faults.slow_store = 2;
  follow(0, twophase_Coordinator_begin(&coordinator, 1));

  message.run = 1;
  message.from = 1;
  message.store_count = 3;
  EXPECT(twophase_TRY(NULL, twophase_Coordinator_receive(&coordinator, &message)) !=
         twophase_RETURNED);
  end_group(3, 0, began);
}

int main(void) {
  test_bad_messages();
  test_unknown_value((twophase_Message){.kind = 200});
  test_unknown_value((twophase_Message){.kind = twophase_MessageKind_no, .refusal = 200});
  test_unknown_value(
      (twophase_Message){.kind = twophase_MessageKind_done, .blamed_for = 200, .blamed_store = 9});
  test_backlog(3, 1000000, BY_RESTART);
  test_backlog(100000, 10, BY_RESTART);
  test_backlog(100000, 2, BY_COORDINATOR_TIMER);
  test_backlog(100000, 2, BY_STORE_TIMER);
  test_patience(3, 1000000);
  test_patience(100000, 3);
  test_cancel(3, 1000000, 0);
  test_cancel(3, 1000000, 3);
  test_cancel(100000, 2, 0);
  test_cancel(100000, 2, 100000);
  test_restart_after_cancel(3, 1000000);
  test_restart_after_cancel(100000, 2);
  test_write_off(3, 1000000);
  test_write_off(100000, 2);
}
