// Tests canceling a run, at the coordinator and at a store.
import /twophase { Action, Cause, Message, Outcome, Record }
import ./simulator/group { Chore, Group }
import ./simulator/run_1 { asks_for_run_1_votes, run_1_begun, run_1_staging_at_store_2 }

fn abandons_run_1() -> List<Action> {
  [1, 2, 3].map(to => Action.send(Message { kind: :abort, run: 1, from: 0, to, store_count: 3 }))
    + [:abort(1), :set_timer(1)]
}

test "one cancel ends its run at every node without a timer, and no other run" (seed: u64) {
  var group = Group.new(seed, 3)
  for run in 1..=2 { group.begin_run(run, Int.max_value()) }
  address = each(0..=3)
  while not group.machines[address].node.open_runs().has(1) { expect group.work() }

  // It may come at any moment until the coordinator has every yes, or the store has sent its own.
  for _ in 0..group.rng.below(40) { _ = group.work() }
  is_late = if address == 0 {
    group.machines[0].asked.has(:write(Record { kind: :committed, run: 1, store_count: 3 }))
  } else {
    not group.referee.sent_by(address, :yes, 1).is_empty()
  }

  if is_late { expect group.cancel(address, 1) fails _ } else { _ = group.cancel(address, 1) }
  while group.work() {}
  outcome: Outcome = if is_late { :commit } else { :abort }
  expect group.referee.outcomes == Map.of_pairs([(1, outcome), (2, :commit)])
  group.expect_all_released()
}

test "one cancel abandons a patient run that's waiting for a store that's cut off" (seed: u64) {
  var group = run_1_begun(seed, patience: 359)
  group.work_cutting_off(3)
  expect group.coordinator().waiting_for(1) == [3]

  group.referee.sent.clear()
  expect group.cancel(0, 1) == abandons_run_1()
  expect group.coordinator().cause(1) == :canceled(0)
  group.work_cutting_off(3)
  for store in 1..=3 { expect group.machines[store].finished.has(1) == (store != 3) }

  group.expect_ending(run: 1, outcome: :abort)
  expect group.referee.sent_by(0, :prepare, 1) == []
}

test "a run that's canceled before `begun` is confirmed asks for no vote" (seed: u64) {
  var group = run_1_begun(seed, patience: 5)
  expect group.cancel(0, 1) == []
  expect group.work()
  expect group.chores.map(chore => chore.action) == abandons_run_1()
  expect group.coordinator().cause(1) == :canceled(0)

  group.crash(0)
  expect group.coordinator().cause(1) == :restart
  group.expect_ending(run: 1, outcome: :abort)
  expect group.referee.sent_by(0, :prepare, 1) == []
}

// The coordinator has the yes of stores 1 and 3. Store 2 was staging, and has canceled the run.
fn run_1_canceled_at_store_2(seed: u64) -> Group {
  var group = run_1_staging_at_store_2(seed, patience: 5)
  expect group.cancel(2, 1)
    == [:write(Record { kind: :aborted, refusal: :canceled, run: 1, store_count: 3 })]

  // Its program votes yes before the record is confirmed.
  chores = group.chores
  group.vote(2, 1, :yes)
  expect group.chores == chores and group.referee.sent.all(message => message.from != 2)
  group
}

test "a store that's staging cancels a run, and the cause names it" (seed: u64) {
  var group = run_1_canceled_at_store_2(seed)
  group.work_losing(message => message.kind is :done)
  for store in 1..=3 { expect group.machines[store].finished.has(1) }
  expect group.coordinator().cause(1) == :canceled(2)
  group.expect_ending(run: 1, outcome: :abort)
}

test "a store's cancel reaches its peers, and is repeated after a restart" (seed: u64) {
  var group = run_1_canceled_at_store_2(seed)
  group.work_cutting_off(0)
  for store in 1..=3 { expect group.machines[store].finished.has(1) }

  group.crash(2)
  group.referee.sent.clear()
  expect group.time_out(0, run: 1) == asks_for_run_1_votes([2], patience: 5)
  group.work_losing(message => message.kind is :done)
  expect group.referee.sent.filter(message => message.kind is :yes | :no)
    == [Message { kind: :no, run: 1, from: 2, to: 0, store_count: 3, refusal: :canceled }]
  expect group.coordinator().cause(1) == :canceled(2)
  group.expect_ending(run: 1, outcome: :abort)
}

test "canceling a run that a store has refused does nothing, and leaves its cause" (seed: u64) {
  var group = run_1_begun(seed, patience: each(0, 5))
  group.work_skipping(chore => {
    chore == Chore { address: 2, action: :prepare(1) }
      or chore.action is :send(Message { to: 3, .. })
  })

  group.vote(2, 1, :no)
  group.work_cutting_off(3)
  for address in 0..=2 {
    expect group.machines[address].finished.has(1)
    expect group.cancel(address, 1) == []
  }

  expect group.coordinator().cause(1) == :refused(2)
  group.expect_ending(run: 1, outcome: :abort)
}

test "a cancel of a run that a node doesn't have open is refused, and leaves no trace" (seed: u64) {
  var group = run_1_begun(seed, patience: 0)
  group.expect_ending(run: 1, outcome: :commit)
  for address in 0..=1 {
    expect group.cancel(address, 0) fails :bad_run
    for run in [1, 2] { expect group.cancel(address, run) fails :not_open }
  }

  group.begin_run(2, 1)
  group.work_cutting_off(3)
  expect group.cancel(3, 2) fails :not_open

  group.report(0, :timeout(2))
  expect group.referee.recipients(0, :prepare, 2) == [1, 2, 3, 3]
  while group.work() {}
  expect group.referee.outcomes.values() == [:commit, :commit]
  group.expect_all_released()
}

test "canceling one run leaves another that's waiting for the same store" (seed: u64) {
  var group = run_1_begun(seed, patience: 2)
  group.begin_run(2, 2)
  group.work_skipping(chore => chore.address == 3 and chore.action is :prepare(_))
  for run in [1, 2] { expect group.coordinator().waiting_for(run) == [3] }

  expect group.cancel(0, 1) == abandons_run_1()
  group.vote(3, 2, :yes)
  while group.work() {}
  expect group.referee.outcomes == Map.of_pairs([(1, Outcome.abort), (2, :commit)])
  group.expect_all_released()
}

test "a crash can still abandon a run that it was too late to cancel" (seed: u64) {
  var group = run_1_begun(seed, patience: 0)
  committed = Record { kind: :committed, run: 1, store_count: 3 }
  group.work_skipping(chore => chore.action == :write(committed))
  expect group.coordinator().stage(1) == :saving_commit
  expect group.cancel(0, 1) fails :too_late

  outcome = each(Outcome.all)
  if outcome is :commit { group.save(0, committed) }
  group.crash(0)
  expect group.coordinator().cause(1) == if outcome is :abort { Cause.restart } else { none }
  group.expect_ending(run: 1, outcome: outcome)
}

test "a store that restarts while it's staging can cancel once it's asked again" (seed: u64) {
  var group = run_1_staging_at_store_2(seed, patience: 5)
  group.crash(2)
  expect group.cancel(2, 1) fails :not_open

  expect group.time_out(0, run: 1) == asks_for_run_1_votes([2], patience: 5)
  expect group.work() and group.chores.has(Chore { address: 2, action: :prepare(1) })
  _ = group.cancel(2, 1)
  while group.work() {}
  expect group.referee.outcomes.values() == [:abort] and group.referee.causes.get(1) == :canceled(2)
  group.expect_all_released()
}
