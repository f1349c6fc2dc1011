// Tests whole groups, on the simulator in tests/simulator.
import ./tests/simulator/group { Chore, Group }

fn Group.only_run(self) -> Int {
  [run] = @referee.logged_runs.keys() else panic("this test has one run")
  run
}

test "with no faults, every run is posted without waiting for a timer" (seed: u64) {
  var group = Group.new(seed, each(1, 3, 6))
  for _ in 0..4 { group.begin_next() }
  while group.work() {}

  expect group.referee.outcomes.values() == [:commit, :commit, :commit, :commit]
  group.expect_all_released()
}

test "one cancel ends its run at every node without a timer, and no other run" (seed: u64) {
  var group = Group.new(seed, 3)
  for run in 1..=2 { group.begin_run(run, Int.max_value()) }
  address = each(0..=3)
  while not group.machines[address].node.open_runs().has(1) { expect group.work() }

  // It may come at any moment until the coordinator has every yes, or the store has sent its own.
  for _ in 0..group.rng.below(40) { _ = group.work() }
  is_late = if address == 0 {
    group.machines[0].asked.has(:write(Record { kind: :committed, run: 1, store_count: 3 }))
  } else {
    not group.referee.sent_by(address, :yes, 1).is_empty()
  }

  if is_late { expect group.cancel(address, 1) fails _ } else { _ = group.cancel(address, 1) }
  while group.work() {}
  outcome: Outcome = if is_late { :commit } else { :abort }
  expect group.referee.outcomes == Map.of_pairs([(1, outcome), (2, :commit)])
  group.expect_all_released()
}

test "lost messages and stores' restarts don't abandon runs that have the patience" (seed: u64) {
  var group = Group.new(seed, 3)
  for run in 1..=3 { group.begin_run(run, Int.max_value()) }
  for _ in 0..300 {
    if group.chores.is_empty() { break }
    if group.rng.chance(0.05) { group.crash(1 + group.rng.below(3)) }

    at = group.rng.below(group.chores.size)
    if group.chores[at].action is :send(_) and group.rng.chance(0.3) {
      _ = group.chores.swap_remove(at)
    } else {
      group.carry_out(at)
    }
  }

  group.settle()
  expect group.referee.outcomes.values() == [:commit, :commit, :commit]
  group.expect_all_released()
}

test "a store in doubt learns the outcome from a peer while the coordinator is down" (seed: u64) {
  var group = Group.new(seed, each(3, 6))
  group.begin_next()
  while group.referee.outcomes.is_empty() { expect group.work() }

  // The coordinator tells only one store, and is never heard from again.
  told = each(1..=group.store_count)
  group.chores.retain(chore => chore.address != 0)
  commit = Message {
    kind: :commit,
    run: group.only_run(),
    from: 0,
    to: told,
    store_count: group.store_count,
  }

  group.report(told, :received(commit))
  group.work_cutting_off(0)
  group.fire_timers()
  group.work_cutting_off(0)

  expect group.referee.outcomes.values() == [:commit]
  for store in 1..=group.store_count {
    expect group.machines[store].finished == group.referee.logged_runs
  }
}

// This store has no timer of its own, so nothing but the coordinator's reminder can reach it.
test "a store that missed a whole run is told its outcome once it's back" (seed: u64) {
  var group = Group.new(seed, each(3, 6))
  absent = each(1..=group.store_count)
  group.begin_next()
  group.work_cutting_off(absent)
  group.fire_timers()
  group.work_cutting_off(absent)
  for address, machine in group.machines {
    expect machine.finished.has(group.only_run()) == (address != absent)
  }

  group.settle()
  expect group.referee.outcomes.values() == [:abort]
  group.expect_all_released()
}

// ---- When the number of stores changes ----

// Three stores have promised run 1, and it's committed, but none has heard.
fn run_1_in_doubt(seed: u64) -> Group {
  var group = Group.new(seed, 3)
  group.begin_run(1)
  group.work_losing(message => message.kind is :commit)
  group.referee.sent.clear()
  group
}

test "a store in doubt doesn't ask a store that isn't in the run" (seed: u64) {
  var group = Group.new(seed, 2)
  group.add_store()
  group.begin_run(1)
  group.work_losing(message => message.kind is :commit and message.to == 2)
  if each(false, true) { group.crash(2) } else { group.report(2, :timeout(1)) }
  expect group.referee.recipients(2, :ask, 1) == [0, 1]

  group.settle()
  expect group.referee.outcomes.values() == [:commit]
  group.expect_all_released()
  expect group.machines[3].asked.is_empty()
}

test "a retired store finishes the run that it promised, and has no part in the next" (seed: u64) {
  var group = run_1_in_doubt(seed)
  group.restart_with(2)
  expect group.referee.recipients(0, :commit, 1) == [1, 2, 3]

  group.begin_run(2)
  group.work_cutting_off(3)
  for store in 1..=2 { expect group.machines[store].finished == Set.of([1, 2]) }
  for address in 0..=3 {
    expect not group.machines[address].has_asked_to_write(:released)
  }

  group.settle()
  expect group.referee.outcomes.values() == [:commit, :commit]
  expect group.machines[3].finished == Set.of([1])
  group.expect_all_released()
}

test "a new store has no part in an open run, and a full part in the next" (seed: u64) {
  var group = run_1_in_doubt(seed)
  group.restart_with(4)
  while group.work() {}
  group.expect_all_released()
  expect group.referee.sent.all(message => message.to != 4)

  group.add_store()
  group.begin_run(2)
  late = each(1..=4)
  group.work_losing(message => message.kind is :yes and message.from == late)
  expect group.referee.recipients(0, :prepare, 2) == [1, 2, 3, 4]
  expect not group.machines[0].has_asked_to_write(:committed)

  group.report(1, :timeout(2))
  expect group.referee.recipients(1, :ask, 2) == [0, 2, 3, 4]

  group.report(0, :received(group.referee.sent_by(late, :yes, 2)[0]))
  group.settle()
  expect group.referee.outcomes.values() == [:commit, :commit]
  group.expect_all_released()
}

test "a restart with fewer stores abandons an open run at all of its own" (seed: u64) {
  var group = Group.new(seed, 3)
  group.begin_run(1)
  group.work_losing(message => message.kind is :prepare and message.to != 3)
  expect group.machines[3].has_asked_to_write(:promised)

  group.restart_with(1)
  late = each(1..=3)
  group.work_losing(message => message.kind is :done and message.from == late)
  for machine in group.machines { expect machine.finished.has(1) }
  expect not group.machines[0].has_asked_to_write(:released)

  group.settle()
  expect group.referee.outcomes.values() == [:abort]
  group.expect_all_released()
}

test "a retired store is told of a release that it missed, and can come back" (seed: u64) {
  var group = Group.new(seed, 3)
  group.begin_run(1)
  group.work_losing(message => message.kind is :release and message.to == 3)
  group.restart_with(2)
  group.begin_run(2)
  while group.work() {}
  expect group.machines[0].node.open_runs() == [] and group.machines[3].node.open_runs() == [1]

  group.report(3, :timeout(1))
  while group.work() {}
  group.expect_all_released()

  if each(false, true) { group.crash(3) }
  group.restart_with(3)
  group.begin_run(3)
  while group.work() {}
  expect group.referee.outcomes.values() == [:commit, :commit, :commit]
  group.expect_all_released()

  late_copy = group.referee.sent_by(0, :prepare, 1)[2]
  expect late_copy.to == 3
  expect group.machines[3].node.report(:received(late_copy)) == []
}

test "a run whose `begun` record was lost can be begun again with other stores" (seed: u64) {
  var group = Group.new(seed, 3)
  group.begin_run(1)
  group.chores.clear()
  group.restart_with(2)
  group.begin_run(1)
  group.work_cutting_off(3)

  expect group.referee.outcomes.values() == [:commit]
  group.expect_all_released()
  expect group.referee.sent.all(message => message.to != 3)
}

test "a retired store that never heard of its run is still needed to release it" (seed: u64) {
  var group = Group.new(seed, 3)
  group.begin_run(1)
  group.work_cutting_off(3)
  group.restart_with(2)
  group.work_cutting_off(3)
  expect group.machines[3].node.open_runs() == [] and group.machines[0].node.open_runs() == [1]

  group.settle()
  group.expect_all_released()
}

test "logs from before records had a number of stores can be carried over" (seed: u64) {
  // Run 1 is released, though store 3 missed that. Run 2 is committed, and only store 1 has heard.
  // Only store 3 has promised run 3.
  old_logs: List<List<(RecordKind, Int)>> = [
    [(:released, 1), (:begun, 2), (:committed, 2), (:begun, 3)],
    [(:released, 1), (:promised, 2), (:committed, 2)],
    [(:committed, 1), (:released, 1), (:promised, 2)],
    [(:promised, 1), (:committed, 1), (:promised, 2), (:promised, 3)],
  ]

  var group = Group.new(seed, 3)
  for address, log in old_logs {
    group.machines[address].finished.add(1)
    for (kind, run) in log {
      group.machines[address].disk.push(Record { kind, run, store_count: 3 })
      group.referee.store_counts[run] = 3
      group.referee.logged_runs.add(run)
      if address > 0 and run < 3 { group.referee.yes_votes.add((address, run)) }
    }
  }

  group.restart_with(each(2, 3, 4))
  for store in 1..=3 { group.crash(store) }
  group.settle()
  expect group.referee.outcomes == Map.of_pairs([(1, Outcome.commit), (2, :commit), (3, :abort)])
  group.expect_all_released()
}

// ---- Patience, and why a run was abandoned ----

fn run_1_begun(seed: u64, patience: Int) -> Group {
  var group = Group.new(seed, 3)
  group.begin_run(1, patience)
  group
}

fn asks_for_run_1_votes(stores: [Int], patience: Int) -> List<Action> {
  stores.map(to => {
    Action.send(Message { kind: :prepare, run: 1, from: 0, to, store_count: 3, patience })
  }) + [:set_timer(1)]
}

fn Group.expect_untouched(self, store: Int) {
  expect @machines[store].node.open_runs() == [] and @machines[store].asked.is_empty()
  expect @referee.sent.all(message => message.from != store)
}

test "a store that missed its `prepare` ignores a patient question, and is asked again" (
  seed: u64,
) {
  var group = run_1_begun(seed, patience: 2)
  group.work_cutting_off(3)
  expect group.coordinator().waiting_for(1) == [3]

  _ = group.time_out(1, run: 1)
  while group.work() {}
  expect group.referee.recipients(1, :ask, 1) == [0, 2, 3]
  group.expect_untouched(3)

  expect group.time_out(0, run: 1) == asks_for_run_1_votes([3], patience: 2)
  while group.work() { expect group.coordinator().cause(1) == none }
  group.expect_all_released()
  group.expect_ending(run: 1, outcome: :commit)
}

test "a run outlasts a lost yes, and a store that restarts while it's staging" (seed: u64) {
  var group = run_1_begun(seed, patience: 2)
  group.work_skipping(chore => {
    chore == Chore { address: 3, action: :prepare(1) }
      or chore.action is :send(Message { kind: :yes, from: 1, .. })
  })

  for _ in 0..2 { expect group.time_out(3, run: 1) == [:set_timer(1)] }
  expect group.time_out(0, run: 1) == asks_for_run_1_votes([1, 3], patience: 2)

  // The group fails the test if a store asks for the same write or staging twice.
  group.referee.sent.clear()
  while group.work() {}
  expect group.referee.sent == [Message { kind: :yes, run: 1, from: 1, to: 0, store_count: 3 }]

  group.crash(3)
  expect group.time_out(0, run: 1) == asks_for_run_1_votes([3], patience: 2)
  while group.work() {}
  group.expect_all_released()
  group.expect_ending(run: 1, outcome: :commit)
}

test "a run times out once its patience is spent, and a restart replaces that cause" (seed: u64) {
  var group = run_1_begun(seed, patience: 2)
  for _ in 0..2 {
    group.work_losing(message => message.to > 1)
    expect group.time_out(0, run: 1) == asks_for_run_1_votes([2, 3], patience: 2)
    expect group.coordinator().cause(1) == none
  }

  _ = group.time_out(0, run: 1)
  expect group.coordinator().cause(1) == :timed_out([2, 3])
  expect group.coordinator().waiting_for(1) == [1, 2, 3]
  group.work_losing(message => message.to > 1)
  expect group.coordinator().waiting_for(1) == [2, 3]

  group.crash(0)
  expect group.coordinator().cause(1) == :restart
  expect group.coordinator().waiting_for(1) == [1, 2, 3]
  group.expect_ending(run: 1, outcome: :abort)
}

test "a store gives up only at the question of a peer that's out of patience" (seed: u64) {
  var group = run_1_begun(seed, patience: 1)
  group.work_cutting_off(3)
  for question in 1..=3 {
    if question == 2 { group.crash(1) } else { _ = group.time_out(1, run: 1) }
    group.work_cutting_off(0)
    expect group.referee.recipients(1, :ask, 1).count(to => to == 3) == question
    group.expect_untouched(3)
  }

  _ = group.time_out(1, run: 1)
  group.work_cutting_off(0)
  for store in 1..=3 { expect group.machines[store].finished.has(1) }

  expect group.time_out(0, run: 1) == asks_for_run_1_votes([3], patience: 1)
  group.work_losing(message => message.kind is :done)
  expect group.coordinator().cause(1) == :given_up(3)
  group.expect_ending(run: 1, outcome: :abort)
}

test "after every store restarts, only the one that refused says no" (seed: u64) {
  var group = run_1_begun(seed, patience: 5)
  group.work_skipping(chore => {
    chore == Chore { address: 2, action: :prepare(1) }
      or chore.action is :send(Message { to: 0 | 3, .. })
  })

  expect group.machines[1].has_asked_to_write(:promised)
  group.vote(2, 1, :no)
  group.work_cutting_off(0)
  for store in 1..=3 {
    expect group.machines[store].finished.has(1)
    group.crash(store)
  }

  group.referee.sent.clear()
  expect group.time_out(0, run: 1) == asks_for_run_1_votes([1, 2, 3], patience: 5)
  group.work_losing(message => message.kind is :done)
  expect group.referee.sent.filter(message => message.kind is :yes | :no)
    == [Message { kind: :no, run: 1, from: 2, to: 0, store_count: 3, refusal: :voted_no }]
  expect group.coordinator().cause(1) == :refused(2)
  group.expect_ending(run: 1, outcome: :abort)
}

test "timeouts before `begun` is confirmed use up a run's patience" (seed: u64) {
  var group = run_1_begun(seed, patience: 1)
  expect group.time_out(0, run: 1) == []
  while group.work() {}
  expect group.referee.recipients(0, :prepare, 1) == [1, 2, 3]

  group.begin_run(2, 1)
  for _ in 0..2 { group.report(0, :timeout(2)) }
  expect group.coordinator().cause(2) == none and group.work()
  expect group.coordinator().cause(2) == :timed_out([])

  expect group.begin_run(3, -1) fails :bad_patience
  group.begin_run(3, 0)
  group.settle()
  expect group.referee.outcomes == Map.of_pairs([(1, Outcome.commit), (2, :abort), (3, :commit)])
}

test "with no patience, a store that's staging gives up at the first question" (seed: u64) {
  var group = run_1_begun(seed, patience: 0)
  group.work_skipping(chore => chore == Chore { address: 3, action: :prepare(1) })
  _ = group.time_out(1, run: 1)
  group.work_losing(message => message.kind is :done)
  expect group.coordinator().cause(1) == :given_up(3)
  expect group.coordinator().cause(2) == none
  group.expect_ending(run: 1, outcome: :abort)
}

// ---- Canceling ----

fn abandons_run_1() -> List<Action> {
  [1, 2, 3].map(to => Action.send(Message { kind: :abort, run: 1, from: 0, to, store_count: 3 }))
    + [:abort(1), :set_timer(1)]
}

test "one cancel abandons a patient run that's waiting for a store that's cut off" (seed: u64) {
  var group = run_1_begun(seed, patience: 359)
  group.work_cutting_off(3)
  expect group.coordinator().waiting_for(1) == [3]

  group.referee.sent.clear()
  expect group.cancel(0, 1) == abandons_run_1()
  expect group.coordinator().cause(1) == :canceled(0)
  group.work_cutting_off(3)
  for store in 1..=3 { expect group.machines[store].finished.has(1) == (store != 3) }

  group.expect_ending(run: 1, outcome: :abort)
  expect group.referee.sent_by(0, :prepare, 1) == []
}

test "a run that's canceled before `begun` is confirmed asks for no vote" (seed: u64) {
  var group = run_1_begun(seed, patience: 5)
  expect group.cancel(0, 1) == []
  expect group.work()
  expect group.chores.map(chore => chore.action) == abandons_run_1()
  expect group.coordinator().cause(1) == :canceled(0)

  group.crash(0)
  expect group.coordinator().cause(1) == :restart
  group.expect_ending(run: 1, outcome: :abort)
  expect group.referee.sent_by(0, :prepare, 1) == []
}

// The coordinator has the yes of stores 1 and 3. Store 2 was staging, and has canceled the run.
fn run_1_canceled_at_store_2(seed: u64) -> Group {
  var group = run_1_staging_at_store_2(seed, patience: 5)
  expect group.cancel(2, 1)
    == [:write(Record { kind: :aborted, refusal: :canceled, run: 1, store_count: 3 })]

  // Its program votes yes before the record is confirmed.
  chores = group.chores
  group.vote(2, 1, :yes)
  expect group.chores == chores and group.referee.sent.all(message => message.from != 2)
  group
}

test "a store that's staging cancels a run, and the cause names it" (seed: u64) {
  var group = run_1_canceled_at_store_2(seed)
  group.work_losing(message => message.kind is :done)
  for store in 1..=3 { expect group.machines[store].finished.has(1) }
  expect group.coordinator().cause(1) == :canceled(2)
  group.expect_ending(run: 1, outcome: :abort)
}

test "a store's cancel reaches its peers, and is repeated after a restart" (seed: u64) {
  var group = run_1_canceled_at_store_2(seed)
  group.work_cutting_off(0)
  for store in 1..=3 { expect group.machines[store].finished.has(1) }

  group.crash(2)
  group.referee.sent.clear()
  expect group.time_out(0, run: 1) == asks_for_run_1_votes([2], patience: 5)
  group.work_losing(message => message.kind is :done)
  expect group.referee.sent.filter(message => message.kind is :yes | :no)
    == [Message { kind: :no, run: 1, from: 2, to: 0, store_count: 3, refusal: :canceled }]
  expect group.coordinator().cause(1) == :canceled(2)
  group.expect_ending(run: 1, outcome: :abort)
}

test "canceling a run that a store has refused does nothing, and leaves its cause" (seed: u64) {
  var group = run_1_begun(seed, patience: each(0, 5))
  group.work_skipping(chore => {
    chore == Chore { address: 2, action: :prepare(1) }
      or chore.action is :send(Message { to: 3, .. })
  })

  group.vote(2, 1, :no)
  group.work_cutting_off(3)
  for address in 0..=2 {
    expect group.machines[address].finished.has(1)
    expect group.cancel(address, 1) == []
  }

  expect group.coordinator().cause(1) == :refused(2)
  group.expect_ending(run: 1, outcome: :abort)
}

test "a cancel of a run that a node doesn't have open is refused, and leaves no trace" (seed: u64) {
  var group = run_1_begun(seed, patience: 0)
  group.expect_ending(run: 1, outcome: :commit)
  for address in 0..=1 {
    expect group.cancel(address, 0) fails :bad_run
    for run in [1, 2] { expect group.cancel(address, run) fails :not_open }
  }

  group.begin_run(2, 1)
  group.work_cutting_off(3)
  expect group.cancel(3, 2) fails :not_open

  group.report(0, :timeout(2))
  expect group.referee.recipients(0, :prepare, 2) == [1, 2, 3, 3]
  while group.work() {}
  expect group.referee.outcomes.values() == [:commit, :commit]
  group.expect_all_released()
}

test "canceling one run leaves another that's waiting for the same store" (seed: u64) {
  var group = run_1_begun(seed, patience: 2)
  group.begin_run(2, 2)
  group.work_skipping(chore => chore.address == 3 and chore.action is :prepare(_))
  for run in [1, 2] { expect group.coordinator().waiting_for(run) == [3] }

  expect group.cancel(0, 1) == abandons_run_1()
  group.vote(3, 2, :yes)
  while group.work() {}
  expect group.referee.outcomes == Map.of_pairs([(1, Outcome.abort), (2, :commit)])
  group.expect_all_released()
}

test "a crash can still abandon a run that it was too late to cancel" (seed: u64) {
  var group = run_1_begun(seed, patience: 0)
  committed = Record { kind: :committed, run: 1, store_count: 3 }
  group.work_skipping(chore => chore.action == :write(committed))
  expect group.coordinator().stage(1) == :saving_commit
  expect group.cancel(0, 1) fails :too_late

  outcome = each(Outcome.all)
  if outcome is :commit { group.save(0, committed) }
  group.crash(0)
  expect group.coordinator().cause(1) == if outcome is :abort { Cause.restart } else { none }
  group.expect_ending(run: 1, outcome: outcome)
}

test "a store that restarts while it's staging can cancel once it's asked again" (seed: u64) {
  var group = run_1_staging_at_store_2(seed, patience: 5)
  group.crash(2)
  expect group.cancel(2, 1) fails :not_open

  expect group.time_out(0, run: 1) == asks_for_run_1_votes([2], patience: 5)
  expect group.work() and group.chores.has(Chore { address: 2, action: :prepare(1) })
  _ = group.cancel(2, 1)
  while group.work() {}
  expect group.referee.outcomes.values() == [:abort] and group.referee.causes.get(1) == :canceled(2)
  group.expect_all_released()
}

// ---- How the news of a refusal gets around ----

// The coordinator has the yes of stores 1 and 3, and store 2 is staging.
fn run_1_staging_at_store_2(seed: u64, patience: Int) -> Group {
  var group = run_1_begun(seed, patience)
  group.work_skipping(chore => chore == Chore { address: 2, action: :prepare(1) })
  expect group.coordinator().waiting_for(1) == [2]
  group
}

test "a store that restarts with its refusal unconfirmed ends the run with no timeout" (seed: u64) {
  var group = run_1_staging_at_store_2(seed, patience: 0)
  cause = group.refuse(2, each(Refusal.canceled, :voted_no, :gave_up), run: 1)
  group.crash_after_writing(2)
  while group.work() {}

  expect group.referee.causes.get(1) == cause
  group.expect_all_released()
}

test "a refusal on a store's disk needs no timeout, however that store restarts" (seed: u64) {
  var group = Group.new(seed, each(1, 3, 5))
  group.begin_run(1, each(0, 2))
  store = 1 + group.rng.below(group.store_count)
  staging = Chore { address: store, action: :prepare(1) }
  while not group.chores.has(staging) { expect group.work() }

  group.chores.retain(chore => chore != staging)
  for _ in 0..group.rng.below(20) { _ = group.work() }
  cause = group.refuse(store, each(Refusal.canceled, :voted_no, :gave_up), run: 1)

  // Each crash may come at any point from the write to the release.
  for _ in 0..1 + group.rng.below(3) {
    for _ in 0..group.rng.below(12) { _ = group.work() }
    group.crash_after_writing(store)
  }

  while group.work() {}
  expect group.referee.causes.get(1) == cause
  group.expect_all_released()
}

test "the coordinator learns of a refusal from the peers of a store that's down" (seed: u64) {
  (patience, refusal) = each((359, Refusal.canceled), (0, :voted_no), (0, :gave_up))
  var group = run_1_staging_at_store_2(seed, patience)
  cause = group.refuse(2, refusal, run: 1)
  group.work_losing(message => message.to == 2 or message.from == 2 and message.to == 0)
  expect group.coordinator().cause(1) == cause

  for store in [1, 3] { _ = group.time_out(store, run: 1) }
  group.work_cutting_off(2)
  expect group.coordinator().waiting_for(1) == [2]

  group.crash(2)
  while group.work() {}
  group.expect_all_released()
}

test "a coordinator that was cut off learns of a cancel at a peer's next timeout" (seed: u64) {
  var group = run_1_staging_at_store_2(seed, patience: 359)
  _ = group.cancel(2, 1)
  group.work_cutting_off(0)
  for store in [1, 3] { expect group.machines[store].finished.has(1) }
  expect group.coordinator().stage(1) == :voting

  _ = group.time_out(1, run: 1)
  group.work_cutting_off(2)
  expect group.coordinator().cause(1) == :canceled(2)
  group.expect_ending(run: 1, outcome: :abort)
}

test "stores that pass on the coordinator's cancel aren't blamed for it" (seed: u64) {
  var group = run_1_begun(seed, patience: 5)
  group.work_skipping(chore => chore == Chore { address: 3, action: :prepare(1) })
  _ = group.cancel(0, 1)
  group.work_losing(message => message.to > 1)

  _ = group.time_out(2, run: 1)
  group.work_losing(message => message.to == 3 or message.from == 2 and message.to == 0)
  expect group.machines[2].finished.has(1) and not group.machines[3].finished.has(1)

  group.crash(2)
  group.work_cutting_off(3)
  expect group.coordinator().cause(1) == :canceled(0)
  group.expect_ending(run: 1, outcome: :abort)
  for store in [1, 2] { expect group.referee.sent_by(store, :no, 1) == [] }
}

test "the news of a refusal reaches the coordinator by any route" (seed: u64) {
  var group = Group.new(seed, 4)
  group.begin_run(1, each(0, 2))

  // It only passes from each of these to the next, and from the last to the coordinator.
  var route: List<Int> = [1, 2, 3, 4]
  group.rng.shuffle(edit route)
  route.truncate(each(1..=4))
  group.work_skipping(chore => chore == Chore { address: route[0], action: :prepare(1) })
  cause = group.refuse(route[0], each(Refusal.canceled, :voted_no, :gave_up), run: 1)
  group.work_losing(_ => true)

  for at in 1..route.size {
    _ = group.time_out(route[at], run: 1)
    link = [route[at - 1], route[at]]
    group.work_losing(message => not link.has(message.from) or not link.has(message.to))
  }

  _ = group.time_out(route[route.size - 1], run: 1)
  group.work_losing(message => message.to != 0)
  expect group.coordinator().cause(1) == cause
  group.expect_ending(run: 1, outcome: :abort)
}

test "of two refusals, the cause is the one whose news arrives first" (seed: u64) {
  var group = run_1_begun(seed, patience: 5)
  group.work_skipping(chore => chore.address != 3 and chore.action is :prepare(_))
  expect group.coordinator().waiting_for(1) == [1, 2]

  _ = group.refuse(1, :canceled, run: 1)
  _ = group.refuse(2, :voted_no, run: 1)
  group.work_losing(message => (message.from, message.to) is not ((2, 3) | (3, 0)))
  expect group.coordinator().cause(1) == :refused(2)

  expect group.machines[0].node.report(:received(group.referee.sent_by(1, :no, 1)[0])) == []
  expect group.coordinator().cause(1) == :refused(2)
  group.expect_ending(run: 1, outcome: :abort)
}

// ---- When a store is lost for good ----

test "a lost store that missed a commit is written off, and later runs are released" {
  var group = run_1_begun(0, patience: 0)
  group.work_losing(message => message.kind is :commit and message.to == 3)
  group.lose(3)
  group.restart_with(2)
  for run in 2..=1001 {
    group.begin_run(run)
    group.work_skipping(chore => chore.action is :set_timer(_))
  }

  for address in 0..=2 { expect group.machines[address].disk.size == 2002 }

  group.write_off(3)
  while group.work() {}
  for address in 0..=2 { expect group.machines[address].disk.size == 1 }
  expect group.repairs == Map.of_pairs([((3, 1), Outcome.commit)])

  group.replace(3)
  group.restart_with(3)
  for message in group.referee.sent.filter(sent => sent.to == 3) { group.deliver(message) }
  while group.work() {}
  expect group.machines[3].asked.is_empty() and group.machines[3].node.open_runs() == []

  group.begin_run(1002)
  while group.work() {}
  expect group.referee.outcomes.get(1002) == :commit
  group.expect_all_released()
}

test "a write-off that a crash cuts short can be done again" (seed: u64) {
  var group = run_1_begun(seed, patience: 0)
  group.work_losing(message => message.kind is :commit and message.to != 2)
  group.lose(1)
  group.begin_run(2, 359)
  while group.work() {}
  expect group.coordinator().waiting_for(2) == [1]

  group.write_off(1)
  for _ in 0..group.rng.below(30) { _ = group.work() }
  group.crash(0)
  group.write_off(1)
  while group.work() {}
  for address in [0, 2, 3] {
    expect group.machines[address].finished == Set.of([1, 2])
    expect group.machines[address].node.open_runs() == []
  }

  expect group.repairs == Map.of_pairs([((1, 1), Outcome.commit), ((1, 2), :abort)])

  group.replace(1)
  group.begin_run(3)
  while group.work() {}
  expect group.referee.outcomes == Map.of_pairs([(1, Outcome.commit), (2, :abort), (3, :commit)])
  group.expect_all_released()
}

test "a run waits for each of two lost stores to be written off" (seed: u64) {
  var group = run_1_begun(seed, patience: 0)
  group.work_losing(message => message.kind is :commit and message.to != 2)
  for store in [1, 3] { group.lose(store) }
  expect group.coordinator().waiting_for(1) == [1, 3]

  chores = group.chores
  group.write_off(1)
  expect group.chores == chores and group.coordinator().waiting_for(1) == [3]

  group.write_off(3)
  while group.work() {}
  for address in [0, 2] {
    expect group.machines[address].disk == [Record { kind: :released, run: 1, store_count: 3 }]
  }

  for store in [1, 3] { group.replace(store) }
  group.begin_run(2)
  while group.work() {}
  expect group.referee.outcomes.values() == [:commit, :commit]
  group.expect_all_released()
}
