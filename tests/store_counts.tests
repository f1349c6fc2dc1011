// Tests groups whose number of stores changes.
import /twophase { Outcome, Record, RecordKind }
import ./simulator/group { Group }

// Three stores have promised run 1, and it's committed, but none has heard.
fn run_1_in_doubt(seed: u64) -> Group {
  var group = Group.new(seed, 3)
  group.begin_run(1)
  group.work_losing(message => message.kind is :commit)
  group.referee.sent.clear()
  group
}

test "a store in doubt doesn't ask a store that isn't in the run" (seed: u64) {
  var group = Group.new(seed, 2)
  group.add_store()
  group.begin_run(1)
  group.work_losing(message => message.kind is :commit and message.to == 2)
  if each(false, true) { group.crash(2) } else { group.report(2, :timeout(1)) }
  expect group.referee.recipients(2, :ask, 1) == [0, 1]

  group.settle()
  expect group.referee.outcomes.values() == [:commit]
  group.expect_all_released()
  expect group.machines[3].asked.is_empty()
}

test "a retired store finishes the run that it promised, and has no part in the next" (seed: u64) {
  var group = run_1_in_doubt(seed)
  group.restart_with(2)
  expect group.referee.recipients(0, :commit, 1) == [1, 2, 3]

  group.begin_run(2)
  group.work_cutting_off(3)
  for store in 1..=2 { expect group.machines[store].finished == Set.of([1, 2]) }
  for address in 0..=3 {
    expect not group.machines[address].has_asked_to_write(:released)
  }

  group.settle()
  expect group.referee.outcomes.values() == [:commit, :commit]
  expect group.machines[3].finished == Set.of([1])
  group.expect_all_released()
}

test "a new store has no part in an open run, and a full part in the next" (seed: u64) {
  var group = run_1_in_doubt(seed)
  group.restart_with(4)
  while group.work() {}
  group.expect_all_released()
  expect group.referee.sent.all(message => message.to != 4)

  group.add_store()
  group.begin_run(2)
  late = each(1..=4)
  group.work_losing(message => message.kind is :yes and message.from == late)
  expect group.referee.recipients(0, :prepare, 2) == [1, 2, 3, 4]
  expect not group.machines[0].has_asked_to_write(:committed)

  group.report(1, :timeout(2))
  expect group.referee.recipients(1, :ask, 2) == [0, 2, 3, 4]

  group.report(0, :received(group.referee.sent_by(late, :yes, 2)[0]))
  group.settle()
  expect group.referee.outcomes.values() == [:commit, :commit]
  group.expect_all_released()
}

test "a restart with fewer stores abandons an open run at all of its own" (seed: u64) {
  var group = Group.new(seed, 3)
  group.begin_run(1)
  group.work_losing(message => message.kind is :prepare and message.to != 3)
  expect group.machines[3].has_asked_to_write(:promised)

  group.restart_with(1)
  late = each(1..=3)
  group.work_losing(message => message.kind is :done and message.from == late)
  for machine in group.machines { expect machine.finished.has(1) }
  expect not group.machines[0].has_asked_to_write(:released)

  group.settle()
  expect group.referee.outcomes.values() == [:abort]
  group.expect_all_released()
}

test "a retired store is told of a release that it missed, and can come back" (seed: u64) {
  var group = Group.new(seed, 3)
  group.begin_run(1)
  group.work_losing(message => message.kind is :release and message.to == 3)
  group.restart_with(2)
  group.begin_run(2)
  while group.work() {}
  expect group.machines[0].node.open_runs() == [] and group.machines[3].node.open_runs() == [1]

  group.report(3, :timeout(1))
  while group.work() {}
  group.expect_all_released()

  if each(false, true) { group.crash(3) }
  group.restart_with(3)
  group.begin_run(3)
  while group.work() {}
  expect group.referee.outcomes.values() == [:commit, :commit, :commit]
  group.expect_all_released()

  late_copy = group.referee.sent_by(0, :prepare, 1)[2]
  expect late_copy.to == 3
  expect group.machines[3].node.report(:received(late_copy)) == []
}

test "a run whose `begun` record was lost can be begun again with other stores" (seed: u64) {
  var group = Group.new(seed, 3)
  group.begin_run(1)
  group.chores.clear()
  group.restart_with(2)
  group.begin_run(1)
  group.work_cutting_off(3)

  expect group.referee.outcomes.values() == [:commit]
  group.expect_all_released()
  expect group.referee.sent.all(message => message.to != 3)
}

test "a retired store that never heard of its run is still needed to release it" (seed: u64) {
  var group = Group.new(seed, 3)
  group.begin_run(1)
  group.work_cutting_off(3)
  group.restart_with(2)
  group.work_cutting_off(3)
  expect group.machines[3].node.open_runs() == [] and group.machines[0].node.open_runs() == [1]

  group.settle()
  group.expect_all_released()
}

test "logs from before `store_count` can be carried over" (seed: u64) {
  // Run 1 is released, though store 3 missed that. Run 2 is committed, and only store 1 has heard.
  // Only store 3 has promised run 3.
  old_logs: List<List<(RecordKind, Int)>> = [
    [(:released, 1), (:begun, 2), (:committed, 2), (:begun, 3)],
    [(:released, 1), (:promised, 2), (:committed, 2)],
    [(:committed, 1), (:released, 1), (:promised, 2)],
    [(:promised, 1), (:committed, 1), (:promised, 2), (:promised, 3)],
  ]

  var group = Group.new(seed, 3)
  for address, log in old_logs {
    group.machines[address].finished.add(1)
    for (kind, run) in log {
      group.machines[address].disk.push(Record { kind, run, store_count: 3 })
      group.referee.store_counts[run] = 3
      group.referee.logged_runs.add(run)
      if address > 0 and run < 3 { group.referee.yes_votes.add((address, run)) }
    }
  }

  group.restart_with(each(2, 3, 4))
  for store in 1..=3 { group.crash(store) }
  group.settle()
  expect group.referee.outcomes == Map.of_pairs([(1, Outcome.commit), (2, :commit), (3, :abort)])
  group.expect_all_released()
}
