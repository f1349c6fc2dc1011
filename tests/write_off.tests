// Tests writing off a store that's lost for good, and replacing it.
import /twophase { Outcome, Record }
import ./simulator/run_1 { run_1_begun }

test "a lost store that missed a commit is written off, and later runs are released" {
  var group = run_1_begun(0, patience: 0)
  group.work_losing(message => message.kind is :commit and message.to == 3)
  group.lose(3)
  group.restart_with(2)
  for run in 2..=1001 {
    group.begin_run(run)
    group.work_skipping(chore => chore.action is :set_timer(_))
  }

  for address in 0..=2 { expect group.machines[address].disk.size == 2002 }

  group.write_off(3)
  while group.work() {}
  for address in 0..=2 { expect group.machines[address].disk.size == 1 }
  expect group.repairs == Map.of_pairs([((3, 1), Outcome.commit)])

  group.replace(3)
  group.restart_with(3)
  for message in group.referee.sent.filter(sent => sent.to == 3) { group.deliver(message) }
  while group.work() {}
  expect group.machines[3].asked.is_empty() and group.machines[3].node.open_runs() == []

  group.begin_run(1002)
  while group.work() {}
  expect group.referee.outcomes.get(1002) == :commit
  group.expect_all_released()
}

test "a write-off that a crash cuts short can be done again" (seed: u64) {
  var group = run_1_begun(seed, patience: 0)
  group.work_losing(message => message.kind is :commit and message.to != 2)
  group.lose(1)
  group.begin_run(2, 359)
  while group.work() {}
  expect group.coordinator().waiting_for(2) == [1]

  group.write_off(1)
  for _ in 0..group.rng.below(30) { _ = group.work() }
  group.crash(0)
  group.write_off(1)
  while group.work() {}
  for address in [0, 2, 3] {
    expect group.machines[address].finished == Set.of([1, 2])
    expect group.machines[address].node.open_runs() == []
  }

  expect group.repairs == Map.of_pairs([((1, 1), Outcome.commit), ((1, 2), :abort)])

  group.replace(1)
  group.begin_run(3)
  while group.work() {}
  expect group.referee.outcomes == Map.of_pairs([(1, Outcome.commit), (2, :abort), (3, :commit)])
  group.expect_all_released()
}

test "a run waits for each of two lost stores to be written off" (seed: u64) {
  var group = run_1_begun(seed, patience: 0)
  group.work_losing(message => message.kind is :commit and message.to != 2)
  for store in [1, 3] { group.lose(store) }
  expect group.coordinator().waiting_for(1) == [1, 3]

  chores = group.chores
  group.write_off(1)
  expect group.chores == chores and group.coordinator().waiting_for(1) == [3]

  group.write_off(3)
  while group.work() {}
  for address in [0, 2] {
    expect group.machines[address].disk == [Record { kind: :released, run: 1, store_count: 3 }]
  }

  for store in [1, 3] { group.replace(store) }
  group.begin_run(2)
  while group.work() {}
  expect group.referee.outcomes.values() == [:commit, :commit]
  group.expect_all_released()
}
