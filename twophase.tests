// Tests the main job, on the simulated groups of tests/simulator. Each further feature has a file
// in tests/, and tests/faults.tests tries them together.
import ./tests/simulator/group { Group }

fn Group.only_run(self) -> Int {
  [run] = @referee.logged_runs.keys() else panic("this test has one run")
  run
}

test "with no faults, every run is posted without waiting for a timer" (seed: u64) {
  var group = Group.new(seed, each(1, 3, 6))
  for _ in 0..4 { group.begin_next() }
  while group.work() {}

  expect group.referee.outcomes.values() == [:commit, :commit, :commit, :commit]
  group.expect_all_released()
}

test "a store in doubt learns the outcome from a peer while the coordinator is down" (seed: u64) {
  var group = Group.new(seed, each(3, 6))
  group.begin_next()
  while group.referee.outcomes.is_empty() { expect group.work() }

  // The coordinator tells only one store, and is never heard from again.
  told = each(1..=group.store_count)
  group.chores.retain(chore => chore.address != 0)
  commit = Message {
    kind: :commit,
    run: group.only_run(),
    from: 0,
    to: told,
    store_count: group.store_count,
  }

  group.report(told, :received(commit))
  group.work_cutting_off(0)
  group.fire_timers()
  group.work_cutting_off(0)

  expect group.referee.outcomes.values() == [:commit]
  for store in 1..=group.store_count {
    expect group.machines[store].finished == group.referee.logged_runs
  }
}

// This store has no timer of its own, so nothing but the coordinator's reminder can reach it.
test "a store that missed a whole run is told its outcome once it's back" (seed: u64) {
  var group = Group.new(seed, each(3, 6))
  absent = each(1..=group.store_count)
  group.begin_next()
  group.work_cutting_off(absent)
  group.fire_timers()
  group.work_cutting_off(absent)
  for address, machine in group.machines {
    expect machine.finished.has(group.only_run()) == (address != absent)
  }

  group.settle()
  expect group.referee.outcomes.values() == [:abort]
  group.expect_all_released()
}
