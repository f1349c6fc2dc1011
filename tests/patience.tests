// Tests a run's patience, and the causes that timeouts give.
import /twophase { Message, Outcome }
import ./simulator/group { Chore, Group }
import ./simulator/run_1 { asks_for_run_1_votes, run_1_begun }

fn Group.expect_untouched(self, store: Int) {
  expect @machines[store].node.open_runs() == [] and @machines[store].asked.is_empty()
  expect @referee.sent.all(message => message.from != store)
}

test "lost messages and stores' restarts don't abandon runs that have the patience" (seed: u64) {
  var group = Group.new(seed, 3)
  for run in 1..=3 { group.begin_run(run, Int.max_value()) }
  for _ in 0..300 {
    if group.chores.is_empty() { break }
    if group.rng.chance(0.05) { group.crash(1 + group.rng.below(3)) }

    at = group.rng.below(group.chores.size)
    if group.chores[at].action is :send(_) and group.rng.chance(0.3) {
      _ = group.chores.swap_remove(at)
    } else {
      group.carry_out(at)
    }
  }

  group.settle()
  expect group.referee.outcomes.values() == [:commit, :commit, :commit]
  group.expect_all_released()
}

test "a store that missed its `prepare` ignores a patient question, and is asked again" (
  seed: u64,
) {
  var group = run_1_begun(seed, patience: 2)
  group.work_cutting_off(3)
  expect group.coordinator().waiting_for(1) == [3]

  _ = group.time_out(1, run: 1)
  while group.work() {}
  expect group.referee.recipients(1, :ask, 1) == [0, 2, 3]
  group.expect_untouched(3)

  expect group.time_out(0, run: 1) == asks_for_run_1_votes([3], patience: 2)
  while group.work() { expect group.coordinator().cause(1) == none }
  group.expect_all_released()
  group.expect_ending(run: 1, outcome: :commit)
}

test "a run outlasts a lost yes, and a store that restarts while it's staging" (seed: u64) {
  var group = run_1_begun(seed, patience: 2)
  group.work_skipping(chore => {
    chore == Chore { address: 3, action: :prepare(1) }
      or chore.action is :send(Message { kind: :yes, from: 1, .. })
  })

  for _ in 0..2 { expect group.time_out(3, run: 1) == [:set_timer(1)] }
  expect group.time_out(0, run: 1) == asks_for_run_1_votes([1, 3], patience: 2)

  // The group fails the test if a store asks for the same write or staging twice.
  group.referee.sent.clear()
  while group.work() {}
  expect group.referee.sent == [Message { kind: :yes, run: 1, from: 1, to: 0, store_count: 3 }]

  group.crash(3)
  expect group.time_out(0, run: 1) == asks_for_run_1_votes([3], patience: 2)
  while group.work() {}
  group.expect_all_released()
  group.expect_ending(run: 1, outcome: :commit)
}

test "a run times out once its patience is spent, and a restart replaces that cause" (seed: u64) {
  var group = run_1_begun(seed, patience: 2)
  for _ in 0..2 {
    group.work_losing(message => message.to > 1)
    expect group.time_out(0, run: 1) == asks_for_run_1_votes([2, 3], patience: 2)
    expect group.coordinator().cause(1) == none
  }

  _ = group.time_out(0, run: 1)
  expect group.coordinator().cause(1) == :timed_out([2, 3])
  expect group.coordinator().waiting_for(1) == [1, 2, 3]
  group.work_losing(message => message.to > 1)
  expect group.coordinator().waiting_for(1) == [2, 3]

  group.crash(0)
  expect group.coordinator().cause(1) == :restart
  expect group.coordinator().waiting_for(1) == [1, 2, 3]
  group.expect_ending(run: 1, outcome: :abort)
}

test "a store gives up only at the question of a peer that's out of patience" (seed: u64) {
  var group = run_1_begun(seed, patience: 1)
  group.work_cutting_off(3)
  for question in 1..=3 {
    if question == 2 { group.crash(1) } else { _ = group.time_out(1, run: 1) }
    group.work_cutting_off(0)
    expect group.referee.recipients(1, :ask, 1).count(to => to == 3) == question
    group.expect_untouched(3)
  }

  _ = group.time_out(1, run: 1)
  group.work_cutting_off(0)
  for store in 1..=3 { expect group.machines[store].finished.has(1) }

  expect group.time_out(0, run: 1) == asks_for_run_1_votes([3], patience: 1)
  group.work_losing(message => message.kind is :done)
  expect group.coordinator().cause(1) == :given_up(3)
  group.expect_ending(run: 1, outcome: :abort)
}

test "after every store restarts, only the one that refused says no" (seed: u64) {
  var group = run_1_begun(seed, patience: 5)
  group.work_skipping(chore => {
    chore == Chore { address: 2, action: :prepare(1) }
      or chore.action is :send(Message { to: 0 | 3, .. })
  })

  expect group.machines[1].has_asked_to_write(:promised)
  group.vote(2, 1, :no)
  group.work_cutting_off(0)
  for store in 1..=3 {
    expect group.machines[store].finished.has(1)
    group.crash(store)
  }

  group.referee.sent.clear()
  expect group.time_out(0, run: 1) == asks_for_run_1_votes([1, 2, 3], patience: 5)
  group.work_losing(message => message.kind is :done)
  expect group.referee.sent.filter(message => message.kind is :yes | :no)
    == [Message { kind: :no, run: 1, from: 2, to: 0, store_count: 3, refusal: :voted_no }]
  expect group.coordinator().cause(1) == :refused(2)
  group.expect_ending(run: 1, outcome: :abort)
}

test "timeouts before `begun` is confirmed use up a run's patience" (seed: u64) {
  var group = run_1_begun(seed, patience: 1)
  expect group.time_out(0, run: 1) == []
  while group.work() {}
  expect group.referee.recipients(0, :prepare, 1) == [1, 2, 3]

  group.begin_run(2, 1)
  for _ in 0..2 { group.report(0, :timeout(2)) }
  expect group.coordinator().cause(2) == none and group.work()
  expect group.coordinator().cause(2) == :timed_out([])

  expect group.begin_run(3, -1) fails :bad_patience
  group.begin_run(3, 0)
  group.settle()
  expect group.referee.outcomes == Map.of_pairs([(1, Outcome.commit), (2, :abort), (3, :commit)])
}

test "with no patience, a store that's staging gives up at the first question" (seed: u64) {
  var group = run_1_begun(seed, patience: 0)
  group.work_skipping(chore => chore == Chore { address: 3, action: :prepare(1) })
  _ = group.time_out(1, run: 1)
  group.work_losing(message => message.kind is :done)
  expect group.coordinator().cause(1) == :given_up(3)
  expect group.coordinator().cause(2) == none
  group.expect_ending(run: 1, outcome: :abort)
}
