// Tests how the news of a refusal gets around.
import /twophase { Refusal }
import ./simulator/group { Chore, Group }
import ./simulator/run_1 { run_1_begun, run_1_staging_at_store_2 }

test "a store that restarts with its refusal unconfirmed ends the run with no timeout" (seed: u64) {
  var group = run_1_staging_at_store_2(seed, patience: 0)
  cause = group.refuse(2, each(Refusal.canceled, :voted_no, :gave_up), run: 1)
  group.crash_after_writing(2)
  while group.work() {}

  expect group.referee.causes.get(1) == cause
  group.expect_all_released()
}

test "a refusal on a store's disk needs no timeout, however that store restarts" (seed: u64) {
  var group = Group.new(seed, each(1, 3, 5))
  group.begin_run(1, each(0, 2))
  store = 1 + group.rng.below(group.store_count)
  staging = Chore { address: store, action: :prepare(1) }
  while not group.chores.has(staging) { expect group.work() }

  group.chores.retain(chore => chore != staging)
  for _ in 0..group.rng.below(20) { _ = group.work() }
  cause = group.refuse(store, each(Refusal.canceled, :voted_no, :gave_up), run: 1)

  // Each crash may come at any point from the write to the release.
  for _ in 0..1 + group.rng.below(3) {
    for _ in 0..group.rng.below(12) { _ = group.work() }
    group.crash_after_writing(store)
  }

  while group.work() {}
  expect group.referee.causes.get(1) == cause
  group.expect_all_released()
}

test "the coordinator learns of a refusal from the peers of a store that's down" (seed: u64) {
  (patience, refusal) = each((359, Refusal.canceled), (0, :voted_no), (0, :gave_up))
  var group = run_1_staging_at_store_2(seed, patience)
  cause = group.refuse(2, refusal, run: 1)
  group.work_losing(message => message.to == 2 or message.from == 2 and message.to == 0)
  expect group.coordinator().cause(1) == cause

  for store in [1, 3] { _ = group.time_out(store, run: 1) }
  group.work_cutting_off(2)
  expect group.coordinator().waiting_for(1) == [2]

  group.crash(2)
  while group.work() {}
  group.expect_all_released()
}

test "a coordinator that was cut off learns of a cancel at a peer's next timeout" (seed: u64) {
  var group = run_1_staging_at_store_2(seed, patience: 359)
  _ = group.cancel(2, 1)
  group.work_cutting_off(0)
  for store in [1, 3] { expect group.machines[store].finished.has(1) }
  expect group.coordinator().stage(1) == :voting

  _ = group.time_out(1, run: 1)
  group.work_cutting_off(2)
  expect group.coordinator().cause(1) == :canceled(2)
  group.expect_ending(run: 1, outcome: :abort)
}

test "stores that pass on the coordinator's cancel aren't blamed for it" (seed: u64) {
  var group = run_1_begun(seed, patience: 5)
  group.work_skipping(chore => chore == Chore { address: 3, action: :prepare(1) })
  _ = group.cancel(0, 1)
  group.work_losing(message => message.to > 1)

  _ = group.time_out(2, run: 1)
  group.work_losing(message => message.to == 3 or message.from == 2 and message.to == 0)
  expect group.machines[2].finished.has(1) and not group.machines[3].finished.has(1)

  group.crash(2)
  group.work_cutting_off(3)
  expect group.coordinator().cause(1) == :canceled(0)
  group.expect_ending(run: 1, outcome: :abort)
  for store in [1, 2] { expect group.referee.sent_by(store, :no, 1) == [] }
}

test "the news of a refusal reaches the coordinator by any route" (seed: u64) {
  var group = Group.new(seed, 4)
  group.begin_run(1, each(0, 2))

  // It only passes from each of these to the next, and from the last to the coordinator.
  var route: List<Int> = [1, 2, 3, 4]
  group.rng.shuffle(edit route)
  route.truncate(each(1..=4))
  group.work_skipping(chore => chore == Chore { address: route[0], action: :prepare(1) })
  cause = group.refuse(route[0], each(Refusal.canceled, :voted_no, :gave_up), run: 1)
  group.work_losing(_ => true)

  for at in 1..route.size {
    _ = group.time_out(route[at], run: 1)
    link = [route[at - 1], route[at]]
    group.work_losing(message => not link.has(message.from) or not link.has(message.to))
  }

  _ = group.time_out(route[route.size - 1], run: 1)
  group.work_losing(message => message.to != 0)
  expect group.coordinator().cause(1) == cause
  group.expect_ending(run: 1, outcome: :abort)
}

test "of two refusals, the cause is the one whose news arrives first" (seed: u64) {
  var group = run_1_begun(seed, patience: 5)
  group.work_skipping(chore => chore.address != 3 and chore.action is :prepare(_))
  expect group.coordinator().waiting_for(1) == [1, 2]

  _ = group.refuse(1, :canceled, run: 1)
  _ = group.refuse(2, :voted_no, run: 1)
  group.work_losing(message => (message.from, message.to) is not ((2, 3) | (3, 0)))
  expect group.coordinator().cause(1) == :refused(2)

  expect group.machines[0].node.report(:received(group.referee.sent_by(1, :no, 1)[0])) == []
  expect group.coordinator().cause(1) == :refused(2)
  group.expect_ending(run: 1, outcome: :abort)
}
