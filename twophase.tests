// Tests whole groups, on the simulator in tests/simulator.
import ./tests/simulator/group { Chore, Group }

// Tries to cancel one of the latest runs, or the next, at any node.
fn Group.try_to_cancel(edit self) {
  run = max(1, @coordinator().highest_run() + 1 - @rng.below(4))
  address = @rng.below(@machines.size)
  if not @is_running(address) { return }

  _ = @cancel(address, run) catch problem {
    @referee.expect_fair_problem(@machines[address], run, problem)
  }
}

fn Group.only_run(self) -> Int {
  [run] = @referee.logged_runs.keys() else panic("this test has one run")
  run
}

// What may happen to a group. Each chance is for one step.
data Faults {
  // The chance of a crash, a timeout, or a message that's lost or repeated.
  mishap_chance: F64,
  // The chance that somebody tries to cancel a run.
  cancel_chance: F64 = 0.0,
  // The chance that a store is lost for good.
  loss_chance: F64 = 0.0,
  // If this is set, the coordinator is restarted with any number of stores up to it.
  most_stores: Int? = none,
  // Each run has a patience of up to this.
  most_patience: Int = 0,
}

// Works through random faults, and then expects every run to end once they've stopped.
fn Group.endure(edit self, faults: Faults) {
  // Copies of messages, which may turn up again at any time, even after their runs are released.
  var echoes = List<Chore>()
  for _ in 0..max(300, 100 * (faults.most_stores else @store_count)) {
    if @chores.all(chore => chore.action is :set_timer(_)) or @rng.chance(0.02) {
      has_every_store = @lost_stores().all(lost => lost > @store_count)
      if @referee.logged_runs.size < 12 and has_every_store { @begin_next(faults.most_patience) }
    }

    for chore in @chores {
      if chore.action is :send(_) { echoes.push_unique(chore) }
    }

    if faults.most_stores is some(most) { @change_stores(most) }
    if faults.cancel_chance > 0.0 and @rng.chance(faults.cancel_chance) { @try_to_cancel() }
    if faults.loss_chance > 0.0 { @lose_stores(faults.loss_chance) }
    if @rng.chance(faults.mishap_chance) { @have_mishap(echoes) } else { _ = @work() }
  }

  @start_needed_stores()
  @replace_lost_stores()
  @settle()
  @expect_all_released()

  @chores = echoes
  @settle()
  @expect_all_released()
}

fn Group.have_mishap(edit self, echoes: [Chore]) {
  match @rng.below(5) {
    0 => @crash(@rng.below(@machines.size))
    1 => if @rng.choice(echoes) is some(echo) { @chores.push(echo) }
    2 => if @chores.find_where(chore => chore.action is :send(_)) is some(at) {
      _ = @chores.swap_remove(at)
    }
    // A timeout is safe at any moment, even for a run that has no timer or hasn't begun.
    3 => {
      run = max(1, (@referee.logged_runs.keys().max() else 0) + 2 - @rng.below(4))
      address = @rng.below(@machines.size)
      if @is_running(address) { @report(address, :timeout(run)) }
    }
    else => if @chores.find_where(chore => chore.action is :set_timer(_)) is some(at) {
      @carry_out(at)
    }
  }
}

// Now and then, changes the coordinator's number. Stores are started and stopped some time later.
fn Group.change_stores(edit self, most: Int) {
  if @rng.chance(0.01) { @restart_with(1 + @rng.below(most)) }
  if @rng.chance(0.1) { @start_needed_stores() }
  for store in 1..@machines.size {
    if @rng.chance(0.2) and @may_stop(store) {
      @chores.retain(chore => chore.address != store or chore.action is :send(_))
      @machines[store].is_stopped = true
    }
  }
}

// Whether the coordinator has an open run with this store, or would give it the next one.
fn Group.needs(self, store: Int) -> Bool {
  store <= @store_count
    or @machines[0].node.open_runs().any(run => store <= @referee.stores_in(run))
}

// As README.md says, a retired store may be stopped once neither it nor the coordinator has one of
// its runs open.
fn Group.may_stop(self, store: Int) -> Bool {
  not @needs(store)
    and @machines[store].node.open_runs().is_empty()
    and @chores.all(chore => chore.address != store or chore.action is :send(_) | :set_timer(_))
}

fn Group.start_needed_stores(edit self) {
  while @needs(@machines.size) { @add_store() }
  for store in 1..@machines.size {
    if @machines[store].is_stopped and @needs(store) { @crash(store) }
  }
}

test "with no faults, every run is posted without waiting for a timer" (seed: u64) {
  var group = Group.new(seed, each(1, 3, 6))
  for _ in 0..4 { group.begin_next() }
  while group.work() {}

  expect group.referee.outcomes.values() == [:commit, :commit, :commit, :commit]
  group.expect_all_released()
}

test "the rules hold through any faults, and every run ends once they stop" (seed: u64) {
  var group = Group.new(seed, each(1, 2, 3, 5), refusal_chance: 0.05)
  group.endure(Faults { mishap_chance: each(0.05, 0.2, 0.5) })

  // So filling that number in is all it takes to understand a node that has the older library.
  expect group.referee.sent.all(message => message.store_count == group.store_count)
}

test "they hold while stores are added, retired and brought back" (seed: u64) {
  var group = Group.new(seed, each(1, 3), refusal_chance: 0.05)
  group.endure(Faults { mishap_chance: each(0.05, 0.2, 0.5), most_stores: 5 })
}

test "they hold whatever patience each run has" (seed: u64) {
  var group = Group.new(seed, each(1, 3), refusal_chance: 0.05)
  var faults = Faults { mishap_chance: each(0.2, 0.5), most_patience: 3 }
  if each(false, true) { faults.most_stores = 4 }
  group.endure(faults)
}

test "they hold while runs are canceled at any node, at any moment" (seed: u64) {
  var group = Group.new(seed, each(1, 3))
  var faults = Faults { mishap_chance: each(0.2, 0.5), cancel_chance: 0.2, most_patience: 3 }
  if each(false, true) { (faults.most_stores, group.refusal_chance) = (4, 0.05) }
  group.endure(faults)
}

test "they hold while nodes are upgraded one at a time to say who refused" (seed: u64) {
  var group = Group.new(seed, 3, refusal_chance: 0.05)
  for edit machine in group.machines { machine.is_older = true }
  group.endure(Faults { mishap_chance: 0.2, cancel_chance: 0.2, most_patience: 3 })
}

test "one cancel ends its run at every node without a timer, and no other run" (seed: u64) {
  var group = Group.new(seed, 3)
  for run in 1..=2 { group.begin_run(run, Int.max_value()) }
  address = each(0..=3)
  while not group.machines[address].node.open_runs().has(1) { expect group.work() }

  // It may come at any moment until the coordinator has every yes, or the store has sent its own.
  for _ in 0..group.rng.below(40) { _ = group.work() }
  is_late = if address == 0 {
    group.machines[0].asked.has(:write(Record { kind: :committed, run: 1, store_count: 3 }))
  } else {
    not group.referee.sent_by(address, :yes, 1).is_empty()
  }

  if is_late { expect group.cancel(address, 1) fails _ } else { _ = group.cancel(address, 1) }
  while group.work() {}
  outcome: Outcome = if is_late { :commit } else { :abort }
  expect group.referee.outcomes == Map.of_pairs([(1, outcome), (2, :commit)])
  group.expect_all_released()
}

test "lost messages and stores' restarts don't abandon runs that have the patience" (seed: u64) {
  var group = Group.new(seed, 3)
  for run in 1..=3 { group.begin_run(run, Int.max_value()) }
  for _ in 0..300 {
    if group.chores.is_empty() { break }
    if group.rng.chance(0.05) { group.crash(1 + group.rng.below(3)) }

    at = group.rng.below(group.chores.size)
    if group.chores[at].action is :send(_) and group.rng.chance(0.3) {
      _ = group.chores.swap_remove(at)
    } else {
      group.carry_out(at)
    }
  }

  group.settle()
  expect group.referee.outcomes.values() == [:commit, :commit, :commit]
  group.expect_all_released()
}

test "a store in doubt learns the outcome from a peer while the coordinator is down" (seed: u64) {
  var group = Group.new(seed, each(3, 6))
  group.begin_next()
  while group.referee.outcomes.is_empty() { expect group.work() }

  // The coordinator tells only one store, and is never heard from again.
  told = each(1..=group.store_count)
  group.chores.retain(chore => chore.address != 0)
  commit = Message {
    kind: :commit,
    run: group.only_run(),
    from: 0,
    to: told,
    store_count: group.store_count,
  }

  group.report(told, :received(commit))
  group.work_cutting_off(0)
  group.fire_timers()
  group.work_cutting_off(0)

  expect group.referee.outcomes.values() == [:commit]
  for store in 1..=group.store_count {
    expect group.machines[store].finished == group.referee.logged_runs
  }
}

// This store has no timer of its own, so nothing but the coordinator's reminder can reach it.
test "a store that missed a whole run is told its outcome once it's back" (seed: u64) {
  var group = Group.new(seed, each(3, 6))
  absent = each(1..=group.store_count)
  group.begin_next()
  group.work_cutting_off(absent)
  group.fire_timers()
  group.work_cutting_off(absent)
  for address, machine in group.machines {
    expect machine.finished.has(group.only_run()) == (address != absent)
  }

  group.settle()
  expect group.referee.outcomes.values() == [:abort]
  group.expect_all_released()
}

// ---- When the number of stores changes ----

// Three stores have promised run 1, and it's committed, but none has heard.
fn run_1_in_doubt(seed: u64) -> Group {
  var group = Group.new(seed, 3)
  group.begin_run(1)
  group.work_losing(message => message.kind is :commit)
  group.referee.sent.clear()
  group
}

test "a store in doubt doesn't ask a store that isn't in the run" (seed: u64) {
  var group = Group.new(seed, 2)
  group.add_store()
  group.begin_run(1)
  group.work_losing(message => message.kind is :commit and message.to == 2)
  if each(false, true) { group.crash(2) } else { group.report(2, :timeout(1)) }
  expect group.referee.recipients(2, :ask, 1) == [0, 1]

  group.settle()
  expect group.referee.outcomes.values() == [:commit]
  group.expect_all_released()
  expect group.machines[3].asked.is_empty()
}

test "a retired store finishes the run that it promised, and has no part in the next" (seed: u64) {
  var group = run_1_in_doubt(seed)
  group.restart_with(2)
  expect group.referee.recipients(0, :commit, 1) == [1, 2, 3]

  group.begin_run(2)
  group.work_cutting_off(3)
  for store in 1..=2 { expect group.machines[store].finished == Set.of([1, 2]) }
  for address in 0..=3 {
    expect not group.machines[address].has_asked_to_write(:released)
  }

  group.settle()
  expect group.referee.outcomes.values() == [:commit, :commit]
  expect group.machines[3].finished == Set.of([1])
  group.expect_all_released()
}

test "a new store has no part in an open run, and a full part in the next" (seed: u64) {
  var group = run_1_in_doubt(seed)
  group.restart_with(4)
  while group.work() {}
  group.expect_all_released()
  expect group.referee.sent.all(message => message.to != 4)

  group.add_store()
  group.begin_run(2)
  late = each(1..=4)
  group.work_losing(message => message.kind is :yes and message.from == late)
  expect group.referee.recipients(0, :prepare, 2) == [1, 2, 3, 4]
  expect not group.machines[0].has_asked_to_write(:committed)

  group.report(1, :timeout(2))
  expect group.referee.recipients(1, :ask, 2) == [0, 2, 3, 4]

  group.report(0, :received(group.referee.sent_by(late, :yes, 2)[0]))
  group.settle()
  expect group.referee.outcomes.values() == [:commit, :commit]
  group.expect_all_released()
}

test "a restart with fewer stores abandons an open run at all of its own" (seed: u64) {
  var group = Group.new(seed, 3)
  group.begin_run(1)
  group.work_losing(message => message.kind is :prepare and message.to != 3)
  expect group.machines[3].has_asked_to_write(:promised)

  group.restart_with(1)
  late = each(1..=3)
  group.work_losing(message => message.kind is :done and message.from == late)
  for machine in group.machines { expect machine.finished.has(1) }
  expect not group.machines[0].has_asked_to_write(:released)

  group.settle()
  expect group.referee.outcomes.values() == [:abort]
  group.expect_all_released()
}

test "a retired store is told of a release that it missed, and can come back" (seed: u64) {
  var group = Group.new(seed, 3)
  group.begin_run(1)
  group.work_losing(message => message.kind is :release and message.to == 3)
  group.restart_with(2)
  group.begin_run(2)
  while group.work() {}
  expect group.machines[0].node.open_runs() == [] and group.machines[3].node.open_runs() == [1]

  group.report(3, :timeout(1))
  while group.work() {}
  group.expect_all_released()

  if each(false, true) { group.crash(3) }
  group.restart_with(3)
  group.begin_run(3)
  while group.work() {}
  expect group.referee.outcomes.values() == [:commit, :commit, :commit]
  group.expect_all_released()

  late_copy = group.referee.sent_by(0, :prepare, 1)[2]
  expect late_copy.to == 3
  expect group.machines[3].node.report(:received(late_copy)) == []
}

test "a run whose `begun` record was lost can be begun again with other stores" (seed: u64) {
  var group = Group.new(seed, 3)
  group.begin_run(1)
  group.chores.clear()
  group.restart_with(2)
  group.begin_run(1)
  group.work_cutting_off(3)

  expect group.referee.outcomes.values() == [:commit]
  group.expect_all_released()
  expect group.referee.sent.all(message => message.to != 3)
}

test "a retired store that never heard of its run is still needed to release it" (seed: u64) {
  var group = Group.new(seed, 3)
  group.begin_run(1)
  group.work_cutting_off(3)
  group.restart_with(2)
  group.work_cutting_off(3)
  expect group.machines[3].node.open_runs() == [] and group.machines[0].node.open_runs() == [1]

  group.settle()
  group.expect_all_released()
}

test "logs from before records had a number of stores can be carried over" (seed: u64) {
  // Run 1 is released, though store 3 missed that. Run 2 is committed, and only store 1 has heard.
  // Only store 3 has promised run 3.
  old_logs: List<List<(RecordKind, Int)>> = [
    [(:released, 1), (:begun, 2), (:committed, 2), (:begun, 3)],
    [(:released, 1), (:promised, 2), (:committed, 2)],
    [(:committed, 1), (:released, 1), (:promised, 2)],
    [(:promised, 1), (:committed, 1), (:promised, 2), (:promised, 3)],
  ]

  var group = Group.new(seed, 3)
  for address, log in old_logs {
    group.machines[address].finished.add(1)
    for (kind, run) in log {
      group.machines[address].disk.push(Record { kind, run, store_count: 3 })
      group.referee.store_counts[run] = 3
      group.referee.logged_runs.add(run)
      if address > 0 and run < 3 { group.referee.yes_votes.add((address, run)) }
    }
  }

  group.restart_with(each(2, 3, 4))
  for store in 1..=3 { group.crash(store) }
  group.settle()
  expect group.referee.outcomes == Map.of_pairs([(1, Outcome.commit), (2, :commit), (3, :abort)])
  group.expect_all_released()
}

// ---- Patience, and why a run was abandoned ----

fn run_1_begun(seed: u64, patience: Int) -> Group {
  var group = Group.new(seed, 3)
  group.begin_run(1, patience)
  group
}

fn asks_for_run_1_votes(stores: [Int], patience: Int) -> List<Action> {
  stores.map(to => {
    Action.send(Message { kind: :prepare, run: 1, from: 0, to, store_count: 3, patience })
  }) + [:set_timer(1)]
}

fn Group.expect_untouched(self, store: Int) {
  expect @machines[store].node.open_runs() == [] and @machines[store].asked.is_empty()
  expect @referee.sent.all(message => message.from != store)
}

test "a store that missed its `prepare` ignores a patient question, and is asked again" (
  seed: u64,
) {
  var group = run_1_begun(seed, patience: 2)
  group.work_cutting_off(3)
  expect group.coordinator().waiting_for(1) == [3]

  _ = group.time_out(1, run: 1)
  while group.work() {}
  expect group.referee.recipients(1, :ask, 1) == [0, 2, 3]
  group.expect_untouched(3)

  expect group.time_out(0, run: 1) == asks_for_run_1_votes([3], patience: 2)
  while group.work() { expect group.coordinator().cause(1) == none }
  group.expect_all_released()
  group.expect_ending(run: 1, outcome: :commit)
}

test "a run outlasts a lost yes, and a store that restarts while it's staging" (seed: u64) {
  var group = run_1_begun(seed, patience: 2)
  group.work_skipping(chore => {
    chore == Chore { address: 3, action: :prepare(1) }
      or chore.action is :send(Message { kind: :yes, from: 1, .. })
  })

  for _ in 0..2 { expect group.time_out(3, run: 1) == [:set_timer(1)] }
  expect group.time_out(0, run: 1) == asks_for_run_1_votes([1, 3], patience: 2)

  // The group fails the test if a store asks for the same write or staging twice.
  group.referee.sent.clear()
  while group.work() {}
  expect group.referee.sent == [Message { kind: :yes, run: 1, from: 1, to: 0, store_count: 3 }]

  group.crash(3)
  expect group.time_out(0, run: 1) == asks_for_run_1_votes([3], patience: 2)
  while group.work() {}
  group.expect_all_released()
  group.expect_ending(run: 1, outcome: :commit)
}

test "a run times out once its patience is spent, and a restart replaces that cause" (seed: u64) {
  var group = run_1_begun(seed, patience: 2)
  for _ in 0..2 {
    group.work_losing(message => message.to > 1)
    expect group.time_out(0, run: 1) == asks_for_run_1_votes([2, 3], patience: 2)
    expect group.coordinator().cause(1) == none
  }

  _ = group.time_out(0, run: 1)
  expect group.coordinator().cause(1) == :timed_out([2, 3])
  expect group.coordinator().waiting_for(1) == [1, 2, 3]
  group.work_losing(message => message.to > 1)
  expect group.coordinator().waiting_for(1) == [2, 3]

  group.crash(0)
  expect group.coordinator().cause(1) == :restart
  expect group.coordinator().waiting_for(1) == [1, 2, 3]
  group.expect_ending(run: 1, outcome: :abort)
}

test "a store gives up only at the question of a peer that's out of patience" (seed: u64) {
  var group = run_1_begun(seed, patience: 1)
  group.work_cutting_off(3)
  for question in 1..=3 {
    if question == 2 { group.crash(1) } else { _ = group.time_out(1, run: 1) }
    group.work_cutting_off(0)
    expect group.referee.recipients(1, :ask, 1).count(to => to == 3) == question
    group.expect_untouched(3)
  }

  _ = group.time_out(1, run: 1)
  group.work_cutting_off(0)
  for store in 1..=3 { expect group.machines[store].finished.has(1) }

  expect group.time_out(0, run: 1) == asks_for_run_1_votes([3], patience: 1)
  group.work_losing(message => message.kind is :done)
  expect group.coordinator().cause(1) == :given_up(3)
  group.expect_ending(run: 1, outcome: :abort)
}

test "after every store restarts, only the one that refused says no" (seed: u64) {
  var group = run_1_begun(seed, patience: 5)
  group.work_skipping(chore => {
    chore == Chore { address: 2, action: :prepare(1) }
      or chore.action is :send(Message { to: 0 | 3, .. })
  })

  expect group.machines[1].has_asked_to_write(:promised)
  group.vote(2, 1, :no)
  group.work_cutting_off(0)
  for store in 1..=3 {
    expect group.machines[store].finished.has(1)
    group.crash(store)
  }

  group.referee.sent.clear()
  expect group.time_out(0, run: 1) == asks_for_run_1_votes([1, 2, 3], patience: 5)
  group.work_losing(message => message.kind is :done)
  expect group.referee.sent.filter(message => message.kind is :yes | :no)
    == [Message { kind: :no, run: 1, from: 2, to: 0, store_count: 3, refusal: :voted_no }]
  expect group.coordinator().cause(1) == :refused(2)
  group.expect_ending(run: 1, outcome: :abort)
}

test "timeouts before `begun` is confirmed use up a run's patience" (seed: u64) {
  var group = run_1_begun(seed, patience: 1)
  expect group.time_out(0, run: 1) == []
  while group.work() {}
  expect group.referee.recipients(0, :prepare, 1) == [1, 2, 3]

  group.begin_run(2, 1)
  for _ in 0..2 { group.report(0, :timeout(2)) }
  expect group.coordinator().cause(2) == none and group.work()
  expect group.coordinator().cause(2) == :timed_out([])

  expect group.begin_run(3, -1) fails :bad_patience
  group.begin_run(3, 0)
  group.settle()
  expect group.referee.outcomes == Map.of_pairs([(1, Outcome.commit), (2, :abort), (3, :commit)])
}

test "with no patience, a store that's staging gives up at the first question" (seed: u64) {
  var group = run_1_begun(seed, patience: 0)
  group.work_skipping(chore => chore == Chore { address: 3, action: :prepare(1) })
  _ = group.time_out(1, run: 1)
  group.work_losing(message => message.kind is :done)
  expect group.coordinator().cause(1) == :given_up(3)
  expect group.coordinator().cause(2) == none
  group.expect_ending(run: 1, outcome: :abort)
}

// ---- Canceling ----

fn abandons_run_1() -> List<Action> {
  [1, 2, 3].map(to => Action.send(Message { kind: :abort, run: 1, from: 0, to, store_count: 3 }))
    + [:abort(1), :set_timer(1)]
}

test "one cancel abandons a patient run that's waiting for a store that's cut off" (seed: u64) {
  var group = run_1_begun(seed, patience: 359)
  group.work_cutting_off(3)
  expect group.coordinator().waiting_for(1) == [3]

  group.referee.sent.clear()
  expect group.cancel(0, 1) == abandons_run_1()
  expect group.coordinator().cause(1) == :canceled(0)
  group.work_cutting_off(3)
  for store in 1..=3 { expect group.machines[store].finished.has(1) == (store != 3) }

  group.expect_ending(run: 1, outcome: :abort)
  expect group.referee.sent_by(0, :prepare, 1) == []
}

test "a run that's canceled before `begun` is confirmed asks for no vote" (seed: u64) {
  var group = run_1_begun(seed, patience: 5)
  expect group.cancel(0, 1) == []
  expect group.work()
  expect group.chores.map(chore => chore.action) == abandons_run_1()
  expect group.coordinator().cause(1) == :canceled(0)

  group.crash(0)
  expect group.coordinator().cause(1) == :restart
  group.expect_ending(run: 1, outcome: :abort)
  expect group.referee.sent_by(0, :prepare, 1) == []
}

// The coordinator has the yes of stores 1 and 3. Store 2 was staging, and has canceled the run.
fn run_1_canceled_at_store_2(seed: u64) -> Group {
  var group = run_1_staging_at_store_2(seed, patience: 5)
  expect group.cancel(2, 1)
    == [:write(Record { kind: :aborted, refusal: :canceled, run: 1, store_count: 3 })]

  // Its program votes yes before the record is confirmed.
  chores = group.chores
  group.vote(2, 1, :yes)
  expect group.chores == chores and group.referee.sent.all(message => message.from != 2)
  group
}

test "a store that's staging cancels a run, and the cause names it" (seed: u64) {
  var group = run_1_canceled_at_store_2(seed)
  group.work_losing(message => message.kind is :done)
  for store in 1..=3 { expect group.machines[store].finished.has(1) }
  expect group.coordinator().cause(1) == :canceled(2)
  group.expect_ending(run: 1, outcome: :abort)
}

test "a store's cancel reaches its peers, and is repeated after a restart" (seed: u64) {
  var group = run_1_canceled_at_store_2(seed)
  group.work_cutting_off(0)
  for store in 1..=3 { expect group.machines[store].finished.has(1) }

  group.crash(2)
  group.referee.sent.clear()
  expect group.time_out(0, run: 1) == asks_for_run_1_votes([2], patience: 5)
  group.work_losing(message => message.kind is :done)
  expect group.referee.sent.filter(message => message.kind is :yes | :no)
    == [Message { kind: :no, run: 1, from: 2, to: 0, store_count: 3, refusal: :canceled }]
  expect group.coordinator().cause(1) == :canceled(2)
  group.expect_ending(run: 1, outcome: :abort)
}

test "canceling a run that a store has refused does nothing, and leaves its cause" (seed: u64) {
  var group = run_1_begun(seed, patience: each(0, 5))
  group.work_skipping(chore => {
    chore == Chore { address: 2, action: :prepare(1) }
      or chore.action is :send(Message { to: 3, .. })
  })

  group.vote(2, 1, :no)
  group.work_cutting_off(3)
  for address in 0..=2 {
    expect group.machines[address].finished.has(1)
    expect group.cancel(address, 1) == []
  }

  expect group.coordinator().cause(1) == :refused(2)
  group.expect_ending(run: 1, outcome: :abort)
}

test "a cancel of a run that a node doesn't have open is refused, and leaves no trace" (seed: u64) {
  var group = run_1_begun(seed, patience: 0)
  group.expect_ending(run: 1, outcome: :commit)
  for address in 0..=1 {
    expect group.cancel(address, 0) fails :bad_run
    for run in [1, 2] { expect group.cancel(address, run) fails :not_open }
  }

  group.begin_run(2, 1)
  group.work_cutting_off(3)
  expect group.cancel(3, 2) fails :not_open

  group.report(0, :timeout(2))
  expect group.referee.recipients(0, :prepare, 2) == [1, 2, 3, 3]
  while group.work() {}
  expect group.referee.outcomes.values() == [:commit, :commit]
  group.expect_all_released()
}

test "canceling one run leaves another that's waiting for the same store" (seed: u64) {
  var group = run_1_begun(seed, patience: 2)
  group.begin_run(2, 2)
  group.work_skipping(chore => chore.address == 3 and chore.action is :prepare(_))
  for run in [1, 2] { expect group.coordinator().waiting_for(run) == [3] }

  expect group.cancel(0, 1) == abandons_run_1()
  group.vote(3, 2, :yes)
  while group.work() {}
  expect group.referee.outcomes == Map.of_pairs([(1, Outcome.abort), (2, :commit)])
  group.expect_all_released()
}

test "a crash can still abandon a run that it was too late to cancel" (seed: u64) {
  var group = run_1_begun(seed, patience: 0)
  committed = Record { kind: :committed, run: 1, store_count: 3 }
  group.work_skipping(chore => chore.action == :write(committed))
  expect group.coordinator().stage(1) == :saving_commit
  expect group.cancel(0, 1) fails :too_late

  outcome = each(Outcome.all)
  if outcome is :commit { group.save(0, committed) }
  group.crash(0)
  expect group.coordinator().cause(1) == if outcome is :abort { Cause.restart } else { none }
  group.expect_ending(run: 1, outcome: outcome)
}

test "a store that restarts while it's staging can cancel once it's asked again" (seed: u64) {
  var group = run_1_staging_at_store_2(seed, patience: 5)
  group.crash(2)
  expect group.cancel(2, 1) fails :not_open

  expect group.time_out(0, run: 1) == asks_for_run_1_votes([2], patience: 5)
  expect group.work() and group.chores.has(Chore { address: 2, action: :prepare(1) })
  _ = group.cancel(2, 1)
  while group.work() {}
  expect group.referee.outcomes.values() == [:abort] and group.referee.causes.get(1) == :canceled(2)
  group.expect_all_released()
}

// ---- How the news of a refusal gets around ----

// The coordinator has the yes of stores 1 and 3, and store 2 is staging.
fn run_1_staging_at_store_2(seed: u64, patience: Int) -> Group {
  var group = run_1_begun(seed, patience)
  group.work_skipping(chore => chore == Chore { address: 2, action: :prepare(1) })
  expect group.coordinator().waiting_for(1) == [2]
  group
}

test "a store that restarts with its refusal unconfirmed ends the run with no timeout" (seed: u64) {
  var group = run_1_staging_at_store_2(seed, patience: 0)
  cause = group.refuse(2, each(Refusal.canceled, :voted_no, :gave_up), run: 1)
  group.crash_after_writing(2)
  while group.work() {}

  expect group.referee.causes.get(1) == cause
  group.expect_all_released()
}

test "a refusal on a store's disk needs no timeout, however that store restarts" (seed: u64) {
  var group = Group.new(seed, each(1, 3, 5))
  group.begin_run(1, each(0, 2))
  store = 1 + group.rng.below(group.store_count)
  staging = Chore { address: store, action: :prepare(1) }
  while not group.chores.has(staging) { expect group.work() }

  group.chores.retain(chore => chore != staging)
  for _ in 0..group.rng.below(20) { _ = group.work() }
  cause = group.refuse(store, each(Refusal.canceled, :voted_no, :gave_up), run: 1)

  // Each crash may come at any point from the write to the release.
  for _ in 0..1 + group.rng.below(3) {
    for _ in 0..group.rng.below(12) { _ = group.work() }
    group.crash_after_writing(store)
  }

  while group.work() {}
  expect group.referee.causes.get(1) == cause
  group.expect_all_released()
}

test "the coordinator learns of a refusal from the peers of a store that's down" (seed: u64) {
  (patience, refusal) = each((359, Refusal.canceled), (0, :voted_no), (0, :gave_up))
  var group = run_1_staging_at_store_2(seed, patience)
  cause = group.refuse(2, refusal, run: 1)
  group.work_losing(message => message.to == 2 or message.from == 2 and message.to == 0)
  expect group.coordinator().cause(1) == cause

  for store in [1, 3] { _ = group.time_out(store, run: 1) }
  group.work_cutting_off(2)
  expect group.coordinator().waiting_for(1) == [2]

  group.crash(2)
  while group.work() {}
  group.expect_all_released()
}

test "a coordinator that was cut off learns of a cancel at a peer's next timeout" (seed: u64) {
  var group = run_1_staging_at_store_2(seed, patience: 359)
  _ = group.cancel(2, 1)
  group.work_cutting_off(0)
  for store in [1, 3] { expect group.machines[store].finished.has(1) }
  expect group.coordinator().stage(1) == :voting

  _ = group.time_out(1, run: 1)
  group.work_cutting_off(2)
  expect group.coordinator().cause(1) == :canceled(2)
  group.expect_ending(run: 1, outcome: :abort)
}

test "stores that pass on the coordinator's cancel aren't blamed for it" (seed: u64) {
  var group = run_1_begun(seed, patience: 5)
  group.work_skipping(chore => chore == Chore { address: 3, action: :prepare(1) })
  _ = group.cancel(0, 1)
  group.work_losing(message => message.to > 1)

  _ = group.time_out(2, run: 1)
  group.work_losing(message => message.to == 3 or message.from == 2 and message.to == 0)
  expect group.machines[2].finished.has(1) and not group.machines[3].finished.has(1)

  group.crash(2)
  group.work_cutting_off(3)
  expect group.coordinator().cause(1) == :canceled(0)
  group.expect_ending(run: 1, outcome: :abort)
  for store in [1, 2] { expect group.referee.sent_by(store, :no, 1) == [] }
}

test "the news of a refusal reaches the coordinator by any route" (seed: u64) {
  var group = Group.new(seed, 4)
  group.begin_run(1, each(0, 2))

  // It only passes from each of these to the next, and from the last to the coordinator.
  var route: List<Int> = [1, 2, 3, 4]
  group.rng.shuffle(edit route)
  route.truncate(each(1..=4))
  group.work_skipping(chore => chore == Chore { address: route[0], action: :prepare(1) })
  cause = group.refuse(route[0], each(Refusal.canceled, :voted_no, :gave_up), run: 1)
  group.work_losing(_ => true)

  for at in 1..route.size {
    _ = group.time_out(route[at], run: 1)
    link = [route[at - 1], route[at]]
    group.work_losing(message => not link.has(message.from) or not link.has(message.to))
  }

  _ = group.time_out(route[route.size - 1], run: 1)
  group.work_losing(message => message.to != 0)
  expect group.coordinator().cause(1) == cause
  group.expect_ending(run: 1, outcome: :abort)
}

test "of two refusals, the cause is the one whose news arrives first" (seed: u64) {
  var group = run_1_begun(seed, patience: 5)
  group.work_skipping(chore => chore.address != 3 and chore.action is :prepare(_))
  expect group.coordinator().waiting_for(1) == [1, 2]

  _ = group.refuse(1, :canceled, run: 1)
  _ = group.refuse(2, :voted_no, run: 1)
  group.work_losing(message => (message.from, message.to) is not ((2, 3) | (3, 0)))
  expect group.coordinator().cause(1) == :refused(2)

  expect group.machines[0].node.report(:received(group.referee.sent_by(1, :no, 1)[0])) == []
  expect group.coordinator().cause(1) == :refused(2)
  group.expect_ending(run: 1, outcome: :abort)
}

// ---- When a store is lost for good ----

fn Group.lost_stores(self) -> List<Int> {
  var stores = List<Int>()
  for address, machine in @machines {
    if machine.is_lost { stores.push(address) }
  }

  stores
}

// Now and then, loses a store. Each one is written off and replaced some time later.
fn Group.lose_stores(edit self, chance: F64) {
  if @rng.chance(chance) { @lose(1 + @rng.below(@machines.size - 1)) }
  for store in @lost_stores() {
    if @rng.chance(0.2) { @write_off(store) }
    if @rng.chance(0.2) and @is_written_off(store) { @replace(store) }
  }
}

fn Group.replace_lost_stores(edit self) {
  for _ in 0..10_000 {
    for store in @lost_stores() {
      @write_off(store)
      if @is_written_off(store) { @replace(store) }
    }

    if @lost_stores().is_empty() { return }
    if not @work() and not @chores.is_empty() { @carry_out(0) }
  }

  panic("a lost store was never written off")
}

test "the rules hold while any stores are lost, written off and replaced" (seed: u64) {
  var group = Group.new(seed, each(1, 3))
  var faults = Faults { mishap_chance: each(0.05, 0.3), loss_chance: 0.02, most_patience: 3 }
  if each(false, true) {
    (faults.most_stores, faults.cancel_chance, group.refusal_chance) = (4, 0.05, 0.05)
  }

  group.endure(faults)
  for (store, run), outcome in group.repairs {
    expect group.referee.outcomes.get(run) == outcome and store <= group.referee.stores_in(run)
  }
}

test "a lost store that missed a commit is written off, and later runs are released" {
  var group = run_1_begun(0, patience: 0)
  group.work_losing(message => message.kind is :commit and message.to == 3)
  group.lose(3)
  group.restart_with(2)
  for run in 2..=1001 {
    group.begin_run(run)
    group.work_skipping(chore => chore.action is :set_timer(_))
  }

  for address in 0..=2 { expect group.machines[address].disk.size == 2002 }

  group.write_off(3)
  while group.work() {}
  for address in 0..=2 { expect group.machines[address].disk.size == 1 }
  expect group.repairs == Map.of_pairs([((3, 1), Outcome.commit)])

  group.replace(3)
  group.restart_with(3)
  for message in group.referee.sent.filter(sent => sent.to == 3) { group.deliver(message) }
  while group.work() {}
  expect group.machines[3].asked.is_empty() and group.machines[3].node.open_runs() == []

  group.begin_run(1002)
  while group.work() {}
  expect group.referee.outcomes.get(1002) == :commit
  group.expect_all_released()
}

test "a write-off that a crash cuts short can be done again" (seed: u64) {
  var group = run_1_begun(seed, patience: 0)
  group.work_losing(message => message.kind is :commit and message.to != 2)
  group.lose(1)
  group.begin_run(2, 359)
  while group.work() {}
  expect group.coordinator().waiting_for(2) == [1]

  group.write_off(1)
  for _ in 0..group.rng.below(30) { _ = group.work() }
  group.crash(0)
  group.write_off(1)
  while group.work() {}
  for address in [0, 2, 3] {
    expect group.machines[address].finished == Set.of([1, 2])
    expect group.machines[address].node.open_runs() == []
  }

  expect group.repairs == Map.of_pairs([((1, 1), Outcome.commit), ((1, 2), :abort)])

  group.replace(1)
  group.begin_run(3)
  while group.work() {}
  expect group.referee.outcomes == Map.of_pairs([(1, Outcome.commit), (2, :abort), (3, :commit)])
  group.expect_all_released()
}

test "a run waits for each of two lost stores to be written off" (seed: u64) {
  var group = run_1_begun(seed, patience: 0)
  group.work_losing(message => message.kind is :commit and message.to != 2)
  for store in [1, 3] { group.lose(store) }
  expect group.coordinator().waiting_for(1) == [1, 3]

  chores = group.chores
  group.write_off(1)
  expect group.chores == chores and group.coordinator().waiting_for(1) == [3]

  group.write_off(3)
  while group.work() {}
  for address in [0, 2] {
    expect group.machines[address].disk == [Record { kind: :released, run: 1, store_count: 3 }]
  }

  for store in [1, 3] { group.replace(store) }
  group.begin_run(2)
  while group.work() {}
  expect group.referee.outcomes.values() == [:commit, :commit]
  group.expect_all_released()
}
