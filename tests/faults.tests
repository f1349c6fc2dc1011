// Puts simulated groups through random faults. The referee checks the rules at every action.
import ./simulator/group { Chore, Group }

test "the rules hold through any faults, and every run ends once they stop" (seed: u64) {
  var group = Group.new(seed, each(1, 2, 3, 5), refusal_chance: 0.05)
  group.endure(Faults { mishap_chance: each(0.05, 0.2, 0.5) })

  // So filling that number in is all it takes to understand a node from before `store_count`.
  expect group.referee.sent.all(message => message.store_count == group.store_count)
}

test "they hold while stores are added, retired and brought back" (seed: u64) {
  var group = Group.new(seed, each(1, 3), refusal_chance: 0.05)
  group.endure(Faults { mishap_chance: each(0.05, 0.2, 0.5), most_stores: 5 })
}

test "they hold whatever patience each run has" (seed: u64) {
  var group = Group.new(seed, each(1, 3), refusal_chance: 0.05)
  var faults = Faults { mishap_chance: each(0.2, 0.5), most_patience: 3 }
  if each(false, true) { faults.most_stores = 4 }
  group.endure(faults)
}

test "they hold while runs are canceled at any node, at any moment" (seed: u64) {
  var group = Group.new(seed, each(1, 3))
  var faults = Faults { mishap_chance: each(0.2, 0.5), cancel_chance: 0.2, most_patience: 3 }
  if each(false, true) { (faults.most_stores, group.refusal_chance) = (4, 0.05) }
  group.endure(faults)
}

test "they hold while nodes are upgraded one at a time to say who refused" (seed: u64) {
  var group = Group.new(seed, 3, refusal_chance: 0.05)
  for edit machine in group.machines { machine.is_before_blame = true }
  group.endure(Faults { mishap_chance: 0.2, cancel_chance: 0.2, most_patience: 3 })
}

test "the rules hold while any stores are lost, written off and replaced" (seed: u64) {
  var group = Group.new(seed, each(1, 3))
  var faults = Faults { mishap_chance: each(0.05, 0.3), loss_chance: 0.02, most_patience: 3 }
  if each(false, true) {
    (faults.most_stores, faults.cancel_chance, group.refusal_chance) = (4, 0.05, 0.05)
  }

  group.endure(faults)
  for (store, run), outcome in group.repairs {
    expect group.referee.outcomes.get(run) == outcome and store <= group.referee.stores_in(run)
  }
}

// What may happen to a group. Each chance is for one step.
data Faults {
  // The chance of a crash, a timeout, or a message that's lost or repeated.
  mishap_chance: F64,
  // The chance that somebody tries to cancel a run.
  cancel_chance: F64 = 0.0,
  // The chance that a store is lost for good.
  loss_chance: F64 = 0.0,
  // If this is set, the coordinator is restarted with any number of stores up to it.
  most_stores: Int? = none,
  // Each run has a patience of up to this.
  most_patience: Int = 0,
}

// Works through random faults, and then expects every run to end once they've stopped.
fn Group.endure(edit self, faults: Faults) {
  // Copies of messages, which may turn up again at any time, even after their runs are released.
  var echoes = List<Chore>()
  for _ in 0..max(300, 100 * (faults.most_stores else @store_count)) {
    if @chores.all(chore => chore.action is :set_timer(_)) or @rng.chance(0.02) {
      has_every_store = @lost_stores().all(lost => lost > @store_count)
      if @referee.logged_runs.size < 12 and has_every_store { @begin_next(faults.most_patience) }
    }

    for chore in @chores {
      if chore.action is :send(_) { echoes.push_unique(chore) }
    }

    if faults.most_stores is some(most) { @change_stores(most) }
    if faults.cancel_chance > 0.0 and @rng.chance(faults.cancel_chance) { @try_to_cancel() }
    if faults.loss_chance > 0.0 { @lose_stores(faults.loss_chance) }
    if @rng.chance(faults.mishap_chance) { @have_mishap(echoes) } else { _ = @work() }
  }

  @start_needed_stores()
  @replace_lost_stores()
  @settle()
  @expect_all_released()

  @chores = echoes
  @settle()
  @expect_all_released()
}

fn Group.have_mishap(edit self, echoes: [Chore]) {
  match @rng.below(5) {
    0 => @crash(@rng.below(@machines.size))
    1 => if @rng.choice(echoes) is some(echo) { @chores.push(echo) }
    2 => if @chores.find_where(chore => chore.action is :send(_)) is some(at) {
      _ = @chores.swap_remove(at)
    }
    // A timeout is safe at any moment, even for a run that has no timer or hasn't begun.
    3 => {
      run = max(1, (@referee.logged_runs.keys().max() else 0) + 2 - @rng.below(4))
      address = @rng.below(@machines.size)
      if @is_running(address) { @report(address, :timeout(run)) }
    }
    else => if @chores.find_where(chore => chore.action is :set_timer(_)) is some(at) {
      @carry_out(at)
    }
  }
}

// Tries to cancel one of the latest runs, or the next, at any node.
fn Group.try_to_cancel(edit self) {
  run = max(1, @coordinator().highest_run() + 1 - @rng.below(4))
  address = @rng.below(@machines.size)
  if not @is_running(address) { return }

  _ = @cancel(address, run) catch problem {
    @referee.expect_fair_problem(@machines[address], run, problem)
  }
}

// ---- Changing the number of stores ----

// Now and then, changes the coordinator's number. Stores are started and stopped some time later.
fn Group.change_stores(edit self, most: Int) {
  if @rng.chance(0.01) { @restart_with(1 + @rng.below(most)) }
  if @rng.chance(0.1) { @start_needed_stores() }
  for store in 1..@machines.size {
    if @rng.chance(0.2) and @may_stop(store) {
      @chores.retain(chore => chore.address != store or chore.action is :send(_))
      @machines[store].is_stopped = true
    }
  }
}

fn Group.start_needed_stores(edit self) {
  while @needs(@machines.size) { @add_store() }
  for store in 1..@machines.size {
    if @machines[store].is_stopped and @needs(store) { @crash(store) }
  }
}

// Whether the coordinator has an open run with this store, or would give it the next one.
fn Group.needs(self, store: Int) -> Bool {
  store <= @store_count
    or @machines[0].node.open_runs().any(run => store <= @referee.stores_in(run))
}

// As README.md says, a retired store may be stopped once neither it nor the coordinator has one of
// its runs open.
fn Group.may_stop(self, store: Int) -> Bool {
  not @needs(store)
    and @machines[store].node.open_runs().is_empty()
    and @chores.all(chore => chore.address != store or chore.action is :send(_) | :set_timer(_))
}

// ---- Losing stores for good ----

// Now and then, loses a store. Each one is written off and replaced some time later.
fn Group.lose_stores(edit self, chance: F64) {
  if @rng.chance(chance) { @lose(1 + @rng.below(@machines.size - 1)) }
  for store in @lost_stores() {
    if @rng.chance(0.2) { @write_off(store) }
    if @rng.chance(0.2) and @is_written_off(store) { @replace(store) }
  }
}

fn Group.replace_lost_stores(edit self) {
  for _ in 0..10_000 {
    for store in @lost_stores() {
      @write_off(store)
      if @is_written_off(store) { @replace(store) }
    }

    if @lost_stores().is_empty() { return }
    if not @work() and not @chores.is_empty() { @carry_out(0) }
  }

  panic("a lost store was never written off")
}

fn Group.lost_stores(self) -> List<Int> {
  var stores = List<Int>()
  for address, machine in @machines {
    if machine.is_lost { stores.push(address) }
  }

  stores
}
