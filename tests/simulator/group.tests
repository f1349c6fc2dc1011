// Runs a whole group on simulated machines. Every action is carried out late and in a random order.
// A call that a node refuses fails the test, since these machines never lie to it. Only a cancel
// may come at the wrong time.
import random { Rng }
import /src/protocol { nobody }
import /twophase { Action, Cause, Coordinator, Message, Outcome, Record, Refusal, Vote }
import ./machine { Machine, Report, start_node }
import ./referee { Referee }

// An action that hasn't been carried out yet. A `send` stands for a message on its way.
pub data Chore { address: Int, action: Action }

pub data Group {
  rng: Rng,
  // The number that the coordinator was last started with.
  store_count: Int,
  // How likely a store's program is to vote no, when the group carries out its `prepare`.
  refusal_chance: F64,
  // These are listed by address, so the first is the coordinator's.
  machines: List<Machine> = [],
  chores: List<Chore> = [],
  // The outcome of each run that staff have to repair, by the lost store and the run.
  repairs: Map<(Int, Int), Outcome> = Map(),
  referee: Referee = Referee {},
}

pub fn Group.new(seed: u64, store_count: Int, refusal_chance: F64 = 0.0) -> Group {
  var group = Group { rng: random.new(seed), store_count, refusal_chance }
  for address in 0..=store_count {
    group.machines.push(Machine { node: start_node(address, store_count, []).0 })
  }

  group
}

pub fn Group.add_store(edit self) {
  address = @machines.size
  @machines.push(Machine { node: start_node(address, @store_count, []).0 })
}

pub fn Group.is_running(self, address: Int) -> Bool {
  address < @machines.size and not @machines[address].is_stopped
}

pub fn Group.coordinator(self) -> read Coordinator { @machines[0].coordinator() }

// ---- Calling the nodes ----

pub fn Group.begin_run(edit self, run: Int, patience: Int = 0) {
  :coordinator(node) = edit @machines[0].node else panic("machine 0 is the coordinator's")
  actions = if patience == 0 { node.begin(run) } else { node.begin_with_patience(run, patience) }
  @referee.note_begin(run, @store_count, patience)
  @accept(0, actions)
}

// Begins a run with the next number or the one after, and a patience of up to this.
pub fn Group.begin_next(edit self, most_patience: Int = 0) {
  run = @coordinator().highest_run() + 1 + @rng.below(2)
  @begin_run(run, @rng.below(most_patience + 1))
}

// Cancels a run at a node, and returns what the node asks for.
pub fn Group.cancel(edit self, address: Int, run: Int) -> List<Action> {
  actions = @machines[address].node.report(:cancel(run))
  @referee.note_cancel(address, run)
  @referee.note_refusals(address, actions, :canceled)
  @accept(address, actions)
  actions
}

pub fn Group.vote(edit self, address: Int, run: Int, vote: Vote) {
  @referee.note_vote(address, run, vote)
  :store(node) = edit @machines[address].node else panic("only a store votes")
  actions = node.vote(run, vote)
  @referee.note_refusals(address, actions, :voted_no)
  @accept(address, actions)
}

// Has a store that's staging a run refuse it, and returns the cause that names that.
pub fn Group.refuse(edit self, store: Int, refusal: Refusal, run: Int) -> Cause {
  match refusal {
    :canceled => {
      _ = @cancel(store, run)
      :canceled(store)
    }
    :voted_no => {
      @vote(store, run, :no)
      :refused(store)
    }
    :gave_up => {
      while not @referee.has_run_out(store, run) { _ = @time_out(store, run) }
      :given_up(store)
    }
    :unstated => panic("a store knows why it refuses")
  }
}

// Lets a node's timer for a run go off, and returns what the node asks for.
pub fn Group.time_out(edit self, address: Int, run: Int) -> List<Action> {
  @chores.retain(chore => chore != Chore { address, action: :set_timer(run) })
  earlier = @chores.size
  @report(address, :timeout(run))
  @chores[earlier..].map(chore => chore.action)
}

pub fn Group.deliver(edit self, message: Message) {
  loses_blame = @machines[message.from].is_before_blame or @machines[message.to].is_before_blame
  @report(message.to, :received(if loses_blame { message.blaming(nobody) } else { message }))
}

pub fn Group.report(edit self, address: Int, report: Report) {
  if report is :timeout(run) { @referee.note_timeout(address, run) }
  actions = @machines[address].node.report(report)
  if report is :received(message) { @referee.note_receipt(@machines, message) }

  may_give_up = report is :timeout(_) | :received(Message { kind: :ask, .. })
  @referee.note_refusals(address, actions, if may_give_up { :gave_up } else { :unstated })
  @accept(address, actions)
}

// Has the referee check a node's actions, and queues them.
fn Group.accept(edit self, address: Int, actions: [Action]) {
  for action in actions {
    @referee.check(@machines, address, action)
    match action {
      :write(_) | :prepare(_) | :commit(_) | :abort(_) => @machines[address].asked.add(action)
      :set_timer(_) => @chores.retain(chore => chore != Chore { address, action })
      :send(_) | :release(_) => {}
    }

    @chores.push(Chore { address, action })
  }
}

// ---- Carrying out the chores ----

pub fn Group.carry_out(edit self, at: Int) {
  Chore { address, action } = @chores.swap_remove(at)
  match action {
    :write(record) => {
      @save(address, record)
      @report(address, :written(record))
    }
    :send(message) => if @is_running(message.to) { @deliver(message) }
    :prepare(run) => {
      vote: Vote = if @rng.chance(@refusal_chance) { :no } else { :yes }
      @vote(address, run, vote)
    }
    :commit(run) | :abort(run) => {
      @machines[address].finished.add(run)
      @report(address, :applied(run))
    }
    :set_timer(run) => @report(address, :timeout(run))
    :release(through) =>
      @machines[address].disk.retain(record => not record.is_released_by(through))
  }
}

pub fn Group.save(edit self, address: Int, record: Record) {
  @machines[address].disk.push(record)
  @referee.note_save(record)
}

// Carries out one chore at random, other than a timer. Returns false if there's none.
pub fn Group.work(edit self) -> Bool {
  @rng.shuffle(edit @chores)
  at = @chores.find_where(chore => chore.action is not :set_timer(_)) else return false
  @carry_out(at)
  true
}

// Works until only timers are left. The chores that are skipped are never carried out.
pub fn Group.work_skipping(edit self, is_skipped: fn(Chore) -> Bool) {
  loop {
    @chores.retain(chore => not is_skipped(chore))
    if not @work() { return }
  }
}

pub fn Group.work_losing(edit self, is_lost: fn(Message) -> Bool) {
  @work_skipping(chore => chore.action is :send(message) and is_lost(message))
}

pub fn Group.work_cutting_off(edit self, address: Int) {
  @work_losing(message => message.from == address or message.to == address)
}

// Lets each timer go off once. All the other work has to be done.
pub fn Group.fire_timers(edit self) {
  for timer in replace(edit @chores, []) {
    :set_timer(run) = timer.action else panic("only timers are left")
    @report(timer.address, :timeout(run))
  }
}

// Works until there's nothing left to do. A timer only goes off when all else is done.
pub fn Group.settle(edit self) {
  for _ in 0..10_000 {
    if @chores.is_empty() { return }
    if not @work() { @carry_out(0) }
  }

  panic("the group never came to rest")
}

pub fn Group.expect_all_released(self) { @referee.expect_all_released(@machines) }

// Lets the group come to rest, and expects this to be the only run that has ended.
pub fn Group.expect_ending(edit self, run: Int, outcome: Outcome) {
  @settle()
  expect @referee.outcomes == Map.of_pairs([(run, outcome)])
  @expect_all_released()
  expect @coordinator().cause(run) == none and @coordinator().waiting_for(run) == []
}

// ---- Crashes ----

// Cuts a machine's power and restarts it. Each of its writes and deletions may be half done.
pub fn Group.crash(edit self, address: Int) {
  if @machines[address].is_lost { return }

  for chore in copy @chores {
    if chore.address != address { continue }
    if chore.action is :write(record) and @rng.chance(0.5) { @save(address, record) }
    if chore.action is :release(through) {
      @machines[address].disk.retain(
        record => not record.is_released_by(through) or @rng.chance(0.5)
      )
    }
  }

  @chores.retain(chore => chore.address != address or chore.action is :send(_))
  @rng.shuffle(edit @machines[address].disk)
  (node, actions) = start_node(address, @store_count, @machines[address].disk)
  @machines[address].node = node
  @machines[address].asked = Set()
  @machines[address].is_stopped = false
  @machines[address].is_before_blame = false
  @referee.note_restart(address)
  @accept(address, actions)
}

// Restarts a store whose writes have all reached its disk, and which hasn't sent what it was to.
pub fn Group.crash_after_writing(edit self, store: Int) {
  for chore in copy @chores {
    if chore.address == store and chore.action is :write(record) { @save(store, record) }
  }

  @chores.retain(chore => chore.address != store)
  @crash(store)
}

pub fn Group.restart_with(edit self, store_count: Int) {
  @store_count = store_count
  @crash(0)
}

// ---- A store that's lost for good ----

pub fn Group.lose(edit self, store: Int) {
  @chores.retain(chore => chore.address != store or chore.action is :send(_))
  @machines[store].is_stopped = true
  @machines[store].is_lost = true
}

// Takes README.md's steps to write off a lost store, as far as they go without waiting.
pub fn Group.write_off(edit self, store: Int) {
  for Record { run, store_count, .. } in @begun_with(store) {
    _ = @cancel(0, run) catch problem { expect problem is :too_late | :not_open }
    :decided(outcome) = @coordinator().stage(run) else continue
    if not @coordinator().waiting_for(run).has(store) { continue }

    expect @repairs.get_or_insert((store, run), outcome) == outcome
    expect outcome is :abort or @machines[store].has_logged(:promised, run)
    @machines[store].finished.add(run)
    @report(0, :received(Message { kind: :done, run, from: store, to: 0, store_count }))
  }
}

// Takes its steps to put a new store in.
pub fn Group.replace(edit self, store: Int) {
  expect @is_written_off(store)
  @machines[store].disk = []
  releases = @machines[0].disk.filter(record => record.kind is :released)
  if releases.max_by(record => record.run) is some(highest) {
    @machines[store].disk.push(highest)
    @machines[store].first_release = highest.run
  }

  @machines[store].is_lost = false
  @crash(store)
}

// The coordinator has no run with this store in its log, and none on its way there.
pub fn Group.is_written_off(self, store: Int) -> Bool {
  @begun_with(store).is_empty() and not @chores.any(chore => {
    chore.action is :write(record) and record.kind is :begun and record.store_count >= store
  })
}

// The runs in the coordinator's log that have this store.
fn Group.begun_with(self, store: Int) -> List<Record> {
  @machines[0].disk.filter(record => record.kind is :begun and record.store_count >= store)
}
