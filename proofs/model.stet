// What the rules in proved.stet assume of the machines and the network. An event at a machine goes
// to its `react`, by way of its `step` in proofs/steps.stet. The claims here only serve the proof.
part of proved

// Something that happens at one machine. An event that couldn't happen is skipped.
pub type Event =
  // A run is begun with this patience.
  | begin(Int, Int)
  | vote(Int, Vote)
  // Anybody may try to cancel any run at any moment.
  | cancel(Int)
  | apply(Int)
  // Any timer may go off at any moment.
  | time_out(Int)
  // A write that was asked for since the last restart reaches the disk, unknown to the node.
  | save(Record)
  // The node is told of a record that has reached the disk.
  | confirm(Record)
  // Any message that was ever sent arrives, whether or not it has before.
  | deliver(Message)
  // The node loses its memory and its unsaved writes, and starts again from this log. The
  // coordinator is given this number of stores.
  | restart(List<Record>, Int)
  // This store's run is listed for repair, and the coordinator is given a `done` in its name. The
  // store needn't be down, so this covers whatever it did before it was lost.
  | write_off(Int)
  // A new store takes this one's address, with only this `released` record in its log.
  | replace(Record)

fn Event.reports_on(self, action: Action) -> Bool {
  match self {
    :vote(run, _) => action == :prepare(run)
    :apply(run) => action == :commit(run) or action == :abort(run)
    :time_out(run) => action == :set_timer(run)
    :confirm(record) => action == :write(record)
    :begin(..) | :cancel(_) | :save(_) | :deliver(_) | :restart(..) => false
    :write_off(_) | :replace(_) => false
  }
}

// What either kind of node has asked for, and what its disk holds.
pub data Machine {
  // Every action that the node has ever returned.
  history: List<Action> = [],
  // Those since its last restart.
  recent: List<Action> = [],
  // Those of the recent ones that the caller hasn't reported on.
  pending: List<Action> = [],
  // Every record that has ever reached the disk, including those that were deleted.
  disk: List<Record> = [],
  // The runs whose outcomes have been carried out, or listed for repair.
  applied: List<Int> = [],
}

fn Machine.new(actions: List<Action>) -> Machine {
  Machine { history: actions, recent: actions, pending: actions }
}

// A log has only records that reached the disk, and has all of those that weren't released.
fn Machine.could_read(self, log: [Record]) -> Bool {
  log.all(record => @disk.has(record)) and @disk.all(record => {
    log.has(record)
      or @history.any(action => action is :release(through) and record.is_released_by(through))
  })
}

fn Machine.note(edit self, actions: [Action]) {
  @history.extend(actions)
  @recent.extend(actions)
  @pending.extend(actions)
}

fn Machine.tick_off(edit self, event: Event) {
  claim identical(self, Machine { ..old self, pending: @pending })
  claim every action in old @pending { event.reports_on(action) or @pending.has(action) }
  claim every action in @pending { (old @pending).has(action) and not event.reports_on(action) }

  @pending.retain(action => not event.reports_on(action))
}

fn Machine.save(edit self, record: Record) {
  if @recent.has(:write(record)) { @disk.push(record) }
}

// The coordinator's machine, with its node and what has happened there.
pub data Hub {
  node: Coordinator,
  machine: Machine,
  // The number of stores that it was last started with.
  store_count: Int,
  // What that number was when each run was last begun.
  store_counts: Map<Int, Int> = Map(),
  // The patience that the claims' run was last begun with.
  patience: Int = 0,
  // How many timeouts it has had since then, before its voting ended.
  timeouts: Int = 0,
  // Whether the coordinator has restarted since then.
  has_restarted: Bool = false,
  // Whether a cancel of the run has succeeded here since then.
  has_canceled: Bool = false,
}

// The run has had more timeouts than its patience, before its votes were all in.
fn Hub.has_run_out(self) -> Bool { @timeouts > @patience }

// What a store has done about the claims' run.
pub data Conduct {
  // How many timeouts it has had while the run was open there.
  timeouts: Int = 0,
  // Whether its program has voted no, while it was being asked.
  has_voted_no: Bool = false,
  // Whether the run has been canceled there, while it was staging or logging its promise.
  has_canceled: Bool = false,
  // How it last came to abandon the run. It's `unstated` if it was told to.
  refusal: Refusal = :unstated,
}

// Notes an event, given the run's phase before and after it.
fn Conduct.note(edit self, event: Event, run: Int, before: Phase, after: Phase) {
  is_timeout = event == :time_out(run)
  is_question = event is :deliver(message) and message.kind is :ask and message.run == run
  if is_timeout and before is not (:unknown | :released) { @timeouts += 1 }

  if event == :vote(run, :no) and before is :preparing {
    @has_voted_no = true
    @refusal = :voted_no
  } else if event == :cancel(run) and before is :preparing | :promising {
    @has_canceled = true
    @refusal = :canceled
  } else if (is_timeout or is_question) and before is :unknown | :preparing and after is :refusing {
    @refusal = :gave_up
  } else if after is :saving(:abort) {
    @refusal = :unstated
  }
}

// A store's machine, with its node and what has happened there.
pub data Store {
  node: Participant,
  machine: Machine,
  conduct: Conduct = Conduct {},
  // The blame in each message about the claims' run that it has received.
  heard: List<Blame> = [],
}

// Passes an event on to the node, and returns its actions. That's none if it wasn't called.
fn Store.react(edit self, event: Event, run: Int) -> List<Action>? {
  if event is :confirm(record) and not @machine.disk.has(record) { return none }

  @machine.tick_off(event)
  before = @node.phase(run)
  actions = match event {
    :begin(..) | :write_off(_) | :replace(_) => return none
    :vote(voted, vote) => @node.vote(voted, vote)
    :cancel(canceled) => @node.cancel(canceled)
    :apply(finished) => {
      actions = @node.applied(finished)
      @machine.applied.push(finished)
      actions
    }
    :time_out(late) => @node.timeout(late)
    :save(record) => {
      @machine.save(record)
      return none
    }
    :confirm(record) => @node.written(record)
    :deliver(message) => {
      actions = @node.receive(message)
      if message.run == run { @heard.push(message.blame()) }
      actions
    }
    :restart(log, _) => {
      if not @machine.could_read(log) { return none }
      started = Participant.start(@node.address, log)
      @node = started.node
      @machine.recent = []
      @machine.pending = []
      started.actions
    }
  }

  @machine.note(actions)
  @conduct.note(event, run, before, @node.phase(run))
  actions
}

// The old store's records and messages stay in the model, so the rules cover both stores as one.
fn Store.replace(edit self, record: Record, run: ProofOnly<Int>, facts: ProofOnly<Facts>) {
  proved require @is_sound(run, facts)
  proved require record.kind is :released and record.is_bare() and record.store_count >= 1
  proved require record.run >= 1 and record.run == facts.released_through
  proved require run <= record.run or @node.address > facts.store_count
  claim succeeds
  claim @extends(old self, run) and @heard == old @heard
  claim @is_sound(run, facts.with_news_from(self, run))
  claim @is_attended(run) and @accepts_reports(run) and @has_spoken_up(run)

  started = Participant.start(@node.address, [record])
  @node = started.node
  @machine.disk.push(record)
  @machine.recent = []
  @machine.pending = []
  @machine.note(started.actions)
}

// Passes an event on to the node.
fn Hub.react(edit self, event: Event, run: Int, most_stores: Int) {
  if event is :confirm(record) and not @machine.disk.has(record) { return }

  @machine.tick_off(event)
  actions = match event {
    :begin(new_run, patience) => {
      actions = @node.begin_with_patience(new_run, patience)

      // If a crash loses a run's `begun` record, its number can go to a new run.
      @store_counts[new_run] = @store_count
      if new_run == run {
        (@patience, @timeouts, @has_restarted, @has_canceled) = (patience, 0, false, false)
      }

      actions
    }
    :vote(..) | :write_off(_) | :replace(_) => return
    :cancel(canceled) => {
      actions = @node.cancel(canceled)
      if canceled == run { @has_canceled = true }
      actions
    }
    :apply(finished) => {
      actions = @node.applied(finished)
      @machine.applied.push(finished)
      actions
    }
    :time_out(late) => {
      if late == run and @node.stage(run) is :starting | :voting { @timeouts += 1 }
      @node.timeout(late)
    }
    :save(record) => {
      @machine.save(record)
      return
    }
    :confirm(record) => @node.written(record)
    :deliver(message) => @node.receive(message)
    :restart(log, store_count) => {
      if @machine.could_read(log) and store_count <= most_stores { @restart(log, store_count) }
      return
    }
  }

  @machine.note(actions)
}

fn Hub.restart(edit self, log: [Record], store_count: Int) {
  started = Coordinator.start(store_count, log)
  @store_count = store_count
  @has_restarted = true
  @node = started.node
  @machine.recent = []
  @machine.pending = []
  @machine.note(started.actions)
}

// The store at address n is `stores[n - 1]`. These are all the stores that there will ever be, and
// nothing happens at one while it isn't running.
pub data Group {
  hub: Hub,
  stores: List<Store>,
  // Each outcome that staff have been told to carry out by hand, at a store that's written off.
  repairs: List<Action> = [],
}

fn Group.new(store_count: Int, run: ProofOnly<Int>) -> Group {
  proved require run >= 1
  claim succeeds == (store_count >= 1)
  claim if succeeds { result.is_sound(run) and result.keeps_going(run) }

  started = Coordinator.start(store_count, [])
  hub = Hub { node: started.node, machine: Machine.new(started.actions), store_count }

  var stores = List<Store>()
  for at in 0..store_count {
    invariant stores.size == at
    invariant every i, store in stores { store.is_new(i + 1, run) }

    joined = Participant.start(at + 1, [])
    stores.push(Store { node: joined.node, machine: Machine.new(joined.actions) })
  }

  Group { hub, stores }
}

fn Group.has_sent(self, message: Message) -> Bool {
  @hub.machine.history.has(:send(message))
    or @stores.any(store => store.machine.history.has(:send(message)))
}

fn Group.step(edit self, address: Int, event: Event, run: Int) {
  proved require @is_sound(run)
  claim @is_sound(run)
  claim if (old self).keeps_going(run) { @keeps_going(run) }

  if event is :deliver(message) and not @has_sent(message) { return }

  prove event is not :deliver(mail) or mail.run != run or is_true_blame(mail.blame(), run, @stores)
  if address == 0 {
    @hub.step(event, run, @stores)
  } else if 1 <= address <= @stores.size {
    spec facts = @facts(run)
    match event {
      :write_off(listed) => @write_off(address, listed, run)
      :replace(record) => if @hub.lets_replace(address, record) {
        @stores[address - 1].replace(record, proof_only(run), proof_only(facts))
      }
      else => @stores[address - 1].step(event, run, proof_only(facts))
    }
  }
}

fn Group.write_off(edit self, address: Int, listed: Int, run: Int) {
  proved require @is_sound(run) and 1 <= address <= @stores.size
  claim @is_sound(run)
  claim if (old self).keeps_going(run) { @keeps_going(run) }

  :decided(outcome) = @hub.node.stage(listed) else return
  store_count = @hub.store_counts.get(listed) else return

  @repairs.push(outcome.apply(listed))
  @stores[address - 1].machine.applied.push(listed)
  prove @is_sound(run)

  done = Message { kind: :done, run: listed, from: address, to: 0, store_count }
  @hub.step(:deliver(done), run, @stores)
}

// The record is the coordinator's latest release, which covers every run that has this store.
fn Hub.lets_replace(self, address: Int, record: Record) -> Bool {
  @machine.disk.has(record)
    and record.kind is :released
    and record.run == @node.horizon.saved
    and @machine.disk.all(other => {
      other.kind is not :begun or other.store_count < address or other.run <= record.run
    })
}
