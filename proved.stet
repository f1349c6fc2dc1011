// Proves the rules for a whole group, by running the real nodes through any list of events. It
// isn't part of the built library.
part proofs/invariant

import ./src/coordinator { Coordinator, fits_coordinator_log }
import ./src/participant { Participant, Vote, fits_store_log, suits_a_store }
import ./src/protocol {
  Action, Horizon, Message, MessageKind, Outcome, Record, RecordKind, agrees_with_log, has_record,
  is_sent_by, writes,
}

// ---- What's assumed of the machines and the network ----

// Something that happens at one machine. An event that couldn't happen is skipped.
pub type Event =
  // A run is begun with this patience.
  | begin(Int, Int)
  | vote(Int, Vote)
  | apply(Int)
  // Any timer may go off at any moment.
  | time_out(Int)
  // A write that was asked for since the last restart reaches the disk, unknown to the node.
  | save(Record)
  // The node is told of a record that has reached the disk.
  | confirm(Record)
  // Any message that was ever sent arrives, whether or not it has before.
  | deliver(Message)
  // The node loses its memory and its unsaved writes, and starts again from this log. The
  // coordinator is given this number of stores.
  | restart(List<Record>, Int)

fn Event.reports_on(self, action: Action) -> Bool {
  match self {
    :vote(run, _) => action == :prepare(run)
    :apply(run) => action == :commit(run) or action == :abort(run)
    :time_out(run) => action == :set_timer(run)
    :confirm(record) => action == :write(record)
    :begin(..) | :save(_) | :deliver(_) | :restart(..) => false
  }
}

pub data Machine {
  // Every action that the node has ever returned.
  history: List<Action> = [],
  // Those since its last restart.
  recent: List<Action> = [],
  // Those of the recent ones that the caller hasn't reported on.
  pending: List<Action> = [],
  // Every record that has ever reached the disk, including those that were deleted.
  disk: List<Record> = [],
  // The runs whose outcomes have been carried out.
  applied: List<Int> = [],
}

fn Machine.new(actions: List<Action>) -> Machine {
  Machine { history: actions, recent: actions, pending: actions }
}

// A log has only records that reached the disk, and has all of those that weren't released.
fn Machine.could_read(self, log: [Record]) -> Bool {
  log.all(record => @disk.has(record)) and @disk.all(record => {
    log.has(record)
      or @history.any(action => action is :release(through) and record.is_released_by(through))
  })
}

fn Machine.note(edit self, actions: [Action]) {
  @history.extend(actions)
  @recent.extend(actions)
  @pending.extend(actions)
}

fn Machine.tick_off(edit self, event: Event) {
  claim identical(self, Machine { ..old self, pending: @pending })
  claim every action in old @pending { event.reports_on(action) or @pending.has(action) }
  claim every action in @pending { (old @pending).has(action) and not event.reports_on(action) }

  @pending.retain(action => not event.reports_on(action))
}

fn Machine.save(edit self, record: Record) {
  if @recent.has(:write(record)) { @disk.push(record) }
}

pub data Hub {
  node: Coordinator,
  machine: Machine,
  // The number of stores that it was last started with.
  store_count: Int,
  // What that number was when each run was last begun.
  store_counts: Map<Int, Int> = Map(),
  // The runs that have had a timeout after they were begun, and before their votes were all in.
  canceled: List<Int> = [],
}

pub data Store { node: Participant, machine: Machine }

fn Store.step(edit self, event: Event, run: ProofOnly<Int>, facts: ProofOnly<Facts>) {
  proved require @is_sound(run, facts)
  proved require event is not :deliver(message) or is_honest(message, run, facts)
  claim @extends(old self, run)

  // Taking one kind of event at a time keeps these searches short.
  claim @is_sound(run, Facts { ..facts, is_doomed: facts.is_doomed or @has_refused(run) }) by {
    cases event
  }

  claim if (old self).is_attended(run) { @is_attended(run) } by { cases event }
  claim if (old self).accepts_reports(run) { @accepts_reports(run) } by { cases event }

  if event is :confirm(record) and not @machine.disk.has(record) { return }

  @machine.tick_off(event)
  actions = match event {
    :begin(..) => return
    :vote(voted, vote) => @node.vote(voted, vote)
    :apply(finished) => {
      actions = @node.applied(finished)
      @machine.applied.push(finished)
      actions
    }
    :time_out(late) => @node.timeout(late)
    :save(record) => {
      @machine.save(record)
      return
    }
    :confirm(record) => @node.written(record)
    :deliver(message) => @node.receive(message)
    :restart(log, _) => {
      if not @machine.could_read(log) { return }
      started = Participant.start(@node.address, log)
      @node = started.node
      @machine.recent = []
      @machine.pending = []
      started.actions
    }
  }

  @machine.note(actions)
}

fn Hub.step(edit self, event: Event, run: ProofOnly<Int>, stores: [Store]) {
  proved require @is_sound(run, stores)
  proved require event is not :deliver(message)
    or message.from <= stores.size and is_true_of_sender(message, run, stores)
  claim @is_sound(run, stores)
  claim @extends(old self, run)

  // Taking one kind of event at a time keeps these searches short.
  claim if (old self).is_attended(run) { @is_attended(run) } by { cases event }
  claim if (old self).accepts_reports(run) { @accepts_reports(run) } by { cases event }

  if event is :confirm(record) and not @machine.disk.has(record) { return }

  @machine.tick_off(event)
  actions = match event {
    :begin(new_run, patience) => {
      actions = @node.begin_with_patience(new_run, patience)

      // If a crash loses a run's `begun` record, its number can go to a new run.
      @canceled.retain(other => other != new_run)
      @store_counts[new_run] = @store_count
      actions
    }
    :vote(..) => return
    :apply(finished) => {
      actions = @node.applied(finished)
      @machine.applied.push(finished)
      actions
    }
    :time_out(late) => {
      if @node.stage(late) is :starting | :voting { @canceled.push(late) }
      @node.timeout(late)
    }
    :save(record) => {
      @machine.save(record)
      return
    }
    :confirm(record) => @node.written(record)
    :deliver(message) => @node.receive(message)
    :restart(log, store_count) => {
      if @machine.could_read(log) and store_count <= stores.size {
        @restart(log, store_count, run, stores)
      }

      return
    }
  }

  @machine.note(actions)

  // The invariant is much quicker to prove a part at a time.
  prove @machine.supports(@node.horizon) by { cases event }
  prove @has_sound_counts(run, stores.size) by { cases event }
  prove @has_sound_stage(run) by { cases event }
  prove @honors_cancel(run) by { cases event }
  prove every at, store in stores {
    at >= @stores_in(run) or @has_sound_view(run, at + 1, store)
  } by {
    cases event
  }

  prove every action in @machine.history { @stays_in_run(action, run, stores.size) } by {
    cases event
  }

  prove every action in @machine.history { @backs(action, run) } by { cases event }
}

fn Hub.restart(edit self, log: [Record], store_count: Int, run: ProofOnly<Int>, stores: [Store]) {
  proved require @is_sound(run, stores) and @machine.could_read(log) and store_count <= stores.size
  claim if fails { identical(self, old self) }
  claim @is_sound(run, stores)
  claim @extends(old self, run)
  claim if succeeds { @is_attended(run) and @accepts_reports(run) }

  started = Coordinator.start(store_count, log)
  @store_count = store_count
  @node = started.node
  @machine.recent = []
  @machine.pending = []
  @machine.note(started.actions)

  // Each open run comes from a record, so it has no more stores than that record does.
  prove every other: Int {
    @node.stage(other) is :unknown | :released
      or has_record(log, :begun, other)
      or has_record(log, :committed, other)
  }

  prove every other: Int { @node.stores_in(other) <= stores.size }
  prove @has_sound_counts(run, stores.size)
  prove every action in @machine.history { @stays_in_run(action, run, stores.size) }
}

// The store at address n is `stores[n - 1]`. These are all the stores that there will ever be, and
// nothing happens at one while it isn't running.
pub data Group { hub: Hub, stores: List<Store> }

fn Group.new(store_count: Int, run: ProofOnly<Int>) -> Group {
  proved require run >= 1
  claim succeeds == (store_count >= 1)
  claim if succeeds { result.is_sound(run) and result.keeps_going(run) }

  started = Coordinator.start(store_count, [])
  hub = Hub { node: started.node, machine: Machine.new(started.actions), store_count }

  var stores = List<Store>()
  for at in 0..store_count {
    invariant stores.size == at
    invariant every i, store in stores {
      store.node.address == i + 1
        and store.is_sound(run, Facts {
          store_count: 0,
          is_committed: false,
          is_doomed: false,
          is_released: false,
        })
        and not store.has_refused(run)
        and store.is_attended(run)
        and store.accepts_reports(run)
    }

    joined = Participant.start(at + 1, [])
    stores.push(Store { node: joined.node, machine: Machine.new(joined.actions) })
  }

  Group { hub, stores }
}

fn Group.has_sent(self, message: Message) -> Bool {
  @hub.machine.history.has(:send(message))
    or @stores.any(store => store.machine.history.has(:send(message)))
}

fn Group.step(edit self, address: Int, event: Event, run: ProofOnly<Int>) {
  proved require @is_sound(run)
  claim @is_sound(run)
  claim if (old self).keeps_going(run) { @keeps_going(run) }

  if event is :deliver(message) and not @has_sent(message) { return }

  if address == 0 {
    @hub.step(event, run, @stores)
  } else if 1 <= address <= @stores.size {
    spec facts = @facts(run)
    @stores[address - 1].step(event, run, proof_only(facts))
  }
}

// ---- The rules ----

// Runs a new group through a list of events, each with its machine's address. A report that a node
// refuses has no effect. The coordinator can be restarted at any time, including first of all, with
// any number of stores up to `store_count`. The claims hold for whichever run you name.
pub fn live_through(store_count: Int, events: [(Int, Event)], run: Int) -> Group {
  require run >= 1
  claim succeeds == (store_count >= 1)

  // No two nodes reach opposite outcomes, and no node reaches both.
  claim if succeeds {
    not (result.has_ordered(:commit(run)) and result.has_ordered(:abort(run)))
  }

  // A run is posted only if each of its own stores has logged its promise.
  claim if succeeds and result.has_ordered(:commit(run)) { result.have_all_promised(run) }

  // No other store is asked about a run, votes on it, logs it or carries it out.
  claim if succeeds {
    result.keeps_to_its_stores(result.hub.machine, 0, run) and every at, store in result.stores {
      result.keeps_to_its_stores(store.machine, at + 1, run)
    }
  }

  // A run that was canceled is never posted.
  claim if succeeds and result.hub.canceled.has(run) { not result.has_ordered(:commit(run)) }

  // A yes or a commit is sent only once its record is on the sender's disk.
  claim if succeeds {
    result.hub.machine.logs_before_sending(run)
      and every store in result.stores { store.machine.logs_before_sending(run) }
  }

  // Once its stores have all promised, only the coordinator can decide to abandon the run.
  claim if succeeds and result.have_all_promised(run) and result.has_ordered(:abort(run)) {
    result.hub.has_abandoned(run)
  }

  // No node releases a run until the coordinator and the run's stores have carried out its outcome.
  claim if succeeds and result.hub.machine.has(:begun, run) and result.has_released(run) {
    result.hub.machine.applied.has(run) and every at, store in result.stores {
      at >= result.hub.stores_in(run) or store.machine.applied.has(run)
    }
  }

  // No node forgets about an open run, and a report on what it has asked for is never refused.
  claim if succeeds { result.keeps_going(run) }

  // No message is ever refused, however late it comes.
  claim if succeeds {
    result.accepts_mail_from(result.hub.machine, run)
      and every store in result.stores { result.accepts_mail_from(store.machine, run) }
  }

  // No node writes a record that would stop it from restarting.
  claim if succeeds {
    result.hub.has_readable_log(run)
      and every store in result.stores { store.has_readable_log(run) }
  }

  var group = Group.new(store_count, proof_only(run))
  for (address, event) in events {
    invariant group.is_sound(run) and group.keeps_going(run)

    group.step(address, event, proof_only(run)) catch _ {}
  }

  group
}

spec fn Machine.has(self, kind: RecordKind, run: Int) -> Bool { has_record(@disk, kind, run) }

spec fn Machine.logs_before_sending(self, run: Int) -> Bool {
  every action in @history {
    action is not :send(message) or message.run != run or match message.kind {
      :yes => @has(:promised, run)
      :commit => @has(:committed, run)
      else => true
    }
  }
}

spec fn Machine.has_released(self, run: Int) -> Bool {
  any action in @history { action is :release(through) and through >= run }
}

spec fn Group.has_released(self, run: Int) -> Bool {
  @hub.machine.has_released(run) or any store in @stores { store.machine.has_released(run) }
}

spec fn Group.has_ordered(self, action: Action) -> Bool {
  @hub.machine.history.has(action) or any store in @stores { store.machine.history.has(action) }
}

spec fn Group.have_all_promised(self, run: Int) -> Bool {
  1 <= @hub.stores_in(run) <= @stores.size and every at, store in @stores {
    at >= @hub.stores_in(run) or store.machine.has(:promised, run)
  }
}

// The run's own stores are 1 to this. It's 0 for a run that was never begun.
spec fn Hub.stores_in(self, run: Int) -> Int { @store_counts.get(run) else 0 }

// A release is left out, since it stands for all the earlier runs too.
spec fn Group.keeps_to_its_stores(self, machine: Machine, address: Int, run: Int) -> Bool {
  last = @hub.stores_in(run)
  every action in machine.history {
    match action {
      :send(message) =>
        message.run != run or message.kind is :release or address <= last and message.to <= last
      :write(record) => record.run != run or record.kind is :released or address <= last
      :prepare(asked) | :commit(asked) | :abort(asked) => asked != run or address <= last
      :set_timer(_) | :release(_) => true
    }
  }
}

// Each message that this machine has ever sent about the run would be accepted if it arrived now.
spec fn Group.accepts_mail_from(self, machine: Machine, run: Int) -> Bool {
  every action in machine.history {
    action is not :send(message) or message.run != run or @accepts(message)
  }
}

spec fn Group.accepts(self, message: Message) -> Bool {
  if message.to == 0 { return @hub.node.accepts(message) }
  1 <= message.to <= @stores.size and @stores[message.to - 1].node.accepts(message)
}

spec fn Hub.has_readable_log(self, run: Int) -> Bool {
  every record in @machine.disk {
    fits_coordinator_log(record) and (record.run != run or agrees_with_log(record, @machine.disk))
  }
}

// A number below 1 is no run's, so the claim for each run covers those records too.
spec fn Store.has_readable_log(self, run: Int) -> Bool {
  every record in @machine.disk {
    record.run >= 1 and (record.run != run or fits_store_log(record, @node.address, @machine.disk))
  }
}

spec fn Group.keeps_going(self, run: Int) -> Bool {
  @hub.is_attended(run)
    and @hub.accepts_reports(run)
    and every store in @stores { store.is_attended(run) and store.accepts_reports(run) }
}

// Whatever the run is waiting for, the caller has been asked for it, or has a timer running.
spec fn Store.is_attended(self, run: Int) -> Bool {
  pending = @machine.pending
  @machine.is_releasing(@node.horizon) and match @node.phase(run) {
    :unknown | :released => true
    :preparing => pending.has(:prepare(run)) and pending.has(:set_timer(run))
    :promising => @machine.is_writing(:promised, run)
    :saving(:commit) => @machine.is_writing(:committed, run)
    :saving(:abort) | :refusing => @machine.is_writing(:aborted, run)
    :applying(:commit) => pending.has(:commit(run))
    :applying(:abort) => pending.has(:abort(run))
    :in_doubt | :finished(_) => pending.has(:set_timer(run))
  }
}

spec fn Hub.is_attended(self, run: Int) -> Bool {
  pending = @machine.pending
  @machine.is_releasing(@node.horizon) and match @node.stage(run) {
    :unknown | :released => true
    :starting | :canceling => @machine.is_writing(:begun, run)
    :voting => pending.has(:set_timer(run))
    :saving_commit => @machine.is_writing(:committed, run)
    :decided(outcome) => (not @node.awaits(run, 0)
        or pending.has(if outcome is :commit { :commit(run) } else { :abort(run) }))
      and every store in 1..=@stores_in(run) {
        not @node.awaits(run, store) or pending.has(:set_timer(run))
      }
  }
}

spec fn Machine.is_writing(self, kind: RecordKind, run: Int) -> Bool { writes(@pending, kind, run) }

// The runs that the node has closed are released, or their `released` record is being written.
spec fn Machine.is_releasing(self, horizon: Horizon) -> Bool {
  horizon.saved == horizon.closed or @is_writing(:released, horizon.closed)
}

spec fn Store.accepts_reports(self, run: Int) -> Bool {
  every action in @machine.pending {
    match action {
      :write(record) => record.run != run or @node.accepts_write(record)
      :prepare(asked) => asked != run or @node.accepts_vote(run)
      :commit(asked) | :abort(asked) => asked != run or @node.phase(run) is :applying(_)
      :set_timer(timed) => timed >= 1
      :send(_) | :release(_) => true
    }
  }
}

spec fn Hub.accepts_reports(self, run: Int) -> Bool {
  every action in @machine.pending {
    match action {
      :write(record) => record.run != run or @node.accepts_write(record)
      :prepare(_) => false
      :commit(asked) | :abort(asked) =>
        asked != run or @node.stage(run) is :decided(_) and @node.awaits(run, 0)
      :set_timer(timed) => timed >= 1
      :send(_) | :release(_) => true
    }
  }
}
